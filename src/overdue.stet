// The route that gives an owner their overdue list.
import json { Json }
import server/http { Request, SignedIn }
import server/verbs { Verbs }
import ./access { Viewer }
import ./findings { FindingView }
import ./names { MachineName, Name, PackageName }
import ./state { database, FindingKey, Machine, State }
import ./updates { Collector, Counts, Overdue, Page, Ranked, Ranking, Shortlist, Update }

const page_limits = updates.Limits { max_listed: 50, max_machines: 250_000 }

// One update may name a million machines, and there may be a million updates to rank.
const large = http.Options { cpu: 30s, memory: 2 << 30, time_limit: 2m }

pub fn add_routes(edit router: http.Router<Text>) {
  router.with(large, group => group.read("GET /overdue", list))
}

data Target { update_to: Text, machines: List<MachineName> }

data UpdateView {
  package: Text,
  clears: Counts,
  earliest_deadline: Moment,
  versions: List<Target>,
  findings: List<FindingView>,
}

data UnfixableView { counts: Counts, findings: List<FindingView> }

data OverdueList {
  as_of: Moment,
  overdue: Counts,
  updates: List<UpdateView>,
  next: Int?,
  without_fix: UnfixableView,
}

OverdueList is Json { writes_null = true }

type UpdateCount = Int where 1 <= it <= 200
data Wanted is http.Query { owner: Name?, from: Size = 0, limit: UpdateCount = 50 }

fn list(caller: SignedIn<Text>, request: Request, wanted: Wanted) -> OverdueList {
  now = Clock.now()
  database.read(request, state => {
    viewer = access.viewer_for(caller)

    // Only the ranking can say which updates are on this page, so the page takes a second pass.
    ranking = ranking_for(state, viewer, wanted.owner, now)
    ranked = ranking.ranked()
    remaining = ranked[min(wanted.from, ranked.size)..]
    page = page_for(state, viewer, wanted.owner, now, remaining, wanted.limit)
    shown = remaining[..page.updates.size]
    OverdueList {
      as_of: now,
      overdue: ranking.all,
      updates: shown.map(entry => {
        update = page.updates.get(entry.key) else panic("a page gives up only its last updates")
        update_view(state, entry, update, now)
      }),
      next: if shown.size < remaining.size { wanted.from + shown.size } else { none },
      without_fix: UnfixableView {
        counts: ranking.without_fix,
        findings: listed(state, page.without_fix, now),
      },
    }
  })
}

fn ranking_for(state: State, viewer: Viewer, owner: Name?, now: Moment) -> Ranking {
  claim is_the_list(result.added, state, viewer, owner, now)

  var ranking = Ranking()
  collect(edit ranking, state, viewer, owner, now)
  ranking
}

// The page that begins with the first of the `remaining` updates.
fn page_for(
  state: State,
  viewer: Viewer,
  owner: Name?,
  now: Moment,
  remaining: [Ranked],
  limit: Size,
) -> Page {
  claim is_the_list(result.added, state, viewer, owner, now)
  claim result.limits == page_limits
  claim identical(result.wanted, Set.of(remaining.first_items(limit).map(entry => entry.key)))

  var page = Page(remaining.first_items(limit).map(entry => entry.key), page_limits)
  collect(edit page, state, viewer, owner, now)
  page
}

spec fn times_in(collected: [Overdue], key: FindingKey) -> Int {
  collected.count(late => late.key == key)
}

// Rule 6. These are the findings that belong in the list, each once and as it's stored.
spec fn is_the_list(
  collected: [Overdue],
  state: State,
  viewer: Viewer,
  owner: Name?,
  now: Moment,
) -> Bool {
  (every key: FindingKey {
    times_in(collected, key) == if belongs_in_list(state, viewer, owner, now, key) { 1 } else { 0 }
  }) and every late in collected { is_as_stored(state, now, late) }
}

// The finding is overdue, and is on a machine that the viewer may see and has asked about.
spec fn belongs_in_list(
  state: State,
  viewer: Viewer,
  owner: Name?,
  now: Moment,
  key: FindingKey,
) -> Bool {
  viewer.may_know_of(state, key.0)
    and state.machines.row(key.0) is some(machine)
    and (owner is none or machine.owner == owner)
    and is_overdue(state, machine, now, key)
}

spec fn is_overdue(state: State, machine: Machine, now: Moment, key: FindingKey) -> Bool {
  opaque
  state.findings.row(key) is some(found)
    and state.standing(key, found, machine, now).status is :overdue
}

spec fn is_as_stored(state: State, now: Moment, late: Overdue) -> Bool {
  opaque
  state.machines.row(late.key.0) is some(machine)
    and state.findings.row(late.key) is some(found)
    and late.severity == found.latest.severity
    and late.fixed_in == found.latest.fixed_in
    and late.deadline == state.standing(late.key, found, machine, now).deadline
}

fn collect<T: Collector>(edit into: T, state: State, viewer: Viewer, owner: Name?, now: Moment) {
  proved require into.collected().size == 0
  claim is_the_list(into.collected(), state, viewer, owner, now)

  for row in state.machines.all() {
    invariant every key: FindingKey {
      times_in(into.collected(), key)
        == if belongs_in_list(state, viewer, owner, now, key) and not _rest.rows_left().has(key.0) {
          1
        } else {
          0
        }
    }

    machine = row.value()
    if not viewer.sees(machine) or (owner is not none and machine.owner != owner) { continue }
    collect_on(edit into, state, row.key(), machine, now)
  }
}

fn collect_on<T: Collector>(
  edit into: T,
  state: State,
  name: MachineName,
  machine: Machine,
  now: Moment,
) {
  proved require state.machines.row(name) == machine
  proved require every late in into.collected() { is_as_stored(state, now, late) }
  claim every late in into.collected() { is_as_stored(state, now, late) }
  claim every key: FindingKey {
    times_in(into.collected(), key)
      == times_in((old into).collected(), key)
        + if key.0 == name and is_overdue(state, machine, now, key) { 1 } else { 0 }
  }

  for row in state.findings.all_with_key(it => it.open_on, name) {
    invariant every key: FindingKey {
      times_in(into.collected(), key)
        == times_in((old into).collected(), key)
          + if key.0 == name
              and is_overdue(state, machine, now, key)
              and not _rest.rows_left().has(key) {
                1
              } else {
                0
              }
    }

    (key, found) = (row.key(), row.value())
    prove key.0 == name and state.findings.row(key) == found
    stands = state.standing(key, found, machine, now)
    if stands.status is not :overdue { continue }
    into.add(Overdue {
      key,
      severity: found.latest.severity,
      deadline: stands.deadline,
      fixed_in: found.latest.fixed_in,
    })
  }
}

fn update_view(state: State, ranked: Ranked, update: Update, now: Moment) -> UpdateView {
  var machines_by_version = Map<Text, List<MachineName>>()
  for machine, version in update.update_to {
    machines_by_version.get_or_insert(version, []).push(machine)
  }

  var targets = List<Target>()
  for (update_to, machines) in take machines_by_version.into_list() {
    targets.push(Target { update_to, machines })
  }

  UpdateView {
    package: ranked.key,
    clears: ranked.value.clears,
    earliest_deadline: ranked.value.earliest_deadline,
    versions: targets,
    findings: listed(state, update.clears, now),
  }
}

fn listed(state: State, group: Shortlist, now: Moment) -> List<FindingView> {
  group.most_urgent.map(late => {
    found = state.findings.get(late.key) else panic("a page has only stored findings")
    findings.view(state, late.key, found, state.machine_of(late.key), now)
  })
}
