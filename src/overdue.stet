// The route that gives an owner their overdue list.
import json { Json }
import server/http { Request, SignedIn }
import server/verbs { Verbs }
import ./access { Viewer }
import ./findings { FindingView }
import ./names { MachineName, Name, PackageName }
import ./state { database, FindingKey, Machine, State }
import ./updates { Counts, Group, Overdue, Plan, Update }

const max_listed = 50
const max_machines_on_page = 250_000

// One update may name a million machines, and there may be a million updates to rank.
const large = http.Options { cpu: 30s, memory: 2 << 30, time_limit: 2m }

pub fn add_routes(edit router: http.Router<Text>) {
  router.with(large, group => group.read("GET /overdue", list))
}

data Target { update_to: Text, machines: List<MachineName> }

data UpdateView {
  package: Text,
  clears: Counts,
  earliest_deadline: Moment,
  versions: List<Target>,
  findings: List<FindingView>,
}

data UnfixableView { counts: Counts, findings: List<FindingView> }

data OverdueList {
  as_of: Moment,
  overdue: Counts,
  updates: List<UpdateView>,
  next: Int?,
  without_fix: UnfixableView,
}

OverdueList is Json { writes_null = true }

type UpdateCount = Int where 1 <= it <= 200
data Wanted is http.Query { owner: Name?, from: Size = 0, limit: UpdateCount = 50 }

fn list(caller: SignedIn<Text>, request: Request, wanted: Wanted) -> OverdueList {
  now = Clock.now()
  database.read(request, state => {
    viewer = access.viewer_for(caller)
    (packages, next) = page_of(plan_for(state, viewer, wanted.owner, now, []), wanted)
    plan = plan_for(state, viewer, wanted.owner, now, packages)
    OverdueList {
      as_of: now,
      overdue: plan.all,
      updates: packages.map(package => {
        update = plan.updates.get(package) else panic("both plans have the same findings")
        update_view(state, update, now)
      }),
      next,
      without_fix: UnfixableView {
        counts: plan.without_fix.counts,
        findings: listed(state, plan.without_fix, now),
      },
    }
  })
}

// The packages whose updates are on the page, in order, and where the next page starts.
fn page_of(plan: Plan, wanted: Wanted) -> (List<PackageName>, Int?) {
  ranked = plan.ranked()
  remaining = ranked[min(wanted.from, ranked.size)..]
  size = updates.page_size(remaining, wanted.limit, max_machines_on_page)
  next = if size < remaining.size { some(wanted.from + size) } else { none }
  (remaining[..size].map(entry => entry.key), next)
}

// The finding is overdue, and is on a machine that the viewer may see and has asked about.
spec fn belongs_in_list(
  state: State,
  viewer: Viewer,
  owner: Name?,
  now: Moment,
  key: FindingKey,
) -> Bool {
  viewer.may_know_of(state, key.0)
    and state.machines.row(key.0) is some(machine)
    and (owner is none or machine.owner == owner)
    and is_overdue(state, machine, now, key)
}

spec fn is_overdue(state: State, machine: Machine, now: Moment, key: FindingKey) -> Bool {
  opaque
  state.findings.row(key) is some(found)
    and state.standing(key, found, machine, now).status is :overdue
}

spec fn is_as_stored(state: State, now: Moment, late: Overdue) -> Bool {
  opaque
  state.machines.row(late.key.0) is some(machine)
    and state.findings.row(late.key) is some(found)
    and late.severity == found.latest.severity
    and late.fixed_in == found.latest.fixed_in
    and late.deadline == state.standing(late.key, found, machine, now).deadline
}

fn plan_for(
  state: State,
  viewer: Viewer,
  owner: Name?,
  now: Moment,
  detailed: [PackageName],
) -> Plan {
  claim result.max_listed == max_listed
  claim every package: PackageName { result.detailed.has(package) == detailed.has(package) }
  claim every key: FindingKey {
    result.times_added(key) == if belongs_in_list(state, viewer, owner, now, key) { 1 } else { 0 }
  }

  claim every late in result.added { is_as_stored(state, now, late) }

  var plan = Plan(max_listed, detailed)
  for row in state.machines.all() {
    invariant every key: FindingKey {
      plan.times_added(key)
        == if belongs_in_list(state, viewer, owner, now, key) and not _rest.rows_left().has(key.0) {
          1
        } else {
          0
        }
    }

    machine = row.value()
    if not viewer.sees(machine) or (owner is not none and machine.owner != owner) { continue }
    add_overdue(edit plan, state, row.key(), machine, now)
  }

  plan
}

fn add_overdue(edit plan: Plan, state: State, name: MachineName, machine: Machine, now: Moment) {
  proved require state.machines.row(name) == machine
  proved require every late in plan.added { is_as_stored(state, now, late) }
  claim every late in plan.added { is_as_stored(state, now, late) }
  claim every key: FindingKey {
    plan.times_added(key)
      == (old plan).times_added(key)
        + if key.0 == name and is_overdue(state, machine, now, key) { 1 } else { 0 }
  }

  for row in state.findings.all_with_key(it => it.open_on, name) {
    invariant every key: FindingKey {
      plan.times_added(key)
        == (old plan).times_added(key)
          + if key.0 == name
              and is_overdue(state, machine, now, key)
              and not _rest.rows_left().has(key) {
                1
              } else {
                0
              }
    }

    (key, found) = (row.key(), row.value())
    prove key.0 == name and state.findings.row(key) == found
    stands = state.standing(key, found, machine, now)
    if stands.status is not :overdue { continue }
    plan.add(Overdue {
      key,
      severity: found.latest.severity,
      deadline: stands.deadline,
      fixed_in: found.latest.fixed_in,
    })
  }
}

fn update_view(state: State, update: Update, now: Moment) -> UpdateView {
  var machines_by_version = Map<Text, List<MachineName>>()
  for machine, version in update.update_to {
    machines_by_version.get_or_insert(version, []).push(machine)
  }

  UpdateView {
    package: update.package,
    clears: update.clears.counts,
    earliest_deadline: update.earliest_deadline,
    versions: machines_by_version.map((update_to, machines) => Target { update_to, machines }),
    findings: listed(state, update.clears, now),
  }
}

fn listed(state: State, group: Group, now: Moment) -> List<FindingView> {
  group.most_urgent.map(late => {
    found = state.findings.get(late.key) else panic("a plan has only stored findings")
    findings.view(state, late.key, found, state.machine_of(late.key), now)
  })
}
