// The route that gives an owner their overdue list.
import json { Json }
import server/http { Request, SignedIn }
import server/verbs { Verbs }
import ./access { Viewer }
import ./findings { FindingView }
import ./names { MachineName, Name }
import ./state { database, State }
import ./updates { Counts, Group, Overdue, Plan, Update }

const max_listed = 50

pub fn add_routes(edit router: http.Router<Text>) { router.read("GET /overdue", list) }

data Target { update_to: Text, machines: List<MachineName> }

data UpdateView {
  package: Text,
  clears: Counts,
  earliest_deadline: Moment,
  versions: List<Target>,
  findings: List<FindingView>,
}

data UnfixableView { counts: Counts, findings: List<FindingView> }

data OverdueList {
  as_of: Moment,
  overdue: Counts,
  updates: List<UpdateView>,
  next: Int?,
  without_fix: UnfixableView,
}

OverdueList is Json { writes_null = true }

type UpdateCount = Int where 1 <= it <= 200
data Wanted is http.Query { owner: Name?, from: Size = 0, limit: UpdateCount = 50 }

fn list(caller: SignedIn<Text>, request: Request, wanted: Wanted) -> OverdueList {
  now = Clock.now()
  database.read(request, state => {
    plan = plan_for(state, access.viewer_for(caller), wanted.owner, now)
    ranked = plan.ranked_updates()
    remaining = ranked[min(wanted.from, ranked.size)..]
    OverdueList {
      as_of: now,
      overdue: plan.all,
      updates: remaining.first_items(wanted.limit).map(update => update_view(state, update, now)),
      next: if remaining.size > wanted.limit { some(wanted.from + wanted.limit) } else { none },
      without_fix: UnfixableView {
        counts: plan.without_fix.counts,
        findings: listed(state, plan.without_fix, now),
      },
    }
  })
}

fn plan_for(state: State, viewer: Viewer, owner: Name?, now: Moment) -> Plan {
  var plan = Plan(max_listed)
  for machine_row in state.machines.all() {
    machine = machine_row.value()
    if not viewer.sees(machine) or (owner is not none and machine.owner != owner) { continue }
    for row in state.findings.all_with_key(it => it.open_on, machine_row.key()) {
      (key, found) = (row.key(), row.value())
      stands = state.standing(key, found, machine, now)
      if stands.status is not :overdue { continue }
      plan.add(Overdue {
        key,
        severity: found.latest.severity,
        deadline: stands.deadline,
        fixed_in: found.latest.fixed_in,
      })
    }
  }

  plan
}

fn update_view(state: State, update: Update, now: Moment) -> UpdateView {
  var machines_by_version = Map<Text, List<MachineName>>()
  for machine, version in update.update_to {
    machines_by_version.get_or_insert(version, []).push(machine)
  }

  UpdateView {
    package: update.package,
    clears: update.clears.counts,
    earliest_deadline: update.earliest_deadline,
    versions: machines_by_version.map((update_to, machines) => Target { update_to, machines }),
    findings: listed(state, update.clears, now),
  }
}

fn listed(state: State, group: Group, now: Moment) -> List<FindingView> {
  group.most_urgent.map(late => {
    found = state.findings.get(late.key) else panic("a plan has only stored findings")
    findings.view(state, late.key, found, state.machine_of(late.key), now)
  })
}
