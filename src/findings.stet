// The routes that show findings.
import json { Json }
import server/http { Request, SignedIn }
import server/verbs { Verbs }
import ./access { Viewer }
import ./finding { Finding }
import ./history { Change, Granted }
import ./names { MachineName, Name, PackageName, Vulnerability }
import ./paging { PageSize }
import ./risk { Exposure, Severity }
import ./standing { Status }
import ./state { database, FindingKey, Machine, State, finding_id }

pub fn add_routes(edit router: http.Router<Text>) {
  router.read("GET /findings", list)
  router.read("GET /findings/:id", show)
  router.read("GET /findings/:id/history", show_history)
}

pub data ExceptionView {
  approver: Text,
  reason: Text,
  request: Text?,
  granted_at: Moment,
  expires_at: Moment,
  in_effect: Bool,
}

pub ExceptionView is Json { writes_null = true }

pub data FindingView {
  id: Text,
  machine: MachineName,
  package: PackageName,
  vulnerability: Vulnerability,
  owner: Text?,
  exposure: Exposure,
  severity: Severity,
  installed: Text,
  fixed_in: Text?,
  status: Status,
  deadline: Moment,
  first_seen: Moment,
  last_seen: Moment,
  closed_at: Moment?,
  returns: Int,
  exception: ExceptionView?,
}

pub FindingView is Json { writes_null = true }

pub fn view(
  state: State,
  key: FindingKey,
  found: Finding,
  machine: Machine,
  now: Moment,
) -> FindingView {
  (name, package, vulnerability) = key
  stands = state.standing(key, found, machine, now)
  FindingView {
    id: finding_id(key),
    machine: name,
    package,
    vulnerability,
    owner: machine.owner,
    exposure: machine.exposure,
    severity: found.latest.severity,
    installed: found.latest.installed,
    fixed_in: found.latest.fixed_in,
    status: stands.status,
    deadline: stands.deadline,
    first_seen: found.first_seen,
    last_seen: found.last_seen,
    closed_at: found.closed_at,
    returns: found.returns,
    exception: state.exceptions.get(key).map(granted => ExceptionView {
      approver: granted.approver,
      reason: match granted.grounds {
        :direct(reason) => reason
        :request(id) => state.reason_for(id)
      },
      request: granted.request(),
      granted_at: granted.granted_at,
      expires_at: granted.expires_at,
      in_effect: stands.status is :excepted,
    }),
  }
}

data Search is http.Query {
  machine: MachineName?,
  owner: Name?,
  package: PackageName?,
  vulnerability: Vulnerability?,
  severity: Severity?,
  status: Status?,
  from: Text = "",
  limit: PageSize = 100,
}

fn list(caller: SignedIn<Text>, request: Request, search: Search) -> paging.Page<FindingView> {
  now = Clock.now()
  database.read(request, state => list_for(state, access.viewer_for(caller), search, now))
}

fn list_for(state: State, viewer: Viewer, search: Search, now: Moment) -> paging.Page<FindingView> {
  claim if state.has_every_machine() {
    every item in result.items {
      key: FindingKey = (item.machine, item.package, item.vulnerability)
      viewer.may_know_of(state, item.machine)
        and state.findings.row(key) is some(found)
        and state.machines.row(item.machine) is some(machine)
        and item == view(state, key, found, machine, now)
    }
  }

  rows = if search.machine is some(name) {
    state.findings.all().under(name)
  } else {
    state.findings.all()
  }

  page = rows.page(search.from, search.limit, (key, found) => {
    (_, package, vulnerability) = key
    machine = state.machine_of(key)
    is_wanted = viewer.sees(machine)
      and matches(search.owner, machine.owner)
      and matches(search.package, package)
      and matches(search.vulnerability, vulnerability)
      and matches(search.severity, found.latest.severity)
      and matches(search.status, state.standing(key, found, machine, now).status)
    if is_wanted { some((key, found, machine)) } else { none }
  })

  prove if state.has_every_machine() {
    every (key, found, machine) in page.items {
      viewer.may_know_of(state, key.0)
        and state.findings.row(key) == found
        and state.machines.row(key.0) == machine
    }
  }

  items = page.items.map(((key, found, machine)) => view(state, key, found, machine, now))
  paging.Page { items, next: page.next }
}

pub fn matches<T: Equal + Copy>(filter: T?, value: T?) -> Bool { filter is none or filter == value }

fn show(caller: SignedIn<Text>, request: Request, id: Str) -> FindingView {
  now = Clock.now()
  database.read(request, state => show_to(state, access.viewer_for(caller), id, now))
}

pub fn show_to(state: State, viewer: Viewer, id: Str, now: Moment) -> FindingView {
  (key, found, machine) = access.finding(state, viewer, id)
  view(state, key, found, machine, now)
}

data EventView is Json { at: Moment, by: Text, report: Text?, change: Change }

fn with_reason(state: State, change: Change) -> Change {
  if change is :exception_granted(granted) and granted.request is some(id) {
    return :exception_granted(Granted { ..granted, reason: state.reason_for(id) })
  }

  change
}

fn show_history(
  caller: SignedIn<Text>,
  request: Request,
  id: Str,
  wanted: paging.Wanted,
) -> paging.Page<EventView> {
  database.read(request, state => history_for(state, access.viewer_for(caller), id, wanted))
}

fn history_for(
  state: State,
  viewer: Viewer,
  id: Str,
  wanted: paging.Wanted,
) -> paging.Page<EventView> {
  claim if succeeds {
    any key: FindingKey { finding_id(key) == id and viewer.may_know_of(state, key.0) }
  }

  claim if succeeds {
    every item in result.items {
      (item.report is none or viewer.only_owner is none) and any number: Int {
        state.events.row((id, number)) is some(event)
          and (item.at, item.by, item.change)
            == (event.at, event.source.by, with_reason(state, event.change))
      }
    }
  }

  _ = access.finding(state, viewer, id)
  page = state.events.all().under(id).page(wanted.from, wanted.limit, (key, event) => (key, event))
  prove every (key, event) in page.items { key.0 == id and state.events.row(key) == event }
  items = page.items.map(((_, event)) => EventView {
    at: event.at,
    by: event.source.by,
    report: if viewer.sees_report_ids() { event.source.report } else { none },
    change: with_reason(state, event.change),
  })

  paging.Page { items, next: page.next }
}
