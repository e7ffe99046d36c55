// The routes that show requests for exceptions.
import json { Json }
import server/http { Request, SignedIn }
import server/verbs { Verbs }
import ./access { Viewer }
import ./exception_request { Decision, ExceptionRequest, Held, Outcome, Status, Terms }
import ./findings
import ./names { MachineName, Name, PackageName, Vulnerability }
import ./paging { PageSize }
import ./risk { Exposure, Severity }
import ./state { database, HeldKey, State, finding_id }
import ./updates { Counts }

pub fn add_routes(edit router: http.Router<Text>) {
  router.read("GET /exception-requests", list)
  router.read("GET /exception-requests/:id", show)
  router.read("GET /exception-requests/:id/findings", list_findings)
}

pub data DecisionView {
  action: Text,
  by: Text,
  at: Moment,
  expires_at: Moment? = none,
  note: Text? = none,
}

pub DecisionView is Json

fn decision_view(decision: Decision) -> DecisionView {
  Decision { action, by, at } = decision
  match action {
    :approve(expires_at) => DecisionView { action: "approve", by, at, expires_at }
    :reject(note) => DecisionView { action: "reject", by, at, note }
    :withdraw => DecisionView { action: "withdraw", by, at }
    :revoke => DecisionView { action: "revoke", by, at }
  }
}

pub data Outcomes {
  moved: Int = 0,
  closed: Int = 0,
  risk_changed: Int = 0,
  already_excepted: Int = 0,
  granted: Int = 0,
}

fn Outcomes.add(edit self, outcome: Outcome) {
  match outcome {
    :moved => @moved += 1
    :closed => @closed += 1
    :risk_changed => @risk_changed += 1
    :already_excepted => @already_excepted += 1
    :granted => @granted += 1
  }
}

pub data RequestView {
  id: Text,
  owner: Name,
  package: PackageName?,
  vulnerability: Vulnerability?,
  reason: Text,
  requested_at: Moment,
  expires_at: Moment,
  status: Status,
  counts: Counts,
  decisions: List<DecisionView>,
  outcomes: Outcomes?,
}

pub RequestView is Json { writes_null = true }

// A machine may have changed hands since the request, so its counts are worked out for each reader.
fn visible_findings(state: State, viewer: Viewer, id: Str) -> List<(HeldKey, Held)> {
  claim every (key, held) in result {
    key.0 == id and viewer.may_know_of(state, key.1) and state.held.row(key) == held
  }

  var visible = List<(HeldKey, Held)>()
  for row in state.held.all().under(id) {
    key = row.key()
    if viewer.sees_machine_named(state, key.1) { visible.push((key, row.value())) }
  }

  visible
}

fn view(
  state: State,
  viewer: Viewer,
  id: Str,
  asked: ExceptionRequest,
  now: Moment,
) -> RequestView {
  var counts = Counts {}, outcomes = Outcomes {}
  for (_, held) in visible_findings(state, viewer, id) {
    counts.add(held.asked.severity)
    if held.outcome is some(outcome) { outcomes.add(outcome) }
  }

  status = asked.status(now)
  Terms { owner, package, vulnerability, reason, requested_at, expires_at } = asked.terms
  RequestView {
    id,
    owner,
    package,
    vulnerability,
    reason,
    requested_at,
    expires_at,
    status,
    counts,
    decisions: asked.decisions.map(decision_view),
    outcomes: if status is :approved | :revoked { some(outcomes) } else { none },
  }
}

data Search is http.Query { status: Status?, owner: Name?, from: Text = "", limit: PageSize = 100 }

fn list(caller: SignedIn<Text>, request: Request, search: Search) -> paging.Page<RequestView> {
  now = Clock.now()
  database.read(request, state => list_for(state, access.viewer_for(caller), search, now))
}

fn list_for(state: State, viewer: Viewer, search: Search, now: Moment) -> paging.Page<RequestView> {
  claim every item in result.items { viewer.may_know_of_request(state, item.id) }

  page = state.requests.all().reversed().page(search.from, search.limit, (id, asked) => {
    is_wanted = viewer.sees_request(asked)
      and findings.matches(search.owner, asked.terms.owner)
      and findings.matches(search.status, asked.status(now))
    if is_wanted { some((id, asked)) } else { none }
  })

  items = page.items.map(((id, asked)) => view(state, viewer, id, asked, now))
  paging.Page { items, next: page.next }
}

fn show(caller: SignedIn<Text>, request: Request, id: Str) -> RequestView {
  now = Clock.now()
  database.read(request, state => show_to(state, access.viewer_for(caller), id, now))
}

pub fn show_to(state: State, viewer: Viewer, id: Str, now: Moment) -> RequestView {
  claim succeeds == viewer.may_know_of_request(state, id)

  view(state, viewer, id, access.request(state, viewer, id), now)
}

data HeldView {
  id: Text,
  machine: MachineName,
  package: PackageName,
  vulnerability: Vulnerability,
  severity: Severity,
  exposure: Exposure,
  outcome: Outcome?,
}

HeldView is Json { writes_null = true }

fn held_view(key: HeldKey, held: Held) -> HeldView {
  (_, machine, package, vulnerability) = key
  HeldView {
    id: finding_id((machine, package, vulnerability)),
    machine,
    package,
    vulnerability,
    severity: held.asked.severity,
    exposure: held.asked.exposure,
    outcome: held.outcome,
  }
}

fn list_findings(
  caller: SignedIn<Text>,
  request: Request,
  id: Str,
  wanted: paging.Wanted,
) -> paging.Page<HeldView> {
  database.read(request, state => findings_for(state, access.viewer_for(caller), id, wanted))
}

fn findings_for(
  state: State,
  viewer: Viewer,
  id: Str,
  wanted: paging.Wanted,
) -> paging.Page<HeldView> {
  claim succeeds == viewer.may_know_of_request(state, id)
  claim if succeeds {
    every item in result.items {
      key: HeldKey = (id, item.machine, item.package, item.vulnerability)
      viewer.may_know_of(state, item.machine)
        and state.held.row(key) is some(held)
        and item == held_view(key, held)
    }
  }

  _ = access.request(state, viewer, id)
  page = state.held.all().under(id).page(wanted.from, wanted.limit, (key, held) => {
    if viewer.sees_machine_named(state, key.1) { some((key, held)) } else { none }
  })

  prove every (key, held) in page.items {
    key.0 == id and viewer.may_know_of(state, key.1) and state.held.row(key) == held
  }

  paging.Page { items: page.items.map(((key, held)) => held_view(key, held)), next: page.next }
}
