// These tests break each rule in write_rules.stet on purpose. The routes never do, so nothing else
// would notice if a rule were weakened or removed.
import bytes
import ./access { Role }
import ./coverage { Chunk }
import ./days { on_day }
import ./exception_request { Action, Decision, Terms }
import ./history { Event, Source }
import ./scanners { Scanner }
import ./sightings { Sighting }

const web = MachineName("web")
const flaw: FindingKey = (web, "ssl", Vulnerability("CVE-1"))
const high = Sighting { severity: :high, installed: "1.0", fixed_in: none }

fn add_report(edit state: State, id: Str) {
  state.reports.put(id, Receipt {
    scanner: "s",
    scanned_at: on_day(0),
    received_at: on_day(0),
    tally: Tally {},
  })
}

// A State with one finding.
fn with_finding(found: Finding = Finding(on_day(0), high)) -> State {
  var state = State {}
  state.machines.put(web, unknown_machine)
  state.findings.put(flaw, found)
  state.events.put(("f", 0), Event { at: on_day(0), source: Source { by: "s" }, change: :closed })
  add_report(edit state, "first")
  state
}

// The roles that the rules let make this edit, on day 100, for someone named Ann.
fn allowed(before: State, make_edit: fn(edit State)) -> List<Role> {
  var after = copy before
  make_edit(edit after)
  Role.all.filter(role => {
    var tx = saved_state.fake_tx("{role.name}:ann", on_day(100), role.number)
    saved_state.run_rules(before, after, edit tx)
    tx.broken_rule is none
  })
}

fn allowed_in_report(before: State, make_edit: fn(edit State)) -> Bool {
  roles = allowed(before, state => {
    add_report(edit state, "second")
    make_edit(edit state)
  })

  roles == [:scanner]
}

test "only an admin changes the policy, keys and machines" {
  expect allowed(State {}, state => { state.policy.return_days = 1 }) == [:admin]
  expect allowed(State {}, state => state.keys.put("k", AccessKey {
    name: "a",
    role: :owner,
    hash: "h",
  })) == [:admin]

  isolated = Machine { owner: none, exposure: :isolated }
  expect allowed(State {}, state => state.machines.put(web, isolated)) == [:admin]
  expect allowed(with_finding(), state => state.machines.put(web, isolated)) == [:admin]
}

fn see_unrated(edit state: State, day: Int) { state.unrated.put(flaw, Unrated(on_day(day))) }

test "only a scanner's new report changes findings" {
  seen_again = Finding { ..Finding(on_day(0), high), last_seen: on_day(1) }
  expect allowed_in_report(with_finding(), state => state.findings.put(flaw, seen_again))
  expect allowed(with_finding(), state => state.findings.put(flaw, seen_again)).is_empty()
  expect allowed(with_finding(), state => state.coverage.put((web, 0), Chunk {})).is_empty()
  expect allowed(with_finding(), state => see_unrated(edit state, 1)).is_empty()
}

test "a scanner is numbered by a new report, for good" {
  expect allowed_in_report(State {}, state => state.scanners.put("s", Scanner(1)))
  expect allowed(State {}, state => state.scanners.put("s", Scanner(1))).is_empty()

  var numbered = State {}
  numbered.scanners.put("s", Scanner(1))
  expect not allowed_in_report(numbered, state => state.scanners.put("s", Scanner(2)))
  expect not allowed_in_report(numbered, state => state.scanners.remove("s"))
}

fn close_after_scan_of(edit state: State, package: Str, day: Int) {
  state.findings.put(flaw, Finding(on_day(0), high).checked(on_day(5)))
  state.coverage.put((web, 0), Chunk {
    packages: Map.of_pairs([(PackageName(package), on_day(day))]),
  })
}

test "a finding ends only by a later scan of its place" {
  expect allowed_in_report(with_finding(), state => close_after_scan_of(edit state, "ssl", 5))
  expect not allowed_in_report(with_finding(), state => close_after_scan_of(edit state, "ssl", 0))
  expect not allowed_in_report(with_finding(), state => close_after_scan_of(edit state, "zip", 5))
  expect not allowed_in_report(with_finding(), state => state.findings.remove(flaw))
}

test "a finding doesn't end while its flaw is seen unrated" {
  day = each(4, 5, 6)
  is_allowed = allowed_in_report(with_finding(), state => {
    see_unrated(edit state, day)
    close_after_scan_of(edit state, "ssl", 5)
  })

  expect is_allowed == (day == 4)
}

test "a scan of all packages ends only its own scanner's findings, and old ones" {
  reporters: List<Scanner> = each([], [Scanner(1)], [Scanner(2)], [Scanner(2), Scanner(1)])
  found = Finding { ..Finding(on_day(0), high), reporters }
  is_allowed = allowed_in_report(with_finding(found), state => {
    state.findings.put(flaw, found.checked(on_day(5)))
    state.coverage.put((web, 0), Chunk { all_by: Map.of_pairs([(Scanner(1), on_day(5))]) })
  })

  expect is_allowed == (reporters != [Scanner(2)])
}

test "a finding keeps its age unless it was gone for the whole period" {
  closed = with_finding(Finding(on_day(0), high).checked(on_day(5)))
  expect allowed_in_report(closed, state => state.findings.put(flaw, Finding(on_day(36), high)))
  expect not allowed_in_report(closed, state => state.findings.put(flaw, Finding(on_day(35), high)))
  expect not allowed_in_report(
    with_finding(),
    state => state.findings.put(flaw, Finding(on_day(99), high)),
  )
}

fn except_until(edit state: State, day: Int) {
  accepted = risk.Risk { severity: :high, exposure: :internet }
  state.exceptions.put(flaw, Exception {
    approver: "a",
    grounds: :direct("r"),
    granted_at: on_day(100),
    expires_at: on_day(day),
    accepted,
  })
}

test "only an approver changes an exception, and it expires in time" {
  expect allowed(with_finding(), state => except_until(edit state, 190)) == [:approver]
  expect allowed(with_finding(), state => except_until(edit state, 191)).is_empty()
}

test "history and receipts are never rewritten" {
  expect allowed(with_finding(), state => state.events.remove(("f", 0))).is_empty()
  expect allowed(with_finding(), state => state.reports.remove("first")).is_empty()
}

// A receipt as it was saved before skipped flaws were counted.
data OldTally { machines: Int, problems: Int, opened: Int, returned: Int, closed: Int }
data OldReceipt { scanner: Text, scanned_at: Moment, received_at: Moment, tally: OldTally }
OldReceipt is store.Row

test "a receipt that an earlier release saved has skipped nothing" {
  (scanner, scanned_at, received_at) = ("s", on_day(1), on_day(2))
  counts = OldTally { machines: 1, problems: 9, opened: 2, returned: 3, closed: 4 }
  var row = List<u8>()
  bytes.write_row(OldReceipt { scanner, scanned_at, received_at, tally: counts }, edit row)

  tally = Tally { machines: 1, problems: 9, opened: 2, returned: 3, closed: 4, skipped: 0 }
  expect bytes.read_row<Receipt>(row) == Receipt { scanner, scanned_at, received_at, tally }
}

const terms = Terms {
  owner: "ann",
  package: "ssl",
  vulnerability: none,
  reason: "r",
  requested_at: on_day(99),
  expires_at: on_day(120),
}

const held_high = Held { asked: risk.Risk { severity: :high, exposure: :internet } }

fn add_request(edit state: State, id: Str, asked: Terms = terms) {
  state.requests.put(id, ExceptionRequest { terms: asked })
  state.held.put(held_key(id, flaw), held_high)
}

// A State in which Ann's pending request "r1" holds the one finding.
fn with_request() -> State {
  var state = with_finding()
  add_request(edit state, "r1")
  state
}

test "only its owner makes a request, and its terms never change" {
  (bos, longer) = (Terms { ..terms, owner: "bo" }, Terms { ..terms, expires_at: on_day(121) })
  expect allowed(with_finding(), state => add_request(edit state, "r1")) == [:owner]
  expect allowed(with_finding(), state => add_request(edit state, "r1", bos)).is_empty()
  expect allowed(with_request(), state => add_request(edit state, "r1", longer)).is_empty()
  expect allowed(with_request(), state => state.requests.remove("r1")).is_empty()
}

test "no owner's requests pass the limits for 24 hours" {
  (earlier, is_allowed) = each(
    (terms, false),
    (Terms { ..terms, owner: "bo" }, true),
    (Terms { ..terms, requested_at: on_day(98) }, true),
  )

  var busy = with_finding()
  for number in 0..500 { add_request(edit busy, "old-{number}", earlier) }
  expect allowed(busy, state => add_request(edit state, "r1")).has(:owner) == is_allowed
}

test "a request's findings and their risks are set when it's made" {
  other: FindingKey = (web, "ssl", Vulnerability("CVE-2"))
  worse = Held { asked: risk.Risk { severity: :critical, exposure: :internet } }
  expect allowed(with_request(), state => state.held.put(held_key("r1", other), held_high))
    .is_empty()
  expect allowed(with_request(), state => state.held.put(held_key("r1", flaw), worse)).is_empty()
  expect allowed(with_request(), state => state.held.remove(held_key("r1", flaw))).is_empty()
}

fn decide(edit state: State, action: Action, by: Str = "approver:ann") {
  decision = Decision { action, by, at: on_day(100) }
  _ = state.requests.update("r1", asked => asked.decisions.push(decision))
}

test "a request gains one decision at a time, from someone who may make it" {
  pending = with_request()
  expect allowed(pending, state => decide(edit state, :reject("no"))) == [:approver]
  expect allowed(pending, state => decide(edit state, :withdraw, "owner:ann")) == [:owner]
  expect allowed(pending, state => decide(edit state, :reject("no"), "owner:ann")).is_empty()
  expect allowed(pending, state => decide(edit state, :withdraw)).is_empty()

  var rejected = with_request()
  decide(edit rejected, :reject("no"))
  expect allowed(rejected, state => decide(edit state, :reject("no"))).is_empty()
  expect allowed(rejected, state => add_request(edit state, "r1")).is_empty()
}

fn grant_from(
  edit state: State,
  request: Str,
  key: FindingKey = flaw,
  accepted: risk.Risk = held_high.asked,
) {
  state.exceptions.put(key, Exception {
    approver: "a",
    grounds: :request(request),
    granted_at: on_day(100),
    expires_at: on_day(110),
    accepted,
  })
}

fn allowed_in_decision(before: State, action: Action, make_edit: fn(edit State)) -> Bool {
  roles = allowed(before, state => {
    decide(edit state, action)
    make_edit(edit state)
  })

  roles == [:approver]
}

test "a request grants only at its approval, and only what it asked for" {
  (pending, approval) = (with_request(), Action.approve(on_day(110)))
  other: FindingKey = (web, "ssl", Vulnerability("CVE-2"))
  worse = risk.Risk { severity: :critical, exposure: :internet }
  expect allowed_in_decision(pending, approval, state => grant_from(edit state, "r1"))
  expect not allowed_in_decision(pending, approval, state => grant_from(edit state, "r1", other))
  expect not allowed_in_decision(
    pending,
    approval,
    state => grant_from(edit state, "r1", flaw, worse),
  )
  expect not allowed_in_decision(pending, :reject("no"), state => grant_from(edit state, "r1"))
  expect allowed(pending, state => grant_from(edit state, "r1")).is_empty()

  var approved = with_request()
  decide(edit approved, approval)
  expect allowed(approved, state => grant_from(edit state, "r1")).is_empty()
  expect allowed(approved, state => decide(edit state, approval)).is_empty()
}

test "a request grants or revokes only its own exceptions" {
  expect not allowed_in_decision(
    with_request(),
    :reject("no"),
    state => except_until(edit state, 110),
  )

  var approved = with_request()
  decide(edit approved, :approve(on_day(110)))
  grant_from(edit approved, "r1")
  expect allowed_in_decision(approved, :revoke, state => state.exceptions.remove(flaw))
  grant_from(edit approved, "r2")
  expect not allowed_in_decision(approved, :revoke, state => state.exceptions.remove(flaw))
  except_until(edit approved, 110)
  expect not allowed_in_decision(approved, :revoke, state => state.exceptions.remove(flaw))
}
