// Matching a scan to the findings that earlier ones left.
import ./coverage { Coverage }
import ./finding { Finding }
import ./history { Event, Source }
import ./names { MachineName }
import ./scan { MachineScan, Scan }
import ./state { FindingKey, Receipt, State, Tally, finding_id, unknown_machine }

// Applies a scan and returns true, unless it has been applied before. `id` is `scan.id()`.
pub fn receive(edit state: State, id: Str, scan: Scan, scanner: Str, now: Moment) -> Bool {
  claim result == not (old state).reports.has(id)
  claim state.reports.has(id)
  claim result or identical(state, old state)

  if state.reports.has(id) { return false }
  var tally = Tally {}
  source = Source { by: scanner, report: id }
  for scanned in scan.machines { apply(edit state, scan.at, scanned, source, edit tally) }
  state.reports.put(id, Receipt { scanner, scanned_at: scan.at, received_at: now, tally })
  true
}

fn apply(edit state: State, at: Moment, scanned: MachineScan, source: Source, edit tally: Tally) {
  if not state.machines.has(scanned.name) { state.machines.insert(scanned.name, unknown_machine) }
  var covered = state.coverage.get(scanned.name) else Coverage {}
  covered.add(at, scanned)
  record_sightings(edit state, at, scanned, source, edit tally)
  close_unseen(edit state, scanned.name, covered, source, edit tally)
  state.coverage.put(scanned.name, covered)
  tally.machines += 1
}

fn record_sightings(
  edit state: State,
  at: Moment,
  scanned: MachineScan,
  source: Source,
  edit tally: Tally,
) {
  for problem in scanned.problems {
    key: FindingKey = (scanned.name, problem.package, problem.vulnerability)

    before = state.findings.get(key)
    after = match before {
      some(known) => known.seen(at, problem.sighting, state.policy.return_period())
      none => Finding(at, problem.sighting)
    }

    for change in history.changes(before, after) {
      if change is :opened(_) { tally.opened += 1 }
      if change is :returned(_) { tally.returned += 1 }
      history.add(edit state.events, finding_id(key), Event { at, source, change })
    }

    state.findings.put(key, after)
    tally.problems += 1
  }
}

fn close_unseen(
  edit state: State,
  machine: MachineName,
  covered: Coverage,
  source: Source,
  edit tally: Tally,
) {
  for key in state.findings.all_with_key(it => it.open_on, machine).keys() {
    (_, package, _) = key
    at = covered.checked_at(package) else panic("a scan covers every place where it sees a flaw")
    known = state.findings.get(key) else panic("an index has only stored rows")
    checked = known.checked(at)
    if checked.is_open() { continue }
    tally.closed += 1
    history.add(edit state.events, finding_id(key), Event { at, source, change: :closed })
    state.findings.put(key, checked)
  }
}
