// Matching a scan to the findings that earlier ones left.
import ./coverage
import ./finding { Finding }
import ./history { Change, Event, Returned, Source }
import ./matching { after_check, sees, unrated_after }
import ./names { MachineName }
import ./report_id
import ./risk { Policy }
import ./scan { MachineScan, Scan }
import ./scanners { Scanner, Sender }
import ./sightings { Sighting }
import ./state { FindingKey, Receipt, State, Tally, finding_id, unknown_machine }
import ./unrated { Unrated }

// Applies a scan and returns true, unless it has been applied before. `id` is from
// `report_id.choose`.
pub fn receive(edit state: State, id: Str, scan: Scan, by: Str, now: Moment) -> Bool {
  claim result == not (old state).reports.has(id)
  claim state.reports.has(id)
  claim result or identical(state, old state)
  claim not result or state.reports.differs_only_at((old state).reports, id)
  claim if (old state).is_settled() { state.is_settled() }
  claim if (old state).has_every_machine() { state.has_every_machine() }
  claim history.extends(state.events, (old state).events)
  claim if scanners.are_distinct((old state).scanners) { scanners.are_distinct(state.scanners) }

  // A new report is applied whole, as its sender's, and as of when it was scanned.
  claim if result {
    state.scanners.row(by) is some(number)
      and matching.is_applied(old state, state, scan.at, Sender { id: by, number }, scan.machines)
  }

  claim if result and (old state).is_settled() {
    state.scanners.row(by) is some(scanner) and every key: FindingKey {
      (was, found) = ((old state).findings.row(key), state.findings.row(key))
      matching.closes_only_by_later_scan(
        was,
        found,
        (old state).unrated_at(key),
        scan,
        scanner,
        key,
      ) and matching.survives_stranger(was, found, scan, scanner, key)
    }
  }

  claim every key: FindingKey {
    (was, found) = ((old state).findings.row(key), state.findings.row(key))
    matching.keeps_age(was, found, scan.at, risk.day * state.policy.return_days)
  }

  // Rule 15.
  claim if result {
    state.scanners.row(by) is some(scanner) and every key: FindingKey {
      matching.is_open_while_listed(old state, state.findings.row(key), scan, scanner, key)
    }
  }

  // Rule 13. A flaw becomes a finding just when a new report rates it.
  claim every key: FindingKey {
    is_rated = result and any scanned in scan.machines { sees(scanned, key) }
    (state.findings.row(key) is not none) == (is_rated or (old state).findings.row(key) is not none)
  }

  if state.reports.has(id) { return false }
  var tally = Tally {}
  sender = Sender { id: by, number: scanners.number_of(edit state.scanners, by) }
  source = Source { by, report: id }
  for done, scanned in scan.machines {
    invariant matching.is_applied(old state, state, scan.at, sender, scan.machines[..done])

    room = coverage.max_carried / scan.machines.size
    apply(edit state, scan.at, sender, scanned, room, source, edit tally)
  }

  prove every key: FindingKey {
    if (old state).is_settled() {
      (was, found) = ((old state).findings.row(key), state.findings.row(key))
      matching.closes_only_by_later_scan(
        was,
        found,
        (old state).unrated_at(key),
        scan,
        sender.number,
        key,
      ) and matching.survives_stranger(was, found, scan, sender.number, key)
    }
  } by {
    matching.applied_report_closes_rightly(old state, state, scan, sender, key)
  }

  prove every key: FindingKey {
    matching.is_open_while_listed(old state, state.findings.row(key), scan, sender.number, key)
  } by {
    matching.applied_report_leaves_listed_open(old state, state, scan, sender, key)
  }

  state.reports.put(id, Receipt {
    scanner: by,
    scanned_at: scan.at,
    received_at: now,
    tally,
    newer_copies: report_id.newer_copies(scan),
  })

  true
}

fn apply(
  edit state: State,
  at: Moment,
  sender: Sender,
  scanned: MachineScan,
  room: Int,
  source: Source,
  edit tally: Tally,
) {
  proved require scanned.has_no_repeats()
  claim if (old state).is_settled() { state.is_settled() }
  claim if (old state).has_every_machine() { state.has_every_machine() }
  claim history.extends(state.events, (old state).events)
  claim every key: FindingKey {
    if key.0 == scanned.name {
      matching.is_applied_to(old state, state, at, sender, scanned, key)
    } else {
      matching.is_untouched(old state, state, key)
    }
  }

  if not state.machines.has(scanned.name) { state.machines.insert(scanned.name, unknown_machine) }
  reporters = reporters_for(state, scanned.name, at, sender)
  coverage.add(edit state.coverage, at, sender.number, scanned, room)
  record_sightings(edit state, at, reporters, scanned, source, edit tally)
  spec sighted_state = state
  reopen_skipped(edit state, at, reporters, scanned, source, edit tally)
  prove every key: FindingKey {
    if sees(scanned, key) { state.findings.row(key) == sighted_state.findings.row(key) }
  }

  record_skipped(edit state, at, scanned)
  end_unrated(edit state, scanned.name)

  // `close_unseen` won't close what an unknown has just reopened.
  prove every key: FindingKey {
    if matching.skips(scanned, key)
        and not sees(scanned, key)
        and matching.is_back(old state, state.coverage, at, reporters, key) {
      now = state.findings.row(key)
      after_check(now, state.coverage, key, state.unrated_at(key)) == now
    }
  } by {
    matching.reopened_stays_open(
      old state,
      state.coverage,
      at,
      reporters,
      key,
      state.findings.row(key),
    )
  }

  close_unseen(edit state, scanned.name, source, edit tally)
  prove every problem in scanned.problems {
    key: FindingKey = (scanned.name, problem.package, problem.vulnerability)
    state.findings.row(key) is some(found)
      and matching.follows_sighting(
        (old state).findings.row(key),
        found,
        (old state).unrated.row(key),
        at,
        problem.sighting,
        risk.day * state.policy.return_days,
      )
  } by {
    key: FindingKey = (scanned.name, problem.package, problem.vulnerability)
    prove sees(scanned, key)
    matching.closing_keeps_sighting(
      (old state).findings.row(key),
      sighted_state.findings.row(key),
      state.findings.row(key),
      (old state).unrated.row(key),
      at,
      problem.sighting,
      risk.day * state.policy.return_days,
    )
  }

  tally.machines += 1
  tally.skipped += scanned.skipped.size
}

// A late sighting may be older than a scan of all packages whose scanner wasn't recorded. If the
// receipts show that to be the same scanner, the sighting counts as the unrecorded one's too.
fn reporters_for(state: State, machine: MachineName, at: Moment, sender: Sender) -> List<Scanner> {
  claim result == matching.senders_of(state, machine, at, sender)

  if coverage.find_last_all(state.coverage, machine, scanners.unrecorded) is some(scanned_at)
      and at < scanned_at {
    receipts = state.reports.all_with_key(it => it.scanned_at, scanned_at).values()
    if receipts.all(receipt => receipt.scanner == sender.id) {
      return [sender.number, scanners.unrecorded]
    }
  }

  [sender.number]
}

spec fn is_recorded(
  was: Finding?,
  now: Finding?,
  run: Unrated?,
  at: Moment,
  reporters: [Scanner],
  seen: Sighting,
  policy: Policy,
) -> Bool {
  opaque
  now is some(found)
    and matching.follows_sighting(was, found, run, at, seen, risk.day * policy.return_days)
    and matching.has_reporters(was, found, reporters)
    and found.closed_at == matching.closing_after_sighting(was, at, none)
}

fn sighted(
  before: Finding?,
  run: Unrated?,
  at: Moment,
  reporters: [Scanner],
  seen: Sighting,
  policy: Policy,
) -> Finding {
  claim result.last_seen >= at and is_recorded(before, result, run, at, reporters, seen, policy)

  period = policy.return_period()
  found = match before {
    some(known) if run is some(since) and since.carries_age(known, at, period) =>
      known.reopened().seen(at, seen, period)
    some(known) => known.seen(at, seen, period)
    none => Finding(at, seen)
  }

  found.reported_by(reporters)
}

fn record_sightings(
  edit state: State,
  at: Moment,
  reporters: [Scanner],
  scanned: MachineScan,
  source: Source,
  edit tally: Tally,
) {
  proved require scanned.has_no_repeats()
  claim identical(state.coverage, (old state).coverage)
  claim history.extends(state.events, (old state).events)
  claim every key: FindingKey {
    if sees(scanned, key) {
      state.findings.row(key) is some(found) and found.last_seen >= at
    } else {
      state.findings.row(key) == (old state).findings.row(key)
    }
  }

  claim every problem in scanned.problems {
    key: FindingKey = (scanned.name, problem.package, problem.vulnerability)
    (was, now) = ((old state).findings.row(key), state.findings.row(key))
    is_recorded(was, now, state.unrated.row(key), at, reporters, problem.sighting, state.policy)
  }

  for problem in scanned.problems {
    key: FindingKey = (scanned.name, problem.package, problem.vulnerability)
    before = state.findings.get(key)
    after = sighted(before, state.unrated.get(key), at, reporters, problem.sighting, state.policy)
    for change in history.changes(before, after) {
      if change is :opened(_) { tally.opened += 1 }
      if change is :returned(_) { tally.returned += 1 }
      history.add(edit state.events, finding_id(key), Event { at, source, change })
    }

    state.findings.put(key, after)
    tally.problems += 1
  }
}

// An unknown reopens a finding where a rating would have left it open with its old age.
fn reopening(state: State, at: Moment, reporters: [Scanner], key: FindingKey) -> Finding? {
  proved require not reporters.is_empty()
  claim (result is not none) == matching.is_back(state, state.coverage, at, reporters, key)
  claim result is none or matching.is_reopened(state.findings.row(key), result, reporters)

  known = try state.findings.get(key)
  closed = try known.closed_at
  (run, period) = (state.unrated.get(key), state.policy.return_period())
  keeps_age = (closed <= at and at - closed <= period)
    or (run is some(since) and since.carries_age(known, at, period))
  if not keeps_age { return none }

  back = known.reopened().reported_by(reporters)
  checked = coverage.find_last_checked(state.coverage, key, back.reporters) else at
  if checked > max(run?.last_seen else at, at) { none } else { back }
}

fn reopen_skipped(
  edit state: State,
  at: Moment,
  reporters: [Scanner],
  scanned: MachineScan,
  source: Source,
  edit tally: Tally,
) {
  proved require not reporters.is_empty()
  claim history.extends(state.events, (old state).events)
  claim every key: FindingKey {
    (was, now) = ((old state).findings.row(key), state.findings.row(key))
    if matching.skips(scanned, key)
        and matching.is_back(old state, state.coverage, at, reporters, key) {
      matching.is_reopened(was, now, reporters)
    } else {
      now == was
    }
  }

  for done, (package, vulnerability) in scanned.skipped {
    invariant every other: FindingKey {
      (was, now) = ((old state).findings.row(other), state.findings.row(other))
      if other.0 == scanned.name
          and scanned.skipped[..done].has((other.1, other.2))
          and matching.is_back(old state, state.coverage, at, reporters, other) {
        matching.is_reopened(was, now, reporters)
      } else {
        now == was
      }
    }

    key: FindingKey = (scanned.name, package, vulnerability)
    back = reopening(state, at, reporters, key) else continue
    tally.returned += 1
    change = Change.returned(Returned { kept_age: true })
    history.add(edit state.events, finding_id(key), Event { at, source, change })
    state.findings.put(key, back)
  }
}

fn record_skipped(edit state: State, at: Moment, scanned: MachineScan) {
  claim every key: FindingKey {
    state.unrated_at(key) == unrated_after((old state).unrated_at(key), at, scanned, key)
  }

  claim every key: FindingKey {
    key.0 == scanned.name or state.unrated.row(key) == (old state).unrated.row(key)
  }

  for (package, vulnerability) in scanned.skipped {
    key: FindingKey = (scanned.name, package, vulnerability)
    run = state.unrated.get(key) else Unrated(at)
    state.unrated.put(key, run.seen(at, state.policy.return_period()))
  }
}

// A run of unrated sightings ends with a later scan that covers the flaw's finding. One without a
// finding has no age to keep, and there may be too many of those for a report to save them all.
fn end_unrated(edit state: State, machine: MachineName) {
  claim every key: FindingKey { state.unrated_at(key) == (old state).unrated_at(key) }
  claim every key: FindingKey {
    key.0 == machine or state.unrated.row(key) == (old state).unrated.row(key)
  }

  for key in state.unrated.all_with_key(it => it.listed_on, machine).keys() {
    found = state.findings.get(key) else continue
    run = state.unrated.get(key) else panic("an index has only stored rows")
    if coverage.find_last_checked(state.coverage, key, found.reporters) is some(at)
        and at > run.last_seen {
      state.unrated.put(key, Unrated { ..run, ended_at: at })
    }
  }
}

// This goes by the machine's newest scans, and not just this one. So what a late report opened is
// closed again if a newer scan covers it and didn't see it.
fn close_unseen(edit state: State, machine: MachineName, source: Source, edit tally: Tally) {
  claim identical(state.coverage, (old state).coverage)
  claim history.extends(state.events, (old state).events)
  claim every key: FindingKey {
    before = (old state).findings.row(key)
    state.findings.row(key)
      == if key.0 == machine {
        after_check(before, state.coverage, key, state.unrated_at(key))
      } else {
        before
      }
  }

  open_keys = state.findings.all_with_key(it => it.open_on, machine).keys()
  for done, key in open_keys {
    invariant every other: FindingKey {
      before = (old state).findings.row(other)
      state.findings.row(other)
        == if open_keys[..done].has(other) {
          after_check(before, state.coverage, other, state.unrated_at(other))
        } else {
          before
        }
    }

    known = state.findings.get(key) else panic("an index has only stored rows")
    at = coverage.find_last_checked(state.coverage, key, known.reporters)
      else panic("a scan covers every place where it sees a flaw")
    checked = known.checked(at)
    if checked.is_open() { continue }
    if state.unrated_at(key) is some(seen) and at <= seen { continue }
    tally.closed += 1
    history.add(edit state.events, finding_id(key), Event { at, source, change: :closed })
    state.findings.put(key, checked)
  }
}
