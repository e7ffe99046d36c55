// Matching a scan to the findings that earlier ones left.
import ./coverage
import ./finding { Finding }
import ./history { Event, Source }
import ./matching { after_check, sees }
import ./names { MachineName }
import ./report_id
import ./risk { Policy }
import ./scan { MachineScan, Scan }
import ./scanners { Scanner, Sender }
import ./sightings { Sighting }
import ./state { FindingKey, Receipt, State, Tally, finding_id, unknown_machine }
import ./unrated { Unrated }

// Applies a scan and returns true, unless it has been applied before. `id` is from
// `report_id.choose`.
pub fn receive(edit state: State, id: Str, scan: Scan, by: Str, now: Moment) -> Bool {
  claim result == not (old state).reports.has(id)
  claim state.reports.has(id)
  claim result or identical(state, old state)
  claim not result or state.reports.differs_only_at((old state).reports, id)
  claim if (old state).is_settled() { state.is_settled() }
  claim if (old state).has_every_machine() { state.has_every_machine() }
  claim history.extends(state.events, (old state).events)
  claim if scanners.are_distinct((old state).scanners) { scanners.are_distinct(state.scanners) }

  // A new report is applied whole, as its sender's, and as of when it was scanned.
  claim if result {
    state.scanners.row(by) is some(number)
      and matching.is_applied(old state, state, scan.at, Sender { id: by, number }, scan.machines)
  }

  claim if result and (old state).is_settled() {
    state.scanners.row(by) is some(scanner) and every key: FindingKey {
      (was, found) = ((old state).findings.row(key), state.findings.row(key))
      matching.closes_only_by_later_scan(
        was,
        found,
        (old state).unrated_at(key),
        scan,
        scanner,
        key,
      ) and matching.survives_stranger(was, found, scan, scanner, key)
    }
  }

  claim every key: FindingKey {
    (was, found) = ((old state).findings.row(key), state.findings.row(key))
    matching.keeps_age(was, found, scan.at, risk.day * state.policy.return_days)
  }

  // Rule 15.
  claim if result {
    state.scanners.row(by) is some(scanner) and every key: FindingKey {
      matching.is_open_while_listed(old state, state.findings.row(key), scan, scanner, key)
    }
  }

  // Rule 13. A flaw becomes a finding just when a new report rates it.
  claim every key: FindingKey {
    is_rated = result and any scanned in scan.machines { sees(scanned, key) }
    (state.findings.row(key) is not none) == (is_rated or (old state).findings.row(key) is not none)
  }

  if state.reports.has(id) { return false }
  var intake = Intake {
    at: scan.at,
    sender: Sender { id: by, number: scanners.number_of(edit state.scanners, by) },
    source: Source { by, report: id },
  }

  spec sender = intake.sender
  for done, scanned in scan.machines {
    invariant matching.is_applied(old state, state, scan.at, sender, scan.machines[..done])

    intake.apply(edit state, scanned, room: coverage.max_carried / scan.machines.size)
  }

  prove every key: FindingKey {
    if (old state).is_settled() {
      (was, found) = ((old state).findings.row(key), state.findings.row(key))
      matching.closes_only_by_later_scan(
        was,
        found,
        (old state).unrated_at(key),
        scan,
        sender.number,
        key,
      ) and matching.survives_stranger(was, found, scan, sender.number, key)
    }
  } by {
    matching.applied_report_closes_rightly(old state, state, scan, sender, key)
  }

  prove every key: FindingKey {
    matching.is_open_while_listed(old state, state.findings.row(key), scan, sender.number, key)
  } by {
    matching.applied_report_leaves_listed_open(old state, state, scan, sender, key)
  }

  state.reports.put(id, Receipt {
    scanner: by,
    scanned_at: scan.at,
    received_at: now,
    tally: intake.tally,
    newer_copies: report_id.newer_copies(scan),
  })

  true
}

// A new report on its way in, and what it has done so far. `at` is when its scan was made.
data Intake { at: Moment, sender: Sender, source: Source, tally: Tally = Tally {} }

// Applies the scan of one machine. `room` is its share of `coverage.max_carried`.
fn Intake.apply(edit self, edit state: State, scanned: MachineScan, room: Int) {
  proved require scanned.has_no_repeats()
  claim if (old state).is_settled() { state.is_settled() }
  claim if (old state).has_every_machine() { state.has_every_machine() }
  claim history.extends(state.events, (old state).events)
  claim every key: FindingKey {
    if key.0 == scanned.name {
      matching.is_applied_to(old state, state, @at, @sender, scanned, key)
    } else {
      matching.is_untouched(old state, state, key)
    }
  }

  if not state.machines.has(scanned.name) { state.machines.insert(scanned.name, unknown_machine) }
  senders = @senders_on(state, scanned.name)

  // The scan goes on record first, since later steps ask for the newest one that covers a finding.
  coverage.add(edit state.coverage, @at, @sender.number, scanned, room)

  // Whether a flaw is back with its age depends on its unrated sightings before this scan, so the
  // findings that it lists come before the runs.
  @record_rated(edit state, scanned, senders)
  spec after_rated = state
  @reopen_unrated(edit state, scanned, senders)
  prove every key: FindingKey {
    if sees(scanned, key) { state.findings.row(key) == after_rated.findings.row(key) }
  }

  // Which scans end a run depends on its finding's scanners, which those steps may have added to.
  unrated.extend_runs(edit state, @at, scanned)
  unrated.end_runs(edit state, scanned.name)

  // `close_unseen` won't close what an unknown has just reopened.
  prove every key: FindingKey {
    if matching.skips(scanned, key)
        and not sees(scanned, key)
        and matching.is_back(old state, state.coverage, @at, senders, key) {
      now = state.findings.row(key)
      after_check(now, state.coverage, key, state.unrated_at(key)) == now
    }
  } by {
    matching.reopened_stays_open(
      old state,
      state.coverage,
      @at,
      senders,
      key,
      state.findings.row(key),
    )
  }

  // Closing comes last, once all that the scan saw is on record, rated or not.
  @close_unseen(edit state, scanned.name)
  prove every problem in scanned.problems {
    key: FindingKey = (scanned.name, problem.package, problem.vulnerability)
    state.findings.row(key) is some(found)
      and matching.follows_sighting(
        (old state).findings.row(key),
        found,
        (old state).unrated.row(key),
        @at,
        problem.sighting,
        risk.day * state.policy.return_days,
      )
  } by {
    key: FindingKey = (scanned.name, problem.package, problem.vulnerability)
    prove sees(scanned, key)
    matching.closing_keeps_sighting(
      (old state).findings.row(key),
      after_rated.findings.row(key),
      state.findings.row(key),
      (old state).unrated.row(key),
      @at,
      problem.sighting,
      risk.day * state.policy.return_days,
    )
  }

  @tally.machines += 1
  @tally.problems += scanned.problems.size
  @tally.skipped += scanned.skipped.size
}

// The scanners that this report's sightings on the machine count for. A late sighting may be older
// than a scan of all packages whose scanner wasn't recorded. If the receipts show that to be the
// same scanner, the sighting counts as the unrecorded one's too.
fn Intake.senders_on(self, state: State, machine: MachineName) -> List<Scanner> {
  claim result == matching.senders_of(state, machine, @at, @sender)

  if coverage.find_last_all(state.coverage, machine, scanners.unrecorded) is some(scanned_at)
      and @at < scanned_at {
    receipts = state.reports.all_with_key(it => it.scanned_at, scanned_at).values()
    if receipts.all(receipt => receipt.scanner == @sender.id) {
      return [@sender.number, scanners.unrecorded]
    }
  }

  [@sender.number]
}

// Every change to a finding is saved here, so that the receipt's counts agree with the histories.
fn Intake.save(
  edit self,
  edit state: State,
  take key: FindingKey,
  before: Finding?,
  take after: Finding,
  at: Moment,
) {
  claim history.extends(state.events, (old state).events)

  for change in history.changes(before, after) {
    if change is :opened(_) { @tally.opened += 1 }
    if change is :returned(_) { @tally.returned += 1 }
    if change is :closed { @tally.closed += 1 }
    history.add(edit state.events, finding_id(key), Event { at, source: @source, change })
  }

  state.findings.put(key, after)
}

spec fn is_recorded(
  was: Finding?,
  now: Finding?,
  run: Unrated?,
  at: Moment,
  senders: [Scanner],
  seen: Sighting,
  policy: Policy,
) -> Bool {
  opaque
  now is some(found)
    and matching.follows_sighting(was, found, run, at, seen, risk.day * policy.return_days)
    and matching.has_reporters(was, found, senders)
    and found.closed_at == matching.closing_after_sighting(was, at, none)
}

// The finding once a scan has rated its flaw.
fn sighted(
  before: Finding?,
  run: Unrated?,
  at: Moment,
  senders: [Scanner],
  seen: Sighting,
  policy: Policy,
) -> Finding {
  claim result.last_seen >= at and is_recorded(before, result, run, at, senders, seen, policy)

  period = policy.return_period()
  found = match before {
    some(known) if unrated.returns_with_age(known, run, at, period) =>
      known.reopened().seen(at, seen, period)
    some(known) => known.seen(at, seen, period)
    none => Finding(at, seen)
  }

  found.reported_by(senders)
}

fn Intake.record_rated(edit self, edit state: State, scanned: MachineScan, senders: [Scanner]) {
  proved require scanned.has_no_repeats()
  claim identical(state.coverage, (old state).coverage)
  claim history.extends(state.events, (old state).events)
  claim every key: FindingKey {
    if sees(scanned, key) {
      state.findings.row(key) is some(found) and found.last_seen >= @at
    } else {
      state.findings.row(key) == (old state).findings.row(key)
    }
  }

  claim every problem in scanned.problems {
    key: FindingKey = (scanned.name, problem.package, problem.vulnerability)
    (was, now) = ((old state).findings.row(key), state.findings.row(key))
    is_recorded(was, now, state.unrated.row(key), @at, senders, problem.sighting, state.policy)
  }

  for problem in scanned.problems {
    key: FindingKey = (scanned.name, problem.package, problem.vulnerability)
    before = state.findings.get(key)
    after = sighted(before, state.unrated.get(key), @at, senders, problem.sighting, state.policy)
    @save(edit state, key, before, after, @at)
  }
}

// Returns the reopened finding, if a rating in the unknown's place would have left it open with its
// old age.
fn reopened_by_unknown(state: State, at: Moment, senders: [Scanner], key: FindingKey) -> Finding? {
  proved require not senders.is_empty()
  claim (result is not none) == matching.is_back(state, state.coverage, at, senders, key)
  claim result is none or matching.is_reopened(state.findings.row(key), result, senders)

  known = try state.findings.get(key)
  if known.is_open() { return none }
  run = state.unrated.get(key)
  if not unrated.returns_with_age(known, run, at, state.policy.return_period()) { return none }

  back = known.reopened().reported_by(senders)
  checked = coverage.find_last_checked(state.coverage, key, back.reporters) else at
  if checked > max(run?.last_seen else at, at) { none } else { back }
}

fn Intake.reopen_unrated(edit self, edit state: State, scanned: MachineScan, senders: [Scanner]) {
  proved require not senders.is_empty()
  claim history.extends(state.events, (old state).events)
  claim every key: FindingKey {
    (was, now) = ((old state).findings.row(key), state.findings.row(key))
    if matching.skips(scanned, key)
        and matching.is_back(old state, state.coverage, @at, senders, key) {
      matching.is_reopened(was, now, senders)
    } else {
      now == was
    }
  }

  for done, (package, vulnerability) in scanned.skipped {
    invariant every other: FindingKey {
      (was, now) = ((old state).findings.row(other), state.findings.row(other))
      if other.0 == scanned.name
          and scanned.skipped[..done].has((other.1, other.2))
          and matching.is_back(old state, state.coverage, @at, senders, other) {
        matching.is_reopened(was, now, senders)
      } else {
        now == was
      }
    }

    key: FindingKey = (scanned.name, package, vulnerability)
    back = reopened_by_unknown(state, @at, senders, key) else continue
    @save(edit state, key, state.findings.get(key), back, @at)
  }
}

// This goes by the machine's newest scans, and not just this one. So what a late report opened is
// closed again if a newer scan covers it and didn't see it.
fn Intake.close_unseen(edit self, edit state: State, machine: MachineName) {
  claim identical(state.coverage, (old state).coverage)
  claim history.extends(state.events, (old state).events)
  claim every key: FindingKey {
    before = (old state).findings.row(key)
    state.findings.row(key)
      == if key.0 == machine {
        after_check(before, state.coverage, key, state.unrated_at(key))
      } else {
        before
      }
  }

  open_keys = state.findings.all_with_key(it => it.open_on, machine).keys()
  for done, key in open_keys {
    invariant every other: FindingKey {
      before = (old state).findings.row(other)
      state.findings.row(other)
        == if open_keys[..done].has(other) {
          after_check(before, state.coverage, other, state.unrated_at(other))
        } else {
          before
        }
    }

    known = state.findings.get(key) else panic("an index has only stored rows")
    at = coverage.find_last_checked(state.coverage, key, known.reporters)
      else panic("a scan covers every place where it sees a flaw")
    checked = known.checked(at)
    if checked.is_open() { continue }
    if state.unrated_at(key) is some(seen) and at <= seen { continue }
    @save(edit state, key, known, checked, at)
  }
}
