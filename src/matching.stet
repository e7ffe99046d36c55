// What a report has to do to the stored findings, for intake.stet's claims. None of this runs, and
// it doesn't call the code that it judges.
import ./coverage { Coverage }
import ./finding { Finding }
import ./names { MachineName }
import ./risk { Period }
import ./scan { MachineScan, Scan }
import ./scanners { Scanner, Sender }
import ./sightings { Sighting }
import ./state { FindingKey, State }
import ./unrated { Unrated }

// It lists the flaw with a rating.
pub spec fn sees(scanned: MachineScan, key: FindingKey) -> Bool {
  key.0 == scanned.name and any problem in scanned.problems {
    problem.package == key.1 and problem.vulnerability == key.2
  }
}

pub spec fn skips(scanned: MachineScan, key: FindingKey) -> Bool {
  key.0 == scanned.name and scanned.skipped.has((key.1, key.2))
}

// The newest scan that skipped each flaw is on record.
pub spec fn unrated_after(
  was: Moment?,
  at: Moment,
  scanned: MachineScan,
  key: FindingKey,
) -> Moment? {
  if skips(scanned, key) { max(was else at, at) } else { was }
}

// A scan can't close a finding unless it's later than any that saw the flaw unrated.
spec fn if_after(checked: Moment?, unrated_at: Moment?) -> Moment? {
  if checked is some(at) and unrated_at is some(seen) and at <= seen { none } else { checked }
}

// Each of the machines' scans has been applied as of `at`, and no other machine has been touched.
pub spec fn is_applied(
  before: State,
  after: State,
  at: Moment,
  sender: Sender,
  machines: [MachineScan],
) -> Bool {
  every key: FindingKey {
    (is_untouched(before, after, key) or any scanned in machines { scanned.name == key.0 })
      and every scanned in machines {
        if scanned.name == key.0 { is_applied_to(before, after, at, sender, scanned, key) }
      }
  }
}

pub spec fn is_untouched(before: State, after: State, key: FindingKey) -> Bool {
  after.findings.row(key) == before.findings.row(key)
    and after.unrated.row(key) == before.unrated.row(key)
    and coverage.is_same_for(key.0, after.coverage, before.coverage)
}

pub spec fn is_applied_to(
  before: State,
  after: State,
  at: Moment,
  sender: Sender,
  scanned: MachineScan,
  key: FindingKey,
) -> Bool {
  (was, now) = (before.findings.row(key), after.findings.row(key))
  (earlier, covered) = (before.coverage, after.coverage)
  unrated_at = after.unrated_at(key)
  senders = senders_of(before, key.0, at, sender)
  coverage.follows(covered, earlier, at, sender.number, scanned)
    and unrated_at == unrated_after(before.unrated_at(key), at, scanned, key)
    and (sees(scanned, key)
      or if skips(scanned, key) and is_back(before, covered, at, senders, key) {
        is_reopened(was, now, senders)
      } else {
        now == after_check(was, covered, key, unrated_at)
      })
    and every problem in scanned.problems {
      if problem.package == key.1 and problem.vulnerability == key.2 {
        now is some(found)
          and follows_sighting(
            was,
            found,
            before.unrated.row(key),
            at,
            problem.sighting,
            risk.day * before.policy.return_days,
          )
          and has_reporters(was, found, senders)
          and found.closed_at == closing_after_sighting(
            was,
            at,
            if_after(coverage.last_checked(covered, key, found.reporters), unrated_at),
          )
      }
    }
}

// A flaw that's listed as unknown at this time is back soon enough to keep its age. No scan that
// covers it, now that `senders` have reported it, is later than the last to list it.
pub spec fn is_back(
  before: State,
  covered: Coverage,
  at: Moment,
  senders: [Scanner],
  key: FindingKey,
) -> Bool {
  opaque
  period = risk.day * before.policy.return_days
  last_listed = max(before.unrated_at(key) else at, at)
  before.findings.row(key) is some(known)
    and known.closed_at is some(closed)
    and closed <= at
    and (at - closed <= period or fills_gap(before.unrated.row(key), closed, at, period))
    and (coverage.last_listed(covered, key.0, key.1) is not some(checked) or checked <= last_listed)
    and every scanner: Scanner {
      if (known.reporters.has(scanner) or senders.has(scanner))
          and coverage.last_all(covered, key.0, scanner) is some(checked) {
        checked <= last_listed
      }
    }
}

// It keeps its age, severity, fix and last rated sighting.
pub spec fn is_reopened(was: Finding?, now: Finding?, senders: [Scanner]) -> Bool {
  opaque
  (some(known), some(found)) = (was, now) else return false
  found == Finding { ..known, closed_at: none, returns: found.returns, reporters: found.reporters }
    and found.returns == known.returns + 1
    and has_reporters(was, found, senders)
}

pub proof fn reopened_stays_open(
  before: State,
  covered: Coverage,
  at: Moment,
  senders: [Scanner],
  key: FindingKey,
  now: Finding?,
) {
  require not senders.is_empty() and is_back(before, covered, at, senders, key)
  require is_reopened(before.findings.row(key), now, senders)
  claim after_check(now, covered, key, max(before.unrated_at(key) else at, at)) == now

  found = now else return
  prove found.reporters.has(senders[0])
}

// An open finding closes as of the newest scan that covers it, if that's after its last sighting.
pub spec fn after_check(
  row: Finding?,
  covered: Coverage,
  key: FindingKey,
  unrated_at: Moment?,
) -> Finding? {
  known = row else return row
  at = if_after(coverage.last_checked(covered, key, known.reporters), unrated_at) else return row
  if known.closed_at is none and at > known.last_seen {
    Finding { ..known, closed_at: at }
  } else {
    row
  }
}

// A flaw that's seen is open, whether it's new or back, unless a newer scan has found it gone.
pub spec fn closing_after_sighting(was: Finding?, at: Moment, newest: Moment?) -> Moment? {
  if was?.closed_at is some(closed) and closed > at { return closed }
  if newest is some(checked) and checked > max(was?.last_seen else at, at) { newest } else { none }
}

pub spec fn follows_sighting(
  was: Finding?,
  found: Finding,
  run: Unrated?,
  at: Moment,
  seen: Sighting,
  period: Period,
) -> Bool {
  opaque
  known = was
    else return found == Finding {
      latest: seen,
      first_seen: at,
      last_seen: at,
      closed_at: found.closed_at,
      reporters: found.reporters,
    }

  has_newest_rating(known, found, at, seen)
    and has_age(known, found, run, at, period)
    and found.remembers(known, at, period)
}

pub proof fn closing_keeps_sighting(
  was: Finding?,
  sighted: Finding?,
  now: Finding?,
  run: Unrated?,
  at: Moment,
  seen: Sighting,
  period: Period,
) {
  claim if sighted is some(open)
      and now is some(found)
      and at <= open.last_seen
      and open.last_seen == found.last_seen
      and found == Finding { ..open, closed_at: found.closed_at }
      and follows_sighting(was, open, run, at, seen, period) {
    follows_sighting(was, found, run, at, seen, period)
  }
}

// A sighting is its sender's. If it's older than the machine's unrecorded scan, and nobody else
// sent a report of that instant, it's that scan's scanner's too.
pub spec fn senders_of(
  state: State,
  machine: MachineName,
  at: Moment,
  sender: Sender,
) -> [Scanner] {
  is_unrecorded = coverage.last_all(state.coverage, machine, scanners.unrecorded)
      is some(scanned_at)
    and at < scanned_at
    and every id: Text {
      if state.reports.row(id) is some(receipt) and receipt.scanned_at == scanned_at {
        receipt.scanner == sender.id
      }
    }

  if is_unrecorded { [sender.number, scanners.unrecorded] } else { [sender.number] }
}

// A finding gains the scanner that sees it and no other, and never loses one.
pub spec fn has_reporters(was: Finding?, found: Finding, senders: [Scanner]) -> Bool {
  every other: Scanner {
    found.reporters.has(other)
      == (senders.has(other) or (was is some(known) and known.reporters.has(other)))
  }
}

// The newest sighting sets the severity and the fix. Two at one instant give the worse severity,
// and a fix that clears both.
spec fn has_newest_rating(known: Finding, found: Finding, at: Moment, seen: Sighting) -> Bool {
  found.last_seen == max(known.last_seen, at)
    and if at > known.last_seen {
      found.latest == seen
    } else if at < known.last_seen {
      found.latest == known.latest
    } else {
      found.latest.severity.rank == max(known.latest.severity.rank, seen.severity.rank)
        and found.latest.has_fix_for_both(known.latest, seen)
    }
}

// Unrated sightings since the closing leave no absence of over the period, before them or after.
spec fn fills_gap(unrated: Unrated?, closed: Moment, at: Moment, period: Period) -> Bool {
  unrated is some(run)
    and run.last_seen >= closed
    and run.first_seen - closed <= period
    and (run.ended_at is not some(ended) or at - ended <= period)
}

// A flaw that's back after the period starts a new age. Otherwise, only a sighting from within the
// period before its age changes that.
spec fn has_age(known: Finding, found: Finding, run: Unrated?, at: Moment, period: Period) -> Bool {
  if known.closed_at is some(closed)
      and at - closed > period
      and not fills_gap(run, closed, at, period) {
    found.first_seen == at
  } else if at < known.first_seen and known.first_seen - at <= period {
    found.first_seen <= at
  } else {
    found.first_seen == known.first_seen
  }
}

// Rule 1. An open finding that a scan doesn't rate closes just when that scan covers it, doesn't
// list it as unknown, and is later than every sighting, rated or not. One that it rates stays open,
// unless a new reporter brings a later scan to bear.
pub spec fn closes_only_by_later_scan(
  was: Finding?,
  now: Finding?,
  unrated_at: Moment?,
  scan: Scan,
  scanner: Scanner,
  key: FindingKey,
) -> Bool {
  known = was else return true
  is_own = known.reporters.is_empty() or known.reporters.has(scanner)
  is_later = scan.at > known.last_seen and (unrated_at is not some(seen) or scan.at > seen)
  is_gone = is_later and any scanned in scan.machines {
    scanned.name == key.0
      and not skips(scanned, key)
      and (scanned.packages.has(key.1) or (scanned.all_packages and is_own))
  }

  if known.closed_at is none {
    now is some(found)
      and if any scanned in scan.machines { sees(scanned, key) } {
        found.closed_at is not some(closed)
          or (closed > scan.at and any other in found.reporters { not known.reporters.has(other) })
      } else {
        found.closed_at == if is_gone { some(scan.at) } else { none }
      }
  }
}

// Rule 8. A scanner that has never reported a finding does nothing to it by leaving its package
// out.
pub spec fn survives_stranger(
  was: Finding?,
  now: Finding?,
  scan: Scan,
  scanner: Scanner,
  key: FindingKey,
) -> Bool {
  known = was else return true
  is_left_out = every scanned in scan.machines {
    not sees(scanned, key)
      and not skips(scanned, key)
      and not (scanned.name == key.0 and scanned.packages.has(key.1))
  }

  if is_left_out and not known.reporters.is_empty() and not known.reporters.has(scanner) {
    now == was
  }
}

pub proof fn applied_report_closes_rightly(
  before: State,
  after: State,
  scan: Scan,
  sender: Sender,
  key: FindingKey,
) {
  require before.is_settled() and is_applied(before, after, scan.at, sender, scan.machines)

  spec (was, now) = (before.findings.row(key), after.findings.row(key))
  claim closes_only_by_later_scan(was, now, before.unrated_at(key), scan, sender.number, key)
  claim survives_stranger(was, now, scan, sender.number, key)

  known = was else return
  scanned = scan.machines.first_where(machine => machine.name == key.0) else return
  prove is_applied_to(before, after, scan.at, sender, scanned, key)
  (earlier, covered) = (before.coverage, after.coverage)
  found = now else return
  coverage.moves_only_for_what_it_covers(
    covered, earlier, scan.at, sender.number, scanned, key, known.reporters,
  )

  if sees(scanned, key) and every other in found.reporters { known.reporters.has(other) } {
    prove every at: Moment {
      if coverage.covers_at(covered, key, found.reporters, at) {
        coverage.covers_at(covered, key, known.reporters, at)
      }
    }
  }
}

// Rule 2. No finding is lost, or made younger unless the scan is over the period after it closed.
pub spec fn keeps_age(was: Finding?, now: Finding?, at: Moment, period: Period) -> Bool {
  known = was else return true
  now is some(found)
    and (found.first_seen <= known.first_seen
      or (known.closed_at is some(closed) and at - closed > period))
}

// Rule 15. A finding is open after a report that lists its flaw, unless a later scan covers it or
// the flaw is back unrated after the period. The sender's own later scans count, and so does one
// whose sender wasn't recorded.
pub spec fn is_open_while_listed(
  before: State,
  now: Finding?,
  scan: Scan,
  scanner: Scanner,
  key: FindingKey,
) -> Bool {
  closed = now?.closed_at else return true
  known = before.findings.row(key)
  reporters = (known?.reporters else []) + [scanner, scanners.unrecorded]
  is_overruled = closed > scan.at or any later: Moment {
    later > scan.at and coverage.covers_at(before.coverage, key, reporters, later)
  }

  period = risk.day * before.policy.return_days
  is_too_late = known?.closed_at == closed
    and scan.at - closed > period
    and not fills_gap(before.unrated.row(key), closed, scan.at, period)

  is_overruled or every scanned in scan.machines {
    not sees(scanned, key) and (is_too_late or not skips(scanned, key))
  }
}

pub proof fn applied_report_leaves_listed_open(
  before: State,
  after: State,
  scan: Scan,
  sender: Sender,
  key: FindingKey,
) {
  require is_applied(before, after, scan.at, sender, scan.machines)
  claim is_open_while_listed(before, after.findings.row(key), scan, sender.number, key)

  scanned = scan.machines.first_where(machine => machine.name == key.0) else return
  prove is_applied_to(before, after, scan.at, sender, scanned, key)
  prove every other in scan.machines { other.name != key.0 or other == scanned }
  found = after.findings.row(key) else return
  closed = found.closed_at else return
  reporters = (before.findings.row(key)?.reporters else []) + [sender.number, scanners.unrecorded]
  senders = senders_of(before, key.0, scan.at, sender)
  prove every later: Moment {
    if later > scan.at and coverage.last_listed(after.coverage, key.0, key.1) == later {
      coverage.covers_at(before.coverage, key, reporters, later)
    }
  }

  prove every other: Scanner {
    if coverage.last_all(after.coverage, key.0, other) is some(later)
        and later > scan.at
        and reporters.has(other) {
      coverage.covers_at(before.coverage, key, reporters, later)
    }
  }

  if not sees(scanned, key) and skips(scanned, key) and closed <= scan.at {
    prove not is_back(before, after.coverage, scan.at, senders, key)
    prove before.findings.row(key) == found
    prove every other in senders { reporters.has(other) }
    prove every other in found.reporters { reporters.has(other) }
  }
}
