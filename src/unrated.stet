// What's kept of a flaw that scans list as `unknown`. That never makes or rates a finding. But the
// flaw is there, so its finding mustn't close, or lose its age as if it had stayed away.
import ./coverage
import ./finding { Finding }
import ./matching
import ./names { MachineName }
import ./risk { Period }
import ./scan { MachineScan }
import ./state { FindingKey, State }

// The newest run of unrated sightings, during which the flaw was never gone for over the period.
pub data Unrated {
  first_seen: Moment,
  last_seen: Moment,
  ended_at: Moment? = none,  // The next scan that covered it, and rated it or didn't see it.
} where first_seen <= last_seen

pub fn Unrated.new(at: Moment) -> Unrated { Unrated { first_seen: at, last_seen: at } }

// Returns the run once a scan made at `at` has listed the flaw as unknown.
fn Unrated.seen(self, at: Moment, return_period: Period) -> Unrated {
  if at < @first_seen and @first_seen - at <= return_period {
    return Unrated { ..self, first_seen: at }
  }

  if at <= @last_seen { return self }
  if @ended_at is some(ended) and at >= ended {
    if at - ended > return_period { return Unrated(at) }
    return Unrated { ..self, last_seen: at, ended_at: none }
  }

  Unrated { ..self, last_seen: at }
}

// Whether the flaw came back within the period after its finding closed, and by `at` hasn't been
// gone for longer than that since.
fn Unrated.carries_age(self, known: Finding, at: Moment, return_period: Period) -> Bool {
  closed = known.closed_at else return false
  closed <= min(@last_seen, at)
    and @first_seen - closed <= return_period
    and at - (@ended_at else at) <= return_period
}

// Whether a closed finding keeps its age if a scan made at `at` lists its flaw, rated or not.
pub fn returns_with_age(known: Finding, run: Unrated?, at: Moment, return_period: Period) -> Bool {
  known.is_back_in_time(at, return_period)
    or (run is some(since) and since.carries_age(known, at, return_period))
}

// Starts or extends a run for each flaw that the scan skipped.
pub fn extend_runs(edit state: State, at: Moment, scanned: MachineScan) {
  claim every key: FindingKey {
    state.unrated_at(key) == matching.unrated_after((old state).unrated_at(key), at, scanned, key)
  }

  claim every key: FindingKey {
    key.0 == scanned.name or state.unrated.row(key) == (old state).unrated.row(key)
  }

  for (package, vulnerability) in scanned.skipped {
    key: FindingKey = (scanned.name, package, vulnerability)
    run = state.unrated.get(key) else Unrated(at)
    state.unrated.put(key, run.seen(at, state.policy.return_period()))
  }
}

// A run of unrated sightings ends with a later scan that covers the flaw's finding. One without a
// finding has no age to keep, and there may be too many of those for a report to save them all.
pub fn end_runs(edit state: State, machine: MachineName) {
  claim every key: FindingKey { state.unrated_at(key) == (old state).unrated_at(key) }
  claim every key: FindingKey {
    key.0 == machine or state.unrated.row(key) == (old state).unrated.row(key)
  }

  for key in state.unrated.all_with_key(it => it.listed_on, machine).keys() {
    found = state.findings.get(key) else continue
    run = state.unrated.get(key) else panic("an index has only stored rows")
    if coverage.find_last_checked(state.coverage, key, found.reporters) is some(at)
        and at > run.last_seen {
      state.unrated.put(key, Unrated { ..run, ended_at: at })
    }
  }
}
