// The life of one flaw in one package on one machine. Every time here is when a scan was made, and
// not when its report arrived, so a scan may be older than what the finding already knows.
import ./risk { Exposure, Risk, Severity }
import ./versions { Version }

// What a scan says about a flaw.
pub data Sighting { severity: Severity, installed: Version, fixed_in: Version? }

fn Sighting.is_milder_than(self, other: Sighting) -> Bool {
  if @severity != other.severity { return @severity.rank < other.severity.rank }
  if @fixed_in == other.fixed_in { return versions.is_before(other.installed, @installed) }
  other_fix = other.fixed_in else return false
  fix = @fixed_in else return true
  versions.is_before(fix, other_fix)
}

// Chooses between two sightings from the same instant, whichever of them came first.
pub fn worse(a: Sighting, b: Sighting) -> Sighting {
  claim result == a or result == b
  claim result.severity.rank == max(a.severity.rank, b.severity.rank)

  if a.is_milder_than(b) { b } else { a }
}

// A time for which the flaw was there, before it stayed away long enough to start a new age.
pub data Spell { first_seen: Moment, closed_at: Moment }

pub data Finding {
  latest: Sighting,
  first_seen: Moment,  // Its age and its deadline count from here.
  last_seen: Moment,
  closed_at: Moment? = none,
  returns: Int = 0,
  earlier: Spell? = none,  // A late report may yet show that it came back in time.
} where first_seen <= last_seen and (closed_at is not some(closed) or last_seen < closed)

pub fn Finding.new(at: Moment, sighting: Sighting) -> Finding {
  Finding { latest: sighting, first_seen: at, last_seen: at }
}

pub fn Finding.is_open(self) -> Bool { @closed_at is none }

pub fn Finding.risk(self, exposure: Exposure) -> Risk {
  Risk { severity: @latest.severity, exposure }
}

// Returns the finding once a scan made at `at` has seen the flaw.
pub fn Finding.seen(self, at: Moment, sighting: Sighting, return_period: Duration) -> Finding {
  // A sighting never closes a finding. It reopens one unless the scan that closed it was later.
  claim result.closed_at
    == if @closed_at is some(closed) and at < closed { @closed_at } else { none }
  claim result.last_seen == max(@last_seen, at)

  // Only a return after the period makes a finding younger, and only a late report makes it older.
  claim if @closed_at is some(closed) and at >= closed and at - closed > return_period {
    result.first_seen == at
  } else if at >= @first_seen {
    result.first_seen == @first_seen
  } else {
    result.first_seen <= @first_seen
  }

  // The newest scan sets the severity, and of two at one instant, the worse does.
  claim if at > @last_seen { result.latest == sighting }
  claim if at < @last_seen { result.latest == @latest }
  claim if at == @last_seen {
    result.latest.severity.rank == max(@latest.severity.rank, sighting.severity.rank)
  }

  if at < @last_seen { return @backdated(at, return_period) }
  if at == @last_seen { return Finding { ..self, latest: worse(@latest, sighting) } }
  if @closed_at is some(closed) and at >= closed {
    back = Finding {
      ..self,
      latest: sighting,
      last_seen: at,
      closed_at: none,
      returns: @returns + 1,
    }

    if at - closed <= return_period { return back }
    return Finding {
      ..back,
      first_seen: at,
      earlier: Spell { first_seen: @first_seen, closed_at: closed },
    }
  }

  Finding { ..self, latest: sighting, last_seen: at }
}

// A sighting within the return period before the first one is part of the same age, whatever scans
// came between them.
fn Finding.backdated(self, at: Moment, return_period: Duration) -> Finding {
  if at >= @first_seen or @first_seen - at > return_period { return self }
  if @earlier is some(spell) and at - spell.closed_at <= return_period {
    return Finding { ..self, first_seen: min(spell.first_seen, at), earlier: none }
  }

  Finding { ..self, first_seen: at }
}

// Returns the finding given the time of the newest scan that covered its place. Pass that scan's
// sightings to `seen` first, since a scan that's later than the last sighting didn't see the flaw.
pub fn Finding.checked(self, at: Moment) -> Finding {
  claim result.is_open() == (@is_open() and at <= @last_seen)
  claim result == self or (@is_open() and result == Finding { ..self, closed_at: at })

  if @is_open() and at > @last_seen { Finding { ..self, closed_at: at } } else { self }
}

pub proof fn return_in_time_keeps_its_age(
  open: Finding,
  gone: Moment,
  back: Moment,
  sighting: Sighting,
  return_period: Duration,
) {
  require open.is_open() and open.last_seen < gone <= back and back - gone <= return_period
  claim open.checked(gone).seen(back, sighting, return_period).is_open()
  claim open.checked(gone).seen(back, sighting, return_period).first_seen == open.first_seen
}

pub proof fn scan_never_closes_what_it_sees(
  finding: Finding,
  at: Moment,
  sighting: Sighting,
  return_period: Duration,
) {
  claim finding.seen(at, sighting, return_period).checked(at)
    == finding.seen(at, sighting, return_period)
}

pub proof fn second_sighting_changes_nothing(
  finding: Finding,
  at: Moment,
  sighting: Sighting,
  return_period: Duration,
) {
  claim finding.seen(at, sighting, return_period).seen(at, sighting, return_period)
    == finding.seen(at, sighting, return_period)
}
