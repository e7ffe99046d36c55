// The life of one flaw in one package on one machine. Every time here is when a scan was made, and
// not when its report arrived, so a scan may be older than what the finding already knows.
import server/store
import ./risk { Exposure, Period, Risk }
import ./scanners { Scanner }
import ./sightings { Sighting }

// A time for which the flaw was there, too long before the present age to be part of it. It ends
// with the scan that closed it, or with its last sighting if only late reports told of it.
pub data Spell { first_seen: Moment, until: Moment }

fn Spell.is_near(self, at: Moment, return_period: Period) -> Bool {
  @first_seen - at <= return_period and at - @until <= return_period
}

// Joins a sighting to the spells that are near it.
fn spell_around(at: Moment, spells: [Spell], return_period: Period) -> Spell {
  claim result.first_seen <= at <= result.until
  claim every spell in spells {
    if spell.is_near(at, return_period) {
      result.first_seen <= spell.first_seen and spell.until <= result.until
    }
  }

  claim result.first_seen == at or any spell in spells {
    spell.is_near(at, return_period) and spell.first_seen == result.first_seen
  }

  claim result.until == at or any spell in spells {
    spell.is_near(at, return_period) and spell.until == result.until
  }

  var joined = Spell { first_seen: at, until: at }
  for spell in spells {
    if not spell.is_near(at, return_period) { continue }
    joined.first_seen = min(joined.first_seen, spell.first_seen)
    joined.until = max(joined.until, spell.until)
  }

  joined
}

pub data Finding {
  latest: Sighting,
  first_seen: Moment,  // Its age and its deadline count from here.
  last_seen: Moment,
  closed_at: Moment? = none,
  returns: Int = 0,
  earlier: List<Spell> = [],      // Late reports may yet join these to each other, and to its age.
  reporters: List<Scanner> = [],  // It's empty only if it was saved before they were recorded.
} where first_seen <= last_seen and (closed_at is not some(closed) or last_seen < closed)

pub Finding is store.Row {
  version = 2
  fn upgrade(take old: FindingV1) -> Finding {
    Finding {
      latest: old.latest,
      first_seen: old.first_seen,
      last_seen: old.last_seen,
      closed_at: old.closed_at,
      returns: old.returns,
      earlier: match old.earlier {
        some(spell) => [Spell { first_seen: spell.first_seen, until: spell.closed_at }]
        none => []
      },
    }
  }
}

// The first release kept only one earlier spell.
data SpellV1 { first_seen: Moment, closed_at: Moment }

data FindingV1 {
  latest: Sighting,
  first_seen: Moment,
  last_seen: Moment,
  closed_at: Moment? = none,
  returns: Int = 0,
  earlier: SpellV1? = none,
} where first_seen <= last_seen and (closed_at is not some(closed) or last_seen < closed)

pub FindingV1 is store.Row

pub fn Finding.new(at: Moment, sighting: Sighting) -> Finding {
  Finding { latest: sighting, first_seen: at, last_seen: at }
}

pub fn Finding.reported_by(take self, senders: [Scanner]) -> Finding {
  claim result == Finding { ..old self, reporters: result.reporters }
  claim every other: Scanner {
    result.reporters.has(other) == (senders.has(other) or (old self).reporters.has(other))
  }

  var found = self
  for scanner in senders { found.reporters.push_unique(scanner) }
  found
}

pub fn Finding.is_open(self) -> Bool { @closed_at is none }

// Whether it's closed, and a sighting at this time is soon enough after that to keep its age.
pub fn Finding.is_back_in_time(self, at: Moment, return_period: Period) -> Bool {
  @closed_at is some(closed) and closed <= at and at - closed <= return_period
}

pub fn Finding.reopened(self) -> Finding {
  Finding { ..self, closed_at: none, returns: @returns + 1 }
}

pub fn Finding.risk(self, exposure: Exposure) -> Risk {
  Risk { severity: @latest.severity, exposure }
}

// The flaw is known to have been there at this time, or to have come back too soon to lose its age.
spec fn Finding.spans(self, at: Moment) -> Bool {
  at <= @last_seen
    and (at >= @first_seen or any spell in @earlier { spell.first_seen <= at <= spell.until })
}

// More than the period lies between any two of its spells, and between each and its present age.
spec fn Finding.has_gaps_over(self, return_period: Period) -> Bool {
  every spell in @earlier {
    spell.first_seen <= spell.until
      and @first_seen - spell.until > return_period
      and every other in @earlier {
        other == spell
          or other.first_seen - spell.until > return_period
          or spell.first_seen - other.until > return_period
      }
  }
}

// No sighting is forgotten, and spells are joined as soon as the gap between them is short enough.
pub spec fn Finding.remembers(self, known: Finding, at: Moment, return_period: Period) -> Bool {
  @spans(at)
    and (every other: Moment {
      if known.spans(other) { @spans(other) }
    })
    and (@has_gaps_over(return_period) or not known.has_gaps_over(return_period))
}

// Returns the finding once a scan made at `at` has seen the flaw.
pub fn Finding.seen(self, at: Moment, sighting: Sighting, return_period: Period) -> Finding {
  // A sighting never closes a finding. It reopens one unless the scan that closed it was later.
  claim result.closed_at
    == if @closed_at is some(closed) and at < closed { @closed_at } else { none }
  claim result.last_seen == max(@last_seen, at)

  // Only a return after the period makes a finding younger, and only a late report makes it older.
  claim if @closed_at is some(closed) and at >= closed and at - closed > return_period {
    result.first_seen == at
  } else if at >= @first_seen {
    result.first_seen == @first_seen
  } else {
    result.first_seen <= @first_seen
  }

  claim result.remembers(self, at, return_period)

  // A sighting that's too early to join the age leaves it alone.
  claim if @first_seen - at > return_period { result.first_seen == @first_seen }

  // The newest scan sets the severity and the fix, and two at one instant both count.
  claim if at > @last_seen { result.latest == sighting }
  claim if at < @last_seen { result.latest == @latest }
  claim if at == @last_seen {
    result.latest.severity.rank == max(@latest.severity.rank, sighting.severity.rank)
      and result.latest.has_fix_for_both(@latest, sighting)
  }

  if at < @last_seen { return @backdated(at, return_period) }
  if at == @last_seen {
    return Finding { ..self, latest: sightings.combined([@latest, sighting]) }
  }

  if @closed_at is some(closed) and at >= closed {
    back = Finding { ..@reopened(), latest: sighting, last_seen: at }
    if @is_back_in_time(at, return_period) { return back }
    return Finding {
      ..back,
      first_seen: at,
      earlier: @earlier + [Spell { first_seen: @first_seen, until: closed }],
    }
  }

  Finding { ..self, latest: sighting, last_seen: at }
}

// Sightings within the return period of each other are part of the same age, whatever scans came
// between them. One that's too early for that is kept, since the reports between may still arrive.
fn Finding.backdated(self, at: Moment, return_period: Period) -> Finding {
  if at >= @first_seen { return self }
  joined = spell_around(at, @earlier, return_period)
  apart = @earlier.filter(spell => not spell.is_near(at, return_period))
  if @first_seen - at > return_period { return Finding { ..self, earlier: apart + [joined] } }
  Finding { ..self, first_seen: joined.first_seen, earlier: apart }
}

// Returns the finding given the time of the newest scan that covered its place. Pass that scan's
// sightings to `seen` first, since a scan that's later than the last sighting didn't see the flaw.
pub fn Finding.checked(self, at: Moment) -> Finding {
  claim result.is_open() == (@is_open() and at <= @last_seen)
  claim result == self or (@is_open() and result == Finding { ..self, closed_at: at })

  if @is_open() and at > @last_seen { Finding { ..self, closed_at: at } } else { self }
}

pub proof fn return_in_time_keeps_its_age(
  open: Finding,
  gone: Moment,
  back: Moment,
  sighting: Sighting,
  return_period: Period,
) {
  require open.is_open() and open.last_seen < gone <= back and back - gone <= return_period
  claim open.checked(gone).seen(back, sighting, return_period).is_open()
  claim open.checked(gone).seen(back, sighting, return_period).first_seen == open.first_seen
}

pub proof fn scan_never_closes_what_it_sees(
  finding: Finding,
  at: Moment,
  sighting: Sighting,
  return_period: Period,
) {
  claim finding.seen(at, sighting, return_period).checked(at)
    == finding.seen(at, sighting, return_period)
}

pub proof fn second_sighting_changes_nothing(
  finding: Finding,
  at: Moment,
  sighting: Sighting,
  return_period: Period,
) {
  claim finding.seen(at, sighting, return_period).seen(at, sighting, return_period)
    == finding.seen(at, sighting, return_period)
}

// One scan of a place, and what it said about the flaw if it saw it.
pub data Visit { at: Moment, seen: Sighting? }

fn Finding.visited(take self, visit: Visit, return_period: Period) -> Finding {
  sighting = visit.seen else return @checked(visit.at)
  @seen(visit.at, sighting, return_period)
}

// In whatever order scans arrive, an age takes in every sighting within the period before it. So it
// reaches back through any run of sightings, each within the period of the next.
pub fn age_reaches_back_in_any_order(
  first_at: Moment,
  first: Sighting,
  later: [Visit],
  return_period: Period,
) -> ProofOnly<Bool> {
  claim result

  var found = Finding(first_at, first)
  for done, visit in later {
    invariant found.has_gaps_over(return_period) and found.spans(first_at)
    invariant every other in later[..done] { other.seen is none or found.spans(other.at) }

    found = found.visited(visit, return_period)
  }

  proof_only(
    every visit in [Visit { at: first_at, seen: first }] + later {
      visit.seen is none
        or visit.at >= found.first_seen
        or found.first_seen - visit.at > return_period
    }
  )
}
