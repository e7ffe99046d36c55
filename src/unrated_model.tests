// These compare scans that leave a flaw unrated with plain models. unrated.tests has the scenes.
import ./days { on_day }
import ./drawn_reports { Day, Two, key_of, receive_checked, return_days }
import ./finding { Finding }
import ./scan { Scan, SentMachine, SentPackage, SentProblem, SentReport }
import ./state { State }
import ./unrated { Unrated }

// What a scan of one package says of one flaw.
type Listing = rated | unknown | absent

// With no listing, it's a scan of all packages that leaves the flaw's out. It also lists a package
// that's named for its turn, so that it's never a repeat.
fn receive_listing(edit state: State, by: Two, day: Int, listing: Listing?) {
  state.policy.return_days = return_days
  (name, package, id) = key_of(0, 0, 0)
  var packages: List<SentPackage> = [
    SentPackage { name: "turn-{state.reports.size()}", version: "1", problems: [] },
  ]
  if listing is some(said) {
    problems: List<SentProblem> = match said {
      :rated => [SentProblem { id, severity: :rated(:high), fixed_in: none }]
      :unknown => [SentProblem { id, severity: :unknown, fixed_in: none }]
      :absent => []
    }

    packages.push(SentPackage { name: package, version: "1", problems })
  }

  machine = SentMachine { name, all_packages: listing is none, packages }
  sent = Scan.of(SentReport { scanned_at: on_day(day), machines: [machine] })
  receive_checked(edit state, sent, "s{by}")
}

fn finding_after(nights: [(Int, Listing)]) -> Finding? {
  var state = State {}
  for (day, listing) in nights { receive_listing(edit state, 0, day, listing) }
  state.findings.get(key_of(0, 0, 0))
}

type Gap = Int where 1 <= it <= 3
data Expected { first_day: Int, last_day: Int, closed_day: Int? }

fn expect_model_with_unknowns(steps: [(Gap, Listing)]) {
  var nights = List<(Int, Listing)>(), day = 0, expected: Expected? = none
  var gone_since: Int? = none, has_age = false
  for (gap, listing) in steps {
    day += gap
    nights.push((day, listing))
    if listing is :absent {
      gone_since = gone_since else day
      if edit expected is some(known) { known.closed_day = known.closed_day else day }
      continue
    }

    if day - (gone_since else day) > return_days { has_age = false }
    gone_since = none
    if listing is :rated {
      first_day = if has_age and expected is some(known) { known.first_day } else { day }
      expected = Expected { first_day, last_day: day, closed_day: none }
      has_age = true
    } else if has_age and edit expected is some(known) {
      known.closed_day = none
    }
  }

  found = finding_after(nights)
  expect found?.first_seen == expected.map(known => on_day(known.first_day))
  expect found?.last_seen == expected.map(known => on_day(known.last_day))
  expect found?.closed_at == (expected?.closed_day).map(closed => on_day(closed))
}

test "scans in order give the model's finding, though some leave the flaw unrated" (
  steps: List<(Gap, Listing)>,
  last_gap: Gap,
) {
  expect_model_with_unknowns(steps)

  // An age is only at stake between a closing and the next rating.
  closed: List<(Gap, Listing)> = [(1, :rated), (1, :absent)]
  between = steps.filter(((_, listing)) => listing is not :rated)
  for count in 0..=min(between.size, 6) {
    expect_model_with_unknowns(closed + between[..count] + [(last_gap, :rated)])
  }
}

test "in any order, a rated flaw's finding is open unless a scan since has found it gone" (
  drawn: List<(Day, Listing)>,
) {
  // A return after the period is rare unless the finding closes early.
  opening: List<(Int, Listing)> = each([], [(0, :rated), (1, :absent)])
  nights = opening + drawn.map(((day, listing)) => (Int(day), listing))
  found = finding_after(nights)
  [rated, unknown, absent] = Listing.all.map(
    listing => nights.filter(night => night.1 == listing).map(night => night.0).max() else -1
  ) else panic("there are three listings")
  expect (found is none) == (rated < 0)
  known = found else return
  if absent <= rated { expect known.is_open() }
  if absent > max(rated, unknown) { expect not known.is_open() }
  if known.closed_at is some(closed) {
    if absent <= unknown { expect on_day(unknown) - closed > 24h * return_days }
    expect nights.any(((day, listing)) => on_day(day) == closed and listing is :absent)
  }

  expect nights.any(((day, listing)) => on_day(day) == known.first_seen and listing is :rated)
}

test "an unknown reopens a finding just if a rating would have left it open with its age" (
  nights: List<(Two, Day, Listing?)>,
) {
  key = key_of(0, 0, 0)
  var state = State {}
  receive_listing(edit state, 0, 0, :rated)
  receive_listing(edit state, 0, 1, :absent)
  for (by, day, listing) in nights {
    var if_rated = copy state
    known = state.findings.get(key) else panic("the flaw was rated")
    receive_listing(edit state, by, day, listing)
    if listing is not some(:unknown) { continue }

    receive_listing(edit if_rated, by, day, :rated)
    rated = if_rated.findings.get(key) else panic("the flaw was rated")
    is_back = not known.is_open() and rated.is_open() and rated.first_seen == known.first_seen
    back = Finding { ..known, closed_at: none, returns: rated.returns, reporters: rated.reporters }
    expect state.findings.get(key) == if is_back { back } else { known }
  }
}

test "a finding that an earlier release left closed is reopened by its next unknown" {
  key = key_of(0, 0, 0)
  var state = State {}
  receive_listing(edit state, 0, 0, :rated)
  receive_listing(edit state, 0, 1, :absent)
  state.unrated.put(key, Unrated(on_day(2)))
  receive_listing(edit state, 0, 11, :unknown)
  expect state.findings.get(key) is some(found)
    and found.is_open()
    and found.first_seen == on_day(0)
}
