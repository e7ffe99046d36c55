// These compare the matching with a model that keeps every report, and works each finding out
// afresh from the spec's words.
import bytes
import server/saved_state
import server/store
import ./access { Role }
import ./days { on_day }
import ./names { Vulnerability }
import ./risk { Severity }
import ./spellings { SentFix }
import ./scan { SentMachine, SentPackage, SentProblem, SentReport }

type Two = Int where 0 <= it < 2
type Three = Int where 0 <= it < 3
type Day = Int where 0 <= it < 12
const return_days = 2

// One package on one machine, with the flaws that were seen in it.
data Line { machine: Two, package: Two, all_packages: Bool, flaws: List<(Two, Severity)> }
data Drawn { by: Three, day: Day, lines: (Line, Line?) }

fn Drawn.all_lines(self) -> List<Line> {
  if @lines.1 is some(second) { [@lines.0, second] } else { [@lines.0] }
}

fn key_of(machine: Two, package: Two, flaw: Two) -> FindingKey {
  (MachineName("m{machine}"), "p{package}", Vulnerability("CVE-{flaw}"))
}

fn scan_of(drawn: Drawn) -> Scan {
  machines = drawn.all_lines().map(line => {
    problems = line.flaws.map(((flaw, severity)) => SentProblem {
      id: Vulnerability("CVE-{flaw}"),
      severity: :rated(severity),
      fixed_in: none,
    })

    package = SentPackage { name: "p{line.package}", version: "1.{drawn.day}", problems }
    SentMachine {
      name: MachineName("m{line.machine}"),
      all_packages: line.all_packages,
      packages: [package],
    }
  })

  Scan.of(SentReport { scanned_at: on_day(drawn.day), machines })
}

// Receives a report, and expects the store's rules to allow it.
fn receive_checked(edit state: State, sent: Scan, by: Str) {
  before = copy state
  _ = receive(edit state, id_for(state, sent, sent.id()), sent, by, on_day(20))
  var tx = saved_state.fake_tx("scanner", on_day(20), Role.scanner.number)
  saved_state.run_rules(before, state, edit tx)
  expect tx.broken_rule is none
}

fn receive_all(edit state: State, reports: [Drawn]) {
  state.policy.return_days = return_days
  for drawn in reports { receive_checked(edit state, scan_of(drawn), "s{drawn.by}") }
}

// A repeat is nobody's report, whoever sends it.
fn without_repeats(reports: [Drawn]) -> List<Drawn> {
  var ids = Set<Text>(), firsts = List<Drawn>()
  for drawn in reports {
    id = scan_of(drawn).id()
    if not ids.has(id) { firsts.push(drawn) }
    ids.add(id)
  }

  firsts
}

data Expected { severity: Severity, first_day: Int, last_day: Int, closed_day: Int? }

fn model(reports: [Drawn], machine: Two, package: Two, flaw: Two) -> Expected? {
  var expected: Expected? = none
  for day in 0..12 {
    today = reports.filter(drawn => drawn.day == day)
    here = today
      .flat_map(drawn => drawn.all_lines())
      .filter(line => line.machine == machine and line.package == package)
    so_far = reporters(reports.filter(drawn => drawn.day <= day), machine, package, flaw)
    seen = here.flat_map(line => line.flaws).filter(((id, _)) => id == flaw)
    if seen.max_by(((_, severity)) => Int(severity)) is some((_, severity)) {
      var first_day = day
      if expected is some(known) and day - (known.closed_day else day) <= return_days {
        first_day = known.first_day
      }

      expected = Expected { severity, first_day, last_day: day, closed_day: none }
    } else if today.any(drawn => drawn.covers(machine, package, so_far)) {
      if edit expected is some(known) and known.closed_day is none { known.closed_day = day }
    }
  }

  expected
}

const places: List<(Two, Two, Two)> = List.filled_by(8, n => (n / 4, n / 2 % 2, n % 2))

fn expect_model_in_order(unsorted: [Drawn]) {
  sent = unsorted.sorted_by(drawn => drawn.day)
  reports = without_repeats(sent)
  var state = State {}
  receive_all(edit state, sent)
  for (machine, package, flaw) in places {
    found = state.findings.get(key_of(machine, package, flaw))
    expected = model(reports, machine, package, flaw)
    expect found?.first_seen == expected.map(known => on_day(known.first_day))
    expect found?.closed_at == (expected?.closed_day).map(day => on_day(day))
  }
}

test "reports in order give the model's ages and closing times" (reports: List<Drawn>) {
  expect_model_in_order(reports)
}

fn Drawn.covers(self, machine: Two, package: Two, reported_by: Set<Three>) -> Bool {
  @all_lines().any(line => {
    line.machine == machine
      and (line.package == package or (line.all_packages and reported_by.has(@by)))
  })
}

fn Drawn.sees(self, machine: Two, package: Two, flaw: Two) -> Bool {
  @all_lines().any(line => {
    line.machine == machine and line.package == package and line.flaws.any(((id, _)) => id == flaw)
  })
}

fn reporters(reports: [Drawn], machine: Two, package: Two, flaw: Two) -> Set<Three> {
  Set.of(reports.filter(drawn => drawn.sees(machine, package, flaw)).map(drawn => drawn.by))
}

test "a finding lists each scanner that has reported it, once" (reports: List<Drawn>) {
  var state = State {}
  receive_all(edit state, reports)
  for (machine, package, flaw) in places {
    found = state.findings.get(key_of(machine, package, flaw)) else continue
    expected = reporters(without_repeats(reports), machine, package, flaw)
    expect found.reporters.size == expected.size
    expect Set.of(found.reporters) == Set.of(expected.filter_map(by => state.scanners.get("s{by}")))
  }
}

// The youngest that a finding may be. Sightings that are no more than the period apart are one age,
// since a scan between them can only have closed it for less than that.
fn latest_first_day(reports: [Drawn], machine: Two, package: Two, flaw: Two) -> Int? {
  days = reports.filter(drawn => drawn.sees(machine, package, flaw)).map(drawn => Int(drawn.day))
  var first_day = try days.max()
  for day in reverse days.sorted() {
    if first_day - day <= return_days { first_day = day }
  }

  first_day
}

// The oldest that a finding may be. A clean scan is sure to count only if it arrived in its turn,
// after the older scans of that place and before the newer ones.
fn earliest_first_day(reports: [Drawn], machine: Two, package: Two, flaw: Two) -> Int? {
  reported_by = reporters(reports, machine, package, flaw)
  here = reports.filter(drawn => drawn.covers(machine, package, reported_by))
  var counted = List<Drawn>()
  for turn, drawn in here {
    is_in_turn = here[..turn].all(other => other.day <= drawn.day)
      and here[turn..].all(other => other.day >= drawn.day)
    if is_in_turn or drawn.sees(machine, package, flaw) { counted.push(drawn) }
  }

  model(counted, machine, package, flaw)?.first_day
}

fn expect_model_in_any_order(sent: [Drawn]) {
  reports = without_repeats(sent)
  var state = State {}
  receive_all(edit state, sent)
  for (machine, package, flaw) in places {
    found = state.findings.get(key_of(machine, package, flaw))
    expected = model(reports, machine, package, flaw)
    expect found?.is_open() == expected.map(known => known.closed_day is none)
    expect found?.latest.severity == expected?.severity
    expect found?.last_seen == expected.map(known => on_day(known.last_day))

    first_seen = found?.first_seen else continue
    expect earliest_first_day(reports, machine, package, flaw) is some(earliest)
      and latest_first_day(reports, machine, package, flaw) is some(latest)
      and on_day(earliest) <= first_seen <= on_day(latest)
  }
}

test "reports in any order give the model's open findings, severities and ages" (
  reports: List<Drawn>,
) {
  expect_model_in_any_order(reports)
}

// Long runs of sightings are rare when the reports are spread over several places.
test "scans of one place in any order give the model's age" (nights: List<(Day, Severity?)>) {
  expect_model_in_any_order(nights.map(((day, seen)) => {
    flaws: List<(Two, Severity)> = if seen is some(severity) { [(0, severity)] } else { [] }
    Drawn { by: 0, day, lines: (Line { machine: 0, package: 0, all_packages: false, flaws }, none) }
  }))
}

// What a scan of all packages says of one flaw. The last case lists only another package.
type Verdict = flawed | clean | left_out

test "several scanners' scans of one place give the model's finding" (
  nights: List<(Three, Day, Verdict)>,
) {
  reports = nights.map(((by, day, verdict)) => {
    flaws: List<(Two, Severity)> = if verdict is :flawed { [(0, :high)] } else { [] }
    package: Two = if verdict is :left_out { 1 } else { 0 }
    Drawn { by, day, lines: (Line { machine: 0, package, all_packages: true, flaws }, none) }
  })

  expect_model_in_order(reports)
  expect_model_in_any_order(reports)
}

test "sending reports again changes nothing" (reports: List<Drawn>) {
  var once = State {}, twice = State {}
  receive_all(edit once, reports)
  receive_all(edit twice, reports + reports.reversed().map(drawn => Drawn { ..drawn, by: 0 }))
  expect twice.findings.all().to_list() == once.findings.all().to_list()
  expect twice.coverage.all().to_list() == once.coverage.all().to_list()
  expect twice.events.all().to_list() == once.events.all().to_list()
  expect twice.reports.all().to_list() == once.reports.all().to_list()
}

// Scans all of a machine's packages. It finds the flaw in p0, or else lists only p1.
fn whole(by: Three, day: Day, is_flawed: Bool, machine: Two = 0) -> Drawn {
  line = if is_flawed {
    Line { machine, package: 0, all_packages: true, flaws: [(0, :high)] }
  } else {
    Line { machine, package: 1, all_packages: true, flaws: [] }
  }

  Drawn { by, day, lines: (line, none) }
}

// What these reports would have left before scanners were recorded, if none closed another's
// finding.
fn saved_by_last_release(reports: [Drawn]) -> State {
  var state = State {}
  receive_all(edit state, reports)
  state.scanners = store.Table()
  for key in state.findings.all().keys() {
    _ = state.findings.update(key, found => found.reporters.clear())
  }

  for machine in state.coverage.all().keys() {
    _ = state.coverage.update(machine, covered => {
      all_at = covered.all_by.values().max() else return
      covered.all_by = Map.of_pairs([(scanners.unrecorded, all_at)])
      covered.packages.retain((_, at) => at > all_at)
    })
  }

  state
}

fn closing(state: State) -> Moment? {
  (state.findings.get(key_of(0, 0, 0)) else panic("the flaw was reported")).closed_at
}

test "any scanner closes an old finding, until it's next reported" {
  var state = saved_by_last_release([whole(0, 2, true)])
  receive_all(edit state, [whole(1, 3, false)])
  expect closing(state) == on_day(3)

  state = saved_by_last_release([whole(0, 2, true)])
  receive_all(edit state, [whole(0, each(1, 3), true), whole(1, 4, false)])
  expect closing(state) is none
  receive_all(edit state, [whole(0, 5, false)])
  expect closing(state) == on_day(5)
}

test "an old scan of all packages closes only its own scanner's late sighting" {
  var state = saved_by_last_release([whole(0, 5, false), whole(1, 6, false, machine: 1)])
  receive_all(edit state, [whole(1, 3, true)])
  expect closing(state) is none
  receive_all(edit state, [whole(0, 2, true)])
  expect closing(state) == on_day(5)
}

test "an old scan that either of two scanners may have sent closes no late sighting" {
  var state = saved_by_last_release([whole(0, 5, false), whole(1, 5, false, machine: 1)])
  receive_all(edit state, [whole(each(0, 1), 3, true)])
  expect closing(state) is none
}

test "with one scanner, it makes no difference which reports came before the upgrade" (
  earlier: List<Drawn>,
  later: List<Drawn>,
) {
  first = earlier.map(drawn => Drawn { ..drawn, by: 0 })
  second = later.map(drawn => Drawn { ..drawn, by: 0 })
  var upgraded = saved_by_last_release(first), fresh = State {}
  receive_all(edit upgraded, second)
  receive_all(edit fresh, first + second)
  expect upgraded.events.all().to_list() == fresh.events.all().to_list()
  expect upgraded.reports.all().to_list() == fresh.reports.all().to_list()
}

// What a scan of one package says of one flaw.
type Listing = rated | unknown | absent

// With no listing, it's a scan of all packages that leaves the flaw's out. It also lists a package
// that's named for its turn, so that it's never a repeat.
fn receive_listing(edit state: State, by: Two, day: Int, listing: Listing?) {
  state.policy.return_days = return_days
  (name, package, id) = key_of(0, 0, 0)
  var packages: List<SentPackage> = [
    SentPackage { name: "turn-{state.reports.size()}", version: "1", problems: [] },
  ]
  if listing is some(said) {
    problems: List<SentProblem> = match said {
      :rated => [SentProblem { id, severity: :rated(:high), fixed_in: none }]
      :unknown => [SentProblem { id, severity: :unknown, fixed_in: none }]
      :absent => []
    }

    packages.push(SentPackage { name: package, version: "1", problems })
  }

  machine = SentMachine { name, all_packages: listing is none, packages }
  sent = Scan.of(SentReport { scanned_at: on_day(day), machines: [machine] })
  receive_checked(edit state, sent, "s{by}")
}

fn finding_after(nights: [(Int, Listing)]) -> Finding? {
  var state = State {}
  for (day, listing) in nights { receive_listing(edit state, 0, day, listing) }
  state.findings.get(key_of(0, 0, 0))
}

type Gap = Int where 1 <= it <= 3

fn expect_model_with_unknowns(steps: [(Gap, Listing)]) {
  var nights = List<(Int, Listing)>(), day = 0, expected: Expected? = none
  var gone_since: Int? = none, has_age = false
  for (gap, listing) in steps {
    day += gap
    nights.push((day, listing))
    if listing is :absent {
      gone_since = gone_since else day
      if edit expected is some(known) { known.closed_day = known.closed_day else day }
      continue
    }

    if day - (gone_since else day) > return_days { has_age = false }
    gone_since = none
    if listing is :rated {
      first_day = if has_age and expected is some(known) { known.first_day } else { day }
      expected = Expected { severity: :high, first_day, last_day: day, closed_day: none }
      has_age = true
    } else if has_age and edit expected is some(known) {
      known.closed_day = none
    }
  }

  found = finding_after(nights)
  expect found?.first_seen == expected.map(known => on_day(known.first_day))
  expect found?.last_seen == expected.map(known => on_day(known.last_day))
  expect found?.closed_at == (expected?.closed_day).map(closed => on_day(closed))
}

test "scans in order give the model's finding, though some leave the flaw unrated" (
  steps: List<(Gap, Listing)>,
  last_gap: Gap,
) {
  expect_model_with_unknowns(steps)

  // An age is only at stake between a closing and the next rating.
  closed: List<(Gap, Listing)> = [(1, :rated), (1, :absent)]
  between = steps.filter(((_, listing)) => listing is not :rated)
  for count in 0..=min(between.size, 6) {
    expect_model_with_unknowns(closed + between[..count] + [(last_gap, :rated)])
  }
}

test "in any order, a rated flaw's finding is open unless a scan since has found it gone" (
  drawn: List<(Day, Listing)>,
) {
  // A return after the period is rare unless the finding closes early.
  opening: List<(Int, Listing)> = each([], [(0, :rated), (1, :absent)])
  nights = opening + drawn.map(((day, listing)) => (Int(day), listing))
  found = finding_after(nights)
  [rated, unknown, absent] = Listing.all.map(
    listing => nights.filter(night => night.1 == listing).map(night => night.0).max() else -1
  ) else panic("there are three listings")
  expect (found is none) == (rated < 0)
  known = found else return
  if absent <= rated { expect known.is_open() }
  if absent > max(rated, unknown) { expect not known.is_open() }
  if known.closed_at is some(closed) {
    if absent <= unknown { expect on_day(unknown) - closed > 24h * return_days }
    expect nights.any(((day, listing)) => on_day(day) == closed and listing is :absent)
  }

  expect nights.any(((day, listing)) => on_day(day) == known.first_seen and listing is :rated)
}

test "an unknown reopens a finding just if a rating would have left it open with its age" (
  nights: List<(Two, Day, Listing?)>,
) {
  key = key_of(0, 0, 0)
  var state = State {}
  receive_listing(edit state, 0, 0, :rated)
  receive_listing(edit state, 0, 1, :absent)
  for (by, day, listing) in nights {
    var if_rated = copy state
    known = state.findings.get(key) else panic("the flaw was rated")
    receive_listing(edit state, by, day, listing)
    if listing is not some(:unknown) { continue }

    receive_listing(edit if_rated, by, day, :rated)
    rated = if_rated.findings.get(key) else panic("the flaw was rated")
    is_back = not known.is_open() and rated.is_open() and rated.first_seen == known.first_seen
    back = Finding { ..known, closed_at: none, returns: rated.returns, reporters: rated.reporters }
    expect state.findings.get(key) == if is_back { back } else { known }
  }
}

test "a finding that an earlier release left closed is reopened by its next unknown" {
  key = key_of(0, 0, 0)
  var state = State {}
  receive_listing(edit state, 0, 0, :rated)
  receive_listing(edit state, 0, 1, :absent)
  state.unrated.put(key, Unrated(on_day(2)))
  receive_listing(edit state, 0, 11, :unknown)
  expect state.findings.get(key) is some(found)
    and found.is_open()
    and found.first_seen == on_day(0)
}

// A scan of all packages, with the longest names. Each package is clean, or has one unrated flaw.
fn scan_of_many(day: Int, machines: Int, first: Int, count: Int, is_unrated: Bool) -> Scan {
  flaw = SentProblem { id: Vulnerability("CVE-1"), severity: :unknown, fixed_in: none }
  packages = List.filled_by(count, n => SentPackage {
    name: "{first + n}".pad_start(255, 'p'),
    version: "1",
    problems: if is_unrated { [flaw] } else { [] },
  })

  Scan.of(SentReport {
    scanned_at: on_day(day),
    machines: List.filled_by(machines, n => SentMachine {
      name: MachineName("m{n}"),
      all_packages: true,
      packages,
    }),
  })
}

// The size of the rows that a report with no findings writes, apart from its machines and receipt.
fn bytes_written(before: State, after: State) -> Int {
  var written = List<u8>()
  for (key, row) in after.coverage.all().to_list() {
    if before.coverage.get(key) != row { bytes.write_row(row, edit written) }
  }

  for (key, row) in after.unrated.all().to_list() {
    if before.unrated.get(key) != row { written.extend(key.1) }
  }

  written.size
}

test "a report writes at most 4 MiB more than it says, however many packages came before" {
  set_time_limit(120s)
  (machines, reports, is_unrated) = (each(1, 40), each(1, 10), each(false, true))
  count = 20_000 / machines / reports
  var before = State {}
  for turn in 0..reports {
    earlier = scan_of_many(5, machines, turn * count, count, is_unrated)
    _ = receive(edit before, earlier.id(), earlier, "s0", on_day(20))
  }

  // It's from either scanner, is late or not, and lists nothing, an old package or a new one.
  for (by, day, first, listed) in [
    ("s0", 6, 0, 0),
    ("s1", 6, 0, 0),
    ("s0", 6, 0, 1),
    ("s0", 4, 0, 1),
    ("s1", 6, 20_000, 1),
    ("s1", 4, 20_000, 1),
  ] {
    var after = copy before
    small = scan_of_many(day, machines, first, listed, false)
    _ = receive(edit after, small.id(), small, by, on_day(20))
    expect bytes_written(before, after) <= (4 << 20) + 300 * machines
  }
}

// One installed copy with the flaw: its version, its severity and its fix.
type Minor = Int where 0 <= it < 5
type Installed = (Minor, Severity, Minor?)

fn scan_of_copies(copies: [Installed]) -> Scan {
  (name, package, id) = key_of(0, 0, 0)
  packages = copies.map(((installed, severity, fix)) => SentPackage {
    name: package,
    version: "1.{installed + 8}",
    problems: [
      SentProblem {
        id,
        severity: :rated(severity),
        fixed_in: fix.map(minor => SentFix("1.{minor + 8}")),
      },
    ],
  })

  Scan.of(SentReport { scanned_at: on_day(0), machines: [SentMachine { name, packages }] })
}

test "scans at one instant give the fix that one report of all their copies would" (
  reports: List<List<Installed>>,
) {
  var apart = State {}, together = State {}
  for copies in reports { receive_checked(edit apart, scan_of_copies(copies), "s") }
  all = reports.flat_map(copies => copies)
  receive_checked(edit together, scan_of_copies(all), "s")
  (found, expected) = (apart.findings.get(key_of(0, 0, 0)), together.findings.get(key_of(0, 0, 0)))
  expect found?.latest.fixed_in == expected?.latest.fixed_in
  expect found?.latest.severity == expected?.latest.severity

  // An update that's offered clears every copy.
  offered = found?.latest.fixed_in else return
  minor = (offered.trim_prefix("1.").to_int() else panic("it was sent")) - 8
  expect all.all(((installed, _, fix)) => minor >= (fix else installed + 1))
}

test "each report of several copies is a repeat when it's sent again, even after an upgrade" (
  reports: List<List<Installed>>,
) {
  var state = State {}
  for copies in reports { receive_checked(edit state, scan_of_copies(copies), "s") }
  if each(false, true) {
    for id in state.reports.all().keys() {
      _ = state.reports.update(id, receipt => { receipt.newer_copies = none })
    }
  }

  for copies in reports {
    sent = scan_of_copies(copies)
    expect state.reports.has(id_for(state, sent, sent.id()))
  }
}
