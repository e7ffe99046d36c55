// These compare the matching with a model that keeps every report, and works each finding out
// afresh from the spec's words.
import ./days { on_day }
import ./drawn_reports { Day, Drawn, Line, Three, Two, key_of, receive_all, return_days, scan_of }
import ./risk { Severity }

// A repeat is nobody's report, whoever sends it.
fn without_repeats(reports: [Drawn]) -> List<Drawn> {
  var ids = Set<Text>(), firsts = List<Drawn>()
  for drawn in reports {
    id = report_id.usual(scan_of(drawn))
    if not ids.has(id) { firsts.push(drawn) }
    ids.add(id)
  }

  firsts
}

data Expected { severity: Severity, first_day: Int, last_day: Int, closed_day: Int? }

fn model(reports: [Drawn], machine: Two, package: Two, flaw: Two) -> Expected? {
  var expected: Expected? = none
  for day in 0..12 {
    today = reports.filter(drawn => drawn.day == day)
    here = today
      .flat_map(drawn => drawn.all_lines())
      .filter(line => line.machine == machine and line.package == package)
    so_far = reporters(reports.filter(drawn => drawn.day <= day), machine, package, flaw)
    seen = here.flat_map(line => line.flaws).filter(((id, _)) => id == flaw)
    if seen.max_by(((_, severity)) => Int(severity)) is some((_, severity)) {
      var first_day = day
      if expected is some(known) and day - (known.closed_day else day) <= return_days {
        first_day = known.first_day
      }

      expected = Expected { severity, first_day, last_day: day, closed_day: none }
    } else if today.any(drawn => drawn.covers(machine, package, so_far)) {
      if edit expected is some(known) and known.closed_day is none { known.closed_day = day }
    }
  }

  expected
}

const places: List<(Two, Two, Two)> = List.filled_by(8, n => (n / 4, n / 2 % 2, n % 2))

fn expect_model_in_order(unsorted: [Drawn]) {
  sent = unsorted.sorted_by(drawn => drawn.day)
  reports = without_repeats(sent)
  var state = State {}
  receive_all(edit state, sent)
  for (machine, package, flaw) in places {
    found = state.findings.get(key_of(machine, package, flaw))
    expected = model(reports, machine, package, flaw)
    expect found?.first_seen == expected.map(known => on_day(known.first_day))
    expect found?.closed_at == (expected?.closed_day).map(day => on_day(day))
  }
}

test "reports in order give the model's ages and closing times" (reports: List<Drawn>) {
  expect_model_in_order(reports)
}

fn Drawn.covers(self, machine: Two, package: Two, reported_by: Set<Three>) -> Bool {
  @all_lines().any(line => {
    line.machine == machine
      and (line.package == package or (line.all_packages and reported_by.has(@by)))
  })
}

fn Drawn.sees(self, machine: Two, package: Two, flaw: Two) -> Bool {
  @all_lines().any(line => {
    line.machine == machine and line.package == package and line.flaws.any(((id, _)) => id == flaw)
  })
}

fn reporters(reports: [Drawn], machine: Two, package: Two, flaw: Two) -> Set<Three> {
  Set.of(reports.filter(drawn => drawn.sees(machine, package, flaw)).map(drawn => drawn.by))
}

test "a finding lists each scanner that has reported it, once" (reports: List<Drawn>) {
  var state = State {}
  receive_all(edit state, reports)
  for (machine, package, flaw) in places {
    found = state.findings.get(key_of(machine, package, flaw)) else continue
    expected = reporters(without_repeats(reports), machine, package, flaw)
    expect found.reporters.size == expected.size
    expect Set.of(found.reporters) == Set.of(expected.filter_map(by => state.scanners.get("s{by}")))
  }
}

// The youngest that a finding may be. Sightings that are no more than the period apart are one age,
// since a scan between them can only have closed it for less than that.
fn latest_first_day(reports: [Drawn], machine: Two, package: Two, flaw: Two) -> Int? {
  days = reports.filter(drawn => drawn.sees(machine, package, flaw)).map(drawn => Int(drawn.day))
  var first_day = try days.max()
  for day in reverse days.sorted() {
    if first_day - day <= return_days { first_day = day }
  }

  first_day
}

// The oldest that a finding may be. A clean scan is sure to count only if it arrived in its turn,
// after the older scans of that place and before the newer ones.
fn earliest_first_day(reports: [Drawn], machine: Two, package: Two, flaw: Two) -> Int? {
  reported_by = reporters(reports, machine, package, flaw)
  here = reports.filter(drawn => drawn.covers(machine, package, reported_by))
  var counted = List<Drawn>()
  for turn, drawn in here {
    is_in_turn = here[..turn].all(other => other.day <= drawn.day)
      and here[turn..].all(other => other.day >= drawn.day)
    if is_in_turn or drawn.sees(machine, package, flaw) { counted.push(drawn) }
  }

  model(counted, machine, package, flaw)?.first_day
}

fn expect_model_in_any_order(sent: [Drawn]) {
  reports = without_repeats(sent)
  var state = State {}
  receive_all(edit state, sent)
  for (machine, package, flaw) in places {
    found = state.findings.get(key_of(machine, package, flaw))
    expected = model(reports, machine, package, flaw)
    expect found?.is_open() == expected.map(known => known.closed_day is none)
    expect found?.latest.severity == expected?.severity
    expect found?.last_seen == expected.map(known => on_day(known.last_day))

    first_seen = found?.first_seen else continue
    expect earliest_first_day(reports, machine, package, flaw) is some(earliest)
      and latest_first_day(reports, machine, package, flaw) is some(latest)
      and on_day(earliest) <= first_seen <= on_day(latest)
  }
}

test "reports in any order give the model's open findings, severities and ages" (
  reports: List<Drawn>,
) {
  expect_model_in_any_order(reports)
}

// Long runs of sightings are rare when the reports are spread over several places.
test "scans of one place in any order give the model's age" (nights: List<(Day, Severity?)>) {
  expect_model_in_any_order(nights.map(((day, seen)) => {
    flaws: List<(Two, Severity)> = if seen is some(severity) { [(0, severity)] } else { [] }
    Drawn { by: 0, day, lines: (Line { machine: 0, package: 0, all_packages: false, flaws }, none) }
  }))
}

// What a scan of all packages says of one flaw. The last case lists only another package.
type Verdict = flawed | clean | left_out

test "several scanners' scans of one place give the model's finding" (
  nights: List<(Three, Day, Verdict)>,
) {
  reports = nights.map(((by, day, verdict)) => {
    flaws: List<(Two, Severity)> = if verdict is :flawed { [(0, :high)] } else { [] }
    package: Two = if verdict is :left_out { 1 } else { 0 }
    Drawn { by, day, lines: (Line { machine: 0, package, all_packages: true, flaws }, none) }
  })

  expect_model_in_order(reports)
  expect_model_in_any_order(reports)
}

test "sending reports again changes nothing" (reports: List<Drawn>) {
  var once = State {}, twice = State {}
  receive_all(edit once, reports)
  receive_all(edit twice, reports + reports.reversed().map(drawn => Drawn { ..drawn, by: 0 }))
  expect twice.findings.all().to_list() == once.findings.all().to_list()
  expect twice.coverage.all().to_list() == once.coverage.all().to_list()
  expect twice.events.all().to_list() == once.events.all().to_list()
  expect twice.reports.all().to_list() == once.reports.all().to_list()
}
