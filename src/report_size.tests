// How much a report saves, when earlier ones have listed many packages.
import bytes
import ./days { on_day }
import ./intake { receive }
import ./names { MachineName, Vulnerability }
import ./report_id
import ./scan { Scan, SentMachine, SentPackage, SentProblem, SentReport }
import ./state { State }

// A scan of all packages, with the longest names. Each package is clean, or has one unrated flaw.
fn scan_of_many(day: Int, machines: Int, first: Int, count: Int, is_unrated: Bool) -> Scan {
  flaw = SentProblem { id: Vulnerability("CVE-1"), severity: :unknown, fixed_in: none }
  packages = List.filled_by(count, n => SentPackage {
    name: "{first + n}".pad_start(255, 'p'),
    version: "1",
    problems: if is_unrated { [flaw] } else { [] },
  })

  Scan.of(SentReport {
    scanned_at: on_day(day),
    machines: List.filled_by(machines, n => SentMachine {
      name: MachineName("m{n}"),
      all_packages: true,
      packages,
    }),
  })
}

// The size of the rows that a report with no findings writes, apart from its machines and receipt.
fn bytes_written(before: State, after: State) -> Int {
  var written = List<u8>()
  for (key, row) in after.coverage.all().to_list() {
    if before.coverage.get(key) != row { bytes.write_row(row, edit written) }
  }

  for (key, row) in after.unrated.all().to_list() {
    if before.unrated.get(key) != row { written.extend(key.1) }
  }

  written.size
}

test "a report writes at most 4 MiB more than it says, however many packages came before" {
  set_time_limit(120s)
  (machines, reports, is_unrated) = (each(1, 40), each(1, 10), each(false, true))
  count = 20_000 / machines / reports
  var before = State {}
  for turn in 0..reports {
    earlier = scan_of_many(5, machines, turn * count, count, is_unrated)
    _ = receive(edit before, report_id.usual(earlier), earlier, "s0", on_day(20))
  }

  // It's from either scanner, is late or not, and lists nothing, an old package or a new one.
  for (by, day, first, listed) in [
    ("s0", 6, 0, 0),
    ("s1", 6, 0, 0),
    ("s0", 6, 0, 1),
    ("s0", 4, 0, 1),
    ("s1", 6, 20_000, 1),
    ("s1", 4, 20_000, 1),
  ] {
    var after = copy before
    small = scan_of_many(day, machines, first, listed, false)
    _ = receive(edit after, report_id.usual(small), small, by, on_day(20))
    expect bytes_written(before, after) <= (4 << 20) + 300 * machines
  }
}
