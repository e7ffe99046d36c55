// Reports that list several installed copies of one package.
import ./days { on_day }
import ./drawn_reports { key_of, receive_checked }
import ./report_id
import ./risk { Severity }
import ./scan { Scan, SentMachine, SentPackage, SentProblem, SentReport }
import ./spellings { SentFix }
import ./state { State }

// One installed copy with the flaw: its version, its severity and its fix.
type Minor = Int where 0 <= it < 5
type Installed = (Minor, Severity, Minor?)

fn scan_of_copies(copies: [Installed]) -> Scan {
  (name, package, id) = key_of(0, 0, 0)
  packages = copies.map(((installed, severity, fix)) => SentPackage {
    name: package,
    version: "1.{installed + 8}",
    problems: [
      SentProblem {
        id,
        severity: :rated(severity),
        fixed_in: fix.map(minor => SentFix("1.{minor + 8}")),
      },
    ],
  })

  Scan.of(SentReport { scanned_at: on_day(0), machines: [SentMachine { name, packages }] })
}

test "scans at one instant give the fix that one report of all their copies would" (
  reports: List<List<Installed>>,
) {
  var apart = State {}, together = State {}
  for copies in reports { receive_checked(edit apart, scan_of_copies(copies), "s") }
  all = reports.flat_map(copies => copies)
  receive_checked(edit together, scan_of_copies(all), "s")
  (found, expected) = (apart.findings.get(key_of(0, 0, 0)), together.findings.get(key_of(0, 0, 0)))
  expect found?.latest.fixed_in == expected?.latest.fixed_in
  expect found?.latest.severity == expected?.latest.severity

  // An update that's offered clears every copy.
  offered = found?.latest.fixed_in else return
  minor = (offered.trim_prefix("1.").to_int() else panic("it was sent")) - 8
  expect all.all(((installed, _, fix)) => minor >= (fix else installed + 1))
}

test "each report of several copies is a repeat when it's sent again, even after an upgrade" (
  reports: List<List<Installed>>,
) {
  var state = State {}
  for copies in reports { receive_checked(edit state, scan_of_copies(copies), "s") }
  if each(false, true) {
    for id in state.reports.all().keys() {
      _ = state.reports.update(id, receipt => { receipt.newer_copies = none })
    }
  }

  for copies in reports {
    sent = scan_of_copies(copies)
    expect state.reports.has(report_id.choose(state, sent, report_id.usual(sent)))
  }
}
