// Helpers for the tests that generate small reports, and give them to a State with no server.
import server/saved_state
import ./access { Role }
import ./days { on_day }
import ./intake
import ./names { MachineName, Vulnerability }
import ./report_id
import ./risk { Severity }
import ./scan { Scan, SentMachine, SentPackage, SentProblem, SentReport }
import ./state { FindingKey, State }

pub type Two = Int where 0 <= it < 2
pub type Three = Int where 0 <= it < 3
pub type Day = Int where 0 <= it < 12
pub const return_days = 2

// One package on one machine, with the flaws that were seen in it.
pub data Line { machine: Two, package: Two, all_packages: Bool, flaws: List<(Two, Severity)> }
pub data Drawn { by: Three, day: Day, lines: (Line, Line?) }

pub fn Drawn.all_lines(self) -> List<Line> {
  if @lines.1 is some(second) { [@lines.0, second] } else { [@lines.0] }
}

pub fn key_of(machine: Two, package: Two, flaw: Two) -> FindingKey {
  (MachineName("m{machine}"), "p{package}", Vulnerability("CVE-{flaw}"))
}

pub fn scan_of(drawn: Drawn) -> Scan {
  machines = drawn.all_lines().map(line => {
    problems = line.flaws.map(((flaw, severity)) => SentProblem {
      id: Vulnerability("CVE-{flaw}"),
      severity: :rated(severity),
      fixed_in: none,
    })

    package = SentPackage { name: "p{line.package}", version: "1.{drawn.day}", problems }
    SentMachine {
      name: MachineName("m{line.machine}"),
      all_packages: line.all_packages,
      packages: [package],
    }
  })

  Scan.of(SentReport { scanned_at: on_day(drawn.day), machines })
}

// Receives a report, and expects the store's rules to allow it.
pub fn receive_checked(edit state: State, sent: Scan, by: Str) {
  before = copy state
  id = report_id.choose(state, sent, report_id.usual(sent))
  _ = intake.receive(edit state, id, sent, by, on_day(20))
  var tx = saved_state.fake_tx("scanner", on_day(20), Role.scanner.number)
  saved_state.run_rules(before, state, edit tx)
  expect tx.broken_rule is none
}

pub fn receive_all(edit state: State, reports: [Drawn]) {
  state.policy.return_days = return_days
  for drawn in reports { receive_checked(edit state, scan_of(drawn), "s{drawn.by}") }
}
