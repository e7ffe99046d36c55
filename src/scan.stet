// A report as a scanner sends it, and the one form that every way of writing that report comes to.
import codec
import json { Json }
import sha256
import ./finding { Sighting }
import ./names { MachineName, PackageName, Vulnerability }
import ./risk { Severity }
import ./versions { Version }

// The lists have no defaults. A package with no problems closes findings, so a scanner has to say
// so.
pub data SentReport { scanned_at: Moment, machines: List<SentMachine> }
pub data SentMachine { name: MachineName, all_packages: Bool = false, packages: List<SentPackage> }
pub data SentPackage { name: PackageName, version: Version, problems: List<SentProblem> }
pub data SentProblem { id: Vulnerability, severity: Severity, fixed_in: Version? }
pub SentReport is Json

pub data Problem { package: PackageName, vulnerability: Vulnerability, sighting: Sighting }

// With `all_packages`, it also covers the packages that it doesn't list, which aren't installed.
pub data MachineScan {
  name: MachineName,
  all_packages: Bool,
  packages: List<PackageName>,
  problems: List<Problem>,
}

// Its lists are sorted, and have nothing twice.
pub data Scan { at: Moment, machines: List<MachineScan> }
Scan is Json

// A machine or a package may be listed more than once, as when two versions are installed.
pub fn Scan.of(report: SentReport) -> Scan {
  var machines = List<MachineScan>()
  for name, entries in report.machines.group_by(machine => machine.name) {
    machines.push(merged(name, entries))
  }

  machines.sort_by(machine => machine.name)
  Scan { at: report.scanned_at, machines }
}

fn merged(name: MachineName, entries: [SentMachine]) -> MachineScan {
  var packages = Set<PackageName>(), sightings = Map<(PackageName, Vulnerability), Sighting>()
  for entry in entries {
    for package in entry.packages {
      packages.add(package.name)
      for problem in package.problems {
        seen = Sighting {
          severity: problem.severity,
          installed: package.version,
          fixed_in: problem.fixed_in,
        }

        key = (package.name, problem.id)
        sightings[key] = if sightings.get(key) is some(other) {
          finding.worse(other, seen)
        } else {
          seen
        }
      }
    }
  }

  var problems = sightings.map(((package, vulnerability), sighting) => Problem {
    package,
    vulnerability,
    sighting,
  })

  problems.sort_by(problem => (problem.package, problem.vulnerability))
  MachineScan {
    name,
    all_packages: entries.any(entry => entry.all_packages),
    packages: packages.keys().sorted(),
    problems,
  }
}

// A report is known by what it says, whoever sends it and however it's laid out. Receipts are
// stored under this id, so a change to Scan's JSON would make old reports look new.
pub fn Scan.id(self) -> Text { codec.hex(sha256.sha256(json.encode(self))) }
