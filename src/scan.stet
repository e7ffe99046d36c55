// A report as a scanner sends it, and the one form that every way of writing that report comes to.
import codec
import json { Json }
import sha256
import ./finding { Sighting }
import ./names { MachineName, PackageName, Vulnerability }
import ./risk { Severity }
import ./versions { Version }

// The lists have no defaults. A package with no problems closes findings, so a scanner has to say
// so.
pub data SentReport { scanned_at: Moment, machines: List<SentMachine> }
pub data SentMachine { name: MachineName, all_packages: Bool = false, packages: List<SentPackage> }
pub data SentPackage { name: PackageName, version: Version, problems: List<SentProblem> }
pub data SentProblem { id: Vulnerability, severity: Severity, fixed_in: Version? }
pub SentReport is Json

// A flaw in one package, on whichever machine is being described.
pub type Flaw = (PackageName, Vulnerability)

pub spec fn SentPackage.rates(self, flaw: Flaw, severity: Severity) -> Bool {
  @name == flaw.0
    and any problem in @problems { problem.id == flaw.1 and problem.severity == severity }
}

pub spec fn SentMachine.rates(self, flaw: Flaw, severity: Severity) -> Bool {
  any package in @packages { package.rates(flaw, severity) }
}

pub spec fn SentMachine.says(self, flaw: Flaw, seen: Sighting) -> Bool {
  any package in @packages {
    package.name == flaw.0
      and package.version == seen.installed
      and any problem in package.problems {
        problem.id == flaw.1
          and problem.severity == seen.severity
          and problem.fixed_in == seen.fixed_in
      }
  }
}

pub spec fn SentMachine.lists(self, name: PackageName) -> Bool {
  any package in @packages { package.name == name }
}

pub data Problem { package: PackageName, vulnerability: Vulnerability, sighting: Sighting }

// With `all_packages`, it also covers the packages that it doesn't list, which aren't installed.
pub data MachineScan {
  name: MachineName,
  all_packages: Bool,
  packages: List<PackageName>,
  problems: List<Problem>,
}

pub spec fn MachineScan.has_no_repeats(self) -> Bool {
  every i, a in @problems {
    every j, b in @problems {
      i == j or a.package != b.package or a.vulnerability != b.vulnerability
    }
  }
}

// It covers just what the entries do, and has just their flaws, each at its worst severity and with
// a fix that clears every copy.
pub spec fn MachineScan.is_merged_from(self, entries: [SentMachine]) -> Bool {
  @all_packages == (any entry in entries { entry.all_packages })
    and (every name: PackageName {
      @packages.has(name) == any entry in entries { entry.lists(name) }
    })
    and (every problem in @problems {
      any entry in entries {
        entry.rates((problem.package, problem.vulnerability), problem.sighting.severity)
      }
    })
    and (every problem in @problems {
      problem.sighting.has_fix_for(seen => any entry in entries {
        entry.says((problem.package, problem.vulnerability), seen)
      })
    })
    and every flaw: Flaw {
      every severity: Severity {
        if any entry in entries { entry.rates(flaw, severity) } {
          any problem in @problems {
            (problem.package, problem.vulnerability) == flaw
              and problem.sighting.severity.rank >= severity.rank
          }
        }
      }
    }
}

// Its lists are sorted, and have nothing twice.
pub type Scan { pub readonly at: Moment, pub readonly machines: List<MachineScan> }
  // allow(slow-guard): a Scan is written as JSON to hash it, and is never read back
  claim every i, a in @machines {
    every j, b in @machines { i == j or a.name != b.name }
  }
  claim every scanned in @machines { scanned.has_no_repeats() }

Scan is Json

// A machine or a package may be listed more than once, as when two versions are installed.
pub fn Scan.of(report: SentReport) -> Scan {
  claim result.at == report.scanned_at
  claim every entry in report.machines {
    any scanned in result.machines { scanned.name == entry.name }
  }

  claim every scanned in result.machines {
    entries = report.machines.filter(entry => entry.name == scanned.name)
    entries.size > 0 and scanned.is_merged_from(entries)
  }

  var machines = List<MachineScan>()
  for name, entries in report.machines.group_by(machine => machine.name) {
    machines.push(merged(name, entries))
  }

  machines.sort_by(machine => machine.name)
  Scan { at: report.scanned_at, machines }
}

type Sightings = Map<Flaw, Sighting>

// `after` is `before` with the ratings added, and keeps the worst for each flaw.
spec fn keeps_worst(
  before: Sightings,
  after: Sightings,
  rates: fn(Flaw, Severity) -> Bool,
) -> Bool {
  (every flaw: Flaw {
    if after.get(flaw) is some(kept) {
      before.get(flaw) == some(kept) or rates(flaw, kept.severity)
    }
  })
    and every flaw: Flaw {
      every severity: Severity {
        if rates(flaw, severity) or before.get(flaw)?.severity == some(severity) {
          after.get(flaw) is some(kept) and kept.severity.rank >= severity.rank
        }
      }
    }
}

fn add_sightings(edit sightings: Sightings, package: SentPackage) {
  claim keeps_worst(old sightings, sightings, (flaw, severity) => package.rates(flaw, severity))

  for done, problem in package.problems {
    invariant keeps_worst(old sightings, sightings, (flaw, severity) => {
      package.name == flaw.0 and any other in package.problems[..done] {
        other.id == flaw.1 and other.severity == severity
      }
    })

    seen = Sighting {
      severity: problem.severity,
      installed: package.version,
      fixed_in: problem.fixed_in,
    }

    key = (package.name, problem.id)
    sightings[key] = if sightings.get(key) is some(other) {
      finding.worse(other, seen)
    } else {
      seen
    }
  }
}

fn add_entry(edit packages: Set<PackageName>, edit sightings: Sightings, entry: SentMachine) {
  claim every name: PackageName {
    packages.has(name) == ((old packages).has(name) or entry.lists(name))
  }

  claim keeps_worst(old sightings, sightings, (flaw, severity) => entry.rates(flaw, severity))

  for done, package in entry.packages {
    invariant keeps_worst(old sightings, sightings, (flaw, severity) => {
      any other in entry.packages[..done] { other.rates(flaw, severity) }
    })

    packages.add(package.name)
    add_sightings(edit sightings, package)
  }
}

fn merged(name: MachineName, entries: [SentMachine]) -> MachineScan {
  claim result.name == name and result.has_no_repeats() and result.is_merged_from(entries)

  var packages = Set<PackageName>(), sightings = Sightings()
  for done, entry in entries {
    invariant every package: PackageName {
      packages.has(package) == any other in entries[..done] { other.lists(package) }
    }

    invariant every flaw: Flaw {
      if sightings.get(flaw) is some(kept) {
        any other in entries[..done] { other.rates(flaw, kept.severity) }
      }
    }

    invariant every flaw: Flaw {
      every severity: Severity {
        if any other in entries[..done] { other.rates(flaw, severity) } {
          sightings.get(flaw) is some(kept) and kept.severity.rank >= severity.rank
        }
      }
    }

    add_entry(edit packages, edit sightings, entry)
  }

  var problems = sightings.map(((package, vulnerability), sighting) => Problem {
    package,
    vulnerability,
    sighting,
  })

  problems.sort_by(problem => (problem.package, problem.vulnerability))
  MachineScan {
    name,
    all_packages: entries.any(entry => entry.all_packages),
    packages: packages.keys().sorted(),
    problems,
  }
}

// A report is known by what it says, whoever sends it and however it's laid out. Receipts are
// stored under this id, so a change to Scan's JSON would make old reports look new.
pub fn Scan.id(self) -> Text { codec.hex(sha256.sha256(json.encode(self))) }
