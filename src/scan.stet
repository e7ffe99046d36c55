// A report as a scanner sends it, and the one form that every way of writing that report comes to.
import json { Json }
import ./names { MachineName, PackageName, Vulnerability }
import ./sightings { Sighting }
import ./spellings { Rating, SentFix, fix_of }
import ./versions { Version }

// The lists have no defaults. A package with no problems closes findings, so a scanner has to say
// so.
pub data SentReport { scanned_at: Moment, machines: List<SentMachine> }
pub data SentMachine { name: MachineName, all_packages: Bool = false, packages: List<SentPackage> }
pub data SentPackage { name: PackageName, version: Version, problems: List<SentProblem> }
pub data SentProblem { id: Vulnerability, severity: Rating, fixed_in: SentFix? }
pub SentReport is Json

// A flaw in one package, on whichever machine is being described.
pub type Flaw = (PackageName, Vulnerability)

spec fn is_said(entries: [SentMachine], flaw: Flaw, seen: Sighting) -> Bool {
  opaque
  any entry in entries {
    any package in entry.packages {
      package.name == flaw.0 and any problem in package.problems {
        problem.id == flaw.1
          and problem.severity is :rated(severity)
          and seen
            == Sighting { severity, installed: package.version, fixed_in: fix_of(problem.fixed_in) }
      }
    }
  }
}

spec fn is_said_unknown(entries: [SentMachine], flaw: Flaw) -> Bool {
  opaque
  any entry in entries {
    any package in entry.packages {
      package.name == flaw.0 and any problem in package.problems {
        problem.id == flaw.1 and problem.severity is :unknown
      }
    }
  }
}

pub spec fn SentMachine.lists(self, name: PackageName) -> Bool {
  any package in @packages { package.name == name }
}

pub data Problem { package: PackageName, vulnerability: Vulnerability, sighting: Sighting }

spec fn rates(problems: [Problem], flaw: Flaw) -> Bool {
  any problem in problems { (problem.package, problem.vulnerability) == flaw }
}

// With `all_packages`, it lists every package that its scanner can see on the machine.
pub data MachineScan {
  name: MachineName,
  all_packages: Bool,
  packages: List<PackageName>,
  problems: List<Problem>,
  skipped: List<Flaw> = [],  // The flaws that it lists only as `unknown`.
}

// An empty `skipped` is left out, so that reports from before it was added keep their ids.
MachineScan is Json { omits_defaults = true }

pub spec fn MachineScan.has_no_repeats(self) -> Bool {
  every i, a in @problems {
    every j, b in @problems {
      i == j or a.package != b.package or a.vulnerability != b.vulnerability
    }
  }
}

// The entries have this flaw. It has the worst of their severities, and a fix that clears every
// copy.
spec fn Problem.is_merged_from(self, entries: [SentMachine]) -> Bool {
  opaque
  flaw: Flaw = (@package, @vulnerability)
  (any seen: Sighting {
    is_said(entries, flaw, seen) and seen.severity == @sighting.severity
  })
    and (every seen: Sighting {
      if is_said(entries, flaw, seen) { seen.severity.rank <= @sighting.severity.rank }
    })
    and @sighting.has_fix_for(seen => is_said(entries, flaw, seen))
}

// It covers just what the entries do, and has just their flaws.
pub spec fn MachineScan.is_merged_from(self, entries: [SentMachine]) -> Bool {
  opaque
  @all_packages == (any entry in entries { entry.all_packages })
    and (every name: PackageName {
      @packages.has(name) == any entry in entries { entry.lists(name) }
    })
    and (every problem in @problems { problem.is_merged_from(entries) })
    and (every flaw: Flaw {
      @skipped.has(flaw) == (is_said_unknown(entries, flaw) and not rates(@problems, flaw))
    })
    and every flaw: Flaw {
      every seen: Sighting {
        if is_said(entries, flaw, seen) {
          any problem in @problems { (problem.package, problem.vulnerability) == flaw }
        }
      }
    }
}

// Its lists are sorted, and have nothing twice.
pub type Scan { pub readonly at: Moment, pub readonly machines: List<MachineScan> }
  // allow(slow-guard): a Scan is written as JSON to hash it, and is never read back
  claim every i, a in @machines {
    every j, b in @machines { i == j or a.name != b.name }
  }
  claim every scanned in @machines { scanned.has_no_repeats() }

// report_id.stet hashes this JSON, so a change to it would make old reports look new.
pub Scan is Json

// A machine or a package may be listed more than once, as when two versions are installed.
pub fn Scan.of(report: SentReport) -> Scan {
  claim result.at == report.scanned_at
  claim every entry in report.machines {
    any scanned in result.machines { scanned.name == entry.name }
  }

  claim every scanned in result.machines {
    entries = report.machines.filter(entry => entry.name == scanned.name)
    entries.size > 0 and scanned.is_merged_from(entries)
  }

  var machines = List<MachineScan>()
  for name, entries in report.machines.group_by(machine => machine.name) {
    machines.push(merged(name, entries))
  }

  machines.sort_by(machine => machine.name)
  Scan { at: report.scanned_at, machines }
}

// Every rated problem that the entries list, repeats included.
fn problems_in(entries: [SentMachine]) -> List<Problem> {
  claim every flaw: Flaw {
    every seen: Sighting {
      result.has(Problem { package: flaw.0, vulnerability: flaw.1, sighting: seen })
        == is_said(entries, flaw, seen)
    }
  }

  entries.flat_map(
    entry => entry.packages.flat_map(package => package.problems.filter_map(problem => {
      :rated(severity) = problem.severity else return none
      Problem {
        package: package.name,
        vulnerability: problem.id,
        sighting: Sighting {
          severity,
          installed: package.version,
          fixed_in: fix_of(problem.fixed_in),
        },
      }
    }))
  )
}

fn merged_problem(
  flaw: Flaw,
  repeats: [Problem],
  entries: ProofOnly<List<SentMachine>>,
) -> Problem {
  proved require not repeats.is_empty()
  proved require every seen: Sighting {
    is_said(entries, flaw, seen) == any problem in repeats { problem.sighting == seen }
  }

  claim (result.package, result.vulnerability) == flaw and result.is_merged_from(entries)

  copies = repeats.map(problem => problem.sighting)
  sighting = sightings.combined(copies)
  prove every seen: Sighting { is_said(entries, flaw, seen) == copies.has(seen) }
  prove sighting.has_fix_for(seen => is_said(entries, flaw, seen))
  Problem { package: flaw.0, vulnerability: flaw.1, sighting }
}

// Every flaw that the entries list as unknown, repeats included.
fn unknown_in(entries: [SentMachine]) -> List<Flaw> {
  claim every flaw: Flaw { result.has(flaw) == is_said_unknown(entries, flaw) }

  entries.flat_map(
    entry => entry.packages.flat_map(package => package.problems.filter_map(problem => {
      if problem.severity is :unknown { (package.name, problem.id) } else { none }
    }))
  )
}

fn skipped_in(entries: [SentMachine], rated: [Problem]) -> List<Flaw> {
  claim every flaw: Flaw {
    result.has(flaw) == (is_said_unknown(entries, flaw) and not rates(rated, flaw))
  }

  var flaws = Set.of(unknown_in(entries))
  for done, problem in rated {
    invariant every flaw: Flaw {
      flaws.has(flaw) == (is_said_unknown(entries, flaw) and not rates(rated[..done], flaw))
    }

    _ = flaws.swap_remove((problem.package, problem.vulnerability))
  }

  flaws.keys().sorted()
}

fn merged(name: MachineName, entries: [SentMachine]) -> MachineScan {
  claim result.name == name and result.has_no_repeats() and result.is_merged_from(entries)

  var problems = List<Problem>()
  for flaw, repeats in problems_in(entries)
      .group_by(problem => (problem.package, problem.vulnerability)) {
    problems.push(merged_problem(flaw, repeats, proof_only(entries)))
  }

  problems.sort_by(problem => (problem.package, problem.vulnerability))
  packages = Set.of(entries.flat_map(entry => entry.packages.map(package => package.name)))
  MachineScan {
    name,
    all_packages: entries.any(entry => entry.all_packages),
    packages: packages.keys().sorted(),
    skipped: skipped_in(entries, problems),
    problems,
  }
}
