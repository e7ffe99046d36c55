// When each package on one machine was last scanned. A finding is open until this passes its last
// sighting, so a report that arrives late can't bring back a flaw that a newer scan found fixed.
import server/store
import ./names { PackageName }
import ./scan { MachineScan }
import ./scanners { Scanner }

// `packages` has the newest scan that listed each package, whoever sent it. `all_by` has each
// scanner's newest scan with `all_packages`.
pub data Coverage {
  packages: Map<PackageName, Moment> = Map(),
  all_by: Map<Scanner, Moment> = Map(),
}

pub Coverage is store.Row {
  version = 2
  fn upgrade(take old: CoverageV1) -> Coverage {
    Coverage {
      packages: old.packages,
      all_by: match old.all_at {
        some(at) => Map.of_pairs([(scanners.unrecorded, at)])
        none => Map()
      },
    }
  }
}

// Earlier releases didn't record who had scanned all of the packages.
data CoverageV1 { all_at: Moment? = none, packages: Map<PackageName, Moment> = Map() }
pub CoverageV1 is store.Row

fn newest(known: Moment?, at: Moment) -> Moment {
  if known is some(other) { max(other, at) } else { at }
}

// A scan that's on record for this time covers a finding in the package, given who has reported it.
pub spec fn Coverage.covers_at(
  self,
  package: PackageName,
  reporters: [Scanner],
  at: Moment,
) -> Bool {
  @packages.get(package) == at or any scanner: Scanner {
    @all_by.get(scanner) == at and (reporters.is_empty() or reporters.has(scanner))
  }
}

// The time of the newest scan that covers a finding.
pub fn Coverage.checked_at(self, package: PackageName, reporters: [Scanner]) -> Moment? {
  claim result is not some(at) or @covers_at(package, reporters, at)
  claim every at: Moment {
    if @covers_at(package, reporters, at) { result is some(last) and at <= last }
  }

  var checked = @packages.get(package)
  for scanner, at in @all_by {
    invariant @packages.get(package) is not some(listed)
      or (checked is some(last) and listed <= last)
    invariant every other: Scanner {
      if @all_by.get(other) is some(whole)
          and not _rest.has(other)
          and (reporters.is_empty() or reporters.has(other)) {
        checked is some(last) and whole <= last
      }
    }

    if reporters.is_empty() or reporters.has(scanner) { checked = newest(checked, at) }
  }

  checked
}

// It has this scan as well as those that `before` had.
pub spec fn Coverage.follows(
  self,
  before: Coverage,
  at: Moment,
  scanner: Scanner,
  scanned: MachineScan,
) -> Bool {
  (every package: PackageName {
    was = before.packages.get(package)
    @packages.get(package)
      == if scanned.packages.has(package) { some(max(was else at, at)) } else { was }
  })
    and every other: Scanner {
      was = before.all_by.get(other)
      @all_by.get(other)
        == if scanned.all_packages and other == scanner { some(max(was else at, at)) } else { was }
    }
}

// A scan of all packages keeps its list too, since that covers the other scanners' findings.
pub fn Coverage.add(edit self, at: Moment, scanner: Scanner, scanned: MachineScan) {
  claim @follows(old self, at, scanner, scanned)

  if scanned.all_packages { @all_by[scanner] = newest(@all_by.get(scanner), at) }
  for package in scanned.packages { @packages[package] = newest(@packages.get(package), at) }
}

// A scan counts for a finding just if it lists the package, or is of all packages and by one of the
// finding's scanners.
pub proof fn Coverage.moves_only_for_what_it_covers(
  self,
  before: Coverage,
  at: Moment,
  scanner: Scanner,
  scanned: MachineScan,
  package: PackageName,
  reporters: [Scanner],
) {
  require @follows(before, at, scanner, scanned)

  spec was = before.checked_at(package, reporters)
  spec is_own = reporters.is_empty() or reporters.has(scanner)
  claim @checked_at(package, reporters)
    == if scanned.packages.has(package) or (scanned.all_packages and is_own) {
      some(max(was else at, at))
    } else {
      was
    }
}
