// When each package on each machine was last scanned. A finding is open until this passes its last
// sighting, so a report that arrives late can't bring back a flaw that a newer scan found fixed.
import server/store
import ./names { MachineName, PackageName }
import ./scan { MachineScan }
import ./scanners { Scanner }
import ./state { FindingKey }

// One page of a machine's scans. `packages` has a scan that listed each package, whoever sent it.
// `all_by` has a scan with `all_packages` by each scanner.
pub data Coverage {
  packages: Map<PackageName, Moment> = Map(),
  all_by: Map<Scanner, Moment> = Map(),
}

pub Coverage is store.Row {
  version = 2
  fn upgrade(take old: CoverageV1) -> Coverage {
    Coverage {
      packages: old.packages,
      all_by: match old.all_at {
        some(at) => Map.of_pairs([(scanners.unrecorded, at)])
        none => Map()
      },
    }
  }
}

// Earlier releases didn't record who had scanned all of the packages.
data CoverageV1 { all_at: Moment? = none, packages: Map<PackageName, Moment> = Map() }
pub CoverageV1 is store.Row

// A change saves the whole of each row that it touches, so a machine's scans are kept in numbered
// pages, and each scan writes just one. The newest time on any of the pages counts.
pub type Pages = store.Table<(MachineName, Int), Coverage>

// Earlier releases kept one row for each machine.
pub fn first_page(machine: MachineName) -> (MachineName, Int)? { (machine, 0) }

fn newest(known: Moment?, at: Moment) -> Moment {
  if known is some(other) { max(other, at) } else { at }
}

inline fn newest_on(
  pages: Pages,
  machine: MachineName,
  time_on: pure fn(Coverage) -> Moment?,
) -> Moment? {
  var found: Moment? = none
  for row in pages.all().under(machine) {
    if row.read(time_on) is some(at) { found = newest(found, at) }
  }

  found
}

spec fn is_newest_on(
  pages: Pages,
  machine: MachineName,
  time_on: fn(Coverage) -> Moment?,
  found: Moment?,
) -> Bool {
  (found is none or any number: Int {
    pages.row((machine, number)) is some(page) and time_on(page) == found
  })
    and every number: Int {
      if pages.row((machine, number)) is some(page) and time_on(page) is some(at) {
        found is some(last) and at <= last
      }
    }
}

// The newest scan that listed the package.
pub fn listed_at(pages: Pages, machine: MachineName, package: PackageName) -> Moment? {
  claim is_newest_on(pages, machine, page => page.packages.get(package), result)

  newest_on(pages, machine, page => page.packages.get(package))
}

// The scanner's newest scan of all packages.
pub fn all_at(pages: Pages, machine: MachineName, scanner: Scanner) -> Moment? {
  claim is_newest_on(pages, machine, page => page.all_by.get(scanner), result)

  newest_on(pages, machine, page => page.all_by.get(scanner))
}

// A scan that's on record for this time covers a finding in the package, given who has reported it.
spec fn Coverage.covers_at(self, package: PackageName, reporters: [Scanner], at: Moment) -> Bool {
  @packages.get(package) == at or any scanner: Scanner {
    @all_by.get(scanner) == at and (reporters.is_empty() or reporters.has(scanner))
  }
}

fn Coverage.checked_at(self, package: PackageName, reporters: [Scanner]) -> Moment? {
  claim result is not some(at) or @covers_at(package, reporters, at)
  claim every at: Moment {
    if @covers_at(package, reporters, at) { result is some(last) and at <= last }
  }

  var checked = @packages.get(package)
  for scanner, at in @all_by {
    invariant @packages.get(package) is not some(listed)
      or (checked is some(last) and listed <= last)
    invariant every other: Scanner {
      if @all_by.get(other) is some(whole)
          and not _rest.has(other)
          and (reporters.is_empty() or reporters.has(other)) {
        checked is some(last) and whole <= last
      }
    }

    if reporters.is_empty() or reporters.has(scanner) { checked = newest(checked, at) }
  }

  checked
}

// The same, of the newest scans on all of a machine's pages.
pub spec fn covers_at(pages: Pages, key: FindingKey, reporters: [Scanner], at: Moment) -> Bool {
  listed_at(pages, key.0, key.1) == at or any scanner: Scanner {
    all_at(pages, key.0, scanner) == at and (reporters.is_empty() or reporters.has(scanner))
  }
}

// The time of the newest scan that covers a finding.
pub fn checked_at(pages: Pages, key: FindingKey, reporters: [Scanner]) -> Moment? {
  claim result is not some(at) or covers_at(pages, key, reporters, at)
  claim every at: Moment {
    if covers_at(pages, key, reporters, at) { result is some(last) and at <= last }
  }

  newest_on(pages, key.0, page => page.checked_at(key.1, reporters))
}

// The machine has this scan as well as those that it had before.
pub spec fn follows(
  after: Pages,
  before: Pages,
  at: Moment,
  scanner: Scanner,
  scanned: MachineScan,
) -> Bool {
  (every package: PackageName {
    was = listed_at(before, scanned.name, package)
    listed_at(after, scanned.name, package)
      == if scanned.packages.has(package) { some(max(was else at, at)) } else { was }
  })
    and every other: Scanner {
      was = all_at(before, scanned.name, other)
      all_at(after, scanned.name, other)
        == if scanned.all_packages and other == scanner { some(max(was else at, at)) } else { was }
    }
}

pub spec fn is_same_for(machine: MachineName, after: Pages, before: Pages) -> Bool {
  every number: Int {
    identical(after.row((machine, number)), before.row((machine, number)))
  }
}

// The most bytes of other scans' packages that one report saves again, on all of its machines.
pub const max_carried = 4 << 20

// The most that a package takes on a page, besides its name.
const entry_bytes = 12

// A scan takes over the last page that has no more than `room` bytes of other packages to keep, and
// starts a new one if there's none.
pub fn add(edit pages: Pages, at: Moment, scanner: Scanner, scanned: MachineScan, room: Int) {
  claim follows(pages, old pages, at, scanner, scanned)
  claim every other: MachineName {
    other == scanned.name or is_same_for(other, pages, old pages)
  }

  listed = Set.of(scanned.packages)
  for key in pages.all().under(scanned.name).reversed().keys() {
    kept = pages.read(key, page => page.still_needed(pages, scanned.name, at, listed, room))
    if kept is some(some(page)) { return pages.put(key, page.with_scan(at, scanner, scanned)) }
  }

  key = (scanned.name, pages.count_under(scanned.name))
  pages.insert(key, Coverage {}.with_scan(at, scanner, scanned))
}

// The page without the times that this scan or another page has replaced, or none if the packages
// that the scan doesn't list would still take over `room` bytes.
fn Coverage.still_needed(
  self,
  pages: Pages,
  machine: MachineName,
  at: Moment,
  listed: Set<PackageName>,
  room: Int,
) -> Coverage? {
  var kept = Coverage { all_by: @all_by }, carried = 0
  for package, seen in @packages {
    is_listed = listed.has(package)
    if (is_listed and seen <= at) or listed_at(pages, machine, package) != seen { continue }
    if not is_listed { carried += package.size + entry_bytes }
    if carried > room { return none }
    kept.packages[package] = seen
  }

  kept
}

// A scan of all packages keeps its list too, since that covers the other scanners' findings.
fn Coverage.with_scan(take self, at: Moment, scanner: Scanner, scanned: MachineScan) -> Coverage {
  var page = self
  if scanned.all_packages { page.all_by[scanner] = newest(page.all_by.get(scanner), at) }
  for package in scanned.packages {
    page.packages[package] = newest(page.packages.get(package), at)
  }

  page
}

// A scan counts for a finding just if it lists the package, or is of all packages and by one of the
// finding's scanners.
pub proof fn moves_only_for_what_it_covers(
  after: Pages,
  before: Pages,
  at: Moment,
  scanner: Scanner,
  scanned: MachineScan,
  key: FindingKey,
  reporters: [Scanner],
) {
  require key.0 == scanned.name and follows(after, before, at, scanner, scanned)

  spec was = checked_at(before, key, reporters)
  spec is_own = reporters.is_empty() or reporters.has(scanner)
  claim checked_at(after, key, reporters)
    == if scanned.packages.has(key.1) or (scanned.all_packages and is_own) {
      some(max(was else at, at))
    } else {
      was
    }
}
