// When each package on each machine was last scanned. A finding is open until this passes its last
// sighting, so a report that arrives late can't bring back a flaw that a newer scan found fixed.
import server/store
import ./names { MachineName, PackageName }
import ./scan { MachineScan }
import ./scanners { Scanner }
import ./state { FindingKey }

// One page of a machine's scans. `packages` has a scan that listed each package, whoever sent it.
// `all_by` has a scan with `all_packages` by each scanner.
pub data Coverage {
  packages: Map<PackageName, Moment> = Map(),
  all_by: Map<Scanner, Moment> = Map(),
}

pub Coverage is store.Row {
  version = 2
  fn upgrade(take old: CoverageV1) -> Coverage {
    Coverage {
      packages: old.packages,
      all_by: match old.all_at {
        some(at) => Map.of_pairs([(scanners.unrecorded, at)])
        none => Map()
      },
    }
  }
}

// Earlier releases didn't record who had scanned all of the packages.
data CoverageV1 { all_at: Moment? = none, packages: Map<PackageName, Moment> = Map() }
pub CoverageV1 is store.Row

// A change saves the whole of each row that it touches, so a machine's scans are kept in numbered
// pages, and each scan writes just one. The newest time on any of the pages counts.
pub type Pages = store.Table<PageKey, Coverage>
pub type PageKey = (MachineName, Int)

// Earlier releases kept one row for each machine.
pub fn first_page(machine: MachineName) -> PageKey? { (machine, 0) }

fn newest(known: Moment?, at: Moment) -> Moment {
  if known is some(other) { max(other, at) } else { at }
}

fn newest_on(pages: Pages, machine: MachineName, time_on: pure fn(Coverage) -> Moment?) -> Moment? {
  claim is_newest_on(pages, machine, time_on, result)

  var found: Moment? = none
  for row in pages.all().under(machine) {
    invariant found is none or any key: PageKey {
      key.0 == machine and pages.row(key) is some(page) and time_on(page) == found
    }

    invariant every key: PageKey {
      if key.0 == machine
          and pages.row(key) is some(page)
          and not _rest.rows_left().has(key)
          and time_on(page) is some(at) {
        found is some(last) and at <= last
      }
    }

    if row.read(time_on) is some(at) { found = newest(found, at) }
  }

  found
}

spec fn is_newest_on(
  pages: Pages,
  machine: MachineName,
  time_on: fn(Coverage) -> Moment?,
  found: Moment?,
) -> Bool {
  (found is none or any key: PageKey {
    key.0 == machine and pages.row(key) is some(page) and time_on(page) == found
  })
    and every key: PageKey {
      if key.0 == machine and pages.row(key) is some(page) and time_on(page) is some(at) {
        found is some(last) and at <= last
      }
    }
}

// Claims use the `last_` functions, since a walk of the table isn't known to return.
spec fn latest(times: [Moment]) -> Moment? {
  claim result is not some(last) or times.has(last)
  claim every at in times { result is some(last) and at <= last }

  at = times.last() else return none
  max(latest(times[..times.size - 1]) else at, at)
}

spec fn last_on(pages: Pages, machine: MachineName, time_on: fn(Coverage) -> Moment?) -> Moment? {
  claim is_newest_on(pages, machine, time_on, result)

  latest(pages.entries()
    .filter_map(((key, page)) => if key.0 == machine { time_on(page) } else { none }))
}

// The newest scan that listed the package.
pub spec fn last_listed(pages: Pages, machine: MachineName, package: PackageName) -> Moment? {
  opaque

  claim is_newest_on(pages, machine, page => page.packages.get(package), result)

  last_on(pages, machine, page => page.packages.get(package))
}

// The scanner's newest scan of all packages.
pub spec fn last_all(pages: Pages, machine: MachineName, scanner: Scanner) -> Moment? {
  opaque

  claim is_newest_on(pages, machine, page => page.all_by.get(scanner), result)

  last_on(pages, machine, page => page.all_by.get(scanner))
}

fn listed_at(pages: Pages, machine: MachineName, package: PackageName) -> Moment? {
  claim result == last_listed(pages, machine, package)

  newest_on(pages, machine, page => page.packages.get(package))
}

pub fn all_at(pages: Pages, machine: MachineName, scanner: Scanner) -> Moment? {
  claim result == last_all(pages, machine, scanner)

  newest_on(pages, machine, page => page.all_by.get(scanner))
}

// A scan that's on record for this time covers a finding in the package, given who has reported it.
spec fn Coverage.covers_at(self, package: PackageName, reporters: [Scanner], at: Moment) -> Bool {
  @packages.get(package) == at or any scanner: Scanner {
    @all_by.get(scanner) == at and (reporters.is_empty() or reporters.has(scanner))
  }
}

fn Coverage.checked_at(self, package: PackageName, reporters: [Scanner]) -> Moment? {
  claim result is not some(at) or @covers_at(package, reporters, at)
  claim every at: Moment {
    if @covers_at(package, reporters, at) { result is some(last) and at <= last }
  }

  var checked = @packages.get(package)
  for scanner, at in @all_by {
    invariant @packages.get(package) is not some(listed)
      or (checked is some(last) and listed <= last)
    invariant every other: Scanner {
      if @all_by.get(other) is some(whole)
          and not _rest.has(other)
          and (reporters.is_empty() or reporters.has(other)) {
        checked is some(last) and whole <= last
      }
    }

    if reporters.is_empty() or reporters.has(scanner) { checked = newest(checked, at) }
  }

  checked
}

// The same, of the newest scans on all of a machine's pages.
pub spec fn covers_at(pages: Pages, key: FindingKey, reporters: [Scanner], at: Moment) -> Bool {
  last_listed(pages, key.0, key.1) == at or any scanner: Scanner {
    last_all(pages, key.0, scanner) == at and (reporters.is_empty() or reporters.has(scanner))
  }
}

// The newest scan that covers a finding.
pub spec fn last_checked(pages: Pages, key: FindingKey, reporters: List<Scanner>) -> Moment? {
  opaque

  claim result is not some(at) or covers_at(pages, key, reporters, at)
  claim every at: Moment {
    if covers_at(pages, key, reporters, at) { result is some(last) and at <= last }
  }

  found = last_on(pages, key.0, page => page.checked_at(key.1, reporters))
  prove every scanner: Scanner {
    if last_all(pages, key.0, scanner) is some(at)
        and (reporters.is_empty() or reporters.has(scanner)) {
      covers_at(pages, key, reporters, at) and found is some(last) and at <= last
    }
  }

  prove every other: PageKey {
    every scanner: Scanner {
      if other.0 == key.0
          and pages.row(other) is some(page)
          and found is some(at)
          and page.all_by.get(scanner) == at
          and (reporters.is_empty() or reporters.has(scanner)) {
        last_all(pages, key.0, scanner) == at
      }
    }
  }

  found
}

pub fn checked_at(pages: Pages, key: FindingKey, reporters: List<Scanner>) -> Moment? {
  claim result == last_checked(pages, key, reporters)

  newest_on(pages, key.0, page => page.checked_at(key.1, reporters))
}

// The machine has this scan as well as those that it had before.
pub spec fn follows(
  after: Pages,
  before: Pages,
  at: Moment,
  scanner: Scanner,
  scanned: MachineScan,
) -> Bool {
  (every package: PackageName {
    was = last_listed(before, scanned.name, package)
    last_listed(after, scanned.name, package)
      == if scanned.packages.has(package) { some(max(was else at, at)) } else { was }
  })
    and every other: Scanner {
      was = last_all(before, scanned.name, other)
      last_all(after, scanned.name, other)
        == if scanned.all_packages and other == scanner { some(max(was else at, at)) } else { was }
    }
}

// The two agree about every scan of the machine.
pub spec fn is_same_for(machine: MachineName, after: Pages, before: Pages) -> Bool {
  (every package: PackageName {
    last_listed(after, machine, package) == last_listed(before, machine, package)
  })
    and (every scanner: Scanner {
      last_all(after, machine, scanner) == last_all(before, machine, scanner)
    })
    and every key: FindingKey {
      every reporters: List<Scanner> {
        key.0 != machine
          or last_checked(after, key, reporters) == last_checked(before, key, reporters)
      }
    }
}

proof fn other_machines_are_the_same(after: Pages, before: Pages, machine: MachineName) {
  require every key: PageKey {
    key.0 != machine or identical(after.row(key), before.row(key))
  }

  claim is_same_for(machine, after, before)
}

// The most bytes of other scans' packages that one report saves again, on all of its machines.
pub const max_carried = 4 << 20

// The most that a package takes on a page, besides its name.
const entry_bytes = 12

// Records a scan by writing one page, with at most `room` bytes of packages that it doesn't list.
pub fn add(edit pages: Pages, at: Moment, scanner: Scanner, scanned: MachineScan, room: Int) {
  claim follows(pages, old pages, at, scanner, scanned)
  claim every other: MachineName {
    other == scanned.name or is_same_for(other, pages, old pages)
  }

  (key, kept) = page_for(pages, at, scanned, room)
  pages.put(key, kept.with_scan(at, scanner, scanned))
  prove every other: MachineName {
    if other != scanned.name { is_same_for(other, pages, old pages) }
  } by {
    other_machines_are_the_same(pages, old pages, other)
  }

  prove every other: PageKey {
    other == key or identical(pages.row(other), (old pages).row(other))
  }
}

// It has all of the page's times, apart from some that the scan or another page has replaced.
spec fn Coverage.keeps(
  self,
  page: Coverage,
  pages: Pages,
  at: Moment,
  scanned: MachineScan,
) -> Bool {
  identical(@all_by, page.all_by) and every package: PackageName {
    @packages.get(package) == page.packages.get(package)
      or (@packages.get(package) is none
        and page.packages.get(package) is some(seen)
        and ((scanned.packages.has(package) and seen <= at)
          or last_listed(pages, scanned.name, package) != seen))
  }
}

// A scan takes over the last page that has no more than `room` bytes of other packages to keep, and
// starts a new one if there's none.
fn page_for(pages: Pages, at: Moment, scanned: MachineScan, room: Int) -> (PageKey, Coverage) {
  claim result.0.0 == scanned.name
  claim result.1.keeps(pages.row(result.0) else Coverage {}, pages, at, scanned)

  listed = Set.of(scanned.packages)
  for row in pages.all().under(scanned.name).reversed() {
    kept = row.read(page => page.still_needed(pages, scanned.name, at, listed, room)) else continue
    return (row.key(), kept)
  }

  key: PageKey = (scanned.name, pages.count_under(scanned.name))
  if pages.has(key) {
    panic("a machine's pages are numbered from 0, and never removed")
  }

  (key, Coverage {})
}

// The page without the times that this scan or another page has replaced, or none if the packages
// that the scan doesn't list would still take over `room` bytes.
fn Coverage.still_needed(
  self,
  pages: Pages,
  machine: MachineName,
  at: Moment,
  listed: Set<PackageName>,
  room: Int,
) -> Coverage? {
  claim if result is some(kept) {
    identical(kept.all_by, @all_by) and every package: PackageName {
      kept.packages.get(package) == @packages.get(package)
        or (kept.packages.get(package) is none
          and @packages.get(package) is some(seen)
          and ((listed.has(package) and seen <= at)
            or last_listed(pages, machine, package) != seen))
    }
  }

  var kept = Coverage { all_by: @all_by }, carried = 0
  for package, seen in @packages {
    is_listed = listed.has(package)
    if (is_listed and seen <= at) or listed_at(pages, machine, package) != seen { continue }
    if not is_listed { carried += package.size + entry_bytes }
    if carried > room { return none }
    kept.packages[package] = seen
  }

  kept
}

// A scan of all packages keeps its list too, since that covers the other scanners' findings.
fn Coverage.with_scan(take self, at: Moment, scanner: Scanner, scanned: MachineScan) -> Coverage {
  claim every package: PackageName {
    was = (old self).packages.get(package)
    result.packages.get(package)
      == if scanned.packages.has(package) { some(max(was else at, at)) } else { was }
  }

  claim every other: Scanner {
    was = (old self).all_by.get(other)
    result.all_by.get(other)
      == if scanned.all_packages and other == scanner { some(max(was else at, at)) } else { was }
  }

  var page = self
  if scanned.all_packages { page.all_by[scanner] = newest(page.all_by.get(scanner), at) }
  for package in scanned.packages {
    page.packages[package] = newest(page.packages.get(package), at)
  }

  page
}

// A scan counts for a finding just if it lists the package, or is of all packages and by one of the
// finding's scanners.
pub proof fn moves_only_for_what_it_covers(
  after: Pages,
  before: Pages,
  at: Moment,
  scanner: Scanner,
  scanned: MachineScan,
  key: FindingKey,
  reporters: List<Scanner>,
) {
  require key.0 == scanned.name and follows(after, before, at, scanner, scanned)

  spec was = last_checked(before, key, reporters)
  spec is_own = reporters.is_empty() or reporters.has(scanner)
  claim last_checked(after, key, reporters)
    == if scanned.packages.has(key.1) or (scanned.all_packages and is_own) {
      some(max(was else at, at))
    } else {
      was
    }

  prove was is not some(earlier)
    or (last_checked(after, key, reporters) is some(now) and earlier <= now)
  prove if scanned.packages.has(key.1) {
    last_listed(after, key.0, key.1) is some(now)
      and at <= now
      and covers_at(after, key, reporters, now)
  }

  prove if scanned.all_packages and is_own {
    last_all(after, key.0, scanner) is some(now)
      and at <= now
      and covers_at(after, key, reporters, now)
  }
}
