// When each package on each machine was last scanned. A finding is open until this passes its last
// sighting, so a report that arrives late can't bring back a flaw that a newer scan found fixed.
//
// Each query comes twice. Claims use the spec function, such as `last_listed`, since a walk of the
// table isn't known to return. Code calls `find_last_listed`, which is proved to agree with it.
import server/store
import ./names { MachineName, PackageName }
import ./scan { MachineScan }
import ./scanners { Scanner }
import ./state { FindingKey }

// One chunk of a machine's scans. `packages` has a scan that listed each package, whoever sent it.
// `all_by` has a scan with `all_packages` by each scanner.
pub data Chunk { packages: Map<PackageName, Moment> = Map(), all_by: Map<Scanner, Moment> = Map() }

pub Chunk is store.Row {
  version = 2
  fn upgrade(take old: ChunkV1) -> Chunk {
    Chunk {
      packages: old.packages,
      all_by: match old.all_at {
        some(at) => Map.of_pairs([(scanners.unrecorded, at)])
        none => Map()
      },
    }
  }
}

// Earlier releases didn't record who had scanned all of the packages.
data ChunkV1 { all_at: Moment? = none, packages: Map<PackageName, Moment> = Map() }
pub ChunkV1 is store.Row

// A change saves the whole of each row that it touches, so a machine's scans are kept in numbered
// chunks, and each scan writes just one. The newest time in any of the chunks counts.
pub type Coverage = store.Table<ChunkKey, Chunk>
pub type ChunkKey = (MachineName, Int)

// Only for upgrades. Earlier releases kept one row for each machine, which becomes its first chunk.
pub fn upgrade_key(machine: MachineName) -> ChunkKey? { (machine, 0) }

fn newest(known: Moment?, at: Moment) -> Moment {
  if known is some(other) { max(other, at) } else { at }
}

fn find_last_in(
  chunks: Coverage,
  machine: MachineName,
  time_in: pure fn(Chunk) -> Moment?,
) -> Moment? {
  claim is_last_in(chunks, machine, time_in, result)

  var found: Moment? = none
  for row in chunks.all().under(machine) {
    invariant found is none or any key: ChunkKey {
      key.0 == machine and chunks.row(key) is some(chunk) and time_in(chunk) == found
    }

    invariant every key: ChunkKey {
      if key.0 == machine
          and chunks.row(key) is some(chunk)
          and not _rest.rows_left().has(key)
          and time_in(chunk) is some(at) {
        found is some(last) and at <= last
      }
    }

    if row.read(time_in) is some(at) { found = newest(found, at) }
  }

  found
}

spec fn is_last_in(
  chunks: Coverage,
  machine: MachineName,
  time_in: fn(Chunk) -> Moment?,
  found: Moment?,
) -> Bool {
  (found is none or any key: ChunkKey {
    key.0 == machine and chunks.row(key) is some(chunk) and time_in(chunk) == found
  })
    and every key: ChunkKey {
      if key.0 == machine and chunks.row(key) is some(chunk) and time_in(chunk) is some(at) {
        found is some(last) and at <= last
      }
    }
}

spec fn latest(times: [Moment]) -> Moment? {
  claim result is not some(last) or times.has(last)
  claim every at in times { result is some(last) and at <= last }

  at = times.last() else return none
  max(latest(times[..times.size - 1]) else at, at)
}

spec fn last_in(chunks: Coverage, machine: MachineName, time_in: fn(Chunk) -> Moment?) -> Moment? {
  claim is_last_in(chunks, machine, time_in, result)

  latest(chunks.entries()
    .filter_map(((key, chunk)) => if key.0 == machine { time_in(chunk) } else { none }))
}

// The newest scan that listed the package.
pub spec fn last_listed(chunks: Coverage, machine: MachineName, package: PackageName) -> Moment? {
  opaque

  claim is_last_in(chunks, machine, chunk => chunk.packages.get(package), result)

  last_in(chunks, machine, chunk => chunk.packages.get(package))
}

fn find_last_listed(chunks: Coverage, machine: MachineName, package: PackageName) -> Moment? {
  claim result == last_listed(chunks, machine, package)

  find_last_in(chunks, machine, chunk => chunk.packages.get(package))
}

// The scanner's newest scan of all packages.
pub spec fn last_all(chunks: Coverage, machine: MachineName, scanner: Scanner) -> Moment? {
  opaque

  claim is_last_in(chunks, machine, chunk => chunk.all_by.get(scanner), result)

  last_in(chunks, machine, chunk => chunk.all_by.get(scanner))
}

pub fn find_last_all(chunks: Coverage, machine: MachineName, scanner: Scanner) -> Moment? {
  claim result == last_all(chunks, machine, scanner)

  find_last_in(chunks, machine, chunk => chunk.all_by.get(scanner))
}

// A scan that's on record for this time covers a finding in the package, given who has reported it.
spec fn Chunk.has_covering_scan(
  self,
  package: PackageName,
  reporters: [Scanner],
  at: Moment,
) -> Bool {
  @packages.get(package) == at or any scanner: Scanner {
    @all_by.get(scanner) == at and (reporters.is_empty() or reporters.has(scanner))
  }
}

fn Chunk.newest_covering(self, package: PackageName, reporters: [Scanner]) -> Moment? {
  claim result is not some(at) or @has_covering_scan(package, reporters, at)
  claim every at: Moment {
    if @has_covering_scan(package, reporters, at) { result is some(last) and at <= last }
  }

  var checked = @packages.get(package)
  for scanner, at in @all_by {
    invariant @packages.get(package) is not some(listed)
      or (checked is some(last) and listed <= last)
    invariant every other: Scanner {
      if @all_by.get(other) is some(whole)
          and not _rest.has(other)
          and (reporters.is_empty() or reporters.has(other)) {
        checked is some(last) and whole <= last
      }
    }

    if reporters.is_empty() or reporters.has(scanner) { checked = newest(checked, at) }
  }

  checked
}

// One of the newest scans on record for the machine was made at this time, and covers the finding.
pub spec fn covers_at(chunks: Coverage, key: FindingKey, reporters: [Scanner], at: Moment) -> Bool {
  last_listed(chunks, key.0, key.1) == at or any scanner: Scanner {
    last_all(chunks, key.0, scanner) == at and (reporters.is_empty() or reporters.has(scanner))
  }
}

// The newest scan that covers a finding.
pub spec fn last_checked(chunks: Coverage, key: FindingKey, reporters: List<Scanner>) -> Moment? {
  opaque

  claim result is not some(at) or covers_at(chunks, key, reporters, at)
  claim every at: Moment {
    if covers_at(chunks, key, reporters, at) { result is some(last) and at <= last }
  }

  found = last_in(chunks, key.0, chunk => chunk.newest_covering(key.1, reporters))
  prove every scanner: Scanner {
    if last_all(chunks, key.0, scanner) is some(at)
        and (reporters.is_empty() or reporters.has(scanner)) {
      covers_at(chunks, key, reporters, at) and found is some(last) and at <= last
    }
  }

  prove every other: ChunkKey {
    every scanner: Scanner {
      if other.0 == key.0
          and chunks.row(other) is some(chunk)
          and found is some(at)
          and chunk.all_by.get(scanner) == at
          and (reporters.is_empty() or reporters.has(scanner)) {
        last_all(chunks, key.0, scanner) == at
      }
    }
  }

  found
}

pub fn find_last_checked(chunks: Coverage, key: FindingKey, reporters: List<Scanner>) -> Moment? {
  claim result == last_checked(chunks, key, reporters)

  find_last_in(chunks, key.0, chunk => chunk.newest_covering(key.1, reporters))
}

// The machine has this scan as well as those that it had before.
pub spec fn follows(
  after: Coverage,
  before: Coverage,
  at: Moment,
  scanner: Scanner,
  scanned: MachineScan,
) -> Bool {
  (every package: PackageName {
    was = last_listed(before, scanned.name, package)
    last_listed(after, scanned.name, package)
      == if scanned.packages.has(package) { some(max(was else at, at)) } else { was }
  })
    and every other: Scanner {
      was = last_all(before, scanned.name, other)
      last_all(after, scanned.name, other)
        == if scanned.all_packages and other == scanner { some(max(was else at, at)) } else { was }
    }
}

// The two agree about every scan of the machine.
pub spec fn is_same_for(machine: MachineName, after: Coverage, before: Coverage) -> Bool {
  (every package: PackageName {
    last_listed(after, machine, package) == last_listed(before, machine, package)
  })
    and (every scanner: Scanner {
      last_all(after, machine, scanner) == last_all(before, machine, scanner)
    })
    and every key: FindingKey {
      every reporters: List<Scanner> {
        key.0 != machine
          or last_checked(after, key, reporters) == last_checked(before, key, reporters)
      }
    }
}

proof fn other_machines_are_the_same(after: Coverage, before: Coverage, machine: MachineName) {
  require every key: ChunkKey {
    key.0 != machine or identical(after.row(key), before.row(key))
  }

  claim is_same_for(machine, after, before)
}

// The most bytes of other scans' packages that one report saves again, on all of its machines.
pub const max_carried = 4 << 20

// The most that a package takes in a chunk, besides its name.
const entry_bytes = 12

// Records a scan by writing one chunk, with at most `room` bytes of packages that it doesn't list.
pub fn add(edit chunks: Coverage, at: Moment, scanner: Scanner, scanned: MachineScan, room: Int) {
  claim follows(chunks, old chunks, at, scanner, scanned)
  claim every other: MachineName {
    other == scanned.name or is_same_for(other, chunks, old chunks)
  }

  (key, kept) = chunk_for(chunks, at, scanned, room)
  chunks.put(key, kept.with_scan(at, scanner, scanned))
  prove every other: MachineName {
    if other != scanned.name { is_same_for(other, chunks, old chunks) }
  } by {
    other_machines_are_the_same(chunks, old chunks, other)
  }

  prove every other: ChunkKey {
    other == key or identical(chunks.row(other), (old chunks).row(other))
  }
}

// It has all of the chunk's times, apart from some that the scan or another chunk has replaced.
spec fn Chunk.keeps(
  self,
  chunk: Chunk,
  chunks: Coverage,
  at: Moment,
  scanned: MachineScan,
) -> Bool {
  identical(@all_by, chunk.all_by) and every package: PackageName {
    @packages.get(package) == chunk.packages.get(package)
      or (@packages.get(package) is none
        and chunk.packages.get(package) is some(seen)
        and ((scanned.packages.has(package) and seen <= at)
          or last_listed(chunks, scanned.name, package) != seen))
  }
}

// A scan takes over the last chunk that has no more than `room` bytes of other packages to keep,
// and starts a new one if there's none.
fn chunk_for(chunks: Coverage, at: Moment, scanned: MachineScan, room: Int) -> (ChunkKey, Chunk) {
  claim result.0.0 == scanned.name
  claim result.1.keeps(chunks.row(result.0) else Chunk {}, chunks, at, scanned)

  listed = Set.of(scanned.packages)
  for row in chunks.all().under(scanned.name).reversed() {
    kept =
      row.read(chunk => chunk.still_needed(chunks, scanned.name, at, listed, room)) else continue
    return (row.key(), kept)
  }

  key: ChunkKey = (scanned.name, chunks.count_under(scanned.name))
  if chunks.has(key) {
    panic("a machine's chunks are numbered from 0, and never removed")
  }

  (key, Chunk {})
}

// The chunk without the times that this scan or another chunk has replaced, or none if the packages
// that the scan doesn't list would still take over `room` bytes.
fn Chunk.still_needed(
  self,
  chunks: Coverage,
  machine: MachineName,
  at: Moment,
  listed: Set<PackageName>,
  room: Int,
) -> Chunk? {
  claim if result is some(kept) {
    identical(kept.all_by, @all_by) and every package: PackageName {
      kept.packages.get(package) == @packages.get(package)
        or (kept.packages.get(package) is none
          and @packages.get(package) is some(seen)
          and ((listed.has(package) and seen <= at)
            or last_listed(chunks, machine, package) != seen))
    }
  }

  var kept = Chunk { all_by: @all_by }, carried = 0
  for package, seen in @packages {
    is_listed = listed.has(package)
    if (is_listed and seen <= at) or find_last_listed(chunks, machine, package) != seen { continue }
    if not is_listed { carried += package.size + entry_bytes }
    if carried > room { return none }
    kept.packages[package] = seen
  }

  kept
}

// A scan of all packages keeps its list too, since that covers the other scanners' findings.
fn Chunk.with_scan(take self, at: Moment, scanner: Scanner, scanned: MachineScan) -> Chunk {
  claim every package: PackageName {
    was = (old self).packages.get(package)
    result.packages.get(package)
      == if scanned.packages.has(package) { some(max(was else at, at)) } else { was }
  }

  claim every other: Scanner {
    was = (old self).all_by.get(other)
    result.all_by.get(other)
      == if scanned.all_packages and other == scanner { some(max(was else at, at)) } else { was }
  }

  var chunk = self
  if scanned.all_packages {
    chunk.all_by[scanner] = newest(chunk.all_by.get(scanner), at)
  }

  for package in scanned.packages {
    chunk.packages[package] = newest(chunk.packages.get(package), at)
  }

  chunk
}

// A scan counts for a finding just if it lists the package, or is of all packages and by one of the
// finding's scanners.
pub proof fn moves_only_for_what_it_covers(
  after: Coverage,
  before: Coverage,
  at: Moment,
  scanner: Scanner,
  scanned: MachineScan,
  key: FindingKey,
  reporters: List<Scanner>,
) {
  require key.0 == scanned.name and follows(after, before, at, scanner, scanned)

  spec was = last_checked(before, key, reporters)
  spec is_own = reporters.is_empty() or reporters.has(scanner)
  claim last_checked(after, key, reporters)
    == if scanned.packages.has(key.1) or (scanned.all_packages and is_own) {
      some(max(was else at, at))
    } else {
      was
    }

  prove was is not some(earlier)
    or (last_checked(after, key, reporters) is some(now) and earlier <= now)
  prove if scanned.packages.has(key.1) {
    last_listed(after, key.0, key.1) is some(now)
      and at <= now
      and covers_at(after, key, reporters, now)
  }

  prove if scanned.all_packages and is_own {
    last_all(after, key.0, scanner) is some(now)
      and at <= now
      and covers_at(after, key, reporters, now)
  }
}
