// What a scan says about one flaw, and how that's joined when several copies of a package have it.
import json { Json }
import server/store
import ./risk { Severity }
import ./versions { Version }

// What a scan says about a flaw. If it stands for several copies and has no fix, `newer_copy` is
// the latest of their versions, unless that's `installed`.
pub data Sighting {
  severity: Severity,
  installed: Version,
  fixed_in: Version?,
  newer_copy: Version? = none,
}

// This JSON is part of a report's id, so it mustn't change. report_id.stet says why a field is left
// out.
pub Sighting is Json { skip newer_copy }
pub Sighting is store.Row

fn Sighting.newest_copy(self) -> Version { @newer_copy else @installed }

// If this copy has no fix, the most that an update can do is to replace it with a later version.
spec fn Sighting.is_cleared_by(self, version: Version) -> Bool {
  match @fixed_in {
    some(fix) => not versions.is_before(version, fix)
    none => versions.is_before(@newer_copy else @installed, version)
  }
}

// It can stand in for the copies when it's joined to others: the same versions clear it and them.
spec fn Sighting.is_cleared_with(self, is_copy: fn(Sighting) -> Bool) -> Bool {
  every version: Version {
    @is_cleared_by(version) == every seen: Sighting {
      if is_copy(seen) { seen.is_cleared_by(version) }
    }
  }
}

// Its fix is one of the copies' that clears them all, and it has none only if there's no such fix.
pub spec fn Sighting.has_fix_for(self, is_copy: fn(Sighting) -> Bool) -> Bool {
  @is_cleared_with(is_copy) and match @fixed_in {
    some(fix) => (any seen: Sighting { is_copy(seen) and seen.fixed_in == fix })
      and every seen: Sighting {
        if is_copy(seen) { seen.is_cleared_by(fix) }
      }
    none => every seen: Sighting {
      if is_copy(seen) and seen.fixed_in is some(fix) {
        any other: Sighting { is_copy(other) and not other.is_cleared_by(fix) }
      }
    }
  }
}

// It's opaque, so that the proofs about whole reports needn't look at versions.
pub spec fn Sighting.has_fix_for_both(self, a: Sighting, b: Sighting) -> Bool {
  opaque
  @has_fix_for(seen => seen == a or seen == b)
}

fn last_fix(copies: [Sighting]) -> Version? {
  claim result is none or any seen in copies { seen.fixed_in == result }
  claim every seen in copies {
    if seen.fixed_in is some(fix) { result is some(last) and not versions.is_before(last, fix) }
  }

  var last: Version? = none
  for seen in copies {
    if seen.fixed_in is some(fix) { last = versions.later(last else fix, fix) }
  }

  last
}

// A copy with no fix is the hardest to clear, unless another's fix is later than it.
fn hardest_to_clear(copies: [Sighting]) -> List<Sighting> {
  claim every hard in result {
    every seen in copies {
      seen.is_cleared_by(hard.fixed_in else hard.newest_copy())
        or (hard.fixed_in is none and result.has(seen))
    }
  }

  last = last_fix(copies)
  stuck = copies.filter(seen => {
    seen.fixed_in is none
      and not (last is some(fix) and versions.is_before(seen.newest_copy(), fix))
  })

  if stuck.is_empty() { copies.filter(seen => seen.fixed_in == last) } else { stuck }
}

fn Sighting.is_milder_than(self, other: Sighting) -> Bool {
  if @severity != other.severity { return @severity.rank < other.severity.rank }
  versions.is_before(other.installed, @installed)
}

fn worst(copies: [Sighting]) -> Sighting {
  proved require not copies.is_empty()
  claim copies.has(result)
  claim every seen in copies { seen.severity.rank <= result.severity.rank }

  // This is what shows that a second sighting changes nothing.
  claim if copies is [first, second] {
    result == if first.is_milder_than(second) { second } else { first }
  }

  var found = copies[0]
  for done, seen in copies {
    invariant if done <= 1 { found == copies[0] }

    if found.is_milder_than(seen) { found = seen }
  }

  found
}

fn newest_installed(copies: [Sighting], first: Version) -> Version {
  claim result == first or any seen in copies { seen.newest_copy() == result }
  claim not versions.is_before(result, first)
  claim every seen in copies { not versions.is_before(result, seen.newest_copy()) }

  var newest = first
  for seen in copies { newest = versions.later(newest, seen.newest_copy()) }
  newest
}

// Joins what's said of one flaw at one instant, as when two versions of its package are installed.
// The copy that's hardest to clear stands for them all, at the worst severity of any.
pub fn combined(copies: [Sighting]) -> Sighting {
  proved require not copies.is_empty()
  claim any seen in copies { seen.severity == result.severity }
  claim every seen in copies { seen.severity.rank <= result.severity.rank }
  claim result.has_fix_for(seen => copies.has(seen))

  hardest = hardest_to_clear(copies)
  joined = Sighting { ..worst(hardest), severity: worst(copies).severity }
  if joined.fixed_in is some(fix) {
    prove every seen in copies { seen.is_cleared_by(fix) }
    prove every version: Version {
      if joined.is_cleared_by(version) {
        every seen in copies { seen.is_cleared_by(version) }
      }
    } by {
      later_version_clears_too(copies, fix, version)
    }

    return joined
  }

  newest = newest_installed(hardest, joined.newest_copy())
  prove every seen in hardest { seen.fixed_in is none and copies.has(seen) }
  prove every seen in copies { hardest.has(seen) or seen.is_cleared_by(newest) }
  prove every version: Version {
    every seen in copies {
      if versions.is_before(newest, version) { seen.is_cleared_by(version) }
    }
  } by {
    later_version_clears_too(copies, newest, version)
  }

  prove any seen in copies { seen.fixed_in is none and seen.newest_copy() == newest }
  if newest == joined.newest_copy() { joined } else { Sighting { ..joined, newer_copy: newest } }
}

proof fn later_version_clears_too(copies: [Sighting], version: Version, later: Version) {
  claim every seen in copies {
    if seen.is_cleared_by(version) and not versions.is_before(later, version) {
      seen.is_cleared_by(later)
    }
  }

  claim every seen in copies {
    if versions.is_before(version, later) and not versions.is_before(version, seen.newest_copy()) {
      versions.is_before(seen.newest_copy(), later)
    }
  }

  claim not (versions.is_before(version, later) and versions.is_before(later, version))
}

// So it makes no difference to the fix how the copies are split among reports.
pub proof fn joining_in_turn_gives_the_same_fix(
  a: Sighting,
  b: Sighting,
  joined: Sighting,
  in_a: [Sighting],
  in_b: [Sighting],
) {
  require a.has_fix_for(seen => in_a.has(seen)) and b.has_fix_for(seen => in_b.has(seen))
  require joined.has_fix_for_both(a, b)
  claim joined.has_fix_for(seen => in_a.has(seen) or in_b.has(seen))

  prove joined.has_fix_for(seen => seen == a or seen == b)
  prove every version: Version {
    joined.is_cleared_by(version) == (a.is_cleared_by(version) and b.is_cleared_by(version))
  }

  prove joined.is_cleared_with(seen => in_a.has(seen) or in_b.has(seen))
}
