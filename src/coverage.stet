// When each package on one machine was last scanned. A finding is open until this passes its last
// sighting, so a report that arrives late can't bring back a flaw that a newer scan found fixed.
import ./names { PackageName }
import ./scan { MachineScan }

pub data Coverage { all_at: Moment? = none, packages: Map<PackageName, Moment> = Map() }

fn newest(known: Moment?, at: Moment) -> Moment {
  if known is some(other) { max(other, at) } else { at }
}

pub fn Coverage.checked_at(self, package: PackageName) -> Moment? {
  if @packages.get(package) is some(at) { newest(@all_at, at) } else { @all_at }
}

pub spec fn covers(scanned: MachineScan, package: PackageName) -> Bool {
  scanned.all_packages or scanned.packages.has(package)
}

pub fn Coverage.add(edit self, at: Moment, scanned: MachineScan) {
  claim every package: PackageName {
    @checked_at(package)
      == if not covers(scanned, package) {
        (old self).checked_at(package)
      } else if (old self).checked_at(package) is some(before) and before > at {
        some(before)
      } else {
        some(at)
      }
  }

  if scanned.all_packages {
    @all_at = newest(@all_at, at)
    @packages.retain((_, checked) => checked > at)
    return
  }

  for package in scanned.packages { @packages[package] = newest(@packages.get(package), at) }
}
