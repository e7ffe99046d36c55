// Grouping overdue findings by the package update that would clear them.
import json { Json }
import ./names { MachineName, PackageName }
import ./risk { Severity }
import ./state { FindingKey }
import ./versions { Version }

pub data Overdue { key: FindingKey, severity: Severity, deadline: Moment, fixed_in: Version? }

pub data Counts { critical: Int = 0, high: Int = 0, medium: Int = 0, low: Int = 0, total: Int = 0 }
pub Counts is Json

pub spec fn Counts.are_of(self, findings: [Overdue]) -> Bool {
  @total == findings.size
    and @critical == findings.count(late => late.severity is :critical)
    and @high == findings.count(late => late.severity is :high)
    and @medium == findings.count(late => late.severity is :medium)
    and @low == findings.count(late => late.severity is :low)
}

pub fn Counts.add(edit self, severity: Severity) {
  @total += 1
  match severity {
    :critical => @critical += 1
    :high => @high += 1
    :medium => @medium += 1
    :low => @low += 1
  }
}

// A group counts all of its findings, but a fleet can have too many to list them all.
pub data Group { counts: Counts = Counts {}, most_urgent: List<Overdue> = [] }

spec fn Overdue.is_as_urgent_as(self, other: Overdue) -> Bool {
  @severity.rank > other.severity.rank
    or (@severity == other.severity and @deadline <= other.deadline)
}

// It counts each of the findings once, and lists as many as it may of the most urgent, in order.
pub spec fn Group.is_of(self, findings: [Overdue], max_listed: Int) -> Bool {
  opaque
  @counts.are_of(findings)
    and @most_urgent.size == min(findings.size, max_listed)
    and (every late: Overdue { @most_urgent.count_of(late) <= findings.count_of(late) })
    and (every j in 0..@most_urgent.size {
      every i in 0..j { @most_urgent[i].is_as_urgent_as(@most_urgent[j]) }
    })
    and every late in findings {
      @most_urgent.has(late)
        or (findings.size > max_listed
          and every listed in @most_urgent { listed.is_as_urgent_as(late) })
    }
}

fn Overdue.is_more_urgent_than(self, other: Overdue) -> Bool {
  if @severity != other.severity { return @severity.rank > other.severity.rank }
  if @deadline != other.deadline { @deadline < other.deadline } else { @key < other.key }
}

fn Group.add(edit self, late: Overdue, max_listed: Size, members: ProofOnly<List<Overdue>>) {
  proved require @is_of(members, max_listed)
  claim @is_of(members + [late], max_listed)

  @counts.add(late.severity)
  place = @most_urgent.partition_point(other => other.is_more_urgent_than(late))
  if place >= max_listed { return }
  @most_urgent.insert(place, late)
  spec longer = @most_urgent
  prove every j in 0..longer.size {
    every i in 0..j { longer[i].is_as_urgent_as(longer[j]) }
  }

  prove every other: Overdue { longer.count_of(other) <= (members + [late]).count_of(other) }
  prove every other in members + [late] {
    longer.has(other)
      or (members.size > max_listed and longer[max_listed - 1].is_as_urgent_as(other))
  }

  @most_urgent.truncate(max_listed)
  prove every other: Overdue { @most_urgent.count_of(other) <= longer.count_of(other) }
  prove every other in longer {
    @most_urgent.has(other)
      or (members.size >= max_listed and longer[max_listed - 1].is_as_urgent_as(other))
  }

  prove every other in members + [late] {
    @most_urgent.has(other)
      or (members.size >= max_listed
        and every listed in @most_urgent { listed.is_as_urgent_as(other) })
  }
}

// Machines may follow different branches of a package, so each has its own version to update to.
// That's the lowest one that fixes all of its findings in the group.
pub data Update {
  package: PackageName,
  earliest_deadline: Moment,
  clears: Group = Group {},
  update_to: Map<MachineName, Version> = Map(),
}

// It's the update of just these findings, and takes each of their machines to the lowest version
// that fixes all of that machine's.
pub spec fn Update.is_of(self, findings: [Overdue], max_listed: Int) -> Bool {
  opaque
  @clears.is_of(findings, max_listed)
    and (every late in findings {
      @earliest_deadline <= late.deadline
        and late.fixed_in is some(fix)
        and @update_to.get(late.key.0) is some(target)
        and not versions.is_before(target, fix)
    })
    and (any late in findings { late.deadline == @earliest_deadline })
    and every machine: MachineName {
      if @update_to.get(machine) is some(target) {
        any late in findings { late.key.0 == machine and late.fixed_in == target }
      }
    }
}

fn Update.add(
  edit self,
  late: Overdue,
  fix: Version,
  max_listed: Size,
  members: ProofOnly<List<Overdue>>,
) {
  proved require late.fixed_in == fix
  proved require @is_of(members, max_listed)
    or (members.size == 0
      and self == Update { package: @package, earliest_deadline: late.deadline })
  claim @is_of(members + [late], max_listed) and @package == old @package

  @earliest_deadline = min(@earliest_deadline, late.deadline)
  @clears.add(late, max_listed, members)
  edit target = @update_to.get_or_insert(late.key.0, fix)
  target = versions.later(target, fix)
}

pub spec fn fixable(findings: [Overdue], package: PackageName) -> [Overdue] {
  findings.filter(late => late.key.1 == package and late.fixed_in is not none)
}

// Enough of an update to rank it, and to tell how large it is.
pub data Summary { earliest_deadline: Moment, clears: Counts = Counts {}, machines: Int = 0 }

spec fn Summary.is_of(self, findings: [Overdue]) -> Bool {
  opaque
  @clears.are_of(findings)
    and (every late in findings { @earliest_deadline <= late.deadline })
    and any late in findings { late.deadline == @earliest_deadline }
}

fn Summary.add(edit self, late: Overdue, is_new_machine: Bool, members: ProofOnly<List<Overdue>>) {
  proved require @is_of(members)
    or (members.size == 0 and self == Summary { earliest_deadline: late.deadline })
  claim @is_of(members + [late])

  @earliest_deadline = min(@earliest_deadline, late.deadline)
  @clears.add(late.severity)
  if is_new_machine { @machines += 1 }
}

// A large fleet's updates won't all fit in a request's memory. So every package has a summary, but
// only those in `detailed` have an update.
pub type Plan {
  pub readonly max_listed: Size,
  pub readonly detailed: Set<PackageName>,
  pub readonly summaries: Map<PackageName, Summary> = Map(),
  pub readonly updates: Map<PackageName, Update> = Map(),
  pub readonly all: Counts = Counts {},
  pub readonly without_fix: Group = Group {},
  pub readonly added: ProofOnly<List<Overdue>> = proof_only([]),
  last_fixable: (MachineName, PackageName)? = none,
}
  // Each finding that was added is in one group: its package's if it has a fix.
  claim @all.are_of(@added)
  claim @without_fix.is_of(@added.filter(late => late.fixed_in is none), @max_listed)
  claim every package: PackageName {
    match @summaries.get(package) {
      some(summary) => summary.is_of(fixable(@added, package))
      none => fixable(@added, package).size == 0
    }
  }
  claim every package: PackageName {
    match @updates.get(package) {
      some(update) => @detailed.has(package)
        and update.package == package
        and update.is_of(fixable(@added, package), @max_listed)
      none => not @detailed.has(package) or fixable(@added, package).size == 0
    }
  }

pub spec fn Plan.times_added(self, key: FindingKey) -> Int { @added.count(late => late.key == key) }

// Each group lists up to `max_listed` of its findings.
pub fn Plan.new(max_listed: Size, detailed: [PackageName]) -> Plan {
  Plan { max_listed, detailed: Set.of(detailed) }
}

// Add findings in the order of their keys, so that a summary counts each machine once.
pub fn Plan.add(edit self, late: Overdue) {
  claim @added == old @added + [late]
  claim every key: FindingKey {
    @times_added(key) == (old self).times_added(key) + if key == late.key { 1 } else { 0 }
  }

  spec before = @added
  @added = proof_only(@added + [late])
  @all.add(late.severity)
  fix = late.fixed_in else return @without_fix.add(
    late,
    @max_listed,
    proof_only(before.filter(other => other.fixed_in is none)),
  )

  (machine, package, _) = late.key
  spec members = fixable(before, package)
  is_new_machine = @last_fixable is not some(last) or last.0 != machine or last.1 != package
  if is_new_machine { @last_fixable = (machine, package) }
  edit summary = @summaries.get_or_insert(package, Summary { earliest_deadline: late.deadline })
  summary.add(late, is_new_machine, proof_only(members))
  if not @detailed.has(package) { return }

  edit update =
    @updates.get_or_insert_by(package, () => Update { package, earliest_deadline: late.deadline })
  update.add(late, fix, @max_listed, proof_only(members))
}

// No number of milder findings outranks a worse one.
pub spec fn Summary.outranks(self, other: Summary) -> Bool {
  (mine, theirs) = (@clears, other.clears)
  if mine.critical != theirs.critical { return mine.critical > theirs.critical }
  if mine.high != theirs.high { return mine.high > theirs.high }
  if mine.medium != theirs.medium { return mine.medium > theirs.medium }
  if mine.low != theirs.low { return mine.low > theirs.low }
  @earliest_deadline < other.earliest_deadline
}

pub type Ranked = MapEntry<PackageName, Summary>

pub fn Plan.ranked(self) -> List<Ranked> {
  claim is_permutation(result, @summaries.entry_list())
  claim every i in 1..result.size { not result[i].value.outranks(result[i - 1].value) }

  var ranked = @summaries.entry_list()
  ranked.sort_by(entry => {
    Counts { critical, high, medium, low, .. } = entry.value.clears
    ((-critical, -high, -medium, -low), entry.value.earliest_deadline, entry.key[..])
  })

  ranked
}

// How many of these updates make a page. It always has the first, and ends before one that would
// have it name over `max_machines` in all.
pub fn page_size(ranked: [Ranked], limit: Size, max_machines: Int) -> Size {
  claim min(1, min(ranked.size, limit)) <= result <= min(ranked.size, limit)

  var machines = 0
  for count, entry in ranked.first_items(limit) {
    machines += entry.value.machines
    if count > 0 and machines > max_machines { return count }
  }

  min(ranked.size, limit)
}
