// Grouping overdue findings by the package update that would clear them.
import json { Json }
import ./names { MachineName, PackageName }
import ./risk { Severity }
import ./state { FindingKey }
import ./versions { Version }

pub data Overdue { key: FindingKey, severity: Severity, deadline: Moment, fixed_in: Version? }

pub data Counts { critical: Int = 0, high: Int = 0, medium: Int = 0, low: Int = 0, total: Int = 0 }
pub Counts is Json

pub spec fn Counts.are_of(self, findings: [Overdue]) -> Bool {
  @total == findings.size
    and @critical == findings.count(late => late.severity is :critical)
    and @high == findings.count(late => late.severity is :high)
    and @medium == findings.count(late => late.severity is :medium)
    and @low == findings.count(late => late.severity is :low)
}

pub fn Counts.add(edit self, severity: Severity) {
  @total += 1
  match severity {
    :critical => @critical += 1
    :high => @high += 1
    :medium => @medium += 1
    :low => @low += 1
  }
}

// A group counts all of its findings, but a fleet can have too many to list them all.
pub data Group { counts: Counts = Counts {}, most_urgent: List<Overdue> = [] }

spec fn Overdue.is_as_urgent_as(self, other: Overdue) -> Bool {
  @severity.rank > other.severity.rank
    or (@severity == other.severity and @deadline <= other.deadline)
}

// It counts each of the findings once, and lists as many as it may of the most urgent, in order.
pub spec fn Group.is_of(self, findings: [Overdue], max_listed: Int) -> Bool {
  opaque
  @counts.are_of(findings)
    and @most_urgent.size == min(findings.size, max_listed)
    and (every late: Overdue { @most_urgent.count_of(late) <= findings.count_of(late) })
    and (every j in 0..@most_urgent.size {
      every i in 0..j { @most_urgent[i].is_as_urgent_as(@most_urgent[j]) }
    })
    and every late in findings {
      @most_urgent.has(late)
        or (findings.size > max_listed
          and every listed in @most_urgent { listed.is_as_urgent_as(late) })
    }
}

fn Overdue.is_more_urgent_than(self, other: Overdue) -> Bool {
  if @severity != other.severity { return @severity.rank > other.severity.rank }
  if @deadline != other.deadline { @deadline < other.deadline } else { @key < other.key }
}

fn Group.add(edit self, late: Overdue, max_listed: Size, members: ProofOnly<List<Overdue>>) {
  proved require @is_of(members, max_listed)
  claim @is_of(members + [late], max_listed)

  @counts.add(late.severity)
  place = @most_urgent.partition_point(other => other.is_more_urgent_than(late))
  if place >= max_listed { return }
  @most_urgent.insert(place, late)
  spec longer = @most_urgent
  prove every j in 0..longer.size {
    every i in 0..j { longer[i].is_as_urgent_as(longer[j]) }
  }

  prove every other: Overdue { longer.count_of(other) <= (members + [late]).count_of(other) }
  prove every other in members + [late] {
    longer.has(other)
      or (members.size > max_listed and longer[max_listed - 1].is_as_urgent_as(other))
  }

  @most_urgent.truncate(max_listed)
  prove every other: Overdue { @most_urgent.count_of(other) <= longer.count_of(other) }
  prove every other in longer {
    @most_urgent.has(other)
      or (members.size >= max_listed and longer[max_listed - 1].is_as_urgent_as(other))
  }

  prove every other in members + [late] {
    @most_urgent.has(other)
      or (members.size >= max_listed
        and every listed in @most_urgent { listed.is_as_urgent_as(other) })
  }
}

// Machines may follow different branches of a package, so each has its own version to update to.
// That's the lowest one that fixes all of its findings in the group.
pub data Update {
  package: PackageName,
  earliest_deadline: Moment,
  clears: Group = Group {},
  update_to: Map<MachineName, Version> = Map(),
}

// It's the update of just these findings, and takes each of their machines to the lowest version
// that fixes all of that machine's.
pub spec fn Update.is_of(self, findings: [Overdue], max_listed: Int) -> Bool {
  opaque
  @clears.is_of(findings, max_listed)
    and (every late in findings {
      @earliest_deadline <= late.deadline
        and late.fixed_in is some(fix)
        and @update_to.get(late.key.0) is some(target)
        and not versions.is_before(target, fix)
    })
    and (any late in findings { late.deadline == @earliest_deadline })
    and every machine: MachineName {
      if @update_to.get(machine) is some(target) {
        any late in findings { late.key.0 == machine and late.fixed_in == target }
      }
    }
}

fn Update.add(
  edit self,
  late: Overdue,
  fix: Version,
  max_listed: Size,
  members: ProofOnly<List<Overdue>>,
) {
  proved require late.fixed_in == fix
  proved require @is_of(members, max_listed)
    or (members.size == 0
      and self == Update { package: @package, earliest_deadline: late.deadline })
  claim @is_of(members + [late], max_listed) and @package == old @package

  @earliest_deadline = min(@earliest_deadline, late.deadline)
  @clears.add(late, max_listed, members)
  edit target = @update_to.get_or_insert(late.key.0, fix)
  target = versions.later(target, fix)
}

pub spec fn fixable(findings: [Overdue], package: PackageName) -> [Overdue] {
  findings.filter(late => late.key.1 == package and late.fixed_in is not none)
}

pub type Plan {
  pub readonly max_listed: Size,
  pub readonly updates: Map<PackageName, Update> = Map(),
  pub readonly all: Counts = Counts {},
  pub readonly without_fix: Group = Group {},
  pub readonly added: ProofOnly<List<Overdue>> = proof_only([]),
}
  // Each finding that was added is in one group: its package's update if it has a fix.
  claim @all.are_of(@added)
  claim @without_fix.is_of(@added.filter(late => late.fixed_in is none), @max_listed)
  claim every package: PackageName {
    match @updates.get(package) {
      some(update) =>
        update.package == package and update.is_of(fixable(@added, package), @max_listed)
      none => fixable(@added, package).size == 0
    }
  }

pub spec fn Plan.times_added(self, key: FindingKey) -> Int { @added.count(late => late.key == key) }

// Each group lists up to `max_listed` of its findings.
pub fn Plan.new(max_listed: Size) -> Plan { Plan { max_listed } }

pub fn Plan.add(edit self, late: Overdue) {
  claim @added == old @added + [late]
  claim every key: FindingKey {
    @times_added(key) == (old self).times_added(key) + if key == late.key { 1 } else { 0 }
  }

  spec before = @added
  @added = proof_only(@added + [late])
  @all.add(late.severity)
  fix = late.fixed_in else return @without_fix.add(
    late,
    @max_listed,
    proof_only(before.filter(other => other.fixed_in is none)),
  )

  (_, package, _) = late.key
  edit update =
    @updates.get_or_insert_by(package, () => Update { package, earliest_deadline: late.deadline })
  update.add(late, fix, @max_listed, proof_only(fixable(before, package)))
}

// No number of milder findings outranks a worse one.
pub spec fn Update.outranks(self, other: Update) -> Bool {
  (mine, theirs) = (@clears.counts, other.clears.counts)
  if mine.critical != theirs.critical { return mine.critical > theirs.critical }
  if mine.high != theirs.high { return mine.high > theirs.high }
  if mine.medium != theirs.medium { return mine.medium > theirs.medium }
  if mine.low != theirs.low { return mine.low > theirs.low }
  @earliest_deadline < other.earliest_deadline
}

pub fn Plan.ranked_updates(self) -> List<Update> {
  claim is_permutation(result, @updates.values())
  claim every i in 1..result.size { not result[i].outranks(result[i - 1]) }

  @updates.values().sorted_by(update => {
    Counts { critical, high, medium, low, .. } = update.clears.counts
    ((-critical, -high, -medium, -low), update.earliest_deadline, update.package)
  })
}
