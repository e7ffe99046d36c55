// Grouping overdue findings by the package update that would clear them.
import json { Json }
import ./names { MachineName, PackageName }
import ./risk { Severity }
import ./state { FindingKey }
import ./versions { Version }

pub data Overdue { key: FindingKey, severity: Severity, deadline: Moment, fixed_in: Version? }

pub data Counts { critical: Int = 0, high: Int = 0, medium: Int = 0, low: Int = 0, total: Int = 0 }
pub Counts is Json

fn Counts.add(edit self, severity: Severity) {
  @total += 1
  match severity {
    :critical => @critical += 1
    :high => @high += 1
    :medium => @medium += 1
    :low => @low += 1
  }
}

// A group counts all of its findings, but a fleet can have too many to list them all.
pub data Group { counts: Counts = Counts {}, most_urgent: List<Overdue> = [] }

fn Overdue.is_more_urgent_than(self, other: Overdue) -> Bool {
  if @severity != other.severity { return @severity.rank > other.severity.rank }
  if @deadline != other.deadline { @deadline < other.deadline } else { @key < other.key }
}

fn Group.add(edit self, late: Overdue, max_listed: Size) {
  @counts.add(late.severity)
  place = @most_urgent.partition_point(other => other.is_more_urgent_than(late))
  if place >= max_listed { return }
  @most_urgent.insert(place, late)
  @most_urgent.truncate(max_listed)
}

// Machines may follow different branches of a package, so each has its own version to update to.
// That's the lowest one that fixes all of its findings in the group.
pub data Update {
  package: PackageName,
  earliest_deadline: Moment,
  clears: Group = Group {},
  update_to: Map<MachineName, Version> = Map(),
}

pub type Plan {
  max_listed: Size,
  updates: Map<PackageName, Update> = Map(),
  pub readonly all: Counts = Counts {},
  pub readonly without_fix: Group = Group {},
}

// Each group lists up to `max_listed` of its findings.
pub fn Plan.new(max_listed: Size) -> Plan { Plan { max_listed } }

pub fn Plan.add(edit self, late: Overdue) {
  @all.add(late.severity)
  fix = late.fixed_in else return @without_fix.add(late, @max_listed)
  (machine, package, _) = late.key
  edit update =
    @updates.get_or_insert_by(package, () => Update { package, earliest_deadline: late.deadline })
  update.earliest_deadline = min(update.earliest_deadline, late.deadline)
  update.clears.add(late, @max_listed)
  edit target = update.update_to.get_or_insert(machine, fix)
  target = versions.later(target, fix)
}

// No number of milder findings outranks a worse one.
pub fn Plan.ranked_updates(self) -> List<Update> {
  @updates.values().sorted_by(update => {
    Counts { critical, high, medium, low, .. } = update.clears.counts
    ((-critical, -high, -medium, -low), update.earliest_deadline, update.package)
  })
}
