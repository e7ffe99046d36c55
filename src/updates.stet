// Grouping overdue findings by the package update that would clear them.
//
// A large fleet's updates won't all fit in a request's memory, so a list is made in two passes over
// the same findings. A `Ranking` counts them all, and puts the updates in order. A `Page` then
// works out the machines and findings of just the updates that are to be shown.
import json { Json }
import ./names { MachineName, PackageName }
import ./risk { Severity }
import ./state { FindingKey }
import ./versions { Version }

pub data Overdue { key: FindingKey, severity: Severity, deadline: Moment, fixed_in: Version? }

pub data Counts { critical: Int = 0, high: Int = 0, medium: Int = 0, low: Int = 0, total: Int = 0 }
pub Counts is Json

pub spec fn Counts.are_of(self, findings: [Overdue]) -> Bool {
  @total == findings.size
    and @critical == findings.count(late => late.severity is :critical)
    and @high == findings.count(late => late.severity is :high)
    and @medium == findings.count(late => late.severity is :medium)
    and @low == findings.count(late => late.severity is :low)
}

pub fn Counts.add(edit self, severity: Severity) {
  @total += 1
  match severity {
    :critical => @critical += 1
    :high => @high += 1
    :medium => @medium += 1
    :low => @low += 1
  }
}

pub spec fn fixable(findings: [Overdue], package: PackageName) -> [Overdue] {
  findings.filter(late => late.key.1 == package and late.fixed_in is not none)
}

spec fn unfixable(findings: [Overdue]) -> [Overdue] {
  findings.filter(late => late.fixed_in is none)
}

// What a pass gives the overdue findings to. They may come in any order.
pub trait Collector {
  spec collected(self) -> [Overdue]
  add(edit self, late: Overdue)
    claim @collected() == (old self).collected() + [late]
}

// What an update would clear, which is enough to rank it.
pub data Summary { earliest_deadline: Moment, clears: Counts = Counts {} }

spec fn Summary.is_of(self, findings: [Overdue]) -> Bool {
  opaque
  @clears.are_of(findings)
    and (every late in findings { @earliest_deadline <= late.deadline })
    and any late in findings { late.deadline == @earliest_deadline }
}

fn Summary.add(edit self, late: Overdue, members: ProofOnly<List<Overdue>>) {
  proved require @is_of(members)
    or (members.size == 0 and self == Summary { earliest_deadline: late.deadline })
  claim @is_of(members + [late])

  @earliest_deadline = min(@earliest_deadline, late.deadline)
  @clears.add(late.severity)
}

// No number of milder findings outranks a worse one.
pub spec fn Summary.outranks(self, other: Summary) -> Bool {
  (mine, theirs) = (@clears, other.clears)
  if mine.critical != theirs.critical { return mine.critical > theirs.critical }
  if mine.high != theirs.high { return mine.high > theirs.high }
  if mine.medium != theirs.medium { return mine.medium > theirs.medium }
  if mine.low != theirs.low { return mine.low > theirs.low }
  @earliest_deadline < other.earliest_deadline
}

// The first pass, which has all of a list's counts.
pub type Ranking {
  pub readonly all: Counts = Counts {},
  pub readonly without_fix: Counts = Counts {},
  pub readonly summaries: Map<PackageName, Summary> = Map(),
  pub readonly added: ProofOnly<List<Overdue>> = proof_only([]),
}
  // Each finding that was added counts in one group: its package's if it has a fix.
  claim @all.are_of(@added)
  claim @without_fix.are_of(unfixable(@added))
  claim every package: PackageName {
    match @summaries.get(package) {
      some(summary) => summary.is_of(fixable(@added, package))
      none => fixable(@added, package).size == 0
    }
  }

pub fn Ranking.new() -> Ranking { Ranking {} }

pub Ranking is Collector {
  spec fn collected(self) -> [Overdue] { @added }

  fn add(edit self, late: Overdue) {
    package = late.key.1
    spec members = fixable(@added, package)
    @added = proof_only(@added + [late])
    @all.add(late.severity)
    if late.fixed_in is none { return @without_fix.add(late.severity) }

    edit summary = @summaries.get_or_insert(package, Summary { earliest_deadline: late.deadline })
    summary.add(late, proof_only(members))
  }
}

pub type Ranked = MapEntry<PackageName, Summary>

pub fn Ranking.ranked(self) -> List<Ranked> {
  claim is_permutation(result, @summaries.entry_list())
  claim every i in 1..result.size { not result[i].value.outranks(result[i - 1].value) }

  var ranked = @summaries.entry_list()
  ranked.sort_by(entry => {
    Counts { critical, high, medium, low, .. } = entry.value.clears
    ((-critical, -high, -medium, -low), entry.value.earliest_deadline, entry.key[..])
  })

  ranked
}

// A fleet can have too many findings in one group to list them all.
pub data Shortlist { most_urgent: List<Overdue> = [] }

spec fn Overdue.is_as_urgent_as(self, other: Overdue) -> Bool {
  @severity.rank > other.severity.rank
    or (@severity == other.severity and @deadline <= other.deadline)
}

// It lists as many as it may of the most urgent findings, in order.
pub spec fn Shortlist.is_of(self, findings: [Overdue], max_listed: Int) -> Bool {
  opaque
  @most_urgent.size == min(findings.size, max_listed)
    and (every late: Overdue { @most_urgent.count_of(late) <= findings.count_of(late) })
    and (every j in 0..@most_urgent.size {
      every i in 0..j { @most_urgent[i].is_as_urgent_as(@most_urgent[j]) }
    })
    and every late in findings {
      @most_urgent.has(late)
        or (findings.size > max_listed
          and every listed in @most_urgent { listed.is_as_urgent_as(late) })
    }
}

fn Overdue.is_more_urgent_than(self, other: Overdue) -> Bool {
  if @severity != other.severity { return @severity.rank > other.severity.rank }
  if @deadline != other.deadline { @deadline < other.deadline } else { @key < other.key }
}

fn Shortlist.add(edit self, late: Overdue, max_listed: Size, members: ProofOnly<List<Overdue>>) {
  proved require @is_of(members, max_listed)
  claim @is_of(members + [late], max_listed)

  // Most of a large group's findings are turned away here, without a search.
  if @most_urgent.size == max_listed
      and @most_urgent.last() is some(last)
      and last.is_more_urgent_than(late) {
    return
  }

  place = @most_urgent.partition_point(other => other.is_more_urgent_than(late))
  if place >= max_listed { return }
  @most_urgent.insert(place, late)
  spec longer = @most_urgent
  prove every j in 0..longer.size {
    every i in 0..j { longer[i].is_as_urgent_as(longer[j]) }
  }

  prove every other in members + [late] {
    longer.has(other)
      or (members.size > max_listed and longer[max_listed - 1].is_as_urgent_as(other))
  }

  @most_urgent.truncate(max_listed)
}

// Machines may follow different branches of a package, so each has its own version to update to.
// That's the lowest one that fixes all of its findings in the group.
pub data Update { clears: Shortlist = Shortlist {}, update_to: Map<MachineName, Version> = Map() }

// It's the update of just these findings, and takes each of their machines to the lowest version
// that fixes all of that machine's.
pub spec fn Update.is_of(self, findings: [Overdue], max_listed: Int) -> Bool {
  opaque
  @clears.is_of(findings, max_listed)
    and (every late in findings {
      late.fixed_in is some(fix)
        and @update_to.get(late.key.0) is some(target)
        and not versions.is_before(target, fix)
    })
    and every machine: MachineName {
      if @update_to.get(machine) is some(target) {
        any late in findings { late.key.0 == machine and late.fixed_in == target }
      }
    }
}

fn Update.add(
  edit self,
  late: Overdue,
  fix: Version,
  max_listed: Size,
  members: ProofOnly<List<Overdue>>,
) {
  proved require late.fixed_in == fix and @is_of(members, max_listed)
  claim @is_of(members + [late], max_listed)

  @clears.add(late, max_listed, members)
  edit target = @update_to.get_or_insert(late.key.0, fix)
  if target != fix { target = versions.later(target, fix) }
}

// Each group on a page lists up to `max_listed` findings. The page's updates name up to
// `max_machines` in all, unless the first alone has more.
pub data Limits { max_listed: Size, max_machines: Int }

// The second pass. It starts with an empty update for each package that's wanted, in order, and
// gives up the last of them whenever it has come to name too many machines.
pub type Page {
  pub readonly limits: Limits,
  pub readonly wanted: Set<PackageName>,
  pub readonly updates: Map<PackageName, Update>,
  pub readonly without_fix: Shortlist = Shortlist {},
  pub readonly added: ProofOnly<List<Overdue>> = proof_only([]),
  machines: Int = 0,
}
  claim @without_fix.is_of(unfixable(@added), @limits.max_listed)
  claim every package: PackageName {
    if @updates.get(package) is some(update) {
      update.is_of(fixable(@added, package), @limits.max_listed)
    }
  }

  // It has the first of the wanted updates, and at least one, so that `next` always moves on.
  claim @updates.keys() == @wanted.keys()[..min(@updates.size, @wanted.size)]
  claim min(1, @wanted.size) <= @updates.size

pub fn Page.new(packages: [PackageName], limits: Limits) -> Page {
  wanted = Set.of(packages)
  Page { limits, updates: Map.of(wanted.keys(), package => (package, Update {})), wanted }
}

pub Page is Collector {
  spec fn collected(self) -> [Overdue] { @added }

  fn add(edit self, late: Overdue) {
    spec before = @added
    @added = proof_only(@added + [late])
    fix = late.fixed_in
      else return @without_fix.add(late, @limits.max_listed, proof_only(unfixable(before)))

    edit update = @updates.get(late.key.1) else return
    known = update.update_to.size
    update.add(late, fix, @limits.max_listed, proof_only(fixable(before, late.key.1)))
    @machines += update.update_to.size - known
    while @machines > @limits.max_machines and @updates.size > 1 {
      last = @updates.size - 1
      @machines -= @updates.value_at(last).update_to.size
      @updates.swap_remove(@updates.key_at(last))
    }
  }
}
