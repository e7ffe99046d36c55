import ./names { Vulnerability }

fn late(
  machine: Str,
  package: Str,
  severity: Severity,
  due_on_day: Int,
  fixed_in: Version?,
) -> Overdue {
  key: FindingKey = (MachineName(machine), package, Vulnerability("CVE-{due_on_day}"))
  Overdue { key, severity, deadline: Moment.epoch() + 24h * due_on_day, fixed_in }
}

fn plan_of(findings: [Overdue], max_listed: Size) -> Plan {
  var plan = Plan(max_listed, findings.map(found => found.key.1))
  for found in findings { plan.add(found) }
  plan
}

test "updates go by their worst findings, then by deadline, then by name" {
  findings = [
    late("a", "many-low", :low, 1, "2"),
    late("b", "many-low", :low, 2, "2"),
    late("c", "many-low", :low, 3, "2"),
    late("a", "newer-b", :critical, 5, "2"),
    late("a", "newer-a", :critical, 5, "2"),
    late("a", "older", :critical, 4, "2"),
    late("a", "also-high", :critical, 9, "2"),
    late("a", "also-high", :high, 8, "2"),
    late("a", "two", :critical, 9, "2"),
    late("b", "two", :critical, 9, "2"),
    late("a", "many-low", :critical, 6, none),
  ]

  ranked = plan_of(findings, 10).ranked().map(entry => entry.key)
  expect ranked == ["two", "also-high", "older", "newer-a", "newer-b", "many-low"]
}

type Small = Int where 0 <= it < 3
data Drawn { machine: Small, package: Small, severity: Severity, fix: Small? }

test "each finding counts once, under the lowest update that clears it" (
  drawn: List<Drawn>,
  max_listed: Small,
) {
  var findings = List<Overdue>()
  for number, item in drawn {
    fix = item.fix.map(minor => Version("1.{minor + 8}"))
    findings.push(late("m{item.machine}", "p{item.package}", item.severity, number, fix))
  }

  plan = plan_of(findings.reversed(), max_listed)
  ranked = plan.ranked().map(entry => plan.updates.get(entry.key) else panic("all are detailed"))
  expect plan.all.total == findings.size
  expect ranked.sum(update => update.clears.counts.total) + plan.without_fix.counts.total
    == findings.size
  expect_group(plan.without_fix, findings.filter(found => found.fixed_in is none), max_listed)
  for update in ranked {
    fixable = findings.filter(found => found.key.1 == update.package and found.fixed_in is not none)
    expect_group(update.clears, fixable, max_listed)
    expect update.earliest_deadline == fixable[0].deadline
    expect Set.of(update.update_to.keys()) == Set.of(fixable.map(found => found.key.0))
    for machine, target in update.update_to {
      minors = fixable
        .filter(found => found.key.0 == machine)
        .filter_map(found => found.fixed_in?.trim_prefix("1.").to_int())
      expect target == "1.{minors.max() else 0}"
    }
  }
}

// `members` is in order of deadline.
fn expect_group(group: Group, members: [Overdue], max_listed: Size) {
  Counts { critical, high, medium, low, total } = group.counts
  expect [low, medium, high, critical]
    == Severity.all.map(severity => members.count(found => found.severity == severity))
  expect total == members.size
  expect group.most_urgent
    == members.sorted_by(found => -found.severity.rank).first_items(max_listed)
}

test "a page ends before it names too many machines, but always has an update" {
  findings = [
    late("a", "curl", :high, 1, "2"),
    late("a", "ssl", :critical, 1, "2"),
    late("a", "ssl", :critical, 2, none),
    late("a", "ssl", :critical, 3, "2"),
    late("a", "zip", :low, 1, "2"),
    late("b", "curl", :high, 1, "2"),
    late("b", "ssl", :critical, 1, "2"),
    late("c", "ssl", :critical, 1, "2"),
  ]

  ranked = plan_of(findings, 10).ranked()
  expect ranked.map(entry => entry.value.machines) == [3, 2, 1]
  expect [0, 4, 5, 6].map(max_machines => page_size(ranked, 50, max_machines)) == [1, 1, 2, 3]
  expect page_size(ranked, 2, 6) == 2 and page_size([], 50, 6) == 0
}
