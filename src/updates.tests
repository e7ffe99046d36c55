import ./days { on_day }
import ./names { Vulnerability }

fn late(
  machine: Str,
  package: Str,
  severity: Severity,
  due_on_day: Int,
  fixed_in: Version?,
) -> Overdue {
  key: FindingKey = (MachineName(machine), package, Vulnerability("CVE-{due_on_day}"))
  Overdue { key, severity, deadline: on_day(due_on_day), fixed_in }
}

fn ranking_of(findings: [Overdue]) -> Ranking {
  var ranking = Ranking()
  for found in findings { ranking.add(found) }
  ranking
}

fn page_of(findings: [Overdue], limits: Limits, limit: Size = 50) -> Page {
  wanted = ranking_of(findings).ranked().first_items(limit).map(entry => entry.key)
  var page = Page(wanted, limits)
  for found in findings { page.add(found) }
  page
}

test "updates go by their worst findings, then by deadline, then by name" {
  findings = [
    late("a", "many-low", :low, 1, "2"),
    late("b", "many-low", :low, 2, "2"),
    late("c", "many-low", :low, 3, "2"),
    late("a", "newer-b", :critical, 5, "2"),
    late("a", "newer-a", :critical, 5, "2"),
    late("a", "older", :critical, 4, "2"),
    late("a", "also-high", :critical, 9, "2"),
    late("a", "also-high", :high, 8, "2"),
    late("a", "two", :critical, 9, "2"),
    late("b", "two", :critical, 9, "2"),
    late("a", "many-low", :critical, 6, none),
  ]

  ranked = ranking_of(findings).ranked().map(entry => entry.key)
  expect ranked == ["two", "also-high", "older", "newer-a", "newer-b", "many-low"]
}

type Small = Int where 0 <= it < 3
data Drawn { machine: Small, package: Small, severity: Severity, fix: Small? }

fn findings_of(drawn: [Drawn]) -> List<Overdue> {
  var findings = List<Overdue>()
  for number, item in drawn {
    fix = item.fix.map(minor => Version("1.{minor + 8}"))
    findings.push(late("m{item.machine}", "p{item.package}", item.severity, number, fix))
  }

  findings
}

test "each finding counts once, under the lowest update that clears it" (
  drawn: List<Drawn>,
  max_listed: Small,
) {
  findings = findings_of(drawn)
  ranking = ranking_of(findings.reversed())
  page = page_of(findings.reversed(), Limits { max_listed, max_machines: 9 })
  expect ranking.all.total == findings.size
  expect ranking.ranked().sum(entry => entry.value.clears.total) + ranking.without_fix.total
    == findings.size
  unfixed = findings.filter(found => found.fixed_in is none)
  expect_group(ranking.without_fix, page.without_fix, unfixed, max_listed)
  for package, summary in ranking.summaries {
    update = page.updates.get(package) else panic("the page has room for them all")
    fixable = findings.filter(found => found.key.1 == package and found.fixed_in is not none)
    expect_group(summary.clears, update.clears, fixable, max_listed)
    expect summary.earliest_deadline == fixable[0].deadline
    expect Set.of(update.update_to.keys()) == Set.of(fixable.map(found => found.key.0))
    for machine, target in update.update_to {
      minors = fixable
        .filter(found => found.key.0 == machine)
        .filter_map(found => found.fixed_in?.trim_prefix("1.").to_int())
      expect target == "1.{minors.max() else 0}"
    }
  }
}

// `members` is in order of deadline.
fn expect_group(counts: Counts, group: Shortlist, members: [Overdue], max_listed: Size) {
  Counts { critical, high, medium, low, total } = counts
  expect [low, medium, high, critical]
    == Severity.all.map(severity => members.count(found => found.severity == severity))
  expect total == members.size
  expect group.most_urgent
    == members.sorted_by(found => -found.severity.rank).first_items(max_listed)
}

test "a page ends before it names too many machines, but always has an update" {
  findings = [
    late("a", "curl", :high, 1, "2"),
    late("a", "ssl", :critical, 1, "2"),
    late("a", "ssl", :critical, 2, none),
    late("a", "ssl", :critical, 3, "2"),
    late("a", "zip", :low, 1, "2"),
    late("b", "curl", :high, 1, "2"),
    late("b", "ssl", :critical, 1, "2"),
    late("c", "ssl", :critical, 1, "2"),
  ]

  pages =
    [0, 4, 5, 6].map(max_machines => page_of(findings, Limits { max_listed: 10, max_machines }))
  expect pages[3].updates.values().map(update => update.update_to.size) == [3, 2, 1]
  expect pages.map(page => page.updates.size) == [1, 1, 2, 3]
  expect page_of(findings, pages[3].limits, limit: 2).updates.size == 2
  expect page_of([], pages[3].limits).updates.size == 0
}

test "a page has as many of the first updates as fit, in whatever order findings come" (
  drawn: List<Drawn>,
) {
  findings = findings_of(drawn)
  max_machines = each(0..=9)
  var expected = List<PackageName>(), named = 0
  for entry in ranking_of(findings).ranked() {
    fixable = findings.filter(found => found.key.1 == entry.key and found.fixed_in is not none)
    named += Set.of(fixable.map(found => found.key.0)).size
    if expected.is_empty() or named <= max_machines { expected.push(entry.key) }
  }

  expect page_of(findings, Limits { max_listed: 1, max_machines }).updates.keys() == expected
}
