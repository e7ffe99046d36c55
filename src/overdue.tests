import json
import server/scenarios { Reply, TestClient, kill, move_clock, start }
import ./risk { Severity }
import ./scenes {
  FlawedCopy, admin, days_ago, describe, flawed, now, report_of_copies, signed_in, submit,
  with_server,
}

// Runs a scene with a scanner and Ann, who has five overdue findings and one that isn't yet.
fn with_overdue_findings(scene: fn(TestClient, TestClient)) {
  with_server(() => {
    scanner = signed_in("nightly", "scanner")
    for machine in ["web", "db"] { _ = describe(machine, "ann", "internet") }
    _ = describe("mail", "bo", "internet")
    _ = submit(scanner, days_ago(40), [
      "web ssl CVE-1 critical 3.0.9",
      "web ssl CVE-2 high 3.0.10",
      "web ssl CVE-3 low 4.0",
      "web ssl CVE-4 critical",
      "db ssl CVE-1 critical 1.1.1w",
      "db curl CVE-5 high 8.1",
      "mail zip CVE-6 critical 2.0",
      "stray zip CVE-6 critical 2.0",
    ])

    scene(scanner, signed_in("ann", "owner"))
  })
}

test "an owner's overdue findings are grouped by update, with a version for each machine"
    with scenarios {
  with_overdue_findings((_, ann) => {
    reply = ann.get("/overdue")
    expect reply.json_at("overdue") == `{"critical":3,"high":2,"medium":0,"low":0,"total":5}`
    expect reply.int_at("updates.size") == 2 and reply.text_at("updates.1.package") == "curl"
    expect reply.json_at("updates.0.clears")
      == `{"critical":2,"high":1,"medium":0,"low":0,"total":3}`
    expect reply.json_at("updates.0.versions")
      == `[{"update_to":"1.1.1w","machines":["db"]},{"update_to":"3.0.10","machines":["web"]}]`
    expect reply.text_at("updates.0.findings.2.vulnerability") == "CVE-2"
    expect reply.int_at("without_fix.counts.total") == 1
    expect reply.text_at("without_fix.findings.0.vulnerability") == "CVE-4"
  })
}

test "an update goes to the later of two fixes, as their own package system orders them"
    with scenarios {
  (earlier, later) = each(
    ("17+35-1", "17.0.1+12-1"),
    ("3.11.0~b3-1", "3.11.0~rc1-1"),
    ("13.4.20-canary.13", "13.4.20"),
    ("11.0.0-M21", "11.0.0"),
    ("3.10.0b1", "3.10.0"),
  )

  with_server(() => {
    flaws = ["web app CVE-1 high {earlier}", "web app CVE-2 critical {later}"]
    _ = submit(signed_in("nightly", "scanner"), days_ago(40), flaws)
    expect admin().get("/overdue").text_at("updates.0.versions.0.update_to") == later
  })
}

// The overdue list once these copies of a package have been reported.
fn list_after(copies: [FlawedCopy]) -> Reply {
  body = report_of_copies(days_ago(40), copies)
  expect signed_in("nightly", "scanner").post("/reports", body).status() == 201
  admin().get("/overdue")
}

test "an update fixes both installed copies, though the milder needs the later fix" with scenarios {
  with_server(() => {
    reply = list_after([flawed("1.0", "1.5", "critical"), flawed("2.0", "2.5")])

    expect reply.int_at("updates.0.clears.critical") == 1
    expect reply.text_at("updates.0.versions.0.update_to") == "2.5"
  })
}

test "an old copy's fix isn't offered while a newer copy has none" with scenarios {
  with_server(() => {
    reply = list_after([flawed("1.0", "1.5"), flawed("2.0")])
    expect reply.int_at("updates.size") == 0 and reply.int_at("without_fix.counts.high") == 1
  })
}

test "one scan's fix is offered only if it clears all of another's copies at that instant"
    with scenarios {
  with_server(() => {
    (scanner, at, fix) = (signed_in("nightly", "scanner"), days_ago(40), each("1.1.2", "3.0.13"))
    var bodies = [
      report_of_copies(at, [flawed("1.1.1", ""), flawed("3.0.2", "")]),
      report_of_copies(at, [flawed("1.1.1", fix)]),
    ]
    if each(false, true) { bodies.reverse() }
    expect scanner.post("/reports", bodies[0]).status() == 201
    if each(false, true) {
      kill()
      start([])
    }

    expect scanner.post("/reports", bodies[1]).status() == 201
    reply = admin().get("/overdue")
    if fix == "3.0.13" {
      expect reply.text_at("updates.0.versions.0.update_to") == fix
    } else {
      expect reply.int_at("updates.size") == 0
      expect reply.json_at("without_fix.findings.0.fixed_in") == "null"
    }
  })
}

test "the security team sees every machine, or one owner's" with scenarios {
  with_overdue_findings((scanner, ann) => {
    expect admin().get("/overdue").int_at("overdue.total") == 7
    expect admin().get("/overdue?owner=bo").int_at("overdue.total") == 1
    expect ann.get("/overdue?owner=bo").int_at("overdue.total") == 0
    expect scanner.get("/overdue").status() == 403
  })
}

test "updates come in pages" with scenarios {
  with_overdue_findings((_, ann) => {
    expect ann.get("/overdue?limit=1").int_at("next") == 1
    last = ann.get("/overdue?limit=1&from=1")
    expect last.text_at("updates.0.package") == "curl" and last.json_at("next") == "null"
    expect ann.get("/overdue?from=9").int_at("updates.size") == 0
  })
}

test "every page has the whole count and the findings with no fix" with scenarios {
  scenes.with_anns_machines((scanner, ann, today) => {
    _ = submit(scanner, today - 24h * 40, [
      "web-1 curl CVE-1 critical 2",
      "web-1 openssl CVE-1 high 2",
      "web-1 zip CVE-1 medium",
    ])

    for from, (package, next) in [("curl", "1"), ("openssl", "null"), ("", "null")] {
      page = ann.get("/overdue?limit=1&from={from}")
      expect page.int_at("updates.size") == if package == "" { 0 } else { 1 }
      expect package == "" or page.text_at("updates.0.package") == package
      expect page.json_at("next") == next and page.int_at("overdue.total") == 3
      expect page.text_at("without_fix.findings.0.package") == "zip"
    }

    queries = ["limit=200", "limit=0", "limit=201", "from=-1"]
    expect queries.map(query => ann.get("/overdue?{query}").status()) == [200, 400, 400, 400]
  })
}

test "a finding leaves the list when it closes, and while it's excepted" with scenarios {
  with_overdue_findings((scanner, ann) => {
    _ = submit(scanner, now(), ["web ssl", "db ssl"])
    expect ann.get("/overdue").int_at("overdue.total") == 1
    _ = scenes.except_until(
      signed_in("val", "approver"),
      scenes.first_finding("package=curl"),
      now() + 1h,
    )
    expect ann.get("/overdue").int_at("updates.size") == 0
    move_clock(1h)
    expect ann.get("/overdue").text_at("updates.0.package") == "curl"
  })
}

// One flaw in one package on one machine, and how it stands.
type Three = Int where 0 <= it < 3
type Age = Int where 0 <= it < 4
type Fate = left | excepted | closed
data Drawn { machine: Three, package: Three, severity: Severity, age: Age, fix: Three?, fate: Fate }
type Fleet = List<Drawn> where it.size <= 12

const ages = [3, 10, 40, 100]
const fixes = ["1.9", "1.10", "2.0"]  // In rising order, which isn't that of their text.

// Ann has m0 and m1, and Bo has m2. README.md has the days for their exposures.
const machines = [("ann", "internet"), ("ann", "isolated"), ("bo", "internet")]
const days_allowed = [[90, 30, 14, 7], [365, 90, 60, 30], [90, 30, 14, 7]]

// A finding that should be in the list. The lowest `days_left` has the earliest deadline.
data Late {
  machine: Text,
  package: Text,
  flaw: Text,
  severity: Severity,
  days_left: Int,
  fix: Int?,
}

fn counts_json(findings: [Late]) -> Text {
  var counts = json.object()
  for severity in reverse Severity.all {
    counts = counts.put(severity.name, findings.count(late => late.severity == severity))
  }

  counts.put("total", findings.size).finish()
}

fn expect_listed(reply: Reply, path: Str, findings: [Late]) {
  listed = List.filled_by(reply.int_at("{path}.size"), at => {
    ["machine", "package", "vulnerability", "status"]
      .map(name => reply.text_at("{path}.{at}.{name}"))
      .join(" ")
  })

  expect listed
    == findings
      .sorted_by(
        late => (-Int(late.severity), late.days_left, late.machine, late.package, late.flaw)
      )
      .first_items(50)
      .map(late => "{late.machine} {late.package} {late.flaw} overdue")
}

// Works out the whole reply from the findings that should be in it.
fn expect_overdue(reply: Reply, start: Moment, findings: [Late]) {
  expect reply.json_at("overdue") == counts_json(findings)
  unfixable = findings.filter(late => late.fix is none)
  expect reply.json_at("without_fix.counts") == counts_json(unfixable)
  expect_listed(reply, "without_fix.findings", unfixable)

  groups = findings.filter(late => late.fix is not none).group_by(late => late.package).values()
  ranked = groups.sorted_by(group => {
    worst_first =
      Severity.all.reversed().map(severity => -group.count(late => late.severity == severity))
    (worst_first, group.map(late => late.days_left).min() else 0, group[0].package)
  })

  expect reply.int_at("updates.size") == ranked.size
  for at, group in ranked {
    expect reply.text_at("updates.{at}.package") == group[0].package
    expect reply.json_at("updates.{at}.clears") == counts_json(group)
    expect group.map(late => late.days_left).min() is some(days)
      and reply.text_at("updates.{at}.earliest_deadline") == "{start + 24h * days}"
    expect_listed(reply, "updates.{at}.findings", group)

    var targets = List<Text>()
    for version in 0..reply.int_at("updates.{at}.versions.size") {
      path = "updates.{at}.versions.{version}"
      for machine in 0..reply.int_at("{path}.machines.size") {
        targets.push(
          "{reply.text_at("{path}.machines.{machine}")} {reply.text_at("{path}.update_to")}"
        )
      }
    }

    wanted = group.group_by(late => late.machine).map((machine, there) => {
      "{machine} {fixes[there.filter_map(late => late.fix).max() else 0]}"
    })

    expect targets.sorted() == wanted.sorted()
  }
}

// Gives the server these findings, and compares each reader's list with what it should be.
fn expect_lists_of(fleet: [Drawn]) {
  with_server(() => {
    (scanner, val, start) = (signed_in("nightly", "scanner"), signed_in("val", "approver"), now())
    for number, (owner, exposure) in machines { _ = describe("m{number}", owner, exposure) }

    // Each scan sees every flaw that has appeared by then, and the last misses the closed ones.
    for age in ages.reversed() + [0] {
      var lines: List<Text> = ["m0 *", "m1 *", "m2 *"]
      for number, drawn in fleet {
        if ages[drawn.age] < age or (age == 0 and drawn.fate is :closed) { continue }
        fix = drawn.fix.map(at => fixes[at]) else ""
        lines.push("m{drawn.machine} p{drawn.package} CVE-{number} {drawn.severity.name} {fix}")
      }

      _ = submit(scanner, start - 24h * age, lines)
    }

    var all = List<Late>()
    for number, drawn in fleet {
      days_left = days_allowed[drawn.machine][Int(drawn.severity)] - ages[drawn.age]
      if drawn.fate is :excepted {
        path = scenes.first_finding("vulnerability=CVE-{number}")
        expect scenes.except_until(val, path, start + 24h).status() == 200
      } else if drawn.fate is :left and days_left < 0 {
        all.push(Late {
          machine: "m{drawn.machine}",
          package: "p{drawn.package}",
          flaw: "CVE-{number}",
          severity: drawn.severity,
          days_left,
          fix: drawn.fix,
        })
      }
    }

    anns = all.filter(late => late.machine != "m2")
    expect_overdue(val.get("/overdue"), start, all)
    expect_overdue(val.get("/overdue?owner=ann"), start, anns)
    expect_overdue(signed_in("ann", "owner").get("/overdue"), start, anns)
    expect admin().get("/findings?status=overdue&limit=1000").int_at("items.size") == all.size
  })
}

test "any fleet's overdue list is the one that a plain model gives" (fleet: Fleet) with scenarios {
  expect_lists_of(fleet)
}

test "a group of over 50 findings counts them all, and lists the most urgent" with scenarios {
  size = each(49, 50, 51, 160)

  // The mildest come first, and only the mildest of all needs the highest version.
  fleet = List.filled_by(size, n => Drawn {
    machine: Three(n % 2 * 2),
    package: 0,
    severity: Severity.all[n * 4 / size],
    age: if n % 3 == 0 or n * 4 < size { 3 } else { 2 },
    fix: Three(if n == 0 { 2 } else { n / 2 % 2 }),
    fate: :left,
  })

  expect_lists_of(fleet + fleet.map(drawn => Drawn { ..drawn, fix: none }))
}
