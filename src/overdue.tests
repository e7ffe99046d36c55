import server/scenarios { TestClient, move_clock }
import ./scenes { admin, days_ago, describe, now, signed_in, submit, with_server }

// Runs a scene with a scanner and Ann, who has five overdue findings and one that isn't yet.
fn with_fleet(scene: fn(TestClient, TestClient)) {
  with_server(() => {
    scanner = signed_in("nightly", "scanner")
    for machine in ["web", "db"] { _ = describe(machine, "ann", "internet") }
    _ = describe("mail", "bo", "internet")
    _ = submit(scanner, days_ago(40), [
      "web ssl CVE-1 critical 3.0.9",
      "web ssl CVE-2 high 3.0.10",
      "web ssl CVE-3 low 4.0",
      "web ssl CVE-4 critical",
      "db ssl CVE-1 critical 1.1.1w",
      "db curl CVE-5 high 8.1",
      "mail zip CVE-6 critical 2.0",
      "stray zip CVE-6 critical 2.0",
    ])

    scene(scanner, signed_in("ann", "owner"))
  })
}

test "an owner's overdue findings are grouped by update, with a version for each machine"
    with scenarios {
  with_fleet((_, ann) => {
    reply = ann.get("/overdue")
    expect reply.json_at("overdue") == `{"critical":3,"high":2,"medium":0,"low":0,"total":5}`
    expect reply.int_at("updates.size") == 2 and reply.text_at("updates.1.package") == "curl"
    expect reply.json_at("updates.0.clears")
      == `{"critical":2,"high":1,"medium":0,"low":0,"total":3}`
    expect reply.json_at("updates.0.versions")
      == `[{"update_to":"1.1.1w","machines":["db"]},{"update_to":"3.0.10","machines":["web"]}]`
    expect reply.text_at("updates.0.findings.2.vulnerability") == "CVE-2"
    expect reply.int_at("without_fix.counts.total") == 1
    expect reply.text_at("without_fix.findings.0.vulnerability") == "CVE-4"
  })
}

test "the security team sees every machine, or one owner's" with scenarios {
  with_fleet((scanner, ann) => {
    expect admin().get("/overdue").int_at("overdue.total") == 7
    expect admin().get("/overdue?owner=bo").int_at("overdue.total") == 1
    expect ann.get("/overdue?owner=bo").int_at("overdue.total") == 0
    expect scanner.get("/overdue").status() == 403
  })
}

test "updates come in pages" with scenarios {
  with_fleet((_, ann) => {
    expect ann.get("/overdue?limit=1").int_at("next") == 1
    last = ann.get("/overdue?limit=1&from=1")
    expect last.text_at("updates.0.package") == "curl" and last.json_at("next") == "null"
    expect ann.get("/overdue?from=9").int_at("updates.size") == 0
  })
}

test "a finding leaves the list when it closes, and while it's excepted" with scenarios {
  with_fleet((scanner, ann) => {
    _ = submit(scanner, now(), ["web ssl", "db ssl"])
    expect ann.get("/overdue").int_at("overdue.total") == 1
    _ = scenes.except_until(
      signed_in("val", "approver"),
      scenes.first_finding("package=curl"),
      now() + 1h,
    )
    expect ann.get("/overdue").int_at("updates.size") == 0
    move_clock(1h)
    expect ann.get("/overdue").text_at("updates.0.package") == "curl"
  })
}
