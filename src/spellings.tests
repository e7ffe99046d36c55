import server/scenarios { TestClient }
import ./scenes { admin, column, report, signed_in, submit, with_anns_machines }

test "a severity may be in any ASCII case, and negligible means low" {
  severity = each(Severity.all)
  expect Rating.read(each(severity.name, severity.name.upper_ascii())) == :rated(severity)
  expect Rating.read(each("negligible", "NeGLIGIBLE")) == :rated(:low)
  expect Rating.read(each("hıgh", "HİGH", "high ")) is none
}

test "a report is read as its scanner spells it, and is the same report in plain spellings"
    with scenarios {
  with_anns_machines((scanner, ann, today) => {
    spelled = report(today - 24h * 40, [
      "web-1 openssl CVE-1 CRITICAL 3.0.13",
      "web-1 openssl CVE-2 High EMPTY",
      "web-1 openssl CVE-3 Negligible",
    ])

    first = scanner.post("/reports", spelled.replace("EMPTY", ""))
    expect first.status() == 201 and first.int_at("counts.skipped") == 0
    expect first.int_at("counts.problems") == 3 and first.int_at("counts.opened") == 3

    (found, overdue) = (ann.get("/findings"), ann.get("/overdue"))
    expect column(found, "severity") == ["critical", "high", "low"]
    expect column(found, "status") == ["overdue", "overdue", "open"]
    expect found.text_at("items.2.deadline") == "{today + 24h * 50}"
    expect overdue.text_at("updates.0.versions.0.update_to") == "3.0.13"
    expect overdue.text_at("updates.0.findings.0.vulnerability") == "CVE-1"
    expect overdue.text_at("without_fix.findings.0.vulnerability") == "CVE-2"

    again = scanner.post("/reports", report(today - 24h * 40, [
      "web-1 openssl CVE-1 critical 3.0.13",
      "web-1 openssl CVE-2 high",
      "web-1 openssl CVE-3 low",
    ]))

    expect again.status() == 200 and again.body == first.body
  })
}

// Sends a report with one good problem, and another with these fields.
fn status_with(scanner: TestClient, at: Moment, fields: Str) -> Int {
  good = report(at, ["web-1 openssl CVE-1 high", "web-2 openssl CVE-2 low"])
  body = good.replace(`"id":"CVE-2","severity":"low","fixed_in":null`, fields)
  scanner.post("/reports", body).status()
}

test "any other spelling gets the whole report refused" with scenarios {
  with_anns_machines((scanner, ann, today) => {
    for fields in [
      `"id":"CVE-2","severity":"severe"`,
      `"id":"CVE-2","severity":""`,
      `"id":"CVE-2","severity":" high"`,
      `"id":"CVE-2","severity":null`,
      `"id":"CVE-2","severity":2`,
      `"id":"CVE-2"`,
      `"id":"CVE-2","severity":"low","fixed_in":" "`,
      `"id":"CVE-2","severity":"unknown","fixed_in":" "`,
      `"id":"CVE-2","severity":"unknown","score":0`,
      `"id":"","severity":"unknown"`,
    ] {
      expect status_with(scanner, today, fields) == 400
    }

    expect admin().get("/reports").int_at("items.size") == 0
    expect ann.get("/findings").int_at("items.size") == 0
    expect status_with(scanner, today, `"id":"CVE-2","severity":"low","fixed_in":null`) == 201
  })
}

test "filters, grants and the policy take only the four severities, in lower case" with scenarios {
  with_anns_machines((scanner, ann, today) => {
    _ = submit(scanner, today, ["web-1 openssl CVE-1 low"])
    (val, policy) = (signed_in("val", "approver"), admin().get("/policy").body)
    for (word, status) in [
      ("HIGH", 400),
      ("LOW", 400),
      ("negligible", 400),
      ("unknown", 400),
      ("low", 200),
    ] {
      grant = "\{\"reason\":\"r\",\"expires_at\":\"{today + 24h}\",\"severity\":\"{word}\"}"
      expect ann.get("/findings?severity={word}").status() == status
      expect val.put("{scenes.first_finding("")}/exception", grant).status() == status
      expect admin().put("/policy", policy.replace("low", word)).status() == status
    }
  })
}
