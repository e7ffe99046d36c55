import tasks
import server/scenarios { Reply, TestClient, move_clock }
import ./scenes { admin, days_ago, describe, except_until, now, signed_in, submit, with_server }

const day = 24h

// Runs a scene with a scanner, an approver and the path of one overdue finding.
fn with_overdue(scene: fn(TestClient, TestClient, Str)) {
  with_server(() => {
    scanner = signed_in("nightly", "scanner")
    _ = describe("web", "ann", "internal")
    _ = submit(scanner, days_ago(40), ["web ssl CVE-1 high"])
    scene(scanner, signed_in("val", "approver"), scenes.first_finding(""))
  })
}

fn status(path: Str) -> Text { admin().get(path).text_at("status") }

test "an exception holds until it expires, and leaves the deadline alone" with scenarios {
  with_overdue((_, val, path) => {
    deadline = val.get(path).text_at("deadline")
    granted = except_until(val, path, now() + day * 5)
    expect granted.text_at("status") == "excepted"
    expect granted.text_at("exception.approver") == "approver:val"
    expect granted.text_at("exception.reason") == "The vendor's fix breaks billing."
    expect granted.json_at("exception.request") == "null"
    move_clock(day * 4)
    expect status(path) == "excepted"
    move_clock(day)
    expired = val.get(path)
    expect expired.text_at("status") == "overdue" and expired.text_at("deadline") == deadline
    expect expired.json_at("exception.in_effect") == "false"
  })
}

test "an exception doesn't cover a worse severity or exposure" with scenarios {
  with_overdue((scanner, val, path) => {
    _ = except_until(val, path, now() + day)
    _ = submit(scanner, days_ago(3), ["web ssl CVE-1 critical"])
    expect status(path) == "overdue"
    _ = submit(scanner, days_ago(2), ["web ssl CVE-1 high"])
    expect status(path) == "excepted"
    _ = describe("web", "ann", "internet")
    expect status(path) == "overdue"
    expect except_until(val, path, now() + day).text_at("status") == "excepted"
  })
}

test "an exception outlasts a closing and a return, but isn't granted while closed" with scenarios {
  with_overdue((scanner, val, path) => {
    _ = except_until(val, path, now() + day)
    _ = submit(scanner, days_ago(3), ["web ssl"])
    expect status(path) == "closed" and except_until(val, path, now() + day).status() == 409
    _ = submit(scanner, days_ago(2), ["web ssl CVE-1 high"])
    expect status(path) == "excepted"
  })
}

test "only an approver grants or revokes an exception, and it has to be temporary" with scenarios {
  with_overdue((scanner, val, path) => {
    for at in [now() - 1s, now() + day * 91] {
      expect except_until(val, path, at).text_at("error") == "bad_expiry"
    }

    blank = json.object().put("reason", " ").put("expires_at", now() + day).finish()
    expect val.put("{path}/exception", blank).status() == 400
    expect except_until(val, "/findings/none", now() + day).status() == 404

    expect except_until(val, path, now() + day * 90).status() == 200
    for client in [admin(), scanner, signed_in("ann", "owner")] {
      expect except_until(client, path, now() + day).status() == 403
      expect client.delete("{path}/exception").status() == 403
    }

    expect val.delete("{path}/exception").status() == 204 and status(path) == "overdue"
    expect val.delete("{path}/exception").status() == 404
  })
}

// `named` is the JSON of the fields that name a risk.
fn except_naming(client: TestClient, path: Str, named: Str, lasts: Duration = day) -> Reply {
  client.put("{path}/exception", "\{\"reason\":\"r\",\"expires_at\":\"{now() + lasts}\",{named}}")
}

fn is_risk_changed(reply: Reply) -> Bool {
  reply.status() == 409 and reply.text_at("error") == "risk_changed"
}

test "a grant for a medium finding is refused once a scan has made it critical" with scenarios {
  with_server(() => {
    (scanner, val) = (signed_in("nightly", "scanner"), signed_in("val", "approver"))
    _ = describe("web", "ann", "internet")
    _ = submit(scanner, days_ago(40), ["web log4j-core CVE-1 medium"])
    _ = submit(scanner, now(), ["web log4j-core CVE-1 critical"])
    path = scenes.first_finding("")
    expect is_risk_changed(except_naming(val, path, `"severity":"medium"`))
    expect status(path) == "overdue"
    expect not val.get("{path}/history").contains("exception_granted")
    expect except_naming(val, path, `"severity":"critical"`).status() == 200
    expect status(path) == "excepted"
  })
}

test "a grant covers the finding's risk, and not the worse one that it names" with scenarios {
  with_server(() => {
    (scanner, val) = (signed_in("nightly", "scanner"), signed_in("val", "approver"))
    _ = describe("web", "ann", "internal")
    _ = submit(scanner, days_ago(70), ["web log4j-core CVE-1 medium"])
    path = scenes.first_finding("")
    expect is_risk_changed(except_naming(val, path, `"exposure":"isolated"`))
    expect except_naming(val, path, `"severity":"severe"`).status() == 400
    expect except_naming(val, path, `"severity":"high","exposure":"internet"`).status() == 200
    expect status(path) == "excepted"
    _ = submit(scanner, now(), ["web log4j-core CVE-1 high"])
    expect status(path) == "overdue"
  })
}

test "a grant that's too mild in either way leaves the earlier exception" with scenarios {
  with_overdue((_, val, path) => {
    earlier = except_naming(val, path, `"severity":"high","exposure":"internal"`, day * 5)
    expect earlier.text_at("status") == "excepted"
    history = val.get("{path}/history").body
    expect is_risk_changed(except_naming(val, path, `"severity":"medium","exposure":"internet"`))
    expect is_risk_changed(except_naming(val, path, `"severity":"critical","exposure":"isolated"`))
    expect val.get(path).body == earlier.body and val.get("{path}/history").body == history
  })
}

test "every other refusal of a grant comes before risk_changed" with scenarios {
  with_overdue((scanner, val, path) => {
    mild = `"severity":"low"`
    for value in [`"public"`, `"high"`, `""`, "1", "null"] {
      expect except_naming(val, path, "{mild},\"exposure\":{value}").status() == 400
    }

    expect except_naming(val, path, `"severity":null`).status() == 400
    expect except_naming(admin(), path, mild).status() == 403
    expect except_naming(val, "/findings/none", mild).status() == 404
    expect except_naming(val, path, mild, day * 91).text_at("error") == "bad_expiry"
    _ = submit(scanner, now(), ["web ssl"])
    expect except_naming(val, path, mild).text_at("error") == "closed"
  })
}

test "a grant that races with a worse scan or exposure doesn't excuse it" with scenarios {
  with_overdue((scanner, val, path) => {
    is_rerated = each(false, true)
    replies = simulate(only: [], () => tasks.map_index(2, i => {
      if i == 0 {
        except_naming(val, path, `"severity":"high","exposure":"internal"`)
      } else if is_rerated {
        submit(scanner, days_ago(1), ["web ssl CVE-1 critical"])
      } else {
        describe("web", "ann", "internet")
      }
    }))

    expect replies[0].status() == 200 or is_risk_changed(replies[0])
    expect status(path) == "overdue"
  })
}
