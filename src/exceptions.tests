import server/scenarios { TestClient, move_clock }
import ./scenes { admin, days_ago, describe, except_until, now, signed_in, submit, with_server }

const day = 24h

// Runs a scene with a scanner, an approver and the path of one overdue finding.
fn with_overdue(scene: fn(TestClient, TestClient, Str)) {
  with_server(() => {
    scanner = signed_in("nightly", "scanner")
    _ = describe("web", "ann", "internal")
    _ = submit(scanner, days_ago(40), ["web ssl CVE-1 high"])
    scene(scanner, signed_in("val", "approver"), scenes.first_finding(""))
  })
}

fn status(path: Str) -> Text { admin().get(path).text_at("status") }

test "an exception holds until it expires, and leaves the deadline alone" with scenarios {
  with_overdue((_, val, path) => {
    deadline = val.get(path).text_at("deadline")
    granted = except_until(val, path, now() + day * 5)
    expect granted.text_at("status") == "excepted"
    expect granted.text_at("exception.approver") == "approver:val"
    move_clock(day * 4)
    expect status(path) == "excepted"
    move_clock(day)
    expired = val.get(path)
    expect expired.text_at("status") == "overdue" and expired.text_at("deadline") == deadline
    expect expired.json_at("exception.in_effect") == "false"
  })
}

test "an exception doesn't cover a worse severity or exposure" with scenarios {
  with_overdue((scanner, val, path) => {
    _ = except_until(val, path, now() + day)
    _ = submit(scanner, days_ago(3), ["web ssl CVE-1 critical"])
    expect status(path) == "overdue"
    _ = submit(scanner, days_ago(2), ["web ssl CVE-1 high"])
    expect status(path) == "excepted"
    _ = describe("web", "ann", "internet")
    expect status(path) == "overdue"
    expect except_until(val, path, now() + day).text_at("status") == "excepted"
  })
}

test "an exception outlasts a closing and a return, but isn't granted while closed" with scenarios {
  with_overdue((scanner, val, path) => {
    _ = except_until(val, path, now() + day)
    _ = submit(scanner, days_ago(3), ["web ssl"])
    expect status(path) == "closed" and except_until(val, path, now() + day).status() == 409
    _ = submit(scanner, days_ago(2), ["web ssl CVE-1 high"])
    expect status(path) == "excepted"
  })
}

test "only an approver grants or revokes an exception, and it has to be temporary" with scenarios {
  with_overdue((scanner, val, path) => {
    for at in [now() - 1s, now() + day * 91] {
      expect except_until(val, path, at).text_at("error") == "bad_expiry"
    }

    blank = json.object().put("reason", " ").put("expires_at", now() + day).finish()
    expect val.put("{path}/exception", blank).status() == 400
    expect except_until(val, "/findings/none", now() + day).status() == 404

    expect except_until(val, path, now() + day * 90).status() == 200
    for client in [admin(), scanner, signed_in("ann", "owner")] {
      expect except_until(client, path, now() + day).status() == 403
      expect client.delete("{path}/exception").status() == 403
    }

    expect val.delete("{path}/exception").status() == 204 and status(path) == "overdue"
    expect val.delete("{path}/exception").status() == 404
  })
}
