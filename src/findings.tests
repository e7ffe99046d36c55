import server/scenarios { move_clock }
import ./scenes { admin, describe, now, signed_in, submit, with_server }

const day = 24h

// A field of the only finding.
fn only(field: Str) -> Text {
  reply = admin().get("/findings")
  expect reply.int_at("items.size") == 1
  reply.text_at("items.0.{field}")
}

test "the deadline counts from the first sighting, by today's severity, exposure and policy"
    with scenarios {
  with_server(() => {
    (scanner, first) = (signed_in("nightly", "scanner"), now() - day * 10)
    _ = describe("web", "ann", "internal")
    _ = submit(scanner, first, ["web ssl CVE-1 medium"])
    expect only("deadline") == "{first + day * 60}"

    _ = submit(scanner, first + day, ["web ssl CVE-1 critical"])
    expect only("deadline") == "{first + day * 14}" and only("status") == "open"

    _ = describe("web", "ann", "internet")
    expect only("deadline") == "{first + day * 7}" and only("status") == "overdue"

    _ = submit(scanner, first + day * 2, ["web ssl CVE-1 high"])
    expect only("deadline") == "{first + day * 14}" and only("status") == "open"

    _ = admin().put("/policy", admin().get("/policy").body.replace(`"high":14`, `"high":11`))
    expect only("deadline") == "{first + day * 11}" and only("status") == "open"
    move_clock(day)
    expect only("status") == "overdue"
  })
}

test "a flaw that returns within the period keeps its age, and one that's later doesn't"
    with scenarios {
  with_server(() => {
    (scanner, first) = (signed_in("nightly", "scanner"), now() - day * 65)
    _ = submit(scanner, first, ["web ssl CVE-1 high"])
    id = only("id")
    _ = submit(scanner, first + day, ["web ssl"])
    expect only("status") == "closed" and only("closed_at") == "{first + day}"

    _ = submit(scanner, first + day * 31, ["web ssl CVE-1 high"])
    expect only("first_seen") == "{first}" and only("status") == "overdue"

    _ = submit(scanner, first + day * 32, ["web ssl"])
    _ = submit(scanner, first + day * 63, ["web ssl CVE-1 high"])
    expect only("first_seen") == "{first + day * 63}" and only("status") == "open"
    expect admin().get("/findings/{id}").int_at("returns") == 2
  })
}

test "findings are filtered, and an owner gets only their own" with scenarios {
  with_server(() => {
    _ = describe("web", "ann", "internet")
    _ = describe("web2", "bo", "isolated")
    flaws = ["web ssl CVE-1 high", "web curl CVE-2 low", "web2 ssl CVE-1 high"]
    _ = submit(signed_in("nightly", "scanner"), now() - day * 20, flaws)
    for (query, count) in [
      ("machine=web", 2),
      ("owner=bo", 1),
      ("package=ssl", 2),
      ("vulnerability=cve-2", 1),
      ("severity=high", 2),
      ("status=overdue", 1),
      ("status=open&package=ssl", 1),
    ] {
      expect admin().get("/findings?{query}").int_at("items.size") == count
    }

    (ann, bo) = (signed_in("ann", "owner"), signed_in("bo", "owner"))
    expect ann.get("/findings").int_at("items.size") == 2
    expect ann.get("/findings?owner=bo").int_at("items.size") == 0
    path = "/findings/{bo.get("/findings").text_at("items.0.id")}"
    expect bo.get(path).text_at("machine") == "web2" and ann.get(path).status() == 404
  })
}

// Histories are stored under a finding's id, and people keep it in links.
test "a known finding and its report have the ids that earlier releases gave them" with scenarios {
  with_server(() => {
    body = `
      {"scanned_at": "2027-03-01T02:00:00Z", "machines": [{"name": "DB-1.example.", "packages": [
        {"name": "Café Server/x64", "version": "1", "problems": [
          {"id": "ghsa-ab12", "severity": "low"}]}]}]}
      `

    receipt = signed_in("nightly", "scanner").post("/reports", body)
    expect receipt.text_at("id")
      == "922f23df37774f124cde96541f418d809ad60aa2e8c2fc137d1185233e627e3b"
    expect only("id") == "2223b3c53987abaa6821e08d513783a2"
  })
}
