import server/scenarios { Reply, kill, start }
import ./scenes { admin, days_ago, now, report, signed_in, submit, with_server }

// How many findings a report opened, brought back and closed.
fn effect(receipt: Reply) -> List<Int> {
  ["opened", "returned", "closed"].map(name => receipt.int_at("counts.{name}"))
}

test "a finding closes only when a later scan covers its place and doesn't see it" with scenarios {
  with_server(() => {
    scanner = signed_in("nightly", "scanner")
    flaws = ["web ssl CVE-1 high", "web curl CVE-2 low", "db ssl CVE-1 high"]
    expect effect(submit(scanner, days_ago(9), flaws)) == [3, 0, 0]
    expect effect(submit(scanner, days_ago(10), ["web *", "db ssl"])) == [0, 0, 0]
    expect effect(submit(scanner, days_ago(8), ["web zip", "mail ssl", "mail *"])) == [0, 0, 0]
    expect effect(submit(scanner, days_ago(7), ["web ssl", "web curl CVE-2 low"])) == [0, 0, 1]
    expect effect(submit(scanner, days_ago(6), ["web *", "web ssl CVE-1 high"])) == [0, 1, 1]
  })
}

test "a late report's flaw is closed at once if a newer scan didn't see it" with scenarios {
  with_server(() => {
    scanner = signed_in("nightly", "scanner")
    _ = submit(scanner, days_ago(1), ["web ssl"])
    late = submit(scanner, days_ago(2), ["web ssl CVE-1 high", "web curl CVE-2 low"])
    expect effect(late) == [2, 0, 1]
  })
}

test "a report that's sent again gets its first receipt, even after a crash" with scenarios {
  with_server(() => {
    (scanner, other) = (signed_in("nightly", "scanner"), signed_in("spare", "scanner"))
    at = days_ago(2)
    first = submit(scanner, at, ["web ssl CVE-1 high", "db ssl"])
    last = submit(scanner, days_ago(1), ["web ssl"])
    kill()
    start([])
    again = other.post("/reports", report(at, ["DB ssl", "web ssl cve-1 high"]))
    expect again.status() == 200 and again.body == first.body
    expect admin().get("/reports").json_at("items") == "[{last.body},{first.body}]"
  })
}

test "a report adds the machines that nobody has described, as exposed ones" with scenarios {
  with_server(() => {
    described = scenes.describe("db", "ann", "isolated")
    _ = submit(signed_in("nightly", "scanner"), now(), ["web ssl", "db ssl"])
    expect admin().get("/machines/web").body == `{"name":"web","owner":null,"exposure":"internet"}`
    expect admin().get("/machines/db").body == described.body
  })
}

test "a report with a wrong clock, a bad field or the wrong sender saves nothing" with scenarios {
  with_server(() => {
    scanner = signed_in("nightly", "scanner")
    for at in [now() + 6m, Moment.epoch()] {
      expect scanner.post("/reports", report(at, ["web ssl"])).text_at("error") == "bad_scan_time"
    }

    expect scanner.post("/reports", report(now(), ["web ssl", "web zip CVE-1 dire"])).status()
      == 400
    for client in [admin(), signed_in("ann", "owner"), signed_in("val", "approver")] {
      expect client.post("/reports", report(now(), ["web ssl"])).status() == 403
    }

    expect admin().get("/machines").int_at("items.size") == 0
    _ = submit(scanner, now() + 4m, ["web ssl"])
  })
}

test "a package's name and version may have spaces and accents" with scenarios {
  with_server(() => {
    body = report(now(), ["web NAME CVE-1 high FIX"])
      .replace("NAME", "Café Server/x64")
      .replace("FIX", "2019 é SP2")
    expect signed_in("nightly", "scanner").post("/reports", body).status() == 201
    found = admin().get("/findings?package=Caf%C3%A9%20Server/x64")
    expect found.text_at("items.0.fixed_in") == "2019 é SP2"
  })
}

test "an archive that's sent after last night's report gives the finding its whole age"
    with scenarios {
  with_server(() => {
    (scanner, first) = (signed_in("nightly", "scanner"), days_ago(180))
    _ = submit(scanner, first + 24h * 179, ["web ssl CVE-1 low"])
    for night in 0..179 {
      _ = submit(scanner, first + 24h * night, ["web ssl CVE-1 low"])
    }

    found = admin().get(scenes.first_finding(""))
    expect found.text_at("first_seen") == "{first}" and found.text_at("status") == "overdue"
  })
}

test "a report may name no machines" with scenarios {
  with_server(() => {
    expect submit(signed_in("nightly", "scanner"), now(), []).int_at("counts.machines") == 0
  })
}
