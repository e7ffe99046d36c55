// Scenes with problems whose severity is `unknown`.
import tasks
import server/scenarios { TestClient, kill, start }
import ./scenes {
  admin, column, findings_and_histories, flawed, overdue_for, report, report_of_copies, submit,
  with_anns_machines,
}

const rated = "web-1 openssl CVE-1 high 3.0.13"
const unknown = "web-1 openssl CVE-1 unknown 3.0.14"
const clean = "web-1 openssl"

fn shown(field: Str) -> Text { admin().get(scenes.first_finding("")).text_at(field) }

test "a skipped flaw counts once for each machine and package, and is no finding" with scenarios {
  with_anns_machines((scanner, ann, today) => {
    lines = [
      "web-1 openssl CVE-1 high",
      "web-1 openssl CVE-8 UNKNOWN",
      "web-1 openssl cve-8 unknown",
      "web-2 openssl CVE-1 high",
      "web-2 openssl CVE-8 UNKNOWN",
    ]

    first = submit(scanner, today - 24h * 40, lines)
    expect first.json_at("counts")
      == `{"machines":2,"problems":2,"opened":2,"returned":0,"closed":0,"skipped":2}`
    expect column(ann.get("/findings"), "vulnerability") == ["CVE-1", "CVE-1"]
    expect overdue_for(ann) == 2

    kill()
    start([])
    expect admin().get("/reports").json_at("items") == "[{first.body}]"
    again = scanner.post("/reports", report(today - 24h * 40, lines))
    expect again.status() == 200 and again.body == first.body

    elsewhere = ["web-1 curl CVE-8 unknown", "web-1 zip CVE-8 unknown", "web-1 tar CVE-8 low"]
    expect submit(scanner, today, elsewhere).int_at("counts.skipped") == 2
  })
}

test "a new flaw's age starts with the first scan that rates it" with scenarios {
  with_anns_machines((scanner, _, today) => {
    expect submit(scanner, today - 24h * 40, [unknown]).json_at("counts")
      == `{"machines":1,"problems":0,"opened":0,"returned":0,"closed":0,"skipped":1}`
    expect submit(scanner, today - 24h * 5, [rated]).json_at("counts")
      == `{"machines":1,"problems":1,"opened":1,"returned":0,"closed":0,"skipped":0}`
    expect shown("first_seen") == "{today - 24h * 5}" and shown("status") == "open"
    expect shown("deadline") == "{today + 24h * 9}"
  })
}

test "of a flaw that's listed both ways, only the rated entry counts" with scenarios {
  with_anns_machines((scanner, _, today) => {
    receipt = submit(scanner, today - 24h * 40, ["web-1 openssl CVE-1 medium 3.0.13", unknown])
    expect receipt.json_at("counts")
      == `{"machines":1,"problems":1,"opened":1,"returned":0,"closed":0,"skipped":0}`
    expect shown("severity") == "medium" and shown("fixed_in") == "3.0.13"
  })
}

test "a package whose problems are all skipped is still covered" with scenarios {
  with_anns_machines((scanner, ann, today) => {
    _ = submit(scanner, today - 24h * 40, [rated])
    expect submit(scanner, today - 24h, ["web-1 openssl CVE-9 unknown"]).json_at("counts")
      == `{"machines":1,"problems":0,"opened":0,"returned":0,"closed":1,"skipped":1}`
    expect overdue_for(ann) == 0
  })
}

test "a finding stays as it was while the newest scan of its place lists it as unknown"
    with scenarios {
  with_anns_machines((scanner, ann, today) => {
    _ = submit(scanner, today - 24h * 40, [rated])
    before = findings_and_histories()
    expect submit(scanner, today - 24h * 5, [unknown, "web-1 *"]).json_at("counts")
      == `{"machines":1,"problems":0,"opened":0,"returned":0,"closed":0,"skipped":1}`

    kill()
    start([])
    _ = submit(scanner, today - 24h * 4, ["web-1 curl"])
    _ = submit(scanner, today - 24h * 5, [clean])
    _ = submit(scanner, today - 24h * 6, [clean])
    expect findings_and_histories() == before and overdue_for(ann) == 1

    _ = submit(scanner, today, [clean])
    expect shown("closed_at") == "{today}"
  })
}

test "a newer unknown keeps a finding open at its newest rating, however the reports race"
    with scenarios {
  with_anns_machines((scanner, ann, today) => {
    nights = ["web-1 openssl CVE-1 low", rated, unknown]
    _ = simulate(only: [], () => tasks.map_index(3, i => {
      submit(scanner, today - 24h * (40 - i), [nights[i]])
    }))

    expect shown("severity") == "high" and overdue_for(ann) == 1
  })
}

test "a flaw that returns in time as unknown has its age once it's rated" with scenarios {
  with_anns_machines((scanner, _, today) => {
    (back, age) = each((90, 100), (60, 100), (59, 0))
    _ = submit(scanner, today - 24h * 100, [rated])
    _ = submit(scanner, today - 24h * 90, [clean])
    returns = if age > 0 { 1 } else { 0 }
    expect submit(scanner, today - 24h * back, [unknown]).int_at("counts.returned") == returns
    expect shown("status") == if age > 0 { "overdue" } else { "closed" }

    kill()
    start([])
    expect submit(scanner, today, [rated]).int_at("counts.returned") == 1 - returns
    expect shown("first_seen") == "{today - 24h * age}"
    expect admin().get(scenes.first_finding("")).int_at("returns") == 1
  })
}

test "a flaw that's back in time as unknown is overdue again, as it was last rated" with scenarios {
  with_anns_machines((scanner, ann, today) => {
    _ = submit(scanner, today - 24h * 60, [rated])
    _ = submit(scanner, today - 24h * 50, [clean])
    expect submit(scanner, today - 24h * 49, [unknown]).json_at("counts")
      == `{"machines":1,"problems":0,"opened":0,"returned":1,"closed":0,"skipped":1}`
    expect submit(scanner, today - 24h, [unknown]).json_at("counts")
      == `{"machines":1,"problems":0,"opened":0,"returned":0,"closed":0,"skipped":1}`

    expect ["severity", "first_seen", "last_seen", "deadline"].map(field => shown(field))
      == ["high", "{today - 24h * 60}", "{today - 24h * 60}", "{today - 24h * 46}"]
    list = ann.get("/overdue")
    expect list.text_at("updates.0.versions.0.update_to") == "3.0.13"
    expect list.int_at("updates.0.findings.0.returns") == 1

    history = ann.get("{scenes.first_finding("")}/history")
    expect column(history, "change.type") == ["opened", "closed", "returned"]
    expect history.json_at("items.2.change.kept_age") == "true"
  })
}

// Sends each scan in turn, as of so many days ago, and returns the finding's status and age.
fn after_scans(scanner: TestClient, today: Moment, scans: [(Int, Str)]) -> (Text, Int) {
  for (days, line) in scans { _ = submit(scanner, today - 24h * days, [line]) }
  found = admin().get(scenes.first_finding(""))
  age = scans
    .map(scan => scan.0)
    .first_where(days => { found.text_at("first_seen") == "{today - 24h * days}" })

  (found.text_at("status"), age else panic("an age starts with one of the scans"))
}

test "an unknown reopens a finding up to the period's last instant, unless a newer scan is clean"
    with scenarios {
  with_anns_machines((scanner, _, today) => {
    (scans, status, age): (List<(Int, Str)>, Str, Int) = each(
      ([(20, unknown)], "overdue", 60),
      ([(19, unknown)], "closed", 60),
      ([(19, unknown), (10, rated)], "open", 10),
      ([(5, clean), (40, unknown)], "closed", 60),
    )

    expect after_scans(scanner, today, [(60, rated), (50, clean)] + scans) == (status, age)
  })
}

test "an unknown that's no older than a clean scan leaves it overdue, whichever arrives first"
    with scenarios {
  with_anns_machines((scanner, _, today) => {
    var scans: List<(Int, Str)> = [(2, clean), (each(1, 2), unknown)]
    if each(false, true) { scans.reverse() }
    expect after_scans(scanner, today, [(60, rated)] + scans) == ("overdue", 60)
  })
}

test "the scanner whose unknown reopens a finding can close it by leaving its package out"
    with scenarios {
  with_anns_machines((scanner, _, today) => {
    other = scenes.signed_in("other", "scanner")
    expect after_scans(scanner, today, [(60, rated), (10, "web-1 *")]) == ("closed", 60)
    _ = submit(other, today - 24h * 9, [unknown])
    expect shown("status") == "overdue"
    expect submit(other, today - 24h, ["web-1 *"]).int_at("counts.closed") == 1
  })
}

test "an unknown leaves the installed version and the fix as they were last rated" with scenarios {
  with_anns_machines((scanner, _, today) => {
    for (days, seen) in [
      (40, flawed("3.0.2", "3.0.13")),
      (1, flawed("3.0.13", "3.0.14", "unknown")),
    ] {
      expect scanner.post("/reports", report_of_copies(today - 24h * days, [seen])).status() == 201
    }

    expect ["status", "installed", "fixed_in", "last_seen"].map(field => shown(field))
      == ["overdue", "3.0.2", "3.0.13", "{today - 24h * 40}"]
  })
}

test "a late unknown reopens nothing if its own scanner has since left the package out"
    with scenarios {
  with_anns_machines((scanner, _, today) => {
    (other, is_left_out) = (scenes.signed_in("other", "scanner"), each(false, true))
    expect after_scans(scanner, today, [(60, rated), (50, clean)]) == ("closed", 60)
    if is_left_out { _ = submit(other, today - 24h * 5, ["web-1 *"]) }
    receipt = submit(other, today - 24h * 40, [unknown])
    expect receipt.int_at("counts.returned") == if is_left_out { 0 } else { 1 }
    expect receipt.int_at("counts.skipped") == 1
    expect shown("status") == if is_left_out { "closed" } else { "overdue" }
    expect shown("first_seen") == "{today - 24h * 60}"
  })
}
