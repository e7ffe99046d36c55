// Scenes with one scanner for system packages and another for libraries.
import tasks
import server/scenarios { Reply, TestClient, as_user, kill, start }
import ./scenes { admin, days_ago, describe, now, report, signed_in, submit, with_server }

const flaw = "web log4j-core CVE-1 critical"

// Runs a scene with both scanners, and the time at which it starts.
fn with_scanners(scene: fn(TestClient, TestClient, Moment)) {
  with_server(() => {
    _ = describe("web", "ann", "internet")
    scene(signed_in("system", "scanner"), signed_in("libraries", "scanner"), now())
  })
}

fn closed(receipt: Reply) -> Int { receipt.int_at("counts.closed") }

fn the_finding() -> Reply { admin().get(scenes.first_finding("")) }

fn is_closed_as_of(at: Moment) -> Bool {
  found = the_finding()
  found.text_at("status") == "closed" and found.text_at("closed_at") == "{at}"
}

fn is_on_anns_list() -> Bool {
  signed_in("ann", "owner").get("/overdue").int_at("overdue.total") == 1
}

fn has_ever_closed() -> Bool {
  admin().get("{scenes.first_finding("")}/history").contains("closed")
}

test "only a finding's own scanner closes it by leaving its package out" with scenarios {
  with_scanners((system, libraries, today) => {
    _ = submit(libraries, today - 24h * 20, [flaw])
    expect closed(submit(system, today - 24h * 10, ["web *", "web openssl"])) == 0
    expect is_on_anns_list()
    expect closed(submit(libraries, today - 24h * 5, ["web *"])) == 1
    expect is_closed_as_of(today - 24h * 5)
  })
}

test "a late sighting isn't closed by another scanner's newer scan" with scenarios {
  with_scanners((system, libraries, today) => {
    _ = submit(system, today - 24h * 10, ["web *", "web openssl"])
    _ = submit(libraries, today - 24h * 20, [flaw])
    expect is_on_anns_list() and not has_ever_closed()
    expect the_finding().text_at("first_seen") == "{today - 24h * 20}"
  })
}

test "any scanner closes a finding in a package that it lists" with scenarios {
  with_scanners((system, libraries, today) => {
    clean: List<Str> = each(["web log4j-core"], ["web *", "web log4j-core"])
    is_late = each(false, true)
    if not is_late { _ = submit(libraries, today - 24h * 20, [flaw]) }
    _ = submit(system, today - 24h * 10, clean)
    _ = submit(system, today - 24h * 5, ["web *"])
    if is_late { _ = submit(libraries, today - 24h * 20, [flaw]) }
    expect is_closed_as_of(today - 24h * 10)
  })
}

test "a second scanner that has reported a finding closes it, even if that report is late"
    with scenarios {
  with_scanners((system, libraries, today) => {
    (seen_at, is_late) = (today - 24h * each(15, 20, 60), each(false, true))
    _ = submit(libraries, today - 24h * 20, [flaw])
    if not is_late { _ = submit(system, seen_at, [flaw, "web openssl"]) }
    _ = submit(system, today - 24h * 10, ["web *"])
    if is_late {
      expect closed(submit(system, seen_at, [flaw, "web openssl"])) == 1
    }

    expect is_closed_as_of(today - 24h * 10)
  })
}

test "a new key with the same name is the same scanner, even after a restart" with scenarios {
  with_server(() => {
    issued = scenes.issue_key("system", "scanner")
    _ = submit(as_user("system").with_login(issued), days_ago(20), [flaw])
    expect admin().delete("/keys/{issued.text_at("id")}").status() == 204
    (renewed, other) = (signed_in("system", "scanner"), signed_in("libraries", "scanner"))
    kill()
    start([])
    expect closed(submit(other, days_ago(11), ["web *"])) == 0
    expect closed(submit(renewed, days_ago(10), ["web *"])) == 1
  })
}

test "a repeat is neither a sighting nor a scan by its sender" with scenarios {
  with_scanners((system, libraries, today) => {
    _ = submit(libraries, today - 24h * 20, [flaw])
    expect system.post("/reports", report(today - 24h * 20, [flaw])).status() == 200
    _ = submit(system, today, ["web *"])
    expect libraries.post("/reports", report(today, ["web *"])).status() == 200
    expect is_on_anns_list()

    // So a machine is retired by a report from each scanner, with its own time.
    expect closed(submit(libraries, today + 1s, ["web *"])) == 1
  })
}

test "after 30 nights of both scanners, each one's flaw is overdue and has never closed"
    with scenarios {
  with_scanners((system, libraries, today) => {
    for night in reverse 1..=30 {
      expect closed(submit(libraries, today - 24h * night, ["web *", flaw])) == 0
      expect closed(submit(system, today - 24h * night + 1h, ["web *", "web ssl CVE-2 high"])) == 0
    }

    expect admin().get("/overdue").int_at("overdue.total") == 2
  })
}

test "two new scanners that report at once keep each other's findings open" with scenarios {
  with_scanners((system, libraries, today) => {
    _ = simulate(only: [], () => tasks.map_index(2, i => {
      if i == 0 {
        submit(libraries, today - 24h * 20, ["web *", flaw])
      } else {
        submit(system, today - 24h * 10, ["web *", "web openssl"])
      }
    }))

    expect is_on_anns_list() and not has_ever_closed()
  })
}

test "two ecosystems' packages of one name are one package, unless a prefix keeps them apart"
    with scenarios {
  with_scanners((system, libraries, today) => {
    package = each("npm:tar", "tar")
    _ = submit(libraries, today - 24h * 40, ["web *", "web {package} CVE-1 high 6.2.1"])
    _ = submit(system, today - 24h, ["web *", "web tar"])
    if package == "tar" {
      expect is_closed_as_of(today - 24h)
    } else {
      expect the_finding().text_at("status") == "overdue"
      expect admin().get("/overdue").text_at("updates.0.package") == "npm:tar"
    }
  })
}
