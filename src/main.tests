// Tests of the whole server: races, faults and who may see what.
import tasks
import server/access_test { Customer }
import server/request_search
import server/scenarios { anonymous, as_user }
import server/two_worlds
import ./request_scenes { approve_as, ask_as, path_of }
import ./scenes { admin, days_ago, describe, now, report, signed_in, submit, with_server }

test "when one report is sent three times at once, it's applied once" with scenarios {
  with_server(() => {
    scanner = signed_in("nightly", "scanner")
    body = report(now(), ["web ssl CVE-1 high"])
    statuses =
      simulate(only: [], () => tasks.map_index(3, _ => scanner.post("/reports", body).status()))
    expect statuses.sorted() == [200, 200, 201]
    expect admin().get("{scenes.first_finding("")}/history").int_at("items.size") == 1
  })
}

test "scans that arrive together leave the same finding in any order" with scenarios {
  with_server(() => {
    (scanner, first) = (signed_in("nightly", "scanner"), days_ago(5))
    nights = ["web ssl CVE-1 low", "web ssl", "web ssl CVE-1 high"]
    _ = simulate(only: [], () => tasks.map_index(3, i => submit(scanner, first + 24h * i, [
      nights[i],
    ])))
    found = admin().get(scenes.first_finding(""))
    expect found.text_at("status") == "open" and found.text_at("deadline") == "{first + 24h * 14}"
  })
}

// This runs many times, each with a crash, a power loss or a bad disk at another point.
test "whatever fails, a report is saved whole or not at all, and a retry counts once"
    with scenarios {
  with_server(() => {
    scanner = signed_in("nightly", "scanner")
    bodies =
      ["ssl", "zip"].map(name => report(now(), ["web {name} CVE-1 high", "db {name} CVE-1 low"]))
    replies = simulate(() => tasks.map_index(2, i => scanner.post("/reports", bodies[i])))

    saved = admin().get("/reports")
    expect admin().get("/findings").int_at("items.size") == 2 * saved.int_at("items.size")
    for reply in replies {
      if reply.end is :status(201) { expect saved.contains(reply.text_at("id")) }
    }

    for body in bodies {
      expect scanner.post("/reports", body).int_at("counts.opened") == 2
    }

    expect admin().get("/reports").int_at("items.size") == 2
    expect admin().get("/findings").int_at("items.size") == 4
  })
}

// An owner with one machine, which has an excepted finding and an overdue one. They have a revoked
// request and a pending one.
fn set_up_owner(name: Str) -> Customer {
  (scanner, approver) = (signed_in("nightly", "scanner"), signed_in("val", "approver"))
  machine = "{name}-web"
  _ = describe(machine, name, "internal")
  _ = submit(scanner, days_ago(40), [
    "{machine} {name}-ssl CVE-1 high 2",
    "{machine} {name}-zip CVE-2 high 2",
  ])
  _ = scenes.except_until(approver, scenes.first_finding("machine={machine}"), now() + 24h)
  _ = admin().put("/policy", admin().get("/policy").body)
  spare = scenes.issue_key(name, "owner")
  owner = signed_in(name, "owner")
  scope = "\"package\":\"{name}-zip\",\"machines\":[\"{machine}\"]"
  revoked = path_of(ask_as(owner, scope))
  _ = approve_as(approver, revoked)
  _ = approver.post("{revoked}/revoke", "")
  _ = path_of(ask_as(owner, scope))
  Customer {
    people: [owner],
    staff: [admin(), approver, scanner],
    staff_only: [
      "/keys/*",
      "/reports",
      "PUT /policy",
      "PUT /machines/:name",
      "/findings/:id/exception",
      "/exception-requests/:id/approve",
      "/exception-requests/:id/reject",
      "/exception-requests/:id/revoke",
    ],
    leavers: [
      (
        as_user(name).with_login(spare),
        admin().new_request("DELETE", "/keys/{spare.text_at("id")}", ""),
      ),
    ],
  }
}

test "each route keeps owners apart" with scenarios {
  set_time_limit(5m)
  access_test.run(with_server, set_up_owner)
}

test "no sequence of requests breaks a rule" (seed: request_search.Seed) with scenarios {
  request_search.run(with_server, seed, set_up_owner)
}

test "no other owner can tell that Ann's machine has a flaw" with scenarios {
  two_worlds.run(with_server, worlds => {
    (ann, bo) = (set_up_owner("ann").people[0], set_up_owner("bo").people[0])
    scanner = signed_in("nightly", "scanner")
    _ = worlds.secretly(
      owner: ann,
      outsiders: [bo, anonymous()],
      () => submit(scanner, days_ago(30), ["ann-web curl CVE-3 critical 2"]),
    )
  })
}
