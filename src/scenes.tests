// Helpers for the tests that run the real server on a simulated network, disk and clock.
import json
import server/scenarios { Reply, TestClient, as_user, checkpoint }
import ./main

const admin_token = "a-long-token-for-the-admin"

pub fn with_server(scene: fn()) {
  scenarios.run(main.main, settings: ["ADMIN_TOKENS=root:{admin_token}"], scene)
}

pub fn admin() -> TestClient {
  as_user("root").with_header("authorization", "Bearer {admin_token}")
}

pub fn describe(machine: Str, owner: Str, exposure: Str) -> Reply {
  admin().put(
    "/machines/{machine}",
    json.object().put("owner", owner).put("exposure", exposure).finish(),
  )
}

pub fn issue_key(name: Str, role: Str) -> Reply {
  admin().post("/keys", json.object().put("name", name).put("role", role).finish())
}

pub fn signed_in(name: Str, role: Str) -> TestClient {
  as_user(name).with_login(issue_key(name, role))
}

pub fn now() -> Moment { Moment.from_ms(checkpoint().at) }

pub fn days_ago(days: Int) -> Moment { now() - 24h * days }

// Runs a scene with a scanner, Ann, who owns web-1 and web-2, and the time at which it starts.
pub fn with_anns_machines(scene: fn(TestClient, TestClient, Moment)) {
  with_server(() => {
    for machine in ["web-1", "web-2"] { _ = describe(machine, "ann", "internet") }
    scene(signed_in("nightly", "scanner"), signed_in("ann", "owner"), now())
  })
}

// Builds a report from lines of the form "MACHINE PACKAGE [FLAW SEVERITY [FIXED_IN]]". A package of
// "*" says that the scan covered all of that machine's packages.
pub fn report(at: Moment, lines: [Str]) -> Text {
  machines = lines.map(line => {
    words = line.words().list()
    [machine, package, ..] = words else panic("a line names a machine and a package")
    if package == "*" {
      return "\{\"name\":\"{machine}\",\"all_packages\":true,\"packages\":[]}"
    }

    var problem = ""
    if words is [_, _, id, severity, ..] {
      problem =
        json.object().put("id", id).put("severity", severity).put("fixed_in", words.get(4)).finish()
    }

    checked = "\{\"name\":\"{package}\",\"version\":\"1.0\",\"problems\":[{problem}]}"
    "\{\"name\":\"{machine}\",\"packages\":[{checked}]}"
  })

  "\{\"scanned_at\":\"{at}\",\"machines\":[{machines.join(",")}]}"
}

// Submits a new report, and returns its receipt.
pub fn submit(scanner: TestClient, at: Moment, lines: [Str]) -> Reply {
  reply = scanner.post("/reports", report(at, lines))
  expect reply.status() == 201
  reply
}

// The path of the first finding that matches a query.
pub fn first_finding(query: Str) -> Text {
  "/findings/{admin().get("/findings?{query}").text_at("items.0.id")}"
}

pub fn except_until(client: TestClient, finding: Str, expires_at: Moment) -> Reply {
  grant =
    json.object().put("reason", "The vendor's fix breaks billing.").put("expires_at", expires_at)
  client.put("{finding}/exception", grant.finish())
}
