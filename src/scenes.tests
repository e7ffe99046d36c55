// Helpers for the tests that run the real server on a simulated network, disk and clock.
import json { Json }
import server/scenarios { Reply, TestClient, as_user, checkpoint }
import ./main

const admin_token = "a-long-token-for-the-admin"

pub fn with_server(scene: fn()) {
  scenarios.run(main.main, settings: ["ADMIN_TOKENS=root:{admin_token}"], scene)
}

pub fn admin() -> TestClient {
  as_user("root").with_header("authorization", "Bearer {admin_token}")
}

pub fn describe(machine: Str, owner: Str, exposure: Str) -> Reply {
  admin().put(
    "/machines/{machine}",
    json.object().put("owner", owner).put("exposure", exposure).finish(),
  )
}

pub fn issue_key(name: Str, role: Str) -> Reply {
  admin().post("/keys", json.object().put("name", name).put("role", role).finish())
}

pub fn signed_in(name: Str, role: Str) -> TestClient {
  as_user(name).with_login(issue_key(name, role))
}

pub fn now() -> Moment { Moment.from_ms(checkpoint().at) }

pub fn days_ago(days: Int) -> Moment { now() - 24h * days }

// Runs a scene with a scanner, Ann, who owns web-1 and web-2, and the time at which it starts.
pub fn with_anns_machines(scene: fn(TestClient, TestClient, Moment)) {
  with_server(() => {
    for machine in ["web-1", "web-2"] { _ = describe(machine, "ann", "internet") }
    scene(signed_in("nightly", "scanner"), signed_in("ann", "owner"), now())
  })
}

// Builds a report from lines of the form "MACHINE PACKAGE [FLAW SEVERITY [FIXED_IN]]". A package of
// "*" says that the scan covered all of that machine's packages.
pub fn report(at: Moment, lines: [Str]) -> Text {
  machines = lines.map(line => {
    words = line.words().list()
    [machine, package, ..] = words else panic("a line names a machine and a package")
    if package == "*" {
      return "\{\"name\":\"{machine}\",\"all_packages\":true,\"packages\":[]}"
    }

    var problem = ""
    if words is [_, _, id, severity, ..] {
      problem =
        json.object().put("id", id).put("severity", severity).put("fixed_in", words.get(4)).finish()
    }

    checked = "\{\"name\":\"{package}\",\"version\":\"1.0\",\"problems\":[{problem}]}"
    "\{\"name\":\"{machine}\",\"packages\":[{checked}]}"
  })

  "\{\"scanned_at\":\"{at}\",\"machines\":[{machines.join(",")}]}"
}

// One installed version of a package, and what a scanner says of CVE-1 in it.
pub data FlawedCopy { version: Text, problems: List<Problem> }
pub data Problem is Json { id: Text, severity: Text, fixed_in: Text? }

pub fn flawed(version: Str, fixed_in: Text? = none, severity: Str = "high") -> FlawedCopy {
  FlawedCopy { version, problems: [Problem { id: "CVE-1", severity, fixed_in }] }
}

// Builds a report that lists openssl on web-1 once for each copy.
pub fn report_of_copies(at: Moment, copies: [FlawedCopy]) -> Text {
  packages = copies.map(one => {
    json.object()
      .put("name", "openssl")
      .put("version", one.version)
      .put("problems", one.problems)
      .finish()
  })

  machine = "\{\"name\":\"web-1\",\"packages\":[{packages.join(",")}]}"
  "\{\"scanned_at\":\"{at}\",\"machines\":[{machine}]}"
}

// Submits a new report, and returns its receipt.
pub fn submit(scanner: TestClient, at: Moment, lines: [Str]) -> Reply {
  reply = scanner.post("/reports", report(at, lines))
  expect reply.status() == 201
  reply
}

// The path of the first finding that matches a query.
pub fn first_finding(query: Str) -> Text {
  "/findings/{admin().get("/findings?{query}").text_at("items.0.id")}"
}

pub fn except_until(client: TestClient, finding: Str, expires_at: Moment) -> Reply {
  grant =
    json.object().put("reason", "The vendor's fix breaks billing.").put("expires_at", expires_at)
  client.put("{finding}/exception", grant.finish())
}

pub fn refusal(reply: Reply) -> Text { "{reply.status()} {reply.text_at("error")}" }

pub fn overdue_for(client: TestClient) -> Int { client.get("/overdue").int_at("overdue.total") }

// One field of each item on a page.
pub fn column(page: Reply, field: Str) -> List<Text> {
  List.filled_by(page.int_at("items.size"), at => page.text_at("items.{at}.{field}"))
}

pub fn findings_and_histories() -> List<Text> {
  page = admin().get("/findings")
  column(page, "id").map(id => admin().get("/findings/{id}/history").body) + [page.body]
}
