// Helpers for the tests of requests for exceptions.
import json
import server/scenarios { Reply, TestClient }
import ./scenes { days_ago, describe, now, signed_in, submit, with_server }

pub data Cast { scanner: TestClient, val: TestClient, ann: TestClient, bo: TestClient }

// Ann has three machines and Bo has one. On each, CVE-1 is overdue and CVE-2 is open. Val approves.
pub fn with_fleet(scene: fn(Cast)) {
  with_server(() => {
    var lines = List<Text>()
    for (machine, owner) in [("web-1", "ann"), ("web-2", "ann"), ("web-3", "ann"), ("db-1", "bo")] {
      _ = describe(machine, owner, "internal")
      lines += ["{machine} linux CVE-1 high", "{machine} linux CVE-2 medium"]
    }

    scanner = signed_in("nightly", "scanner")
    _ = submit(scanner, days_ago(40), lines.map(line => line[..]))
    scene(Cast {
      scanner,
      val: signed_in("val", "approver"),
      ann: signed_in("ann", "owner"),
      bo: signed_in("bo", "owner"),
    })
  })
}

// `scope` is the JSON of the fields that choose the findings.
pub fn ask_as(
  client: TestClient,
  scope: Str = `"package":"linux"`,
  lasts: Duration = 24h * 20,
) -> Reply {
  client.post(
    "/exception-requests",
    "\{\"reason\":\"Reboots are frozen.\",\"expires_at\":\"{now() + lasts}\",{scope}}",
  )
}

// The path of a request that was accepted.
pub fn path_of(asked: Reply) -> Text {
  expect asked.status() == 201
  "/exception-requests/{asked.text_at("id")}"
}

// With no `lasts`, it's approved for as long as was asked.
pub fn approve_as(client: TestClient, path: Str, lasts: Duration? = none) -> Reply {
  length = lasts else return client.post("{path}/approve", `{}`)
  client.post("{path}/approve", json.object().put("expires_at", now() + length).finish())
}
