import server/scenarios { kill, start }
import ./request_scenes { approve_as, ask_as, path_of, with_fleet }
import ./scenes {
  admin, column, days_ago, describe, except_until, now, overdue_for, refusal, submit,
}

const day = 24h

fn finding(machine: Str, flaw: Str) -> Text {
  scenes.first_finding("machine={machine}&vulnerability={flaw}")
}

fn status(machine: Str, flaw: Str) -> Text { admin().get(finding(machine, flaw)).text_at("status") }

test "an approval gives each finding an ordinary exception, once" with scenarios {
  with_fleet(cast => {
    deadlines = column(admin().get("/findings"), "deadline")
    asked = ask_as(cast.ann)
    (path, id) = (path_of(asked), asked.text_at("id"))
    expect asked.json_at("outcomes") == "null" and overdue_for(cast.ann) == 3
    expect cast.ann.get("{path}/findings").json_at("items.0.outcome") == "null"

    approved = approve_as(cast.val, path)
    expect approved.text_at("status") == "approved" and approved.int_at("outcomes.granted") == 6
    expect overdue_for(cast.ann) == 0 and overdue_for(cast.bo) == 1
    expect column(admin().get("/findings"), "deadline") == deadlines

    kill()
    start([])
    expect refusal(approve_as(cast.val, path)) == "409 not_pending"
    shown = ["request", "reason", "expires_at"]
    expected = [id, asked.text_at("reason"), asked.text_at("expires_at")]
    for held in column(cast.ann.get("{path}/findings"), "id") {
      (found, events) = (cast.ann.get("/findings/{held}"), cast.ann.get("/findings/{held}/history"))
      expect found.text_at("exception.approver") == "approver:val"
      expect shown.map(field => found.text_at("exception.{field}")) == expected
      expect column(events, "change.type") == ["opened", "exception_granted"]
      expect events.text_at("items.1.by") == "approver:val"
      expect shown.map(field => events.text_at("items.1.change.{field}")) == expected
    }
  })
}

test "an approval passes over findings that have moved, closed or got worse" with scenarios {
  with_fleet(cast => {
    path = path_of(ask_as(cast.ann))
    _ = submit(cast.scanner, days_ago(1), [
      "web-1 linux CVE-1 critical",
      "web-1 linux CVE-2 low",
      "web-1 linux CVE-3 low",
      "web-2 linux CVE-2 medium",
    ])
    _ = describe("web-3", "bo", "internal")
    expect approve_as(cast.val, path).json_at("outcomes")
      == `{"moved":2,"closed":1,"risk_changed":1,"already_excepted":0,"granted":2}`
    expect admin().get(finding("web-1", "CVE-3")).json_at("exception") == "null"
    expect column(cast.val.get("{path}/findings"), "outcome")
      == ["risk_changed", "granted", "closed", "granted", "moved", "moved"]

    own = cast.ann.get(path)
    expect cast.ann.get("{path}/findings").int_at("items.size") == 4
    expect own.json_at("counts") == `{"critical":0,"high":2,"medium":2,"low":0,"total":4}`
    expect own.int_at("outcomes.moved") == 0

    // The exception is for the low severity that it had at the approval.
    _ = submit(cast.scanner, now(), ["web-1 linux CVE-2 medium"])
    expect status("web-1", "CVE-2") == "open"
  })
}

test "an approval leaves an exception only if it's in effect and lasts as long" with scenarios {
  with_fleet(cast => {
    _ = except_until(cast.val, finding("web-3", "CVE-1"), now() + day * 30)
    _ = describe("web-3", "ann", "internet")
    expires_at = now() + day * 20
    path = path_of(ask_as(cast.ann, `"vulnerability":"CVE-1"`))
    kept = except_until(cast.val, finding("web-1", "CVE-1"), expires_at)
    _ = except_until(cast.val, finding("web-2", "CVE-1"), expires_at - 1ms)
    _ = approve_as(cast.val, path)
    expect column(cast.val.get("{path}/findings"), "outcome")
      == ["already_excepted", "granted", "granted"]
    expect admin().get(finding("web-1", "CVE-1")).body == kept.body
  })
}

test "revoking a request leaves direct grants, and restores none that it replaced" with scenarios {
  with_fleet(cast => {
    _ = except_until(cast.val, finding("web-1", "CVE-1"), now() + day * 30)
    _ = except_until(cast.val, finding("web-2", "CVE-1"), now() + day * 5)
    path = path_of(ask_as(cast.ann))
    outcomes = approve_as(cast.val, path, day * 10).json_at("outcomes")
    expect outcomes == `{"moved":0,"closed":0,"risk_changed":0,"already_excepted":1,"granted":5}`
    _ = except_until(cast.val, finding("web-3", "CVE-1"), now() + day)

    revoked = cast.val.post("{path}/revoke", "")
    expect revoked.text_at("status") == "revoked" and revoked.json_at("outcomes") == outcomes
    expect [0, 1].map(at => revoked.text_at("decisions.{at}.action")) == ["approve", "revoke"]
    own = cast.ann.get("/findings")
    expect column(own, "status") == ["excepted", "open", "overdue", "open", "excepted", "open"]
    histories = column(own, "id").map(id => cast.ann.get("/findings/{id}/history"))
    expect histories.map(events => events.contains("exception_revoked"))
      == [false, true, true, true, false, true]
    expect refusal(cast.val.post("{path}/revoke", "")) == "409 not_approved"
    expect refusal(approve_as(cast.val, path)) == "409 not_pending"
  })
}

test "revoking a request leaves the exceptions that a later one gave" with scenarios {
  with_fleet(cast => {
    first = path_of(ask_as(cast.ann))
    _ = describe("web-1", "ann", "internet")
    approved = approve_as(cast.val, first)
    expect approved.int_at("outcomes.risk_changed") == 2
      and approved.int_at("outcomes.granted") == 4
    second = path_of(ask_as(cast.ann, lasts: day * 30))
    expect approve_as(cast.val, second).int_at("outcomes.granted") == 6
    expect cast.val.post("{first}/revoke", "").status() == 200
    expect cast.ann.get("/findings?status=excepted").int_at("items.size") == 6
  })
}

test "revoking a request reaches findings that have since closed or changed hands" with scenarios {
  with_fleet(cast => {
    path = path_of(ask_as(cast.ann))
    _ = approve_as(cast.val, path)
    _ = submit(cast.scanner, days_ago(1), ["web-2 linux"])
    _ = describe("web-3", "bo", "internal")
    expect cast.val.delete("{finding("web-1", "CVE-1")}/exception").status() == 204
    expect cast.val.post("{path}/revoke", `{}`).status() == 200
    expect not admin().get("/findings").contains("in_effect")
    expect column(admin().get("{finding("web-1", "CVE-1")}/history"), "change.type")
      == ["opened", "exception_granted", "exception_revoked"]
  })
}

test "a machine's new owner sees a request's reason and id in its findings, but not the request"
    with scenarios {
  with_fleet(cast => {
    asked = ask_as(cast.ann, `"vulnerability":"CVE-1","machines":["web-1"]`)
    (path, held) = (path_of(asked), finding("web-1", "CVE-1"))
    _ = approve_as(cast.val, path)
    _ = describe("web-1", "bo", "internal")

    (found, events) = (cast.bo.get(held), cast.bo.get("{held}/history"))
    expected = [asked.text_at("reason"), asked.text_at("id")]
    expect found.text_at("status") == "excepted"
    expect ["reason", "request"].map(field => found.text_at("exception.{field}")) == expected
    expect ["reason", "request"].map(field => events.text_at("items.1.change.{field}")) == expected
    expect cast.bo.get(path).status() == 404 and cast.ann.get(held).status() == 404
    expect cast.ann.get(path).int_at("counts.total") == 0
  })
}
