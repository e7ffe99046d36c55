import server/scenarios { kill, start }
import ./request_scenes { approve_as, ask_as, column, overdue_for, path_of, refusal, with_fleet }
import ./scenes { admin, days_ago, describe, except_until, now, submit }

const day = 24h

fn finding(machine: Str, flaw: Str) -> Text {
  scenes.first_finding("machine={machine}&vulnerability={flaw}")
}

fn status(machine: Str, flaw: Str) -> Text { admin().get(finding(machine, flaw)).text_at("status") }

test "an approval gives each finding an ordinary exception, once" with scenarios {
  with_fleet(cast => {
    deadlines = column(admin().get("/findings"), "deadline")
    asked = ask_as(cast.ann)
    (path, id) = (path_of(asked), asked.text_at("id"))
    expect asked.json_at("outcomes") == "null" and overdue_for(cast.ann) == 3
    expect cast.ann.get("{path}/findings").json_at("items.0.outcome") == "null"

    approved = approve_as(cast.val, path)
    expect approved.text_at("status") == "approved" and approved.int_at("outcomes.granted") == 6
    expect overdue_for(cast.ann) == 0 and overdue_for(cast.bo) == 1
    expect column(admin().get("/findings"), "deadline") == deadlines

    kill()
    start([])
    expect refusal(approve_as(cast.val, path)) == "409 not_pending"
    shown = ["request", "reason", "expires_at"]
    expected = [id, asked.text_at("reason"), asked.text_at("expires_at")]
    for held in column(cast.ann.get("{path}/findings"), "id") {
      (found, events) = (cast.ann.get("/findings/{held}"), cast.ann.get("/findings/{held}/history"))
      expect found.text_at("exception.approver") == "approver:val"
      expect shown.map(field => found.text_at("exception.{field}")) == expected
      expect column(events, "change.type") == ["opened", "exception_granted"]
      expect events.text_at("items.1.by") == "approver:val"
      expect shown.map(field => events.text_at("items.1.change.{field}")) == expected
    }
  })
}

test "an approval passes over findings that have moved, closed or got worse" with scenarios {
  with_fleet(cast => {
    path = path_of(ask_as(cast.ann))
    _ = submit(cast.scanner, days_ago(1), [
      "web-1 linux CVE-1 critical",
      "web-1 linux CVE-2 low",
      "web-1 linux CVE-3 low",
      "web-2 linux CVE-2 medium",
    ])
    _ = describe("web-3", "bo", "internal")
    expect approve_as(cast.val, path).json_at("outcomes")
      == `{"moved":2,"closed":1,"risk_changed":1,"already_excepted":0,"granted":2}`
    expect admin().get(finding("web-1", "CVE-3")).json_at("exception") == "null"
    expect column(cast.val.get("{path}/findings"), "outcome")
      == ["risk_changed", "granted", "closed", "granted", "moved", "moved"]

    own = cast.ann.get(path)
    expect cast.ann.get("{path}/findings").int_at("items.size") == 4
    expect own.json_at("counts") == `{"critical":0,"high":2,"medium":2,"low":0,"total":4}`
    expect own.int_at("outcomes.moved") == 0

    // The exception is for the low severity that it had at the approval.
    _ = submit(cast.scanner, now(), ["web-1 linux CVE-2 medium"])
    expect status("web-1", "CVE-2") == "open"
  })
}

test "an approval leaves an exception only if it's in effect and lasts as long" with scenarios {
  with_fleet(cast => {
    _ = except_until(cast.val, finding("web-3", "CVE-1"), now() + day * 30)
    _ = describe("web-3", "ann", "internet")
    expires_at = now() + day * 20
    path = path_of(ask_as(cast.ann, `"vulnerability":"CVE-1"`))
    kept = except_until(cast.val, finding("web-1", "CVE-1"), expires_at)
    _ = except_until(cast.val, finding("web-2", "CVE-1"), expires_at - 1ms)
    _ = approve_as(cast.val, path)
    expect column(cast.val.get("{path}/findings"), "outcome")
      == ["already_excepted", "granted", "granted"]
    expect admin().get(finding("web-1", "CVE-1")).body == kept.body
  })
}
