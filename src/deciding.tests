import tasks
import server/scenarios { move_clock }
import ./request_scenes { approve_as, ask_as, path_of, with_fleet }
import ./scenes { admin, findings_and_histories, now, overdue_for, refusal }

const day = 24h
const note = `{"note":"Patch it this week."}`

test "a rejection or a withdrawal ends a request, and changes no finding" with scenarios {
  with_fleet(cast => {
    before = findings_and_histories()
    first = path_of(ask_as(cast.ann))
    for body in [`{}`, `{"note":" "}`] {
      expect cast.val.post("{first}/reject", body).status() == 400
    }

    expect cast.val.post("{first}/reject", note).text_at("status") == "rejected"
    rejected = cast.ann.get(first)
    expect ["action", "by", "note"].map(field => rejected.text_at("decisions.0.{field}"))
      == ["reject", "approver:val", "Patch it this week."]

    second = path_of(ask_as(cast.ann, lasts: day * 5))
    withdrawn = cast.ann.post("{second}/withdraw", "")
    expect withdrawn.text_at("status") == "withdrawn"
    expect withdrawn.text_at("decisions.0.by") == "owner:ann"
    for path in [first, second] {
      expect refusal(cast.ann.post("{path}/withdraw", "")) == "409 not_pending"
      expect refusal(cast.val.post("{path}/reject", note)) == "409 not_pending"
      expect refusal(approve_as(cast.val, path)) == "409 not_pending"
      expect refusal(approve_as(cast.val, path, day * 100)) == "409 not_pending"
      expect refusal(cast.val.post("{path}/revoke", "")) == "409 not_approved"
    }

    expect findings_and_histories() == before
    move_clock(day * 30)
    expect cast.ann.get(first).body == rejected.body and cast.ann.get(second).body == withdrawn.body
  })
}

test "only its owner withdraws a request, and only an approver decides otherwise" with scenarios {
  with_fleet(cast => {
    path = path_of(ask_as(cast.ann))
    expect cast.bo.post("{path}/withdraw", "").status() == 404
    expect cast.val.post("/exception-requests/none/reject", note).status() == 404
    for client in [cast.val, cast.scanner, admin()] {
      expect client.post("{path}/withdraw", "").status() == 403
    }

    for client in [cast.ann, cast.bo, cast.scanner, admin()] {
      expect client.post("{path}/reject", note).status() == 403
      expect approve_as(client, path).status() == 403
      expect client.post("{path}/revoke", "").status() == 403
    }

    expect refusal(cast.val.post("{path}/revoke", "")) == "409 not_approved"
    expect cast.val.post("{path}/approve", `{"expires_at":null}`).status() == 400
    expect cast.ann.get(path).json_at("decisions") == "[]"
  })
}

test "an approver may shorten the expiry, and is held to the present policy" with scenarios {
  with_fleet(cast => {
    before = findings_and_histories()
    asked = ask_as(cast.ann)
    path = path_of(asked)
    for lasts in [day * 21, 0s] {
      expect refusal(approve_as(cast.val, path, lasts)) == "400 bad_expiry"
    }

    policy = admin().get("/policy").body
    _ = admin().put("/policy", policy.replace(`"max_exception_days":90`, `"max_exception_days":10`))
    expect refusal(approve_as(cast.val, path)) == "400 bad_expiry"
    expect cast.ann.get(path).body == asked.body and findings_and_histories() == before

    shorter = "{now() + day * 10}"
    approved = approve_as(cast.val, path, day * 10)
    expect approved.text_at("expires_at") == asked.text_at("expires_at")
    expect approved.text_at("decisions.0.expires_at") == shorter
    expect cast.ann.get("/findings").text_at("items.0.exception.expires_at") == shorter
  })
}

test "at its expiry a pending request lapses, and an approved one stops excusing" with scenarios {
  with_fleet(cast => {
    (first, second) = (path_of(ask_as(cast.ann, lasts: 3s)), path_of(ask_as(cast.ann, lasts: 3s)))
    expect approve_as(cast.val, second).status() == 200 and overdue_for(cast.ann) == 0
    move_clock(3s)
    expect cast.ann.get(first).text_at("status") == "lapsed"
    expect cast.val.get("/exception-requests?status=pending").int_at("items.size") == 0
    expect refusal(approve_as(cast.val, first)) == "409 not_pending"
    expect cast.ann.get(second).text_at("status") == "approved" and overdue_for(cast.ann) == 3
  })
}

fn excepted() -> Int {
  admin().get("/findings?status=excepted").int_at("items.size")
}

test "of several decisions at once, just one counts" with scenarios {
  with_fleet(cast => {
    path = path_of(ask_as(cast.ann))
    replies = simulate(only: [], () => tasks.map_index(4, i => match i {
      0 => cast.ann.post("{path}/withdraw", "")
      1 => cast.val.post("{path}/reject", note)
      else => approve_as(cast.val, path)
    }))

    expect replies.map(reply => reply.status()).sorted() == [200, 409, 409, 409]
    decided = cast.val.get(path)
    expect decided.int_at("decisions.size") == 1
      and replies.any(reply => reply.body == decided.body)
    expect excepted() == if decided.text_at("status") == "approved" { 6 } else { 0 }
  })
}

test "a direct grant that races with a request's revocation stands" with scenarios {
  with_fleet(cast => {
    (path, finding) = (path_of(ask_as(cast.ann)), scenes.first_finding("machine=web-1"))
    _ = approve_as(cast.val, path)
    _ = simulate(only: [], () => tasks.map_index(2, i => {
      if i == 0 {
        cast.val.post("{path}/revoke", "")
      } else {
        scenes.except_until(cast.val, finding, now() + day)
      }
    }))

    expect excepted() == 1 and cast.ann.get(finding).text_at("status") == "excepted"
  })
}

test "whatever fails, an approval or a revocation is saved whole or not at all" with scenarios {
  with_fleet(cast => {
    path = path_of(ask_as(cast.ann))
    (action, new_status) = each(("approve", "approved"), ("revoke", "revoked"))
    if action == "revoke" { _ = approve_as(cast.val, path) }
    reply = simulate(() => cast.val.post("{path}/{action}", `{}`))

    saved = cast.val.get(path)
    if reply.end is :status(200) { expect saved.text_at("status") == new_status }
    expect excepted() == if saved.text_at("status") == "approved" { 6 } else { 0 }
    events = findings_and_histories().sum(body => body.count(`"type":"exception_`))
    expect events == 6 * saved.int_at("decisions.size")
  })
}
