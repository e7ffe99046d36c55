import server/scenarios { move_clock }
import ./request_scenes { ask_as, findings_and_histories, path_of, refusal, with_fleet }
import ./scenes { admin }

const day = 24h
const note = `{"note":"Patch it this week."}`

test "a rejection or a withdrawal ends a request, and changes no finding" with scenarios {
  with_fleet(cast => {
    before = findings_and_histories()
    first = path_of(ask_as(cast.ann))
    for body in [`{}`, `{"note":" "}`] {
      expect cast.val.post("{first}/reject", body).status() == 400
    }

    expect cast.val.post("{first}/reject", note).text_at("status") == "rejected"
    rejected = cast.ann.get(first)
    expect ["action", "by", "note"].map(field => rejected.text_at("decisions.0.{field}"))
      == ["reject", "approver:val", "Patch it this week."]

    second = path_of(ask_as(cast.ann, lasts: day * 5))
    withdrawn = cast.ann.post("{second}/withdraw", "")
    expect withdrawn.text_at("status") == "withdrawn"
    expect withdrawn.text_at("decisions.0.by") == "owner:ann"
    for path in [first, second] {
      expect refusal(cast.ann.post("{path}/withdraw", "")) == "409 not_pending"
      expect refusal(cast.val.post("{path}/reject", note)) == "409 not_pending"
    }

    expect findings_and_histories() == before
    move_clock(day * 30)
    expect cast.ann.get(first).body == rejected.body and cast.ann.get(second).body == withdrawn.body
  })
}

test "only its owner withdraws a request, and only an approver decides otherwise" with scenarios {
  with_fleet(cast => {
    path = path_of(ask_as(cast.ann))
    expect cast.bo.post("{path}/withdraw", "").status() == 404
    expect cast.val.post("/exception-requests/none/reject", note).status() == 404
    for client in [cast.val, cast.scanner, admin()] {
      expect client.post("{path}/withdraw", "").status() == 403
    }

    for client in [cast.ann, cast.bo, cast.scanner, admin()] {
      expect client.post("{path}/reject", note).status() == 403
    }

    expect cast.ann.get(path).json_at("decisions") == "[]"
  })
}
