import tasks
import time
import server/scenarios { move_clock }
import ./request_scenes { ask_as, path_of, with_fleet }
import ./scenes {
  admin, days_ago, except_until, findings_and_histories, now, refusal, signed_in, submit,
}

test "a request holds its owner's matching findings, and changes none of them" with scenarios {
  with_fleet(cast => {
    (before, expires_at) = (findings_and_histories(), now() + 24h * 20)
    asked = ask_as(cast.ann)
    expect asked.json_at("counts") == `{"critical":0,"high":3,"medium":3,"low":0,"total":6}`
    expect ["status", "owner", "package", "reason", "expires_at"].map(field => asked.text_at(field))
      == ["pending", "ann", "linux", "Reboots are frozen.", "{expires_at}"]
    expect asked.json_at("vulnerability") == "null"
    expect findings_and_histories() == before
    for reader in [cast.ann, cast.val, admin()] {
      expect reader.get(path_of(asked)).body == asked.body
    }

    expect cast.bo.get(path_of(asked)).status() == 404
    expect cast.scanner.get(path_of(asked)).status() == 403
  })
}

test "a request's names ignore case, and a machine that's named twice counts once" with scenarios {
  with_fleet(cast => {
    asked = ask_as(cast.ann, `"vulnerability":"cve-1","machines":["WEB-1","web-1"]`)
    expect asked.int_at("counts.total") == 1 and asked.text_at("vulnerability") == "CVE-1"
  })
}

test "a request holds excepted findings but not closed ones, and none joins later" with scenarios {
  with_fleet(cast => {
    _ = submit(cast.scanner, days_ago(2), ["web-1 linux", "web-2 curl CVE-1 low"])
    _ = except_until(cast.val, scenes.first_finding("machine=web-3"), now() + 24h)
    expect ask_as(cast.ann, `"vulnerability":"CVE-1"`).int_at("counts.total") == 3
    asked = ask_as(cast.ann, `"package":"linux","vulnerability":"CVE-1"`)
    expect asked.int_at("counts.total") == 2
    _ = submit(cast.scanner, days_ago(1), ["web-1 linux CVE-1 high", "web-2 linux CVE-1 low"])
    expect cast.ann.get(path_of(asked)).body == asked.body
  })
}

test "only an owner may ask, about findings of their own, for an allowed time" with scenarios {
  with_fleet(cast => {
    unknown = ask_as(cast.ann, `"package":"linux","machines":["nowhere"]`)
    expect unknown.status() == 404
    for machines in [`["db-1"]`, `["web-1","db-1"]`] {
      others = ask_as(cast.ann, "\"package\":\"linux\",\"machines\":{machines}")
      expect others.status() == 404 and others.body == unknown.body
    }

    expect refusal(ask_as(cast.ann, `"package":"curl"`)) == "409 no_findings"
    for scope in [
      `"package":"linux","machines":[]`,
      `"package":"linux","machines":null`,
      `"package":"linux","vulnerability":null`,
      `"machines":["web-1"]`,
    ] {
      expect ask_as(cast.ann, scope).status() == 400
    }

    blank = json.object().put("reason", " ").put("expires_at", now() + 1h).put("package", "linux")
    expect cast.ann.post("/exception-requests", blank.finish()).status() == 400
    for lasts in [0s, 24h * 100] {
      expect refusal(ask_as(cast.ann, lasts: lasts)) == "400 bad_expiry"
    }

    for client in [cast.val, cast.scanner, admin()] { expect ask_as(client).status() == 403 }
  })
}

test "an owner's 501st request in 24 hours is refused, whichever keys race to make it"
    with scenarios {
  set_time_limit(120s)
  with_fleet(cast => {
    first_at = time.parse(cast.ann.get(path_of(ask_as(cast.ann))).text_at("requested_at"))
      else panic("it's a time")
    move_clock(1h)
    for _ in 0..498 { expect ask_as(cast.ann).status() == 201 }
    keys = [cast.ann, signed_in("ann", "owner"), signed_in("ann", "owner")]
    expect tasks.map_index(3, i => ask_as(keys[i]).status()).sorted() == [201, 429, 429]

    expect refusal(ask_as(cast.ann)) == "429 too_many_requests"
    expect refusal(ask_as(cast.ann, `"package":"curl"`)) == "409 no_findings"
    expect refusal(ask_as(cast.ann, lasts: 0s)) == "400 bad_expiry"
    expect ask_as(cast.bo).status() == 201

    // The first request makes room for one more, since those that were refused don't count.
    move_clock(first_at + 24h - 1s - now())
    expect ask_as(cast.ann).status() == 429
    move_clock(1s)
    expect ask_as(cast.ann).status() == 201 and ask_as(cast.ann).status() == 429
  })
}
