import server/scenarios { as_user, kill, start }
import ./scenes { admin, except_until, refusal, submit, with_anns_machines, with_server }

test "an admin sets the policy, and it outlasts a crash" with scenarios {
  with_server(() => {
    stricter = admin().get("/policy").body.replace(`"critical":7`, `"critical":2`)
    expect scenes.signed_in("val", "approver").put("/policy", stricter).status() == 403
    expect admin().put("/policy", stricter).status() == 200
    kill()
    start([])
    expect scenes.signed_in("ann", "owner").get("/policy").int_at("internet.critical") == 2
  })
}

test "a policy can't give a worse risk more time" with scenarios {
  with_server(() => {
    usual = admin().get("/policy").body
    by_severity = admin().put("/policy", usual.replace(`"high":14`, `"high":6`))
    expect by_severity.status() == 400 and by_severity.contains("worse severity")
    by_exposure = admin().put("/policy", usual.replace(`"low":90`, `"low":181`))
    expect by_exposure.status() == 400 and by_exposure.contains("more exposed")
    expect admin().put("/policy", usual.replace(`"critical":7`, `"critical":-1`)).status() == 400
    expect admin().get("/policy").body == usual
  })
}

fn change_period(name: Str, from: Int, to: Int) {
  policy = admin().get("/policy").body.replace("\"{name}\":{from}", "\"{name}\":{to}")
  expect admin().put("/policy", policy).int_at(name) == to
}

test "a new return period applies only to later reports" with scenarios {
  with_anns_machines((scanner, _, today) => {
    (changed_before, status, age) = each((5, "overdue", 60), (1, "open", 5))
    _ = submit(scanner, today - 24h * 60, ["web-1 openssl CVE-1 high"])
    _ = submit(scanner, today - 24h * 50, ["web-1 openssl"])
    for days in [5, 1] {
      if days == changed_before { change_period("return_days", 30, 45) }
      _ = submit(scanner, today - 24h * days, ["web-1 openssl CVE-1 high"])
    }

    found = admin().get(scenes.first_finding(""))
    expect found.text_at("status") == status
      and found.text_at("first_seen") == "{today - 24h * age}"
  })
}

test "an exception outlasts its approver's key and a shorter limit" with scenarios {
  with_anns_machines((scanner, _, today) => {
    _ = submit(scanner, today - 24h * 40, ["web-1 openssl CVE-1 high"])
    (path, expires_at) = (scenes.first_finding(""), today + 24h * 60)
    issued = scenes.issue_key("val", "approver")
    expect except_until(as_user("val").with_login(issued), path, expires_at).status() == 200
    expect admin().delete("/keys/{issued.text_at("id")}").status() == 204
    change_period("max_exception_days", 90, 10)

    found = admin().get(path)
    expect found.text_at("status") == "excepted"
    expect found.text_at("exception.expires_at") == "{expires_at}"
    expect refusal(except_until(scenes.signed_in("wes", "approver"), path, expires_at))
      == "400 bad_expiry"
  })
}
