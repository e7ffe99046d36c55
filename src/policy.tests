import server/scenarios { kill, start }
import ./scenes { admin, with_server }

test "an admin sets the policy, and it outlasts a crash" with scenarios {
  with_server(() => {
    stricter = admin().get("/policy").body.replace(`"critical":7`, `"critical":2`)
    expect scenes.signed_in("val", "approver").put("/policy", stricter).status() == 403
    expect admin().put("/policy", stricter).status() == 200
    kill()
    start([])
    expect scenes.signed_in("ann", "owner").get("/policy").int_at("internet.critical") == 2
  })
}

test "a policy can't give a worse risk more time" with scenarios {
  with_server(() => {
    usual = admin().get("/policy").body
    by_severity = admin().put("/policy", usual.replace(`"high":14`, `"high":6`))
    expect by_severity.status() == 400 and by_severity.contains("worse severity")
    by_exposure = admin().put("/policy", usual.replace(`"low":90`, `"low":181`))
    expect by_exposure.status() == 400 and by_exposure.contains("more exposed")
    expect admin().put("/policy", usual.replace(`"critical":7`, `"critical":-1`)).status() == 400
    expect admin().get("/policy").body == usual
  })
}
