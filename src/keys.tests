import tasks
import server/scenarios { as_user, count_writes_containing, kill, start }
import ./scenes { admin, with_server }

test "a key outlasts a crash, and works until it's revoked" with scenarios {
  with_server(() => {
    issued = scenes.issue_key("ann", "owner")
    ann = as_user("ann").with_login(issued)
    kill()
    start([])
    expect ann.get("/machines").status() == 200
    expect count_writes_containing(issued.text_at("token")) == 0
    expect admin().get("/keys").text_at("items.0.id") == issued.text_at("id")

    expect admin().delete("/keys/{issued.text_at("id")}").status() == 204
    expect ann.get("/machines").status() == 401
    expect admin().delete("/keys/{issued.text_at("id")}").status() == 404
  })
}

test "only an admin issues keys, and no key is an admin's" with scenarios {
  with_server(() => {
    expect scenes.issue_key("eve", "admin").status() == 400
    for role in ["owner", "scanner", "approver"] {
      client = scenes.signed_in("root", role)
      expect client.post("/keys", `{"name":"eve","role":"approver"}`).status() == 403
      expect client.get("/keys").status() == 403
    }
  })
}

test "a report that races with its key's revocation is saved before it, or not at all"
    with scenarios {
  with_server(() => {
    issued = scenes.issue_key("nightly", "scanner")
    scanner = as_user("nightly").with_login(issued)
    body = scenes.report(scenes.now(), ["web ssl CVE-1 high"])
    [status, saved_by_then] = simulate(only: [], () => tasks.map_index(2, i => {
      if i == 0 { return scanner.post("/reports", body).status() }
      expect admin().delete("/keys/{issued.text_at("id")}").status() == 204
      admin().get("/reports").int_at("items.size")
    })) else panic("there are two tasks")

    expect (status, saved_by_then) is (201, 1) | (401, 0)
    expect admin().get("/reports").int_at("items.size") == saved_by_then
  })
}
