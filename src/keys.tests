import server/scenarios { as_user, count_writes_containing, kill, start }
import ./scenes { admin, with_server }

test "a key outlasts a crash, and works until it's revoked" with scenarios {
  with_server(() => {
    issued = scenes.issue_key("ann", "owner")
    ann = as_user("ann").with_login(issued)
    kill()
    start([])
    expect ann.get("/machines").status() == 200
    expect count_writes_containing(issued.text_at("token")) == 0
    expect admin().get("/keys").text_at("items.0.id") == issued.text_at("id")

    expect admin().delete("/keys/{issued.text_at("id")}").status() == 204
    expect ann.get("/machines").status() == 401
    expect admin().delete("/keys/{issued.text_at("id")}").status() == 404
  })
}

test "only an admin issues keys, and no key is an admin's" with scenarios {
  with_server(() => {
    expect scenes.issue_key("eve", "admin").status() == 400
    for role in ["owner", "scanner", "approver"] {
      client = scenes.signed_in("root", role)
      expect client.post("/keys", `{"name":"eve","role":"approver"}`).status() == 403
      expect client.get("/keys").status() == 403
    }
  })
}
