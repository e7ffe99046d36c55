import server/scenarios { anonymous }
import ./scenes { with_server }

test "an admin describes a machine, under one spelling of its name" with scenarios {
  with_server(() => {
    reply = scenes.describe("Web-1.Example.", "ann", "internet")
    expect reply.body == `{"name":"web-1.example","owner":"ann","exposure":"internet"}`
    expect scenes.describe("web-1", "ann", "everywhere").status() == 400
    expect scenes.describe("web-1", "Ann B", "internet").status() == 400
    expect anonymous().put("/machines/a", `{"owner":"bo","exposure":"internal"}`).status() == 401
  })
}

test "an owner sees their own machines, for as long as they own them" with scenarios {
  with_server(() => {
    ann = scenes.signed_in("ann", "owner")
    for machine in ["a", "c"] { _ = scenes.describe(machine, "ann", "internal") }
    _ = scenes.describe("b", "bo", "internal")

    first = ann.get("/machines?limit=1")
    expect first.text_at("items.0.name") == "a"
    second = ann.get("/machines?limit=1&from={first.text_at("next")}")
    expect second.text_at("items.0.name") == "c" and second.json_at("next") == "null"
    expect ann.get("/machines/A").status() == 200 and ann.get("/machines/b").status() == 404
    expect scenes.signed_in("val", "approver").get("/machines").int_at("items.size") == 3
    expect scenes.signed_in("ann", "scanner").get("/machines").status() == 403

    _ = scenes.describe("a", "bo", "internal")
    expect ann.get("/machines/a").status() == 404
  })
}
