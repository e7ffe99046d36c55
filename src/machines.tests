import server/scenarios { anonymous }
import ./scenes { with_server }

test "an admin describes a machine, under one spelling of its name" with scenarios {
  with_server(() => {
    reply = scenes.describe("Web-1.Example.", "ann", "internet")
    expect reply.body == `{"name":"web-1.example","owner":"ann","exposure":"internet"}`
    expect scenes.describe("web-1", "ann", "everywhere").status() == 400
    expect scenes.describe("web-1", "Ann B", "internet").status() == 400
    expect anonymous().put("/machines/a", `{"owner":"bo","exposure":"internal"}`).status() == 401
  })
}
