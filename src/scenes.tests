// Helpers for the tests that run the real server on a simulated network, disk and clock.
import json
import server/scenarios { Reply, TestClient, as_user }
import ./main

const admin_token = "a-long-token-for-the-admin"

pub fn with_server(scene: fn()) {
  scenarios.run(main.main, settings: ["ADMIN_TOKENS=root:{admin_token}"], scene)
}

pub fn admin() -> TestClient {
  as_user("root").with_header("authorization", "Bearer {admin_token}")
}

pub fn describe(machine: Str, owner: Str, exposure: Str) -> Reply {
  admin().put(
    "/machines/{machine}",
    json.object().put("owner", owner).put("exposure", exposure).finish(),
  )
}

pub fn issue_key(name: Str, role: Str) -> Reply {
  admin().post("/keys", json.object().put("name", name).put("role", role).finish())
}

pub fn signed_in(name: Str, role: Str) -> TestClient {
  as_user(name).with_login(issue_key(name, role))
}
