// Helpers for tests that run the real server on a simulated network, disk and clock.
import json
import server/scenarios { Reply, TestClient, anonymous, as_user }
import ./main

pub fn with_server(scene: fn()) {
  scenarios.run(main.main, settings: ["ADMIN_NAME=ada", "ADMIN_PASSWORD=ada password"], scene)
}

pub fn signed_in(name: Str) -> TestClient {
  as_user(name)
    .with_login(anonymous().post("/login", "name={name}&password={name}+password", :form))
}

pub fn invite(admin: TestClient, name: Str, role: Str) -> Reply {
  admin.post("/people", json.object().put("name", name).put("role", role).finish())
}

pub fn join(name: Str, code: Str) -> Reply {
  anonymous()
    .post("/join", json.object().put("code", code).put("password", "{name} password").finish())
}

// Invites someone, who then joins and signs in.
pub fn hire(admin: TestClient, name: Str, role: Str) -> TestClient {
  expect join(name, invite(admin, name, role).text_at("code")).status() == 204
  signed_in(name)
}
