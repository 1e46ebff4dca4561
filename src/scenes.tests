// Helpers for the tests that run the real server on a simulated network, disk and clock.
import json
import server/scenarios { TestClient, anonymous, as_user }
import ./main

pub fn with_server(scene: fn()) {
  scenarios.run(
    main.main,
    settings: ["ADMIN_NAME=admin", "ADMIN_PASSWORD=admin secret phrase"],
    scene,
  )
}

pub fn logged_in(name: Str) -> TestClient {
  login = json.object().put("name", name).put("password", "{name} secret phrase").finish()
  as_user(name).with_login(anonymous().post("/login", login))
}

pub fn person(name: Str, roles: [Str]) -> Text {
  json.object()
    .put("name", name)
    .put("password", "{name} secret phrase")
    .put("roles", roles)
    .finish()
}

pub fn hire(name: Str, roles: [Str]) -> TestClient {
  expect logged_in("admin").post("/staff", person(name, roles)).status() == 201
  logged_in(name)
}
