// Helpers for the tests that run the real server on a simulated network, disk and clock. Each scene
// starts on 2027-03-01.
import json
import server/scenarios { Reply, TestClient, anonymous, as_user }
import ./main

pub fn with_server(scene: fn()) {
  scenarios.run(main.main, settings: ["ADMIN_NAME=ada", "ADMIN_PASSWORD=ada password"], scene)
}

pub fn log_in(name: Str) -> TestClient {
  as_user(name)
    .with_login(anonymous().post("/login", "name={name}&password={name}+password", :form))
}

pub fn put_model(client: TestClient, model: Str, support_ends: Str) -> Reply {
  client.put("/models/{model}", json.object().put("support_ends", support_ends).finish())
}
