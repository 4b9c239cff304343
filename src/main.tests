// These tests run the real server on a simulated network, disk and clock. Each begins on
// 2027-03-01.
import json
import server/scenarios { Reply, TestClient, anonymous, as_user, kill, start }

with scenarios

fn with_server(scene: fn()) {
  scenarios.run(main, settings: ["ADMIN_NAME=admin", "ADMIN_PASSWORD=admin password"], scene)
}

fn log_in(name: Str) -> TestClient {
  as_user(name)
    .with_login(anonymous().post("/login", "name={name}&password={name}+password", :form))
}

fn add_user(admin: TestClient, name: Str, role: Str) -> Reply {
  user = json.object().put("name", name).put("password", "{name} password").put("role", role)
  admin.post("/users", user.finish())
}

// ---- Users

test "only the administrator adds users, and they outlast a crash" {
  with_server(() => {
    admin = log_in("admin")
    expect add_user(admin, "dana", "director").text_at("role") == "director"
    expect add_user(admin, "dana", "analyst").status() == 409
    expect add_user(admin, "eve", "emperor").status() == 400
    expect add_user(anonymous(), "eve", "director").status() == 401

    kill()
    start([])
    expect add_user(log_in("dana"), "eve", "director").status() == 403
  })
}
