// These tests run the real server on a simulated network, disk and clock.
import server/scenarios { TestClient, anonymous, as_user, kill, start }

fn with_server(scene: fn()) {
  scenarios.run(main, settings: ["ADMIN_NAME=admin", "ADMIN_PASSWORD=admin password"], scene)
}

fn log_in(name: Str) -> TestClient {
  as_user(name)
    .with_login(anonymous().post("/login", "name={name}&password={name}+password", :form))
}

test "a flood is saved, and survives a crash" with scenarios {
  with_server(() => {
    admin = log_in("admin")
    expect anonymous().put("/floods/may", `{"name":"May"}`).status() == 401
    expect admin.put("/floods/may", `{"name":"May","stale_after_hours":0}`).status() == 400
    expect admin.put("/floods/may", `{"name":"May"}`).status() == 200

    kill()
    start([])
    expect admin.get("/floods").json_at("floods")
      == `[{"code":"may","name":"May","stale_after_hours":24}]`
  })
}
