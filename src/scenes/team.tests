// The tests in this folder run the real server on a simulated network, disk and clock. These are
// the people in them, and the requests that they send.
import json
import server/scenarios { anonymous, as_user, Reply, TestClient }

pub fn try_login(name: Str) -> Reply {
  anonymous().post("/login", "name={name}&password={name}+password", :form)
}

pub fn log_in(name: Str) -> TestClient { as_user(name).with_login(try_login(name)) }

pub fn add_areas(coordinator: TestClient, paths: [Str]) -> Reply {
  areas = paths.map(path => json.object().put("area", path).put("name", "Name of {path}").finish())
  coordinator.post("/areas", "\{\"areas\":[{areas.join(",")}]}")
}

pub fn add_account(coordinator: TestClient, name: Str, role: Str) -> TestClient {
  body = json.object().put("name", name).put("password", "{name} password").put("role", role)
  expect coordinator.post("/accounts", body.finish()).status() == 201
  log_in(name)
}

pub fn set_posting(coordinator: TestClient, name: Str, source: Str, area: Str) -> Reply {
  areas: List<Text> = [area]
  body = json.object().put("source", source).put("areas", areas).finish()
  coordinator.put("/accounts/{name}/posting", body)
}

// A report's age is counted back from `start`, and not from when it's sent, so that times can tie.
// One with no age is sent with no time.
pub data Officer { client: TestClient, start: Moment }

pub fn Officer.time(self, age: Duration) -> Moment { @start - age }

pub fn Officer.counts(self, area: Str, families: Int, age: Duration? = none) -> Reply {
  @files(json.object().put("area", area).put("kind", "full").put("families", families), age)
}

pub fn Officer.changes(self, since: Reply, families: Int, age: Duration? = none) -> Reply {
  body = json.object().put("area", since.text_at("area")).put("kind", "change")
  @files(body.put("since", since.text_at("id")).put("families", families), age)
}

fn Officer.files(self, take body: json.Writer, age: Duration?) -> Reply {
  if age is some(known) { body = body.put("observed_at", "{@time(known)}") }
  @client.post("/floods/may/reports", body.finish())
}

pub fn Officer.with_key(self, key: Str) -> Officer {
  Officer { ..self, client: @client.with_header("idempotency-key", key) }
}

// The nation has one district, lk.r. Nimal reports there for the DMC, Ravi for the GN and Sunil for
// the Red Cross, which are trusted in that order.
pub data Team { admin: TestClient, dmc: Officer, gn: Officer, red: Officer }

// A race is tried in more orders if its test is short, so one that doesn't need the Red Cross can
// leave it out. That officer's requests then get 401.
pub fn set_up_team(has_red: Bool = true) -> Team {
  admin = log_in("admin")
  _ = admin.put("/floods/may", `{"name":"May"}`)
  _ = add_areas(admin, ["lk.r", "lk.r.e", "lk.r.e.v1", "lk.r.e.v2", "lk.r.k"])
  dmc = add_agency(admin, "dmc", priority: 1, officer: "nimal")
  gn = add_agency(admin, "gn", priority: 2, officer: "ravi")
  red = if has_red { add_agency(admin, "red", priority: 3, officer: "sunil") } else { anonymous() }
  now = Clock.now()
  Team {
    admin,
    dmc: Officer { client: dmc, start: now },
    gn: Officer { client: gn, start: now },
    red: Officer { client: red, start: now },
  }
}

fn add_agency(admin: TestClient, code: Str, priority: Int, officer: Str) -> TestClient {
  body = json.object().put("name", "Name of {code}").put("priority", priority)
  _ = admin.put("/sources/{code}", body.finish())
  client = add_account(admin, officer, "officer")
  _ = set_posting(admin, officer, code, "lk.r")
  client
}

pub fn withdraw(client: TestClient, report: Reply) -> Reply {
  client.post("/reports/{report.text_at("id")}/withdrawal", `{"reason":"wrong area"}`)
}

pub fn rule(client: TestClient, use: Str, area: Str = "lk.r", report: Text? = none) -> Reply {
  var body = json.object().put("use", use).put("reason", "checked by phone")
  if report is some(id) { body = body.put("report", id) }
  client.post("/floods/may/areas/{area}/rulings", body.finish())
}

// Rules for the figure that this report ends, in its own area.
pub fn rule_for(client: TestClient, report: Reply) -> Reply {
  rule(client, "figure", report.text_at("area"), report.text_at("id"))
}

pub fn situation(coordinator: TestClient, area: Str = "lk.r") -> Reply {
  coordinator.get("/floods/may/areas/{area}")
}

pub fn total_for(client: TestClient, areas: Str) -> Reply {
  client.get("/floods/may/total?areas={areas}")
}
