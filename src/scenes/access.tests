// Who may do what, and requests that are meant to break the server.
import json
import server/access_test { Customer }
import server/request_search
import server/scenarios { anonymous }
import ../main { with_server }
import ./replies { refusal, total_line }
import ./team {
  add_account, add_areas, log_in, Officer, rule, rule_for, set_posting, set_up_team, situation,
  Team, total_for, withdraw,
}

test "anyone can ask whether the server is up" with scenarios {
  with_server(() => { expect anonymous().get("/healthz").status() == 200 })
}

test "officers report and read only in their own areas, for their own agency" with scenarios {
  with_server(() => {
    Team { admin, dmc, gn, .. } = set_up_team()
    _ = add_areas(admin, ["lk.s", "lk.s.x"])
    _ = set_posting(admin, "ravi", "gn", "lk")
    reply = dmc.counts("lk.r.e.v1", 10)
    expect reply.status() == 201
    expect reply.text_at("source") == "dmc" and reply.text_at("officer") == "nimal"

    expect dmc.counts("lk.s.x", 10).status() == 403
    expect Officer { ..dmc, client: admin }.counts("lk.r", 10).status() == 403
    expect dmc.client.get("/floods/may/areas/lk.s/reports").status() == 403
    expect gn.counts("lk", 10).text_at("error") == "unknown_area"
    expect gn.counts("lk.c", 10).text_at("error") == "unknown_area"

    _ = set_posting(admin, "nimal", "dmc", "lk.r.e")
    expect dmc.counts("lk.r", 10).status() == 403
    expect admin.delete("/areas/lk.r.e.v1").status() == 409
  })
}

test "an officer can't look up or withdraw a report from another area" with scenarios {
  with_server(() => {
    Team { admin, dmc, gn, .. } = set_up_team()
    _ = add_areas(admin, ["lk.s", "lk.s.x"])
    _ = set_posting(admin, "ravi", "gn", "lk")
    report = gn.counts("lk.s", 1)
    expect dmc.client.get("/reports/{report.text_at("id")}").status() == 403
    expect withdraw(dmc.client, report).status() == 403
  })
}

test "a coordinator who's posted reports for that agency, whose officers can withdraw it"
    with scenarios {
  with_server(() => {
    Team { admin, dmc, gn, .. } = set_up_team()
    kamala = Officer { ..gn, client: add_account(admin, "kamala", "coordinator") }
    first = gn.counts("lk.r.e", 100, 2h)
    expect refusal(kamala.changes(first, 20, 1h)) == "403 not_your_area"

    _ = set_posting(admin, "kamala", "gn", "lk.r.e")
    rise = kamala.changes(first, 20, 1h)
    expect rise.status() == 201
    expect rise.text_at("source") == "gn" and rise.text_at("officer") == "kamala"
    expect total_line(situation(admin)) == "120 fresh places_inside, missing lk.r.k"

    expect withdraw(dmc.client, rise).status() == 403
    expect withdraw(gn.client, rise).status() == 200
    expect total_line(situation(admin)) == "100 fresh places_inside, missing lk.r.k"
  })
}

test "ancient times and huge ids are refused" with scenarios {
  with_server(() => {
    Team { admin, dmc, .. } = set_up_team()
    body = json.object().put("area", "lk.r").put("kind", "full").put("families", 5)
    ancient = body.put("observed_at", "0000-01-01T00:00:00+23:59").finish()
    expect dmc.client.post("/floods/may/reports", ancient).text_at("error") == "ancient_time"

    huge = "x".repeat(20_000)
    rise = json.object().put("area", "lk.r").put("kind", "change").put("families", 5)
    expect dmc.client.post("/floods/may/reports", rise.put("since", huge).finish()).status() == 400

    expect refusal(rule(admin, "figure", "lk.r", huge)) == "400 bad_report"

    // The server refuses a path of over 4,096 bytes.
    long = "x".repeat(4_000)
    expect admin.get("/reports/{huge}").status() == 414
    expect admin.get("/reports/{long}").status() == 404
    expect admin.get("/floods/{long}/areas/lk").status() == 404
    expect set_posting(admin, long, "dmc", "lk").status() == 404
  })
}

// To the next two tests, a customer is an officer with a district of their own.
fn set_up_customer(name: Str) -> Customer {
  admin = log_in("admin")
  _ = admin.put("/floods/may", `{"name":"May"}`)
  _ = admin.put("/sources/dmc", `{"name":"DMC","priority":1}`)
  _ = add_areas(admin, ["lk.{name}", "lk.{name}.x", "lk.{name}.spare"])
  _ = admin.delete("/areas/lk.{name}.spare")
  officer = Officer { client: add_account(admin, name, "officer"), start: Clock.now() }
  leaver = add_account(admin, "{name}2", "officer")
  for account in [name, "{name}2"] { _ = set_posting(admin, account, "dmc", "lk.{name}") }
  _ = rule_for(admin, officer.changes(officer.counts("lk.{name}", 10), -2))
  mistake = officer.counts("lk.{name}.x", 3)
  for use in ["rules", "places"] { _ = rule(admin, use, "lk.{name}") }
  _ = withdraw(officer.client, mistake)
  for list in ["reports", "rulings"] {
    _ = officer.client.get("/floods/may/areas/lk.{name}/{list}")
  }

  _ = situation(admin, "lk")
  _ = total_for(admin, "lk.{name}")

  Customer {
    people: [officer.client],
    staff: [admin],
    staff_only: [
      "/accounts/*",
      "PUT /floods/:code",
      "PUT /sources/:code",
      "POST /areas",
      "DELETE /areas/:area",
      "GET /floods/:flood/areas/:area",
      "GET /floods/:flood/total",
      "POST /floods/:flood/areas/:area/rulings",
    ],
    leavers: [
      (leaver, admin.new_request("PUT", "/accounts/{name}2/access", `{"is_disabled":true}`)),
    ],
  }
}

test "each route keeps officers to their own districts" with scenarios {
  set_time_limit(5m)
  access_test.run(with_server, set_up_customer, [:shared("/areas/*")])
}

test "no sequence of requests breaks a rule" (seed: request_search.Seed) with scenarios {
  set_time_limit(120s)
  request_search.run(with_server, seed, set_up_customer)
}
