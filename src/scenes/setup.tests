// Setting up floods, sources and areas.
import json
import tasks
import server/scenarios { anonymous, kill, start }
import ../main { with_server }
import ../state { Hours }
import ./replies { refusal, total_line }
import ./team { add_areas, log_in, set_up_team, situation, Team, withdraw }

test "a flood is saved, and survives a crash" with scenarios {
  with_server(() => {
    admin = log_in("admin")
    expect anonymous().put("/floods/may", `{"name":"May"}`).status() == 401
    expect admin.put("/floods/may", `{"name":"May","stale_after_hours":0}`).status() == 400
    expect admin.put("/floods/may", `{"name":"May"}`).status() == 200

    kill()
    start([])
    expect admin.get("/floods").json_at("floods")
      == `[{"code":"may","name":"May","stale_after_hours":24}]`
  })
}

test "renaming a flood doesn't change its total" with scenarios {
  with_server(() => {
    Team { admin, dmc, gn, .. } = set_up_team()
    _ = admin.put("/floods/may", `{"name":"May","stale_after_hours":6}`)
    _ = dmc.counts("lk.r", 100, 10h)
    _ = gn.counts("lk.r", 900, 1h)
    expect total_line(situation(admin)) == "900 fresh own_figure"

    expect admin.put("/floods/may", `{"name":"Monsoon"}`).body
      == `{"code":"may","name":"Monsoon","stale_after_hours":6}`
    expect admin.put("/floods/may", `{"name":"Monsoon","stale_after_hours":null}`).status() == 400
    expect total_line(situation(admin)) == "900 fresh own_figure"

    _ = admin.put("/floods/may", `{"name":"Monsoon","stale_after_hours":24}`)
    expect total_line(situation(admin)) == "100 fresh own_figure"
    expect admin.put("/floods/june", `{"name":"June"}`).int_at("stale_after_hours") == 24
  })
}

// A request about one of two floods, which may leave the hours out.
data FloodEdit { is_june: Bool, hours: Hours? }
type FloodEdits = List<FloodEdit> where it.size <= 12

test "a flood keeps the hours that were last given for it" (edits: FloodEdits) with scenarios {
  with_server(() => {
    admin = log_in("admin")
    var given = Map<Text, Int>()
    for at, request in edits {
      code = if request.is_june { "june" } else { "may" }
      var body = json.object().put("name", "Name {at}")
      if request.hours is some(hours) {
        body = body.put("stale_after_hours", hours)
        given[code] = hours
      }

      reply = admin.put("/floods/{code}", body.finish())
      expect reply.text_at("name") == "Name {at}"
      expect reply.int_at("stale_after_hours") == (given.get(code) else 24)
      expect admin.get("/floods").body.contains(reply.body)
    }
  })
}

test "a flood keeps the hours that are given while it's being renamed" with scenarios {
  with_server(() => {
    admin = log_in("admin")
    _ = admin.put("/floods/may", `{"name":"May"}`)
    bodies = [`{"name":"Monsoon"}`, `{"name":"May","stale_after_hours":6}`, `{"name":"Rains"}`]
    _ = simulate(only: [], () => tasks.map_index(3, at => admin.put("/floods/may", bodies[at])))
    expect admin.get("/floods").int_at("floods.0.stale_after_hours") == 6
  })
}

test "a source's priority can be changed" with scenarios {
  with_server(() => {
    admin = log_in("admin")
    expect admin.put("/sources/dmc", `{"name":"DMC","priority":0}`).status() == 400
    expect admin.put("/sources/dmc", `{"name":"DMC","priority":2}`).status() == 200
    expect admin.put("/sources/dmc", `{"name":"DMC","priority":1}`).status() == 200
    expect admin.get("/sources").json_at("sources") == `[{"code":"dmc","name":"DMC","priority":1}]`
  })
}

test "a new priority applies at once to the reports that are already filed" with scenarios {
  with_server(() => {
    Team { admin, dmc, gn, .. } = set_up_team()
    _ = dmc.counts("lk.r", 100)
    _ = gn.counts("lk.r", 150)
    expect situation(admin, "lk").json_at("total.sources") == `[{"source":"dmc","families":100}]`

    _ = admin.put("/sources/dmc", `{"name":"DMC","priority":3}`)
    expect situation(admin, "lk").json_at("total.sources") == `[{"source":"gn","families":150}]`
  })
}

test "areas are added in any order, but only inside known areas" with scenarios {
  with_server(() => {
    admin = log_in("admin")
    expect add_areas(admin, ["lk.a.x.p", "lk.a", "lk.a.x"]).status() == 204
    expect add_areas(admin, ["lk.b", "lk.c.x"]).text_at("error") == "unknown_parent"
    expect add_areas(admin, ["lk"]).text_at("error") == "unknown_parent"
    expect add_areas(admin, ["lk.b", "lk.b"]).text_at("error") == "repeated_area"
    expect admin.get("/areas/lk").json_at("inside") == `[{"area":"lk.a","name":"Name of lk.a"}]`
    expect admin.get("/areas/lk.b").status() == 404

    expect admin.post("/areas", `{"areas":[{"area":"lk.a","name":"රත්නපුර"}]}`).status() == 204
    expect admin.get("/areas/lk.a").text_at("name") == "රත්නපුර"
    expect admin.get("/areas/lk.a").text_at("inside.0.area") == "lk.a.x"
  })
}

test "an area can be removed once it has no places inside it" with scenarios {
  with_server(() => {
    admin = log_in("admin")
    _ = add_areas(admin, ["lk.a", "lk.a.x"])
    expect admin.delete("/areas/lk.a").status() == 409
    expect admin.delete("/areas/lk.a.x").status() == 204
    expect admin.delete("/areas/lk.a").status() == 204
    expect admin.delete("/areas/lk.a").status() == 404
    expect admin.delete("/areas/lk").status() == 404
  })
}

test "loading a village can change a total, and it stays once it has had a report" with scenarios {
  with_server(() => {
    Team { admin, dmc, gn, .. } = set_up_team()
    _ = gn.counts("lk.r.e", 500, 5h)
    for (area, families) in [("lk.r.e.v1", 10), ("lk.r.e.v2", 20), ("lk.r.k", 5)] {
      _ = dmc.counts(area, families, 1h)
    }

    expect total_line(situation(admin)) == "35 fresh places_inside"
    _ = add_areas(admin, ["lk.r.e.v3"])
    expect total_line(situation(admin)) == "505 fresh places_inside"
    expect admin.delete("/areas/lk.r.e.v3").status() == 204
    expect total_line(situation(admin)) == "35 fresh places_inside"

    _ = add_areas(admin, ["lk.r.e.v3"])
    expect withdraw(dmc.client, dmc.counts("lk.r.e.v3", 7)).status() == 200
    expect refusal(admin.delete("/areas/lk.r.e.v3")) == "409 in_use"
    expect total_line(situation(admin)) == "505 fresh places_inside"
  })
}
