// The areas that a situation lists as quiet.
import server/scenarios
import ../main { with_server }
import ./replies { quiet_lines, total_line }
import ./team { add_areas, set_up_team, situation, Team }

test "silent areas are shown as stale or unknown" with scenarios {
  with_server(() => {
    Team { admin, dmc, .. } = set_up_team()
    _ = add_areas(admin, ["lk.s", "lk.s.x"])
    _ = dmc.counts("lk.r.e.v1", 5)
    last = dmc.counts("lk.r.k", 9, 25h)

    nation = situation(admin, "lk")
    expect nation.int_at("quiet.size") == 3
    expect nation.json_at("quiet.0")
      == `{"area":"lk.r.e.v2","name":"Name of lk.r.e.v2","status":"unknown","last_heard":null,"covered_by":null}`
    expect nation.text_at("quiet.1.area") == "lk.r.k"
      and nation.text_at("quiet.1.status") == "stale"
    expect nation.text_at("quiet.1.last_heard") == last.text_at("observed_at")
    expect nation.text_at("quiet.2.area") == "lk.s"
  })
}

test "a district isn't listed as quiet while its villages report" with scenarios {
  with_server(() => {
    Team { admin, gn, .. } = set_up_team()
    _ = gn.counts("lk.r.e", 50, 48h)
    _ = gn.counts("lk.r.e.v1", 60, 2h)
    _ = gn.counts("lk.r.e.v2", 70, 1h)
    expect total_line(situation(admin)) == "130 fresh places_inside, missing lk.r.k"
    expect quiet_lines(situation(admin, "lk"))
      == ["lk.r.e stale {gn.time(48h)}", "lk.r.k unknown never"]
  })
}

test "an area with no figure was last heard at the newest one anywhere inside it" with scenarios {
  with_server(() => {
    Team { admin, gn, .. } = set_up_team()
    _ = gn.counts("lk.r.e", 50, 48h)
    _ = gn.counts("lk.r.e.v1", 60, 40h)
    _ = gn.counts("lk.r.e.v2", 70, 30h)
    expect total_line(situation(admin)) == "130 stale places_inside, missing lk.r.k"
    expect quiet_lines(situation(admin, "lk")) == [
      "lk stale {gn.time(30h)}",
      "lk.r stale {gn.time(30h)}",
      "lk.r.e stale {gn.time(48h)}",
      "lk.r.e.v1 stale {gn.time(40h)}",
      "lk.r.e.v2 stale {gn.time(30h)}",
      "lk.r.k unknown never",
    ]
  })
}
