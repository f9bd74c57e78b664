// A situation's total, and the choice between an area's own figures and its places'.
import server/scenarios { wait }
import ../main { with_server }
import ./replies { conflict_lines, total_line }
import ./team { add_areas, set_posting, set_up_team, situation, Team }

test "overlapping reports give one national total, which lists its reports" with scenarios {
  with_server(() => {
    Team { admin, dmc, gn, .. } = set_up_team()
    _ = add_areas(admin, ["lk.s", "lk.s.x"])
    _ = set_posting(admin, "ravi", "gn", "lk")
    expect situation(admin, "lk").json_at("total.families") == "null"
    expect situation(admin, "lk").text_at("total.status") == "unknown"

    _ = dmc.counts("lk.r.e.v1", 40)
    _ = gn.counts("lk.r", 300)
    district = dmc.counts("lk.r", 100)
    rise = dmc.changes(district, 20)
    expect situation(admin, "lk").json_at("total.missing") == `["lk.s"]`
    division = gn.counts("lk.s.x", 7)

    nation = situation(admin, "lk")
    expect nation.int_at("total.families") == 127 and nation.json_at("total.missing") == "[]"
    expect nation.json_at("total.sources")
      == `[{"source":"dmc","families":120},{"source":"gn","families":7}]`
    expect nation.text_at("total.figures.0.reports.0.id") == district.text_at("id")
    expect nation.text_at("total.figures.0.reports.1.id") == rise.text_at("id")
    expect nation.text_at("places.1.reports.0") == division.text_at("id")
    expect situation(admin, "lk.r.e").int_at("total.families") == 40

    expect situation(dmc.client, "lk").status() == 403
    expect situation(admin, "lk.c").status() == 404
  })
}

test "one flood's reports stay out of another's total" with scenarios {
  with_server(() => {
    Team { admin, dmc, .. } = set_up_team()
    _ = dmc.counts("lk.r", 100)
    expect admin.get("/floods/may-2/areas/lk").status() == 404
    _ = admin.put("/floods/may-2", `{"name":"Later in May"}`)
    expect admin.get("/floods/may-2/areas/lk").text_at("total.status") == "unknown"
  })
}

test "as time passes, a figure gives way to a fresher one, which then goes stale" with scenarios {
  with_server(() => {
    Team { admin, dmc, gn, .. } = set_up_team()
    _ = dmc.counts("lk.r", 100)
    wait(12h)
    _ = gn.counts("lk.r", 150)
    expect situation(admin, "lk").int_at("total.families") == 100

    wait(13h)
    expect situation(admin, "lk").int_at("total.families") == 150
    expect situation(admin, "lk").text_at("total.status") == "fresh"

    wait(12h)
    expect situation(admin, "lk").int_at("total.stale_families") == 150
    expect situation(admin, "lk").text_at("total.status") == "stale"

    _ = admin.put("/floods/may", `{"name":"May","stale_after_hours":48}`)
    expect situation(admin, "lk").int_at("total.families") == 100
  })
}

test "yesterday's district figure doesn't hide today's flood" with scenarios {
  with_server(() => {
    Team { admin, dmc, gn, .. } = set_up_team()
    _ = dmc.counts("lk.r", 100, 23h)
    _ = gn.counts("lk.r.e", 900, 1h)
    expect total_line(situation(admin)) == "900 fresh places_inside, missing lk.r.k"
    expect conflict_lines(situation(admin)) == ["lk.r rejects 100, gap 800"]

    _ = gn.counts("lk.r.k", 700, 1h)
    expect total_line(situation(admin)) == "1600 fresh places_inside"

    _ = dmc.counts("lk.r", 1_200, 1h)
    expect total_line(situation(admin)) == "1200 fresh own_figure"
    expect conflict_lines(situation(admin)) == ["lk.r rejects 1600, gap 400"]
  })
}

test "later figures from a less trusted source can raise a district's, but not lower it"
    with scenarios {
  with_server(() => {
    Team { admin, dmc, gn, .. } = set_up_team()
    _ = dmc.counts("lk.r", 100, 5h)
    _ = gn.counts("lk.r.e", 60, 1h)
    _ = gn.counts("lk.r.k", 30, 1h)
    expect total_line(situation(admin)) == "100 fresh own_figure"
    expect conflict_lines(situation(admin)) == ["lk.r rejects 90, gap 10"]

    _ = gn.counts("lk.r.k", 40, 1h)
    expect total_line(situation(admin)) == "100 fresh own_figure"
    expect conflict_lines(situation(admin)).is_empty()

    _ = gn.counts("lk.r.k", 41, 1h)
    expect total_line(situation(admin)) == "101 fresh places_inside"
    expect conflict_lines(situation(admin)) == ["lk.r rejects 100, gap 1"]
  })
}

test "a division's older figure doesn't hide a village's later one from the district"
    with scenarios {
  with_server(() => {
    Team { admin, dmc, gn, .. } = set_up_team()
    _ = dmc.counts("lk.r", 100, 5h)
    _ = gn.counts("lk.r.e", 300, 8h)
    expect total_line(situation(admin)) == "100 fresh own_figure"
    expect conflict_lines(situation(admin)) == ["lk.r rejects 300, gap 200"]

    _ = gn.counts("lk.r.e.v1", 150, 1h)
    expect total_line(situation(admin)) == "300 fresh places_inside, missing lk.r.k"
    expect conflict_lines(situation(admin)) == ["lk.r rejects 100, gap 200"]
    shown = situation(admin)
    expect shown.int_at("total.figures.size") == 1
    expect shown.text_at("total.figures.0.area") == "lk.r.e"
  })
}

test "one village doesn't displace a later count of its whole district" with scenarios {
  with_server(() => {
    Team { admin, dmc, gn, red } = set_up_team()
    _ = dmc.counts("lk.r", 100, 5h)
    _ = gn.counts("lk.r", 5_000, 1h)
    expect total_line(situation(admin)) == "100 fresh own_figure"

    _ = red.counts("lk.r.e.v1", 101, 2h)
    expect total_line(situation(admin)) == "5000 fresh own_figure"
    expect conflict_lines(situation(admin)) == ["lk.r rejects 100, gap 4900"]

    _ = gn.counts("lk.r.e.v1", 102, 30m)
    expect total_line(situation(admin)) == "5000 fresh own_figure"

    _ = red.counts("lk.r.k", 6_000, 30m)
    expect total_line(situation(admin)) == "6102 fresh places_inside, missing lk.r.e.v2"
  })
}

test "the best ranked of the later, higher counts is used when the best figure gives way"
    with scenarios {
  with_server(() => {
    Team { admin, dmc, gn, red } = set_up_team()
    _ = dmc.counts("lk.r", 100, 5h)
    _ = red.counts("lk.r.e.v1", 101, 2h)
    for (families, age) in [(5_000, 6h), (5_000, 5h), (50, 1h), (101, 1h)] {
      _ = gn.counts("lk.r", families, age)
      expect total_line(situation(admin)) == "101 fresh places_inside, missing lk.r.e.v2 and lk.r.k"
    }

    _ = red.counts("lk.r", 4_000, 1h)
    expect total_line(situation(admin)) == "4000 fresh own_figure"

    _ = gn.counts("lk.r", 3_000, 30m)
    expect total_line(situation(admin)) == "3000 fresh own_figure"
    expect conflict_lines(situation(admin)) == ["lk.r rejects 100 and 4000, gap 2900"]
  })
}
