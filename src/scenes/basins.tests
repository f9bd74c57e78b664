// Totals for several areas, such as a river basin's.
import json
import tasks
import server/scenarios { Reply, TestClient }
import ../main { with_server }
import ./replies { refusal, total_line }
import ./team {
  add_areas, rule_for, set_posting, set_up_team, situation, Team, total_for, withdraw,
}

// Adds two more districts, and lets the DMC and the GN report anywhere.
fn set_up_basin(has_red: Bool = true) -> Team {
  team = set_up_team(has_red)
  _ = add_areas(team.admin, ["lk.g", "lk.g.a", "lk.g.b", "lk.m"])
  _ = set_posting(team.admin, "nimal", "dmc", "lk")
  _ = set_posting(team.admin, "ravi", "gn", "lk")
  team
}

// Returns a line for each of the reply's places, such as "lk.r 460".
fn place_lines(reply: Reply) -> List<Text> {
  List.filled_by(reply.int_at("places.size"), at => {
    "{reply.text_at("places.{at}.area")} {reply.json_at("places.{at}.families")}"
  })
}

fn without_time(reply: Reply) -> Text {
  reply.body.replace(`"as_of":` + reply.json_at("as_of"), "")
}

// Returns a line such as "30, disputed by [lk.r 5000]".
fn dispute_line(coordinator: TestClient, areas: Str) -> Text {
  reply = total_for(coordinator, areas)
  larger = List.filled_by(reply.int_at("disputed_by.size"), at => {
    "{reply.text_at("disputed_by.{at}.area")} {reply.int_at("disputed_by.{at}.families")}"
  })

  "{reply.json_at("total.families")}, disputed by [{larger.join(", ")}]"
}

test "a basin's total adds up its areas', in whatever order they're listed" with scenarios {
  with_server(() => {
    Team { admin, dmc, gn, .. } = set_up_basin()
    _ = dmc.changes(dmc.counts("lk.r", 500, 5h), -40, 4h)
    _ = gn.counts("lk.g.a", 120, 2h)
    _ = gn.counts("lk.g.b", 70, 2h)

    before = Clock.now()
    basin = total_for(admin, "lk.r,lk.g.a")
    expect basin.text_at("flood") == "may"
    expect before <= json.decode<Moment>(basin.json_at("as_of")) <= Clock.now()
    expect total_line(basin) == "580 fresh"
    expect basin.json_at("total.sources")
      == `[{"source":"dmc","families":460},{"source":"gn","families":120}]`
    shown = json.parse(basin.body)
    figures = shown.at("total").at("figures").items().map(figure => {
      "{figure.at("area").text()} {figure.at("reports").items().map(it => it.at("families").int())}"
    })

    expect figures == ["lk.g.a [120]", "lk.r [500, -40]"]
    expect place_lines(basin) == ["lk.g.a 120", "lk.r 460"]
    for same in ["lk.g.a,lk.r", "lk.r%2Clk.g.a", "lk.r,lk.g.a,lk.r"] {
      expect without_time(total_for(admin, same)) == without_time(basin)
    }

    expect total_line(total_for(admin, "lk.g")) == "190 fresh"
    expect total_line(total_for(admin, "lk")) == "650 fresh, missing lk.m"
    for (area, basis) in [
      ("lk.g", `"places_inside"`),
      ("lk", `"places_inside"`),
      ("lk.r", `"own_figure"`),
      ("lk.r.e", "null"),
    ] {
      (alone, own) = (total_for(admin, area), situation(admin, area))
      expect own.json_at("total.basis") == basis and alone.json_at("places.0.basis") == basis
      expect alone.json_at("total") == own.json_at("total").replace("\"basis\":{basis},", "")
      expect place_lines(alone) == ["{area} {own.json_at("total.families")}"]
    }
  })
}

test "a basin's total shows what's stale and what's missing" with scenarios {
  with_server(() => {
    Team { admin, gn, .. } = set_up_basin()
    _ = gn.counts("lk.r.e.v1", 30, 30h)
    _ = gn.counts("lk.g.a", 120, 2h)
    basin = total_for(admin, "lk.r.e,lk.g.a,lk.m")
    expect total_line(basin) == "150 stale, missing lk.m and lk.r.e.v2"
    expect basin.int_at("total.stale_families") == 30
    expect basin.json_at("total.sources") == `[{"source":"gn","families":150}]`
    expect place_lines(basin) == ["lk.g.a 120", "lk.m null", "lk.r.e 30"]
  })
}

test "a silent basin is unknown, which isn't a count of zero" with scenarios {
  with_server(() => {
    Team { admin, gn, .. } = set_up_basin()
    expect total_line(total_for(admin, "lk.r,lk.g.a")) == "null unknown, missing lk.g.a and lk.r"
    _ = gn.counts("lk.g.a", 0, 1h)
    expect total_line(total_for(admin, "lk.r,lk.g.a")) == "0 fresh, missing lk.r"
  })
}

test "a basin's total follows a ruling for as long as that stands" with scenarios {
  with_server(() => {
    Team { admin, dmc, gn, red } = set_up_basin()
    _ = dmc.counts("lk.r", 100, 5h)
    chosen = red.counts("lk.r", 900, 4h)
    _ = gn.counts("lk.g.a", 120, 2h)
    expect total_for(admin, "lk.r,lk.g.a").int_at("total.families") == 220
    _ = rule_for(admin, chosen)
    expect total_for(admin, "lk.r,lk.g.a").int_at("total.families") == 1_020
    _ = withdraw(admin, chosen)
    expect total_for(admin, "lk.r,lk.g.a").int_at("total.families") == 220
  })
}

test "a listed area that's inside another is shown, but isn't added to it" with scenarios {
  with_server(() => {
    Team { admin, dmc, gn, .. } = set_up_basin()
    _ = dmc.counts("lk.r", 500, 1h)
    _ = gn.counts("lk.r.e.v1", 30, 30h)
    _ = gn.counts("lk.g.a", 120, 2h)
    basin = total_for(admin, "lk.r.e.v1,lk.g.a,lk.r,lk.r.k,lk.g")
    expect total_line(basin) == "620 fresh, missing lk.g.b"
    expect basin.json_at("total") == total_for(admin, "lk.g,lk.r").json_at("total")
    expect place_lines(basin)
      == ["lk.g 120", "lk.g.a 120", "lk.r 500", "lk.r.e.v1 30", "lk.r.k null"]
  })
}

test "a basin's areas are ordered part by part, as a situation's are" with scenarios {
  with_server(() => {
    Team { admin, .. } = set_up_basin()
    _ = add_areas(admin, ["lk.g-2"])
    basin = total_for(admin, "lk.g-2,lk.g.a")
    expect total_line(basin) == "null unknown, missing lk.g.a and lk.g-2"
    expect place_lines(basin) == ["lk.g.a null", "lk.g-2 null"]
  })
}

test "only a coordinator gets a basin's total, for 1 to 50 known areas" with scenarios {
  with_server(() => {
    Team { admin, red, .. } = set_up_basin()
    for areas in ["lk.r", ""] { expect total_for(red.client, areas).status() == 403 }
    expect admin.get("/floods/may/total").status() == 400
    expect total_for(admin, "lk.r&areas=lk.g").status() == 400
    for areas in ["", "lk.r,", ",lk.r", "lk.r,,lk.g", "nowhere,"] {
      expect refusal(total_for(admin, areas)) == "400 bad_areas"
    }

    for areas in ["lk.r,lk.nowhere", "lk.r,lk.r.nowhere", "LK.R", "lk.r,%20lk.g"] {
      expect total_for(admin, areas).status() == 404
    }

    expect admin.get("/floods/june/total?areas=lk.r").status() == 404

    villages = List.filled_by(51, at => "lk.g.b.v{at}")
    _ = add_areas(admin, villages.map(village => village[..]))
    expect total_for(admin, villages[..50].join(",")).int_at("places.size") == 50
    expect refusal(total_for(admin, villages.join(","))) == "400 bad_areas"
    expect refusal(total_for(admin, "lk.r,".repeat(50) + "lk.r")) == "400 bad_areas"
  })
}

test "a basin's total is of one moment, while reports keep arriving" with scenarios {
  with_server(() => {
    Team { admin, gn, .. } = set_up_basin(has_red: false)
    for area in ["lk.g.a", "lk.r"] { _ = gn.counts(area, 1, 2h) }
    _ = simulate(only: [], () => tasks.map_index(3, at => {
      for area in ["lk.g.a", "lk.r"] {
        if at == 0 {
          expect gn.counts(area, 10, 1h).status() == 201
          continue
        }

        // There's no moment at which only lk.r has its new count.
        basin = total_for(admin, "lk.r,lk.g.a")
        numbers = ["places.0", "places.1", "total"].map(part => basin.int_at("{part}.families"))
        expect numbers is [1, 1, 2] | [10, 1, 11] | [10, 10, 20]
      }
    }))
  })
}

test "a basin's total says that its district disagrees" with scenarios {
  with_server(() => {
    Team { admin, dmc, gn, .. } = set_up_team()
    _ = dmc.counts("lk.r", 5_000, 1h)
    _ = gn.counts("lk.r.e", 10, 20h)
    expect dispute_line(admin, "lk.r.e") == "10, disputed by []"

    _ = gn.counts("lk.r.k", 20, 20h)
    expect dispute_line(admin, "lk.r.e,lk.r.k") == "30, disputed by [lk.r 5000]"
    expect dispute_line(admin, "lk.r.e.v1") == "null, disputed by [lk.r 5000]"
    expect dispute_line(admin, "lk.r,lk.r.e") == "5000, disputed by []"
    expect dispute_line(admin, "lk,lk.r.e") == "5000, disputed by []"
    expect total_for(admin, "lk.r.e,lk.r.k").json_at("disputed_by")
      == total_for(admin, "lk.r").json_at("places")

    _ = gn.counts("lk.r.e.v1", 11, 21h)
    expect dispute_line(admin, "lk.r.k,lk.r.e.v1") == "31, disputed by [lk.r 5000, lk.r.e 10]"
  })
}

test "a basin's total says that a ruling on its district has set it aside" with scenarios {
  with_server(() => {
    Team { admin, dmc, red, .. } = set_up_team()
    chosen = dmc.counts("lk.r", 1_000, 5h)
    _ = red.counts("lk.r.e", 90_000, 4h)
    expect dispute_line(admin, "lk.r.e") == "90000, disputed by []"

    _ = rule_for(admin, chosen)
    expect dispute_line(admin, "lk.r.e") == "90000, disputed by [lk.r 1000]"
  })
}

test "a basin's total and its disputes are of one moment, while reports arrive" with scenarios {
  with_server(() => {
    Team { admin, dmc, gn, .. } = set_up_team(has_red: false)
    _ = dmc.counts("lk.r", 100, 1h)
    _ = simulate(only: [], () => tasks.map_index(3, at => {
      for families in [200, 50] {
        if at == 0 {
          expect gn.counts("lk.r.e", families, 2h).status() == 201
        } else {
          expect dispute_line(admin, "lk.r.e") is "null, disputed by []"
            | "200, disputed by [lk.r 100]" | "50, disputed by []"
        }
      }
    }))
  })
}
