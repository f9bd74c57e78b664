// What a ruling does to the totals.
import server/scenarios { kill, move_clock, start }
import ../main { with_server }
import ./replies { conflict_lines, current_numbers, history, quiet_lines, total_line }
import ./team { rule, rule_for, set_up_team, situation, Team, withdraw }

test "a ruling makes another agency's figure the total, until there's newer word" with scenarios {
  with_server(() => {
    Team { admin, dmc, red, .. } = set_up_team()
    _ = dmc.counts("lk.r", 100, 5h)
    chosen = red.counts("lk.r", 900, 4h)
    expect total_line(situation(admin)) == "100 fresh own_figure"
    expect conflict_lines(situation(admin)) == ["lk.r rejects 900, gap 800"]

    expect rule_for(admin, chosen).status() == 201
    expect total_line(situation(admin)) == "900 fresh own_figure"
    expect situation(admin, "lk").int_at("total.families") == 900
    expect current_numbers(admin, "lk.r") == [900, 100]
    expect conflict_lines(situation(admin)) == ["lk.r rejects 100 (set aside), gap 0"]

    _ = red.changes(chosen, 20, 3h)
    expect total_line(situation(admin)) == "920 fresh own_figure"
    expect conflict_lines(situation(admin)) == ["lk.r rejects 100 (set aside), gap 20"]

    newer = dmc.counts("lk.r", 950, 2h)
    expect total_line(situation(admin)) == "950 fresh own_figure"
    expect conflict_lines(situation(admin)) == ["lk.r rejects 920, gap 30"]

    _ = withdraw(dmc.client, newer)
    expect total_line(situation(admin)) == "920 fresh own_figure"
    expect conflict_lines(situation(admin)) == ["lk.r rejects 100 (set aside), gap 20"]

    kill()
    start([])
    expect total_line(situation(admin)) == "920 fresh own_figure"
    expect conflict_lines(situation(admin)) == ["lk.r rejects 100 (set aside), gap 20"]

    _ = rule(admin, "rules")
    expect total_line(situation(admin)) == "100 fresh own_figure"
    expect conflict_lines(situation(admin)) == ["lk.r rejects 920, gap 820"]
    expect situation(admin).json_at("rulings") == "[]"
    expect history(admin) == ["lk.r rules over", "lk.r figure over"]
  })
}

test "a ruling for the places holds whenever there's a figure inside" with scenarios {
  with_server(() => {
    Team { admin, dmc, gn, .. } = set_up_team()
    _ = dmc.counts("lk.r", 5_000, 2h)
    inside = gn.counts("lk.r.e", 300, 3h)
    _ = rule(admin, "places")
    expect total_line(situation(admin)) == "300 fresh places_inside, missing lk.r.k"
    expect conflict_lines(situation(admin)) == ["lk.r rejects 5000 (set aside), gap 0"]

    _ = withdraw(gn.client, inside)
    expect total_line(situation(admin)) == "5000 fresh own_figure"
    expect conflict_lines(situation(admin)).is_empty()

    _ = gn.counts("lk.r.k", 40, 1h)
    expect total_line(situation(admin)) == "40 fresh places_inside, missing lk.r.e"
  })
}

test "a ruling can choose a stale figure, and doesn't make the area quiet" with scenarios {
  with_server(() => {
    Team { admin, dmc, red, .. } = set_up_team()
    _ = red.counts("lk.r", 5, 40h)
    chosen = red.counts("lk.r", 900, 30h)
    _ = dmc.counts("lk.r", 100, 1h)
    _ = rule_for(admin, chosen)
    expect total_line(situation(admin)) == "900 stale own_figure"
    expect quiet_lines(situation(admin, "lk")) == ["lk.r.e unknown never", "lk.r.k unknown never"]

    _ = withdraw(red.client, chosen)
    expect total_line(situation(admin)) == "100 fresh own_figure"
    expect conflict_lines(situation(admin)) == ["lk.r rejects 5, gap 95"]
    expect history(admin) == ["lk.r figure over"]
  })
}

test "whatever the clock does, a ruling sets aside just what was received before it"
    with scenarios {
  with_server(() => {
    Team { admin, dmc, gn, .. } = set_up_team()
    (step, restarts) = (each(-5h, 0s, 5h), each(false, true))
    first = dmc.counts("lk.r", 100, 13h)
    chosen = gn.counts("lk.r", 900, 11h)
    for is_ruling in [true, false] {
      move_clock(step)
      if restarts {
        kill()
        start([])
      }

      reply = if is_ruling { rule_for(admin, chosen) } else { dmc.changes(first, 1, 12h) }
      expect reply.status() == 201
      expect situation(admin, "lk").int_at("total.families") == if is_ruling { 900 } else { 101 }
    }
  })
}

test "figures that are set aside don't raise a ruled figure, but later ones do" with scenarios {
  with_server(() => {
    Team { admin, dmc, gn, .. } = set_up_team()
    chosen = dmc.counts("lk.r", 1_000, 5h)
    _ = gn.counts("lk.r.e", 900, 4h)
    _ = gn.counts("lk.r.k", 700, 4h)
    expect total_line(situation(admin)) == "1600 fresh places_inside"

    _ = rule_for(admin, chosen)
    expect total_line(situation(admin)) == "1000 fresh own_figure"
    expect conflict_lines(situation(admin)) == ["lk.r rejects 1600 (set aside), gap 0"]
    expect situation(admin, "lk.r.e").int_at("total.families") == 900

    _ = gn.counts("lk.r.e", 1_000, 2h)
    expect total_line(situation(admin)) == "1000 fresh own_figure"
    expect conflict_lines(situation(admin)) == ["lk.r rejects 1700, gap 700"]

    _ = gn.counts("lk.r.e", 1_001, 1h)
    expect total_line(situation(admin)) == "1701 fresh places_inside"
    expect conflict_lines(situation(admin)) == ["lk.r rejects 1000, gap 701"]
    expect history(admin) == ["lk.r figure standing"]
  })
}

test "a figure that's set aside inside a division doesn't displace its district's" with scenarios {
  with_server(() => {
    Team { admin, dmc, gn, red } = set_up_team()
    _ = dmc.counts("lk.r", 1_000, 5h)
    chosen = gn.counts("lk.r.e", 100, 8h)
    _ = gn.counts("lk.r.k", 2_000, 8h)
    _ = red.counts("lk.r.e.v1", 9_000, 1h)
    expect total_line(situation(admin)) == "11000 fresh places_inside, missing lk.r.e.v2"

    _ = rule_for(admin, chosen)
    expect total_line(situation(admin)) == "1000 fresh own_figure"
    expect conflict_lines(situation(admin))
      == ["lk.r rejects 2100, gap 1100", "lk.r.e rejects 9000 (set aside), gap 0"]
  })
}

test "a ruled figure is only raised to a places' total that's more than it" with scenarios {
  with_server(() => {
    Team { admin, dmc, gn, red } = set_up_team()
    chosen = gn.counts("lk.r", 100, 10h)
    _ = dmc.counts("lk.r.e", 50, 1h)
    _ = rule_for(admin, chosen)
    _ = red.counts("lk.r.e.v1", 500, 5h)
    expect total_line(situation(admin)) == "100 fresh own_figure"

    _ = gn.counts("lk.r.k", 60, 12h)
    expect total_line(situation(admin)) == "110 fresh places_inside"
  })
}

test "a ruled figure is only lowered once no better figure inside is set aside" with scenarios {
  with_server(() => {
    Team { admin, dmc, gn, .. } = set_up_team()
    chosen = gn.counts("lk.r", 1_000, 5h)
    _ = dmc.counts("lk.r.e", 30, 4h)
    _ = dmc.counts("lk.r.k", 40, 4h)
    expect total_line(situation(admin)) == "70 fresh places_inside"

    _ = rule_for(admin, chosen)
    _ = dmc.counts("lk.r.e", 31, 3h)
    expect total_line(situation(admin)) == "1000 fresh own_figure"

    _ = dmc.counts("lk.r.k", 41, 3h)
    expect total_line(situation(admin)) == "72 fresh places_inside"
  })
}

test "a figure that's set aside is never the recount that's used, and doesn't lower that"
    with scenarios {
  with_server(() => {
    Team { admin, dmc, gn, red } = set_up_team()
    _ = red.counts("lk.r", 5_000, 3h)
    _ = gn.counts("lk.r.k", 10, 3h)
    _ = rule_for(admin, dmc.counts("lk.r", 100, 5h))
    _ = gn.counts("lk.r.e", 101, 2h)
    expect total_line(situation(admin)) == "111 fresh places_inside"

    _ = red.counts("lk.r", 5_001, 1h)
    expect total_line(situation(admin)) == "5001 fresh own_figure"

    _ = gn.counts("lk.r.k", 11, 1h)
    expect total_line(situation(admin)) == "112 fresh places_inside"
  })
}
