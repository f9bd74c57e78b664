// A situation's conflicts, and their gaps.
import server/scenarios
import ../main { with_server }
import ./replies { conflict_lines, history, total_line }
import ./team { rule, rule_for, set_posting, set_up_team, situation, Team, withdraw }

test "coordinators see the claims that disagree, and their reports" with scenarios {
  with_server(() => {
    Team { admin, dmc, gn, .. } = set_up_team()
    _ = dmc.counts("lk.r", 100)
    rival = gn.counts("lk.r", 300)
    village = gn.counts("lk.r.e.v1", 140, 1h)

    nation = situation(admin, "lk")
    expect nation.int_at("conflicts.size") == 1 and nation.text_at("conflicts.0.area") == "lk.r"
    expect nation.int_at("conflicts.0.chosen.families") == 100
    expect nation.text_at("conflicts.0.rejected.0.basis") == "own_figure"
    expect nation.text_at("conflicts.0.rejected.0.reports.0") == rival.text_at("id")
    expect nation.text_at("conflicts.0.rejected.1.basis") == "places_inside"
    expect nation.text_at("conflicts.0.rejected.1.reports.0") == village.text_at("id")
  })
}

test "a rejected claim says whether it's set aside, beside all that a subtotal says"
    with scenarios {
  with_server(() => {
    Team { admin, dmc, gn, .. } = set_up_team()
    other = dmc.counts("lk.r", 100, 5h)
    _ = rule_for(admin, gn.counts("lk.r", 900, 4h))
    shown = situation(admin)
    expect shown.json_at("conflicts.0.rejected.0")
      == `{"area":"lk.r","families":100,"basis":"own_figure","status":"fresh","is_complete":true,`
        + `"sources":[{"source":"dmc","families":100}],"reports":[`
        + other.json_at("id")
        + `],"is_set_aside":true}`
    expect shown.body.count("is_set_aside") == 1

    _ = rule(admin, "rules")
    expect situation(admin).json_at("conflicts.0.rejected.0.is_set_aside") == "false"
  })
}

test "conflicts come largest gap first, so one that's been checked goes last" with scenarios {
  with_server(() => {
    Team { admin, dmc, gn, .. } = set_up_team()
    _ = dmc.counts("lk.r.e", 100, 2h)
    _ = gn.counts("lk.r.e", 110, 2h)
    chosen = dmc.counts("lk.r.k", 200, 2h)
    _ = gn.counts("lk.r.k", 700, 2h)
    expect conflict_lines(situation(admin))
      == ["lk.r.k rejects 700, gap 500", "lk.r.e rejects 110, gap 10"]

    caller = admin.with_header("idempotency-key", "checked")
    made = rule_for(caller, chosen)
    expect total_line(situation(admin)) == "300 fresh places_inside"
    expect conflict_lines(situation(admin))
      == ["lk.r.e rejects 110, gap 10", "lk.r.k rejects 700 (set aside), gap 0"]
    expect rule_for(caller, chosen).body == made.body

    _ = set_posting(admin, "nimal", "dmc", "lk.r.k")
    _ = set_posting(admin, "ravi", "gn", "lk.r.e")
    expect history(dmc.client, "lk.r.k") == ["lk.r.k figure standing"]
    expect gn.client.get("/floods/may/areas/lk.r.k/rulings").status() == 403
  })
}

test "a conflict's gap shows how far a figure has moved since it was checked" with scenarios {
  with_server(() => {
    Team { admin, dmc, red, .. } = set_up_team()
    _ = dmc.counts("lk.r", 100, 5h)
    checked = red.changes(red.counts("lk.r", 880, 4h), 20, 3h + 30m)
    _ = rule_for(admin, checked)
    expect conflict_lines(situation(admin)) == ["lk.r rejects 100 (set aside), gap 0"]

    _ = red.changes(checked, -10, 3h)
    expect total_line(situation(admin)) == "890 fresh own_figure"
    expect conflict_lines(situation(admin)) == ["lk.r rejects 100 (set aside), gap 10"]

    unchecked = red.counts("lk.r", 90_000, 1h)
    expect total_line(situation(admin)) == "90000 fresh own_figure"
    expect conflict_lines(situation(admin)) == ["lk.r rejects 100 (set aside), gap 89100"]

    _ = rule_for(admin, unchecked)
    expect conflict_lines(situation(admin)) == ["lk.r rejects 100 (set aside), gap 0"]
  })
}

test "a checked figure that moves makes no conflict, and only widens a gap while it's the total"
    with scenarios {
  with_server(() => {
    Team { admin, dmc, gn, red } = set_up_team()
    _ = rule_for(admin, gn.counts("lk.r.k", 900, 5h))
    _ = gn.counts("lk.r.k", 5_000, 4h)
    expect conflict_lines(situation(admin)).is_empty()

    _ = dmc.counts("lk.r.e", 100, 3h)
    _ = red.counts("lk.r.e", 600, 3h)
    _ = red.counts("lk.r.k", 5_001, 3h)
    expect conflict_lines(situation(admin))
      == ["lk.r.k rejects 5001, gap 4100", "lk.r.e rejects 600, gap 500"]

    wild = red.counts("lk.r.k", 10_000, 2h)
    expect conflict_lines(situation(admin))[0] == "lk.r.k rejects 10000, gap 5000"

    _ = withdraw(admin, wild)
    _ = dmc.counts("lk.r.k", 5_002, 1h)
    expect conflict_lines(situation(admin))[1] == "lk.r.k rejects 5000 and 5001, gap 2"
  })
}
