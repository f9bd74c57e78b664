// Withdrawing reports.
import tasks
import server/scenarios
import ../main { with_server }
import ./replies { refusal, total_line }
import ./team { set_up_team, situation, Team, withdraw }

test "a withdrawn report and its changes stop counting, but stay on record" with scenarios {
  with_server(() => {
    Team { admin, dmc, gn, .. } = set_up_team()
    first = dmc.counts("lk.r", 100)
    mistake = dmc.counts("lk.r", 9_000)
    rise = dmc.changes(dmc.changes(mistake, 5), 5)
    expect withdraw(gn.client, mistake).status() == 403
    expect withdraw(dmc.client, mistake).int_at("withdrawn.size") == 3
    expect situation(admin, "lk").int_at("total.families") == 100
    expect withdraw(dmc.client, rise).text_at("error") == "withdrawn"
    expect dmc.changes(rise, 1).text_at("error") == "withdrawn"
    expect admin.get("/reports/{rise.text_at("id")}").text_at("withdrawal.by") == "nimal"

    expect withdraw(admin, dmc.changes(first, 30)).status() == 200
    expect situation(admin, "lk").int_at("total.families") == 100
    expect withdraw(admin, first).status() == 200
    expect situation(admin, "lk").text_at("total.status") == "unknown"
  })
}

test "once a change is withdrawn, the next one names the report before it" with scenarios {
  with_server(() => {
    Team { admin, gn, .. } = set_up_team()
    first = gn.counts("lk.r.e", 100, 5h)
    mistake = gn.changes(first, 20, 4h)
    _ = withdraw(gn.client, mistake)
    expect refusal(gn.changes(mistake, 30, 2h)) == "409 withdrawn"
    expect gn.changes(first, 30, 2h).status() == 201
    expect total_line(situation(admin)) == "130 fresh places_inside, missing lk.r.k"
  })
}

test "withdrawing a count can bring back a delayed, older one" with scenarios {
  with_server(() => {
    Team { admin, dmc, .. } = set_up_team()
    _ = dmc.changes(dmc.counts("lk.r", 100, 30h), 400, 2h)
    newest = dmc.counts("lk.r", 480, 1h)
    _ = dmc.counts("lk.r", 110, 27h)
    expect total_line(situation(admin)) == "480 fresh own_figure"

    _ = withdraw(admin, newest)
    expect total_line(situation(admin)) == "110 stale own_figure"
  })
}

test "a change that races with its report's withdrawal doesn't count" with scenarios {
  with_server(() => {
    Team { admin, dmc, .. } = set_up_team(has_red: false)
    _ = dmc.counts("lk.r", 100)
    mistake = dmc.counts("lk.r", 9_000)
    _ = simulate(only: [], () => tasks.map_index(2, at => {
      if at == 0 { withdraw(admin, mistake) } else { dmc.changes(mistake, 5) }
    }))

    expect situation(admin, "lk").int_at("total.families") == 100
  })
}
