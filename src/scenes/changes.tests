// Filing changes since an earlier report.
import tasks
import server/scenarios
import ../main { with_server }
import ./replies { current_numbers, refusal, total_line }
import ./team { set_up_team, situation, Team, withdraw }

test "a change applies to the report that it names, so sending it twice adds it once"
    with scenarios {
  with_server(() => {
    Team { dmc, .. } = set_up_team()
    morning = dmc.counts("lk.r", 100)
    noon = dmc.changes(morning, 20)
    expect refusal(dmc.changes(morning, 20)) == "409 not_latest"
    expect current_numbers(dmc.client, "lk.r") == [20, 100]
    _ = dmc.changes(noon, -5)
    expect current_numbers(dmc.client, "lk.r") == [-5, 20, 100]
    expect refusal(dmc.changes(morning, 40)) == "409 not_latest"
    expect current_numbers(dmc.client, "lk.r") == [-5, 20, 100]
  })
}

test "a second change on one report doesn't wipe out the others" with scenarios {
  with_server(() => {
    Team { admin, gn, .. } = set_up_team()
    first = gn.counts("lk.r.e", 100, 5h)
    second = gn.changes(first, 20, 4h)
    last = gn.changes(second, 300, 3h)
    for since in [first, second] {
      reply = gn.changes(since, 20, 2h)
      expect total_line(situation(admin)) == "420 fresh places_inside, missing lk.r.k"
      expect refusal(reply) == "409 not_latest"
      expect reply.text_at("message").contains(last.text_at("id"))
      expect reply.text_at("message").contains(" 420 ")
    }

    expect admin.get("/floods/may/areas/lk.r.e/reports").int_at("reports.size") == 3

    careful = gn.with_key("rise")
    rise = careful.changes(last, 20, 2h)
    expect rise.status() == 201
    expect total_line(situation(admin)) == "440 fresh places_inside, missing lk.r.k"
    retry = careful.changes(last, 20, 2h)
    expect retry.status() == 201 and retry.body == rise.body
    expect total_line(situation(admin)) == "440 fresh places_inside, missing lk.r.k"
  })
}

test "a refused change is judged again when it's retried, and an accepted one isn't"
    with scenarios {
  with_server(() => {
    Team { admin, gn, .. } = set_up_team()
    first = gn.counts("lk.r", 100, 5h)
    mistake = gn.changes(first, 20, 4h)
    careful = gn.with_key("rise")
    expect refusal(careful.changes(first, 30, 3h)) == "409 not_latest"

    _ = withdraw(gn.client, mistake)
    rise = careful.changes(first, 30, 3h)
    expect rise.status() == 201
    retry = careful.changes(first, 30, 3h)
    expect retry.status() == 201 and retry.body == rise.body
    expect total_line(situation(admin)) == "130 fresh own_figure"
  })
}

test "a change has to follow its agency's report for the same flood and area" with scenarios {
  with_server(() => {
    Team { admin, dmc, gn, .. } = set_up_team()
    _ = admin.put("/floods/june", `{"name":"June"}`)
    first = dmc.counts("lk.r", 100, 1h)
    expect gn.changes(first, 1).text_at("error") == "bad_since"
    expect dmc.changes(first, 1, 2h).text_at("error") == "bad_since"

    since = `"since":` + first.json_at("id")
    for (flood, fields) in [
      ("may", `"area":"lk.r.e","kind":"change",` + since),
      ("june", `"area":"lk.r","kind":"change",` + since),
      ("may", `"area":"lk.r","kind":"full",` + since),
      ("may", `"area":"lk.r","kind":"change","since":"nothing"`),
    ] {
      reply = dmc.client.post("/floods/{flood}/reports", `{"families":1,` + fields + `}`)
      expect reply.text_at("error") == "bad_since"
    }

    no_since =
      dmc.client.post("/floods/may/reports", `{"area":"lk.r","kind":"change","families":1}`)
    expect no_since.text_at("error") == "bad_since"
  })
}

test "a change can't take a figure below zero or over the limit" with scenarios {
  with_server(() => {
    Team { dmc, .. } = set_up_team()
    fall = dmc.changes(dmc.counts("lk.r", 100), -60)
    expect dmc.changes(fall, -41).text_at("error") == "out_of_range"
    expect dmc.changes(fall, 9_999_961).text_at("error") == "out_of_range"
    expect dmc.changes(fall, -40).status() == 201
  })
}

test "of simultaneous changes on one report, exactly one is accepted" with scenarios {
  with_server(() => {
    Team { admin, dmc, .. } = set_up_team(has_red: false)
    first = dmc.counts("lk.r", 100)
    replies = simulate(only: [], () => tasks.map_index(3, at => dmc.changes(first, at + 1)))
    accepted = replies.filter(reply => reply.status() == 201)
    expect accepted.size == 1
    expect replies.all(reply => reply.status() == 201 or refusal(reply) == "409 not_latest")
    expect situation(admin, "lk").int_at("total.families") == 100 + accepted[0].int_at("families")
    expect admin.get("/floods/may/areas/lk.r/reports").int_at("reports.size") == 2
  })
}

test "changes and a full count that arrive together are never added to one another" with scenarios {
  with_server(() => {
    Team { admin, dmc, .. } = set_up_team(has_red: false)
    first = dmc.counts("lk.r", 100)
    rises = simulate(only: [], () => tasks.map_index(3, _ => dmc.changes(first, 20)))
    expect situation(admin, "lk").int_at("total.families") == 120

    rise = rises.first_where(reply => reply.status() == 201) else panic("none was accepted")
    _ = simulate(only: [], () => tasks.map_index(3, at => {
      if at == 1 { dmc.counts("lk.r", 70) } else { dmc.changes(rise, 5) }
    }))

    expect situation(admin, "lk").int_at("total.families") == 70
  })
}
