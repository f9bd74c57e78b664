// Filing full counts, and how reports are dated, kept and listed.
import json
import tasks
import server/scenarios { kill, move_clock, Reply, start, wait }
import ../main { with_server }
import ../report { Kind }
import ./replies { current_numbers, refusal, total_line }
import ./team { set_up_team, situation, Team, withdraw }

test "the full count that was observed last is current, whenever it arrives" with scenarios {
  with_server(() => {
    Team { dmc, .. } = set_up_team()
    _ = dmc.counts("lk.r", 100, 3h)
    expect dmc.counts("lk.r", 80, 1h).json_at("is_current") == "true"
    expect dmc.counts("lk.r", 90, 2h).json_at("is_current") == "false"
    expect current_numbers(dmc.client, "lk.r") == [80]
  })
}

test "a new full count replaces the previous one and its changes" with scenarios {
  with_server(() => {
    Team { dmc, .. } = set_up_team()
    first = dmc.counts("lk.r", 100, 3h)
    rise = dmc.changes(first, 20, 2h)
    _ = dmc.counts("lk.r", 70, 1h)
    expect current_numbers(dmc.client, "lk.r") == [70]
    expect dmc.changes(first, 1).text_at("error") == "replaced"
    expect dmc.changes(rise, 1).text_at("error") == "replaced"
  })
}

test "a delayed full count doesn't wipe out newer changes" with scenarios {
  with_server(() => {
    Team { admin, gn, .. } = set_up_team()
    rise = gn.changes(gn.counts("lk.r.e", 100, 30h), 400, 1h)
    for age in [29h, 30h] {
      reply = gn.counts("lk.r.e", 110, age)
      expect total_line(situation(admin)) == "500 fresh places_inside, missing lk.r.k"
      expect refusal(reply) == "409 overtaken"
      expect reply.text_at("message").contains(rise.text_at("observed_at"))
      expect reply.text_at("message").contains("up-to-date count")
    }

    expect admin.get("/floods/may/areas/lk.r.e/reports").int_at("reports.size") == 2

    older = gn.counts("lk.r.e", 90, 31h)
    expect older.status() == 201 and older.json_at("is_current") == "false"
    expect total_line(situation(admin)) == "500 fresh places_inside, missing lk.r.k"

    expect gn.counts("lk.r.e", 480, 1h).status() == 201
    expect total_line(situation(admin)) == "480 fresh places_inside, missing lk.r.k"
  })
}

test "a count that's sent again with no time replaces newer changes, unless it has its key"
    with scenarios {
  with_server(() => {
    Team { admin, gn, .. } = set_up_team()
    careful = gn.with_key("count")
    _ = gn.changes(careful.counts("lk.r", 100), 400)
    expect careful.counts("lk.r", 100).status() == 201
    expect total_line(situation(admin)) == "500 fresh own_figure"

    expect gn.counts("lk.r", 100).status() == 201
    expect total_line(situation(admin)) == "100 fresh own_figure"
  })
}

test "impossible counts and times are refused" with scenarios {
  with_server(() => {
    Team { dmc, .. } = set_up_team()
    expect dmc.counts("lk.r", -1).status() == 400
    expect dmc.counts("lk.r", 10_000_001).status() == 400
    expect dmc.counts("lk.r", 1, -6m).text_at("error") == "future_time"

    // A clock that's a little fast doesn't keep the next count from replacing this one.
    expect dmc.counts("lk.r", 10_000_000, -4m).status() == 201
    _ = dmc.counts("lk.r", 2)
    expect current_numbers(dmc.client, "lk.r") == [2]
  })
}

test "a new full count replaces the previous one after the server's clock is put right"
    with scenarios {
  with_server(() => {
    Team { admin, dmc, .. } = set_up_team()
    move_clock(5h)
    _ = dmc.counts("lk.r", 100)
    move_clock(-5h)
    _ = dmc.counts("lk.r", 900)
    expect situation(admin, "lk").int_at("total.families") == 900
  })
}

test "a full count with no time is never overtaken, even by a fast clock's change" with scenarios {
  with_server(() => {
    Team { admin, dmc, .. } = set_up_team()
    first = dmc.counts("lk.r", 100)
    move_clock(5h)
    _ = dmc.changes(first, 400)
    move_clock(-4h)
    expect dmc.counts("lk.r", 480).status() == 201
    expect situation(admin, "lk").int_at("total.families") == 480
  })
}

test "a count takes a fast clock's time, unless the wrongly dated report is withdrawn first"
    with scenarios {
  with_server(() => {
    Team { admin, dmc, .. } = set_up_team()
    move_clock(5h)
    misdated = dmc.counts("lk.r", 100)
    move_clock(-5h)

    if each(true, false) {
      expect withdraw(dmc.client, misdated).status() == 200
      _ = dmc.counts("lk.r", 120)
      wait(25h)
      expect total_line(situation(admin)) == "120 stale own_figure"
    } else {
      expect dmc.counts("lk.r", 120).text_at("observed_at") == misdated.text_at("observed_at")
      expect withdraw(dmc.client, misdated).status() == 200
      wait(25h)
      expect total_line(situation(admin)) == "120 fresh own_figure"
    }
  })
}

type ClockStep = Int where -86_400 <= it <= 86_400  // In seconds.
type Families = Int where 0 <= it <= 1_000

// Something that happens to the server, and then a report that brings the figure to `families`.
data Update { clock_step: ClockStep, restarts: Bool, kind: Kind, families: Families }
type Updates = List<Update> where it.size <= 8

test "whatever the server's clock does, the total is the one that was last reported" (
  updates: Updates,
) with scenarios {
  set_time_limit(120s)
  with_server(() => {
    Team { admin, dmc, .. } = set_up_team()
    var last = dmc.counts("lk.r", 0), families = 0
    for update in updates {
      move_clock(1s * update.clock_step)
      if update.restarts {
        kill()
        start([])
      }

      last = match update.kind {
        :full => dmc.counts("lk.r", update.families)
        :change => dmc.changes(last, update.families - families)
      }

      families = update.families
      expect last.status() == 201
      expect situation(admin, "lk").int_at("total.families") == families
    }
  })
}

// This runs many times, with a crash, a power loss, a full disk or a failed sync at each write.
test "whatever fails, an accepted report is kept and a retry doesn't file it twice" with scenarios {
  set_time_limit(120s)
  with_server(() => {
    Team { admin, dmc, .. } = set_up_team(has_red: false)
    areas = ["lk.r.e.v1", "lk.r.e.v2", "lk.r.k"]
    replies =
      simulate(() => tasks.map_index(3, at => dmc.with_key(areas[at]).counts(areas[at], 10)))

    saved = situation(admin, "lk")
    for reply in replies {
      if reply.end is :status(201) { expect saved.contains(reply.text_at("id")) }
    }

    for area in areas {
      expect dmc.with_key(area).counts(area, 10).status() == 201
      expect admin.get("/floods/may/areas/{area}/reports").int_at("reports.size") == 1
    }

    expect situation(admin, "lk").int_at("total.families") == 30
  })
}

// Returns a line for each report in the page, such as "90 not current".
fn report_lines(page: Reply) -> List<Text> {
  shown = json.parse(page.body)
  shown.at("reports").items().map(report => {
    status = if report.at("is_current").bool() { "current" } else { "not current" }
    "{report.at("families").int()} {status}"
  })
}

test "an area's reports are listed in pages, from the last that was received" with scenarios {
  with_server(() => {
    Team { dmc, gn, .. } = set_up_team()
    _ = dmc.counts("lk.r", 100, 3h)
    _ = gn.counts("lk.r", 200, 1h)
    _ = dmc.counts("lk.r", 90, 4h)

    path = "/floods/may/areas/lk.r/reports"
    page = gn.client.get("{path}?limit=2")
    expect report_lines(page) == ["90 not current", "200 current"]
    rest = gn.client.get("{path}?limit=2&from={page.text_at("next")}")
    expect report_lines(rest) == ["100 current"] and rest.json_at("next") == "null"

    expect gn.client.get("{path}?limit=200").status() == 200
    for limit in [0, 201] { expect gn.client.get("{path}?limit={limit}").status() == 400 }
  })
}
