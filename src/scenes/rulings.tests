// Making rulings, and listing them.
import json
import tasks
import server/scenarios
import ../main { with_server }
import ./replies { history, refusal, ruling_lines }
import ./team { add_account, rule, rule_for, set_posting, set_up_team, situation, Team, withdraw }

test "a ruling is answered with who made it, when and why" with scenarios {
  with_server(() => {
    Team { admin, dmc, gn, .. } = set_up_team()
    chosen = gn.counts("lk.r", 900, 4h)
    _ = dmc.counts("lk.r.e.v1", 5, 4h)
    before = Clock.now()
    made = rule_for(add_account(admin, "kamala", "coordinator"), chosen)
    expect made.status() == 201
    expect made.body
      == json.object()
        .put("id", made.text_at("id"))
        .put("area", "lk.r")
        .put("use", "figure")
        .put("report", chosen.text_at("id"))
        .put("reason", "checked by phone")
        .put("by", "kamala")
        .put("at", made.text_at("at"))
        .put("is_standing", true)
        .finish()
    expect before <= json.decode<Moment>(made.json_at("at")) <= Clock.now()

    places = rule(admin, "places")
    expect places.json_at("is_standing") == "true" and not places.body.contains("report")
    expect rule(admin, "rules").json_at("is_standing") == "false"
    expect refusal(rule(admin, "rules")) == "409 nothing_to_rule"
  })
}

test "a ruling is refused unless it names a current figure, or has something to change"
    with scenarios {
  with_server(() => {
    Team { admin, gn, .. } = set_up_team()
    _ = admin.put("/floods/june", `{"name":"June"}`)
    first = gn.counts("lk.r", 100, 5h)
    last = gn.changes(first, 20, 4h)
    id = last.text_at("id")
    expect refusal(rule_for(admin, first)) == "409 not_latest"
    expect rule_for(gn.client, last).status() == 403
    expect refusal(rule(admin, "figure", "lk.r.e", id)) == "400 bad_report"
    expect refusal(rule(admin, "figure")) == "400 bad_report"
    expect refusal(rule(admin, "figure", report: "nothing")) == "400 bad_report"
    expect refusal(rule(admin, "places", report: id)) == "400 bad_report"
    expect refusal(rule(admin, "rules", report: id)) == "400 bad_report"
    expect refusal(rule(admin, "places")) == "409 nothing_to_rule"
    expect refusal(rule(admin, "rules")) == "409 nothing_to_rule"
    expect refusal(rule(admin, "places", "lk")) == "409 nothing_to_rule"
    expect rule(admin, "figure", "lk.c").status() == 404
    expect rule(admin, "guess").status() == 400

    body = json.object().put("use", "figure").put("report", id)
    good = body.put("reason", "checked").finish()
    expect refusal(admin.post("/floods/june/areas/lk.r/rulings", good)) == "400 bad_report"
    expect admin.post("/floods/july/areas/lk.r/rulings", good).status() == 404
    for reason in ["", "x".repeat(501)] {
      reply = admin.post("/floods/may/areas/lk.r/rulings", body.put("reason", reason).finish())
      expect reply.status() == 400
    }

    for path in ["may/areas/lk", "may/areas/lk.r", "may/areas/lk.r.e", "june/areas/lk.r"] {
      expect admin.get("/floods/{path}/rulings").body == `{"rulings":[],"next":null}`
    }

    longest = body.put("reason", "ර".repeat(500)).finish()
    expect admin.post("/floods/may/areas/lk.r/rulings", longest).status() == 201
  })
}

test "a ruling can't choose a report that was withdrawn or replaced" with scenarios {
  with_server(() => {
    Team { admin, gn, .. } = set_up_team()
    first = gn.counts("lk.r", 100, 5h)
    second = gn.counts("lk.r", 200, 4h)
    expect refusal(rule_for(admin, first)) == "409 not_latest"
    _ = withdraw(admin, second)
    expect refusal(rule_for(admin, second)) == "409 not_latest"
    expect rule_for(admin, first).status() == 201
    _ = withdraw(admin, first)
    expect refusal(rule_for(admin, first)) == "409 not_latest"
  })
}

test "a ruling ends with its report, and an earlier one doesn't come back" with scenarios {
  with_server(() => {
    Team { admin, dmc, gn, .. } = set_up_team()
    _ = rule_for(admin, dmc.counts("lk.r", 100, 5h))
    first = gn.counts("lk.r", 200, 5h)
    _ = rule_for(admin, gn.changes(first, 20, 4h))
    _ = gn.counts("lk.r", 300, 3h)
    expect history(admin) == ["lk.r figure standing", "lk.r figure over"]

    _ = withdraw(gn.client, first)
    expect history(admin) == ["lk.r figure over", "lk.r figure over"]
    expect refusal(rule(admin, "rules")) == "409 nothing_to_rule"
  })
}

test "an area's rulings are listed in pages, for those who may read its reports" with scenarios {
  with_server(() => {
    Team { admin, dmc, gn, .. } = set_up_team()
    _ = admin.put("/floods/june", `{"name":"June"}`)
    first = rule_for(admin, gn.counts("lk.r", 100, 5h))
    _ = rule_for(admin, gn.counts("lk.r.e", 50, 5h))
    _ = rule(admin, "rules")
    last = rule(admin, "places")
    expect history(dmc.client) == ["lk.r places standing", "lk.r rules over", "lk.r figure over"]
    expect history(admin, "lk.r.e") == ["lk.r.e figure standing"] and history(admin, "lk") == []
    expect ruling_lines(admin.get("/floods/june/areas/lk.r/rulings")) == []

    page = admin.get("/floods/may/areas/lk.r/rulings?limit=2")
    expect page.int_at("rulings.size") == 2 and page.json_at("rulings.0") == last.body
    rest = admin.get("/floods/may/areas/lk.r/rulings?limit=2&from={page.text_at("next")}")
    expect rest.text_at("rulings.0.id") == first.text_at("id") and rest.json_at("next") == "null"

    _ = set_posting(admin, "nimal", "dmc", "lk.r.e")
    expect refusal(dmc.client.get("/floods/may/areas/lk.r/rulings")) == "403 not_your_area"
    expect admin.get("/floods/july/areas/lk.r/rulings").status() == 404
    expect admin.get("/floods/may/areas/lk.c/rulings").status() == 404
  })
}

test "a situation shows the rulings that stand on its area, or anywhere inside it" with scenarios {
  with_server(() => {
    Team { admin, gn, .. } = set_up_team()
    for area in ["lk.r.k", "lk.r.e.v2", "lk.r.e"] { _ = rule_for(admin, gn.counts(area, 10, 1h)) }

    _ = rule(admin, "rules", "lk.r.e")
    _ = gn.counts("lk.r", 5, 1h)
    made = rule(admin, "places")
    expect ruling_lines(situation(admin, "lk"))
      == ["lk.r places standing", "lk.r.e.v2 figure standing", "lk.r.k figure standing"]
    expect situation(admin, "lk").json_at("rulings.0") == made.body
    expect ruling_lines(situation(admin, "lk.r.e")) == ["lk.r.e.v2 figure standing"]
  })
}

test "of simultaneous rulings to go back to the rules, exactly one is accepted" with scenarios {
  with_server(() => {
    Team { admin, gn, .. } = set_up_team(has_red: false)
    _ = rule_for(admin, gn.counts("lk.r", 100, 5h))
    replies = simulate(only: [], () => tasks.map_index(3, _ => rule(admin, "rules")))
    expect replies.all(reply => reply.status() == 201 or refusal(reply) == "409 nothing_to_rule")
    expect replies.count(reply => reply.status() == 201) == 1
    expect history(admin) == ["lk.r rules over", "lk.r figure over"]
  })
}

test "whatever fails, an accepted ruling is kept and a retry doesn't make it twice" with scenarios {
  set_time_limit(120s)
  with_server(() => {
    Team { admin, gn, .. } = set_up_team(has_red: false)
    areas = ["lk.r.e", "lk.r.k"]
    chosen = areas.map(area => gn.counts(area, 10, 1h))
    callers = areas.map(area => admin.with_header("idempotency-key", area))
    replies = simulate(() => tasks.map_index(2, at => rule_for(callers[at], chosen[at])))

    for at, area in areas {
      if replies[at].end is :status(201) {
        expect admin.get("/floods/may/areas/{area}/rulings").json_at("rulings.0")
          == replies[at].body
      }

      expect rule_for(callers[at], chosen[at]).status() == 201
      expect history(admin, area) == ["{area} figure standing"]
    }
  })
}
