// These tests break each rule in `State.rules` on purpose. The routes never do, so nothing else
// would notice if a rule were weakened or removed.
import ./samples { area_at }

fn filed_in(path: Str, count_id: Str, since: Text? = none, source: Str = "dmc") -> Filed {
  now = Moment.epoch()
  report = Report { area: area_at(path), source, observed_at: now, since, families: 5 }
  Filed { flood: "may", officer: "nimal", received_at: now, report, count_id }
}

// Nimal reports for the DMC in lk.a, where he has filed a full count r1 and a change r2.
fn sample() -> State {
  var state = State {}
  state.floods.put("may", Flood { name: "May", stale_after_hours: 24 })
  for code in ["dmc", "ngo"] {
    state.sources.put(code, Source { name: "Agency", priority: 1 })
  }

  for path in ["lk.a", "lk.a.x", "lk.b"] {
    state.areas.put(area_at(path), AreaRow { name: "Area" })
  }

  state.postings.put("nimal", Posting { source: "dmc", areas: [area_at("lk.a")] })
  state.reports.put("r1", filed_in("lk.a.x", "r1"))
  state.reports.put("r2", filed_in("lk.a.x", "r1", "r1"))
  state
}

// Kamala is a coordinator.
fn is_allowed(user_id: Str, make_edit: fn(edit State)) -> Bool {
  is_allowed_in(sample(), user_id, make_edit)
}

fn is_allowed_in(before: State, user_id: Str, make_edit: fn(edit State)) -> Bool {
  role = if user_id == "kamala" { coordinator_role } else { 0 }
  var after = copy before, tx = saved_state.fake_tx(user_id, Moment.epoch(), role)
  make_edit(edit after)
  saved_state.run_rules(before, after, edit tx)
  tx.broken_rule is none
}

fn withdraw(edit state: State, id: Str) {
  withdrawal = Withdrawal { by: "someone", at: Moment.epoch(), reason: "a mistake" }
  _ = state.reports.update(id, filed => { filed.withdrawal = withdrawal })
}

test "only coordinators set things up" {
  user = each("kamala", "nimal")
  allowed = user == "kamala"
  expect is_allowed(user, state => state.floods.put("june", Flood {
    name: "June",
    stale_after_hours: 1,
  })) == allowed

  expect is_allowed(user, state => state.sources.put("dmc", Source { name: "DMC", priority: 9 }))
    == allowed
  expect is_allowed(user, state => state.areas.remove(area_at("lk.b"))) == allowed
  expect is_allowed(user, state => state.postings.remove("nimal")) == allowed
}

test "every area that's in use is connected to the nation" {
  expect not is_allowed("kamala", state => state.areas.put(area_at("lk.c.x"), AreaRow {
    name: "X",
  }))

  expect not is_allowed("kamala", state => state.areas.remove(area_at(each("lk.a", "lk.a.x"))))
}

test "officers report only for their own areas and agency" {
  expect is_allowed("nimal", state => state.reports.put("r3", filed_in("lk.a", "r3")))
  expect not is_allowed("kamala", state => state.reports.put("r3", filed_in("lk.a", "r3")))
  expect not is_allowed("nimal", state => state.reports.put("r3", filed_in("lk.b", "r3")))
  expect not is_allowed(
    "nimal",
    state => state.reports.put("r3", filed_in("lk.a", "r3", source: "ngo")),
  )
}

test "a report is withdrawn by its own agency or a coordinator, along with its changes" {
  expect is_allowed(each("nimal", "kamala"), state => withdraw(edit state, "r2"))
  expect not is_allowed("ravi", state => withdraw(edit state, "r2"))
  expect not is_allowed("nimal", state => withdraw(edit state, "r1"))
}

test "a report is never altered or removed" {
  expect not is_allowed("nimal", state => state.reports.remove("r2"))
  expect not is_allowed("nimal", state => {
    _ = state.reports.update("r2", filed => { filed.report.families = 6 })
  })
}

test "a withdrawal is never undone or rewritten" {
  var before = sample()
  withdraw(edit before, "r2")
  replacement = each(none, some(Withdrawal { by: "kamala", at: Moment.epoch(), reason: "another" }))
  expect not is_allowed_in(before, "kamala", state => {
    _ = state.reports.update("r2", filed => { filed.withdrawal = replacement })
  })
}

test "a change can't build on a report that has been withdrawn" {
  var before = sample()
  withdraw(edit before, "r2")
  expect is_allowed_in(
    before,
    "nimal",
    state => state.reports.put("r3", filed_in("lk.a.x", "r1", "r1")),
  )
  expect not is_allowed_in(
    before,
    "nimal",
    state => state.reports.put("r3", filed_in("lk.a.x", "r1", "r2")),
  )
}

test "a report fits the rows that it refers to" {
  expect is_allowed("nimal", state => state.reports.put("r3", filed_in("lk.a.x", "r1", "r2")))
  misfit = each(
    filed_in("lk.a.y", "r3"),
    filed_in("lk.a.x", "r1"),
    filed_in("lk.a", "r1", "r2"),
    filed_in("lk.a.x", "r2", "r2"),
    filed_in("lk.a.x", "r1", "r9"),
    Filed { ..filed_in("lk.a", "r3"), flood: "june" },
  )
  expect not is_allowed("nimal", state => state.reports.put("r3", misfit))
}

fn ruling_because(reason: Str) -> Ruling {
  Ruling {
    flood: "may",
    area: area_at("lk.a.x"),
    use: :figure,
    report: "r2",
    reason,
    by: "kamala",
    at: Moment.epoch(),
  }
}

test "only coordinators rule" {
  user = each("kamala", "nimal")
  expect is_allowed(user, state => state.rulings.put("r3", ruling_because("checked")))
    == (user == "kamala")
}

test "a ruling is never altered or removed" {
  var before = sample()
  before.rulings.put("r3", ruling_because("checked"))
  expect not is_allowed_in(before, "kamala", state => state.rulings.remove("r3"))
  expect not is_allowed_in(before, "kamala", state => state.rulings.put("r3", ruling_because("no")))
}

fn file_up_to(edit state: State, last: Int) {
  for number in 3..=last {
    state.reports.put("r{number}", filed_in("lk.a", "r{number}"))
  }
}

test "an officer files at most 100,000 reports in a flood" {
  set_time_limit(120s)
  expect is_allowed("nimal", state => file_up_to(edit state, 100_000))
  expect not is_allowed("nimal", state => file_up_to(edit state, 100_001))
}
