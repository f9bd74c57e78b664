import ./samples { area_at }

fn file_at(edit state: State, number: Int, since: Text?) {
  now = Moment.epoch()
  report = Report { area: area_at("lk.a"), source: "dmc", observed_at: now, since, families: 1 }
  _ = file(
    edit state,
    Filing { id: number.zero_pad(4), flood: "may", officer: "nimal", now },
    report,
  )
}

test "a full count takes 1,000 changes, and then another is needed" {
  var state = State {}
  file_at(edit state, 0, none)
  for number in 1..=1_000 { file_at(edit state, number, (number - 1).zero_pad(4)) }
  expect current_reports(state, "may", area_at("lk.a"), "dmc").size == 1_001
  expect file_at(edit state, 1_001, "1000") fails error.Error { status: 409, .. }

  file_at(edit state, 1_002, none)
  file_at(edit state, 1_003, "1002")
  expect current_reports(state, "may", area_at("lk.a"), "dmc").size == 2
}
