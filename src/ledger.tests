import ./samples { area_at, one_day }
import ./state { Source }

fn file_at(edit state: State, number: Int, since: Text?) {
  now = Moment.epoch()
  report = Report { area: area_at("lk.a"), source: "dmc", observed_at: now, since, families: 1 }
  _ = file(
    edit state,
    Filing { id: number.zero_pad(4), flood: "may", officer: "nimal", now },
    report,
  )
}

test "a full count takes 1,000 changes, and then another is needed" {
  var state = State {}
  file_at(edit state, 0, none)
  for number in 1..=1_000 { file_at(edit state, number, (number - 1).zero_pad(4)) }
  expect current_reports(state, "may", area_at("lk.a"), "dmc").size == 1_001
  expect file_at(edit state, 1_001, "1000") fails error.Error {
    status: 409,
    code: "too_many_changes",
    ..,
  }

  expect file_at(edit state, 1_001, "0999") fails error.Error {
    status: 409,
    code: "not_latest",
    ..,
  }

  file_at(edit state, 1_002, none)
  file_at(edit state, 1_003, "1002")
  expect current_reports(state, "may", area_at("lk.a"), "dmc").size == 2
}

// No proof follows the jump from one source to the next, and the model's codes are single digits.
test "every source is found, even if its code begins with another's" (counts: List<u8>) {
  codes: List<Text> = ["-", "0", "d", "d-", "d-2", "d0", "d2", "dmc", "z".repeat(40)]
  areas = [area_at("lk.a"), area_at("lk.a-2"), area_at("lk.a.d")]
  var state = State {}, filed = Set<(Area, Text)>()
  for code in codes {
    state.sources.put(code, Source { name: "Agency", priority: 1 })
  }

  for at, choice in counts {
    (area, source) = (areas[Int(choice) % 3], codes[Int(choice) / 3 % codes.size])
    now = Moment.epoch() + 1h * (at % 3)
    report = Report { area, source, observed_at: now, since: none, families: 1 }
    _ = file(edit state, Filing { id: "{at}", flood: "may", officer: "nimal", now }, report)
    filed.add((area, source))
  }

  for area in areas {
    expect current_figures(state, "may", area, one_day()).map(figure => figure.source)
      == codes.filter(code => filed.has((area, code)))
  }
}
