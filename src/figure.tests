import ./report { Amount, Report }
import ./samples { area_at, figure_of, full_count, one_day }

fn change(id: Str, earlier: Entry, families: Amount, later_by: Duration = 0s) -> Entry {
  observed_at = earlier.report.observed_at + later_by
  Entry { id, report: Report { ..earlier.report, since: earlier.id, families, observed_at } }
}

test "a figure is its full count plus its changes, and is as fresh as the last of them" {
  count = full_count("r1", "lk.a", 100, 30h)
  rise = change("r2", count, 20, 1h)
  figure = Figure([count, rise, change("r3", rise, -50, 20h)], 1, one_day())
  expect figure.families == 70 and figure.latest_id == "r3" and not figure.is_stale
}

test "reports that don't follow one another aren't a figure" {
  count = full_count("r1", "lk.a", 100)
  rise = change("r2", count, 20)
  expect is_chain([count, rise])
  expect not is_chain([]) and not is_chain([rise])
  expect not is_chain([count, full_count("r2", "lk.a", 100)])
  expect not is_chain([count, rise, change("r3", count, 5)])
  expect not is_chain([count, change("r2", count, 20, -1h)])
  expect not is_chain([count, Entry { ..rise, report: Report { ..rise.report, source: "ngo" } }])
  expect not is_chain([
    count,
    Entry { ..rise, report: Report { ..rise.report, area: area_at("lk.b") } },
  ])
}

test "a figure goes stale just after its time is up" {
  expect not figure_of("lk.a", 1, age: 24h).is_stale
  expect figure_of("lk.a", 1, age: 24h + 1ms).is_stale
}

fn expect_winner(winner: Frozen<Figure>, loser: Frozen<Figure>) {
  expect best_of([winner, loser])?.families == winner.families
  expect best_of([loser, winner])?.families == winner.families
}

test "a fresh figure beats a stale one from a more trusted source" {
  expect_winner(figure_of("lk.a", 1, 9, 23h), figure_of("lk.a", 2, 1, 25h))
}

test "among fresh figures priority decides, and then time" {
  expect_winner(figure_of("lk.a", 1, 1, 20h), figure_of("lk.a", 2, 2, 1h))
  expect_winner(figure_of("lk.a", 1, 2, 1h), figure_of("lk.a", 2, 2, 2h))
}

test "among stale figures time decides, and then priority" {
  expect_winner(figure_of("lk.a", 1, 2, 30h), figure_of("lk.a", 2, 1, 40h))
  expect_winner(figure_of("lk.a", 1, 1, 30h), figure_of("lk.a", 2, 2, 30h))
}

test "a tie goes to the report that was received last" {
  earlier = Figure([full_count("r1", "lk.a", 1)], 1, one_day())
  later = Figure([full_count("r2", "lk.a", 2, source: "ngo")], 1, one_day())
  expect_winner(Frozen.of(later), Frozen.of(earlier))
}
