// Files generated reports, and after each one compares every area's situation with the model's.
import random
import ./ledger { Filing }
import ./model { Model, Row, paths }
import ./report { Amount, Report }
import ./samples { area_at }
import ./state { AreaRow, Flood, Source, Withdrawal }
import ./total { Status }

fn time_of(hour: Int) -> Moment { Moment.epoch() + 1h * hour }
fn id_of(position: Int) -> Text { position.zero_pad(3) }

fn empty_state() -> State {
  var state = State {}
  state.floods.put("may", Flood { name: "May", stale_after_hours: model.fresh_hours })
  for path in paths[1..] { state.areas.put(area_at(path), AreaRow { name: "Area" }) }
  for source, priority in model.priorities {
    state.sources.put("{source}", Source { name: "Agency", priority })
  }

  state
}

fn file(edit state: State, edit plain: Model, row: Row) {
  report = Report {
    area: area_at(row.path),
    source: "{row.source}",
    observed_at: time_of(row.hour),
    since: row.since.map(since => id_of(since)),
    families: row.families,
  }

  filing = Filing {
    id: id_of(plain.rows.size),
    flood: "may",
    officer: "nimal",
    now: time_of(plain.now),
  }

  if plain.accepts(row) {
    _ = ledger.file(edit state, filing, report)
    plain.rows.push(row)
  } else {
    expect ledger.file(edit state, filing, report) fails error.Error { .. }
  }
}

// The numbers are small and the times are close together, so that ties are common.
fn take_step(edit state: State, edit plain: Model, edit rng: random.Rng) {
  hour = plain.now - rng.below(5)
  choice = rng.below(10)
  if choice < 5 or plain.rows.is_empty() {
    path = paths[1 + rng.below(paths.size - 1)]
    return file(edit state, edit plain, Row {
      path,
      source: rng.below(3),
      hour,
      since: none,
      families: rng.below(9),
    })
  }

  id = rng.below(plain.rows.size)
  if choice < 8 {
    file(edit state, edit plain, Row {
      ..plain.rows[id],
      hour,
      since: id,
      families: rng.below(9) - 4,
      is_withdrawn: false,
    })
  } else if choice == 8 and plain.stands(id) {
    _ = ledger.withdraw(edit state, id_of(id), Withdrawal {
      by: "nimal",
      at: time_of(plain.now),
      reason: "wrong",
    })

    plain.rows[id].is_withdrawn = true
  } else {
    plain.now += 1
  }
}

fn expect_total(shown: TotalView, plain: Model, path: Str) {
  best = plain.best(path)
  expect shown.figures.map(figure => figure.reports.map(line => line.id))
    == best.figures.map(last => plain.chain(last).map(id => id_of(id)))
  expect shown.missing.is_empty() == best.is_complete
  if plain.is_unknown(path) {
    expect shown.families is none and shown.status == :unknown
    return
  }

  stale = best.figures.filter(id => plain.is_stale(id))
  expect shown.families == plain.families(best.figures)
  expect shown.families == shown.sources.sum(share => share.families)
  expect shown.stale_families == plain.families(stale)
  expect shown.status == if stale.is_empty() { Status.fresh } else { Status.stale }
}

// These hold however the figures are chosen.
fn expect_no_harm(shown: Situation, plain: Model) {
  accounted_for =
    shown.total.figures.map(figure => "{figure.area}") + shown.total.missing.map(area => "{area}")
  for path in paths {
    if model.children(path).is_empty() and path.starts_with("{shown.area}") {
      expect accounted_for.count(outer => path.starts_with(outer)) == 1
    }
  }

  claims = shown.conflicts.flat_map(conflict => conflict.rejected + [conflict.chosen])
  for subtotal in shown.places + claims {
    rows = subtotal.reports.map(id => plain.rows[id.to_int() else panic("a strange id")])
    expect subtotal.families
      == if rows.is_empty() { none } else { some(rows.sum(row => row.families)) }
  }
}

fn expect_conflicts_and_quiet(nation: Situation, plain: Model) {
  for path in paths {
    conflict = nation.conflicts.first_where(it => it.area == area_at(path))
    rejected = conflict.map(it => it.rejected.filter_map(other => other.families)) else []
    expect rejected == plain.rejected(path)

    status = nation.quiet.first_where(it => it.area == area_at(path))?.status
    if not plain.is_unknown(path) {
      expect status == if plain.is_lively(path) { none } else { some(Status.stale) }
    } else if path == "lk" or not plain.is_unknown(path.cut_last('.').0) {
      expect status == :unknown
    } else {
      expect status is none
    }
  }
}

test "every area's situation agrees with the model" (seed: u64) {
  set_time_limit(120s)
  var state = empty_state(), plain = Model {}, rng = random.new(seed)
  for _ in 0..40 {
    take_step(edit state, edit plain, edit rng)
    for path in paths {
      shown = describe(state, "may", area_at(path), time_of(plain.now))
      expect_total(shown.total, plain, path)
      expect_no_harm(shown, plain)
      if path == "lk" { expect_conflicts_and_quiet(shown, plain) }
    }
  }
}
