// Takes generated steps in two floods, and after each one compares every area's situation with the
// model's, and then a total for several areas.
import random
import ./figure { Figure }
import ./ledger { Filing }
import ./model { Model, Row, Ruled, Sum, paths }
import ./report { Kind, Report }
import ./ruling { Ruling, Use }
import ./samples { area_at, one_day }
import ./state { AreaRow, Filed, Flood, Source, Withdrawal }
import ./total { Status }
import ./views { Basis, FigureView, ReportLine, SourceShare }
import ./combined

fn time_of(hour: Int) -> Moment { Moment.epoch() + 1h * hour }
fn id_of(plain: Model, position: Int) -> Text { "{position.zero_pad(3)}/{plain.flood}" }
fn position_of(id: Str) -> Int { id.cut('/').0.to_int() else panic("a strange id") }

fn name_of(path: Str) -> Text {
  if path == "lk" { "Sri Lanka" } else { "Name of {path}" }
}

// Stores the flood's `stale_after_hours` and the sources' priorities, as the model has them.
fn put_settings(edit state: State, plain: Model) {
  state.floods.put(plain.flood, Flood { name: "Flood", stale_after_hours: plain.fresh_hours })
  for source, priority in plain.priorities {
    state.sources.put("{source}", Source { name: "Agency", priority })
  }
}

fn report_of(plain: Model, row: Row) -> Report {
  Report {
    area: area_at(row.path),
    source: "{row.source}",
    observed_at: time_of(row.hour),
    since: row.since.map(since => id_of(plain, since)),
    families: row.families,
  }
}

fn next_filing(plain: Model) -> Filing {
  Filing {
    id: id_of(plain, plain.rows.size),
    flood: plain.flood,
    officer: "nimal",
    now: time_of(plain.now),
  }
}

// Returns the figure that the program has for the row's source and area.
fn stored_figure(state: State, plain: Model, row: Row) -> Figure? {
  entries = ledger.current_reports(state, plain.flood, area_at(row.path), "{row.source}")
  if entries.is_empty() { none } else { Figure(entries, 1, one_day()) }
}

// This holds whichever reports are accepted.
fn expect_nothing_lost(before: Figure, after: Figure, row: Row) {
  if row.since is not none { expect after.families == before.families + row.families }
  expect after.observed_at >= before.observed_at
}

// Stores a report with no checks, as if it were in the data that an earlier version left.
fn inherit(edit state: State, edit plain: Model, row: Row) {
  Filing { id, flood, officer, now } = next_filing(plain)
  plain.rows.push(row)
  count_id = id_of(plain, plain.chain(plain.rows.size - 1)[0])
  state.reports.insert(id, Filed {
    flood,
    officer,
    received_at: now,
    report: report_of(plain, row),
    count_id,
  })
}

fn file(edit state: State, edit plain: Model, row: Row, edit rng: random.Rng) {
  figure = stored_figure(state, plain, row)
  _ = ledger.file(edit state, next_filing(plain), report_of(plain, row)) catch e {
    expect plain.refusal(row) == e.client_code()
    if plain.was_once_accepted(row) and rng.below(2) == 0 { inherit(edit state, edit plain, row) }
    return
  }

  expect plain.refusal(row) is none
  plain.rows.push(row)
  after = stored_figure(state, plain, row) else panic("the source has no figure")
  if figure is some(before) { expect_nothing_lost(before, after, row) }
}

fn withdraw(edit state: State, edit plain: Model, id: Int) {
  withdrawal = Withdrawal { by: "nimal", at: time_of(plain.now), reason: "wrong" }
  affected = plain.ids().filter(other => plain.is_unwithdrawn(other) and plain.chain(other).has(id))
  expect ledger.withdraw(edit state, id_of(plain, id), withdrawal).sorted()
    == affected.map(other => id_of(plain, other))
  plain.rows[id].is_withdrawn = true
}

// A ruling's id sorts after those of all that was received before it, and before the next report's.
fn ruling_id(plain: Model, position: Int, ruled: Ruled) -> Text {
  "{(ruled.rows_before - 1).zero_pad(3)}~{position.zero_pad(3)}/{plain.flood}"
}

fn ruling_of(plain: Model, ruled: Ruled) -> Ruling {
  Ruling {
    flood: plain.flood,
    area: area_at(ruled.path),
    use: Use.from_name(ruled.use) else panic("a strange use"),
    report: ruled.report.map(id => id_of(plain, id)),
    reason: "checked",
    by: "kamala",
    at: time_of(0),
  }
}

// Most rulings are on the area that the report is about, so that many are accepted.
fn rule(edit state: State, edit plain: Model, id: Int, edit rng: random.Rng) {
  path = if rng.below(6) == 0 { paths[rng.below(paths.size)] } else { plain.rows[id].path }
  use = ["figure", "figure", "figure", "places", "places", "rules"][rng.below(6)]
  report = if use == "figure" { some(id) } else { none }
  ruled = Ruled { path, use, report, rows_before: plain.rows.size }
  new_id = ruling_id(plain, plain.rulings.size, ruled)
  rulings.record(edit state, new_id, ruling_of(plain, ruled)) catch e {
    expect plain.ruling_refusal(ruled) == e.client_code()
    return
  }

  expect plain.ruling_refusal(ruled) is none
  plain.rulings.push(ruled)
}

// The numbers are small and the times are close together, so that ties are common.
fn take_step(edit state: State, edit plain: Model, edit other: Model, edit rng: random.Rng) {
  hour = plain.now - rng.below(5)
  choice = rng.below(12)
  if choice < 5 or plain.rows.is_empty() {
    path = paths[1 + rng.below(paths.size - 1)]
    count = Row { path, source: rng.below(3), hour, since: none, families: rng.below(9) }
    return file(edit state, edit plain, count, edit rng)
  }

  id = rng.below(plain.rows.size)
  if choice < 8 {
    row = Row { ..plain.rows[id], hour, since: id, families: rng.below(9) - 4, is_withdrawn: false }
    expect ledger.file(edit state, next_filing(other), report_of(plain, row)) fails error.Error {
      status: 400,
      ..,
    }

    file(edit state, edit plain, row, edit rng)
  } else if choice == 8 and plain.is_unwithdrawn(id) {
    withdraw(edit state, edit plain, id)
  } else if choice == 9 {
    plain.priorities[rng.below(3)] = 1 + rng.below(3)
    other.priorities = plain.priorities
    put_settings(edit state, plain)
  } else if choice == 10 {
    plain.fresh_hours = 1 + rng.below(6)
    put_settings(edit state, plain)
  } else {
    plain.now += 1
    other.now += 1
  }
}

fn expected_figure(plain: Model, last: Int) -> FigureView {
  FigureView {
    area: area_at(plain.rows[last].path),
    source: "{plain.rows[last].source}",
    families: plain.families([last]),
    observed_at: time_of(plain.rows[last].hour),
    is_stale: plain.is_stale(last),
    reports: plain.chain(last).map(id => ReportLine {
      id: id_of(plain, id),
      kind: if plain.rows[id].since is none { Kind.full } else { Kind.change },
      since: plain.rows[id].since.map(since => id_of(plain, since)),
      families: plain.rows[id].families,
      observed_at: time_of(plain.rows[id].hour),
    }),
  }
}

fn expected_subtotal(plain: Model, path: Str, sum: Sum) -> Subtotal {
  var expected = Subtotal {
    area: area_at(path),
    families: none,
    basis: none,
    status: :unknown,
    is_complete: sum.is_complete,
    sources: plain.shares(sum.figures)
      .map(((source, families)) => SourceShare { source: "{source}", families }),
    reports: sum.figures.flat_map(last => plain.chain(last)).map(id => id_of(plain, id)),
  }

  if not sum.figures.is_empty() {
    is_own = sum.figures.all(id => plain.rows[id].path == path)
    expected.families = plain.families(sum.figures)
    expected.basis = if is_own { Basis.own_figure } else { Basis.places_inside }
    expected.status = if sum.figures.any(id => plain.is_stale(id)) { :stale } else { :fresh }
  }

  expected
}

fn expected_total(plain: Model, path: Str) -> TotalView {
  best = plain.best(path)
  Subtotal { families, basis, status, sources, .. } = expected_subtotal(plain, path, best)
  TotalView {
    families,
    basis: some(basis),
    status,
    stale_families: plain.families(best.figures.filter(id => plain.is_stale(id))),
    missing: plain.missing(path).map(absent => area_at(absent)),
    sources,
    figures: best.figures.map(last => expected_figure(plain, last)),
  }
}

fn expected_conflict(plain: Model, path: Str) -> ConflictView? {
  rejected = plain.rejected(path).map(other => RejectedView {
    subtotal: Flat(expected_subtotal(plain, path, other)),
    is_set_aside: plain.is_set_aside(path, other),
  })

  if rejected.is_empty() { return none }
  chosen = expected_subtotal(plain, path, plain.best(path))
  ConflictView { area: area_at(path), name: name_of(path), chosen, rejected, gap: plain.gap(path) }
}

// Returns how `path` is listed among the quiet areas in the situation for `top`.
fn expected_quiet(plain: Model, top: Str, path: Str) -> QuietArea? {
  if plain.is_lively(path) or (path != top and plain.is_unknown(path.cut_last('.').0)) {
    return none
  }

  QuietArea {
    area: area_at(path),
    name: name_of(path),
    status: if plain.is_unknown(path) { Status.unknown } else { Status.stale },
    last_heard: plain.last_heard(path).map(hour => time_of(hour)),
    covered_by: plain.covered_by(top, path).map(outer => area_at(outer)),
  }
}

fn expected_ruling(plain: Model, path: Str) -> RulingView? {
  position = try plain.standing(path)
  Ruling { area, use, report, reason, by, at, .. } = ruling_of(plain, plain.rulings[position])
  id = ruling_id(plain, position, plain.rulings[position])
  RulingView { id, area, use, report, reason, by, at, is_standing: true }
}

fn expect_as_in_model(shown: Situation, plain: Model, path: Str) {
  expect (shown.flood, shown.area, shown.name, shown.as_of)
    == (plain.flood, area_at(path), name_of(path), time_of(plain.now))
  expect shown.total == expected_total(plain, path)
  expect shown.total.missing.is_empty() == plain.best(path).is_complete
  expect shown.places
    == model.children(path).map(child => expected_subtotal(plain, child, plain.best(child)))
  expect shown.conflicts == plain.by_gap(path).filter_map(inner => expected_conflict(plain, inner))
  expect shown.quiet == model.within(path).filter_map(inner => expected_quiet(plain, path, inner))
  expect shown.rulings == model.within(path).filter_map(inner => expected_ruling(plain, inner))
}

// Each of the smallest places in these areas is either counted or missing, and only once.
fn expect_accounted_for_once(shown: TotalView, areas: [Text]) {
  accounted_for = shown.figures.map(figure => "{figure.area}") + shown.missing.map(area => "{area}")
  for path in paths {
    if model.children(path).is_empty() and areas.any(area => path.starts_with(area)) {
      expect accounted_for.count(outer => path.starts_with(outer)) == 1
    }
  }
}

// These hold however the figures are chosen.
fn expect_no_harm(shown: Situation, plain: Model) {
  expect_accounted_for_once(shown.total, ["{shown.area}"])

  claims = shown.conflicts.flat_map(conflict => {
    conflict.rejected.map(other => other.subtotal.value) + [conflict.chosen]
  })

  for subtotal in shown.places + claims {
    rows = subtotal.reports.map(id => plain.rows[position_of(id)])
    expect subtotal.families
      == if rows.is_empty() { none } else { some(rows.sum(row => row.families)) }
  }
}

// An area's own figure never hides a flood that has grown since, and is only ever lowered by
// figures that all outrank it and leave no place out. Those that are set aside do neither.
fn expect_no_undercount(shown: Situation, plain: Model) {
  own = plain.best_own("{shown.area}") else return
  inside = shown.places.flat_map(place => place.reports).map(id => position_of(id))
  figures = inside.filter(id => not inside.any(next => plain.rows[next].since == id))
  families = shown.total.families else panic("an area that has reported has a total")
  heeded = figures.filter(id => not plain.is_ruled_out("{shown.area}", id))
  expect families >= plain.families(heeded.filter(id => plain.rows[id].hour > plain.rows[own].hour))
  if families < plain.families([own]) {
    expect shown.total.missing.is_empty() and figures.all(id => plain.rank(id) > plain.rank(own))
    expect heeded == figures
  }
}

// A few places never displace an area that has been counted again, and found to have more.
fn expect_no_recount_displaced(shown: Situation, plain: Model) {
  path = "{shown.area}"
  best = plain.best_own(path) else return
  families = shown.total.families else panic("an area that has reported has a total")
  for id in plain.own(path) {
    if plain.rows[id].hour > plain.rows[best].hour and not plain.sets_aside(path, id) {
      expect shown.total.missing.is_empty() or families >= plain.families([id])
    }
  }
}

// The areas come in any order, and may repeat or overlap.
fn expect_combined_as_in_model(state: State, plain: Model, edit rng: random.Rng) {
  listed = List.filled_by(1 + rng.below(4), _ => paths[rng.below(paths.size)])
  shown =
    combined.describe(state, plain.flood, listed.map(path => area_at(path)), time_of(plain.now))
  expect (shown.flood, shown.as_of) == (plain.flood, time_of(plain.now))
  expect shown.places == paths
    .filter(path => listed.has(path))
    .map(path => expected_subtotal(plain, path, plain.best(path)))
  expect shown.disputed_by
    == plain.disputed_by(listed).map(path => expected_subtotal(plain, path, plain.best(path)))

  added = model.outermost(listed)
  parts = added.map(path => expected_total(plain, path))
  sum = Sum { figures: added.flat_map(path => plain.best(path).figures), is_complete: false }
  Subtotal { families, status, sources, .. } = expected_subtotal(plain, "lk", sum)
  expect shown.total == TotalView {
    families,
    basis: none,
    status,
    stale_families: parts.sum(part => part.stale_families),
    missing: parts.flat_map(part => part.missing).sorted_by(area => "{area}"),
    sources,
    figures: parts.flat_map(part => part.figures).sorted_by(figure => "{figure.area}"),
  }

  expect_accounted_for_once(shown.total, listed)
}

fn expect_all_is_well(state: State, floods: [Model], edit rng: random.Rng) {
  for plain in floods {
    for path in paths {
      shown = describe(state, plain.flood, area_at(path), time_of(plain.now))
      expect_as_in_model(shown, plain, path)
      expect_no_harm(shown, plain)
      expect_no_undercount(shown, plain)
      expect_no_recount_displaced(shown, plain)
      expect combined.describe(state, plain.flood, [shown.area], shown.as_of).total
        == TotalView { ..shown.total, basis: none }
    }

    expect_combined_as_in_model(state, plain, edit rng)
  }
}

test "every area's situation agrees with the model" (seed: u64, has_rulings: Bool) {
  set_time_limit(120s)

  // One code begins with the other, so that their reports are neighbours in the indexes.
  var floods = [Model { flood: "may", fresh_hours: 3 }, Model { flood: "may-2", fresh_hours: 2 }]
  var state = State {}, rng = random.new(seed)
  for path in paths[1..] {
    state.areas.put(area_at(path), AreaRow { name: name_of(path) })
  }

  for plain in floods { put_settings(edit state, plain) }

  for _ in 0..70 {
    // Most steps go to the first flood, so that one is crowded and the other is sparse.
    at = if rng.below(3) == 0 { 1 } else { 0 }
    floods.edit_two(
      at,
      1 - at,
      (plain, other) => take_step(edit state, edit plain, edit other, edit rng),
    )
    expect_all_is_well(state, floods, edit rng)

    if has_rulings and not floods[at].rows.is_empty() and rng.below(3) == 0 {
      rule(edit state, edit floods[at], rng.below(floods[at].rows.size), edit rng)
      expect_all_is_well(state, floods, edit rng)
    }
  }
}
