// A slow, plain version of the rules in SPEC.md and NOTES.md. It uses none of the program's code,
// so that a slip in one shows up as a difference. A Model is one flood, and knows of no other.
// Times are whole hours, and a report's id is its position in the list.

pub const paths: List<Text> = [
  "lk", "lk.a", "lk.a.x", "lk.a.x.p", "lk.a.x.q", "lk.a.y", "lk.b", "lk.b.x",
]

pub data Row {
  path: Text,
  source: Int,
  hour: Int,
  since: Int?,
  families: Int,
  is_withdrawn: Bool = false,
}

pub data Ruled {
  path: Text,
  use: Text,
  report: Int?,
  rows_before: Int,  // How many reports had been received when it was made.
}

pub data Model {
  flood: Text,
  fresh_hours: Int,
  priorities: List<Int> = [1, 2, 2],  // By source. Two of them tie.
  rows: List<Row> = [],
  rulings: List<Ruled> = [],
  now: Int = 0,
}

// A figure is known by its last report.
pub data Sum { figures: List<Int>, is_complete: Bool }

pub fn Model.chain(self, id: Int) -> List<Int> {
  if @rows[id].since is some(earlier) { @chain(earlier) + [id] } else { [id] }
}

pub fn Model.families(self, figures: [Int]) -> Int {
  figures.sum(figure => @chain(figure).sum(id => @rows[id].families))
}

pub fn Model.is_unwithdrawn(self, id: Int) -> Bool {
  @chain(id).all(link => not @rows[link].is_withdrawn)
}

pub fn Model.ids(self) -> List<Int> { List.filled_by(@rows.size, id => id) }

fn Model.newest(self, ids: [Int]) -> Int? { ids.max_by(id => (@rows[id].hour, id)) }

fn Model.current(self, path: Str, source: Int) -> Int? {
  ids = @ids()
    .filter(id => @rows[id].path == path and @rows[id].source == source and @is_unwithdrawn(id))
  count = try @newest(ids.filter(id => @rows[id].since is none))
  @newest(ids.filter(id => @chain(id)[0] == count))
}

fn Model.is_overtaken(self, count: Row) -> Bool {
  last = @current(count.path, count.source) else return false
  count.hour >= @rows[@chain(last)[0]].hour and count.hour < @rows[last].hour
}

// Returns the code that the report is refused with, or none if it's accepted.
pub fn Model.refusal(self, row: Row) -> Text? {
  since = row.since else return if @is_overtaken(row) { "overtaken" } else { none }
  if row.hour < @rows[since].hour { return "bad_since" }
  if not @is_unwithdrawn(since) { return "withdrawn" }
  current = @current(row.path, row.source) else panic("a report that isn't withdrawn has a count")
  if @chain(since)[0] != @chain(current)[0] { return "replaced" }
  if since != current { return "not_latest" }
  if @families([current]) + row.families < 0 { "out_of_range" } else { none }
}

// Whether an earlier version of the service would have stored this report, which is now refused.
pub fn Model.was_once_accepted(self, row: Row) -> Bool {
  since = row.since else return @refusal(row) == "overtaken"
  @refusal(row) == "not_latest" and @families([since]) + row.families >= 0
}

pub fn Model.own(self, path: Str) -> List<Int> {
  [0, 1, 2].filter_map(source => @current(path, source))
}

fn Model.has_figure_inside(self, path: Str) -> Bool {
  children(path).any(child => not @is_unknown(child))
}

// Returns the position of the ruling that stands on the area.
pub fn Model.standing(self, path: Str) -> Int? {
  newest = try @rulings.find_last_where(ruled => ruled.path == path)
  Ruled { use, report, .. } = @rulings[newest]
  if use == "rules" or (report is some(id) and not @is_unwithdrawn(id)) { none } else { newest }
}

// Returns the code that the ruling is refused with, or none if it's accepted.
pub fn Model.ruling_refusal(self, ruled: Ruled) -> Text? {
  if ruled.report is some(id) {
    if @rows[id].path != ruled.path { return "bad_report" }
    return if @own(ruled.path).has(id) { none } else { "not_latest" }
  }

  is_possible = if ruled.use == "places" {
    not @own(ruled.path).is_empty() and @has_figure_inside(ruled.path)
  } else {
    @standing(ruled.path) is not none
  }

  if is_possible { none } else { "nothing_to_rule" }
}

// Whether the ruling on the area sets this figure aside.
pub fn Model.sets_aside(self, path: Str, id: Int) -> Bool {
  ruled = @rulings[@standing(path) else return false]
  if id >= ruled.rows_before { return false }
  chosen = ruled.report else return @rows[id].path == path and @has_figure_inside(path)
  if @rows[id].path == path { return @rows[id].source != @rows[chosen].source }
  @rows[id].path.starts_with(path)
}

// Returns the best of the area's own figures that its ruling leaves.
pub fn Model.best_own(self, path: Str) -> Int? {
  @own(path).filter(id => not @sets_aside(path, id)).max_by(id => @rank(id))
}

pub fn Model.is_stale(self, id: Int) -> Bool { @rows[id].hour < @now - @fresh_hours }

// Higher is better.
pub fn Model.rank(self, id: Int) -> (Int, Int, Int, Int) {
  (hour, trust) = (@rows[id].hour, -@priorities[@rows[id].source])
  if @is_stale(id) { (0, hour, trust, id) } else { (1, trust, hour, id) }
}

pub fn children(path: Str) -> List<Text> {
  paths.filter(other => other.cut_last('.').0 == path and other != path)
}

pub fn Model.from_inside(self, path: Str) -> Sum {
  parts = children(path).map(child => @best(child))
  Sum {
    figures: parts.flat_map(part => part.figures),
    is_complete: not parts.is_empty() and parts.all(part => part.is_complete),
  }
}

// Whether the figure is set aside inside a ruled area that's `top`, or lies within it.
pub fn Model.is_ruled_out(self, top: Str, id: Int) -> Bool {
  within(top).any(ruled => ruled != @rows[id].path and @sets_aside(ruled, id))
}

fn Model.better_or_later_inside(self, path: Str, rival: Int) -> Int {
  children(path).sum(child => {
    counts = @best(child).figures is [only]
      and @rows[only].path == child
      and not @is_ruled_out(@rows[rival].path, only)
      and (@rank(only) > @rank(rival) or @rows[only].hour > @rows[rival].hour)
    if counts { @families(@best(child).figures) } else { @better_or_later_inside(child, rival) }
  })
}

fn Model.gives_way(self, own: Int, inside: Sum) -> Bool {
  path = @rows[own].path
  are_better = inside.figures.all(id => @rank(id) > @rank(own) and not @is_ruled_out(path, id))
  (inside.is_complete and are_better)
    or min(@better_or_later_inside(path, own), @families(inside.figures)) > @families([own])
}

pub fn Model.best(self, path: Str) -> Sum {
  inside = @from_inside(path)
  first = @best_own(path) else return inside
  for own in reverse @own(path).sorted_by(id => @rank(id)) {
    is_higher_recount = not @sets_aside(path, own)
      and @rows[own].hour > @rows[first].hour
      and @families([own]) > @families(inside.figures)
    if (own == first or is_higher_recount) and not @gives_way(own, inside) {
      return Sum { figures: [own], is_complete: true }
    }
  }

  inside
}

// Returns the claims that disagree with the area's best total.
pub fn Model.rejected(self, path: Str) -> List<Sum> {
  (best, inside) = (@families(@best(path).figures), @from_inside(path))
  var claims = @own(path).map(id => Sum { figures: [id], is_complete: true })
  if inside.is_complete or @families(inside.figures) > best { claims.push(inside) }
  claims.filter(other => @families(other.figures) != best)
}

pub fn Model.is_set_aside(self, path: Str, other: Sum) -> Bool {
  other.figures.all(id => @sets_aside(path, id))
}

pub fn Model.gap(self, path: Str) -> Int {
  var (gap, best) = (0, @families(@best(path).figures))
  for other in @rejected(path) {
    families = @families(other.figures)
    if not @is_set_aside(path, other) { gap = max(gap, max(families - best, best - families)) }
  }

  if @standing(path) is some(at) and @rulings[at].report is some(report) {
    is_total = @best(path).figures is [only] and only == @current(path, @rows[report].source)
    if is_total { gap = max(gap, (best - @families([report])).abs()) }
  }

  gap
}

// Returns the area and all the places inside it, in the order that their conflicts are listed.
pub fn Model.by_gap(self, path: Str) -> List<Text> {
  within(path).map(inner => (-@gap(inner), inner)).sorted().map(((_, inner)) => inner)
}

// Returns each source that's behind these figures, with its families.
pub fn Model.shares(self, figures: [Int]) -> List<(Int, Int)> {
  [0, 1, 2].filter_map(source => {
    own = figures.filter(id => @rows[id].source == source)
    if own.is_empty() { none } else { some((source, @families(own))) }
  })
}

pub fn Model.is_unknown(self, path: Str) -> Bool {
  paths.all(other => not other.starts_with(path) or @own(other).is_empty())
}

// Returns the area's own figures or, if it has none, all those anywhere inside it.
fn Model.judged_by(self, path: Str) -> List<Int> {
  if @own(path).is_empty() { within(path).flat_map(inner => @own(inner)) } else { @own(path) }
}

pub fn Model.is_lively(self, path: Str) -> Bool { @judged_by(path).any(id => not @is_stale(id)) }

// Returns the area and all the places inside it, with each before its own places.
pub fn within(path: Str) -> List<Text> { paths.filter(other => other.starts_with(path)) }

// Returns the largest areas that the best total says nothing about.
pub fn Model.missing(self, path: Str) -> List<Text> {
  if @is_unknown(path) { return [path] }
  if @uses_own_figure(path) { [] } else { children(path).flat_map(child => @missing(child)) }
}

pub fn Model.uses_own_figure(self, path: Str) -> Bool {
  @best(path).figures.any(id => @rows[id].path == path)
}

pub fn Model.last_heard(self, path: Str) -> Int? {
  @judged_by(path).map(id => @rows[id].hour).max()
}

// Returns the larger area whose figure stands in for `path` in the total for `top`.
pub fn Model.covered_by(self, top: Str, path: Str) -> Text? {
  used = @best(top).figures.map(id => @rows[id].path)
  used.first_where(outer => outer != path and path.starts_with(outer))
}

// Returns the listed areas that go into a total for several, in order.
pub fn outermost(listed: [Text], top: Str = "lk") -> List<Text> {
  if listed.has(top) { [top] } else { children(top).flat_map(child => outermost(listed, child)) }
}

// Returns the larger areas that dispute a total for those listed, in order.
pub fn Model.disputed_by(self, listed: [Text]) -> List<Text> {
  paths.filter(path => {
    listed.any(inner => within(path).has(inner))
      and not listed.any(outer => within(outer).has(path))
      and @rejected(path).has(@from_inside(path))
  })
}
