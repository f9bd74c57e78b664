// The routes by which coordinators rule on conflicts, and rulings as they're shown.
import error
import json { Json }
import server/http { Created, Reply, Request, Response, SignedIn, Staff }
import server/verbs { Verbs }
import ./area { Area }
import ./current { is_change_on, is_current_report, is_no_newer }
import ./ledger
import ./place { Place }
import ./requests { author, check_may_read, PageQuery, Reason }
import ./ruling { Ruling, Use }
import ./state { database, State }

pub fn add_routes(edit router: http.Router<Text>) {
  router.write("POST /floods/:flood/areas/:area/rulings", create)
  router.read("GET /floods/:flood/areas/:area/rulings", list)
}

pub data RulingView {
  id: Text,
  area: Area,
  use: Use,
  report: Text?,
  reason: Text,
  by: Text,
  at: Moment,
  is_standing: Bool,
}

pub RulingView is Json

fn view(state: State, id: Str, ruling: Ruling) -> RulingView {
  Ruling { flood, area, use, report, reason, by, at } = ruling
  is_standing = state.standing_ruling(flood, area) == id
  RulingView { id, area, use, report, reason, by, at, is_standing }
}

// Returns the rulings that stand on the place or anywhere inside it, each area before its places.
pub fn standing_in(state: State, place: Place) -> List<RulingView> {
  var found = List<RulingView>()
  if place.ruling is some(verdict) {
    ruling = state.rulings.get(verdict.id) else panic("rulings are never removed")
    found.push(view(state, verdict.id, ruling))
  }

  for inner in place.inside { found.append(standing_in(state, inner)) }
  found
}

data NewRuling is Json { use: Use, report: Text?, reason: Reason }

fn create(
  caller: Staff<Text>,
  request: Request,
  flood: Str,
  area: Area,
  new: NewRuling,
) -> Response {
  database.write(request, caller, (state, tx) => {
    if not (state.floods.has(flood) and state.has_area(area)) { fail error.not_found() }
    NewRuling { use, report, reason } = new
    error.check(
      (use is :figure) == (report is not none),
      "figure needs a report, and no other use takes one",
      code: "bad_report",
    )

    id = tx.new_id()
    ruling = Ruling { flood, area, use, report, reason, by: author(tx), at: tx.now }
    record(edit state, id, ruling)
    Created(view(state, id, ruling)).respond()
  })
}

// Stores the ruling, or fails if it can't be made.
pub fn record(edit state: State, id: Str, ruling: Ruling) {
  claim if fails { identical(state, old state) }
  claim identical(state, State { ..old state, rulings: state.rulings })
  claim if succeeds {
    state.rulings.row(id) == ruling and state.rulings.differs_only_at(old state.rulings, id)
  }

  // Only a figure that's current can be chosen, and only by its last report.
  claim if succeeds and (old state).has_linked_reports() and ruling.report is some(report) {
    is_current_report(old state, ruling.flood, report)
      and (old state).unwithdrawn(report) is some(filed)
      and filed.report.area == ruling.area
      and every other: Text {
        if is_change_on(old state, filed.count_id, other) {
          filed.report.since is not none and is_no_newer(old state, other, report)
        }
      }
  }

  Ruling { flood, area, .. } = ruling
  if ruling.report is some(report_id) {
    check_report(state, flood, area, report_id)
  } else if ruling.use is :places {
    if not has_figure_and_one_inside(state, flood, area) {
      fail error.conflict(
        "the area needs a figure of its own, and one inside it",
        code: "nothing_to_rule",
      )
    }
  } else if state.standing_ruling(flood, area) is none {
    fail error.conflict("no ruling stands on the area", code: "nothing_to_rule")
  }

  state.rulings.insert(id, ruling)
}

// Fails unless this is the last report of one source's current figure for the area.
fn check_report(state: State, flood: Str, area: Area, id: Str) {
  filed = state.reports.get(id) else fail bad_report()
  if filed.flood != flood or filed.report.area != area { fail bad_report() }
  if ledger.current_reports(state, flood, area, filed.report.source).last()?.id != id {
    fail error.conflict(
      "that isn't the last report of its source's current figure",
      code: "not_latest",
    )
  }
}

fn bad_report() -> error.Error {
  error.bad_request("report must be of this flood, and of exactly this area", code: "bad_report")
}

// Returns true if the area has a figure of its own, and some place anywhere inside it has one too.
fn has_figure_and_one_inside(state: State, flood: Str, area: Area) -> Bool {
  if ledger.first_source(state, flood, area) is none { return false }

  // An area's counts sort before those of its places, so it's enough to look at the last.
  counts = state.reports.all_by(it => it.counts)
  within = match area.level() {
    :nation => counts.under(flood)
    :district => counts.under((flood, area.district))
    :division => counts.under((flood, area.district, area.division))
    :village => return false
  }

  within.reversed().limit(1).values().any(last => last.report.area != area)
}

data RulingPage { rulings: List<RulingView>, next: Text? }
RulingPage is Json { writes_null = true }

// Lists the rulings on exactly this area, from the last that was made.
fn list(
  caller: SignedIn<Text>,
  request: Request,
  flood: Str,
  area: Area,
  query: PageQuery,
) -> RulingPage {
  database.read(request, state => {
    check_may_read(state, caller, area)
    if not (state.floods.has(flood) and state.has_area(area)) { fail error.not_found() }

    rows = state.rulings.all_with_key(it => it.history, (area, flood)).reversed()
    page = rows.page(query.from, query.limit, (id, ruling) => view(state, id, ruling))
    RulingPage { rulings: page.items, next: page.next }
  })
}
