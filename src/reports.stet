// The routes by which officers report.
import error
import json { Json }
import server/http { Created, Reply, Request, Response, SignedIn }
import server/saved_state { Tx }
import server/verbs { Verbs }
import ./area { Area }
import ./ledger { Filing }
import ./report { Amount, Kind, Report }
import ./state { coordinator_role, database, Filed, State }

pub fn add_routes(edit router: http.Router<Text>) {
  router.write("POST /floods/:flood/reports", create)
  router.read("GET /floods/:flood/areas/:area/reports", list)
}

data ReportView is Json {
  id: Text,
  area: Area,
  source: Text,
  kind: Kind,
  since: Text?,
  families: Int,
  observed_at: Moment,
  received_at: Moment,
  officer: Text,
  is_current: Bool,  // Whether it's part of its source's current figure.
}

fn view(state: State, id: Str, filed: Filed) -> ReportView {
  report = filed.report
  current = ledger.current_reports(state, filed.flood, report.area, report.source)
  ReportView {
    id,
    area: report.area,
    source: report.source,
    kind: report.kind(),
    since: report.since,
    families: report.families,
    observed_at: report.observed_at,
    received_at: filed.received_at,
    officer: filed.officer,
    is_current: current.any(entry => entry.id == id),
  }
}

fn not_your_area() -> error.Error {
  error.forbidden("that isn't one of your areas", code: "not_your_area")
}

// Accounts are never renamed or removed, so a name is enough to say who did something.
fn author(tx: Tx) -> Text {
  tx.members.get(tx.user_id)?.name else panic("the caller has no account")
}

data NewReport is Json {
  area: Area,
  kind: Kind,
  since: Text?,
  families: Amount,
  observed_at: Moment?,
}

// The officer states the kind, so that a change with no `since` isn't taken for a full count.
fn NewReport.check_kind(self) {
  match @kind {
    :full => {
      error.check(@since is none, "a full count has no since", code: "bad_since")
      error.check(@families >= 0, "a full count can't be negative", code: "out_of_range")
    }
    :change => error.check(@since is not none, "a change needs since", code: "bad_since")
  }
}

fn create(caller: SignedIn<Text>, request: Request, flood: Str, new: NewReport) -> Response {
  new.check_kind()
  database.write(request, caller, (state, tx) => {
    if not state.floods.has(flood) { fail error.not_found() }
    source = state.source_for(tx.user_id, new.area) else fail not_your_area()
    error.check(
      state.areas.has(new.area),
      "there's no such district, division or village",
      code: "unknown_area",
    )

    observed_at = ledger.observation_time(new.observed_at, tx.now)
    report = Report {
      area: new.area,
      source,
      observed_at,
      since: new.since,
      families: new.families,
    }

    filing = Filing { id: tx.new_id(), flood, officer: author(tx), now: tx.now }
    filed = ledger.file(edit state, filing, report)
    Created(view(state, filing.id, filed)).respond()
  })
}

type PageSize = Int where 1 <= it <= 200
data Wanted is http.Query { from: Text = "", limit: PageSize = 50 }

data ReportPage { reports: List<ReportView>, next: Text? }
ReportPage is Json { writes_null = true }

// Lists every source's reports about exactly this area, from the last that was received.
fn list(
  caller: SignedIn<Text>,
  request: Request,
  flood: Str,
  area: Area,
  wanted: Wanted,
) -> ReportPage {
  database.read(request, state => {
    if caller.role < coordinator_role and state.source_for(caller.id, area) is none {
      fail not_your_area()
    }

    if not (state.floods.has(flood) and state.has_area(area)) { fail error.not_found() }

    rows = state.reports.all_with_key(it => it.history, (area, flood)).reversed()
    page = rows.page(wanted.from, wanted.limit, (id, filed) => view(state, id, filed))
    ReportPage { reports: page.items, next: page.next }
  })
}
