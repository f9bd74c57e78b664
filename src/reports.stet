// The routes by which officers report.
import error
import json { Json }
import server/http { Created, Reply, Request, Response, SignedIn }
import server/verbs { Verbs }
import ./area { Area }
import ./ledger { Filing }
import ./report { Amount, Kind, Report }
import ./requests { author, check_may_read, not_your_area, PageQuery, Reason }
import ./state { coordinator_role, database, Filed, State, Withdrawal }

pub fn add_routes(edit router: http.Router<Text>) {
  router.write("POST /floods/:flood/reports", create)
  router.read("GET /floods/:flood/areas/:area/reports", list)
  router.read("GET /reports/:id", show)
  router.write("POST /reports/:id/withdrawal", withdraw)
}

data ReportView is Json {
  id: Text,
  area: Area,
  source: Text,
  kind: Kind,
  since: Text?,
  families: Int,
  observed_at: Moment,
  received_at: Moment,
  officer: Text,
  is_current: Bool,  // Whether it's part of its source's current figure.
  withdrawal: WithdrawalView?,
}

data WithdrawalView { by: Text, at: Moment, reason: Text }

fn view(state: State, id: Str, filed: Filed) -> ReportView {
  report = filed.report
  current = ledger.current_reports(state, filed.flood, report.area, report.source)
  ReportView {
    id,
    area: report.area,
    source: report.source,
    kind: report.kind(),
    since: report.since,
    families: report.families,
    observed_at: report.observed_at,
    received_at: filed.received_at,
    officer: filed.officer,
    is_current: current.any(entry => entry.id == id),
    withdrawal: filed.withdrawal.map(it => WithdrawalView {
      by: it.by,
      at: it.at,
      reason: it.reason,
    }),
  }
}

data NewReport is Json {
  area: Area,
  kind: Kind,
  since: Text?,
  families: Amount,
  observed_at: Moment?,
}

// The officer states the kind, so that a change with no `since` isn't taken for a full count.
fn NewReport.check_kind(self) {
  match @kind {
    :full => {
      error.check(@since is none, "a full count has no since", code: "bad_since")
      error.check(@families >= 0, "a full count can't be negative", code: "out_of_range")
    }
    :change => error.check(@since is not none, "a change needs since", code: "bad_since")
  }
}

fn create(caller: SignedIn<Text>, request: Request, flood: Str, new: NewReport) -> Response {
  new.check_kind()
  database.write(request, caller, (state, tx) => {
    if not state.floods.has(flood) { fail error.not_found() }
    source = state.source_for(tx.user_id, new.area) else fail not_your_area()
    error.check(
      state.areas.has(new.area),
      "there's no such district, division or village",
      code: "unknown_area",
    )

    current = ledger.current_reports(state, flood, new.area, source)
    observed_at = ledger.observation_time(new.observed_at, tx.now, current)
    report = Report {
      area: new.area,
      source,
      observed_at,
      since: new.since,
      families: new.families,
    }

    filing = Filing { id: tx.new_id(), flood, officer: author(tx), now: tx.now }
    filed = ledger.file(edit state, filing, report)
    Created(view(state, filing.id, filed)).respond()
  })
}

data ReportPage { reports: List<ReportView>, next: Text? }
ReportPage is Json { writes_null = true }

// Lists every source's reports about exactly this area, from the last that was received.
fn list(
  caller: SignedIn<Text>,
  request: Request,
  flood: Str,
  area: Area,
  query: PageQuery,
) -> ReportPage {
  database.read(request, state => {
    check_may_read(state, caller, area)
    if not (state.floods.has(flood) and state.has_area(area)) { fail error.not_found() }

    rows = state.reports.all_with_key(it => it.history, (area, flood)).reversed()
    page = rows.page(query.from, query.limit, (id, filed) => view(state, id, filed))
    ReportPage { reports: page.items, next: page.next }
  })
}

fn show(caller: SignedIn<Text>, request: Request, id: Str) -> ReportView {
  database.read(request, state => {
    filed = error.found(state.reports.get(id))
    check_may_read(state, caller, filed.report.area)
    view(state, id, filed)
  })
}

data NewWithdrawal is Json { reason: Reason }
data Withdrawn is Json { withdrawn: List<Text> }

// A wrong number can be put right by a new count, but a report about the wrong area can't.
fn withdraw(caller: SignedIn<Text>, request: Request, id: Str, new: NewWithdrawal) -> Response {
  database.write(request, caller, (state, tx) => {
    report = error.found(state.reports.get(id)).report
    if tx.role < coordinator_role and not state.speaks_for(tx.user_id, report) {
      fail error.forbidden("that isn't your agency's report in your area", code: "not_your_report")
    }

    withdrawal = Withdrawal { by: author(tx), at: tx.now, reason: new.reason }
    http.json_of(200, Withdrawn { withdrawn: ledger.withdraw(edit state, id, withdrawal) })
  })
}
