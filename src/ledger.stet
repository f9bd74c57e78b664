// Filing reports, and finding the ones that make up each source's current figure.
import error
import ./area { Area }
import ./figure { Figure, Freshness }
import ./place { Place }
import ./report { Entry, max_families, Report }
import ./state { Filed, State, Withdrawal }

// How far ahead a device's clock may be.
const clock_tolerance = 5m

// The most changes that may rest on one full count.
const max_changes = 1_000

// Returns the time to record for a report. None may lie in the future, since it would stay fresh
// for too long, and later counts couldn't replace it.
pub fn observation_time(stated: Moment?, now: Moment) -> Moment {
  time = stated else now
  error.check(time <= now + clock_tolerance, "observed_at is in the future", code: "future_time")

  // This is a client's placeholder or a slip, and the earliest such times can't be written back
  // out.
  error.check(time >= Moment.epoch(), "observed_at is before 1970", code: "ancient_time")
  min(time, now)
}

// Who files a report, in which flood and when.
pub data Filing { id: Text, flood: Text, officer: Text, now: Moment }

pub fn file(edit state: State, filing: Filing, report: Report) -> Filed {
  count_id = if report.since is some(since) {
    check_change(state, filing.flood, report, since)
  } else {
    filing.id
  }

  filed = Filed {
    flood: filing.flood,
    officer: filing.officer,
    received_at: filing.now,
    report,
    count_id,
  }

  state.reports.insert(filing.id, filed)
  filed
}

// Fails unless the change can be applied to the report that it names. Returns the id of the full
// count that they both rest on.
fn check_change(state: State, flood: Str, change: Report, since: Str) -> Text {
  earlier = state.reports.get(since) else fail bad_since()
  if earlier.flood != flood or not change.follows(Entry { id: since, report: earlier.report }) {
    fail bad_since()
  }

  if earlier.withdrawal is not none { fail withdrawn() }
  if current_count(state, flood, change.area, change.source) != earlier.count_id {
    fail error.conflict("that report has been replaced by a newer full count", code: "replaced")
  }

  if changes_on(state, earlier.count_id) >= max_changes {
    fail error.conflict(
      "there have been too many changes, so send a full count",
      code: "too_many_changes",
    )
  }

  families = reports_through(state, since).sum(entry => entry.report.families) + change.families
  error.check(
    0 <= families <= max_families,
    "that would leave {families} families",
    code: "out_of_range",
  )
  earlier.count_id
}

fn bad_since() -> error.Error {
  error.bad_request(
    "since must be an earlier report by your agency, for the same flood and area",
    code: "bad_since",
  )
}

fn withdrawn() -> error.Error {
  error.conflict("that report has been withdrawn", code: "withdrawn")
}

// Withdraws a report, and the changes that build on it. Returns all of their ids.
pub fn withdraw(edit state: State, id: Str, withdrawal: Withdrawal) -> List<Text> {
  claim if succeeds and (old state).has_linked_reports() { state.has_linked_reports() }

  var ids = List<Text>(), pending: List<Text> = [id]
  while pending.pop() is some(next) {
    invariant if (old state).has_linked_reports() {
      every other: Text {
        if state.standing(other) is some(filed) {
          pending.has(other) or state.is_linked(other, filed)
        }
      }
    }

    if error.found(state.reports.get(next)).withdrawal is not none { fail withdrawn() }
    pending.append(state.reports.all_with_key(it => it.since, next).keys())
    _ = state.reports.update(next, filed => { filed.withdrawal = withdrawal })
    ids.push(next)
  }

  ids
}

fn changes_on(state: State, count_id: Str) -> Int {
  state.reports.all_by(it => it.changes).under(count_id).count()
}

// Returns the id of the source's newest full count for the area, which has replaced all the others.
fn current_count(state: State, flood: Str, area: Area, source: Str) -> Text? {
  counts = state.reports.all_by(it => it.counts).under((flood, area, source))
  counts.reversed().limit(1).keys().first()
}

// Returns the reports that lead from a full count to this one. Two changes since the same report
// are never both among them, so a change that's sent twice isn't applied twice.
fn reports_through(state: State, last_id: Str) -> List<Entry> {
  var entries = List<Entry>(), next: Text? = last_id
  while next is some(id) {
    filed = state.reports.get(id) else panic("reports are never removed")
    entries.push(Entry { id, report: filed.report })
    next = filed.report.since
  }

  entries.reverse()
  entries
}

// Returns the reports that make up the source's current figure for the area, oldest first. There
// are none if it has no figure.
pub fn current_reports(state: State, flood: Str, area: Area, source: Str) -> List<Entry> {
  count_id = current_count(state, flood, area, source) else return []
  newest_change = state.reports.all_by(it => it.changes).under(count_id).reversed().limit(1).keys()
  reports_through(state, newest_change.first() else count_id)
}

// Returns the current figure of each source that has reported on the area.
fn current_figures(
  state: State,
  flood: Str,
  area: Area,
  freshness: Freshness,
) -> List<Frozen<Figure>> {
  var figures = List<Frozen<Figure>>(), source = ""
  loop {
    // This jumps to the next source, so replaced counts cost nothing.
    later = state.reports.all_by(it => it.counts).under((flood, area)).after((flood, area, source))
    source = later.limit(1).values().first()?.report.source else return figures
    priority = state.sources.get(source)?.priority else panic("sources are never removed")
    figures.push(
      Frozen.of(Figure(current_reports(state, flood, area, source), priority, freshness))
    )
  }
}

// Returns all that's known about the area and the places inside it.
pub fn survey(state: State, flood: Str, area: Area, name: Str, freshness: Freshness) -> Place {
  // allow(may-not-terminate): Each call goes one level down, and a village has nothing inside it.
  inside =
    state.areas_inside(area).map(((place, row)) => survey(state, flood, place, row.name, freshness))
  Place(area, name, current_figures(state, flood, area, freshness), inside)
}
