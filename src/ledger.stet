// Filing reports, and finding the ones that make up each source's current figure.
import error
import ./area { Area }
import ./report { Entry, Report }
import ./state { Filed, State }

// How far ahead a device's clock may be.
const clock_tolerance = 5m

// Returns the time to record for a report. None may lie in the future, since it would stay fresh
// for too long, and later counts couldn't replace it.
pub fn observation_time(stated: Moment?, now: Moment) -> Moment {
  time = stated else now
  error.check(time <= now + clock_tolerance, "observed_at is in the future", code: "future_time")
  min(time, now)
}

// Who files a report, in which flood and when.
pub data Filing { id: Text, flood: Text, officer: Text, now: Moment }

pub fn file(edit state: State, filing: Filing, report: Report) -> Filed {
  filed = Filed { flood: filing.flood, officer: filing.officer, received_at: filing.now, report }
  state.reports.insert(filing.id, filed)
  filed
}

// Returns the id of the source's newest full count for the area, which has replaced all the others.
fn current_count(state: State, flood: Str, area: Area, source: Str) -> Text? {
  counts = state.reports.all_by(it => it.counts).under((flood, area, source))
  counts.reversed().limit(1).keys().first()
}

// Returns the reports that make up the source's current figure for the area, oldest first. There
// are none if it has no figure.
pub fn current_reports(state: State, flood: Str, area: Area, source: Str) -> List<Entry> {
  id = current_count(state, flood, area, source) else return []
  filed = state.reports.get(id) else panic("an index has a report that isn't stored")
  [Entry { id, report: filed.report }]
}
