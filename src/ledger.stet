// Filing and withdrawing reports, and finding the ones that make up each source's current figure.
import error
import ./area { Area }
import ./current {
  are_current, has_count, has_reported, is_change_on, is_current, is_current_report,
  is_newest_count, is_no_newer, is_overtaken, rests_on,
}
import ./figure { Figure, Freshness }
import ./report { Entry, max_families, Report }
import ./state { Filed, State, Withdrawal }

// How far ahead a device's clock may be.
const clock_tolerance = 5m

// The most changes that may rest on one full count.
const max_changes = 1_000

// Returns the time to record for a report, whose source's figure is now made of `current`. None may
// lie in the future, since it would stay fresh for too long, and later counts couldn't replace it.
// But one of `current` may, if the clock has been set back, and then this one can be as late.
pub fn observation_time(stated: Moment?, now: Moment, current: [Entry]) -> Moment {
  // A report that gives no time never looks older than the figure that it follows.
  claim if succeeds and stated is none {
    every entry in current { entry.report.observed_at <= result }
  }

  // It's only ever in the future if that figure already is.
  claim if succeeds and result > now {
    any entry in current { result <= entry.report.observed_at }
  }

  claim if succeeds and stated is some(time) and time <= now { result == time }

  latest = max(now, current.map(entry => entry.report.observed_at).max() else now)
  time = stated else return latest
  error.check(time <= now + clock_tolerance, "observed_at is in the future", code: "future_time")

  // This is a client's placeholder or a slip, and the earliest such times can't be written back
  // out.
  error.check(time >= Moment.epoch(), "observed_at is before 1970", code: "ancient_time")
  min(time, latest)
}

// Who files a report, in which flood and when.
pub data Filing { id: Text, flood: Text, officer: Text, now: Moment }

pub fn file(edit state: State, filing: Filing, report: Report) -> Filed {
  claim if succeeds {
    state.unwithdrawn(filing.id) is some(stored)
      and stored.report == report
      and stored.flood == filing.flood
  }

  claim if fails { identical(state, old state) }

  // A full count is only refused if it's overtaken, and a change is only accepted on a report
  // that's current.
  claim if report.since is none and (old state).has_linked_reports() {
    fails == is_overtaken(old state, filing.flood, report)
  }

  claim if succeeds and report.since is some(since) {
    is_current_report(old state, filing.flood, since)
  }

  // An accepted change goes on the end of its source's current reports, and they all still count.
  // So it moves the figure by exactly its number.
  claim if succeeds and report.since is some(since) and is_next(old state, filing.id) {
    before = current_reports(old state, filing.flood, report.area, report.source)
    after = before + [Entry { id: filing.id, report }]
    before.last()?.id == since
      and are_current(state, filing.flood, report.area, report.source, after)
  }

  // No figure gets older, since a report only stops counting for one that was observed no earlier.
  claim if succeeds and (old state).has_linked_reports() {
    every id: Text {
      if is_current_report(old state, filing.flood, id)
          and not is_current_report(state, filing.flood, id) {
        is_current_report(state, filing.flood, filing.id)
          and (old state).reports.row(id) is some(replaced)
          and (replaced.report.area, replaced.report.source) == (report.area, report.source)
          and replaced.report.observed_at <= report.observed_at
      }
    }
  }

  count_id = if report.since is some(since) {
    check_change(state, filing.flood, report, since)
  } else {
    check_count(state, filing.flood, report)
    filing.id
  }

  filed = Filed {
    flood: filing.flood,
    officer: filing.officer,
    received_at: filing.now,
    report,
    count_id,
  }

  state.reports.insert(filing.id, filed)
  filed
}

// Whether the stored reports are as the routes leave them, and all have ids that sort before this.
spec fn is_next(state: State, id: Str) -> Bool {
  state.has_linked_reports() and every other: Text {
    if state.reports.row(other) is not none { other < id }
  }
}

// Fails if the count would replace a figure that has changed since it was observed.
fn check_count(state: State, flood: Str, count: Report) {
  current = current_reports(state, flood, count.area, count.source)
  counted_at = current.first()?.report.observed_at else return
  changed_at = current[current.size - 1].report.observed_at
  if counted_at <= count.observed_at < changed_at {
    fail error.conflict(
      "your agency's figure here changed at {changed_at}, so send an up-to-date count",
      code: "overtaken",
    )
  }
}

// Fails unless the change can be applied to the report that it names. Returns the id of the full
// count that they both rest on.
fn check_change(state: State, flood: Str, change: Report, since: Str) -> Text {
  earlier = state.reports.get(since) else fail bad_since()
  if earlier.flood != flood or not change.follows(Entry { id: since, report: earlier.report }) {
    fail bad_since()
  }

  if earlier.withdrawal is not none { fail withdrawn() }
  if current_count(state, flood, change.area, change.source) != earlier.count_id {
    fail error.conflict("that report has been replaced by a newer full count", code: "replaced")
  }

  current = current_reports(state, flood, change.area, change.source)
  (last, figure) = (current[current.size - 1], current.sum(entry => entry.report.families))
  if last.id != since { fail not_latest(last, figure) }

  if changes_on(state, earlier.count_id) >= max_changes {
    fail error.conflict(
      "there have been too many changes, so send a full count",
      code: "too_many_changes",
    )
  }

  families = figure + change.families
  error.check(
    0 <= families <= max_families,
    "that would leave {families} families",
    code: "out_of_range",
  )
  earlier.count_id
}

fn bad_since() -> error.Error {
  error.bad_request(
    "since must be an earlier report by your agency, for the same flood and area",
    code: "bad_since",
  )
}

fn withdrawn() -> error.Error {
  error.conflict("that report has been withdrawn", code: "withdrawn")
}

// A message can't usually hold text, in case it came from outside. The server made this id.
fn not_latest(last: Entry, families: Int) -> error.Error {
  error.conflict(
    error.any_text(
      "your agency's last report here is {last.id}, and its figure is {families} families"
    ),
    code: "not_latest",
  )
}

// Withdraws a report, and the changes that build on it. Returns all of their ids.
pub fn withdraw(edit state: State, id: Str, withdrawal: Withdrawal) -> List<Text> {
  claim if succeeds and (old state).has_linked_reports() { state.has_linked_reports() }
  claim if succeeds { result.has(id) }

  // Nothing else is withdrawn with it but the changes that build on it.
  claim if succeeds {
    every other: Text {
      if result.has(other) {
        state.unwithdrawn(other) is none and (other == id or names_one_of(old state, other, result))
      } else {
        state.reports.row(other) == (old state).reports.row(other)
      }
    }
  }

  var ids = List<Text>(), pending: List<Text> = [id]
  while pending.pop() is some(next) {
    invariant if (old state).has_linked_reports() {
      every other: Text {
        if state.unwithdrawn(other) is some(filed) {
          pending.has(other) or state.is_linked(other, filed)
        }
      }
    }

    invariant ids.has(id) or pending.has(id)
    invariant every other in pending { other == id or names_one_of(old state, other, ids) }
    invariant every other: Text {
      if ids.has(other) {
        state.unwithdrawn(other) is none and (other == id or names_one_of(old state, other, ids))
      } else {
        state.reports.row(other) == (old state).reports.row(other)
      }
    }

    if error.found(state.reports.get(next)).withdrawal is not none { fail withdrawn() }
    pending.append(state.reports.all_with_key(it => it.since, next).keys())
    _ = state.reports.update(next, filed => { filed.withdrawal = withdrawal })
    ids.push(next)
  }

  ids
}

spec fn names_one_of(state: State, id: Str, ids: [Text]) -> Bool {
  state.reports.row(id)?.report.since is some(since) and ids.has(since)
}

fn changes_on(state: State, count_id: Str) -> Int {
  state.reports.all_by(it => it.changes).under(count_id).count()
}

// Returns the id of the source's newest full count for the area, which has replaced all the others.
fn current_count(state: State, flood: Str, area: Area, source: Str) -> Text? {
  claim if result is some(id) {
    is_newest_count(state, flood, area, source, id)
  } else {
    not has_count(state, flood, area, source)
  }

  Area { district, division, village } = area
  counts = state.reports.all_by(it => it.counts).under((flood, district, division, village, source))
  counts.reversed().limit(1).keys().first()
}

// Returns the reports that lead from a full count to this one. Older data can have two changes
// since the same report, and they're never both among them.
pub fn reports_through(state: State, last_id: Str) -> List<Entry> {
  claim result.size > 0 and result[result.size - 1].id == last_id
  claim state.leads_to(result, last_id)
  claim if state.has_linked_reports() and state.unwithdrawn(last_id) is some(last) {
    result[0].id == last.count_id and result[0].report.since is none and every entry in result {
      rests_on(state, entry, last.flood, last.count_id)
        and (entry.report.area, entry.report.source) == (last.report.area, last.report.source)
    }
  }

  var entries = List<Entry>(), next: Text? = last_id
  while next is some(id) {
    invariant if entries.is_empty() {
      next == last_id
    } else {
      entries[0].id == last_id and next == entries[entries.size - 1].report.since
    }

    invariant if state.has_linked_reports() and state.unwithdrawn(last_id) is some(last) {
      every entry in entries {
        rests_on(state, entry, last.flood, last.count_id)
          and (entry.report.area, entry.report.source) == (last.report.area, last.report.source)
      }
    }

    filed = state.reports.get(id) else panic("reports are never removed")
    entries.push(Entry { id, report: filed.report })
    next = filed.report.since
  }

  entries.reverse()
  entries
}

// Returns the reports that make up the source's current figure for the area, oldest first. There
// are none if it has no figure.
pub fn current_reports(state: State, flood: Str, area: Area, source: Str) -> List<Entry> {
  claim result.is_empty() == not has_count(state, flood, area, source)
  claim if state.has_linked_reports() and not result.is_empty() {
    are_current(state, flood, area, source, result)
  }

  count_id = current_count(state, flood, area, source) else return []
  reports_through(state, newest_change(state, count_id) else count_id)
}

// Returns the id of the newest change that rests on the full count.
fn newest_change(state: State, count_id: Str) -> Text? {
  claim if result is some(id) {
    is_change_on(state, count_id, id) and every other: Text {
      if is_change_on(state, count_id, other) { is_no_newer(state, other, id) }
    }
  } else {
    every other: Text { not is_change_on(state, count_id, other) }
  }

  state.reports.all_by(it => it.changes).under(count_id).reversed().limit(1).keys().first()
}

// Returns the first source that has a full count for the area, in the order of their codes.
pub fn first_source(state: State, flood: Str, area: Area) -> Text? {
  claim if result is some(first) {
    has_count(state, flood, area, first)
  } else {
    not has_reported(state, flood, area)
  }

  Area { district, division, village } = area
  counts = state.reports.all_by(it => it.counts).under((flood, district, division, village))
  counts.limit(1).values().first()?.report.source
}

// This jumps to the next source, so replaced counts cost nothing. A proof can't follow the jump, so
// only tests would notice if it skipped one.
fn next_source(state: State, flood: Str, area: Area, source: Str) -> Text? {
  Area { district, division, village } = area
  counts = state.reports.all_by(it => it.counts).under((flood, district, division, village))
  counts.after((flood, district, division, village, source))
    .limit(1)
    .values()
    .first()?.report.source
}

// Returns the current figure of each source that has reported on the area.
pub fn current_figures(
  state: State,
  flood: Str,
  area: Area,
  freshness: Freshness,
) -> List<Frozen<Figure>> {
  claim if state.is_valid() {
    every figure in result {
      figure.area == area and is_current(state, flood, freshness, figure)
    }
  }

  claim if has_reported(state, flood, area) { not result.is_empty() }
  claim every figure in result { figure.is_stale == freshness.is_stale(figure.observed_at) }

  var figures = List<Frozen<Figure>>(), next = first_source(state, flood, area)
  while next is some(source) {
    priority = state.sources.get(source)?.priority else panic("sources are never removed")
    figures.push(
      Frozen.of(Figure(current_reports(state, flood, area, source), priority, freshness))
    )
    next = next_source(state, flood, area, source)
  }

  figures
}
