// What it means for reports to be current, for claims to use. This is said of the stored rows
// alone, and shares nothing with the indexes and the code that find them.
import ./area { Area }
import ./figure { Figure, Freshness }
import ./report { Entry, Report }
import ./state { State }

// Whether this is a full count by the source for the area, that hasn't been withdrawn.
pub spec fn is_count(state: State, flood: Str, area: Area, source: Str, id: Str) -> Bool {
  state.unwithdrawn(id) is some(filed)
    and filed.report.since is none
    and filed.flood == flood
    and filed.report.area == area
    and filed.report.source == source
}

pub spec fn has_count(state: State, flood: Str, area: Area, source: Str) -> Bool {
  any id: Text { is_count(state, flood, area, source, id) }
}

pub spec fn has_reported(state: State, flood: Str, area: Area) -> Bool {
  any source: Text { has_count(state, flood, area, source) }
}

pub spec fn is_change_on(state: State, count_id: Str, id: Str) -> Bool {
  state.unwithdrawn(id) is some(filed)
    and filed.report.since is not none
    and filed.count_id == count_id
}

// Reports go by when they were observed, and then by when they were received.
pub spec fn is_no_newer(state: State, id: Str, other_id: Str) -> Bool {
  time = state.reports.row(id)?.report.observed_at else return false
  other_time = state.reports.row(other_id)?.report.observed_at else return false
  time < other_time or (time == other_time and id <= other_id)
}

pub spec fn is_newest_count(state: State, flood: Str, area: Area, source: Str, id: Str) -> Bool {
  is_count(state, flood, area, source, id) and every other: Text {
    if is_count(state, flood, area, source, other) { is_no_newer(state, other, id) }
  }
}

// Whether the entry is a stored report of this flood, that hasn't been withdrawn, and is this full
// count or a change on it.
pub spec fn rests_on(state: State, entry: Entry, flood: Str, count_id: Str) -> Bool {
  state.unwithdrawn(entry.id) is some(filed)
    and filed.report == entry.report
    and filed.flood == flood
    and filed.count_id == count_id
}

// Whether these begin with the source's newest full count, and end with the newest change on it.
pub spec fn are_current(
  state: State,
  flood: Str,
  area: Area,
  source: Str,
  entries: [Entry],
) -> Bool {
  count = entries.first() else return false
  last = entries[entries.size - 1]
  is_newest_count(state, flood, area, source, count.id)
    and (every entry in entries { rests_on(state, entry, flood, count.id) })
    and every other: Text {
      if is_change_on(state, count.id, other) {
        last.report.since is not none and is_no_newer(state, other, last.id)
      }
    }
}

// Whether the figure is made of its source's current reports, and is judged by the last of them and
// by the source's present priority.
pub spec fn is_current(state: State, flood: Str, freshness: Freshness, figure: Figure) -> Bool {
  are_current(state, flood, figure.area, figure.source, figure.entries)
    and figure.priority == state.sources.row(figure.source)?.priority
    and figure.is_stale == (freshness.now - figure.observed_at > freshness.lasts)
}

// Whether it's a stored report of this flood, that hasn't been withdrawn, and that rests on its
// source's newest full count.
pub spec fn is_current_report(state: State, flood: Str, id: Str) -> Bool {
  state.unwithdrawn(id) is some(filed)
    and filed.flood == flood
    and is_newest_count(state, flood, filed.report.area, filed.report.source, filed.count_id)
}

// Whether this count was observed no earlier than its source's newest, but before a change on that.
pub spec fn is_overtaken(state: State, flood: Str, count: Report) -> Bool {
  any id: Text {
    state.unwithdrawn(id) is some(change)
      and change.report.since is not none
      and is_newest_count(state, flood, count.area, count.source, change.count_id)
      and state.reports.row(change.count_id) is some(newest)
      and newest.report.observed_at <= count.observed_at < change.report.observed_at
  }
}
