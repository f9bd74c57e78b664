// What an answer has to say about the stored reports, for the claims in situation.stet and
// combined.stet to use.
import ./area { Area }
import ./current { has_reported, is_current, is_current_report }
import ./figure { Figure, Freshness }
import ./place { Place }
import ./quiet { QuietArea, lists_as_stale, lists_as_unknown }
import ./state { State }
import ./surveys { is_survey }
import ./total { outermost, outermost_cover, Total }
import ./views { FigureView, Subtotal }

spec fn is_too_old(state: State, flood: Str, now: Moment, observed_at: Moment) -> Bool {
  state.floods.row(flood) is some(row) and now - observed_at > 1h * row.stale_after_hours
}

// Each line is a current report as it was filed, and the last one says whether the figure is stale.
pub spec fn is_as_stored(state: State, flood: Str, now: Moment, figure: FigureView) -> Bool {
  opaque
  last = figure.reports.last() else return false
  figure.observed_at == last.observed_at
    and figure.is_stale == is_too_old(state, flood, now, last.observed_at)
    and every line in figure.reports {
      is_current_report(state, flood, line.id)
        and state.reports.row(line.id)?.report is some(report)
        and (report.area, report.source) == (figure.area, figure.source)
        and (report.since, report.families, report.observed_at)
          == (line.since, line.families, line.observed_at)
    }
}

// The ids are those of current reports, and looking them up and adding them gives the number.
pub spec fn is_reproduced(state: State, flood: Str, subtotal: Subtotal) -> Bool {
  opaque
  (subtotal.families is none) == subtotal.reports.is_empty()
    and (subtotal.families else 0) == subtotal.reports.sum(id => stored_families(state, id))
    and every id in subtotal.reports { is_current_report(state, flood, id) }
}

spec fn stored_families(state: State, id: Str) -> Int {
  state.reports.row(id)?.report.families else 0
}

// Whether a current report about exactly this area is still fresh.
spec fn is_up_to_date(state: State, flood: Str, now: Moment, area: Area) -> Bool {
  any id: Text {
    is_current_report(state, flood, id)
      and state.reports.row(id)?.report is some(report)
      and report.area == area
      and not is_too_old(state, flood, now, report.observed_at)
  }
}

// An area that has reported and fallen silent is listed as stale, whatever its places do. Any other
// is listed too, or is inside an unknown one that is, unless somewhere inside it is up to date.
pub spec fn is_listed_if_silent(
  state: State,
  flood: Str,
  now: Moment,
  listed: [QuietArea],
  area: Area,
) -> Bool {
  opaque
  if has_reported(state, flood, area) {
    is_up_to_date(state, flood, now, area) or lists_as_stale(listed, area)
  } else {
    lists_as_stale(listed, area) or lists_as_unknown(listed, area) or any inner: Area {
      area.covers(inner) and is_up_to_date(state, flood, now, inner)
    }
  }
}

// Whatever shows this place faithfully is true of the store, and its total loses no place in it.
pub spec fn keeps_promises(state: State, flood: Str, now: Moment, place: Place) -> Bool {
  (every figure in place.used() {
    every shown: FigureView {
      if shown.shows(figure) { is_as_stored(state, flood, now, shown) }
    }
  })
    and (every total: Total {
      every shown: Subtotal {
        if place.backs(total) and shown.shows(total) { is_reproduced(state, flood, shown) }
      }
    })
    and every home: Area {
      if place.area.covers(home) and state.is_loaded(home) {
        (not state.is_smallest_place(home) or place.accounts_for(home))
          and (not has_reported(state, flood, home)
            or any figure in place.used() { figure.area.overlaps(home) })
      }
    }
}

// Every survey keeps them.
pub proof fn are_kept(state: State, flood: Str, freshness: Freshness, place: Place) {
  require state.floods.row(flood) is some(row) and freshness.lasts == 1h * row.stale_after_hours
  require state.is_valid(), is_survey(state, flood, freshness, place)
  claim keeps_promises(state, flood, freshness.now, place)

  place.backs_its_totals()
  prove every figure: Frozen<Figure> {
    if place.has_figure(figure) { is_current(state, flood, freshness, figure) }
  } by {
    surveys.figure_is_current(state, flood, freshness, place, figure)
  }

  prove every figure in place.used() {
    every shown: FigureView {
      if shown.shows(figure) { is_as_stored(state, flood, freshness.now, shown) }
    }
  } by {
    figure_is_as_stored(state, flood, freshness, figure, shown)
  }

  prove every total: Total {
    every shown: Subtotal {
      if place.backs(total) and shown.shows(total) { is_reproduced(state, flood, shown) }
    }
  } by {
    subtotal_is_reproduced(state, flood, freshness, total, shown)
  }

  prove every home: Area {
    if place.area.covers(home) and state.is_loaded(home) {
      (not state.is_smallest_place(home) or place.accounts_for(home))
        and (not has_reported(state, flood, home)
          or any figure in place.used() { figure.area.overlaps(home) })
    }
  } by {
    surveys.reaches(state, flood, freshness, place, home)
  }
}

// A list that notices every place in a survey has every area that's silent in the store.
pub proof fn silences_are_listed(
  state: State,
  flood: Str,
  freshness: Freshness,
  place: Place,
  listed: [QuietArea],
) {
  require state.floods.row(flood) is some(row) and freshness.lasts == 1h * row.stale_after_hours
  require state.is_valid(), is_survey(state, flood, freshness, place)
  require every inner: Place {
    if place.contains(inner) { quiet.is_noticed(listed, inner, freshness) }
  }

  claim every home: Area {
    if place.area.covers(home) and state.is_loaded(home) {
      is_listed_if_silent(state, flood, freshness.now, listed, home)
    }
  } by {
    surveys.reaches(state, flood, freshness, place, home)
  }

  prove every figure: Frozen<Figure> {
    if place.has_figure(figure) { is_current(state, flood, freshness, figure) }
  } by {
    surveys.figure_is_current(state, flood, freshness, place, figure)
  }

  prove every inner: Place {
    if place.contains(inner) and is_survey(state, flood, freshness, inner) {
      is_listed_if_silent(state, flood, freshness.now, listed, inner.area)
    }
  } by {
    silence_is_listed(state, flood, freshness, place, inner, listed)
  }
}

proof fn silence_is_listed(
  state: State,
  flood: Str,
  freshness: Freshness,
  top: Place,
  place: Place,
  listed: [QuietArea],
) {
  require state.floods.row(flood) is some(row) and freshness.lasts == 1h * row.stale_after_hours
  require every figure: Frozen<Figure> {
    if top.has_figure(figure) { is_current(state, flood, freshness, figure) }
  }

  require top.contains(place), quiet.is_noticed(listed, place, freshness)
  require not place.figures.is_empty() or not has_reported(state, flood, place.area)
  claim is_listed_if_silent(state, flood, freshness.now, listed, place.area)

  top.takes_in(place)
  prove every figure: Frozen<Figure> {
    if place.has_figure(figure) and freshness.now - figure.observed_at <= freshness.lasts {
      place.area.covers(figure.area) and is_up_to_date(state, flood, freshness.now, figure.area)
    }
  } by {
    place.covers_figure(figure)
  }
}

proof fn figure_is_as_stored(
  state: State,
  flood: Str,
  freshness: Freshness,
  figure: Figure,
  shown: FigureView,
) {
  require state.floods.row(flood) is some(row) and freshness.lasts == 1h * row.stale_after_hours
  require is_current(state, flood, freshness, figure), shown.shows(figure)
  claim is_as_stored(state, flood, freshness.now, shown)
}

proof fn subtotal_is_reproduced(
  state: State,
  flood: Str,
  freshness: Freshness,
  total: Total,
  shown: Subtotal,
) {
  require every figure in total.figures { is_current(state, flood, freshness, figure) }
  require shown.shows(total)
  claim is_reproduced(state, flood, shown)

  prove every figure in total.figures {
    every entry in figure.entries {
      is_current_report(state, flood, entry.id)
        and state.reports.row(entry.id)?.report == entry.report
    }
  } by {
    reports_are_current(state, flood, freshness, figure)
  }

  prove every entry in total.entries() {
    is_current_report(state, flood, entry.id)
      and stored_families(state, entry.id) == entry.report.families
  }
}

proof fn reports_are_current(state: State, flood: Str, freshness: Freshness, figure: Figure) {
  require is_current(state, flood, freshness, figure)
  claim every entry in figure.entries {
    is_current_report(state, flood, entry.id)
      and state.reports.row(entry.id)?.report == entry.report
  }
}

// Whatever shows this total is true of the store, and loses no place in its area.
pub spec fn is_faithful(state: State, flood: Str, now: Moment, part: Total) -> Bool {
  opaque
  (every figure in part.figures {
    every shown: FigureView {
      if shown.shows(figure) { is_as_stored(state, flood, now, shown) }
    }
  })
    and (every shown: Subtotal {
      if shown.shows(part) { is_reproduced(state, flood, shown) }
    })
    and every home: Area {
      if part.area.covers(home) {
        (not state.is_smallest_place(home) or part.accounts_for(home))
          and (not has_reported(state, flood, home)
            or any figure in part.figures { figure.area.overlaps(home) })
      }
    }
}

// What's true of each listed area's total is true of the sum of the outermost.
pub proof fn are_kept_by_sum(
  state: State,
  flood: Str,
  now: Moment,
  listed: [Area],
  parts: [Total],
  sum: Total,
) {
  spec added = outermost(parts, parts)

  require every area in listed { parts.any(part => part.area == area) }
  require every part in parts { listed.has(part.area) }
  require if state.is_valid() {
    every part in parts { is_faithful(state, flood, now, part) }
  }

  require sum.figures == added.flat_map(part => part.figures)
  require sum.missing == added.flat_map(part => part.missing)
  require every home: Area {
    if added.any(part => part.accounts_for(home)) { sum.accounts_for(home) }
  }

  claim every figure in sum.figures { listed.any(area => area.covers(figure.area)) }
  claim every absent in sum.missing { listed.any(area => area.covers(absent)) }
  claim if state.is_valid() {
    every figure in sum.figures {
      every shown: FigureView {
        if shown.shows(figure) { is_as_stored(state, flood, now, shown) }
      }
    }
  }

  claim every home: Area {
    if state.is_valid() and listed.any(area => area.covers(home)) {
      (not state.is_smallest_place(home) or sum.accounts_for(home))
        and (not has_reported(state, flood, home)
          or any figure in sum.figures { figure.area.overlaps(home) })
    }
  } by {
    outermost_cover(parts, home)
  }

  prove every part in added { listed.has(part.area) }
  prove every figure in sum.figures { added.any(part => part.figures.has(figure)) }
  prove every absent in sum.missing { added.any(part => part.missing.has(absent)) }
  prove every part in added {
    every figure in part.figures { sum.figures.has(figure) }
  }

  prove if state.is_valid() {
    every part in added { is_faithful(state, flood, now, part) }
  }
}
