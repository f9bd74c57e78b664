// What a situation has to say about the stored reports, for the claims in situation.stet to use.
import ./area { Area }
import ./current { has_reported, is_current, is_current_report }
import ./figure { Figure, Freshness }
import ./place { Place }
import ./quiet { QuietArea, lists_as_stale, lists_as_unknown }
import ./state { State }
import ./surveys { is_survey }
import ./total { Total }
import ./views { FigureView, Subtotal }

spec fn is_too_old(state: State, flood: Str, now: Moment, observed_at: Moment) -> Bool {
  state.floods.row(flood) is some(row) and now - observed_at > 1h * row.stale_after_hours
}

// Each line is a current report as it was filed, and the last one says whether the figure is stale.
pub spec fn is_as_stored(state: State, flood: Str, now: Moment, figure: FigureView) -> Bool {
  opaque
  last = figure.reports.last() else return false
  figure.observed_at == last.observed_at
    and figure.is_stale == is_too_old(state, flood, now, last.observed_at)
    and every line in figure.reports {
      is_current_report(state, flood, line.id)
        and state.reports.row(line.id)?.report is some(report)
        and (report.area, report.source) == (figure.area, figure.source)
        and (report.since, report.families, report.observed_at)
          == (line.since, line.families, line.observed_at)
    }
}

// The ids are those of current reports, and looking them up and adding them gives the number.
pub spec fn is_reproduced(state: State, flood: Str, subtotal: Subtotal) -> Bool {
  opaque
  (subtotal.families is none) == subtotal.reports.is_empty()
    and (subtotal.families else 0) == subtotal.reports.sum(id => stored_families(state, id))
    and every id in subtotal.reports { is_current_report(state, flood, id) }
}

spec fn stored_families(state: State, id: Str) -> Int {
  state.reports.row(id)?.report.families else 0
}

// Whether a current report about exactly this area is still fresh.
spec fn is_up_to_date(state: State, flood: Str, now: Moment, area: Area) -> Bool {
  any id: Text {
    is_current_report(state, flood, id)
      and state.reports.row(id)?.report is some(report)
      and report.area == area
      and not is_too_old(state, flood, now, report.observed_at)
  }
}

// An area that has reported and fallen silent is listed as stale, whatever its places do. Any other
// is listed too, or is inside an unknown one that is, unless somewhere inside it is up to date.
pub spec fn is_listed_if_silent(
  state: State,
  flood: Str,
  now: Moment,
  listed: [QuietArea],
  area: Area,
) -> Bool {
  opaque
  if has_reported(state, flood, area) {
    is_up_to_date(state, flood, now, area) or lists_as_stale(listed, area)
  } else {
    lists_as_stale(listed, area) or lists_as_unknown(listed, area) or any inner: Area {
      area.covers(inner) and is_up_to_date(state, flood, now, inner)
    }
  }
}

// Whatever shows a survey faithfully is true of the store.
pub proof fn are_kept(
  state: State,
  flood: Str,
  freshness: Freshness,
  place: Place,
  listed: [QuietArea],
) {
  require state.floods.row(flood) is some(row) and freshness.lasts == 1h * row.stale_after_hours
  require state.is_valid(), is_survey(state, flood, freshness, place)
  require every inner: Place {
    if place.contains(inner) { quiet.is_noticed(listed, inner, freshness) }
  }

  claim every figure in place.used() {
    every shown: FigureView {
      if shown.shows(figure) { is_as_stored(state, flood, freshness.now, shown) }
    }
  } by {
    figure_is_as_stored(state, flood, freshness, figure, shown)
  }

  claim every total: Total {
    every shown: Subtotal {
      if place.backs(total) and shown.shows(total) { is_reproduced(state, flood, shown) }
    }
  } by {
    subtotal_is_reproduced(state, flood, freshness, total, shown)
  }

  claim every home: Area {
    if place.area.covers(home) and state.is_loaded(home) {
      is_listed_if_silent(state, flood, freshness.now, listed, home)
        and (not state.is_smallest_place(home) or place.accounts_for(home))
        and (not has_reported(state, flood, home)
          or any figure in place.used() { figure.area.overlaps(home) })
    }
  } by {
    surveys.reaches(state, flood, freshness, place, home)
  }

  place.backs_its_totals()
  prove every figure: Frozen<Figure> {
    if place.has_figure(figure) { is_current(state, flood, freshness, figure) }
  } by {
    surveys.figure_is_current(state, flood, freshness, place, figure)
  }

  prove every inner: Place {
    if place.contains(inner) and is_survey(state, flood, freshness, inner) {
      is_listed_if_silent(state, flood, freshness.now, listed, inner.area)
    }
  } by {
    silence_is_listed(state, flood, freshness, place, inner, listed)
  }
}

proof fn silence_is_listed(
  state: State,
  flood: Str,
  freshness: Freshness,
  top: Place,
  place: Place,
  listed: [QuietArea],
) {
  require state.floods.row(flood) is some(row) and freshness.lasts == 1h * row.stale_after_hours
  require every figure: Frozen<Figure> {
    if top.has_figure(figure) { is_current(state, flood, freshness, figure) }
  }

  require top.contains(place), quiet.is_noticed(listed, place, freshness)
  require not place.figures.is_empty() or not has_reported(state, flood, place.area)
  claim is_listed_if_silent(state, flood, freshness.now, listed, place.area)

  top.takes_in(place)
  prove every figure: Frozen<Figure> {
    if place.has_figure(figure) and freshness.now - figure.observed_at <= freshness.lasts {
      place.area.covers(figure.area) and is_up_to_date(state, flood, freshness.now, figure.area)
    }
  } by {
    place.covers_figure(figure)
  }
}

proof fn figure_is_as_stored(
  state: State,
  flood: Str,
  freshness: Freshness,
  figure: Figure,
  shown: FigureView,
) {
  require state.floods.row(flood) is some(row) and freshness.lasts == 1h * row.stale_after_hours
  require is_current(state, flood, freshness, figure), shown.shows(figure)
  claim is_as_stored(state, flood, freshness.now, shown)
}

proof fn subtotal_is_reproduced(
  state: State,
  flood: Str,
  freshness: Freshness,
  total: Total,
  shown: Subtotal,
) {
  require every figure in total.figures { is_current(state, flood, freshness, figure) }
  require shown.shows(total)
  claim is_reproduced(state, flood, shown)

  prove every figure in total.figures {
    every entry in figure.entries {
      is_current_report(state, flood, entry.id)
        and state.reports.row(entry.id)?.report == entry.report
    }
  } by {
    reports_are_current(state, flood, freshness, figure)
  }

  prove every entry in total.entries() {
    is_current_report(state, flood, entry.id)
      and stored_families(state, entry.id) == entry.report.families
  }
}

proof fn reports_are_current(state: State, flood: Str, freshness: Freshness, figure: Figure) {
  require is_current(state, flood, freshness, figure)
  claim every entry in figure.entries {
    is_current_report(state, flood, entry.id)
      and state.reports.row(entry.id)?.report == entry.report
  }
}
