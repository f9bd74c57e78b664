// Surveying an area: reading the current figures and the ruling of it and of every place inside it.
import server/http
import ./area { Area }
import ./current { has_reported, is_current }
import ./figure { Figure, Freshness }
import ./ledger
import ./place { Place }
import ./promises { keeps_promises }
import ./ruling { Verdict }
import ./state { State }

// For the routes that survey. The nation's survey takes in every source's figure for every village.
pub const limits = http.Options { cpu: 10s, memory: 1 << 30 }

pub data Survey { place: Place, freshness: Freshness }

// Returns all that's known about the area and the places inside it, as judged at `now`. It's none
// if there's no such flood or area.
pub fn survey(state: State, flood: Str, area: Area, now: Moment) -> Survey? {
  claim (result is none) == (state.floods.row(flood) is none or not state.is_loaded(area))

  // It's judged by the flood's own hours.
  claim if result is some(found) {
    state.floods.row(flood) is some(row)
      and found.freshness == Freshness { now, lasts: 1h * row.stale_after_hours }
      and (found.place.area, some(found.place.name)) == (area, state.area_name(area))
      and identical(found.place, read_place(state, flood, area, found.place.name, found.freshness))
  }

  claim if result is some(found) and state.is_valid() {
    is_survey(state, flood, found.freshness, found.place)
      and keeps_promises(state, flood, now, found.place)
  }

  hours = try state.floods.get(flood)?.stale_after_hours
  freshness = Freshness { now, lasts: 1h * hours }
  place = read_place(state, flood, area, try state.area_name(area), freshness)
  proof if state.is_valid() { promises.are_kept(state, flood, freshness, place) }

  Survey { place, freshness }
}

fn read_place(state: State, flood: Str, area: Area, name: Str, freshness: Freshness) -> Place {
  claim result.area == area and result.name == name
  claim if state.is_valid() { is_survey(state, flood, freshness, result) }

  // allow(may-not-terminate): Each call goes one level down, and a village has nothing inside it.
  inside = state.areas_inside(area)
    .map(((place, row)) => read_place(state, flood, place, row.name, freshness))
  prove if state.is_valid() {
    every inner in inside {
      state.is_loaded(inner.area) and is_survey(state, flood, freshness, inner)
    }
  }

  prove every home: Area {
    if home.parent() == area and state.is_loaded(home) {
      any inner in inside { inner.area == home }
    }
  }

  figures = ledger.current_figures(state, flood, area, freshness)
  Place(area, name, figures, inside, verdict_on(state, flood, area))
}

// Returns what the ruling that stands on the area decided, or none if none stands.
fn verdict_on(state: State, flood: Str, area: Area) -> Verdict? {
  claim state.is_ruled_by(flood, area, result)

  id = try state.standing_ruling(flood, area)
  ruling = state.rulings.get(id) else panic("rulings are never removed")
  report_id = ruling.report else return Verdict { id, area, favors: :places }
  entries = ledger.reports_through(state, report_id)
  checked = entries.sum(entry => entry.report.families)
  Verdict { id, area, favors: :source(entries[entries.size - 1].report.source, checked) }
}

// The rest of this file says what it means for a Place to be a survey of the stored data, and what
// follows from that. None of it runs.

// Its figures are current, it has one if the area has reported, its ruling is the one that stands,
// and it has a survey of each loaded place inside it, and of no other.
pub spec fn is_survey(state: State, flood: Str, freshness: Freshness, place: Place) -> Bool {
  (every figure in place.figures { is_current(state, flood, freshness, figure) })
    and (not place.figures.is_empty() or not has_reported(state, flood, place.area))
    and state.is_ruled_by(flood, place.area, place.ruling)
    and (every inner in place.inside {
      state.is_loaded(inner.area) and is_survey(state, flood, freshness, inner)
    })
    and every home: Area {
      if home.parent() == place.area and state.is_loaded(home) {
        any inner in place.inside { inner.area == home }
      }
    }
}

pub proof fn figure_is_current(
  state: State,
  flood: Str,
  freshness: Freshness,
  place: Place,
  figure: Frozen<Figure>,
) {
  require is_survey(state, flood, freshness, place), place.has_figure(figure)
  claim is_current(state, flood, freshness, figure)

  if place.inside.first_where(it => it.has_figure(figure)) is some(inner) {
    figure_is_current(state, flood, freshness, inner, figure)
  }
}

// A survey reaches every loaded place in its area, and its total loses none of them.
pub proof fn reaches(state: State, flood: Str, freshness: Freshness, place: Place, home: Area) {
  require state.has_connected_areas(), is_survey(state, flood, freshness, place)
  require place.area.covers(home), state.is_loaded(home)
  claim any inner: Place {
    place.contains(inner) and inner.area == home and is_survey(state, flood, freshness, inner)
  }

  claim if state.is_smallest_place(home) { place.accounts_for(home) }
  claim if has_reported(state, flood, home) {
    any figure in place.used() { figure.area.overlaps(home) }
  }

  if home == place.area { return }

  state.leads_down_to(place.area, home)
  if place.inside.first_where(it => it.area == place.area.toward(home)) is some(inner) {
    reaches(state, flood, freshness, inner, home)
    prove every figure in inner.used() { place.from_inside.figures.has(figure) }
  }
}
