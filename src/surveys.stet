// What it means for a Place to be a survey of the stored data, and what follows from that. Nothing
// here runs.
import ./area { Area }
import ./current { has_reported, is_current }
import ./figure { Figure, Freshness }
import ./place { Place }
import ./state { State }

// Its figures are current, it has one if the area has reported, its ruling is the one that stands,
// and it has a survey of each loaded place inside it, and of no other.
pub spec fn is_survey(state: State, flood: Str, freshness: Freshness, place: Place) -> Bool {
  (every figure in place.figures { is_current(state, flood, freshness, figure) })
    and (not place.figures.is_empty() or not has_reported(state, flood, place.area))
    and state.is_ruled_by(flood, place.area, place.ruling)
    and (every inner in place.inside {
      state.is_loaded(inner.area) and is_survey(state, flood, freshness, inner)
    })
    and every home: Area {
      if home.parent() == place.area and state.is_loaded(home) {
        any inner in place.inside { inner.area == home }
      }
    }
}

pub proof fn figure_is_current(
  state: State,
  flood: Str,
  freshness: Freshness,
  place: Place,
  figure: Frozen<Figure>,
) {
  require is_survey(state, flood, freshness, place), place.has_figure(figure)
  claim is_current(state, flood, freshness, figure)

  if place.inside.first_where(it => it.has_figure(figure)) is some(inner) {
    figure_is_current(state, flood, freshness, inner, figure)
  }
}

// A survey reaches every loaded place in its area, and its total loses none of them.
pub proof fn reaches(state: State, flood: Str, freshness: Freshness, place: Place, home: Area) {
  require state.has_connected_areas(), is_survey(state, flood, freshness, place)
  require place.area.covers(home), state.is_loaded(home)
  claim any inner: Place {
    place.contains(inner) and inner.area == home and is_survey(state, flood, freshness, inner)
  }

  claim if state.is_smallest_place(home) { place.accounts_for(home) }
  claim if has_reported(state, flood, home) {
    any figure in place.used() { figure.area.overlaps(home) }
  }

  if home == place.area { return }

  state.leads_down_to(place.area, home)
  if place.inside.first_where(it => it.area == place.area.toward(home)) is some(inner) {
    reaches(state, flood, freshness, inner, home)
    prove every figure in inner.used() { place.from_inside.figures.has(figure) }
  }
}
