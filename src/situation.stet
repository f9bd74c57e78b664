// The route that tells coordinators how things stand in an area.
import error
import format { Flat }
import json { Json }
import server/http { Request, Staff }
import server/verbs { Verbs }
import ./area { Area }
import ./conflicts { Conflict, Rejected }
import ./current { has_reported }
import ./promises { is_as_stored, is_listed_if_silent, is_reproduced }
import ./quiet { QuietArea }
import ./rulings { RulingView }
import ./state { database, State }
import ./surveys { Survey, survey }
import ./views { Subtotal, TotalView }

pub fn add_routes(edit router: http.Router<Text>) {
  router.with(surveys.limits, group => group.read("GET /floods/:flood/areas/:area", show))
}

// All of it is worked out from the data as it was at one moment.
data Situation is Json {
  flood: Text,
  area: Area,
  name: Text,
  as_of: Moment,
  total: TotalView,
  places: List<Subtotal>,
  conflicts: List<ConflictView>,
  quiet: List<QuietArea>,
  rulings: List<RulingView>,
}

data ConflictView {
  area: Area,
  name: Text,
  chosen: Subtotal,
  rejected: List<RejectedView>,
  gap: Int,
}

data RejectedView { subtotal: Flat<Subtotal>, is_set_aside: Bool }

spec fn RejectedView.shows(self, other: Rejected) -> Bool {
  @subtotal.value.shows(other.total) and @is_set_aside == other.is_set_aside
}

spec fn ConflictView.shows(self, conflict: Conflict) -> Bool {
  @area == conflict.chosen.area
    and @chosen.shows(conflict.chosen)
    and @gap == conflict.gap
    and @rejected.size == conflict.rejected.size
    and every at, other in @rejected { other.shows(conflict.rejected[at]) }
}

fn conflict_view(conflict: Conflict) -> ConflictView {
  claim result.shows(conflict)

  ConflictView {
    area: conflict.chosen.area,
    name: conflict.name,
    chosen: views.in_brief(conflict.chosen),
    rejected: conflict.rejected.map(other => RejectedView {
      subtotal: Flat(views.in_brief(other.total)),
      is_set_aside: other.is_set_aside,
    }),
    gap: conflict.gap,
  }
}

fn show(_: Staff<Text>, request: Request, flood: Str, area: Area) -> Situation {
  now = Clock.now()
  database.read(request, state => describe(state, flood, area, now))
}

fn describe(state: State, flood: Str, area: Area, now: Moment) -> Situation {
  claim fails == (state.floods.row(flood) is none or not state.is_loaded(area))

  // Every total lists stored reports that are current, and that reproduce it.
  claim if succeeds and state.is_valid() {
    every figure in result.total.figures { is_as_stored(state, flood, now, figure) }
  }

  claim if succeeds and state.is_valid() {
    every subtotal in result.places { is_reproduced(state, flood, subtotal) }
  }

  claim if succeeds and state.is_valid() {
    every conflict in result.conflicts {
      is_reproduced(state, flood, conflict.chosen)
        and every other in conflict.rejected { is_reproduced(state, flood, other.subtotal.value) }
    }
  }

  // No place is counted twice, or drops out of the total unseen.
  claim if succeeds and state.is_valid() {
    every home: Area {
      if area.covers(home) and state.is_smallest_place(home) { result.total.accounts_for(home) }
    }
  }

  // An area that has reported is in the total, by its own figure, a larger area's or its places'.
  claim if succeeds and state.is_valid() {
    every home: Area {
      if area.covers(home) and has_reported(state, flood, home) {
        any figure in result.total.figures { figure.area.overlaps(home) }
      }
    }
  }

  // Every place that's directly inside has a subtotal.
  claim if succeeds and state.is_valid() {
    every home: Area {
      if home.parent() == area and state.is_loaded(home) {
        any subtotal in result.places { subtotal.area == home }
      }
    }
  }

  // A silent area is listed as quiet.
  claim if succeeds and state.is_valid() {
    every home: Area {
      if area.covers(home) and state.is_loaded(home) {
        is_listed_if_silent(state, flood, now, result.quiet, home)
      }
    }
  }

  // It shows the survey's best totals, and every conflict and quiet area that's found there.
  claim if succeeds and survey(state, flood, area, now) is some(made) {
    (surveyed, found) = (made.place, conflicts.find(made.place))
    result.name == surveyed.name
      and result.total.shows(surveyed.best())
      and result.quiet == quiet.find(surveyed, made.freshness)
      and (result.places.size, result.conflicts.size) == (surveyed.inside.size, found.size)
      and (every at, shown in result.places { shown.shows(surveyed.inside[at].best()) })
      and every at, shown in result.conflicts { shown.shows(found[at]) }
  }

  Survey { place, freshness } = error.found(survey(state, flood, area, now))
  quiet_areas = quiet.find(place, freshness)
  proof if state.is_valid() {
    promises.silences_are_listed(state, flood, freshness, place, quiet_areas)
  }

  prove every inner in place.inside { place.backs(inner.best()) }
  Situation {
    flood,
    area,
    name: place.name,
    as_of: now,
    total: views.in_full(place.best()),
    places: place.inside.map(inner => views.in_brief(inner.best())),
    conflicts: conflicts.find(place).map(conflict => conflict_view(conflict)),
    quiet: quiet_areas,
    rulings: rulings.standing_in(state, place),
  }
}
