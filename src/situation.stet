// The route that tells coordinators how things stand in an area.
import error
import json { Json }
import server/http { Request, Staff }
import server/verbs { Verbs }
import ./area { Area }
import ./conflicts { Conflict }
import ./current { has_reported }
import ./figure { Freshness }
import ./ledger
import ./place { Place }
import ./promises { is_as_stored, is_listed_if_silent, is_reproduced }
import ./quiet { QuietArea }
import ./state { database, State }
import ./total { Total }
import ./views { Subtotal, TotalView }

pub fn add_routes(edit router: http.Router<Text>) {
  // The nation's situation takes in every source's figure for every village.
  router.with(
    http.Options { cpu: 10s, memory: 1 << 30 },
    group => group.read("GET /floods/:flood/areas/:area", show),
  )
}

// All of it is worked out from the data as it was at one moment.
data Situation is Json {
  flood: Text,
  area: Area,
  name: Text,
  as_of: Moment,
  total: TotalView,
  places: List<Subtotal>,
  conflicts: List<ConflictView>,
  quiet: List<QuietArea>,
}

data ConflictView { area: Area, name: Text, chosen: Subtotal, rejected: List<Subtotal> }

fn conflict_view(conflict: Conflict) -> ConflictView {
  claim result.area == conflict.chosen.area and result.chosen.shows(conflict.chosen)
  claim result.rejected.size == conflict.rejected.size
  claim every at, other in result.rejected { other.shows(conflict.rejected[at]) }

  ConflictView {
    area: conflict.chosen.area,
    name: conflict.name,
    chosen: views.in_brief(conflict.chosen),
    rejected: conflict.rejected.map(other => views.in_brief(other)),
  }
}

fn show(_: Staff<Text>, request: Request, flood: Str, area: Area) -> Situation {
  now = Clock.now()
  database.read(request, state => describe(state, flood, area, now))
}

fn describe(state: State, flood: Str, area: Area, now: Moment) -> Situation {
  claim fails == (state.floods.row(flood) is none or not state.is_loaded(area))

  // Every total lists stored reports that are current, and that reproduce it.
  claim if succeeds and state.is_valid() {
    every figure in result.total.figures { is_as_stored(state, flood, now, figure) }
  }

  claim if succeeds and state.is_valid() {
    every subtotal in result.places { is_reproduced(state, flood, subtotal) }
  }

  claim if succeeds and state.is_valid() {
    every conflict in result.conflicts {
      is_reproduced(state, flood, conflict.chosen)
        and every other in conflict.rejected { is_reproduced(state, flood, other) }
    }
  }

  // No place is counted twice, or drops out of the total unseen.
  claim if succeeds and state.is_valid() {
    every home: Area {
      if area.covers(home) and state.is_smallest_place(home) { result.total.accounts_for(home) }
    }
  }

  claim if succeeds and state.is_valid() {
    every home: Area {
      if area.covers(home) and state.is_loaded(home) {
        is_listed_if_silent(state, flood, now, result.quiet, home)
      }
    }
  }

  hours = error.found(state.floods.get(flood)).stale_after_hours
  freshness = Freshness { now, lasts: 1h * hours }
  name = error.found(state.area_name(area))
  place = ledger.survey(state, flood, area, name, freshness)
  best = place.best()
  found = conflicts.find(place)
  situation = Situation {
    flood,
    area,
    name,
    as_of: now,
    total: views.in_full(best),
    places: place.inside.map(inner => views.in_brief(inner.best())),
    conflicts: found.map(conflict => conflict_view(conflict)),
    quiet: quiet.find(place, freshness),
  }

  prove every at, shown in situation.total.figures {
    if state.is_valid() { is_as_stored(state, flood, now, shown) }
  } by {
    promises.figure_is_as_stored(state, flood, freshness, best.figures[at], shown)
  }

  prove every total: Total {
    if state.is_valid() and place.backs(total) {
      every shown: Subtotal {
        if shown.shows(total) { is_reproduced(state, flood, shown) }
      }
    }
  } by {
    prove every shown: Subtotal {
      if shown.shows(total) { is_reproduced(state, flood, shown) }
    } by {
      promises.subtotal_is_reproduced(state, flood, freshness, total, shown)
    }
  }

  prove every inner: Place {
    if state.is_valid()
        and place.contains(inner)
        and (not inner.figures.is_empty() or not has_reported(state, flood, inner.area)) {
      is_listed_if_silent(state, flood, now, situation.quiet, inner.area)
    }
  } by {
    promises.silence_is_listed(state, flood, freshness, place, inner, situation.quiet)
  }

  situation
}
