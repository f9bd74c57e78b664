// The route that tells coordinators how things stand in an area.
import error
import json { Json }
import server/http { Request, Staff }
import server/verbs { Verbs }
import ./area { Area }
import ./conflicts { Conflict }
import ./figure { Freshness }
import ./ledger
import ./quiet { QuietArea }
import ./state { database, State }
import ./views { Subtotal, TotalView }

pub fn add_routes(edit router: http.Router<Text>) {
  // The nation's situation takes in every source's figure for every village.
  router.with(
    http.Options { cpu: 10s, memory: 1 << 30 },
    group => group.read("GET /floods/:flood/areas/:area", show),
  )
}

// All of it is worked out from the data as it was at one moment.
data Situation is Json {
  flood: Text,
  area: Area,
  name: Text,
  as_of: Moment,
  total: TotalView,
  places: List<Subtotal>,
  conflicts: List<ConflictView>,
  quiet: List<QuietArea>,
}

data ConflictView { area: Area, name: Text, chosen: Subtotal, rejected: List<Subtotal> }

fn conflict_view(conflict: Conflict) -> ConflictView {
  ConflictView {
    area: conflict.chosen.area,
    name: conflict.name,
    chosen: views.in_brief(conflict.chosen),
    rejected: conflict.rejected.map(other => views.in_brief(other)),
  }
}

fn show(_: Staff<Text>, request: Request, flood: Str, area: Area) -> Situation {
  now = Clock.now()
  database.read(request, state => describe(state, flood, area, now))
}

fn describe(state: State, flood: Str, area: Area, now: Moment) -> Situation {
  hours = error.found(state.floods.get(flood)).stale_after_hours
  freshness = Freshness { now, lasts: 1h * hours }
  name = error.found(state.area_name(area))
  place = ledger.survey(state, flood, area, name, freshness)
  Situation {
    flood,
    area,
    name,
    as_of: now,
    total: views.in_full(place.best()),
    places: place.inside.map(inner => views.in_brief(inner.best())),
    conflicts: conflicts.find(place).map(conflict => conflict_view(conflict)),
    quiet: quiet.find(place, freshness),
  }
}
