// The route that gives coordinators one total for several areas, such as a river basin's.
import error
import json { Json }
import server/http { Request, Staff }
import server/verbs { Verbs }
import ./area { Area }
import ./figure { Freshness }
import ./ledger
import ./state { database, State }
import ./total { Total }
import ./views { Subtotal, TotalView }

const max_areas = 50

pub fn add_routes(edit router: http.Router<Text>) {
  // The nation may be listed, so this needs as much as a situation does.
  router.with(
    http.Options { cpu: 10s, memory: 1 << 30 },
    group => group.read("GET /floods/:flood/total", show),
  )
}

data Wanted is http.Query { areas: Text }

// All of it is worked out from the data as it was at one moment.
pub data Combined { flood: Text, as_of: Moment, total: TotalView, places: List<Subtotal> }
Combined is Json

fn show(_: Staff<Text>, request: Request, flood: Str, wanted: Wanted) -> Combined {
  listed = read_areas(wanted.areas)
  now = Clock.now()
  database.read(request, state => describe(state, flood, listed, now))
}

fn read_areas(text: Str) -> List<Area> {
  codes = text.split(',').list()
  error.check(
    codes.size <= max_areas and not codes.has(""),
    "areas must list 1 to {max_areas} areas, separated by commas",
    code: "bad_areas",
  )

  // A malformed code is an unknown area, as it is in a situation's path.
  codes.map(code => error.found(Area.read(code)))
}

pub fn describe(state: State, flood: Str, listed: [Area], now: Moment) -> Combined {
  require not listed.is_empty()

  hours = error.found(state.floods.get(flood)).stale_after_hours
  freshness = Freshness { now, lasts: 1h * hours }
  parts = in_order(listed).map(area => best_total(state, flood, area, freshness))
  Combined {
    flood,
    as_of: now,
    total: TotalView { ..views.in_full(total.of_areas(parts)), basis: none },
    places: parts.map(part => views.in_brief(part)),
  }
}

// Returns each area once.
fn in_order(listed: [Area]) -> List<Area> {
  var areas = listed.sorted()
  areas.dedup()
  areas
}

fn best_total(state: State, flood: Str, area: Area, freshness: Freshness) -> Total {
  ledger.survey(state, flood, area, error.found(state.area_name(area)), freshness).best()
}
