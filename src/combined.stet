// The route that gives coordinators one total for several areas, such as a river basin's.
import error
import json { Json }
import server/http { Request, Staff }
import server/verbs { Verbs }
import ./area { Area }
import ./conflicts { disagrees }
import ./current { has_reported }
import ./promises { is_as_stored, is_faithful, is_reproduced }
import ./state { database, State }
import ./surveys { survey }
import ./total { Total }
import ./views { Subtotal, TotalView }

const max_areas = 50

pub fn add_routes(edit router: http.Router<Text>) {
  router.with(surveys.limits, group => group.read("GET /floods/:flood/total", show))
}

data AreasQuery is http.Query { areas: Text }

// All of it is worked out from the data as it was at one moment.
pub data Combined {
  flood: Text,
  as_of: Moment,
  total: TotalView,
  places: List<Subtotal>,
  disputed_by: List<Subtotal>,
}

Combined is Json

fn show(_: Staff<Text>, request: Request, flood: Str, query: AreasQuery) -> Combined {
  listed = read_areas(query.areas)
  now = Clock.now()
  database.read(request, state => describe(state, flood, listed, now))
}

fn read_areas(text: Str) -> List<Area> {
  codes = text.split(',').list()
  error.check(
    codes.size <= max_areas and not codes.has(""),
    "areas must list 1 to {max_areas} areas, separated by commas",
    code: "bad_areas",
  )

  // A malformed code is an unknown area, as it is in a situation's path.
  codes.map(code => error.found(Area.read(code)))
}

pub fn describe(state: State, flood: Str, listed: [Area], now: Moment) -> Combined {
  require not listed.is_empty()
  claim fails == (state.floods.row(flood) is none or listed.any(area => not state.is_loaded(area)))

  // Nobody is counted twice, however the areas overlap, and nobody outside them is counted.
  claim if succeeds {
    every home: Area {
      result.total.figures.count(figure => figure.area.covers(home)) <= 1
    }
  }

  claim if succeeds {
    (every figure in result.total.figures { listed.any(area => area.covers(figure.area)) })
      and every absent in result.total.missing { listed.any(area => area.covers(absent)) }
  }

  // No place in a listed area drops out of the total unseen, and one that has reported is in it.
  claim if succeeds and state.is_valid() {
    every home: Area {
      if listed.any(area => area.covers(home)) and state.is_smallest_place(home) {
        result.total.accounts_for(home)
      }
    }
  }

  claim if succeeds and state.is_valid() {
    every home: Area {
      if listed.any(area => area.covers(home)) and has_reported(state, flood, home) {
        any figure in result.total.figures { figure.area.overlaps(home) }
      }
    }
  }

  // Every total lists stored reports that are current, and that reproduce it.
  claim if succeeds and state.is_valid() {
    every figure in result.total.figures { is_as_stored(state, flood, now, figure) }
  }

  claim if succeeds and state.is_valid() {
    every subtotal in result.places { is_reproduced(state, flood, subtotal) }
  }

  claim if succeeds and state.is_valid() {
    every subtotal in result.disputed_by { is_reproduced(state, flood, subtotal) }
  }

  claim if succeeds {
    TotalView { families, status, figures, .. } = result.total
    (families else 0) == figures.sum(figure => figure.reports.sum(line => line.families))
      and (families is none) == figures.is_empty()
      and (status is :unknown) == figures.is_empty()
      and (status is :stale) == figures.any(figure => figure.is_stale)
  }

  // It shows each area's best total, and their sum.
  claim if succeeds {
    best = best_totals(state, flood, in_order(listed), now)
    result.total == TotalView { ..views.in_full(total.of_areas(best)), basis: none }
      and result.places.size == best.size
      and every at, shown in result.places { shown.shows(best[at]) }
  }

  // It never hides that a larger area rejects its places' total, and names no other.
  claim if succeeds and state.is_valid() {
    every larger: Area {
      if is_around(larger, listed) and dispute(state, flood, larger, now) is some(shown) {
        result.disputed_by.has(shown)
      }
    }
  }

  claim if succeeds {
    every shown in result.disputed_by {
      is_around(shown.area, listed) and dispute(state, flood, shown.area, now) == shown
    }
  }

  areas = in_order(listed)
  prove every area in listed { areas.has(area) }
  parts = best_totals(state, flood, areas, now)
  sum = total.of_areas(parts)
  proof promises.are_kept_by_sum(state, flood, now, listed, parts, sum)
  prove every larger: Area { is_around(larger, areas) == is_around(larger, listed) }
  Combined {
    flood,
    as_of: now,
    total: TotalView { ..views.in_full(sum), basis: none },
    places: parts.map(part => views.in_brief(part)),
    disputed_by: around(areas).filter_map(larger => dispute(state, flood, larger, now)),
  }
}

// Whether it contains a listed area, and is neither listed nor inside one that is.
spec fn is_around(larger: Area, listed: [Area]) -> Bool {
  listed.any(area => area.is_inside(larger)) and not listed.any(area => area.covers(larger))
}

// Returns each area once.
fn in_order(listed: [Area]) -> List<Area> {
  claim every area: Area { result.has(area) == listed.has(area) }
  claim every at in 1..result.size { result[at - 1] < result[at] }

  var areas = listed.sorted()
  areas.dedup()
  areas
}

// Returns the districts and divisions around the listed areas, in order. The nation can't dispute
// anything, since it has no figure of its own, and reading it would mean reading every village.
fn around(listed: [Area]) -> List<Area> {
  claim every larger: Area {
    result.has(larger) == (is_around(larger, listed) and larger.level() is not :nation)
  }

  districts = listed.map(area => Area { district: area.district })
  divisions = listed.map(area => Area { ..area, village: "" })
  in_order(districts + divisions).filter(larger => not listed.any(area => area.covers(larger)))
}

fn best_totals(state: State, flood: Str, areas: [Area], now: Moment) -> List<Total> {
  claim fails == areas.any(area => state.floods.row(flood) is none or not state.is_loaded(area))
  claim if succeeds { result.map(part => part.area) == areas }
  claim if succeeds {
    every at, part in result { identical(part, best_total(state, flood, areas[at], now)) }
  }

  claim if succeeds and state.is_valid() {
    every part in result { is_faithful(state, flood, now, part) }
  }

  areas.map(area => best_total(state, flood, area, now))
}

fn best_total(state: State, flood: Str, area: Area, now: Moment) -> Total {
  claim fails == (state.floods.row(flood) is none or not state.is_loaded(area))
  claim if succeeds { result.area == area }
  claim if succeeds and survey(state, flood, area, now) is some(made) {
    identical(result, made.place.best())
  }

  claim if succeeds and state.is_valid() { is_faithful(state, flood, now, result) }

  error.found(survey(state, flood, area, now)).place.best()
}

// Returns the area's best total if that rejects its places' total, and otherwise none.
fn dispute(state: State, flood: Str, area: Area, now: Moment) -> Subtotal? {
  claim if survey(state, flood, area, now)?.place is some(surveyed) {
    match result {
      some(shown) => disagrees(surveyed, surveyed.from_inside) and shown.shows(surveyed.best())
      none => not disagrees(surveyed, surveyed.from_inside)
    }
  }

  claim if result is some(shown) { shown.area == area }
  claim if state.is_valid() and result is some(shown) {
    area.level() is not :nation and is_reproduced(state, flood, shown)
  }

  place = survey(state, flood, area, now)?.place
    else panic("a listed area has had a total, and is inside this one")
  if conflicts.rejects_its_places(place) { views.in_brief(place.best()) } else { none }
}

// Neither the order of the list nor a repeat in it changes the answer.
pub proof fn order_is_ignored(state: State, flood: Str, one: [Area], other: [Area], now: Moment) {
  require not one.is_empty(), every area: Area { one.has(area) == other.has(area) }
  claim if describe(state, flood, one, now) returns first
      and describe(state, flood, other, now) returns second {
    first == second
  }

  same_members_sorted(in_order(one), in_order(other), (a, b) => a < b)
}
