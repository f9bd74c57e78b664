// The routes for the list of districts, divisions and villages.
import error
import json { Json }
import server/http { Request, Response, SignedIn, Staff }
import server/verbs { Verbs }
import ./area { Area }
import ./names { Name }
import ./state { database, AreaRow, State }

pub fn add_routes(edit router: http.Router<Text>) {
  router.read("GET /areas/:area", show)
  router.write("DELETE /areas/:area", remove)

  // One request can load all of the country's 14,400 or so areas.
  router.with(http.Options { max_body: 4 << 20, cpu: 5s }, group => group.write("POST /areas", add))
}

data NamedArea is Json { area: Area, name: Name }
data AreaList is Json { areas: List<NamedArea> }
data AreaView is Json { area: Area, name: Text, inside: List<NamedArea> }

fn show(_: SignedIn<Text>, request: Request, area: Area) -> AreaView {
  database.read(request, state => {
    name = error.found(state.area_name(area))
    inside =
      state.areas_inside(area).map(((place, row)) => NamedArea { area: place, name: row.name })
    AreaView { area, name, inside }
  })
}

// Adds the areas that are new, and renames the others. They may come in any order.
fn add(caller: Staff<Text>, request: Request, list: AreaList) -> Response {
  error.check(
    Set.of(list.areas.map(entry => entry.area)).size == list.areas.size,
    "an area is listed twice",
    code: "repeated_area",
  )

  database.write(request, caller, (state, _) => {
    put_areas(edit state, list.areas)
    http.empty(204)
  })
}

fn put_areas(edit state: State, areas: [NamedArea]) {
  claim if succeeds and (old state).has_connected_areas() { state.has_connected_areas() }
  claim every area: Area {
    (state.areas.row(area) is not none)
      == ((old state).areas.row(area) is not none or areas.any(entry => entry.area == area))
  }

  for entry in areas { state.areas.put(entry.area, AreaRow { name: entry.name }) }
  for index, entry in areas {
    if not (entry.area.parent() is some(parent) and state.has_area(parent)) {
      fail error.bad_request("areas[{index}] isn't inside a known area", code: "unknown_parent")
    }
  }
}

// An area that was entered by mistake would otherwise be shown as unknown for ever.
fn remove(caller: Staff<Text>, request: Request, area: Area) -> Response {
  database.write(request, caller, (state, _) => {
    if not state.areas.has(area) { fail error.not_found() }
    if state.is_area_in_use(area) { fail error.conflict("the area is in use", code: "in_use") }
    state.areas.remove(area)
    http.empty(204)
  })
}
