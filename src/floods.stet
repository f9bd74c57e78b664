// The routes for floods. Each has its own reports, so one flood's counts never reach another's
// total.
import json { Json }
import server/http { Request, Response, SignedIn, Staff }
import server/verbs { Verbs }
import ./names { Code, Name }
import ./state { database, Flood, Hours }

const default_hours = 24

pub fn add_routes(edit router: http.Router<Text>) {
  router.read("GET /floods", list)
  router.write("PUT /floods/:code", put)
}

data FloodInput { name: Name, stale_after_hours: Hours? }
FloodInput is Json { null_is_none = false }

data FloodView is Json { code: Text, name: Text, stale_after_hours: Int }
data FloodList is Json { floods: List<FloodView> }

fn view(code: Str, flood: Flood) -> FloodView {
  FloodView { code, name: flood.name, stale_after_hours: flood.stale_after_hours }
}

fn list(_: SignedIn<Text>, request: Request) -> FloodList {
  database.read(request, state => {
    FloodList { floods: state.floods.all().map(row => view(row.key(), row.value())) }
  })
}

fn put(caller: Staff<Text>, request: Request, code: Code, input: FloodInput) -> Response {
  database.write(request, caller, (state, _) => {
    hours = input.stale_after_hours else state.floods.get(code)?.stale_after_hours
    flood = Flood { name: input.name, stale_after_hours: hours else default_hours }
    state.floods.put(code, flood)
    http.json_of(200, view(code, flood))
  })
}
