// The routes for the agencies that report, and how far each is trusted.
import json { Json }
import server/http { Request, Response, SignedIn, Staff }
import server/verbs { Verbs }
import ./figure { Priority }
import ./names { Code, Name }
import ./state { database, Source }

pub fn add_routes(edit router: http.Router<Text>) {
  router.read("GET /sources", list)
  router.write("PUT /sources/:code", put)
}

data SourceInput is Json { name: Name, priority: Priority }
data SourceView is Json { code: Text, name: Text, priority: Int }
data SourceList is Json { sources: List<SourceView> }

fn view(code: Str, source: Source) -> SourceView {
  SourceView { code, name: source.name, priority: source.priority }
}

fn list(_: SignedIn<Text>, request: Request) -> SourceList {
  database.read(request, state => {
    SourceList { sources: state.sources.all().map(row => view(row.key(), row.value())) }
  })
}

fn put(caller: Staff<Text>, request: Request, code: Code, input: SourceInput) -> Response {
  database.write(request, caller, (state, _) => {
    source = Source { name: input.name, priority: input.priority }
    state.sources.put(code, source)
    http.json_of(200, view(code, source))
  })
}
