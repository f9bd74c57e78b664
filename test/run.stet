// A check of the built server, for what a simulation can't show: real sockets and files, and a
// flood with two agencies' reports from every village in the country, and then a ruling on each.
import exec
import json { Json }
import settings
import tasks
import web

data Login is Json { name: Text, password: Text }
data Session is Json { token: Text }

data NamedArea { area: Text, name: Text }
data AreaList is Json { areas: List<NamedArea> }
data NewReport is Json { area: Text, kind: Text, since: Text?, families: Int }
data Filed is Json { id: Text }
data NewRuling is Json { use: Text, report: Text, reason: Text }

const districts = 25
const divisions = 331
const villages = 14_022
const password = "a long password"

// Starts the server, and waits until it says that it's ready.
fn start() -> exec.Child {
  program = settings.program("PROGRAM") else panic("PROGRAM isn't set")
  options = exec.Start {
    output: :pipe,
    error: :inherit,
    env: [
      exec.Variable { name: "ADMIN_NAME", value: "admin" },
      exec.Variable { name: "ADMIN_PASSWORD", value: password },
    ],
    overrides: exec.any_environment(),
  }

  :started(server) = exec.start(program, options) else panic("the server didn't start")
  if Exec.stream(server, :output)?.next() is none { panic("the server didn't start") }
  server
}

fn log_in(name: Str) -> web.Client {
  url = settings.url("URL") else panic("URL isn't set")
  var api = web.Client { site: web.site(url), timeout: 60s }
  token = api.post_json<Session>("/login", json.encode(Login { name, password })).token
  api.auth = web.bearer_from_secret(token, url)
  api
}

fn send(api: web.Client, method: Str, path: Url, body: Str) {
  _ = api.request(path, web.Request { method, body: :bytes("application/json", body) })
}

fn district(number: Int) -> Text { "lk.district-{number % districts}" }

fn division(number: Int) -> Text {
  "{district(number % divisions)}.division-{number % divisions}"
}

fn village(number: Int) -> Text { "{division(number)}.village-{number}" }

fn add_areas(admin: web.Client) {
  paths = List.filled_by(districts, at => district(at))
    + List.filled_by(divisions, at => division(at))
    + List.filled_by(villages, at => village(at))
  areas = paths.map(area => NamedArea { area, name: "රත්නපුර / இரத்தினபுரி / Ratnapura" })
  send(admin, "POST", "/areas", json.encode(AreaList { areas }))
}

// Adds a source, and an officer of the same name who reports for it anywhere.
fn add_agency(admin: web.Client, code: Str, priority: Int) -> web.Client {
  send(
    admin,
    "PUT",
    "/sources/{code}",
    json.object().put("name", code).put("priority", priority).finish(),
  )
  send(
    admin,
    "POST",
    "/accounts",
    json.object().put("name", code).put("password", password).put("role", "officer").finish(),
  )
  areas: List<Text> = ["lk"]
  send(
    admin,
    "PUT",
    "/accounts/{code}/posting",
    json.object().put("source", code).put("areas", areas).finish(),
  )
  log_in(code)
}

fn report(officer: web.Client, area: Str, families: Int, since: Text? = none) -> Text {
  new = NewReport { area, kind: if since is none { "full" } else { "change" }, since, families }
  officer.post_json<Filed>("/floods/may/reports", json.encode(new)).id
}

fn rule_for(admin: web.Client, area: Str, report: Str) {
  new = NewRuling { use: "figure", report, reason: "x".repeat(500) }
  send(admin, "POST", "/floods/may/areas/{area}/rulings", json.encode(new))
}

fn check_nation(admin: web.Client, per_village: Int, village_gap: Int, rulings: Int) {
  started = Clock.monotonic()
  nation =
    json.parse(admin.request("/floods/may/areas/lk", web.Request { max_body: 64 << 20 }).body)
  Log.line("the nation's situation took {Clock.monotonic() - started}")

  var listed = 0
  for figure in nation.at("total").at("figures").items() {
    for line in figure.at("reports").items() { listed += line.at("families").int() }
  }

  families = nation.at("total").at("families").int()
  if families != per_village * villages or listed != families { panic("the total is wrong") }
  if nation.at("rulings").items().count() != rulings { panic("the rulings are wrong") }

  // The districts' gaps are the largest, and the villages' all tie.
  conflicts = nation.at("conflicts").items().map(it => (it.at("gap").int(), it.at("area").text()))
  in_order = List.filled_by(villages, at => village(at)).sorted().map(area => (village_gap, area))
  if conflicts.size != villages + districts or conflicts[districts..] != in_order {
    panic("the conflicts are wrong")
  }
}

fn check_total(admin: web.Client, areas: [Text], families: Int?, disputes: Int = 0) {
  started = Clock.monotonic()
  request = web.Request { max_body: 64 << 20 }
  shown = json.parse(admin.request("/floods/may/total?areas={areas.join(",")}", request).body)
  Log.line("a total for {areas.size} areas took {Clock.monotonic() - started}")

  if shown.at("total").at("families").opt_int() != families { panic("the total is wrong") }
  if shown.at("places").items().count() != areas.size { panic("the places are wrong") }
  if shown.at("disputed_by").items().count() != disputes { panic("the disputes are wrong") }
}

// The most work comes from listing the nation, with as much inside it as will fit.
fn check_largest_totals(admin: web.Client, families: Int) {
  all_districts = List.filled_by(districts, at => district(at))
  check_total(admin, all_districts, families)
  some_divisions = List.filled_by(49 - districts, at => division(at))
  check_total(admin, all_districts + some_divisions + ["lk"], families)
}

// These villages are in 50 divisions and in every district, and those all have to be read.
fn check_most_larger_areas(admin: web.Client, dmc: web.Client, per_village: Int) {
  for number in 0..50 { _ = report(dmc, division(number), 5_000) }
  for number in 0..districts { _ = report(dmc, district(number), 90_000) }
  listed = List.filled_by(50, at => village(at))
  check_total(admin, listed, families: 50 * per_village, disputes: 50 + districts)
}

// This query is longer than the server lets a path be.
fn check_longest_list(admin: web.Client) {
  code = "x".repeat(40)
  longest = List.filled_by(50, at => "lk.{code}.{code}.{at.zero_pad(40)}")
  areas = (longest + ["lk.{code}", "lk.{code}.{code}"]).map(area => NamedArea { area, name: code })
  send(admin, "POST", "/areas", json.encode(AreaList { areas }))
  check_total(admin, longest, families: none)
}

fn main() {
  var server = start()
  admin = log_in("admin")
  send(admin, "PUT", "/floods/may", `{"name":"May"}`)
  add_areas(admin)
  (dmc, ngo) = (add_agency(admin, "dmc", 1), add_agency(admin, "ngo", 2))
  for number in 0..districts { _ = report(ngo, district(number), 50_000) }

  rivals = tasks.map_index(64, first => {
    var filed = List<(Text, Text)>()
    for number in first..villages by 64 {
      _ = report(dmc, village(number), 2, since: report(dmc, village(number), 10))
      filed.push((village(number), report(ngo, village(number), 30)))
    }

    filed
  })

  // The reports are really on the disk.
  _ = exec.stop(server, :kill, 0s)
  server = start()
  check_nation(admin, per_village: 12, village_gap: 18, rulings: 0)

  _ = tasks.map_index(64, at => {
    for (area, id) in rivals[at] { rule_for(admin, area, id) }
  })

  // So are the rulings.
  _ = exec.stop(server, :kill, 0s)
  server = start()
  check_nation(admin, per_village: 30, village_gap: 0, rulings: villages)
  check_largest_totals(admin, families: 30 * villages)
  check_most_larger_areas(admin, dmc, per_village: 30)
  check_longest_list(admin)
  if exec.stop(server, :term, 10s) is not :exited(0) { panic("the server didn't stop cleanly") }
}
