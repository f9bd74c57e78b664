// Helpers that put the server's answers in a form that's short to compare.
import json
import server/scenarios { Reply, TestClient }

pub fn refusal(reply: Reply) -> Text { "{reply.status()} {reply.text_at("error")}" }

// Returns a line such as "900 fresh places_inside, missing lk.r.k". It leaves out the basis if the
// total has none, and the last part if nothing is missing.
pub fn total_line(reply: Reply) -> Text {
  shown = json.parse(reply.body)
  var line = "{reply.json_at("total.families")} {reply.text_at("total.status")}"
  if shown.at("total").at("basis").opt_text() is some(basis) { line.add(" {basis}") }

  missing = shown.at("total").at("missing").items().map(area => area.text())
  if not missing.is_empty() { line.add(", missing {missing.join(" and ")}") }
  line
}

// Returns a line for each conflict, such as "lk.r rejects 100 (set aside), gap 0".
pub fn conflict_lines(reply: Reply) -> List<Text> {
  shown = json.parse(reply.body)
  shown.at("conflicts").items().map(conflict => {
    claims = conflict.at("rejected").items().map(other => {
      mark = if other.at("is_set_aside").bool() { " (set aside)" } else { "" }
      "{other.at("families").int()}{mark}"
    })

    "{conflict.at("area").text()} rejects {claims.join(" and ")}, gap {conflict.at("gap").int()}"
  })
}

// Returns a line for each quiet area, with its status and when it was last heard.
pub fn quiet_lines(reply: Reply) -> List<Text> {
  shown = json.parse(reply.body)
  shown.at("quiet").items().map(quiet => {
    heard = quiet.at("last_heard").opt_text() else "never"
    "{quiet.at("area").text()} {quiet.at("status").text()} {heard}"
  })
}

// Returns a line for each ruling in the reply, such as "lk.r figure standing".
pub fn ruling_lines(reply: Reply) -> List<Text> {
  shown = json.parse(reply.body)
  shown.at("rulings").items().map(ruling => {
    status = if ruling.at("is_standing").bool() { "standing" } else { "over" }
    "{ruling.at("area").text()} {ruling.at("use").text()} {status}"
  })
}

pub fn history(client: TestClient, area: Str = "lk.r") -> List<Text> {
  ruling_lines(client.get("/floods/may/areas/{area}/rulings"))
}

// Returns the numbers in the area's current reports, from the last that was received.
pub fn current_numbers(client: TestClient, area: Str) -> List<Int> {
  page = json.parse(client.get("/floods/may/areas/{area}/reports").body)
  current = page.at("reports").items().filter(report => report.at("is_current").bool())
  current.map(report => report.at("families").int())
}
