// A service that combines overlapping flood reports into totals. NOTES.md lists the rules that must
// always hold.
import cores
import settings
import system
import server/auth
import server/config
import server/http
import server/members { Member }
import server/saved_state
import ./accounts
import ./combined
import ./floods
import ./gazetteer
import ./reports
import ./rulings
import ./situation
import ./sources
import ./state { coordinator_role, database }

// An account can only be shut out by one with a higher role. So a new admin outranks the
// coordinators and every earlier admin, even one who's disabled and might be let back in.
fn new_admin_role(everyone: [Member]) -> Int {
  claim result > coordinator_role and every member in everyone { result > member.role }

  var highest = coordinator_role
  for member in everyone { highest = max(highest, member.role) }
  highest + 1
}

fn add_routes(edit router: http.Router<Text>) {
  accounts.add_routes(edit router)
  floods.add_routes(edit router)
  sources.add_routes(edit router)
  gazetteer.add_routes(edit router)
  reports.add_routes(edit router)
  rulings.add_routes(edit router)
  situation.add_routes(edit router)
  combined.add_routes(edit router)
  router.health("/healthz", () => true)
}

fn sign_in(request: http.SignInRequest) -> auth.SignIn<Text> {
  members.identify_caller(request, database.members())
}

fn main() {
  system.private_file_modes()  // so that this machine's other users can't read what it saves
  host = settings.host("HOST") else "127.0.0.1"
  port = settings.port("PORT") else 8080
  http_config = http.Config { max_body: 65_536, staff_role: coordinator_role }

  // Check the settings first, since opening the data may upgrade it, and that can't be undone.
  http_config.validate(host)
  with saved_state.Store = database.open() {
    role = new_admin_role(database.members().list().items)
    members.add_admin_from_env("ADMIN_NAME", "ADMIN_PASSWORD", database, role)
    cores.each(config.core_count(port), _ => {
      http.serve(
        host,
        port,
        http_config,
        sign_in,
        http.coded_errors,
        add_routes,
        store: database.upkeep(),
      )
    })
  }
}
