// Accounts, and the areas that each officer reports for. Nobody can sign up by themselves.
import error
import json { Json }
import server/account
import server/http { Anyone, Created, NoLimit, Reply, Request, Response, SignedIn, Staff }
import server/members { Member, Members }
import server/verbs { Verbs }
import ./area { Area }
import ./names { Code }
import ./state { coordinator_role, database, Posting, State }

pub fn add_routes(edit router: http.Router<Text>) {
  router.write("POST /logout", log_out)
  router.read("GET /me", show_own)
  router.read("GET /accounts", list)
  router.write("PUT /accounts/:name/posting", set_posting)
  router.write("PUT /accounts/:name/access", set_access)

  // These hash a password, so they get a longer time limit.
  router.with(members.slow, group => {
    group.write("POST /login", log_in)
    group.write("POST /accounts", create)
    group.write("PUT /me/password", change_password)
  })
}

type Role = officer | coordinator

data PostingBody is Json { source: Code, areas: List<Area> }
data AccountView { name: Text, role: Role, is_disabled: Bool, posting: PostingBody? }
AccountView is Json { writes_null = true }

fn view(state: State, member: Member) -> AccountView {
  posting = state.postings.get(member.id)
  AccountView {
    name: member.name,
    role: if member.role >= coordinator_role { :coordinator } else { :officer },
    is_disabled: member.disabled,
    posting: posting.map(it => PostingBody { source: it.source, areas: it.areas }),
  }
}

// server/members limits the rate of logins itself.
fn log_in(_: Anyone<NoLimit>, request: Request) -> Response {
  members.log_in_by_name(request, database)
}

fn log_out(caller: SignedIn<Text>, request: Request) -> Response {
  members.log_out(request, caller, database)
}

data PasswordChange is Json { old_password: account.Password, password: account.Password }

// This ends all of the caller's sessions, and the response has a new token.
fn change_password(caller: SignedIn<Text>, request: Request, change: PasswordChange) -> Response {
  members.new_password(
    request,
    caller,
    change.old_password,
    change.password,
    database,
    (_, member) => member.to_response(),
  )
}

fn show_own(caller: SignedIn<Text>) -> AccountView {
  view(database.state(), error.found(database.members().get(caller.id)))
}

data AccountList is Json { accounts: List<AccountView> }

fn list(_: Staff<Text>, request: Request) -> AccountList {
  everyone = database.members().list().items
  database.read(request, state => AccountList {
    accounts: everyone.map(member => view(state, member)),
  })
}

data NewAccount is Json { name: Text, password: Text, role: Role }

fn create(caller: Staff<Text>, request: Request, new: NewAccount) -> Response {
  password = members.hash_password(new.password, database)
  database.write(request, caller, (state, tx) => {
    id = members.add_account(edit tx, new.name, password, database).id
    if new.role is :coordinator {
      members.set_role(edit tx, id, coordinator_role, members.as_staff(caller), database)
    }

    Created(view(state, error.found(tx.members.get(id)))).respond()
  })
}

// `by_name` would miss a name with an @ in it, which it takes for an address that a stranger may
// have signed up with. Here, only coordinators make accounts.
fn account_named(accounts: Members, name: Str) -> Member { error.found(accounts.any_by_name(name)) }

fn set_posting(caller: Staff<Text>, request: Request, name: Str, body: PostingBody) -> Response {
  database.write(request, caller, (state, tx) => {
    member = account_named(tx.members, name)
    error.check(state.sources.has(body.source), "there's no such source", code: "unknown_source")
    for index, area in body.areas {
      error.check(state.has_area(area), "areas[{index}] isn't a known area", code: "unknown_area")
    }

    state.postings.put(member.id, Posting { source: body.source, areas: body.areas })
    http.json_of(200, view(state, member))
  })
}

data Access is Json { is_disabled: Bool }

// Accounts are disabled and never removed, so that each report keeps its author.
fn set_access(caller: Staff<Text>, request: Request, name: Str, access: Access) -> Response {
  database.write(request, caller, (_, tx) => {
    id = account_named(tx.members, name).id
    if access.is_disabled {
      members.disable(edit tx, id, members.as_staff(caller), database)
    } else {
      members.enable(edit tx, id, members.as_staff(caller), database)
    }

    http.empty(204)
  })
}
