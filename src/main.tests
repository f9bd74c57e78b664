// Starting the server, and the admins that it makes. Like those in src/scenes, these tests run the
// real server on a simulated network, disk and clock.
import json
import random
import tasks
import server/scenarios { Reply, run_command, start, TestClient }
import ./scenes/replies { refusal }
import ./scenes/team { add_account, log_in, try_login }

pub fn with_server(scene: fn()) {
  scenarios.run(main, settings: ["ADMIN_NAME=admin", "ADMIN_PASSWORD=admin password"], scene)
}

fn start_with_admin(name: Str) {
  start(["ADMIN_NAME={name}", "ADMIN_PASSWORD={name} password"])
}

fn new_admin(name: Str) -> TestClient {
  start_with_admin(name)
  log_in(name)
}

fn set_access(client: TestClient, name: Str, is_disabled: Bool) -> Reply {
  client.put("/accounts/{name}/access", json.object().put("is_disabled", is_disabled).finish())
}

fn disable(client: TestClient, name: Str) -> Reply { set_access(client, name, is_disabled: true) }

test "a new admin shuts out an earlier one, who can't shut it out" with scenarios {
  with_server(() => {
    admin = log_in("admin")
    kamala = add_account(admin, "kamala", "coordinator")
    second = new_admin("admin2")
    for earlier in [admin, kamala] {
      expect refusal(disable(earlier, "admin2")) == "403 outranked"
    }

    expect disable(second, "admin").status() == 204
    expect admin.get("/me").status() == 401 and refusal(try_login("admin")) == "403 shut_out"

    start_with_admin("admin")
    expect admin.get("/me").status() == 401 and refusal(try_login("admin")) == "403 shut_out"

    third = new_admin("admin3")
    expect refusal(disable(second, "admin3")) == "403 outranked"
    expect disable(third, "admin2").status() == 204
  })
}

// Earlier versions gave every admin the same role.
fn add_old_admin() {
  with saved_state.Store = database.open() {
    members.add_admin_from_env("ADMIN_NAME", "ADMIN_PASSWORD", database, role: 2)
  }
}

// With any argument, this adds such an admin and exits.
fn main_or_old_admin() -> u8 {
  if Env.args().is_empty() { return main() }
  add_old_admin() catch _ { return 1 }
  0
}

test "a new admin shuts out those in older data" with scenarios {
  scenarios.run(main_or_old_admin, autostart: false, settings: ["DATA=data"], () => {
    earlier = ["admin", "admin2"]
    for name in earlier {
      expect run_command("ADMIN_NAME={name} ADMIN_PASSWORD='{name} password' old").exit_code == 0
    }

    newest = new_admin("admin3")
    for name in earlier {
      thief = log_in(name)
      expect refusal(disable(thief, "admin3")) == "403 outranked"
      expect disable(newest, name).status() == 204
      expect thief.get("/me").status() == 401
    }
  })
}

// What a test expects of an account. It keeps them in the order that they were made.
data Account { name: Text, is_admin: Bool, client: TestClient, is_disabled: Bool = false }

fn is_above(known: [Account], actor: Int, target: Int) -> Bool {
  known[actor].is_admin and (not known[target].is_admin or target < actor)
}

// There are few names, so many starts have one that's in use.
fn take_account_step(edit known: List<Account>, edit rng: random.Rng) {
  (name, choice) = ("user{rng.below(5)}", rng.below(4))
  (actor, target) = (rng.below(known.size), rng.below(known.size))
  is_new = not known.any(account => account.name == name)
  if choice == 0 and is_new {
    known.push(Account { name, is_admin: true, client: new_admin(name) })
  } else if choice == 0 {
    start(["ADMIN_NAME={name}", "ADMIN_PASSWORD=another password"])
  } else if known[actor].is_disabled {
    expect disable(known[actor].client, known[target].name).status() == 401
  } else if choice == 1 and is_new {
    client = add_account(known[actor].client, name, "coordinator")
    known.push(Account { name, is_admin: false, client })
  } else {
    is_disabled = not known[target].is_disabled
    status = set_access(known[actor].client, known[target].name, is_disabled).status()
    expect status == if is_above(known, actor, target) { 204 } else { 403 }
    if status == 204 {
      known[target].is_disabled = is_disabled
      if not is_disabled { known[target].client = log_in(known[target].name) }
    }
  }
}

test "whatever has gone before, a new admin can shut out everyone else" (seed: u64) with scenarios {
  set_time_limit(120s)
  with_server(() => {
    var known: List<Account> = [Account { name: "admin", is_admin: true, client: log_in("admin") }]
    var rng = random.new(seed)
    for _ in 0..24 { take_account_step(edit known, edit rng) }

    newest = new_admin("newest")
    for account in known {
      expect try_login(account.name).status() == if account.is_disabled { 403 } else { 200 }
      expect disable(account.client, "newest").status()
        == if account.is_disabled { 401 } else { 403 }
      expect disable(newest, account.name).status() == 204
      expect account.client.get("/me").status() == 401
    }
  })
}

test "a thief who's still at work doesn't outlast the new admin's request" with scenarios {
  with_server(() => {
    (thief, owner) = (log_in("admin"), new_admin("admin2"))
    stolen = `{"old_password":"admin password","password":"only I know it"}`
    replies = simulate(only: [], () => tasks.map_index(4, at => match at {
      0 => thief.put("/me/password", stolen)
      1 => try_login("admin")
      2 => disable(thief, "admin2")
      else => disable(owner, "admin")
    }))

    expect replies[3].status() == 204 and owner.get("/me").status() == 200
    expect thief.get("/me").status() == 401
    for reply in replies[..2] {
      if reply.status() == 200 { expect thief.with_login(reply).get("/me").status() == 401 }
    }
  })
}
