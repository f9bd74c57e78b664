// Accounts, their postings and their sessions. The tests of admins are in src/main.tests.
import server/scenarios { as_user }
import ../main { with_server }
import ./replies { refusal }
import ./team { add_account, add_areas, log_in, set_posting, try_login }

test "a coordinator posts an officer to known areas, for a known source" with scenarios {
  with_server(() => {
    admin = log_in("admin")
    _ = add_areas(admin, ["lk.a"])
    _ = admin.put("/sources/dmc", `{"name":"DMC","priority":1}`)
    nimal = add_account(admin, "nimal", "officer")
    expect set_posting(nimal, "nimal", "dmc", "lk.a").status() == 403
    expect set_posting(admin, "nobody", "dmc", "lk.a").status() == 404
    expect set_posting(admin, "nimal", "ngo", "lk.a").text_at("error") == "unknown_source"
    expect set_posting(admin, "nimal", "dmc", "lk.b").text_at("error") == "unknown_area"
    expect nimal.get("/me").json_at("posting") == "null"

    expect set_posting(admin, "nimal", "dmc", "lk.a").status() == 200
    expect nimal.get("/me").json_at("posting") == `{"source":"dmc","areas":["lk.a"]}`
    expect admin.delete("/areas/lk.a").status() == 409
    expect admin.get("/accounts").int_at("accounts.size") == 2

    twice = `{"source":"dmc","areas":["lk.a","lk.a"]}`
    expect admin.put("/accounts/nimal/posting", twice).status() == 200
  })
}

test "an account is shut out and let back in, but only by someone above it" with scenarios {
  with_server(() => {
    admin = log_in("admin")
    kamala = add_account(admin, "kamala", "coordinator")
    nimal = add_account(kamala, "nimal", "officer")
    expect kamala.put("/accounts/admin/access", `{"is_disabled":true}`).status() == 403
    expect kamala.put("/accounts/nimal/access", `{"is_disabled":true}`).status() == 204
    expect nimal.get("/me").status() == 401
    expect kamala.put("/accounts/nimal/access", `{"is_disabled":false}`).status() == 204
    expect log_in("nimal").get("/me").text_at("role") == "officer"
    expect admin.put("/accounts/kamala/access", `{"is_disabled":true}`).status() == 204
    expect kamala.get("/accounts").status() == 401
  })
}

test "an account that's named by an email address can be posted and shut out" with scenarios {
  with_server(() => {
    admin = log_in("admin")
    _ = admin.put("/sources/dmc", `{"name":"DMC","priority":1}`)
    name = each("kamala@dmc.example", "kamala@dmc")
    kamala = add_account(admin, name, each("officer", "coordinator"))
    expect admin.put("/accounts/{name}/access", `{"is_disabled":true}`).status() == 204
    expect kamala.get("/me").status() == 401

    expect admin.put("/accounts/{name}/access", `{"is_disabled":false}`).status() == 204
    expect set_posting(admin, name, "dmc", "lk").status() == 200
    expect log_in(name).get("/me").text_at("posting.source") == "dmc"
  })
}

test "a new password ends the old sessions" with scenarios {
  with_server(() => {
    nimal = add_account(log_in("admin"), "nimal", "officer")
    reply =
      nimal.put("/me/password", `{"old_password":"nimal password","password":"only I know it"}`)
    expect nimal.get("/me").status() == 401
    expect as_user("nimal").with_login(reply).get("/me").status() == 200
  })
}

test "logging out ends just that session, and a wrong old password changes nothing" with scenarios {
  with_server(() => {
    first = add_account(log_in("admin"), "nimal", "officer")
    second = log_in("nimal")
    expect first.post("/logout", "").status() == 204
    expect first.get("/me").status() == 401

    guess = `{"old_password":"a wrong guess","password":"only I know it"}`
    expect refusal(second.put("/me/password", guess)) == "403 bad_password"
    expect second.get("/me").status() == 200 and try_login("nimal").status() == 200
  })
}
