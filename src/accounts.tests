import server/scenarios { TestClient, anonymous, start }
import ./scenes { add_account, hire_team, with_server }

test "only the administrator manages accounts" with scenarios {
  with_server(() => {
    team = hire_team()
    acme = team.add_maker("acme")
    me = acme.person.get("/me")
    expect me.text_at("role") == "maker" and me.text_at("maker_id") == acme.id

    spy = `{"name":"spy","password":"spy passphrase","role":"engineer"}`
    for person in [team.engineer, team.owner, acme.person] {
      expect person.post("/accounts", spy).status() == 403
      expect person.get("/accounts").status() == 403
      expect person.delete("/accounts/{me.text_at("id")}").status() == 403
    }

    expect team.admin.delete("/accounts/{me.text_at("id")}").status() == 204
    expect acme.person.get("/me").status() == 401
    expect team.admin.get("/accounts").int_at("items.size") == 2
  })
}

test "an account needs a free name, and a maker just if it's a maker's" with scenarios {
  with_server(() => {
    admin = hire_team().admin
    for (fields, status) in [
      (`"name":"x","role":"maker"`, 400),
      (`"name":"x","role":"engineer","maker_id":"1"`, 400),
      (`"name":"x","role":"maker","maker_id":"1"`, 404),
      (`"name":"erin","role":"engineer"`, 409),
    ] {
      expect admin.post("/accounts", `{"password":"x passphrase",` + fields + "}").status()
        == status
    }
  })
}

test "a person replaces the password that the administrator gave them" with scenarios {
  with_server(() => {
    erin = hire_team().engineer
    reply =
      erin.put("/me/password", `{"old_password":"erin passphrase","new_password":"only mine now"}`)
    expect erin.get("/me").status() == 401
    expect anonymous().with_login(reply).get("/me").text_at("role") == "engineer"
    expect anonymous().post("/login", `{"name":"erin","password":"erin passphrase"}`).status()
      == 401
  })
}

fn start_as(name: Str) {
  start(["ADMIN_NAME={name}", "ADMIN_PASSWORD={name} passphrase"])
}

fn try_login(name: Str) -> scenarios.Reply {
  anonymous()
    .post("/login", json.object().put("name", name).put("password", "{name} passphrase").finish())
}

test "a new administrator replaces the old one, whose makers and accounts stay" with scenarios {
  with_server(() => {
    team = hire_team()
    acme = team.add_maker("acme")
    start_as("erin")
    _ = add_account(team.admin, "eli", "engineer")

    start_as("root2")
    root = scenes.log_in("root2")
    for later in 0..3 {
      if later == 1 { start_as("admin") }
      if later == 2 { start(["ADMIN_NAME="]) }
      spy = `{"name":"spy","password":"spy passphrase","role":"engineer"}`
      expect team.admin.post("/accounts", spy).status() == 401
      expect try_login("admin").status() == 401
      _ = add_account(root, "new{later}", "engineer")
      expect scenes.log_in("erin").get("{acme.path}/models").status() == 200
      expect acme.person.get("{acme.path}/models").status() == 200
    }
  })
}

test "a removed engineer's name counts as unused, and replaces the administrator" with scenarios {
  with_server(() => {
    admin = hire_team().admin
    carl = add_account(admin, "carl", "engineer")
    expect admin.delete("/accounts/{carl.get("/me").text_at("id")}").status() == 204

    start_as("carl")
    expect scenes.log_in("carl").get("/accounts").status() == 200
    for person in [carl, admin] { expect person.get("/accounts").status() == 401 }
  })
}

// Each kind of start, with the administrator that it would add if the name is still unused. A
// scene's variables carry over to later starts, so an empty one stands for one that isn't set.
const launches: List<(List<Text>, Text?)> = [
  (["ADMIN_NAME=admin", "ADMIN_PASSWORD=admin passphrase"], "admin"),
  (["ADMIN_NAME=root2", "ADMIN_PASSWORD=root2 passphrase"], "root2"),
  (["ADMIN_NAME=root3", "ADMIN_PASSWORD=root3 passphrase"], "root3"),
  (["ADMIN_NAME=ADMIN", "ADMIN_PASSWORD=admin passphrase"], none),
  (["ADMIN_NAME=erin", "ADMIN_PASSWORD=erin passphrase"], none),
  (["ADMIN_NAME=root2", "ADMIN_PASSWORD=short"], none),
  (["ADMIN_NAME=root2", "ADMIN_PASSWORD="], none),
  (["ADMIN_NAME=", "ADMIN_PASSWORD=root2 passphrase"], none),
]

test "after any three starts, the last administrator to be added is the only one" with scenarios {
  set_time_limit(5m)
  chosen = [each(launches), each(launches), each(launches)]
  with_server(() => {
    team = hire_team()
    var tokens = Map<Text, TestClient>(), latest: Text = "admin"
    tokens[latest] = team.admin
    for (settings, candidate) in chosen {
      start(settings)
      if candidate is some(name) and not tokens.has(name) {
        latest = name
        tokens[name] = scenes.log_in(name)
      }

      for name in ["admin", "root2", "root3"] {
        status = if name == latest { 200 } else { 401 }
        expect try_login(name).status() == status
        if tokens.get(name) is some(token) { expect token.get("/accounts").status() == status }
      }

      expect team.engineer.get("/accounts").status() == 403
    }
  })
}

test "whatever fails while an administrator is replaced, there's exactly one" with scenarios {
  set_time_limit(5m)
  with_server(() => {
    _ = hire_team()
    simulate(() => start_as("root2"))

    start(["ADMIN_NAME="])
    expect ["admin", "root2"].map(name => try_login(name).status()).sorted() == [200, 401]
    start_as("root2")
    expect ["admin", "root2"].map(name => try_login(name).status()) == [401, 200]
  })
}
