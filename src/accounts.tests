import server/scenarios { anonymous }
import ./scenes { hire_team, with_server }

test "only the administrator manages accounts" with scenarios {
  with_server(() => {
    team = hire_team()
    acme = team.add_maker("acme")
    me = acme.person.get("/me")
    expect me.text_at("role") == "maker" and me.text_at("maker_id") == acme.id

    spy = `{"name":"spy","password":"spy passphrase","role":"engineer"}`
    for person in [team.engineer, team.owner, acme.person] {
      expect person.post("/accounts", spy).status() == 403
      expect person.get("/accounts").status() == 403
      expect person.delete("/accounts/{me.text_at("id")}").status() == 403
    }

    expect team.admin.delete("/accounts/{me.text_at("id")}").status() == 204
    expect acme.person.get("/me").status() == 401
    expect team.admin.get("/accounts").int_at("items.size") == 2
  })
}

test "an account needs a free name, and a maker just if it's a maker's" with scenarios {
  with_server(() => {
    admin = hire_team().admin
    for (fields, status) in [
      (`"name":"x","role":"maker"`, 400),
      (`"name":"x","role":"engineer","maker_id":"1"`, 400),
      (`"name":"x","role":"maker","maker_id":"1"`, 404),
      (`"name":"erin","role":"engineer"`, 409),
    ] {
      expect admin.post("/accounts", `{"password":"x passphrase",` + fields + "}").status()
        == status
    }
  })
}

test "a person replaces the password that the administrator gave them" with scenarios {
  with_server(() => {
    erin = hire_team().engineer
    reply =
      erin.put("/me/password", `{"old_password":"erin passphrase","new_password":"only mine now"}`)
    expect erin.get("/me").status() == 401
    expect anonymous().with_login(reply).get("/me").text_at("role") == "engineer"
    expect anonymous().post("/login", `{"name":"erin","password":"erin passphrase"}`).status()
      == 401
  })
}
