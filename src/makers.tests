import server/scenarios { anonymous }
import ./scenes { hire_team, log_in, refusal, with_server }

test "the administrator registers each maker once" with scenarios {
  with_server(() => {
    admin = log_in("admin")
    expect anonymous().post("/makers", `{"name":"Acme"}`).status() == 401
    expect admin.post("/makers", `{"name":" "}`).status() == 400
    expect admin.post("/makers", `{"name":"Acme"}`).status() == 201
    expect refusal(admin.post("/makers", `{"name":"ACME"}`)) == "409 taken"
  })
}

test "staff list every maker, a page at a time, and a maker lists only itself" with scenarios {
  with_server(() => {
    team = hire_team()
    (acme, bolt) = (team.add_maker("acme"), team.add_maker("bolt"))
    for person in [team.admin, team.engineer, team.owner] {
      first = person.get("/makers?limit=1")
      second = person.get("/makers?limit=1&from={first.text_at("next")}")
      expect first.text_at("items.0.id") == acme.id and second.text_at("items.0.id") == bolt.id
    }

    own = acme.person.get("/makers?limit=1")
    expect own.text_at("items.0.id") == acme.id and own.json_at("next") == "null"
  })
}
