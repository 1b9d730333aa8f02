import server/scenarios
import ./scenes { hire_team, refusal, with_server }

test "an engineer defines a test, a product owner retires it, and a maker reads it" with scenarios {
  with_server(() => {
    team = hire_team()
    maker = team.add_maker("acme").person
    id = team.add_test("Playback", ["processor"])
    for person in [team.admin, team.owner, maker] {
      expect person.post("/tests", `{"name":"Keys","traits":["remote"]}`).status() == 403
      expect person.put("/tests/{id}/traits", `{"traits":["remote"]}`).status() == 403
    }

    for person in [team.admin, team.engineer, maker] {
      expect person.post("/tests/{id}/retire", "").status() == 403
    }

    expect team.engineer.put("/tests/{id}/traits", `{"traits":["processor","memory"]}`).status()
      == 200
    expect maker.get("/tests").json_at("items.0.traits") == `["processor","memory"]`

    again = `{"name":"playback","traits":["processor"]}`
    expect refusal(team.engineer.post("/tests", again)) == "409 taken"
    expect team.owner.post("/tests/{id}/retire", "").json_at("is_retired") == "true"
    expect team.engineer.post("/tests", again).status() == 201
  })
}

test "a test needs at least one well-spelled trait" with scenarios {
  with_server(() => {
    engineer = hire_team().engineer
    for tags in [`[]`, `[""]`, `["Firmware"]`, `["remote control"]`, `null`] {
      expect engineer.post("/tests", `{"name":"Keys","traits":` + tags + "}").status() == 400
    }
  })
}
