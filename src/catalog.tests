import server/scenarios
import ./scenes { hire_team, Pair, refusal, Team, with_pair, with_server }

fn Team.try_adding(self, name: Str) -> scenarios.Reply {
  @engineer.post("/tests", json.object().put("name", name).put("traits", ["processor"]).finish())
}

fn Team.retire(self, test_id: Str) {
  expect @owner.post("/tests/{test_id}/retire", "").status() == 200
}

test "an engineer defines a test, a product owner retires it, and a maker reads it" with scenarios {
  with_server(() => {
    team = hire_team()
    maker = team.add_maker("acme").person
    id = team.add_test("Playback", ["processor"])
    for person in [team.admin, team.owner, maker] {
      expect person.post("/tests", `{"name":"Keys","traits":["remote"]}`).status() == 403
      expect person.put("/tests/{id}/traits", `{"traits":["remote"]}`).status() == 403
    }

    for person in [team.admin, team.engineer, maker] {
      expect person.post("/tests/{id}/retire", "").status() == 403
    }

    expect team.engineer.put("/tests/{id}/traits", `{"traits":["processor","memory"]}`).status()
      == 200
    expect maker.get("/tests").json_at("items.0.traits") == `["processor","memory"]`

    again = `{"name":"playback","traits":["processor"]}`
    expect refusal(team.engineer.post("/tests", again)) == "409 taken"
    expect team.owner.post("/tests/{id}/retire", "").json_at("is_retired") == "true"
    expect refusal(team.engineer.post("/tests", again)) == "409 retired"
  })
}

test "a test needs at least one well-spelled trait" with scenarios {
  with_server(() => {
    engineer = hire_team().engineer
    for tags in [`[]`, `[""]`, `["Firmware"]`, `["remote control"]`, `null`] {
      expect engineer.post("/tests", `{"name":"Keys","traits":` + tags + "}").status() == 400
    }
  })
}

test "a retired test can't be added again without its failures" with scenarios {
  with_pair(pair => {
    Pair { team, acme, playback, x55, .. } = pair
    team.verify(acme, acme.report(x55, playback, "failed"))
    team.retire(playback)
    for name in ["Playback", "PLAYBACK", " Play\u{200b}back"] {
      refused = team.try_adding(name)
      expect refused.status() == 409 and refused.text_at("error") == "retired"
      expect refused.text_at("message").contains(playback)
    }
  })
}

test "where older data has several retired tests of one name, the latest is named" {
  var state = State {}
  for (id, name) in [("1", "Playback"), ("2", "PLAYBACK"), ("3", "Boot")] {
    state.tests.put(id, Test { name, tags: ["processor"], is_retired: true })
  }

  expect latest_named(state, "Playback") == "2" and latest_named(state, "Keys") is none
}
