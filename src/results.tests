import tasks
import server/scenarios
import ./scenes {
  add_account, hire_team, refusal, result_body, Scene, untested_pair, with_acme, with_server,
}

test "a maker reports a result, and only an engineer reviews it" with scenarios {
  with_server(() => {
    team = hire_team()
    (acme, playback) = (team.add_maker("acme"), team.add_test("Playback", ["cpu"]))
    model = acme.add_model("X55", "cpu=m")
    path = "{acme.path}/results/{acme.report(model, playback, "passed")}"
    expect team.engineer.get("{acme.path}/pending-results").text_at("items.0.reported.name")
      == "acme"

    why = `{"reason":"The rig was faulty."}`
    for person in [acme.person, team.owner] {
      expect person.post("{path}/verify", "").status() == 403
      expect person.post("{path}/reject", why).status() == 403
    }

    expect team.engineer.post("{path}/verify", "").text_at("review") == "verified"
    expect team.engineer.get("{acme.path}/pending-results").int_at("items.size") == 0
    expect team.engineer.post("{path}/reject", why).text_at("review") == "rejected"
    expect refusal(team.engineer.post("{path}/verify", "")) == "409 already_reviewed"
    expect refusal(team.engineer.post("{path}/reject", why)) == "409 already_reviewed"

    kept = acme.person.get(path)
    expect kept.text_at("verified.name") == "erin"
    expect kept.text_at("rejected.reason") == "The rig was faulty."
    expect acme.person.get("{model.path}/results").json_at("items.0") == kept.body
  })
}

test "a result needs one of the maker's own models, and a required test" with scenarios {
  with_server(() => {
    team = hire_team()
    (acme, playback) = (team.add_maker("acme"), team.add_test("Playback", ["cpu"]))
    (own, rival) = (acme.add_model("X55", "cpu=m"), team.add_maker("bolt").add_model("B1", "cpu=m"))
    body = result_body(playback, "failed")
    expect acme.person.post("{rival.path}/results", body).status() == 404
    expect acme.person.post("{acme.path}/models/{rival.id}/results", body).status() == 404
    expect acme.person.post("{own.path}/results", result_body("nothing", "failed")).status() == 404
    expect team.engineer.post("{own.path}/results", body).status() == 201

    team.retire(playback)
    expect refusal(acme.person.post("{own.path}/results", body)) == "409 retired"
  })
}

test "a model can't shed a failure by being withdrawn and submitted again" with scenarios {
  with_server(() => {
    team = hire_team()
    acme = team.add_maker("acme")
    model = acme.add_model("X55", "cpu=m")
    _ = acme.report(model, team.add_test("Playback", ["cpu"]), "failed")
    acme.withdraw(model)
    again = `{"name":"X55","traits":{"cpu":"m"}}`
    expect refusal(acme.person.post("{acme.path}/models", again)) == "409 taken"
    disguised = `{"name":"X55\u200b","traits":{"cpu":"m"}}`
    expect acme.person.post("{acme.path}/models", disguised).status() == 409
  })
}

test "of two engineers who verify a result at the same time, one is recorded" with scenarios {
  with_server(() => {
    team = hire_team()
    (acme, playback) = (team.add_maker("acme"), team.add_test("Playback", ["cpu"]))
    path = "{acme.path}/results/{acme.report(acme.add_model("X55", "cpu=m"), playback, "passed")}"
    engineers = [team.engineer, add_account(team.admin, "eli", "engineer")]
    statuses = simulate(
      only: [],
      () => tasks.map_index(2, i => engineers[i].post("{path}/verify", "").status()),
    )
    expect statuses.sorted() == [200, 409]
    expect acme.person.get(path).text_at("verified.name")
      == if statuses[0] == 200 { "erin" } else { "eli" }
  })
}

test "a result's notes are limited to 2,000 bytes" with scenarios {
  with_acme(untested_pair, scene => {
    Scene { acme, playback, x43, .. } = scene
    notes = "é".repeat(1_000)
    body =
      json.object().put("test_id", playback).put("outcome", "passed").put("notes", notes).finish()
    reply = acme.person.post("{x43.path}/results", body)
    expect reply.status() == 201 and reply.text_at("notes") == notes
    expect acme.person.post("{x43.path}/results", body.replace(notes, "{notes}x")).status() == 400
  })
}
