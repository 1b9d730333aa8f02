import server/scenarios { day, move_clock }
import ./scenes { hire_team, refusal, waiver_body, with_server }

test "a waiver covers one test on one model, until it ends" with scenarios {
  with_server(() => {
    team = hire_team()
    (acme, playback) = (team.add_maker("acme"), team.add_test("Playback", ["cpu"]))
    _ = team.add_test("Startup", ["cpu"])
    (x55, twin) = (acme.add_model("X55", "cpu=m"), acme.add_model("X65", "cpu=m"))
    failure = acme.report(x55, playback, "failed")
    id = team.waive(x55, playback, "2027-03-03T00:00:00Z")
    expect acme.statuses(x55) == "waived untested" and acme.statuses(twin) == "untested untested"

    shown = acme.coverage(x55)
    expect shown.text_at("tests.0.waiver.id") == id
    expect shown.text_at("tests.0.test_result.id") == failure

    move_clock(day * 2)
    expect acme.statuses(x55) == "failed untested"
  })
}

test "only a product owner grants or revokes a waiver" with scenarios {
  with_server(() => {
    team = hire_team()
    (acme, playback) = (team.add_maker("acme"), team.add_test("Playback", ["cpu"]))
    x55 = acme.add_model("X55", "cpu=m")
    (until, why) = ("2027-04-01T00:00:00Z", `{"reason":"Users have complained."}`)
    revocation = "{acme.path}/waivers/{team.waive(x55, playback, until)}/revoke"
    for person in [acme.person, team.engineer] {
      expect person.post("{x55.path}/waivers", waiver_body(playback, until)).status() == 403
      expect person.post(revocation, why).status() == 403
    }

    expect team.owner.post(revocation, why).status() == 200
    expect refusal(team.owner.post(revocation, why)) == "409 already_revoked"
    expect acme.statuses(x55) == "untested"
    expect acme.person.get("{acme.path}/waivers").text_at("items.0.revoked.by.name") == "olga"

    acme.withdraw(x55)
    expect refusal(team.owner.post("{x55.path}/waivers", waiver_body(playback, until)))
      == "409 withdrawn"
  })
}

test "a waiver has to end within 366 days" with scenarios {
  with_server(() => {
    team = hire_team()
    (acme, playback) = (team.add_maker("acme"), team.add_test("Playback", ["cpu"]))
    x55 = acme.add_model("X55", "cpu=m")
    _ = team.waive(x55, playback, "2028-03-01T09:00:00Z")
    for until in ["2027-03-01T09:00:00Z", "2028-03-01T10:00:00Z", "9999-01-01T00:00:00Z"] {
      expect refusal(team.owner.post("{x55.path}/waivers", waiver_body(playback, until)))
        == "400 bad_expiry"
    }
  })
}

test "a waiver needs a reason that can be read" with scenarios {
  with_server(() => {
    team = hire_team()
    x55 = team.add_maker("acme").add_model("X55", "cpu=m")
    body = waiver_body(team.add_test("Playback", ["cpu"]), "2027-04-01T00:00:00Z")
    unexplained = body.replace("A fix is due.", "\u{200b}")
    expect team.owner.post("{x55.path}/waivers", unexplained).status() == 400
  })
}
