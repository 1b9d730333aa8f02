import server/scenarios
import ./scenes { hire_team, with_server }

test "a verified pass carries over to the models that match on that test's traits" with scenarios {
  with_server(() => {
    team = hire_team()
    acme = team.add_maker("acme")
    (playback, keys) = (team.add_test("Playback", ["cpu"]), team.add_test("Keys", ["remote"]))
    x55 = acme.add_model("X55", "cpu=m ram=2 remote=plain")
    x65 = acme.add_model("X65", "cpu=m ram=4 remote=voice")
    passes = [acme.report(x55, playback, "passed"), acme.report(x55, keys, "passed")]
    expect acme.statuses(x55) == "untested untested" and acme.statuses(x65) == "untested untested"

    for id in passes { team.verify(acme, id) }
    expect acme.statuses(x55) == "passed passed" and acme.statuses(x65) == "borrowed untested"
    shown = acme.coverage(x65)
    expect shown.text_at("tests.0.tested_on") == "X55"
    expect shown.text_at("tests.0.test_result.id") == passes[0]

    _ = team.retag(playback, ["cpu", "ram"])
    team.retire(keys)
    expect acme.statuses(x55) == "passed" and acme.statuses(x65) == "untested"
  })
}

test "a failure counts against its own model, and is shown to its siblings" with scenarios {
  with_server(() => {
    team = hire_team()
    (acme, playback) = (team.add_maker("acme"), team.add_test("Playback", ["cpu"]))
    [a, b, c] =
      ["A", "B", "C"].map(name => acme.add_model(name, "cpu=m size={name}")) else panic("three")
    _ = team.pass(acme, a, playback)
    (earlier, failure) = (acme.report(b, playback, "passed"), acme.report(b, playback, "failed"))

    // Verifying the earlier pass last doesn't make it the later one.
    team.verify(acme, failure)
    team.verify(acme, earlier)
    expect acme.statuses(b) == "failed" and acme.statuses(c) == "borrowed"
    expect acme.coverage(c).json_at("tests.0.failing_siblings") == json.encode([b.id])

    _ = team.pass(acme, b, playback)
    expect acme.statuses(b) == "passed"
    expect acme.coverage(c).int_at("tests.0.failing_siblings.size") == 0
  })
}

test "nothing is borrowed from another maker, even when staff ask" with scenarios {
  with_server(() => {
    team = hire_team()
    (acme, bolt) = (team.add_maker("acme"), team.add_maker("bolt"))
    playback = team.add_test("Playback", ["cpu"])
    _ = team.pass(acme, acme.add_model("X55", "cpu=m"), playback)
    twin = bolt.add_model("X55", "cpu=m")
    expect bolt.statuses(twin) == "untested"
    expect team.engineer.get("{twin.path}/coverage").text_at("tests.0.status") == "untested"
  })
}
