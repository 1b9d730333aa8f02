import tasks
import server/scenarios { day, move_clock, power_loss, start }
import ./scenes {
  Company, created, hire_team, refusal, result_body, Scene, untested_pair, with_acme, with_server,
}

fn later_tests(company: Company, id: Str) -> List<LaterTest> {
  json.decode<List<LaterTest>>(company.certificate(id).json_at("later_tests"))
}

test "a certificate lists its evidence, survives a power loss and ends with its waiver"
    with scenarios {
  with_server(() => {
    team = hire_team()
    acme = team.add_maker("acme")
    (x55, x65) = (acme.add_model("X55", "cpu=m remote=a"), acme.add_model("X65", "cpu=m remote=b"))
    path = "{x65.path}/certificates"
    expect refusal(team.try_certify(x65)) == "409 no_tests"

    (playback, keys) = (team.add_test("Playback", ["cpu"]), team.add_test("Keys", ["remote"]))
    voice = team.add_test("Voice", ["remote"])
    _ = team.pass(acme, x55, playback)
    _ = team.pass(acme, x65, keys)
    expect refusal(team.try_certify(x65)) == "409 not_covered"

    _ = team.waive(x65, voice, "2027-03-02T00:00:00Z")
    for person in [acme.person, team.owner] { expect person.post(path, "").status() == 403 }
    issued = team.try_certify(x65)
    expect issued.text_at("status") == "valid"
    expect issued.text_at("expires_at") == "2027-03-02T00:00:00.000Z"
    expect [0, 1, 2].map(i => issued.text_at("evidence.{i}.status"))
      == ["borrowed", "passed", "waived"]
    expect issued.text_at("evidence.0.tested_on") == "X55"
    expect issued.text_at("evidence.0.test_result.verified.name") == "erin"
    expect issued.text_at("evidence.2.waiver.granted.name") == "olga"
    expect refusal(team.try_certify(x65)) == "409 already_certified"

    bolt = team.add_maker("bolt")
    for rest in ["models/{x65.id}/certificates", "certificates/{created(issued)}"] {
      for maker in [acme, bolt] {
        expect bolt.person.get("{maker.path}/{rest}").status() == 404
      }
    }

    power_loss()
    start([])
    expect acme.certificate(created(issued)).body == issued.body

    move_clock(day)
    _ = team.pass(acme, x65, voice)
    expect team.try_certify(x65).json_at("expires_at") == "null"
    listed = acme.person.get(path)
    expect [0, 1].map(i => listed.text_at("items.{i}.status")) == ["valid", "expired"]
  })
}

test "a certificate is suspended while its evidence doesn't stand" with scenarios {
  with_server(() => {
    team = hire_team()
    (acme, playback) = (team.add_maker("acme"), team.add_test("Playback", ["cpu"]))
    (x55, x65) = (acme.add_model("X55", "cpu=m"), acme.add_model("X65", "cpu=m"))
    pass = team.pass(acme, x55, playback)
    id = team.certify(x65)

    failure = acme.report(x65, playback, "failed")
    expect acme.certificate_status(id) == "suspended"
    team.reject(acme, failure)
    acme.withdraw(x55)
    expect acme.certificate_status(id) == "valid"
    team.reject(acme, pass)
    shown = acme.certificate(id)
    expect shown.text_at("status") == "suspended"
      and shown.json_at("evidence.0.still_holds") == "false"

    waiver = team.waive(x65, playback, "2027-04-01T00:00:00Z")
    second = team.certify(x65)
    team.revoke(acme, waiver)
    expect acme.certificate_status(second) == "suspended"
    acme.withdraw(x65)
    expect acme.certificate_status(second) == "withdrawn"
    expect refusal(team.try_certify(x65)) == "409 withdrawn"
  })
}

test "a failure that races with a certificate never leaves a valid one" with scenarios {
  with_server(() => {
    team = hire_team()
    (acme, playback) = (team.add_maker("acme"), team.add_test("Playback", ["cpu"]))
    _ = team.pass(acme, acme.add_model("X55", "cpu=m"), playback)
    x65 = acme.add_model("X65", "cpu=m")
    (issued, _) = simulate(
      only: [],
      () => tasks.all(() => team.try_certify(x65), () => acme.report(x65, playback, "failed")),
    )

    if issued.status() == 201 {
      expect acme.certificate_status(created(issued)) == "suspended"
    } else {
      expect refusal(issued) == "409 not_covered"
    }
  })
}

test "a certificate shows a sibling's failure beside the pass that it borrows" with scenarios {
  with_server(() => {
    team = hire_team()
    (acme, playback) = (team.add_maker("acme"), team.add_test("Playback", ["cpu"]))
    [a, b, c] =
      ["A", "B", "C"].map(name => acme.add_model(name, "cpu=m size={name}")) else panic("three")
    _ = team.pass(acme, a, playback)
    _ = acme.report(b, playback, "failed")
    issued = team.try_certify(c)
    expect issued.json_at("evidence.0.failing_siblings") == json.encode([b.id])

    // A model isn't its own sibling.
    _ = acme.report(c, playback, "failed")
    shown = team.owner.get("{acme.path}/certificates/{created(issued)}")
    expect shown.json_at("evidence.0.failing_siblings") == json.encode([b.id])
  })
}

test "a failed model isn't certified by being submitted again, under any name" with scenarios {
  name = each("X55", "X55 Plus")
  with_server(() => {
    team = hire_team()
    (acme, playback) = (team.add_maker("acme"), team.add_test("Playback", ["cpu"]))
    _ = team.pass(acme, acme.add_model("X43", "cpu=m size=43"), playback)
    first = acme.add_model("X55", "cpu=m size=55")
    acme.withdraw(first)
    second = acme.add_model(name, "cpu=m size=55")
    _ = created(team.engineer.post("{first.path}/results", result_body(playback, "failed")))

    reply = team.try_certify(second)
    expect reply.status() == 409 and reply.text_at("error") == "not_covered"
  })
}

test "a certificate tells of the tests added since, and stays valid" with scenarios {
  with_server(() => {
    team = hire_team()
    (acme, playback) = (team.add_maker("acme"), team.add_test("Playback", ["cpu"]))
    _ = team.pass(acme, acme.add_model("X43", "cpu=m size=43"), playback)
    x65 = acme.add_model("X65", "cpu=m size=65")
    issued = team.try_certify(x65)
    id = created(issued)
    expect issued.json_at("later_tests") == "[]"

    subtitles = team.add_test("Subtitles", ["cpu"])
    later = LaterTest { test_id: subtitles, test_name: "Subtitles", status: :untested }
    expect later_tests(acme, id) == [later] and acme.certificate_status(id) == "valid"
    _ = acme.report(x65, subtitles, "failed")
    expect later_tests(acme, id) == [LaterTest { ..later, status: :failed }]
    expect acme.certificate_status(id) == "valid"
    team.retire(subtitles)
    expect later_tests(acme, id) == [] and acme.certificate_status(id) == "valid"
  })
}

test "a waived line shows a failure that's reported later, until a pass clears it" with scenarios {
  with_acme(untested_pair, scene => {
    Scene { team, acme, playback, x43, x55, .. } = scene
    _ = team.waive(x43, playback, "2027-04-01T00:00:00Z")
    issued = team.try_certify(x43)
    id = created(issued)
    expect not issued.contains("own_failure")

    failure = acme.report(x43, playback, "failed")
    shown = acme.certificate(id)
    expect shown.text_at("status") == "valid" and shown.text_at("evidence.0.status") == "waived"
    expect shown.contains(failure)
    expect shown.text_at("evidence.0.own_failure") == failure
    expect acme.coverage(x43).text_at("tests.0.own_failure") == failure
    expect not acme.coverage(x55).contains("own_failure")

    _ = team.pass(acme, x43, playback)
    for reply in [acme.certificate(id), acme.coverage(x43)] {
      expect not reply.contains("own_failure")
    }
  })
}

test "a later test that's failing and waived shows its failure only in coverage" with scenarios {
  with_acme(untested_pair, scene => {
    Scene { team, acme, playback, x43, .. } = scene
    _ = team.pass(acme, x43, playback)
    id = team.certify(x43)
    subtitles = team.add_test("Subtitles", ["firmware"])
    failure = acme.report(x43, subtitles, "failed")
    _ = team.waive(x43, subtitles, "2027-04-01T00:00:00Z")

    entry =
      json.object().put("test_id", subtitles).put("test_name", "Subtitles").put("status", "waived")
    expect acme.certificate_status(id) == "valid"
    expect acme.certificate(id).json_at("later_tests") == "[{entry.finish()}]"
    expect acme.coverage(x43).text_at("tests.1.own_failure") == failure
  })
}

test "a failure under a waiver is new evidence, for one more certificate" with scenarios {
  with_acme(untested_pair, scene => {
    Scene { team, acme, playback, x43, .. } = scene
    _ = team.waive(x43, playback, "2027-04-01T00:00:00Z")
    first = team.certify(x43)
    failure = acme.report(x43, playback, "failed")
    second = team.certify(x43)
    expect refusal(team.try_certify(x43)) == "409 already_certified"

    for id in [first, second] {
      expect acme.certificate_status(id) == "valid"
      expect acme.certificate(id).text_at("evidence.0.own_failure") == failure
    }

    expect not acme.certificate(first).contains("test_result")
    expect acme.certificate(second).text_at("evidence.0.test_result.id") == failure
  })
}
