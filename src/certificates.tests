import tasks
import server/scenarios { day, move_clock, power_loss, start }
import ./scenes { Company, created, hire_team, Pair, refusal, result_body, with_pair, with_server }

fn status(company: Company, id: Str) -> Text {
  company.person.get("{company.path}/certificates/{id}").text_at("status")
}

fn later_tests(company: Company, id: Str) -> List<LaterTest> {
  shown = company.person.get("{company.path}/certificates/{id}")
  json.decode<List<LaterTest>>(shown.json_at("later_tests"))
}

test "a certificate lists its evidence, survives a power loss and ends with its waiver"
    with scenarios {
  with_server(() => {
    team = hire_team()
    acme = team.add_maker("acme")
    (x55, x65) = (acme.add_model("X55", "cpu=m remote=a"), acme.add_model("X65", "cpu=m remote=b"))
    path = "{x65.path}/certificates"
    expect refusal(team.engineer.post(path, "")) == "409 no_tests"

    (playback, keys) = (team.add_test("Playback", ["cpu"]), team.add_test("Keys", ["remote"]))
    voice = team.add_test("Voice", ["remote"])
    team.verify(acme, acme.report(x55, playback, "passed"))
    team.verify(acme, acme.report(x65, keys, "passed"))
    expect refusal(team.engineer.post(path, "")) == "409 not_covered"

    _ = team.waive(x65, voice, "2027-03-02T00:00:00Z")
    for person in [acme.person, team.owner] { expect person.post(path, "").status() == 403 }
    issued = team.engineer.post(path, "")
    expect issued.text_at("status") == "valid"
    expect issued.text_at("expires_at") == "2027-03-02T00:00:00.000Z"
    expect [0, 1, 2].map(i => issued.text_at("evidence.{i}.status"))
      == ["borrowed", "passed", "waived"]
    expect issued.text_at("evidence.0.tested_on") == "X55"
    expect issued.text_at("evidence.0.test_result.verified.name") == "erin"
    expect issued.text_at("evidence.2.waiver.granted.name") == "olga"
    expect refusal(team.engineer.post(path, "")) == "409 already_certified"

    bolt = team.add_maker("bolt")
    for rest in ["models/{x65.id}/certificates", "certificates/{created(issued)}"] {
      for maker in [acme, bolt] {
        expect bolt.person.get("{maker.path}/{rest}").status() == 404
      }
    }

    power_loss()
    start([])
    expect acme.person.get("{acme.path}/certificates/{created(issued)}").body == issued.body

    move_clock(day)
    team.verify(acme, acme.report(x65, voice, "passed"))
    expect team.engineer.post(path, "").json_at("expires_at") == "null"
    listed = acme.person.get(path)
    expect [0, 1].map(i => listed.text_at("items.{i}.status")) == ["valid", "expired"]
  })
}

test "a certificate is suspended while its evidence doesn't stand" with scenarios {
  with_server(() => {
    team = hire_team()
    (acme, playback) = (team.add_maker("acme"), team.add_test("Playback", ["cpu"]))
    (x55, x65) = (acme.add_model("X55", "cpu=m"), acme.add_model("X65", "cpu=m"))
    (pass, why) = (acme.report(x55, playback, "passed"), `{"reason":"A mistake."}`)
    team.verify(acme, pass)
    id = created(team.engineer.post("{x65.path}/certificates", ""))

    failure = acme.report(x65, playback, "failed")
    expect status(acme, id) == "suspended"
    _ = team.engineer.post("{acme.path}/results/{failure}/reject", why)
    expect acme.person.post("{x55.path}/withdraw", "").status() == 200
    expect status(acme, id) == "valid"
    _ = team.engineer.post("{acme.path}/results/{pass}/reject", why)
    shown = acme.person.get("{acme.path}/certificates/{id}")
    expect shown.text_at("status") == "suspended"
      and shown.json_at("evidence.0.still_holds") == "false"

    waiver = team.waive(x65, playback, "2027-04-01T00:00:00Z")
    second = created(team.engineer.post("{x65.path}/certificates", ""))
    _ = team.owner.post("{acme.path}/waivers/{waiver}/revoke", why)
    expect status(acme, second) == "suspended"
    _ = acme.person.post("{x65.path}/withdraw", "")
    expect status(acme, second) == "withdrawn"
    expect refusal(team.engineer.post("{x65.path}/certificates", "")) == "409 withdrawn"
  })
}

test "a failure that races with a certificate never leaves a valid one" with scenarios {
  with_server(() => {
    team = hire_team()
    (acme, playback) = (team.add_maker("acme"), team.add_test("Playback", ["cpu"]))
    team.verify(acme, acme.report(acme.add_model("X55", "cpu=m"), playback, "passed"))
    x65 = acme.add_model("X65", "cpu=m")
    (issued, _) = simulate(
      only: [],
      () => tasks.all(
        () => team.engineer.post("{x65.path}/certificates", ""),
        () => acme.report(x65, playback, "failed"),
      ),
    )

    if issued.status() == 201 {
      expect status(acme, created(issued)) == "suspended"
    } else {
      expect refusal(issued) == "409 not_covered"
    }
  })
}

test "a certificate shows a sibling's failure beside the pass that it borrows" with scenarios {
  with_server(() => {
    team = hire_team()
    (acme, playback) = (team.add_maker("acme"), team.add_test("Playback", ["cpu"]))
    [a, b, c] =
      ["A", "B", "C"].map(name => acme.add_model(name, "cpu=m size={name}")) else panic("three")
    team.verify(acme, acme.report(a, playback, "passed"))
    _ = acme.report(b, playback, "failed")
    issued = team.engineer.post("{c.path}/certificates", "")
    expect issued.json_at("evidence.0.failing_siblings") == json.encode([b.id])

    // A model isn't its own sibling.
    _ = acme.report(c, playback, "failed")
    shown = team.owner.get("{acme.path}/certificates/{created(issued)}")
    expect shown.json_at("evidence.0.failing_siblings") == json.encode([b.id])
  })
}

test "a failed model isn't certified by being submitted again, under any name" with scenarios {
  name = each("X55", "X55 Plus")
  with_server(() => {
    team = hire_team()
    (acme, playback) = (team.add_maker("acme"), team.add_test("Playback", ["cpu"]))
    team.verify(acme, acme.report(acme.add_model("X43", "cpu=m size=43"), playback, "passed"))
    first = acme.add_model("X55", "cpu=m size=55")
    expect acme.person.post("{first.path}/withdraw", "").status() == 200
    second = acme.add_model(name, "cpu=m size=55")
    _ = created(team.engineer.post("{first.path}/results", result_body(playback, "failed")))

    reply = team.engineer.post("{second.path}/certificates", "")
    expect reply.status() == 409 and reply.text_at("error") == "not_covered"
  })
}

test "a certificate tells of the tests added since, and stays valid" with scenarios {
  with_server(() => {
    team = hire_team()
    (acme, playback) = (team.add_maker("acme"), team.add_test("Playback", ["cpu"]))
    team.verify(acme, acme.report(acme.add_model("X43", "cpu=m size=43"), playback, "passed"))
    x65 = acme.add_model("X65", "cpu=m size=65")
    issued = team.engineer.post("{x65.path}/certificates", "")
    id = created(issued)
    expect issued.json_at("later_tests") == "[]"

    subtitles = team.add_test("Subtitles", ["cpu"])
    later = LaterTest { test_id: subtitles, test_name: "Subtitles", status: :untested }
    expect later_tests(acme, id) == [later] and status(acme, id) == "valid"
    _ = acme.report(x65, subtitles, "failed")
    expect later_tests(acme, id) == [LaterTest { ..later, status: :failed }]
    expect status(acme, id) == "valid"
    expect team.owner.post("/tests/{subtitles}/retire", "").status() == 200
    expect later_tests(acme, id) == [] and status(acme, id) == "valid"
  })
}

test "a waived line shows a failure that's reported later, until a pass clears it" with scenarios {
  with_pair(pair => {
    Pair { team, acme, playback, x43, x55 } = pair
    _ = team.waive(x43, playback, "2027-04-01T00:00:00Z")
    issued = team.engineer.post("{x43.path}/certificates", "")
    (certificate, covered) = ("{acme.path}/certificates/{created(issued)}", "{x43.path}/coverage")
    expect not issued.contains("own_failure")

    failure = acme.report(x43, playback, "failed")
    shown = acme.person.get(certificate)
    expect shown.text_at("status") == "valid" and shown.text_at("evidence.0.status") == "waived"
    expect shown.contains(failure)
    expect shown.text_at("evidence.0.own_failure") == failure
    expect acme.person.get(covered).text_at("tests.0.own_failure") == failure
    expect not acme.person.get("{x55.path}/coverage").contains("own_failure")

    team.verify(acme, acme.report(x43, playback, "passed"))
    for path in [certificate, covered] { expect not acme.person.get(path).contains("own_failure") }
  })
}
