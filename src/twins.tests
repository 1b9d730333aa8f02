// Scenes of how one model's failure bears on its twins, in coverage, certificates and the plan.
import json
import tasks
import server/scenarios { Reply }
import ./scenes { Company, created, Device, hire_team, refusal, result_body, Team, with_server }

// X43 has passed Playback, the only test. X55 and X55B are twins.
data Range { team: Team, acme: Company, playback: Text, x55: Device, x55b: Device, x65: Device }

fn with_range(scene: fn(Range)) {
  with_server(() => {
    team = hire_team()
    (acme, playback) = (team.add_maker("acme"), team.add_test("Playback", ["processor"]))
    team.verify(
      acme,
      acme.report(acme.add_model("X43", "processor=mt96 size=43"), playback, "passed"),
    )
    x55 = acme.add_model("X55", "processor=mt96 size=55")
    x55b = acme.add_model("X55B", "processor=mt96 size=55")
    x65 = acme.add_model("X65", "processor=mt96 size=65")
    scene(Range { team, acme, playback, x55, x55b, x65 })
  })
}

fn Range.report(self, model: Device, outcome: Str) -> Text {
  @acme.report(model, @playback, outcome)
}

fn ids_at(reply: Reply, path: Str) -> List<Text> { json.decode<List<Text>>(reply.json_at(path)) }

// The model's status, and its failing twins.
fn Range.line(self, model: Device) -> (Text, List<Text>) {
  reply = @acme.coverage(model)
  (reply.text_at("tests.0.status"), ids_at(reply, "tests.0.failing_twins"))
}

test "a failure stops a twin from borrowing, and no other model" with scenarios {
  with_range(range => {
    Range { x55, x55b, x65, .. } = range
    _ = range.report(x55, "failed")
    expect range.line(x55) == ("failed", [])
    expect range.line(x55b) == ("untested", [x55.id])
    expect refusal(range.team.try_certify(x55b)) == "409 not_covered"
    expect range.line(x65) == ("borrowed", [])
    expect ids_at(range.acme.coverage(x65), "tests.0.failing_siblings") == [x55.id]
    expect range.acme.runs() == "X55: Playback(X55B)"
  })
}

test "each twin of a withdrawn model that has failed runs the test itself" with scenarios {
  with_range(range => {
    Range { team, acme, playback, x55, x55b, .. } = range
    acme.withdraw(x55)
    again = acme.add_model("X55", "size=55 processor=mt96")
    _ = created(team.engineer.post("{x55.path}/results", result_body(playback, "failed")))
    for model in [x55b, again] { expect range.line(model) == ("untested", [x55.id]) }
    expect range.acme.runs() == "X55B: Playback(); X55: Playback()"
    expect range.acme.plan().devices[1].model_id == again.id

    team.verify(acme, range.report(x55b, "passed"))
    expect range.line(x55b) == ("passed", [x55.id]) and range.team.try_certify(x55b).status() == 201
    expect range.line(again) == ("untested", [x55.id])
    expect range.acme.runs() == "X55: Playback()"
      and range.acme.plan().devices[0].model_id == again.id
  })
}

test "a certificate is suspended while a twin is failing, even under a waiver" with scenarios {
  with_range(range => {
    Range { team, acme, playback, x55, x55b, .. } = range
    id = range.team.certify(x55b)
    failure = range.report(x55, "failed")
    shown = range.acme.certificate(id)
    expect shown.text_at("status") == "suspended"
    expect shown.json_at("evidence.0.still_holds") == "false"
    expect ids_at(shown, "evidence.0.failing_twins") == [x55.id]

    _ = team.waive(x55, playback, "2027-04-01T00:00:00Z")
    expect range.acme.certificate_status(id) == "suspended"
    expect range.acme.runs() == "X55B: Playback()"

    team.reject(acme, failure)
    expect range.acme.certificate_status(id) == "valid"
    expect range.acme.runs() == ""
  })
}

test "a model's own waiver counts while its twin is failing" with scenarios {
  with_range(range => {
    Range { team, playback, x55, x55b, .. } = range
    _ = range.report(x55, "failed")
    _ = team.waive(x55b, playback, "2027-04-01T00:00:00Z")
    expect range.line(x55b) == ("waived", [x55.id])
    expect not range.acme.coverage(x55b).contains("test_result")
    expect range.team.try_certify(x55b).text_at("status") == "valid"
    expect range.acme.runs() == "X55: Playback()"
  })
}

test "a twin's pending pass stands for the model, which borrows once it's verified" with scenarios {
  with_range(range => {
    Range { team, acme, x55, x55b, .. } = range
    _ = range.report(x55, "failed")
    pass = range.report(x55, "passed")
    expect range.line(x55b) == ("untested", [x55.id]) and range.acme.runs() == ""
    team.verify(acme, pass)
    expect range.line(x55b) == ("borrowed", [])
  })
}

test "another maker's model is no twin" with scenarios {
  with_range(range => {
    bolt = range.team.add_maker("bolt")
    _ = bolt.report(bolt.add_model("X55", "processor=mt96 size=55"), range.playback, "failed")
    for model in [range.x55, range.x55b] { expect range.line(model) == ("borrowed", []) }
  })
}

test "failing twins are listed oldest first, and the model goes with a twin's retest"
    with scenarios {
  with_range(range => {
    Range { acme, x55, x55b, x65, .. } = range
    [x55c, x65b] = [("X55C", 55), ("X65B", 65)].map(((name, size)) => {
      acme.add_model(name, "processor=mt96 size={size}")
    }) else panic("two")

    for model in [x65, x55b, x55] { _ = range.report(model, "failed") }
    expect range.line(x55c) == ("untested", [x55.id, x55b.id])
    expect range.acme.runs() == "X55: Playback(X55C); X55B: Playback(); X65: Playback(X65B)"
  })
}

test "a twin's failure that races with a certificate never leaves a valid one" with scenarios {
  with_range(range => {
    (issued, _) = simulate(
      only: [],
      () => tasks.all(
        () => range.team.try_certify(range.x55b),
        () => range.report(range.x55, "failed"),
      ),
    )

    if issued.status() == 201 {
      expect range.acme.certificate_status(created(issued)) == "suspended"
    } else {
      expect refusal(issued) == "409 not_covered"
    }
  })
}
