// Scenes of how one model's failure bears on its twins, in coverage, certificates and the plan.
import json
import tasks
import server/scenarios { Reply }
import ./scenes {
  Company, created, Device, refusal, result_body, Scene, Setup, untested_pair, with_acme,
}

// X43 has passed Playback, the only test. X55 and X55B are twins.
const twins = Setup {
  tests: [("Playback", ["processor"])],
  models: [
    ("X43", "processor=mt96 size=43"),
    ("X55", "processor=mt96 size=55"),
    ("X55B", "processor=mt96 size=55"),
    ("X65", "processor=mt96 size=65"),
  ],
  x43_passes_all: true,
}

fn ids_at(reply: Reply, path: Str) -> List<Text> { json.decode<List<Text>>(reply.json_at(path)) }

// The model's status, and its failing twins.
fn line(company: Company, model: Device) -> (Text, List<Text>) {
  reply = company.coverage(model)
  (reply.text_at("tests.0.status"), ids_at(reply, "tests.0.failing_twins"))
}

test "a failure stops a twin from borrowing, and no other model" with scenarios {
  with_acme(twins, scene => {
    Scene { team, acme, playback, x55, .. } = scene
    (x55b, x65) = (scene.models["X55B"], scene.models["X65"])
    _ = acme.report(x55, playback, "failed")
    expect line(acme, x55) == ("failed", [])
    expect line(acme, x55b) == ("untested", [x55.id])
    expect refusal(team.try_certify(x55b)) == "409 not_covered"
    expect line(acme, x65) == ("borrowed", [])
    expect ids_at(acme.coverage(x65), "tests.0.failing_siblings") == [x55.id]
    expect acme.runs() == "X55: Playback(X55B)"
  })
}

test "each twin of a withdrawn model that has failed runs the test itself" with scenarios {
  with_acme(twins, scene => {
    Scene { team, acme, playback, x55, .. } = scene
    x55b = scene.models["X55B"]
    acme.withdraw(x55)
    again = acme.add_model("X55", "size=55 processor=mt96")
    _ = created(team.engineer.post("{x55.path}/results", result_body(playback, "failed")))
    for model in [x55b, again] { expect line(acme, model) == ("untested", [x55.id]) }
    expect acme.runs() == "X55B: Playback(); X55: Playback()"
    expect acme.plan().devices[1].model_id == again.id

    _ = team.pass(acme, x55b, playback)
    expect line(acme, x55b) == ("passed", [x55.id]) and team.try_certify(x55b).status() == 201
    expect line(acme, again) == ("untested", [x55.id])
    expect acme.runs() == "X55: Playback()" and acme.plan().devices[0].model_id == again.id
  })
}

test "a certificate is suspended while a twin is failing, even under a waiver" with scenarios {
  with_acme(twins, scene => {
    Scene { team, acme, playback, x55, .. } = scene
    x55b = scene.models["X55B"]
    id = team.certify(x55b)
    failure = acme.report(x55, playback, "failed")
    shown = acme.certificate(id)
    expect shown.text_at("status") == "suspended"
    expect shown.json_at("evidence.0.still_holds") == "false"
    expect ids_at(shown, "evidence.0.failing_twins") == [x55.id]

    _ = team.waive(x55, playback, "2027-04-01T00:00:00Z")
    expect acme.certificate_status(id) == "suspended"
    expect acme.runs() == "X55B: Playback()"

    team.reject(acme, failure)
    expect acme.certificate_status(id) == "valid"
    expect acme.runs() == ""
  })
}

test "a model's own waiver counts while its twin is failing" with scenarios {
  with_acme(twins, scene => {
    Scene { team, acme, playback, x55, .. } = scene
    x55b = scene.models["X55B"]
    _ = acme.report(x55, playback, "failed")
    _ = team.waive(x55b, playback, "2027-04-01T00:00:00Z")
    expect line(acme, x55b) == ("waived", [x55.id])
    expect not acme.coverage(x55b).contains("test_result")
    expect team.try_certify(x55b).text_at("status") == "valid"
    expect acme.runs() == "X55: Playback()"
  })
}

test "a twin's pending pass stands for the model, which borrows once it's verified" with scenarios {
  with_acme(twins, scene => {
    Scene { team, acme, playback, x55, .. } = scene
    x55b = scene.models["X55B"]
    _ = acme.report(x55, playback, "failed")
    pass = acme.report(x55, playback, "passed")
    expect line(acme, x55b) == ("untested", [x55.id]) and acme.runs() == ""
    team.verify(acme, pass)
    expect line(acme, x55b) == ("borrowed", [])
  })
}

test "another maker's model is no twin" with scenarios {
  with_acme(twins, scene => {
    Scene { team, acme, playback, x55, .. } = scene
    x55b = scene.models["X55B"]
    bolt = team.add_maker("bolt")
    _ = bolt.report(bolt.add_model("X55", "processor=mt96 size=55"), playback, "failed")
    for model in [x55, x55b] { expect line(acme, model) == ("borrowed", []) }
  })
}

test "failing twins are listed oldest first, and the model goes with a twin's retest"
    with scenarios {
  with_acme(twins, scene => {
    Scene { acme, playback, x55, .. } = scene
    (x55b, x65) = (scene.models["X55B"], scene.models["X65"])
    x55c = acme.add_model("X55C", "processor=mt96 size=55")
    _ = acme.add_model("X65B", "processor=mt96 size=65")
    for model in [x65, x55b, x55] { _ = acme.report(model, playback, "failed") }
    expect line(acme, x55c) == ("untested", [x55.id, x55b.id])
    expect acme.runs() == "X55: Playback(X55C); X55B: Playback(); X65: Playback(X65B)"
  })
}

test "a twin's failure that races with a certificate never leaves a valid one" with scenarios {
  with_acme(twins, scene => {
    Scene { team, acme, playback, x55, .. } = scene
    x55b = scene.models["X55B"]
    (issued, _) = simulate(
      only: [],
      () => tasks.all(() => team.try_certify(x55b), () => acme.report(x55, playback, "failed")),
    )

    if issued.status() == 201 {
      expect acme.certificate_status(created(issued)) == "suspended"
    } else {
      expect refusal(issued) == "409 not_covered"
    }
  })
}

test "a version that gains a trait is no longer a twin, but is still a sibling" with scenarios {
  with_acme(untested_pair, scene => {
    Scene { team, acme, playback, x43, x55, .. } = scene
    x55b = acme.add_model("X55B", "processor=mt96 firmware=1 size=55")
    _ = team.pass(acme, x43, playback)
    _ = acme.report(x55, playback, "failed")
    v2 = acme.model_at(acme.try_update([x55b], "memory=2GB", allow_new: true), "models.0")
    expect line(acme, x55b) == ("untested", [x55.id])
    expect line(acme, v2) == ("borrowed", [])
    expect ids_at(acme.coverage(v2), "tests.0.failing_siblings") == [x55.id]
  })
}
