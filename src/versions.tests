// Scenes of how a television's earlier versions bear on its later ones.
import json
import tasks
import server/scenarios { Reply }
import ./scenes { Company, covered_pair, created, Device, refusal, Scene, with_acme }

data ShownLine is json.Json { status: Text, inherited_failure: Text? = none }

// The model's status on Boot, and the version whose failure it inherits.
fn on_boot(company: Company, model: Device) -> (Text, Text?) {
  line = json.decode<ShownLine>(company.coverage(model).json_at("tests.1"))
  (line.status, line.inherited_failure)
}

test "new firmware borrows what it can, and the old version stays certified" with scenarios {
  with_acme(covered_pair, scene => {
    Scene { team, acme, x43, x55, .. } = scene
    id = team.certify(x55)
    before = acme.certificate(id)
    reply = acme.try_update([x43, x55], "firmware=2")
    (x43_v2, x55_v2) = (acme.model_at(reply, "models.0"), acme.model_at(reply, "models.1"))
    for model in [x43_v2, x55_v2] {
      expect acme.statuses(model) == "untested borrowed borrowed"
      expect acme.gaps(model) == "[firmware] Playback traits_changed"
      for at in [1, 2] {
        expect acme.coverage(model).text_at("tests.{at}.tested_on") == "X43"
        expect acme.coverage(model).int_at("tests.{at}.tested_on_version") == 1
      }

      expect acme.person.get("{model.path}/certificates").int_at("items.size") == 0
    }

    expect acme.runs() == "X43v2: Playback(X55v2)"
    expect acme.certificate(id).body == before.body and before.text_at("status") == "valid"
    expect before.int_at("model_version") == 1 and before.text_at("traits.firmware") == "1"
  })
}

test "a failure follows the television, even once its version is withdrawn" with scenarios {
  with_acme(covered_pair, scene => {
    Scene { team, acme, playback, x55, .. } = scene
    boot = scene.tests["Boot"]
    _ = acme.report(x55, boot, "failed")
    v2 = acme.update(x55, "firmware=2")
    acme.withdraw(x55)
    expect on_boot(acme, v2) == ("untested", x55.id)
    expect acme.gaps(v2) == "[firmware] Playback traits_changed, Boot inherited_failure"
    expect acme.runs() == "X55v2: Playback() Boot()"

    _ = team.pass(acme, v2, playback)
    expect refusal(team.try_certify(v2)) == "409 not_covered"
    _ = team.pass(acme, v2, boot)
    issued = team.try_certify(v2)
    expect issued.status() == 201 and issued.int_at("model_version") == 2
    expect not issued.contains("inherited_failure")
  })
}

test "a model that inherits a failure runs the test itself, whatever has passed" with scenarios {
  with_acme(covered_pair, scene => {
    Scene { team, acme, playback, x43, x55, .. } = scene
    _ = acme.report(x55, playback, "failed")
    reply = acme.try_update([x43, x55], "firmware=2")
    (x43_v2, x55_v2) = (acme.model_at(reply, "models.0"), acme.model_at(reply, "models.1"))
    expect acme.runs() == "X55: Playback(); X55v2: Playback(X43v2)"

    _ = team.pass(acme, x43_v2, playback)
    expect acme.statuses(x55_v2) == "untested borrowed borrowed"
    expect acme.gaps(x55_v2) == "[firmware] Playback inherited_failure"
    expect acme.gaps(x55) == "[] Playback failed"
    expect acme.runs() == "X55: Playback(); X55v2: Playback()"

    _ = acme.report(x55_v2, playback, "passed")
    expect acme.runs() == "X55: Playback()" and acme.plan().awaiting_verification == 1
  })
}

test "the plan doesn't wait for an earlier version's pending pass" with scenarios {
  with_acme(covered_pair, scene => {
    Scene { team, acme, x55, .. } = scene
    boot = scene.tests["Boot"]
    v2 = acme.update(x55, "size=56")
    _ = acme.report(x55, boot, "failed")
    pass = acme.report(x55, boot, "passed")
    expect acme.runs() == "X55v2: Boot()" and acme.plan().awaiting_verification == 1
    team.verify(acme, pass)
    expect acme.runs() == "" and on_boot(acme, v2) == ("borrowed", none)
  })
}

test "a late failure suspends a later version's certificate, and never goes back" with scenarios {
  with_acme(covered_pair, scene => {
    Scene { team, acme, playback, x55, .. } = scene
    boot = scene.tests["Boot"]
    v2 = acme.update(x55, "firmware=2")
    _ = team.pass(acme, v2, playback)
    id = team.certify(v2)
    failure = acme.report(x55, boot, "failed")
    shown = acme.certificate(id)
    expect shown.text_at("status") == "suspended"
    expect shown.text_at("evidence.1.inherited_failure") == x55.id
    expect shown.json_at("evidence.1.still_holds") == "false"

    team.reject(acme, failure)
    expect acme.certificate_status(id) == "valid"
    _ = acme.report(v2, boot, "failed")
    expect on_boot(acme, x55) == ("borrowed", none)
  })
}

test "a failure is inherited down to the next version that has a result" with scenarios {
  with_acme(covered_pair, scene => {
    Scene { team, acme, x55, .. } = scene
    boot = scene.tests["Boot"]
    _ = acme.report(x55, boot, "failed")
    v2 = acme.update(x55, "firmware=2")
    v3 = acme.update(v2, "firmware=3")
    for model in [v2, v3] { expect on_boot(acme, model) == ("untested", x55.id) }

    pass = team.pass(acme, v2, boot)
    expect on_boot(acme, v3) == ("borrowed", none)
    team.reject(acme, pass)
    expect on_boot(acme, v3) == ("untested", x55.id)
  })
}

test "a waived failure is inherited, and only the model's own waiver excuses it" with scenarios {
  with_acme(covered_pair, scene => {
    Scene { team, acme, playback, x55, .. } = scene
    boot = scene.tests["Boot"]
    _ = acme.report(x55, boot, "failed")
    _ = team.waive(x55, boot, "2027-04-01T00:00:00Z")
    v2 = acme.update(x55, "firmware=2")
    expect on_boot(acme, v2) == ("untested", x55.id)

    _ = team.waive(v2, boot, "2027-04-01T00:00:00Z")
    expect on_boot(acme, v2) == ("waived", x55.id) and acme.runs() == "X55v2: Playback()"
    _ = team.pass(acme, v2, playback)
    issued = team.try_certify(v2)
    expect issued.text_at("status") == "valid"
    expect issued.text_at("evidence.1.inherited_failure") == x55.id
  })
}

test "inheriting affects no twin, which goes with a failing twin's retest" with scenarios {
  with_acme(covered_pair, scene => {
    Scene { acme, x55, .. } = scene
    boot = scene.tests["Boot"]
    _ = acme.report(x55, boot, "failed")
    v2 = acme.update(x55, "size=56")
    acme.withdraw(x55)
    parts = "processor=mt96 firmware=1 remote=ir size=56"
    (twin, other_twin) = (acme.add_model("X56", parts), acme.add_model("X56B", parts))
    expect on_boot(acme, twin) == ("borrowed", none)
    expect acme.coverage(twin).json_at("tests.1.failing_twins") == "[]"

    _ = acme.report(other_twin, boot, "failed")
    expect acme.runs() == "X55v2: Boot(); X56B: Boot(X56)"
  })
}

test "an earlier version's failure that races with a certificate never leaves a valid one"
    with scenarios {
  with_acme(covered_pair, scene => {
    Scene { team, acme, x55, .. } = scene
    boot = scene.tests["Boot"]
    v2 = acme.update(x55, "size=56")
    (issued, _) = simulate(
      only: [],
      () => tasks.all(() => team.try_certify(v2), () => acme.report(x55, boot, "failed")),
    )

    if issued.status() == 201 {
      expect acme.certificate_status(created(issued)) == "suspended"
    } else {
      expect refusal(issued) == "409 not_covered"
    }
  })
}
