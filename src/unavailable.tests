// Scenes about planning around the devices that the lab doesn't have.
import tasks
import server/scenarios
import ./plans { Plan }
import ./scenes { Device, Scene, Setup, with_acme }

// Acme's four televisions match for Playback. For Remote, X43 matches X55, and X65 matches X85.
const four_models = Setup {
  tests: [("Playback", ["processor", "firmware"]), ("Remote", ["remote"])],
  models: [
    ("X43", "processor=mt96 firmware=1 remote=ir size=43"),
    ("X55", "processor=mt96 firmware=1 remote=ir size=55"),
    ("X65", "processor=mt96 firmware=1 remote=voice size=65"),
    ("X85", "processor=mt96 firmware=1 remote=voice size=85"),
  ],
}

test "unavailable models' runs go to their siblings, for that request alone" with scenarios {
  with_acme(four_models, scene => {
    Scene { acme, x43, .. } = scene
    x65 = scene.models["X65"]
    usual = "X43: Playback(X55 X65 X85) Remote(X55); X65: Remote(X85)"
    expect acme.runs() == usual
    expect acme.runs(without: [x43, x65])
      == "X55: Playback(X43 X65 X85) Remote(X43); X85: Remote(X65)"
    expect acme.plan(without: [x65, x43]) == acme.plan(without: [x43, x65])
    expect acme.runs() == usual
  })
}

test "an unavailable model still lends its passes, whoever asks" with scenarios {
  with_acme(four_models, scene => {
    Scene { team, acme, x43, .. } = scene
    x65 = scene.models["X65"]
    for _, test_id in scene.tests { _ = team.pass(acme, x43, test_id) }

    expect acme.runs(without: [x43, x65]) == "X85: Remote(X65)"
    path = acme.plan_path(without: [x43, x65])
    for staff in [team.engineer, team.owner] {
      expect staff.get(path).body == acme.person.get(path).body
    }
  })
}

test "an unavailable model's pending passes still count" with scenarios {
  with_acme(four_models, scene => {
    Scene { acme, x43, .. } = scene
    x65 = scene.models["X65"]
    for _, test_id in scene.tests { _ = acme.report(x43, test_id, "passed") }
    expect acme.runs(without: [x43, x65]) == "X85: Remote(X65)"
    expect acme.plan(without: [x43, x65]).awaiting_verification == 2
  })
}

test "one unavailable model's runs may take two devices, and two pages" with scenarios {
  with_acme(four_models, scene => {
    bolt = scene.team.add_maker("bolt")
    b1 = bolt.add_model("B1", "processor=mt96 remote=ir firmware=1")
    b2 = bolt.add_model("B2", "processor=mt96 remote=voice firmware=1")
    b3 = bolt.add_model("B3", "processor=rt28 remote=ir firmware=1")
    _ = scene.team.pass(bolt, b2, scene.tests["Remote"])
    _ = scene.team.pass(bolt, b3, scene.playback)
    expect bolt.runs() == "B1: Playback(B2) Remote(B3)"
    expect bolt.runs(without: [b1]) == "B2: Playback(B1); B3: Remote(B1)"

    expect bolt.runs(without: [b1], paging: "limit=1") == "B2: Playback(B1)"
    expect bolt.plan(without: [b1], paging: "limit=1")
      is Plan { device_count: 2, next: some(1), .. }
    expect bolt.runs(without: [b1], paging: "limit=1&from=1") == "B3: Remote(B1)"
    expect bolt.plan(without: [b1], paging: "limit=1&from=1")
      is Plan { device_count: 2, next: none, .. }
  })
}

test "an id means one version, and not the television's others" with scenarios {
  with_acme(four_models, scene => {
    Scene { team, acme, x43, x55, .. } = scene
    x65 = scene.models["X65"]
    _ = team.pass(acme, x43, scene.playback)
    _ = team.pass(acme, x65, scene.tests["Remote"])
    x43_v2 = acme.model_at(acme.try_update([x43, x55], "firmware=2"), "models.0")
    expect acme.runs(without: [x43_v2, x55]) == "X55v2: Playback(X43v2) Remote(X43 X55 X43v2)"
  })
}

test "naming a withdrawn model makes no difference" with scenarios {
  with_acme(four_models, scene => {
    scene.acme.withdraw(scene.x43)
    expect scene.acme.plan(without: [scene.x43]) == scene.acme.plan()
  })
}

test "a malformed list gets 400, and otherwise an id that isn't the maker's gets 404"
    with scenarios {
  with_acme(four_models, scene => {
    (person, path, id) = (scene.acme.person, "{scene.acme.path}/plan?unavailable=", scene.x43.id)
    made_up = List.filled_by(201, at => "id{at}")
    for list in [
      "",
      ",",
      "{id},",
      ",{id}",
      "{id},,id0",
      "{id},{id}",
      "id0,id0",
      made_up.join(","),
    ] {
      expect person.get("{path}{list}").status() == 400
    }

    expect person.get("{path}{id}&unavailable={scene.x55.id}").status() == 400
    expect person.get("{path}{id}%2C{scene.x55.id}").status() == 200
    for list in ["id0", "{id},id0", "%20", "%00", scene.playback, made_up[..200].join(",")] {
      expect person.get("{path}{list}").status() == 404
    }

    expect person.get("{path}{"x".repeat(7_000)}").status() == 404
  })
}

test "the list tells a maker nothing about another's models" with scenarios {
  with_acme(four_models, scene => {
    bolt = scene.team.add_maker("bolt")
    unknown = bolt.person.get("{bolt.path}/plan?unavailable=id0")
    for company in [bolt, scene.acme] {
      reply = bolt.person.get(company.plan_path(without: [scene.x43]))
      expect reply.status() == 404 and reply.body == unknown.body
    }
  })
}

test "plans with different lists at the same time change nothing, not even each other"
    with scenarios {
  with_acme(four_models, scene => {
    Scene { team, acme, x43, x55, .. } = scene
    (x65, x85) = (scene.models["X65"], scene.models["X85"])
    for _, test_id in scene.tests { _ = team.pass(acme, x43, test_id) }

    issued = team.certify(x55)
    paths = ["models", "plan", "certificates/{issued}"].map(it => "{acme.path}/{it}")
      + [x43, x55, x65, x85].map(it => "{it.path}/coverage")
    before = paths.map(path => acme.person.get(path).body)

    lists: List<List<Device>> = [[x43, x65], [], [x55, x85], [x65]]
    expect simulate(only: [], () => tasks.map_index(4, at => acme.runs(without: lists[at])))
      == ["X85: Remote(X65)", "X65: Remote(X85)", "X65: Remote(X85)", "X85: Remote(X65)"]
    expect paths.map(path => acme.person.get(path).body) == before
  })
}

test "an unavailable model keeps just the runs that no available one can take" with scenarios {
  with_acme(four_models, scene => {
    Scene { acme, x43, x55, .. } = scene
    (x65, x85) = (scene.models["X65"], scene.models["X85"])
    expect acme.runs(without: [x43, x55])
      == "X65: Playback(X43 X55 X85) Remote(X85); X43: Remote(X55)"
    expect acme.plan(without: [x43, x55, x65, x85]) == acme.plan()

    acme.withdraw(x55)
    expect acme.runs(without: [x43]) == "X65: Playback(X43 X85) Remote(X85); X43: Remote()"
  })
}

test "an unavailable model keeps its retest, and its siblings don't wait for it" with scenarios {
  with_acme(four_models, scene => {
    Scene { acme, playback, x43, x55, .. } = scene
    (x65, x85) = (scene.models["X65"], scene.models["X85"])
    scene.team.retire(scene.tests["Remote"])
    _ = acme.report(x43, playback, "failed")
    expect acme.runs() == "X43: Playback(X55 X65 X85)"
    expect acme.runs(without: [x43, x55]) == "X43: Playback(); X65: Playback(X55 X85)"
    expect acme.runs(without: [x43, x55, x65, x85]) == "X43: Playback(X55 X65 X85)"

    _ = acme.report(x85, playback, "failed")
    expect acme.runs(without: [x43, x55]) == "X43: Playback(); X85: Playback(X55 X65)"
  })
}

test "only an unavailable twin waits for an unavailable model's retest" with scenarios {
  with_acme(four_models, scene => {
    Scene { team, acme, playback, x43, .. } = scene
    scene.team.retire(scene.tests["Remote"])
    twin = acme.add_model("Twin", "processor=mt96 firmware=1 remote=ir size=43")
    _ = team.pass(acme, scene.x55, playback)
    _ = acme.report(x43, playback, "failed")
    expect acme.runs(without: [twin]) == "X43: Playback(Twin)"
    expect acme.runs(without: [x43]) == "X43: Playback(); Twin: Playback()"
    expect acme.runs(without: [x43, twin]) == "X43: Playback(Twin)"
  })
}

test "an unavailable model that inherits a failure still runs the test itself" with scenarios {
  with_acme(four_models, scene => {
    Scene { acme, x43, .. } = scene
    scene.team.retire(scene.tests["Remote"])
    _ = acme.report(x43, scene.playback, "failed")
    heir = acme.model_at(acme.try_update([x43, scene.x55], "firmware=2"), "models.0")
    expect acme.runs() == "X43: Playback(X55 X65 X85); X43v2: Playback(X55v2)"
    expect acme.runs(without: [heir])
      == "X43: Playback(X55 X65 X85); X43v2: Playback(); X55v2: Playback()"
  })
}

test "a waived sibling is the last to be given an unavailable model's run, unless it's failing"
    with scenarios {
  with_acme(four_models, scene => {
    Scene { team, acme, playback, x43, x55, .. } = scene
    (x65, x85) = (scene.models["X65"], scene.models["X85"])
    scene.team.retire(scene.tests["Remote"])
    _ = team.waive(x55, playback, "2027-03-02T00:00:00Z")
    expect acme.runs(without: [x43, x65]) == "X85: Playback(X43 X65)"
    expect acme.runs(without: [x43, x65, x85]) == "X55: Playback(X43 X65 X85)"

    _ = acme.report(x55, playback, "failed")
    expect acme.runs(without: [x43, x65, x85]) == "X43: Playback(X65 X85)"
  })
}

test "a model whose inherited failure is waived takes no unavailable model's run" with scenarios {
  with_acme(four_models, scene => {
    scene.team.retire(scene.tests["Remote"])
    _ = scene.acme.report(scene.x43, scene.playback, "failed")
    heir = scene.acme.update(scene.x43, "firmware=2")
    sibling = scene.acme.update(scene.x55, "firmware=2")
    _ = scene.team.waive(heir, scene.playback, "2027-03-02T00:00:00Z")
    expect scene.acme.runs(without: [sibling]) == "X43: Playback(X55 X65 X85); X55v2: Playback()"
  })
}
