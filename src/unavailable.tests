// Scenes about planning around the devices that the lab doesn't have.
import tasks
import server/scenarios
import ./plans { Plan }
import ./scenes { Company, created, Device, hire_team, Team, with_server }

// Acme's four televisions match for Playback. For Remote, X43 matches X55, and X65 matches X85.
data Lab {
  team: Team,
  acme: Company,
  playback: Text,
  remote: Text,
  x43: Device,
  x55: Device,
  x65: Device,
  x85: Device,
}

fn with_lab(scene: fn(Lab)) {
  with_server(() => {
    team = hire_team()
    acme = team.add_maker("acme")
    playback = team.add_test("Playback", ["processor", "firmware"])
    remote = team.add_test("Remote", ["remote"])
    x43 = acme.add_model("X43", "processor=mt96 firmware=1 remote=ir size=43")
    x55 = acme.add_model("X55", "processor=mt96 firmware=1 remote=ir size=55")
    x65 = acme.add_model("X65", "processor=mt96 firmware=1 remote=voice size=65")
    x85 = acme.add_model("X85", "processor=mt96 firmware=1 remote=voice size=85")
    scene(Lab { team, acme, playback, remote, x43, x55, x65, x85 })
  })
}

test "unavailable models' runs go to their siblings, for that request alone" with scenarios {
  with_lab(lab => {
    Lab { acme, x43, x65, .. } = lab
    usual = "X43: Playback(X55 X65 X85) Remote(X55); X65: Remote(X85)"
    expect acme.runs() == usual
    expect acme.runs(without: [x43, x65])
      == "X55: Playback(X43 X65 X85) Remote(X43); X85: Remote(X65)"
    expect acme.plan(without: [x65, x43]) == acme.plan(without: [x43, x65])
    expect acme.runs() == usual
  })
}

test "an unavailable model still lends its passes, whoever asks" with scenarios {
  with_lab(lab => {
    Lab { team, acme, x43, x65, .. } = lab
    for test_id in [lab.playback, lab.remote] { _ = team.pass(acme, x43, test_id) }

    expect acme.runs(without: [x43, x65]) == "X85: Remote(X65)"
    path = acme.plan_path(without: [x43, x65])
    for staff in [team.engineer, team.owner] {
      expect staff.get(path).body == acme.person.get(path).body
    }
  })
}

test "an unavailable model's pending passes still count" with scenarios {
  with_lab(lab => {
    Lab { acme, x43, x65, .. } = lab
    for test_id in [lab.playback, lab.remote] { _ = acme.report(x43, test_id, "passed") }
    expect acme.runs(without: [x43, x65]) == "X85: Remote(X65)"
    expect acme.plan(without: [x43, x65]).awaiting_verification == 2
  })
}

test "one unavailable model's runs may take two devices, and two pages" with scenarios {
  with_lab(lab => {
    bolt = lab.team.add_maker("bolt")
    b1 = bolt.add_model("B1", "processor=mt96 remote=ir firmware=1")
    b2 = bolt.add_model("B2", "processor=mt96 remote=voice firmware=1")
    b3 = bolt.add_model("B3", "processor=rt28 remote=ir firmware=1")
    _ = lab.team.pass(bolt, b2, lab.remote)
    _ = lab.team.pass(bolt, b3, lab.playback)
    expect bolt.runs() == "B1: Playback(B2) Remote(B3)"
    expect bolt.runs(without: [b1]) == "B2: Playback(B1); B3: Remote(B1)"

    expect bolt.runs(without: [b1], paging: "limit=1") == "B2: Playback(B1)"
    expect bolt.plan(without: [b1], paging: "limit=1")
      is Plan { device_count: 2, next: some(1), .. }
    expect bolt.runs(without: [b1], paging: "limit=1&from=1") == "B3: Remote(B1)"
    expect bolt.plan(without: [b1], paging: "limit=1&from=1")
      is Plan { device_count: 2, next: none, .. }
  })
}

test "an id means one version, and not the television's others" with scenarios {
  with_lab(lab => {
    Lab { team, acme, x43, x55, x65, .. } = lab
    _ = team.pass(acme, x43, lab.playback)
    _ = team.pass(acme, x65, lab.remote)
    x43_v2 = acme.model_at(acme.try_update([x43, x55], "firmware=2"), "models.0")
    expect acme.runs(without: [x43_v2, x55]) == "X55v2: Playback(X43v2) Remote(X43 X55 X43v2)"
  })
}

test "naming a withdrawn model makes no difference" with scenarios {
  with_lab(lab => {
    lab.acme.withdraw(lab.x43)
    expect lab.acme.plan(without: [lab.x43]) == lab.acme.plan()
  })
}

test "a malformed list gets 400, and otherwise an id that isn't the maker's gets 404"
    with scenarios {
  with_lab(lab => {
    (person, path, id) = (lab.acme.person, "{lab.acme.path}/plan?unavailable=", lab.x43.id)
    made_up = List.filled_by(201, at => "id{at}")
    for list in [
      "",
      ",",
      "{id},",
      ",{id}",
      "{id},,id0",
      "{id},{id}",
      "id0,id0",
      made_up.join(","),
    ] {
      expect person.get("{path}{list}").status() == 400
    }

    expect person.get("{path}{id}&unavailable={lab.x55.id}").status() == 400
    expect person.get("{path}{id}%2C{lab.x55.id}").status() == 200
    for list in ["id0", "{id},id0", "%20", "%00", lab.playback, made_up[..200].join(",")] {
      expect person.get("{path}{list}").status() == 404
    }

    expect person.get("{path}{"x".repeat(7_000)}").status() == 404
  })
}

test "the list tells a maker nothing about another's models" with scenarios {
  with_lab(lab => {
    bolt = lab.team.add_maker("bolt")
    unknown = bolt.person.get("{bolt.path}/plan?unavailable=id0")
    for company in [bolt, lab.acme] {
      reply = bolt.person.get(company.plan_path(without: [lab.x43]))
      expect reply.status() == 404 and reply.body == unknown.body
    }
  })
}

test "plans with different lists at the same time change nothing, not even each other"
    with scenarios {
  with_lab(lab => {
    Lab { team, acme, x43, x55, x65, x85, .. } = lab
    for test_id in [lab.playback, lab.remote] { _ = team.pass(acme, x43, test_id) }

    issued = team.certify(x55)
    paths = ["models", "plan", "certificates/{issued}"].map(it => "{acme.path}/{it}")
      + [x43, x55, x65, x85].map(it => "{it.path}/coverage")
    before = paths.map(path => acme.person.get(path).body)

    lists: List<List<Device>> = [[x43, x65], [], [x55, x85], [x65]]
    expect simulate(only: [], () => tasks.map_index(4, at => acme.runs(without: lists[at])))
      == ["X85: Remote(X65)", "X65: Remote(X85)", "X65: Remote(X85)", "X85: Remote(X65)"]
    expect paths.map(path => acme.person.get(path).body) == before
  })
}

test "an unavailable model keeps just the runs that no available one can take" with scenarios {
  with_lab(lab => {
    Lab { acme, x43, x55, x65, x85, .. } = lab
    expect acme.runs(without: [x43, x55])
      == "X65: Playback(X43 X55 X85) Remote(X85); X43: Remote(X55)"
    expect acme.plan(without: [x43, x55, x65, x85]) == acme.plan()

    acme.withdraw(x55)
    expect acme.runs(without: [x43]) == "X65: Playback(X43 X85) Remote(X85); X43: Remote()"
  })
}

test "an unavailable model keeps its retest, and its siblings don't wait for it" with scenarios {
  with_lab(lab => {
    Lab { acme, playback, x43, x55, x65, x85, .. } = lab
    lab.team.retire(lab.remote)
    _ = acme.report(x43, playback, "failed")
    expect acme.runs() == "X43: Playback(X55 X65 X85)"
    expect acme.runs(without: [x43, x55]) == "X43: Playback(); X65: Playback(X55 X85)"
    expect acme.runs(without: [x43, x55, x65, x85]) == "X43: Playback(X55 X65 X85)"

    _ = acme.report(x85, playback, "failed")
    expect acme.runs(without: [x43, x55]) == "X43: Playback(); X85: Playback(X55 X65)"
  })
}

test "only an unavailable twin waits for an unavailable model's retest" with scenarios {
  with_lab(lab => {
    Lab { team, acme, playback, x43, .. } = lab
    lab.team.retire(lab.remote)
    twin = acme.add_model("Twin", "processor=mt96 firmware=1 remote=ir size=43")
    _ = team.pass(acme, lab.x55, playback)
    _ = acme.report(x43, playback, "failed")
    expect acme.runs(without: [twin]) == "X43: Playback(Twin)"
    expect acme.runs(without: [x43]) == "X43: Playback(); Twin: Playback()"
    expect acme.runs(without: [x43, twin]) == "X43: Playback(Twin)"
  })
}

test "an unavailable model that inherits a failure still runs the test itself" with scenarios {
  with_lab(lab => {
    Lab { acme, x43, .. } = lab
    lab.team.retire(lab.remote)
    _ = acme.report(x43, lab.playback, "failed")
    heir = acme.model_at(acme.try_update([x43, lab.x55], "firmware=2"), "models.0")
    expect acme.runs() == "X43: Playback(X55 X65 X85); X43v2: Playback(X55v2)"
    expect acme.runs(without: [heir])
      == "X43: Playback(X55 X65 X85); X43v2: Playback(); X55v2: Playback()"
  })
}

test "a waived sibling is the last to be given an unavailable model's run, unless it's failing"
    with scenarios {
  with_lab(lab => {
    Lab { team, acme, playback, x43, x55, x65, x85, .. } = lab
    lab.team.retire(lab.remote)
    _ = team.waive(x55, playback, "2027-03-02T00:00:00Z")
    expect acme.runs(without: [x43, x65]) == "X85: Playback(X43 X65)"
    expect acme.runs(without: [x43, x65, x85]) == "X55: Playback(X43 X65 X85)"

    _ = acme.report(x55, playback, "failed")
    expect acme.runs(without: [x43, x65, x85]) == "X43: Playback(X65 X85)"
  })
}

test "a model whose inherited failure is waived takes no unavailable model's run" with scenarios {
  with_lab(lab => {
    lab.team.retire(lab.remote)
    _ = lab.acme.report(lab.x43, lab.playback, "failed")
    heir = lab.acme.update(lab.x43, "firmware=2")
    sibling = lab.acme.update(lab.x55, "firmware=2")
    _ = lab.team.waive(heir, lab.playback, "2027-03-02T00:00:00Z")
    expect lab.acme.runs(without: [sibling]) == "X43: Playback(X55 X65 X85); X55v2: Playback()"
  })
}
