import tasks
import server/scenarios { day, move_clock }
import ./scenes { Company, hire_team, with_server }

// The plan, as in "A: Playback Keys; B: Keys".
fn summary(company: Company, query: Str = "") -> Text {
  plan = json.decode<Plan>(company.person.get("{company.path}/plan{query}").body)
  plan.devices.map(pick => "{pick.name}: {pick.tests.map(it => it.test_name).join(" ")}").join("; ")
}

// For a catalog of one test: each device with the models it also covers, and the passes awaited.
fn covers(company: Company) -> (List<(Text, List<Text>)>, Int) {
  plan = json.decode<Plan>(company.person.get("{company.path}/plan").body)
  (plan.devices.map(pick => (pick.model_id, pick.tests[0].also_covers)), plan.awaiting_verification)
}

test "two of four models are enough, and none once their passes are in" with scenarios {
  with_server(() => {
    team = hire_team()
    acme = team.add_maker("acme")
    (playback, keys) = (team.add_test("Playback", ["cpu"]), team.add_test("Keys", ["remote"]))
    expect summary(acme) == ""

    a = acme.add_model("A", "cpu=m remote=plain")
    b = acme.add_model("B", "cpu=m remote=voice")
    _ = acme.add_model("C", "cpu=r remote=plain")
    d = acme.add_model("D", "cpu=r remote=voice")
    expect summary(acme) == "A: Playback Keys; D: Playback Keys"

    first = acme.person.get("{acme.path}/plan?limit=1")
    expect first.int_at("device_count") == 2 and first.int_at("next") == 1
    expect first.json_at("devices.0.tests.0.also_covers") == json.encode([b.id])
    expect summary(acme, "?from=1") == "D: Playback Keys" and summary(acme, "?from=9") == ""

    var passes = List<Text>()
    for model in [a, d] {
      for test_id in [playback, keys] { passes.push(acme.report(model, test_id, "passed")) }
    }

    expect summary(acme) == ""
    expect acme.person.get("{acme.path}/plan").int_at("awaiting_verification") == 4
    for id in passes { team.verify(acme, id) }
    expect acme.person.get("{acme.path}/plan").int_at("awaiting_verification") == 0
    expect summary(acme) == "" and acme.statuses(b) == "borrowed borrowed"
  })
}

test "a failing model is retested itself, unless it's waived or withdrawn" with scenarios {
  with_server(() => {
    team = hire_team()
    (acme, playback) = (team.add_maker("acme"), team.add_test("Playback", ["cpu"]))
    _ = acme.add_model("A", "cpu=m")
    b = acme.add_model("B", "cpu=m")
    for outcome in ["passed", "failed"] { _ = acme.report(b, playback, outcome) }
    expect summary(acme) == "B: Playback"

    _ = team.waive(b, playback, "2027-03-02T00:00:00Z")
    expect summary(acme) == "A: Playback"
    move_clock(day)
    expect summary(acme) == "B: Playback"
    acme.withdraw(b)
    expect summary(acme) == "A: Playback"
  })
}

test "each model that doesn't declare a test's trait has to run it" with scenarios {
  with_server(() => {
    team = hire_team()
    acme = team.add_maker("acme")
    keys = team.add_test("Keys", ["remote"])
    twins = ["A", "B"].map(name => acme.add_model(name, "cpu=m"))
    expect summary(acme) == "A: Keys; B: Keys"
    _ = acme.report(twins[0], keys, "failed")
    expect summary(acme) == "A: Keys; B: Keys"
  })
}

test "a failing model's retest stands for its untested siblings, even while it's pending"
    with scenarios {
  with_server(() => {
    team = hire_team()
    (acme, playback) = (team.add_maker("acme"), team.add_test("Playback", ["cpu"]))
    [a, b, c] =
      ["A", "B", "C"].map(name => acme.add_model(name, "cpu=m size={name}")) else panic("three")
    for model in [b, c] { _ = acme.report(model, playback, "failed") }
    expect covers(acme) == ([(b.id, [a.id]), (c.id, [])], 0)

    _ = acme.report(c, playback, "passed")
    expect covers(acme) == ([(b.id, [])], 1)
    _ = acme.report(b, playback, "passed")
    expect covers(acme) == ([], 2)

    // A later failure makes C's pending pass useless.
    _ = acme.report(c, playback, "failed")
    expect covers(acme) == ([(c.id, [])], 1)
  })
}

test "plans that are asked for at the same time are all answered, by one account or several"
    with scenarios {
  with_server(() => {
    team = hire_team()
    acme = team.add_maker("acme")
    _ = team.add_test("Playback", ["cpu"])
    _ = acme.add_model("A", "cpu=m")
    askers = [
      acme,
      acme,
      acme,
      acme,
      Company { ..acme, person: team.engineer },
      Company { ..acme, person: team.owner },
    ]
    plans = simulate(only: [], () => tasks.map_index(askers.size, at => summary(askers[at])))
    expect plans.all(plan => plan == "A: Playback")
  })
}
