import tasks
import server/scenarios { day, move_clock }
import ./scenes { Company, hire_team, Scene, untested_pair, with_acme, with_server }

test "two of four models are enough, and none once their passes are in" with scenarios {
  with_server(() => {
    team = hire_team()
    acme = team.add_maker("acme")
    (playback, keys) = (team.add_test("Playback", ["cpu"]), team.add_test("Keys", ["remote"]))
    expect acme.runs() == ""

    a = acme.add_model("A", "cpu=m remote=plain")
    b = acme.add_model("B", "cpu=m remote=voice")
    _ = acme.add_model("C", "cpu=r remote=plain")
    d = acme.add_model("D", "cpu=r remote=voice")
    expect acme.runs() == "A: Playback(B) Keys(C); D: Playback(C) Keys(B)"

    first = acme.person.get("{acme.path}/plan?limit=1")
    expect first.int_at("device_count") == 2 and first.int_at("next") == 1
    expect first.json_at("devices.0.tests.0.also_covers") == json.encode([b.id])
    expect acme.runs(paging: "from=1") == "D: Playback(C) Keys(B)"
    expect acme.runs(paging: "from=9") == ""

    var passes = List<Text>()
    for model in [a, d] {
      for test_id in [playback, keys] { passes.push(acme.report(model, test_id, "passed")) }
    }

    expect acme.runs() == ""
    expect acme.plan().awaiting_verification == 4
    for id in passes { team.verify(acme, id) }
    expect acme.plan().awaiting_verification == 0
    expect acme.runs() == "" and acme.statuses(b) == "borrowed borrowed"
  })
}

test "a failing model is retested itself, unless it's waived or withdrawn" with scenarios {
  with_server(() => {
    team = hire_team()
    (acme, playback) = (team.add_maker("acme"), team.add_test("Playback", ["cpu"]))
    _ = acme.add_model("A", "cpu=m")
    b = acme.add_model("B", "cpu=m")
    for outcome in ["passed", "failed"] { _ = acme.report(b, playback, outcome) }
    expect acme.runs() == "B: Playback(A)"

    _ = team.waive(b, playback, "2027-03-02T00:00:00Z")
    expect acme.runs() == "A: Playback()"
    move_clock(day)
    expect acme.runs() == "B: Playback(A)"
    acme.withdraw(b)
    expect acme.runs() == "A: Playback()"
  })
}

test "each model that doesn't declare a test's trait has to run it" with scenarios {
  with_server(() => {
    team = hire_team()
    acme = team.add_maker("acme")
    keys = team.add_test("Keys", ["remote"])
    twins = ["A", "B"].map(name => acme.add_model(name, "cpu=m"))
    expect acme.runs() == "A: Keys(); B: Keys()"
    _ = acme.report(twins[0], keys, "failed")
    expect acme.runs() == "A: Keys(); B: Keys()"
  })
}

test "a failing model's retest stands for its untested siblings, even while it's pending"
    with scenarios {
  with_server(() => {
    team = hire_team()
    (acme, playback) = (team.add_maker("acme"), team.add_test("Playback", ["cpu"]))
    [_, b, c] =
      ["A", "B", "C"].map(name => acme.add_model(name, "cpu=m size={name}")) else panic("three")
    for model in [b, c] { _ = acme.report(model, playback, "failed") }
    expect acme.runs() == "B: Playback(A); C: Playback()" and acme.plan().awaiting_verification == 0

    _ = acme.report(c, playback, "passed")
    expect acme.runs() == "B: Playback()" and acme.plan().awaiting_verification == 1
    _ = acme.report(b, playback, "passed")
    expect acme.runs() == "" and acme.plan().awaiting_verification == 2

    // A later failure makes C's pending pass useless.
    _ = acme.report(c, playback, "failed")
    expect acme.runs() == "C: Playback()" and acme.plan().awaiting_verification == 1
  })
}

test "plans that are asked for at the same time are all answered, by one account or several"
    with scenarios {
  with_server(() => {
    team = hire_team()
    acme = team.add_maker("acme")
    _ = team.add_test("Playback", ["cpu"])
    _ = acme.add_model("A", "cpu=m")
    askers = [
      acme,
      acme,
      acme,
      acme,
      Company { ..acme, person: team.engineer },
      Company { ..acme, person: team.owner },
    ]
    plans = simulate(only: [], () => tasks.map_index(askers.size, at => askers[at].plan()))
    expect plans.all(plan => plan == acme.plan()) and acme.runs() == "A: Playback()"
  })
}

test "a page of the plan is a position, so carrying on after a result skips a device"
    with scenarios {
  with_acme(untested_pair, scene => {
    Scene { team, acme, playback, x43, .. } = scene
    _ = team.retag(playback, ["size"])
    expect acme.runs(paging: "limit=1") == "X43: Playback()"
    expect acme.plan(paging: "limit=1").next == 1

    _ = acme.report(x43, playback, "passed")
    expect acme.plan(paging: "limit=1&from=1")
      == Plan { device_count: 1, awaiting_verification: 1, devices: [], next: none }
    expect acme.person.get(acme.plan_path(paging: "limit=1&from=1")).json_at("next") == "null"
    expect acme.runs(paging: "limit=1") == "X55: Playback()"
  })
}
