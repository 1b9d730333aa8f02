import tasks
import server/scenarios { kill, start }
import ./scenes { hire_team, refusal, Scene, untested_pair, with_acme, with_server }

test "an engineer defines a test, a product owner retires it, and a maker reads it" with scenarios {
  with_server(() => {
    team = hire_team()
    maker = team.add_maker("acme").person
    id = team.add_test("Playback", ["processor"])
    for person in [team.admin, team.owner, maker] {
      expect person.post("/tests", `{"name":"Keys","traits":["remote"]}`).status() == 403
      expect person.put("/tests/{id}/traits", `{"traits":["remote"]}`).status() == 403
    }

    for person in [team.admin, team.engineer, maker] {
      expect person.post("/tests/{id}/retire", "").status() == 403
    }

    _ = team.retag(id, ["processor", "memory"])
    expect maker.get("/tests").json_at("items.0.traits") == `["processor","memory"]`

    again = `{"name":"playback","traits":["processor"]}`
    expect refusal(team.engineer.post("/tests", again)) == "409 taken"
    expect team.owner.post("/tests/{id}/retire", "").json_at("is_retired") == "true"
    expect refusal(team.engineer.post("/tests", again)) == "409 retired"
  })
}

test "a test needs at least one well-spelled trait" with scenarios {
  with_server(() => {
    engineer = hire_team().engineer
    for tags in [`[]`, `[""]`, `["Firmware"]`, `["remote control"]`, `null`] {
      expect engineer.post("/tests", `{"name":"Keys","traits":` + tags + "}").status() == 400
    }
  })
}

test "a retired test can't be added again without its failures" with scenarios {
  with_acme(untested_pair, scene => {
    Scene { team, acme, playback, x55, .. } = scene
    team.verify(acme, acme.report(x55, playback, "failed"))
    team.retire(playback)
    for name in ["Playback", "PLAYBACK", " Play\u{200b}back"] {
      refused = team.try_add_test(name, ["processor"])
      expect refused.status() == 409 and refused.text_at("error") == "retired"
      expect refused.text_at("message").contains(playback)
    }
  })
}

test "where older data has several retired tests of one name, the latest is named" {
  var state = State {}
  for (id, name) in [("1", "Playback"), ("2", "PLAYBACK"), ("3", "Boot")] {
    state.tests.put(id, Test { name, tags: ["processor"], is_retired: true })
  }

  expect latest_named(state, "Playback") == "2" and latest_named(state, "Keys") is none
}

test "a product owner reinstates a test, and its failures count again" with scenarios {
  with_acme(untested_pair, scene => {
    Scene { team, acme, playback, x43, x55, .. } = scene
    _ = team.pass(acme, x43, playback)
    issued = team.certify(x55)
    team.verify(acme, acme.report(x55, playback, "failed"))
    (suspended, listed) = (acme.certificate(issued), acme.person.get("/tests"))
    expect suspended.text_at("status") == "suspended"

    team.retire(playback)
    for person in [team.admin, team.engineer, acme.person] {
      expect refusal(person.post("/tests/{playback}/reinstate", "")) == "403 not_allowed"
    }

    expect team.try_reinstate("nothing").status() == 404
    expect acme.certificate_status(issued) == "valid"
    for _ in 0..2 {
      reply = team.try_reinstate(playback)
      expect reply.status() == 200 and reply.json_at("is_retired") == "false"
      expect reply.body == listed.json_at("items.0")
    }

    for _ in 0..2 {
      expect acme.certificate(issued).body == suspended.body and acme.statuses(x55) == "failed"
      expect refusal(team.try_certify(x55)) == "409 not_covered"
      expect acme.runs() == "X55: Playback()" and acme.plan().device_count == 1
      kill()
      start([])
    }
  })
}

test "a certificate from while a test was retired has it as a later test" with scenarios {
  with_acme(untested_pair, scene => {
    Scene { team, acme, playback, x43, x55, .. } = scene
    team.verify(acme, acme.report(x55, playback, "failed"))
    team.retire(playback)
    _ = team.pass(acme, x43, team.add_test("Remote", ["firmware"]))
    issued = team.certify(x55)
    team.reinstate(playback)

    shown = acme.certificate(issued)
    expect shown.text_at("status") == "valid" and shown.int_at("later_tests.size") == 1
    expect shown.text_at("later_tests.0.test_id") == playback
    expect shown.text_at("later_tests.0.status") == "failed"
  })
}

test "a retired test can be tagged again, which counts once it's reinstated" with scenarios {
  with_acme(untested_pair, scene => {
    Scene { team, acme, playback, x43, x55, .. } = scene
    _ = team.pass(acme, x43, playback)
    id = team.certify(x55)
    team.retire(playback)
    expect team.retag(playback, ["processor", "size"]).json_at("is_retired") == "true"
    expect acme.certificate_status(id) == "valid"

    team.reinstate(playback)
    expect acme.certificate_status(id) == "suspended"
    expect acme.certificate(id).json_at("evidence.0.traits") == `["processor"]`
    expect acme.runs() == "X55: Playback()"
  })
}

test "the quota comes first, even when two callers want its last place" with scenarios {
  set_time_limit(5m)
  with_acme(untested_pair, scene => {
    Scene { team, playback, .. } = scene
    (boot, keys) = (team.add_test("Boot", ["processor"]), team.add_test("Keys", ["remote"]))
    for id in [playback, boot] { team.retire(id) }
    for number in 0..498 { _ = team.add_test("{number}", ["processor"]) }
    replies = simulate(only: [], () => tasks.map([playback, boot], id => team.try_reinstate(id)))
    expect replies.map(reply => reply.status()).sorted() == [200, 409]

    left_out = if replies[0].status() == 200 { boot } else { playback }
    expect refusal(team.try_reinstate(left_out)) == "409 quota"
    for name in ["Playback", "Boot"] {
      expect refusal(team.try_add_test(name, ["processor"])) == "409 quota"
    }

    expect team.try_reinstate(keys).status() == 200
  })
}

test "where older data has a required test of the same name, a retired one stays out" {
  var state = State {}
  state.tests.put("1", Test { name: "Playback", tags: ["processor"], is_retired: true })
  check_can_require(state, "Playback")
  state.tests.put("2", Test { name: "PLAYBACK", tags: ["processor"] })
  expect check_can_require(state, "Playback") fails error.Error { code: "taken", .. }
}
