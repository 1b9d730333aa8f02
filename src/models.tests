import tasks
import server/scenarios { stored_rows }
import ./scenes { hire_team, refusal, with_server }

const x55 = `{"name":"X55","traits":{"processor":"mt96"}}`

test "a maker submits a model, which staff see and other makers don't" with scenarios {
  with_server(() => {
    team = hire_team()
    (acme, bolt) = (team.add_maker("acme"), team.add_maker("bolt"))
    model = acme.add_model("X55", "processor=mt96 firmware=1.0")
    for person in [acme.person, team.engineer, team.owner] {
      expect person.get(model.path).text_at("traits.firmware") == "1.0"
      expect person.get("{acme.path}/models").text_at("items.0.name") == "X55"
    }

    for person in [bolt.person, team.admin] {
      expect person.get(model.path).status() == 404
      expect person.get("{acme.path}/models").body == person.get("/makers/nobody/models").body
      expect person.get("{bolt.path}/models/{model.id}").status() == 404
      expect person.post("{acme.path}/models", x55).status() == 404
    }

    expect team.engineer.post("{acme.path}/models", x55).status() == 403
    expect team.engineer.get("/makers/nobody/models").status() == 404
    expect bolt.person.post("{bolt.path}/models", x55).status() == 201
  })
}

test "withdrawing a mistyped model frees its name" with scenarios {
  with_server(() => {
    acme = hire_team().add_maker("acme")
    model = acme.add_model("x55", "processor=mt69")
    expect refusal(acme.person.post("{acme.path}/models", x55)) == "409 taken"
    expect acme.person.post("{model.path}/withdraw", "").json_at("is_withdrawn") == "true"
    expect acme.person.post("{acme.path}/models", x55).status() == 201
  })
}

test "blank, misspelled and repeated traits are refused" with scenarios {
  with_server(() => {
    acme = hire_team().add_maker("acme")
    for bad in [
      `{}`,
      `{"memory":""}`,
      `{"memory":" "}`,
      `{"memory":2}`,
      `{"Memory":"2"}`,
      `{"memory":"2","memory":"4"}`,
    ] {
      expect acme.person.post("{acme.path}/models", `{"name":"X","traits":` + bad + "}").status()
        == 400
    }
  })
}

test "of two submissions of one name at the same time, one succeeds" with scenarios {
  with_server(() => {
    acme = hire_team().add_maker("acme")
    statuses = simulate(
      only: [],
      () => tasks.map_index(2, _ => acme.person.post("{acme.path}/models", x55).status()),
    )
    expect statuses.sorted() == [201, 409]
  })
}

test "withdrawing a model again stores nothing, whatever its idempotency key" with scenarios {
  with_server(() => {
    acme = hire_team().add_maker("acme")
    path = "{acme.add_model("X55", "cpu=m").path}/withdraw"
    first = acme.person.with_header("idempotency-key", "first").post(path, "")
    row_count = stored_rows().size
    for key in ["first", "second"] {
      expect acme.person.with_header("idempotency-key", key).post(path, "").body == first.body
    }

    expect stored_rows().size == row_count
  })
}
