import tasks
import server/scenarios
import ./scenes {
  Company, covered_pair, Device, refusal, Scene, untested_pair, update_body, with_acme,
}
import ./samples
import ./state { Maker, Person }

// The ids of a television's versions.
fn versions(company: Company, model: Device, query: Str = "") -> List<Text> {
  page = company.person.get("{model.path}/versions{query}")
  List.filled_by(page.int_at("items.size"), at => page.text_at("items.{at}.id"))
}

fn try_submitting_x55(company: Company) -> scenarios.Reply {
  company.person.post("{company.path}/models", `{"name":"X55","traits":{"firmware":"1"}}`)
}

test "an update makes each model's next version, and leaves the old ones alone" with scenarios {
  with_acme(covered_pair, scene => {
    Scene { acme, x43, x55, .. } = scene
    before = [x43, x55].map(model => acme.person.get(model.path).body)
    reply = acme.try_update([x55, x43], "firmware=2")
    expect reply.status() == 201 and reply.int_at("models.size") == 2
    for at, (previous, size) in [(x55, 55), (x43, 43)] {
      v2 = acme.model_at(reply, "models.{at}")
      shown = acme.person.get(v2.path)
      expect shown.body == reply.json_at("models.{at}")
      expect shown.text_at("name") == "X{size}" and shown.int_at("version") == 2
      expect shown.text_at("updated_from") == previous.id
      expect json.decode<Traits>(shown.json_at("traits"))
        == samples.traits_of("processor=mt96 firmware=2 remote=ir size={size}")
      expect acme.person.get("{v2.path}/results").int_at("items.size") == 0
      for either in [previous, v2] { expect versions(acme, either) == [previous.id, v2.id] }
    }

    expect [x43, x55].map(model => acme.person.get(model.path).body) == before
    first = acme.person.get(x55.path)
    expect first.int_at("version") == 1 and not first.contains("updated_from")
  })
}

test "versions are listed oldest first, in pages" with scenarios {
  with_acme(covered_pair, scene => {
    Scene { acme, x55, .. } = scene
    v2 = acme.update(x55, "firmware=2 remote=ir")
    v3 = acme.update(v2, "firmware=1")
    expect acme.person.get(v3.path).int_at("version") == 3
    expect versions(acme, v3, "?limit=2") == [x55.id, v2.id]
    next = acme.person.get("{v3.path}/versions?limit=2").text_at("next")
    expect versions(acme, x55, "?from={next}") == [v3.id]
    expect acme.person.get("{acme.path}/models/nothing/versions").status() == 404
  })
}

test "a refused update makes nothing, and its first model at fault decides" with scenarios {
  with_acme(covered_pair, scene => {
    Scene { team, acme, x43, x55, .. } = scene
    rival = team.add_maker("bolt").add_model("B1", "firmware=1")
    expect refusal(acme.try_update([x43, x55], "firmwre=2")) == "409 unknown_trait"
    expect refusal(acme.try_update([x43, x55], "firmware=1")) == "409 no_change"
    for person in [team.engineer, team.owner] {
      expect person.post("{acme.path}/updates", update_body([x43, x55], "firmware=2")).status()
        == 403
    }

    expect acme.try_update([x43, rival], "firmware=2").status() == 404
    expect acme.try_update([rival, x43], "firmware=1").status() == 404
    expect refusal(acme.try_update([x43, rival], "firmware=1")) == "409 no_change"

    v2 = acme.update(x55, "firmware=2")
    refused = acme.try_update([x43, x55], "firmware=2")
    expect refusal(refused) == "409 superseded"
    expect refused.text_at("message") == "X55 (version 1, id {x55.id}) has a later version"
    expect refusal(acme.try_update([x55, x43], "firmwre=2")) == "409 superseded"
    expect refusal(acme.try_update([x43, v2], "firmware=2")) == "409 no_change"
    expect versions(acme, x43) == [x43.id]
  })
}

test "an update names 1 to 200 models, none twice, and some sound traits" with scenarios {
  with_acme(covered_pair, scene => {
    Scene { acme, x43, .. } = scene
    unknown = List.filled_by(201, at => Device { id: "{at}", path: "" })
    for bad in [[], [x43, x43], unknown] {
      expect acme.try_update(bad, "firmware=2").status() == 400
    }

    expect acme.try_update(unknown[..200], "firmware=2").status() == 404
    for bad in [`{}`, `{"firmware":" "}`, `{"firmware":"\u200b"}`, `{"Firmware":"2"}`, `null`] {
      body = update_body([x43], "firmware=2").replace(`{"firmware":"2"}`, bad)
      expect acme.person.post("{acme.path}/updates", body).status() == 400
    }
  })
}

test "every version counts as a model, and the quota is checked last" with scenarios {
  set_time_limit(5m)
  with_acme(covered_pair, scene => {
    Scene { acme, x43, x55, .. } = scene
    v2 = acme.update(x55, "firmware=2")
    var others = List.filled_by(166, at => acme.add_model("{at}", "firmware=1"))
    for firmware in 2..=6 {
      reply = acme.try_update(others, "firmware={firmware}")
      others = List.filled_by(others.size, at => acme.model_at(reply, "models.{at}"))
    }

    // Acme has 999 models.
    expect refusal(acme.try_update([x43, v2], "firmware=3")) == "409 quota"
    expect refusal(acme.try_update([x43, v2], "firmware=2")) == "409 no_change"
    expect versions(acme, x43) == [x43.id]
    _ = acme.update(v2, "firmware=3")
    expect refusal(acme.try_update([x43], "firmware=3")) == "409 quota"
  })
}

test "a withdrawn model can be updated, until another television takes its name" with scenarios {
  with_acme(covered_pair, scene => {
    Scene { acme, x55, .. } = scene
    acme.withdraw(x55)
    v2 = acme.update(x55, "firmware=2")
    expect acme.person.get(v2.path).json_at("is_withdrawn") == "false"
    expect refusal(try_submitting_x55(acme)) == "409 taken"

    acme.withdraw(v2)
    again = acme.add_model("X55", "firmware=1")
    expect acme.person.get(again.path).int_at("version") == 1
    expect versions(acme, again) == [again.id]
    for parts in ["firmware=3", "firmwre=3"] {
      expect refusal(acme.try_update([v2], parts)) == "409 taken"
    }

    expect refusal(acme.try_update([x55], "firmware=3")) == "409 superseded"
  })
}

test "any version that's active or has results holds the name for its television" with scenarios {
  with_acme(covered_pair, scene => {
    Scene { acme, x55, .. } = scene
    boot = scene.tests["Boot"]
    v2 = acme.update(x55, "firmware=2")
    acme.withdraw(v2)
    expect refusal(try_submitting_x55(acme)) == "409 taken"
    _ = acme.report(x55, boot, "failed")
    acme.withdraw(x55)
    expect refusal(try_submitting_x55(acme)) == "409 taken"
    expect acme.try_update([v2], "firmware=3").status() == 201
  })
}

test "one update can't bring back two televisions of the same name" with scenarios {
  with_acme(covered_pair, scene => {
    Scene { acme, x55, .. } = scene
    boot = scene.tests["Boot"]
    acme.withdraw(x55)
    again = acme.add_model("x55", "firmware=1")
    acme.withdraw(again)
    refused = acme.try_update([x55, again], "firmware=2")
    expect refusal(refused) == "409 taken" and refused.text_at("message").contains(again.id)

    // A late result for the other television doesn't stop an active one from being updated.
    v2 = acme.update(x55, "firmware=2")
    _ = acme.report(again, boot, "failed")
    expect acme.try_update([v2], "firmware=3").status() == 201
  })
}

test "of two updates of one model at the same time, one succeeds" with scenarios {
  with_acme(covered_pair, scene => {
    Scene { acme, x43, x55, .. } = scene
    (both, one) = simulate(
      only: [],
      () => tasks.all(
        () => acme.try_update([x43, x55], "firmware=2"),
        () => acme.try_update([x55], "firmware=3"),
      ),
    )

    expect refusal(if both.status() == 201 { one } else { both }) == "409 superseded"
    expect versions(acme, x55).size == 2
    expect versions(acme, x43).size == if both.status() == 201 { 2 } else { 1 }
  })
}

test "whatever fails, an update makes all of its versions or none, and only once" with scenarios {
  set_time_limit(5m)
  with_acme(covered_pair, scene => {
    Scene { acme, x43, x55, .. } = scene
    keyed = Company { ..acme, person: acme.person.with_header("idempotency-key", "once") }
    reply = simulate(() => keyed.try_update([x43, x55], "firmware=2"))
    counts = [x43, x55].map(model => versions(acme, model).size)
    expect counts == [2, 2] or (counts == [1, 1] and reply.end is not :status(201))

    expect keyed.try_update([x43, x55], "firmware=2").status() == 201
    expect [x43, x55].map(model => versions(acme, model).size) == [2, 2]
  })
}

test "an older value that would be refused today is kept, and blocks no update of other traits" {
  older = Model { name: "X43", traits: Map.of_pairs([("firmware", "1\u{200b} "), ("size", "43")]) }
  var state = State {}
  state.makers.put("acme", Maker { name: "Acme" })
  state.people.put("ann", Person { name: "Ann", role: :maker("acme") })
  viewer = access.writer_for(state, saved_state.fake_tx("ann", samples.now), "acme", :manage_models)
  state.models.put(viewer.key("x43"), viewer.seal(older))

  for (parts, firmware) in [("size=44", "1\u{200b} "), ("firmware=1", "1")] {
    new = NewUpdate { model_ids: ["x43"], traits: samples.traits_of(parts) }
    expect draft(state, viewer, new)[0].traits["firmware"] == firmware
  }
}

fn traits_of(company: Company, model: Device) -> Traits {
  json.decode<Traits>(company.person.get(model.path).json_at("traits"))
}

// The traits numbered from `first` up to `end`, as in "t0=a t1=a".
fn numbered_parts(first: Int, end: Int, value: Str) -> Text {
  List.filled_by(end - first, at => "t{first + at}={value}").join(" ")
}

test "televisions that declare a new trait can borrow by it" with scenarios {
  with_acme(untested_pair, scene => {
    Scene { team, acme, playback, x43, x55, .. } = scene
    _ = team.pass(acme, x43, playback)
    _ = team.retag(playback, ["processor", "memory"])
    expect refusal(acme.try_update([x43, x55], "memory=2GB")) == "409 unknown_trait"

    reply = acme.try_update([x43, x55], "memory=2GB", allow_new: true)
    expect reply.status() == 201
    for at, previous in [x43, x55] {
      v2 = acme.model_at(reply, "models.{at}")
      expect reply.int_at("models.{at}.version") == 2
      expect traits_of(acme, v2).size == 4 and traits_of(acme, previous).size == 3
      expect acme.gaps(v2) == "[memory] Playback traits_changed"
      acme.withdraw(previous)
    }

    expect acme.runs() == "X43v2: Playback(X55v2)" and acme.plan().device_count == 1
  })
}

test "a new trait needs room, and sheds no failure" with scenarios {
  with_acme(untested_pair, scene => {
    Scene { team, acme, playback, x43, x55, .. } = scene
    _ = team.pass(acme, x43, playback)
    _ = acme.report(x55, playback, "failed")
    big = acme.add_model("Big", numbered_parts(0, 64, "a"))
    refused = acme.try_update([x55, big], "memory=2GB", allow_new: true)
    expect refusal(refused) == "409 too_many_traits"
    expect refused.text_at("message").starts_with("Big (version 1, id {big.id})")
    expect versions(acme, x55) == [x55.id] and versions(acme, big) == [big.id]

    v2 = acme.model_at(acme.try_update([x55], "memory=2GB", allow_new: true), "models.0")
    line = acme.coverage(v2)
    expect line.text_at("tests.0.status") == "untested"
    expect line.text_at("tests.0.inherited_failure") == x55.id
    expect refusal(acme.try_update([v2], "memory=2GB", allow_new: true)) == "409 no_change"
  })
}

// The update sets the model's last `shared` traits, and `added` more.
test "with allow_new_traits, a television can gain any traits that it has room for" with scenarios {
  set_time_limit(5m)
  (declared, shared, added) = (each(1, 62, 63, 64), each(0, 1), each(0, 1, 2, 63))
  (value, allow_new) = (each("a", "b"), each(false, true))
  if shared + added == 0 { return }
  with_acme(untested_pair, scene => {
    acme = scene.acme
    model = acme.add_model("X65", numbered_parts(0, declared, "a"))
    parts = numbered_parts(declared - shared, declared + added, value)
    reply = acme.try_update([model], parts, allow_new)
    if added > 0 and not allow_new {
      expect refusal(reply) == "409 unknown_trait"
    } else if declared + added > 64 {
      expect refusal(reply) == "409 too_many_traits"
    } else if added == 0 and value == "a" {
      expect refusal(reply) == "409 no_change"
    } else {
      expect traits_of(acme, acme.model_at(reply, "models.0"))
        == samples.traits_of("{numbered_parts(0, declared - shared, "a")} {parts}")
    }
  })
}
