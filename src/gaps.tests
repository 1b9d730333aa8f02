import server/scenarios { day, move_clock }
import ./scenes { covered_pair, Scene, with_acme }

test "a model's gaps are for whoever can read its coverage" with scenarios {
  with_acme(covered_pair, scene => {
    Scene { team, acme, playback, x55, .. } = scene
    path = "{acme.update(x55, "size=56 remote=ir firmware=2").path}/gaps"
    for person in [acme.person, team.engineer, team.owner] {
      expect json.decode<GapsView>(person.get(path).body) == GapsView {
        changed_traits: ["firmware", "size"],
        tests: [GapView { test_id: playback, test_name: "Playback", reason: :traits_changed }],
      }
    }

    for person in [team.add_maker("bolt").person, team.admin] {
      expect person.get(path).status() == 404
    }

    expect acme.person.get("{acme.path}/models/nothing/gaps").status() == 404
  })
}

test "a waiver isn't carried to the next version, but is given as the reason" with scenarios {
  with_acme(covered_pair, scene => {
    Scene { team, acme, x43, x55, .. } = scene
    boot = scene.tests["Boot"]
    subtitles = team.add_test("Subtitles", ["panel"])
    _ = acme.report(x55, boot, "failed")
    for test_id in [boot, subtitles] { _ = team.waive(x55, test_id, "2027-03-02T00:00:00Z") }
    v2 = acme.update(x55, "firmware=2")
    expect acme.gaps(v2)
      == "[firmware] Playback traits_changed, Boot inherited_failure, Subtitles waived_before"
    expect acme.gaps(x43) == "[] Subtitles no_evidence"

    _ = team.waive(v2, boot, "2027-04-01T00:00:00Z")
    expect acme.gaps(v2) == "[firmware] Playback traits_changed, Subtitles waived_before"
    expect not acme.runs().contains("Boot")
    move_clock(day)
    expect acme.gaps(v2) == "[firmware] Playback traits_changed, Subtitles no_evidence"
  })
}

test "a gap gets the first reason that fits" with scenarios {
  with_acme(covered_pair, scene => {
    Scene { team, acme, playback, x55, .. } = scene
    v2 = acme.update(x55, "firmware=2")
    _ = team.waive(v2, playback, "2027-04-01T00:00:00Z")
    v3 = acme.update(v2, "firmware=3")
    expect acme.gaps(v3) == "[firmware] Playback traits_changed"

    twin = acme.add_model("X55B", "processor=mt96 firmware=3 remote=ir size=55")
    for (model, reason) in [(twin, "failing_twin"), (x55, "inherited_failure"), (v3, "failed")] {
      _ = acme.report(model, playback, "failed")
      expect acme.gaps(v3) == "[firmware] Playback {reason}"
    }
  })
}
