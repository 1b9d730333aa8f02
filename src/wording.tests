import json
import server/scenarios
import ./samples { traits_of }
import ./scenes { Company, hire_team, Team, waiver_body, with_server }

// The statuses from giving this name to a maker, a test and a model.
fn name_each(team: Team, company: Company, name: Str) -> List<Int> {
  model = json.object().put("name", name).put("traits", traits_of("cpu=m")).finish()
  entry = json.object().put("name", name).put("traits", ["cpu"]).finish()
  [
    team.admin.post("/makers", json.object().put("name", name).finish()).status(),
    team.engineer.post("/tests", entry).status(),
    company.person.post("{company.path}/models", model).status(),
  ]
}

const invisible = "\u{ad}\u{34f}\u{200b}\u{200d}\u{2060}\u{fe0f}\u{feff}\u{e0020}"
const spaces = " \u{a0}\u{2009}\u{202f}\u{3000}"
const controls = "\u{0}\u{8}\n\u{1b}\u{7f}\u{2028}\u{202e}\u{2067}"

test "no name is made new by what can't be seen in it" with scenarios {
  with_server(() => {
    team = hire_team()
    acme = team.add_maker("acme")
    expect name_each(team, acme, "Né 5") == [201, 201, 201]
    for (start, end) in [("", "Né 5"), ("Ne", "\u{301} 5"), ("Né ", " 5"), ("Né 5 ", "")] {
      for extra in invisible.chars {
        expect name_each(team, acme, "{start}{extra}{end}") == [409, 409, 409]
      }

      for extra in controls.chars {
        expect name_each(team, acme, "{start}{extra}{end}") == [400, 400, 400]
      }
    }

    for space in spaces.chars {
      for name in ["Né{space}5", "{space}Né {space}5{space}"] {
        expect name_each(team, acme, name) == [409, 409, 409]
      }
    }
  })
}

test "names that can be told apart are accepted, in any script" with scenarios {
  with_server(() => {
    team = hire_team()
    acme = team.add_maker("acme")
    for name in ["Né 5", "Ne 5", "Né5", "Né-5", "海信 55\u{2033}", "نمایش\u{200c}گر"] {
      expect name_each(team, acme, name) == [201, 201, 201]
    }
  })
}

test "every text that's required has to show something" with scenarios {
  with_server(() => {
    team = hire_team()
    (acme, playback) = (team.add_maker("acme"), team.add_test("Playback", ["cpu"]))
    (x55, until) = (acme.add_model("X55", "cpu=m"), "2027-04-01T00:00:00Z")
    (failure, waiver) = (acme.report(x55, playback, "failed"), team.waive(x55, playback, until))
    for char in "{invisible}{spaces}{controls}".chars {
      blank = "{char} {char}"
      expect name_each(team, acme, blank) == [400, 400, 400]

      why = json.object().put("reason", blank).finish()
      grant = waiver_body(playback, until).replace(`"A fix is due."`, json.quote(blank))
      model = `{"name":"X65","traits":{"cpu":` + json.quote(blank) + "}}"
      expect team.engineer.post("{acme.path}/results/{failure}/reject", why).status() == 400
      expect team.owner.post("{acme.path}/waivers/{waiver}/revoke", why).status() == 400
      expect team.owner.post("{x55.path}/waivers", grant).status() == 400
      expect acme.person.post("{acme.path}/models", model).status() == 400
    }
  })
}
