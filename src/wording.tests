import json
import server/scenarios
import ./samples { traits_of }
import ./scenes {
  Company, hire_team, refusal, Scene, Team, untested_pair, waiver_body, with_acme, with_server,
}
import ./traits { TraitValue }

// The statuses from giving this name to a maker, a test and a model.
fn name_each(team: Team, company: Company, name: Str) -> List<Int> {
  model = json.object().put("name", name).put("traits", traits_of("cpu=m")).finish()
  entry = json.object().put("name", name).put("traits", ["cpu"]).finish()
  [
    team.admin.post("/makers", json.object().put("name", name).finish()).status(),
    team.engineer.post("/tests", entry).status(),
    company.person.post("{company.path}/models", model).status(),
  ]
}

const invisible = "\u{ad}\u{34f}\u{200b}\u{200d}\u{2060}\u{fe0f}\u{feff}\u{e0020}"
const spaces = " \u{a0}\u{2009}\u{202f}\u{3000}"
const controls = "\u{0}\u{8}\n\u{1b}\u{7f}\u{2028}\u{202e}\u{2067}"

test "no name is made new by what can't be seen in it" with scenarios {
  with_server(() => {
    team = hire_team()
    acme = team.add_maker("acme")
    expect name_each(team, acme, "Né 5") == [201, 201, 201]
    for (start, end) in [("", "Né 5"), ("Ne", "\u{301} 5"), ("Né ", " 5"), ("Né 5 ", "")] {
      for extra in invisible.chars {
        expect name_each(team, acme, "{start}{extra}{end}") == [409, 409, 409]
      }

      for extra in controls.chars {
        expect name_each(team, acme, "{start}{extra}{end}") == [400, 400, 400]
      }
    }

    for space in spaces.chars {
      for name in ["Né{space}5", "{space}Né {space}5{space}"] {
        expect name_each(team, acme, name) == [409, 409, 409]
      }
    }
  })
}

test "names that can be told apart are accepted, in any script" with scenarios {
  with_server(() => {
    team = hire_team()
    acme = team.add_maker("acme")
    for name in ["Né 5", "Ne 5", "Né5", "Né-5", "海信 55\u{2033}", "نمایش\u{200c}گر"] {
      expect name_each(team, acme, name) == [201, 201, 201]
    }
  })
}

test "every text that's required has to show something" with scenarios {
  with_server(() => {
    team = hire_team()
    (acme, playback) = (team.add_maker("acme"), team.add_test("Playback", ["cpu"]))
    (x55, until) = (acme.add_model("X55", "cpu=m"), "2027-04-01T00:00:00Z")
    (failure, waiver) = (acme.report(x55, playback, "failed"), team.waive(x55, playback, until))
    for char in "{invisible}{spaces}{controls}".chars {
      blank = "{char} {char}"
      expect name_each(team, acme, blank) == [400, 400, 400]

      why = json.object().put("reason", blank).finish()
      grant = waiver_body(playback, until).replace(`"A fix is due."`, json.quote(blank))
      model = `{"name":"X65","traits":{"cpu":` + json.quote(blank) + "}}"
      expect team.engineer.post("{acme.path}/results/{failure}/reject", why).status() == 400
      expect team.owner.post("{acme.path}/waivers/{waiver}/revoke", why).status() == 400
      expect team.owner.post("{x55.path}/waivers", grant).status() == 400
      expect acme.person.post("{acme.path}/models", model).status() == 400
    }
  })
}

// The statuses from submitting a model with this firmware, and from updating another to it.
fn set_firmware(firmware: Str) -> List<Int> {
  var statuses = List<Int>()
  with_acme(untested_pair, scene => {
    Scene { acme, x55, .. } = scene
    parts = json.object().put("processor", "mt96").put("firmware", firmware).put("size", "43")
    model = json.object().put("name", "X43B").object("traits", parts)
    values = json.object().put("firmware", firmware)
    update = json.object().put("model_ids", [x55.id]).object("traits", values)
    statuses.push(acme.person.post("{acme.path}/models", model.finish()).status())
    statuses.push(acme.person.post("{acme.path}/updates", update.finish()).status())
  })

  statuses
}

test "a stray space doesn't make a value new" with scenarios {
  firmware = each("1 ", "1\n", "1\u{a0}", "1\u{200b}", "1\u{202e}", "1\u{2800}", " 1", "1  beta")
  expect set_firmware(firmware) == [400, 400]
}

test "a value can have single spaces between its words, in any script" with scenarios {
  expect set_firmware(each("1 beta", "2 GB", "версия 2")) == [201, 201]
}

test "a blank Braille cell is a space" with scenarios {
  with_acme(untested_pair, scene => {
    Scene { team, acme, playback, x43, .. } = scene
    model = `{"name":"X43\u2800","traits":{"firmware":"1"}}`
    expect acme.person.post("{acme.path}/models", model.replace("X43", "")).status() == 400
    expect refusal(acme.person.post("{acme.path}/models", model)) == "409 taken"
    grant = waiver_body(playback, "2027-04-01T00:00:00Z").replace("A fix is due.", "\u{2800}")
    expect team.owner.post("{x43.path}/waivers", grant).status() == 400
  })
}

fn is_new_value(value: Str) -> Bool {
  stored = TraitValue.of(value) else return false
  NewTraits.of(Map.of_pairs([("cpu", "m"), ("firmware", stored)])) is not none
}

// The characters that draw nothing. Unicode's properties give all but a few blank symbols, and a
// few of its format characters are signs that do show.
fn blank_chars() -> Set<Char> {
  var blanks = Set.of("\u{2800}\u{fffc}\u{13440}\u{13441}\u{13442}\u{16fe4}\u{1d159}".char_list())
  signs = "\u{600}\u{601}\u{602}\u{603}\u{604}\u{605}\u{6dd}\u{70f}\u{890}\u{891}\u{8e2}"
    + "\u{110bd}\u{110cd}"
  for property in ["Control", "Format", "White_Space", "Default_Ignorable_Code_Point"] {
    ranges = unicode.property_ranges(property) else panic("an unknown property")
    for range in ranges.chunks(2) {
      for code in range[0]..=range[1] { blanks.add(Char.of(u32(code)) else continue) }
    }
  }

  blanks.difference(Set.of(signs.char_list()))
}

test "no character that draws nothing makes a value or a name new, or is a reason" {
  for char in blank_chars() {
    for (plain, disguised) in [("1", "1{char}"), ("1", "{char}1"), ("1 b", "1 {char}b")] {
      expect not is_new_value(disguised)
      expect NewName.of(disguised) is none or name_key(disguised) == name_key(plain)
    }

    expect is_new_value("1{char}b") == (char == ' ')
    expect NewReason.of("{char}") is none
  }
}

test "any other character can be in a value" {
  set_time_limit(2m)
  blanks = blank_chars()
  for code in 0..0x110000 {
    char = Char.of(u32(code)) else continue
    if unicode.category(char) is :unassigned | :private_use { continue }
    expect blanks.has(char) or is_new_value("{char} 1{char}")
  }
}

table Piece  | typed: Str | seen: Str {
  letter     | "я"        | "я"
  space      | " "        | " "
  wide_space | "\u{3000}" | " "
  braille    | "\u{2800}" | " "
  tab        | "\t"       | " "
  joiner     | "\u{200d}" | ""
}

// So two new values that look alike are the same.
test "a value is accepted just if it's typed as it's read" {
  pieces = List.filled_by(each(1..=5), _ => each(Piece.all))
  typed = pieces.map(piece => piece.typed).join("")
  as_read = pieces.map(piece => piece.seen).join("").words().list().join(" ")
  expect is_new_value(typed) == (typed == as_read)
}
