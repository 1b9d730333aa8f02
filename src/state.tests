// These tests break each rule in `State.rules` on purpose. The routes never do, so nothing else
// would notice if a rule were weakened or removed.
import ./carryover { Standing }
import ./history { Grant }

const everyone: List<Text> = ["admin", "engineer", "owner", "ann", "bo", ""]

// Ann works for Acme, and Bo for Bolt.
fn sample() -> State {
  var state = State {}
  state.people.put("engineer", Person { name: "Erin", role: :engineer })
  state.people.put("owner", Person { name: "Olga", role: :product_owner })
  state.people.put("ann", Person { name: "Ann", role: :maker("acme") })
  state.people.put("bo", Person { name: "Bo", role: :maker("bolt") })
  state.tests.put("playback", playback)
  state.models.put(("acme", "x55"), Private("acme", x55))
  state.models.put(("bolt", "b1"), Private("bolt", x55))
  state.results.put(("acme", "pending"), Private("acme", failure))
  state.results.put(("acme", "verified"), Private("acme", TestResult {
    ..failure,
    verified: stamp,
  }))

  state.waivers.put(("acme", "granted"), Private("acme", waiver))
  state.certificates.put(("acme", "issued"), Private("acme", certificate))
  add_evidence(edit state)
  state
}

// X65 is X55's twin, and has passed both tests. Each other row falls short in the way that it says.
fn add_evidence(edit state: State) {
  state.tests.put("keys", Test { ..playback, name: "Keys" })
  state.tests.put("retired", Test { ..subtitles, is_retired: true })
  state.tests.put("namesake", Test { ..playback, is_retired: true })
  for (id, model) in [
    ("x65", x55),
    ("withdrawn", Model { ..x55, is_withdrawn: true }),
    ("unlike", Model { ..x55, traits: Map.of_pairs([("processor", "rtd2")]) }),
  ] {
    state.models.put(("acme", id), Private("acme", model))
  }

  pass = TestResult { ..failure, model_id: "x65", outcome: :passed, verified: stamp }
  reversal = Reversal { by: stamp, reason: "A mistake." }
  for (id, row) in [
    ("pass", pass),
    ("keys pass", TestResult { ..pass, test_id: "keys" }),
    ("retired pass", TestResult { ..pass, test_id: "retired" }),
    ("pending pass", TestResult { ..pass, verified: none }),
    ("rejected pass", TestResult { ..pass, rejected: reversal }),
    ("unlike pass", TestResult { ..pass, model_id: "unlike" }),
    ("twin's failure", TestResult { ..pass, outcome: :failed }),
  ] {
    state.results.put(("acme", id), Private("acme", row))
  }

  for (id, row) in [
    ("twin's", Waiver { ..waiver, model_id: "x65" }),
    ("for keys", Waiver { ..waiver, test_id: "keys" }),
    ("revoked", Waiver { ..waiver, revoked: reversal }),
    ("ended", Waiver { ..waiver, expires_at: stamp.at }),
  ] {
    state.waivers.put(("acme", id), Private("acme", row))
  }

  state.models.put(("bolt", "x65"), Private("bolt", x55))
  state.results.put(("bolt", "rival's pass"), Private("bolt", pass))
}

const stamp = Stamp { account_id: "someone", name: "Someone", at: Moment.epoch() }

const failure = TestResult {
  model_id: "x55",
  test_id: "playback",
  outcome: :failed,
  notes: "",
  reported: stamp,
}

const waiver = Waiver {
  model_id: "x55",
  test_id: "playback",
  reason: "A fix is due.",
  expires_at: Moment.epoch() + 24h,
  granted: stamp,
}

const certificate = Certificate { model_id: "x55", issued: stamp, lines: [] }
const x55 = Model { name: "X55", traits: Map.of_pairs([("processor", "mt96")]) }
const playback = Test { name: "Playback", tags: ["processor"] }
const subtitles = Test { ..playback, name: "Subtitles" }

// Returns whether the rules let someone with `user_id`'s role make this edit. They act under the
// account in `stamp`, so that it's their role that decides.
fn is_allowed(user_id: Str, make_edit: fn(edit State)) -> Bool {
  var before = sample(), account_id: Text = user_id
  if before.people.get(user_id)?.role is some(role) {
    account_id = stamp.account_id
    before.people.put(account_id, Person { name: stamp.name, role })
  }

  rank = if user_id == "admin" { administrator_rank } else { 0 }
  var after = copy before, tx = saved_state.fake_tx(account_id, Moment.epoch(), rank)
  make_edit(edit after)
  saved_state.run_rules(before, after, edit tx)
  tx.broken_rule is none
}

fn who_may(make_edit: fn(edit State)) -> List<Text> {
  everyone.filter(user_id => is_allowed(user_id, make_edit))
}

test "only the administrator registers makers and people" {
  expect who_may(state => state.people.put("ann", Person { name: "Ann", role: :engineer }))
    == ["admin"]
  expect who_may(state => state.makers.put("new", Maker { name: "New" })) == ["admin"]
}

test "engineers tag tests, product owners retire and reinstate them, and nobody removes one" {
  expect who_may(state => state.tests.put("new", Test { ..playback, name: "New" })) == ["engineer"]
  expect who_may(state => state.tests.put("playback", Test { ..playback, tags: ["memory"] }))
    == ["engineer"]
  expect who_may(state => state.tests.put("playback", Test { ..playback, is_retired: true }))
    == ["owner"]
  expect who_may(state => state.tests.put("retired", subtitles)) == ["owner"]
  expect who_may(state => state.tests.remove("playback")) == []
}

test "a test keeps its name" {
  expect who_may(state => state.tests.put("playback", Test { ..playback, name: "Other" })) == []
}

test "a new test has no earlier test's name, and a reinstated one no required test's" {
  name: Name = each("Playback", "Subtitles", "SUB\u{200b}TITLES ")
  expect who_may(state => state.tests.put("new", Test { ..playback, name })) == []
  expect who_may(state => state.tests.put("namesake", playback)) == []
}

test "a maker's rows stay its own" {
  expect who_may(state => state.models.put(("acme", "new"), Private("acme", x55))) == ["ann"]
  expect who_may(state => state.models.put(("acme", "new"), Private("bolt", x55))) == []
  expect who_may(state => state.models.remove(("acme", "x55"))) == []
}

fn who_may_make_x55(model: Model) -> List<Text> {
  who_may(state => state.models.put(("acme", "x55"), Private("acme", model)))
}

test "a model can only be withdrawn" {
  expect who_may_make_x55(Model { ..x55, is_withdrawn: true }) == ["ann"]
  expect who_may_make_x55(Model { ..x55, traits: Map.of_pairs([("processor", "rtd2")]) }) == []
}

fn who_may_add_version(name: Name, lineage: Lineage) -> List<Text> {
  model = Model { ..x55, name, lineage }
  who_may(state => state.models.put(("acme", "new"), Private("acme", model)))
}

test "a new version has the name and television of the one before, and the next number" {
  sound = Lineage { television_id: "x55", previous_id: "x55", version: 2 }
  expect who_may_add_version("X55", sound) == ["ann"]
  expect who_may_add_version("Other", sound) == []
  expect who_may_make_x55(Model { ..x55, lineage: sound }) == []

  unsound = each(
    Lineage { ..sound, version: 1 },
    Lineage { ..sound, version: 3 },
    Lineage { ..sound, television_id: "x65" },
    Lineage { ..sound, television_id: "b1", previous_id: "b1" },
  )
  expect who_may_add_version("X55", unsound) == []
}

fn who_may_save_result(id: Str, row: TestResult) -> List<Text> {
  who_may(state => state.results.put(("acme", id), Private("acme", row)))
}

test "a result changes only by gaining an engineer's review" {
  expect who_may_save_result("new", failure) == ["engineer", "owner", "ann"]
  expect who_may_save_result("new", TestResult { ..failure, verified: stamp }) == []
  expect who_may_save_result("pending", TestResult { ..failure, verified: stamp }) == ["engineer"]
  expect who_may_save_result("pending", TestResult { ..failure, outcome: :passed }) == []
  expect who_may_save_result("verified", failure) == []
  expect who_may(state => state.results.remove(("acme", "pending"))) == []
}

fn who_may_save_waiver(id: Str, row: Waiver) -> List<Text> {
  who_may(state => state.waivers.put(("acme", id), Private("acme", row)))
}

test "a product owner grants a temporary waiver, and can then only revoke it" {
  revoked = Reversal { by: stamp, reason: "No fix came." }
  expect who_may_save_waiver("new", waiver) == ["owner"]
  expect who_may_save_waiver("new", Waiver { ..waiver, expires_at: stamp.at + 24h * 367 }) == []
  expect who_may_save_waiver("granted", Waiver { ..waiver, revoked }) == ["owner"]
  expect who_may_save_waiver("granted", Waiver { ..waiver, expires_at: stamp.at + 48h }) == []
}

test "a result or a waiver names a test and one of its maker's models" {
  (model_id, test_id) = each(("unknown", "playback"), ("b1", "playback"), ("x55", "unknown"))
  expect who_may_save_result("new", TestResult { ..failure, model_id, test_id }) == []
  expect who_may_save_waiver("new", Waiver { ..waiver, model_id, test_id }) == []
}

fn line_for(test_id: Str, standing: Standing) -> Line {
  entry = sample().tests.get(test_id) else panic("an unknown test")
  Line { test_id, test_name: entry.name, tags: entry.tags, standing }
}

// A certificate's lines, of which the one for Keys is sound.
fn citing(for_playback: Standing) -> List<Line> {
  [line_for("playback", for_playback), line_for("keys", :borrowed("keys pass"))]
}

test "an engineer issues a certificate, and it never changes" {
  other =
    Private("acme", Certificate { ..certificate, model_id: "x65", lines: citing(:passed("pass")) })
  expect who_may(state => state.certificates.put(("acme", "new"), other)) == ["engineer"]
  expect who_may(state => state.certificates.put(("acme", "issued"), other)) == []
  expect who_may(state => state.certificates.remove(("acme", "issued"))) == []
}

test "a new stamp says who made the change, and when" {
  forged = each(
    Stamp { ..stamp, account_id: "engineer" },
    Stamp { ..stamp, name: "Erin" },
    Stamp { ..stamp, at: stamp.at - 1h },
  )
  reversal = Reversal { by: forged, reason: "A mistake." }
  expect who_may_save_result("new", TestResult { ..failure, reported: forged }) == []
  expect who_may_save_result("pending", TestResult { ..failure, verified: forged }) == []
  expect who_may_save_result("pending", TestResult { ..failure, rejected: reversal }) == []
  expect who_may_save_waiver("new", Waiver { ..waiver, granted: forged }) == []
  expect who_may_save_waiver("granted", Waiver { ..waiver, revoked: reversal }) == []

  row = Certificate { model_id: "x65", issued: forged, lines: citing(:passed("pass")) }
  expect who_may(state => state.certificates.put(("acme", "new"), Private("acme", row))) == []
}

fn can_certify(model_id: Str, lines: List<Line>) -> Bool {
  row = Private("acme", Certificate { model_id, issued: stamp, lines })
  is_allowed("engineer", state => state.certificates.put(("acme", "new"), row))
}

test "a certificate is for an active model, and lists just the required tests" {
  sound = citing(:borrowed("pass"))
  expect can_certify("x65", sound)
  expect not can_certify(each("withdrawn", "unknown"), sound)
  expect not can_certify("x65", each([], [sound[0]], [sound[1]], [sound[0], sound[0]]))
  expect not can_certify("x65", sound + [line_for("retired", :passed("retired pass"))])
  expect not can_certify("x65", [Line { ..sound[0], tags: ["memory"] }, sound[1]])
  expect not can_certify("x65", [Line { ..sound[0], test_name: "Keys" }, sound[1]])
  expect not can_certify("x65", citing(each(Standing.untested, :failed("twin's failure"))))
}

test "a certificate cites only a verified pass of that test, on its model or a match" {
  unusable = each(
    "keys pass",
    "pending pass",
    "rejected pass",
    "unlike pass",
    "twin's failure",
    "rival's pass",
  )
  expect not can_certify("x65", citing(:passed(unusable)))
  expect not can_certify("x65", citing(:borrowed(unusable)))
  expect not can_certify("x55", citing(:passed("pass")))
}

fn citing_waiver(id: Str, expires_at: Moment = waiver.expires_at) -> List<Line> {
  citing(:waived(Grant { id, expires_at }, none))
}

test "a certificate cites only its model's own waiver of that test, while it's in force" {
  expect can_certify("x55", citing_waiver("granted"))
  expect not can_certify("x55", citing_waiver(each("twin's", "for keys", "revoked", "unknown")))
  expect not can_certify("x55", citing_waiver("ended", stamp.at))
  expect not can_certify("x55", citing_waiver("granted", waiver.expires_at + 1h))
}
