// Helpers for the tests that run the real server on a simulated network, disk and clock.
//
// A scene starts from `with_server`, which is empty, or from `with_acme` and a Setup.
//
// What staff do is a method of Team, and what a maker does or reads is a method of Company. A step
// such as `certify` has to succeed, and one such as `try_certify` returns the reply. A scene spells
// a request out only if it's about who sends it, or about just what's sent or returned.
import json
import server/scenarios { Reply, TestClient, anonymous, as_user }
import ./main
import ./plans { Plan }
import ./samples { traits_of }

pub fn with_server(scene: fn()) {
  scenarios.run(main.main, settings: ["ADMIN_NAME=admin", "ADMIN_PASSWORD=admin passphrase"], scene)
}

pub fn log_in(name: Str) -> TestClient {
  login = json.object().put("name", name).put("password", "{name} passphrase").finish()
  as_user(name).with_login(anonymous().post("/login", login))
}

// Returns the id of what a request has created.
pub fn created(reply: Reply) -> Text {
  expect reply.status() == 201
  reply.text_at("id")
}

// Returns the status and the error code, as in "409 taken".
pub fn refusal(reply: Reply) -> Text { "{reply.status()} {reply.text_at("error")}" }

// The streaming service's own people.
pub data Team { admin: TestClient, engineer: TestClient, owner: TestClient }

pub fn add_account(admin: TestClient, name: Str, role: Str, maker_id: Text? = none) -> TestClient {
  account = json.object().put("name", name).put("password", "{name} passphrase").put("role", role)
  _ = created(admin.post("/accounts", account.put("maker_id", maker_id).finish()))
  log_in(name)
}

pub fn hire_team() -> Team {
  admin = log_in("admin")
  Team {
    admin,
    engineer: add_account(admin, "erin", "engineer"),
    owner: add_account(admin, "olga", "product_owner"),
  }
}

// A maker, with one of its people and the path that its routes begin with.
pub data Company { id: Text, path: Text, person: TestClient }

pub fn Team.add_maker(self, name: Str) -> Company {
  id = created(@admin.post("/makers", json.object().put("name", name).finish()))
  Company { id, path: "/makers/{id}", person: add_account(@admin, name, "maker", id) }
}

pub fn Team.try_add_test(self, name: Str, tags: List<Text>) -> Reply {
  @engineer.post("/tests", json.object().put("name", name).put("traits", tags).finish())
}

pub fn Team.add_test(self, name: Str, tags: List<Text>) -> Text {
  created(@try_add_test(name, tags))
}

// Returns the test as it now is.
pub fn Team.retag(self, test_id: Str, tags: List<Text>) -> Reply {
  reply = @engineer.put("/tests/{test_id}/traits", json.object().put("traits", tags).finish())
  expect reply.status() == 200
  reply
}

pub fn Team.retire(self, test_id: Str) {
  expect @owner.post("/tests/{test_id}/retire", "").status() == 200
}

pub fn Team.try_reinstate(self, test_id: Str) -> Reply {
  @owner.post("/tests/{test_id}/reinstate", "")
}

pub fn Team.reinstate(self, test_id: Str) { expect @try_reinstate(test_id).status() == 200 }

// A model, and the path that its routes begin with.
pub data Device { id: Text, path: Text }

pub fn Company.add_model(self, name: Str, parts: Str) -> Device {
  body = json.object().put("name", name).put("traits", traits_of(parts)).finish()
  id = created(@person.post("{@path}/models", body))
  Device { id, path: "{@path}/models/{id}" }
}

pub fn update_body(models: [Device], parts: Str, allow_new: Bool? = none) -> Text {
  var body = json.object().put("model_ids", models.map(it => it.id)).put("traits", traits_of(parts))
  if allow_new is some(is_allowed) { body = body.put("allow_new_traits", is_allowed) }
  body.finish()
}

pub fn Company.try_update(self, models: [Device], parts: Str, allow_new: Bool? = none) -> Reply {
  @person.post("{@path}/updates", update_body(models, parts, allow_new))
}

// The model whose id is at this place in a reply.
pub fn Company.model_at(self, reply: Reply, place: Str) -> Device {
  id = reply.text_at("{place}.id")
  Device { id, path: "{@path}/models/{id}" }
}

// Returns the next version.
pub fn Company.update(self, model: Device, parts: Str) -> Device {
  reply = @try_update([model], parts)
  expect reply.status() == 201
  @model_at(reply, "models.0")
}

pub fn Company.withdraw(self, model: Device) {
  expect @person.post("{model.path}/withdraw", "").status() == 200
}

pub fn result_body(test_id: Str, outcome: Str) -> Text {
  json.object().put("test_id", test_id).put("outcome", outcome).finish()
}

pub fn Company.report(self, model: Device, test_id: Str, outcome: Str) -> Text {
  created(@person.post("{model.path}/results", result_body(test_id, outcome)))
}

pub fn Team.verify(self, company: Company, result_id: Str) {
  expect @engineer.post("{company.path}/results/{result_id}/verify", "").status() == 200
}

pub fn Team.reject(self, company: Company, result_id: Str) {
  path = "{company.path}/results/{result_id}/reject"
  expect @engineer.post(path, `{"reason":"A faulty rig."}`).status() == 200
}

// The maker reports a pass, and the engineer verifies it. Returns its id.
pub fn Team.pass(self, company: Company, model: Device, test_id: Str) -> Text {
  id = company.report(model, test_id, "passed")
  @verify(company, id)
  id
}

pub fn Company.coverage(self, model: Device) -> Reply { @person.get("{model.path}/coverage") }

// Where a model stands on each test, as in "passed borrowed".
pub fn Company.statuses(self, model: Device) -> Text {
  reply = @coverage(model)
  List.filled_by(reply.int_at("tests.size"), i => reply.text_at("tests.{i}.status")).join(" ")
}

// A model's changed traits and its gaps, as in "[firmware] Playback traits_changed, Boot failed".
pub fn Company.gaps(self, model: Device) -> Text {
  reply = @person.get("{model.path}/gaps")
  tests = List.filled_by(reply.int_at("tests.size"), i => {
    "{reply.text_at("tests.{i}.test_name")} {reply.text_at("tests.{i}.reason")}"
  })

  "[{json.decode<List<Text>>(reply.json_at("changed_traits")).join(" ")}] {tests.join(", ")}"
}

// A scene starts just after 2027-03-01T09:00:00Z.
pub fn waiver_body(test_id: Str, until: Str) -> Text {
  json.object()
    .put("test_id", test_id)
    .put("reason", "A fix is due.")
    .put("expires_at", until)
    .finish()
}

pub fn Team.waive(self, model: Device, test_id: Str, until: Str) -> Text {
  created(@owner.post("{model.path}/waivers", waiver_body(test_id, until)))
}

pub fn Team.revoke(self, company: Company, waiver_id: Str) {
  path = "{company.path}/waivers/{waiver_id}/revoke"
  expect @owner.post(path, `{"reason":"No fix came."}`).status() == 200
}

pub fn Team.try_certify(self, model: Device) -> Reply {
  @engineer.post("{model.path}/certificates", "")
}

pub fn Team.certify(self, model: Device) -> Text { created(@try_certify(model)) }

pub fn Company.certificate(self, id: Str) -> Reply { @person.get("{@path}/certificates/{id}") }

pub fn Company.certificate_status(self, id: Str) -> Text { @certificate(id).text_at("status") }

// `paging` is written as "limit=1&from=1".
pub fn Company.plan_path(self, without: [Device] = [], paging: Str = "") -> Text {
  var query = List<Text>()
  if not without.is_empty() {
    query.push("unavailable={without.map(it => it.id).join(",")}")
  }

  if not paging.is_empty() { query.push(paging) }
  if query.is_empty() { "{@path}/plan" } else { "{@path}/plan?{query.join("&")}" }
}

pub fn Company.plan(self, without: [Device] = [], paging: Str = "") -> Plan {
  json.decode<Plan>(@person.get(@plan_path(without, paging)).body)
}

// The plan as text: each device's runs, with the models that they also cover, as in
// "X43: Playback(X55 X65) Remote(); X55v2: Remote()".
pub fn Company.runs(self, without: [Device] = [], paging: Str = "") -> Text {
  picks = @plan(without, paging).devices.map(pick => {
    device = label(pick.name, pick.version)
    expect @label_of(pick.model_id) == device
    runs = pick.tests.map(run => {
      "{run.test_name}({run.also_covers.map(id => @label_of(id)).join(" ")})"
    })

    "{device}: {runs.join(" ")}"
  })

  picks.join("; ")
}

fn label(name: Str, version: Int) -> Text {
  if version == 1 { name } else { "{name}v{version}" }
}

fn Company.label_of(self, model_id: Str) -> Text {
  model = @person.get("{@path}/models/{model_id}")
  label(model.text_at("name"), model.int_at("version"))
}

// The tests, and Acme's models, that a scene starts with. They include Playback, X43 and X55.
pub data Setup {
  tests: List<(Text, List<Text>)>,  // each name, with its tags
  models: List<(Text, Text)>,       // each name, with its parts
  x43_passes_all: Bool = false,
}

// Two televisions that differ only in size, one test and no results.
pub const untested_pair = Setup {
  tests: [("Playback", ["processor"])],
  models: [
    ("X43", "processor=mt96 firmware=1 size=43"),
    ("X55", "processor=mt96 firmware=1 size=55"),
  ],
}

// Two televisions that differ only in size. X55 borrows all three tests from X43.
pub const covered_pair = Setup {
  tests: [("Playback", ["processor", "firmware"]), ("Boot", ["processor"]), ("Remote", ["remote"])],
  models: [
    ("X43", "processor=mt96 firmware=1 remote=ir size=43"),
    ("X55", "processor=mt96 firmware=1 remote=ir size=55"),
  ],
  x43_passes_all: true,
}

// What a Setup made. `tests` and `models` have all of it, by name.
pub data Scene {
  team: Team,
  acme: Company,
  playback: Text,
  x43: Device,
  x55: Device,
  tests: Map<Text, Text>,
  models: Map<Text, Device>,
}

pub fn with_acme(setup: Setup, play: fn(Scene)) {
  with_server(() => {
    team = hire_team()
    acme = team.add_maker("acme")
    var tests = Map<Text, Text>(), models = Map<Text, Device>()
    for (name, tags) in setup.tests { tests[name] = team.add_test(name, tags) }
    for (name, parts) in setup.models { models[name] = acme.add_model(name, parts) }
    (playback, x43, x55) = (tests["Playback"], models["X43"], models["X55"])
    if setup.x43_passes_all {
      for _, test_id in tests { _ = team.pass(acme, x43, test_id) }
    }

    play(Scene { team, acme, playback, x43, x55, tests, models })
  })
}
