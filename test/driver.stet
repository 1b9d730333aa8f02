// Helpers for the scripts that run the built server.
import error
import exec
import json { Json }
import settings
import tasks
import web

// The quotas, as README.md gives them.
pub const model_count = 1_000
pub const test_count = 500
pub const result_count = 100_000

// A page of the largest plan, or of the longest models, is more than a client takes by default.
pub const max_reply_size = 64 << 20

const password = "a long passphrase"

pub data Made is Json { id: Text }
data Session is Json { token: Text }

pub fn start(memory: Setting = "1G", cores: Setting = "4") -> exec.Child {
  program = settings.program("PROGRAM") else panic("PROGRAM isn't set")
  options = exec.Start {
    output: :pipe,
    settings: [
      exec.EnvVar { name: "ADMIN_NAME", value: "admin" },
      exec.EnvVar { name: "ADMIN_PASSWORD", value: password },
      exec.EnvVar { name: "STET_MEMORY", value: memory },
      exec.EnvVar { name: "STET_CORES", value: cores },
    ],
    overrides: exec.any_environment(),
  }

  :started(server) = exec.start(program, options) else panic("the server didn't start")
  if Exec.stream(server, :output)?.next() is none { panic("the server didn't start") }
  server
}

pub fn kill(server: exec.Child) { _ = exec.stop(server, :kill, 0s) }

pub fn log_in(name: Str) -> web.Client {
  url = settings.url("URL") else panic("URL isn't set")
  var client = web.Client { site: web.site(url), timeout: 120s }
  login = json.object().put("name", name).put("password", password).finish()
  client.auth = web.bearer_from_secret(copy client.post_json<Session>("/login", login).token, url)
  client
}

pub fn add_account(admin: web.Client, name: Str, role: Str, maker_id: Text? = none) -> web.Client {
  account = json.object().put("name", name).put("password", password).put("role", role)
  _ = admin.post_json<Made>("/accounts", account.put("maker_id", maker_id).finish())
  log_in(name)
}

pub fn add_test(engineer: web.Client, name: Str, tags: List<Text>) -> Text {
  body = json.object().put("name", name).put("traits", tags).finish()
  engineer.post_json<Made>("/tests", body).id
}

// The path that a maker's routes begin with, and one of its people.
pub data Company { path: Url, person: web.Client }

pub fn add_maker(admin: web.Client, name: Str) -> Company {
  id = admin.post_json<Made>("/makers", json.object().put("name", name).finish()).id
  Company { path: "/makers/{id}", person: add_account(admin, name, "maker", id) }
}

pub fn Company.model_path(self, model_id: Str) -> Url { "{@path}/models/{model_id}" }

pub fn Company.add_model(self, name: Str, traits: Map<Text, Text>) -> Text {
  body = json.object().put("name", name).put("traits", traits).finish()
  @person.post_json<Made>("{@path}/models", body).id
}

pub fn Company.report(self, model_id: Str, test_id: Str, outcome: Str, notes: Str = "") -> Text {
  body = json.object().put("test_id", test_id).put("outcome", outcome).put("notes", notes)
  @person.post_json<Made>("{@model_path(model_id)}/results", body.finish()).id
}

// Returns the certificate's id.
pub fn certify(engineer: web.Client, company: Company, model_id: Str) -> Text {
  engineer.post("{company.model_path(model_id)}/certificates", :empty).parse_json<Made>().id
}

pub fn padded(number: Int, size: Size) -> Text { "{number}".pad_start(size, 'x') }

// A long test or model has the most traits and the longest texts.
pub fn add_long_test(engineer: web.Client, number: Int) -> Text {
  add_test(engineer, padded(number, 200), List.filled_by(32, at => padded((number + at) % 63, 40)))
}

// There are `variety` sets of values for the tagged traits. No test is tagged with the last trait,
// so models that differ only in `trim` are siblings.
pub fn Company.add_long_model(self, number: Int, variety: Int, trim: Int = 0) -> Text {
  var traits = Map<Text, Text>()
  for at in 0..63 { traits[padded(at, 40)] = padded(number % variety, 200) }
  traits[padded(63, 40)] = padded(trim, 200)
  @add_model(padded(number, 200), traits)
}

// No two of these long models match, so their plan has every test for every one.
pub fn Company.add_unlike_models(self, count: Size) -> List<Text> {
  tasks.map_index(count, 8, number => @add_long_model(number, count, trim: number))
}

pub fn expect_quota(add: fn() -> Text fails error.Error) {
  _ = add() catch error.Error { code: "409", .. } { return }
  panic("a quota wasn't enforced")
}
