// Helpers for the scripts that run the built server.
import error
import exec
import json { Json }
import settings
import web

// The quotas, as NOTES.md gives them.
pub const model_count = 1_000
pub const test_count = 500
pub const result_count = 100_000

const password = "a long passphrase"

pub data Made is Json { id: Text }
data Session is Json { token: Text }

pub fn start(memory: Setting = "1G", cores: Setting = "4") -> exec.Child {
  program = settings.program("PROGRAM") else panic("PROGRAM isn't set")
  options = exec.Start {
    output: :pipe,
    settings: [
      exec.EnvVar { name: "ADMIN_NAME", value: "admin" },
      exec.EnvVar { name: "ADMIN_PASSWORD", value: password },
      exec.EnvVar { name: "STET_MEMORY", value: memory },
      exec.EnvVar { name: "STET_CORES", value: cores },
    ],
    overrides: exec.any_environment(),
  }

  :started(server) = exec.start(program, options) else panic("the server didn't start")
  if Exec.stream(server, :output)?.next() is none { panic("the server didn't start") }
  server
}

pub fn log_in(name: Str) -> web.Client {
  url = settings.url("URL") else panic("URL isn't set")
  var client = web.Client { site: web.site(url), timeout: 120s }
  login = json.object().put("name", name).put("password", password).finish()
  client.auth = web.bearer_from_secret(copy client.post_json<Session>("/login", login).token, url)
  client
}

pub fn add_account(admin: web.Client, name: Str, role: Str, maker_id: Text? = none) -> web.Client {
  account = json.object().put("name", name).put("password", password).put("role", role)
  _ = admin.post_json<Made>("/accounts", account.put("maker_id", maker_id).finish())
  log_in(name)
}

pub fn padded(number: Int, size: Size) -> Text { "{number}".pad_start(size, 'x') }

// This and `add_model` use the longest texts.
pub fn add_test(engineer: web.Client, number: Int) -> Text {
  tags = List.filled_by(32, at => padded((number + at) % 63, 40))
  body = json.object().put("name", padded(number, 200)).put("traits", tags).finish()
  engineer.post_json<Made>("/tests", body).id
}

// No test is tagged with the last trait, so models that differ only in `trim` are siblings.
pub fn add_model(
  person: web.Client,
  maker_id: Str,
  number: Int,
  variety: Int,
  trim: Int = 0,
) -> Text {
  var traits = Map<Text, Text>()
  for at in 0..63 { traits[padded(at, 40)] = padded(number % variety, 200) }
  traits[padded(63, 40)] = padded(trim, 200)
  body = json.object().put("name", padded(number, 200)).put("traits", traits).finish()
  person.post_json<Made>("/makers/{maker_id}/models", body).id
}

pub fn expect_quota(add: fn() -> Text fails error.Error) {
  _ = add() catch error.Error { code: "409", .. } { return }
  panic("a quota wasn't enforced")
}
