// Fills the built server to its quotas, with the longest texts, and times each route that looks at
// a whole maker. Then it kills the server, and reads a certificate back from the disk.
import error
import exec
import json { Json }
import tasks
import unix
import web
import ../test/driver {
  add_account, add_long_test, add_maker, certify, Company, expect_quota, kill, log_in, Made,
  max_reply_size, model_count, padded, result_count, start, test_count,
}

data Certificate is Json { status: Text }
data Update is Json { models: List<Made> }
data Plan is Json { device_count: Int }

const long_notes = padded(0, 2_000)

// Sets the traits from `first_trait` on, and returns the ids of the new versions.
fn update(company: Company, model_ids: List<Text>, first_trait: Size, value: Int) -> List<Text> {
  var traits = Map<Text, Text>()
  for at in first_trait..64 { traits[padded(at, 40)] = padded(value, 200) }
  body = json.object().put("model_ids", model_ids).put("traits", traits).finish()
  request = web.Request { method: "POST", body: :json(body), max_body: max_reply_size }
  company.person.request("{company.path}/updates", request).parse_json<Update>().models
    .map(it => it.id)
}

// Fills the quota of results, with one for each test on the first model, then on the second, and so
// on. Only the model at `passing` passes. Returns the ids of its passes.
fn fill_results(company: Company, models: [Text], tests: [Text], passing: Size) -> List<Text> {
  results = tasks.map_index(result_count, 32, number => {
    at = number / test_count
    outcome = if at == passing { "passed" } else { "failed" }
    company.report(models[at], tests[number % test_count], outcome, long_notes)
  })

  results[passing * test_count..].first_items(test_count)
}

fn verify_all(engineer: web.Client, company: Company, result_ids: [Text]) {
  for id in result_ids {
    _ = engineer.post("{company.path}/results/{id}/verify", :empty)
  }
}

fn timed<T: Owned>(label: Str, call: fn() -> T fails error.Error) -> T {
  began = Clock.monotonic()
  answer = call()
  Console.print("{label}: {(Clock.monotonic() - began).ms()} ms")
  answer
}

fn timed_get(label: Str, person: web.Client, path: Url) -> web.Response {
  timed(label, () => person.request(path, web.Request { max_body: max_reply_size }))
}

// Times the plan's longest page, and returns how many devices the whole plan has.
fn plan_size(label: Str, company: Company, without: [Text] = []) -> Int {
  page: Url = "{company.path}/plan?limit=200"
  path: Url = if without.is_empty() { page } else { "{page}&unavailable={without.join(",")}" }
  timed_get(label, company.person, path).parse_json<Plan>().device_count
}

fn try_unlike_models(admin: web.Client) {
  unlike = add_maker(admin, "unlike")
  models = unlike.add_unlike_models(model_count)
  expect_quota(() => unlike.add_long_model(model_count, 1))
  if plan_size("the longest plan", unlike) != model_count { panic("the plan left out a model") }
  if plan_size("the longest plan, with a list", unlike, without: models[..200]) != model_count {
    panic("the plan left out an unavailable model that has no sibling")
  }

  try_crowding_out(admin, unlike.person, "{unlike.path}/plan?limit=1")
}

fn time_to_get(person: web.Client, path: Url) -> Duration {
  began = Clock.monotonic()
  _ = person.get(path)
  Clock.monotonic() - began
}

// However many long plans one account asks for, another maker's short one waits for none of them.
fn try_crowding_out(admin: web.Client, greedy: web.Client, long_plan: Url) {
  neighbor = add_maker(admin, "neighbor")
  for number in 0..60 { _ = neighbor.add_long_model(number, 5) }
  long = time_to_get(greedy, long_plan)
  end = Clock.monotonic() + long * 5  // They take a while to fill the server's memory.
  (_, short) = tasks.all(
    () => tasks.map_index(16, 16, _ => {
      _ = greedy.get(long_plan) catch error.Error { code: "429" | "503", .. } { return }
    }),
    () => {
      var slowest = 0s
      while Clock.monotonic() < end {
        slowest = max(slowest, time_to_get(neighbor.person, "{neighbor.path}/plan"))
      }

      slowest
    },
  )

  if short >= long {
    panic("a short plan took {short}, behind long ones of {long}")
  }
}

// All the models match. The first passes every test, and the next 199 fail them all. The rest
// are twins of those, apart from the last, which borrows. Returns the path of its certificate.
fn try_alike_models(admin: web.Client, engineer: web.Client, tests: [Text]) -> Url {
  alike = add_maker(admin, "alike")
  models = timed("submitting", () => tasks.map_index(model_count, 8, number => {
    alike.add_long_model(number, 1, trim: if 0 < number < model_count - 1 { 1 } else { 0 })
  }))

  passes = timed("reporting", () => fill_results(alike, models, tests, passing: 0))
  expect_quota(() => alike.report(models[2], tests[0], "failed", long_notes))
  _ = Company { ..alike, person: engineer }.report(models[2], tests[0], "failed", long_notes)
  verify_all(engineer, alike, passes)

  if plan_size("plan", alike) != 199 { panic("the plan isn't just the failing models") }
  if plan_size("plan, with a list", alike, without: models[..200]) != model_count - 2 {
    panic("the plan isn't just the failing models and their twins")
  }

  (twin, borrower) = (models[model_count - 2], models[model_count - 1])
  _ = timed_get("a twin's coverage", alike.person, "{alike.model_path(twin)}/coverage")
  _ = timed_get("coverage", alike.person, "{alike.model_path(borrower)}/coverage")
  issued = timed("issuing", () => certify(engineer, alike, borrower))
  _ = timed_get("listing", alike.person, "{alike.model_path(borrower)}/certificates")
  "{alike.path}/certificates/{issued}"
}

// The largest updates fill a maker's quota.
fn try_wide_updates(admin: web.Client) {
  wide = add_maker(admin, "wide")
  var latest = tasks.map_index(200, 8, number => wide.add_long_model(number, 1))
  for value in 1..model_count / 200 {
    latest = timed("updating", () => update(wide, latest, 0, value))
  }

  expect_quota(() => update(wide, latest, 0, 0)[0])
  if plan_size("five families' plan, with a list", wide, without: latest) != 5 {
    panic("the plan isn't one device for each version")
  }
}

// One television has all the versions, and they all match. The first 199 fail every test, and the
// rest inherit that until the next one's passes are verified.
fn try_many_versions(admin: web.Client, engineer: web.Client, tests: [Text]) {
  maker = add_maker(admin, "versions")
  var versions: List<Text> = [maker.add_long_model(0, 1)]
  for at in 1..model_count { versions.append(update(maker, [versions[at - 1]], 63, at)) }

  passes = fill_results(maker, versions, tests, passing: 199)
  if plan_size("the heirs' plan", maker) != model_count - 1 { panic("the plan left out a version") }
  if plan_size("the heirs' plan, with a list", maker, without: versions[..200]) != model_count - 1 {
    panic("the plan left out an unavailable version that's failing")
  }

  last_id = versions[model_count - 1]
  last = maker.model_path(last_id)
  _ = timed_get("an heir's coverage", maker.person, "{last}/coverage")
  _ = timed_get("an heir's gaps", maker.person, "{last}/gaps")
  _ = timed_get("versions", maker.person, "{last}/versions?limit=200")

  verify_all(engineer, maker, passes)
  _ = timed("issuing to the last version", () => certify(engineer, maker, last_id))
}

// A quota that counted other makers' rows would tell a maker how many they have.
fn try_newcomer(admin: web.Client, test_id: Str) {
  newcomer = add_maker(admin, "newcomer")
  _ = newcomer.report(newcomer.add_long_model(0, 1), test_id, "passed", long_notes)
}

fn main() {
  var server = start()
  admin = log_in("admin")
  engineer = add_account(admin, "erin", "engineer")
  tests = tasks.map_index(test_count, 8, number => add_long_test(engineer, number))
  expect_quota(() => add_long_test(engineer, test_count))
  try_unlike_models(admin)
  certificate = try_alike_models(admin, engineer, tests)
  try_newcomer(admin, tests[0])

  kill(server)
  server = start()
  kept = timed_get("certificate", engineer, certificate).parse_json<Certificate>()
  if kept.status != "valid" { panic("the certificate isn't valid after a restart") }

  // The rows have to fit in half of the memory, and these add a second full maker.
  kill(server)
  server = start("2G")
  try_wide_updates(admin)
  try_many_versions(admin, engineer, tests)

  // On Windows, :term is a kill.
  if exec.stop(server, :term, 30s) is not :exited(0) and Process.system() is not :windows {
    panic("the server didn't stop cleanly")
  }
}
