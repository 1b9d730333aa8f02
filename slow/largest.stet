// Fills the built server to its quotas, with the longest texts, and times each route that looks at
// a whole maker. Then it kills the server, and reads a certificate back from the disk.
import error
import exec
import json { Json }
import tasks
import unix
import web
import ../test/driver {
  add_account, add_model, add_test, expect_quota, log_in, Made, model_count, padded, result_count,
  start, test_count,
}

data Certificate is Json { id: Text, status: Text }
data Update is Json { models: List<Made> }
data Plan is Json { device_count: Int }

// Sets the traits from `first_trait` on, and returns the ids of the new versions.
fn update(
  person: web.Client,
  maker_id: Str,
  model_ids: List<Text>,
  first_trait: Size,
  value: Int,
) -> List<Text> {
  var traits = Map<Text, Text>()
  for at in first_trait..64 { traits[padded(at, 40)] = padded(value, 200) }
  body = json.object().put("model_ids", model_ids).put("traits", traits).finish()
  request = web.Request { method: "POST", body: :json(body), max_body: 64 << 20 }
  person.request("/makers/{maker_id}/updates", request).parse_json<Update>().models.map(it => it.id)
}

fn report(person: web.Client, maker_id: Str, model_id: Str, test_id: Str, outcome: Str) -> Text {
  body =
    json.object().put("test_id", test_id).put("outcome", outcome).put("notes", padded(0, 2_000))
  person.post_json<Made>("/makers/{maker_id}/models/{model_id}/results", body.finish()).id
}

fn timed<T: Owned>(label: Str, call: fn() -> T fails error.Error) -> T {
  began = Clock.monotonic()
  answer = call()
  Console.print("{label}: {(Clock.monotonic() - began).ms()} ms")
  answer
}

// Returns how many devices the plan has, given the longest list of unavailable models.
fn plan_without(label: Str, person: web.Client, maker_id: Str, model_ids: [Text]) -> Int {
  path: Url = "/makers/{maker_id}/plan?limit=200&unavailable={model_ids[..200].join(",")}"
  timed(label, () => {
    person.request(path, web.Request { max_body: 64 << 20 }).parse_json<Plan>().device_count
  })
}

// No two models match, so the plan has every test for every one.
fn try_unlike_models(admin: web.Client) {
  maker_id = admin.post_json<Made>("/makers", `{"name":"Unlike"}`).id
  person = add_account(admin, "unlike", "maker", maker_id)
  models =
    tasks.map_index(model_count, 8, number => add_model(person, maker_id, number, model_count))
  expect_quota(() => add_model(person, maker_id, model_count, 1))
  plan = timed("the longest plan", () => {
    person.request("/makers/{maker_id}/plan?limit=200", web.Request {
      max_body: 64 << 20,
    }).parse_json<Plan>()
  })

  if plan.device_count != model_count { panic("the plan left out a model") }
  if plan_without("the longest plan, with a list", person, maker_id, models) != model_count {
    panic("the plan left out an unavailable model that has no sibling")
  }

  try_crowding_out(admin, person, "/makers/{maker_id}/plan?limit=1")
}

fn time_to_get(person: web.Client, path: Url) -> Duration {
  began = Clock.monotonic()
  _ = person.get(path)
  Clock.monotonic() - began
}

// However many long plans one account asks for, another maker's short one waits for none of them.
fn try_crowding_out(admin: web.Client, greedy: web.Client, long_plan: Url) {
  maker_id = admin.post_json<Made>("/makers", `{"name":"Neighbor"}`).id
  neighbor = add_account(admin, "neighbor", "maker", maker_id)
  for number in 0..60 { _ = add_model(neighbor, maker_id, number, 5) }
  long = time_to_get(greedy, long_plan)
  end = Clock.monotonic() + long * 5  // They take a while to fill the server's memory.
  (_, short) = tasks.all(
    () => tasks.map_index(16, 16, _ => {
      _ = greedy.get(long_plan) catch error.Error { code: "429" | "503", .. } { return }
    }),
    () => {
      var slowest = 0s
      while Clock.monotonic() < end {
        slowest = max(slowest, time_to_get(neighbor, "/makers/{maker_id}/plan"))
      }

      slowest
    },
  )

  if short >= long {
    panic("a short plan took {short}, behind long ones of {long}")
  }
}

// All the models match. The first passes every test, and the next 199 fail them all. The rest
// are twins of those, apart from the last, which borrows. Returns the maker's id and its
// certificate.
fn try_alike_models(admin: web.Client, engineer: web.Client, tests: [Text]) -> (Text, Certificate) {
  maker_id = admin.post_json<Made>("/makers", `{"name":"Alike"}`).id
  person = add_account(admin, "alike", "maker", maker_id)
  models = timed("submitting", () => tasks.map_index(model_count, 8, number => {
    add_model(person, maker_id, number, 1, trim: if 0 < number < model_count - 1 { 1 } else { 0 })
  }))

  results = timed("reporting", () => tasks.map_index(result_count, 32, number => {
    outcome = if number < test_count { "passed" } else { "failed" }
    report(person, maker_id, models[number / test_count], tests[number % test_count], outcome)
  }))

  expect_quota(() => report(person, maker_id, models[2], tests[0], "failed"))
  _ = report(engineer, maker_id, models[2], tests[0], "failed")
  for id in results[..test_count] {
    _ = engineer.post("/makers/{maker_id}/results/{id}/verify", :empty)
  }

  plan = timed("plan", () => {
    person.request("/makers/{maker_id}/plan?limit=200", web.Request {
      max_body: 64 << 20,
    }).parse_json<Plan>()
  })

  if plan.device_count != 199 { panic("the plan isn't just the failing models") }
  if plan_without("plan, with a list", person, maker_id, models) != model_count - 2 {
    panic("the plan isn't just the failing models and their twins")
  }

  (twin, borrower) = (models[model_count - 2], models[model_count - 1])
  _ = timed("a twin's coverage", () => person.get("/makers/{maker_id}/models/{twin}/coverage"))
  _ = timed("coverage", () => person.get("/makers/{maker_id}/models/{borrower}/coverage"))
  issued = timed("issuing", () => {
    engineer.post(
      "/makers/{maker_id}/models/{borrower}/certificates",
      :empty,
    ).parse_json<Certificate>()
  })

  _ = timed("listing", () => person.get("/makers/{maker_id}/models/{borrower}/certificates"))
  (maker_id, issued)
}

// The largest updates fill a maker's quota.
fn try_wide_updates(admin: web.Client) {
  maker_id = admin.post_json<Made>("/makers", `{"name":"Wide"}`).id
  person = add_account(admin, "wide", "maker", maker_id)
  var latest = tasks.map_index(200, 8, number => add_model(person, maker_id, number, 1))
  for value in 1..model_count / 200 {
    latest = timed("updating", () => update(person, maker_id, latest, 0, value))
  }

  expect_quota(() => update(person, maker_id, latest, 0, 0)[0])
  if plan_without("five families' plan, with a list", person, maker_id, latest) != 5 {
    panic("the plan isn't one device for each version")
  }
}

// One television has all the versions, and they all match. The first 199 fail every test, and the
// rest inherit that until the next one's passes are verified.
fn try_many_versions(admin: web.Client, engineer: web.Client, tests: [Text]) {
  maker_id = admin.post_json<Made>("/makers", `{"name":"Versions"}`).id
  person = add_account(admin, "versions", "maker", maker_id)
  var versions: List<Text> = [add_model(person, maker_id, 0, 1)]
  for at in 1..model_count {
    versions.append(update(person, maker_id, [versions[at - 1]], 63, at))
  }

  results = tasks.map_index(result_count, 32, number => {
    outcome = if number < result_count - test_count { "failed" } else { "passed" }
    report(person, maker_id, versions[number / test_count], tests[number % test_count], outcome)
  })

  plan = timed("the heirs' plan", () => {
    person.request("/makers/{maker_id}/plan?limit=200", web.Request {
      max_body: 64 << 20,
    }).parse_json<Plan>()
  })

  if plan.device_count != model_count - 1 { panic("the plan left out a version") }
  if plan_without("the heirs' plan, with a list", person, maker_id, versions) != model_count - 1 {
    panic("the plan left out an unavailable version that's failing")
  }

  last: Url = "/makers/{maker_id}/models/{versions[model_count - 1]}"
  _ = timed("an heir's coverage", () => person.get("{last}/coverage"))
  _ = timed("an heir's gaps", () => person.get("{last}/gaps"))
  _ = timed("versions", () => {
    person.request("{last}/versions?limit=200", web.Request { max_body: 64 << 20 })
  })

  for id in results.last_items(test_count) {
    _ = engineer.post("/makers/{maker_id}/results/{id}/verify", :empty)
  }

  _ = timed("issuing to the last version", () => engineer.post("{last}/certificates", :empty))
}

// A quota that counted other makers' rows would tell a maker how many they have.
fn try_newcomer(admin: web.Client, test_id: Str) {
  maker_id = admin.post_json<Made>("/makers", `{"name":"Newcomer"}`).id
  person = add_account(admin, "newcomer", "maker", maker_id)
  _ = report(person, maker_id, add_model(person, maker_id, 0, 1), test_id, "passed")
}

fn main() {
  var server = start()
  admin = log_in("admin")
  engineer = add_account(admin, "erin", "engineer")
  tests = tasks.map_index(test_count, 8, number => add_test(engineer, number))
  expect_quota(() => add_test(engineer, test_count))
  try_unlike_models(admin)
  (maker_id, issued) = try_alike_models(admin, engineer, tests)
  try_newcomer(admin, tests[0])

  _ = exec.stop(server, :kill, 0s)
  server = start()
  kept = timed(
    "certificate",
    () => engineer.get_json<Certificate>("/makers/{maker_id}/certificates/{issued.id}"),
  )
  if kept.status != "valid" { panic("the certificate isn't valid after a restart") }

  // The rows have to fit in half of the memory, and these add a second full maker.
  _ = exec.stop(server, :kill, 0s)
  server = start("2G")
  try_wide_updates(admin)
  try_many_versions(admin, engineer, tests)

  // On Windows, :term is a kill.
  if exec.stop(server, :term, 30s) is not :exited(0) and Process.system() is not :windows {
    panic("the server didn't stop cleanly")
  }
}
