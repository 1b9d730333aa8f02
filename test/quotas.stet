// Fills each of the three quotas in the built server, and asks for one more. The texts are short,
// so that the gate can run this. slow/largest.stet has the longest.
import exec
import json
import tasks
import web
import ./driver {
  add_account, expect_quota, log_in, Made, model_count, result_count, start, test_count,
}

// One of a maker's people, and the path that its routes begin with.
data Company { path: Url, person: web.Client }

fn add_maker(admin: web.Client, name: Str) -> Company {
  id = admin.post_json<Made>("/makers", json.object().put("name", name).finish()).id
  Company { path: "/makers/{id}", person: add_account(admin, name, "maker", id) }
}

fn add_test(engineer: web.Client, number: Int) -> Text {
  tags: List<Text> = ["cpu"]
  body = json.object().put("name", "{number}").put("traits", tags).finish()
  engineer.post_json<Made>("/tests", body).id
}

fn Company.add_model(self, number: Int) -> Text {
  body = json.object().put("name", "{number}").object("traits", json.object().put("cpu", "m"))
  @person.post_json<Made>("{@path}/models", body.finish()).id
}

fn Company.report(self, model_id: Str, test_id: Str) -> Text {
  body = json.object().put("test_id", test_id).put("outcome", "failed").finish()
  @person.post_json<Made>("{@path}/models/{model_id}/results", body).id
}

fn main() {
  server = start()
  admin = log_in("admin")
  engineer = add_account(admin, "erin", "engineer")
  tests = tasks.map_index(test_count, 8, number => add_test(engineer, number))
  expect_quota(() => add_test(engineer, test_count))

  // A withdrawn model still counts.
  acme = add_maker(admin, "acme")
  models = tasks.map_index(model_count, 8, number => acme.add_model(number))
  _ = acme.person.post("{acme.path}/models/{models[0]}/withdraw", :empty)
  expect_quota(() => acme.add_model(model_count))

  // An engineer can still report once the maker can't.
  _ = tasks.map_index(result_count, 32, number => {
    acme.report(models[number / test_count], tests[number % test_count])
  })

  expect_quota(() => acme.report(models[1], tests[0]))
  _ = Company { ..acme, person: engineer }.report(models[1], tests[0])

  // A quota that counted other makers' rows would tell a maker how many they have.
  bolt = add_maker(admin, "bolt")
  _ = bolt.report(bolt.add_model(0), tests[0])
  _ = exec.stop(server, :kill, 0s)
}
