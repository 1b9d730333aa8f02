// Fills each of the three quotas in the built server, and asks for one more. The texts are short,
// so that the gate can run this. slow/largest.stet has the longest.
import tasks
import ./driver {
  add_account, add_maker, add_test, Company, expect_quota, kill, log_in, model_count, result_count,
  start, test_count,
}

const traits: Map<Text, Text> = Map.of_pairs([("cpu", "m")])

fn main() {
  server = start()
  admin = log_in("admin")
  engineer = add_account(admin, "erin", "engineer")
  tests = tasks.map_index(test_count, 8, number => add_test(engineer, "{number}", ["cpu"]))
  expect_quota(() => add_test(engineer, "{test_count}", ["cpu"]))

  // A withdrawn model still counts.
  acme = add_maker(admin, "acme")
  models = tasks.map_index(model_count, 8, number => acme.add_model("{number}", traits))
  _ = acme.person.post("{acme.path}/models/{models[0]}/withdraw", :empty)
  expect_quota(() => acme.add_model("{model_count}", traits))

  // An engineer can still report once the maker can't.
  _ = tasks.map_index(result_count, 32, number => {
    acme.report(models[number / test_count], tests[number % test_count], "failed")
  })

  expect_quota(() => acme.report(models[1], tests[0], "failed"))
  _ = Company { ..acme, person: engineer }.report(models[1], tests[0], "failed")

  // A quota that counted other makers' rows would tell a maker how many they have.
  bolt = add_maker(admin, "bolt")
  _ = bolt.report(bolt.add_model("0", traits), tests[0], "failed")
  kill(server)
}
