// Has sixteen people call each route that reads a whole maker, on one core and on four. Each caller
// has to get what they would alone, or else `busy` for a plan.
import exec
import json
import tasks
import web
import ../test/crowd { answer_alone, ask_together, Question }
import ../test/driver {
  add_account, add_model, add_test, log_in, Made, model_count, result_count, start, test_count,
}

// The path that a maker's routes begin with, and its models.
data Company { path: Url, models: List<Text> }

// No two of its models match.
fn add_maker(admin: web.Client, name: Str, size: Size) -> Company {
  id = admin.post_json<Made>("/makers", json.object().put("name", name).finish()).id
  person = add_account(admin, name, "maker", id)
  models = tasks.map_index(size, 8, number => add_model(person, id, number, size))
  Company { path: "/makers/{id}", models }
}

// Returns the id of the first model's certificate. Waivers have no quota.
fn Company.fill(self, engineer: web.Client, owner: web.Client, tests: [Text]) -> Text {
  until = Clock.now() + 24h
  var certificate_id = ""
  for round in 0..2 {
    _ = tasks.map_index(result_count, 32, number => {
      model: Url = "{@path}/models/{@models[number / test_count]}"
      body = json.object().put("test_id", tests[number % test_count])
      _ = owner.post_json<Made>(
        "{model}/waivers",
        copy body.put("reason", "Due.").put("expires_at", "{until}").finish(),
      )
      if round == 1 {
        _ = engineer.post_json<Made>("{model}/results", body.put("outcome", "failed").finish())
      }
    })

    if round == 0 {
      certificate_id =
        engineer.post("{@path}/models/{@models[0]}/certificates", :empty).parse_json<Made>().id
    }
  }

  certificate_id
}

// The people take the paths in turn.
fn questions(people: [web.Client], paths: [Url]) -> List<Question> {
  answers = paths.map(path => answer_alone(people[0], path))
  List.filled_by(people.size, at => Question {
    person: people[at],
    path: paths[at % paths.size],
    answer: answers[at % paths.size],
  })
}

// A small plan waits for none of the large ones, however many accounts have asked for those.
fn try_neighbor(crowd: [Question], small: Question) {
  began = Clock.monotonic()
  _ = crowd[0].ask()
  long = Clock.monotonic() - began
  end = Clock.monotonic() + long * 3
  _ = tasks.all(
    () => ask_together(crowd),
    () => {
      while Clock.monotonic() < end {
        asked = Clock.monotonic()
        if not small.ask() or Clock.monotonic() - asked > long / 2 { panic("a small plan waited") }
      }
    },
  )
}

fn main() {
  var server = start("4G")
  admin = log_in("admin")
  people = List.filled_by(16, at => add_account(admin, "engineer{at}", "engineer"))
  tests = tasks.map_index(test_count, 8, number => add_test(people[0], number))
  (large, full) = (add_maker(admin, "large", model_count), add_maker(admin, "full", model_count))
  (middling, small) = (add_maker(admin, "middling", 200), add_maker(admin, "small", 10))
  certificate_id = full.fill(people[0], add_account(admin, "olga", "product_owner"), tests)

  model: Url = "{full.path}/models/{full.models[0]}"
  reads: List<Url> = [
    "{model}/coverage",
    "{model}/gaps",
    "{model}/certificates",
    "{full.path}/certificates/{certificate_id}",
  ]
  plans: List<Url> = ["{large.path}/plan", "{full.path}/plan", "{middling.path}/plan"]
  mixed = reads + plans
  core_counts: List<Setting> = ["1", "4"]
  for cores in core_counts {
    _ = exec.stop(server, :kill, 0s)
    server = start("4G", cores)
    for path in reads {
      crowd = questions(people, [path])
      for _ in 0..3 { ask_together(crowd) }
    }

    for paths in [plans[2..], plans[..], mixed[..]] { ask_together(questions(people, paths)) }

    try_neighbor(
      questions(people, plans[..1]),
      questions([log_in("small")], ["{small.path}/plan"])[0],
    )
  }

  _ = exec.stop(server, :kill, 0s)
}
