// Has sixteen people call each route that reads a whole maker, on one core and on four. Each caller
// has to get what they would alone, or else `busy` for a plan.
import json
import tasks
import web
import ../test/crowd { answer_alone, ask_together, Question }
import ../test/driver {
  add_account, add_long_test, add_maker, certify, Company, kill, log_in, Made, model_count,
  result_count, start, test_count,
}

// Returns the id of the first model's certificate. Waivers have no quota.
fn fill(
  engineer: web.Client,
  owner: web.Client,
  company: Company,
  models: [Text],
  tests: [Text],
) -> Text {
  by_engineer = Company { ..company, person: engineer }
  until = Clock.now() + 24h
  var certificate_id = ""
  for round in 0..2 {
    _ = tasks.map_index(result_count, 32, number => {
      (model_id, test_id) = (models[number / test_count], tests[number % test_count])
      waiver =
        json.object().put("test_id", test_id).put("reason", "Due.").put("expires_at", "{until}")
      _ = owner.post_json<Made>("{company.model_path(model_id)}/waivers", waiver.finish())
      if round == 1 { _ = by_engineer.report(model_id, test_id, "failed") }
    })

    if round == 0 { certificate_id = certify(engineer, company, models[0]) }
  }

  certificate_id
}

// The people take the paths in turn.
fn questions(people: [web.Client], paths: [Url]) -> List<Question> {
  answers = paths.map(path => answer_alone(people[0], path))
  List.filled_by(people.size, at => Question {
    person: people[at],
    path: paths[at % paths.size],
    answer: answers[at % paths.size],
  })
}

// A small plan waits for none of the large ones, however many accounts have asked for those.
fn try_neighbor(crowd: [Question], small: Question) {
  began = Clock.monotonic()
  _ = crowd[0].ask()
  long = Clock.monotonic() - began
  end = Clock.monotonic() + long * 3
  _ = tasks.all(
    () => ask_together(crowd),
    () => {
      while Clock.monotonic() < end {
        asked = Clock.monotonic()
        if not small.ask() or Clock.monotonic() - asked > long / 2 { panic("a small plan waited") }
      }
    },
  )
}

fn main() {
  var server = start("4G")
  admin = log_in("admin")
  people = List.filled_by(16, at => add_account(admin, "engineer{at}", "engineer"))
  tests = tasks.map_index(test_count, 8, number => add_long_test(people[0], number))
  (large, full) = (add_maker(admin, "large"), add_maker(admin, "full"))
  (middling, small) = (add_maker(admin, "middling"), add_maker(admin, "small"))
  _ = large.add_unlike_models(model_count)
  _ = middling.add_unlike_models(200)
  _ = small.add_unlike_models(10)
  models = full.add_unlike_models(model_count)
  certificate_id = fill(people[0], add_account(admin, "olga", "product_owner"), full, models, tests)

  model = full.model_path(models[0])
  reads: List<Url> = [
    "{model}/coverage",
    "{model}/gaps",
    "{model}/certificates",
    "{full.path}/certificates/{certificate_id}",
  ]
  plans: List<Url> = ["{large.path}/plan", "{full.path}/plan", "{middling.path}/plan"]
  mixed = reads + plans
  core_counts: List<Setting> = ["1", "4"]
  for cores in core_counts {
    kill(server)
    server = start("4G", cores)
    for path in reads {
      crowd = questions(people, [path])
      for _ in 0..3 { ask_together(crowd) }
    }

    for paths in [plans[2..], plans[..], mixed[..]] { ask_together(questions(people, paths)) }

    try_neighbor(
      questions(people, plans[..1]),
      questions([log_in("small")], ["{small.path}/plan"])[0],
    )
  }

  kill(server)
}
