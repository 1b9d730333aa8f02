// Sixteen engineers ask the built server for the largest plan at once, and then do so again.
import tasks
import ./crowd { answer_alone, ask_together, Question }
import ./driver {
  add_account, add_long_test, add_maker, kill, log_in, model_count, start, test_count,
}

fn main() {
  server = start()
  admin = log_in("admin")
  engineers = List.filled_by(16, at => add_account(admin, "engineer{at}", "engineer"))
  _ = tasks.map_index(test_count, 8, number => add_long_test(engineers[0], number))
  unlike = add_maker(admin, "unlike")
  _ = unlike.add_unlike_models(model_count)

  path: Url = "{unlike.path}/plan"
  answer = answer_alone(engineers[0], path)
  for _ in 0..2 {
    ask_together(engineers.map(it => Question { person: it, path, answer }))
  }

  kill(server)
}
