// Sixteen engineers ask the built server for the largest plan at once, and then do so again.
import exec
import tasks
import ./crowd { answer_alone, ask_together, Question }
import ./driver { add_account, add_model, add_test, log_in, Made, model_count, start, test_count }

fn main() {
  server = start()
  admin = log_in("admin")
  engineers = List.filled_by(16, at => add_account(admin, "engineer{at}", "engineer"))
  _ = tasks.map_index(test_count, 8, number => add_test(engineers[0], number))
  maker_id = admin.post_json<Made>("/makers", `{"name":"Unlike"}`).id
  person = add_account(admin, "unlike", "maker", maker_id)
  _ = tasks.map_index(model_count, 8, number => {
    add_model(person, maker_id, number, model_count, trim: number)
  })

  path: Url = "/makers/{maker_id}/plan"
  answer = answer_alone(engineers[0], path)
  for _ in 0..2 {
    ask_together(engineers.map(it => Question { person: it, path, answer }))
  }

  _ = exec.stop(server, :kill, 0s)
}
