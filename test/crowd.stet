// Helpers for the scripts in which many people ask the built server for something at once.
import tasks
import web
import ./driver { max_reply_size }

// A person, what they ask for, and the reply that they get when nobody else is asking.
pub data Question { person: web.Client, path: Url, answer: Frozen<List<u8>> }

pub fn answer_alone(person: web.Client, path: Url) -> Frozen<List<u8>> {
  Frozen.of(person.request(path, web.Request { max_body: max_reply_size }).body)
}

// Returns whether it was answered. The only other reply allowed is 429 `busy`, after 10 s.
pub fn Question.ask(self) -> Bool {
  began = Clock.monotonic()
  :response(reply) =
    @person.send(@path, web.Request { max_body: max_reply_size }) else panic("{@path} got no reply")
  if reply.status == 200 and reply.body == @answer.value { return true }
  waited = Clock.monotonic() - began
  if reply.status == 429 and reply.body.contains(`"error":"busy"`) and waited >= 10s {
    return false
  }

  panic("{@path} got {reply.status} after {waited}: {reply.body.first_items(200).utf8_lossy()}")
}

pub fn ask_together(questions: [Question]) {
  answered = tasks.map_index(questions.size, questions.size, at => questions[at].ask())
  if not answered.has(true) { panic("nobody was answered") }
}
