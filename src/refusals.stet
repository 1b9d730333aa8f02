// Refusals that name a row. An `error.Error`'s message is logged, and so can't have a name or an
// id.
import json { Json }
import server/http { Response }

data RefusalView is Json { error: Text, message: Text }

pub fn conflict(message: Str, code: Str) -> Response {
  http.json(409, json.encode(RefusalView { error: code, message }))
}
