// The routes for the companies that submit televisions.
import error
import json { Json }
import unicode
import server/http { Created, Reply, Request, Response, Staff }
import server/verbs { Verbs }
import ./state { database, Maker, Name }

pub fn add_routes(edit router: http.Router<Text>) { router.write("POST /makers", register) }

data NewMaker is Json { name: Name }
data MakerView is Json { id: Text, name: Text }

fn register(caller: Staff<Text>, request: Request, new: NewMaker) -> Response {
  database.write(request, caller, (state, tx) => {
    name_key = unicode.name_key(new.name)
    if state.makers.all().values().any(maker => unicode.name_key(maker.name) == name_key) {
      fail error.conflict("a maker already has that name", code: "taken")
    }

    id = tx.new_id()
    state.makers.insert(id, Maker { name: new.name })
    Created(MakerView { id, name: new.name }).respond()
  })
}
