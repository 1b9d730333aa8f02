// The routes for the companies that submit televisions.
import error
import json { Json }
import server/http { Created, Reply, Request, Response, SignedIn, Staff }
import server/verbs { Verbs }
import ./access
import ./paging { Page, Paging }
import ./state { database, Maker }
import ./wording { NewName }

pub fn add_routes(edit router: http.Router<Text>) {
  router.write("POST /makers", register)
  router.read("GET /makers", list)
}

data NewMaker is Json { name: NewName }
data MakerView is Json { id: Text, name: Text }

fn register(caller: Staff<Text>, request: Request, new: NewMaker) -> Response {
  database.write(request, caller, (state, tx) => {
    name_key = wording.name_key(new.name)
    if state.makers.all().values().any(maker => wording.name_key(maker.name) == name_key) {
      fail error.conflict("a maker already has that name", code: "taken")
    }

    id = tx.new_id()
    state.makers.insert(id, Maker { name: new.name })
    Created(MakerView { id, name: new.name }).respond()
  })
}

fn list(caller: SignedIn<Text>, request: Request, wanted: Paging) -> Page<MakerView> {
  database.read(request, state => {
    Page(state.makers.all().page(wanted.from, wanted.limit, (id, maker) => {
      if access.may_know_of(state, caller, id) { MakerView { id, name: maker.name } } else { none }
    }))
  })
}
