// The routes for the television models that a maker submits.
import error
import json { Json }
import server/http { Created, Reply, Request, Response, SignedIn }
import server/rules
import server/verbs { Verbs }
import ./access { Viewer }
import ./paging { Page, Paging }
import ./state { database, Model, State }
import ./traits { Traits }
import ./wording { NewName, NewTraits }

const max_models = 1_000

pub fn add_routes(edit router: http.Router<Text>) {
  router.write("POST /makers/:maker_id/models", submit)
  router.read("GET /makers/:maker_id/models", list)
  router.read("GET /makers/:maker_id/models/:id", show)
  router.write("POST /makers/:maker_id/models/:id/withdraw", withdraw)
}

data ModelView is Json { id: Text, name: Text, traits: Traits, is_withdrawn: Bool }

fn view(id: Str, model: Model) -> ModelView {
  ModelView { id, name: model.name, traits: model.traits, is_withdrawn: model.is_withdrawn }
}

data NewModel is Json { name: NewName, traits: NewTraits }

fn submit(caller: SignedIn<Text>, request: Request, maker_id: Str, new: NewModel) -> Response {
  database.write(request, caller, (state, tx) => {
    viewer = access.writer_for(state, tx, maker_id, :manage_models)
    if state.models.count_under(maker_id) >= max_models {
      fail error.conflict("a maker can submit at most {max_models} models", code: "quota")
    }

    if is_name_taken(state, viewer, new.name) {
      fail error.conflict("one of your models already has that name", code: "taken")
    }

    (id, model) = (tx.new_id(), Model { name: new.name, traits: new.traits })
    state.models.insert(viewer.key(id), viewer.seal(model))
    Created(view(id, model)).respond()
  })
}

// A withdrawn model keeps its name if it has results, so that it can't come back without them.
fn is_name_taken(state: State, viewer: Viewer, name: Str) -> Bool {
  name_key = wording.name_key(name)
  for row in state.models.all().under(viewer.maker_id()) {
    model = viewer.open(row.value())
    if wording.name_key(model.name) != name_key { continue }
    has_results = state.results.count_by(it => it.model, row.key()) > 0
    if has_results or not model.is_withdrawn { return true }
  }

  false
}

fn list(
  caller: SignedIn<Text>,
  request: Request,
  maker_id: Str,
  wanted: Paging,
) -> Page<ModelView> {
  database.read(request, state => {
    viewer = access.viewer_for(state, caller, maker_id)
    rows = state.models.all().under(maker_id)
    Page(rows.page(wanted.from, wanted.limit, ((_, id), stored) => view(id, viewer.open(stored))))
  })
}

fn show(caller: SignedIn<Text>, request: Request, maker_id: Str, id: Str) -> ModelView {
  database.read(request, state => {
    view(id, access.viewer_for(state, caller, maker_id).find(state.models, id))
  })
}

// A repeat has the same effect and reply anyway, and no quota would limit the replies kept for
// keys.
fn withdraw(caller: SignedIn<Text>, request: Request, maker_id: Str, id: Str) -> Response {
  database.write(request, rules.caller(caller).ignore_idempotency_key(), (state, tx) => {
    viewer = access.writer_for(state, tx, maker_id, :manage_models)
    model = Model { ..viewer.find(state.models, id), is_withdrawn: true }
    state.models.put(viewer.key(id), viewer.seal(model))
    http.json_of(200, view(id, model))
  })
}
