// The routes for the television models that a maker submits.
import error
import json { Json }
import server/http { Created, Reply, Request, Response, SignedIn }
import server/rules
import server/verbs { Verbs }
import ./access { Viewer }
import ./paging { Page, Paging }
import ./state { database, Model, State }
import ./traits { Traits }
import ./wording { NewName, NewTraits }

const max_models = 1_000

pub fn add_routes(edit router: http.Router<Text>) {
  router.write("POST /makers/:maker_id/models", submit)
  router.read("GET /makers/:maker_id/models", list)
  router.read("GET /makers/:maker_id/models/:id", show)
  router.read("GET /makers/:maker_id/models/:id/versions", list_versions)
  router.write("POST /makers/:maker_id/models/:id/withdraw", withdraw)
}

pub data ModelView is Json {
  id: Text,
  name: Text,
  version: Int,
  updated_from: Text?,
  traits: Traits,
  is_withdrawn: Bool,
}

pub fn view(id: Str, model: Model) -> ModelView {
  Model { name, traits, is_withdrawn, lineage } = model
  (version, updated_from) = (model.version(), lineage?.previous_id)
  ModelView { id, name, version, updated_from, traits, is_withdrawn }
}

data NewModel is Json { name: NewName, traits: NewTraits }

fn submit(caller: SignedIn<Text>, request: Request, maker_id: Str, new: NewModel) -> Response {
  database.write(request, caller, (state, tx) => {
    viewer = access.writer_for(state, tx, maker_id, :manage_models)
    check_room(state, viewer, 1)
    if NameHolders(state, viewer).has(new.name) {
      fail error.conflict("one of your models already has that name", code: "taken")
    }

    (id, model) = (tx.new_id(), Model { name: new.name, traits: new.traits })
    state.models.insert(viewer.key(id), viewer.seal(model))
    Created(view(id, model)).respond()
  })
}

// Fails unless the maker's quota has room for this many more models.
pub fn check_room(state: State, viewer: Viewer, count: Size) {
  if state.models.count_under(viewer.maker_id()) > max_models - count {
    fail error.conflict("a maker can submit at most {max_models} models", code: "quota")
  }
}

// The ids of one maker's televisions that hold each name, by its key.
pub type NameHolders { by_key: Map<Text, Set<Text>> = Map() }

// A withdrawn version holds its name if it has results, so that it can't come back without them.
pub fn NameHolders.new(state: State, viewer: Viewer) -> NameHolders {
  var holders = NameHolders {}
  for row in state.models.all().under(viewer.maker_id()) {
    model = viewer.open(row.value())
    if model.is_withdrawn and state.results.count_by(it => it.model, row.key()) == 0 { continue }
    holders.add(row.key().1, model)
  }

  holders
}

// Has this model's television hold its name.
pub fn NameHolders.add(edit self, id: Str, model: Model) {
  @by_key.get_or_insert(wording.name_key(model.name), Set()).add(model.television_id(id))
}

fn NameHolders.has(self, name: Str) -> Bool { @by_key.has(wording.name_key(name)) }

// Whether another television holds this model's name.
pub fn NameHolders.has_rival(self, id: Str, model: Model) -> Bool {
  namesakes = @by_key.get(wording.name_key(model.name)) else return false
  namesakes.any(other => other != model.television_id(id))
}

fn list(
  caller: SignedIn<Text>,
  request: Request,
  maker_id: Str,
  wanted: Paging,
) -> Page<ModelView> {
  database.read(request, state => {
    viewer = access.viewer_for(state, caller, maker_id)
    rows = state.models.all().under(maker_id)
    Page(rows.page(wanted.from, wanted.limit, ((_, id), stored) => view(id, viewer.open(stored))))
  })
}

fn show(caller: SignedIn<Text>, request: Request, maker_id: Str, id: Str) -> ModelView {
  database.read(request, state => {
    view(id, access.viewer_for(state, caller, maker_id).find(state.models, id))
  })
}

fn list_versions(
  caller: SignedIn<Text>,
  request: Request,
  maker_id: Str,
  id: Str,
  wanted: Paging,
) -> Page<ModelView> {
  database.read(request, state => {
    viewer = access.viewer_for(state, caller, maker_id)
    television_id = viewer.find(state.models, id).television_id(id)
    rows = state.models.all_with_key(it => it.television, viewer.key(television_id))
    Page(rows.page(wanted.from, wanted.limit, (key, stored) => view(key.1, viewer.open(stored))))
  })
}

// A repeat has the same effect and reply anyway, and no quota would limit the replies kept for
// keys.
fn withdraw(caller: SignedIn<Text>, request: Request, maker_id: Str, id: Str) -> Response {
  database.write(request, rules.caller(caller).ignore_idempotency_key(), (state, tx) => {
    viewer = access.writer_for(state, tx, maker_id, :manage_models)
    model = Model { ..viewer.find(state.models, id), is_withdrawn: true }
    state.models.put(viewer.key(id), viewer.seal(model))
    http.json_of(200, view(id, model))
  })
}
