// The route that makes the next version of some televisions, as when they get new firmware.
import json { Json }
import server/http { Created, Reply, Request, Response, SignedIn }
import server/private_rows { read_as }
import server/saved_state { Tx }
import server/verbs { Verbs }
import ./access { Viewer }
import ./models { ModelView, NameHolders }
import ./records { Records, television_of }
import ./refusals
import ./state { database, Lineage, MakerTable, Model, ModelIndexes, State }
import ./traits { max_traits, Traits }
import ./wording { NewTraits }

pub fn add_routes(edit router: http.Router<Text>) {
  router.write("POST /makers/:maker_id/updates", update)
}

type ModelIds = List<Text>
  where 1 <= it.size <= 200 and Set.of(it).size == it.size, "must name 1 to 200 models, none twice"

data NewUpdate is Json { model_ids: ModelIds, traits: NewTraits, allow_new_traits: Bool = false }
data UpdateView is Json { models: List<ModelView> }

fn update(caller: SignedIn<Text>, request: Request, maker_id: Str, new: NewUpdate) -> Response {
  database.write(request, caller, (state, tx) => {
    viewer = access.writer_for(state, tx, maker_id, :manage_models)
    versions = draft(state, viewer, new) catch Refusal(refusal) { return refusal.respond() }
    models.check_room(state, viewer, versions.size)
    Created(UpdateView { models: save(edit state.models, viewer, versions, edit tx) }).respond()
  })
}

fn save(
  edit rows: MakerTable<Model, ModelIndexes>,
  viewer: Viewer,
  versions: [Model],
  edit tx: Tx,
) -> List<ModelView> {
  // Rule 9: each version is stored, and nothing else is added or rewritten.
  claim adds_only(old rows, rows, viewer.maker_id(), versions)
  claim every model in versions {
    any id: Text { is_added(old rows, rows, viewer.maker_id(), id, model) }
  }

  var views = List<ModelView>()
  for at, model in versions {
    invariant adds_only(old rows, rows, viewer.maker_id(), versions)
    invariant views.size == at and every done in 0..at {
      is_added(old rows, rows, viewer.maker_id(), views[done].id, versions[done])
    }

    id = tx.new_id()
    rows.insert(viewer.key(id), viewer.seal(model))
    views.push(models.view(id, model))
  }

  views
}

spec fn is_added(
  before: MakerTable<Model, ModelIndexes>,
  after: MakerTable<Model, ModelIndexes>,
  maker_id: Str,
  id: Str,
  model: Model,
) -> Bool {
  before.row((maker_id, id)) is none
    and after.row((maker_id, id)) is some(stored)
    and stored.owner == maker_id
    and stored.read(read_as(maker_id)) is some(it)
    and identical(it, model)
}

spec fn adds_only(
  before: MakerTable<Model, ModelIndexes>,
  after: MakerTable<Model, ModelIndexes>,
  maker_id: Str,
  versions: [Model],
) -> Bool {
  every owner_id: Text, id: Text {
    identical(after.row((owner_id, id)), before.row((owner_id, id)))
      or (owner_id == maker_id
        and any model in versions { is_added(before, after, maker_id, id, model) })
  }
}

// Returns the new versions in the order given, or fails for the first model that's at fault.
fn draft(state: State, viewer: Viewer, new: NewUpdate) -> List<Model> {
  spec records = Records { state, maker_id: viewer.maker_id() }
  claim if succeeds {
    result.size == new.model_ids.size and every at, id in new.model_ids {
      records.model(id) is some(model) and is_next_version(id, model, new.traits, result[at])
    }
  }

  var holders = NameHolders(state, viewer), versions = List<Model>()
  for at, id in new.model_ids {
    invariant versions.size == at and every done, done_id in new.model_ids[..at] {
      records.model(done_id) is some(it)
        and is_next_version(done_id, it, new.traits, versions[done])
    }

    model = viewer.find(state.models, id)
    if fault_of(state, viewer, holders, id, model, new) is some(fault) {
      fail Refusal { id, model, fault }
    }

    // So one update can't bring back two withdrawn televisions of the same name.
    holders.add(id, model)
    versions.push(next_version(id, model, new.traits))
  }

  versions
}

// It follows this model, and has the same name and traits apart from the new values.
spec fn is_next_version(id: Str, model: Model, values: Traits, next: Model) -> Bool {
  next.lineage is some(lineage)
    and lineage.previous_id == id
    and lineage.television_id == television_of(id, model)
    and lineage.version == (model.lineage?.version else 1) + 1
    and next.name == model.name
    and not next.is_withdrawn
    and every name: Text {
      next.traits.get(name) == (values.get(name) else model.traits.get(name))
    }
}

fn next_version(id: Str, model: Model, values: Traits) -> Model {
  claim is_next_version(id, model, values, result)

  var traits = copy model.traits
  for name, value in values {
    invariant every other: Text {
      is_set = values.has(other) and not _rest.has(other)
      traits.get(other) == if is_set { values.get(other) } else { model.traits.get(other) }
    }

    traits[name] = value
  }

  television_id = model.television_id(id)
  lineage = Lineage { television_id, previous_id: id, version: model.version() + 1 }
  Model { name: model.name, traits, lineage }
}

table Fault       | words: Str {
  superseded      | "has a later version"
  taken           | "is withdrawn, and another television has its name"
  unknown_trait   | "doesn't declare one of those traits"
  too_many_traits | "would have more than {max_traits} traits"
  no_change       | "already has those values"
}

// The first fault that fits this model.
fn fault_of(
  state: State,
  viewer: Viewer,
  holders: NameHolders,
  id: Str,
  model: Model,
  new: NewUpdate,
) -> Fault? {
  if state.models.count_by(it => it.previous, viewer.key(id)) > 0 { return :superseded }
  if model.is_withdrawn and holders.has_rival(id, model) { return :taken }

  gained = new.traits.count((name, _) => not model.traits.has(name))
  if gained > 0 and not new.allow_new_traits { return :unknown_trait }
  if model.traits.size + gained > max_traits { return :too_many_traits }
  if new.traits.all((name, value) => model.traits.get(name) == value) { return :no_change }
  none
}

data Refusal { id: Text, model: Model, fault: Fault }

fn Refusal.respond(self) -> Response {
  message = "{@model.name} (version {@model.version()}, id {@id}) {@fault.words}"
  refusals.conflict(message, code: @fault.name)
}
