// The route that makes the next version of some televisions, as when they get new firmware.
import json { Json }
import server/http { Created, Reply, Request, Response, SignedIn }
import server/verbs { Verbs }
import ./access { Viewer }
import ./models { ModelView }
import ./state { database, Lineage, Model, State }
import ./traits { Traits }
import ./wording { NewTraits }

pub fn add_routes(edit router: http.Router<Text>) {
  router.write("POST /makers/:maker_id/updates", update)
}

type ModelIds = List<Text>
  where 1 <= it.size <= 200 and Set.of(it).size == it.size, "must name 1 to 200 models, none twice"

data NewUpdate is Json { model_ids: ModelIds, traits: NewTraits }
data UpdateView is Json { models: List<ModelView> }

fn update(caller: SignedIn<Text>, request: Request, maker_id: Str, new: NewUpdate) -> Response {
  database.write(request, caller, (state, tx) => {
    viewer = access.writer_for(state, tx, maker_id, :manage_models)
    versions = draft(state, viewer, new) catch Refusal(refusal) { return refusal.respond() }
    models.check_room(state, viewer, versions.size)

    var views = List<ModelView>()
    for model in versions {
      id = tx.new_id()
      state.models.insert(viewer.key(id), viewer.seal(model))
      views.push(models.view(id, model))
    }

    Created(UpdateView { models: views }).respond()
  })
}

// Returns the new versions in the order given, or fails for the first model that's at fault.
fn draft(state: State, viewer: Viewer, new: NewUpdate) -> List<Model> {
  var holders = models.name_holders(state, viewer), versions = List<Model>()
  for id in new.model_ids {
    model = viewer.find(state.models, id)
    edit namesakes = holders.get_or_insert(wording.name_key(model.name), Set())
    fault = fault_of(
      is_superseded: state.models.count_by(it => it.previous, viewer.key(id)) > 0,
      is_withdrawn: model.is_withdrawn,
      is_name_held: namesakes.any(other => other != model.television_id(id)),
      declares_all: new.traits.all((name, _) => model.traits.has(name)),
      has_values: new.traits.all((name, value) => model.traits.get(name) == value),
    )
    if fault is some(it) { fail Refusal { id, model, fault: it } }

    // So one update can't bring back two withdrawn televisions of the same name.
    namesakes.add(model.television_id(id))
    versions.push(next_version(id, model, new.traits))
  }

  versions
}

fn next_version(id: Str, model: Model, values: Traits) -> Model {
  var traits = copy model.traits
  for name, value in values { traits[name] = value }
  television_id = model.television_id(id)
  lineage = Lineage { television_id, previous_id: id, version: model.version() + 1 }
  Model { name: model.name, traits, lineage }
}

table Fault     | words: Str {
  superseded    | "has a later version"
  taken         | "is withdrawn, and another television has its name"
  unknown_trait | "doesn't declare one of those traits"
  no_change     | "already has those values"
}

table fault_of(
  is_superseded: Bool,
  is_withdrawn: Bool,
  is_name_held: Bool,
  declares_all: Bool,
  has_values: Bool,
) -> Fault? {
  true | _    | _    | _     | _    => :superseded
  _    | true | true | _     | _    => :taken
  _    | _    | _    | false | _    => :unknown_trait
  _    | _    | _    | _     | true => :no_change
  _    | _    | _    | _     | _    => none
}

data Refusal { id: Text, model: Model, fault: Fault }
data RefusalView is Json { error: Text, message: Text }

// An `error.Error`'s message is logged, and so can't have a maker's name for its model.
fn Refusal.respond(self) -> Response {
  message = "{@model.name} (version {@model.version()}, id {@id}) {@fault.words}"
  http.json(409, json.encode(RefusalView { error: @fault.name, message }))
}
