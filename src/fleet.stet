// Gathers one maker's rows into the plain values that decisions are made from. Nothing derived is
// stored, so a new result or a changed tag takes effect at once.
import ./access { Viewer }
import ./carryover { Case }
import ./evidence { Dossier }
import ./history { Grant, History, Run }
import ./state { State, Test }
import ./traits { Traits }

pub data Device { name: Text, traits: Frozen<Traits>, is_withdrawn: Bool }

// A required test, with the histories of the models that have any on it, by model id.
pub data Trial { entry: Test, histories: Map<Text, History> = Map() }

// By model id and by test id, oldest first.
pub data Fleet {
  devices: Map<Text, Device> = Map(),
  trials: Map<Text, Trial> = Map(),
  retired_test_ids: Set<Text> = Set(),
}

pub fn load(state: State, viewer: Viewer) -> Fleet {
  var fleet = Fleet {}
  for (test_id, entry) in state.tests.all().to_list() {
    if entry.is_retired {
      fleet.retired_test_ids.add(test_id)
    } else {
      fleet.trials[test_id] = Trial { entry }
    }
  }

  for row in state.models.all().under(viewer.maker_id()) {
    model = viewer.open(row.value())
    fleet.devices[row.key().1] = Device {
      name: model.name,
      traits: Frozen.of(model.traits),
      is_withdrawn: model.is_withdrawn,
    }
  }

  // Ids sort in the order that they were made, which puts each history's runs in order.
  for row in state.results.all().under(viewer.maker_id()) {
    found = viewer.open(row.value())
    run = Run { id: row.key().1, outcome: found.outcome, review: found.review() }
    fleet.record(found.test_id, found.model_id, history => history.runs.push(run))
  }

  for row in state.waivers.all().under(viewer.maker_id()) {
    waiver = viewer.open(row.value())
    if waiver.revoked is not none { continue }
    grant = Grant { id: row.key().1, expires_at: waiver.expires_at }
    fleet.record(waiver.test_id, waiver.model_id, history => history.grants.push(grant))
  }

  fleet
}

// Does nothing for a retired test.
fn Fleet.record(edit self, test_id: Str, model_id: Str, add: fn(edit History)) {
  edit trial = @trials.get(test_id) else return
  if not trial.histories.has(model_id) {
    trial.histories[model_id] = blank_history(@devices, model_id)
  }

  add(edit trial.histories[model_id])
}

fn blank_history(devices: Map<Text, Device>, model_id: Str) -> History {
  device = devices.get(model_id) else panic("a model is never removed")
  History { model_id, traits: device.traits }
}

pub fn Fleet.history(self, trial: Trial, model_id: Str) -> History {
  trial.histories.get(model_id) else blank_history(@devices, model_id)
}

// One case for each required test.
pub fn Fleet.cases(self, model_id: Str) -> List<Case> {
  @trials.map((test_id, trial) => Case {
    test_id,
    test_name: trial.entry.name,
    tags: trial.entry.tags,
    own: @history(trial, model_id),
    siblings: trial.histories.values(),
  })
}

pub fn Fleet.dossier(self, model_id: Str) -> Dossier {
  Dossier {
    cases: @cases(model_id),
    retired_test_ids: @retired_test_ids,
    is_withdrawn: @devices[model_id].is_withdrawn,
  }
}
