// Gathers one maker's rows into the plain values that decisions are made from. Nothing derived is
// stored, so a new result or a changed tag takes effect at once.
part loading

import ./access { Viewer }
import ./carryover { Case }
import ./designs { Designs, numbers_decide_twins }
import ./evidence { Dossier }
import ./history { Grant, History, Run }
import ./records { is_in_order, Records, television_of }
import ./state { Model, State, Test }
import ./traits { Traits }

pub data Device {
  name: Text,
  television_id: Text,
  version: Int,
  traits: Frozen<Traits>,
  design: Size,
  is_withdrawn: Bool,
}

// A required test, with the histories of the models that have any on it, by model id.
pub data Trial { entry: Test, histories: Map<Text, History> = Map() }

// By model id and by test id, oldest first.
pub type Fleet {
  pub readonly devices: Map<Text, Device>,
  pub readonly trials: Map<Text, Trial>,
  retired_test_ids: Set<Text>,
}
  claim designs_tell_twins(@devices) and is_in_id_order(@devices)

  // A history is filed under its own model, and has that model's traits.
  claim every _, trial in @trials {
    every model_id, history in trial.histories { is_history_of(@devices, model_id, history) }
  }

spec fn is_history_of(devices: Map<Text, Device>, model_id: Str, history: History) -> Bool {
  history.model_id == model_id
    and devices.get(model_id) is some(device)
    and identical(history.traits, device.traits)
    and history.design == device.design
    and history.television_id == device.television_id
}

spec fn Fleet.runs(self, model_id: Str, test_id: Str) -> [Run] {
  trial = @trials.get(test_id) else return []
  if trial.histories.get(model_id) is some(history) { history.runs } else { [] }
}

spec fn Fleet.grants(self, model_id: Str, test_id: Str) -> [Grant] {
  trial = @trials.get(test_id) else return []
  if trial.histories.get(model_id) is some(history) { history.grants } else { [] }
}

// It has every test and each of the maker's models, as they're stored, and no others.
spec fn Fleet.has_catalog_of(self, records: Records) -> Bool {
  has_tests = every id: Text {
    @trials.get(id)?.entry == records.required_test(id)
      and @retired_test_ids.has(id) == records.is_retired(id)
  }

  has_tests and every id: Text { is_device_of(id, records.model(id), @devices.get(id)) }
}

spec fn is_device_of(id: Str, stored: Model?, loaded: Device?) -> Bool {
  model = stored else return loaded is none
  loaded is some(device)
    and identical(device.traits.value, model.traits)
    and device.is_withdrawn == model.is_withdrawn
    and device.television_id == television_of(id, model)
}

spec fn is_in_id_order(devices: Map<Text, Device>) -> Bool {
  devices.keys().strictly_sorted((a, b) => a < b)
}

spec fn designs_tell_twins(devices: Map<Text, Device>) -> Bool {
  every _, a in devices {
    every _, b in devices { (a.design == b.design) == (a.traits.value == b.traits.value) }
  }
}

// On each required test, it also has each model's own results and waivers, and no others.
pub spec fn Fleet.mirrors(self, records: Records) -> Bool {
  @has_catalog_of(records) and every model_id: Text, test_id: Text {
    if @trials.has(test_id) {
      records.has_runs(model_id, test_id, @runs(model_id, test_id))
        and records.has_grants(model_id, test_id, @grants(model_id, test_id))
    }
  }
}

fn blank_history(devices: Map<Text, Device>, model_id: Str) -> History {
  device = devices.get(model_id) else panic("a model is never removed")
  History {
    model_id,
    television_id: device.television_id,
    traits: device.traits,
    design: device.design,
  }
}

pub fn Fleet.history(self, trial: Trial, model_id: Str) -> History {
  trial.histories.get(model_id) else blank_history(@devices, model_id)
}

// All that coverage and certificates are decided from.
pub fn dossier(state: State, viewer: Viewer, model_id: Str) -> Dossier {
  spec records = Records { state, maker_id: viewer.maker_id() }
  claim records.has_dossier(model_id, result)

  fleet = load(state, viewer)
  Dossier {
    cases: fleet.trials.map((test_id, _) => fleet.case(test_id, model_id)),
    retired_test_ids: fleet.retired_test_ids,
    is_withdrawn: fleet.devices[model_id].is_withdrawn,
  }
}

fn Fleet.case(self, test_id: Str, model_id: Str) -> Case {
  claim result.test_id == test_id
  claim every records: Records {
    if @mirrors(records) { records.has_case(model_id, result) }
  }

  trial = @trials[test_id]
  Case {
    test_id,
    test_name: trial.entry.name,
    tags: trial.entry.tags,
    own: @history(trial, model_id),
    siblings: trial.histories.values(),
  }
}
