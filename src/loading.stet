// Reads a Fleet from the store, in one pass over each table.
part of fleet

pub fn load(state: State, viewer: Viewer) -> Fleet {
  claim result.mirrors(Records { state, maker_id: viewer.maker_id() })

  (trials, retired_test_ids) = load_tests(state)
  var fleet = Fleet { devices: load_devices(state, viewer), trials, retired_test_ids }
  fleet.load_results(state, viewer)
  fleet.load_waivers(state, viewer)
  fleet
}

// Returns the required tests, and the ids of the retired ones.
fn load_tests(state: State) -> (Map<Text, Trial>, Set<Text>) {
  claim every id: Text {
    is_filed(state.tests.row(id), result.0.get(id), result.1.has(id))
  }

  var trials = Map<Text, Trial>(), retired = Set<Text>()
  for row in state.tests.all() {
    invariant every id: Text {
      done = if _rest.rows_left().has(id) { none } else { state.tests.row(id) }
      is_filed(done, trials.get(id), retired.has(id))
    }

    (test_id, entry) = (row.key(), row.value())
    if entry.is_retired { retired.add(test_id) } else { trials[test_id] = Trial { entry } }
  }

  (trials, retired)
}

spec fn is_filed(stored: Test?, trial: Trial?, is_retired: Bool) -> Bool {
  is_retired == (stored?.is_retired == true) and match trial {
    some(it) => not is_retired and stored == it.entry and it.histories.is_empty()
    none => is_retired or stored is none
  }
}

fn load_devices(state: State, viewer: Viewer) -> Map<Text, Device> {
  spec records = Records { state, maker_id: viewer.maker_id() }
  claim every id: Text { is_device_of(id, records.model(id), result.get(id)) }
  claim designs_tell_twins(result) and is_in_id_order(result)

  var devices = Map<Text, Device>(), designs = Designs()
  for row in state.models.all().under(viewer.maker_id()) {
    invariant every id: Text {
      _rest.rows_left().has((records.maker_id, id))
        or is_device_of(id, records.model(id), devices.get(id))
    }

    invariant is_in_id_order(devices) and every id: Text {
      if _rest.rows_left().has((records.maker_id, id)) {
        every done, _ in devices { done < id }
      }
    }

    invariant every _, device in devices { designs.has(device.traits.value, device.design) }

    model = viewer.open(row.value())
    devices[row.key().1] = Device {
      name: model.name,
      television_id: model.television_id(row.key().1),
      version: model.version(),
      traits: Frozen.of(model.traits),
      design: designs.number_of(model.traits),
      is_withdrawn: model.is_withdrawn,
    }
  }

  prove every _, a in devices {
    every _, b in devices { (a.design == b.design) == (a.traits.value == b.traits.value) }
  } by {
    numbers_decide_twins(designs, a.traits.value, a.design, b.traits.value, b.design)
  }

  devices
}

// Ids sort in the order that they were made, which puts each history's runs in order.
fn Fleet.load_results(edit self, state: State, viewer: Viewer) {
  spec records = Records { state, maker_id: viewer.maker_id() }
  proved require every model_id: Text, test_id: Text { @runs(model_id, test_id).is_empty() }
  claim @has_same_catalog(old self) and @has_same_grants(old self)
  claim every model_id: Text, test_id: Text {
    if @trials.has(test_id) {
      records.has_runs(model_id, test_id, @runs(model_id, test_id))
    }
  }

  for row in state.results.all().under(viewer.maker_id()) {
    invariant @has_same_catalog(old self) and @has_same_grants(old self)
    invariant every model_id: Text, test_id: Text {
      every run in @runs(model_id, test_id) { records.run(model_id, test_id, run.id) == run }
    }

    invariant every model_id: Text, test_id: Text, id: Text {
      if _rest.rows_left().has((records.maker_id, id)) {
        every run in @runs(model_id, test_id) { run.id < id }
      } else if @trials.has(test_id) and records.run(model_id, test_id, id) is some(run) {
        @runs(model_id, test_id).has(run)
      }
    }

    invariant every model_id: Text, test_id: Text { is_in_order(@runs(model_id, test_id)) }

    found = viewer.open(row.value())
    run = Run { id: row.key().1, outcome: found.outcome, review: found.review() }
    @add_run(found.model_id, found.test_id, run)
  }
}

fn Fleet.load_waivers(edit self, state: State, viewer: Viewer) {
  spec records = Records { state, maker_id: viewer.maker_id() }
  proved require every model_id: Text, test_id: Text { @grants(model_id, test_id).is_empty() }
  claim @has_same_catalog(old self) and @has_same_runs(old self)
  claim every model_id: Text, test_id: Text {
    if @trials.has(test_id) {
      records.has_grants(model_id, test_id, @grants(model_id, test_id))
    }
  }

  for row in state.waivers.all().under(viewer.maker_id()) {
    invariant @has_same_catalog(old self) and @has_same_runs(old self)
    invariant every model_id: Text, test_id: Text {
      every grant in @grants(model_id, test_id) {
        records.grant(model_id, test_id, grant.id) == grant
      }
    }

    invariant every model_id: Text, test_id: Text, id: Text {
      if @trials.has(test_id) and records.grant(model_id, test_id, id) is some(grant) {
        @grants(model_id, test_id).has(grant) or _rest.rows_left().has((records.maker_id, id))
      }
    }

    waiver = viewer.open(row.value())
    if waiver.revoked is not none { continue }
    grant = Grant { id: row.key().1, expires_at: waiver.expires_at }
    @add_grant(waiver.model_id, waiver.test_id, grant)
  }
}

spec fn Fleet.has_same_catalog(self, other: Fleet) -> Bool {
  identical(@devices, other.devices)
    and identical(@retired_test_ids, other.retired_test_ids)
    and every id: Text { @trials.get(id)?.entry == other.trials.get(id)?.entry }
}

spec fn Fleet.has_same_runs(self, other: Fleet) -> Bool {
  every model_id: Text, test_id: Text { @runs(model_id, test_id) == other.runs(model_id, test_id) }
}

spec fn Fleet.has_same_grants(self, other: Fleet) -> Bool {
  every model_id: Text, test_id: Text {
    @grants(model_id, test_id) == other.grants(model_id, test_id)
  }
}

fn Fleet.add_run(edit self, model_id: Str, test_id: Str, take run: Run) {
  claim @has_same_catalog(old self) and @has_same_grants(old self)
  claim every model: Text, on: Text {
    was = (old self).runs(model, on)
    is_added = model == model_id and on == test_id and @trials.has(on)
    @runs(model, on) == if is_added { was + [old run] } else { was }
  }

  @record(test_id, model_id, history => history.runs.push(run))
}

fn Fleet.add_grant(edit self, model_id: Str, test_id: Str, take grant: Grant) {
  claim @has_same_catalog(old self) and @has_same_runs(old self)
  claim every model: Text, on: Text {
    was = (old self).grants(model, on)
    is_added = model == model_id and on == test_id and @trials.has(on)
    @grants(model, on) == if is_added { was + [old grant] } else { was }
  }

  @record(test_id, model_id, history => history.grants.push(grant))
}

// Does nothing for a retired test.
inline fn Fleet.record(edit self, test_id: Str, model_id: Str, add: fn(edit History)) {
  edit trial = @trials.get(test_id) else return
  if not trial.histories.has(model_id) {
    trial.histories[model_id] = blank_history(@devices, model_id)
  }

  add(edit trial.histories[model_id])
}
