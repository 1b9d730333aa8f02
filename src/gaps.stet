// Works out which tests still have to be run for a maker, once all that can be is borrowed.
import ./carryover { standing }
import ./fleet { Fleet }
import ./history { History }
import ./shortlist { Candidates }
import ./traits { has_values, is_exact_match, Tags, values_of }

// A pass of this test on any of the candidates would settle it for every device in `covers`.
// Devices are numbered by their place in `Fleet.devices`.
pub data Gap { test_id: Text, candidates: Candidates, covers: List<Size> }

// `awaited` counts the pending passes that stand in for a gap, so that no test is run twice.
pub data Outstanding { gaps: List<Gap> = [], awaited: Int = 0 }

pub fn find(fleet: Fleet, now: Moment) -> Outstanding {
  is_active = fleet.devices.map((_, device) => not device.is_withdrawn)
  var outstanding = Outstanding {}
  for test_id, trial in fleet.trials {
    histories = fleet.devices.map((model_id, _) => fleet.history(trial, model_id))
    for family in families(trial.entry.tags, histories) {
      lenders = lenders_in(family, histories)
      var failing = List<Size>(), untested = List<Size>()
      for device in family.filter(member => is_active[member]) {
        match standing(trial.entry.tags, histories[device], lenders, now) {
          :failed(_) => failing.push(device)
          :untested => untested.push(device)
          :passed(_) | :borrowed(_) | :waived(_, _) => {}
        }
      }

      awaiting = Set.of(family.filter(device => histories[device].awaits_verification()))
      outstanding.add_family(test_id, failing, untested, awaiting)
    }
  }

  outstanding
}

// The devices that match this one on these tags. One that lacks a trait is a family by itself.
spec fn is_family(tags: Tags, histories: [History], family: [Size]) -> Bool {
  (every member in family { member < histories.size }) and every member in family {
    every other in 0..histories.size {
      family.has(other)
        == (other == member
          or is_exact_match(tags, histories[member].traits, histories[other].traits))
    }
  }
}

fn families(tags: Tags, histories: [History]) -> List<List<Size>> {
  claim every family in result { is_family(tags, histories, family) }
  claim every device in 0..histories.size {
    any family in result { family.has(device) }
  }

  var by_values = Map<List<Text>, List<Size>>(), loners = List<List<Size>>()
  for device, history in histories {
    invariant every values, family in by_values {
      every member in family {
        member < device and has_values(tags, histories[member].traits, values)
      }
    }

    invariant every done in 0..device {
      every values: List<Text> {
        if has_values(tags, histories[done].traits, values) {
          by_values.get(values) is some(family) and family.has(done)
        }
      }
    }

    invariant every family in loners { is_family(tags, histories, family) }
    invariant every done in 0..device {
      (any _, family in by_values { family.has(done) }) or any family in loners { family.has(done) }
    }

    if values_of(tags, history.traits) is some(values) {
      by_values.get_or_insert(values, []).push(device)
    } else {
      loners.push([device])
    }
  }

  prove every _, family in by_values { is_family(tags, histories, family) }
  by_values.values() + loners
}

fn lenders_in(family: [Size], histories: [History]) -> List<History> {
  family.filter_map(device => {
    if histories[device].deciding_run()?.outcome == :passed { histories[device] } else { none }
  })
}

// A failing device can only be cleared by its own retest. The untested ones need one pass between
// them, which a retest or a pending pass already supplies.
fn Outstanding.add_family(
  edit self,
  test_id: Str,
  failing: [Size],
  take untested: List<Size>,
  awaiting: Set<Size>,
) {
  if not awaiting.is_empty() {
    awaited_retests = failing.count(device => awaiting.has(device))
    @awaited += if untested.is_empty() { awaited_retests } else { max(awaited_retests, 1) }
    untested.clear()
  }

  for device in failing.filter(member => not awaiting.has(member)) {
    untested.push(device)
    @gaps.push(Gap { test_id, candidates: [device], covers: replace(edit untested, []) })
  }

  if not untested.is_empty() {
    @gaps.push(Gap { test_id, candidates: untested, covers: untested })
  }
}
