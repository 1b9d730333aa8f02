// Carries a failure from one version of a television to the later ones that haven't run the test.
import ./history { History, is_failing, is_passing }

// Later versions have later ids.
pub fn is_earlier_version(one: History, other: History) -> Bool {
  one.television_id == other.television_id and one.model_id < other.model_id
}

pub spec fn has_result(history: History) -> Bool {
  is_failing(history.runs) or is_passing(history.runs)
}

// The source is failing, and no version since has a result that counts, up to and including `own`.
pub spec fn inherits_from(own: History, siblings: [History], source: History) -> Bool {
  is_earlier_version(source, own)
    and is_failing(source.runs)
    and not has_result(own)
    and every other in siblings {
      not (is_earlier_version(source, other)
        and is_earlier_version(other, own)
        and has_result(other))
    }
}

pub spec fn inherits(own: History, siblings: [History]) -> Bool {
  any source in siblings { inherits_from(own, siblings, source) }
}

// The id of the version whose failure this model inherits, if there is one.
pub fn inherited_failure(own: History, siblings: [History]) -> Text? {
  claim (result is not none) == inherits(own, siblings)
  claim every id: Text {
    (result == id) == any source in siblings {
      source.model_id == id and inherits_from(own, siblings, source)
    }
  }

  // Only a pass stops a failure from being handed down.
  claim every failed in siblings {
    is_cleared = any other in siblings {
      is_earlier_version(failed, other) and is_passing(other.runs)
    }

    if is_earlier_version(failed, own) and is_failing(failed.runs) and not is_cleared {
      has_result(own) or result is not none
    }
  }

  if own.deciding_run() is not none { return none }
  nearest_id = try siblings
    .filter_map(other => {
      is_source = is_earlier_version(other, own) and other.deciding_run() is not none
      if is_source { other.model_id } else { none }
    })
    .max()

  has_failed = siblings.any(other => {
    other.model_id == nearest_id and is_earlier_version(other, own) and other.has_failed()
  })

  if has_failed { nearest_id } else { none }
}

pub spec fn is_oldest_first(histories: [History]) -> Bool {
  every later in 0..histories.size {
    every earlier in 0..later { histories[earlier].model_id < histories[later].model_id }
  }
}

// The places of all the histories that inherit a failure. The plan needs these in one pass.
pub fn find_heirs(histories: [History]) -> Set<Size> {
  proved require is_oldest_first(histories)
  claim every device, history in histories { result.has(device) == inherits(history, histories) }

  var heirs = Set<Size>(), is_failing_so_far = Map<Text, Bool>()
  for device, history in histories {
    invariant every done in heirs { done < device }
    invariant every done in 0..device { heirs.has(done) == inherits(histories[done], histories) }
    invariant every television_id: Text {
      (is_failing_so_far.get(television_id) == true) == any source in 0..device {
        histories[source].television_id == television_id
          and is_failing(histories[source].runs)
          and every later in source + 1..device {
            histories[later].television_id != television_id or not has_result(histories[later])
          }
      }
    }

    if history.deciding_run() is some(run) {
      is_failing_so_far[history.television_id] = run.outcome == :failed
    } else if is_failing_so_far.get(history.television_id) == true {
      heirs.add(device)
    }
  }

  heirs
}
