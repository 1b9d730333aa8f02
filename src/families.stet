// Groups the models that can borrow a test's passes from each other.
import ./history { History }
import ./traits { has_values, is_exact_match, Tags, values_of }

// The devices that match each other on these tags. One that lacks a trait is a family by itself.
pub spec fn is_family(tags: Tags, histories: [History], family: [Size]) -> Bool {
  (every member in family { member < histories.size }) and every member in family {
    every other in 0..histories.size {
      family.has(other)
        == (other == member
          or is_exact_match(tags, histories[member].traits, histories[other].traits))
    }
  }
}

pub fn group(tags: Tags, histories: [History]) -> List<List<Size>> {
  claim every family in result { is_family(tags, histories, family) }
  claim every device in 0..histories.size {
    any family in result { family.has(device) }
  }

  var by_values = Map<List<Text>, List<Size>>(), loners = List<List<Size>>()
  for device, history in histories {
    invariant every values, family in by_values {
      every member in family {
        member < device and has_values(tags, histories[member].traits, values)
      }
    }

    invariant every done in 0..device {
      every values: List<Text> {
        if has_values(tags, histories[done].traits, values) {
          by_values.get(values) is some(family) and family.has(done)
        }
      }
    }

    invariant every family in loners { is_family(tags, histories, family) }
    invariant every done in 0..device {
      (any _, family in by_values { family.has(done) }) or any family in loners { family.has(done) }
    }

    if values_of(tags, history.traits) is some(values) {
      by_values.get_or_insert(values, []).push(device)
    } else {
      loners.push([device])
    }
  }

  by_values.values() + loners
}
