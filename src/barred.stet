// Finds who can't borrow a test's passes, in one walk over a maker's devices.
part of needs

// The devices that can't borrow because they inherit a failure, and the designs that can't because
// a device of theirs is failing.
data Barred {
  heirs: Set<Size>,
  today: Set<Size> = Set(),
  after_reviews: Set<Size> = Set(),            // even once the pending passes are verified
  after_retests: Set<Size> = Set(),            // even once the plan's retests have passed too
  after_available_retests: Set<Size> = Set(),  // if only the available devices' retests pass
}

// Whether a device of this design is still barred after the retests that it can count on.
fn Barred.is_lasting(self, design: Size, is_available: Bool) -> Bool {
  if is_available { @after_available_retests.has(design) } else { @after_retests.has(design) }
}

spec fn Survey.is_told_by(self, barred: Barred) -> Bool {
  every device, history in @histories {
    barred.heirs.has(device) == inherits(history, @histories)
      and (barred.heirs.has(device) or barred.today.has(history.design))
        == is_barred(history, @histories)
      and barred.after_reviews.has(history.design) == @needs_retest(device)
      and barred.is_lasting(history.design, @is_available[device])
        == @needs_unplanned_retest(device)
  }
}

fn Survey.barred(self) -> Barred {
  proved require is_oldest_first(@histories)
  claim @is_told_by(result)

  var barred = Barred { heirs: find_heirs(@histories) }
  for device, history in @histories {
    invariant every design: Size {
      barred.today.has(design) == any twin in 0..device {
        @design(twin) == design and is_failing(@histories[twin].runs)
      }
    }

    invariant every design: Size {
      barred.after_reviews.has(design)
        == any twin in 0..device { @design(twin) == design and @is_twin_to_retest(twin, twin) }
    }

    invariant every design: Size {
      barred.after_retests.has(design) == any twin in 0..device {
        @design(twin) == design and @is_twin_to_retest(twin, twin) and not @has_gap(twin)
      }
    }

    invariant every design: Size {
      barred.after_available_retests.has(design) == any twin in 0..device {
        @design(twin) == design
          and @is_twin_to_retest(twin, twin)
          and not (@has_gap(twin) and @is_available[twin])
      }
    }

    if not history.has_failed() { continue }
    barred.today.add(history.design)
    if history.awaits_verification() { continue }
    barred.after_reviews.add(history.design)
    is_retested = @is_active[device] and history.grant_in_force(@now) is none
    if not is_retested { barred.after_retests.add(history.design) }
    if not (is_retested and @is_available[device]) {
      barred.after_available_retests.add(history.design)
    }
  }

  barred
}
