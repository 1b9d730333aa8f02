// What the steps of working out a plan tell each other, on the way to src/survey.stet's promise.
part of needs

spec fn Survey.are_uncovered(self, family: [Size], uncovered: [Size]) -> Bool {
  every device: Size {
    uncovered.has(device) == (family.has(device) and device < @histories.size and @has_gap(device))
  }
}

spec fn Survey.are_needing_run(self, family: [Size], needing_run: [Size]) -> Bool {
  every device: Size {
    needing_run.has(device) == (family.has(device) and @needs_run(device))
  }
}

spec fn Survey.are_self_testers(self, needing_run: [Size], self_testers: [Size]) -> Bool {
  every device: Size {
    self_testers.has(device)
      == (needing_run.has(device)
        and (@fails_or_inherits(device) or @needs_unplanned_retest(device)))
  }
}

spec fn Survey.are_borrowers(self, family: [Size], borrowers: [Size]) -> Bool {
  every device in borrowers {
    family.has(device)
      and @needs_run(device)
      and not @can_wait_for_twins(device)
      and every tested in family { @settles(tested, device) }
  }
}

spec fn Survey.leads(self, tested: Size, device: Size) -> Bool {
  @settles(tested, device) and (@is_available[tested] or not @is_available[device])
}

// One of these runs would settle the device, and is in the lab if the device is.
spec fn Survey.can_follow(self, device: Size, self_testers: [Size]) -> Bool {
  (every tested in self_testers { @are_alike(device, tested) })
    and any tested in self_testers { @leads(tested, device) }
}

// Any sibling's pass would settle the borrowers, and the self-testers' runs would settle the rest.
proof fn Survey.kinds_are_sound(
  self,
  family: [Size],
  needing_run: [Size],
  self_testers: [Size],
  borrowers: [Size],
) {
  require is_family(@tags, @histories, family), @tells_twins()
  require @are_needing_run(family, needing_run), @are_self_testers(needing_run, self_testers)
  require every device: Size {
    borrowers.has(device)
      == (needing_run.has(device)
        and (self_testers.is_empty() or not (@fails_or_inherits(device) or @needs_retest(device))))
  }

  claim @are_borrowers(family, borrowers)
  claim every device in needing_run {
    self_testers.has(device) or borrowers.has(device) or @can_follow(device, self_testers)
  }

  claim every device in needing_run {
    if @is_available[device] {
      borrowers.has(device) or any tested in self_testers { @is_available[tested] }
    }
  }

  claim if not borrowers.is_empty() {
    every device in family { not @is_settled_by_pending(device) }
  }

  claim every device in borrowers {
    has_run_in_lab = any tested in self_testers { @is_available[tested] }
    if has_run_in_lab or not (self_testers.is_empty() or @is_available[device]) {
      @can_follow(device, self_testers)
    }
  }

  prove every device in needing_run {
    if @can_wait_for_twins(device) {
      any twin in self_testers { @is_twin_to_retest(twin, device) }
    }
  }
}
