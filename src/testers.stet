// Finds who could run a test for one family. Each device that needs a run is one of three kinds:
// - A self-tester has to run the test itself.
// - A borrower can use any sibling's pass, so the borrowers need one run between them.
// - Any other waits for a failing twin's retest.
part of needs

// Returns each self-tester's run, and then the borrowers' if none of those stands for it.
fn Survey.needs_in(self, family: [Size], needing_run: [Size], barred: Barred) -> List<Need> {
  proved require is_family(@tags, @histories, family) and @is_told_by(barred)
  proved require @tells_twins() and @are_needing_run(family, needing_run)
  claim every need in result { need.test_id == @test_id and @is_sound(need) }
  claim every device in needing_run { @is_listed(result, device) }

  if needing_run.is_empty() { return [] }
  self_testers = needing_run.filter(device => @needs_own_pass(device, barred))

  // With no self-tester, there's no retest to wait for. A device that lacks a tagged trait may
  // still have a failing twin, since that twin isn't in its family.
  borrowers = needing_run.filter(it => self_testers.is_empty() or @takes_any_pass(it, barred))
  proof @kinds_are_sound(family, needing_run, self_testers, borrowers)

  candidates = @candidates_for(family, borrowers, self_testers, barred)
  if candidates.is_empty() { return @own_runs(needing_run, self_testers, barred) }

  shared_run = Need { test_id: @test_id, candidates, covers: borrowers }
  if self_testers.is_empty() { return [shared_run] }

  others = needing_run.filter(device => not @takes_any_pass(device, barred))
  var needs = @own_runs(others, self_testers, barred)
  needs.push(shared_run)
  needs
}

// Whether the device is a self-tester: only a pass of its own will close its gap. One that has a
// pass pending doesn't wait for its twins' retests, nor an heir for an earlier version's.
fn Survey.needs_own_pass(self, device: Size, barred: Barred) -> Bool {
  history = @histories[device]
  history.has_failed()
    or barred.heirs.has(device)
    or barred.is_lasting(history.design, @is_available[device])
    or (history.awaits_verification() and barred.after_reviews.has(history.design))
}

// Whether a pass on any sibling would do for this device, which has none pending.
fn Survey.takes_any_pass(self, device: Size, barred: Barred) -> Bool {
  not barred.heirs.has(device) and not barred.after_reviews.has(@design(device))
}

// Who could be given the borrowers' run. It's nobody if a self-tester's own stands for it.
fn Survey.candidates_for(
  self,
  family: [Size],
  borrowers: [Size],
  self_testers: [Size],
  barred: Barred,
) -> List<Size> {
  proved require is_family(@tags, @histories, family) and @is_told_by(barred)
  proved require every tested in self_testers { tested < @histories.size }
  proved require @are_borrowers(family, borrowers)
  proved require borrowers.is_empty()
    or (any tested in self_testers { @is_available[tested] })
    or every device in family {
      if @is_available[device] and @has_gap(device) { borrowers.has(device) }
    }

  claim every tested in result { @is_fit(tested, borrowers) }
  claim if result.is_empty() and any device in borrowers { @is_available[device] } {
    any tested in self_testers { @is_available[tested] }
  }

  if borrowers.is_empty() or self_testers.any(device => @is_available[device]) { return [] }
  available = borrowers.filter(device => @is_available[device])
  if not available.is_empty() { return available }

  // Any that are left in the lab must be waived, or they'd need the run too.
  waived = family.filter(device => {
    fails_or_inherits = @histories[device].has_failed() or barred.heirs.has(device)
    @is_active[device] and @is_available[device] and not fails_or_inherits
  })

  if not waived.is_empty() { return waived }

  // Rule 7: a run that no available device can take stays on the plan.
  if self_testers.is_empty() { borrowers } else { [] }
}

// One need for each self-tester, which between them cover the rest of these devices.
fn Survey.own_runs(self, needing_run: [Size], self_testers: [Size], barred: Barred) -> List<Need> {
  proved require @is_told_by(barred) and every device in needing_run { @needs_run(device) }
  proved require @are_self_testers(needing_run, self_testers)
  proved require every device in needing_run {
    self_testers.has(device) or @can_follow(device, self_testers)
  }

  claim every need in result { need.test_id == @test_id and @is_sound(need) }
  claim every device in needing_run { @is_listed(result, device) }

  var by_tested = Map<Size, List<Size>>()
  for at, device in needing_run {
    invariant every tested, covers in by_tested {
      self_testers.has(tested)
        and every other in covers { needing_run.has(other) and @leads(tested, other) }
    }

    invariant every done in needing_run[..at] {
      if self_testers.has(done) {
        by_tested.get(done) is some(covers) and covers.has(done)
      } else {
        any _, covers in by_tested { covers.has(done) }
      }
    }

    tested = if @needs_own_pass(device, barred) {
      device
    } else {
      @self_tester_for(device, self_testers)
    }

    prove self_testers.has(tested) and @leads(tested, device)
    by_tested.get_or_insert(tested, []).push(device)
  }

  needs =
    by_tested.map((tested, covers) => Need { test_id: @test_id, candidates: [tested], covers })
  prove every _, covers in by_tested {
    any need in needs { need.test_id == @test_id and need.covers == covers }
  }

  needs
}

// A borrower goes with its first failing twin's retest, or else with the first run, on an available
// device if there is one.
fn Survey.self_tester_for(self, device: Size, self_testers: [Size]) -> Size {
  proved require device < @histories.size
    and every tested in self_testers { tested < @histories.size }
  claim self_testers.has(result)
  claim every twin in self_testers {
    if @design(twin) == @design(device) and is_failing(@histories[twin].runs) {
      @design(result) == @design(device) and is_failing(@histories[result].runs)
    }
  }

  claim @is_available[result]
    or (@design(result) == @design(device) and is_failing(@histories[result].runs))
    or every tested in self_testers { not @is_available[tested] }

  self_testers.first_where(it => @design(it) == @design(device) and @histories[it].has_failed())
    else self_testers.first_where(it => @is_available[it])
    else self_testers[0]
}
