// Works out which tests still have to be run for a maker, once all that can be is borrowed.
import ./carryover { is_barred, is_covered, standing }
import ./families { is_family }
import ./fleet { Fleet }
import ./history { design_tells_twins, has_pending_pass, History, is_failing }
import ./inheritance { find_heirs, inherits, is_oldest_first }
import ./records { Records }
import ./shortlist { Candidates }
import ./traits { is_exact_match, Tags }

// One run that the plan needs: a pass of this test on any of the candidates would close the gap of
// every device in `covers`. Devices are numbered by their place in `Fleet.devices`.
pub data Need { test_id: Text, candidates: Candidates, covers: List<Size> }

// `awaited` counts the pending passes that take the place of a run, so that no test is run twice.
pub data Outstanding { needs: List<Need> = [], awaited: Int = 0 }

// One test across all of a maker's devices.
pub data Survey {
  test_id: Text,
  tags: Tags,
  histories: List<History>,
  is_active: List<Bool>,
  is_available: List<Bool>,
  now: Moment,
} where histories.size == is_active.size and histories.size == is_available.size

pub spec fn Survey.tells_twins(self) -> Bool {
  every a in @histories {
    every b in @histories { design_tells_twins(a, b) }
  }
}

pub spec fn Survey.has_gap(self, device: Size) -> Bool {
  @is_active[device] and not is_covered(@tags, @histories[device], @histories, @now)
}

// The device is failing or inherits a failure, so the plan looks to no other's pass for it.
pub spec fn Survey.fails_or_inherits(self, device: Size) -> Bool {
  is_failing(@histories[device].runs) or inherits(@histories[device], @histories)
}

// The first device is the second or its twin, and has a failure that no pending pass would clear.
pub spec fn Survey.is_twin_to_retest(self, twin: Size, device: Size) -> Bool {
  @histories[twin].design == @histories[device].design
    and is_failing(@histories[twin].runs)
    and not has_pending_pass(@histories[twin].runs)
}

// The device can't borrow until it or a twin has passed a retest.
pub spec fn Survey.needs_retest(self, device: Size) -> Bool {
  any twin in 0..@histories.size { @is_twin_to_retest(twin, device) }
}

// One of those retests won't be on the plan, because that twin is withdrawn or waived. Nor does
// an available device count on an unavailable twin's retest.
pub spec fn Survey.needs_unplanned_retest(self, device: Size) -> Bool {
  any twin in 0..@histories.size {
    @is_twin_to_retest(twin, device)
      and (not @has_gap(twin) or (@is_available[device] and not @is_available[twin]))
  }
}

pub spec fn Survey.are_alike(self, device: Size, other: Size) -> Bool {
  is_exact_match(@tags, @histories[device].traits, @histories[other].traits)
}

// A new pass on the first device would cover the second, once the second's failing twins have
// passed their own retests.
pub spec fn Survey.settles(self, tested: Size, device: Size) -> Bool {
  tested == device
    or (not @fails_or_inherits(device)
      and not @needs_unplanned_retest(device)
      and @are_alike(device, tested)
      and (not @needs_retest(device) or @is_twin_to_retest(tested, device)))
}

// Its twins' retests, along with the pending passes, would let it borrow.
pub spec fn Survey.can_wait_for_twins(self, device: Size) -> Bool {
  not @fails_or_inherits(device)
    and @needs_retest(device)
    and not @needs_unplanned_retest(device)
    and @are_alike(device, device)
}

pub spec fn Survey.is_settled_by_pending(self, device: Size) -> Bool {
  has_pending_pass(@histories[device].runs)
    or (not @fails_or_inherits(device)
      and not @needs_retest(device)
      and any tested in 0..@histories.size {
        has_pending_pass(@histories[tested].runs) and @are_alike(device, tested)
      })
}

// The device has a gap that no pending pass would close, other than an earlier version's.
pub spec fn Survey.needs_run(self, device: Size) -> Bool {
  device < @histories.size and @has_gap(device) and not @is_settled_by_pending(device)
}

// The lab has the device, and it isn't withdrawn or excused from a failure, its own or inherited.
pub spec fn Survey.can_be_asked(self, device: Size) -> Bool {
  device < @histories.size
    and @is_available[device]
    and @is_active[device]
    and (@has_gap(device) or not @fails_or_inherits(device))
}

pub spec fn Survey.has_stand_in(self, device: Size) -> Bool {
  any other in 0..@histories.size { @can_be_asked(other) and @settles(other, device) }
}

// The device's pass would settle all of `covers`. It's one of them that couldn't wait for its twins
// instead, or else stands in for unavailable ones. If it's unavailable itself, no available device
// depends on it or could take its place.
pub spec fn Survey.is_fit(self, tested: Size, covers: [Size]) -> Bool {
  are_all_unavailable = every device in covers { not @is_available[device] }
  is_stand_in = are_all_unavailable and @can_be_asked(tested) and not @has_gap(tested)
  (if covers.has(tested) { not @can_wait_for_twins(tested) } else { is_stand_in })
    and (every device in covers { @settles(tested, device) })
    and (@is_available[tested] or (are_all_unavailable and not @has_stand_in(tested)))
}

// It covers only devices that need a run, and any of its candidates is fit for that run.
pub spec fn Survey.is_sound(self, need: Need) -> Bool {
  need.covers.size > 0
    and (every device in need.covers { @needs_run(device) })
    and every tested in need.candidates { @is_fit(tested, need.covers) }
}

pub spec fn Survey.is_listed(self, needs: [Need], device: Size) -> Bool {
  any need in needs { need.test_id == @test_id and need.covers.has(device) }
}

// Among these needs, this test's cover just the devices that need a run of it.
pub spec fn Survey.is_met_by(self, needs: [Need]) -> Bool {
  (every need in needs {
    if need.test_id == @test_id { @is_sound(need) }
  })
    and every device in 0..@histories.size {
      if @needs_run(device) { @is_listed(needs, device) }
    }
}

// `unavailable` has the ids of the models that the lab doesn't have.
pub fn find(fleet: Fleet, unavailable: Set<Text>, now: Moment) -> Outstanding {
  claim every need in result.needs { fleet.trials.has(need.test_id) }
  claim every test_id, _ in fleet.trials {
    if survey(fleet, test_id, unavailable, now) returns it { it.is_met_by(result.needs) }
  }

  var outstanding = Outstanding {}
  for test_id, _ in fleet.trials {
    invariant every need in outstanding.needs {
      fleet.trials.has(need.test_id) and not _rest.has(need.test_id)
    }

    invariant every done, _ in fleet.trials {
      if not _rest.has(done) and survey(fleet, done, unavailable, now) returns it {
        it.is_met_by(outstanding.needs)
      }
    }

    found = survey(fleet, test_id, unavailable, now).outstanding()
    outstanding.awaited += found.awaited
    outstanding.needs.append(take found.needs)
  }

  outstanding
}

pub fn survey(fleet: Fleet, test_id: Str, unavailable: Set<Text>, now: Moment) -> Survey {
  claim result.test_id == test_id and result.now == now and result.tells_twins()
  claim is_oldest_first(result.histories)
  claim result.histories.map(history => history.model_id) == fleet.devices.keys()
  claim result.is_available == result.histories.map(it => not unavailable.has(it.model_id))
  claim every records: Records {
    if fleet.mirrors(records) { records.has_survey(result) }
  }

  trial = fleet.trials[test_id]
  Survey {
    test_id,
    tags: trial.entry.tags,
    histories: fleet.devices.map((model_id, _) => fleet.history(trial, model_id)),
    is_active: fleet.devices.map((_, device) => not device.is_withdrawn),
    is_available: fleet.devices.map((model_id, _) => not unavailable.has(model_id)),
    now,
  }
}

// The devices that can't borrow because they inherit a failure, and the designs that can't because
// a device of theirs is failing.
data Barred {
  heirs: Set<Size>,
  today: Set<Size> = Set(),
  after_reviews: Set<Size> = Set(),            // even once the pending passes are verified
  after_retests: Set<Size> = Set(),            // even once the plan's retests have passed too
  after_available_retests: Set<Size> = Set(),  // if only the available devices' retests pass
}

// Whether a device of this design is still barred after the retests that it can count on.
fn Barred.is_lasting(self, design: Size, is_available: Bool) -> Bool {
  if is_available { @after_available_retests.has(design) } else { @after_retests.has(design) }
}

spec fn Survey.is_told_by(self, barred: Barred) -> Bool {
  every device, history in @histories {
    barred.heirs.has(device) == inherits(history, @histories)
      and (barred.heirs.has(device) or barred.today.has(history.design))
        == is_barred(history, @histories)
      and barred.after_reviews.has(history.design) == @needs_retest(device)
      and barred.is_lasting(history.design, @is_available[device])
        == @needs_unplanned_retest(device)
  }
}

fn Survey.barred(self) -> Barred {
  proved require is_oldest_first(@histories)
  claim @is_told_by(result)

  var barred = Barred { heirs: find_heirs(@histories) }
  for device, history in @histories {
    invariant every design: Size {
      barred.today.has(design) == any twin in 0..device {
        @design(twin) == design and is_failing(@histories[twin].runs)
      }
    }

    invariant every design: Size {
      barred.after_reviews.has(design)
        == any twin in 0..device { @design(twin) == design and @is_twin_to_retest(twin, twin) }
    }

    invariant every design: Size {
      barred.after_retests.has(design) == any twin in 0..device {
        @design(twin) == design and @is_twin_to_retest(twin, twin) and not @has_gap(twin)
      }
    }

    invariant every design: Size {
      barred.after_available_retests.has(design) == any twin in 0..device {
        @design(twin) == design
          and @is_twin_to_retest(twin, twin)
          and not (@has_gap(twin) and @is_available[twin])
      }
    }

    if not history.has_failed() { continue }
    barred.today.add(history.design)
    if history.awaits_verification() { continue }
    barred.after_reviews.add(history.design)
    is_retested = @is_active[device] and history.grant_in_force(@now) is none
    if not is_retested { barred.after_retests.add(history.design) }
    if not (is_retested and @is_available[device]) {
      barred.after_available_retests.add(history.design)
    }
  }

  barred
}

fn Survey.design(self, device: Size) -> Size { @histories[device].design }

fn Survey.outstanding(self) -> Outstanding {
  proved require @tells_twins() and is_oldest_first(@histories)
  claim every need in result.needs { need.test_id == @test_id }
  claim @is_met_by(result.needs)

  var outstanding = Outstanding {}
  (barred, all_families) = (@barred(), families.group(@tags, @histories))
  for at, family in all_families {
    invariant every done in 0..at {
      every device in all_families[done] {
        if @needs_run(device) { @is_listed(outstanding.needs, device) }
      }
    }

    uncovered = @uncovered_in(family, barred)
    outstanding.awaited += @awaited_in(family, uncovered, barred)
    outstanding.needs.append(@needs_in(family, @needing_run_in(family, uncovered, barred), barred))
  }

  outstanding
}

spec fn Survey.are_uncovered(self, family: [Size], uncovered: [Size]) -> Bool {
  every device: Size {
    uncovered.has(device) == (family.has(device) and device < @histories.size and @has_gap(device))
  }
}

// Returns the family's devices that have a gap.
fn Survey.uncovered_in(self, family: [Size], barred: Barred) -> List<Size> {
  proved require is_family(@tags, @histories, family) and @is_told_by(barred)
  claim @are_uncovered(family, result)

  lender = @lender_in(family)
  var uncovered = List<Size>()
  for at, device in family {
    invariant @are_uncovered(family[..at], uncovered)

    if not @is_active[device] { continue }
    cannot_borrow = barred.heirs.has(device) or barred.today.has(@design(device))
    lenders: [History] = if cannot_borrow { [] } else { lender }
    prove is_covered(@tags, @histories[device], lenders, @now)
      == is_covered(@tags, @histories[device], @histories, @now)
    if standing(@tags, @histories[device], lenders, @now) is :failed(_) | :untested {
      uncovered.push(device)
    }
  }

  uncovered
}

// One is as good as another, since they all match.
fn Survey.lender_in(self, family: [Size]) -> List<History> {
  device =
    family.first_where(it => @histories[it].deciding_run()?.outcome == :passed) else return []
  [@histories[device]]
}

// Whether the device is a self-tester: only a pass of its own will close its gap. One that has a
// pass pending doesn't wait for its twins' retests, nor an heir for an earlier version's.
fn Survey.needs_own_pass(self, device: Size, barred: Barred) -> Bool {
  history = @histories[device]
  history.has_failed()
    or barred.heirs.has(device)
    or barred.is_lasting(history.design, @is_available[device])
    or (history.awaits_verification() and barred.after_reviews.has(history.design))
}

// How many of the family's pending passes the plan relies on.
fn Survey.awaited_in(self, family: [Size], uncovered: [Size], barred: Barred) -> Int {
  pending = family.filter(device => @histories[device].awaits_verification())
  if pending.is_empty() { return 0 }

  own = Set.of(uncovered.filter(device => @needs_own_pass(device, barred)))
  borrowing = Set.of(uncovered.filter(device => not own.has(device)).map(device => @design(device)))
  needed = pending.count(device => {
    own.has(device) or (@histories[device].has_failed() and borrowing.has(@design(device)))
  })

  needs_lender = borrowing.any(design => not barred.after_reviews.has(design))
  if needs_lender { max(needed, 1) } else { needed }
}

// Returns the family's devices that have a gap which no pending pass would close.
fn Survey.needing_run_in(self, family: [Size], uncovered: [Size], barred: Barred) -> List<Size> {
  proved require is_family(@tags, @histories, family) and @is_told_by(barred)
  proved require @are_uncovered(family, uncovered)
  claim @are_needing_run(family, result)

  has_pending = family.any(device => @histories[device].awaits_verification())
  uncovered.filter(device => {
    not @histories[device].awaits_verification()
      and (not has_pending or barred.heirs.has(device) or barred.after_reviews.has(@design(device)))
  })
}

spec fn Survey.are_needing_run(self, family: [Size], needing_run: [Size]) -> Bool {
  every device: Size {
    needing_run.has(device) == (family.has(device) and @needs_run(device))
  }
}

spec fn Survey.are_self_testers(self, needing_run: [Size], self_testers: [Size]) -> Bool {
  every device: Size {
    self_testers.has(device)
      == (needing_run.has(device)
        and (@fails_or_inherits(device) or @needs_unplanned_retest(device)))
  }
}

// The devices that can borrow need one pass between them, which another's own run may supply.
fn Survey.needs_in(self, family: [Size], needing_run: List<Size>, barred: Barred) -> List<Need> {
  proved require is_family(@tags, @histories, family) and @is_told_by(barred)
  proved require @tells_twins() and @are_needing_run(family, needing_run)
  claim every need in result { need.test_id == @test_id and @is_sound(need) }
  claim every device in needing_run { @is_listed(result, device) }

  if needing_run.is_empty() { return [] }
  self_testers = needing_run.filter(device => @needs_own_pass(device, barred))
  prove @are_self_testers(needing_run, self_testers)
  prove every device in needing_run {
    if @can_wait_for_twins(device) {
      any twin in self_testers { @is_twin_to_retest(twin, device) }
    }
  }

  // A device that lacks a tagged trait has no twin in its family, so it can't wait for one.
  if self_testers.is_empty() {
    prove every device in needing_run { not @can_wait_for_twins(device) }
    prove every device in needing_run {
      every tested in family { @settles(tested, device) }
    }

    candidates = @candidates_for(family, needing_run, self_testers, barred)
    return [Need { test_id: @test_id, candidates, covers: needing_run }]
  }

  borrowers = needing_run.filter(device => @takes_any_pass(device, barred))
  prove if not borrowers.is_empty() {
    every device in family { not has_pending_pass(@histories[device].runs) }
  }

  prove if not borrowers.is_empty() {
    every device in family { not @is_settled_by_pending(device) }
  }

  prove every device in needing_run {
    if @is_available[device] {
      borrowers.has(device) or any tested in self_testers { @is_available[tested] }
    }
  }

  prove every device in needing_run {
    self_testers.has(device) or borrowers.has(device) or @can_follow(device, self_testers)
  }

  prove self_testers.has(self_testers[0]) and every device in borrowers {
    every tested in self_testers { @settles(tested, device) }
  }

  candidates = @candidates_for(family, borrowers, self_testers, barred)
  if candidates.is_empty() { return @own_runs(needing_run, self_testers, barred) }

  var needs = @own_runs(
    needing_run.filter(device => not @takes_any_pass(device, barred)),
    self_testers,
    barred,
  )
  needs.push(Need { test_id: @test_id, candidates, covers: borrowers })
  needs
}

// Whether a pass on any sibling would do for this device, which has none pending.
fn Survey.takes_any_pass(self, device: Size, barred: Barred) -> Bool {
  not barred.heirs.has(device) and not barred.after_reviews.has(@design(device))
}

spec fn Survey.are_borrowers(self, family: [Size], borrowers: [Size]) -> Bool {
  every device in borrowers {
    family.has(device)
      and @needs_run(device)
      and not @can_wait_for_twins(device)
      and every tested in family { @settles(tested, device) }
  }
}

// Who could be given the borrowers' run. It's nobody if a self-tester's own stands for it.
fn Survey.candidates_for(
  self,
  family: [Size],
  borrowers: [Size],
  self_testers: [Size],
  barred: Barred,
) -> List<Size> {
  proved require is_family(@tags, @histories, family) and @is_told_by(barred)
  proved require every tested in self_testers { tested < @histories.size }
  proved require @are_borrowers(family, borrowers)
  proved require borrowers.is_empty()
    or (any tested in self_testers { @is_available[tested] })
    or every device in family {
      if @is_available[device] and @has_gap(device) { borrowers.has(device) }
    }

  claim every tested in result { @is_fit(tested, borrowers) }
  claim if result.is_empty() and any device in borrowers { @is_available[device] } {
    any tested in self_testers { @is_available[tested] }
  }

  if borrowers.is_empty() or self_testers.any(device => @is_available[device]) { return [] }
  available = borrowers.filter(device => @is_available[device])
  if not available.is_empty() { return available }

  // Any that are left in the lab must be waived, or they'd need the run too.
  waived = family.filter(device => {
    fails_or_inherits = @histories[device].has_failed() or barred.heirs.has(device)
    @is_active[device] and @is_available[device] and not fails_or_inherits
  })

  if not waived.is_empty() { return waived }

  // Rule 7: a run that no available device can take stays on the plan.
  if self_testers.is_empty() { borrowers } else { [] }
}

spec fn Survey.leads(self, tested: Size, device: Size) -> Bool {
  @settles(tested, device) and (@is_available[tested] or not @is_available[device])
}

// One of these runs would settle the device, and is in the lab if the device is.
spec fn Survey.can_follow(self, device: Size, self_testers: [Size]) -> Bool {
  (every tested in self_testers { @are_alike(device, tested) })
    and any tested in self_testers { @leads(tested, device) }
}

// One need for each self-tester, which between them cover the rest of these devices.
fn Survey.own_runs(self, needing_run: [Size], self_testers: [Size], barred: Barred) -> List<Need> {
  proved require @is_told_by(barred) and every device in needing_run { @needs_run(device) }
  proved require @are_self_testers(needing_run, self_testers)
  proved require every device in needing_run {
    self_testers.has(device) or @can_follow(device, self_testers)
  }

  claim every need in result { need.test_id == @test_id and @is_sound(need) }
  claim every device in needing_run { @is_listed(result, device) }

  var by_tested = Map<Size, List<Size>>()
  for at, device in needing_run {
    invariant every tested, covers in by_tested {
      self_testers.has(tested)
        and every other in covers { needing_run.has(other) and @leads(tested, other) }
    }

    invariant every done in needing_run[..at] {
      if self_testers.has(done) {
        by_tested.get(done) is some(covers) and covers.has(done)
      } else {
        any _, covers in by_tested { covers.has(done) }
      }
    }

    tested = if @needs_own_pass(device, barred) {
      device
    } else {
      @self_tester_for(device, self_testers)
    }

    prove self_testers.has(tested) and @leads(tested, device)
    by_tested.get_or_insert(tested, []).push(device)
  }

  needs =
    by_tested.map((tested, covers) => Need { test_id: @test_id, candidates: [tested], covers })
  prove every _, covers in by_tested {
    any need in needs { need.test_id == @test_id and need.covers == covers }
  }

  needs
}

// A borrower goes with its first failing twin's retest, or else with the first run, on an available
// device if there is one.
fn Survey.self_tester_for(self, device: Size, self_testers: [Size]) -> Size {
  proved require device < @histories.size
    and every tested in self_testers { tested < @histories.size }
  claim self_testers.has(result)
  claim every twin in self_testers {
    if @design(twin) == @design(device) and is_failing(@histories[twin].runs) {
      @design(result) == @design(device) and is_failing(@histories[result].runs)
    }
  }

  claim @is_available[result]
    or (@design(result) == @design(device) and is_failing(@histories[result].runs))
    or every tested in self_testers { not @is_available[tested] }

  self_testers.first_where(it => @design(it) == @design(device) and @histories[it].has_failed())
    else self_testers.first_where(it => @is_available[it])
    else self_testers[0]
}
