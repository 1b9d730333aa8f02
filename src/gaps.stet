// Works out which tests still have to be run for a maker, once all that can be is borrowed.
import ./carryover { is_barred, is_covered, standing }
import ./families { is_family }
import ./fleet { Fleet }
import ./history { design_tells_twins, has_pending_pass, History, is_failing }
import ./inheritance { find_heirs, inherits, is_oldest_first }
import ./records { Records }
import ./shortlist { Candidates }
import ./traits { is_exact_match, Tags }

// A pass of this test on any of the candidates would settle it for every device in `covers`.
// Devices are numbered by their place in `Fleet.devices`.
pub data Gap { test_id: Text, candidates: Candidates, covers: List<Size> }

// `awaited` counts the pending passes that stand in for a gap, so that no test is run twice.
pub data Outstanding { gaps: List<Gap> = [], awaited: Int = 0 }

// One test across all of a maker's devices.
pub data Survey {
  test_id: Text,
  tags: Tags,
  histories: List<History>,
  is_active: List<Bool>,
  is_available: List<Bool>,
  now: Moment,
} where histories.size == is_active.size and histories.size == is_available.size

pub spec fn Survey.tells_twins(self) -> Bool {
  every a in @histories {
    every b in @histories { design_tells_twins(a, b) }
  }
}

pub spec fn Survey.has_gap(self, device: Size) -> Bool {
  @is_active[device] and not is_covered(@tags, @histories[device], @histories, @now)
}

// The device is failing or inherits a failure, so the plan looks to no other's pass for it.
pub spec fn Survey.is_suspect(self, device: Size) -> Bool {
  is_failing(@histories[device].runs) or inherits(@histories[device], @histories)
}

// The first device is the second or its twin, and has a failure that no pending pass would clear.
pub spec fn Survey.holds_up(self, twin: Size, device: Size) -> Bool {
  @histories[twin].design == @histories[device].design
    and is_failing(@histories[twin].runs)
    and not has_pending_pass(@histories[twin].runs)
}

pub spec fn Survey.is_held_up(self, device: Size) -> Bool {
  any twin in 0..@histories.size { @holds_up(twin, device) }
}

// It's held up by a twin that won't be retested, because that one is withdrawn or waived. Nor does
// an available device count on an unavailable twin's retest.
pub spec fn Survey.is_stuck(self, device: Size) -> Bool {
  any twin in 0..@histories.size {
    @holds_up(twin, device)
      and (not @has_gap(twin) or (@is_available[device] and not @is_available[twin]))
  }
}

pub spec fn Survey.are_alike(self, device: Size, other: Size) -> Bool {
  is_exact_match(@tags, @histories[device].traits, @histories[other].traits)
}

// A new pass on the first device would cover the second, once the second's failing twins have
// passed their own retests.
pub spec fn Survey.settles(self, tested: Size, device: Size) -> Bool {
  tested == device
    or (not @is_suspect(device)
      and not @is_stuck(device)
      and @are_alike(device, tested)
      and (not @is_held_up(device) or @holds_up(tested, device)))
}

// Its twins' retests, along with the pending passes, would let it borrow.
pub spec fn Survey.can_wait(self, device: Size) -> Bool {
  not @is_suspect(device)
    and @is_held_up(device)
    and not @is_stuck(device)
    and @are_alike(device, device)
}

pub spec fn Survey.is_awaited(self, device: Size) -> Bool {
  has_pending_pass(@histories[device].runs)
    or (not @is_suspect(device) and not @is_held_up(device) and any tested in 0..@histories.size {
      has_pending_pass(@histories[tested].runs) and @are_alike(device, tested)
    })
}

// The device has a gap that no pending pass would close, other than an earlier version's.
pub spec fn Survey.needs_run(self, device: Size) -> Bool {
  device < @histories.size and @has_gap(device) and not @is_awaited(device)
}

// The lab has the device, and it isn't withdrawn or excused from a failure, its own or inherited.
pub spec fn Survey.can_be_asked(self, device: Size) -> Bool {
  device < @histories.size
    and @is_available[device]
    and @is_active[device]
    and (@has_gap(device) or not @is_suspect(device))
}

pub spec fn Survey.has_stand_in(self, device: Size) -> Bool {
  any other in 0..@histories.size { @can_be_asked(other) and @settles(other, device) }
}

// The device's pass would settle all of `covers`. It's one of them that couldn't wait for its twins
// instead, or else stands in for unavailable ones. If it's unavailable itself, no available device
// depends on it or could take its place.
pub spec fn Survey.is_fit(self, tested: Size, covers: [Size]) -> Bool {
  are_all_away = every device in covers { not @is_available[device] }
  is_stand_in = are_all_away and @can_be_asked(tested) and not @has_gap(tested)
  (if covers.has(tested) { not @can_wait(tested) } else { is_stand_in })
    and (every device in covers { @settles(tested, device) })
    and (@is_available[tested] or (are_all_away and not @has_stand_in(tested)))
}

// The gap covers only devices that need a run, and any of its candidates is fit for that run.
pub spec fn Survey.is_real(self, gap: Gap) -> Bool {
  gap.covers.size > 0
    and (every device in gap.covers { @needs_run(device) })
    and every tested in gap.candidates { @is_fit(tested, gap.covers) }
}

pub spec fn Survey.is_listed(self, gaps: [Gap], device: Size) -> Bool {
  any gap in gaps { gap.test_id == @test_id and gap.covers.has(device) }
}

// Among these gaps, this test's cover just the devices that need a run of it.
pub spec fn Survey.is_met_by(self, gaps: [Gap]) -> Bool {
  (every gap in gaps {
    if gap.test_id == @test_id { @is_real(gap) }
  })
    and every device in 0..@histories.size {
      if @needs_run(device) { @is_listed(gaps, device) }
    }
}

// `unavailable` has the ids of the models that the lab doesn't have.
pub fn find(fleet: Fleet, unavailable: Set<Text>, now: Moment) -> Outstanding {
  claim every gap in result.gaps { fleet.trials.has(gap.test_id) }
  claim every test_id, _ in fleet.trials {
    if survey(fleet, test_id, unavailable, now) returns it { it.is_met_by(result.gaps) }
  }

  var outstanding = Outstanding {}
  for test_id, _ in fleet.trials {
    invariant every gap in outstanding.gaps {
      fleet.trials.has(gap.test_id) and not _rest.has(gap.test_id)
    }

    invariant every done, _ in fleet.trials {
      if not _rest.has(done) and survey(fleet, done, unavailable, now) returns it {
        it.is_met_by(outstanding.gaps)
      }
    }

    found = survey(fleet, test_id, unavailable, now).outstanding()
    outstanding.awaited += found.awaited
    outstanding.gaps.append(take found.gaps)
  }

  outstanding
}

pub fn survey(fleet: Fleet, test_id: Str, unavailable: Set<Text>, now: Moment) -> Survey {
  claim result.test_id == test_id and result.now == now and result.tells_twins()
  claim is_oldest_first(result.histories)
  claim result.histories.map(history => history.model_id) == fleet.devices.keys()
  claim result.is_available == result.histories.map(it => not unavailable.has(it.model_id))
  claim every records: Records {
    if fleet.mirrors(records) { records.has_survey(result) }
  }

  trial = fleet.trials[test_id]
  Survey {
    test_id,
    tags: trial.entry.tags,
    histories: fleet.devices.map((model_id, _) => fleet.history(trial, model_id)),
    is_active: fleet.devices.map((_, device) => not device.is_withdrawn),
    is_available: fleet.devices.map((model_id, _) => not unavailable.has(model_id)),
    now,
  }
}

// The devices that can't borrow because they inherit a failure, and the designs that can't because
// a device of theirs is failing.
data Barred {
  heirs: Set<Size>,
  today: Set<Size> = Set(),
  after_reviews: Set<Size> = Set(),            // even once the pending passes are verified
  after_retests: Set<Size> = Set(),            // even once the plan's retests have passed too
  after_available_retests: Set<Size> = Set(),  // if only the available devices' retests pass
}

// Whether a device of this design is still barred after the retests that it can count on.
fn Barred.is_lasting(self, design: Size, is_available: Bool) -> Bool {
  if is_available { @after_available_retests.has(design) } else { @after_retests.has(design) }
}

spec fn Survey.is_told_by(self, barred: Barred) -> Bool {
  every device, history in @histories {
    barred.heirs.has(device) == inherits(history, @histories)
      and (barred.heirs.has(device) or barred.today.has(history.design))
        == is_barred(history, @histories)
      and barred.after_reviews.has(history.design) == @is_held_up(device)
      and barred.is_lasting(history.design, @is_available[device]) == @is_stuck(device)
  }
}

fn Survey.barred(self) -> Barred {
  proved require is_oldest_first(@histories)
  claim @is_told_by(result)

  var barred = Barred { heirs: find_heirs(@histories) }
  for device, history in @histories {
    invariant every design: Size {
      barred.today.has(design) == any twin in 0..device {
        @design(twin) == design and is_failing(@histories[twin].runs)
      }
    }

    invariant every design: Size {
      barred.after_reviews.has(design)
        == any twin in 0..device { @design(twin) == design and @holds_up(twin, twin) }
    }

    invariant every design: Size {
      barred.after_retests.has(design) == any twin in 0..device {
        @design(twin) == design and @holds_up(twin, twin) and not @has_gap(twin)
      }
    }

    invariant every design: Size {
      barred.after_available_retests.has(design) == any twin in 0..device {
        @design(twin) == design
          and @holds_up(twin, twin)
          and not (@has_gap(twin) and @is_available[twin])
      }
    }

    if not history.has_failed() { continue }
    barred.today.add(history.design)
    if history.awaits_verification() { continue }
    barred.after_reviews.add(history.design)
    is_retested = @is_active[device] and history.grant_in_force(@now) is none
    if not is_retested { barred.after_retests.add(history.design) }
    if not (is_retested and @is_available[device]) {
      barred.after_available_retests.add(history.design)
    }
  }

  barred
}

fn Survey.design(self, device: Size) -> Size { @histories[device].design }

fn Survey.outstanding(self) -> Outstanding {
  proved require @tells_twins() and is_oldest_first(@histories)
  claim every gap in result.gaps { gap.test_id == @test_id }
  claim @is_met_by(result.gaps)

  var outstanding = Outstanding {}
  (barred, all_families) = (@barred(), families.group(@tags, @histories))
  for at, family in all_families {
    invariant every done in 0..at {
      every device in all_families[done] {
        if @needs_run(device) { @is_listed(outstanding.gaps, device) }
      }
    }

    uncovered = @uncovered_in(family, barred)
    outstanding.awaited += @awaited_in(family, uncovered, barred)
    outstanding.gaps.append(@gaps_in(family, @needy_in(family, uncovered, barred), barred))
  }

  outstanding
}

spec fn Survey.are_uncovered(self, family: [Size], uncovered: [Size]) -> Bool {
  every device: Size {
    uncovered.has(device) == (family.has(device) and device < @histories.size and @has_gap(device))
  }
}

// Returns the family's devices that have a gap.
fn Survey.uncovered_in(self, family: [Size], barred: Barred) -> List<Size> {
  proved require is_family(@tags, @histories, family) and @is_told_by(barred)
  claim @are_uncovered(family, result)

  lender = @lender_in(family)
  var uncovered = List<Size>()
  for at, device in family {
    invariant @are_uncovered(family[..at], uncovered)

    if not @is_active[device] { continue }
    cannot_borrow = barred.heirs.has(device) or barred.today.has(@design(device))
    lenders: [History] = if cannot_borrow { [] } else { lender }
    prove is_covered(@tags, @histories[device], lenders, @now)
      == is_covered(@tags, @histories[device], @histories, @now)
    if standing(@tags, @histories[device], lenders, @now) is :failed(_) | :untested {
      uncovered.push(device)
    }
  }

  uncovered
}

// One is as good as another, since they all match.
fn Survey.lender_in(self, family: [Size]) -> List<History> {
  device =
    family.first_where(it => @histories[it].deciding_run()?.outcome == :passed) else return []
  [@histories[device]]
}

// Whether only a pass of its own will close this device's gap. One that has a pass pending doesn't
// wait for its twins' retests, and an heir never waits for an earlier version's.
fn Survey.needs_own_pass(self, device: Size, barred: Barred) -> Bool {
  history = @histories[device]
  history.has_failed()
    or barred.heirs.has(device)
    or barred.is_lasting(history.design, @is_available[device])
    or (history.awaits_verification() and barred.after_reviews.has(history.design))
}

// How many of the family's pending passes the plan relies on.
fn Survey.awaited_in(self, family: [Size], uncovered: [Size], barred: Barred) -> Int {
  pending = family.filter(device => @histories[device].awaits_verification())
  if pending.is_empty() { return 0 }

  own = Set.of(uncovered.filter(device => @needs_own_pass(device, barred)))
  borrowing = Set.of(uncovered.filter(device => not own.has(device)).map(device => @design(device)))
  needed = pending.count(device => {
    own.has(device) or (@histories[device].has_failed() and borrowing.has(@design(device)))
  })

  needs_lender = borrowing.any(design => not barred.after_reviews.has(design))
  if needs_lender { max(needed, 1) } else { needed }
}

// Returns the family's devices that have a gap which no pending pass would close.
fn Survey.needy_in(self, family: [Size], uncovered: [Size], barred: Barred) -> List<Size> {
  proved require is_family(@tags, @histories, family) and @is_told_by(barred)
  proved require @are_uncovered(family, uncovered)
  claim @are_needy(family, result)

  has_pending = family.any(device => @histories[device].awaits_verification())
  uncovered.filter(device => {
    not @histories[device].awaits_verification()
      and (not has_pending or barred.heirs.has(device) or barred.after_reviews.has(@design(device)))
  })
}

spec fn Survey.are_needy(self, family: [Size], needy: [Size]) -> Bool {
  every device: Size {
    needy.has(device) == (family.has(device) and @needs_run(device))
  }
}

spec fn Survey.are_runners(self, needy: [Size], runners: [Size]) -> Bool {
  every device: Size {
    runners.has(device) == (needy.has(device) and (@is_suspect(device) or @is_stuck(device)))
  }
}

// The devices that can borrow need one pass between them, which another's own run may supply.
fn Survey.gaps_in(self, family: [Size], needy: List<Size>, barred: Barred) -> List<Gap> {
  proved require is_family(@tags, @histories, family) and @is_told_by(barred)
  proved require @tells_twins() and @are_needy(family, needy)
  claim every gap in result { gap.test_id == @test_id and @is_real(gap) }
  claim every device in needy { @is_listed(result, device) }

  if needy.is_empty() { return [] }
  runners = needy.filter(device => @needs_own_pass(device, barred))
  prove @are_runners(needy, runners)
  prove every device in needy {
    if @can_wait(device) {
      any twin in runners { @holds_up(twin, device) }
    }
  }

  // A device that lacks a tagged trait has no twin in its family, so it can't wait for one.
  if runners.is_empty() {
    prove every device in needy { not @can_wait(device) }
    prove every device in needy {
      every tested in family { @settles(tested, device) }
    }

    candidates = @candidates_for(family, needy, runners, barred)
    return [Gap { test_id: @test_id, candidates, covers: needy }]
  }

  borrowers = needy.filter(device => @takes_any_pass(device, barred))
  prove if not borrowers.is_empty() {
    every device in family { not has_pending_pass(@histories[device].runs) }
  }

  prove if not borrowers.is_empty() {
    every device in family { not @is_awaited(device) }
  }

  prove every device in needy {
    if @is_available[device] {
      borrowers.has(device) or any runner in runners { @is_available[runner] }
    }
  }

  prove every device in needy {
    runners.has(device) or borrowers.has(device) or @can_follow(device, runners)
  }

  prove runners.has(runners[0]) and every device in borrowers {
    every runner in runners { @settles(runner, device) }
  }

  candidates = @candidates_for(family, borrowers, runners, barred)
  if candidates.is_empty() { return @own_runs(needy, runners, barred) }

  var gaps = @own_runs(needy.filter(device => not @takes_any_pass(device, barred)), runners, barred)
  gaps.push(Gap { test_id: @test_id, candidates, covers: borrowers })
  gaps
}

// Whether a pass on any sibling would do for this device, which has none pending.
fn Survey.takes_any_pass(self, device: Size, barred: Barred) -> Bool {
  not barred.heirs.has(device) and not barred.after_reviews.has(@design(device))
}

spec fn Survey.are_borrowers(self, family: [Size], borrowers: [Size]) -> Bool {
  every device in borrowers {
    family.has(device)
      and @needs_run(device)
      and not @can_wait(device)
      and every tested in family { @settles(tested, device) }
  }
}

// Who could be given the borrowers' run. It's nobody if one of the runners' own stands for it.
fn Survey.candidates_for(
  self,
  family: [Size],
  borrowers: [Size],
  runners: [Size],
  barred: Barred,
) -> List<Size> {
  proved require is_family(@tags, @histories, family) and @is_told_by(barred)
  proved require every runner in runners { runner < @histories.size }
  proved require @are_borrowers(family, borrowers)
  proved require borrowers.is_empty()
    or (any runner in runners { @is_available[runner] })
    or every device in family {
      if @is_available[device] and @has_gap(device) { borrowers.has(device) }
    }

  claim every tested in result { @is_fit(tested, borrowers) }
  claim if result.is_empty() and any device in borrowers { @is_available[device] } {
    any runner in runners { @is_available[runner] }
  }

  if borrowers.is_empty() or runners.any(device => @is_available[device]) { return [] }
  available = borrowers.filter(device => @is_available[device])
  if not available.is_empty() { return available }

  // Any that are left in the lab must be waived, or they'd need the run too.
  waived = family.filter(device => {
    is_suspect = @histories[device].has_failed() or barred.heirs.has(device)
    @is_active[device] and @is_available[device] and not is_suspect
  })

  if not waived.is_empty() { return waived }

  // Rule 7: a run that no available device can take stays on the plan.
  if runners.is_empty() { borrowers } else { [] }
}

spec fn Survey.leads(self, runner: Size, device: Size) -> Bool {
  @settles(runner, device) and (@is_available[runner] or not @is_available[device])
}

// One of these runs would settle the device, and is in the lab if the device is.
spec fn Survey.can_follow(self, device: Size, runners: [Size]) -> Bool {
  (every runner in runners { @are_alike(device, runner) })
    and any runner in runners { @leads(runner, device) }
}

// One gap for each runner, which between them cover the rest of these devices.
fn Survey.own_runs(self, needy: [Size], runners: [Size], barred: Barred) -> List<Gap> {
  proved require @is_told_by(barred) and every device in needy { @needs_run(device) }
  proved require @are_runners(needy, runners)
  proved require every device in needy { runners.has(device) or @can_follow(device, runners) }
  claim every gap in result { gap.test_id == @test_id and @is_real(gap) }
  claim every device in needy { @is_listed(result, device) }

  var by_runner = Map<Size, List<Size>>()
  for at, device in needy {
    invariant every runner, covers in by_runner {
      runners.has(runner) and every other in covers { needy.has(other) and @leads(runner, other) }
    }

    invariant every done in needy[..at] {
      if runners.has(done) {
        by_runner.get(done) is some(covers) and covers.has(done)
      } else {
        any _, covers in by_runner { covers.has(done) }
      }
    }

    runner = if @needs_own_pass(device, barred) { device } else { @runner_for(device, runners) }
    prove runners.has(runner) and @leads(runner, device)
    by_runner.get_or_insert(runner, []).push(device)
  }

  gaps = by_runner.map((runner, covers) => Gap { test_id: @test_id, candidates: [runner], covers })
  prove every _, covers in by_runner {
    any gap in gaps { gap.test_id == @test_id and gap.covers == covers }
  }

  gaps
}

// A borrower goes with its first failing twin's retest, or else with the first run, on an available
// device if there is one.
fn Survey.runner_for(self, device: Size, runners: [Size]) -> Size {
  proved require device < @histories.size and every runner in runners { runner < @histories.size }
  claim runners.has(result)
  claim every twin in runners {
    if @design(twin) == @design(device) and is_failing(@histories[twin].runs) {
      @design(result) == @design(device) and is_failing(@histories[result].runs)
    }
  }

  claim @is_available[result]
    or (@design(result) == @design(device) and is_failing(@histories[result].runs))
    or every runner in runners { not @is_available[runner] }

  runners.first_where(it => @design(it) == @design(device) and @histories[it].has_failed())
    else runners.first_where(it => @is_available[it])
    else runners[0]
}
