// Works out which runs a maker's plan needs, once all that can be is borrowed. src/survey.stet says
// what the answer has to be. For each test, src/barred.stet finds who can't borrow, this file finds
// who needs a run, and src/testers.stet finds who could do it.
part survey, barred, testers, proofs/needs

import ./carryover { is_barred, is_covered, standing }
import ./families { is_family }
import ./fleet { Fleet }
import ./history { design_tells_twins, has_pending_pass, History, is_failing }
import ./inheritance { find_heirs, inherits, is_oldest_first }
import ./records { Records }
import ./shortlist { Candidates }
import ./traits { is_exact_match, Tags }

// `awaited` counts the pending passes that take the place of a run, so that no test is run twice.
pub data Outstanding { needs: List<Need> = [], awaited: Int = 0 }

// `unavailable` has the ids of the models that the lab doesn't have.
pub fn find(fleet: Fleet, unavailable: Set<Text>, now: Moment) -> Outstanding {
  claim every need in result.needs { fleet.trials.has(need.test_id) }
  claim every test_id, _ in fleet.trials {
    if Survey(fleet, test_id, unavailable, now) returns it { it.is_met_by(result.needs) }
  }

  var outstanding = Outstanding {}
  for test_id, _ in fleet.trials {
    invariant every need in outstanding.needs {
      fleet.trials.has(need.test_id) and not _rest.has(need.test_id)
    }

    invariant every done, _ in fleet.trials {
      if not _rest.has(done) and Survey(fleet, done, unavailable, now) returns it {
        it.is_met_by(outstanding.needs)
      }
    }

    found = Survey(fleet, test_id, unavailable, now).outstanding()
    outstanding.awaited += found.awaited
    outstanding.needs.append(take found.needs)
  }

  outstanding
}

fn Survey.outstanding(self) -> Outstanding {
  proved require @tells_twins() and is_oldest_first(@histories)
  claim every need in result.needs { need.test_id == @test_id }
  claim @is_met_by(result.needs)

  var outstanding = Outstanding {}
  (barred, all_families) = (@barred(), families.group(@tags, @histories))
  for at, family in all_families {
    invariant every done in 0..at {
      every device in all_families[done] {
        if @needs_run(device) { @is_listed(outstanding.needs, device) }
      }
    }

    uncovered = @uncovered_in(family, barred)
    outstanding.awaited += @awaited_in(family, uncovered, barred)
    outstanding.needs.append(@needs_in(family, @needing_run_in(family, uncovered, barred), barred))
  }

  outstanding
}

// Returns the family's devices that have a gap.
fn Survey.uncovered_in(self, family: [Size], barred: Barred) -> List<Size> {
  proved require is_family(@tags, @histories, family) and @is_told_by(barred)
  claim @are_uncovered(family, result)

  lender = @lender_in(family)
  var uncovered = List<Size>()
  for at, device in family {
    invariant @are_uncovered(family[..at], uncovered)

    if not @is_active[device] { continue }
    cannot_borrow = barred.heirs.has(device) or barred.today.has(@design(device))
    lenders: [History] = if cannot_borrow { [] } else { lender }
    prove is_covered(@tags, @histories[device], lenders, @now)
      == is_covered(@tags, @histories[device], @histories, @now)
    if standing(@tags, @histories[device], lenders, @now) is :failed(_) | :untested {
      uncovered.push(device)
    }
  }

  uncovered
}

// One is as good as another, since they all match.
fn Survey.lender_in(self, family: [Size]) -> List<History> {
  device =
    family.first_where(it => @histories[it].deciding_run()?.outcome == :passed) else return []
  [@histories[device]]
}

// How many of the family's pending passes the plan relies on.
fn Survey.awaited_in(self, family: [Size], uncovered: [Size], barred: Barred) -> Int {
  pending = family.filter(device => @histories[device].awaits_verification())
  if pending.is_empty() { return 0 }

  own = Set.of(uncovered.filter(device => @needs_own_pass(device, barred)))
  borrowing = Set.of(uncovered.filter(device => not own.has(device)).map(device => @design(device)))
  needed = pending.count(device => {
    own.has(device) or (@histories[device].has_failed() and borrowing.has(@design(device)))
  })

  needs_lender = borrowing.any(design => not barred.after_reviews.has(design))
  if needs_lender { max(needed, 1) } else { needed }
}

// Returns the family's devices that have a gap which no pending pass would close.
fn Survey.needing_run_in(self, family: [Size], uncovered: [Size], barred: Barred) -> List<Size> {
  proved require is_family(@tags, @histories, family) and @is_told_by(barred)
  proved require @are_uncovered(family, uncovered)
  claim @are_needing_run(family, result)

  has_pending = family.any(device => @histories[device].awaits_verification())
  uncovered.filter(device => {
    not @histories[device].awaits_verification()
      and (not has_pending or barred.heirs.has(device) or barred.after_reviews.has(@design(device)))
  })
}
