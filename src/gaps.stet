// Works out which tests still have to be run for a maker, once all that can be is borrowed.
import ./carryover { is_covered, standing }
import ./families { is_family }
import ./fleet { Fleet }
import ./history { has_pending_pass, History, is_failing }
import ./records { Records }
import ./shortlist { Candidates }
import ./traits { is_exact_match, Tags }

// A pass of this test on any of the candidates would settle it for every device in `covers`.
// Devices are numbered by their place in `Fleet.devices`.
pub data Gap { test_id: Text, candidates: Candidates, covers: List<Size> }

// `awaited` counts the pending passes that stand in for a gap, so that no test is run twice.
pub data Outstanding { gaps: List<Gap> = [], awaited: Int = 0 }

// One test across all of a maker's devices.
pub data Survey {
  test_id: Text,
  tags: Tags,
  histories: List<History>,
  is_active: List<Bool>,
  now: Moment,
} where histories.size == is_active.size

pub spec fn Survey.has_gap(self, device: Size) -> Bool {
  @is_active[device] and not is_covered(@tags, @histories[device], @histories, @now)
}

// A new pass on the first device would cover the second.
pub spec fn Survey.settles(self, tested: Size, device: Size) -> Bool {
  tested == device
    or (not is_failing(@histories[device].runs)
      and is_exact_match(@tags, @histories[device].traits, @histories[tested].traits))
}

pub spec fn Survey.is_awaited(self, device: Size) -> Bool {
  any tested in 0..@histories.size {
    has_pending_pass(@histories[tested].runs) and @settles(tested, device)
  }
}

// The device has a gap that no pending pass would close.
pub spec fn Survey.needs_run(self, device: Size) -> Bool {
  device < @histories.size and @has_gap(device) and not @is_awaited(device)
}

// The gap covers only devices that need a run, and any of its candidates, which are among them,
// would settle them all.
pub spec fn Survey.is_real(self, gap: Gap) -> Bool {
  (every tested in gap.candidates { gap.covers.has(tested) })
    and (every device in gap.covers { @needs_run(device) })
    and every device in gap.covers {
      every tested in gap.candidates { @settles(tested, device) }
    }
}

pub spec fn Survey.is_listed(self, gaps: [Gap], device: Size) -> Bool {
  any gap in gaps { gap.test_id == @test_id and gap.covers.has(device) }
}

// Among these gaps, this test's cover just the devices that need a run of it.
pub spec fn Survey.is_met_by(self, gaps: [Gap]) -> Bool {
  (every gap in gaps {
    if gap.test_id == @test_id { @is_real(gap) }
  })
    and every device in 0..@histories.size {
      if @needs_run(device) { @is_listed(gaps, device) }
    }
}

pub fn find(fleet: Fleet, now: Moment) -> Outstanding {
  claim every gap in result.gaps { fleet.trials.has(gap.test_id) }
  claim every test_id, _ in fleet.trials {
    if survey(fleet, test_id, now) returns it { it.is_met_by(result.gaps) }
  }

  var outstanding = Outstanding {}
  for test_id, _ in fleet.trials {
    invariant every gap in outstanding.gaps {
      fleet.trials.has(gap.test_id) and not _rest.has(gap.test_id)
    }

    invariant every done, _ in fleet.trials {
      if not _rest.has(done) and survey(fleet, done, now) returns it {
        it.is_met_by(outstanding.gaps)
      }
    }

    found = survey(fleet, test_id, now).outstanding()
    outstanding.awaited += found.awaited
    outstanding.gaps.append(take found.gaps)
  }

  outstanding
}

pub fn survey(fleet: Fleet, test_id: Str, now: Moment) -> Survey {
  claim result.test_id == test_id and result.now == now
  claim result.histories.map(history => history.model_id) == fleet.devices.keys()
  claim every records: Records {
    if fleet.mirrors(records) { records.has_survey(result) }
  }

  trial = fleet.trials[test_id]
  Survey {
    test_id,
    tags: trial.entry.tags,
    histories: fleet.devices.map((model_id, _) => fleet.history(trial, model_id)),
    is_active: fleet.devices.map((_, device) => not device.is_withdrawn),
    now,
  }
}

fn Survey.outstanding(self) -> Outstanding {
  claim every gap in result.gaps { gap.test_id == @test_id }
  claim @is_met_by(result.gaps)

  var outstanding = Outstanding {}
  all_families = families.group(@tags, @histories)
  for at, family in all_families {
    invariant every done in 0..at {
      every device in all_families[done] {
        if @needs_run(device) { @is_listed(outstanding.gaps, device) }
      }
    }

    (failing, untested) = @uncovered_in(family)
    @add_family(edit outstanding, family, failing, untested)
  }

  outstanding
}

// Returns the family's devices that have a gap: those that are failing, and the rest.
fn Survey.uncovered_in(self, family: [Size]) -> (List<Size>, List<Size>) {
  proved require is_family(@tags, @histories, family)
  claim @splits(family, result.0, result.1)

  lenders = @lenders_in(family)
  var failing = List<Size>(), untested = List<Size>()
  for at, device in family {
    invariant @splits(family[..at], failing, untested)

    if not @is_active[device] { continue }
    prove is_covered(@tags, @histories[device], lenders, @now)
      == is_covered(@tags, @histories[device], @histories, @now)
    match standing(@tags, @histories[device], lenders, @now) {
      :failed(_) => failing.push(device)
      :untested => untested.push(device)
      :passed(_) | :borrowed(_) | :waived(_, _) => {}
    }
  }

  (failing, untested)
}

spec fn Survey.splits(self, devices: [Size], failing: [Size], untested: [Size]) -> Bool {
  every device: Size {
    is_gap = devices.has(device) and device < @histories.size and @has_gap(device)
    failing.has(device) == (is_gap and is_failing(@histories[device].runs))
      and untested.has(device) == (is_gap and not is_failing(@histories[device].runs))
  }
}

fn Survey.lenders_in(self, family: [Size]) -> List<History> {
  family.filter_map(device => {
    if @histories[device].deciding_run()?.outcome == :passed { @histories[device] } else { none }
  })
}

// A failing device can only be cleared by its own retest. The untested ones need one pass between
// them, which a retest or a pending pass already supplies.
fn Survey.add_family(
  self,
  edit outstanding: Outstanding,
  family: [Size],
  failing: [Size],
  take untested: List<Size>,
) {
  proved require is_family(@tags, @histories, family) and @splits(family, failing, untested)
  proved require every gap in outstanding.gaps { gap.test_id == @test_id and @is_real(gap) }
  claim every gap in outstanding.gaps { gap.test_id == @test_id and @is_real(gap) }
  claim every device: Size {
    if @is_listed(old outstanding.gaps, device) { @is_listed(outstanding.gaps, device) }
  }

  claim every device in family {
    if @needs_run(device) { @is_listed(outstanding.gaps, device) }
  }

  awaiting = Set.of(family.filter(device => @histories[device].awaits_verification()))
  if not awaiting.is_empty() {
    awaited_retests = failing.count(device => awaiting.has(device))
    outstanding.awaited += if untested.is_empty() {
      awaited_retests
    } else {
      max(awaited_retests, 1)
    }

    untested.clear()
  }

  retests = failing.filter(member => not awaiting.has(member))
  prove every device in retests { @needs_run(device) }
  prove every device in untested {
    @needs_run(device) and every tested in family { @settles(tested, device) }
  }

  prove every device in family {
    if @needs_run(device) { retests.has(device) or untested.has(device) }
  }

  spec waiting = untested
  for at, device in retests {
    invariant untested == if at == 0 { waiting } else { [] }
    invariant every gap in outstanding.gaps { gap.test_id == @test_id and @is_real(gap) }
    invariant every other: Size {
      if @is_listed(old outstanding.gaps, other)
          or retests[..at].has(other)
          or (at > 0 and waiting.has(other)) {
        @is_listed(outstanding.gaps, other)
      }
    }

    untested.push(device)
    outstanding.gaps.push(Gap {
      test_id: @test_id,
      candidates: [device],
      covers: replace(edit untested, []),
    })
  }

  if not untested.is_empty() {
    outstanding.gaps.push(Gap { test_id: @test_id, candidates: untested, covers: untested })
  }
}
