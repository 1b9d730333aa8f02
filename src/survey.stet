// What a plan promises about each test. The terms build up to `Survey.is_met_by`, which is the
// whole promise. src/needs.stet works out runs that keep it.
part of needs

// One test across all of a maker's devices, which are numbered by their place in `Fleet.devices`.
pub data Survey {
  test_id: Text,
  tags: Tags,
  histories: List<History>,
  is_active: List<Bool>,
  is_available: List<Bool>,
  now: Moment,
} where histories.size == is_active.size and histories.size == is_available.size

pub spec fn Survey.tells_twins(self) -> Bool {
  every a in @histories {
    every b in @histories { design_tells_twins(a, b) }
  }
}

// `unavailable` has the ids of the models that the lab doesn't have.
pub fn Survey.new(fleet: Fleet, test_id: Str, unavailable: Set<Text>, now: Moment) -> Survey {
  claim result.test_id == test_id and result.now == now and result.tells_twins()
  claim is_oldest_first(result.histories)
  claim result.histories.map(history => history.model_id) == fleet.devices.keys()
  claim result.is_available == result.histories.map(it => not unavailable.has(it.model_id))
  claim every records: Records {
    if fleet.mirrors(records) { records.has_survey(result) }
  }

  trial = fleet.trials[test_id]
  Survey {
    test_id,
    tags: trial.entry.tags,
    histories: fleet.devices.map((model_id, _) => fleet.history(trial, model_id)),
    is_active: fleet.devices.map((_, device) => not device.is_withdrawn),
    is_available: fleet.devices.map((model_id, _) => not unavailable.has(model_id)),
    now,
  }
}

fn Survey.design(self, device: Size) -> Size { @histories[device].design }

pub spec fn Survey.has_gap(self, device: Size) -> Bool {
  @is_active[device] and not is_covered(@tags, @histories[device], @histories, @now)
}

// The device is failing or inherits a failure, so the plan looks to no other's pass for it.
pub spec fn Survey.fails_or_inherits(self, device: Size) -> Bool {
  is_failing(@histories[device].runs) or inherits(@histories[device], @histories)
}

// The first device is the second or its twin, and has a failure that no pending pass would clear.
pub spec fn Survey.is_twin_to_retest(self, twin: Size, device: Size) -> Bool {
  @histories[twin].design == @histories[device].design
    and is_failing(@histories[twin].runs)
    and not has_pending_pass(@histories[twin].runs)
}

// The device can't borrow until it or a twin has passed a retest.
pub spec fn Survey.needs_retest(self, device: Size) -> Bool {
  any twin in 0..@histories.size { @is_twin_to_retest(twin, device) }
}

// One of those retests won't be on the plan, because that twin is withdrawn or waived. Nor does
// an available device count on an unavailable twin's retest.
pub spec fn Survey.needs_unplanned_retest(self, device: Size) -> Bool {
  any twin in 0..@histories.size {
    @is_twin_to_retest(twin, device)
      and (not @has_gap(twin) or (@is_available[device] and not @is_available[twin]))
  }
}

pub spec fn Survey.are_alike(self, device: Size, other: Size) -> Bool {
  is_exact_match(@tags, @histories[device].traits, @histories[other].traits)
}

// A new pass on the first device would cover the second, once the second's failing twins have
// passed their own retests.
pub spec fn Survey.settles(self, tested: Size, device: Size) -> Bool {
  tested == device
    or (not @fails_or_inherits(device)
      and not @needs_unplanned_retest(device)
      and @are_alike(device, tested)
      and (not @needs_retest(device) or @is_twin_to_retest(tested, device)))
}

// Its twins' retests, along with the pending passes, would let it borrow.
pub spec fn Survey.can_wait_for_twins(self, device: Size) -> Bool {
  not @fails_or_inherits(device)
    and @needs_retest(device)
    and not @needs_unplanned_retest(device)
    and @are_alike(device, device)
}

// Verifying its own pending pass, or one that it could then borrow, would cover the device.
pub spec fn Survey.is_settled_by_pending(self, device: Size) -> Bool {
  has_pending_pass(@histories[device].runs)
    or (not @fails_or_inherits(device)
      and not @needs_retest(device)
      and any tested in 0..@histories.size {
        has_pending_pass(@histories[tested].runs) and @are_alike(device, tested)
      })
}

// The device has a gap that no pending pass would close, other than an earlier version's.
pub spec fn Survey.needs_run(self, device: Size) -> Bool {
  device < @histories.size and @has_gap(device) and not @is_settled_by_pending(device)
}

// The lab has the device, and it isn't withdrawn or excused from a failure, its own or inherited.
pub spec fn Survey.can_be_asked(self, device: Size) -> Bool {
  device < @histories.size
    and @is_available[device]
    and @is_active[device]
    and (@has_gap(device) or not @fails_or_inherits(device))
}

pub spec fn Survey.has_stand_in(self, device: Size) -> Bool {
  any other in 0..@histories.size { @can_be_asked(other) and @settles(other, device) }
}

// One run that the plan needs: a pass of this test on any of the candidates would close the gap of
// every device in `covers`.
pub data Need { test_id: Text, candidates: Candidates, covers: List<Size> }

// The device's pass would settle all of `covers`. It's one of them that couldn't wait for its twins
// instead, or else stands in for unavailable ones. If it's unavailable itself, no available device
// depends on it or could take its place.
pub spec fn Survey.is_fit(self, tested: Size, covers: [Size]) -> Bool {
  are_all_unavailable = every device in covers { not @is_available[device] }
  is_stand_in = are_all_unavailable and @can_be_asked(tested) and not @has_gap(tested)
  (if covers.has(tested) { not @can_wait_for_twins(tested) } else { is_stand_in })
    and (every device in covers { @settles(tested, device) })
    and (@is_available[tested] or (are_all_unavailable and not @has_stand_in(tested)))
}

// It covers only devices that need a run, and any of its candidates is fit for that run.
pub spec fn Survey.is_sound(self, need: Need) -> Bool {
  need.covers.size > 0
    and (every device in need.covers { @needs_run(device) })
    and every tested in need.candidates { @is_fit(tested, need.covers) }
}

pub spec fn Survey.is_listed(self, needs: [Need], device: Size) -> Bool {
  any need in needs { need.test_id == @test_id and need.covers.has(device) }
}

// Among these needs, this test's cover just the devices that need a run of it.
pub spec fn Survey.is_met_by(self, needs: [Need]) -> Bool {
  (every need in needs {
    if need.test_id == @test_id { @is_sound(need) }
  })
    and every device in 0..@histories.size {
      if @needs_run(device) { @is_listed(needs, device) }
    }
}
