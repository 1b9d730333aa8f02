// What has happened to one model on one test, and which of its results stands.
import ./traits { Traits }

pub type Outcome = passed | failed
pub type Review = pending | verified | rejected

// The parts of a test result that decisions depend on.
pub data Run { id: Text, outcome: Outcome, review: Review }

// A waiver that hasn't been revoked.
pub data Grant { id: Text, expires_at: Moment }

// `runs` are in the order that they were reported, so the order of reviews changes nothing.
pub data History {
  model_id: Text,
  television_id: Text,  // the same for all of a television's versions
  traits: Frozen<Traits>,
  design: Size,  // the same for twins, and for no others
  runs: List<Run> = [],
  grants: List<Grant> = [],
}

// The two have the same design just if they declare the same traits with the same values.
pub spec fn design_tells_twins(a: History, b: History) -> Bool {
  (a.design == b.design) == (a.traits.value == b.traits.value)
}

pub spec fn is_verified_pass(run: Run) -> Bool {
  run.outcome == :passed and run.review == :verified
}

pub spec fn is_failure(run: Run) -> Bool { run.outcome == :failed and run.review != :rejected }

// The model has a failure that no later verified pass has cleared.
pub spec fn is_failing(runs: [Run]) -> Bool {
  any at in 0..runs.size {
    is_failure(runs[at]) and every later in at + 1..runs.size { not is_verified_pass(runs[later]) }
  }
}

// This result is such a failure.
pub spec fn fails_by(runs: [Run], result_id: Str) -> Bool {
  any at in 0..runs.size {
    runs[at].id == result_id
      and is_failure(runs[at])
      and every later in at + 1..runs.size { not is_verified_pass(runs[later]) }
  }
}

pub spec fn is_passing(runs: [Run]) -> Bool {
  not is_failing(runs) and any run in runs { is_verified_pass(run) }
}

// The model is passing, and this result is a verified pass of its own.
pub spec fn passes_by(runs: [Run], result_id: Str) -> Bool {
  not is_failing(runs) and any run in runs { run.id == result_id and is_verified_pass(run) }
}

// The model has a pending pass, and has reported nothing since but what was rejected.
pub spec fn has_pending_pass(runs: [Run]) -> Bool {
  any at in 0..runs.size {
    runs[at].outcome == :passed
      and runs[at].review == :pending
      and every later in at + 1..runs.size { runs[later].review == :rejected }
  }
}

// A pass has to be verified to count, but a failure counts until it's rejected.
table counts(outcome: Outcome, review: Review) -> Bool {
  _       | :verified => true
  _       | :rejected => false
  :failed | :pending  => true
  :passed | :pending  => false
}

// The result that speaks for this model today.
pub fn History.deciding_run(self) -> Run? {
  claim (result?.outcome == :failed) == is_failing(@runs)
  claim (result?.outcome == :passed) == is_passing(@runs)
  claim if result is some(run) {
    @runs.has(run) and (is_verified_pass(run) or (is_failure(run) and fails_by(@runs, run.id)))
  }

  @runs.last_where(run => counts(run.outcome, run.review))
}

pub fn History.has_failed(self) -> Bool {
  claim result == is_failing(@runs)

  @deciding_run()?.outcome == :failed
}

// Whether the model has a pending pass that would stand, if an engineer verified it.
pub fn History.awaits_verification(self) -> Bool {
  claim result == has_pending_pass(@runs)

  @runs.last_where(run => run.review != :rejected) is some(latest)
    and latest.outcome == :passed
    and latest.review == :pending
}

// Of the waivers in force, the one that lasts longest.
pub fn History.grant_in_force(self, now: Moment) -> Grant? {
  claim (result is none) == every grant in @grants { grant.expires_at <= now }
  claim if result is some(grant) { @grants.has(grant) and now < grant.expires_at }

  longest = try @grants.max_by(grant => grant.expires_at)
  if now < longest.expires_at { longest } else { none }
}
