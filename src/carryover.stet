// Decides where a model stands on a test: by its own results first, then by those it can borrow,
// and last by its waivers.
import ./history { fails_by, Grant, History, is_failing, is_passing, passes_by }
import ./inheritance { inherited_failure, inherits }
import ./traits { is_exact_match, match_on, Tags }

pub type Standing =
  | passed(result_id: Text)
  | borrowed(result_id: Text)
  | waived(grant: Grant, failure_id: Text?)
  | failed(result_id: Text)
  | untested

// `siblings` are the histories of the same maker's models on the same test. They may include `own`.
pub fn standing(tags: Tags, own: History, siblings: [History], now: Moment) -> Standing {
  // A failure is always shown, with or without a waiver.
  claim is_failing(own.runs) == (result is :failed(_) | :waived(_, some(_)))
  claim if result is :failed(id) | :waived(_, some(id)) { fails_by(own.runs, id) }

  // Its own pass is a verified one.
  claim (result is :passed(_)) == is_passing(own.runs)
  claim if result is :passed(id) { passes_by(own.runs, id) }

  // What it borrows is a verified pass on the same parts, and no failure bars it.
  claim if result is :borrowed(id) {
    not is_barred(own, siblings) and any lender in siblings {
      is_exact_match(tags, own.traits, lender.traits) and passes_by(lender.runs, id)
    }
  }

  // It isn't made to repeat a test that it could borrow.
  claim if result is :untested {
    is_barred(own, siblings) or every other in siblings {
      not (is_exact_match(tags, own.traits, other.traits) and is_passing(other.runs))
    }
  }

  // A waiver is the model's own, and is in force.
  claim if result is :waived(grant, _) { own.grants.has(grant) and now < grant.expires_at }
  claim (result is :passed(_) | :borrowed(_) | :waived(_, _))
    == is_covered(tags, own, siblings, now)

  found = standing_by_results(tags, own, siblings)
  grant = own.grant_in_force(now) else return found
  match found {
    :failed(id) => :waived(grant, id)
    :untested => :waived(grant, none)
    else => found
  }
}

// The model or a twin of it is failing, or it inherits a failure, so it borrows nothing.
pub spec fn is_barred(own: History, siblings: [History]) -> Bool {
  is_failing(own.runs)
    or inherits(own, siblings)
    or any other in siblings { other.design == own.design and is_failing(other.runs) }
}

pub fn may_borrow(own: History, siblings: [History]) -> Bool {
  claim result == not is_barred(own, siblings)

  not own.has_failed()
    and inherited_failure(own, siblings) is none
    and not siblings.any(other => other.design == own.design and other.has_failed())
}

pub spec fn is_covered(tags: Tags, own: History, siblings: [History], now: Moment) -> Bool {
  has_lender = any other in siblings {
    is_exact_match(tags, own.traits, other.traits) and is_passing(other.runs)
  }

  has_waiver = any grant in own.grants { now < grant.expires_at }
  is_passing(own.runs) or (has_lender and not is_barred(own, siblings)) or has_waiver
}

fn standing_by_results(tags: Tags, own: History, siblings: [History]) -> Standing {
  claim result is not :waived(_, _)

  // Its own failure outweighs whatever the others have passed.
  claim (result is :failed(_)) == is_failing(own.runs)

  if own.deciding_run() is some(run) {
    return match run.outcome {
      :passed => :passed(run.id)
      :failed => :failed(run.id)
    }
  }

  if not may_borrow(own, siblings) { return :untested }
  for lender in siblings {
    run = lender.deciding_run() else continue
    if run.outcome == :passed and match_on(tags, own.traits, lender.traits) {
      return :borrowed(run.id)
    }
  }

  :untested
}

// All that bears on one model and one test.
pub data Case { test_id: Text, test_name: Text, tags: Tags, own: History, siblings: List<History> }

// How a case was decided, and by which tags.
pub data Line { test_id: Text, test_name: Text, tags: Tags, standing: Standing }

pub fn Case.line(self, now: Moment) -> Line {
  Line {
    test_id: @test_id,
    test_name: @test_name,
    tags: @tags,
    standing: standing(@tags, @own, @siblings, now),
  }
}

// The id of the failure that coverage cites, if the model is failing.
pub fn Case.own_failure(self) -> Text? {
  claim if result is some(id) { fails_by(@own.runs, id) } else { not is_failing(@own.runs) }

  run = try @own.deciding_run()
  if run.outcome == :failed { run.id } else { none }
}

pub fn Case.inherited_failure(self) -> Text? { inherited_failure(@own, @siblings) }

// The ids of the other models that fail this test with the same parts. Only a twin stops a pass
// from being borrowed, but the rest suggest that the test depends on a trait that it isn't tagged
// with.
pub fn Case.failing_siblings(self) -> List<Text> {
  @siblings.filter_map(other => {
    has_failed = other.model_id != @own.model_id and other.has_failed()
    if has_failed and match_on(@tags, @own.traits, other.traits) { other.model_id } else { none }
  })
}

// The ids of the model's twins that are failing this test, oldest first.
pub fn Case.failing_twins(self) -> List<Text> {
  claim result.is_sorted()
  claim every id: Text {
    result.has(id)
      == (id != @own.model_id and any other in @siblings {
        other.model_id == id and other.design == @own.design and is_failing(other.runs)
      })
  }

  var ids: List<Text> = @siblings.filter_map(other => {
    is_twin = other.design == @own.design and other.model_id != @own.model_id
    if is_twin and other.has_failed() { other.model_id } else { none }
  })

  ids.sort()  // Siblings come in the order of their first results, and ids in that of submission.
  ids
}
