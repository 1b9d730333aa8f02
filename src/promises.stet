// The rules in NOTES.md, said of the stored rows. The lemmas join the proofs about loading to those
// about deciding: each requires what src/fleet.stet or src/needs.stet claims. None of this is run.
part proofs/promises

import ./carryover { Case, is_covered, Line, Standing }
import ./evidence { Dossier, has_run_out, is_borne_out, is_upheld, owns_up, validity }
import ./needs { Need, Survey }
import ./history { has_pending_pass, History, is_failing, is_passing, is_verified_pass, Run }
import ./inheritance { has_result, inherits, inherits_from, is_earlier_version }
import ./scheduling { is_schedule_for, Job }
import ./records { Records, television_of }
import ./state { Certificate }
import ./traits { is_exact_match }

// An engineer has verified this pass of the model's, and hasn't rejected it since.
pub spec fn has_pass(records: Records, model_id: Str, test_id: Str, id: Str) -> Bool {
  records.test_result(id) is some(row)
    and row.model_id == model_id
    and row.test_id == test_id
    and row.outcome == :passed
    and row.verified is not none
    and row.rejected is none
}

pub spec fn has_failure(records: Records, model_id: Str, test_id: Str, id: Str) -> Bool {
  records.test_result(id) is some(row)
    and row.model_id == model_id
    and row.test_id == test_id
    and row.outcome == :failed
    and row.rejected is none
}

// The model has failed this test, and hasn't passed it since. Later results have later ids.
pub spec fn is_failed(records: Records, model_id: Str, test_id: Str) -> Bool {
  any id: Text {
    has_failure(records, model_id, test_id, id) and every later: Text {
      if id < later { not has_pass(records, model_id, test_id, later) }
    }
  }
}

pub spec fn are_alike(records: Records, one_id: Str, other_id: Str, test_id: Str) -> Bool {
  records.required_test(test_id) is some(entry)
    and records.model(one_id) is some(one)
    and records.model(other_id) is some(other)
    and is_exact_match(entry.tags, one.traits, other.traits)
}

// The other model declares the same traits with the same values, and is failing this test. Their
// names make no difference, and nor does a withdrawal or a waiver.
pub spec fn is_failed_twin(records: Records, model_id: Str, other_id: Str, test_id: Str) -> Bool {
  other_id != model_id
    and records.model(model_id) is some(one)
    and records.model(other_id) is some(other)
    and one.traits == other.traits
    and is_failed(records, other_id, test_id)
}

// Two versions of one television, of which the first is the earlier. Later versions have later ids.
pub spec fn comes_before(records: Records, one_id: Str, other_id: Str) -> Bool {
  one_id < other_id
    and records.model(one_id) is some(one)
    and records.model(other_id) is some(other)
    and television_of(one_id, one) == television_of(other_id, other)
}

pub spec fn has_counted_result(records: Records, model_id: Str, test_id: Str) -> Bool {
  any id: Text {
    has_pass(records, model_id, test_id, id) or has_failure(records, model_id, test_id, id)
  }
}

// The model has no result that counts, the source is its nearest earlier version that has one, and
// the source is failing. Their traits make no difference, and nor does a withdrawal or a waiver.
pub spec fn is_heir_of(records: Records, model_id: Str, source_id: Str, test_id: Str) -> Bool {
  not has_counted_result(records, model_id, test_id)
    and comes_before(records, source_id, model_id)
    and is_failed(records, source_id, test_id)
    and every between_id: Text {
      if comes_before(records, source_id, between_id)
          and comes_before(records, between_id, model_id) {
        not has_counted_result(records, between_id, test_id)
      }
    }
}

// The stored result or waiver that's cited covers this model on this test.
pub spec fn is_evidence(
  records: Records,
  model_id: Str,
  test_id: Str,
  cited: Standing,
  now: Moment,
) -> Bool {
  match cited {
    :passed(id) =>
      has_pass(records, model_id, test_id, id) and not is_failed(records, model_id, test_id)
    :borrowed(id) => records.test_result(id) is some(row)
      and has_pass(records, row.model_id, test_id, id)
      and are_alike(records, model_id, row.model_id, test_id)
      and not is_failed(records, row.model_id, test_id)
      and not is_failed(records, model_id, test_id)
      and (every other_id: Text { not is_failed_twin(records, model_id, other_id, test_id) })
      and every source_id: Text { not is_heir_of(records, model_id, source_id, test_id) }
    :waived(grant, _) => records.waiver(grant.id) is some(waiver)
      and waiver.model_id == model_id
      and waiver.test_id == test_id
      and waiver.revoked is none
      and waiver.expires_at == grant.expires_at
      and now < waiver.expires_at
    :failed(_) | :untested => false
  }
}

// If the model is failing, a failure of its own that no pass has cleared is cited, even beside a
// waiver. Otherwise none is.
pub spec fn hides_no_failure(
  records: Records,
  model_id: Str,
  test_id: Str,
  cited: Standing,
) -> Bool {
  if cited is :failed(id) | :waived(_, some(id)) {
    has_failure(records, model_id, test_id, id) and every later: Text {
      if id < later { not has_pass(records, model_id, test_id, later) }
    }
  } else {
    not is_failed(records, model_id, test_id)
  }
}

// Rule 11: a required test's line shows a failure just while the model is failing, and it's one of
// the model's own that no pass has cleared.
pub spec fn shows_own_failure(records: Records, model_id: Str, test_id: Str, shown: Text?) -> Bool {
  is_required = records.required_test(test_id) is not none
  id = shown else return not (is_required and is_failed(records, model_id, test_id))
  is_required and hides_no_failure(records, model_id, test_id, :failed(id))
}

// Rules 1 to 4: whatever a model is shown to be covered by is evidence, a failure is always shown,
// and a model is only left uncovered if the store has no evidence for it.
pub proof fn coverage_is_true(records: Records, model_id: Str, case: Case, now: Moment) {
  require records.has_case(model_id, case)

  spec shown = case.line(now).standing
  claim if shown is :failed(_) | :untested {
    every cited: Standing { not is_evidence(records, model_id, case.test_id, cited, now) }
  } else {
    is_evidence(records, model_id, case.test_id, shown, now)
  }

  claim is_failed(records, model_id, case.test_id) == (shown is :failed(_) | :waived(_, some(_)))
  claim hides_no_failure(records, model_id, case.test_id, shown)

  owning_up_agrees(records, case.test_id, case.own, shown)
  prove every cited: Standing {
    is_borne_out(cited, case, now) == is_evidence(records, model_id, case.test_id, cited, now)
  } by {
    evidence_agrees(records, model_id, case, cited, now)
  }
}

pub proof fn own_failure_is_true(records: Records, model_id: Str, case: Case) {
  require records.has_case(model_id, case)
  claim shows_own_failure(records, model_id, case.test_id, case.own_failure())

  spec cited: Standing = if case.own_failure() is some(id) { :failed(id) } else { :untested }
  owning_up_agrees(records, case.test_id, case.own, cited)
}

// A line names all of the model's failing twins, and nothing else.
pub proof fn failing_twins_are_true(records: Records, model_id: Str, case: Case, other_id: Text) {
  require records.has_case(model_id, case)
  claim case.failing_twins().has(other_id)
    == is_failed_twin(records, model_id, other_id, case.test_id)

  prove every sibling in case.siblings {
    is_failing(sibling.runs) == is_failed(records, sibling.model_id, case.test_id)
  }
}

// A line has an `inherited_failure` just if the model inherits one, and it's that version's id.
pub proof fn inherited_failure_is_true(
  records: Records,
  model_id: Str,
  case: Case,
  source_id: Text,
) {
  require records.has_case(model_id, case)
  claim (case.inherited_failure() == source_id)
    == is_heir_of(records, model_id, source_id, case.test_id)

  inheriting_agrees(records, model_id, case, source_id)
}

// However often a failing television is updated, only a waiver covers a later version until one of
// those has a verified pass of its own.
pub proof fn updating_sheds_no_failure(
  records: Records,
  failed_id: Text,
  model_id: Text,
  case: Case,
  now: Moment,
) {
  require records.has_case(model_id, case), comes_before(records, failed_id, model_id)
  require is_failed(records, failed_id, case.test_id)
  require every later_id: Text, id: Text {
    not (comes_before(records, failed_id, later_id)
      and has_pass(records, later_id, case.test_id, id))
  }

  claim case.line(now).standing is not :passed(_) | :borrowed(_)

  prove every sibling in case.siblings {
    if comes_before(records, failed_id, sibling.model_id) { not is_passing(sibling.runs) }
  }

  prove any failed in case.siblings {
    failed.model_id == failed_id
      and is_earlier_version(failed, case.own)
      and is_failing(failed.runs)
  }

  prove has_result(case.own) or case.inherited_failure() is not none
}

spec fn stands(records: Records, model_id: Str, line: Line, now: Moment) -> Bool {
  records.is_retired(line.test_id)
    or (records.required_test(line.test_id) is not none
      and is_evidence(records, model_id, line.test_id, line.standing, now))
}

// A certificate is valid just while it hasn't expired or been withdrawn, and each of its lines is
// still evidence or is for a retired test.
pub proof fn status_is_true(
  records: Records,
  certificate: Certificate,
  dossier: Dossier,
  now: Moment,
) {
  require records.has_dossier(certificate.model_id, dossier)
  claim (validity(certificate.lines, dossier, now) == :valid)
    == (records.model(certificate.model_id)?.is_withdrawn == false
      and not has_run_out(certificate.lines, now)
      and every line in certificate.lines { stands(records, certificate.model_id, line, now) })

  prove every line in certificate.lines {
    is_upheld(line, dossier, now) == stands(records, certificate.model_id, line, now)
  } by {
    upheld_agrees(records, certificate.model_id, dossier, line, now)
  }
}

pub spec fn is_true_line(records: Records, model_id: Str, line: Line, now: Moment) -> Bool {
  records.required_test(line.test_id)?.tags == line.tags
    and records.required_test(line.test_id)?.name == line.test_name
    and is_evidence(records, model_id, line.test_id, line.standing, now)
    and hides_no_failure(records, model_id, line.test_id, line.standing)
}

// Rule 6, which `State.rules` requires of every new certificate.
pub spec fn is_certifiable(records: Records, certificate: Certificate, now: Moment) -> Bool {
  records.model(certificate.model_id)?.is_withdrawn == false
    and certificate.lines.size > 0
    and (every line in certificate.lines { is_true_line(records, certificate.model_id, line, now) })
    and every test_id: Text {
      if records.required_test(test_id) is not none {
        any line in certificate.lines { line.test_id == test_id }
      }
    }
}

// What the plan takes for a gap is one in the store: an active model has no evidence for the test.
pub proof fn gap_is_true(records: Records, survey: Survey, device: Size) {
  require records.has_survey(survey), device < survey.histories.size

  spec model_id = survey.histories[device].model_id
  claim survey.has_gap(device)
    == (records.model(model_id)?.is_withdrawn == false and every cited: Standing {
      not is_evidence(records, model_id, survey.test_id, cited, survey.now)
    })

  covered_agrees(records, survey, device)
}

// Each pending pass has been verified, and if the test was run, a verified pass has been added.
spec fn has_moved_on(before: History, after: History, was_run: Bool) -> Bool {
  (after.model_id, after.television_id) == (before.model_id, before.television_id)
    and identical(after.traits, before.traits)
    and after.design == before.design
    and after.grants == before.grants
    and after.runs.size == before.runs.size + (if was_run { 1 } else { 0 })
    and (not was_run or is_verified_pass(after.runs[before.runs.size]))
    and every at, run in before.runs {
      after.runs[at]
        == if run.outcome == :passed and run.review == :pending {
          Run { ..run, review: :verified }
        } else {
          run
        }
    }
}

spec fn is_assigned(jobs: [Job], needs: [Need], test_id: Str, device: Int) -> Bool {
  any job in jobs {
    job.device == device and any at in job.needs { needs.get(at)?.test_id == test_id }
  }
}

// An active model that inherits a failure is given the test itself, unless it's waived or its own
// pass is pending.
pub proof fn heir_runs_the_test(survey: Survey, needs: [Need], jobs: [Job], device: Size) {
  require survey.is_met_by(needs), is_schedule_for(jobs, needs), device < survey.histories.size
  require survey.is_active[device] and inherits(survey.histories[device], survey.histories)

  spec heir = survey.histories[device]
  claim is_assigned(jobs, needs, survey.test_id, device)
    == not (has_pending_pass(heir.runs)
      or any grant in heir.grants { survey.now < grant.expires_at })
}

// Rule 7: once the plan's runs have passed and the pending passes are verified, each active model
// is covered. `needs.find` and `scheduling.schedule` claim what the first line requires.
pub proof fn plan_leaves_no_gap(
  survey: Survey,
  needs: [Need],
  jobs: [Job],
  after: [History],
  device: Size,
) {
  require survey.is_met_by(needs), is_schedule_for(jobs, needs)
  require after.size == survey.histories.size
  require every at, before in survey.histories {
    has_moved_on(before, after[at], is_assigned(jobs, needs, survey.test_id, at))
  }

  require device < after.size and survey.is_active[device]
  claim is_covered(survey.tags, after[device], after, survey.now)

  prove every at, before in survey.histories {
    has_improved(before, after[at], is_assigned(jobs, needs, survey.test_id, at))
  } by {
    moving_on_improves(before, after[at], is_assigned(jobs, needs, survey.test_id, at))
  }

  prove if survey.needs_run(device) {
    any tested in 0..after.size {
      is_assigned(jobs, needs, survey.test_id, tested) and survey.settles(tested, device)
    }
  }
}

// An unavailable model is given a test only if it needs it, and no run in the lab would settle it.
pub proof fn unavailable_is_last_resort(survey: Survey, needs: [Need], jobs: [Job], device: Size) {
  require survey.is_met_by(needs), is_schedule_for(jobs, needs), device < survey.histories.size
  require not survey.is_available[device] and is_assigned(jobs, needs, survey.test_id, device)
  claim survey.needs_run(device) and not survey.has_stand_in(device)
}

// Each active model in the lab ends up covered, even if the unavailable ones are never tested.
pub proof fn lab_waits_for_nobody(
  survey: Survey,
  needs: [Need],
  jobs: [Job],
  after: [History],
  device: Size,
) {
  require survey.is_met_by(needs), is_schedule_for(jobs, needs)
  require after.size == survey.histories.size
  require every at, before in survey.histories {
    has_moved_on(before, after[at], is_run_in_lab(survey, needs, jobs, at))
  }

  require device < after.size and survey.is_active[device] and survey.is_available[device]
  claim is_covered(survey.tags, after[device], after, survey.now)

  prove every at, before in survey.histories {
    has_improved(before, after[at], is_run_in_lab(survey, needs, jobs, at))
  } by {
    moving_on_improves(before, after[at], is_run_in_lab(survey, needs, jobs, at))
  }

  prove if survey.needs_run(device) {
    any tested in 0..after.size {
      is_run_in_lab(survey, needs, jobs, tested) and survey.settles(tested, device)
    }
  }
}

spec fn is_run_in_lab(survey: Survey, needs: [Need], jobs: [Job], device: Size) -> Bool {
  survey.is_available[device] and is_assigned(jobs, needs, survey.test_id, device)
}
