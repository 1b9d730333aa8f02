// Shows that a true history or case says what the stored rows do.
part of promises

proof fn failing_agrees(records: Records, test_id: Str, history: History) {
  require records.has_history(test_id, history)
  claim is_failing(history.runs) == is_failed(records, history.model_id, test_id)
}

proof fn counting_agrees(records: Records, test_id: Str, history: History) {
  require records.has_history(test_id, history)
  claim has_result(history) == has_counted_result(records, history.model_id, test_id)
}

proof fn inheriting_agrees(records: Records, model_id: Str, case: Case, source_id: Text) {
  require records.has_case(model_id, case)
  claim is_heir_of(records, model_id, source_id, case.test_id) == any source in case.siblings {
    source.model_id == source_id and inherits_from(case.own, case.siblings, source)
  }

  counting_agrees(records, case.test_id, case.own)
  prove every sibling in case.siblings {
    has_result(sibling) == has_counted_result(records, sibling.model_id, case.test_id)
      and is_failing(sibling.runs) == is_failed(records, sibling.model_id, case.test_id)
  } by {
    counting_agrees(records, case.test_id, sibling)
    failing_agrees(records, case.test_id, sibling)
  }
}

pub proof fn owning_up_agrees(records: Records, test_id: Str, own: History, cited: Standing) {
  require records.has_history(test_id, own), owns_up(cited, own)
  claim hides_no_failure(records, own.model_id, test_id, cited)
}

pub proof fn evidence_agrees(
  records: Records,
  model_id: Str,
  case: Case,
  cited: Standing,
  now: Moment,
) {
  require records.has_case(model_id, case)
  claim is_borne_out(cited, case, now) == is_evidence(records, model_id, case.test_id, cited, now)

  failing_agrees(records, case.test_id, case.own)
  prove every source_id: Text {
    is_heir_of(records, model_id, source_id, case.test_id) == any source in case.siblings {
      source.model_id == source_id and inherits_from(case.own, case.siblings, source)
    }
  } by {
    inheriting_agrees(records, model_id, case, source_id)
  }
}

proof fn upheld_agrees(records: Records, model_id: Str, dossier: Dossier, line: Line, now: Moment) {
  require records.has_dossier(model_id, dossier)
  claim is_upheld(line, dossier, now) == stands(records, model_id, line, now)

  prove every case in dossier.cases {
    is_borne_out(line.standing, case, now)
      == is_evidence(records, model_id, case.test_id, line.standing, now)
  } by {
    evidence_agrees(records, model_id, case, line.standing, now)
  }
}

proof fn covered_agrees(records: Records, survey: Survey, device: Size) {
  require records.has_survey(survey), device < survey.histories.size

  spec own = survey.histories[device]
  claim is_covered(survey.tags, own, survey.histories, survey.now) == any cited: Standing {
    is_evidence(records, own.model_id, survey.test_id, cited, survey.now)
  }

  entry = records.required_test(survey.test_id) else return
  case = Case {
    test_id: survey.test_id,
    test_name: entry.name,
    tags: survey.tags,
    own,
    siblings: survey.histories,
  }

  prove every cited: Standing {
    is_borne_out(cited, case, survey.now)
      == is_evidence(records, own.model_id, survey.test_id, cited, survey.now)
  } by {
    evidence_agrees(records, own.model_id, case, cited, survey.now)
  }

  prove is_covered(survey.tags, own, survey.histories, survey.now)
    == is_borne_out(case.line(survey.now).standing, case, survey.now)
}

spec fn has_improved(before: History, after: History, was_run: Bool) -> Bool {
  (is_failing(before.runs) or not is_failing(after.runs))
    and if was_run or is_passing(before.runs) or has_pending_pass(before.runs) {
      is_passing(after.runs)
    }
}

proof fn moving_on_improves(before: History, after: History, was_run: Bool) {
  require has_moved_on(before, after, was_run)
  claim has_improved(before, after, was_run)
}
