// Shows that a true history or case says what the stored rows do.
part of promises

proof fn failing_agrees(records: Records, test_id: Str, history: History) {
  require records.has_history(test_id, history)
  claim is_failing(history.runs) == is_failed(records, history.model_id, test_id)
}

proof fn pass_agrees(records: Records, test_id: Str, history: History, id: Str) {
  require records.has_history(test_id, history)
  claim passes_by(history.runs, id)
    == (has_pass(records, history.model_id, test_id, id)
      and not is_failed(records, history.model_id, test_id))

  failing_agrees(records, test_id, history)
}

pub proof fn evidence_agrees(
  records: Records,
  model_id: Str,
  case: Case,
  cited: Standing,
  now: Moment,
) {
  require records.has_case(model_id, case)
  claim is_borne_out(cited, case, now) == is_evidence(records, model_id, case.test_id, cited, now)

  failing_agrees(records, case.test_id, case.own)
  if cited is :passed(id) { pass_agrees(records, case.test_id, case.own, id) }
  if cited is :borrowed(id) {
    prove if records.test_result(id) is some(row) and row.test_id == case.test_id {
      records.run(row.model_id, case.test_id, id) is not none
        and any sibling in case.siblings { sibling.model_id == row.model_id }
    }

    prove every lender in case.siblings {
      passes_by(lender.runs, id)
        == (has_pass(records, lender.model_id, case.test_id, id)
          and not is_failed(records, lender.model_id, case.test_id))
    } by {
      pass_agrees(records, case.test_id, lender, id)
    }
  }
}

proof fn upheld_agrees(records: Records, model_id: Str, dossier: Dossier, line: Line, now: Moment) {
  require records.has_dossier(model_id, dossier)
  claim is_upheld(line, dossier, now) == stands(records, model_id, line, now)

  prove every case in dossier.cases {
    is_borne_out(line.standing, case, now)
      == is_evidence(records, model_id, case.test_id, line.standing, now)
  } by {
    evidence_agrees(records, model_id, case, line.standing, now)
  }
}
