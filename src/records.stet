// What a maker's stored rows say, in words that claims can use. None of this is ever run.
import server/private_rows { read_as }
import ./carryover { Case }
import ./evidence { Dossier }
import ./needs { Survey }
import ./history { design_tells_twins, Grant, History, Run }
import ./state { Model, State, Test, TestResult, Waiver }

// One maker's part of the store.
pub data Records { state: State, maker_id: Str }

pub spec fn Records.is_retired(self, test_id: Str) -> Bool {
  @state.tests.row(test_id)?.is_retired == true
}

pub spec fn Records.required_test(self, id: Str) -> Test? {
  if @is_retired(id) { none } else { @state.tests.row(id) }
}

pub spec fn Records.model(self, id: Str) -> Model? {
  @state.models.row((@maker_id, id))?.read(read_as(@maker_id))
}

// The id of the model's first version.
pub spec fn television_of(id: Str, model: Model) -> Str {
  if model.lineage is some(lineage) { lineage.television_id } else { id }
}

pub spec fn Records.test_result(self, id: Str) -> TestResult? {
  @state.results.row((@maker_id, id))?.read(read_as(@maker_id))
}

pub spec fn Records.waiver(self, id: Str) -> Waiver? {
  @state.waivers.row((@maker_id, id))?.read(read_as(@maker_id))
}

// The result with this id, if it's this model's on this test.
pub spec fn Records.run(self, model_id: Str, test_id: Str, id: Str) -> Run? {
  row = try @test_result(id)
  if row.model_id != model_id or row.test_id != test_id { return none }
  Run { id, outcome: row.outcome, review: row.review() }
}

// The waiver with this id, if it's this model's on this test, and hasn't been revoked.
pub spec fn Records.grant(self, model_id: Str, test_id: Str, id: Str) -> Grant? {
  row = try @waiver(id)
  if row.model_id != model_id or row.test_id != test_id or row.revoked is not none { return none }
  Grant { id, expires_at: row.expires_at }
}

// These are the model's results on this test, with none left out, in the order of their ids.
pub spec fn Records.has_runs(self, model_id: Str, test_id: Str, runs: [Run]) -> Bool {
  (every run in runs { @run(model_id, test_id, run.id) == run })
    and (every id: Text {
      if @run(model_id, test_id, id) is some(run) { runs.has(run) }
    })
    and is_in_order(runs)
}

pub spec fn is_in_order(runs: [Run]) -> Bool {
  every later in 0..runs.size {
    every earlier in 0..later { runs[earlier].id < runs[later].id }
  }
}

// These are the model's waivers of this test, with only the revoked ones left out.
pub spec fn Records.has_grants(self, model_id: Str, test_id: Str, grants: [Grant]) -> Bool {
  (every grant in grants { @grant(model_id, test_id, grant.id) == grant }) and every id: Text {
    if @grant(model_id, test_id, id) is some(grant) { grants.has(grant) }
  }
}

pub spec fn Records.has_history(self, test_id: Str, history: History) -> Bool {
  @model(history.model_id) is some(model)
    and identical(history.traits.value, model.traits)
    and history.television_id == television_of(history.model_id, model)
    and @has_runs(history.model_id, test_id, history.runs)
    and @has_grants(history.model_id, test_id, history.grants)
}

// The case has a required test's tags of today, this model's history on it, and that of every
// model which has a result for it.
pub spec fn Records.has_case(self, model_id: Str, case: Case) -> Bool {
  @required_test(case.test_id) is some(entry)
    and case.tags == entry.tags
    and case.test_name == entry.name
    and case.own.model_id == model_id
    and @has_history(case.test_id, case.own)
    and (every sibling in case.siblings { @has_history(case.test_id, sibling) })
    and (every sibling in case.siblings { design_tells_twins(case.own, sibling) })
    and every other_id: Text, id: Text {
      if @model(other_id) is not none and @run(other_id, case.test_id, id) is not none {
        any sibling in case.siblings { sibling.model_id == other_id }
      }
    }
}

// The dossier is this model's, and has a case for every required test.
pub spec fn Records.has_dossier(self, model_id: Str, dossier: Dossier) -> Bool {
  @model(model_id)?.is_withdrawn == dossier.is_withdrawn
    and (every case in dossier.cases { @has_case(model_id, case) })
    and (every test_id: Text {
      dossier.retired_test_ids.has(test_id) == @is_retired(test_id)
    })
    and every test_id: Text {
      if @required_test(test_id) is not none {
        any case in dossier.cases { case.test_id == test_id }
      }
    }
}

// The survey has a required test's tags of today, and the history on it of each of the maker's
// models.
pub spec fn Records.has_survey(self, survey: Survey) -> Bool {
  @required_test(survey.test_id)?.tags == survey.tags
    and (every device, history in survey.histories {
      @has_history(survey.test_id, history)
        and @model(history.model_id)?.is_withdrawn == not survey.is_active[device]
    })
    and survey.tells_twins()
    and every model_id: Text {
      if @model(model_id) is not none {
        any history in survey.histories { history.model_id == model_id }
      }
    }
}
