// Looks up what a new certificate cites, for `State.rules`. It doesn't use what gathered the
// evidence, and reads only the results and waivers that are cited, however many a maker has.
import server/private_rows { Reader }
import ./carryover { Line }
import ./promises { is_certifiable }
import ./records { Records }
import ./state { Certificate, State }

// Whether it has a line for every required test and no other, each citing a verified pass that this
// model may use, or a waiver of its own. It doesn't look for failures, which `is_certifiable` does.
pub fn has_evidence(state: State, reader: Reader, certificate: Certificate, now: Moment) -> Bool {
  claim if is_certifiable(Records { state, maker_id: reader.owner }, certificate, now) { result }

  model = state.models.get((reader.owner, certificate.model_id))?.read(reader) else return false
  if model.is_withdrawn or certificate.lines.is_empty() { return false }
  listed = Set.of(certificate.lines.map(line => line.test_id))
  state.tests.all().to_list().all(((id, entry)) => entry.is_retired or listed.has(id))
    and certificate.lines.all(line => is_backed(state, reader, certificate.model_id, line, now))
}

fn is_backed(state: State, reader: Reader, model_id: Str, line: Line, now: Moment) -> Bool {
  claim if promises.is_true_line(Records { state, maker_id: reader.owner }, model_id, line, now) {
    result
  }

  entry = state.tests.get(line.test_id) else return false
  if entry.is_retired or entry.name != line.test_name or entry.tags != line.tags { return false }
  match line.standing {
    :passed(id) => tested_model_id(state, reader, line.test_id, id) == model_id
    :borrowed(id) => {
      lender_id = tested_model_id(state, reader, line.test_id, id) else return false
      own = state.models.get((reader.owner, model_id))?.read(reader) else return false
      lender = state.models.get((reader.owner, lender_id))?.read(reader) else return false
      line.tags.all(
        name => own.traits.has(name) and own.traits.get(name) == lender.traits.get(name)
      )
    }
    :waived(grant, _) => {
      waiver = state.waivers.get((reader.owner, grant.id))?.read(reader) else return false
      (waiver.model_id, waiver.test_id, waiver.expires_at)
          == (model_id, line.test_id, grant.expires_at)
        and waiver.revoked is none
        and now < waiver.expires_at
    }
    :failed(_) | :untested => false
  }
}

// The model that this result is of, if it's a verified pass of this test.
fn tested_model_id(state: State, reader: Reader, test_id: Str, result_id: Str) -> Text? {
  row = try state.results.get((reader.owner, result_id))?.read(reader)
  is_pass = row.test_id == test_id and row.outcome == :passed and row.review() == :verified
  if is_pass { row.model_id } else { none }
}
