// The routes for reporting test results, and for the engineers who review them.
import error
import json { Json }
import server/http { Created, Reply, Request, Response, SignedIn }
import server/verbs { Verbs }
import ./access
import ./history { Outcome, Review }
import ./paging { Page, Paging }
import ./state { database, Notes, Reversal, Stamp, TestResult }
import ./wording { NewReason }

const max_results = 100_000

pub fn add_routes(edit router: http.Router<Text>) {
  router.write("POST /makers/:maker_id/models/:model_id/results", report)
  router.read("GET /makers/:maker_id/models/:model_id/results", list_for_model)
  router.read("GET /makers/:maker_id/pending-results", list_pending)
  router.read("GET /makers/:maker_id/results/:id", show)
  router.write("POST /makers/:maker_id/results/:id/verify", verify)
  router.write("POST /makers/:maker_id/results/:id/reject", reject)
}

pub data ResultView is Json {
  id: Text,
  model_id: Text,
  test_id: Text,
  outcome: Outcome,
  notes: Text,
  review: Review,
  reported: Stamp,
  verified: Stamp?,
  rejected: Reversal?,
}

pub fn view(id: Str, row: TestResult) -> ResultView {
  TestResult { model_id, test_id, outcome, notes, reported, verified, rejected } = row
  review = row.review()
  ResultView { id, model_id, test_id, outcome, notes, review, reported, verified, rejected }
}

data NewResult is Json { test_id: Text, outcome: Outcome, notes: Notes = "" }

// A withdrawn model still lends its passes, so its failures can still be reported too.
fn report(
  caller: SignedIn<Text>,
  request: Request,
  maker_id: Str,
  model_id: Str,
  new: NewResult,
) -> Response {
  database.write(request, caller, (state, tx) => {
    viewer = access.writer_for(state, tx, maker_id, :report_result)
    _ = viewer.find(state.models, model_id)
    state.check_required(new.test_id)
    if state.results.count_under(maker_id) >= max_results and access.has_quota(state, tx) {
      fail error.conflict("a maker can report at most {max_results} results", code: "quota")
    }

    NewResult { test_id, outcome, notes } = new
    row = TestResult { model_id, test_id, outcome, notes, reported: access.stamp(state, tx) }
    id = tx.new_id()
    state.results.insert(viewer.key(id), viewer.seal(row))
    Created(view(id, row)).respond()
  })
}

fn list_for_model(
  caller: SignedIn<Text>,
  request: Request,
  maker_id: Str,
  model_id: Str,
  wanted: Paging,
) -> Page<ResultView> {
  database.read(request, state => {
    viewer = access.viewer_for(state, caller, maker_id)
    _ = viewer.find(state.models, model_id)
    rows = state.results.all_with_key(it => it.model, viewer.key(model_id))
    Page(rows.page(wanted.from, wanted.limit, ((_, id), stored) => view(id, viewer.open(stored))))
  })
}

fn list_pending(
  caller: SignedIn<Text>,
  request: Request,
  maker_id: Str,
  wanted: Paging,
) -> Page<ResultView> {
  database.read(request, state => {
    viewer = access.viewer_for(state, caller, maker_id)
    rows = state.results.all_with_key(it => it.pending, maker_id)
    Page(rows.page(wanted.from, wanted.limit, ((_, id), stored) => view(id, viewer.open(stored))))
  })
}

fn show(caller: SignedIn<Text>, request: Request, maker_id: Str, id: Str) -> ResultView {
  database.read(request, state => {
    view(id, access.viewer_for(state, caller, maker_id).find(state.results, id))
  })
}

fn verify(caller: SignedIn<Text>, request: Request, maker_id: Str, id: Str) -> Response {
  database.write(request, caller, (state, tx) => {
    viewer = access.writer_for(state, tx, maker_id, :review_result)
    var row = viewer.find(state.results, id)
    if row.review() != :pending { fail already_reviewed(row.review()) }
    row.verified = access.stamp(state, tx)
    state.results.put(viewer.key(id), viewer.seal(row))
    http.json_of(200, view(id, row))
  })
}

data Rejection is Json { reason: NewReason }

// A verified result can be rejected too, as when a test rig turns out to have been faulty.
fn reject(
  caller: SignedIn<Text>,
  request: Request,
  maker_id: Str,
  id: Str,
  sent: Rejection,
) -> Response {
  database.write(request, caller, (state, tx) => {
    viewer = access.writer_for(state, tx, maker_id, :review_result)
    var row = viewer.find(state.results, id)
    if row.review() == :rejected { fail already_reviewed(:rejected) }
    row.rejected = Reversal { by: access.stamp(state, tx), reason: sent.reason }
    state.results.put(viewer.key(id), viewer.seal(row))
    http.json_of(200, view(id, row))
  })
}

fn already_reviewed(review: Review) -> error.Error {
  error.conflict("the result is already {review}", code: "already_reviewed")
}
