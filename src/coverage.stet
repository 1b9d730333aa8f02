// The route that says where a model stands on each test.
import json { Json }
import server/http { Request, SignedIn }
import server/verbs { Verbs }
import ./access { Viewer }
import ./carryover { Standing }
import ./evidence { Dossier }
import ./fleet
import ./heavy_reads
import ./promises
import ./records { Records }
import ./results { ResultView }
import ./state { database, State }
import ./traits { Tags }
import ./waivers { WaiverView }

pub fn add_routes(edit router: http.Router<Text>) {
  router.with(heavy_reads.limits, group => {
    group.read("GET /makers/:maker_id/models/:model_id/coverage", show)
  })
}

pub type Status = passed | borrowed | waived | failed | untested

pub data LineView is Json {
  test_id: Text,
  test_name: Text,
  traits: Tags,
  status: Status,
  tested_on: Text? = none,  // a model's name
  tested_on_version: Int? = none,
  test_result: ResultView? = none,
  waiver: WaiverView? = none,
  own_failure: Text? = none,  // a result's id
  failing_siblings: List<Text>? = none,
  failing_twins: List<Text>? = none,
  inherited_failure: Text? = none,  // an earlier version's id
}

pub fn status_of(standing: Standing) -> Status {
  match standing {
    :passed(_) => :passed
    :borrowed(_) => :borrowed
    :waived(_, _) => :waived
    :failed(_) => :failed
    :untested => :untested
  }
}

// The dossier is today's, so it has no case for a certificate's line whose test is retired.
pub fn line_view(state: State, viewer: Viewer, line: carryover.Line, dossier: Dossier) -> LineView {
  // Rule 11, whatever the line cites.
  claim every records: Records, model_id: Text {
    if succeeds and records.has_dossier(model_id, dossier) {
      promises.shows_own_failure(records, model_id, result.test_id, result.own_failure)
    }
  }

  var view = LineView {
    test_id: line.test_id,
    test_name: line.test_name,
    traits: line.tags,
    status: status_of(line.standing),
  }

  if line.standing is :passed(id) | :borrowed(id) | :failed(id) | :waived(_, some(id)) {
    row = viewer.find(state.results, id)
    tested = viewer.find(state.models, row.model_id)
    view.tested_on = tested.name
    view.tested_on_version = tested.version()
    view.test_result = results.view(id, row)
  }

  if line.standing is :waived(grant, _) {
    view.waiver = waivers.view(grant.id, viewer.find(state.waivers, grant.id))
  }

  if dossier.cases.first_where(it => it.test_id == line.test_id) is some(case) {
    prove every records: Records, model_id: Text {
      if records.has_dossier(model_id, dossier) {
        promises.shows_own_failure(records, model_id, case.test_id, case.own_failure())
      }
    } by {
      promises.own_failure_is_true(records, model_id, case)
    }

    view.own_failure = case.own_failure()
    view.failing_twins = case.failing_twins()
    view.inherited_failure = case.inherited_failure()
    if view.status == :borrowed { view.failing_siblings = case.failing_siblings() }
  }

  view
}

data CoverageView is Json { tests: List<LineView> }

fn show(caller: SignedIn<Text>, request: Request, maker_id: Str, model_id: Str) -> CoverageView {
  now = Clock.now()
  database.read(request, state => {
    viewer = access.viewer_for(state, caller, maker_id)
    _ = viewer.find(state.models, model_id)
    dossier = fleet.dossier(state, viewer, model_id)
    tests = dossier.cases.map(case => line_view(state, viewer, case.line(now), dossier))
    CoverageView { tests }
  })
}
