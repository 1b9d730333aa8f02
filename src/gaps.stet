// The route that says which tests a model still needs, and why.
import json { Json }
import server/http { Request, SignedIn }
import server/verbs { Verbs }
import ./access
import ./carryover { Case, standing }
import ./fleet
import ./heavy_reads
import ./state { database }
import ./traits { Traits }

pub fn add_routes(edit router: http.Router<Text>) {
  router.with(heavy_reads.limits, group => {
    group.read("GET /makers/:maker_id/models/:model_id/gaps", show)
  })
}

type GapReason =
  | failed
  | inherited_failure
  | failing_twin
  | traits_changed
  | waived_before
  | no_evidence

data GapView { test_id: Text, test_name: Text, reason: GapReason }
data GapsView is Json { changed_traits: List<Text>, tests: List<GapView> }

fn show(caller: SignedIn<Text>, request: Request, maker_id: Str, model_id: Str) -> GapsView {
  now = Clock.now()
  database.read(request, state => {
    viewer = access.viewer_for(state, caller, maker_id)
    model = viewer.find(state.models, model_id)
    previous_id = model.lineage?.previous_id
    changed_traits = match previous_id {
      some(id) => differences(viewer.find(state.models, id).traits, model.traits)
      none => []
    }

    tests = fleet.dossier(state, viewer, model_id).cases.filter_map(case => {
      reason = try reason_for(case, changed_traits, previous_id, now)
      GapView { test_id: case.test_id, test_name: case.test_name, reason }
    })

    GapsView { changed_traits, tests }
  })
}

// A version can gain a trait, but never loses one.
fn differences(before: Traits, after: Traits) -> List<Text> {
  after.keys().filter(name => before.get(name) != after.get(name)).sorted().map(name => Text(name))
}

// The first reason that fits, or none if the model is covered.
fn reason_for(case: Case, changed_traits: [Text], previous_id: Text?, now: Moment) -> GapReason? {
  claim (result is none) == carryover.is_covered(case.tags, case.own, case.siblings, now)

  match case.line(now).standing {
    :failed(_) => :failed
    :passed(_) | :borrowed(_) | :waived(_, _) => none
    :untested if case.inherited_failure() is not none => :inherited_failure
    :untested if not case.failing_twins().is_empty() => :failing_twin
    :untested if case.tags.any(tag => changed_traits.has(tag)) => :traits_changed
    :untested if previous_id is some(id) and is_waived(case, id, now) => :waived_before
    :untested => :no_evidence
  }
}

// A model that has a waiver of the test is always among the siblings.
fn is_waived(case: Case, model_id: Str, now: Moment) -> Bool {
  case.siblings.first_where(other => other.model_id == model_id) is some(history)
    and standing(case.tags, history, case.siblings, now) is :waived(_, _)
}
