// The route that proposes which devices a maker should test next, and on what.
import json { Json }
import server/http { Request, SignedIn }
import server/verbs { Verbs }
import ./access { Viewer }
import ./fleet { Fleet }
import ./heavy_reads
import ./needs
import ./paging { PageSize }
import ./scheduling { schedule }
import ./state { database, State }

pub fn add_routes(edit router: http.Router<Text>) {
  router.with(heavy_reads.plan_limits, group => { group.read("GET /makers/:maker_id/plan", show) })
}

// `also_covers` has the ids of the models that would borrow the pass.
pub data Assignment { test_id: Text, test_name: Text, also_covers: List<Text> }
pub data Pick { model_id: Text, name: Text, version: Int, tests: List<Assignment> }

pub data Plan { device_count: Int, awaiting_verification: Int, devices: List<Pick>, next: Int? }
pub Plan is Json { writes_null = true }

type IdList = Text where is_id_list(it), "must be 1 to 200 ids separated by commas, none twice"

fn is_id_list(text: Str) -> Bool {
  ids = text.split(',').list()
  ids.size <= 200 and not ids.has("") and Set.of(ids).size == ids.size
}

// A plan is usually short, but if no two models are alike, it has every test for every one.
data Wanted { from: Size = 0, limit: PageSize = 50, unavailable: IdList? = none }
Wanted is http.Query { null_is_none = false }  // So an empty list gets 400.

fn show(caller: SignedIn<Text>, request: Request, maker_id: Str, wanted: Wanted) -> Plan {
  heavy_reads.in_turn(caller, maker_id, () => {
    now = Clock.now()
    database.read(request, state => {
      viewer = access.viewer_for(state, caller, maker_id)
      unavailable = unavailable_models(state, viewer, wanted)
      propose(fleet.load(state, viewer), unavailable, wanted, now)
    })
  })
}

// Fails with 404 unless each is one of this maker's models.
fn unavailable_models(state: State, viewer: Viewer, wanted: Wanted) -> Set<Text> {
  listed = wanted.unavailable else return Set()
  var ids = Set<Text>()
  for id in listed.split(',') {
    _ = viewer.find(state.models, id)
    ids.add(id)
  }

  ids
}

fn propose(loaded: Fleet, unavailable: Set<Text>, wanted: Wanted, now: Moment) -> Plan {
  outstanding = needs.find(loaded, unavailable, now)
  model_ids = loaded.devices.keys()
  jobs = schedule(outstanding.needs, model_ids.size)
  shown = jobs[min(wanted.from, jobs.size)..].first_items(wanted.limit)
  devices = shown.map(job => {
    device = job.device
    tests = job.needs.map(at => {
      need = outstanding.needs[at]
      also_covers = need.covers.filter(other => other != device).map(other => model_ids[other])
      Assignment {
        test_id: need.test_id,
        test_name: loaded.trials[need.test_id].entry.name,
        also_covers,
      }
    })

    picked = loaded.devices[model_ids[device]]
    Pick { model_id: model_ids[device], name: picked.name, version: picked.version, tests }
  })

  end = wanted.from + shown.size
  Plan {
    device_count: jobs.size,
    awaiting_verification: outstanding.awaited,
    devices,
    next: if end < jobs.size { end } else { none },
  }
}
