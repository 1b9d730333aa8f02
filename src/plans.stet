// The route that proposes which devices a maker should test next, and on what.
import error
import json { Json }
import server/http { Request, SignedIn }
import server/slots
import server/verbs { Verbs }
import ./access { Viewer }
import ./fleet { Fleet }
import ./needs { Need }
import ./paging { PageSize }
import ./shortlist
import ./state { database, State }

pub fn add_routes(edit router: http.Router<Text>) {
  // A plan that has waited its turn may have to share one core, and still has to be finished.
  router.with(http.Options { time_limit: 60s, cpu: 60s }, group => {
    group.read("GET /makers/:maker_id/plan", show)
  })
}

// `also_covers` has the ids of the models that would borrow the pass.
pub data Assignment { test_id: Text, test_name: Text, also_covers: List<Text> }
pub data Pick { model_id: Text, name: Text, version: Int, tests: List<Assignment> }

pub data Plan { device_count: Int, awaiting_verification: Int, devices: List<Pick>, next: Int? }
pub Plan is Json { writes_null = true }

type IdList = Text where is_id_list(it), "must be 1 to 200 ids separated by commas, none twice"

fn is_id_list(text: Str) -> Bool {
  ids = text.split(',').list()
  ids.size <= 200 and not ids.has("") and Set.of(ids).size == ids.size
}

// A plan is usually short, but if no two models are alike, it has every test for every one.
data Wanted { from: Size = 0, limit: PageSize = 50, unavailable: IdList? = none }
Wanted is http.Query { null_is_none = false }  // So an empty list gets 400.

fn show(caller: SignedIn<Text>, request: Request, maker_id: Str, wanted: Wanted) -> Plan {
  in_turn(caller, maker_id, () => {
    now = Clock.now()
    database.read(request, state => {
      viewer = access.viewer_for(state, caller, maker_id)
      unavailable = unavailable_models(state, viewer, wanted)
      propose(fleet.load(state, viewer), unavailable, wanted, now)
    })
  })
}

const max_wait = 10s

// The largest plan, of 500 tests for 1,000 models, takes seconds and about 100 MB. There's room for
// four of those at once, and for small ones beside them.
const heaviest = 500_000
const room = heaviest * 4 + heaviest / 2

// An account's plans are worked out one at a time, so it can't fill the room that all of them
// share.
fn in_turn(
  caller: SignedIn<Text>,
  maker_id: Str,
  work_out: fn() -> Plan fails error.Error,
) -> Plan {
  deadline = Clock.monotonic() + max_wait
  plan = slots.run_when_free("plans of {caller.id}", () => 1, max_wait, () => {
    weight = weight_of(database.state(), caller, maker_id)
    slots.run_when_free_by_size(
      "plans",
      weight,
      room,
      deadline - Clock.monotonic(),
      () => work_out(),
    ) else fail busy()
  })

  plan else fail busy()
}

fn busy() -> error.Error {
  error.new(429, "other plans are still being worked out", code: "busy")
}

// Roughly how much work a maker's plan is. Waivers have no quota, so without the cap, one plan
// could take all of the room.
fn weight_of(state: State, caller: SignedIn<Text>, maker_id: Str) -> Size {
  _ = access.viewer_for(state, caller, maker_id)  // An outsider's wait mustn't show a maker's size.
  pairs = state.models.count_under(maker_id) * state.required_tests().size
  min(pairs + state.results.count_under(maker_id) + state.waivers.count_under(maker_id), heaviest)
}

// Fails with 404 unless each is one of this maker's models.
fn unavailable_models(state: State, viewer: Viewer, wanted: Wanted) -> Set<Text> {
  listed = wanted.unavailable else return Set()
  var ids = Set<Text>()
  for id in listed.split(',') {
    _ = viewer.find(state.models, id)
    ids.add(id)
  }

  ids
}

// The needs that one device is to fill, by their places in the list.
pub data Job { device: Size, needs: List<Size> }

// Each need goes to one of its candidates, and none is left out.
pub spec fn is_schedule_for(jobs: [Job], all_needs: [Need]) -> Bool {
  (every job in jobs {
    every at in job.needs {
      at < all_needs.size and all_needs[at].candidates.has(job.device)
    }
  })
    and every at in 0..all_needs.size {
      any job in jobs { job.needs.has(at) }
    }
}

// The busiest device comes first.
fn schedule(all_needs: [Need], device_count: Size) -> List<Job> {
  claim is_schedule_for(result, all_needs)

  var work = List.filled(device_count, List<Size>())
  assigned = shortlist.assign(all_needs.map(need => need.candidates), device_count)
  for at, device in assigned {
    invariant every done in 0..at {
      assigned[done] < device_count and work[assigned[done]].has(done)
    }

    invariant every owner, own in work {
      every need in own { need < at and assigned[need] == owner }
    }

    work[device].push(at)
  }

  var jobs = List<Job>()
  for device, own in work {
    invariant every done in 0..device {
      work[done].is_empty() or any job in jobs { job.needs == work[done] }
    }

    if not own.is_empty() { jobs.push(Job { device, needs: own }) }
  }

  jobs.sort_by(job => -job.needs.size)
  jobs
}

fn propose(loaded: Fleet, unavailable: Set<Text>, wanted: Wanted, now: Moment) -> Plan {
  outstanding = needs.find(loaded, unavailable, now)
  model_ids = loaded.devices.keys()
  jobs = schedule(outstanding.needs, model_ids.size)
  shown = jobs[min(wanted.from, jobs.size)..].first_items(wanted.limit)
  devices = shown.map(job => {
    device = job.device
    tests = job.needs.map(at => {
      need = outstanding.needs[at]
      also_covers = need.covers.filter(other => other != device).map(other => model_ids[other])
      Assignment {
        test_id: need.test_id,
        test_name: loaded.trials[need.test_id].entry.name,
        also_covers,
      }
    })

    picked = loaded.devices[model_ids[device]]
    Pick { model_id: model_ids[device], name: picked.name, version: picked.version, tests }
  })

  end = wanted.from + shown.size
  Plan {
    device_count: jobs.size,
    awaiting_verification: outstanding.awaited,
    devices,
    next: if end < jobs.size { end } else { none },
  }
}
