// The route that proposes which devices a maker should test next, and on what.
import json { Json }
import server/http { Request, SignedIn }
import server/verbs { Verbs }
import ./access
import ./fleet { Fleet }
import ./gaps
import ./paging { PageSize }
import ./shortlist
import ./state { database }

pub fn add_routes(edit router: http.Router<Text>) {
  router.read("GET /makers/:maker_id/plan", show)
}

// `also_covers` has the ids of the models that would borrow the pass.
pub data Assignment { test_id: Text, test_name: Text, also_covers: List<Text> }
pub data Pick { model_id: Text, name: Text, tests: List<Assignment> }

pub data Plan { device_count: Int, awaiting_verification: Int, devices: List<Pick>, next: Int? }
pub Plan is Json { writes_null = true }

// A plan is usually short, but if no two models are alike, it has every test for every one.
data Wanted is http.Query { from: Size = 0, limit: PageSize = 50 }

fn show(caller: SignedIn<Text>, request: Request, maker_id: Str, wanted: Wanted) -> Plan {
  now = Clock.now()
  database.read(request, state => {
    propose(fleet.load(state, access.viewer_for(state, caller, maker_id)), wanted, now)
  })
}

fn propose(loaded: Fleet, wanted: Wanted, now: Moment) -> Plan {
  outstanding = gaps.find(loaded, now)
  model_ids = loaded.devices.keys()
  var work = List.filled(model_ids.size, List<Size>())
  for gap, device in shortlist.assign(outstanding.gaps.map(gap => gap.candidates), model_ids.size) {
    work[device].push(gap)
  }

  var chosen = List<Size>()
  for device, own_gaps in work {
    if not own_gaps.is_empty() { chosen.push(device) }
  }

  chosen.sort_by(device => -work[device].size)
  shown = chosen[min(wanted.from, chosen.size)..].first_items(wanted.limit)
  devices = shown.map(device => {
    tests = work[device].map(at => {
      gap = outstanding.gaps[at]
      also_covers = gap.covers.filter(other => other != device).map(other => model_ids[other])
      Assignment {
        test_id: gap.test_id,
        test_name: loaded.trials[gap.test_id].entry.name,
        also_covers,
      }
    })

    Pick { model_id: model_ids[device], name: loaded.devices[model_ids[device]].name, tests }
  })

  end = wanted.from + shown.size
  Plan {
    device_count: chosen.size,
    awaiting_verification: outstanding.awaited,
    devices,
    next: if end < chosen.size { end } else { none },
  }
}
