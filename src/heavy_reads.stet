// How the routes that read a whole maker share the server: how long each may take, and how plans
// take turns.
import error
import server/http { SignedIn }
import server/slots
import ./access
import ./state { database, State }

// For a route that reads a whole maker, which can take more than the usual 250 ms of CPU time. A
// busy server would stop it there with 500. `database.read` lets other requests run meanwhile.
pub const limits = http.Options { cpu: 30s }

// A plan that has waited its turn may have to share one core, and still has to be finished.
pub const plan_limits = http.Options { time_limit: 60s, cpu: 60s }

const max_wait = 10s

// The largest plan, of 500 tests for 1,000 models, takes seconds and about 100 MB. There's room for
// four of those at once, and for small ones beside them.
const heaviest = 500_000
const room = heaviest * 4 + heaviest / 2

// An account's plans are worked out one at a time, so it can't fill the room that all of them
// share.
pub fn in_turn<Plan: Owned>(
  caller: SignedIn<Text>,
  maker_id: Str,
  work_out: fn() -> Plan fails error.Error,
) -> Plan {
  deadline = Clock.monotonic() + max_wait
  plan = slots.run_when_free("plans of {caller.id}", () => 1, max_wait, () => {
    weight = weight_of(database.state(), caller, maker_id)
    slots.run_when_free_by_size(
      "plans",
      weight,
      room,
      deadline - Clock.monotonic(),
      () => work_out(),
    ) else fail busy()
  })

  plan else fail busy()
}

fn busy() -> error.Error {
  error.new(429, "other plans are still being worked out", code: "busy")
}

// Roughly how much work a maker's plan is. Waivers have no quota, so without the cap, one plan
// could take all of the room.
fn weight_of(state: State, caller: SignedIn<Text>, maker_id: Str) -> Size {
  _ = access.viewer_for(state, caller, maker_id)  // An outsider's wait mustn't show a maker's size.
  pairs = state.models.count_under(maker_id) * state.required_tests().size
  min(pairs + state.results.count_under(maker_id) + state.waivers.count_under(maker_id), heaviest)
}
