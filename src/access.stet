// Who may see and do what. Handlers don't test the caller themselves.
import server/http { SignedIn }
import ./state { administrator_rank, State }

// Even the names of other makers are hidden from a maker.
pub fn may_know_of(state: State, caller: SignedIn<Text>, maker_id: Str) -> Bool {
  caller.role >= administrator_rank or state.works_with(caller.id, maker_id)
}
