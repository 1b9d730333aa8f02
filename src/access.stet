// Who may see and do what. Handlers don't test the caller themselves.
import error
import server/http { SignedIn }
import server/saved_state { Tx }
import ./state { administrator_rank, Role, State }

pub type Action = define_test | retire_test

// Retiring a test excuses every model from it for good, so that's a product owner's decision.
table may(role: Role, action: Action) -> Bool {
  :engineer      | :define_test => true
  :product_owner | :retire_test => true
  _              | _            => false
}

pub fn permit(state: State, tx: Tx, action: Action) {
  is_allowed = state.people.get(tx.user_id) is some(person) and may(person.role, action)
  if not is_allowed {
    fail error.forbidden("your role can't do that", code: "not_allowed")
  }
}

// Even the names of other makers are hidden from a maker.
pub fn may_know_of(state: State, caller: SignedIn<Text>, maker_id: Str) -> Bool {
  caller.role >= administrator_rank or state.works_with(caller.id, maker_id)
}
