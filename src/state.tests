// These tests break each rule in `State.rules` on purpose. The routes never do, so nothing else
// would notice if a rule were weakened or removed.

// Returns whether the rules let `user_id` make this edit.
fn is_allowed(user_id: Str, make_edit: fn(edit State)) -> Bool {
  before = State {}
  rank = if user_id == "admin" { administrator_rank } else { 0 }
  var after = copy before, tx = saved_state.fake_tx(user_id, Moment.epoch(), rank)
  make_edit(edit after)
  saved_state.run_rules(before, after, edit tx)
  tx.broken_rule is none
}

test "only the administrator registers makers and people" {
  user = each("admin", "ann")
  promoted = Person { name: "ann", role: :engineer }
  expect is_allowed(user, state => state.people.put("ann", promoted)) == (user == "admin")
  expect is_allowed(user, state => state.makers.put("new", Maker { name: "New" }))
    == (user == "admin")
}
