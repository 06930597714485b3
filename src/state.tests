// These tests break each rule in `State.rules` on purpose. The routes never do, so nothing else
// would notice if a rule were weakened or removed.

// Returns whether the rules let `user_id` make this edit to `before`.
fn is_allowed(before: State, user_id: Str, make_edit: fn(edit State)) -> Bool {
  var after = copy before, tx = saved_state.fake_tx(user_id, Moment.epoch())
  make_edit(edit after)
  saved_state.run_rules(before, after, edit tx)
  tx.broken_rule is none
}

fn add_hunt(edit state: State, id: Str) { state.hunts.put(id, Hunt { host: "hal", title: "Clay" }) }

test "a hunt's host is the member who made it" {
  expect is_allowed(State {}, "hal", state => add_hunt(edit state, "h"))
  expect not is_allowed(State {}, "ann", state => add_hunt(edit state, "h"))
}

test "a member hosts at most 100 hunts" {
  expect is_allowed(State {}, "hal", state => for i in 0..100 { add_hunt(edit state, "{i}") })
  expect not is_allowed(State {}, "hal", state => for i in 0..101 { add_hunt(edit state, "{i}") })
}
