// These tests break each rule in `State.rules` on purpose. The routes never do, so nothing else
// would notice if a rule were weakened or removed.

fn site() -> State {
  var state = State {}
  state.people.insert("olga", Person { roles: [:owner], token_hash: none })
  state
}

fn is_allowed(before: State, user_id: Str, make_edit: fn(edit State)) -> Bool {
  var after = copy before, tx = saved_state.fake_tx(user_id, Moment.epoch())
  make_edit(edit after)
  saved_state.run_rules(before, after, edit tx)
  tx.broken_rule is none
}

test "only the admin changes a person, and nobody is removed" {
  approver = Person { roles: [:approver], token_hash: none }
  name = each("olga", "newcomer")
  expect is_allowed(site(), admin_id, state => state.people.put(name, approver))
  expect not is_allowed(site(), "olga", state => state.people.put(name, approver))
  expect not is_allowed(site(), admin_id, state => state.people.remove("olga"))
}
