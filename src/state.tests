// These tests break each rule in `State.rules` on purpose, which the routes never do.

// Returns whether the rules let `user_id` make this edit, in a State where Ann has one trial.
fn is_allowed(user_id: Str, make_edit: fn(edit State)) -> Bool {
  var before = State {}
  put_trial(edit before, "ann", "t0")
  var after = copy before, tx = saved_state.fake_tx(user_id, Moment.epoch())
  make_edit(edit after)
  saved_state.run_rules(before, after, edit tx)
  tx.broken_rule is none
}

const north = Trial { name: "North", traits: [], rows: [] }

fn put_trial(edit state: State, breeder: Str, id: Str, trial: Trial = north) {
  state.trials.put((breeder, id), Private(breeder, trial))
}

test "a trial is never changed or removed" {
  south = Trial { ..north, name: "South" }
  expect not is_allowed("ann", state => put_trial(edit state, "ann", "t0", south))
  expect not is_allowed("ann", state => state.trials.remove(("ann", "t0")))
}

test "a trial belongs to the breeder who added it" {
  expect is_allowed("bo", state => put_trial(edit state, "bo", "t1"))
  expect not is_allowed("bo", state => put_trial(edit state, "ann", "t1"))
  expect not is_allowed("bo", state => state.trials.insert(("bo", "t1"), Private("ann", north)))
}

test "a breeder has at most 1,000 trials" {
  expect is_allowed("ann", state => for i in 1..1_000 { put_trial(edit state, "ann", "t{i}") })
  expect not is_allowed("ann", state => for i in 1..1_001 { put_trial(edit state, "ann", "t{i}") })
}
