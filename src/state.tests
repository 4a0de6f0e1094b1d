// These tests break each rule in `State.rules` on purpose, which the routes never do.
import ./progress { Handover }
import ./settlement { Moved, Settlement }

// Returns whether the rules let `user_id` make this edit, in a State where Ann has one trial,
// and Sam has begun a walk through it.
fn is_allowed(user_id: Str, make_edit: fn(edit State)) -> Bool {
  var before = State {}
  put_trial(edit before, "ann", "t0")
  put_walk(edit before, "ann", "w0", "sam")
  put_event(edit before, 1, :scanned(0))
  var after = copy before, tx = saved_state.fake_tx(user_id, Moment.epoch())
  make_edit(edit after)
  saved_state.run_rules(before, after, edit tx)
  tx.broken_rule is none
}

const north = Trial { name: "North", traits: [], rows: [] }

fn put_trial(edit state: State, breeder: Str, id: Str, trial: Trial = north) {
  state.trials.put((breeder, id), Private(breeder, Frozen.of(trial)))
}

fn put_walk(edit state: State, breeder: Str, id: Str, scorer: Str) {
  state.walks.put(id, Private(breeder, Walk { trial: "t0", scorer, scorer_name: scorer }))
}

fn put_event(edit state: State, number: Int, take event: Event, breeder: Str = "ann") {
  state.history.put(("w0", number), Private(breeder, Happening { at: Moment.epoch(), event }))
}

test "a trial is never changed or removed" {
  south = Trial { ..north, name: "South" }
  expect not is_allowed("ann", state => put_trial(edit state, "ann", "t0", south))
  expect not is_allowed("ann", state => state.trials.remove(("ann", "t0")))
}

test "a trial belongs to the breeder who added it" {
  expect is_allowed("bo", state => put_trial(edit state, "bo", "t1"))
  expect not is_allowed("bo", state => put_trial(edit state, "ann", "t1"))
  expect not is_allowed(
    "bo",
    state => state.trials.insert(("bo", "t1"), Private("ann", Frozen.of(north))),
  )
}

test "a breeder has at most 1,000 trials" {
  expect is_allowed("ann", state => for i in 1..1_000 { put_trial(edit state, "ann", "t{i}") })
  expect not is_allowed("ann", state => for i in 1..1_001 { put_trial(edit state, "ann", "t{i}") })
}

fn handover(from: Str, to: Str) -> Event { :handed_over(Handover { from, to }) }

// Whether `user_id` may give Sam's walk to `scorer`, and add these events to its history.
fn may_hand_over(user_id: Str, scorer: Str, events: [Event], breeder: Str = "ann") -> Bool {
  is_allowed(user_id, state => {
    put_walk(edit state, breeder, "w0", scorer)
    for at, event in events { put_event(edit state, 2 + at, event, breeder) }
  })
}

test "a walk is never removed, and only its scorer changes" {
  expect not is_allowed("ann", state => state.walks.remove("w0"))

  walk = Walk { trial: "t0", scorer: "bo", scorer_name: "bo" }
  changed = each(walk, Walk { ..walk, trial: "t1" }, Walk { ..walk, scan_row_ends: true })
  was_allowed = is_allowed("ann", state => {
    put_trial(edit state, "ann", "t1")
    state.walks.put("w0", Private("ann", changed))
    put_event(edit state, 2, handover("sam", "bo"))
  })

  expect was_allowed == (changed == walk)
}

test "only a walk's breeder hands it over, and to someone else" {
  expect may_hand_over("ann", "bo", [handover("sam", "bo")])
  expect not may_hand_over("ann", "ann", [handover("sam", "ann")])
  user = each<Text>("sam", "bo")
  for owner in [Text("ann"), user] {
    expect not may_hand_over(user, "bo", [handover("sam", "bo")], owner)
  }
}

test "a walk changes its scorer just when its history says so" {
  expect not may_hand_over("ann", "bo", [])
  expect not may_hand_over("ann", "bo", [:closed])
  expect not may_hand_over("ann", "sam", [handover("sam", "bo")])
  expect not may_hand_over("ann", "bo", [handover("eve", "bo")])
  expect not may_hand_over("ann", "bo", [handover("sam", "eve")])
  expect not may_hand_over("ann", "bo", [handover("sam", "bo"), handover("sam", "bo")])
}

test "a breeder only sets entries aside as part of a handover, and never accepts one" {
  (setting_aside, to_bo) = (Event.settled(Settlement { set_aside: [0] }), handover("sam", "bo"))
  expect may_hand_over("ann", "bo", [setting_aside, to_bo])
  expect not is_allowed("ann", state => put_event(edit state, 2, setting_aside))

  moved = Moved { slip: :one_plot_ahead, entries: [0] }
  for accepting in [Settlement { kept: [0] }, Settlement { moved }] {
    expect not may_hand_over("ann", "bo", [:settled(accepting), to_bo])
  }
}

test "a trial's breeder assigns its walks, and to someone else" {
  expect is_allowed("ann", state => put_walk(edit state, "ann", "w1", "bo"))
  expect not is_allowed("ann", state => put_walk(edit state, "ann", "w1", "ann"))
  expect not is_allowed("bo", state => put_walk(edit state, each("ann", "bo"), "w1", "sam"))
}

test "a trial has at most 100 walks" {
  expect is_allowed("ann", state => for i in 1..100 { put_walk(edit state, "ann", "w{i}", "bo") })
  expect not is_allowed(
    "ann",
    state => for i in 1..101 { put_walk(edit state, "ann", "w{i}", "bo") },
  )
}

test "history is never changed or removed" {
  expect not is_allowed(each("ann", "sam"), state => put_event(edit state, 1, :scanned(1)))
  expect not is_allowed(each("ann", "sam"), state => state.history.remove(("w0", 1)))
}

test "history only grows at its end" {
  expect is_allowed(
    "sam",
    state => for number in 2..5 { put_event(edit state, number, :scanned(1)) },
  )
  expect not is_allowed("sam", state => put_event(edit state, each(-1, 0, 3), :scanned(1)))
}

test "only a walk's scorer adds to its history, though its breeder may close it" {
  expect is_allowed("ann", state => put_event(edit state, 2, :closed))
  expect not is_allowed("bo", state => put_event(edit state, 2, :closed, each("ann", "bo")))
  expect is_allowed("sam", state => put_event(edit state, 2, :scanned(1)))
  expect not is_allowed(each("ann", "bo"), state => put_event(edit state, 2, :scanned(1)))
  expect not is_allowed("sam", state => put_event(edit state, 2, :scanned(1), breeder: "sam"))
}

test "only a walk's breeder closes it or sends plots back" {
  event = each(Event.closed, :sent_back([0]))
  expect is_allowed("ann", state => put_event(edit state, 2, event))
  user = each<Text>("sam", "bo")
  for owner in [Text("ann"), user] {
    expect not is_allowed(user, state => put_event(edit state, 2, event, owner))
  }
}

test "trials take at most a quarter of the memory, and a breeder no more than they leave free" {
  var state = State {}
  for id in ["t0", "t1"] { put_trial(edit state, "ann", id) }
  put_trial(edit state, "bo", "t0")
  size = state.trials.sum_by(it => it.by_breeder, "bo")
  expect state.trials_fit("ann", 4 * 5 * size) and not state.trials_fit("ann", 4 * 5 * size - 1)
  expect state.trials_fit("bo", 4 * 4 * size) and not state.trials_fit("bo", 4 * 4 * size - 1)
}
