// The stored data, and the rules that every change to it has to pass.
import server/private_rows { Private }
import server/saved_state { Tx }
import server/store
import ./trial { Trial }

const max_trials_per_breeder = 1_000

// Every row belongs to a breeder, and can only be looked into through access.stet.
pub type State {
  // By breeder and id.
  pub trials: store.Table<(Text, Text), Private<Trial>> = store.Table(),
}

pub State is store.Tables

pub const database = saved_state.Database<State>.new()

pub State is saved_state.Stored {
  keeps_members = true

  fn rules(before: State, after: State, edit tx: Tx) {
    State { trials } = after  // A new table won't compile until it's listed here.

    // A walk's history refers to plots and traits by their positions in the trial.
    trials_are_fixed = trials.all_old_rows(before.trials, _ => false)
    tx.guard_rule("a trial is never changed or removed", trials_are_fixed)

    own_trials = trials.all_changes(before.trials, ((breeder, _), _, row) => {
      breeder == tx.user_id and row?.owner == tx.user_id
    })

    tx.guard_rule("a trial belongs to the breeder who added it", own_trials)

    tx.guard_rule(
      "a breeder has at most 1,000 trials",
      trials.count_under(tx.user_id) <= max_trials_per_breeder,
      message: "You have too many trials.",
    )
  }
}
