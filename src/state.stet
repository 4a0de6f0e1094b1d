// The stored data, and the rules that every change to it has to pass.
import bytes
import server/private_rows { Private }
import server/saved_state { Tx }
import server/store
import ./progress { Event }
import ./trial { Trial }

const max_trials_per_breeder = 1_000
const max_walks_per_trial = 100

// The memory that trials take, in bytes. `in_all` has just one key, which is "".
pub data TrialSizes { by_breeder: store.Index<Text>, in_all: store.Index<Text> }

pub TrialSizes is store.Indexes<(Text, Text), Private<Frozen<Trial>>> {
  fn add_keys(edit self, key: (Text, Text), stored: Private<Frozen<Trial>>) {
    size = bytes.memory_size(stored.read_for_index(@in_all)) else panic("a trial can be measured")
    @by_breeder.add_amount(key.0, size)
    @in_all.add_amount("", size)
  }
}

// One pass through a trial. `scorer` is the id of the member who has it now. The default is only
// for walks that were stored before there was such an option.
pub data Walk { trial: Text, scorer: Text, scorer_name: Text, scan_row_ends: Bool = false }

pub data WalkIndexes { trial: store.Index<Text>, scorer: store.Index<Text> }

pub WalkIndexes is store.Indexes<Text, Private<Walk>> {
  fn add_keys(edit self, _id: Text, stored: Private<Walk>) {
    @trial.add(stored.read_for_index(@trial).trial)
    @scorer.add(stored.read_for_index(@scorer).scorer)
  }
}

pub data Happening { at: Moment, event: Event }

// Every row belongs to a breeder, and can only be looked into through access.stet.
pub type State {
  // By breeder and id. A trial is large, and is Frozen so that a request needn't copy it.
  pub trials: store.Table<(Text, Text), Private<Frozen<Trial>>, store.InMemory, TrialSizes> =
    store.Table(),
  pub walks: store.Table<Text, Private<Walk>, store.InMemory, WalkIndexes> = store.Table(),
  // By walk and the event's number.
  pub history: store.Table<(Text, Int), Private<Happening>> = store.Table(),
}

pub State is store.Tables

// Trials are never removed, so they get only a quarter of the memory. The rest is for the walks,
// and for reading the data back at a start. No breeder may hold more of that quarter than is left
// free. This isn't among the rules below, since they can't ask for the memory limit.
pub fn State.trials_fit(self, breeder: Str, memory_limit: Int) -> Bool {
  free = memory_limit / 4 - @trials.sum_by(it => it.in_all, "")
  @trials.sum_by(it => it.by_breeder, breeder) <= free
}

pub const database = saved_state.Database<State>.new()

pub State is saved_state.Stored {
  keeps_members = true

  fn rules(before: State, after: State, edit tx: Tx) {
    State { trials, walks, history } = after  // A new table won't compile until it's listed here.

    // A walk's history refers to plots and traits by their positions in the trial.
    trials_are_fixed = trials.all_old_rows(before.trials, _ => false)
    kept_trials_are_fixed = tx.keeps_rule("a trial is never changed or removed", trials_are_fixed)
    proved require kept_trials_are_fixed

    own_trials = trials.all_changes(before.trials, ((breeder, _), _, row) => {
      breeder == tx.user_id and row?.owner == tx.user_id
    })

    tx.guard_rule("a trial belongs to the breeder who added it", own_trials)

    tx.guard_rule(
      "a breeder has at most 1,000 trials",
      trials.count_under(tx.user_id) <= max_trials_per_breeder,
      message: "You have too many trials.",
    )

    walks_are_fixed = walks.all_changes(before.walks, (_, old_row, row) => {
      stored = old_row else return true
      owner = private_rows.read_as(stored.owner)
      stored.read(owner) is some(was)
        and row?.read(owner) is some(walk)
        and walk == Walk { ..was, scorer: walk.scorer, scorer_name: walk.scorer_name }
    })

    kept_walks_are_fixed =
      tx.keeps_rule("a walk is never removed, and only its scorer changes", walks_are_fixed)
    proved require kept_walks_are_fixed

    user = private_rows.read_as(tx.user_id)
    own_walks = walks.all_changes(before.walks, (_, _, row) => {
      row is some(stored)
        and stored.read(user) is some(walk)
        and trials.has((tx.user_id, walk.trial))
        and walk.scorer != tx.user_id
    })

    tx.guard_rule("a trial's breeder assigns its walks, and to someone else", own_walks)

    few_walks = walks.all_changes(before.walks, (_, _, row) => {
      stored = row else return true
      walk = stored.read(user) else return true
      walks.count_by(it => it.trial, walk.trial) <= max_walks_per_trial
    })

    tx.guard_rule(
      "a trial has at most 100 walks",
      few_walks,
      message: "The trial has too many walks.",
    )

    history_is_fixed = history.all_old_rows(before.history, _ => false)
    kept_history_is_fixed = tx.keeps_rule("history is never changed or removed", history_is_fixed)
    proved require kept_history_is_fixed

    // An event that was slipped in before others would renumber their entries.
    has_no_gaps = history.all_changes(before.history, ((walk_id, number), _, _) => {
      number == 1 or (number > 1 and history.has((walk_id, number - 1)))
    })

    kept_has_no_gaps = tx.keeps_rule("history only grows at its end", has_no_gaps)
    proved require kept_has_no_gaps

    by_right_person = history.all_changes(before.history, ((walk_id, number), _, row) => {
      stored = row else return false
      assigned = walks.get(walk_id) else return false
      owner = private_rows.read_as(stored.owner)
      walk = assigned.read(owner) else return false
      is_breeders = match stored.read(owner)?.event {
        some(:closed | :sent_back(_) | :handed_over(_)) => true
        // A handover may set entries aside first, but accepts none.
        some(:settled(settlement)) => settlement.kept.is_empty()
          and settlement.moved is none
          and history.get((walk_id, number + 1))?.read(owner)?.event is some(:handed_over(_))
        else => false
      }

      if is_breeders { stored.owner == tx.user_id } else { walk.scorer == tx.user_id }
    })

    tx.guard_rule(
      "only a walk's breeder closes it, hands it over or sends plots back, and its scorer does the rest",
      by_right_person,
    )

    // The history works out who made each entry from the handovers, so these two keep them true.
    is_recorded = walks.all_changes(before.walks, (walk_id, old_row, _) => {
      last = history.count_under(walk_id)
      old_row is none
        or (not before.history.has((walk_id, last))
          and history.get((walk_id, last))?.read(user)?.event is some(:handed_over(_)))
    })

    tx.guard_rule("a walk only changes its scorer by a handover", is_recorded)

    has_true_names = history.all_changes(before.history, ((walk_id, number), _, row) => {
      some(:handed_over(handover)) = row?.read(user)?.event else return true
      before.walks.get(walk_id)?.read(user)?.scorer_name == handover.from
        and walks.get(walk_id)?.read(user)?.scorer_name == handover.to
        and not history.has((walk_id, number + 1))
    })

    tx.guard_rule(
      "a handover ends its change, and names the old scorer and the new",
      has_true_names,
    )
  }
}
