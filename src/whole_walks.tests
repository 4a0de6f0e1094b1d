// Made-up scorers walk whole fields, and the result is compared with where they really were.
import ./guide { Answer, take_answer }
import ./made_up_field { Design, Field }
import ./progress { Progress }
import ./route { Slip, Stop }

data Habits {
  slip: Slip? = none,  // Made once, when the plot at `slips_at` is named.
  slips_at: Stop = 0,
  miscounts: F64 = 0.0,  // The chance at each plot of skipping one, or of rating one again.
  missing_stakes: F64 = 0.0,
}

data Outcome {
  misplaced: Int,  // Plots whose accepted entry was really made at another.
  moved: Int,
  extra_ratings: Int,
  alarms: Int,
}

fn walk_field(seed: Int, design: Design, habits: Habits) -> Outcome {
  var field = Field(seed, design)
  path = field.trial.route()
  var walk = Progress(path), really_at = List<Stop>()
  var slip: Slip? = none, offset = 0, has_slipped = false, alarms = 0
  loop {
    is_missing = field.rng.chance(habits.missing_stakes)
    answer: Answer = match walk.task() {
      :done => break
      :scan => {
        if walk.check?.cause is some(:suspected(_)) { alarms += 1 }
        :scan(if is_missing { none } else { really_at.last() })
      }
      :find(stop) => {
        slip = none
        offset = 0
        :scan(if is_missing { none } else { stop })
      }
      :rate(arrival) => {
        if arrival.basis is :counted {
          if arrival.stop == habits.slips_at and not has_slipped {
            slip = habits.slip
            has_slipped = true
          }

          if field.rng.chance(habits.miscounts) {
            offset += if field.rng.chance(0.5) { 1 } else { -1 }
          }
        }

        stop = if slip is some(made) { path.slipped(arrival.stop, made) } else { arrival.stop }
        if stop is some(base) and 0 <= base + offset < path.size() {
          really_at.push(base + offset)
          :rating(field.rate(base + offset))
        } else {
          offset = 0
          :ask_for_check  // They've run out of field.
        }
      }
    }

    walk = take_answer(field.trial, walk, walk.step, answer).progress
    expect walk.book.entries.size <= 3 * path.size()
  }

  expect walk.book.pending().is_empty()
  var misplaced = 0
  for stop, accepted in walk.book.accepted {
    if really_at[accepted else panic("a plot was left out")] != stop { misplaced += 1 }
  }

  moved = walk.book.fates.count(fate => fate is :moved(_))
  Outcome { misplaced, moved, extra_ratings: really_at.size - path.size(), alarms }
}

fn total_of(walks: Size, design: Design, habits: Habits) -> Outcome {
  all = List.filled_by(walks, seed => walk_field(seed, design, habits))
  Outcome {
    misplaced: all.sum(each => each.misplaced),
    moved: all.sum(each => each.moved),
    extra_ratings: all.sum(each => each.extra_ratings),
    alarms: all.sum(each => each.alarms),
  }
}

// These fields have 120 plots, so 20 walks accept 2,400 entries. The limits are a little above what
// was measured, since no method gets every one right.

test "a faithful scorer is seldom stopped, even by useless earlier measurements" {
  design = Design { correlation: each(some(0.9), some(0.4), some(0.0), none) }
  outcome = total_of(20, design, Habits {})
  expect outcome.misplaced == 0 and outcome.moved == 0
  expect outcome.alarms <= 4 and outcome.extra_ratings <= 12
}

test "each kind of slip is noticed and mended, for a few more ratings" {
  slip = each(Slip.all)
  outcome =
    total_of(20, Design {}, Habits { slip, slips_at: if slip.plots == 0 { 36 } else { 41 } })
  expect outcome.alarms == 20 and outcome.misplaced <= 1 and outcome.extra_ratings <= 20 * 8

  // A row behind has been rated already, so there's nothing to move there.
  expect outcome.moved >= 10 or slip.rows < 0
}

test "a slip that the marks don't show is caught by a routine scan" {
  blind = Design { correlation: none, empty_share: 0.0 }
  outcome = total_of(20, blind, Habits { slip: each(Slip.one_plot_ahead, :reversed), slips_at: 36 })
  expect outcome.alarms == 0 and outcome.misplaced == 0
}

test "a slip at the very end is caught" {
  slip = each(Slip.one_plot_ahead, :one_plot_behind)
  expect total_of(20, Design {}, Habits { slip, slips_at: each(117, 118, 119) }).misplaced == 0
}

test "a scorer who miscounts now and then still gets nearly every plot right" {
  expect total_of(20, Design { correlation: 0.7 }, Habits { miscounts: 0.01 }).misplaced <= 5
}

type Side = Int where 1 <= it <= 6
type Percent = Int where 0 <= it <= 100

// `walk_field` tests that it ends, with an entry for every plot.
test "even a hopeless walk ends within three ratings a plot" (
  seed: u16,
  rows: Side,
  columns: Side,
  miscounts: Percent,
  missing: Percent,
  slip: Slip?,
) {
  habits = Habits {
    slip,
    slips_at: columns,
    miscounts: F64(miscounts) / 100.0,
    missing_stakes: F64(missing) / 100.0,
  }

  outcome = walk_field(seed, Design { rows, columns, empty_share: 0.2 }, habits)
  if missing == 100 { expect outcome.moved == 0 }
}
