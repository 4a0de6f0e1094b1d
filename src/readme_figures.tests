// README.md quotes the figures of every test here, so they're exact. If one changes, change it
// there.
import ./made_up_field { Design, Pattern }
import ./made_up_scorer { Gaps, Habits, Marking }
import ./made_up_walk { Plan, Setup, no_row_scans, total_of, walk_field }
import ./route { Slip, Stop }

data Cost { spoiled_walks: Int, misplaced: Int, extra_ratings: Int }

// Walks 12 rows of 20 plots 80 times. In each walk, the scorer skips or doubles one plot, anywhere
// in a row but at its start.
fn cost_of_lone_slips(correlation: F64?, setup: Setup) -> Cost {
  design = Design { ..setup.design, rows: 12, columns: 20, correlation }
  all = List.filled_by(80, seed => {
    slip: Slip = if seed % 2 == 0 { :one_plot_ahead } else { :one_plot_behind }
    errs_at = Stop(20 * (seed % 11) + 1 + seed % 19)
    habits = Habits { ..setup.habits, mistake: :slip(slip), errs_at }
    walk_field(seed, Setup { ..setup, design, habits })
  })

  Cost {
    spoiled_walks: all.count(each => each.misplaced > 0),
    misplaced: all.sum(each => each.misplaced),
    extra_ratings: all.sum(each => each.extra_ratings),
  }
}

const until_turn = Habits { recovers_at_turn: true }

test "a slip that ends with its row seldom spoils a default walk, even if that scan finds no stake" {
  set_time_limit(120s)
  (after_mistake, correlation, cost) = each<(Int, F64?, Cost)>(
    (0, some(0.9), Cost { spoiled_walks: 1, misplaced: 4, extra_ratings: 375 }),
    (0, some(0.7), Cost { spoiled_walks: 1, misplaced: 1, extra_ratings: 584 }),
    (0, none, Cost { spoiled_walks: 0, misplaced: 0, extra_ratings: 1_060 }),
    (2, some(0.9), Cost { spoiled_walks: 0, misplaced: 0, extra_ratings: 1_142 }),
    (2, some(0.7), Cost { spoiled_walks: 0, misplaced: 0, extra_ratings: 1_295 }),
    (2, none, Cost { spoiled_walks: 0, misplaced: 0, extra_ratings: 1_491 }),
  )

  setup = Setup { habits: until_turn, gaps: Gaps { after_mistake } }
  expect cost_of_lone_slips(correlation, setup) == cost
}

test "without scan_row_ends, a slip that lasts until a scan costs ratings, and not scores" {
  set_time_limit(120s)
  (correlation, extra_ratings) =
    each<(F64?, Int)>((some(0.9), 396), (some(0.7), 704), (none, 2_324))
  expect cost_of_lone_slips(correlation, Setup { plan: no_row_scans })
    == Cost { spoiled_walks: 0, misplaced: 0, extra_ratings }
}

// A scorer who is one plot behind goes on to the stake that they were meant to have scanned.
test "one missing stake costs all of the waiting ratings, if the scorer then finds it" {
  set_time_limit(120s)
  (correlation, extra_ratings) =
    each<(F64?, Int)>((some(0.9), 1_688), (some(0.7), 1_977), (none, 3_292))
  expect cost_of_lone_slips(correlation, Setup {
    gaps: Gaps { after_mistake: 1 },
    plan: no_row_scans,
  }) == Cost { spoiled_walks: 0, misplaced: 0, extra_ratings }
}

test "with two stakes missing, a slip is shown by the stakes that its repeats find" {
  set_time_limit(120s)
  (correlation, extra_ratings) =
    each<(F64?, Int)>((some(0.9), 2_599), (some(0.7), 2_861), (none, 3_852))
  expect cost_of_lone_slips(correlation, Setup {
    gaps: Gaps { after_mistake: 2 },
    plan: no_row_scans,
  }) == Cost { spoiled_walks: 0, misplaced: 0, extra_ratings }
}

test "without scan_row_ends, a slip that ends with its row often leaves scores on the wrong plots" {
  set_time_limit(120s)
  (correlation, cost) = each<(F64?, Cost)>(
    (some(0.9), Cost { spoiled_walks: 15, misplaced: 47, extra_ratings: 315 }),
    (some(0.7), Cost { spoiled_walks: 26, misplaced: 112, extra_ratings: 439 }),
    (none, Cost { spoiled_walks: 60, misplaced: 573, extra_ratings: 376 }),
  )

  expect cost_of_lone_slips(correlation, Setup { habits: until_turn, plan: no_row_scans }) == cost
}

test "where the named plot has no stake either, repeats still pass some slips" {
  set_time_limit(120s)
  (pattern, spoiled_walks) = each<(Pattern, [Int; 4])>(
    (:even, [2, 6, 5, 18]),
    (:mostly_zero, [10, 11, 23, 20]),
    (:rising, [27, 32, 34, 30]),
  )

  (column, has_health, correlation) = each<(Size, Bool, F64?)>(
    (0, true, some(0.9)),
    (1, true, none),
    (2, false, some(0.9)),
    (3, false, none),
  )

  setup = Setup {
    design: Design { pattern, has_health },
    habits: until_turn,
    gaps: Gaps { after_mistake: 2, named_too: true },
  }

  expect cost_of_lone_slips(correlation, setup).spoiled_walks == spoiled_walks[column]
}

// Walks 60 plots with one trait 80 times. In each walk, the scorer makes one jump.
fn spoiled_by_jumps(columns: Size, correlation: F64?, scan_row_ends: Bool) -> Int {
  jumps = [3, 3, 3, -3, -3, 4, 5, 7]
  design = Design { rows: 60 / columns, columns, correlation, has_health: false }
  List
    .filled_by(80, seed => {
      habits = Habits { mistake: :jump(jumps[seed % 8]), errs_at: Stop(8 + seed * 7 % 37) }
      walk_field(seed, Setup { design, habits, plan: Plan { scan_row_ends } })
    })
    .count(outcome => outcome.misplaced > 0)
}

test "a jump that lasts until a scan costs ratings, and not scores" {
  set_time_limit(120s)
  expect spoiled_by_jumps(each(2, 4, 10), each(some(0.9), none), each(false, true)) == 0
}

test "scan_row_ends costs a faithful scorer a scan a row, and repeats where a stake is missing" {
  set_time_limit(120s)
  (scan_row_ends, share, scans, extra_ratings) = each<(Bool, F64, Int, Int)>(
    (false, 0.0, 400, 0),
    (true, 0.0, 1_040, 0),
    (false, 0.1, 457, 27),
    (true, 0.1, 1_450, 336),
  )

  design = Design { rows: 12, columns: 20 }
  outcome = total_of(80, Setup { design, gaps: Gaps { share }, plan: Plan { scan_row_ends } })
  expect (outcome.scans, outcome.extra_ratings, outcome.misplaced) == (scans, extra_ratings, 0)
}

test "with up to one wild number in ten, a slip that ends with its row is noticed about as often" {
  set_time_limit(120s)
  (typos_every, wild_every, spoiled_walks) = each<(Int?, Int?, Int)>(
    (none, none, 28),
    (10, none, 27),
    (5, none, 32),
    (none, 10, 29),
    (none, 5, 31),
    (none, 2, 47),
  )

  setup = Setup {
    design: Design { has_health: false, wild_every },
    habits: until_turn,
    marking: Marking { typos_every },
    plan: no_row_scans,
  }

  expect cost_of_lone_slips(0.9, setup).spoiled_walks == spoiled_walks
}
