// Made-up scorers walk whole fields, and the result is compared with where they really were.
import ./made_up_field { Design, Pattern }
import ./made_up_scorer { Gaps, Habits, Marking, Mistake }
import ./made_up_walk { Plan, Setup, no_row_scans, total_of, walk_field }
import ./route { Slip, Stop }

// These fields have 120 plots, so 20 walks accept 2,400 entries. The limits are a little above what
// was measured, since no method gets every one right.

test "a faithful scorer is seldom stopped, even by useless earlier measurements" {
  design = Design { correlation: each(some(0.9), some(0.4), some(0.0), none) }
  outcome = total_of(20, Setup { design, plan: no_row_scans })
  expect outcome.misplaced == 0 and outcome.moved == 0
  expect outcome.alarms <= 4 and outcome.extra_ratings <= 12
}

test "each kind of slip is noticed and mended, for a few more ratings" {
  slip = each(Slip.all)
  habits = Habits { mistake: :slip(slip), errs_at: if slip.plots == 0 { 36 } else { 41 } }
  outcome = total_of(20, Setup { habits, plan: no_row_scans })
  expect outcome.alarms == 20 and outcome.misplaced <= 1 and outcome.extra_ratings <= 20 * 8

  // A row behind has been rated already, so there's nothing to move there.
  expect outcome.moved >= 10 or slip.rows < 0
}

test "a slip that the marks don't show is caught by a routine scan" {
  blind = Design { correlation: none, empty_share: 0.0 }
  habits = Habits { mistake: :slip(each(Slip.one_plot_ahead, :reversed)), errs_at: 36 }
  outcome = total_of(20, Setup { design: blind, habits, plan: no_row_scans })
  expect outcome.alarms == 0 and outcome.misplaced == 0
}

test "a slip at the very end is caught" {
  slip = each(Slip.one_plot_ahead, :one_plot_behind)
  habits = Habits { mistake: :slip(slip), errs_at: each(117, 118, 119) }
  expect total_of(20, Setup { habits, plan: no_row_scans }).misplaced == 0
}

test "a plot that's skipped just before a scan is caught, even if that stake is missing" {
  setup = Setup {
    design: Design { correlation: 0.7 },
    habits: Habits { mistake: :slip(:one_plot_ahead), errs_at: 59 },
    gaps: Gaps { after_mistake: 2, named_too: each(false, true) },
    plan: no_row_scans,
  }

  expect total_of(20, setup).misplaced == 0
}

test "a reversed row is caught, even if the scorer asks for a check at its very middle" {
  design = Design { rows: 4, columns: 11, correlation: none }
  habits = Habits { mistake: :slip(:reversed), errs_at: 11, asks_at: 17 }
  expect walk_field(each(0..5), Setup { design, habits, plan: no_row_scans }).misplaced == 0
}

test "a scorer who miscounts now and then still gets nearly every plot right" {
  (design, habits) = (Design { correlation: 0.7 }, Habits { miscounts: 0.01 })
  expect total_of(20, Setup { design, habits, plan: no_row_scans }).misplaced <= 5
}

// The handovers come before the slip, while it lasts, during its check's repeats and after them.
test "a slip near a handover is mended, though the new scorer finds every plot taller" {
  habits = Habits { mistake: :slip(:one_plot_ahead), errs_at: 41 }
  marking = Marking { bias: each(0, 8) }
  for turn in 36..60 {
    plan = Plan { scan_row_ends: false, handovers: [turn] }
    expect walk_field(turn, Setup { habits, marking, plan }).misplaced == 0
  }
}

data Cost { spoiled_walks: Int, misplaced: Int, extra_ratings: Int }

// Walks 12 rows of 20 plots 80 times. In each walk, the scorer skips or doubles one plot, anywhere
// in a row but at its start.
fn cost_of_lone_slips(correlation: F64?, setup: Setup) -> Cost {
  design = Design { ..setup.design, rows: 12, columns: 20, correlation }
  all = List.filled_by(80, seed => {
    slip: Slip = if seed % 2 == 0 { :one_plot_ahead } else { :one_plot_behind }
    errs_at = Stop(20 * (seed % 11) + 1 + seed % 19)
    habits = Habits { ..setup.habits, mistake: :slip(slip), errs_at }
    walk_field(seed, Setup { ..setup, design, habits })
  })

  Cost {
    spoiled_walks: all.count(each => each.misplaced > 0),
    misplaced: all.sum(each => each.misplaced),
    extra_ratings: all.sum(each => each.extra_ratings),
  }
}

const until_turn = Habits { recovers_at_turn: true }

// README.md quotes the figures of each test below that sets a time limit, so they're exact. If one
// changes, change it there.

test "a slip that lasts until a scan costs ratings, and not scores" {
  set_time_limit(120s)
  (correlation, extra_ratings) =
    each<(F64?, Int)>((some(0.9), 396), (some(0.7), 704), (none, 2_324))
  expect cost_of_lone_slips(correlation, Setup { plan: no_row_scans })
    == Cost { spoiled_walks: 0, misplaced: 0, extra_ratings }
}

// A scorer who is one plot behind goes on to the stake that they were meant to have scanned.
test "one missing stake costs all of the waiting ratings, if the scorer then finds it" {
  set_time_limit(120s)
  (correlation, extra_ratings) =
    each<(F64?, Int)>((some(0.9), 1_688), (some(0.7), 1_977), (none, 3_292))
  expect cost_of_lone_slips(correlation, Setup {
    gaps: Gaps { after_mistake: 1 },
    plan: no_row_scans,
  }) == Cost { spoiled_walks: 0, misplaced: 0, extra_ratings }
}

test "with two stakes missing, a slip is shown by the stakes that its repeats find" {
  set_time_limit(120s)
  (correlation, extra_ratings) =
    each<(F64?, Int)>((some(0.9), 2_599), (some(0.7), 2_861), (none, 3_852))
  expect cost_of_lone_slips(correlation, Setup {
    gaps: Gaps { after_mistake: 2 },
    plan: no_row_scans,
  }) == Cost { spoiled_walks: 0, misplaced: 0, extra_ratings }
}

test "a slip that ends with its row often leaves scores on the wrong plots" {
  set_time_limit(120s)
  (correlation, cost) = each<(F64?, Cost)>(
    (some(0.9), Cost { spoiled_walks: 15, misplaced: 47, extra_ratings: 315 }),
    (some(0.7), Cost { spoiled_walks: 26, misplaced: 112, extra_ratings: 439 }),
    (none, Cost { spoiled_walks: 60, misplaced: 573, extra_ratings: 376 }),
  )

  expect cost_of_lone_slips(correlation, Setup { habits: until_turn, plan: no_row_scans }) == cost
}

test "with scan_row_ends it seldom does, even if that scan finds no stake" {
  set_time_limit(120s)
  (after_mistake, correlation, cost) = each<(Int, F64?, Cost)>(
    (0, some(0.9), Cost { spoiled_walks: 1, misplaced: 4, extra_ratings: 375 }),
    (0, some(0.7), Cost { spoiled_walks: 1, misplaced: 1, extra_ratings: 584 }),
    (0, none, Cost { spoiled_walks: 0, misplaced: 0, extra_ratings: 1_060 }),
    (2, some(0.9), Cost { spoiled_walks: 0, misplaced: 0, extra_ratings: 1_142 }),
    (2, some(0.7), Cost { spoiled_walks: 0, misplaced: 0, extra_ratings: 1_295 }),
    (2, none, Cost { spoiled_walks: 0, misplaced: 0, extra_ratings: 1_491 }),
  )

  setup = Setup { habits: until_turn, gaps: Gaps { after_mistake } }
  expect cost_of_lone_slips(correlation, setup) == cost
}

test "where the named plot has no stake either, repeats still pass some slips" {
  set_time_limit(120s)
  (pattern, spoiled_walks) = each<(Pattern, [Int; 4])>(
    (:even, [2, 6, 5, 18]),
    (:mostly_zero, [10, 11, 23, 20]),
    (:rising, [27, 32, 34, 30]),
  )

  (column, has_health, correlation) = each<(Size, Bool, F64?)>(
    (0, true, some(0.9)),
    (1, true, none),
    (2, false, some(0.9)),
    (3, false, none),
  )

  setup = Setup {
    design: Design { pattern, has_health },
    habits: until_turn,
    gaps: Gaps { after_mistake: 2, named_too: true },
  }

  expect cost_of_lone_slips(correlation, setup).spoiled_walks == spoiled_walks[column]
}

// Walks 60 plots with one trait 80 times. In each walk, the scorer makes one jump.
fn spoiled_by_jumps(columns: Size, correlation: F64?, scan_row_ends: Bool) -> Int {
  jumps = [3, 3, 3, -3, -3, 4, 5, 7]
  design = Design { rows: 60 / columns, columns, correlation, has_health: false }
  List
    .filled_by(80, seed => {
      habits = Habits { mistake: :jump(jumps[seed % 8]), errs_at: Stop(8 + seed * 7 % 37) }
      walk_field(seed, Setup { design, habits, plan: Plan { scan_row_ends } })
    })
    .count(outcome => outcome.misplaced > 0)
}

test "a jump that lasts until a scan costs ratings, and not scores" {
  set_time_limit(120s)
  expect spoiled_by_jumps(each(2, 4, 10), each(some(0.9), none), each(false, true)) == 0
}

test "scan_row_ends costs a faithful scorer a scan a row, and repeats where a stake is missing" {
  set_time_limit(120s)
  (scan_row_ends, share, scans, extra_ratings) = each<(Bool, F64, Int, Int)>(
    (false, 0.0, 400, 0),
    (true, 0.0, 1_040, 0),
    (false, 0.1, 457, 27),
    (true, 0.1, 1_450, 336),
  )

  design = Design { rows: 12, columns: 20 }
  outcome = total_of(80, Setup { design, gaps: Gaps { share }, plan: Plan { scan_row_ends } })
  expect (outcome.scans, outcome.extra_ratings, outcome.misplaced) == (scans, extra_ratings, 0)
}

test "with up to one wild number in ten, a slip that ends with its row is noticed about as often" {
  set_time_limit(120s)
  (typos_every, wild_every, spoiled_walks) = each<(Int?, Int?, Int)>(
    (none, none, 28),
    (10, none, 27),
    (5, none, 32),
    (none, 10, 29),
    (none, 5, 31),
    (none, 2, 47),
  )

  setup = Setup {
    design: Design { has_health: false, wild_every },
    habits: until_turn,
    marking: Marking { typos_every },
    plan: no_row_scans,
  }

  expect cost_of_lone_slips(0.9, setup).spoiled_walks == spoiled_walks
}

type Place = Int where 1 <= it <= 40
type FewPlots = Int where 1 <= it <= 3

// The check has as many repeats as there are slipped entries, so chance plays no part.
test "a slip in the last three plots before a missing stake leaves no score on the wrong plot" (
  seed: u16,
  slip: Slip,
  errs_at: Place,
  length: FewPlots,
) {
  design = Design { rows: 5, columns: 9, correlation: each(some(0.9), some(0.4), none) }
  habits = Habits { mistake: :slip(slip), errs_at, asks_at: errs_at + length }
  gaps = Gaps { after_mistake: 2, named_too: each(false, true) }
  expect walk_field(seed, Setup { design, habits, gaps, plan: no_row_scans }).misplaced == 0
}

type RowSize = Int where 2 <= it <= 130
type EarlyPlace = Int where 1 <= it <= 60

// Every repeat near the routine scan agrees, so only a stake can show the slip. That scan comes at
// the 61st plot, or at the 62nd if the 61st is the middle of its row.
test "one missing stake lets no miscount through, if its row has another plot" (
  columns: RowSize,
  errs_at: EarlyPlace,
) {
  slip = each(Slip.all.filter(made => made.plots != 0))
  setup = Setup {
    design: Design { rows: 70 / columns + 1, columns, correlation: none, empty_share: 0.0 },
    habits: Habits { mistake: :slip(slip), errs_at },
    marking: Marking { alike_from: 1 },
    gaps: Gaps { after_mistake: 1 },
    plan: no_row_scans,
  }

  misplaced = walk_field(0, setup).misplaced
  scan_ends_row = columns == 61

  // Where a slip began is a judgment, whatever the stakes. With so many turns for it to have begun
  // at, the first entry is taken to be sure.
  keeps_first = errs_at == 1 and columns <= 5 and misplaced == 1
  expect misplaced == 0 or scan_ends_row or keeps_first
}

// The marks are all alike, so nothing tells a jump from a slip that would end at the same stake. No
// slip reaches further than two rows.
test "a jump of three plots or more leaves no score on the wrong plot" {
  columns = each(2..=7)
  (jump, errs_at) = (each(1, -1) * each(3..=2 * columns), each(1..=2 * columns + 2))
  setup = Setup {
    design: Design { rows: 48 / columns, columns, correlation: none, empty_share: 0.0 },
    habits: Habits { mistake: :jump(jump), errs_at },
    marking: Marking { alike_from: 0 },
    plan: Plan { scan_row_ends: each(false, true) },
  }

  // As above, with so many turns for a slip to have begun at, the first entry is taken to be sure.
  keeps_first = (columns, errs_at, jump) == (2, 1, 3) and not setup.plan.scan_row_ends
  expect walk_field(0, setup).misplaced == if keeps_first { 1 } else { 0 }
}

type Side = Int where 1 <= it <= 6
type Period = Int where 3 <= it <= 12  // Finding a plot and rating it take two answers.
type Percent = Int where 0 <= it <= 100
type Turn = Int where 1 <= it <= 60

// `walk_field` tests that it ends, with an entry for every plot, that no plot with one is rated
// again, and that with `scan_row_ends` no rating is waiting at a turn.
test "even a hopeless walk ends within three ratings a plot" (
  seed: u16,
  rows: Side,
  columns: Side,
  miscounts: Percent,
  missing: Percent,
  slip: Slip?,
  asks_every: Period?,
  handovers: List<Turn>,
  is_fickle: Bool,
) {
  setup = Setup {
    design: Design { rows, columns, empty_share: 0.2 },
    habits: Habits {
      mistake: slip.map(made => Mistake.slip(made)),
      errs_at: columns,
      miscounts: F64(miscounts) / 100.0,
      asks_every: asks_every.map(period => Int(period)),
    },
    gaps: Gaps { share: F64(missing) / 100.0, is_fickle },
    plan: Plan { scan_row_ends: each(false, true), handovers: handovers.map(turn => Int(turn)) },
  }

  outcome = walk_field(seed, setup)
  if missing == 100 { expect outcome.moved == 0 }
}
