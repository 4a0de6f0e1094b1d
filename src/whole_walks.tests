// Made-up scorers walk whole fields, and the result is compared with where they really were.
// The figures that README.md quotes are in readme_figures.tests.
import ./made_up_field { Design }
import ./made_up_scorer { Gaps, Habits, Marking, Mistake }
import ./made_up_walk { Plan, Setup, no_row_scans, total_of, walk_field }
import ./route { Slip }

// These fields have 120 plots, so 20 walks accept 2,400 entries. The limits are a little above what
// was measured, since no method gets every one right.

test "a faithful scorer is seldom stopped, even by useless earlier measurements" {
  design = Design { correlation: each(some(0.9), some(0.4), some(0.0), none) }
  outcome = total_of(20, Setup { design, plan: no_row_scans })
  expect outcome.misplaced == 0 and outcome.moved == 0
  expect outcome.alarms <= 4 and outcome.extra_ratings <= 12
}

test "each kind of slip is noticed and mended, for a few more ratings" {
  slip = each(Slip.all)
  habits = Habits { mistake: :slip(slip), errs_at: if slip.plots == 0 { 36 } else { 41 } }
  outcome = total_of(20, Setup { habits, plan: no_row_scans })
  expect outcome.alarms == 20 and outcome.misplaced <= 1 and outcome.extra_ratings <= 20 * 8

  // A row behind has been rated already, so there's nothing to move there.
  expect outcome.moved >= 10 or slip.rows < 0
}

test "a slip that the marks don't show is caught by a routine scan" {
  blind = Design { correlation: none, empty_share: 0.0 }
  habits = Habits { mistake: :slip(each(Slip.one_plot_ahead, :reversed)), errs_at: 36 }
  outcome = total_of(20, Setup { design: blind, habits, plan: no_row_scans })
  expect outcome.alarms == 0 and outcome.misplaced == 0
}

test "a slip at the very end is caught" {
  slip = each(Slip.one_plot_ahead, :one_plot_behind)
  habits = Habits { mistake: :slip(slip), errs_at: each(117, 118, 119) }
  expect total_of(20, Setup { habits, plan: no_row_scans }).misplaced == 0
}

test "a plot that's skipped just before a scan is caught, even if that stake is missing" {
  setup = Setup {
    design: Design { correlation: 0.7 },
    habits: Habits { mistake: :slip(:one_plot_ahead), errs_at: 59 },
    gaps: Gaps { after_mistake: 2, named_too: each(false, true) },
    plan: no_row_scans,
  }

  expect total_of(20, setup).misplaced == 0
}

test "a reversed row is caught, even if the scorer asks for a check at its very middle" {
  design = Design { rows: 4, columns: 11, correlation: none }
  habits = Habits { mistake: :slip(:reversed), errs_at: 11, asks_at: 17 }
  expect walk_field(each(0..5), Setup { design, habits, plan: no_row_scans }).misplaced == 0
}

test "a scorer who miscounts now and then still gets nearly every plot right" {
  (design, habits) = (Design { correlation: 0.7 }, Habits { miscounts: 0.01 })
  expect total_of(20, Setup { design, habits, plan: no_row_scans }).misplaced <= 5
}

// The handovers come before the slip, while it lasts, during its check's repeats and after them.
test "a slip near a handover is mended, though the new scorer finds every plot taller" {
  habits = Habits { mistake: :slip(:one_plot_ahead), errs_at: 41 }
  marking = Marking { bias: each(0, 8) }
  for turn in 36..60 {
    plan = Plan { scan_row_ends: false, handovers: [turn] }
    expect walk_field(turn, Setup { habits, marking, plan }).misplaced == 0
  }
}

type Place = Int where 1 <= it <= 40
type FewPlots = Int where 1 <= it <= 3

// The check has as many repeats as there are slipped entries, so chance plays no part.
test "a slip in the last three plots before a missing stake leaves no score on the wrong plot" (
  seed: u16,
  slip: Slip,
  errs_at: Place,
  length: FewPlots,
) {
  design = Design { rows: 5, columns: 9, correlation: each(some(0.9), some(0.4), none) }
  habits = Habits { mistake: :slip(slip), errs_at, asks_at: errs_at + length }
  gaps = Gaps { after_mistake: 2, named_too: each(false, true) }
  expect walk_field(seed, Setup { design, habits, gaps, plan: no_row_scans }).misplaced == 0
}

type RowSize = Int where 2 <= it <= 130
type EarlyPlace = Int where 1 <= it <= 60

// Every repeat near the routine scan agrees, so only a stake can show the slip. That scan comes at
// the 61st plot, or at the 62nd if the 61st is the middle of its row.
test "one missing stake lets no miscount through, if its row has another plot" (
  columns: RowSize,
  errs_at: EarlyPlace,
) {
  slip = each(Slip.all.filter(made => made.plots != 0))
  setup = Setup {
    design: Design { rows: 70 / columns + 1, columns, correlation: none, empty_share: 0.0 },
    habits: Habits { mistake: :slip(slip), errs_at },
    marking: Marking { alike_from: 1 },
    gaps: Gaps { after_mistake: 1 },
    plan: no_row_scans,
  }

  misplaced = walk_field(0, setup).misplaced
  scan_ends_row = columns == 61

  // Where a slip began is a judgment, whatever the stakes. With so many turns for it to have begun
  // at, the first entry is taken to be sure.
  keeps_first = errs_at == 1 and columns <= 5 and misplaced == 1
  expect misplaced == 0 or scan_ends_row or keeps_first
}

// The marks are all alike, so nothing tells a jump from a slip that would end at the same stake. No
// slip reaches further than two rows.
test "a jump of three plots or more leaves no score on the wrong plot" {
  columns = each(2..=7)
  (jump, errs_at) = (each(1, -1) * each(3..=2 * columns), each(1..=2 * columns + 2))
  setup = Setup {
    design: Design { rows: 48 / columns, columns, correlation: none, empty_share: 0.0 },
    habits: Habits { mistake: :jump(jump), errs_at },
    marking: Marking { alike_from: 0 },
    plan: Plan { scan_row_ends: each(false, true) },
  }

  // As above, with so many turns for a slip to have begun at, the first entry is taken to be sure.
  keeps_first = (columns, errs_at, jump) == (2, 1, 3) and not setup.plan.scan_row_ends
  expect walk_field(0, setup).misplaced == if keeps_first { 1 } else { 0 }
}

type Side = Int where 1 <= it <= 6
type Period = Int where 3 <= it <= 12  // Finding a plot and rating it take two answers.
type Percent = Int where 0 <= it <= 100
type Turn = Int where 1 <= it <= 60

// `walk_field` tests that it ends, with an entry for every plot, that no plot with one is rated
// again, and that with `scan_row_ends` no rating is waiting at a turn.
test "even a hopeless walk ends within three ratings a plot" (
  seed: u16,
  rows: Side,
  columns: Side,
  miscounts: Percent,
  missing: Percent,
  slip: Slip?,
  asks_every: Period?,
  handovers: List<Turn>,
  is_fickle: Bool,
) {
  setup = Setup {
    design: Design { rows, columns, empty_share: 0.2 },
    habits: Habits {
      mistake: slip.map(made => Mistake.slip(made)),
      errs_at: columns,
      miscounts: F64(miscounts) / 100.0,
      asks_every: asks_every.map(period => Int(period)),
    },
    gaps: Gaps { share: F64(missing) / 100.0, is_fickle },
    plan: Plan { scan_row_ends: each(false, true), handovers: handovers.map(turn => Int(turn)) },
  }

  outcome = walk_field(seed, setup)
  if missing == 100 { expect outcome.moved == 0 }
}
