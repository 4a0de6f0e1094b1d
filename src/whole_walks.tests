// Made-up scorers walk whole fields, and the result is compared with where they really were.
import ./guide { Answer, take_answer }
import ./made_up_field { Design, Field, Pattern }
import ./mark { Mark }
import ./progress { Event, Handover, Progress }
import ./route { Route, Slip, Stop }
import ./trial { Number }

data Habits {
  slip: Slip? = none,  // Made once, when the plot at `slips_at` is named.
  slips_at: Stop = 0,
  jump: Int = 0,  // How many plots they skip then, or go back.
  recovers_at_turn: Bool = false,  // Whether that slip ends with its row, or lasts until a scan.
  asks_at: Stop? = none,  // They ask for a check once, when this plot is named.
  asks_every: Int? = none,  // They also ask for one in place of every so many answers.
  miscounts: F64 = 0.0,  // The chance at each plot of skipping one, or of rating one again.
  missing_stakes: F64 = 0.0,
  is_fickle: Bool = false,  // They may find a stake that they'd said was missing, and the reverse.
  // How many of the scans that follow the slip find no stake. A check has at most two.
  missing_after_slip: Int = 0,
  named_missing_too: Bool = false,  // The plots where they should have been for those have none.
  alike_from: Stop? = none,  // They give this plot and all later ones the same marks.
  scan_row_ends: Bool = false,  // As their breeder chose.
  handovers: List<Int> = [],  // The turns at which someone else takes over, in place of an answer.
  bias: Int = 0,  // How much taller every second scorer finds each plot.
  // Their first height, and then one in so many, is ten times too large or too small by turns.
  typos_every: Int? = none,
}

data Outcome {
  misplaced: Int,  // Plots whose accepted entry was really made at another.
  moved: Int,
  extra_ratings: Int,
  alarms: Int,
  scans: Int,  // For a check, or to find a plot.
}

fn walk_field(seed: Int, design: Design, habits: Habits) -> Outcome {
  var field = Field(seed, design)
  path = field.trial.route()
  var walk = Progress(path, habits.scan_row_ends), really_at = List<Stop>()
  var slip: Slip? = none, offset = 0, has_slipped = false, has_asked = false, alarms = 0
  var left_missing = habits.missing_after_slip, events = List<Event>(), answers = 0
  var handovers = 0, first_own_entry = 0, lacks_stake = Map<Stop, Bool>()
  loop {
    answers += 1
    if habits.handovers.has(answers) {
      handed = checked_handover(walk)
      events.extend(handed.events)
      walk = handed.progress
      handovers += 1
      first_own_entry = walk.book.entries.size
      continue
    }

    is_missing = field.rng.chance(habits.missing_stakes)  // Unless that's known of the plot.
    if habits.is_fickle { lacks_stake.clear() }
    answer: Answer = match walk.task() {
      :done => break
      _ if habits.asks_every is some(period) and answers % period == 0 => :ask_for_check
      :scan => {
        if walk.check?.cause is some(:suspected(_)) { alarms += 1 }
        last = really_at.size - 1
        if slip is not none and left_missing > 0 {
          left_missing -= 1
          lacks_stake[really_at[last]] = true
          if habits.named_missing_too { lacks_stake[walk.book.entries[last].named] = true }
        }

        stop = really_at[last]
        :scan(if lacks_stake.get_or_insert(stop, is_missing) { none } else { stop })
      }
      :find(stop) => {
        slip = none
        offset = 0
        :scan(if lacks_stake.get_or_insert(stop, is_missing) { none } else { stop })
      }
      :rate(arrival) if arrival.stop == habits.asks_at and not has_asked => {
        has_asked = true
        :ask_for_check
      }
      :rate(arrival) => {
        expect walk.book.accepted[arrival.stop] is none
        if arrival.basis is :counted {
          if habits.scan_row_ends and path.starts_row(arrival.stop) {
            expect walk.book.pending().is_empty()
          }

          if habits.recovers_at_turn and path.starts_row(arrival.stop) { slip = none }
          if arrival.stop == habits.slips_at and not has_slipped {
            slip = habits.slip
            offset += habits.jump
            has_slipped = true
          }

          if field.rng.chance(habits.miscounts) {
            offset += if field.rng.chance(0.5) { 1 } else { -1 }
          }
        }

        stop = if slip is some(made) { path.slipped(arrival.stop, made) } else { arrival.stop }
        if stop is some(base) and 0 <= base + offset < path.size() {
          really_at.push(base + offset)
          is_alike = habits.alike_from is some(first) and base + offset >= first
          marks: List<Mark> = if is_alike {
            [:value(110), :value(8)]
          } else {
            field.rate(base + offset)
          }

          :rating(typed(taller(marks, handovers % 2 * habits.bias), walk.book.entries.size, habits))
        } else {
          offset = 0
          :ask_for_check  // They've run out of field.
        }
      }
    }

    // A scan for a check says nothing of where an earlier scorer had been.
    if walk.task() is :scan { expect walk.book.pending().all(id => id >= first_own_entry) }

    turn = take_answer(field.trial, walk, walk.step, answer)
    events.extend(turn.events)
    walk = turn.progress
    if answer is :ask_for_check { expect walk.task() is :find(_) | :scan }
    expect walk.book.entries.size <= 3 * path.size()
  }

  expect walk.book.pending().is_empty()
  audit_missing_stakes(path, events)
  var misplaced = 0
  for stop, accepted in walk.book.accepted {
    if really_at[accepted else panic("a plot was left out")] != stop { misplaced += 1 }
  }

  moved = walk.book.fates.count(fate => fate is :moved(_))
  scans = events.count(event => event is :scanned(_) | :arrived(_))
  Outcome { misplaced, moved, extra_ratings: really_at.size - path.size(), alarms, scans }
}

fn checked_handover(walk: Progress) -> guide.Turn {
  handed = guide.hand_over(walk, Handover { from: "sam", to: "kim" })
  expect handed.progress.book.accepted == walk.book.accepted and handed.progress.step > walk.step
  expect if walk.task() is :done {
    handed.progress.task() is :done
  } else {
    handed.progress.task() is :find(_)
  }

  handed
}

fn taller(take marks: List<Mark>, centimeters: Int) -> List<Mark> {
  if marks[0] is :value(height) {
    marks[0] = :value(Number.units(height.units + 100 * centimeters))
  }

  marks
}

fn typed(take marks: List<Mark>, entry: Size, habits: Habits) -> List<Mark> {
  if habits.typos_every is some(period) and entry % period == 0 and marks[0] is :value(height) {
    is_too_large = entry / period % 2 == 0
    marks[0] =
      :value(Number.units(if is_too_large { height.units * 10 } else { height.units / 10 }))
  }

  marks
}

// Repeats never stand in for a scan while the service could try the next stake in the row. It tries
// one, and no more.
fn audit_missing_stakes(path: Route, events: [Event]) {
  var walk = Progress(path), may_try_another = false
  for at, event in events {
    if event is :check_opened(cause) { may_try_another = cause is not :asked }
    if event is :scanned(none) {
      if may_try_another
          and walk.next_by_counting() is some(next)
          and path.spot(next).row == path.spot(next - 1).row {
        expect events[at + 1] is :rated(_) | :check_opened(:asked)
          or events[at + 1..].first_items(2) is [:settled(_), :handed_over(_)]
      } else {
        expect events[at + 1] is :repeats_asked(_)
      }

      may_try_another = false
    }

    walk.apply(event)
  }
}

fn total_of(walks: Size, design: Design, habits: Habits) -> Outcome {
  all = List.filled_by(walks, seed => walk_field(seed, design, habits))
  Outcome {
    misplaced: all.sum(each => each.misplaced),
    moved: all.sum(each => each.moved),
    extra_ratings: all.sum(each => each.extra_ratings),
    alarms: all.sum(each => each.alarms),
    scans: all.sum(each => each.scans),
  }
}

// These fields have 120 plots, so 20 walks accept 2,400 entries. The limits are a little above what
// was measured, since no method gets every one right.

test "a faithful scorer is seldom stopped, even by useless earlier measurements" {
  design = Design { correlation: each(some(0.9), some(0.4), some(0.0), none) }
  outcome = total_of(20, design, Habits {})
  expect outcome.misplaced == 0 and outcome.moved == 0
  expect outcome.alarms <= 4 and outcome.extra_ratings <= 12
}

test "each kind of slip is noticed and mended, for a few more ratings" {
  slip = each(Slip.all)
  outcome =
    total_of(20, Design {}, Habits { slip, slips_at: if slip.plots == 0 { 36 } else { 41 } })
  expect outcome.alarms == 20 and outcome.misplaced <= 1 and outcome.extra_ratings <= 20 * 8

  // A row behind has been rated already, so there's nothing to move there.
  expect outcome.moved >= 10 or slip.rows < 0
}

test "a slip that the marks don't show is caught by a routine scan" {
  blind = Design { correlation: none, empty_share: 0.0 }
  outcome = total_of(20, blind, Habits { slip: each(Slip.one_plot_ahead, :reversed), slips_at: 36 })
  expect outcome.alarms == 0 and outcome.misplaced == 0
}

test "a slip at the very end is caught" {
  slip = each(Slip.one_plot_ahead, :one_plot_behind)
  expect total_of(20, Design {}, Habits { slip, slips_at: each(117, 118, 119) }).misplaced == 0
}

test "a plot that's skipped just before a scan is caught, even if that stake is missing" {
  named_missing_too = each(false, true)
  habits = Habits { slip: :one_plot_ahead, slips_at: 59, missing_after_slip: 2, named_missing_too }
  expect total_of(20, Design { correlation: 0.7 }, habits).misplaced == 0
}

test "a reversed row is caught, even if the scorer asks for a check at its very middle" {
  design = Design { rows: 4, columns: 11, correlation: none }
  expect walk_field(each(0..5), design, Habits {
    slip: :reversed,
    slips_at: 11,
    asks_at: 17,
  }).misplaced == 0
}

test "a scorer who miscounts now and then still gets nearly every plot right" {
  expect total_of(20, Design { correlation: 0.7 }, Habits { miscounts: 0.01 }).misplaced <= 5
}

// The handovers come before the slip, while it lasts, during its check's repeats and after them.
test "a slip near a handover is mended, though the new scorer finds every plot taller" {
  habits = Habits { slip: :one_plot_ahead, slips_at: 41, bias: each(0, 8) }
  for turn in 36..60 {
    expect walk_field(turn, Design {}, Habits { ..habits, handovers: [turn] }).misplaced == 0
  }
}

data Cost { spoiled_walks: Int, misplaced: Int, extra_ratings: Int }

// Walks 12 rows of 20 plots 80 times. In each walk, the scorer skips or doubles one plot, anywhere
// in a row but at its start.
fn cost_of_lone_slips(correlation: F64?, habits: Habits, kind: Design = Design {}) -> Cost {
  all = List.filled_by(80, seed => {
    slip: Slip = if seed % 2 == 0 { :one_plot_ahead } else { :one_plot_behind }
    slips_at = Stop(20 * (seed % 11) + 1 + seed % 19)
    design = Design { ..kind, rows: 12, columns: 20, correlation }
    walk_field(seed, design, Habits { ..habits, slip, slips_at })
  })

  Cost {
    spoiled_walks: all.count(each => each.misplaced > 0),
    misplaced: all.sum(each => each.misplaced),
    extra_ratings: all.sum(each => each.extra_ratings),
  }
}

// README.md quotes the figures of each test below that sets a time limit, so they're exact. If one
// changes, change it there.

test "a slip that lasts until a scan costs ratings, and not scores" {
  set_time_limit(120s)
  (correlation, extra_ratings) =
    each<(F64?, Int)>((some(0.9), 396), (some(0.7), 704), (none, 2_324))
  expect cost_of_lone_slips(correlation, Habits {})
    == Cost { spoiled_walks: 0, misplaced: 0, extra_ratings }
}

// A scorer who is one plot behind goes on to the stake that they were meant to have scanned.
test "one missing stake costs all of the waiting ratings, if the scorer then finds it" {
  set_time_limit(120s)
  (correlation, extra_ratings) =
    each<(F64?, Int)>((some(0.9), 1_688), (some(0.7), 1_977), (none, 3_292))
  expect cost_of_lone_slips(correlation, Habits { missing_after_slip: 1 })
    == Cost { spoiled_walks: 0, misplaced: 0, extra_ratings }
}

test "with two stakes missing, a slip is shown by the stakes that its repeats find" {
  set_time_limit(120s)
  (correlation, extra_ratings) =
    each<(F64?, Int)>((some(0.9), 2_599), (some(0.7), 2_861), (none, 3_852))
  expect cost_of_lone_slips(correlation, Habits { missing_after_slip: 2 })
    == Cost { spoiled_walks: 0, misplaced: 0, extra_ratings }
}

test "a slip that ends with its row often leaves scores on the wrong plots" {
  set_time_limit(120s)
  (correlation, cost) = each<(F64?, Cost)>(
    (some(0.9), Cost { spoiled_walks: 15, misplaced: 47, extra_ratings: 315 }),
    (some(0.7), Cost { spoiled_walks: 26, misplaced: 112, extra_ratings: 439 }),
    (none, Cost { spoiled_walks: 60, misplaced: 573, extra_ratings: 376 }),
  )

  expect cost_of_lone_slips(correlation, Habits { recovers_at_turn: true }) == cost
}

test "with scan_row_ends it seldom does, even if that scan finds no stake" {
  set_time_limit(120s)
  (missing_after_slip, correlation, cost) = each<(Int, F64?, Cost)>(
    (0, some(0.9), Cost { spoiled_walks: 1, misplaced: 4, extra_ratings: 375 }),
    (0, some(0.7), Cost { spoiled_walks: 1, misplaced: 1, extra_ratings: 584 }),
    (0, none, Cost { spoiled_walks: 0, misplaced: 0, extra_ratings: 1_060 }),
    (2, some(0.9), Cost { spoiled_walks: 0, misplaced: 0, extra_ratings: 1_142 }),
    (2, some(0.7), Cost { spoiled_walks: 0, misplaced: 0, extra_ratings: 1_295 }),
    (2, none, Cost { spoiled_walks: 0, misplaced: 0, extra_ratings: 1_491 }),
  )

  habits = Habits { recovers_at_turn: true, scan_row_ends: true, missing_after_slip }
  expect cost_of_lone_slips(correlation, habits) == cost
}

test "where the named plot has no stake either, repeats still pass some slips" {
  set_time_limit(120s)
  (pattern, spoiled_walks) = each<(Pattern, [Int; 4])>(
    (:even, [2, 6, 5, 18]),
    (:mostly_zero, [10, 11, 23, 20]),
    (:rising, [27, 32, 34, 30]),
  )

  (column, has_health, correlation) = each<(Size, Bool, F64?)>(
    (0, true, some(0.9)),
    (1, true, none),
    (2, false, some(0.9)),
    (3, false, none),
  )

  habits = Habits {
    recovers_at_turn: true,
    scan_row_ends: true,
    missing_after_slip: 2,
    named_missing_too: true,
  }

  cost = cost_of_lone_slips(correlation, habits, Design { pattern, has_health })
  expect cost.spoiled_walks == spoiled_walks[column]
}

// Walks 60 plots with one trait 80 times. In each walk, the scorer makes one jump.
fn spoiled_by_jumps(columns: Size, correlation: F64?, scan_row_ends: Bool) -> Int {
  jumps = [3, 3, 3, -3, -3, 4, 5, 7]
  design = Design { rows: 60 / columns, columns, correlation, has_health: false }
  List
    .filled_by(80, seed => {
      habits = Habits { jump: jumps[seed % 8], slips_at: Stop(8 + seed * 7 % 37), scan_row_ends }
      walk_field(seed, design, habits)
    })
    .count(outcome => outcome.misplaced > 0)
}

test "a jump that lasts until a scan costs ratings, and not scores" {
  set_time_limit(120s)
  expect spoiled_by_jumps(each(2, 4, 10), each(some(0.9), none), each(false, true)) == 0
}

test "scan_row_ends costs a faithful scorer a scan a row, and repeats where a stake is missing" {
  set_time_limit(120s)
  (scan_row_ends, missing_stakes, scans, extra_ratings) = each<(Bool, F64, Int, Int)>(
    (false, 0.0, 400, 0),
    (true, 0.0, 1_040, 0),
    (false, 0.1, 457, 27),
    (true, 0.1, 1_450, 336),
  )

  outcome = total_of(80, Design { rows: 12, columns: 20 }, Habits { scan_row_ends, missing_stakes })
  expect (outcome.scans, outcome.extra_ratings, outcome.misplaced) == (scans, extra_ratings, 0)
}

test "with up to one wild number in ten, a slip that ends with its row is noticed about as often" {
  set_time_limit(120s)
  (typos_every, wild_every, spoiled_walks) = each<(Int?, Int?, Int)>(
    (none, none, 28),
    (10, none, 27),
    (5, none, 32),
    (none, 10, 29),
    (none, 5, 31),
    (none, 2, 47),
  )

  habits = Habits { recovers_at_turn: true, typos_every }
  cost = cost_of_lone_slips(0.9, habits, Design { has_health: false, wild_every })
  expect cost.spoiled_walks == spoiled_walks
}

type Place = Int where 1 <= it <= 40
type FewPlots = Int where 1 <= it <= 3

// The check has as many repeats as there are slipped entries, so chance plays no part.
test "a slip in the last three plots before a missing stake leaves no score on the wrong plot" (
  seed: u16,
  slip: Slip,
  slips_at: Place,
  length: FewPlots,
) {
  design = Design { rows: 5, columns: 9, correlation: each(some(0.9), some(0.4), none) }
  (asks_at, named_missing_too) = (slips_at + length, each(false, true))
  habits = Habits { slip, slips_at, asks_at, missing_after_slip: 2, named_missing_too }
  expect walk_field(seed, design, habits).misplaced == 0
}

type RowSize = Int where 2 <= it <= 130
type EarlyPlace = Int where 1 <= it <= 60

// Every repeat near the routine scan agrees, so only a stake can show the slip. That scan comes at
// the 61st plot, or at the 62nd if the 61st is the middle of its row.
test "one missing stake lets no miscount through, if its row has another plot" (
  columns: RowSize,
  slips_at: EarlyPlace,
) {
  slip = each(Slip.all.filter(made => made.plots != 0))
  design = Design { rows: 70 / columns + 1, columns, correlation: none, empty_share: 0.0 }
  habits = Habits { slip, slips_at, missing_after_slip: 1, alike_from: 1 }
  misplaced = walk_field(0, design, habits).misplaced
  scan_ends_row = columns == 61

  // Where a slip began is a judgment, whatever the stakes. With so many turns for it to have begun
  // at, the first entry is taken to be sure.
  keeps_first = slips_at == 1 and columns <= 5 and misplaced == 1
  expect misplaced == 0 or scan_ends_row or keeps_first
}

// The marks are all alike, so nothing tells a jump from a slip that would end at the same stake. No
// slip reaches further than two rows.
test "a jump of three plots or more leaves no score on the wrong plot" {
  columns = each(2..=7)
  (jump, slips_at) = (each(1, -1) * each(3..=2 * columns), each(1..=2 * columns + 2))
  design = Design { rows: 48 / columns, columns, correlation: none, empty_share: 0.0 }
  habits = Habits { jump, slips_at, alike_from: 0, scan_row_ends: each(false, true) }

  // As above, with so many turns for a slip to have begun at, the first entry is taken to be sure.
  keeps_first = (columns, slips_at, jump) == (2, 1, 3) and not habits.scan_row_ends
  expect walk_field(0, design, habits).misplaced == if keeps_first { 1 } else { 0 }
}

type Side = Int where 1 <= it <= 6
type Period = Int where 3 <= it <= 12  // Finding a plot and rating it take two answers.
type Percent = Int where 0 <= it <= 100
type Turn = Int where 1 <= it <= 60

// `walk_field` tests that it ends, with an entry for every plot, that no plot with one is rated
// again, and that with `scan_row_ends` no rating is waiting at a turn.
test "even a hopeless walk ends within three ratings a plot" (
  seed: u16,
  rows: Side,
  columns: Side,
  miscounts: Percent,
  missing: Percent,
  slip: Slip?,
  asks_every: Period?,
  handovers: List<Turn>,
  is_fickle: Bool,
) {
  habits = Habits {
    is_fickle,
    handovers: handovers.map(turn => Int(turn)),
    scan_row_ends: each(false, true),
    asks_every: asks_every.map(period => Int(period)),
    slip,
    slips_at: columns,
    miscounts: F64(miscounts) / 100.0,
    missing_stakes: F64(missing) / 100.0,
  }

  outcome = walk_field(seed, Design { rows, columns, empty_share: 0.2 }, habits)
  if missing == 100 { expect outcome.moved == 0 }
}
