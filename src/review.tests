import ./made_up_field { Design, Field, run }
import ./mark { Mark }
import ./scorebook { Entry }
import ./trial { Plot, Trait }

// A check that has had its scan, of the book's last entry.
fn after_scan(book: Scorebook, cause: Cause, found: Stop?) -> Check {
  var check = Check(cause)
  check.note_scan(book.entries[book.entries.size - 1].named, found)
  check
}

// Runs a check of entries that were really made at `stops`, and in which the scan finds `found`.
// `rate_again` is what the scorer says at each repeat.
fn checked(
  stops: [Int],
  found: Stop?,
  design: Design = Design {},
  rate_again: fn(edit Field, Stop) -> List<Mark> = faithfully,
) -> Settlement {
  var field = Field(each(0..5), design)
  var book = field.book_of(stops)
  if found is some(stop) { book.add_scan(stop) }
  var check = after_scan(book, :suspected(:lost), found)
  repeats = repeats_for(field.trial, book, check)
  expect 1 <= repeats.size <= 3
  for named in repeats {
    id = book.add_entry(Entry { named, basis: :scanned, marks: rate_again(edit field, named) })
    book.keep(id)
    check.note_repeat(named)
  }

  settlement = settle(field.trial, book, check)
  moved = settlement.moved?.entries else []
  expect (settlement.kept + moved + settlement.set_aside).sorted().map(id => Int(id))
    == run(0, stops.size)
  settlement
}

fn faithfully(edit field: Field, stop: Stop) -> List<Mark> { field.rate(stop) }

fn nonsense(edit _field: Field, _stop: Stop) -> List<Mark> { [:value(20), :value(1)] }

test "a slip is suspected, and a faithful walk isn't" {
  var field = Field(each(0..5))
  faithful = field.book_of(run(0, 40))
  expect suspicion(field.trial, faithful) is none
  slipped = field.book_of(run(0, 20) + run(21, 36))
  expect suspicion(field.trial, slipped) == :slipped(:one_plot_ahead)
}

test "a confirmed slip moves the entries after it, and keeps those before" {
  settlement = checked(run(0, 20) + run(21, 36), 35)
  moved = settlement.moved else panic("nothing was moved")
  expect moved.slip is :one_plot_ahead and moved.entries.all(id => id >= 20)
  expect settlement.kept.all(id => id < 20) and settlement.set_aside.size <= 8
}

test "nothing is moved if the repeats disagree" {
  expect checked(run(0, 20) + run(21, 36), 35, rate_again: nonsense).moved is none
}

fn all_dead(edit _field: Field, _stop: Stop) -> List<Mark> { [:reason(:dead), :reason(:dead)] }

test "measurements aren't moved if the repeats find only dead plants" {
  expect checked(run(0, 20) + run(21, 36), 35, rate_again: all_dead).moved is none
}

fn dead_at_35(edit field: Field, stop: Stop) -> List<Mark> {
  if stop == 35 { [:reason(:dead), :reason(:damaged)] } else { field.rate(stop) }
}

test "nothing is moved if the scanned plot's repeat disagrees, even though the others agree" {
  expect checked(run(0, 20) + run(21, 36), 35, rate_again: dead_at_35).moved is none
}

test "nothing is moved if the stake is missing" {
  settlement = checked(run(0, 20) + run(21, 36), none)
  expect settlement.moved is none and settlement.kept.is_empty()
}

fn kept_despite_one_odd_repeat(seed: Int) -> List<Size> {
  var field = Field(seed)
  var book = field.book_of(run(0, 30))
  var check = after_scan(book, each(Cause.suspected(:lost), :routine), none)
  repeats = repeats_for(field.trial, book, check)
  odd = repeats[each(0..3)]
  for named in repeats {
    var marks = book.entries[named].marks
    if named == odd {
      marks = if marks[0] is :value(_) {
        [:reason(:dead), :reason(:damaged)]
      } else {
        [:value(90), :value(5)]
      }
    }

    id = book.add_entry(Entry { named, basis: :scanned, marks })
    book.keep(id)
    check.note_repeat(named)
  }

  settle(field.trial, book, check).kept
}

test "with no stake, a repeat that clearly disagrees isn't outvoted by the others" (seed: u16) {
  expect kept_despite_one_odd_repeat(seed).is_empty()
}

test "a repeat that clearly disagrees isn't outvoted by an earlier measurement that fits well" {
  expect kept_despite_one_odd_repeat(121).is_empty()
}

test "a false alarm keeps every entry" { expect checked(run(0, 30), 29).kept.size == 30 }

test "a slip that had put itself right is set aside, since no scan confirms it" {
  settlement = checked(run(0, 15) + run(16, 37) + run(36, 55), 54)
  expect settlement.moved is none and settlement.kept.all(id => id < 15 or id >= 36)
}

test "a scan that no slip explains moves nothing" {
  settlement = checked(run(0, 20) + run(70, 80), 79)
  expect settlement.moved is none and settlement.kept.all(id => id < 20)
}

test "with no earlier measurements, it doesn't guess where a slip began" {
  settlement = checked(run(0, 20) + run(21, 36), 35, Design { correlation: none, empty_share: 0.0 })
  expect settlement.kept.all(id => id < 20)
  expect (settlement.moved?.entries else []).all(id => id >= 20)
}

test "a routine scan that finds nothing wrong needs no repeats" {
  var field = Field(each(0..5))
  var book = field.book_of(run(0, 40))
  book.add_scan(39)
  check = after_scan(book, :routine, 39)
  expect repeats_for(field.trial, book, check).is_empty()
  expect settle(field.trial, book, check).kept.size == 40
}

type RowSize = Int where 1 <= it <= 7

// The marks are all alike, so only the scan can show the slip. The check may come at any plot.
test "a scan that a slip could have passed is followed by a repeat that would show it" (
  row_sizes: [RowSize; 3],
) {
  rows = row_sizes.map(size => List.filled(size, Plot { code: "any" }))
  field = Trial { name: "Ragged", traits: [Trait { name: "height", min: 0, max: 300 }], rows }
  path = field.route()
  var book = Scorebook(path)
  for last in 0..path.size() {
    _ = book.add_entry(Entry { named: last, basis: :counted, marks: [:value(80)] })
    var scanned = copy book
    scanned.add_scan(last)
    repeats = repeats_for(field, scanned, after_scan(scanned, :routine, last))

    hidden = Slip.all.filter(slip => path.slipped(last, slip) == last)
    misplaced = run(0, last).filter(stop => hidden.any(slip => path.slipped(stop, slip) != stop))
    expect repeats.first() == misplaced.last() and repeats.all(stop => misplaced.has(stop))
  }
}
