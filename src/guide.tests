import ./made_up_field { Design, Field }
import ./progress { by_counting }
import ./scorebook { Fate }

// A scorer who does as they're told, from the start until `stop` has been rated or the walk needs a
// scan of the last plot.
fn walked_to(edit field: Field, stop: Stop) -> Progress {
  var walk = Progress(field.trial.route())
  loop {
    answer: Answer = match walk.task() {
      :find(wanted) => :scan(wanted)
      :rate(arrival) if arrival.stop <= stop => :rating(field.rate(arrival.stop))
      else => return walk
    }

    walk = take_answer(field.trial, walk, walk.step, answer).progress
  }
}

test "an answer to another step is refused" {
  var field = Field(1)
  walk = walked_to(edit field, 3)
  marks = field.rate(3)
  expect take_answer(field.trial, walk, walk.step + each(-1, 1), :rating(marks)) fails error.Error {
    code: "wrong_step",
    ..,
  }
}

test "a scan can't stand in for a rating, or a rating for a scan" {
  var field = Field(1)
  walk = walked_to(edit field, 3)
  marks = field.rate(0)
  expect take_answer(field.trial, walk, walk.step, :scan(4)) fails error.Error {
    code: "wrong_task",
    ..,
  }

  expect take_answer(
    field.trial,
    Progress(field.trial.route()),
    1,
    :rating(marks),
  ) fails error.Error { code: "wrong_task", .. }
}

test "a scorer at the wrong stake is told where they are" {
  field = Field(1)
  expect take_answer(field.trial, Progress(field.trial.route()), 1, :scan(13)) fails e
    and e.public_message() == "that stake is in row 2, column 11"
}

test "a routine scan comes after 60 plots, and at the last one" {
  var large = Field(1), small = Field(1, Design { rows: 2 })
  expect walked_to(edit large, 100).book.pending().size == 60
  expect walked_to(edit small, 100).check?.cause == :routine
}

test "a routine scan waits until the middle of a row has been passed" {
  var field = Field(1, Design { rows: 11, columns: 11 })
  expect walked_to(edit field, 100).book.pending().size == 61
}

test "a scorer can ask for a check" {
  var field = Field(1)
  walk = walked_to(edit field, 5)
  asked = take_answer(field.trial, walk, walk.step, :ask_for_check).progress
  expect asked.task() is :scan
  expect take_answer(field.trial, asked, asked.step, :ask_for_check).events.is_empty()

  checked = take_answer(field.trial, asked, asked.step, :scan(5)).progress
  expect checked.book.pending().is_empty() and checked.task() == walk.task()
}

fn answered(field: Field, walk: Progress, answer: Answer) -> Progress {
  take_answer(field.trial, walk, walk.step, answer).progress
}

test "the scan after a missing stake waits until the middle of a row has been passed" {
  var field = Field(1, Design { rows: 1, columns: 123 })
  var walk = walked_to(edit field, 100)
  walk = answered(field, walk, :scan(none))
  for stop in [61, 62] {
    expect walk.task() == by_counting(stop)
    marks = field.rate(stop)
    walk = answered(field, walk, :rating(marks))
  }

  expect walk.task() is :scan
  expect answered(field, walk, :scan(62)).task() == by_counting(63)
}

test "a scorer who asks for a check in place of going on gets a scan, and then repeats" {
  var field = Field(1)
  walk = walked_to(edit field, 100)
  going_on = answered(field, walk, :scan(none))
  asked = answered(field, going_on, :ask_for_check)
  expect going_on.task() == by_counting(61) and asked.task() is :scan
  expect answered(field, asked, :scan(none)).check?.to_repeat == [60, 59, 58]
}

test "a suspicion outlasts a missing stake, so a scan that finds nothing wrong still has repeats" {
  var field = Field(1)
  var walk = walked_to(edit field, 8)
  walk.apply(:check_opened(:suspected(:lost)))
  walk = answered(field, walk, :scan(none))
  (answer, last) = each<(Answer, Stop)>((:rating(field.rate(9)), 9), (:ask_for_check, 8))
  walk = answered(field, walk, answer)
  expect answered(field, walk, :scan(last)).task() is :find(_)
}

// The scorer has made no slip, and each rating is the same as before, so only a stake can tell.
test "repeats count as disagreeing if they find the stake of either scan, and only then" {
  var field = Field(1)
  var walk = walked_to(edit field, 100)
  walk = answered(field, walk, :scan(none))
  marks = field.rate(61)
  walk = answered(field, answered(field, walk, :rating(marks)), :scan(none))
  has_stake = each(59, 60, 61)
  for stop in [61, 60, 59] {
    expect walk.task() == :find(stop)
    if stop == has_stake and each(false, true) {
      // What was found still counts after a handover, whatever the new scorer says.
      walk = hand_over(answered(field, walk, :scan(stop)), to_kim).progress
      walk = answered(field, walk, :scan(none))
    } else {
      walk = answered(field, walk, :scan(if stop == has_stake { stop } else { none }))
    }

    walk = answered(field, walk, :rating(walk.book.entries[stop].marks))
  }

  expected: Fate = if has_stake == 59 { :kept } else { :set_aside }
  expect walk.book.fates[1..59].all(fate => fate == expected)
}

const to_kim = Handover { from: "sam", to: "kim" }

test "a new scorer is sent to find the plot that the old one had found, or would have counted to" {
  var field = Field(1)
  start = Progress(field.trial.route())
  arrived = answered(field, start, :scan(each(some(0), none)))
  for (walk, stop) in [(start, 0), (arrived, 0), (walked_to(edit field, 0), 1)] {
    handed = hand_over(walk, to_kim)
    expect handed.events == [Event.handed_over(to_kim)]
    expect handed.progress.task() == :find(stop) and handed.progress.step > walk.step
  }
}

test "a handover sets aside the ratings that wait for a scan, even if it's been asked for" {
  var field = Field(1)
  counting = walked_to(edit field, 5)
  at_scan = walked_to(edit field, 100)
  going_on = answered(field, at_scan, :scan(none))
  for walk in [counting, at_scan, going_on] {
    handed = hand_over(walk, to_kim).progress
    expect handed.book.fates[1..].all(fate => fate is :set_aside)
    expect handed.book.accepted == walk.book.accepted
    expect handed.task() == :find(1) and handed.check is none
  }
}

test "a check that has got as far as its repeats carries on with the new scorer" {
  var field = Field(1)
  counting = walked_to(edit field, 5)
  asked = answered(field, counting, :ask_for_check)
  repeating = answered(field, asked, :scan(none))
  for walk in [repeating, answered(field, repeating, :scan(5))] {
    handed = hand_over(walk, to_kim).progress
    expect handed.task() == :find(5) and handed.check?.to_repeat == [5, 4, 3]
    expect handed.book.fates == walk.book.fates
  }
}
