// A field of two rows of four, with an entry for each of the first `count` plots.
fn book_with(count: Size) -> Scorebook {
  var book = Scorebook(Route([4, 4]))
  for stop in 0..count {
    _ = book.add_entry(Entry { named: stop, basis: :counted, marks: [] })
  }

  book
}

test "an entry counts for no plot until it's kept" {
  var book = book_with(2)
  expect book.is_open(0) and book.is_open(1)
  book.keep(0)
  book.set_aside(1)
  expect book.accepted_entry(0)?.named == 0 and book.is_open(1) and book.entries.size == 2
}

test "a scan of the next plot confirms a slip of one plot, and no other" {
  var book = book_with(3)
  expect book.confirmed_move(1, :one_plot_ahead) is none
  book.add_scan(3)
  expect Slip.all.filter(slip => book.confirmed_move(1, slip) is not none) == [:one_plot_ahead]

  book.move(1, :one_plot_ahead)
  expect book.is_open(1) and book.accepted_entry(2)?.named == 1
}

test "a scan of the plot that was named confirms no slip" {
  // The middle of a row is the same plot from either end.
  var book = Scorebook(Route([3]))
  for stop in 0..2 {
    _ = book.add_entry(Entry { named: stop, basis: :counted, marks: [] })
  }

  book.add_scan(1)
  expect book.confirmed_move(0, each(Slip.all)) is none
}

test "a scan says nothing of entries after it, or before the scan before it" {
  var book = book_with(1)
  book.add_scan(0)
  _ = book.add_entry(Entry { named: 1, basis: :counted, marks: [] })
  book.add_scan(2)
  _ = book.add_entry(Entry { named: 2, basis: :counted, marks: [] })
  expect [0, 1, 2].map(id => book.confirmed_move(Size(id), :one_plot_ahead)?.to) == [none, 2, none]
}

test "a plot that's rated twice keeps the entry that was accepted first" {
  var book = book_with(3)
  book.add_scan(1)
  book.keep(1)
  book.move(2, :one_plot_behind)
  expect book.fates == [:pending, :kept, :superseded] and book.pending() == [0]
}

fn Scorebook.look_again(edit self, stop: Stop, take marks: List<Mark>) {
  @finish_look(@add_entry(Entry { named: stop, basis: :scanned, marks }))
}

test "a second look replaces a plot's entry, which keeps its fate" {
  var book = book_with(2)
  book.add_scan(2)
  book.move(1, :one_plot_ahead)
  moved = book.fates[1]
  book.send_back([2])
  expect book.awaits_look(2) and book.accepted[2] == 1

  book.look_again(2, [:reason(:unreachable), each(Mark.value(70), :reason(:damaged))])
  expect book.accepted[2] == 2 and book.replaced_by == [none, 2, none]
  expect book.fates == [:pending, moved, :kept]
  expect book.looks[2] == Looks { latest: :replaced, finished: 1 }
}

test "the old entry stands if a second look can't reach the plot for any trait" {
  var book = book_with(1)
  book.keep(0)
  book.send_back([0])
  book.look_again(0, [:reason(:unreachable), :reason(:unreachable)])
  expect book.accepted[0] == 0 and book.replaced_by == [none, none]
  expect book.fates == [:kept, :superseded]
  expect book.looks[0] == Looks { latest: :unreachable, finished: 1 }
}
