import ./mark { Reason }
import ./trial { Trait }

const one_row = Trial {
  name: "Row",
  traits: [Trait { name: "height", min: 0, max: 300 }],
  rows: [
    [Plot { code: "A" }, Plot { code: "B" }, Plot { code: "C" }, Plot { code: "D", empty: true }],
  ],
}

fn book_with(marks: [Mark]) -> Scorebook {
  var book = Scorebook(one_row.route())
  for named, marked in marks {
    _ = book.add_entry(Entry { named, basis: :counted, marks: [marked] })
  }

  book
}

fn heights(book: Scorebook) -> List<Cell> { lines(one_row, book).map(line => line.cells[0]) }

test "a plot with no accepted value says why" {
  var book = book_with([:reason(:damaged), :value(80)])
  book.keep(0)
  expect heights(book)
    == [:reason(:damaged), :reason(:unconfirmed), :reason(:not_scored), :reason(:empty)]
}

test "a plot that the breeder calls empty never gets a value" {
  var book = book_with([:value(70), :value(80), :value(90), :value(5)])
  for id in 0..4 { book.keep(id) }
  expect heights(book) == [:value(70), :value(80), :value(90), :reason(:empty)]
}

test "a moved value says where it came from" {
  var book = book_with([:value(70), :value(80)])
  book.add_scan(2)
  book.keep(0)
  book.move(1, :one_plot_ahead)
  expect heights(book)[..3] == [:value(70), :reason(:not_scored), :value(80)]
  expect lines(one_row, book).map(line => line.moved_from) == [none, none, "B", none]
}

test "a cell has the scorer's own reason, unless the breeder calls the plot empty" {
  reason = each(Reason.all)
  var book = book_with(List.filled(4, Mark.reason(reason)))
  for id in 0..4 { book.keep(id) }
  expect json.encode(heights(book)[2..])
    == "[\{\"reason\":\"{reason.name}\"},\{\"reason\":\"empty\"}]"
}

test "a plot whose rating was set aside is waiting for no scan" {
  var book = book_with([:value(70)])
  book.set_aside(0)
  expect heights(book)[0] == :reason(:not_scored)
}

fn flags(book: Scorebook) -> List<Bool?> { lines(one_row, book).map(line => line.found_planted) }

test "plants count for the empty plot that their entry was moved to, and only once it's accepted" {
  var book = book_with([:value(70), :value(80), :value(90)])
  expect flags(book) == [none, none, none, none]
  book.add_scan(3)
  book.move(2, :one_plot_ahead)
  expect flags(book) == [none, none, none, true]
}

test "plants that were entered for an empty plot aren't flagged unless they count for it" {
  var book = book_with([:value(70), :value(80), :value(90), :value(5)])
  expect flags(book) == [none, none, none, none]
  book.add_scan(2)
  if each(true, false) { book.move(3, :one_plot_behind) } else { book.set_aside(3) }
  expect flags(book) == [none, none, none, none]
}
