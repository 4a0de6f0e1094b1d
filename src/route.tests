// Its stops are:
//    0  1  2  3
//    7  6  5  4
//    8  9 10 11
//   13 12
const ragged = Route([4, 4, 4, 2])

test "the route turns at the end of each row" {
  expect [3, 4, 7, 8, 12].map(stop => ragged.spot(Stop(stop))).map(spot => (spot.row, spot.column))
    == [(0, 3), (1, 3), (1, 0), (2, 0), (3, 1)]
  expect ragged.starts_row(4) and not ragged.starts_row(7)
}

type RowSize = Int where 1 <= it <= 9

test "the route visits every plot once" (row_sizes: List<RowSize>) {
  route = Route(row_sizes.map(size => Size(size)))
  expect route.size() == row_sizes.sum()
  for stop in 0..route.size() { expect route.stop_at(route.spot(stop)) == stop }
}

test "a slip by plots follows the route around a turn" {
  expect ragged.slipped(3, :one_plot_ahead) == 4
  expect ragged.slipped(4, :one_plot_behind) == 3
  expect ragged.slipped(3, :two_plots_ahead) == 5
  expect ragged.slipped(9, :two_plots_behind) == 7
}

test "a slip by a row keeps the column" {
  expect ragged.slipped(5, :one_row_ahead) == 10
  expect ragged.slipped(5, :one_row_behind) == 2
}

test "a reversed row is counted from its other end" {
  expect ragged.slipped(4, :reversed) == 7
  expect ragged.slipped(1, :reversed) == 2
  expect ragged.slipped(5, :reversed_row_ahead) == 9
  expect ragged.slipped(5, :reversed_row_behind) == 1
  expect ragged.slipped(8, :reversed_row_ahead) == 12
}

test "no slip leads outside the field" {
  expect ragged.slipped(0, :one_plot_behind) is none
  expect ragged.slipped(13, :one_plot_ahead) is none
  expect ragged.slipped(1, :one_row_behind) is none
  expect ragged.slipped(10, :one_row_ahead) is none
  expect ragged.slipped(10, :reversed_row_ahead) is none
}

test "a slip never takes two plots to the same one" (row_sizes: List<RowSize>, slip: Slip) {
  route = Route(row_sizes.map(size => Size(size)))
  var reached = Set<Stop>()
  for stop in 0..route.size() {
    if route.slipped(stop, slip) is some(to) { expect to < route.size() and reached.add(to) }
  }
}
