// The order in which a field is walked, and the ways that a scorer can slip from it. The route goes
// up the first row, back down the second, and so on.
import json { Json }

// A plot's position along the route, counted from 0.
pub type Stop = Size

// A plot's position in the field, counted from 0.
pub data Spot { row: Int, column: Int }

// How the plot that a scorer is at differs from the one that was named.
pub table Slip        | plots: Int | rows: Int | is_reversed: Bool {
  one_plot_ahead      | 1          | 0         | false
  one_plot_behind     | -1         | 0         | false
  two_plots_ahead     | 2          | 0         | false
  two_plots_behind    | -2         | 0         | false
  one_row_ahead       | 0          | 1         | false
  one_row_behind      | 0          | -1        | false
  reversed            | 0          | 0         | true
  reversed_row_ahead  | 0          | 1         | true
  reversed_row_behind | 0          | -1        | true
}

pub Slip is Json

pub type Route {
  row_sizes: List<Size>,
  first_stops: List<Stop>,  // By row.
  spots: List<Spot>,        // By stop.
}

pub fn Route.new(take row_sizes: List<Size>) -> Route {
  var first_stops = List<Stop>(), spots = List<Spot>()
  for row, size in row_sizes {
    first_stops.push(spots.size)
    for along in 0..size { spots.push(Spot { row, column: turned(row, along, size) }) }
  }

  Route { row_sizes, first_stops, spots }
}

// Converts between a column and a count along its row, in either direction.
fn turned(row: Int, position: Int, row_size: Size) -> Int {
  if goes_up(row) { position } else { row_size - 1 - position }
}

// Whether the row is walked from its first column to its last.
pub fn goes_up(row: Int) -> Bool { row % 2 == 0 }

pub fn Route.size(self) -> Size { @spots.size }

pub fn Route.spot(self, stop: Stop) -> Spot { @spots[stop] }

pub fn Route.stop_at(self, spot: Spot) -> Stop? {
  row_size = try @row_sizes.get(spot.row)
  if not (0 <= spot.column < row_size) { return none }
  @first_stops[spot.row] + turned(spot.row, spot.column, row_size)
}

pub fn Route.starts_row(self, stop: Stop) -> Bool { @first_stops[@spot(stop).row] == stop }

// Where a scorer who has slipped is when `named` is named. It's none if that's outside the field.
pub fn Route.slipped(self, named: Stop, slip: Slip) -> Stop? {
  stop = named + slip.plots
  from = try @spots.get(stop)
  row = from.row + slip.rows
  row_size = try @row_sizes.get(row)
  if not slip.is_reversed { return @stop_at(Spot { row, column: from.column }) }

  // They count from the wrong end of the row that they're in, which may be of another length.
  along = stop - @first_stops[from.row]
  @stop_at(Spot { row, column: turned(from.row + 1, along, row_size) })
}
