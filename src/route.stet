// The order in which a field is walked, and the ways that a scorer can slip from it. The route goes
// up the first row, back down the second, and so on.
import json { Json }

// A plot's position along the route, counted from 0.
pub type Stop = Size

// A plot's position in the field, counted from 0.
pub data Spot { row: Int, column: Int }

// How the plot that a scorer is at differs from the one that was named.
pub table Slip        | plots: Int | rows: Int | is_reversed: Bool {
  one_plot_ahead      | 1          | 0         | false
  one_plot_behind     | -1         | 0         | false
  two_plots_ahead     | 2          | 0         | false
  two_plots_behind    | -2         | 0         | false
  one_row_ahead       | 0          | 1         | false
  one_row_behind      | 0          | -1        | false
  reversed            | 0          | 0         | true
  reversed_row_ahead  | 0          | 1         | true
  reversed_row_behind | 0          | -1        | true
}

pub Slip is Json

pub type Route {
  pub readonly row_sizes: List<Size>,
  first_stops: List<Stop>,         // By row.
  pub readonly spots: List<Spot>,  // By stop.
}
  claim @first_stops.size == @row_sizes.size and @spots.size == @row_sizes.sum()
  claim every row in 0..@row_sizes.size { @first_stops[row] == @row_sizes[..row].sum() }

  // Each stop is a plot of the field, and comes after just the plots that are walked before it. So
  // no plot is visited twice.
  claim every stop, spot in @spots {
    is_in_field(@row_sizes, spot) and stop == @first_stops[spot.row] + along_row(@row_sizes, spot)
  }

  // No plot is left out.
  claim every spot: Spot {
    if is_in_field(@row_sizes, spot) {
      @spots.get(@first_stops[spot.row] + along_row(@row_sizes, spot)) == spot
    }
  }

pub spec fn is_in_field(row_sizes: [Size], spot: Spot) -> Bool {
  0 <= spot.row < row_sizes.size and 0 <= spot.column < row_sizes[spot.row]
}

// How many plots of its own row are walked before this one.
spec fn along_row(row_sizes: [Size], spot: Spot) -> Int {
  if spot.row % 2 == 0 { spot.column } else { (row_sizes.get(spot.row) else 0) - 1 - spot.column }
}

pub spec fn Route.is_first_in_row(self, stop: Int) -> Bool {
  @spots.get(stop) is some(spot) and along_row(@row_sizes, spot) == 0
}

// What each slip means in the field: a scorer who has made it is at `actual` when `named` is named.
// This mustn't use Slip's columns or the code below, or a mistake there would change it too.
pub spec fn Route.leads_to(self, named: Int, slip: Slip, actual: Int) -> Bool {
  from = @spots.get(named) else return false
  to = @spots.get(actual) else return false
  is_as_far_along = along_row(@row_sizes, to) == along_row(@row_sizes, from)
  match slip {
    :one_plot_ahead => actual == named + 1
    :one_plot_behind => actual == named - 1
    :two_plots_ahead => actual == named + 2
    :two_plots_behind => actual == named - 2
    :one_row_ahead => to.row == from.row + 1 and to.column == from.column
    :one_row_behind => to.row == from.row - 1 and to.column == from.column
    :reversed => to.row == from.row and @row_sizes.get(to.row) == to.column + from.column + 1
    // The route takes a neighboring row the other way, so these walk it as the route does.
    :reversed_row_ahead => to.row == from.row + 1 and is_as_far_along
    :reversed_row_behind => to.row == from.row - 1 and is_as_far_along
  }
}

// Moving a run of scores by one slip never piles two on one plot, or leaves a choice of plots.
pub proof fn slips_are_one_to_one(
  route: Route,
  slip: Slip,
  one: (Stop, Stop),
  other: (Stop, Stop),
) {
  require route.leads_to(one.0, slip, one.1) and route.leads_to(other.0, slip, other.1)
  claim (one.0 == other.0) == (one.1 == other.1)
}

pub fn Route.new(take row_sizes: List<Size>) -> Route {
  claim result.row_sizes == old row_sizes

  var first_stops = List<Stop>(), spots = List<Spot>()
  for row, size in row_sizes {
    invariant first_stops.size == row and spots.size == row_sizes[..row].sum()
    invariant every stop, spot in spots {
      spot.row < row
        and is_in_field(row_sizes, spot)
        and stop == first_stops[spot.row] + along_row(row_sizes, spot)
    }

    first_stops.push(spots.size)
    for along in 0..size { spots.push(Spot { row, column: turned(row, along, size) }) }
  }

  Route { row_sizes, first_stops, spots }
}

// Converts between a column and a count along its row, in either direction.
fn turned(row: Int, position: Int, row_size: Size) -> Int {
  if goes_up(row) { position } else { row_size - 1 - position }
}

// Whether the row is walked from its first column to its last.
pub fn goes_up(row: Int) -> Bool { row % 2 == 0 }

pub fn Route.size(self) -> Size { @spots.size }

pub fn Route.spot(self, stop: Stop) -> Spot { @spots[stop] }

pub fn Route.stop_at(self, spot: Spot) -> Stop? {
  claim (result is not none) == is_in_field(@row_sizes, spot)
  claim if result is some(stop) { @spots.get(stop) == spot }

  row_size = try @row_sizes.get(spot.row)
  if not (0 <= spot.column < row_size) { return none }
  @first_stops[spot.row] + turned(spot.row, spot.column, row_size)
}

pub fn Route.starts_row(self, stop: Stop) -> Bool {
  claim result == @is_first_in_row(stop)

  @first_stops[@spot(stop).row] == stop
}

// Whether the plot is as far from one end of its row as from the other.
pub fn Route.is_middle(self, stop: Stop) -> Bool { @slipped(stop, :reversed) == stop }

// Where a scorer who has slipped is when `named` is named. It's none if that's outside the field.
pub fn Route.slipped(self, named: Stop, slip: Slip) -> Stop? {
  require named < @size()
  claim if result is some(actual) { @leads_to(named, slip, actual) }
  claim every actual in 0..@spots.size {
    if @leads_to(named, slip, actual) { result == actual }
  }

  stop = named + slip.plots
  from = try @spots.get(stop)
  row = from.row + slip.rows
  row_size = try @row_sizes.get(row)
  if not slip.is_reversed { return @stop_at(Spot { row, column: from.column }) }

  // They count from the wrong end of the row that they're in, which may be of another length.
  along = stop - @first_stops[from.row]
  @stop_at(Spot { row, column: turned(from.row + 1, along, row_size) })
}
