// The corrected table: for each plot and trait, the accepted value or the reason that there's none.
import json { Json }
import ./mark { Mark }
import ./route { Stop }
import ./scorebook { Basis, Entry, Scorebook }
import ./trial { Plot, Trial, Value }

// A scorer's reasons, and two of the service's own.
pub type Missing = empty | dead | damaged | unreachable | unconfirmed | not_scored

pub type Cell = value(Value) | reason(Missing)
pub Cell is Json

// Rows, columns and entries are counted from 1.
pub data Line {
  code: Text,
  row: Int,
  column: Int,
  variety: Text?,
  cells: List<Cell>,  // By trait.
  entry: Int?,        // The accepted one, as the history numbers it.
  basis: Basis?,
  moved_from: Text?,  // The code of the plot that was named for that entry, if it's another.
}

pub Line is Json

// Returns a line for each plot, in the order of the route.
pub fn lines(trial: Trial, book: Scorebook) -> List<Line> {
  claim result.size == book.route.size()
  claim every stop in 0..result.size { is_faithful(trial, book, stop, result[stop]) }

  awaiting_scan = Set.of(book.pending().map(id => book.entries[id].named))
  var all = List<Line>()
  for stop in 0..book.route.size() {
    invariant all.size == stop
      and every done in 0..stop { is_faithful(trial, book, done, all[done]) }

    all.push(line_for(trial, book, stop, awaiting_scan.has(stop)))
  }

  all
}

// The line has its plot's code and one cell for each trait. A cell has a value just when the plot
// is planted and its accepted entry has one, and it's that value.
spec fn is_faithful(trial: Trial, book: Scorebook, stop: Stop, line: Line) -> Bool {
  spot = book.route.spot(stop)
  plot = trial.rows[spot.row][spot.column]
  line.code == plot.code
    and line.cells.size == trial.traits.size
    and every at in 0..line.cells.size {
      if not plot.empty
          and book.accepted[stop] is some(id)
          and book.entries[id].marks[at] is :value(value) {
        line.cells[at] == :value(value)
      } else {
        line.cells[at] is :reason(_)
      }
    }
}

fn line_for(trial: Trial, book: Scorebook, stop: Stop, is_awaiting_scan: Bool) -> Line {
  claim is_faithful(trial, book, stop, result)

  spot = book.route.spot(stop)
  plot = trial.plot_at(spot)
  accepted = book.accepted_entry(stop)
  Line {
    code: plot.code,
    row: spot.row + 1,
    column: spot.column + 1,
    variety: plot.variety,
    cells: List.filled_by(trial.traits.size, at => cell_for(plot, accepted, at, is_awaiting_scan)),
    entry: book.accepted[stop].map(id => id + 1),
    basis: accepted?.basis,
    moved_from: if accepted is some(entry) and entry.named != stop {
      trial.plot_at(book.route.spot(entry.named)).code
    } else {
      none
    },
  }
}

fn cell_for(plot: Plot, accepted: Entry?, at: Size, is_awaiting_scan: Bool) -> Cell {
  if plot.empty { return :reason(:empty) }
  if accepted is some(entry) { return cell_of(entry.marks[at]) }
  :reason(if is_awaiting_scan { :unconfirmed } else { :not_scored })
}

pub fn cell_of(marked: Mark) -> Cell {
  match marked {
    :value(value) => :value(value)
    :reason(:empty) => :reason(:empty)
    :reason(:dead) => :reason(:dead)
    :reason(:damaged) => :reason(:damaged)
    :reason(:unreachable) => :reason(:unreachable)
  }
}
