// The corrected table: for each plot and trait, the accepted value or the reason that there's none.
import json { Json }
import ./mark { Mark }
import ./route { Route, Stop }
import ./scorebook { Basis, Entry, Scorebook, SecondLook }
import ./trial { Plot, Trial, Value }

// A scorer's reasons, and two of the service's own.
pub type Missing = empty | dead | damaged | unreachable | unconfirmed | not_scored

pub type Cell = value(Value) | reason(Missing)
pub Cell is Json

// Rows, columns and entries are counted from 1.
pub data Line {
  code: Text,
  row: Int,
  column: Int,
  variety: Text?,
  cells: List<Cell>,  // By trait.
  entry: Int?,        // The accepted one, as the history numbers it.
  basis: Basis?,
  moved_from: Text?,  // The code of the plot that was named for that entry, if it's another.
  // True if the breeder calls the plot empty and that entry has plants, and otherwise left out.
  found_planted: Bool?,
  second_look: SecondLook?,  // For the latest time that the plot was sent back, if it ever was.
}

pub Line is Json

// Returns a line for each plot, in the order of the route.
pub fn lines(trial: Trial, book: Scorebook) -> List<Line> {
  claim result.size == book.route.size()
  claim every stop in 0..result.size { is_faithful(trial, book, stop, result[stop]) }

  awaiting_scan = Set.of(book.pending_stops())
  var all = List<Line>()
  for stop in 0..book.route.size() {
    invariant all.size == stop
      and every done in 0..stop { is_faithful(trial, book, done, all[done]) }

    all.push(line_for(trial, book, stop, awaiting_scan.has(stop)))
  }

  all
}

// The line describes its own plot and that plot's accepted entry, and has one cell for each trait.
pub spec fn is_faithful(trial: Trial, book: Scorebook, stop: Int, line: Line) -> Bool {
  spot = book.route.spots[stop]
  plot = trial.rows[spot.row][spot.column]
  line.code == plot.code
    and line.variety == plot.variety
    and line.row == spot.row + 1
    and line.column == spot.column + 1
    and names_its_entry(trial, book, stop, line)
    and flags_plants(plot, book, stop, line)
    and line.second_look == book.looks[stop].latest
    and line.cells.size == trial.traits.size
    and every at, cell in line.cells {
      if plot.empty {
        cell is :reason(:empty)
      } else if book.accepted[stop] is some(id) {
        book.entries[id].marks.get(at) is some(marked) and shows(cell, marked)
      } else if is_waiting(book, stop) {
        cell is :reason(:unconfirmed)
      } else {
        cell is :reason(:not_scored)
      }
    }
}

spec fn names_its_entry(trial: Trial, book: Scorebook, stop: Int, line: Line) -> Bool {
  id = book.accepted[stop]
    else return line.entry is none and line.basis is none and line.moved_from is none

  entry = book.entries[id]
  line.entry is some(number)
    and number == id + 1
    and line.basis == entry.basis
    and match line.moved_from {
      none => entry.named == stop
      some(code) => entry.named != stop and is_code_of(trial, book.route, entry.named, code)
    }
}

// An empty plot's cells hide its entry, so its line says if that has a value or `dead`.
spec fn flags_plants(plot: Plot, book: Scorebook, stop: Int, line: Line) -> Bool {
  hides_plants = plot.empty
    and book.accepted[stop] is some(id)
    and any marked in book.entries[id].marks { marked is :value(_) or marked == :reason(:dead) }
  if hides_plants { line.found_planted == true } else { line.found_planted is none }
}

pub spec fn is_code_of(trial: Trial, path: Route, stop: Int, code: Str) -> Bool {
  path.spots.get(stop) is some(spot) and trial.has_code(spot, code)
}

// The cell has the scorer's own value, or their own reason.
pub spec fn shows(cell: Cell, marked: Mark) -> Bool {
  match (cell, marked) {
    (:value(shown), :value(given)) => shown == given
    (:reason(shown), :reason(given)) => shown.name == given.name
    else => false
  }
}

// A rating that was made when the plot was named hasn't been settled yet.
spec fn is_waiting(book: Scorebook, stop: Int) -> Bool {
  any id in 0..book.fates.size {
    book.fates[id] is :pending and book.entries[id].named == stop
  }
}

fn line_for(trial: Trial, book: Scorebook, stop: Stop, is_awaiting_scan: Bool) -> Line {
  proved require is_awaiting_scan == is_waiting(book, stop)
  claim is_faithful(trial, book, stop, result)

  spot = book.route.spot(stop)
  plot = trial.plot_at(spot)
  accepted = book.accepted_entry(stop)
  Line {
    code: plot.code,
    row: spot.row + 1,
    column: spot.column + 1,
    variety: plot.variety,
    cells: List.filled_by(trial.traits.size, at => cell_for(plot, accepted, at, is_awaiting_scan)),
    entry: book.accepted[stop].map(id => id + 1),
    basis: accepted?.basis,
    moved_from: if accepted is some(entry) and entry.named != stop {
      trial.plot_at(book.route.spot(entry.named)).code
    } else {
      none
    },
    found_planted: if plot.empty and accepted is some(entry) and has_plants(entry) {
      true
    } else {
      none
    },
    second_look: book.looks[stop].latest,
  }
}

fn has_plants(entry: Entry) -> Bool {
  entry.marks.any(marked => marked is :value(_) | :reason(:dead))
}

fn cell_for(plot: Plot, accepted: Entry?, at: Size, is_awaiting_scan: Bool) -> Cell {
  if plot.empty { return :reason(:empty) }
  if accepted is some(entry) { return cell_of(entry.marks[at]) }
  :reason(if is_awaiting_scan { :unconfirmed } else { :not_scored })
}

pub fn cell_of(marked: Mark) -> Cell {
  match marked {
    :value(value) => :value(value)
    :reason(:empty) => :reason(:empty)
    :reason(:dead) => :reason(:dead)
    :reason(:damaged) => :reason(:damaged)
    :reason(:unreachable) => :reason(:unreachable)
  }
}
