// A walk's history as its breeder reads it: every entry as it was made, and each scan and decision.
// Plots are given by their codes, and entries are counted from 1.
import format { Flat }
import json { Json }
import ./alignment { Alignment }
import ./progress { Cause, Event }
import ./results { Cell, cell_of }
import ./review { Settlement }
import ./route { Slip, Stop }
import ./scorebook { Basis, Fate, Scorebook }
import ./state { Happening }
import ./trial { Trial }

pub data Item is Json { step: Int, at: Moment, what: Flat<Description> }

pub type Description =
  | arrived(Arrived)
  | rated(Rated)
  | check_opened(CheckOpened)
  | scanned(Scanned)
  | repeats_asked(RepeatsAsked)
  | settled(Settled)
  | closed

pub Description is Json { tag = :member("event") }

pub type Outcome = pending | kept | moved | superseded | set_aside
pub type Trigger = suspected | routine | asked

pub data Arrived { plot: Text, basis: Basis }

pub data Rated {
  entry: Int,
  plot: Text,  // The one that was named.
  basis: Basis,
  cells: List<Cell>,
  outcome: Outcome,
  moved_to: Text?,
}

pub data CheckOpened { cause: Trigger, better_fit: Text? = none }
pub data Scanned { found: Text?, stake_missing: Bool }
pub data RepeatsAsked { plots: List<Text> }

// The entries that a check decided, each under its outcome.
pub data Settled {
  kept: List<Int>,
  slip: Slip?,
  moved: List<Int>,
  superseded: List<Int>,
  set_aside: List<Int>,
}

// `book` is what `happenings` led to.
pub fn items(trial: Trial, book: Scorebook, happenings: [Happening]) -> List<Item> {
  var all = List<Item>(), entries_before = 0
  for at, happening in happenings {
    what = describe(trial, book, happening.event, entries_before)
    all.push(Item { step: at + 1, at: happening.at, what: Flat(what) })
    if happening.event is :rated(_) { entries_before += 1 }
  }

  all
}

fn describe(trial: Trial, book: Scorebook, event: Event, entries_before: Size) -> Description {
  match event {
    :arrived(arrival) =>
      :arrived(Arrived { plot: code(trial, book, arrival.stop), basis: arrival.basis })
    :rated(entry) => {
      fate = book.fates[entries_before]
      :rated(Rated {
        entry: entries_before + 1,
        plot: code(trial, book, entry.named),
        basis: entry.basis,
        cells: entry.marks.map(cell_of),
        outcome: outcome_of(fate),
        moved_to: if fate is :moved(move) { code(trial, book, move.to) } else { none },
      })
    }
    :check_opened(cause) => :check_opened(check_opened(cause))
    :scanned(found) => :scanned(Scanned {
      found: found.map(stop => code(trial, book, stop)),
      stake_missing: found is none,
    })
    :repeats_asked(stops) =>
      :repeats_asked(RepeatsAsked { plots: stops.map(stop => code(trial, book, stop)) })
    :settled(settlement) => :settled(settled(book, settlement))
    :closed => :closed
  }
}

// The stored settlement says what the check meant to do. But an entry that it meant to keep or move
// is superseded if that plot already has one, so the lists go by what the book did.
fn settled(book: Scorebook, settlement: Settlement) -> Settled {
  placed = settlement.kept + (settlement.moved?.entries else [])
  Settled {
    kept: numbers(placed.filter(id => book.fates[id] is :kept)),
    slip: settlement.moved?.slip,
    moved: numbers(placed.filter(id => book.fates[id] is :moved(_))),
    superseded: numbers(placed.filter(id => book.fates[id] is :superseded)),
    set_aside: numbers(settlement.set_aside),
  }
}

fn code(trial: Trial, book: Scorebook, stop: Stop) -> Text {
  trial.plot_at(book.route.spot(stop)).code
}

fn numbers(ids: [Size]) -> List<Int> { ids.map(id => id + 1) }

table outcome_of(fate: Fate) -> Outcome {
  :pending    => :pending
  :kept       => :kept
  :moved(_)   => :moved
  :superseded => :superseded
  :set_aside  => :set_aside
}

fn check_opened(cause: Cause) -> CheckOpened {
  match cause {
    :suspected(better) => CheckOpened { cause: :suspected, better_fit: name_of(better) }
    :routine => CheckOpened { cause: :routine }
    :asked => CheckOpened { cause: :asked }
  }
}

fn name_of(fitting: Alignment) -> Str {
  match fitting {
    :on_route => "on_route"
    :slipped(slip) => slip.name
    :lost => "lost"
  }
}
