// A walk's history as its breeder reads it: every entry as it was made, and each scan and decision.
// Plots are given by their codes, and entries are counted from 1.
import format { Flat }
import json { Json }
import ./alignment { Alignment }
import ./checks { Cause }
import ./progress { Event, Handover, Progress, entries_in }
import ./results { Cell, Line, cell_of, is_code_of, is_faithful, shows }
import ./route { Slip, Stop }
import ./scorebook { Basis, Fate, Scorebook }
import ./settlement { Settlement, decides, is_carried_out }
import ./state { Happening }
import ./trial { Trial }

// `number` counts every event from 1, so it can be ahead of the step that the scorer sent.
pub data Item { number: Int, at: Moment, what: Flat<Description> }
pub Item is Json { number as "step" }

pub type Description =
  | arrived(Arrived)
  | rated(Rated)
  | check_opened(CheckOpened)
  | scanned(Scanned)
  | repeats_asked(RepeatsAsked)
  | settled(Settled)
  | closed
  | sent_back(SentBack)
  | handed_over(Handover)

pub Description is Json { tag = :member("event") }

pub type Outcome = pending | kept | moved | superseded | set_aside
pub type Trigger = suspected | routine | asked

pub data Arrived { plot: Text, basis: Basis }

pub data Rated {
  entry: Int,
  scorer: Text,  // The name of whoever made it.
  plot: Text,    // The one that was named.
  basis: Basis,
  cells: List<Cell>,
  outcome: Outcome,
  moved_to: Text?,
  replaced_by: Int?,  // The entry that took its place, at a second look.
}

pub data CheckOpened { cause: Trigger, better_fit: Text? = none }
pub data Scanned { found: Text?, stake_missing: Bool }
pub data RepeatsAsked { plots: List<Text> }
pub data SentBack { plots: List<Text> }

// The entries that a check decided, each under its outcome.
pub data Settled {
  kept: List<Int>,
  slip: Slip?,
  moved: List<Int>,
  superseded: List<Int>,
  set_aside: List<Int>,
}

// `present` is the name of the walk's present scorer.
pub fn items(trial: Trial, so_far: Progress, present: Str, happenings: [Happening]) -> List<Item> {
  proved require happenings.size == so_far.events.size
  proved require every at, happening in happenings { happening.event == so_far.events[at] }
  claim result.size == happenings.size
  claim every at, item in result {
    item.number == at + 1
      and item.at == happenings[at].at
      and tells(trial, so_far, at, item.what.value)
  }

  claim every at, item in result {
    if item.what.value is :rated(told) { had_walk(so_far.events, at, present, told.scorer) }
  }

  // Whatever a check lists an entry as is that entry's outcome.
  claim every one in result {
    every other in result {
      if one.what.value is :settled(check) and other.what.value is :rated(told) {
        every outcome: Outcome {
          if check.lists(told.entry, outcome) { told.outcome == outcome }
        }
      }
    }
  }

  scorers = scorers_of(happenings, present)
  prove happenings.map(happening => happening.event) == so_far.events
  var all = List<Item>(), entries_before = 0
  for at, happening in happenings {
    invariant all.size == at and entries_before == entries_in(so_far.events[..at]).size

    what = describe(trial, so_far.book, happening.event, entries_before, scorers[at])
    all.push(Item { number: at + 1, at: happening.at, what: Flat(what) })
    if happening.event is :rated(_) { entries_before += 1 }
  }

  all
}

// Who had the walk as each event came. A walk stores just its present scorer, so this goes back
// from them through the handovers.
fn scorers_of(happenings: [Happening], present: Str) -> List<Text> {
  claim result.size == happenings.size
  claim every at, scorer in result {
    had_walk(happenings.map(happening => happening.event), at, present, scorer)
  }

  var scorers = List.filled(happenings.size, Text("")), scorer = Text(present)
  spec events = happenings.map(happening => happening.event)
  for at, happening in reverse happenings {
    invariant scorers.size == happenings.size and had_walk(events, at, present, scorer)

    if happening.event is :handed_over(handover) { scorer = handover.from }
    scorers[at] = scorer
  }

  scorers
}

fn describe(
  trial: Trial,
  book: Scorebook,
  event: Event,
  entries_before: Size,
  scorer: Str,
) -> Description {
  proved require if event is :settled(settlement) { is_carried_out(settlement, book.fates) }
  claim is_true_to(trial, book, event, entries_before, result)

  match event {
    :arrived(arrival) =>
      :arrived(Arrived { plot: code(trial, book, arrival.stop), basis: arrival.basis })
    :rated(entry) => {
      fate = book.fates[entries_before]
      :rated(Rated {
        entry: entries_before + 1,
        scorer,
        plot: code(trial, book, entry.named),
        basis: entry.basis,
        cells: entry.marks.map(cell_of),
        outcome: outcome_of(fate),
        moved_to: if fate is :moved(move) { code(trial, book, move.to) } else { none },
        replaced_by: book.replaced_by[entries_before].map(id => id + 1),
      })
    }
    :check_opened(cause) => :check_opened(check_opened(cause))
    :scanned(found) => :scanned(Scanned {
      found: found.map(stop => code(trial, book, stop)),
      stake_missing: found is none,
    })
    :repeats_asked(stops) =>
      :repeats_asked(RepeatsAsked { plots: stops.map(stop => code(trial, book, stop)) })
    :settled(settlement) => :settled(settled(book, settlement))
    :closed => :closed
    :sent_back(stops) => :sent_back(SentBack { plots: stops.map(stop => code(trial, book, stop)) })
    :handed_over(handover) => :handed_over(handover)
  }
}

// The stored settlement says what the check meant to do. But an entry that it meant to keep or move
// is superseded if that plot already has one, so the lists go by what the book did.
fn settled(book: Scorebook, settlement: Settlement) -> Settled {
  proved require is_carried_out(settlement, book.fates)
  claim lists_by_outcome(book, settlement, result)

  placed = settlement.kept + (settlement.moved?.entries else [])
  Settled {
    kept: numbers(placed.filter(id => book.fates[id] is :kept)),
    slip: settlement.moved?.slip,
    moved: numbers(placed.filter(id => book.fates[id] is :moved(_))),
    superseded: numbers(placed.filter(id => book.fates[id] is :superseded)),
    set_aside: numbers(settlement.set_aside),
  }
}

fn code(trial: Trial, book: Scorebook, stop: Stop) -> Text {
  trial.plot_at(book.route.spot(stop)).code
}

fn numbers(ids: [Size]) -> List<Int> { ids.map(id => id + 1) }

table outcome_of(fate: Fate) -> Outcome {
  :pending    => :pending
  :kept       => :kept
  :moved(_)   => :moved
  :superseded => :superseded
  :set_aside  => :set_aside
}

fn check_opened(cause: Cause) -> CheckOpened {
  match cause {
    :suspected(better) => CheckOpened { cause: :suspected, better_fit: name_of(better) }
    :routine => CheckOpened { cause: :routine }
    :asked => CheckOpened { cause: :asked }
  }
}

fn name_of(fitting: Alignment) -> Str {
  match fitting {
    :on_route => "on_route"
    :slipped(slip) => slip.name
    :lost => "lost"
  }
}

// Whether `name` had the walk as the event at `at` came. They were the next to hand it on, or else
// they still have it.
spec fn had_walk(events: [Event], at: Int, present: Str, name: Str) -> Bool {
  decreases max(events.size - at, 0)

  match events.get(at) {
    none => name == present
    some(:handed_over(handover)) => name == handover.from
    some(_) => had_walk(events, at + 1, present, name)
  }
}

// The history names whoever had the walk when an entry was added, whatever is added after it.
pub proof fn names_stay(
  events: [Event],
  at: Int,
  present: Str,
  name: Str,
  added: Event,
  next: Str,
) {
  require 0 <= at <= events.size
  require if added is :handed_over(handover) { handover.from == present } else { next == present }
  claim had_walk(events + [added], at, next, name) == had_walk(events, at, present, name)

  if at < events.size { names_stay(events, at + 1, present, name, added, next) }
}

// The description is true to the walk's event at that position.
spec fn tells(trial: Trial, so_far: Progress, at: Int, what: Description) -> Bool {
  event = so_far.events.get(at) else return false
  is_true_to(trial, so_far.book, event, entries_in(so_far.events[..at]).size, what)
}

spec fn is_true_to(
  trial: Trial,
  book: Scorebook,
  event: Event,
  entries_before: Int,
  what: Description,
) -> Bool {
  match (event, what) {
    (:arrived(arrival), :arrived(told)) =>
      is_code_of(trial, book.route, arrival.stop, told.plot) and told.basis == arrival.basis
    (:rated(entry), :rated(told)) => told.entry == entries_before + 1
      and is_code_of(trial, book.route, entry.named, told.plot)
      and told.basis == entry.basis
      and told.cells.size == entry.marks.size
      and (every at, cell in told.cells { shows(cell, entry.marks[at]) })
      and book.fates.get(entries_before) is some(fate)
      and is_outcome(told.outcome, fate)
      and match (fate, told.moved_to) {
        (:moved(move), some(to)) => is_code_of(trial, book.route, move.to, to)
        (_, to) => fate is not :moved(_) and to is none
      }
      and match (book.replaced_by.get(entries_before), told.replaced_by) {
        (some(some(id)), some(number)) => number == id + 1
        (some(none), none) => true
        else => false
      }
    (:scanned(none), :scanned(told)) => told.stake_missing and told.found is none
    (:scanned(some(stop)), :scanned(told)) => not told.stake_missing
      and told.found is some(found)
      and is_code_of(trial, book.route, stop, found)
    (:settled(settlement), :settled(told)) => lists_by_outcome(book, settlement, told)
    (:repeats_asked(stops), :repeats_asked(told)) => are_codes_of(trial, book, stops, told.plots)
    (:sent_back(stops), :sent_back(told)) => are_codes_of(trial, book, stops, told.plots)
    (:handed_over(handover), :handed_over(told)) => told == handover
    (:check_opened(_), :check_opened(_)) | (:closed, :closed) => true
    else => false
  }
}

spec fn are_codes_of(trial: Trial, book: Scorebook, stops: [Stop], codes: [Text]) -> Bool {
  codes.size == stops.size
    and every at, plot in codes { is_code_of(trial, book.route, stops[at], plot) }
}

spec fn is_outcome(outcome: Outcome, fate: Fate) -> Bool {
  (outcome, fate) is (:pending, :pending)
    | (:kept, :kept)
    | (:moved, :moved(_))
    | (:superseded, :superseded)
    | (:set_aside, :set_aside)
}

// Each entry that the check decided is in the list for its fate, and in no other.
spec fn lists_by_outcome(book: Scorebook, settlement: Settlement, told: Settled) -> Bool {
  told.slip == settlement.moved?.slip and every number: Int {
    every outcome: Outcome {
      told.lists(number, outcome)
        == (decides(settlement, number - 1)
          and book.fates.get(number - 1) is some(fate)
          and is_outcome(outcome, fate))
    }
  }
}

spec fn Settled.lists(self, entry: Int, outcome: Outcome) -> Bool {
  match outcome {
    :pending => false
    :kept => @kept.has(entry)
    :moved => @moved.has(entry)
    :superseded => @superseded.has(entry)
    :set_aside => @set_aside.has(entry)
  }
}

// A line of the table and the entry that it names tell the same story.
pub proof fn agrees_with_table(
  trial: Trial,
  so_far: Progress,
  at: Size,
  told: Rated,
  stop: Stop,
  line: Line,
) {
  require trial.has_route(so_far.book.route) and stop < so_far.book.route.spots.size
  require tells(trial, so_far, at, :rated(told)) and is_faithful(trial, so_far.book, stop, line)
  require line.entry == told.entry
  claim (told.outcome is :kept and told.plot == line.code)
    or (told.outcome is :moved and told.moved_to == line.code)
  claim told.replaced_by is none
  claim line.cells.is_prefix_of(told.cells) or trial.plot_at(so_far.book.route.spots[stop]).empty

  progress.finds_entry(so_far.events, at)
}
