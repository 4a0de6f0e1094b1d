// How far a walk has got, and what its scorer should do next.
//
// All that's stored of a walk is its events, and this replays them. The service's own decisions are
// events too, so a change to how it decides never alters a table that's already been delivered.
import ./checks { Cause, Check }
import ./route { Route, Stop }
import ./scorebook { Basis, Entry, Scorebook }
import ./settlement { Settlement, carry_out, decides, is_carried_out }

pub data Arrival { stop: Stop, basis: Basis }

// The names of a walk's old scorer and its new one.
pub data Handover { from: Text, to: Text }

pub type Event =
  | arrived(Arrival)
  | rated(Entry)
  | check_opened(Cause)
  | scanned(Stop?)  // The stake where the last entry was made, or none if it was missing.
  | repeats_asked(List<Stop>)
  | settled(Settlement)
  | closed                 // By the breeder, before the end.
  | sent_back(List<Stop>)  // By the breeder, for a second look.
  | handed_over(Handover)  // By the breeder.

pub type Task =
  | find(Stop)  // Go to this plot, and scan its stake.
  | rate(Arrival)
  | scan  // Scan the stake of the plot that was just rated, whichever that is.
  | done

// A plot that's been rated this often in vain is found by its stake, so that every walk ends.
const max_counted_ratings = 2

type Position = unknown | arrived(Arrival) | finding(Stop) | rated(Stop)

pub type Progress {
  pub readonly book: Scorebook,
  pub readonly scan_row_ends: Bool,
  pub readonly next_event: Int = 1,  // The number that it will have in the history.
  pub readonly step: Int = 1,        // What the scorer's next answer has to carry.
  pub readonly check: Check? = none,
  pub readonly is_closed: Bool = false,
  position: Position = :unknown,
  times_named: List<Int>,                                        // By stop.
  pub readonly events: ProofOnly<List<Event>> = proof_only([]),  // All that have been applied.
}
  claim @next_event == @events.size + 1 and @times_named.size == @book.route.size()

  // The book has each rating and each scan of those events, as it was made, and no others.
  claim @book.entries == entries_in(@events)
  claim @book.scans.size == scans_in(@events).size and every at, scan in @book.scans {
    scans_in(@events)[at] == (Int(scan.entry), Int(scan.found))
  }

  // A rating of a plot that the scorer was sent to find is never moved or set aside.
  claim every id, entry in @book.entries {
    entry.basis is :counted or @book.fates[id] is :kept | :superseded
  }

  // Each check's decision was carried out, and nothing else decides a counted entry's fate.
  claim every event in @events {
    if event is :settled(settlement) { is_carried_out(settlement, @book.fates) }
  }
  claim every id, entry in @book.entries {
    if entry.basis is :counted and @book.fates[id] is not :pending {
      any event in @events { event is :settled(settlement) and decides(settlement, id) }
    }
  }

  // A stake that was said to be missing isn't forgotten until its check is over.
  claim remembers(@check, @events)

spec fn remembers(check: Check?, events: [Event]) -> Bool {
  opaque

  (check?.is_contradicted is some(true) or not has_found_missing_stake(events))
    and every told: Int {
      every stop: Int {
        if was_told_missing(events, told, stop) {
          check is some(open) and any each in open.missing_stakes { each == stop }
        }
      }
    }
}

pub spec fn entries_in(events: [Event]) -> [Entry] {
  last = events.last() else return []
  earlier = entries_in(events[..events.size - 1])
  if last is :rated(entry) { earlier + [entry] } else { earlier }
}

// A rating's id is the number of ratings before it.
pub proof fn finds_entry(events: [Event], at: Size) {
  claim if events.get(at) is some(:rated(entry)) {
    entries_in(events).get(entries_in(events[..at]).size) == entry
  }
}

// For each scan that found a stake, the entry that was made just before it, and the stake's plot.
spec fn scans_in(events: [Event]) -> [(Int, Int)] {
  last = events.last() else return []
  before = events[..events.size - 1]
  :scanned(some(found)) = last else return scans_in(before)
  scans_in(before) + [(entries_in(before).size - 1, Int(found))]
}

// The event at `told` is a scan of the check that's still open, which found no stake when `stop`
// had just been named and rated.
spec fn was_told_missing(events: [Event], told: Int, stop: Int) -> Bool {
  events.get(told) is some(:scanned(none))
    and entries_in(events[..told]).last() is some(entry)
    and entry.named == stop
    and every at in told..events.size { events[at] is not :settled(_) }
}

// An event can end a check, but can't change what its earlier scans were told.
proof fn earlier_scans_stand(before: [Event], event: Event) {
  claim every told: Int {
    every stop: Int {
      if told < before.size and was_told_missing(before + [event], told, stop) {
        was_told_missing(before, told, stop) and event is not :settled(_)
      }
    }
  }
}

// A later event, at `found`, is a scan of that very plot's stake.
spec fn contradicts(events: [Event], told: Int, found: Int) -> Bool {
  told < found and match events.get(found) {
    some(:scanned(some(stop)) | :arrived(Arrival { stop, basis: :scanned })) =>
      was_told_missing(events, told, stop)
    else => false
  }
}

pub spec fn has_found_missing_stake(events: [Event]) -> Bool {
  opaque

  any told: Int {
    any found: Int { contradicts(events, told, found) }
  }
}

pub fn Progress.new(take path: Route, scan_row_ends: Bool = false) -> Progress {
  claim result.events.is_empty() and result.book.route == old path
  claim result.scan_row_ends == scan_row_ends and result.waits_at_turns()

  times_named = List.filled(path.size(), 0)
  Progress { book: Scorebook(path), scan_row_ends, times_named }
}

pub fn Progress.task(self) -> Task {
  // The scorer isn't sent home while a plot has no accepted entry, or awaits a second look, unless
  // the breeder says so.
  claim if result is :done and not @is_closed {
    (every entry in @book.accepted { entry is not none })
      and every looks in @book.looks { looks.latest is not some(:awaited) }
  }

  if @is_closed { return :done }
  if @position is :arrived(arrival) { return :rate(arrival) }
  if @position is :finding(stop) { return :find(stop) }
  if @check is some(check) and check.stage is not :going_on {
    return if check.to_repeat.first() is some(stop) { :find(stop) } else { :scan }
  }

  if @next_by_counting() is some(stop) { return :rate(Arrival { stop, basis: :counted }) }
  if @book.accepted.find_where(entry => entry is none) is some(stop) { return :find(stop) }
  if @book.first_awaiting_look() is some(stop) { :find(stop) } else { :done }
}

// With `scan_row_ends`, a scorer who has a rating waiting is in a check, or counts on in the same
// row.
pub spec fn Progress.waits_at_turns(self) -> Bool {
  opaque

  is_waiting = any fate in @book.fates { fate is :pending }
  not (@scan_row_ends and is_waiting) or match @task() {
    :rate(Arrival { stop, basis: :counted }) => not @book.route.is_first_in_row(stop)
      and @position is :rated(_)
      and (@check is not none or @book.fates.last() is some(:pending))
    else => @is_closed or (@check is some(check) and check.stage is not :going_on)
  }
}

// The plot after the one that was just rated, if the scorer can go on to it with no scan.
pub fn Progress.next_by_counting(self) -> Stop? {
  :rated(last) = @position else return none
  next = last + 1
  if next < @book.route.size()
      and @book.is_open(next)
      and @times_named[next] < max_counted_ratings {
    next
  } else {
    none
  }
}

// A scan at the very middle of a row can't show that the row is being walked from the wrong end,
// and would cost repeats. So it waits one plot, if the scorer can go on.
pub fn Progress.should_delay_scan(self) -> Bool {
  claim if result {
    @next_by_counting() is some(next) and not @book.route.is_first_in_row(next)
  }

  next = @next_by_counting() else return false
  @book.route.is_middle(next - 1) and not @book.route.starts_row(next - 1)
}

pub fn Progress.apply(edit self, event: Event) {
  claim event is :sent_back(_) or @step == old @step + 1
  claim @events == old @events + [event] and @book.route == old @book.route
  claim @scan_row_ends == old @scan_row_ends

  // Only an arrival has the scorer rate a plot that they didn't count to.
  claim if @task() is :rate(arrival) and arrival.basis is not :counted {
    event == :arrived(arrival) or (old self).task() == :rate(arrival)
  }

  // A sending leaves the scorer's task and step, unless they were done, and decides no entry.
  claim if event is :sent_back(_) {
    @book.fates == old @book.fates
      and @book.accepted == old @book.accepted
      and ((old self).task() is :done or (@task() == (old self).task() and @step == old @step))
  }

  // These events come without a rating or a scan. The guide claims the same of the others.
  claim if event is :sent_back(_) | :closed | :check_opened(:asked)
      and (old self).waits_at_turns() {
    @waits_at_turns()
  }

  // An accepted entry is only replaced at a second look, and there's one of those for each sending.
  claim tracks_looks(old @book, event, @book)
  claim replaces_only_at_looks(old @book, event, @book)
  claim takes_second_rating(old @book, event, @book)

  if event is :sent_back(_) { @hold_prompt() } else { @step += 1 }
  @next_event += 1
  proof earlier_scans_stand(@events, event)
  @events = proof_only(@events + [event])
  match event {
    :arrived(arrival) => {
      @position = :arrived(arrival)
      if arrival.basis is :scanned and edit @check is some(check) { check.note_stake(arrival.stop) }
    }
    :rated(entry) => {
      enter(edit @book, entry)
      @note_rating(entry)
    }
    :check_opened(cause) => @open_check(cause)
    :scanned(found) => {
      edit check = @check else panic("a scan is part of a check")
      check.note_scan(@book.entries.last()?.named else panic("a scan follows a rating"), found)
      if found is some(stop) {
        @book.add_scan(stop)
        if @position != :rated(stop) { @position = :unknown }
      }
    }
    :repeats_asked(stops) => {
      edit check = @check else panic("repeats are part of a check")
      check.begin_repeats(stops)
    }
    :settled(settlement) => {
      carry_out(settlement, edit @book)
      @check = none
    }
    :closed => @is_closed = true
    :sent_back(stops) => @book.send_back(stops)
    :handed_over(_) => @lose_place()
  }
}

// A plot comes to await a second look just when it's sent back, until it's next found and rated.
spec fn tracks_looks(before: Scorebook, event: Event, after: Scorebook) -> Bool {
  opaque

  after.looks.size == before.looks.size and every stop, was in before.looks {
    now = after.looks[stop]
    if event is :sent_back(stops) and stops.has(stop) {
      now.latest is some(:awaited) and now.finished == was.finished
    } else if is_second_rating(before, event, stop) {
      now.latest is some(:replaced | :unreachable) and now.finished == was.finished + 1
    } else {
      now == was
    }
  }
}

spec fn replaces_only_at_looks(before: Scorebook, event: Event, after: Scorebook) -> Bool {
  opaque

  every stop, id in before.accepted {
    id is none or after.accepted.get(stop) == some(id) or is_second_rating(before, event, stop)
  }
}

// A second look's rating takes the old entry's place, unless every trait was unreachable.
spec fn takes_second_rating(before: Scorebook, event: Event, after: Scorebook) -> Bool {
  opaque

  :rated(entry) = event else return true
  if not is_second_rating(before, event, entry.named) { return true }
  (stop, id) = (entry.named, before.entries.size)
  if every marked in entry.marks { marked is :reason(:unreachable) } {
    after.looks[stop].latest is some(:unreachable)
      and after.fates[id] is :superseded
      and after.accepted == before.accepted
  } else {
    after.looks[stop].latest is some(:replaced) and after.accepted[stop] == id
  }
}

spec fn is_second_rating(before: Scorebook, event: Event, stop: Int) -> Bool {
  event is :rated(entry)
    and entry.named == stop
    and entry.basis is not :counted
    and before.looks.get(stop)?.latest is some(:awaited)
}

// The scorer's answer may be on its way, so what's sent back mustn't change their task or its step.
fn Progress.hold_prompt(edit self) {
  match @task() {
    :find(stop) => @position = :finding(stop)  // Or an earlier plot could jump the queue.
    :rate(_) | :scan => {}
    :done => @step += 1
  }
}

// A new scorer isn't where the old one stood, so they can't rate that plot or count on from it.
fn Progress.lose_place(edit self) {
  match @position {
    :arrived(arrival) => @position = :finding(arrival.stop)
    :rated(_) => @position = :unknown
    :finding(_) | :unknown => {}
  }
}

// An entry that was reached by counting waits for the next check. Any other is decided at once.
fn enter(edit book: Scorebook, entry: Entry) {
  id = book.add_entry(entry)
  if entry.basis is :counted { return }
  if book.awaits_look(entry.named) { book.finish_look(id) } else { book.keep(id) }
}

fn Progress.note_rating(edit self, entry: Entry) {
  @times_named[entry.named] += 1

  is_repeat = @check?.stage is some(:repeating)
  can_count_on = not is_repeat and entry.basis is not :stake_missing
  @position = if can_count_on { :rated(entry.named) } else { :unknown }

  is_scan_delayed = @should_delay_scan()
  edit check = @check else return
  if is_repeat {
    check.note_repeat(entry.named)
  } else if not is_scan_delayed {
    check.stop_going_on()
  }
}

fn Progress.open_check(edit self, cause: Cause) {
  if @position is :arrived(arrival) {
    @position = :finding(arrival.stop)  // If that's for a repeat, its check carries on.
  } else if edit @check is some(check) {
    check.stop_going_on()  // What was suspected still is.
  } else if @book.fates.last() is some(:pending) {
    @check = Check(cause)
  } else {
    @position = :unknown  // With no entries to check, it's enough to find their place again.
  }
}
