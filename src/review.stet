// The decisions of a check, in the order that they come: whether to open one, whether to try
// another stake, which plots to rate again, and what becomes of each pending entry. Where the
// evidence is unclear, an entry is set aside and its plot is rated again, since a few more plots
// cost less than a wrong score.
import ./alignment { Alignment, Belief, Reading }
import ./checks { Cause, Check }
import ./progress { Progress }
import ./route { Slip, Stop }
import ./scorebook { Scorebook }
import ./settlement { Moved, Settlement, decides }
import ./trial { Trial }

// A routine scan after this many plots catches a slip that the marks don't show, and limits how
// many plots one slip can spoil.
const plots_between_scans = 60

const max_repeats = 3

// A check is asked for once some entry's chance of being on the route is below this.
const alarm_below = 0.05

// Near a slip, an entry is only kept or moved with this much confidence.
const sure_from = 0.99

// The support at which repeats are some seven times likelier to be of other plots than the ones in
// question. Anything milder is common between two honest ratings of one plot.
const veto_below = -2.0

// Whether to check the pending entries, now that another plot has been rated by counting.
pub fn cause_for_check(trial: Trial, progress: Progress) -> Cause? {
  claim if result is none and progress.scan_row_ends {
    progress.next_by_counting() is some(next) and not progress.book.route.is_first_in_row(next)
  }

  if progress.should_delay_scan() { return none }
  if suspicion(trial, progress.book) is some(better) { return :suspected(better) }
  next = progress.next_by_counting() else return :routine  // This is the last chance.
  if progress.scan_row_ends and progress.book.route.starts_row(next) { return :routine }
  if progress.book.pending().size >= plots_between_scans { :routine } else { none }
}

// Returns the alignment that fits the pending entries better than the route, if there is one.
fn suspicion(trial: Trial, book: Scorebook) -> Alignment? {
  beliefs = Reading(trial, book, none).beliefs
  worst = try beliefs.min_by(belief => belief.on_route)
  if worst.on_route < alarm_below { worst.alignment } else { none }
}

// Repeats can agree by chance, so the next plot's stake is a better stand-in for a missing one. But
// not past a turn, where a scorer who has slipped may get back in step.
pub fn can_try_next_stake(progress: Progress) -> Bool {
  progress.check?.stage is some(:first_scan)
    and progress.next_by_counting() is some(next)
    and not progress.book.route.starts_row(next)
}

// Returns the plots to rate again, in the order to visit them. Each is still open.
pub fn repeats_for(trial: Trial, book: Scorebook, check: Check) -> List<Stop> {
  // Repeats stand in for a scan that can't show a slip. One that has lasted until now is in the
  // latest entries, wherever it began.
  untested = untested_by_scan(book, check.found)
  if not untested.is_empty() { return untested.last_items(max_repeats).reversed() }

  reading = Reading(trial, book, check.found)
  is_clean = reading.beliefs.all(each => each.alignment is :on_route)
  if is_clean and check.cause is not :suspected(_) { return [] }

  // A slip is tested at the scanned plot, and on both sides of where it seems to have begun.
  if confirmed_slip(book, reading.beliefs) is some(Moved { slip, entries }) {
    (first, last) = (entries[0], entries[entries.size - 1])
    var stops = List<Stop>()
    for stop in [
      destination(book, last, slip),
      destination(book, first, slip),
      book.entries[first].named,
    ] {
      if book.is_open(stop) { _ = stops.push_unique(stop) }
    }

    return stops
  }

  // Otherwise the route itself is tested, where it fits worst. Ties go to the latest entries.
  worst_first = book.pending().reversed().sorted_by(id => support_as_named(reading, book, id))
  worst_first.first_items(max_repeats).map(id => book.entries[id].named).sorted().reversed()
}

// The waiting plots whose entries could be wrong without the scan showing it. That's all of them if
// the stake is missing. And the very middle of a row is the same plot from either end, so a scan
// there says nothing of the plots that a reversal would misplace.
fn untested_by_scan(book: Scorebook, found: Stop?) -> List<Stop> {
  named = book.pending_stops()
  stop = found else return named
  if stop != named.last() or not book.route.is_middle(stop) { return [] }
  named.filter(each => not book.route.is_middle(each))
}

pub fn settle(trial: Trial, book: Scorebook, check: Check) -> Settlement {
  // No entry is left waiting.
  claim every id, fate in book.fates {
    if fate is :pending { decides(result, id) }
  }

  claim if check.is_contradicted { result.kept.is_empty() and result.moved is none }

  // Neighbors are often alike, so repeats that agree don't outweigh a stake that was said to be
  // missing and has been found.
  pending = book.pending()
  if check.is_contradicted { return Settlement { set_aside: pending } }

  reading = Reading(trial, book, check.found)
  last = pending.last() else panic("a check has pending entries")

  is_route_borne_out = repeats_agree_as_named(reading, book, check.repeated)
  if not untested_by_scan(book, check.found).is_empty() {
    if not is_route_borne_out { return Settlement { set_aside: pending } }
  } else if check.found == book.entries[last].named and is_route_borne_out {
    // Nothing but the earlier measurements speaks against the route, and the repeats outweigh them.
    return Settlement { kept: pending }
  }

  slipped = confirmed_slip(book, reading.beliefs)
  is_borne_out = slipped is some(run) and repeats_agree(reading, book, run, check.repeated)
  is_doubtful = doubts(reading.beliefs)
  var settlement = Settlement {}, movable = List<Size>()
  for at, belief in reading.beliefs {
    invariant settlement.moved is none and (slipped is not none or movable.is_empty())
    invariant every done in 0..at {
      id = reading.beliefs[done].entry
      settlement.kept.has(id) or settlement.set_aside.has(id) or movable.has(id)
    }

    if is_doubtful[at] {
      settlement.set_aside.push(belief.entry)
    } else if belief.alignment is :on_route {
      settlement.kept.push(belief.entry)
    } else if is_borne_out and slipped is some(run) and run.entries.has(belief.entry) {
      movable.push(belief.entry)
    } else {
      settlement.set_aside.push(belief.entry)
    }
  }

  if slipped is some(run) and not movable.is_empty() {
    settlement.moved = Moved { slip: run.slip, entries: movable }
  }

  settlement
}

// Only the old scorer's own scan could confirm the pending entries, so those are set aside. If
// they've answered it and just repeats are left, nothing is settled, and the new scorer does those.
pub fn settle_at_handover(progress: Progress) -> Settlement? {
  pending = progress.book.pending()
  awaits_scan = match progress.check {
    some(check) => not check.has_repeats_left()
    none => not pending.is_empty()
  }

  if awaits_scan { Settlement { set_aside: pending } } else { none }
}

fn support_as_named(reading: Reading, book: Scorebook, id: Size) -> F64 {
  reading.model.support(book.entries[id], book.entries[id].named)
}

fn repeats_agree_as_named(reading: Reading, book: Scorebook, repeated: [Stop]) -> Bool {
  retested = book.pending().filter(id => repeated.has(book.entries[id].named))
  supports = retested.map(id => support_as_named(reading, book, id))
  supports.sum() > 0.0 and not clearly_disagree(supports)
}

fn destination(book: Scorebook, id: Size, slip: Slip) -> Stop {
  book.confirmed_move(id, slip)?.to else panic("the slip is confirmed")
}

// A scan of the wrong stake looks like a slip, so the repeats can still veto a move.
fn repeats_agree(reading: Reading, book: Scorebook, moved: Moved, repeated: [Stop]) -> Bool {
  supports = moved.entries.filter_map(id => {
    to = destination(book, id, moved.slip)
    if repeated.has(to) { reading.model.support(book.entries[id], to) } else { none }
  })

  not clearly_disagree(supports)
}

// Two neighbors are often alike, so repeats that agree can't outvote one that clearly doesn't.
fn clearly_disagree(supports: [F64]) -> Bool {
  supports.sum() <= veto_below or supports.any(support => support <= veto_below)
}

// The entries of a slip that lasted up to the scan, if the scan confirms it. No scan can confirm a
// slip that had ended by then.
fn confirmed_slip(book: Scorebook, beliefs: [Belief]) -> Moved? {
  last = try beliefs.last()
  :slipped(slip) = last.alignment else return none
  before = beliefs.find_last_where(belief => belief.alignment != last.alignment) else -1
  entries = beliefs[before + 1..].map(belief => belief.entry)
  if entries.all(id => book.confirmed_move(id, slip) is not none) {
    Moved { slip, entries }
  } else {
    none
  }
}

// It's seldom clear at just which plot a slip began or ended. So doubt spreads both ways from each
// change of alignment, until it meets an entry that's sure.
fn doubts(beliefs: [Belief]) -> List<Bool> {
  var is_doubtful = List.filled(beliefs.size, false), previous: Alignment = :on_route
  for change, belief in beliefs {
    if belief.alignment == previous { continue }
    previous = belief.alignment
    for at in change..beliefs.size {
      if beliefs[at].confidence >= sure_from { break }
      is_doubtful[at] = true
    }

    for at in reverse 0..change {
      if beliefs[at].confidence >= sure_from { break }
      is_doubtful[at] = true
    }
  }

  is_doubtful
}
