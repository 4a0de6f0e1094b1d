// Takes a scorer's answer or a handover, and decides which events follow from it.
import error
import ./mark { Mark, Sheet }
import ./progress { Arrival, Event, Handover, Progress, Task, has_found_missing_stake }
import ./review
import ./route { Route, Spot, Stop }
import ./scorebook { Entry }
import ./trial { Trial, invalid }

pub type Answer =
  | scan(Stop?)  // None if the stake is missing.
  | rating(List<Mark>)
  | ask_for_check

// An answer as it's sent, with a barcode for a plot, and names for traits.
pub type Sent = scan(Text?) | rating(Sheet) | ask_for_check

pub fn Sent.read(self, trial: Trial, path: Route) -> Answer {
  claim if succeeds { @means(trial, path, result) }

  // A scan is only refused if no stake has its barcode.
  claim if fails and self is :scan(sent) {
    sent is some(barcode) and every spot: Spot { not trial.has_stake(spot, barcode) }
  }

  match self {
    :scan(none) => :scan(none)
    :scan(some(barcode)) => {
      spot = trial.find_stake(barcode) else fail invalid("stake", "isn't one of this trial's")
      stop = path.stop_at(spot) else panic("the route visits every plot")
      :scan(stop)
    }
    :rating(sheet) => :rating(sheet.marks(trial))
    :ask_for_check => :ask_for_check
  }
}

// A scan is of the plot whose stake has the barcode that was sent, and a rating has the values and
// reasons that were sent.
pub spec fn Sent.means(self, trial: Trial, path: Route, answer: Answer) -> Bool {
  match (self, answer) {
    (:scan(none), :scan(none)) => true
    (:scan(some(barcode)), :scan(some(stop))) =>
      path.spots.get(stop) is some(spot) and trial.has_stake(spot, barcode)
    (:rating(sheet), :rating(marks)) => sheet.has_marks(trial.traits, marks)
    (:ask_for_check, :ask_for_check) => true
    else => false
  }
}

// The events that one answer or handover led to, and the progress after them.
pub type Turn { pub readonly progress: Progress, pub readonly events: List<Event> = [] }

// `step` is the one that the scorer was shown.
pub fn take_answer(trial: Trial, take progress: Progress, step: Int, answer: Answer) -> Turn {
  // An answer that's sent again is refused, and isn't taken for the next plot's.
  claim if succeeds { step == (old progress).step }
  claim if succeeds and answer is not :ask_for_check { result.progress.step > step }

  // The answer that the task asks for is never refused.
  claim if step == (old progress).step and is_wanted((old progress).task(), answer) { succeeds }

  // A scorer who is unsure of their place is never left to rate. If they'd found a plot, they're
  // sent to the same one. And if a stake is already being asked for, nothing changes.
  claim if succeeds and answer is :ask_for_check {
    match (old progress).task() {
      :rate(arrival) => result.events == [Event.check_opened(:asked)]
        and result.progress.task() is not :rate(_)
        and (arrival.basis is :counted or result.progress.task() == :find(arrival.stop))
      else => result.events.is_empty() and result.progress.task() == (old progress).task()
    }
  }

  // A rating that isn't reached by counting is only ever asked for straight after its plot's
  // `find`.
  claim if succeeds and result.progress.task() is :rate(arrival) and arrival.basis is not :counted {
    (old progress).task() == :find(arrival.stop) and answer is :scan(_)
  }

  // With `scan_row_ends`, an answer never takes the scorer into the next row with a rating waiting.
  claim if succeeds and (old progress).waits_at_turns() { result.progress.waits_at_turns() }

  // Repeats confirm nothing once the scorer has found a stake that their check was told is missing.
  claim if succeeds and has_found_missing_stake((old progress).events) {
    confirms_nothing(result.events)
  }

  // The answer is recorded as it was given, and is all that the events say of the field.
  claim if succeeds { records((old progress).task(), answer, result.events) }
  claim if succeeds {
    result.progress.events == (old progress).events + result.events
  }

  if step != progress.step {
    fail error.conflict("the walk is at step {progress.step}", code: "wrong_step")
  }

  task = progress.task()
  var turn = Turn { progress }
  match (task, answer) {
    (:find(stop), :scan(found)) => turn.arrive(stop, found)
    (:rate(arrival), :rating(marks)) => turn.rate(trial, arrival, marks)
    (:scan, :scan(found)) => turn.scan(trial, found)
    (:rate(_), :ask_for_check) => turn.record(:check_opened(:asked))
    (:find(_) | :scan, :ask_for_check) => {}  // A stake is being asked for already.
    (:done, _) => fail error.conflict("the walk is over", code: "walk_over")
    (:rate(_), :scan(_)) => fail error.conflict("this step needs a rating", code: "wrong_task")
    (:find(_) | :scan, :rating(_)) =>
      fail error.conflict("this step needs a scan", code: "wrong_task")
  }

  turn
}

spec fn is_wanted(task: Task, answer: Answer) -> Bool {
  match (task, answer) {
    (:find(stop), :scan(found)) => found is none or found == stop
    (:rate(_), :rating(_)) | (:scan, :scan(_)) => true
    (_, :ask_for_check) => task is not :done
    else => false
  }
}

spec fn confirms_nothing(events: [Event]) -> Bool {
  every event in events {
    if event is :settled(settlement) { settlement.kept.is_empty() and settlement.moved is none }
  }
}

// The first event is the answer to the task, and the rest are the service's own decisions. A
// request for a check says nothing of the field, so it has only those.
pub spec fn records(task: Task, answer: Answer, events: [Event]) -> Bool {
  if answer is :ask_for_check {
    return every event in events { is_decision(event) }
  }

  first = events.first() else return false
  is_answer = match (task, answer, first) {
    (:find(wanted), :scan(some(found)), :arrived(Arrival { stop, basis: :scanned })) =>
      stop == wanted and stop == found
    (:find(wanted), :scan(none), :arrived(Arrival { stop, basis: :stake_missing })) =>
      stop == wanted
    (:rate(arrival), :rating(marks), :rated(entry)) =>
      entry.named == arrival.stop and entry.basis == arrival.basis and entry.marks == marks
    (:scan, :scan(found), :scanned(recorded)) => recorded == found
    else => false
  }

  is_answer and every at in 1..events.size { is_decision(events[at]) }
}

spec fn is_decision(event: Event) -> Bool {
  event is :check_opened(_) | :repeats_asked(_) | :settled(_)
}

pub fn hand_over(take progress: Progress, take handover: Handover) -> Turn {
  spec before = old progress
  claim result.progress.events == before.events + result.events
  claim result.events.last() == :handed_over(old handover)

  // No plot's accepted entry changes, and no plot is sent back or loses its second look.
  claim result.progress.book.accepted == before.book.accepted
    and result.progress.book.entries == before.book.entries
    and result.progress.book.looks == before.book.looks

  // A waiting entry is set aside, unless its check has repeats to do. Such a check carries on.
  claim every id, fate in before.book.fates {
    now = result.progress.book.fates[id]
    if fate is :pending and (before.check?.to_repeat.size else 0) == 0 {
      now is :set_aside
    } else {
      now == fate or fate is :pending
    }
  }

  claim if before.check is some(check) and check.stage is :repeating and check.to_repeat.size > 0 {
    result.progress.check == check and result.progress.book.fates == before.book.fates
  }

  // An answer that was on its way is refused, and a finished walk stays finished.
  claim result.progress.step > before.step
  claim if before.task() is :done { result.progress.task() is :done }

  // The new scorer starts with a `find`, for the same plot if the old one had been sent to one.
  claim result.progress.task() is :find(_) | :done
  claim match before.task() {
    :find(stop) => result.progress.task() == :find(stop)
    :rate(arrival) if arrival.basis is not :counted => result.progress.task() == :find(arrival.stop)
    :rate(_) | :scan | :done => true
  }

  // They're never sent to a plot that's finished with, unless the old scorer was to rate it.
  claim if result.progress.task() is :find(stop) {
    before.book.accepted.get(stop) == some(none)
      or before.book.looks.get(stop)?.latest is some(:awaited)
      or before.task() == :find(stop)
      or (before.task() is :rate(arrival) and arrival.stop == stop)
  }

  claim if before.waits_at_turns() { result.progress.waits_at_turns() }

  var turn = Turn { progress }
  if review.settle_at_handover(turn.progress) is some(settlement) {
    turn.record(:settled(settlement))
  }

  turn.record(:handed_over(handover))
  turn
}

fn Turn.record(edit self, take event: Event) {
  claim (old event) is :sent_back(_) or @progress.step == old @progress.step + 1

  @progress.apply(event)
  @events.push(event)
}

fn Turn.arrive(edit self, stop: Stop, found: Stop?) {
  claim if succeeds and @progress.task() is :rate(arrival) { arrival.stop == stop }
  claim if (old @progress).task() is :find(_) and (old @progress).waits_at_turns() {
    @progress.waits_at_turns()
  }

  actual = found else return @record(:arrived(Arrival { stop, basis: :stake_missing }))
  if actual != stop {
    spot = @progress.book.route.spot(actual)
    fail error.conflict(
      "that stake is in row {spot.row + 1}, column {spot.column + 1}",
      code: "wrong_plot",
    )
  }

  @record(:arrived(Arrival { stop, basis: :scanned }))
}

fn Turn.rate(edit self, trial: Trial, arrival: Arrival, marks: [Mark]) {
  claim if @progress.task() is :rate(next) { next.basis is :counted }
  claim if (old @progress).task() == :rate(arrival) and (old @progress).waits_at_turns() {
    @progress.waits_at_turns()
  }

  @record(:rated(Entry { named: arrival.stop, basis: arrival.basis, marks }))
  if arrival.basis is :counted {
    if @progress.check is none and review.cause_for_check(trial, @progress) is some(cause) {
      @record(:check_opened(cause))
    }
  } else if @progress.check is some(check) and not check.has_repeats_left() {
    @settle(trial)
  }
}

fn Turn.scan(edit self, trial: Trial, found: Stop?) {
  claim if (old @progress).task() is :scan { @progress.waits_at_turns() }
  claim if (old @progress).task() is :scan and @progress.task() is :rate(next) {
    next.basis is :counted
  }

  claim if has_found_missing_stake((old @progress).events) and confirms_nothing(old @events) {
    confirms_nothing(@events)
  }

  goes_on = found is none and review.can_try_next_stake(@progress)
  @record(:scanned(found))
  if goes_on { return }

  check = @progress.check else panic("a scan is part of a check")
  repeats = review.repeats_for(trial, @progress.book, check)
  if repeats.is_empty() { @settle(trial) } else { @record(:repeats_asked(repeats)) }
}

fn Turn.settle(edit self, trial: Trial) {
  claim every fate in @progress.book.fates { fate is not :pending }

  check = @progress.check else panic("only an open check is settled")
  settlement = review.settle(trial, @progress.book, check)
  @record(:settled(settlement))
}
