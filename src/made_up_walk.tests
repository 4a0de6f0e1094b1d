// A made-up scorer walks a whole field, and the result is compared with where they really were.
// Every such walk is checked against the rules as it goes.
import ./guide { Answer, take_answer }
import ./made_up_field { Design, Field }
import ./made_up_scorer { Gaps, Habits, Marking, Scorer, Stakes }
import ./progress { Event, Handover, Progress }
import ./route { Route, Stop }
import ./trial { Trial }

// What the breeder does.
pub data Plan {
  scan_row_ends: Bool = true,
  handovers: List<Int> = [],  // The turns at which someone else takes over, in place of an answer.
}

pub const no_row_scans = Plan { scan_row_ends: false }

pub data Setup {
  design: Design = Design {},
  habits: Habits = Habits {},
  marking: Marking = Marking {},
  gaps: Gaps = Gaps {},
  plan: Plan = Plan {},
}

pub data Outcome {
  misplaced: Int,  // Plots whose accepted entry was really made at another.
  moved: Int,
  extra_ratings: Int,
  alarms: Int,
  scans: Int,  // For a check, or to find a plot.
}

pub fn walk_field(seed: Int, setup: Setup) -> Outcome {
  var field = Field(seed, setup.design), stakes = Stakes { gaps: setup.gaps }
  var scorer = Scorer { habits: setup.habits, marking: setup.marking }, referee = Referee {}
  var walk = Progress(field.trial.route(), setup.plan.scan_row_ends), turn = 0
  loop {
    turn += 1
    if setup.plan.handovers.has(turn) {
      walk = referee.hand_over(walk)
      scorer.handovers += 1
    } else if walk.task() is :done {
      return referee.outcome(walk, scorer.really_at)
    } else {
      answer = scorer.answer(edit field, edit stakes, walk, turn)
      walk = referee.take_answer(field.trial, walk, answer)
    }
  }
}

pub fn total_of(walks: Size, setup: Setup) -> Outcome {
  all = List.filled_by(walks, seed => walk_field(seed, setup))
  Outcome {
    misplaced: all.sum(each => each.misplaced),
    moved: all.sum(each => each.moved),
    extra_ratings: all.sum(each => each.extra_ratings),
    alarms: all.sum(each => each.alarms),
    scans: all.sum(each => each.scans),
  }
}

// Passes each answer and handover to the service, and checks what comes of it.
type Referee {
  events: List<Event> = [],
  alarms: Int = 0,
  first_own_entry: Size = 0,  // The present scorer's.
}

fn Referee.take_answer(edit self, trial: Trial, take walk: Progress, answer: Answer) -> Progress {
  @check_task(walk)
  if walk.task() is :scan and answer is :scan(_) and walk.check?.cause is some(:suspected(_)) {
    @alarms += 1
  }

  turn = take_answer(trial, walk, walk.step, answer)
  @events.extend(turn.events)
  if answer is :ask_for_check { expect turn.progress.task() is :find(_) | :scan }
  expect turn.progress.book.entries.size <= 3 * trial.plot_count()
  turn.progress
}

fn Referee.check_task(self, walk: Progress) {
  book = walk.book
  match walk.task() {
    :rate(arrival) => {
      expect book.accepted[arrival.stop] is none
      if walk.scan_row_ends and arrival.basis is :counted and book.route.starts_row(arrival.stop) {
        expect book.pending().is_empty()
      }
    }
    // A scan for a check says nothing of where an earlier scorer had been.
    :scan => expect book.pending().all(id => id >= @first_own_entry)
    :find(_) | :done => {}
  }
}

fn Referee.hand_over(edit self, walk: Progress) -> Progress {
  handed = guide.hand_over(walk, Handover { from: "sam", to: "kim" })
  expect handed.progress.book.accepted == walk.book.accepted and handed.progress.step > walk.step
  expect if walk.task() is :done {
    handed.progress.task() is :done
  } else {
    handed.progress.task() is :find(_)
  }

  @events.extend(handed.events)
  @first_own_entry = handed.progress.book.entries.size
  handed.progress
}

fn Referee.outcome(self, walk: Progress, really_at: [Stop]) -> Outcome {
  expect walk.book.pending().is_empty()
  audit_missing_stakes(walk.book.route, @events)
  var misplaced = 0
  for stop, accepted in walk.book.accepted {
    if really_at[accepted else panic("a plot was left out")] != stop { misplaced += 1 }
  }

  Outcome {
    misplaced,
    moved: walk.book.fates.count(fate => fate is :moved(_)),
    extra_ratings: really_at.size - walk.book.route.size(),
    alarms: @alarms,
    scans: @events.count(event => event is :scanned(_) | :arrived(_)),
  }
}

// Repeats never stand in for a scan while the service could try the next stake in the row. It tries
// one, and no more.
fn audit_missing_stakes(path: Route, events: [Event]) {
  var walk = Progress(path), may_try_another = false
  for at, event in events {
    if event is :check_opened(cause) { may_try_another = cause is not :asked }
    if event is :scanned(none) {
      if may_try_another
          and walk.next_by_counting() is some(next)
          and path.spot(next).row == path.spot(next - 1).row {
        expect events[at + 1] is :rated(_) | :check_opened(:asked)
          or events[at + 1..].first_items(2) is [:settled(_), :handed_over(_)]
      } else {
        expect events[at + 1] is :repeats_asked(_)
      }

      may_try_another = false
    }

    walk.apply(event)
  }
}
