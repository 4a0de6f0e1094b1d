// Who may see what. Handlers look inside stored rows only through these functions.
import error
import server/http { SignedIn }
import server/private_rows { Private, Reader }
import server/saved_state { Tx }
import ./guide { Sent }
import ./progress { Progress }
import ./prompt { Prompt, prompt_for }
import ./state { Happening, State, Walk }
import ./trial { Trial }

// Someone who is looking at their own trials.
pub check Breeder { reader: Reader }

pub fn breeder(caller: SignedIn<Text>) -> Breeder {
  claim result.reader.owner == caller.id

  Breeder { reader: private_rows.read_as(caller.id) }
}

pub fn Breeder.id(self) -> Str { @reader.owner }

// Returns none if the row is another breeder's.
pub fn Breeder.open<T>(self, stored: Private<T>) -> read T? {
  claim if result is not none { stored.owner == @reader.owner }

  stored.read(@reader)
}

// Another breeder's trial gets 404, as if it didn't exist.
pub fn Breeder.trial(self, state: State, id: Str) -> Trial {
  stored = error.found(state.trials.get((@id(), id)))
  error.found(@open(stored))
}

pub fn Breeder.require_trial(self, state: State, id: Str) {
  if not state.trials.has((@id(), id)) { fail error.not_found() }
}

// All that's known of a walk, which only its breeder may see.
pub data Record { walk: Walk, trial: Frozen<Trial>, progress: Progress }

pub fn Breeder.record(self, state: State, walk_id: Str) -> Record {
  stored = error.found(state.walks.get(walk_id))
  walk = error.found(@open(stored))
  walked = trial_of(state, @reader, walk)
  progress = replay(state, @reader, walk_id, walked)
  Record { walk, trial: walked, progress }
}

pub fn Breeder.happenings(self, state: State, walk_id: Str) -> List<Happening> {
  state.history.all().under(walk_id).values().map(stored => error.found(@open(stored)))
}

// A walk, as its scorer may use it. It holds the varieties and every rating, so its fields are
// private, and all that comes out of it is a Prompt.
pub check Assignment { walk_id: Text, breeder_id: Text, trial: Frozen<Trial>, progress: Progress }

// Anyone but the walk's scorer gets 404, as if it didn't exist.
pub fn assignment(state: State, caller: SignedIn<Text>, walk_id: Str) -> Assignment {
  (reader, walk) = open_for_scorer(error.found(state.walks.get(walk_id)), caller)
  walked = trial_of(state, reader, walk)
  progress = replay(state, reader, walk_id, walked)
  Assignment { walk_id, breeder_id: reader.owner, trial: walked, progress }
}

// The name of the trial that one of the caller's walks goes through.
pub fn assigned_trial_name(state: State, caller: SignedIn<Text>, stored: Private<Walk>) -> Text {
  (reader, walk) = open_for_scorer(stored, caller)
  trial_of(state, reader, walk).name
}

fn open_for_scorer(stored: Private<Walk>, caller: SignedIn<Text>) -> (Reader, Walk) {
  claim if succeeds {
    result.1.scorer == caller.id and result.0.owner == stored.owner
  }

  reader = private_rows.read_as(stored.owner)
  walk = stored.read(reader) else panic("a row's owner can read it")
  if walk.scorer != caller.id { fail error.not_found() }
  (reader, walk)
}

pub fn Assignment.prompt(self) -> Prompt { prompt_at(@trial, @progress) }

// Saves the events that follow from the answer, and returns the next prompt.
pub fn Assignment.answer(take self, edit state: State, tx: Tx, step: Int, sent: Sent) -> Prompt {
  Assignment { walk_id, breeder_id, trial: walked, progress: so_far } = take self
  answer = sent.read(walked, so_far.book.route)
  turn = guide.take_answer(walked, so_far, step, answer)
  for at, event in turn.events {
    state.history.insert((walk_id, step + at), Private(breeder_id, Happening { at: tx.now, event }))
  }

  prompt_at(walked, turn.progress)
}

fn prompt_at(walked: Trial, so_far: Progress) -> Prompt {
  prompt_for(walked, so_far.book.route, so_far.step, so_far.task())
}

fn trial_of(state: State, reader: Reader, walk: Walk) -> Frozen<Trial> {
  stored = state.trials.get((reader.owner, walk.trial)) else panic("a walk's trial is kept")
  stored.read(reader) else panic("a walk belongs to its trial's breeder")
}

fn replay(state: State, reader: Reader, walk_id: Str, walked: Trial) -> Progress {
  var so_far = Progress(walked.route())
  for row in state.history.all().under(walk_id) {
    happening = row.value().read(reader) else panic("a walk's history belongs to its breeder")
    so_far.apply(happening.event)
  }

  so_far
}
