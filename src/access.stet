// Who may see what. A stored row can only be read with a Reader, which handlers get from here.
import error
import settings { Secret }
import sha256
import server/http { Request, SignedIn }
import server/private_rows { Private, Reader }
import server/saved_state { Tx }
import ./blindness
import ./event_log { End, has_history, only_adds_history, replay }
import ./guide { Answer, Sent }
import ./progress { Event, Progress }
import ./prompt { Prompt, prompt_for }
import ./state { State, Walk }
import ./trial { Trial }

const min_join_code_length = 16

// Who may make an account. With no code, anyone may.
pub type SignUp { code: Secret? }

pub fn SignUp.from_settings() -> SignUp {
  code = settings.secret("JOIN_CODE")

  // An empty variable reads as none, and mustn't open sign-up to everyone.
  is_set = code is not none or Env.names().has("JOIN_CODE")
  if is_set and (code?.expose().char_count() else 0) < min_join_code_length {
    fail settings.invalid("JOIN_CODE", "must have at least {min_join_code_length} characters")
  }

  SignUp { code }
}

pub fn SignUp.require_code(self, request: Request) {
  claim if succeeds and @code is some(code) {
    any Request.header_bytes(_, _) returned sent {
      sent is some(bytes) and bytes == code.expose().bytes
    }
  }

  code = @code else return

  // A header that's sent twice is refused like any other wrong code.
  sent = request.header_bytes("join-code") catch error.Error { status: 400, .. } { none }
  if not (sent is some(bytes) and sha256.constant_time_eq(bytes, code.expose().bytes)) {
    fail error.forbidden("joining needs the right Join-Code header", code: "wrong_join_code")
  }
}

// Someone who is looking at their own trials.
pub check Breeder { pub readonly reader: Reader }

pub fn breeder(caller: SignedIn<Text>) -> Breeder {
  claim result.reader.owner == caller.id

  Breeder { reader: private_rows.read_as(caller.id) }
}

pub fn Breeder.id(self) -> Str { @reader.owner }

// Returns none if the row is another breeder's.
pub fn Breeder.open<T>(self, stored: Private<T>) -> read T? {
  claim if result is not none { stored.owner == @reader.owner }

  stored.read(@reader)
}

// Another breeder's trial gets 404, as if it didn't exist.
pub fn Breeder.trial(self, state: State, id: Str) -> Trial {
  stored = error.found(state.trials.get((@id(), id)))
  error.found(@open(stored))
}

pub fn Breeder.require_trial(self, state: State, id: Str) {
  if not state.trials.has((@id(), id)) { fail error.not_found() }
}

// All that's known of a walk, which only its breeder may see.
pub data Record { walk: Walk, trial: Frozen<Trial>, progress: Progress }

pub fn Breeder.record(self, state: State, walk_id: Str) -> Record {
  claim if succeeds {
    has_history(state, @reader, walk_id, result.progress.events)
      and result.trial.has_route(result.progress.book.route)
      and state.walks.row(walk_id)?.read(@reader) == result.walk
  }

  stored = error.found(state.walks.get(walk_id))
  walk = error.found(@open(stored))
  walked = trial_of(state, @reader, walk)
  progress = replay(state, @reader, walk_id, walk, walked)
  Record { walk, trial: walked, progress }
}

// A walk, as its scorer may use it. It holds the varieties and every rating, so its fields are
// private, and all that comes out of it is a Prompt.
pub check Assignment { walk_id: Text, reader: Reader, trial: Frozen<Trial>, progress: Progress }

// Anyone but the walk's scorer gets 404, as if it didn't exist.
pub fn assignment(state: State, caller: SignedIn<Text>, walk_id: Str) -> Assignment {
  claim if succeeds { result.walk_id == walk_id and result.is_current(state) }
  claim if succeeds {
    state.walks.row(walk_id)?.read(result.reader)?.scorer == caller.id
  }

  (reader, walk) = open_for_scorer(error.found(state.walks.get(walk_id)), caller)
  walked = trial_of(state, reader, walk)
  progress = replay(state, reader, walk_id, walk, walked)
  Assignment { walk_id, reader, trial: walked, progress }
}

pub fn require_scorer(state: State, caller: SignedIn<Text>, walk_id: Str) {
  _ = open_for_scorer(error.found(state.walks.get(walk_id)), caller)
}

// The name of the trial that one of the caller's walks goes through.
pub fn assigned_trial_name(state: State, caller: SignedIn<Text>, stored: Private<Walk>) -> Text {
  (reader, walk) = open_for_scorer(stored, caller)
  trial_of(state, reader, walk).name
}

fn open_for_scorer(stored: Private<Walk>, caller: SignedIn<Text>) -> (Reader, Walk) {
  claim if succeeds {
    result.1.scorer == caller.id
      and result.0.owner == stored.owner
      and stored.read(result.0) == result.1
  }

  reader = private_rows.read_as(stored.owner)
  walk = stored.read(reader) else panic("a row's owner can read it")
  if walk.scorer != caller.id { fail error.not_found() }
  (reader, walk)
}

pub fn Assignment.prompt(self) -> Prompt {
  claim result == prompt_for(@trial, @progress.book.route, @progress.step, @progress.task())

  prompt_at(@trial, @progress)
}

// Saves the events that follow from the answer, and returns the next prompt.
pub fn Assignment.answer(take self, edit state: State, tx: Tx, step: Int, sent: Sent) -> Prompt {
  proved require @is_current(state)

  // The history gains a record of just what was sent, and then only the service's own decisions.
  claim if succeeds { (old self).has_recorded(sent, state) }

  // The reply is a prompt for the walk's new step, with nothing added to it.
  claim if succeeds {
    any next: Progress {
      has_history(state, (old self).reader, (old self).walk_id, next.events)
        and result
          == prompt_for((old self).trial, (old self).progress.book.route, next.step, next.task())
    }
  }

  // It refuses just as blindness.stet supposes, and a refusal saves nothing.
  spec expected = blindness.refusal((old self).trial, (old self).progress, step, sent)
  claim if fails refused {
    identical(expected, some(refused)) and identical(state, old state)
  }

  claim only_adds_history(old state, state, (old self).walk_id)

  Assignment { walk_id, reader, trial: walked, progress: so_far } = take self
  answer = sent.read(walked, so_far.book.route)
  end = End.of(so_far)
  turn = guide.take_answer(walked, so_far, step, answer)
  event_log.append(edit state, tx, reader, walk_id, end, turn.events)
  prove has_history(state, reader, walk_id, (old self).progress.events + turn.events)
  prompt_at(walked, turn.progress)
}

spec fn Assignment.is_current(self, state: State) -> Bool {
  has_history(state, @reader, @walk_id, @progress.events) and @trial.has_route(@progress.book.route)
}

spec fn Assignment.has_recorded(self, sent: Sent, state: State) -> Bool {
  any answer: Answer {
    sent.means(@trial, @progress.book.route, answer) and any added: List<Event> {
      guide.records(@progress.task(), answer, added)
        and has_history(state, @reader, @walk_id, @progress.events + added)
    }
  }
}

fn prompt_at(walked: Trial, so_far: Progress) -> Prompt {
  prompt_for(walked, so_far.book.route, so_far.step, so_far.task())
}

fn trial_of(state: State, reader: Reader, walk: Walk) -> Frozen<Trial> {
  stored = state.trials.get((reader.owner, walk.trial)) else panic("a walk's trial is kept")
  stored.read(reader) else panic("a walk belongs to its trial's breeder")
}
