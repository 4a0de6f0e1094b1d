// A walk's stored events: reading them back, and adding to them. Each function needs a Reader for
// the walk's breeder, which only access.stet gives out.
import server/private_rows { Private, Reader }
import server/saved_state { Tx }
import ./progress { Event, Progress }
import ./state { Happening, State, Walk }
import ./trial { Trial }

pub fn replay(state: State, reader: Reader, walk_id: Str, walk: Walk, walked: Trial) -> Progress {
  claim has_history(state, reader, walk_id, result.events) and walked.has_route(result.book.route)
  claim result.scan_row_ends == walk.scan_row_ends

  var so_far = Progress(walked.route(), walk.scan_row_ends)
  for row in state.history.all().under(walk_id) {
    invariant walked.has_route(so_far.book.route) and so_far.scan_row_ends == walk.scan_row_ends
    invariant every number: Int {
      if 1 <= number < so_far.next_event {
        state.history.row((walk_id, number)) is some(stored)
          and stored.read(reader) is some(told)
          and so_far.events[number - 1] == told.event
      } else {
        identical(_rest.rows_left().get((walk_id, number)), state.history.row((walk_id, number)))
      }
    }

    invariant every key: (Text, Int) {
      if _rest.rows_left().has(key) {
        key.0 == walk_id and identical(_rest.rows_left().get(key), state.history.row(key))
      }
    }

    if row.key().1 != so_far.next_event { panic("a walk's history has no gaps") }
    happening = row.value().read(reader) else panic("a walk's history belongs to its breeder")
    so_far.apply(happening.event)
  }

  so_far
}

// The events that led to `so_far`, with their times.
pub fn happenings(state: State, reader: Reader, walk_id: Str, so_far: Progress) -> List<Happening> {
  proved require has_history(state, reader, walk_id, so_far.events)
  claim if succeeds {
    result.size == so_far.events.size
      and every at, told in result { told.event == so_far.events[at] }
  }

  List.filled_by(so_far.next_event - 1, at => {
    stored = state.history.get((walk_id, at + 1)) else panic("a walk's history has no gaps")
    stored.read(reader) else panic("a walk's history belongs to its breeder")
  })
}

// Where a walk's history ended when it was replayed.
pub type End { next_number: Int, pub readonly events: ProofOnly<List<Event>> }
  claim @next_number == @events.size + 1

pub fn End.of(so_far: Progress) -> End {
  End { next_number: so_far.next_event, events: so_far.events }
}

pub fn append(edit state: State, tx: Tx, reader: Reader, walk_id: Str, end: End, added: [Event]) {
  proved require has_history(state, reader, walk_id, end.events)
  claim has_history(state, reader, walk_id, end.events + added)
  claim only_adds_history(old state, state, walk_id)

  for at, event in added {
    invariant has_history(state, reader, walk_id, end.events + added[..at])

    happening = Happening { at: tx.now, event }
    state.history.insert((walk_id, end.next_number + at), Private(reader.owner, happening))
  }
}

// The walk's stored rows are just these events, under the numbers 1, 2, 3 and so on.
pub spec fn has_history(state: State, reader: Reader, walk_id: Str, events: [Event]) -> Bool {
  every number: Int {
    match state.history.row((walk_id, number)) {
      none => not (1 <= number <= events.size)
      some(stored) => stored.read(reader) is some(told) and events.get(number - 1) == told.event
    }
  }
}

// Every row of history that was there stays, and no other walk gains one.
pub spec fn only_adds_history(before: State, after: State, walk_id: Str) -> Bool {
  after.history.has_same_origin(before.history) and every key: (Text, Int) {
    was = before.history.row(key)
    identical(after.history.row(key), was) or (was is none and key.0 == walk_id)
  }
}
