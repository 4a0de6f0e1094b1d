// The breeder's routes for the walks through their trials.
import error
import json { Json }
import server/http { Created, Reply, Request, Response, SignedIn }
import server/members { Member }
import server/private_rows { Private, Reader }
import server/saved_state { Tx }
import server/verbs { Verbs }
import ./access { Record }
import ./event_log { End, has_history, only_adds_history }
import ./guide
import ./history
import ./paging { Listed, Wanted }
import ./progress { Event, Handover, Progress }
import ./results { Line }
import ./second_looks
import ./state { database, State, Walk }
import ./trial { Label, invalid }

pub fn add_routes(edit router: http.Router<Text>) {
  router.write("POST /trials/:id/walks", assign)
  router.read("GET /trials/:id/walks", list)
  router.read("GET /walks/:id/table", show_table)
  router.read("GET /walks/:id/history", show_history)
  router.write("POST /walks/:id/close", close)
  router.write("POST /walks/:id/hand-over", hand_over)

  // The list may have every code of the largest trial, so it gets the same room.
  router.with(http.Options { max_body: 10 << 20, cpu: 5s }, group => {
    group.write("POST /walks/:id/send-back", send_back)
  })
}

data NewWalk is Json { scorer: Label, scan_row_ends: Bool = true }
data Summary is Json { id: Text, scorer: Text, scan_row_ends: Bool }

fn summary(id: Str, walk: Walk) -> Summary {
  Summary { id, scorer: walk.scorer_name, scan_row_ends: walk.scan_row_ends }
}

// A name is only a name here. `by_name` would miss one with an @, as an address that's unconfirmed.
fn scorer_named(tx: Tx, name: Str) -> Member {
  scorer = tx.members.any_by_name(name) else fail invalid("scorer", "isn't a member's name")
  if scorer.id == tx.user_id {
    fail invalid("scorer", "can't be the breeder, who knows the varieties")
  }

  scorer
}

fn assign(caller: SignedIn<Text>, request: Request, id: Str, new: NewWalk) -> Response {
  database.write(request, caller, (state, tx) => {
    access.breeder(caller).require_trial(state, id)
    scorer = scorer_named(tx, new.scorer)
    walk_id = tx.new_id()
    walk = Walk {
      trial: id,
      scorer: scorer.id,
      scorer_name: scorer.name,
      scan_row_ends: new.scan_row_ends,
    }

    state.walks.insert(walk_id, Private(tx.user_id, walk))
    Created(summary(walk_id, walk)).respond()
  })
}

fn list(caller: SignedIn<Text>, request: Request, id: Str, wanted: Wanted) -> Listed<Summary> {
  database.read(request, state => {
    breeder = access.breeder(caller)
    breeder.require_trial(state, id)
    rows = state.walks.all_with_key(it => it.trial, id)
    page = rows.page(wanted.from, wanted.limit, (walk_id, stored) => {
      summary(walk_id, try breeder.open(stored))
    })

    Listed { items: page.items, next: page.next }
  })
}

type Status = in_progress | complete | closed

fn status_of(so_far: Progress) -> Status {
  if so_far.is_closed { :closed } else if so_far.task() is :done { :complete } else { :in_progress }
}

data Table is Json {
  trial: Text,
  scorer: Text,
  status: Status,
  traits: List<Text>,
  plots: List<Line>,
}

fn show_table(caller: SignedIn<Text>, request: Request, id: Str) -> Table {
  database.read(request, state => table_of(access.breeder(caller).record(state, id)))
}

fn table_of(record: Record) -> Table {
  claim result.plots.size == record.progress.book.route.size()
  claim every stop, line in result.plots {
    results.is_faithful(record.trial, record.progress.book, stop, line)
  }

  // The cells are under the right headings.
  claim result.traits.size == record.trial.traits.size
  claim every at, name in result.traits { name == record.trial.traits[at].name }

  // A table that says it's complete leaves nothing for the breeder to wait for, or to score again.
  claim if result.status is :complete {
    every line in result.plots {
      every cell in line.cells { cell is not :reason(:unconfirmed | :not_scored) }
    }
  }

  // A walk that wasn't closed is only over for its scorer once its table is complete.
  claim (result.status is :closed) == record.progress.is_closed
  claim (result.status is :in_progress) == (record.progress.task() is not :done)

  Table {
    trial: record.trial.name,
    scorer: record.walk.scorer_name,
    status: status_of(record.progress),
    traits: record.trial.trait_names(),
    plots: results.lines(record.trial, record.progress.book),
  }
}

data History is Json { traits: List<Text>, events: List<history.Item> }

fn show_history(caller: SignedIn<Text>, request: Request, id: Str) -> History {
  database.read(request, state => {
    breeder = access.breeder(caller)
    record = breeder.record(state, id)
    History {
      traits: record.trial.trait_names(),
      events: history.items(
        record.trial,
        record.progress,
        record.walk.scorer_name,
        event_log.happenings(state, breeder.reader, id, record.progress),
      ),
    }
  })
}

// Ends a walk that its scorer can't finish. One that's over already is left as it is.
fn close(caller: SignedIn<Text>, request: Request, id: Str) -> Response {
  database.write(request, caller, (state, tx) => {
    breeder = access.breeder(caller)
    so_far = breeder.record(state, id).progress
    if so_far.task() is not :done {
      event_log.append(edit state, tx, breeder.reader, id, End.of(so_far), [Event.closed])
    }

    http.empty(204)
  })
}

data NewSending is Json { plots: List<Text> }

// The body is read later, so that anyone but the breeder gets 404 whatever they send.
fn send_back(
  caller: SignedIn<Text>,
  request: Request,
  id: Str,
  new: http.Later<NewSending>,
) -> Response {
  database.write(request, caller, (state, tx) => {
    breeder = access.breeder(caller)
    record = breeder.record(state, id)
    stops = second_looks.to_send_back(record.trial, record.progress, new.read().plots)
    if not stops.is_empty() {
      end = End.of(record.progress)
      event_log.append(edit state, tx, breeder.reader, id, end, [Event.sent_back(stops)])
    }

    http.empty(204)
  })
}

data NewHandover is Json { scorer: Label }

// This reads its body later too.
fn hand_over(
  caller: SignedIn<Text>,
  request: Request,
  id: Str,
  new: http.Later<NewHandover>,
) -> Response {
  database.write(request, caller, (state, tx) => {
    breeder = access.breeder(caller)
    record = breeder.record(state, id)
    scorer = scorer_named(tx, new.read().scorer)
    if record.progress.is_closed {
      fail error.conflict("the walk was closed", code: "walk_over")
    }

    if scorer.id != record.walk.scorer {
      save_handover(edit state, tx, breeder.reader, id, record, scorer)
    }

    http.empty(204)
  })
}

fn save_handover(
  edit state: State,
  tx: Tx,
  reader: Reader,
  walk_id: Str,
  take record: Record,
  to: Member,
) {
  proved require has_history(state, reader, walk_id, record.progress.events)
  spec was = old record

  // The walk is the new scorer's, and its history says who had it until now.
  claim state.walks.row(walk_id)?.read(reader)
    == Walk { ..was.walk, scorer: to.id, scorer_name: to.name }
  claim any added: List<Event> {
    has_history(state, reader, walk_id, was.progress.events + added)
      and added.last() == :handed_over(Handover { from: was.walk.scorer_name, to: to.name })
  }

  // Every other walk, and all history so far, stays as it was.
  claim state.walks.differs_only_at((old state).walks, walk_id)
  claim only_adds_history(old state, state, walk_id)

  Record { walk, progress: so_far, .. } = take record
  end = End.of(so_far)
  turn = guide.hand_over(so_far, Handover { from: walk.scorer_name, to: to.name })
  event_log.append(edit state, tx, reader, walk_id, end, turn.events)
  state.walks.put(walk_id, Private(reader.owner, Walk {
    ..walk,
    scorer: to.id,
    scorer_name: to.name,
  }))
}
