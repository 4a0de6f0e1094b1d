// The breeder's routes for the walks through their trials.
import error
import json { Json }
import server/http { Created, Reply, Request, Response, SignedIn }
import server/members { Member }
import server/private_rows { Private }
import server/saved_state { Tx }
import server/verbs { Verbs }
import ./access { Record }
import ./history
import ./paging { Listed, Wanted }
import ./progress { Progress }
import ./results { Line }
import ./second_looks
import ./state { database, Happening, Walk }
import ./trial { Label, invalid }

pub fn add_routes(edit router: http.Router<Text>) {
  router.write("POST /trials/:id/walks", assign)
  router.read("GET /trials/:id/walks", list)
  router.read("GET /walks/:id/table", show_table)
  router.read("GET /walks/:id/history", show_history)
  router.write("POST /walks/:id/close", close)
  router.write("POST /walks/:id/hand-over", hand_over)

  // The list may have every code of the largest trial, so it gets the same room.
  router.with(http.Options { max_body: 10 << 20, cpu: 5s }, group => {
    group.write("POST /walks/:id/send-back", send_back)
  })
}

data NewWalk is Json { scorer: Label, scan_row_ends: Bool = true }
data Summary is Json { id: Text, scorer: Text, scan_row_ends: Bool }

fn summary(id: Str, walk: Walk) -> Summary {
  Summary { id, scorer: walk.scorer_name, scan_row_ends: walk.scan_row_ends }
}

// A name is only a name here. `by_name` would miss one with an @, as an address that's unconfirmed.
fn scorer_named(tx: Tx, name: Str) -> Member {
  scorer = tx.members.any_by_name(name) else fail invalid("scorer", "isn't a member's name")
  if scorer.id == tx.user_id {
    fail invalid("scorer", "can't be the breeder, who knows the varieties")
  }

  scorer
}

fn assign(caller: SignedIn<Text>, request: Request, id: Str, new: NewWalk) -> Response {
  database.write(request, caller, (state, tx) => {
    access.breeder(caller).require_trial(state, id)
    scorer = scorer_named(tx, new.scorer)
    walk_id = tx.new_id()
    walk = Walk {
      trial: id,
      scorer: scorer.id,
      scorer_name: scorer.name,
      scan_row_ends: new.scan_row_ends,
    }

    state.walks.insert(walk_id, Private(tx.user_id, walk))
    Created(summary(walk_id, walk)).respond()
  })
}

fn list(caller: SignedIn<Text>, request: Request, id: Str, wanted: Wanted) -> Listed<Summary> {
  database.read(request, state => {
    breeder = access.breeder(caller)
    breeder.require_trial(state, id)
    rows = state.walks.all_with_key(it => it.trial, id)
    page = rows.page(wanted.from, wanted.limit, (walk_id, stored) => {
      summary(walk_id, try breeder.open(stored))
    })

    Listed { items: page.items, next: page.next }
  })
}

type Status = in_progress | complete | closed

fn status_of(so_far: Progress) -> Status {
  if so_far.is_closed { :closed } else if so_far.task() is :done { :complete } else { :in_progress }
}

data Table is Json {
  trial: Text,
  scorer: Text,
  status: Status,
  traits: List<Text>,
  plots: List<Line>,
}

fn show_table(caller: SignedIn<Text>, request: Request, id: Str) -> Table {
  database.read(request, state => table_of(access.breeder(caller).record(state, id)))
}

fn table_of(record: Record) -> Table {
  claim result.plots.size == record.progress.book.route.size()
  claim every stop, line in result.plots {
    results.is_faithful(record.trial, record.progress.book, stop, line)
  }

  // The cells are under the right headings.
  claim result.traits.size == record.trial.traits.size
  claim every at, name in result.traits { name == record.trial.traits[at].name }

  // A table that says it's complete leaves nothing for the breeder to wait for, or to score again.
  claim if result.status is :complete {
    every line in result.plots {
      every cell in line.cells { cell is not :reason(:unconfirmed | :not_scored) }
    }
  }

  // A walk that wasn't closed is only over for its scorer once its table is complete.
  claim (result.status is :closed) == record.progress.is_closed
  claim (result.status is :in_progress) == (record.progress.task() is not :done)

  Table {
    trial: record.trial.name,
    scorer: record.walk.scorer_name,
    status: status_of(record.progress),
    traits: record.trial.trait_names(),
    plots: results.lines(record.trial, record.progress.book),
  }
}

data History is Json { traits: List<Text>, events: List<history.Item> }

fn show_history(caller: SignedIn<Text>, request: Request, id: Str) -> History {
  database.read(request, state => {
    breeder = access.breeder(caller)
    record = breeder.record(state, id)
    History {
      traits: record.trial.trait_names(),
      events: history.items(
        record.trial,
        record.progress,
        record.walk.scorer_name,
        breeder.happenings(state, id, record.progress),
      ),
    }
  })
}

// Ends a walk that its scorer can't finish. One that's over already is left as it is.
fn close(caller: SignedIn<Text>, request: Request, id: Str) -> Response {
  database.write(request, caller, (state, tx) => {
    so_far = access.breeder(caller).record(state, id).progress
    if so_far.task() is not :done {
      closing = Happening { at: tx.now, event: :closed }
      state.history.insert((id, so_far.next_event), Private(tx.user_id, closing))
    }

    http.empty(204)
  })
}

data NewSending is Json { plots: List<Text> }

// The body is read later, so that anyone but the breeder gets 404 whatever they send.
fn send_back(
  caller: SignedIn<Text>,
  request: Request,
  id: Str,
  new: http.Later<NewSending>,
) -> Response {
  database.write(request, caller, (state, tx) => {
    record = access.breeder(caller).record(state, id)
    stops = second_looks.to_send_back(record.trial, record.progress, new.read().plots)
    if not stops.is_empty() {
      sending = Happening { at: tx.now, event: :sent_back(stops) }
      state.history.insert((id, record.progress.next_event), Private(tx.user_id, sending))
    }

    http.empty(204)
  })
}

data NewHandover is Json { scorer: Label }

// This reads its body later too.
fn hand_over(
  caller: SignedIn<Text>,
  request: Request,
  id: Str,
  new: http.Later<NewHandover>,
) -> Response {
  database.write(request, caller, (state, tx) => {
    breeder = access.breeder(caller)
    record = breeder.record(state, id)
    scorer = scorer_named(tx, new.read().scorer)
    if record.progress.is_closed {
      fail error.conflict("the walk was closed", code: "walk_over")
    }

    if scorer.id != record.walk.scorer { breeder.hand_over(edit state, tx, id, record, scorer) }
    http.empty(204)
  })
}
