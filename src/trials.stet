// The breeder's routes for their trials.
import error
import json { Json }
import runtime
import server/http { Created, Reply, Request, Response, SignedIn }
import server/private_rows { Private }
import server/verbs { Verbs }
import ./access
import ./paging { Listed, Wanted }
import ./state { database }
import ./trial { Trial }

pub fn add_routes(edit router: http.Router<Text>) {
  router.read("GET /trials", list)
  router.read("GET /trials/:id", show)
  router.with(http.Options { max_body: 10 << 20, cpu: 5s }, group => {
    // allow(mass-assignment): the breeder supplies all of a trial
    group.write("POST /trials", create)
  })
}

data Summary is Json { id: Text, name: Text, plots: Int }

fn summary(id: Str, trial: Trial) -> Summary {
  Summary { id, name: trial.name, plots: trial.plot_count() }
}

fn create(caller: SignedIn<Text>, request: Request, trial: Trial) -> Response {
  trial.validate()
  memory_limit = runtime.read(:memory_limit)
  database.write(request, caller, (state, tx) => {
    id = tx.new_id()
    state.trials.insert((tx.user_id, id), Private(tx.user_id, Frozen.of(trial)))
    if memory_limit is some(limit) and not state.trials_fit(tx.user_id, limit) {
      fail error.conflict("there's no room for more of your trials", code: "no_room")
    }

    Created(summary(id, trial)).respond()
  })
}

fn list(caller: SignedIn<Text>, request: Request, wanted: Wanted) -> Listed<Summary> {
  database.read(request, state => {
    breeder = access.breeder(caller)
    rows = state.trials.all().under(breeder.id())
    page = rows.page(wanted.from, wanted.limit, ((_, id), stored) => {
      summary(id, try breeder.open(stored))
    })

    Listed { items: page.items, next: page.next }
  })
}

fn show(caller: SignedIn<Text>, request: Request, id: Str) -> Trial {
  database.read(request, state => access.breeder(caller).trial(state, id))
}
