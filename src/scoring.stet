// The scorer's routes. Each answer names the step that it's for, and gets the next prompt back.
import json { Json }
import server/http { Request, Response, SignedIn }
import server/verbs { Verbs }
import ./access
import ./guide { Sent }
import ./mark { Reason, Sheet }
import ./paging { Listed, Wanted }
import ./prompt { Prompt }
import ./state { database }
import ./trial { Label, Value, invalid }

pub fn add_routes(edit router: http.Router<Text>) {
  router.read("GET /assignments", list)
  router.read("GET /assignments/:id", show)
  router.write("POST /assignments/:id/scans", scan)
  router.write("POST /assignments/:id/ratings", rate)
  router.write("POST /assignments/:id/checks", ask_for_check)
}

data Summary is Json { id: Text, trial: Text, breeder: Text }

// The newest come first.
fn list(caller: SignedIn<Text>, request: Request, wanted: Wanted) -> Listed<Summary> {
  members = database.members()
  database.read(request, state => {
    rows = state.walks.all_with_key(it => it.scorer, caller.id).reversed()
    page = rows.page(wanted.from, wanted.limit, (id, stored) => {
      breeder = members.get(stored.owner) else panic("accounts aren't deleted")
      Summary {
        id,
        trial: access.assigned_trial_name(state, caller, stored),
        breeder: breeder.name,
      }
    })

    Listed { items: page.items, next: page.next }
  })
}

fn show(caller: SignedIn<Text>, request: Request, id: Str) -> Prompt {
  database.read(request, state => access.assignment(state, caller, id).prompt())
}

data NewScan is Json { step: Int, stake: Label? = none, stake_missing: Bool = false }

fn scan(caller: SignedIn<Text>, request: Request, id: Str, new: NewScan) -> Response {
  claim before answer(_, _, walk_id, step, sent) {
    walk_id == id and step == new.step and sent is :scan(stake) and stake == new.stake
  }

  if new.stake_missing != (new.stake is none) {
    fail invalid("stake", "has to be sent, or else stake_missing, but not both")
  }

  answer(caller, request, id, new.step, :scan(new.stake))
}

data NewRating is Json {
  step: Int,
  values: Map<Text, Value> = Map(),
  reasons: Map<Text, Reason> = Map(),
}

fn rate(caller: SignedIn<Text>, request: Request, id: Str, new: NewRating) -> Response {
  claim before answer(_, _, walk_id, step, sent) {
    walk_id == id
      and step == new.step
      and sent is :rating(sheet)
      and identical(sheet.values, new.values)
      and identical(sheet.reasons, new.reasons)
  }

  answer(caller, request, id, new.step, :rating(Sheet { values: new.values, reasons: new.reasons }))
}

data NewCheck is Json { step: Int }

fn ask_for_check(caller: SignedIn<Text>, request: Request, id: Str, new: NewCheck) -> Response {
  answer(caller, request, id, new.step, :ask_for_check)
}

fn answer(caller: SignedIn<Text>, request: Request, id: Str, step: Int, sent: Sent) -> Response {
  claim before access.assignment(_, by, walk_id) { by.id == caller.id and walk_id == id }
  claim before access.Assignment.answer(_, _, _, taken_step, taken) {
    taken_step == step and identical(taken, sent)
  }

  // A request that repeats an idempotency key skips the change below, and gets its stored prompt.
  // The walk may have been handed over since then.
  access.require_scorer(database.state(), caller, id)
  database.write(request, caller, (state, tx) => {
    assignment = access.assignment(state, caller, id)
    http.json_of(200, assignment.answer(edit state, tx, step, sent))
  })
}
