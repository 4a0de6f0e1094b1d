// A careless scorer walks a field over HTTP, and keeps their own notes of what they sent. The table
// and the history are then read as JSON, and compared with those notes and with each other. This
// covers what the proofs leave out: the routes, and reading and writing JSON.
import json { Json, RawJson }
import server/scenarios { TestClient }
import ../made_up_field { Design, Field }
import ../route { Slip, Stop }
import ./scene { add_trial, sign_up, with_server }

with scenarios

test "the table and the history agree with what a careless scorer sent" (seed: u16) {
  with_server(() => _ = walk_and_audit(sign_up("ann"), sign_up("sam"), seed))
}

test "the audited walks reach every outcome and every reason" {
  with_server(() => {
    (ann, sam) = (sign_up("ann"), sign_up("sam"))
    var seen = Set<Text>()
    for seed in 0..12 { seen.extend(walk_and_audit(ann, sam, seed)) }
    for outcome in ["pending", "kept", "moved", "superseded", "set_aside"] {
      expect seen.has(outcome)
    }

    for reason in ["empty", "dead", "damaged", "unreachable", "unconfirmed", "not_scored"] {
      expect seen.has(because(reason))
    }
  })
}

// The replies as README.md describes them. They share no type with the code that writes them.
data TableLine is Json {
  code: Text,
  row: Int,
  column: Int,
  cells: List<RawJson>,
  entry: Int?,
  basis: Text?,
  moved_from: Text?,
  found_planted: RawJson?,
}

data Told is Json {
  event: Text,
  step: Int,
  plot: Text = "",
  basis: Text = "",
  entry: Int = 0,
  cells: List<RawJson> = [],
  outcome: Text = "",
  moved_to: Text?,
  found: Text?,
  kept: List<Int> = [],
  moved: List<Int> = [],
  superseded: List<Int> = [],
  set_aside: List<Int> = [],
}

data Table is Json { status: Text, plots: List<TableLine> }
data History is Json { events: List<Told> }

// One answer, in the scorer's words. `plot` is the one that was named, or else the one scanned.
data Note { step: Int, event: Text, plot: Text?, cells: List<Text> = [] }

// Returns each outcome that's in the history and each cell that's in the table.
fn walk_and_audit(breeder: TestClient, scorer: TestClient, seed: Int) -> List<Text> {
  var field = Field(seed, Design { rows: 4, columns: 7, empty_share: 0.1 })
  scene = add_trial(breeder, field.trial).assign(scorer, scan_row_ends: seed % 3 == 0)
  answers = if field.rng.chance(0.3) { field.rng.below(40) } else { 1_000 }
  notes = walk_carelessly(edit field, scorer, "/assignments/{scene.walk}", answers)
  was_over = scene.order() == "done"
  expect scene.close().status() == 204

  delivered = json.decode<Table>(scene.table().body)
  events = json.decode<History>(scene.history().body).events
  expect delivered.status == if was_over { "complete" } else { "closed" }
  expect events.filter_map(as_note) == notes
  audit_checks(events)
  audit_table(field, delivered, events.filter(told => told.event == "rated"))
  events.map(told => told.outcome) + delivered.plots.flat_map(line => texts(line.cells))
}

fn walk_carelessly(edit field: Field, scorer: TestClient, url: Str, answers: Int) -> List<Note> {
  path = field.trial.route()
  codes = path.spots.map(spot => Text(field.trial.plot_at(spot).code))
  var notes = List<Note>(), prompt = scorer.get(url), slip: Slip? = none
  var at: Stop = 0, last_rated: Stop = 0
  for _ in 0..answers {
    (task, step) = (prompt.text_at("task"), prompt.int_at("step"))
    if task == "done" { break }
    if task == "scan" {
      at = last_rated
    } else {
      named = codes.find(prompt.text_at("plot.code")) else panic("a prompt names a plot")
      if field.rng.chance(0.06) { slip = field.rng.choice(Slip.all) }
      if task == "find" { slip = none }
      at = if slip is some(made) { path.slipped(named, made) else named } else { named }
    }

    if task == "rate" and field.rng.chance(0.04) {
      prompt = scorer.post("{url}/checks", "\{\"step\":{step}}")
    } else if task == "rate" {
      last_rated = at
      (sheet, cells) = sheet_for(edit field, at)
      notes.push(Note { step, event: "rated", plot: prompt.text_at("plot.code"), cells })
      prompt = scorer.post("{url}/ratings", "\{\"step\":{step},{sheet}}")
    } else {
      is_missing = field.rng.chance(0.1)
      stake = if is_missing { `"stake_missing":true` } else { "\"stake\":\"S{codes[at][1..]}\"" }
      plot: Text? = if is_missing and task == "scan" { none } else { codes[at] }
      notes.push(Note { step, event: if task == "find" { "arrived" } else { "scanned" }, plot })
      prompt = scorer.post("{url}/scans", "\{\"step\":{step},{stake}}")
    }

    expect prompt.status() == 200
  }

  notes
}

// Returns a rating's fields, with the traits in the other order, and the cells that it should give.
fn sheet_for(edit field: Field, stop: Stop) -> (Text, List<Text>) {
  var values = List<Text>(), reasons = List<Text>(), cells = List<Text>()
  for at, marked in field.rate(stop) {
    name = field.trial.traits[at].name
    if marked is :value(value) and not field.rng.chance(0.1) {
      values.insert(0, "\"{name}\":{value}")
      cells.push("\{\"value\":{value}}")
    } else {
      reason = ["empty", "empty", "dead", "damaged", "unreachable"][field.rng.below(5)]
      reasons.insert(0, "\"{name}\":\"{reason}\"")
      cells.push(because(reason))
    }
  }

  ("\"values\":\{{values.join(",")}},\"reasons\":\{{reasons.join(",")}}", cells)
}

fn because(reason: Str) -> Text { "\{\"reason\":\"{reason}\"}" }

fn texts(cells: [RawJson]) -> List<Text> { cells.map(cell => Text(cell.text())) }

fn as_note(told: Told) -> Note? {
  if not ["arrived", "rated", "scanned"].has(told.event) { return none }
  plot: Text? = if told.event == "scanned" { told.found } else { told.plot }
  Note { step: told.step, event: told.event, plot, cells: texts(told.cells) }
}

// Each check lists just the entries that were waiting for it, each under its outcome.
fn audit_checks(events: [Told]) {
  var waiting = List<Told>(), found: Text? = none
  for told in events {
    if told.event == "rated" and told.basis == "counted" { waiting.push(told) }
    if told.event == "scanned" { found = told.found }
    if told.event != "settled" { continue }

    expect [told.kept, told.moved, told.superseded, told.set_aside]
      == ["kept", "moved", "superseded", "set_aside"].map(outcome => {
        waiting.filter(each => each.outcome == outcome).map(each => each.entry)
      })

    expect waiting.all(each => each.outcome != "pending")

    // Only a scan of another plot moves anything, and the entry that was made at a scanned stake
    // counts for that plot or for none.
    last = waiting.last() else panic("a check has entries to decide")
    if found is none or found == last.plot { expect told.moved.is_empty() }
    if found is not none and counts_for(last) is some(plot) { expect plot == found }
    waiting = []
  }

  expect waiting.all(each => each.outcome == "pending")
}

fn counts_for(rated: Told) -> Text? {
  if rated.outcome == "kept" { rated.plot } else { rated.moved_to }
}

fn audit_table(field: Field, delivered: Table, ratings: [Told]) {
  expect delivered.plots.map(line => line.code).sorted()
    == field.trial.rows.flat_map(row => row.map(plot => Text(plot.code))).sorted()
  for line in delivered.plots {
    plot = field.trial.rows[line.row - 1][line.column - 1]
    counted = ratings.filter(each => counts_for(each) == line.code)
    accepted = counted.first()
    expect line.code == plot.code and counted.size <= 1
    expect line.entry == accepted?.entry and line.basis == accepted?.basis
    expect line.moved_from == if accepted?.plot == line.code { none } else { accepted?.plot }
    expect accepted is not none or delivered.status == "closed"

    no_plants = ["empty", "damaged", "unreachable"].map(because)
    hides_plants = plot.empty
      and accepted is some(rated)
      and texts(rated.cells).any(cell => not no_plants.has(cell))
    expect line.found_planted.map(flag => Text(flag.text()))
      == if hides_plants { "true" } else { none }

    is_waiting = ratings.any(each => each.outcome == "pending" and each.plot == line.code)
    expect texts(line.cells)
      == if plot.empty {
        List.filled(2, because("empty"))
      } else if accepted is some(rated) {
        texts(rated.cells)
      } else {
        List.filled(2, because(if is_waiting { "unconfirmed" } else { "not_scored" }))
      }
  }
}
