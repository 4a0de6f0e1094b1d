// The tests in this folder run the real server on a simulated network, disk and clock. Each has one
// subject, and sets its scene with these helpers.
import json
import server/scenarios { Reply, TestClient, anonymous, as_user }
import ../main
import ../trial { Trial }
import ./fields { sample_trial }

pub fn with_server(scenario: fn()) { scenarios.run(main.main, scenario) }

pub fn sign_up(name: Str) -> TestClient {
  as_user(name).with_login(anonymous().post("/join", "name={name}&password={name}+password", :form))
}

pub fn log_in(name: Str) -> TestClient {
  as_user(name)
    .with_login(anonymous().post("/login", "name={name}&password={name}+password", :form))
}

// One walk, with the two people who use it.
pub data Scene { breeder: TestClient, scorer: TestClient, trial: AddedTrial, walk: Text }

// Ann and Sam join, and she gives him a walk through a new trial. A scene that needs other people
// or several walks takes the same steps itself.
pub fn begin_walk(layout: Trial = sample_trial(), scan_row_ends: Bool? = none) -> Scene {
  (ann, sam) = (sign_up("ann"), sign_up("sam"))
  add_trial(ann, layout).assign(sam, scan_row_ends)
}

pub data AddedTrial { breeder: TestClient, id: Text, layout: Trial }

pub fn add_trial(breeder: TestClient, layout: Trial = sample_trial()) -> AddedTrial {
  AddedTrial { breeder, id: breeder.post("/trials", json.encode(layout)).text_at("id"), layout }
}

// An option that's none isn't sent, so the service chooses.
pub fn AddedTrial.assign(self, scorer: TestClient, scan_row_ends: Bool? = none) -> Scene {
  var body = json.object().put("scorer", scorer.name)
  if scan_row_ends is some(option) { body = body.put("scan_row_ends", option) }
  assigned = @breeder.post("/trials/{@id}/walks", body.finish())
  expect assigned.status() == 201
  Scene { breeder: @breeder, scorer, trial: self, walk: assigned.text_at("id") }
}

pub fn Scene.seen_by(self, scorer: TestClient) -> Scene { Scene { ..self, scorer } }

// What the scorer sends and sees.

pub fn Scene.prompt(self) -> Reply { @scorer.get("/assignments/{@walk}") }

// The prompt in brief, such as "find P1" or "scan".
pub fn Scene.order(self) -> Text {
  prompt = @prompt()
  task = prompt.text_at("task")
  if task == "scan" or task == "done" { task } else { "{task} {prompt.text_at("plot.code")}" }
}

// Answers the current step. `fields` are the rest of the JSON object.
pub fn Scene.answer(self, kind: Str, fields: Str) -> Reply {
  @scorer.post("/assignments/{@walk}/{kind}", "\{\"step\":{@prompt().int_at("step")}{fields}}")
}

pub fn Scene.scan(self, stake: Str) -> Reply { @answer("scans", ",\"stake\":\"{stake}\"") }

pub fn Scene.report_no_stake(self) -> Reply { @answer("scans", `,"stake_missing":true`) }

// Health is always 5, if the trial has that trait.
pub fn Scene.rate(self, height: Int) -> Reply {
  health: Str = if @trial.layout.has_trait("health") { `,"health":5` } else { "" }
  @answer("ratings", ",\"values\":\{\"height\":{height}{health}}")
}

// Gives the same reason for every trait.
pub fn Scene.give_reason(self, reason: Str) -> Reply {
  reasons = @trial.layout.traits.map(each => "\"{each.name}\":\"{reason}\"")
  @answer("ratings", ",\"reasons\":\{{reasons.join(",")}}")
}

pub fn Scene.ask_for_check(self) -> Reply { @answer("checks", "") }

// The ids of all of the scorer's walks.
pub fn Scene.assigned(self) -> List<Text> {
  listed = @scorer.get("/assignments")
  List.filled_by(listed.int_at("items.size"), at => listed.text_at("items.{at}.id"))
}

// What the breeder sends and sees.

pub fn Scene.send_back(self, plots: [Text]) -> Reply {
  @breeder.post("/walks/{@walk}/send-back", json.object().put("plots", plots).finish())
}

pub fn Scene.hand_over(self, name: Str) -> Reply {
  @breeder.post("/walks/{@walk}/hand-over", json.object().put("scorer", name).finish())
}

pub fn Scene.close(self) -> Reply { @breeder.post("/walks/{@walk}/close", "") }

// The trial's first walk, as JSON.
pub fn Scene.listed_walk(self) -> Text {
  @breeder.get("/trials/{@trial.id}/walks").json_at("items.0")
}

pub fn Scene.table(self) -> Reply { @breeder.get("/walks/{@walk}/table") }

// The first cell of a plot's line, its entry, and its `second_look` or else "-".
pub fn Scene.line(self, plot: Int) -> (Text, Int, Text) {
  (delivered, at) = (@table(), "plots.{plot - 1}")
  was_sent_back = delivered.json_at(at).contains("second_look")
  look: Text = if was_sent_back { delivered.text_at("{at}.second_look") } else { "-" }
  (delivered.json_at("{at}.cells.0"), delivered.int_at("{at}.entry"), look)
}

pub fn Scene.expect_complete(self, heights: [Int]) {
  delivered = @table()
  expect delivered.text_at("status") == "complete"
  expect List.filled_by(heights.size, stop => delivered.json_at("plots.{stop}.cells.0"))
    == heights.map(height => "\{\"value\":{height}.00}")
}

pub fn Scene.history(self) -> Reply { @breeder.get("/walks/{@walk}/history") }

pub fn Scene.event_kinds(self) -> List<Text> {
  told = @history()
  List.filled_by(told.int_at("events.size"), at => told.text_at("events.{at}.event"))
}

// The history's events of one kind, as JSON.
pub fn Scene.events(self, kind: Str) -> List<Text> {
  told = @history()
  all = List.filled_by(told.int_at("events.size"), at => told.json_at("events.{at}"))
  all.filter(event => event.contains("\"event\":\"{kind}\""))
}

// One field of each of the history's events of a kind.
pub fn Scene.told(self, kind: Str, field: Str) -> List<Text> {
  @events(kind).map(event => Text(json.parse(event).at(field).text()))
}

pub fn times(count: Size, word: Str) -> List<Text> { List.filled(count, Text(word)) }

pub fn is_conflict(reply: Reply, code: Str) -> Bool {
  reply.status() == 409 and reply.text_at("error") == code
}
