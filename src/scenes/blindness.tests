// What a scorer is sent tells them nothing of a variety, a measurement or an earlier rating.
// Most of these walks turn off `scan_row_ends`, or that scan would come before the check that
// they're about.
import json
import server/scenarios { Reply, TestClient, anonymous }
import server/two_worlds
import ../trial { Number, Value }
import ./fields { field_of, field_with_secrets, sample_json, sample_trial, seedling_heights }
import ./scene { AddedTrial, Scene, add_trial, begin_walk, sign_up, with_server }
import ./walker { Walker, along_route, skipping_p6 }

with scenarios

test "a scorer is never sent a variety, a barcode or a rating" {
  with_server(() => {
    scene = begin_walk(field_with_secrets(), scan_row_ends: false)
    for prompt in skipping_p6().finish(scene) + [scene.scorer.get("/assignments")] {
      expect not prompt.body.contains("Variety") and not prompt.body.contains("S1")
      for earlier in seedling_heights {
        expect not prompt.body.contains(":{earlier}.00")
          and not prompt.body.contains(":{2 * earlier}.00")
      }
    }
  })
}

test "a second look is asked for in the same words as a first" {
  with_server(() => {
    scene = begin_walk(field_of([6, 6]), scan_row_ends: false)
    first = [scene.prompt(), scene.scan("P1")]
    var walker = Walker { at: 1 }
    _ = walker.walk_to(scene, "done")
    _ = scene.send_back(["P1"])
    for at, again in [scene.prompt(), scene.scan("P1")] {
      expect again.body
        == first[at].body.replace("\"step\":{at + 1}", "\"step\":{again.int_at("step")}")
    }
  })
}

// The trial that a reply has the id of. Apart from its secrets, it's the sample.
fn as_sample(breeder: TestClient, created: Reply) -> AddedTrial {
  AddedTrial { breeder, id: created.text_at("id"), layout: sample_trial() }
}

// This runs in two worlds, whose trials differ in their secrets. The scorer and a guest then try
// every route, and it fails if they're sent anything different.
test "a scorer can't tell which varieties and measurements a trial has" {
  other_secrets = sample_json.replace("Aurora", "Zephyr").replace("41.25", "77.75")
  two_worlds.run(with_server, worlds => {
    (ann, sam) = (sign_up("ann"), sign_up("sam"))
    created = worlds.secretly_either(
      owner: ann,
      outsiders: [sam, anonymous()],
      () => ann.post("/trials", sample_json),
      () => ann.post("/trials", other_secrets),
    )

    scene = as_sample(ann, created).assign(sam)
    _ = scene.scan("S101")
    _ = scene.rate(82)
  })
}

// Sends each kind of answer that the prompt's step refuses, and returns the refusals.
fn Scene.try_refusals(self, prompt: Reply) -> List<Text> {
  (task, step) = (prompt.text_at("task"), prompt.int_at("step"))
  wrong_stake = Text(along_route(@trial.layout)[if step == 1 { 1 } else { 0 }].barcode())
  rating = `"values":{"height":82,"health":5}`
  var answers: List<(Text, Int, Text)> = [
    ("ratings", step - 1, rating),
    ("scans", step, `"stake":"unknown"`),
    ("ratings", step, rating.replace("82", "301")),
    ("ratings", step, `"values":{"height":82}`),
    ("ratings", step, rating + `,"reasons":{"yield":"dead"}`),
    ("ratings", step, rating + `,"reasons":{"height":"dead"}`),
  ]

  if task != "rate" { answers.push(("ratings", step, rating)) }
  if task != "scan" { answers.push(("scans", step, "\"stake\":\"{wrong_stake}\"")) }
  answers.map(((kind, sent_step, fields)) => {
    refused = @scorer.post("/assignments/{@walk}/{kind}", "\{\"step\":{sent_step},{fields}}")
    expect refused.status() is 400 | 409
    "{refused.status()} {refused.body}"
  })
}

const to_the_end = 100

// All that the walker is sent in so many answers, if they try each refusal before each of those.
fn Scene.transcript(self, take walker: Walker, answers: Int = to_the_end) -> List<Text> {
  var sent = List<Text>(), scorer = walker, prompt = @prompt()
  for _ in 0..answers {
    sent.push(prompt.body)
    sent.extend(@try_refusals(prompt))
    if prompt.text_at("task") == "done" { break }
    prompt = scorer.answer(self)
  }

  sent
}

// When a check comes has to depend on how the numbers rise and fall, so the secrets below keep that
// pattern. This field is too large for `two_worlds`, so it compares two walks on one server.
test "a suspected slip and its repeats show no variety, measurement or rating" {
  with_server(() => {
    (ann, sam) = (sign_up("ann"), sign_up("sam"))
    first = add_trial(ann, field_with_secrets()).assign(sam, scan_row_ends: false)
    usual = first.transcript(skipping_p6())
    expect first.order() == "done"
    expect first.history().contains("suspected") and first.history().contains("repeats_asked")

    other_trial = add_trial(ann, field_with_secrets("Another name", scale: 4))
    expect other_trial.assign(sam, scan_row_ends: false).transcript(skipping_p6()) == usual
    expect other_trial.assign(sam, scan_row_ends: false).transcript(skipping_p6(bias: 64)) == usual
  })
}

const sample_heights = [82, 0, 70, 88, 60, 96]  // The second plot is empty.

// Walks past the sample's empty plot, and then asks for a check at the fourth.
fn Scene.slip_and_ask(self, bias: Int = 0) -> Reply {
  var walker = Walker { heights: sample_heights.map(height => height + bias), slips_at: 2 }
  for _ in 0..4 { _ = walker.answer(self) }
  @ask_for_check()
}

const after_asking = Walker { heights: sample_heights, at: 4 }

// The scorer tries every route where the scene ends: at the scan, at a repeat, or after the walk.
test "a check can't tell a scorer which varieties and measurements a trial has" {
  set_time_limit(5m)
  answers = each(0, 1, 2, to_the_end)
  var other_secrets = sample_trial()
  for edit row in other_secrets.rows {
    for edit plot in row {
      plot.variety = "Zephyr"
      for _, edit value in plot.earlier { value = Value(Number.units(value.units * 4)) }
    }
  }

  two_worlds.run(with_server, worlds => {
    (ann, sam) = (sign_up("ann"), sign_up("sam"))
    created = worlds.secretly_either(
      owner: ann,
      outsiders: [sam, anonymous()],
      () => ann.post("/trials", sample_json),
      () => ann.post("/trials", json.encode(other_secrets)),
    )

    scene = as_sample(ann, created).assign(sam, scan_row_ends: false)
    _ = scene.slip_and_ask()
    _ = scene.transcript(after_asking, answers)
    expect scene.prompt().text_at("task") == ["scan", "find", "rate", "done"][min(answers, 3)]
    expect scene.history().contains("repeats_asked") == (answers > 0)
  })
}

test "a scorer can't tell what was rated on another walk, even their own" {
  set_time_limit(5m)
  is_own = each(true, false)
  two_worlds.run(with_server, worlds => {
    (ann, sam, bo) = (sign_up("ann"), sign_up("sam"), sign_up("bo"))
    created = add_trial(ann)
    other = created.assign(if is_own { sam } else { bo })
    _ = other.scan("S101")
    _ = worlds.secretly_either(
      owner: ann,
      outsiders: [sam, anonymous()],
      () => other.rate(82),
      () => other.give_reason("empty"),
    )

    scene = created.assign(sam, scan_row_ends: false)
    _ = scene.slip_and_ask()
    _ = scene.transcript(after_asking)
  })
}

test "a repeat doesn't remind the scorer of what they said the first time" {
  set_time_limit(5m)
  two_worlds.run(with_server, worlds => {
    (ann, sam) = (sign_up("ann"), sign_up("sam"))
    scene = add_trial(ann).assign(sam, scan_row_ends: false)
    _ = worlds.secretly_either(
      owner: ann,
      outsiders: [sam, anonymous()],
      () => scene.slip_and_ask(),
      () => scene.slip_and_ask(bias: 1),
    )

    _ = scene.transcript(after_asking)
  })
}
