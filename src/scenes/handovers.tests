// A breeder gives a walk to another scorer. `sam` and `kim` are one walk, as each of them sees it.
import tasks
import server/scenarios { kill, start }
import ./fields { field_of, true_heights }
import ./scene { Scene, add_trial, begin_walk, is_conflict, sign_up, times, with_server }
import ./walker { Walker, ratings, repeats }

with scenarios

// Follows the prompts with no slip, from a `find` up to `last`. Returns them, from the current one.
fn Scene.follow_to(self, last: Str) -> List<Text> {
  var walker = Walker {}
  [@order()] + walker.walk_to(self, last)
}

fn Scene.expect_shut_out(self, step: Int) {
  expect @assigned().is_empty() and @prompt().status() == 404
  for (kind, fields) in [
    ("scans", `,"stake":"P1"`),
    ("ratings", `,"values":{"height":87}`),
    ("checks", ""),
  ] {
    expect @scorer.post("/assignments/{@walk}/{kind}", "\{\"step\":{step}{fields}}").status() == 404
  }
}

test "a walk that's handed over leaves its old scorer, and goes to the new one" {
  with_server(() => {
    sam = begin_walk(field_of([6, 6]), scan_row_ends: false)
    kim = sam.seen_by(sign_up("kim"))
    listed = sam.listed_walk()
    expect sam.hand_over("kim").status() == 204 and kim.assigned() == [kim.walk]
    sam.expect_shut_out(kim.prompt().int_at("step"))
    expect kim.follow_to("done") == [Text("find P1")] + ratings(1, 12) + ["scan", "done"]
    expect kim.table().text_at("scorer") == "kim"
    expect kim.listed_walk() == listed.replace(`"scorer":"sam"`, `"scorer":"kim"`)
    expect ["event", "from", "to"].map(field => kim.history().text_at("events.0.{field}"))
      == ["handed_over", "sam", "kim"]
  })
}

test "a walk that's handed over is listed among the new scorer's by when it was first assigned" {
  with_server(() => {
    (added, sam, kim) = (add_trial(sign_up("ann")), sign_up("sam"), sign_up("kim"))
    (first, second, third) = (added.assign(kim), added.assign(sam), added.assign(kim))
    expect second.hand_over("kim").status() == 204
    expect first.assigned() == [third.walk, second.walk, first.walk]
  })
}

test "the new scorer finds the plot where the work goes on, even after a restart" {
  with_server(() => {
    sam = begin_walk(field_of([6, 6]), scan_row_ends: true)
    kim = sam.seen_by(sign_up("kim"))
    _ = sam.follow_to("rate P7")
    expect sam.hand_over("kim").status() == 204

    kill()
    start([])
    expect kim.follow_to("done") == [Text("find P7")] + ratings(7, 12) + ["scan", "done"]
    kim.expect_complete(true_heights(12))
    for plot in 1..=12 { expect kim.line(plot).1 == plot }
    expect kim.table().text_at("plots.6.basis") == "scanned"
    expect kim.told("rated", "scorer") == times(6, "sam") + times(6, "kim")
    expect kim.listed_walk().contains(`"scan_row_ends":true`)
  })
}

test "naming the present scorer changes nothing, and a new one has to find their plot again" {
  with_server(() => {
    sam = begin_walk(field_of([6, 6]))
    kim = sam.seen_by(sign_up("kim"))
    (prompt, told) = (sam.scan("P1"), sam.history())
    expect sam.order() == "rate P1" and prompt.int_at("step") == 2
    expect sam.hand_over("sam").status() == 204
    expect sam.prompt().body == prompt.body and sam.history().body == told.body

    expect sam.hand_over("kim").status() == 204
    expect kim.order() == "find P1" and kim.prompt().int_at("step") > 2
    expect is_conflict(kim.scan("P2"), "wrong_plot")
  })
}

test "a slip that the old scorer leaves behind doesn't reach the table" {
  with_server(() => {
    sam = begin_walk(field_of([6, 6]), scan_row_ends: true)
    kim = sam.seen_by(sign_up("kim"))
    var walker = Walker { slips_at: 3 }
    _ = walker.walk_to(sam, "rate P5")
    expect sam.hand_over("kim").status() == 204
    expect kim.event_kinds().last_items(2) == ["settled", "handed_over"]
    expect kim.events("settled")[0].contains(`"set_aside":[2,3,4]`)
    expect kim.table().text_at("plots.1.cells.0.reason") == "not_scored"

    expect kim.follow_to("done")
      == [Text("find P2")] + ratings(2, 6) + ["scan"] + ratings(7, 12) + ["scan", "done"]
    kim.expect_complete(true_heights(12))
    expect kim.told("rated", "scorer") == times(4, "sam") + times(11, "kim")
  })
}

test "a complete walk stays complete, and its new scorer takes the second looks" {
  with_server(() => {
    sam = begin_walk(field_of([6, 6]), scan_row_ends: false)
    kim = sam.seen_by(sign_up("kim"))
    _ = sam.follow_to("done")
    expect sam.hand_over("kim").status() == 204 and kim.order() == "done"
    kim.expect_complete(true_heights(12))

    _ = kim.send_back(["P3"])
    expect kim.follow_to("done") == repeats([3]) + ["done"]
    expect kim.line(3) == (`{"value":61.00}`, 13, "replaced")
    expect kim.told("rated", "scorer") == times(12, "sam") + ["kim"]
    expect kim.events("rated")[2].contains(`"replaced_by":13`)
  })
}

test "a walk can be handed back" {
  with_server(() => {
    sam = begin_walk(field_of([6, 6]), scan_row_ends: false)
    kim = sam.seen_by(sign_up("kim"))
    _ = sam.follow_to("done")
    _ = sam.send_back(["P4", "P9"])
    _ = sam.follow_to("find P9")
    step = sam.prompt().int_at("step")
    for name in ["kim", "sam"] { expect sam.hand_over(name).status() == 204 }
    expect sam.told("handed_over", "from") == ["sam", "kim"]
    expect sam.told("handed_over", "to") == ["kim", "sam"]
    expect sam.assigned() == [sam.walk] and sam.prompt().int_at("step") > step
    kim.expect_shut_out(sam.prompt().int_at("step"))
    expect sam.follow_to("done") == repeats([9]) + ["done"]
    expect sam.told("rated", "scorer") == times(14, "sam")
  })
}

test "a handover's refusals come in order, and change nothing" {
  with_server(() => {
    sam = begin_walk(field_of([6, 6]))
    kim = sam.seen_by(sign_up("kim"))
    path = "/walks/{sam.walk}/hand-over"
    for other in [sam.scorer, kim.scorer] {
      for body in [`{"scorer":"kim"}`, `{"scorer":"nobody"}`, `{"scorer":7}`] {
        expect other.post(path, body).status() == 404
      }
    }

    for name in ["ann", "nobody", ""] { expect sam.hand_over(name).status() == 400 }
    _ = sam.close()
    for name in ["kim", "sam"] { expect is_conflict(sam.hand_over(name), "walk_over") }
    for name in ["ann", "nobody"] { expect sam.hand_over(name).status() == 400 }
    expect sam.table().text_at("scorer") == "sam" and sam.event_kinds() == ["closed"]
  })
}

test "an old scorer who repeats an answer under its key isn't sent the stored prompt" {
  with_server(() => {
    sam = begin_walk(field_of([6, 6]))
    _ = sign_up("kim")
    keyed = sam.scorer.with_header("Idempotency-Key", "first-scan-of-the-walk")
    (path, body) = ("/assignments/{sam.walk}/scans", `{"step":1,"stake":"P1"}`)
    for _ in 0..2 { expect keyed.post(path, body).text_at("task") == "rate" }
    _ = sam.hand_over("kim")
    expect keyed.post(path, body).status() == 404
  })
}

test "a rating that races with a handover is saved under its own scorer's name, or refused" {
  with_server(() => {
    sam = begin_walk(field_of([6, 6]))
    kim = sam.seen_by(sign_up("kim"))
    _ = sam.scan("P1")
    (rated, handed) = simulate(
      only: [],
      () => tasks.all(
        () => sam.scorer.post(
          "/assignments/{sam.walk}/ratings",
          `{"step":2,"values":{"height":87}}`,
        ),
        () => sam.hand_over("kim"),
      ),
    )

    expect handed.status() == 204 and rated.status() is 200 | 404
    was_saved = rated.status() == 200
    expect kim.told("rated", "scorer") == times(if was_saved { 1 } else { 0 }, "sam")
    expect kim.order() == if was_saved { "find P2" } else { "find P1" }
  })
}

test "handovers that race are recorded one after another" {
  with_server(() => {
    sam = begin_walk(field_of([6, 6]))
    kim = sam.seen_by(sign_up("kim"))
    names = ["kim", "sam", "kim"]
    statuses = simulate(only: [], () => tasks.map_index(3, at => sam.hand_over(names[at]).status()))
    present = sam.table().text_at("scorer")
    expect statuses == [204, 204, 204]
    expect sam.told("handed_over", "from") + [present]
      == [Text("sam")] + sam.told("handed_over", "to")
    expect sam.assigned().size + kim.assigned().size == 1
    expect (kim.prompt().status() == 200) == (present == "kim")
  })
}

test "whatever fails, a handover is saved whole or not at all" {
  with_server(() => {
    sam = begin_walk(field_of([6, 6]))
    kim = sam.seen_by(sign_up("kim"))
    _ = sam.follow_to("rate P3")
    (prompt, before) = (sam.prompt(), sam.event_kinds())
    reply = simulate(() => sam.hand_over("kim"))
    if sam.prompt().status() == 200 {
      expect reply.end is not :status(204)
      expect sam.prompt().body == prompt.body and sam.event_kinds() == before
    }

    expect sam.hand_over("kim").status() == 204 and kim.order() == "find P2"
    expect kim.event_kinds() == before + ["settled", "handed_over"]
  })
}
