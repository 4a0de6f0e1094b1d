// A breeder sends plots back, and the scorer takes a second look at each.
import tasks
import server/scenarios { kill, start }
import ./fields { field_of, field_with_secrets, true_heights }
import ./scene { Scene, begin_walk, is_conflict, sign_up, with_server }
import ./walker { Walker, ratings, repeats, skipping_p6 }

with scenarios

fn completed_walk(heights: [Int] = true_heights(12)) -> Scene {
  scene = begin_walk(field_of([6, 6]), scan_row_ends: false)
  var walker = Walker { heights }
  _ = walker.walk_to(scene, "done")
  scene.expect_complete(heights)
  scene
}

test "a typo is mended by sending its plot back, and the history keeps it" {
  with_server(() => {
    scene = completed_walk(true_heights(2) + [161] + true_heights(12)[3..])
    typo = scene.events("rated")[2]
    expect typo.contains(`"cells":[{"value":161.00}],"outcome":"kept"`)
    for _ in 0..2 {
      expect scene.send_back(["P9", "P3", "P9"]).status() == 204
      expect scene.events("sent_back") is [sent] and sent.contains(`"plots":["P3","P9"]`)
      expect scene.table().text_at("status") == "in_progress"
      expect scene.line(3) == (`{"value":161.00}`, 3, "awaited")
    }

    kill()
    start([])
    var walker = Walker {}
    expect scene.order() == "find P3"
    expect walker.walk_to(scene, "done") == ["rate P3", "find P9", "rate P9", "done"]
    scene.expect_complete(true_heights(12))
    expect scene.line(3) == (`{"value":61.00}`, 13, "replaced") and scene.line(4).2 == "-"
    expect scene.table().text_at("plots.2.basis") == "scanned"
    expect scene.events("rated")[2] == typo.replace(`"kept"`, `"kept","replaced_by":13`)
  })
}

test "a moved entry that's replaced leaves the table, and is still moved in the history" {
  with_server(() => {
    scene = begin_walk(field_with_secrets(), scan_row_ends: false)
    _ = skipping_p6().finish(scene)
    (moved, settled) = (scene.events("rated")[7], scene.events("settled"))
    expect scene.send_back(["P9"]).status() == 204
    expect scene.table().text_at("plots.8.moved_from") == "P8"

    _ = scene.report_no_stake()
    expect scene.rate(101).text_at("task") == "done"
    entry = scene.events("rated").size
    expect scene.line(9) == (`{"value":101.00}`, entry, "replaced")
    expect scene.table().text_at("plots.8.basis") == "stake_missing"
    expect not scene.table().json_at("plots.8").contains("moved_from")
    expect scene.events("rated")[7]
      == moved.replace(`"moved_to":"P9"`, "\"moved_to\":\"P9\",\"replaced_by\":{entry}")
    expect scene.events("settled") == settled
  })
}

test "sending back in the middle of a walk leaves the scorer's prompt and step" {
  with_server(() => {
    scene = begin_walk(field_of([6, 6]), scan_row_ends: true)
    var walker = Walker {}
    _ = walker.walk_to(scene, "rate P8")
    prompt = scene.prompt()
    expect is_conflict(scene.send_back(["P2", "P7"]), "not_accepted") and scene.line(2).2 == "-"
    expect scene.send_back(["P2"]).status() == 204 and scene.prompt().body == prompt.body

    path = "/assignments/{scene.walk}/ratings"
    rating = "\{\"step\":{prompt.int_at("step")},\"values\":\{\"height\":146}}"
    expect scene.scorer.post(path, rating).status() == 200
    expect is_conflict(scene.scorer.post(path, rating), "wrong_step")
    walker.at = 8
    expect walker.walk_to(scene, "done") == ratings(10, 12) + ["scan"] + repeats([2]) + ["done"]
    expect scene.line(8) == (`{"value":146.00}`, 8, "-")
    scene.expect_complete(true_heights(12))
  })
}

test "a second look that's been asked for is finished before earlier plots" {
  with_server(() => {
    scene = completed_walk()
    _ = scene.send_back(["P5"])
    prompt = scene.prompt()
    expect scene.send_back(["P4", "P1"]).status() == 204
    expect scene.prompt().body == prompt.body and scene.order() == "find P5"
    expect is_conflict(scene.scan("P4"), "wrong_plot")

    expect scene.scan("P5").text_at("task") == "rate"
    expect scene.ask_for_check().status() == 200 and scene.order() == "find P5"
    var walker = Walker {}
    expect walker.walk_to(scene, "done") == [Text("rate P5")] + repeats([1, 4]) + ["done"]
  })
}

test "a plot gets three second looks, and one that can't reach it replaces nothing" {
  with_server(() => {
    scene = completed_walk()
    _ = scene.send_back(["P6"])
    _ = scene.report_no_stake()
    _ = scene.give_reason("unreachable")
    expect scene.events("rated")[12].contains(`"outcome":"superseded"`)
    expect scene.line(6) == (`{"value":72.00}`, 6, "unreachable")
    scene.expect_complete(true_heights(12))

    _ = scene.send_back(["P6"])
    _ = scene.scan("P6")
    _ = scene.give_reason("dead")
    expect scene.line(6) == (`{"reason":"dead"}`, 14, "replaced")

    // The third look doesn't count while it's still awaited.
    for _ in 0..2 { expect scene.send_back(["P6"]).status() == 204 }
    _ = scene.scan("P6")
    _ = scene.rate(70)
    expect scene.line(6) == (`{"value":70.00}`, 15, "replaced")
    entries = scene.events("rated")
    expect entries[5].contains(`"replaced_by":14`) and entries[13].contains(`"replaced_by":15`)
    expect entries.count(entry => entry.contains("replaced_by")) == 2

    expect is_conflict(scene.send_back(["P5", "P6"]), "too_often")
    expect scene.table().text_at("status") == "complete"
  })
}

test "only the breeder sends plots back, and only the trial's, until they close the walk" {
  with_server(() => {
    scene = completed_walk()
    expect scene.send_back([]).status() == 400
    refused = scene.send_back(["P1", "P13"])
    expect refused.status() == 400 and refused.text_at("field") == "plots[1]"
    for other in [scene.scorer, sign_up("bo")] {
      for body in [`{"plots":["P1"]}`, `{"plots":[]}`, `{"plots":7}`] {
        expect other.post("/walks/{scene.walk}/send-back", body).status() == 404
      }
    }

    scene.expect_complete(true_heights(12))
    expect scene.send_back(["P1"]).status() == 204
    expect scene.close().status() == 204
    expect scene.table().text_at("status") == "closed" and scene.order() == "done"
    expect scene.line(1) == (`{"value":87.00}`, 1, "awaited")
    expect is_conflict(scene.send_back(["P2"]), "walk_over")
  })
}

test "a sending's refusals come in order" {
  with_server(() => {
    scene = begin_walk()
    expect scene.send_back(["101", "S101"]).status() == 400
    expect is_conflict(scene.send_back(["101"]), "not_accepted")
    _ = scene.close()
    expect scene.send_back(["101", "S101"]).status() == 400
    expect is_conflict(scene.send_back(["101"]), "walk_over")
  })
}

test "a rating that races with two sendings counts for its own plot, and so does the sending" {
  with_server(() => {
    scene = begin_walk()
    _ = scene.scan("S101")
    _ = scene.rate(82)
    rating = `{"step":3,"values":{"height":82,"health":5}}`
    statuses = simulate(only: [], () => {
      tasks.map_index(3, at => {
        if at > 0 { return scene.send_back(["101"]).status() }
        scene.scorer.post("/assignments/{scene.walk}/ratings", rating).status()
      })
    })

    expect statuses == [200, 204, 204] and scene.events("sent_back").size == 1
    expect scene.events("rated") is [_, raced] and raced.contains(`"plot":"102"`)
    expect scene.order() == "rate 103" and scene.line(1) == (`{"value":82.00}`, 1, "awaited")
  })
}

test "a plot that's sent back as its second look is rated is replaced once for each sending" {
  with_server(() => {
    scene = begin_walk(field_of([1]))
    _ = scene.scan("P1")
    _ = scene.rate(87)
    _ = scene.send_back(["P1"])
    rating = "\{\"step\":{scene.scan("P1").int_at("step")},\"values\":\{\"height\":70}}"
    (rated, sent) = simulate(
      only: [],
      () => tasks.all(
        () => scene.scorer.post("/assignments/{scene.walk}/ratings", rating),
        () => scene.send_back(["P1"]),
      ),
    )

    expect rated.status() == 200 and sent.status() == 204
    is_sent_again = scene.events("sent_back").size == 2
    expect scene.order() == if is_sent_again { "find P1" } else { "done" }
    expect scene.line(1)
      == (`{"value":70.00}`, 2, if is_sent_again { "awaited" } else { "replaced" })
  })
}

test "whatever fails, an acknowledged sending is kept, and the scorer's step stays" {
  with_server(() => {
    scene = begin_walk()
    _ = scene.scan("S101")
    prompt = scene.rate(82)
    reply = simulate(() => scene.send_back(["101"]))
    if reply.end is :status(204) { expect scene.line(1).2 == "awaited" }

    expect scene.send_back(["101"]).status() == 204 and scene.events("sent_back").size == 1
    expect scene.prompt().body == prompt.body
  })
}
