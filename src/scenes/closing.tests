// A breeder ends a walk early.
import tasks
import server/scenarios
import ./fields { field_of, true_heights }
import ./scene { begin_walk, with_server }
import ./walker { Walker }

with scenarios

test "a walk that's closed early has a reason wherever it has no value" {
  with_server(() => {
    scene = begin_walk(scan_row_ends: false)
    _ = scene.scan("S101")
    _ = scene.rate(82)
    _ = scene.give_reason("empty")
    _ = scene.rate(70)
    expect scene.scorer.post("/walks/{scene.walk}/close", "").status() == 404
    for _ in 0..2 { expect scene.close().status() == 204 }

    expect scene.prompt().text_at("task") == "done"
      and scene.rate(88).text_at("error") == "walk_over"

    ended = scene.table()
    expect ended.text_at("status") == "closed"
    expect ended.json_at("plots.0.cells.0") == `{"value":82.00}`
    expect [1, 2, 3].map(stop => ended.text_at("plots.{stop}.cells.0.reason"))
      == ["empty", "unconfirmed", "not_scored"]
    expect scene.history().int_at("events.size") == 5
  })
}

test "closing a complete walk changes nothing, so its plots can still be sent back" {
  with_server(() => {
    scene = begin_walk(field_of([6, 6]))
    _ = Walker {}.finish(scene)
    told = scene.history()
    expect scene.close().status() == 204 and scene.history().body == told.body
    scene.expect_complete(true_heights(12))
    expect scene.send_back(["P3"]).status() == 204 and scene.order() == "find P3"
  })
}

test "a rating that races with the closing of its walk is saved before it, or refused" {
  with_server(() => {
    scene = begin_walk()
    _ = scene.scan("S101")
    rating = `{"step":2,"values":{"height":82,"health":5}}`
    (rated, closed) = simulate(
      only: [],
      () => tasks.all(
        () => scene.scorer.post("/assignments/{scene.walk}/ratings", rating),
        () => scene.close(),
      ),
    )

    expect closed.status() == 204 and scene.table().text_at("status") == "closed"
    expect (rated.status(), scene.history().int_at("events.size")) is (200, 3) | (409, 2)
  })
}
