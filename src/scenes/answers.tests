// A scorer answers one prompt after another, and each answer counts once.
import tasks
import server/scenarios
import ./fields { field_of }
import ./scene { begin_walk, with_server }
import ./walker { Walker }

with scenarios

test "a scorer is led up one row and down the next, between two scans" {
  with_server(() => {
    scene = begin_walk(scan_row_ends: false)
    expect scene.prompt().text_at("task") == "find" and scene.prompt().text_at("plot.code") == "101"
    expect scene.scan("S203").text_at("message") == "that stake is in row 2, column 3"
    expect scene.scan("101").status() == 400
    expect scene.scan("S101").text_at("traits.1.name") == "health"
    expect scene.rate(82).text_at("plot.code") == "102"
    expect scene.give_reason("empty").text_at("plot.code") == "103"
    expect scene.rate(70).json_at("plot") == `{"code":"203","row":2,"column":3,"heading":"down"}`
    expect scene.rate(88).text_at("plot.code") == "202"
    expect scene.rate(60).text_at("plot.code") == "201"
    expect scene.rate(96).text_at("task") == "scan"
    expect scene.scan("S201").text_at("task") == "done"
    expect scene.rate(96).text_at("error") == "walk_over"
  })
}

test "a scan has a stake, or says that there's none" {
  with_server(() => {
    scene = begin_walk()
    expect scene.answer("scans", each("", `,"stake":"S101","stake_missing":true`)).status() == 400
    expect scene.report_no_stake().text_at("task") == "rate"
  })
}

test "a check between finding a plot and rating it has the plot found again" {
  with_server(() => {
    scene = begin_walk(field_of([70]))
    path = "/assignments/{scene.walk}"
    expect scene.scan("P1").int_at("step") == 2
    expect scene.scorer.post("{path}/checks", `{"step":2}`).int_at("step") > 2
    expect scene.order() == "find P1"
    for (kind, body) in [
      ("checks", `{"step":2}`),
      ("ratings", `{"step":2,"values":{"height":87}}`),
    ] {
      refused = scene.scorer.post("{path}/{kind}", body)
      expect refused.status() == 409 and refused.text_at("error") == "wrong_step"
    }

    finding = scene.prompt()
    expect scene.ask_for_check().body == finding.body
    expect scene.scan("P2").text_at("error") == "wrong_plot"

    var walker = Walker {}
    expect walker.walk_to(scene, "rate P2") == ["rate P1", "rate P2"]
    delivered = scene.table()
    expect delivered.json_at("plots.0.cells.0") == `{"value":87.00}`
    expect delivered.int_at("plots.0.entry") == 1
      and delivered.text_at("plots.0.basis") == "scanned"
    expect scene.event_kinds() == ["arrived", "check_opened", "arrived", "rated"]
    expect scene.history().text_at("events.1.cause") == "asked"
  })
}

const first_rating = `{"step":2,"values":{"height":82,"health":5}}`

test "a rating that's sent three times at once counts once" {
  with_server(() => {
    scene = begin_walk()
    _ = scene.scan("S101")
    statuses = simulate(only: [], () => {
      tasks.map_index(
        3,
        _ => scene.scorer.post("/assignments/{scene.walk}/ratings", first_rating).status(),
      )
    })

    expect statuses.sorted() == [200, 409, 409] and scene.prompt().text_at("plot.code") == "102"
  })
}

// This runs many times, with a crash, a power loss, a full disk or a failed sync at each write.
test "whatever fails, an acknowledged rating is kept, and a retry doesn't save it twice" {
  with_server(() => {
    scene = begin_walk()
    _ = scene.scan("S101")
    path = "/assignments/{scene.walk}/ratings"
    reply = simulate(() => scene.scorer.post(path, first_rating))
    was_saved = scene.prompt().int_at("step") == 3
    if reply.end is :status(200) { expect was_saved }

    expect scene.scorer.post(path, first_rating).status() == if was_saved { 409 } else { 200 }
    expect scene.history().int_at("events.size") == 2
  })
}
