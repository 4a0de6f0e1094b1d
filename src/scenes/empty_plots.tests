// The table says when a scorer finds plants on a plot that the breeder calls empty.
import server/scenarios
import ../trial { Plot, Trial }
import ./fields { sample_trial }
import ./scene { begin_walk, with_server }

with scenarios

fn lone_empty_plot() -> Trial {
  Trial { ..sample_trial(), rows: [[Plot { code: "E", empty: true }]] }
}

test "the table says when plants are found on an empty plot, and the scorer isn't told" {
  (sheet, is_planted) = each<(Text, Bool)>(
    (`"values":{"height":80},"reasons":{"health":"damaged"}`, true),
    (`"reasons":{"height":"dead","health":"dead"}`, true),
    (`"reasons":{"height":"empty","health":"dead"}`, true),
    (`"reasons":{"height":"empty","health":"empty"}`, false),
    (`"reasons":{"height":"damaged","health":"unreachable"}`, false),
  )

  empty_cells = `[{"reason":"empty"},{"reason":"empty"}]`
  with_server(() => {
    scene = begin_walk(lone_empty_plot())
    _ = scene.scan("E")
    before = scene.table()
    expect not before.contains("found_planted") and before.json_at("plots.0.cells") == empty_cells
    expect scene.answer("ratings", ",{sheet}").body
      == `{"step":3,"task":"done","instruction":"The walk is over. Thank you."}`

    after = scene.table()
    expect after.json_at("plots.0.cells") == empty_cells
    expect after.contains("found_planted") == is_planted
    if is_planted { expect after.json_at("plots.0.found_planted") == "true" }
  })
}

test "a second look at an empty plot decides whether it's found planted" {
  with_server(() => {
    scene = begin_walk(lone_empty_plot())
    _ = scene.scan("E")
    _ = scene.answer("ratings", `,"values":{"height":80,"health":7}`)
    expect scene.send_back(["E"]).status() == 204
    expect scene.table().json_at("plots.0.found_planted") == "true"

    _ = scene.scan("E")
    _ = scene.answer("ratings", `,"reasons":{"height":"empty","health":"unreachable"}`)
    expect scene.line(1) == (`{"reason":"empty"}`, 2, "replaced")
    expect not scene.table().contains("found_planted")
  })
}
