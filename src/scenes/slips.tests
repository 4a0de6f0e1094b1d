// A scorer who slips is noticed, and the breeder gets a corrected table with its history.
import server/scenarios { power_loss, start }
import ./fields { field_of, field_with_secrets, seedling_heights, true_heights }
import ./scene { begin_walk, with_server }
import ./walker { Walker, ratings, repeats, skipping_p6 }

with scenarios

test "a skipped plot is noticed, and the breeder gets a corrected table" {
  with_server(() => {
    scene = begin_walk(field_with_secrets(), scan_row_ends: false)
    expect scene.table().text_at("status") == "in_progress"
    _ = skipping_p6().finish(scene)

    corrected = scene.table()
    expect corrected.text_at("status") == "complete"
    for stop, earlier in seedling_heights {
      expect corrected.text_at("plots.{stop}.variety") == "Variety-P{stop + 1}"
      expect corrected.json_at("plots.{stop}.cells.0") == "\{\"value\":{2 * earlier}.00}"
    }

    expect corrected.text_at("plots.8.moved_from") == "P8"
    expect scene.scorer.get("/walks/{scene.walk}/table").status() == 404
  })
}

test "the history has each entry as it was made, and the scan that let it be moved" {
  with_server(() => {
    scene = begin_walk(field_with_secrets(), scan_row_ends: false)
    prompts = skipping_p6().finish(scene)
    (told, kinds) = (scene.history(), scene.event_kinds())
    expect kinds.count(kind => kind == "rated")
      == prompts.count(each => each.text_at("task") == "rate")

    // The eighth entry was named as P8, and really made at P9.
    expect scene.table().int_at("plots.8.entry") == 8 and told.int_at("events.8.entry") == 8
    expect told.text_at("events.8.plot") == "P8" and told.text_at("events.8.moved_to") == "P9"
    expect told.json_at("events.8.cells.0") == `{"value":100.00}`
    expect told.text_at("events.8.scorer") == "sam"

    check = kinds.find("check_opened") else panic("there was no check")
    expect told.text_at("events.{check}.better_fit") == "one_plot_ahead"
    expect kinds[check + 1..check + 3] == ["scanned", "repeats_asked"]
    expect told.text_at("events.{kinds.find("settled") else 0}.slip") == "one_plot_ahead"
    expect scene.scorer.get("/walks/{scene.walk}/history").status() == 404
  })
}

test "a corrected table and its history outlast a power failure" {
  with_server(() => {
    scene = begin_walk(field_with_secrets(), scan_row_ends: false)
    _ = skipping_p6().finish(scene)
    (corrected, told) = (scene.table(), scene.history())
    power_loss()
    start([])
    expect scene.table().body == corrected.body and scene.history().body == told.body
  })
}

test "a row that's walked from its wrong end is mended, and its middle plot hasn't moved" {
  heights = true_heights(10)
  with_server(() => {
    scene = begin_walk(field_of([5, 5], heights))
    var walker = Walker {}
    _ = walker.walk_to(scene, "rate P6")
    for height in heights[5..].reversed() { expect scene.rate(height).status() == 200 }
    walker.at = 6
    _ = walker.walk_to(scene, "done")

    scene.expect_complete(heights)
    for at, entry in scene.events("rated")[6..9] {
      expect entry.contains("\"outcome\":\"moved\",\"moved_to\":\"P{9 - at}\"")
    }

    corrected = scene.table()
    expect [6, 8].map(stop => corrected.text_at("plots.{stop}.moved_from")) == ["P9", "P7"]
    expect not corrected.json_at("plots.7").contains("moved_from")
  })
}

test "a skip of three plots isn't mended as a reversed row" {
  heights: List<Int> = [80, 88, 63, 142, 100, 111, 69, 61, 58, 52, 101, 120, 87, 147, 57, 78]
  with_server(() => {
    scene = begin_walk(field_of([4, 4, 4, 4]), scan_row_ends: false)
    var walker = Walker { heights, slips_at: 5, slips_by: 3 }
    expect walker.walk_to(scene, "scan") == ratings(1, 14) + ["scan"] and walker.at == 16
    _ = walker.walk_to(scene, "done")
    scene.expect_complete(heights)
  })
}

test "ratings after a skip of three aren't kept, though they nearly fit the plots that were named" {
  heights = true_heights(16)
  with_server(() => {
    scene = begin_walk(field_of([4, 4, 4, 4], heights), scan_row_ends: false)
    var walker = Walker { heights, slips_at: 9, slips_by: 3 }
    _ = walker.walk_to(scene, "done")
    scene.expect_complete(heights)
  })
}

fn with_first(height: Int, heights: [Int]) -> List<Int> { [height] + heights[1..] }

const two_rows_of_12: List<Int> = true_heights(16) + [76, 113, 150, 65, 102, 139, 80, 117]

test "a wild rating or measurement doesn't hide a slip that ends at the turn" {
  (typed, measured) = each((870, 87), (87, -999))
  with_server(() => {
    scene =
      begin_walk(field_of([12, 12], with_first(measured, two_rows_of_12)), scan_row_ends: false)
    heights = with_first(typed, two_rows_of_12)
    var walker = Walker { heights, slips_at: 3, slips_by: -1, recovers_at_turn: true }
    _ = walker.walk_to(scene, "done")
    scene.expect_complete(heights)
  })
}

test "a wild rating doesn't make unlike repeats agree" {
  with_server(() => {
    scene = begin_walk(field_of([6, 6]), scan_row_ends: true)
    heights = with_first(870, true_heights(12))
    var walker = Walker { heights, no_stake: [11, 12], slips_at: 7, slips_by: -1 }
    _ = walker.walk_to(scene, "rate P12")
    expect walker.walk_to(scene, "done")
      == [Text("scan")] + repeats([12, 11, 10, 7]) + ratings(8, 9) + ["scan", "done"]
    scene.expect_complete(heights)
  })
}
