// With `scan_row_ends`, the scorer scans a stake before each turn.
import server/scenarios { kill, start }
import ./fields { field_of, true_heights }
import ./scene { add_trial, begin_walk, sign_up, times, with_server }
import ./walker { Walker, ratings, repeats }

with scenarios

test "a walk shows whether it scans each row's end, which it does unless it's asked not to" {
  (option, shown) = each<(Text, Text)>(
    ("", "true"),
    (`,"scan_row_ends":false`, "false"),
    (`,"scan_row_ends":true`, "true"),
  )

  with_server(() => {
    (ann, _) = (sign_up("ann"), sign_up("sam"))
    path = "/trials/{add_trial(ann).id}/walks"
    expect ann.post(path, "\{\"scorer\":\"sam\"{option}}").json_at("scan_row_ends") == shown

    kill()
    start([])
    expect ann.get(path).json_at("items.0.scan_row_ends") == shown
  })
}

test "with scan_row_ends, a routine scan comes before the turn" {
  scan_row_ends = each(true, false)
  with_server(() => {
    scene = begin_walk(field_of([6, 6]), scan_row_ends: scan_row_ends)
    expect scene.order() == "find P1"
    var walker = Walker {}
    at_turn: List<Text> = if scan_row_ends { ["scan"] } else { [] }
    expect walker.walk_to(scene, "done")
      == ratings(1, 6) + at_turn + ratings(7, 12) + ["scan", "done"]
    expect scene.told("check_opened", "cause") == times(at_turn.size + 1, "routine")
    scene.expect_complete(true_heights(12))
  })
}

test "repeats follow the scan at a row's end at once if it finds no stake" {
  with_server(() => {
    scene = begin_walk(field_of([6, 6]), scan_row_ends: true)
    var walker = Walker { no_stake: [6] }
    expect walker.walk_to(scene, "scan") == ratings(1, 6) + ["scan"]
    expect walker.walk_to(scene, "rate P4") == repeats([6, 5, 4])
    _ = walker.walk_to(scene, "done")
    scene.expect_complete(true_heights(12))
  })
}

test "a skip that ends at the turn is only caught with scan_row_ends" {
  scan_row_ends = each(true, false)
  with_server(() => {
    scene = begin_walk(field_of([6, 6]), scan_row_ends: scan_row_ends)
    var walker = Walker { slips_at: 3, recovers_at_turn: true }
    _ = walker.walk_to(scene, "scan")
    expect walker.at == if scan_row_ends { 7 } else { 12 }
    _ = walker.walk_to(scene, "done")
    spoiled = true_heights(2) + [98, 135, 72, 109] + true_heights(12)[6..]
    scene.expect_complete(if scan_row_ends { true_heights(12) } else { spoiled })
  })
}

test "a walk that's assigned with no options catches a slip that ends at the turn" {
  with_server(() => {
    scene = begin_walk(field_of([6, 6]))
    var walker = Walker { slips_at: 3, slips_by: -1, recovers_at_turn: true }

    first_row = walker.walk_to(scene, "scan")
    _ = walker.walk_to(scene, "done")
    scene.expect_complete(true_heights(12))
    expect first_row == ratings(1, 6) + ["scan"]
    expect scene.listed_walk().contains(`"scan_row_ends":true`)
  })
}

type Side = Int where 2 <= it <= 4

test "unless the breeder says otherwise, no rating is unconfirmed when the scorer turns" (
  rows: Side,
  columns: Side,
) {
  with_server(() => {
    scene = begin_walk(field_of(List.filled(rows, Size(columns))))
    var walker = Walker {}
    for row in 1..rows {
      _ = walker.walk_to(scene, "rate P{row * columns + 1}")
      expect not scene.table().contains("unconfirmed")
    }
  })
}
