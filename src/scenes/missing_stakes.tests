// A check whose scan finds no stake tries the next plot's, or else has plots repeated in its place.
import server/scenarios { kill, start }
import ./fields { field_of, true_heights }
import ./scene { begin_walk, is_conflict, times, with_server }
import ./walker { Walker, ratings, repeats }

with scenarios

// The heights in a row of 70. P59 to P62 are alike, so repeats there agree even after a slip.
const long_row: List<Int> = true_heights(58) + [100, 100, 100, 100] + true_heights(70)[62..]

test "one missing stake doesn't hide a skip, even where the last plots are alike" {
  with_server(() => {
    scene = begin_walk(field_of([70]))
    var walker = Walker { heights: long_row, no_stake: [62], slips_at: 30 }
    _ = walker.walk_to(scene, "scan")
    expect walker.at == 62
    second_try = walker.walk_to(scene, "scan")
    _ = walker.walk_to(scene, "done")
    scene.expect_complete(long_row)
    expect second_try == ["rate P62", "scan"]

    (told, kinds) = (scene.history(), scene.event_kinds())
    first = kinds.find("scanned") else panic("there was no scan")
    expect kinds[first..first + 3] == ["scanned", "rated", "scanned"]
    expect told.json_at("events.{first}.stake_missing") == "true"
    expect told.text_at("events.{first + 2}.found") == "P63"
  })
}

test "the next plot's stake stands in for a missing one, at no cost in ratings" {
  with_server(() => {
    scene = begin_walk(field_of([70]))
    var walker = Walker { heights: long_row, no_stake: [61] }
    _ = walker.walk_to(scene, "rate P61")
    expect walker.walk_to(scene, "rate P62") == ["scan", "rate P62"]

    kill()
    start([])
    expect walker.walk_to(scene, "scan") == ["scan"]
    waiting = scene.table()
    for stop in 1..62 {
      expect waiting.text_at("plots.{stop}.cells.0.reason") == "unconfirmed"
    }

    expect walker.walk_to(scene, "rate P63") == ["rate P63"]
    _ = walker.walk_to(scene, "done")
    scene.expect_complete(long_row)
    expect scene.event_kinds().count(kind => kind == "rated") == 70
  })
}

test "repeats follow a second missing stake" {
  with_server(() => {
    scene = begin_walk(field_of([70]))
    var walker = Walker { heights: long_row, no_stake: [61, 62] }
    _ = walker.walk_to(scene, "scan")
    expect walker.walk_to(scene, "rate P60") == ["rate P62", "scan"] + repeats([62, 61, 60])
  })
}

test "repeats follow a missing stake at once if it ends its row" {
  with_server(() => {
    scene = begin_walk(field_of([61, 9]), scan_row_ends: false)
    var walker = Walker { heights: long_row, no_stake: [61] }
    _ = walker.walk_to(scene, "scan")
    expect walker.walk_to(scene, "rate P59") == repeats([61, 60, 59])
  })
}

test "repeats follow a missing stake at once if the scorer asked for the check" {
  with_server(() => {
    scene = begin_walk(field_of([70]))
    var walker = Walker { heights: long_row, no_stake: [10] }
    _ = walker.walk_to(scene, "rate P11")
    expect scene.ask_for_check().text_at("task") == "scan"
    expect walker.walk_to(scene, "rate P8") == repeats([10, 9, 8])
  })
}

test "asking for a check at a repeat with no stake has it found again, and the repeats go on" {
  with_server(() => {
    scene = begin_walk(field_of([70]))
    var walker = Walker { heights: long_row, no_stake: [61, 62] }
    _ = walker.walk_to(scene, "find P62")
    expect walker.walk_to(scene, "rate P62") == ["rate P62"]
    _ = scene.ask_for_check()
    expect scene.order() == "find P62"
    expect walker.walk_to(scene, "rate P60") == ["rate P62"] + repeats([61, 60])
    _ = walker.walk_to(scene, "done")
    scene.expect_complete(long_row)
  })
}

// The last plots are alike, so repeats there agree even after a slip.
const slope: List<Int> = [10, 40, 70, 100, 130, 160, 190, 192, 194, 196, 198, 200]

test "repeats don't vouch for a scorer who finds the stake that they'd said was missing" {
  with_server(() => {
    scene = begin_walk(field_of([12]))
    var walker = Walker { heights: slope, no_stake: [11], slips_at: 3, slips_by: -1 }
    _ = walker.walk_to(scene, "scan")
    orders = walker.walk_to(scene, "done")
    scene.expect_complete(slope)
    expect orders == repeats([12, 11, 10, 2]) + ratings(3, 9) + ["scan", "done"]
    expect scene.told("rated", "outcome")[1..9] == times(8, "set_aside")
  })
}

test "repeats stand in for a stake that really is missing" {
  with_server(() => {
    scene = begin_walk(field_of([12]))
    var walker = Walker { heights: slope, no_stake: [12] }
    _ = walker.walk_to(scene, "scan")
    expect walker.walk_to(scene, "done") == repeats([12, 11, 10]) + ["done"]
    scene.expect_complete(slope)
    expect scene.told("rated", "outcome")[1..9] == times(8, "kept")
      and scene.told("rated", "scorer").size == 15
  })
}

test "a second scan that finds the missing stake confirms no move, and the plots are rated again" {
  with_server(() => {
    scene = begin_walk(field_of([70]))
    var walker = Walker { no_stake: [60], slips_at: 30, slips_by: -1 }
    _ = walker.walk_to(scene, "rate P61")
    expect walker.walk_to(scene, "find P61") == ["scan", "rate P62", "scan", "find P61"]
    expect scene.events("scanned") is [first, second]
      and first.contains(`"stake_missing":true`)
      and second.contains(`"found":"P61"`)

    _ = walker.walk_to(scene, "done")
    expect scene.told("rated", "outcome")[1..62] == times(61, "set_aside")
    scene.expect_complete(true_heights(70))
  })
}

test "a scan that's refused as the wrong plot doesn't count as finding the missing stake" {
  with_server(() => {
    scene = begin_walk(field_of([6, 6]))
    var walker = Walker { no_stake: [12] }
    _ = walker.walk_to(scene, "find P11")
    expect is_conflict(scene.scan("P12"), "wrong_plot")

    _ = walker.walk_to(scene, "done")
    outcomes = scene.told("rated", "outcome")
    expect outcomes[6..9] == times(3, "kept") and outcomes.size == 15
    scene.expect_complete(true_heights(12))
  })
}

test "a repeat takes the place of its original, even if it says that the plot is unreachable" {
  with_server(() => {
    scene = begin_walk(field_of([6, 6]))
    var walker = Walker { no_stake: [12] }
    _ = walker.walk_to(scene, "find P12")
    _ = walker.walk_to(scene, "rate P12")
    _ = scene.give_reason("unreachable")
    _ = walker.walk_to(scene, "done")

    scene.expect_complete(true_heights(11))
    expect scene.line(12) == (`{"reason":"unreachable"}`, 13, "-")
    expect scene.table().text_at("plots.11.basis") == "stake_missing"
    expect scene.events("rated")[11].contains(`"cells":[{"value":94.00}],"outcome":"superseded"`)
  })
}
