import ./settlement { Moved }

fn after(events: [Event]) -> Progress {
  var progress = Progress(Route([4, 4]))
  for event in events { progress.apply(event) }
  progress
}

fn found(stop: Stop, basis: Basis = :scanned) -> List<Event> {
  [:arrived(Arrival { stop, basis }), :rated(Entry { named: stop, basis, marks: [] })]
}

fn counted(from: Stop, to: Stop) -> List<Event> {
  List.filled_by(to - from, at => :rated(Entry { named: from + at, basis: :counted, marks: [] }))
}

fn check_with(scan: Stop?, take settlement: Settlement) -> List<Event> {
  [:check_opened(:routine), :scanned(scan), :settled(settlement)]
}

pub fn by_counting(stop: Stop) -> Task { :rate(Arrival { stop, basis: :counted }) }

test "a walk starts from a stake, and counts on from there" {
  expect after([]).task() == :find(0)
  expect after(found(0)).task() == by_counting(1)
  expect after(found(0, :stake_missing)).task() == :find(1)
}

test "a check asks for a scan, and then for each repeat" {
  var progress = after(found(0) + counted(1, 4))
  progress.apply(:check_opened(:routine))
  expect progress.task() is :scan
  for event in [Event.scanned(4), :repeats_asked([4, 2])] { progress.apply(event) }
  expect progress.task() == :find(4)
  for event in found(4) { progress.apply(event) }
  expect progress.task() == :find(2)
}

test "the walk counts on after a scan that finds nothing wrong" {
  expect after(found(0) + counted(1, 3) + check_with(2, Settlement { kept: [1, 2] })).task()
    == by_counting(3)
}

test "the walk goes back for a plot that was skipped, and then on past the ones that were moved" {
  moved = Settlement { kept: [1], moved: Moved { slip: :one_plot_ahead, entries: [2, 3] } }
  events = found(0) + counted(1, 4) + check_with(4, moved)
  expect after(events).task() == :find(2)
  expect after(events + found(2)).task() == :find(5)
}

test "a plot that was rated twice in vain has to be found by its stake" {
  once = found(0) + counted(1, 4) + check_with(7, Settlement { set_aside: [1, 2, 3] }) + found(1)
  expect after(once).task() == by_counting(2)
  twice = once + counted(2, 4) + check_with(7, Settlement { set_aside: [5, 6] }) + found(2)
  expect after(twice).task() == :find(3)
}

test "with nothing to check, the scorer just finds their place again" {
  expect after(found(0) + [Event.check_opened(:asked)]).task() == :find(1)
}

test "repeats that were stored just after a missing stake go on, though the row has another plot" {
  var progress = after(found(0) + counted(1, 3))
  for event in [Event.check_opened(:routine), :scanned(none), :repeats_asked([2, 1])] {
    progress.apply(event)
  }

  for stop in [2, 1] {
    expect progress.task() == :find(stop)
    for event in found(stop) { progress.apply(event) }
  }

  expect progress.check?.repeated == [2, 1]
  progress.apply(:settled(Settlement { kept: [1, 2] }))
  expect progress.task() == :find(3)
}

fn whole_walk() -> List<Event> {
  found(0) + counted(1, 8) + check_with(7, Settlement { kept: [1, 2, 3, 4, 5, 6, 7] })
}

test "second looks open a finished walk again, and even neighbors are found by their stakes" {
  (over, sent) = (after(whole_walk()), whole_walk() + [Event.sent_back([2, 3])])
  expect over.task() is :done
  expect after(sent).task() == :find(2) and after(sent).step > over.step
  expect after(sent + found(2)).task() == :find(3)
}

test "a second look that's been asked for stays ahead of earlier plots that are sent back later" {
  sent = whole_walk() + [Event.sent_back([4, 6])]
  sent_again = sent + [Event.sent_back([0, 3])]
  expect after(sent_again).task() == :find(4) and after(sent_again).step == after(sent).step
  expect after(sent_again + found(4)).task() == :find(0)
}

test "a second look waits for the rest of the walk" {
  (before, sent) = (after(found(0)), after(found(0) + [Event.sent_back([0])]))
  expect sent.task() == by_counting(1) and sent.step == before.step
  expect sent.next_event == before.next_event + 1
}

test "a handover leaves a finished walk done, and a second look that's been asked for ahead" {
  handover = [Event.handed_over(Handover { from: "sam", to: "kim" })]
  expect after(whole_walk() + handover).task() is :done
  expect after(whole_walk() + [Event.sent_back([4]), :sent_back([0])] + handover).task() == :find(4)
}
