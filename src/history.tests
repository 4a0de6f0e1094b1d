import ./made_up_field { Design, Field }
import ./progress { Arrival }
import ./scorebook { Entry }
import ./settlement { Moved }

fn rated(named: Stop, basis: Basis = :counted) -> Event {
  :rated(Entry { named, basis, marks: [] })
}

fn found_and_rated(stop: Stop) -> List<Event> {
  [:arrived(Arrival { stop, basis: :scanned }), rated(stop, :scanned)]
}

fn history_of(events: [Event], present: Str = "sam") -> List<Description> {
  trial = Field(1, Design { rows: 1 }).trial
  var so_far = Progress(trial.route())
  for event in events { so_far.apply(event) }
  happenings = events.map(event => Happening { at: Moment.epoch(), event })
  items(trial, so_far, present, happenings).map(item => item.what.value)
}

test "an entry whose plot a repeat has taken is listed as superseded, and not as kept or moved" {
  moved = Moved { slip: :one_plot_ahead, entries: [4, 5] }
  told = history_of(
    found_and_rated(0)
      + List.filled_by(5, at => rated(at + 1))
      + [Event.check_opened(:asked), :scanned(6), :repeats_asked([6, 2])]
      + found_and_rated(6)
      + found_and_rated(2)
      + [Event.settled(Settlement { kept: [1, 2], moved, set_aside: [3] })]
  )

  outcomes = told.filter_map(each => if each is :rated(entry) { entry.outcome } else { none })
  expect outcomes == [:kept, :kept, :superseded, :set_aside, :moved, :superseded, :kept, :kept]
  expect told.last() == :settled(Settled {
    kept: [2],
    slip: :one_plot_ahead,
    moved: [5],
    superseded: [3, 6],
    set_aside: [4],
  })
}

test "a replaced entry keeps its outcome, and says which entry took its place" {
  look = Entry { named: 0, basis: :scanned, marks: [:value(80)] }
  told = history_of(found_and_rated(0) + [Event.sent_back([0]), :rated(look)])
  expect told[1] is :rated(Rated { entry: 1, outcome: :kept, replaced_by: some(2), .. })
  expect told[2] == :sent_back(SentBack { plots: ["P0-0"] })
  expect told[3] is :rated(Rated { entry: 2, outcome: :kept, replaced_by: none, .. })
}

fn handed_over(from: Str, to: Str) -> List<Event> { [:handed_over(Handover { from, to })] }

test "each entry names whoever had the walk when it was made" {
  events = found_and_rated(0)
    + handed_over("sam", "kim")
    + found_and_rated(1)
    + handed_over("kim", "bo")
    + handed_over("bo", "sam")
    + found_and_rated(2)
    + handed_over("sam", "eve")
    + found_and_rated(3)

  told = history_of(events, present: "eve")
  scorers = told.filter_map(each => if each is :rated(entry) { Text(entry.scorer) } else { none })
  expect scorers == ["sam", "kim", "sam", "eve"]
  expect told[2] == :handed_over(Handover { from: "sam", to: "kim" })
}
