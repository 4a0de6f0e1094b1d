import ./trial { Number, Plot, Trait }

const earlier_heights = [30, 45, 35, 50, 40, 25]

// One row of the plots above, and then an empty one and one that was never measured.
fn one_row() -> Trial {
  var plots = List<Plot>()
  for at, height in earlier_heights {
    plots.push(Plot { code: "{at}", earlier: Map.of_pairs([("height", whole(height))]) })
  }

  plots.extend([Plot { code: "empty", empty: true }, Plot { code: "new" }])
  Trial { name: "Row", traits: [Trait { name: "height", min: 0, max: 1_000_000 }], rows: [plots] }
}

fn whole(number: Int) -> Value { Number.units(number * 100) }

fn rating(stop: Stop, height: Int) -> Entry {
  Entry { named: stop, basis: :counted, marks: [:value(whole(height))] }
}

// Rates the first plots in turn, and returns the support for `entry` at each plot.
fn supports(heights: [Int], entry: Entry, repeat: Entry? = none) -> List<F64> {
  field = one_row()
  var book = Scorebook(field.route()), sample = List<Placed>()
  for stop, height in heights {
    sample.push(Placed { entry: book.add_entry(rating(stop, height)), stop })
  }

  if repeat is some(again) {
    id = book.add_entry(again)
    book.keep(id)
  }

  model = Model.fit(field, book, sample)
  List.filled_by(8, stop => model.support(entry, stop))
}

const grown = [70, 100, 80, 110, 90, 60]

test "a mark fits the plot that stood as high before, however much the plants have grown" {
  found = supports(grown, rating(0, 110))
  expect found.find_max_by(support => support) == 3 and found[3] > 0.0 and found[5] < 0.0
}

test "an unmeasured plot says nothing, until it has a repeat rating" {
  expect supports(grown, rating(0, 110))[7] == 0.0
  expect supports(grown, rating(0, 110), rating(7, 108))[7] > 0.0
  expect supports(grown, rating(0, 110), rating(7, 62))[7] < 0.0
}

test "a repeat that couldn't be made says nothing, however well the earlier measurement fits" {
  repeat = Entry { named: 3, basis: :scanned, marks: [:reason(each(:damaged, :unreachable))] }
  expect supports(grown, rating(0, 110), repeat)[3] == 0.0
}

test "an empty plot fits only an entry that says so" {
  found = supports(grown, Entry { named: 0, basis: :counted, marks: [:reason(:empty)] })
  expect found[6] > 0.0 and found[0] < 0.0
  expect supports(grown, rating(0, 80))[6] < 0.0
}

test "marks that never vary, or too few of them, say nothing" {
  expect supports([80, 80, 80, 80], rating(0, 80))[0] == 0.0
  expect supports([70, 100], rating(0, 70))[0] == 0.0
}

type Height = Int where 0 <= it <= 1_000_000

test "no mark is so odd that it decides alone" (heights: [Height; 6], odd: Height) {
  found = supports(heights.map(height => Int(height)), rating(0, odd))
  expect found.all(support => -4.0 <= support <= 3.0)
}

// The support for each entry at each plot, in a row of 24 whose last three have had repeats.
fn all_supports(heights: [Int?], earlier: [Int?]) -> List<F64> {
  var plots = List.filled_by(24, stop => Plot { code: "{stop}" })
  for stop, measured in earlier {
    plots[stop].earlier["height"] = whole(measured else continue)
  }

  field = Trial { ..one_row(), rows: [plots] }

  var book = Scorebook(field.route()), sample = List<Placed>()
  for stop, height in heights {
    marked: Mark = if height is some(value) { :value(whole(value)) } else { :reason(:damaged) }
    entry = book.add_entry(Entry { named: stop, basis: :counted, marks: [marked] })
    sample.push(Placed { entry, stop })
  }

  for stop in 21..24 {
    id = book.add_entry(rating(stop, grown_height(stop)))
    book.keep(id)
  }

  model = Model.fit(field, book, sample)
  usual = sample.filter(placed => heights[placed.entry] == grown_height(placed.stop))
  usual.flat_map(placed => {
    List.filled_by(24, stop => model.support(book.entries[placed.entry], stop))
  })
}

fn grown_height(stop: Stop) -> Int { 50 + 37 * stop % 100 }

type Place = Int where 0 <= it < 24
type Far = Int where 500 <= it <= 1_000_000
data Mistake { stop: Place, size: Far, is_negative: Bool }

test "wild ratings or measurements count for as little as ones that were left out" (
  mistakes: [Mistake; 5],
) {
  heights = List.filled_by(24, stop => some(grown_height(stop)))
  earlier = List.filled_by(24, stop => some(grown_height(stop) / 2 + stop % 5))
  are_ratings = each(true, false)
  var wild = if are_ratings { copy heights } else { copy earlier }
  var left_out = copy wild
  for mistake in mistakes[..each(1, 5)] {
    wild[mistake.stop] = if mistake.is_negative { -Int(mistake.size) } else { Int(mistake.size) }
    left_out[mistake.stop] = none
  }

  if are_ratings {
    expect all_supports(wild, earlier) == all_supports(left_out, earlier)
  } else {
    expect all_supports(heights, wild) == all_supports(heights, left_out)
  }
}

type TraitCount = Int where 1 <= it <= 12

// The values fit the earlier measurements perfectly, which mustn't make up for what the scorer saw.
test "two ratings clearly disagree if one measures plants that the other says aren't alive" (
  count: TraitCount,
  are_dead: [Bool; 12],
) {
  traits = List.filled_by(count, at => Trait { name: "{at}", min: 0, max: 300 })
  plots = earlier_heights.map(height => {
    Plot { code: "{height}", earlier: Map.of(traits, each => (Text(each.name), whole(height))) }
  })

  field = Trial { name: "Row", traits, rows: [plots] }
  var book = Scorebook(field.route()), sample = List<Placed>()
  for stop, height in earlier_heights {
    marks = List.filled(count, Mark.value(whole(height)))
    sample.push(Placed {
      entry: book.add_entry(Entry { named: stop, basis: :counted, marks }),
      stop,
    })
  }

  stop = each(0..6)
  alive = copy book.entries[stop]
  lifeless = Entry {
    ..alive,
    marks: List.filled_by(count, at => Mark.reason(if are_dead[at] { :dead } else { :empty })),
  }

  (original, repeat) = each((alive, lifeless), (lifeless, alive))
  id = book.add_entry(repeat)
  book.keep(id)
  expect Model.fit(field, book, sample).support(original, stop) <= -2.0
}
