import ./made_up_field { Design, Field, run }
import ./scorebook { Entry }
import ./trial { Number, Plot, Trait, Value }

// The likeliest alignment of each entry, in a field with rows of 12.
fn believed(stops: [Int], found: Stop? = none, design: Design = Design {}) -> List<Alignment> {
  var field = Field(each(0..5), design)
  book = field.book_of(stops)
  Reading(field.trial, book, found).beliefs.map(belief => belief.alignment)
}

test "a scorer who keeps to the route is believed to" {
  expect believed(run(0, 50)).all(alignment => alignment is :on_route)
}

test "a skipped plot shifts the entries after it, and not those before" {
  found = believed(run(0, 20) + run(21, 36))
  expect found[15] == :on_route and found[25] == :slipped(:one_plot_ahead)
}

test "a plot that's rated twice shifts the entries the other way" {
  expect believed(run(0, 20) + run(19, 34))[25] == :slipped(:one_plot_behind)
}

test "a skipped row and a reversed one are told apart" {
  expect believed(run(0, 24) + run(36, 48).reversed())[30] == :slipped(:one_row_ahead)
  expect believed(run(0, 24) + run(24, 36).reversed())[26] == :slipped(:reversed)
}

test "a second slip is seen on top of the first" {
  found = believed(run(0, 15) + run(16, 36) + run(37, 55))
  expect found[25] == :slipped(:one_plot_ahead) and found[45] == :slipped(:two_plots_ahead)
}

test "a slip that put itself right is still seen" {
  found = believed(run(0, 15) + run(16, 37) + run(36, 55))
  expect found[25] == :slipped(:one_plot_ahead) and found[50] == :on_route
}

test "a scan decides the last entry, even with nothing else to go by" {
  unmeasured = Design { correlation: none, empty_share: 0.0 }
  expect believed(run(0, 6), 6, unmeasured)[5] == :slipped(:one_plot_ahead)
  expect believed(run(0, 6), 5, unmeasured)[5] == :on_route
  expect believed(run(0, 6), 100, unmeasured)[5] == :lost
}

test "a slip among the first plots isn't taken for useless earlier measurements" {
  // Tall and short plots take turns, so as named, these marks run against the earlier ones.
  heights = [40, 31, 47, 36, 52, 28, 44, 33, 50, 38, 27, 46, 35, 53, 30, 42]
  values = heights.map(height => Value(Number.units(height * 100)))
  plots =
    List.filled_by(16, at => Plot { code: "{at}", earlier: Map.of_pairs([("height", values[at])]) })
  row = Trial { name: "Row", traits: [Trait { name: "height", min: 0, max: 300 }], rows: [plots] }

  var book = Scorebook(row.route())
  for named, stop in run(0, 5) + run(6, 16) {
    _ = book.add_entry(Entry { named, basis: :counted, marks: [:value(values[stop])] })
  }

  expect Reading(row, book, none).beliefs[10].alignment == :slipped(:one_plot_ahead)
}
