// The trials that scenes walk through.
import json
import ../trial { Number, Plot, Trait, Trial }

// It has two traits. The route is 101, 102, 103, 203, 202, 201, and 102 is empty.
pub const sample_json: Str = embed "../../samples/small-trial.json"

pub fn sample_trial() -> Trial {
  json.try_decode<Trial>(sample_json) else panic("the sample is a trial")
}

// Plots P1, P2 and so on along the route, with any earlier heights in that order. Their barcodes
// are their codes, and height is the only trait.
pub fn field_of(row_sizes: [Size], earlier: [Int] = []) -> Trial {
  var plots = List.filled_by(row_sizes.sum(), stop => Plot { code: "P{stop + 1}" })
  for stop, height in earlier { plots[stop].earlier["height"] = Number.units(height * 100) }
  rows = List.filled_by(row_sizes.size, row => {
    walked = plots[row_sizes[..row].sum()..row_sizes[..row + 1].sum()]
    if row % 2 == 0 { copy walked } else { walked.reversed() }
  })

  Trial { name: "Field", traits: [Trait { name: "height", min: 0, max: 1_000 }], rows }
}

// The heights of the first so many plots: 87, 124, 61, 98, 135 and so on. No neighbors are alike.
pub fn true_heights(plots: Size) -> List<Int> {
  List.filled_by(plots, stop => 50 + 37 * (stop + 1) % 100)
}

pub const seedling_heights = [40, 31, 47, 36, 52, 28, 44, 33, 50, 38, 27, 46, 35, 53, 30, 42]

// Two rows of eight, with the sample's traits and all that a scorer mustn't be sent: barcodes such
// as S1, varieties, and the seedlings' heights times `scale`.
pub fn field_with_secrets(variety: Str = "Variety", scale: Int = 1) -> Trial {
  var field = field_of([8, 8], seedling_heights.map(height => height * scale))
  field.traits = sample_trial().traits
  for edit row in field.rows {
    for edit plot in row {
      plot.stake = "S{plot.code[1..]}"
      plot.variety = "{variety}-{plot.code}"
    }
  }

  field
}
