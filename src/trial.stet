// A trial as its breeder describes it: the traits to rate, and the plots, row by row.
import error
import json { Json }
import ./route { Route, Spot }

pub const max_plots = 5_000
pub const max_traits = 12

pub type Label = Text where 1 <= it.char_count() <= 80
pub type Number = Decimal(2)
pub type Value = Number where -1_000_000 <= it <= 1_000_000

pub data Trait is Json {
  name: Label,
  unit: Label? = none,
  min: Value,
  max: Value,
  whole_numbers: Bool = false,
}

pub fn Trait.allows(self, value: Value) -> Bool {
  @min <= value <= @max and (is_whole(value) or not @whole_numbers)
}

pub data Plot is Json {
  code: Label,
  stake: Label? = none,  // What its barcode holds, if that isn't the code.
  variety: Label? = none,
  empty: Bool = false,
  earlier: Map<Text, Value> = Map(),  // By trait, on any scale that rises with the trait's own.
}

pub fn Plot.barcode(self) -> Str {
  if @stake is some(stake) { stake } else { @code }
}

pub data Trial is Json { name: Label, traits: List<Trait>, rows: List<List<Plot>> }

pub fn Trial.plot_count(self) -> Int { @rows.sum(row => row.size) }

pub fn Trial.route(self) -> Route {
  claim @has_route(result)

  Route(@rows.map(row => row.size))
}

pub spec fn Trial.has_route(self, path: Route) -> Bool {
  path.row_sizes.size == @rows.size
    and every row, plots in @rows { path.row_sizes[row] == plots.size }
}

// Whether the stake of the plot at `spot` has this barcode.
pub spec fn Trial.has_stake(self, spot: Spot, barcode: Str) -> Bool {
  plots = @rows.get(spot.row) else return false
  plot = plots.get(spot.column) else return false
  plot.stake == barcode or (plot.stake is none and plot.code == barcode)
}

// Whether the plot at `spot` has this code.
pub spec fn Trial.has_code(self, spot: Spot, code: Str) -> Bool {
  plots = @rows.get(spot.row) else return false
  plots.get(spot.column) is some(plot) and plot.code == code
}

pub fn Trial.plot_at(self, spot: Spot) -> read Plot { @rows[spot.row][spot.column] }

pub fn Trial.find_stake(self, barcode: Str) -> Spot? {
  claim if result is some(spot) { @has_stake(spot, barcode) }
  claim if result is some(first) {
    every spot: Spot {
      if comes_before(spot, first) { not @has_stake(spot, barcode) }
    }
  }

  claim if result is none {
    every spot: Spot { not @has_stake(spot, barcode) }
  }

  for row, plots in @rows {
    if plots.find_where(plot => plot.barcode() == barcode) is some(column) {
      return Spot { row, column }
    }
  }

  none
}

// Fails with a 400 that names the field, unless the trial can be walked.
pub fn Trial.validate(self) {
  // No barcode and no code can stand for two plots.
  claim if succeeds {
    @has_distinct_plots_before(Spot { row: @rows.size, column: 0 })
  }

  validate_traits(@traits)
  if not (1 <= @plot_count() <= max_plots) {
    fail invalid("rows", "must have 1 to {max_plots} plots in all")
  }

  var codes = Set<Text>(), barcodes = Set<Text>()
  for row, plots in @rows {
    invariant @has_distinct_plots_before(Spot { row, column: 0 })
    invariant @lists_plots_before(Spot { row, column: 0 }, codes, barcodes)

    if plots.is_empty() { fail invalid("rows[{row}]", "must have a plot") }
    for column, plot in plots {
      invariant @has_distinct_plots_before(Spot { row, column })
      invariant @lists_plots_before(Spot { row, column }, codes, barcodes)

      path = "rows[{row}][{column}]"
      if not codes.add(plot.code) { fail invalid("{path}.code", "is another plot's too") }
      if not barcodes.add(plot.barcode()) { fail invalid("{path}.stake", "is another plot's too") }
      if plot.earlier.any((name, _) => not @has_trait(name)) {
        fail invalid("{path}.earlier", "names a trait that the trial doesn't have")
      }
    }
  }
}

spec fn Trial.has_distinct_plots_before(self, end: Spot) -> Bool {
  every one: Spot {
    every other: Spot {
      every label: Text {
        if one != other and comes_before(one, end) and comes_before(other, end) {
          not (@has_stake(one, label) and @has_stake(other, label))
            and not (@has_code(one, label) and @has_code(other, label))
        }
      }
    }
  }
}

spec fn Trial.lists_plots_before(self, end: Spot, codes: Set<Text>, barcodes: Set<Text>) -> Bool {
  every spot: Spot {
    every label: Text {
      if comes_before(spot, end) {
        (codes.has(label) or not @has_code(spot, label))
          and (barcodes.has(label) or not @has_stake(spot, label))
      }
    }
  }
}

spec fn comes_before(spot: Spot, end: Spot) -> Bool {
  spot.row < end.row or (spot.row == end.row and spot.column < end.column)
}

pub fn Trial.has_trait(self, name: Str) -> Bool { @traits.any(each => each.name == name) }

pub fn Trial.trait_names(self) -> List<Text> { @traits.map(each => Text(each.name)) }

fn validate_traits(traits: [Trait]) {
  if not (1 <= traits.size <= max_traits) {
    fail invalid("traits", "must have 1 to {max_traits} traits")
  }

  var names = Set<Text>()
  for at, each in traits {
    if not names.add(each.name) { fail invalid("traits[{at}].name", "is another trait's too") }
    if each.min >= each.max { fail invalid("traits[{at}].max", "must be more than min") }
    if each.whole_numbers and not (is_whole(each.min) and is_whole(each.max)) {
      fail invalid("traits[{at}].whole_numbers", "needs a whole min and max")
    }
  }
}

fn is_whole(value: Value) -> Bool { value.units % 100 == 0 }

pub fn invalid(field: Str, take reason: error.Sentence) -> error.Error {
  error.with_field(error.bad_request(reason, code: "invalid"), field)
}
