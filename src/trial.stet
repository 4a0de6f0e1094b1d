// A trial as its breeder describes it: the traits to rate, and the plots, row by row.
import error
import json { Json }
import ./route { Route, Spot }

pub const max_plots = 5_000
pub const max_traits = 12

pub type Label = Text where 1 <= it.char_count() <= 80
pub type Number = Decimal(2)
pub type Value = Number where -1_000_000 <= it <= 1_000_000

pub data Trait is Json {
  name: Label,
  unit: Label? = none,
  min: Value,
  max: Value,
  whole_numbers: Bool = false,
}

pub fn Trait.allows(self, value: Value) -> Bool {
  @min <= value <= @max and (is_whole(value) or not @whole_numbers)
}

pub data Plot is Json {
  code: Label,
  stake: Label? = none,  // What its barcode holds, if that isn't the code.
  variety: Label? = none,
  empty: Bool = false,
  earlier: Map<Text, Value> = Map(),  // By trait, on any scale that rises with the trait's own.
}

pub fn Plot.barcode(self) -> Str {
  if @stake is some(stake) { stake } else { @code }
}

pub data Trial is Json { name: Label, traits: List<Trait>, rows: List<List<Plot>> }

pub fn Trial.plot_count(self) -> Int { @rows.sum(row => row.size) }

pub fn Trial.route(self) -> Route { Route(@rows.map(row => row.size)) }

pub fn Trial.plot_at(self, spot: Spot) -> read Plot { @rows[spot.row][spot.column] }

pub fn Trial.find_stake(self, barcode: Str) -> Spot? {
  for row, plots in @rows {
    if plots.find_where(plot => plot.barcode() == barcode) is some(column) {
      return Spot { row, column }
    }
  }

  none
}

// Fails with a 400 that names the field, unless the trial can be walked.
pub fn Trial.validate(self) {
  validate_traits(@traits)
  if not (1 <= @plot_count() <= max_plots) {
    fail invalid("rows", "must have 1 to {max_plots} plots in all")
  }

  var codes = Set<Text>(), barcodes = Set<Text>()
  for row, plots in @rows {
    if plots.is_empty() { fail invalid("rows[{row}]", "must have a plot") }
    for column, plot in plots {
      path = "rows[{row}][{column}]"
      if not codes.add(plot.code) { fail invalid("{path}.code", "is another plot's too") }
      if not barcodes.add(plot.barcode()) { fail invalid("{path}.stake", "is another plot's too") }
      if plot.earlier.any((name, _) => not @has_trait(name)) {
        fail invalid("{path}.earlier", "names a trait that the trial doesn't have")
      }
    }
  }
}

pub fn Trial.has_trait(self, name: Str) -> Bool { @traits.any(each => each.name == name) }

pub fn Trial.trait_names(self) -> List<Text> { @traits.map(each => Text(each.name)) }

fn validate_traits(traits: [Trait]) {
  if not (1 <= traits.size <= max_traits) {
    fail invalid("traits", "must have 1 to {max_traits} traits")
  }

  var names = Set<Text>()
  for at, each in traits {
    if not names.add(each.name) { fail invalid("traits[{at}].name", "is another trait's too") }
    if each.min >= each.max { fail invalid("traits[{at}].max", "must be more than min") }
    if each.whole_numbers and not (is_whole(each.min) and is_whole(each.max)) {
      fail invalid("traits[{at}].whole_numbers", "needs a whole min and max")
    }
  }
}

fn is_whole(value: Value) -> Bool { value.units % 100 == 0 }

pub fn invalid(field: Str, take reason: error.Sentence) -> error.Error {
  error.with_field(error.bad_request(reason, code: "invalid"), field)
}
