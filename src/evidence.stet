// How well an entry fits a plot. That's its *support*: the log of how much likelier its marks are
// at that plot than at one picked by chance. It's positive for a fit, and 0 if there's no telling.
//
// Plants grow, and scorers differ, so a mark isn't expected to equal an earlier measurement. It's
// expected to stand as far above or below the others, as closely as this walk has shown that it
// does.
import ./mark { Mark }
import ./route { Stop }
import ./scorebook { Entry, Scorebook }
import ./trial { Trial, Value }

// Until a walk shows otherwise, marks are taken to follow earlier measurements this closely. The
// assumption weighs as much as a few plots do.
const assumed_correlation = 0.7
const assumption_weight = 8.0
const max_correlation = 0.95

// How closely a scorer is taken to repeat their own rating, at the least.
const repeat_correlation = 0.85

// The share of marks that have nothing to do with their plot, such as typing mistakes. This and the
// cap keep one odd mark from deciding anything.
const stray_share = 0.05
const max_support = 3.0

// A number is wild if it's over this many times as far from the middle one as is typical. On a
// normal curve, that's nearly five standard deviations.
const wild_beyond = 7.0

// Traits tend to rise and fall together, so any number of them count for no more than this many.
const independent_traits = 3.0

table emptiness_support(said_empty: Bool, is_empty: Bool) -> F64 {
  true  | true  => 3.0
  true  | false => -2.0
  false | true  => -4.0
  false | false => 0.0
}

// The numbers that aren't wild. One such as 870 for 87 would stretch a scale until all the others
// looked alike, so the model learns nothing from it.
data Usual { middle: F64 = 0.0, reach: F64 = 0.0 }

// Numbers that equal the middle one say nothing of how far the rest may stray. If they counted,
// every other mark would be wild where most are 0.
fn Usual.of(numbers: [F64]) -> Usual {
  middle = median(numbers) else return Usual {}
  distances = numbers.map(number => (number - middle).abs()).filter(distance => distance > 0.0)
  typical = median(distances) else return Usual { middle }
  Usual { middle, reach: wild_beyond * typical }
}

fn Usual.has(self, number: F64) -> Bool { (number - @middle).abs() <= @reach }

fn median(numbers: [F64]) -> F64? {
  numbers.sorted_by(number => number).get((numbers.size - 1) / 2)
}

data Scale { mean: F64, spread: F64 }

// Returns none if there are too few numbers, or they don't vary.
fn scale_of(numbers: [F64]) -> Scale? {
  if numbers.size < 3 or numbers.all(number => number == numbers[0]) { return none }
  mean = numbers.sum() / F64(numbers.size)
  variance = numbers.sum(number => (number - mean).powi(2)) / F64(numbers.size)
  Scale { mean, spread: variance.sqrt() }
}

fn Scale.standardize(self, number: F64) -> F64 { (number - @mean) / @spread }

// How a trait's marks follow some other measurement of the same plots.
data Relation { reference: Scale, marks: Scale, correlation: F64 }

data Pair { reference: F64, mark: F64, is_trusted: Bool }

fn relation_of(pairs: [Pair]) -> Relation? {
  reference = try scale_of(pairs.map(pair => pair.reference))
  marks = try scale_of(pairs.map(pair => pair.mark))
  trusted = pairs.filter(pair => pair.is_trusted)
  seen = trusted.sum(pair => reference.standardize(pair.reference) * marks.standardize(pair.mark))
  blend = (seen + assumed_correlation * assumption_weight) / (F64(trusted.size) + assumption_weight)
  Relation { reference, marks, correlation: blend.clamp(0.0, max_correlation) }
}

// Compares the normal curve around the expected mark with the one around all of the marks.
fn Relation.support(self, reference: F64, mark: F64) -> F64 {
  actual = @marks.standardize(mark)
  miss = actual - @correlation * @reference.standardize(reference)
  variance = 1.0 - @correlation.powi(2)
  log_ratio = (actual.powi(2) - miss.powi(2) / variance - variance.ln()) / 2.0
  (stray_share + (1.0 - stray_share) * min(log_ratio, max_support).exp()).ln()
}

data TraitModel { earlier: Relation?, repeat: Relation?, usual_marks: Usual, usual_earlier: Usual }

// An entry, and the plot that it's believed to be of. One that isn't trusted shows the range of the
// scorer's marks, but not how closely they follow the earlier measurements.
pub data Placed { entry: Size, stop: Stop, is_trusted: Bool = true }

pub type Model { trial: read Trial, book: read Scorebook, traits: List<TraitModel> }

pub fn Model.fit(trial: Trial, book: Scorebook, sample: [Placed]) -> Model {
  traits = List.filled_by(trial.traits.size, at => fit_trait(trial, book, sample, at))
  Model { trial, book, traits }
}

fn fit_trait(trial: Trial, book: Scorebook, sample: [Placed], at: Size) -> TraitModel {
  var marks = List<F64>(), pairs = List<Pair>()
  for placed in sample {
    :value(value) = book.entries[placed.entry].marks[at] else continue
    marks.push(to_float(value))
    plot = trial.plot_at(book.route.spot(placed.stop))
    if plot.earlier.get(trial.traits[at].name) is some(measured) {
      is_trusted = placed.is_trusted
      pairs.push(Pair { reference: to_float(measured), mark: to_float(value), is_trusted })
    }
  }

  usual_marks = Usual.of(marks)
  usual_earlier = Usual.of(pairs.map(pair => pair.reference))
  marks.retain(mark => usual_marks.has(mark))
  pairs.retain(pair => usual_marks.has(pair.mark) and usual_earlier.has(pair.reference))

  earlier = relation_of(pairs)
  correlation = max(repeat_correlation, earlier?.correlation else 0.0)
  repeat = scale_of(marks).map(scale => Relation { reference: scale, marks: scale, correlation })
  TraitModel { earlier, repeat, usual_marks, usual_earlier }
}

// Compares the entry with the plot's accepted one, such as a repeat rating, or else with what the
// breeder supplied. It never mixes the two, or an earlier measurement could speak for a repeat.
pub fn Model.support(self, entry: Entry, stop: Stop) -> F64 {
  plot = @trial.plot_at(@book.route.spot(stop))
  accepted = @book.accepted_entry(stop)
  is_empty = if accepted is some(seen) { says_empty(seen.marks) } else { plot.empty }

  var total = 0.0, compared = 0.0
  for at, model in @traits {
    by_trait = match accepted {
      some(seen) => model.repeat_support(seen.marks[at], entry.marks[at])
      none => model.earlier_support(plot.earlier.get(@trial.traits[at].name), entry.marks[at])
    }

    total += by_trait else continue
    compared += 1.0
  }

  emptiness_support(says_empty(entry.marks), is_empty)
    + total * independent_traits / max(compared, independent_traits)
}

// This and the next return none if there's nothing to compare.
fn TraitModel.repeat_support(self, again: Mark, marked: Mark) -> F64? {
  match (again, marked) {
    (:value(reference), :value(value)) =>
      (try @repeat).support(to_float(reference), to_float(value))
    // Only a stray measures plants that the other mark says aren't alive.
    (:value(_), :reason(:empty | :dead)) | (:reason(:empty | :dead), :value(_)) => stray_share.ln()
    else => none
  }
}

fn TraitModel.earlier_support(self, measured: Value?, marked: Mark) -> F64? {
  :value(value) = marked else return none
  (reference, mark) = (to_float(try measured), to_float(value))

  // A wild number is taken for a mistake, unless both say that the plot stands out.
  if @usual_earlier.has(reference) != @usual_marks.has(mark) { return none }
  (try @earlier).support(reference, mark)
}

fn says_empty(marks: [Mark]) -> Bool { marks.all(mark => mark is :reason(:empty)) }

fn to_float(value: Value) -> F64 { F64(value.units) / 100.0 }
