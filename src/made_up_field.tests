// A made-up field whose true values are known, for tests to score.
import random { Rng }
import ./mark { Mark }
import ./route { Stop }
import ./scorebook { Entry, Scorebook }
import ./trial { Number, Plot, Trait, Trial, Value }

pub data Design {
  rows: Size = 10,
  columns: Size = 12,
  // How closely the earlier measurements follow the truth. With none, there aren't any.
  correlation: F64? = 0.9,
  empty_share: F64 = 0.03,
  has_health: Bool = true,  // Otherwise height is the only trait.
  wild_every: Int? = none,  // One in so many earlier heights is -999.
}

// How a plot stands against the others, in standard deviations.
data Truth { height: F64, health: F64 }

pub type Field { pub trial: Trial, truths: List<Truth?>, pub rng: Rng }

pub fn Field.new(seed: Int, design: Design = Design {}) -> Field {
  var rng = random.new(seed), rows = List<List<Plot>>(), truths = List<List<Truth?>>()
  for row in 0..design.rows {
    var plots = List<Plot>(), row_truths = List<Truth?>()
    for column in 0..design.columns {
      // The soil changes slowly across the field, so neighbors are more alike than others.
      soil = 0.6 * (F64(column) / 4.0 + F64(row) / 3.0).sin()
      truth = Truth { height: soil + 0.9 * rng.normal(), health: soil + 0.9 * rng.normal() }
      empty = rng.chance(design.empty_share)
      var plot = Plot { code: "P{row}-{column}", stake: "S{row}-{column}", empty }
      if design.correlation is some(correlation) and not empty {
        plot.earlier["height"] = height(40.0 + 4.0 * blur(edit rng, truth.height, correlation))
        if design.has_health {
          plot.earlier["health"] = health(blur(edit rng, truth.health, correlation))
        }

        if design.wild_every is some(period) and (row * design.columns + column) % period == 0 {
          plot.earlier["height"] = -999
        }
      }

      plots.push(plot)
      row_truths.push(if empty { none } else { truth })
    }

    rows.push(plots)
    truths.push(row_truths)
  }

  var traits: List<Trait> = [Trait { name: "height", min: 0, max: 300 }]
  if design.has_health {
    traits.push(Trait { name: "health", min: 1, max: 9, whole_numbers: true })
  }

  trial = Trial { name: "Made up", traits, rows }
  path = trial.route()
  by_stop = List.filled_by(path.size(), stop => truths[path.spot(stop).row][path.spot(stop).column])
  Field { trial, truths: by_stop, rng }
}

// What a scorer says of the plot, which differs a little each time.
pub fn Field.rate(edit self, stop: Stop) -> List<Mark> {
  truth = @truths[stop] else return List.filled(@trial.traits.size, Mark.reason(:empty))
  var marks: List<Mark> = [:value(height(90.0 + 8.0 * blur(edit @rng, truth.height, 0.97)))]
  if @trial.has_trait("health") {
    marks.push(:value(health(blur(edit @rng, truth.health, 0.93))))
  }

  marks
}

// A book with a pending entry for each plot in turn, made when the scorer was really at `stops`.
pub fn Field.book_of(edit self, stops: [Int]) -> Scorebook {
  var book = Scorebook(@trial.route())
  for named, stop in stops {
    _ = book.add_entry(Entry { named, basis: :counted, marks: @rate(stop) })
  }

  book
}

pub fn run(from: Int, to: Int) -> List<Int> { List.filled_by(to - from, at => from + at) }

fn blur(edit rng: Rng, truth: F64, correlation: F64) -> F64 {
  correlation * truth + (1.0 - correlation.powi(2)).sqrt() * rng.normal()
}

fn height(centimeters: F64) -> Value { Number.units(centimeters.to_int_clamped(0, 300) * 100) }

fn health(standing: F64) -> Value {
  Number.units((5.0 + 1.5 * standing).round().to_int_clamped(1, 9) * 100)
}
