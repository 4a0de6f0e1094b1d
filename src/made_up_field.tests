// A made-up field whose true values are known, for tests to score.
import random { Rng }
import ./mark { Mark }
import ./route { Stop }
import ./scorebook { Entry, Scorebook }
import ./trial { Number, Plot, Trait, Trial, Value }

// Marks may be 0 on four plots in five, as for a disease, or rise steeply along each row.
pub type Pattern = even | mostly_zero | rising

pub data Design {
  pattern: Pattern = :even,
  rows: Size = 10,
  columns: Size = 12,
  // How closely the earlier measurements follow the truth. With none, there aren't any.
  correlation: F64? = 0.9,
  empty_share: F64 = 0.03,
  has_health: Bool = true,  // Otherwise height is the only trait.
  wild_every: Int? = none,  // One in so many earlier heights is -999.
}

// How a plot stands against the others, in standard deviations.
data Truth { height: F64, health: F64 }

pub type Field { pub trial: Trial, truths: List<Truth?>, pattern: Pattern, pub rng: Rng }

pub fn Field.new(seed: Int, design: Design = Design {}) -> Field {
  var rng = random.new(seed), rows = List<List<Plot>>(), truths = List<List<Truth?>>()
  for row in 0..design.rows {
    var plots = List<Plot>(), row_truths = List<Truth?>()
    for column in 0..design.columns {
      // The soil changes slowly across the field, so neighbors are more alike than others.
      (soil, own) = if design.pattern is :rising {
        (3.4 * (F64(column) / F64(design.columns) - 0.5), 0.2)
      } else {
        (0.6 * (F64(column) / 4.0 + F64(row) / 3.0).sin(), 0.9)
      }

      truth = Truth { height: soil + own * rng.normal(), health: soil + own * rng.normal() }
      empty = rng.chance(design.empty_share)
      var plot = Plot { code: "P{row}-{column}", stake: "S{row}-{column}", empty }
      if design.correlation is some(correlation) and not empty {
        plot.earlier["height"] =
          height(40.0 + 4.0 * design.pattern.show(blur(edit rng, truth.height, correlation)))
        if design.has_health {
          plot.earlier["health"] =
            health(design.pattern.show(blur(edit rng, truth.health, correlation)))
        }

        if design.wild_every is some(period) and (row * design.columns + column) % period == 0 {
          plot.earlier["height"] = -999
        }
      }

      plots.push(plot)
      row_truths.push(if empty { none } else { truth })
    }

    rows.push(plots)
    truths.push(row_truths)
  }

  var traits: List<Trait> = [Trait { name: "height", min: 0, max: 300 }]
  if design.has_health {
    traits.push(Trait { name: "health", min: 1, max: 9, whole_numbers: true })
  }

  trial = Trial { name: "Made up", traits, rows }
  path = trial.route()
  by_stop = List.filled_by(path.size(), stop => truths[path.spot(stop).row][path.spot(stop).column])
  Field { trial, truths: by_stop, pattern: design.pattern, rng }
}

// What a scorer says of the plot, which differs a little each time.
pub fn Field.rate(edit self, stop: Stop) -> List<Mark> {
  truth = @truths[stop] else return List.filled(@trial.traits.size, Mark.reason(:empty))
  var marks: List<Mark> = [
    :value(height(90.0 + 8.0 * @pattern.show(blur(edit @rng, truth.height, 0.97)))),
  ]
  if @trial.has_trait("health") {
    marks.push(:value(health(@pattern.show(blur(edit @rng, truth.health, 0.93)))))
  }

  marks
}

// A book with a pending entry for each plot in turn, made when the scorer was really at `stops`.
pub fn Field.book_of(edit self, stops: [Int]) -> Scorebook {
  var book = Scorebook(@trial.route())
  for named, stop in stops {
    _ = book.add_entry(Entry { named, basis: :counted, marks: @rate(stop) })
  }

  book
}

pub fn run(from: Int, to: Int) -> List<Int> { List.filled_by(to - from, at => from + at) }

fn blur(edit rng: Rng, truth: F64, correlation: F64) -> F64 {
  correlation * truth + (1.0 - correlation.powi(2)).sqrt() * rng.normal()
}

// The checks don't care where a scale starts, so here the usual mark stands for 0.
fn Pattern.show(self, standing: F64) -> F64 {
  if self is :mostly_zero { 2.0 * max(standing - 0.85, 0.0) } else { standing }
}

fn height(centimeters: F64) -> Value { Number.units(centimeters.to_int_clamped(0, 300) * 100) }

fn health(standing: F64) -> Value {
  Number.units((5.0 + 1.5 * standing).round().to_int_clamped(1, 9) * 100)
}
