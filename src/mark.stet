// What a scorer says about one trait of one plot.
import json { Json }
import ./trial { Trait, Trial, Value, invalid }

pub type Reason = empty | dead | damaged | unreachable
pub Reason is Json

pub type Mark = value(Value) | reason(Reason)

// A plot's marks as they're sent, by the names of their traits.
pub data Sheet is Json { values: Map<Text, Value> = Map(), reasons: Map<Text, Reason> = Map() }

// Returns one mark for each trait, in the trial's order, or fails with a 400.
pub fn Sheet.marks(self, trial: Trial) -> List<Mark> {
  claim if succeeds { result.size == trial.traits.size }

  if @values.any((name, _) => not trial.has_trait(name)) {
    fail invalid("values", "names a trait that the trial doesn't have")
  }

  if @reasons.any((name, _) => not trial.has_trait(name)) {
    fail invalid("reasons", "names a trait that the trial doesn't have")
  }

  trial.traits.map(each => @mark(each))
}

fn Sheet.mark(self, rated: Trait) -> Mark {
  claim if succeeds and result is :value(value) {
    @values.get(rated.name) == value and rated.min <= value <= rated.max
  }

  field = "values.{rated.name}"
  match (@values.get(rated.name), @reasons.get(rated.name)) {
    (none, none) => fail invalid(field, "is needed, unless there's a reason")
    (some(_), some(_)) => fail invalid(field, "can't be sent with a reason")
    (none, some(reason)) => :reason(reason)
    (some(value), none) => {
      if not rated.allows(value) { fail invalid(field, "isn't on the trait's scale") }
      :value(value)
    }
  }
}
