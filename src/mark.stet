// What a scorer says about one trait of one plot.
import json { Json }
import ./trial { Trait, Trial, Value, invalid }

pub type Reason = empty | dead | damaged | unreachable
pub Reason is Json

pub type Mark = value(Value) | reason(Reason)

// A plot's marks as they're sent, by the names of their traits.
pub data Sheet is Json { values: Map<Text, Value> = Map(), reasons: Map<Text, Reason> = Map() }

// Returns one mark for each trait, in the trial's order, or fails with a 400.
pub fn Sheet.marks(self, trial: Trial) -> List<Mark> {
  claim if succeeds { @has_marks(trial.traits, result) }
  claim succeeds == (trial.traits.all(each => @is_filled_in(each)) and @names_only(trial.traits))

  if @values.any((name, _) => not trial.has_trait(name)) {
    fail invalid("values", "names a trait that the trial doesn't have")
  }

  if @reasons.any((name, _) => not trial.has_trait(name)) {
    fail invalid("reasons", "names a trait that the trial doesn't have")
  }

  trial.traits.map(each => @mark(each))
}

fn Sheet.mark(self, rated: Trait) -> Mark {
  claim succeeds == @is_filled_in(rated)
  claim if succeeds { @says(rated.name, result) }
  claim if succeeds and result is :value(value) {
    @values.get(rated.name) == value and rated.min <= value <= rated.max
  }

  field = "values.{rated.name}"
  match (@values.get(rated.name), @reasons.get(rated.name)) {
    (none, none) => fail invalid(field, "is needed, unless there's a reason")
    (some(_), some(_)) => fail invalid(field, "can't be sent with a reason")
    (none, some(reason)) => :reason(reason)
    (some(value), none) => {
      if not rated.allows(value) { fail invalid(field, "isn't on the trait's scale") }
      :value(value)
    }
  }
}

// The marks are just what the sheet says of each trait in turn.
pub spec fn Sheet.has_marks(self, traits: [Trait], marks: [Mark]) -> Bool {
  marks.size == traits.size and every at, each in traits { @says(each.name, marks[at]) }
}

spec fn Sheet.says(self, name: Str, marked: Mark) -> Bool {
  match marked {
    :value(value) => @values.get(name) == value and not @reasons.has(name)
    :reason(reason) => @reasons.get(name) == reason and not @values.has(name)
  }
}

// The trait has a value on its scale or else a reason, and not both.
spec fn Sheet.is_filled_in(self, rated: Trait) -> Bool {
  value = @values.get(rated.name) else return @reasons.has(rated.name)
  not @reasons.has(rated.name)
    and rated.min <= value <= rated.max
    and (value.units % 100 == 0 or not rated.whole_numbers)
}

spec fn Sheet.names_only(self, traits: [Trait]) -> Bool {
  (every name, _ in @values {
    any each in traits { each.name == name }
  })
    and (every name, _ in @reasons {
      any each in traits { each.name == name }
    })
}
