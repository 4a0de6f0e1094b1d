// A made-up scorer, who answers a walk's prompts from wherever they really are in a made-up field.
import random { Rng }
import ./guide { Answer }
import ./made_up_field { Field }
import ./mark { Mark }
import ./progress { Arrival, Progress }
import ./route { Route, Slip, Stop }
import ./trial { Number }

// A jump is of so many plots, ahead or back.
pub type Mistake = slip(Slip) | jump(Int)

// How the scorer finds their way.
pub data Habits {
  mistake: Mistake? = none,  // Made once, when the plot at `errs_at` is named.
  errs_at: Stop = 0,
  recovers_at_turn: Bool = false,  // Whether a mistake ends with its row, or lasts until a scan.
  miscounts: F64 = 0.0,  // The chance at each plot of skipping one, or of rating one again.
  asks_at: Stop? = none,  // They ask for a check once, when this plot is named.
  asks_every: Int? = none,  // They also ask for one in place of every so many answers.
}

// How their marks differ from what the field gives.
pub data Marking {
  alike_from: Stop? = none,  // They give this plot and all later ones the same marks.
  bias: Int = 0,             // How much taller every second scorer finds each plot.
  // Their first height, and then one in so many, is ten times too large or too small by turns.
  typos_every: Int? = none,
}

// Which stakes can't be found.
pub data Gaps {
  share: F64 = 0.0,
  is_fickle: Bool = false,  // A stake that was missing may be found later, and the reverse.
  // How many of the scans that follow a mistake find no stake. A check has at most two.
  after_mistake: Int = 0,
  named_too: Bool = false,  // The plots where the scorer should have been for those have none.
}

// A plot's stake is there or not as it was when it was first looked for.
pub data Stakes {
  gaps: Gaps,
  is_missing: Map<Stop, Bool> = Map(),
  is_next_missing: Bool = false,  // For a plot that isn't in that map yet.
  hidden: Int = 0,                // How many of `gaps.after_mistake` have been used.
}

fn Stakes.begin_turn(edit self, edit rng: Rng) {
  @is_next_missing = rng.chance(@gaps.share)
  if @gaps.is_fickle { @is_missing.clear() }
}

fn Stakes.hide_mistake(edit self, named: Stop, actual: Stop) {
  if @hidden == @gaps.after_mistake { return }
  @hidden += 1
  @is_missing[actual] = true
  if @gaps.named_too { @is_missing[named] = true }
}

fn Stakes.scan(edit self, stop: Stop) -> Answer {
  :scan(if @is_missing.get_or_insert(stop, @is_next_missing) { none } else { stop })
}

pub data Scorer {
  habits: Habits,
  marking: Marking,
  really_at: List<Stop> = [],        // By entry.
  off_route_by: List<Mistake> = [],  // The mistakes that they haven't put right yet.
  has_erred: Bool = false,
  has_asked: Bool = false,
  handovers: Int = 0,  // Whoever takes over has the same habits.
}

pub fn Scorer.answer(
  edit self,
  edit field: Field,
  edit stakes: Stakes,
  walk: Progress,
  turn: Int,
) -> Answer {
  stakes.begin_turn(edit field.rng)
  if @habits.asks_every is some(period) and turn % period == 0 { return :ask_for_check }
  match walk.task() {
    :find(stop) => {
      @off_route_by.clear()
      stakes.scan(stop)
    }
    :scan => {
      last = @really_at.size - 1
      if not @off_route_by.is_empty() {
        stakes.hide_mistake(walk.book.entries[last].named, @really_at[last])
      }

      stakes.scan(@really_at[last])
    }
    :rate(arrival) => @rate(edit field, walk.book.route, arrival)
    :done => panic("the walk is over")
  }
}

fn Scorer.rate(edit self, edit field: Field, path: Route, arrival: Arrival) -> Answer {
  if arrival.stop == @habits.asks_at and not @has_asked {
    @has_asked = true
    return :ask_for_check
  }

  if arrival.basis is :counted { @count_on(edit field.rng, path, arrival.stop) }
  stop = @plot_for(path, arrival.stop) else {
    // They've run out of field, which shows them a jump.
    @off_route_by.retain(mistake => mistake is :slip(_))
    return :ask_for_check
  }

  marks = @marks_for(edit field, stop)
  @really_at.push(stop)
  :rating(marks)
}

fn Scorer.count_on(edit self, edit rng: Rng, path: Route, named: Stop) {
  if @habits.recovers_at_turn and path.starts_row(named) { @off_route_by.clear() }
  if named == @habits.errs_at and not @has_erred and @habits.mistake is some(mistake) {
    @off_route_by.insert(0, mistake)  // A slip starts from the named plot, so it goes first.
    @has_erred = true
  }

  if rng.chance(@habits.miscounts) {
    @off_route_by.push(:jump(if rng.chance(0.5) { 1 } else { -1 }))
  }
}

// Where they are when that plot is named. It's none if that's outside the field.
fn Scorer.plot_for(self, path: Route, named: Stop) -> Stop? {
  var stop: Int = named
  for mistake in @off_route_by {
    stop = match mistake {
      :slip(slip) => try path.slipped(stop, slip)
      :jump(plots) => stop + plots
    }
  }

  if 0 <= stop < path.size() { stop } else { none }
}

fn Scorer.marks_for(self, edit field: Field, stop: Stop) -> List<Mark> {
  is_alike = @marking.alike_from is some(first) and stop >= first
  var marks: List<Mark> = if is_alike { [:value(110), :value(8)] } else { field.rate(stop) }
  if marks[0] is :value(height) {
    seen = height.units + 100 * (@handovers % 2) * @marking.bias
    marks[0] = :value(Number.units(@marking.typed(seen, @really_at.size)))
  }

  marks
}

fn Marking.typed(self, units: Int, entry: Size) -> Int {
  period = @typos_every else return units
  if entry % period != 0 { return units }
  if entry / period % 2 == 0 { units * 10 } else { units / 10 }
}
