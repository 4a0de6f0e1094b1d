// Where the scorer probably was for each pending entry.
//
// This is a hidden Markov model. At each entry the scorer is on the route, in one of its shifted or
// reversed versions, or lost, and they seldom change from one such course to another. Weighing
// every sequence of those also covers a second slip on top of the first, and one that put itself
// right.
import ./evidence { Model, Placed }
import ./route { Route, Slip, Stop }
import ./scorebook { Scorebook }
import ./trial { Trial }

pub type Alignment = on_route | slipped(Slip) | lost

// A way that the scorer may be going. One who has made a `jump` of so many plots, ahead or back,
// counts on from there. Scores are never moved by a jump, so on its own it's a kind of `lost`.
data Course { alignment: Alignment, jump: Int? = none }

// Anything shorter is a Slip.
const shortest_jump = 3

// The route itself comes first. A scan that's far from the named plot adds the jump that leads to
// it, or else a reversed or mistaken row that ends at the same stake would have no rival.
fn courses_to(book: Scorebook, found: Stop?) -> List<Course> {
  var all: List<Course> = [Course { alignment: :on_route }, Course { alignment: :lost }]
  for slip in Slip.all { all.push(Course { alignment: :slipped(slip) }) }

  stop = found else return all
  named = book.pending().map(id => book.entries[id].named)
  plots = stop - (named.last() else panic("a scan follows a pending entry"))
  if plots.abs() < shortest_jump { return all }

  // A jump of a row's length can be just the same as a slip into the next row.
  jumped = Course { alignment: :lost, jump: plots }
  same = all.find_where(course => {
    named.all(each => course.stop(book.route, each) == jumped.stop(book.route, each))
  })

  if same is some(at) { all[at].jump = plots } else { all.push(jumped) }
  all
}

// The chance of changing to an alignment at one plot. Rows are mostly mistaken, and mistakes mostly
// put right, at a turn.
table chance_of_entering(alignment: Alignment, starts_row: Bool) -> F64 {
  :on_route                                    | true  => 0.05
  :on_route                                    | false => 0.002
  :lost                                        | _     => 0.0001
  :slipped(:one_plot_ahead | :one_plot_behind) | _     => 0.003
  :slipped(:two_plots_ahead | :two_plots_behind) | _   => 0.0003
  :slipped(_)                                  | true  => 0.005
  :slipped(_)                                  | false => 0.0001
}

// The chance that a lost scorer is at any one plot nearby.
const chance_of_lost_at_plot = 0.05

// How many accepted entries the model learns the scorer's habits from.
const recent_entries = 120

// A jump adds a chance that falls with its length, from that of skipping one plot.
fn Course.chance(self, starts_row: Bool) -> F64 {
  chance = chance_of_entering(@alignment, starts_row)
  plots = @jump else return chance
  chance + chance_of_entering(:slipped(:one_plot_ahead), starts_row) / F64(plots.abs())
}

fn Course.stop(self, route: Route, named: Stop) -> Stop? {
  if @jump is some(plots) {
    return if 0 <= named + plots < route.size() { named + plots } else { none }
  }

  match @alignment {
    :on_route => named
    :slipped(slip) => route.slipped(named, slip)
    :lost => none
  }
}

// What's believed of one pending entry.
pub data Belief {
  entry: Size,
  alignment: Alignment,  // That of the likeliest course.
  stop: Stop?,           // Where that puts the scorer, if it says.
  confidence: F64,       // The chance that it's right.
  on_route: F64,         // The chance that they hadn't slipped.
}

pub type Reading {
  pub readonly model: Model,
  pub readonly beliefs: List<Belief>,
  log_likelihood: F64,
}

// `found` is the plot of the last pending entry, if a scan has shown it.
//
// Entries that don't follow the earlier measurements may have slipped, or those measurements may
// just say little. So this fits a model to each explanation, and takes the likelier one.
pub fn Reading.new(trial: Trial, book: Scorebook, found: Stop?) -> Reading {
  claim covers(result.beliefs, book.pending())

  accepted = recently_accepted(book)
  as_named = book.pending().map(entry => Placed { entry, stop: book.entries[entry].named })
  plain = weigh(Model.fit(trial, book, accepted + as_named), book, found)

  untrusted = as_named.map(placed => Placed { ..placed, is_trusted: false })
  rough = weigh(Model.fit(trial, book, accepted + untrusted), book, found)
  as_believed = rough.beliefs.map(belief => {
    Placed { entry: belief.entry, stop: belief.stop else book.entries[belief.entry].named }
  })

  realigned = weigh(Model.fit(trial, book, accepted + as_believed), book, found)
  if realigned.log_likelihood > plain.log_likelihood { realigned } else { plain }
}

fn recently_accepted(book: Scorebook) -> List<Placed> {
  var placed = List<Placed>()
  for entry, fate in reverse book.fates {
    if placed.size == recent_entries { break }
    match fate {
      :kept => placed.push(Placed { entry, stop: book.entries[entry].named })
      :moved(move) => placed.push(Placed { entry, stop: move.to })
      :pending | :superseded | :set_aside => {}
    }
  }

  placed
}

// There's a belief for each of those entries, in their order.
spec fn covers(beliefs: [Belief], ids: [Size]) -> Bool {
  beliefs.size == ids.size and every at, belief in beliefs { belief.entry == ids[at] }
}

// A number for each course.
type Weights = List<F64>

// The forward-backward algorithm. The scorer was on the route before the first pending entry, since
// those always follow a scan.
fn weigh(take model: Model, book: Scorebook, found: Stop?) -> Reading {
  claim covers(result.beliefs, book.pending())

  (pending, courses) = (book.pending(), courses_to(book, found))
  var fits = List<Weights>(), chances = List<Weights>()
  for entry in pending {
    scanned = if entry == pending.last() { found } else { none }
    starts_row = book.route.starts_row(book.entries[entry].named)
    fits.push(courses.map(course => fit(model, book, entry, course, scanned)))
    chances.push(courses.map(course => course.chance(starts_row)))
  }

  var forward = List<Weights>(), log_likelihood = 0.0
  var so_far = courses.map(course => if course.alignment is :on_route { 1.0 } else { 0.0 })
  for at in 0..pending.size {
    with_entry = times(step_forward(so_far, chances[at]), fits[at])
    log_likelihood += with_entry.sum().ln()
    so_far = normalized(with_entry)
    forward.push(so_far)
  }

  var beliefs = List<Belief>(), from_later = List.filled(courses.size, 1.0)
  for at, entry in reverse pending {
    invariant beliefs.size == pending.size - at
    invariant every done, belief in beliefs { belief.entry == pending[pending.size - 1 - done] }

    weights = normalized(times(forward[at], from_later))
    best = weights.find_max_by(weight => weight) else panic("there are courses")
    (alignment, confidence) = (courses[best].alignment, weights[best])
    stop = courses[best].stop(book.route, book.entries[entry].named)
    beliefs.push(Belief { entry, alignment, stop, confidence, on_route: weights[0] })
    from_later = normalized(step_back(times(from_later, fits[at]), chances[at]))
  }

  Reading { model, beliefs: beliefs.reversed(), log_likelihood }
}

// How likely the entry is on a course, beside how likely it is at a plot picked by chance.
fn fit(model: Model, book: Scorebook, id: Size, course: Course, scanned: Stop?) -> F64 {
  entry = book.entries[id]
  if course is Course { alignment: :lost, jump: none } {
    found = scanned else return 1.0
    if found == entry.named { return 0.0 }
    return chance_of_lost_at_plot * model.support(entry, found).exp()
  }

  stop = course.stop(book.route, entry.named) else return 0.0
  if scanned is some(found) and found != stop { return 0.0 }
  model.support(entry, stop).exp()
}

// At each plot the scorer enters an alignment by its chance, and otherwise stays as they were.
// `weights` add up to 1.
fn step_forward(weights: Weights, chances: Weights) -> Weights {
  stays = 1.0 - chances.sum()
  List.filled_by(weights.size, at => weights[at] * stays + chances[at])
}

fn step_back(weights: Weights, chances: Weights) -> Weights {
  stays = 1.0 - chances.sum()
  by_changing = times(weights, chances).sum()
  weights.map(weight => weight * stays + by_changing)
}

fn times(left: Weights, right: Weights) -> Weights {
  List.filled_by(left.size, at => left[at] * right[at])
}

fn normalized(weights: Weights) -> Weights {
  total = weights.sum()
  weights.map(weight => weight / total)
}
