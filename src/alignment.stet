// Where the scorer probably was for each pending entry.
//
// This is a hidden Markov model. At each entry the scorer is on the route, in one of its shifted or
// reversed versions, past a jump, or lost, and they seldom change from one such course to another.
// Weighing every sequence of those also covers a second slip on top of the first, and one that put
// itself right.
import ./evidence { Model, Placed }
import ./route { Route, Slip, Stop }
import ./scorebook { Scorebook }
import ./trial { Trial }

pub type Alignment = on_route | slipped(Slip) | lost

// A way that the scorer may be going. One who has jumped so many plots, ahead or back, counts on
// from there. One who is lost may be anywhere.
type Course = on_route | slipped(Slip) | jumped(Int) | lost

// Only a slip can move scores, so the rest of the service takes a jump for being lost.
table alignment_of(course: Course) -> Alignment {
  :on_route           => :on_route
  :slipped(slip)      => :slipped(slip)
  :jumped(_) or :lost => :lost
}

// Where the scorer is when that plot is named. It's none if they're lost, or outside the field.
fn Course.stop(self, route: Route, named: Stop) -> Stop? {
  match self {
    :on_route => named
    :slipped(slip) => route.slipped(named, slip)
    :jumped(plots) => if 0 <= named + plots < route.size() { named + plots } else { none }
    :lost => none
  }
}

// The chance of skipping a plot, or of rating one again.
const chance_of_skipping = 0.003

// The chance of changing to an alignment at one plot. Rows are mostly mistaken, and mistakes mostly
// put right, at a turn.
table chance_of_entering(alignment: Alignment, starts_row: Bool) -> F64 {
  :on_route                                    | true  => 0.05
  :on_route                                    | false => 0.002
  :lost                                        | _     => 0.0001
  :slipped(:one_plot_ahead | :one_plot_behind) | _     => chance_of_skipping
  :slipped(:two_plots_ahead | :two_plots_behind) | _   => 0.0003
  :slipped(_)                                  | true  => 0.005
  :slipped(_)                                  | false => 0.0001
}

// The chance that a lost scorer is at any one plot nearby.
const chance_of_lost_at_plot = 0.05

// How many accepted entries the model learns the scorer's habits from.
const recent_entries = 120

// Anything shorter is a Slip.
const shortest_jump = 3

// A course to weigh. The scorer enters it by its alignment's chance, plus any `added_chance`.
data Candidate { course: Course, added_chance: F64 = 0.0 }

fn Candidate.chance(self, starts_row: Bool) -> F64 {
  chance_of_entering(alignment_of(@course), starts_row) + @added_chance
}

// A scan that's far from the named plot adds the jump that leads to it, or else a reversed or
// mistaken row that ends at the same stake would have no rival.
fn candidates_for(book: Scorebook, found: Stop?) -> List<Candidate> {
  var all: List<Candidate> = [Candidate { course: :on_route }, Candidate { course: :lost }]
  for slip in Slip.all { all.push(Candidate { course: :slipped(slip) }) }

  stop = found else return all
  named = book.pending_stops()
  plots = stop - (named.last() else panic("a scan follows a pending entry"))
  if plots.abs() < shortest_jump { return all }

  // A jump's chance falls with its length, from that of skipping one plot.
  (jump, added_chance) = (Course.jumped(plots), chance_of_skipping / F64(plots.abs()))

  // A jump of a row's length can lead to just the same plots as a slip into the next row. It then
  // makes that slip likelier, and is no rival to it.
  same = all.find_where(other => {
    named.all(each => other.course.stop(book.route, each) == jump.stop(book.route, each))
  })

  match same {
    some(at) => all[at].added_chance = added_chance
    none => all.push(Candidate { course: jump, added_chance })
  }

  all
}

// What's believed of one pending entry.
pub data Belief {
  entry: Size,
  alignment: Alignment,  // That of the likeliest course.
  stop: Stop?,           // Where that puts the scorer, if it says.
  confidence: F64,       // The chance that it's right.
  on_route: F64,         // The chance that they hadn't slipped.
}

pub type Reading {
  pub readonly model: Model,
  pub readonly beliefs: List<Belief>,
  log_likelihood: F64,
}

// `found` is the plot of the last pending entry, if a scan has shown it.
//
// Entries that don't follow the earlier measurements may have slipped, or those measurements may
// just say little. So this fits a model to each explanation, and takes the likelier one.
pub fn Reading.new(trial: Trial, book: Scorebook, found: Stop?) -> Reading {
  claim covers(result.beliefs, book.pending())

  accepted = recently_accepted(book)
  as_named = book.pending().map(entry => Placed { entry, stop: book.entries[entry].named })
  plain = weigh(Model.fit(trial, book, accepted + as_named), book, found)

  untrusted = as_named.map(placed => Placed { ..placed, is_trusted: false })
  rough = weigh(Model.fit(trial, book, accepted + untrusted), book, found)
  as_believed = rough.beliefs.map(belief => {
    Placed { entry: belief.entry, stop: belief.stop else book.entries[belief.entry].named }
  })

  realigned = weigh(Model.fit(trial, book, accepted + as_believed), book, found)
  if realigned.log_likelihood > plain.log_likelihood { realigned } else { plain }
}

fn recently_accepted(book: Scorebook) -> List<Placed> {
  var placed = List<Placed>()
  for entry, fate in reverse book.fates {
    if placed.size == recent_entries { break }
    match fate {
      :kept => placed.push(Placed { entry, stop: book.entries[entry].named })
      :moved(move) => placed.push(Placed { entry, stop: move.to })
      :pending | :superseded | :set_aside => {}
    }
  }

  placed
}

// There's a belief for each of those entries, in their order.
spec fn covers(beliefs: [Belief], ids: [Size]) -> Bool {
  beliefs.size == ids.size and every at, belief in beliefs { belief.entry == ids[at] }
}

// A number for each candidate.
type Weights = List<F64>

// The forward-backward algorithm. The scorer was on the route before the first pending entry, since
// those always follow a scan.
fn weigh(take model: Model, book: Scorebook, found: Stop?) -> Reading {
  claim covers(result.beliefs, book.pending())

  (pending, candidates) = (book.pending(), candidates_for(book, found))
  route_at = candidates.find_where(each => each.course is :on_route) else panic("the route is one")
  var fits = List<Weights>(), chances = List<Weights>()
  for entry in pending {
    scanned = if entry == pending.last() { found } else { none }
    starts_row = book.route.starts_row(book.entries[entry].named)
    fits.push(candidates.map(each => fit(model, book, entry, each.course, scanned)))
    chances.push(candidates.map(each => each.chance(starts_row)))
  }

  var forward = List<Weights>(), log_likelihood = 0.0
  var so_far = List.filled_by(candidates.size, at => if at == route_at { 1.0 } else { 0.0 })
  for at in 0..pending.size {
    with_entry = times(step_forward(so_far, chances[at]), fits[at])
    log_likelihood += with_entry.sum().ln()
    so_far = normalized(with_entry)
    forward.push(so_far)
  }

  var beliefs = List<Belief>(), from_later = List.filled(candidates.size, 1.0)
  for at, entry in reverse pending {
    invariant beliefs.size == pending.size - at
    invariant every done, belief in beliefs { belief.entry == pending[pending.size - 1 - done] }

    weights = normalized(times(forward[at], from_later))
    best = weights.find_max_by(weight => weight) else panic("there are candidates")
    course = candidates[best].course
    beliefs.push(Belief {
      entry,
      alignment: alignment_of(course),
      stop: course.stop(book.route, book.entries[entry].named),
      confidence: weights[best],
      on_route: weights[route_at],
    })

    from_later = normalized(step_back(times(from_later, fits[at]), chances[at]))
  }

  Reading { model, beliefs: beliefs.reversed(), log_likelihood }
}

// How likely the entry is on a course, beside how likely it is at a plot picked by chance.
fn fit(model: Model, book: Scorebook, id: Size, course: Course, scanned: Stop?) -> F64 {
  entry = book.entries[id]
  if course is :lost {
    found = scanned else return 1.0
    if found == entry.named { return 0.0 }
    return chance_of_lost_at_plot * model.support(entry, found).exp()
  }

  stop = course.stop(book.route, entry.named) else return 0.0
  if scanned is some(found) and found != stop { return 0.0 }
  model.support(entry, stop).exp()
}

// At each plot the scorer enters an alignment by its chance, and otherwise stays as they were.
// `weights` add up to 1.
fn step_forward(weights: Weights, chances: Weights) -> Weights {
  stays = 1.0 - chances.sum()
  List.filled_by(weights.size, at => weights[at] * stays + chances[at])
}

fn step_back(weights: Weights, chances: Weights) -> Weights {
  stays = 1.0 - chances.sum()
  by_changing = times(weights, chances).sum()
  weights.map(weight => weight * stays + by_changing)
}

fn times(left: Weights, right: Weights) -> Weights {
  List.filled_by(left.size, at => left[at] * right[at])
}

fn normalized(weights: Weights) -> Weights {
  total = weights.sum()
  weights.map(weight => weight / total)
}
