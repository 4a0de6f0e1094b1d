// A breeder sends plots back at any moment of a careless scorer's walk. It's compared with the same
// walk left alone, and then with a plain model of second looks.
import ./guide { Answer, take_answer }
import ./made_up_field { Design, Field }
import ./mark { Mark }
import ./progress { Arrival, Handover, Task }
import ./scorebook { Basis, SecondLook }

// `looks` is the model: by stop, what came of each time that the plot was sent back.
type Meddled { field: Field, walk: Progress, looks: List<List<SecondLook>> }

fn Meddled.is_awaiting(self, stop: Stop) -> Bool { @looks[stop].last() == :awaited }

fn Meddled.maybe_send_back(edit self) {
  if @field.rng.chance(0.5) { return }
  path = copy @walk.book.route
  listed = List.filled_by(1 + @field.rng.below(3), _ => Stop(@field.rng.below(path.size())))
  codes = listed.map(stop => Text(@field.trial.plot_at(path.spot(stop)).code))
  if listed.any(stop => @walk.book.accepted[stop] is none) {
    expect to_send_back(@field.trial, @walk, codes) fails error.Error { code: "not_accepted", .. }
    return
  }

  new = Set.of(listed).keys().filter(stop => not @is_awaiting(stop)).sorted()
  if new.any(stop => @looks[stop].size == 3) {
    expect to_send_back(@field.trial, @walk, codes) fails error.Error { code: "too_often", .. }
    return
  }

  expect to_send_back(@field.trial, @walk, codes) == new
  if new.is_empty() { return }
  for stop in new { @looks[stop].push(:awaited) }
  @walk.apply(:sent_back(new))
}

// The answer is on its way while the breeder acts, and has the step that the scorer was shown.
fn Meddled.answer(edit self, task: Task, answer: Answer) {
  expect @walk.task() == task
  step = @walk.step
  for _ in 0..2 { @maybe_send_back() }
  expect @walk.task() == task
  @walk = take_answer(@field.trial, @walk, step, answer).progress
}

fn Field.careless_answer(edit self, walk: Progress) -> Answer {
  if @rng.chance(0.1) { return :ask_for_check }
  is_missing = @rng.chance(0.2)
  match walk.task() {
    :find(stop) => :scan(if is_missing { none } else { stop })
    :rate(arrival) => :rating(@rate(arrival.stop))
    :scan => {
      named = walk.book.entries.last()?.named else panic("a scan follows a rating")
      found = min(named + @rng.below(2), walk.book.route.size() - 1)
      :scan(if is_missing { none } else { found })
    }
    :done => panic("the walk is over")
  }
}

// Finds the plot and rates it, and returns whether that should replace its entry.
fn Meddled.look_again(edit self, stop: Stop) -> Bool {
  basis: Basis = if @field.rng.chance(0.2) { :stake_missing } else { :scanned }
  rating: Task = :rate(Arrival { stop, basis })
  loop {
    @answer(:find(stop), :scan(if basis is :scanned { stop } else { none }))
    if @field.rng.chance(0.7) { break }
    if @field.rng.chance(0.6) {
      @answer(rating, :ask_for_check)
    } else {
      @walk = guide.hand_over(@walk, Handover { from: "sam", to: "kim" }).progress
    }
  }

  var marks = @field.rate(stop)
  unreachable = @field.rng.below(3)
  for at in 0..unreachable { marks[at] = Mark.reason(:unreachable) }
  @answer(rating, :rating(marks))
  expect @walk.book.entries.last()?.marks == marks

  is_replaced = unreachable < marks.size
  _ = @looks[stop].pop()
  @looks[stop].push(if is_replaced { :replaced } else { :unreachable })
  is_replaced
}

type Side = Int where 1 <= it <= 5

test "sending back changes nothing until the walk would be over, and then just those plots" (
  seed: u16,
  rows: Side,
  columns: Side,
  scan_row_ends: Bool,
) {
  field = Field(seed, Design { rows, columns, empty_share: 0.2 })
  var alone = Progress(field.trial.route(), scan_row_ends)
  var meddled = Meddled { field, walk: alone, looks: List.filled(rows * columns, []) }
  while alone.task() is not :done {
    expect meddled.walk.step == alone.step
    answer = meddled.field.careless_answer(alone)
    meddled.answer(alone.task(), answer)
    alone = take_answer(field.trial, alone, alone.step, answer).progress
  }

  var accepted = copy alone.book.accepted, fates = copy alone.book.fates
  var replaced_by: List<Size?> = List.filled(fates.size, none)
  for _ in 0..5 {
    while meddled.looks.find_where(looks => looks.last() == :awaited) is some(stop) {
      is_replaced = meddled.look_again(stop)
      if is_replaced {
        replaced_by[accepted[stop] else panic("every plot has an entry")] = fates.size
        accepted[stop] = fates.size
      }

      fates.push(if is_replaced { :kept } else { :superseded })
      replaced_by.push(none)
    }

    book = meddled.walk.book
    expect meddled.walk.task() is :done
    expect (book.accepted, book.fates, book.replaced_by) == (accepted, fates, replaced_by)
    expect book.looks.map(looks => looks.latest) == meddled.looks.map(looks => looks.last())
    meddled.maybe_send_back()
  }
}
