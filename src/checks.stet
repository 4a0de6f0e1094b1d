// All that's known of an open check. It goes through these steps:
//
// 1. It opens while entries are pending, and asks for a scan.
// 2. If that finds no stake, the scorer may go on along the row, to a last scan.
// 3. A few plots may then be found and rated again. These are its repeats.
// 4. A Settlement decides every pending entry, and the check is gone.
//
// review.stet makes each of those decisions, and guide.stet records them as events.
import ./alignment { Alignment }
import ./route { Stop }

pub type Cause = suspected(Alignment) | routine | asked

pub type Stage = first_scan | going_on | last_scan | repeating

pub type Check {
  pub readonly cause: Cause,
  pub readonly stage: Stage,
  pub readonly found: Stop? = none,  // Where its scan put the scorer, once one has found a stake.
  pub readonly to_repeat: List<Stop> = [],
  pub readonly repeated: List<Stop> = [],
  // The plots whose stakes it was told are missing. If the scorer then finds one of them, they
  // weren't at that plot when they said so.
  pub readonly missing_stakes: List<Stop> = [],
  pub readonly is_contradicted: Bool = false,
}
  claim @stage is :repeating or @to_repeat.is_empty()

// A check that the scorer asks for has only one scan.
pub fn Check.new(cause: Cause) -> Check {
  Check { cause, stage: if cause is :asked { :last_scan } else { :first_scan } }
}

// `named` is the plot that was named last, and `found` is none if there was no stake.
pub fn Check.note_scan(edit self, named: Stop, found: Stop?) {
  require @to_repeat.is_empty()

  @found = found
  match found {
    some(stop) => @note_stake(stop)
    none => {
      @missing_stakes.push(named)
      @stage = :going_on  // Unless the next event asks for repeats.
    }
  }
}

// The scorer has scanned this plot's stake, for the check or on the way to a repeat.
pub fn Check.note_stake(edit self, stop: Stop) {
  if @missing_stakes.has(stop) { @is_contradicted = true }
}

pub fn Check.stop_going_on(edit self) {
  if @stage is :going_on { @stage = :last_scan }
}

pub fn Check.begin_repeats(edit self, stops: [Stop]) {
  @stage = :repeating
  @to_repeat = stops
}

pub fn Check.note_repeat(edit self, stop: Stop) {
  @to_repeat.retain(each => each != stop)
  @repeated.push(stop)
}

pub fn Check.has_repeats_left(self) -> Bool { not @to_repeat.is_empty() }
