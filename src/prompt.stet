// What a scorer is sent: the next thing to do, and nothing that could sway a rating.
import json { Json }
import ./progress { Task }
import ./route { Route, Stop }
import ./trial { Trait, Trial }

pub type Action = find | rate | scan | done
pub type Heading = up | down  // Toward higher columns, or lower ones.

// Rows and columns are counted from 1.
pub data Sign { code: Text, row: Int, column: Int, heading: Heading }

pub data Prompt is Json {
  step: Int,
  task: Action,
  instruction: Text,
  plot: Sign? = none,
  traits: List<Trait>? = none,
}

pub fn prompt_for(trial: Trial, path: Route, step: Int, task: Task) -> Prompt {
  // It names the plot that the answer will be recorded for, so the service causes no slip itself.
  claim result.step == step and match (task, result.task, result.plot) {
    (:find(stop), :find, some(sign)) => points_to(trial, path, stop, sign)
    (:rate(arrival), :rate, some(sign)) => points_to(trial, path, arrival.stop, sign)
    (:scan, :scan, none) | (:done, :done, none) => true
    else => false
  }

  match task {
    :find(stop) => Prompt {
      step,
      task: :find,
      instruction: "Go to this plot, and scan its stake.",
      plot: sign_of(trial, path, stop),
    }
    :rate(arrival) => Prompt {
      step,
      task: :rate,
      instruction: if arrival.basis is not :counted {
        "Rate this plot."
      } else if path.starts_row(arrival.stop) {
        "Turn into the next row, and rate its first plot."
      } else {
        "Go on one plot, and rate it."
      },
      plot: sign_of(trial, path, arrival.stop),
      traits: trial.traits,
    }
    // This names no plot, or the scorer might walk to that one and hide the slip.
    :scan => Prompt {
      step,
      task: :scan,
      instruction: "Scan the stake of the plot that you rated last, whatever its code is.",
    }
    :done => Prompt { step, task: :done, instruction: "The walk is over. Thank you." }
  }
}

spec fn points_to(trial: Trial, path: Route, stop: Int, sign: Sign) -> Bool {
  spot = path.spots.get(stop) else return false
  trial.has_code(spot, sign.code) and sign.row == spot.row + 1 and sign.column == spot.column + 1
}

fn sign_of(trial: Trial, path: Route, stop: Stop) -> Sign {
  spot = path.spot(stop)
  Sign {
    code: trial.plot_at(spot).code,
    row: spot.row + 1,
    column: spot.column + 1,
    heading: if route.goes_up(spot.row) { :up } else { :down },
  }
}

// A prompt is the same whatever the varieties, earlier measurements, empty plots and barcodes are.
// Nothing calls this, which is here for its claim.
pub fn is_blind(one: Trial, other: Trial, path: Route, step: Int, task: Task) -> Bool {
  require one.traits == other.traits and one.rows.size == other.rows.size
  require every row in 0..one.rows.size {
    one.rows[row].size == other.rows[row].size and every column in 0..one.rows[row].size {
      one.rows[row][column].code == other.rows[row][column].code
    }
  }

  claim result

  prompt_for(one, path, step, task) == prompt_for(other, path, step, task)
}
