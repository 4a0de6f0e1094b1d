// Proves that a refusal tells a scorer nothing that could sway a rating. Nothing calls this code.
import error
import ./guide { Sent }
import ./progress { Progress }
import ./route { Spot }
import ./trial { Trial }

// At the same step and task, an answer gets the same refusal or none, whatever the varieties,
// earlier measurements, empty plots and ratings so far are.
pub fn refusals_are_blind(
  one: Trial,
  one_walk: Progress,
  other: Trial,
  other_walk: Progress,
  step: Int,
  sent: Sent,
) -> ProofOnly<Bool> fails nothing {
  proved require look_alike(one, other) and one_walk.book.route == other_walk.book.route
  proved require one_walk.step == other_walk.step and one_walk.task() == other_walk.task()
  claim result

  // A barcode is at the same spot in both fields.
  if sent is :scan(some(barcode)) {
    (here, there) = (one.find_stake(barcode), other.find_stake(barcode))
    prove here == there
  }

  first = refusal(one, one_walk, step, sent)
  second = refusal(other, other_walk, step, sent)
  proof_only(identical(first, second))
}

pub fn refusal(walked: Trial, so_far: Progress, step: Int, sent: Sent) -> error.Error? {
  answer = sent.read(walked, so_far.book.route) catch refused { return refused }
  _ = guide.take_answer(walked, so_far, step, answer) catch refused { return refused }
  none
}

// The trials have the same traits, and the same codes and barcodes in the same places.
spec fn look_alike(one: Trial, other: Trial) -> Bool {
  one.traits == other.traits and one.rows.size == other.rows.size and every row, plots in one.rows {
    plots.size == other.rows[row].size and every column, plot in plots {
      plot.code == other.rows[row][column].code and plot.stake == other.rows[row][column].stake
    }
  }
}
