// The scorer of the scenes, who follows the prompts and gives the height of the plot where they
// really stand. Plots are counted from 1 along the route.
import server/scenarios { Reply }
import ../trial { Plot, Trial }
import ./fields { seedling_heights, true_heights }
import ./scene { Scene }

pub data Walker {
  heights: List<Int> = true_heights(70),  // Enough for the longest field.
  no_stake: List<Int> = [],
  slips_at: Int? = none,           // They slip once, on their way to this plot.
  slips_by: Int = 1,               // How many plots ahead that puts them.
  recovers_at_turn: Bool = false,  // Otherwise it lasts until they're sent to find a plot.
  at: Int = 0,
}

// One who walks past P6 in `field_with_secrets`, whose plants have doubled in height. They make
// every height `bias` too large.
pub fn skipping_p6(bias: Int = 0) -> Walker {
  Walker { heights: seedling_heights.map(height => 2 * height + bias), slips_at: 6 }
}

// Answers the current prompt, and returns the reply.
pub fn Walker.answer(edit self, scene: Scene) -> Reply {
  (prompt, plots) = (scene.prompt(), along_route(scene.trial.layout))
  @move_as_told(prompt, plots)

  reply = if @at > plots.size {  // They've run out of field.
    @at = plots.size
    scene.ask_for_check()
  } else if prompt.text_at("task") == "rate" {
    if plots[@at - 1].empty { scene.give_reason("empty") } else { scene.rate(@heights[@at - 1]) }
  } else if @no_stake.has(@at) {
    scene.report_no_stake()
  } else {
    scene.scan(plots[@at - 1].barcode())
  }

  expect reply.status() == 200
  reply
}

fn Walker.move_as_told(edit self, prompt: Reply, plots: [Plot]) {
  (task, instruction) = (prompt.text_at("task"), prompt.text_at("instruction"))
  if task == "find" or (@recovers_at_turn and instruction.starts_with("Turn")) {
    code = prompt.text_at("plot.code")
    @at = 1 + (plots.find_where(plot => plot.code == code) else panic("a prompt names a plot"))
  } else if task == "rate" and instruction != "Rate this plot." {
    @at += 1
    if @at == @slips_at {
      @at += @slips_by
      @slips_at = none
    }
  }
}

pub fn along_route(layout: Trial) -> List<Plot> {
  var plots = List<Plot>()
  for at, row in layout.rows {
    plots.extend(if at % 2 == 0 { copy row } else { row.reversed() })
  }

  plots
}

// Answers at least one prompt, and stops at the order `last`. Returns the orders that the answers
// brought.
pub fn Walker.walk_to(edit self, scene: Scene, last: Str) -> List<Text> {
  var orders = List<Text>()
  while orders.last() != last {
    _ = @answer(scene)
    orders.push(scene.order())
  }

  orders
}

// Follows the prompts to the end, and returns all of them whole, from the current one.
pub fn Walker.finish(take self, scene: Scene) -> List<Reply> {
  var walker = self, prompts: List<Reply> = [scene.prompt()]
  while prompts[prompts.size - 1].text_at("task") != "done" { prompts.push(walker.answer(scene)) }
  prompts
}

// The orders to rate a run of plots.
pub fn ratings(first: Int, last: Int) -> List<Text> {
  List.filled_by(last - first + 1, at => "rate P{first + at}")
}

// The orders to find each of these plots and rate it.
pub fn repeats(plots: [Int]) -> List<Text> {
  plots.flat_map(plot => ["find P{plot}", "rate P{plot}"])
}
