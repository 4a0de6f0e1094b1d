const height = Trait { name: "height", min: 0, max: 300 }

fn trial_of(take rows: List<List<Plot>>, take traits: List<Trait> = [height]) -> Trial {
  Trial { name: "North field", traits, rows }
}

fn plot(code: Label) -> Plot { Plot { code } }

fn faulty_field(trial: Trial) -> Text? {
  trial.validate() catch e { return error.field_of(e) }
  none
}

test "rows may differ in length, but each needs a plot" {
  expect faulty_field(trial_of([[plot("1"), plot("2")], [plot("3")]])) is none
  expect faulty_field(trial_of([[plot("1")], []])) == "rows[1]"
  expect faulty_field(trial_of([])) == "rows"
}

test "a trial has at most 5,000 plots" {
  expect faulty_field(trial_of([List.filled_by(5_000, i => plot("{i}"))])) is none
  expect faulty_field(trial_of([List.filled_by(5_001, i => plot("{i}"))])) == "rows"
}

test "a code or a barcode names only one plot" {
  expect faulty_field(trial_of([[plot("1")], [plot("1")]])) == "rows[1][0].code"
  expect faulty_field(trial_of([[plot("1"), Plot { code: "2", stake: "1" }]])) == "rows[0][1].stake"
}

test "an earlier measurement is of one of the traits" {
  measured = Plot { code: "1", earlier: Map.of_pairs([("hieght", 40)]) }
  expect faulty_field(trial_of([[measured]])) == "rows[0][0].earlier"
}

test "traits have different names and usable ranges" {
  rows: List<List<Plot>> = [[plot("1")]]
  expect faulty_field(trial_of(rows, [])) == "traits"
  expect faulty_field(trial_of(rows, [height, height])) == "traits[1].name"
  expect faulty_field(trial_of(rows, [Trait { ..height, max: 0 }])) == "traits[0].max"
  expect faulty_field(trial_of(rows, [Trait { ..height, max: 0.5, whole_numbers: true }]))
    == "traits[0].whole_numbers"
}
