import error

const north = Trial {
  name: "North field",
  traits: [
    Trait { name: "height", min: 0, max: 300 },
    Trait { name: "health", min: 1, max: 9, whole_numbers: true },
  ],
  rows: [],
}

fn marks_in(text: Str) -> List<Mark> { json.decode<Sheet>(text).marks(north) }

fn faulty_field(text: Str) -> Text? {
  sheet = json.try_decode<Sheet>(text) else panic("the test's JSON is a sheet")
  _ = sheet.marks(north) catch e { return error.field_of(e) }
  none
}

test "marks come back in the order of the trial's traits" {
  expect marks_in(`{"values":{"health":9,"height":0.25}}`) == [:value(0.25), :value(9)]
  expect marks_in(`{"values":{"health":1},"reasons":{"height":"damaged"}}`)
    == [:reason(:damaged), :value(1)]
}

test "each trait needs a value or a reason, and not both" {
  expect faulty_field(`{"values":{"height":80}}`) == "values.health"
  expect faulty_field(`{"values":{"height":80,"health":5},"reasons":{"height":"dead"}}`)
    == "values.height"
}

test "a value has to be on its trait's scale" {
  expect faulty_field(`{"values":{"height":300.01,"health":5}}`) == "values.height"
  expect faulty_field(`{"values":{"height":80,"health":0}}`) == "values.health"
  expect faulty_field(`{"values":{"height":80,"health":5.5}}`) == "values.health"
}

test "an unknown trait is refused" {
  expect faulty_field(`{"values":{"height":80,"health":5,"yield":1}}`) == "values"
  expect faulty_field(`{"values":{"height":80,"health":5},"reasons":{"yield":"dead"}}`) == "reasons"
}
