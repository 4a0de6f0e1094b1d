// A breeder adds trials, and lists them.
import server/scenarios { kill, start }
import ./fields { sample_json }
import ./scene { add_trial, sign_up, with_server }

with scenarios

test "a trial is saved, and survives a crash" {
  with_server(() => {
    ann = sign_up("ann")
    created = ann.post("/trials", sample_json)
    expect created.status() == 201 and created.int_at("plots") == 6

    kill()
    start([])
    expect ann.get("/trials").text_at("items.0.name") == "North field"
    expect ann.get("/trials/{created.text_at("id")}").text_at("rows.1.2.variety") == "Equinox"
  })
}

test "a faulty layout is refused, with the field that's at fault" {
  with_server(() => {
    refused = sign_up("ann").post("/trials", sample_json.replace("S202", "S101"))
    expect refused.status() == 400 and refused.text_at("field") == "rows[1][1].stake"
  })
}

test "trials are listed a page at a time, with 1 to 200 on a page" {
  with_server(() => {
    ann = sign_up("ann")
    ids = List.filled_by(3, _ => add_trial(ann).id)
    first = ann.get("/trials?limit=2")
    expect first.int_at("items.size") == 2
    expect [0, 1].map(at => first.text_at("items.{at}.id")) == ids[..2]

    last = ann.get("/trials?limit=2&from={first.text_at("next").percent_encode()}")
    expect last.int_at("items.size") == 1 and last.text_at("items.0.id") == ids[2]
    expect not last.body.contains(`"next"`)
    expect [0, 201, 200].map(limit => ann.get("/trials?limit={limit}").status()) == [400, 400, 200]
  })
}
