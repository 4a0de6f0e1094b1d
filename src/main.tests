// These tests run the real server on a simulated network, disk and clock.
import json
import tasks
import server/access_test { Customer }
import server/request_search
import server/scenarios { anonymous, as_user, kill, start }
import ./audit
import ./trial { Trial }
import ./scenes/fields { field_of, sample_json, sample_trial, true_heights }
import ./scenes/scene {
  Scene, add_trial, begin_walk, is_conflict, log_in, sign_up, times, with_server,
}
import ./scenes/walker { Walker, ratings, repeats }

test "a trial is saved, and survives a crash" with scenarios {
  with_server(() => {
    ann = sign_up("ann")
    created = ann.post("/trials", sample_json)
    expect created.status() == 201 and created.int_at("plots") == 6

    kill()
    start([])
    expect ann.get("/trials").text_at("items.0.name") == "North field"
    expect ann.get("/trials/{created.text_at("id")}").text_at("rows.1.2.variety") == "Equinox"
  })
}

test "a faulty layout is refused, with the field that's at fault" with scenarios {
  with_server(() => {
    refused = sign_up("ann").post("/trials", sample_json.replace("S202", "S101"))
    expect refused.status() == 400 and refused.text_at("field") == "rows[1][1].stake"
  })
}

test "a breeder assigns a walk to another member" with scenarios {
  with_server(() => {
    (ann, sam) = (sign_up("ann"), sign_up("sam"))
    path = "/trials/{add_trial(ann).id}/walks"
    expect ann.post(path, `{"scorer":"sam"}`).status() == 201
    expect ann.post(path, `{"scorer":"ann"}`).status() == 400
    expect ann.post(path, `{"scorer":"nobody"}`).status() == 400
    expect sam.post(path, `{"scorer":"ann"}`).status() == 404
    expect ann.get(path).int_at("items.size") == 1 and sam.get(path).status() == 404
  })
}

test "a scorer is led up one row and down the next, between two scans" with scenarios {
  with_server(() => {
    scene = begin_walk(scan_row_ends: false)
    expect scene.prompt().text_at("task") == "find" and scene.prompt().text_at("plot.code") == "101"
    expect scene.scan("S203").text_at("message") == "that stake is in row 2, column 3"
    expect scene.scan("101").status() == 400
    expect scene.scan("S101").text_at("traits.1.name") == "health"
    expect scene.rate(82).text_at("plot.code") == "102"
    expect scene.give_reason("empty").text_at("plot.code") == "103"
    expect scene.rate(70).json_at("plot") == `{"code":"203","row":2,"column":3,"heading":"down"}`
    expect scene.rate(88).text_at("plot.code") == "202"
    expect scene.rate(60).text_at("plot.code") == "201"
    expect scene.rate(96).text_at("task") == "scan"
    expect scene.scan("S201").text_at("task") == "done"
    expect scene.rate(96).text_at("error") == "walk_over"
  })
}

test "a scan has a stake, or says that there's none" with scenarios {
  with_server(() => {
    scene = begin_walk()
    expect scene.answer("scans", each("", `,"stake":"S101","stake_missing":true`)).status() == 400
    expect scene.report_no_stake().text_at("task") == "rate"
  })
}

test "only the walk's scorer can follow it" with scenarios {
  with_server(() => {
    scene = begin_walk()
    for other in [scene.breeder, sign_up("bo")] {
      expect other.get("/assignments/{scene.walk}").status() == 404
      expect other.post("/assignments/{scene.walk}/scans", `{"step":1,"stake":"S101"}`).status()
        == 404
    }
  })
}

test "a scorer can list their walks" with scenarios {
  with_server(() => {
    scene = begin_walk()
    listed = scene.scorer.get("/assignments")
    expect listed.text_at("items.0.id") == scene.walk
    expect listed.text_at("items.0.trial") == "North field"
      and listed.text_at("items.0.breeder") == "ann"
    expect scene.breeder.get("/assignments").int_at("items.size") == 0
  })
}

test "a check between finding a plot and rating it has the plot found again" with scenarios {
  with_server(() => {
    scene = begin_walk(field_of([70]))
    path = "/assignments/{scene.walk}"
    expect scene.scan("P1").int_at("step") == 2
    expect scene.scorer.post("{path}/checks", `{"step":2}`).int_at("step") > 2
    expect scene.order() == "find P1"
    for (kind, body) in [
      ("checks", `{"step":2}`),
      ("ratings", `{"step":2,"values":{"height":87}}`),
    ] {
      refused = scene.scorer.post("{path}/{kind}", body)
      expect refused.status() == 409 and refused.text_at("error") == "wrong_step"
    }

    finding = scene.prompt()
    expect scene.ask_for_check().body == finding.body
    expect scene.scan("P2").text_at("error") == "wrong_plot"

    var walker = Walker {}
    expect walker.walk_to(scene, "rate P2") == ["rate P1", "rate P2"]
    delivered = scene.table()
    expect delivered.json_at("plots.0.cells.0") == `{"value":87.00}`
    expect delivered.int_at("plots.0.entry") == 1
      and delivered.text_at("plots.0.basis") == "scanned"
    expect scene.event_kinds() == ["arrived", "check_opened", "arrived", "rated"]
    expect scene.history().text_at("events.1.cause") == "asked"
  })
}

// Follows the prompts through two rows of six with no slip, up to `last`. Returns them, from the
// current one.
fn Scene.follow_to(self, last: Str) -> List<Text> {
  var walker = Walker {}
  [@order()] + walker.walk_to(self, last)
}

fn Scene.expect_shut_out(self, step: Int) {
  expect @assigned().is_empty() and @prompt().status() == 404
  for (kind, fields) in [
    ("scans", `,"stake":"P1"`),
    ("ratings", `,"values":{"height":87}`),
    ("checks", ""),
  ] {
    expect @scorer.post("/assignments/{@walk}/{kind}", "\{\"step\":{step}{fields}}").status() == 404
  }
}

test "a walk that's handed over leaves its old scorer, and goes to the new one" with scenarios {
  with_server(() => {
    sam = begin_walk(field_of([6, 6]), scan_row_ends: false)
    kim = sam.seen_by(sign_up("kim"))
    listed = sam.listed_walk()
    expect sam.hand_over("kim").status() == 204 and kim.assigned() == [kim.walk]
    sam.expect_shut_out(kim.prompt().int_at("step"))
    expect kim.follow_to("done") == [Text("find P1")] + ratings(1, 12) + ["scan", "done"]
    expect kim.table().text_at("scorer") == "kim"
    expect kim.listed_walk() == listed.replace(`"scorer":"sam"`, `"scorer":"kim"`)
    expect ["event", "from", "to"].map(field => kim.history().text_at("events.0.{field}"))
      == ["handed_over", "sam", "kim"]
  })
}

test "the new scorer finds the plot where the work goes on, even after a restart" with scenarios {
  with_server(() => {
    sam = begin_walk(field_of([6, 6]), scan_row_ends: true)
    kim = sam.seen_by(sign_up("kim"))
    _ = sam.follow_to("rate P7")
    expect sam.hand_over("kim").status() == 204

    kill()
    start([])
    expect kim.follow_to("done") == [Text("find P7")] + ratings(7, 12) + ["scan", "done"]
    kim.expect_complete(true_heights(12))
    for plot in 1..=12 { expect kim.line(plot).1 == plot }
    expect kim.table().text_at("plots.6.basis") == "scanned"
    expect kim.told("rated", "scorer") == times(6, "sam") + times(6, "kim")
    expect kim.listed_walk().contains(`"scan_row_ends":true`)
  })
}

test "naming the present scorer changes nothing, and a new one has to find their plot again"
    with scenarios {
  with_server(() => {
    sam = begin_walk(field_of([6, 6]))
    kim = sam.seen_by(sign_up("kim"))
    (prompt, told) = (sam.scan("P1"), sam.history())
    expect sam.order() == "rate P1" and prompt.int_at("step") == 2
    expect sam.hand_over("sam").status() == 204
    expect sam.prompt().body == prompt.body and sam.history().body == told.body

    expect sam.hand_over("kim").status() == 204
    expect kim.order() == "find P1" and kim.prompt().int_at("step") > 2
    expect is_conflict(kim.scan("P2"), "wrong_plot")
  })
}

test "a complete walk stays complete, and its new scorer takes the second looks" with scenarios {
  with_server(() => {
    sam = begin_walk(field_of([6, 6]), scan_row_ends: false)
    kim = sam.seen_by(sign_up("kim"))
    _ = sam.follow_to("done")
    expect sam.hand_over("kim").status() == 204 and kim.order() == "done"
    kim.expect_complete(true_heights(12))

    _ = kim.send_back(["P3"])
    expect kim.follow_to("done") == repeats([3]) + ["done"]
    expect kim.line(3) == (`{"value":61.00}`, 13, "replaced")
    expect kim.told("rated", "scorer") == times(12, "sam") + ["kim"]
    expect kim.events("rated")[2].contains(`"replaced_by":13`)
  })
}

test "a walk can be handed back" with scenarios {
  with_server(() => {
    sam = begin_walk(field_of([6, 6]), scan_row_ends: false)
    kim = sam.seen_by(sign_up("kim"))
    _ = sam.follow_to("done")
    _ = sam.send_back(["P4", "P9"])
    _ = sam.follow_to("find P9")
    step = sam.prompt().int_at("step")
    for name in ["kim", "sam"] { expect sam.hand_over(name).status() == 204 }
    expect sam.told("handed_over", "from") == ["sam", "kim"]
    expect sam.told("handed_over", "to") == ["kim", "sam"]
    expect sam.assigned() == [sam.walk] and sam.prompt().int_at("step") > step
    kim.expect_shut_out(sam.prompt().int_at("step"))
    expect sam.follow_to("done") == repeats([9]) + ["done"]
    expect sam.told("rated", "scorer") == times(14, "sam")
  })
}

test "a handover's refusals come in order, and change nothing" with scenarios {
  with_server(() => {
    sam = begin_walk(field_of([6, 6]))
    kim = sam.seen_by(sign_up("kim"))
    path = "/walks/{sam.walk}/hand-over"
    for other in [sam.scorer, kim.scorer] {
      for body in [`{"scorer":"kim"}`, `{"scorer":"nobody"}`, `{"scorer":7}`] {
        expect other.post(path, body).status() == 404
      }
    }

    for name in ["ann", "nobody", ""] { expect sam.hand_over(name).status() == 400 }
    _ = sam.close()
    for name in ["kim", "sam"] { expect is_conflict(sam.hand_over(name), "walk_over") }
    for name in ["ann", "nobody"] { expect sam.hand_over(name).status() == 400 }
    expect sam.table().text_at("scorer") == "sam" and sam.event_kinds() == ["closed"]
  })
}

test "a member whose name looks like an address can be assigned a walk, and handed one"
    with scenarios {
  with_server(() => {
    (ann, jo, other) = (sign_up("ann@farm.org"), sign_up("jo@example.com"), sign_up("jo@field"))
    scene = add_trial(ann, field_of([6, 6])).assign(jo)
    expect scene.order() == "find P1"

    expect scene.hand_over("jo@field").status() == 204
    expect scene.table().text_at("scorer") == "jo@field" and scene.prompt().status() == 404
    expect scene.seen_by(other).order() == "find P1"

    for (name, why) in [
      ("nobody@example.com", "a member's name"),
      ("ann@farm.org", "the breeder"),
    ] {
      body = json.object().put("scorer", name).finish()
      for refused in [ann.post("/trials/{scene.trial.id}/walks", body), scene.hand_over(name)] {
        expect refused.status() == 400 and refused.contains(why)
      }
    }
  })
}

test "whatever name a member could join with, they can be given a walk" (start: Text, end: Text)
    with scenarios {
  name = "{start.first_bytes(30)}{each("", "@", "jo@example.com")}{end.first_bytes(30)}"
  with_server(() => {
    sam = begin_walk(field_of([6, 6]))
    login = json.object().put("name", name).put("password", "a long password").finish()
    joined = anonymous().post("/join", login)
    if joined.status() != 200 { return }

    member = sam.seen_by(as_user("member").with_login(joined))
    path = "/trials/{sam.trial.id}/walks"
    expect sam.breeder.post(path, json.object().put("scorer", name).finish()).status() == 201
    expect sam.hand_over(name).status() == 204 and member.assigned().size == 2
  })
}

test "an old scorer who repeats an answer under its key isn't sent the stored prompt"
    with scenarios {
  with_server(() => {
    sam = begin_walk(field_of([6, 6]))
    _ = sign_up("kim")
    keyed = sam.scorer.with_header("Idempotency-Key", "first-scan-of-the-walk")
    (path, body) = ("/assignments/{sam.walk}/scans", `{"step":1,"stake":"P1"}`)
    for _ in 0..2 { expect keyed.post(path, body).text_at("task") == "rate" }
    _ = sam.hand_over("kim")
    expect keyed.post(path, body).status() == 404
  })
}

test "a slip that the old scorer leaves behind doesn't reach the table" with scenarios {
  with_server(() => {
    sam = begin_walk(field_of([6, 6]), scan_row_ends: true)
    kim = sam.seen_by(sign_up("kim"))
    var walker = Walker { slips_at: 3 }
    _ = walker.walk_to(sam, "rate P5")
    expect sam.hand_over("kim").status() == 204
    expect kim.event_kinds().last_items(2) == ["settled", "handed_over"]
    expect kim.events("settled")[0].contains(`"set_aside":[2,3,4]`)
    expect kim.table().text_at("plots.1.cells.0.reason") == "not_scored"

    expect kim.follow_to("done")
      == [Text("find P2")] + ratings(2, 6) + ["scan"] + ratings(7, 12) + ["scan", "done"]
    kim.expect_complete(true_heights(12))
    expect kim.told("rated", "scorer") == times(4, "sam") + times(11, "kim")
  })
}

test "a walk that's closed early has a reason wherever it has no value" with scenarios {
  with_server(() => {
    scene = begin_walk(scan_row_ends: false)
    _ = scene.scan("S101")
    _ = scene.rate(82)
    _ = scene.give_reason("empty")
    _ = scene.rate(70)
    expect scene.scorer.post("/walks/{scene.walk}/close", "").status() == 404
    for _ in 0..2 { expect scene.close().status() == 204 }

    expect scene.prompt().text_at("task") == "done"
      and scene.rate(88).text_at("error") == "walk_over"

    ended = scene.table()
    expect ended.text_at("status") == "closed"
    expect ended.json_at("plots.0.cells.0") == `{"value":82.00}`
    expect [1, 2, 3].map(stop => ended.text_at("plots.{stop}.cells.0.reason"))
      == ["empty", "unconfirmed", "not_scored"]
    expect scene.history().int_at("events.size") == 5
  })
}

test "the table and the history agree with what a careless scorer sent" (seed: u16) with scenarios {
  with_server(() => _ = audit.walk_and_audit(sign_up("ann"), sign_up("sam"), seed))
}

test "the audited walks reach every outcome and every reason" with scenarios {
  with_server(() => {
    (ann, sam) = (sign_up("ann"), sign_up("sam"))
    var seen = Set<Text>()
    for seed in 0..12 { seen.extend(audit.walk_and_audit(ann, sam, seed)) }
    for outcome in ["pending", "kept", "moved", "superseded", "set_aside"] {
      expect seen.has(outcome)
    }

    for reason in ["empty", "dead", "damaged", "unreachable", "unconfirmed", "not_scored"] {
      expect seen.has(audit.because(reason))
    }
  })
}

const first_rating = `{"step":2,"values":{"height":82,"health":5}}`

test "a rating that's sent three times at once counts once" with scenarios {
  with_server(() => {
    scene = begin_walk()
    _ = scene.scan("S101")
    statuses = simulate(only: [], () => {
      tasks.map_index(
        3,
        _ => scene.scorer.post("/assignments/{scene.walk}/ratings", first_rating).status(),
      )
    })

    expect statuses.sorted() == [200, 409, 409] and scene.prompt().text_at("plot.code") == "102"
  })
}

test "a rating that races with the closing of its walk is saved before it, or refused"
    with scenarios {
  with_server(() => {
    scene = begin_walk()
    _ = scene.scan("S101")
    (rated, closed) = simulate(
      only: [],
      () => tasks.all(
        () => scene.scorer.post("/assignments/{scene.walk}/ratings", first_rating),
        () => scene.close(),
      ),
    )

    expect closed.status() == 204 and scene.table().text_at("status") == "closed"
    expect (rated.status(), scene.history().int_at("events.size")) is (200, 3) | (409, 2)
  })
}

// This runs many times, with a crash, a power loss, a full disk or a failed sync at each write.
test "whatever fails, an acknowledged rating is kept, and a retry doesn't save it twice"
    with scenarios {
  with_server(() => {
    scene = begin_walk()
    _ = scene.scan("S101")
    path = "/assignments/{scene.walk}/ratings"
    reply = simulate(() => scene.scorer.post(path, first_rating))
    was_saved = scene.prompt().int_at("step") == 3
    if reply.end is :status(200) { expect was_saved }

    expect scene.scorer.post(path, first_rating).status() == if was_saved { 409 } else { 200 }
    expect scene.history().int_at("events.size") == 2
  })
}

test "a rating that races with a handover is saved under its own scorer's name, or refused"
    with scenarios {
  with_server(() => {
    sam = begin_walk(field_of([6, 6]))
    kim = sam.seen_by(sign_up("kim"))
    _ = sam.scan("P1")
    (rated, handed) = simulate(
      only: [],
      () => tasks.all(
        () => sam.scorer.post(
          "/assignments/{sam.walk}/ratings",
          `{"step":2,"values":{"height":87}}`,
        ),
        () => sam.hand_over("kim"),
      ),
    )

    expect handed.status() == 204 and rated.status() is 200 | 404
    was_saved = rated.status() == 200
    expect kim.told("rated", "scorer") == times(if was_saved { 1 } else { 0 }, "sam")
    expect kim.order() == if was_saved { "find P2" } else { "find P1" }
  })
}

test "handovers that race are recorded one after another" with scenarios {
  with_server(() => {
    sam = begin_walk(field_of([6, 6]))
    kim = sam.seen_by(sign_up("kim"))
    names = ["kim", "sam", "kim"]
    statuses = simulate(only: [], () => tasks.map_index(3, at => sam.hand_over(names[at]).status()))
    present = sam.table().text_at("scorer")
    expect statuses == [204, 204, 204]
    expect sam.told("handed_over", "from") + [present]
      == [Text("sam")] + sam.told("handed_over", "to")
    expect sam.assigned().size + kim.assigned().size == 1
    expect (kim.prompt().status() == 200) == (present == "kim")
  })
}

test "whatever fails, a handover is saved whole or not at all" with scenarios {
  with_server(() => {
    sam = begin_walk(field_of([6, 6]))
    kim = sam.seen_by(sign_up("kim"))
    _ = sam.follow_to("rate P3")
    (prompt, before) = (sam.prompt(), sam.event_kinds())
    reply = simulate(() => sam.hand_over("kim"))
    if sam.prompt().status() == 200 {
      expect reply.end is not :status(204)
      expect sam.prompt().body == prompt.body and sam.event_kinds() == before
    }

    expect sam.hand_over("kim").status() == 204 and kim.order() == "find P2"
    expect kim.event_kinds() == before + ["settled", "handed_over"]
  })
}

// The tests below find each route by themselves, starting from the requests that this makes.
fn set_up_customer(name: Str) -> Customer {
  layout = Trial { ..sample_trial(), name: "{name} field" }
  (breeder, scorer) = (sign_up(name), sign_up("{name}-scorer"))
  scene = add_trial(breeder, layout).assign(scorer, scan_row_ends: false)
  _ = scene.answer("scans", `,"stake":"S101","stake_missing":false`)
  _ = scene.answer("ratings", `,"reasons":{"height":"damaged","health":"damaged"}`)
  _ = scene.give_reason("empty")
  _ = scene.rate(70)
  _ = scene.ask_for_check()
  _ = scene.report_no_stake()
  _ = scene.scan("S103")
  _ = scene.answer("ratings", `,"reasons":{"height":"dead","health":"dead"}`)
  _ = scene.scan("S102")
  _ = scene.answer("ratings", `,"reasons":{"height":"unreachable","health":"unreachable"}`)
  _ = scene.send_back(["101"])

  // Someone else has the walk for a while, and leaves a second one when that's handed over.
  relief = sign_up("{name}-relief")
  for next in [relief, scorer] { _ = scene.hand_over(next.name) }
  second = add_trial(breeder, layout).assign(relief, scan_row_ends: false)
  to_scorer = json.object().put("scorer", scorer.name).finish()

  // The two swap roles, so that each of them has something in every list.
  _ = add_trial(scorer, layout).assign(breeder)
  spare = log_in(name)
  Customer {
    people: [breeder, scorer],
    leavers: [
      (spare, spare.new_request("POST", "/logout", "")),
      (relief, breeder.new_request("POST", "/walks/{second.walk}/hand-over", to_scorer)),
    ],
  }
}

test "each route keeps breeders apart" with scenarios {
  set_time_limit(5m)

  // Any member can be asked to score, by their name.
  access_test.run(with_server, set_up_customer, [
    :shared_input("POST /trials/:id/walks", "scorer"),
    :shared_input("POST /walks/:id/hand-over", "scorer"),
  ])
}

test "no sequence of requests breaks a rule" (seed: request_search.Seed) with scenarios {
  request_search.run(with_server, seed, set_up_customer)
}
