// These tests run the real server on a simulated network, disk and clock.
import json
import tasks
import server/access_test { Customer }
import server/request_search
import server/scenarios { anonymous, as_user, kill, start }
import ./audit
import ./trial { Trial }
import ./scenes/fields { field_of, sample_json, sample_trial }
import ./scenes/scene { add_trial, begin_walk, log_in, sign_up, with_server }
import ./scenes/walker { Walker }

test "a trial is saved, and survives a crash" with scenarios {
  with_server(() => {
    ann = sign_up("ann")
    created = ann.post("/trials", sample_json)
    expect created.status() == 201 and created.int_at("plots") == 6

    kill()
    start([])
    expect ann.get("/trials").text_at("items.0.name") == "North field"
    expect ann.get("/trials/{created.text_at("id")}").text_at("rows.1.2.variety") == "Equinox"
  })
}

test "a faulty layout is refused, with the field that's at fault" with scenarios {
  with_server(() => {
    refused = sign_up("ann").post("/trials", sample_json.replace("S202", "S101"))
    expect refused.status() == 400 and refused.text_at("field") == "rows[1][1].stake"
  })
}

test "a breeder assigns a walk to another member" with scenarios {
  with_server(() => {
    (ann, sam) = (sign_up("ann"), sign_up("sam"))
    path = "/trials/{add_trial(ann).id}/walks"
    expect ann.post(path, `{"scorer":"sam"}`).status() == 201
    expect ann.post(path, `{"scorer":"ann"}`).status() == 400
    expect ann.post(path, `{"scorer":"nobody"}`).status() == 400
    expect sam.post(path, `{"scorer":"ann"}`).status() == 404
    expect ann.get(path).int_at("items.size") == 1 and sam.get(path).status() == 404
  })
}

test "a scorer is led up one row and down the next, between two scans" with scenarios {
  with_server(() => {
    scene = begin_walk(scan_row_ends: false)
    expect scene.prompt().text_at("task") == "find" and scene.prompt().text_at("plot.code") == "101"
    expect scene.scan("S203").text_at("message") == "that stake is in row 2, column 3"
    expect scene.scan("101").status() == 400
    expect scene.scan("S101").text_at("traits.1.name") == "health"
    expect scene.rate(82).text_at("plot.code") == "102"
    expect scene.give_reason("empty").text_at("plot.code") == "103"
    expect scene.rate(70).json_at("plot") == `{"code":"203","row":2,"column":3,"heading":"down"}`
    expect scene.rate(88).text_at("plot.code") == "202"
    expect scene.rate(60).text_at("plot.code") == "201"
    expect scene.rate(96).text_at("task") == "scan"
    expect scene.scan("S201").text_at("task") == "done"
    expect scene.rate(96).text_at("error") == "walk_over"
  })
}

test "a scan has a stake, or says that there's none" with scenarios {
  with_server(() => {
    scene = begin_walk()
    expect scene.answer("scans", each("", `,"stake":"S101","stake_missing":true`)).status() == 400
    expect scene.report_no_stake().text_at("task") == "rate"
  })
}

test "only the walk's scorer can follow it" with scenarios {
  with_server(() => {
    scene = begin_walk()
    for other in [scene.breeder, sign_up("bo")] {
      expect other.get("/assignments/{scene.walk}").status() == 404
      expect other.post("/assignments/{scene.walk}/scans", `{"step":1,"stake":"S101"}`).status()
        == 404
    }
  })
}

test "a scorer can list their walks" with scenarios {
  with_server(() => {
    scene = begin_walk()
    listed = scene.scorer.get("/assignments")
    expect listed.text_at("items.0.id") == scene.walk
    expect listed.text_at("items.0.trial") == "North field"
      and listed.text_at("items.0.breeder") == "ann"
    expect scene.breeder.get("/assignments").int_at("items.size") == 0
  })
}

test "a check between finding a plot and rating it has the plot found again" with scenarios {
  with_server(() => {
    scene = begin_walk(field_of([70]))
    path = "/assignments/{scene.walk}"
    expect scene.scan("P1").int_at("step") == 2
    expect scene.scorer.post("{path}/checks", `{"step":2}`).int_at("step") > 2
    expect scene.order() == "find P1"
    for (kind, body) in [
      ("checks", `{"step":2}`),
      ("ratings", `{"step":2,"values":{"height":87}}`),
    ] {
      refused = scene.scorer.post("{path}/{kind}", body)
      expect refused.status() == 409 and refused.text_at("error") == "wrong_step"
    }

    finding = scene.prompt()
    expect scene.ask_for_check().body == finding.body
    expect scene.scan("P2").text_at("error") == "wrong_plot"

    var walker = Walker {}
    expect walker.walk_to(scene, "rate P2") == ["rate P1", "rate P2"]
    delivered = scene.table()
    expect delivered.json_at("plots.0.cells.0") == `{"value":87.00}`
    expect delivered.int_at("plots.0.entry") == 1
      and delivered.text_at("plots.0.basis") == "scanned"
    expect scene.event_kinds() == ["arrived", "check_opened", "arrived", "rated"]
    expect scene.history().text_at("events.1.cause") == "asked"
  })
}

test "a member whose name looks like an address can be assigned a walk, and handed one"
    with scenarios {
  with_server(() => {
    (ann, jo, other) = (sign_up("ann@farm.org"), sign_up("jo@example.com"), sign_up("jo@field"))
    scene = add_trial(ann, field_of([6, 6])).assign(jo)
    expect scene.order() == "find P1"

    expect scene.hand_over("jo@field").status() == 204
    expect scene.table().text_at("scorer") == "jo@field" and scene.prompt().status() == 404
    expect scene.seen_by(other).order() == "find P1"

    for (name, why) in [
      ("nobody@example.com", "a member's name"),
      ("ann@farm.org", "the breeder"),
    ] {
      body = json.object().put("scorer", name).finish()
      for refused in [ann.post("/trials/{scene.trial.id}/walks", body), scene.hand_over(name)] {
        expect refused.status() == 400 and refused.contains(why)
      }
    }
  })
}

test "whatever name a member could join with, they can be given a walk" (start: Text, end: Text)
    with scenarios {
  name = "{start.first_bytes(30)}{each("", "@", "jo@example.com")}{end.first_bytes(30)}"
  with_server(() => {
    sam = begin_walk(field_of([6, 6]))
    login = json.object().put("name", name).put("password", "a long password").finish()
    joined = anonymous().post("/join", login)
    if joined.status() != 200 { return }

    member = sam.seen_by(as_user("member").with_login(joined))
    path = "/trials/{sam.trial.id}/walks"
    expect sam.breeder.post(path, json.object().put("scorer", name).finish()).status() == 201
    expect sam.hand_over(name).status() == 204 and member.assigned().size == 2
  })
}

test "a walk that's closed early has a reason wherever it has no value" with scenarios {
  with_server(() => {
    scene = begin_walk(scan_row_ends: false)
    _ = scene.scan("S101")
    _ = scene.rate(82)
    _ = scene.give_reason("empty")
    _ = scene.rate(70)
    expect scene.scorer.post("/walks/{scene.walk}/close", "").status() == 404
    for _ in 0..2 { expect scene.close().status() == 204 }

    expect scene.prompt().text_at("task") == "done"
      and scene.rate(88).text_at("error") == "walk_over"

    ended = scene.table()
    expect ended.text_at("status") == "closed"
    expect ended.json_at("plots.0.cells.0") == `{"value":82.00}`
    expect [1, 2, 3].map(stop => ended.text_at("plots.{stop}.cells.0.reason"))
      == ["empty", "unconfirmed", "not_scored"]
    expect scene.history().int_at("events.size") == 5
  })
}

test "the table and the history agree with what a careless scorer sent" (seed: u16) with scenarios {
  with_server(() => _ = audit.walk_and_audit(sign_up("ann"), sign_up("sam"), seed))
}

test "the audited walks reach every outcome and every reason" with scenarios {
  with_server(() => {
    (ann, sam) = (sign_up("ann"), sign_up("sam"))
    var seen = Set<Text>()
    for seed in 0..12 { seen.extend(audit.walk_and_audit(ann, sam, seed)) }
    for outcome in ["pending", "kept", "moved", "superseded", "set_aside"] {
      expect seen.has(outcome)
    }

    for reason in ["empty", "dead", "damaged", "unreachable", "unconfirmed", "not_scored"] {
      expect seen.has(audit.because(reason))
    }
  })
}

const first_rating = `{"step":2,"values":{"height":82,"health":5}}`

test "a rating that's sent three times at once counts once" with scenarios {
  with_server(() => {
    scene = begin_walk()
    _ = scene.scan("S101")
    statuses = simulate(only: [], () => {
      tasks.map_index(
        3,
        _ => scene.scorer.post("/assignments/{scene.walk}/ratings", first_rating).status(),
      )
    })

    expect statuses.sorted() == [200, 409, 409] and scene.prompt().text_at("plot.code") == "102"
  })
}

test "a rating that races with the closing of its walk is saved before it, or refused"
    with scenarios {
  with_server(() => {
    scene = begin_walk()
    _ = scene.scan("S101")
    (rated, closed) = simulate(
      only: [],
      () => tasks.all(
        () => scene.scorer.post("/assignments/{scene.walk}/ratings", first_rating),
        () => scene.close(),
      ),
    )

    expect closed.status() == 204 and scene.table().text_at("status") == "closed"
    expect (rated.status(), scene.history().int_at("events.size")) is (200, 3) | (409, 2)
  })
}

// This runs many times, with a crash, a power loss, a full disk or a failed sync at each write.
test "whatever fails, an acknowledged rating is kept, and a retry doesn't save it twice"
    with scenarios {
  with_server(() => {
    scene = begin_walk()
    _ = scene.scan("S101")
    path = "/assignments/{scene.walk}/ratings"
    reply = simulate(() => scene.scorer.post(path, first_rating))
    was_saved = scene.prompt().int_at("step") == 3
    if reply.end is :status(200) { expect was_saved }

    expect scene.scorer.post(path, first_rating).status() == if was_saved { 409 } else { 200 }
    expect scene.history().int_at("events.size") == 2
  })
}

// The tests below find each route by themselves, starting from the requests that this makes.
fn set_up_customer(name: Str) -> Customer {
  layout = Trial { ..sample_trial(), name: "{name} field" }
  (breeder, scorer) = (sign_up(name), sign_up("{name}-scorer"))
  scene = add_trial(breeder, layout).assign(scorer, scan_row_ends: false)
  _ = scene.answer("scans", `,"stake":"S101","stake_missing":false`)
  _ = scene.answer("ratings", `,"reasons":{"height":"damaged","health":"damaged"}`)
  _ = scene.give_reason("empty")
  _ = scene.rate(70)
  _ = scene.ask_for_check()
  _ = scene.report_no_stake()
  _ = scene.scan("S103")
  _ = scene.answer("ratings", `,"reasons":{"height":"dead","health":"dead"}`)
  _ = scene.scan("S102")
  _ = scene.answer("ratings", `,"reasons":{"height":"unreachable","health":"unreachable"}`)
  _ = scene.send_back(["101"])

  // Someone else has the walk for a while, and leaves a second one when that's handed over.
  relief = sign_up("{name}-relief")
  for next in [relief, scorer] { _ = scene.hand_over(next.name) }
  second = add_trial(breeder, layout).assign(relief, scan_row_ends: false)
  to_scorer = json.object().put("scorer", scorer.name).finish()

  // The two swap roles, so that each of them has something in every list.
  _ = add_trial(scorer, layout).assign(breeder)
  spare = log_in(name)
  Customer {
    people: [breeder, scorer],
    leavers: [
      (spare, spare.new_request("POST", "/logout", "")),
      (relief, breeder.new_request("POST", "/walks/{second.walk}/hand-over", to_scorer)),
    ],
  }
}

test "each route keeps breeders apart" with scenarios {
  set_time_limit(5m)

  // Any member can be asked to score, by their name.
  access_test.run(with_server, set_up_customer, [
    :shared_input("POST /trials/:id/walks", "scorer"),
    :shared_input("POST /walks/:id/hand-over", "scorer"),
  ])
}

test "no sequence of requests breaks a rule" (seed: request_search.Seed) with scenarios {
  request_search.run(with_server, seed, set_up_customer)
}
