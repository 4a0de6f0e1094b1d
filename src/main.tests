// These tests find every route by themselves, and try it on the real server. The scenes about each
// subject are in scenes/.
import json
import server/access_test { Customer }
import server/request_search
import server/scenarios
import ./trial { Trial }
import ./scenes/fields { sample_trial }
import ./scenes/scene { add_trial, log_in, sign_up, with_server }

// The tests start from the requests that this makes.
fn set_up_customer(name: Str) -> Customer {
  layout = Trial { ..sample_trial(), name: "{name} field" }
  (breeder, scorer) = (sign_up(name), sign_up("{name}-scorer"))
  scene = add_trial(breeder, layout).assign(scorer, scan_row_ends: false)
  _ = scene.answer("scans", `,"stake":"S101","stake_missing":false`)
  _ = scene.give_reason("damaged")
  _ = scene.give_reason("empty")
  _ = scene.rate(70)
  _ = scene.ask_for_check()
  _ = scene.report_no_stake()
  _ = scene.scan("S103")
  _ = scene.give_reason("dead")
  _ = scene.scan("S102")
  _ = scene.give_reason("unreachable")
  _ = scene.send_back(["101"])

  // Someone else has the walk for a while, and leaves a second one when that's handed over.
  relief = sign_up("{name}-relief")
  for next in [relief, scorer] { _ = scene.hand_over(next.name) }
  second = add_trial(breeder, layout).assign(relief, scan_row_ends: false)
  to_scorer = json.object().put("scorer", scorer.name).finish()

  // The two swap roles, so that each of them has something in every list.
  _ = add_trial(scorer, layout).assign(breeder)
  spare = log_in(name)
  Customer {
    people: [breeder, scorer],
    leavers: [
      (spare, spare.new_request("POST", "/logout", "")),
      (relief, breeder.new_request("POST", "/walks/{second.walk}/hand-over", to_scorer)),
    ],
  }
}

test "each route keeps breeders apart" with scenarios {
  set_time_limit(5m)

  // Any member can be asked to score, by their name.
  access_test.run(with_server, set_up_customer, [
    :shared_input("POST /trials/:id/walks", "scorer"),
    :shared_input("POST /walks/:id/hand-over", "scorer"),
  ])
}

test "no sequence of requests breaks a rule" (seed: request_search.Seed) with scenarios {
  request_search.run(with_server, seed, set_up_customer)
}
