// These tests run the real server on a simulated network, disk and clock.
import json
import server/access_test { Customer }
import server/request_search
import server/scenarios
import ./audit
import ./trial { Trial }
import ./scenes/fields { sample_trial }
import ./scenes/scene { add_trial, log_in, sign_up, with_server }

test "the table and the history agree with what a careless scorer sent" (seed: u16) with scenarios {
  with_server(() => _ = audit.walk_and_audit(sign_up("ann"), sign_up("sam"), seed))
}

test "the audited walks reach every outcome and every reason" with scenarios {
  with_server(() => {
    (ann, sam) = (sign_up("ann"), sign_up("sam"))
    var seen = Set<Text>()
    for seed in 0..12 { seen.extend(audit.walk_and_audit(ann, sam, seed)) }
    for outcome in ["pending", "kept", "moved", "superseded", "set_aside"] {
      expect seen.has(outcome)
    }

    for reason in ["empty", "dead", "damaged", "unreachable", "unconfirmed", "not_scored"] {
      expect seen.has(audit.because(reason))
    }
  })
}

// The tests below find each route by themselves, starting from the requests that this makes.
fn set_up_customer(name: Str) -> Customer {
  layout = Trial { ..sample_trial(), name: "{name} field" }
  (breeder, scorer) = (sign_up(name), sign_up("{name}-scorer"))
  scene = add_trial(breeder, layout).assign(scorer, scan_row_ends: false)
  _ = scene.answer("scans", `,"stake":"S101","stake_missing":false`)
  _ = scene.answer("ratings", `,"reasons":{"height":"damaged","health":"damaged"}`)
  _ = scene.give_reason("empty")
  _ = scene.rate(70)
  _ = scene.ask_for_check()
  _ = scene.report_no_stake()
  _ = scene.scan("S103")
  _ = scene.answer("ratings", `,"reasons":{"height":"dead","health":"dead"}`)
  _ = scene.scan("S102")
  _ = scene.answer("ratings", `,"reasons":{"height":"unreachable","health":"unreachable"}`)
  _ = scene.send_back(["101"])

  // Someone else has the walk for a while, and leaves a second one when that's handed over.
  relief = sign_up("{name}-relief")
  for next in [relief, scorer] { _ = scene.hand_over(next.name) }
  second = add_trial(breeder, layout).assign(relief, scan_row_ends: false)
  to_scorer = json.object().put("scorer", scorer.name).finish()

  // The two swap roles, so that each of them has something in every list.
  _ = add_trial(scorer, layout).assign(breeder)
  spare = log_in(name)
  Customer {
    people: [breeder, scorer],
    leavers: [
      (spare, spare.new_request("POST", "/logout", "")),
      (relief, breeder.new_request("POST", "/walks/{second.walk}/hand-over", to_scorer)),
    ],
  }
}

test "each route keeps breeders apart" with scenarios {
  set_time_limit(5m)

  // Any member can be asked to score, by their name.
  access_test.run(with_server, set_up_customer, [
    :shared_input("POST /trials/:id/walks", "scorer"),
    :shared_input("POST /walks/:id/hand-over", "scorer"),
  ])
}

test "no sequence of requests breaks a rule" (seed: request_search.Seed) with scenarios {
  request_search.run(with_server, seed, set_up_customer)
}
