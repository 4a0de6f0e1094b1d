// These tests run the real server on a simulated network, disk and clock.
import json
import server/access_test { Customer }
import server/request_search
import server/scenarios { TestClient, anonymous, as_user, kill, start }

fn with_server(scenario: fn()) { scenarios.run(main, scenario) }

fn sign_up(name: Str) -> TestClient {
  as_user(name).with_login(anonymous().post("/join", "name={name}&password={name}+password", :form))
}

fn log_in(name: Str) -> TestClient {
  as_user(name)
    .with_login(anonymous().post("/login", "name={name}&password={name}+password", :form))
}

// The route is 101, 102, 103, 203, 202, 201.
const small_trial: Str = embed "../samples/small-trial.json"

test "a trial is saved, and survives a crash" with scenarios {
  with_server(() => {
    ann = sign_up("ann")
    created = ann.post("/trials", small_trial)
    expect created.status() == 201 and created.int_at("plots") == 6

    kill()
    start([])
    expect ann.get("/trials").text_at("items.0.name") == "North field"
    expect ann.get("/trials/{created.text_at("id")}").text_at("rows.1.2.variety") == "Equinox"
  })
}

test "a faulty layout is refused, with the field that's at fault" with scenarios {
  with_server(() => {
    refused = sign_up("ann").post("/trials", small_trial.replace("S202", "S101"))
    expect refused.status() == 400 and refused.text_at("field") == "rows[1][1].stake"
  })
}

test "a breeder assigns a walk to another member" with scenarios {
  with_server(() => {
    (ann, sam) = (sign_up("ann"), sign_up("sam"))
    path = "/trials/{ann.post("/trials", small_trial).text_at("id")}/walks"
    expect ann.post(path, `{"scorer":"sam"}`).status() == 201
    expect ann.post(path, `{"scorer":"ann"}`).status() == 400
    expect ann.post(path, `{"scorer":"nobody"}`).status() == 400
    expect sam.post(path, `{"scorer":"ann"}`).status() == 404
    expect ann.get(path).int_at("items.size") == 1 and sam.get(path).status() == 404
  })
}

// The tests below find each route by themselves, starting from the requests that this makes.
fn set_up_customer(name: Str) -> Customer {
  (breeder, spare) = (sign_up(name), log_in(name))
  scorer = sign_up("{name}-scorer")
  trial_id = breeder.post("/trials", small_trial.replace("North", name)).text_at("id")
  _ = breeder.post(
    "/trials/{trial_id}/walks",
    json.object().put("scorer", "{name}-scorer").finish(),
  )
  Customer {
    people: [breeder, scorer],
    leavers: [(spare, spare.new_request("POST", "/logout", ""))],
  }
}

test "each route keeps breeders apart" with scenarios {
  set_time_limit(5m)

  // Any member can be asked to score, by their name.
  access_test.run(with_server, set_up_customer, [:shared_input("POST /trials/:id/walks", "scorer")])
}

test "no sequence of requests breaks a rule" (seed: request_search.Seed) with scenarios {
  request_search.run(with_server, seed, set_up_customer)
}
