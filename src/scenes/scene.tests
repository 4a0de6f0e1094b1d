// The tests in this folder run the real server on a simulated network, disk and clock. Each has one
// subject, and sets its scene with these helpers.
import server/scenarios { TestClient, anonymous, as_user }
import ../main

pub fn with_server(scenario: fn()) { scenarios.run(main.main, scenario) }

pub fn sign_up(name: Str) -> TestClient {
  as_user(name).with_login(anonymous().post("/join", "name={name}&password={name}+password", :form))
}

pub fn log_in(name: Str) -> TestClient {
  as_user(name)
    .with_login(anonymous().post("/login", "name={name}&password={name}+password", :form))
}
