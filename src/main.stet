// A service that leads a scorer through a field of coded plots, and notices when the answers have
// slipped by a plot or a row. NOTES.md lists the rules that must always hold.

import cores
import settings
import system
import server/account
import server/auth
import server/config
import server/http
import server/members
import server/private_rows
import server/saved_state
import ./access
import ./accounts
import ./scoring
import ./state { database }
import ./trials
import ./walks

// These are the only ways to look inside a stored row.
claim never uses private_rows.read_as except [
  access.breeder,
  access.open_for_scorer,
  state.State.rules,
]

// Only the route that asks for the join code signs anyone up.
claim never uses account.sign_up_with_rules except [accounts.join]
claim never uses members.add_account

// The join code's text is only measured and compared.
claim never uses settings.Secret.expose except [
  access.SignUp.from_settings,
  access.SignUp.require_code,
]

fn add_routes(edit router: http.Router<Text>) {
  accounts.add_routes(edit router)
  trials.add_routes(edit router)
  walks.add_routes(edit router)
  scoring.add_routes(edit router)
  router.health("/healthz", () => true)
}

fn sign_in(request: http.SignInRequest) -> auth.SignIn<Text> {
  members.identify_caller(request, database.members())
}

// HOSTS lists the names that the server answers to, and DATA is the folder for its data. If
// JOIN_CODE is set, signing up needs it.
fn main() {
  system.private_file_modes()  // so that this machine's other users can't read what it saves
  host = settings.host("HOST") else "127.0.0.1"
  port = settings.port("PORT") else 8080
  sign_up = access.SignUp.from_settings()

  http_config = http.Config {
    max_body: 65_536,
    logged_params: ["id"],  // The log shows each write's :id, so it mustn't be a secret.
  }

  // Check the settings first, since opening the data may upgrade it, and that can't be undone.
  http_config.validate(host)
  with saved_state.Store = database.open(), settings.Given = settings.give(sign_up) {
    cores.each(config.core_count(port), _ => {
      http.serve(
        host,
        port,
        http_config,
        sign_in,
        http.coded_errors,
        add_routes,
        store: database.upkeep(),
      )
    })
  }
}
