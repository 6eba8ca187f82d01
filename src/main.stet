// Storm Snow Totals: turns mountain stations' readings into storms and buried surfaces.
// NOTES.md lists the rules that always hold, and README.md says how each is checked.

import cores
import settings
import system
import server/account
import server/config
import server/http
import server/private_rows
import server/saved_state
import ./access
import ./accounts
import ./boards
import ./keys
import ./measurements
import ./readings
import ./reports
import ./state { database }
import ./stations

// A saved row can only be read through src/access.stet, which says for whom, or by the rules.
claim never uses private_rows.read_as except [
  access.viewer_for,
  access.writer_for,
  state.State.rules,
]

// Nobody signs up but through the route that checks the join code.
claim never uses account.sign_up_with_rules except [accounts.join]

fn add_routes(edit router: http.Router<Text>) {
  accounts.add_routes(edit router)
  stations.add_routes(edit router)
  keys.add_routes(edit router)
  router.with(access.with_keys, group => {
    readings.add_routes(edit group)
    measurements.add_routes(edit group)
    boards.add_routes(edit group)
    reports.add_routes(edit group)
  })

  router.health("/healthz", () => true)
}

// HOSTS lists the names that the server answers to, and DATA is the folder for its data. JOIN_CODE,
// if it's set, is needed to sign up.
fn main() {
  system.private_file_modes()  // so that this machine's other users can't read what it saves
  host = settings.host("HOST") else "127.0.0.1"
  port = settings.port("PORT") else 8080
  joining = accounts.Joining { code: settings.secret("JOIN_CODE") }

  http_config = http.Config {
    max_body: 65_536,
    logged_params: ["id"],  // The log shows each write's :id, so it mustn't be a secret.
  }

  // Check the settings first, since opening the data may upgrade it, and that can't be undone.
  http_config.validate(host)
  with saved_state.Store = database.open(), settings.Given = settings.give(joining) {
    // Up to four cores serve requests. They share what's provided above, and each has its own
    // copy of anything that's created inside this call.
    cores.each(config.core_count(port), _ => {
      http.serve(
        host,
        port,
        http_config,
        access.sign_in,
        http.coded_errors,
        add_routes,
        store: database.upkeep(),
      )
    })
  }
}
