// A service that turns repeated scan reports into lasting findings with repair deadlines. NOTES.md
// lists the rules that must always hold, and README.md says what checks each of them.

import cores
import settings
import system
import server/config
import server/http
import server/saved_state
import ./access
import ./asking
import ./coverage
import ./deciding
import ./exception_requests
import ./exceptions
import ./findings
import ./keys
import ./machines
import ./overdue
import ./policy
import ./privacy
import ./reports
import ./state { database }

fn add_routes(edit router: http.Router<Text>) {
  keys.add_routes(edit router)
  machines.add_routes(edit router)
  policy.add_routes(edit router)
  reports.add_routes(edit router)
  findings.add_routes(edit router)
  exceptions.add_routes(edit router)
  asking.add_routes(edit router)
  deciding.add_routes(edit router)
  exception_requests.add_routes(edit router)
  overdue.add_routes(edit router)
  router.health("/healthz", () => true)
}

// A report may write 64 MiB of findings and history. It also writes their scanners' numbers and its
// lists of packages, which together are smaller than its body, and some of earlier scans' packages.
const store_options = saved_state.Options {
  max_change_bytes: (64 << 20) + reports.max_body + coverage.max_carried,
}

fn main() {
  system.private_file_modes()  // so that this machine's other users can't read what it saves
  host = settings.host("HOST") else "127.0.0.1"
  port = settings.port("PORT") else 8080
  admins = config.tokens_from_env("ADMIN_TOKENS")
  http_config = http.Config { max_body: 65_536, logged_params: ["id", "name"] }

  // Check the settings first, since opening the data may upgrade it, and that can't be undone.
  http_config.validate(host)
  with saved_state.Store = database.open(store_options) {
    cores.each(config.core_count(port), _ => {
      http.serve(
        host,
        port,
        http_config,
        request => access.sign_in(admins, request),
        http.coded_errors,
        add_routes,
        store: database.upkeep(),
      )
    })
  }
}
