// A service that tracks how much of one winery's wine may carry each protected name. NOTES.md lists
// what must always hold, and `State.rules` in state.stet holds every change to it.

import cores
import settings
import system
import server/auth
import server/config
import server/http
import server/members
import server/saved_state
import ./accounts
import ./harvest_routes
import ./name_routes
import ./owner
import ./plot_routes
import ./record_routes
import ./report_routes
import ./state { database, owner_role }
import ./tank_routes

fn add_routes(edit router: http.Router<Text>) {
  // A route that's added later can't be left open to strangers by mistake.
  claim before http.Router.adds(_, route, _) {
    route.entry is :credential | :staff
      or route.text == "POST /login"
      or route.text == "GET /healthz"
  }

  accounts.add_routes(edit router)
  plot_routes.add_routes(edit router)
  name_routes.add_routes(edit router)
  harvest_routes.add_routes(edit router)
  tank_routes.add_routes(edit router)
  record_routes.add_routes(edit router)
  report_routes.add_routes(edit router)
  router.health("/healthz", () => true)
}

fn sign_in(request: http.SignInRequest) -> auth.SignIn<Text> {
  members.identify_caller(request, database.members())
}

// Not every record can be voided, so a retry has to be recognized however late it comes. Keys that
// are kept for good can't be capped, or a busy hand would one day be refused for good.
const store_options = saved_state.Options {
  idempotency_key_ttl: forever,
  max_idempotency_keys_per_caller: system.no_limit,
}

fn main() {
  system.private_file_modes()  // so that this machine's other users can't read what it saves
  host = settings.host("HOST") else "127.0.0.1"
  port = settings.port("PORT") else 8080
  http_config = http.Config { max_body: 65_536, logged_params: ["id"], staff_role: owner_role }

  // Check the settings first, since opening the data may upgrade it, and that can't be undone.
  http_config.validate(host)
  with saved_state.Store = database.open(store_options) {
    owner.appoint_from_env()
    cores.each(config.core_count(port), _ => {
      http.serve(
        host,
        port,
        http_config,
        sign_in,
        http.coded_errors,
        add_routes,
        store: database.upkeep(),
      )
    })
  }
}
