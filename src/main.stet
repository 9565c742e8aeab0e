// The Lift Permit Desk checks crane lifts against their owners' capacity tables, and collects their
// approvals. NOTES.md lists what must always hold, and `State.rules` in state/rules.stet enforces
// it on every change.

import cores
import settings
import system
import server/config
import server/http
import server/saved_state
import ./access
import ./cranes
import ./people
import ./permits
import ./privacy
import ./settling { CertainThrough, CertainThroughCell }
import ./state { admin_id, database }

fn add_routes(edit router: http.Router<Text>) {
  people.add_routes(edit router)
  cranes.add_routes(edit router)
  permits.add_routes(edit router)
  router.health("/healthz", () => true)
}

fn main() {
  system.private_file_modes()  // so that this machine's other users can't read what it saves
  host = settings.host("HOST") else "127.0.0.1"
  port = settings.port("PORT") else 8080
  admin_token = config.token_from_env("ADMIN_TOKEN", admin_id)

  // There are no `logged_params`, since a caller can put a token in a path. Each route logs its id
  // or name once the change is saved.
  http_config = http.Config { max_body: 65_536, staff_role: access.admin_rank }

  // Check the settings first, since opening the data may upgrade it, and that can't be undone.
  http_config.validate(host)
  with saved_state.Store = database.open(), CertainThrough = CertainThroughCell.new() {
    cores.each(config.core_count(port), _ => {
      http.serve(
        host,
        port,
        http_config,
        request => access.sign_in(admin_token, request),
        http.coded_errors,
        add_routes,
        store: database.upkeep(),
      )
    })
  }
}
