// The license application referral desk. NOTES.md lists what must always hold.
//
// Settings: ADMIN_TOKENS (name:token pairs, one for each administrator), HOST, PORT, HOSTS (the
// names that the server answers to) and DATA (the folder for its data).

import cores
import settings
import system
import server/config
import server/http
import server/saved_state
import server/slots
import ./access
import ./deadlines
import ./routes/accounts
import ./routes/agencies
import ./routes/applications
import ./routes/clerks
import ./routes/conflicts
import ./routes/endings
import ./routes/handover
import ./routes/holidays
import ./routes/lists
import ./routes/requests
import ./routes/reviews
import ./routes/rounds
import ./state { database }
import ./sweeps
import ./upgrade

fn add_routes(edit router: http.Router<Text>) {
  accounts.add_routes(edit router)
  agencies.add_routes(edit router)
  applications.add_routes(edit router)
  clerks.add_routes(edit router)
  conflicts.add_routes(edit router)
  endings.add_routes(edit router)
  handover.add_routes(edit router)
  holidays.add_routes(edit router)
  lists.add_routes(edit router)
  requests.add_routes(edit router)
  reviews.add_routes(edit router)
  rounds.add_routes(edit router)
  deadlines.add_job(edit router)
  sweeps.add_job(edit router)
  router.health("/healthz", () => true)
}

pub fn main() { serve(saved_state.Options {}) }

// A test passes smaller limits for the store.
pub fn serve(store_options: saved_state.Options) {
  system.private_file_modes()  // so that this machine's other users can't read what it saves
  host = settings.host("HOST") else "127.0.0.1"
  port = settings.port("PORT") else 8080
  http_config = http.Config { max_body: 512 << 10 }  // The largest application is 300 KB.

  // Check the settings first, since opening the data may upgrade it, and that can't be undone.
  http_config.validate(host)
  administrators = config.tokens_from_env("ADMIN_TOKENS")
  with saved_state.Store = database.open(store_options), slots.Slots = slots.SlotTable.new() {
    upgrade.run()
    cores.each(config.core_count(port), _ => {
      http.serve(
        host,
        port,
        http_config,
        request => access.sign_in(request, administrators),
        http.coded_errors,
        add_routes,
        store: database.upkeep(),
      )
    })
  }
}
