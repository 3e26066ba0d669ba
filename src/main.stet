// A service that splits square-wave voltammetry files into forward, reverse and difference
// currents. Nobody signs in. NOTES.md has the rules that must always hold.

import cores
import error
import settings
import system
import server/attachments
import server/auth
import server/config
import server/http
import server/saved_state
import server/saved_state_disk
import ./api
import ./downloads
import ./pages
import ./state { database }

fn add_routes(edit router: http.Router<()>) {
  api.add_routes(edit router)
  downloads.add_routes(edit router)
  pages.add_routes(edit router)
  router.health("/healthz", () => true)
}

fn answer_failure(request: http.Request, failure: error.Error) -> http.Response {
  if request.path.starts_with("/api/") {
    http.coded_errors(request, failure)
  } else {
    pages.error_page(failure)
  }
}

// All the files belong to the one lab, so the disk's size is their only quota.
const store_options = saved_state.Options {
  files: attachments.Options {
    max_bytes_per_owner: system.no_limit,
    max_files_per_owner: 1_000_000,
  },
}

// HOSTS lists the names that the server answers to, and DATA is the folder for its data.
fn main() {
  system.private_file_modes()  // so that this machine's other users can't read what it saves
  host = settings.host("HOST") else "127.0.0.1"
  port = settings.port("PORT") else 8080
  http_config = http.Config { max_body: 65_536 }

  // Check the settings first, since opening the data may upgrade it, and that can't be undone.
  http_config.validate(host)
  with saved_state.Store = saved_state_disk.open(database, store_options) {
    cores.each(config.core_count(port), _ => {
      http.serve(
        host,
        port,
        http_config,
        auth.no_sign_in,
        answer_failure,
        add_routes,
        store: database.upkeep(),
      )
    })
  }
}
