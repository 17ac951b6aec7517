// A store of book covers, which withholds placeholder pictures and borrows a related edition's
// cover only when that's safe. NOTES.md lists the rules that must always hold.

import cores
import settings
import system
import server/attachments
import server/config
import server/http
import server/rules
import server/saved_state
import ./access
import ./editions
import ./explanations
import ./membership
import ./merges
import ./overrides
import ./previews
import ./series
import ./serving
import ./state { database, operator_role }
import ./upgrades
import ./uploads
import ./works

// Each member's share of the disk. A supplier may have a cover for every book in print.
const file_quota = attachments.Options {
  max_bytes_per_owner: 200 << 30,
  max_files_per_owner: 2_000_000,
}

// A third route that sent pictures wouldn't have the claims of these two.
claim never uses attachments.show except [serving.send_cover, previews.send_preview]

fn add_routes(edit router: http.Router<Text>) {
  // Nor may a route get at a picture by reading its file in some other way.
  claim never uses files except [attachments.create, attachments.show, saved_state.Store]

  // Every change that a request makes has a caller, so none gets the upgrade's exception in
  // permissions.stet.
  claim never uses rules.no_caller

  membership.add_routes(edit router)
  series.add_routes(edit router)
  works.add_routes(edit router)
  editions.add_routes(edit router)
  merges.add_routes(edit router)
  uploads.add_routes(edit router)
  serving.add_routes(edit router)
  overrides.add_routes(edit router)
  explanations.add_routes(edit router)
  previews.add_routes(edit router)
  router.health("/healthz", () => true)
}

pub fn main() { run(file_quota) }

// The quota is a parameter so that a test can reach it.
fn run(quota: attachments.Options) {
  system.private_file_modes()  // so that this machine's other users can't read what it saves
  host = settings.host("HOST") else "127.0.0.1"
  port = settings.port("PORT") else 8080
  operator_key = access.operator_key()
  http_config = http.Config {
    max_body: 65_536,
    staff_role: operator_role,
    // These are logged as they were typed, so they leave out `member` and `key_id`, where a key may
    // be pasted by mistake.
    logged_params: ["id", "edition", "isbn", "source", "file"],
  }

  // Check the settings first, since opening the data may upgrade it, and that can't be undone.
  http_config.validate(host)
  with saved_state.Store = database.open(saved_state.Options { files: quota }) {
    upgrades.move_files()
    cores.each(config.core_count(port), _ => {
      http.serve(
        host,
        port,
        http_config,
        request => access.sign_in(request, operator_key),
        http.coded_errors,
        add_routes,
        store: database.upkeep(),
      )
    })
  }
}
