// A service that merges pavement surveys into one condition line for each lane. NOTES.md lists the
// rules that must always hold, and README.md says what checks each of them.

import cores
import settings
import system
import server/attachments
import server/auth
import server/config
import server/http
import server/members
import server/saved_state
import server/saved_state_disk
import server/work_queue
import ./accounts
import ./line_api
import ./merges { Merges }
import ./privacy
import ./refusals
import ./route_api
import ./run_api
import ./state { State, admin_role, database }

// A run is removed only in a `write`, which isn't run again for a repeated Idempotency-Key.
claim before State.remove_run(_, _, _) inside saved_state.Database.write { true }

// A line is saved in one change, and the most fragmented has 4,000,000 spans.
const max_change_bytes = 256 << 20

// The uploaded files that each district may keep.
pub const room_for_files = attachments.Options {
  max_bytes_per_owner: 1 << 30,
  max_files_per_owner: 100_000,
}

fn add_routes(edit router: http.Router<Text>) {
  accounts.add_routes(edit router)
  route_api.add_routes(edit router)
  run_api.add_routes(edit router)
  line_api.add_routes(edit router)
  merges.add_workers(edit router)
  router.health("/healthz", () => true)
}

// A district's engineers get one share of the server between them.
fn sign_in(request: http.SignInRequest) -> auth.SignIn<Text> {
  members.identify_caller(request, database.members())
    .limit_by_tenant(member_id => database.state().district_of(member_id) else "")
}

fn main() { serve(room_for_files) }

pub fn serve(files: attachments.Options) {
  system.private_file_modes()  // so that this machine's other users can't read what it saves
  host = settings.host("HOST") else "127.0.0.1"
  port = settings.port("PORT") else 8080
  http_config = http.Config {
    max_body: 65_536,
    // While the store rewrites its log, any change may have to copy the lines that large merges
    // have just saved, which can take longer than the usual 250 ms.
    cpu: 2s,
    staff_role: admin_role,
    logged_params: ["id", "route", "name"],
  }

  // If a withdrawal's key were forgotten, its repeat would remove a newer run of that name.
  store_options = saved_state.Options { max_change_bytes, files, idempotency_key_ttl: forever }

  // Check the settings first, since opening the data may upgrade it, and that can't be undone.
  http_config.validate(host)
  with saved_state.Store = saved_state_disk.open(database, store_options),
      Merges = work_queue.new(merges.queue_capacity) {
    members.add_admin_from_env("ADMIN_NAME", "ADMIN_PASSWORD", database, admin_role)
    cores.each(config.core_count(port), _ => {
      http.serve(
        host,
        port,
        http_config,
        sign_in,
        refusals.respond,
        add_routes,
        store: database.upkeep(),
      )
    })
  }
}
