// The Upload Quarantine Desk: it takes files from the public, screens them against the security
// officers' rules, and serves staff the ones that pass. NOTES.md lists what must always hold.

import cores
import settings
import system
import server/attachments
import server/auth
import server/blobs
import server/config
import server/http
import server/members
import server/saved_state
import ./accounts
import ./catches
import ./downloads
import ./exceptions
import ./files
import ./roles { Role }
import ./rulebook
import ./screening
import ./state { database }
import ./uploads

// No other route sends a stored file, so none can skip the check that this one makes.
claim never uses blobs.send_concatenated except [downloads.download]

fn add_routes(edit router: http.Router<Text>) {
  accounts.add_routes(edit router)
  catches.add_routes(edit router)
  downloads.add_routes(edit router)
  exceptions.add_routes(edit router)
  files.add_routes(edit router)
  rulebook.add_routes(edit router)
  uploads.add_routes(edit router)
  screening.add_jobs(edit router)
  router.health("/healthz", () => true)
}

fn sign_in(request: http.SignInRequest) -> auth.SignIn<Text> {
  members.identify_caller(request, database.members())
}

fn main() {
  system.private_file_modes()  // so that this machine's other users can't read what it saves
  host = settings.host("HOST") else "127.0.0.1"
  port = settings.port("PORT") else 8080
  sender_quota = settings.size("SENDER_QUOTA", :binary, 1, system.no_limit, unit: 1) else (16 << 30)
  store_options = saved_state.Options {
    files: attachments.Options { max_bytes_per_owner: sender_quota },
  }

  http_config = http.Config {
    max_body: 65_536,
    staff_role: Role.officer.rank,
    logged_params: ["id"],  // The log shows each write's :id, so it mustn't be a secret.
  }

  // Check the settings first, since opening the data may upgrade it, and that can't be undone.
  http_config.validate(host)
  with saved_state.Store = database.open(store_options) {
    members.add_admin_from_env("ADMIN_NAME", "ADMIN_PASSWORD", database, role: Role.admin.rank)
    cores.each(config.core_count(port), _ => {
      http.serve(
        host,
        port,
        http_config,
        sign_in,
        http.coded_errors,
        add_routes,
        store: database.upkeep(),
      )
    })
  }
}
