// The Upload Quarantine Desk: it takes files from the public, screens them against the security
// officers' rules, and serves staff the ones that pass. NOTES.md lists what must always hold.

import cores
import settings
import system
import server/auth
import server/config
import server/http
import server/members
import server/saved_state
import ./accounts
import ./catches
import ./downloads
import ./exceptions
import ./files
import ./quota { Quota }
import ./roles { Role }
import ./rulebook
import ./screening
import ./state { database }
import ./storage/erasing
import ./storage/marks
import ./storage/reading
import ./storage/vault { Vault }
import ./uploads
import ./verdict

// No other route reads a stored file, so none can skip the check that `download` makes.
claim never uses reading.read_in_order except [downloads.download]

// Only a screening gets a piece's bytes before they've been verified.
claim never uses reading.PieceReader.new except [
  reading.read_in_order,
  reading.FileReader.new,
  verdict.feed_piece,
]

// Only a screening reads a file from any offset, which it does to unpack it.
claim never uses reading.FileReader.new except [verdict.Verdict.new]

fn add_routes(edit router: http.Router<Text>) {
  accounts.add_routes(edit router)
  catches.add_routes(edit router)
  downloads.add_routes(edit router)
  exceptions.add_routes(edit router)
  files.add_routes(edit router)
  rulebook.add_routes(edit router)
  uploads.add_routes(edit router)
  marks.add_jobs(edit router)
  screening.add_jobs(edit router)
  erasing.add_jobs(edit router)
  router.health("/healthz", () => true)
}

fn sign_in(request: http.SignInRequest) -> auth.SignIn<Text> {
  members.identify_caller(request, database.members())
}

fn main() {
  system.private_file_modes()  // so that this machine's other users can't read what it saves
  host = settings.host("HOST") else "127.0.0.1"
  port = settings.port("PORT") else 8080
  sender_quota = settings.size("SENDER_QUOTA", :binary, 1, system.no_limit, unit: 1) else (16 << 30)
  data_folder = settings.path("DATA") else "data"
  vault = Vault { folder: "{data_folder}/pieces" }
  http_config = http.Config {
    max_body: 65_536,
    staff_role: Role.officer.rank,
    logged_params: ["id"],  // The log shows each write's :id, so it mustn't be a secret.
  }

  // Check the settings first, since opening the data may upgrade it, and that can't be undone.
  http_config.validate(host)
  with saved_state.Store = database.open(),
      settings.Given = settings.give(vault),
      settings.Given = settings.give(Quota { bytes_per_sender: sender_quota }) {
    vault.make_folder()
    marks.settle_all(vault)
    screening.sweep_after_upgrade()
    members.add_admin_from_env("ADMIN_NAME", "ADMIN_PASSWORD", database, role: Role.admin.rank)
    cores.each(config.core_count(port), _ => {
      http.serve(
        host,
        port,
        http_config,
        sign_in,
        http.coded_errors,
        add_routes,
        store: database.upkeep(),
      )
    })
  }
}
