// What a rule has caught, and who already has those files.
import error
import json { Json }
import server/http { Request }
import server/verbs { Verbs }
import ./files { DownloaderView, FileView }
import ./paging { Paging }
import ./roles { Officer }
import ./screener { Finding }
import ./state { database }

pub fn add_routes(edit router: http.Router<Text>) { router.read("GET /rules/:id/catches", list) }

data Catch is Json { file: FileView, finding: Finding, downloaded_by: List<DownloaderView> }

// The list is complete only if `pending`, the number of files still to be screened, is 0.
data Catches { pending: Int, items: List<Catch>, next: Text? }
Catches is Json { writes_null = true }

fn list(_: Officer, request: Request, id: Str, wanted: Paging) -> Catches {
  database.read(request, state => {
    if not state.rulebook.has(id) { fail error.not_found() }
    caught = state.files.all_with_key(it => it.caught_by, id)
    page = caught.page(wanted.from, wanted.limit, (file_id, file) => {
      finding = file.findings().first_where(finding => finding.rule == id)
        else panic("a file is indexed by its findings")
      Catch {
        file: files.view(state, file_id, file),
        finding,
        downloaded_by: files.downloaders(state, file_id),
      }
    })

    pending = state.files.all_by(it => it.screened).before(state.rules_version).count()
    Catches { pending, items: page.items, next: page.next }
  })
}
