// An exception excuses one rule for the files that have one SHA-256. Their findings stay on record,
// so granting or revoking one takes effect at once, with no new screening.
import error
import json { Json }
import server/http { Request, Response }
import server/verbs { Verbs }
import ./paging { Page, Paging }
import ./roles { Officer }
import ./state { Exception, Justification, author_name, database }

pub fn add_routes(edit router: http.Router<Text>) {
  router.read("GET /rules/:id/exceptions", list)
  router.write("POST /rules/:id/exceptions", grant)
  router.write("DELETE /rules/:id/exceptions/:sha256", revoke)
}

type Digest = Text where is_digest(it), "must be a SHA-256 in lower-case hex"

fn is_digest(text: Str) -> Bool {
  text.size == 64 and text.bytes.all(byte => byte is '0'..='9' | 'a'..='f')
}

data ExceptionView is Json { sha256: Text, reason: Text, granted_by: Text, granted_at: Moment }

fn view(sha256: Str, exception: Exception) -> ExceptionView {
  Exception { reason, granted_by, granted_at } = exception
  ExceptionView { sha256, reason, granted_by, granted_at }
}

fn list(_: Officer, request: Request, id: Str, wanted: Paging) -> Page<ExceptionView> {
  database.read(request, state => {
    if not state.has_rule(id) { fail error.not_found() }
    rows = state.exceptions.all().under(id)
    page = rows.page(wanted.from, wanted.limit, ((_, sha256), exception) => view(sha256, exception))
    Page { items: page.items, next: page.next }
  })
}

data NewException is Json { sha256: Digest, reason: Justification }

fn grant(officer: Officer, request: Request, id: Str, new: NewException) -> Response {
  database.write(request, officer, (state, tx) => {
    if not state.has_rule(id) { fail error.not_found() }
    if state.exceptions.has((id, new.sha256)) { fail error.conflict(code: "already_granted") }
    exception = Exception { reason: new.reason, granted_by: author_name(tx), granted_at: tx.now }
    state.exceptions.insert((id, new.sha256), exception)
    http.json_of(201, view(new.sha256, exception))
  })
}

fn revoke(officer: Officer, request: Request, id: Str, sha256: Str) -> Response {
  database.write(request, officer, (state, _) => {
    if not state.exceptions.has((id, sha256)) { fail error.not_found() }
    state.exceptions.remove((id, sha256))
    http.empty(204)
  })
}
