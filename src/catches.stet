// What a rule has caught, and who already has those files.
import error
import json { Json }
import server/http { Request }
import server/verbs { Verbs }
import ./files { DownloaderView, FileView }
import ./paging { Paging }
import ./report_spec
import ./roles { Officer }
import ./screener { Finding }
import ./state { Contents, File, Rule, State, are_bytes_of, database, is_report_on }

pub fn add_routes(edit router: http.Router<Text>) { router.read("GET /rules/:id/catches", list) }

data Catch is Json { file: FileView, finding: Finding, downloaded_by: List<DownloaderView> }

// The list is complete only if `pending`, the number of files still to be screened, is 0.
data Catches { pending: Int, items: List<Catch>, next: Text? }
Catches is Json { writes_null = true }

fn list(_: Officer, request: Request, id: Str, wanted: Paging) -> Catches {
  database.read(request, state => {
    if not state.has_rule(id) { fail error.not_found() }
    caught = state.files.all_with_key(it => it.caught_by, id)
    page = caught.page(wanted.from, wanted.limit, (file_id, file) => {
      finding = file.findings().first_where(finding => finding.rule == id)
        else panic("a file is indexed by its findings")
      Catch {
        file: files.view(state, file_id, file),
        finding,
        downloaded_by: files.downloaders(state, file_id),
      }
    })

    pending = count_pending(state)
    Catches { pending, items: page.items, next: page.next }
  })
}

fn count_pending(state: State) -> Int {
  claim if result == 0 and state.is_valid() {
    every id: Text {
      if state.files.row(id) is some(file) { state.status(file) is not :pending }
    }
  }

  spec current = state.files.rows_with(it => it.screened, state.rules_version)
  proof pigeonhole(current.keys(), id => id, state.files.contents().keys())
  state.files.size() - state.files.count_by(it => it.screened, state.rules_version)
}

// A file that isn't pending has a finding for a rule, which puts it in the index of that rule's
// catches, if the rule catches its bytes. Otherwise it has one only if it's an archive.
pub proof fn catches_are_complete(
  state: State,
  file_id: Text,
  file: File,
  rule_id: Text,
  rule: Rule,
) {
  require state.is_valid() and identical(state.rulebook.row(rule_id), some(rule))
  require identical(state.files.row(file_id), some(file)) and state.status(file) is not :pending

  spec is_listed = file.is_caught_by(rule_id)
  claim any contents: Contents {
    are_bytes_of(file.content, contents.bytes)
      and if report_spec.catches(rule.looks_for, file.names(), contents.bytes) {
        is_listed
      } else {
        not is_listed or report_spec.is_archive(contents.bytes)
      }
  }

  prove every (id, wanted) in state.checks() { id != rule_id or identical(wanted, rule.looks_for) }
}

// Whatever a file has been renamed to, a rule lists it if someone has a copy whose name it catches.
pub proof fn downloaded_copies_stay_caught(
  state: State,
  file_id: Text,
  file: File,
  member: Text,
  name: Text,
  rule_id: Text,
  rule: Rule,
) {
  require state.is_valid() and identical(state.rulebook.row(rule_id), some(rule))
  require identical(state.files.row(file_id), some(file)) and state.status(file) is not :pending
  require state.downloads.row((file_id, member)) is some(row) and row.downloaded_as.has(name)

  claim file.is_caught_by(rule_id) or any contents: Contents {
    are_bytes_of(file.content, contents.bytes)
      and not report_spec.catches(rule.looks_for, [name], contents.bytes)
  }
}
