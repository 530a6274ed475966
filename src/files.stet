// The routes for stored files. Staff see a file's status, and only officers see why.
import error
import json { Json }
import server/http { Request, Response, SignedIn }
import server/saved_state { Tx }
import server/verbs { Verbs }
import ./file_name { FileName }
import ./paging { Page, PageSize }
import ./proofs/renaming { only_extensions_matter }
import ./roles { Officer }
import ./screener { Finding }
import ./screening
import ./state { Downloader, File, State, Status, database }
import ./storage/erasing

pub fn add_routes(edit router: http.Router<Text>) {
  router.read("GET /files", list)
  router.read("GET /files/:id", show)
  router.write("DELETE /files/:id", delete)

  // An archive's evidence can take 130 MB as JSON, under the largest rulebook. A rename saves all
  // of it again, since it's in the file's row.
  router.with(http.Options { cpu: 10s, memory: 1 << 30 }, group => {
    group.read("GET /files/:id/evidence", show_evidence)
    group.write("PUT /files/:id/name", rename)
  })
}

// `sha256` is none until the file is first screened.
pub data FileView {
  id: Text,
  name: Text,
  sent_as: Text,
  size: Int,
  sha256: Text?,
  received_at: Moment,
  status: Status,
}

pub FileView is Json { writes_null = true }

pub fn view(state: State, id: Str, file: File) -> FileView {
  FileView {
    id,
    name: file.name,
    sent_as: file.sent_as(),
    size: file.size(),
    sha256: file.screening?.report.sha256,
    received_at: file.received_at,
    status: state.status(file),
  }
}

data Wanted is http.Query { status: Status?, from: Text = "", limit: PageSize = 50 }

fn list(_: SignedIn<Text>, request: Request, wanted: Wanted) -> Page<FileView> {
  Wanted { status, from, limit } = wanted
  database.read(request, state => {
    page = match status {
      none => state.files.all().page(from, limit, (id, file) => view(state, id, file))
      some(:pending) => {
        stale = state.files.all_by(it => it.screened).before(state.rules_version)
        stale.page(from, limit, (id, file) => view(state, id, file))
      }
      some(verdict) => {
        current = state.files.all_with_key(it => it.screened, state.rules_version)
        current.page(from, limit, (id, file) => {
          if state.status(file) == verdict { view(state, id, file) } else { none }
        })
      }
    }

    Page { items: page.items, next: page.next }
  })
}

fn show(_: SignedIn<Text>, request: Request, id: Str) -> FileView {
  database.read(request, state => view(state, id, error.found(state.files.get(id))))
}

data NewName is Json { name: FileName }

fn rename(caller: SignedIn<Text>, request: Request, id: Str, new: NewName) -> Response {
  database.write(request, caller, (state, tx) => {
    http.json_of(200, give_name(edit state, edit tx, id, new.name))
  })
}

fn give_name(edit state: State, edit tx: Tx, id: Str, name: FileName) -> FileView {
  // Any stored file can be renamed, and no other changes.
  claim succeeds == (old state).files.has(id)
  claim state.files.differs_only_at((old state).files, id)
  claim if succeeds {
    state.files.row(id) is some(now) and now.name == name and result == view(state, id, now)
  }

  // No rename lets a file out, and one that keeps the extension leaves its status alone.
  claim if (old state).is_valid()
      and (old state).files.row(id) is some(was)
      and state.files.row(id) is some(now) {
    (not state.may_serve(now) or (old state).may_serve(was))
      and now.screening?.report == was.screening?.report
      and (file_name.extension(name) != file_name.extension(was.name)
        or state.status(now) == (old state).status(was))
  }

  // A name that nobody downloaded it under isn't kept.
  claim if (old state).files.row(id) is some(was) and state.files.row(id) is some(now) {
    every kept in now.kept_names {
      was.kept_names.has(kept) or any member: Text {
        state.downloads.row((id, member)) is some(row) and row.downloaded_as.has(kept)
      }
    }
  }

  var file = error.found(state.files.get(id))
  spec screened_as = file.names()
  file.rename(name, state.was_downloaded_as(id, file.name))
  proof only_extensions_matter(state.checks(), screened_as, file.names(), file.content)
  shown = view(state, id, file)
  needs_job = shown.status is :pending and file.line is none
  state.files.put(id, file)
  if needs_job { screening.queue(edit state, edit tx, id, :direct) }
  shown
}

pub data DownloaderView {
  id: Text,
  name: Text,
  first_at: Moment,
  last_at: Moment,
  downloaded_as: List<Text>,
}

pub DownloaderView is Json

pub fn downloaders(state: State, file_id: Str) -> List<DownloaderView> {
  claim every member: Text {
    if state.downloads.row((file_id, member)) is some(row) {
      any listed in result {
        listed.id == member
          and listed.name == row.name
          and listed.downloaded_as == row.downloaded_as
      }
    }
  }

  state.downloads.all().under(file_id).to_list().map((((_, id), row)) => {
    Downloader { name, first_at, last_at, downloaded_as } = row
    DownloaderView { id, name, first_at, last_at, downloaded_as }
  })
}

data Evidence is Json {
  file: FileView,
  leading_bytes: Text,
  findings: List<Finding>,
  excepted_rules: List<Text>,
  downloaded_by: List<DownloaderView>,
}

// Shows the latest screening, which for a pending file was under earlier rules or another name.
fn show_evidence(_: Officer, request: Request, id: Str) -> Evidence {
  database.read(request, state => {
    file = error.found(state.files.get(id))
    report = file.screening?.report else fail still_pending()
    caught_by = report.findings.map(finding => finding.rule)
    Evidence {
      file: view(state, id, file),
      leading_bytes: report.leading_bytes,
      findings: report.findings,
      excepted_rules: caught_by.filter(rule => state.exceptions.has((rule, report.sha256))),
      downloaded_by: downloaders(state, id),
    }
  })
}

// A file that someone has downloaded has to stay, or a later rule couldn't catch it and list them.
fn delete(officer: Officer, request: Request, id: Str) -> Response {
  database.write(request, officer, (state, tx) => {
    file = error.found(state.files.get(id))
    if state.downloads.count_under(id) > 0 {
      fail error.conflict("Someone has downloaded this file, so it's kept.", code: "downloaded")
    }

    state.files.remove(id)
    erasing.release_file(edit state, edit tx, id, file.content)
    http.empty(204)
  })
}

pub fn still_pending() -> error.Error {
  error.conflict("This file hasn't been checked against the current rules yet.", code: "pending")
}
