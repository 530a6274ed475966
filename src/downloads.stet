// The only route that sends a file's bytes.
import error
import server/http { SignedIn }
import server/saved_state
import server/verbs { Verbs }
import ./files
import ./state { Downloader, File, State, author_name, database }
import ./storage/reading
import ./storage/vault

// It's a POST because it saves who asked.
pub fn add_routes(edit router: http.Router<Text>) {
  // A piece of up to 256 MiB is hashed before any of it is sent. Other requests get turns
  // meanwhile.
  router.with(http.Options { cpu: 30s }, group => {
    group.write_stream("POST /files/:id/download", download)
  })
}

// This ignores idempotency keys, so that a repeat is checked against the rules like any other.
fn download(caller: SignedIn<Text>, edit out: http.Stream, id: Str) {
  // Nothing is sent until the change has been saved, and then only the file that it returned.
  claim before reading.read_in_order(_, sent, _) {
    any saved_state.Database<State>.change<File>(_, _) returned allowed { sent == allowed.content }
  }

  // The file that was asked for has passed the check, and it's the one that's sent.
  claim before reading.read_in_order(_, sent, _) {
    any hand_out(_, checked, _, _, _) returned allowed { checked == id and sent == allowed.content }
  }

  // It's given the name that it had when it passed, whatever it has been renamed since.
  claim before http.download(given, _) {
    any hand_out(_, _, _, _, _) returned allowed { given == allowed.name }
  }

  // No other file is checked, or recorded as downloaded.
  claim before hand_out(_, checked, _, _, _) { checked == id }

  file = database.change(caller, (state, tx) => {
    hand_out(edit state, id, tx.user_id, author_name(tx), tx.now)
  })

  // No length is sent, so that a client notices if a later piece turns out to be damaged.
  headers = http.download(file.name, []).header("cache-control", "no-store")
  out.send_with(
    headers,
    body => reading.read_in_order(vault.given(), file.content, chunk => body.add(chunk)),
  )
}

// Checks the file and records the download in one change, before any byte is sent. So a new rule
// either comes first and stops the download, or comes second and finds it on record.
fn hand_out(edit state: State, id: Str, member: Str, name: Str, now: Moment) -> File {
  claim succeeds == (state.files.row(id) is some(stored) and state.may_serve(stored))
  claim if succeeds { identical(state.files.row(id), some(result)) }
  claim if succeeds {
    state.downloads.row((id, member))?.name
      == some((old state).downloads.row((id, member))?.name else name)
  }

  claim if succeeds {
    state.downloads.row((id, member)) is some(row) and row.downloaded_as.has(result.name)
  }

  file = error.found(state.files.get(id))
  match state.status(file) {
    :pending => fail files.still_pending()
    :quarantined => fail error.new(403, "This file is in quarantine.", code: "quarantined")
    :released => {}
  }

  var record = state.downloads.get((id, member))
    else Downloader { name, first_at: now, last_at: now }
  record.last_at = now
  record.downloaded_as.push_unique(file.name)
  state.downloads.put((id, member), record)
  file
}
