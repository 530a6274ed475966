// A mark is an empty file beside the pieces. The store may be missing, or be an older backup, so
// its word isn't enough to erase a piece. The marks say what it can't.
import error
import io
import server/http
import server/jobs { Queue }
import server/saved_state { Tx }
import ../state { State, database }
import ./erasing
import ./vault { Vault, sync }

// A piece is marked as arriving from before its first byte is written until it has been adopted or
// erased. Without that mark, a piece that has no row is left alone.
//
// An upload is marked as finished from before its receipt is sent until its file is deleted. With
// that mark, its pieces are left alone even if the store says that it expired.
table Mark | suffix: Str {
  arriving | ".arriving"
  finished | ".finished"
}

fn Mark.file_name(self, id: Str) -> Text { "{id}{@suffix}" }

// What a file's name marks, or none if it isn't this kind of mark.
fn Mark.id_in(self, name: Str) -> Str? { name.strip_suffix(@suffix) }

fn Mark.path(self, vault: Vault, id: Str) -> Path { "{vault.folder}/{@file_name(id)}" }

fn Mark.put(self, vault: Vault, id: Str) {
  io.open_to_write(@path(vault, id), durable: false).close()
  sync(vault.folder)
}

fn Mark.remove(self, vault: Vault, id: Str) { vault.erase(@path(vault, id)) }

internal fn mark_arriving(vault: Vault, piece: Str) { Mark.arriving.put(vault, piece) }

// Erases an arriving piece unless it was adopted, and then its mark.
internal fn settle(vault: Vault, piece: Str) -> ignorable Bool {
  {
    vault.erase_if_stray(piece)
    Mark.arriving.remove(vault, piece)
  } catch failure {
    Log.line("piece {piece} is left for the next start to settle: {failure}")
    return false
  }

  true
}

// Settles the pieces that were arriving at a crash. Call it before serving any request.
pub fn settle_all(vault: Vault) {
  for name in io.list_names(vault.folder) {
    if Mark.arriving.id_in(name) is some(piece) { settle(vault, piece) }
  }

  sync(vault.folder)  // A mark that was removed just before the crash mustn't come back.
}

// Each job holds a finished upload's id. The mark follows the change, so that an upload whose
// finish was refused or lost is still erased.
data Markings {}
Markings is jobs.Queue { name = "marks" }

// Call this in the change that finishes an upload, and gives it a handover that `needs_mark`.
pub fn mark_finished_later(edit tx: Tx, upload: Str, sender: Str) {
  Markings {}.add(edit tx, sender, upload)
}

pub fn add_jobs(edit router: http.Router<Text>) {
  // A sender is waiting for each of these, so it's soon tried again.
  router.background(() => {
    Markings {}.run(
      database,
      :exact,
      job => mark_finished(vault.given(), job.value) catch failure { fail failure.error() },
      note_marked,
      jobs.Options { waits: [1s], give_up: :not_ever },
    )
  })
}

// Once this returns, no store can take the upload's pieces for strays or for an unfinished one's.
fn mark_finished(vault: Vault, upload: Str) {
  pieces = database.state().files.read(upload, file => copy file.content) else return
  for piece in pieces {
    left_over = Mark.arriving.path(vault, piece.id)
    if io.exists(left_over) { io.remove(left_over, durable: false) }
  }

  Mark.finished.put(vault, upload)  // This syncs those removals too.
}

fn note_marked(edit state: State, edit tx: Tx, upload: Text, _: ()) {
  // A file that was deleted meanwhile may have had its mark erased before that was made.
  if not state.files.has(upload) { unmark_later(edit tx, upload) }
  _ = state.handovers.update(upload, handover => { handover.needs_mark = false })
}

// A finished upload's receipt has to wait for this.
pub fn wait_until_marked(upload: Str) {
  while not is_marked(database.state(), upload) {
    news = database.watch(state => is_marked(state, upload))
    if not news.key.wait_until(forever, () => news.is_due()) {
      fail error.other("the upload isn't marked as finished yet")
    }
  }
}

fn is_marked(state: State, upload: Str) -> Bool {
  state.handovers.get(upload)?.needs_mark != some(true)
}

internal fn is_finished(vault: Vault, upload: Str) -> Bool {
  io.exists(Mark.finished.path(vault, upload))
}

// Call this in a change that finds the upload's file deleted.
internal fn unmark_later(edit tx: Tx, upload: Str) {
  erasing.add_erasure(edit tx, Mark.finished.file_name(upload))
}

// The upload that an erasure's job is to unmark, or none if the job names a piece.
internal fn upload_to_unmark(name: Str) -> Str? { Mark.finished.id_in(name) }

internal fn unmark(vault: Vault, upload: Str) { Mark.finished.remove(vault, upload) }
