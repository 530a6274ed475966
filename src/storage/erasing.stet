// Erases what a change has released. That's left to jobs, so that it's done even after a crash, and
// never if the change isn't saved.
import io
import json { Json }
import server/http
import server/jobs { Queue }
import server/saved_state { Tx }
import ../quota
import ../state { Piece, State, database }
import ./marks
import ./vault { Vault }

// Frees all that a deleted file counts for, and has its pieces and its mark erased.
pub fn release_file(edit state: State, edit tx: Tx, id: Str, pieces: [Piece]) {
  quota.release(edit state, id, pieces)
  for piece in pieces { add_erasure(edit tx, piece.id) }

  marks.unmark_later(edit tx, id)
}

// The same for an upload that has expired. Its pieces stay if it was finished in another store.
pub fn release_upload(edit state: State, edit tx: Tx, upload: Str, pieces: [Piece]) {
  quota.release(edit state, upload, pieces)
  for piece in pieces {
    Expiries {}.add(edit tx, owner, ExpiredPiece { upload, id: piece.id })
  }
}

const owner = "vault"

// Each job holds the name of a deleted file's piece or mark.
data Erasures {}
Erasures is jobs.Queue { name = "erasures" }

internal fn add_erasure(edit tx: Tx, name: Str) { Erasures {}.add(edit tx, owner, name) }

fn erase_deleted(vault: Vault, name: Text) {
  match marks.upload_to_unmark(name) {
    some(upload) => marks.unmark(vault, upload)
    none => vault.erase_if_stray(name)
  }
}

data ExpiredPiece { upload: Text, id: Text }
ExpiredPiece is Json { is_saved = true }

// These jobs are saved in another form, since each has to know its upload.
data Expiries {}

Expiries is jobs.Queue {
  name = "expiries"
  Value = ExpiredPiece
}

fn erase_expired(vault: Vault, piece: ExpiredPiece) {
  if not marks.is_finished(vault, piece.upload) { vault.erase_if_stray(piece.id) }
}

pub fn add_jobs(edit router: http.Router<Text>) {
  router.background(() => run(Erasures {}, erase_deleted))
  router.background(() => run(Expiries {}, erase_expired))
}

// A job is tried for ever, since nothing else would erase its piece.
fn run<Q: Queue>(queue: Q, erase: concurrent fn(Vault, Q.Value) fails io.Error) {
  queue.run_calls(
    database,
    :exact,
    job => erase(vault.given(), job.value) catch failure { fail failure.error() },
    jobs.Options { give_up: :not_ever },
  )
}
