// Keeps the bytes of uploads, in one file for each piece. A piece is synced to disk before a change
// adopts it, and erased only after a change releases it, so a crash can't leave a row without its
// bytes. server/attachments doesn't suit, since it can't read a file back to screen it again.
import codec
import error
import io
import json { Json }
import settings
import sha256 { Sha256 }
import unix
import server/http { Request, Response }
import server/jobs
import server/saved_state { Tx }
import server/slots
import ../arrivals { Arrival }
import ../quota
import ../state { Piece, State, database }

// Uploads leave this much of the disk free, so that the store can go on saving.
const reserved_bytes = 256 << 20

pub data Vault { folder: Path }

// The vault that main has set up.
pub fn given() -> Vault { settings.Given<Vault>.get().value }

internal fn Vault.piece_path(self, id: Str) -> Path { "{@folder}/{id}" }

// An empty file with this suffix marks a piece from before its first byte is written until it has
// been adopted or erased. Having no row isn't enough to erase a piece, since the store may be
// missing, or be an older backup.
const arriving_suffix = ".arriving"

// An empty file with this suffix marks an upload from when it's finished until its file is deleted.
// Expiring isn't enough to erase its pieces, since the store may be a backup from before the
// finish.
const finished_suffix = ".finished"

// Once this returns, no store can take the upload's pieces for strays or for an unfinished one's.
pub fn Vault.mark_finished(self, upload: Str, pieces: [Piece]) {
  for piece in pieces {
    mark: Path = "{@folder}/{piece.id}{arriving_suffix}"
    if io.exists(mark) { io.remove(mark, durable: false) }
  }

  io.open_to_write("{@folder}/{upload}{finished_suffix}", durable: false).close()
  sync(@folder)
}

// Settles the pieces that were arriving at a crash. Call it before serving any request.
pub fn Vault.prepare(self) {
  io.make_folders(@folder)
  for name in io.list_names(@folder) {
    if name.strip_suffix(arriving_suffix) is some(id) { @settle(id) }
  }

  sync(@folder)  // A mark that was removed just before the crash mustn't come back.
}

// Erases a marked piece unless it was adopted, and then its mark.
fn Vault.settle(self, id: Str) -> ignorable Bool {
  {
    @erase_if_stray(id)
    io.remove("{@folder}/{id}{arriving_suffix}", durable: false)
    sync(@folder)
  } catch failure {
    Log.line("piece {id} is left for the next start to settle: {failure}")
    return false
  }

  true
}

fn Vault.erase_if_stray(self, id: Str) {
  if database.state().charges.has(id) { return }
  io.remove(@piece_path(id), durable: false)
  sync(@folder)
}

const max_syncs = 32

// A sync holds a file open while it waits, so all of the vault's take turns here.
fn sync(path: Path) {
  slots.run_when_free("vault syncs", () => max_syncs, forever, () => io.sync(path))
    else fail io.error(path, :canceled)
}

// Stores the request's body, and sends the response of `save`. The piece is erased unless that
// adopts it.
pub fn Vault.receive(
  self,
  request: Request,
  edit out: http.Stream,
  sender: Str,
  save: fn(Piece) -> Response fails error.Error,
) {
  piece = @store_body(request, edit out, sender)
  response = save(piece) catch failure {
    // A change whose outcome is unknown may yet turn out to have adopted it.
    if failure.had_no_effect() { _ = as_cleanup(() => @settle(piece.id)) }
    fail failure
  }

  // It isn't accepted while it has its mark, since a start on an older store would erase it.
  if not as_cleanup(() => @settle(piece.id)) { fail error.other("piece {piece.id} isn't settled") }
  out.send(response)
}

// A piece that's erased, however its request ends, unless all of it is written.
unique type Draft { vault: Vault, id: Text } cleanup vault.settle(id)

// The file is closed between chunks, or stalled senders could leave none for the server to open.
fn Vault.store_body(self, request: Request, edit out: http.Stream, sender: Str) -> Piece {
  id = codec.hex(Random.bytes(16))
  path = @piece_path(id)
  arrival = Arrival(sender, id)
  draft = Draft { vault: self, id }
  io.open_to_write("{@folder}/{id}{arriving_suffix}", durable: false).close()
  sync(@folder)
  io.open_to_write(path, durable: false).close()
  var hash = Sha256()
  out.each_chunk(request, chunk => {
    if @is_nearly_full() { fail error.new(507, "the disk is nearly full", code: "full") }
    room = quota.given().room_for(database.state(), sender)
    if not arrival.grow(chunk.size, room) { fail quota.exceeded() }
    hash.add(chunk)
    file = io.open_to_write(path, create: false)
    file.add(chunk)
    file.close()
  })

  sync(path)
  sync(@folder)
  draft.cancel_cleanup()
  Piece { id, size: hash.size(), sha256: codec.hex(hash.digest()) }
}

// Returns the SHA-256 of the request's body, without storing it.
pub fn hash_body(request: Request, edit out: http.Stream) -> Text {
  var hash = Sha256()
  out.each_chunk(request, chunk => hash.add(chunk))
  codec.hex(hash.digest())
}

// Some file systems don't report their space, and there a write just fails when it has run out.
fn Vault.is_nearly_full(self) -> Bool {
  FileInfo.disk_space(@folder) is :ok(space)
    and space.total > 0
    and space.available < reserved_bytes
}

// Each job holds the name of a piece or a mark.
data Erasures {}
Erasures is jobs.Queue { name = "erasures" }

// Frees all that a file counts for, and has its pieces erased.
pub fn release_file(edit state: State, edit tx: Tx, id: Str, pieces: [Piece]) {
  quota.release(edit state, id, pieces)
  for piece in pieces { Erasures {}.add(edit tx, "vault", piece.id) }

  Erasures {}.add(edit tx, "vault", "{id}{finished_suffix}")
}

data ExpiredPiece { upload: Text, id: Text }
ExpiredPiece is Json { is_saved = true }

data Expiries {}

Expiries is jobs.Queue {
  name = "expiries"
  Value = ExpiredPiece
}

// The same for an upload that has expired. Its pieces stay if it was finished in another store.
pub fn release_upload(edit state: State, edit tx: Tx, upload: Str, pieces: [Piece]) {
  quota.release(edit state, upload, pieces)
  for piece in pieces {
    Expiries {}.add(edit tx, "vault", ExpiredPiece { upload, id: piece.id })
  }
}

fn Vault.erase_if_unfinished(self, piece: ExpiredPiece) {
  if not io.exists("{@folder}/{piece.upload}{finished_suffix}") { @erase_if_stray(piece.id) }
}

pub fn add_jobs(edit router: http.Router<Text>) {
  // They're tried for ever, since nothing else would erase the piece.
  router.background(
    () => Erasures {}.run_calls(
      database,
      :exact,
      job => given().erase_if_stray(job.value) catch failure { fail failure.error() },
      jobs.Options { give_up: :not_ever },
    )
  )

  router.background(
    () => Expiries {}.run_calls(
      database,
      :exact,
      job => given().erase_if_unfinished(job.value) catch failure { fail failure.error() },
      jobs.Options { give_up: :not_ever },
    )
  )
}
