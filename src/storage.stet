// Keeps the bytes of uploads, in one file for each piece. A piece is synced to disk before a change
// adopts it, and erased only after a change releases it, so a crash can't leave a row without its
// bytes. server/attachments doesn't suit, since it can't read a file back to screen it again.
import codec
import error
import io
import settings
import sha256 { Sha256 }
import tasks
import unix
import server/http { Request, Response }
import server/jobs
import server/saved_state { Tx }
import ./state { Charge, Piece, State, database }

const max_pieces_per_sender = 100_000

// Uploads leave this much of the disk free, so that the store can go on saving.
const reserved_bytes = 256 << 20

pub data Vault { folder: Path, sender_quota: Int }

// The vault that main has set up.
pub fn vault() -> Vault { settings.Given<Vault>.get().value }

// Erases the pieces that a crash left without a row. Call it before serving any request.
pub fn Vault.prepare(self) {
  io.make_folders(@folder)
  for id in io.list_names(@folder) { @erase_if_stray(id) }
}

fn Vault.erase_if_stray(self, id: Str) {
  if not database.state().charges.has(id) { io.remove("{@folder}/{id}") }
}

// Stores the request's body, and sends the response of `save`. The piece is erased unless that
// adopts it.
pub fn Vault.receive(
  self,
  request: Request,
  edit out: http.Stream,
  save: fn(Piece) -> Response fails error.Error,
) {
  piece = @store_body(request, edit out)
  response = save(piece) catch failure {
    // A change whose outcome is unknown may yet turn out to have adopted it.
    if failure.had_no_effect() { as_cleanup(() => @erase_if_stray(piece.id)) }
    fail failure
  }

  @erase_if_stray(piece.id)
  out.send(response)
}

fn Vault.store_body(self, request: Request, edit out: http.Stream) -> Piece {
  id = codec.hex(Random.bytes(16))
  var hash = Sha256()
  io.save_with("{@folder}/{id}", add => out.each_chunk(request, chunk => {
    if @is_nearly_full() { fail error.new(507, "the disk is nearly full", code: "full") }
    hash.add(chunk)
    add(chunk)
  }))

  Piece { id, size: hash.size(), sha256: codec.hex(hash.digest()) }
}

// Some file systems don't report their space, and there a write just fails when it has run out.
fn Vault.is_nearly_full(self) -> Bool {
  FileInfo.disk_space(@folder) is :ok(space)
    and space.total > 0
    and space.available < reserved_bytes
}

// Passes the pieces' bytes to `add`, in order. It fails at the end of a piece that has been
// damaged.
pub fn Vault.read(self, pieces: [Piece], add: fn([u8]) fails error.Error) {
  for piece in pieces {
    var hash = Sha256()
    io.open("{@folder}/{piece.id}").read_with(chunk => {
      hash.add(chunk)
      add(chunk)
    }) catch io.Error(failure) {
      fail error.other("a stored piece can't be read: {failure}")
    }

    if codec.hex(hash.digest()) != piece.sha256 { fail error.other("piece {piece.id} is damaged") }
  }
}

// Keeps a piece, and counts it against its sender.
pub fn Vault.adopt(self, edit state: State, sender: Str, piece: Piece) {
  if state.charges.sum_by(it => it.sender, sender) + piece.size > @sender_quota
      or state.charges.count_by(it => it.sender, sender) >= max_pieces_per_sender {
    fail error.new(403, "You've sent as much as we can keep for you.", code: "over_quota")
  }

  state.charges.insert(piece.id, Charge { sender, size: piece.size })
}

// Each job holds a piece's id.
data Erasures {}
Erasures is jobs.Queue { name = "erasures" }

pub fn release(edit state: State, edit tx: Tx, pieces: [Piece]) {
  for piece in pieces {
    state.charges.remove(piece.id)
    Erasures {}.add(edit tx, "vault", piece.id)
  }
}

pub fn add_jobs(edit router: http.Router<Text>) {
  router.background(() => Erasures {}.run_calls(database, :exact, job => {
    vault().erase_if_stray(job.value) catch failure { fail failure.error() }
  }))
}
