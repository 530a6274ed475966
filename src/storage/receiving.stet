// Stores the body of a request as a piece.
import codec
import error
import io
import sha256 { Sha256 }
import server/http { Request, Response }
import ../arrivals { Arrival }
import ../quota
import ../state { Piece, database }
import ./marks { settle }
import ./vault { Vault, sync }

// Stores the request's body, and sends the response of `save`. The piece is erased unless that
// adopts it.
pub fn receive(
  vault: Vault,
  request: Request,
  edit out: http.Stream,
  sender: Str,
  save: fn(Piece) -> Response fails error.Error,
) {
  piece = store_body(vault, request, edit out, sender)
  response = save(piece) catch failure {
    // A change whose outcome is unknown may yet turn out to have adopted it.
    if failure.had_no_effect() { _ = as_cleanup(() => settle(vault, piece.id)) }
    fail failure
  }

  // It isn't accepted while it has its mark, since a start on an older store would erase it.
  if not as_cleanup(() => settle(vault, piece.id)) {
    fail error.other("piece {piece.id} isn't settled")
  }

  out.send(response)
}

// A piece that's erased, however its request ends, unless all of it is written.
unique type Draft { vault: Vault, id: Text } cleanup settle(vault, id)

// The file is closed between chunks, or stalled senders could leave none for the server to open.
fn store_body(vault: Vault, request: Request, edit out: http.Stream, sender: Str) -> Piece {
  id = codec.hex(Random.bytes(16))
  path = vault.piece_path(id)
  arrival = Arrival(sender, id)
  draft = Draft { vault, id }
  marks.mark_arriving(vault, id)
  io.open_to_write(path, durable: false).close()
  var hash = Sha256()
  out.each_chunk(request, chunk => {
    if is_nearly_full(vault) { fail error.new(507, "the disk is nearly full", code: "full") }
    room = quota.given().room_for(database.state(), sender)
    if not arrival.grow(chunk.size, room) { fail quota.exceeded() }
    hash.add(chunk)
    file = io.open_to_write(path, create: false)
    file.add(chunk)
    file.close()
  })

  sync(path)
  sync(vault.folder)
  draft.cancel_cleanup()
  Piece { id, size: hash.size(), sha256: codec.hex(hash.digest()) }
}

// Returns the SHA-256 of the request's body, without storing it.
pub fn hash_body(request: Request, edit out: http.Stream) -> Text {
  var hash = Sha256()
  out.each_chunk(request, chunk => hash.add(chunk))
  codec.hex(hash.digest())
}

// Uploads leave this much of the disk free, so that the store can go on saving.
const reserved_bytes = 256 << 20

// Some file systems don't report their space, and there a write just fails when it has run out.
fn is_nearly_full(vault: Vault) -> Bool {
  FileInfo.disk_space(vault.folder) is :ok(space)
    and space.total > 0
    and space.available < reserved_bytes
}
