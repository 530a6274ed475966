// Reads a stored file, and fails if its bytes have changed since they arrived. There are three
// ways, and main.stet says who may use each:
// - A PieceReader is the cheapest, but only finds a change at the piece's end. That suits a
//   screening, which is thrown away if it fails.
// - `read_in_order` checks each byte before passing it on, since a download can't take one back.
// - A FileReader does that too, and can go to any offset, which unpacking an archive needs.
import codec
import error
import io
import sha256 { Sha256 }
import ../interruption { yield_or_fail }
import ../source { Source }
import ../state { Piece }
import ./vault { Vault }

// Reads one piece. What it has returned can't be trusted until `is_verified`, which is when the
// piece has been read to its end and has the hash that it arrived with.
pub type PieceReader {
  file: io.File,
  pub readonly piece: Piece,
  position: Size = 0,
  hash: Sha256 = Sha256(),
  pub readonly is_verified: Bool = false,
  pub readonly bytes: ProofOnly<List<u8>> = proof_only([]),  // all that it has read
}
  claim @bytes.size == @position and @position <= @piece.size and @hash.has_input(@bytes)
  claim not @is_verified or @piece.has_bytes(@bytes)

pub fn PieceReader.new(vault: Vault, piece: Piece) -> PieceReader {
  claim if succeeds { identical(result.piece, piece) and result.bytes.is_empty() }

  {
    file = io.open(vault.piece_path(piece.id))
    if file.size() != piece.size { fail damaged(piece) }
    PieceReader { file, piece }
  } catch io.Error(failure) {
    fail unreadable(failure)
  }
}

pub fn PieceReader.next(edit self, max_bytes: Size) -> List<u8> {
  claim identical(@piece, old @piece)
  claim if succeeds { @bytes == old @bytes + result }

  size = min(max_bytes, @piece.size - @position)
  found = @file.read_exact(@position, size) catch failure { fail unreadable(failure) }
  block = found else fail damaged(@piece)
  @hash.add(block)
  @position += size
  @bytes = proof_only(@bytes + block)
  if @position == @piece.size {
    @is_verified = codec.hex(@hash.digest()) == @piece.sha256
    if not @is_verified { fail damaged(@piece) }
  }

  block
}

// Passes the pieces' bytes to `add`. It fails rather than pass on a byte that has changed.
pub fn read_in_order(vault: Vault, pieces: [Piece], add: fn([u8]) fails error.Error) {
  for piece in pieces { read_piece(vault, piece, 1 << 20, add) }
}

// A piece has just one stored hash, and may be too large to hold in memory. So one that's over a
// block is read twice: first to check it, noting the hash so far after each block, and then to pass
// on each block that brings the hash to the same value.
fn read_piece(vault: Vault, piece: Piece, block_bytes: Size, add: fn([u8]) fails error.Error) {
  var hashes = Deque<[u8; 32]>()
  if piece.size > block_bytes {
    var trial = PieceReader(vault, piece)
    while not trial.is_verified {
      _ = trial.next(block_bytes)
      hashes.push_back(trial.hash.digest())
      yield_or_fail("read")
    }
  }

  var reader = PieceReader(vault, piece)
  while not reader.is_verified {
    block = reader.next(block_bytes)
    is_intact = reader.is_verified or hashes.pop_front() == some(reader.hash.digest())
    if not is_intact { fail damaged(piece) }
    add(block)
  }
}

// Reads a file from any offset. Like `read_in_order`, it fails rather than return a changed byte.
pub type FileReader {
  vault: Vault,
  blocks: List<Block> = [],
  total: Int = 0,
  held_at: Int = 0,
  held: List<u8> = [],  // the block that was read last
}

// Part of a piece, which begins at `at` in the file and at `offset` in the piece.
data Block { at: Int, piece: Piece, offset: Size, size: Size, hash: [u8; 32] }

// Reads each piece through to check it, and notes its blocks' hashes for the reads that follow.
pub fn FileReader.new(vault: Vault, pieces: [Piece], block_bytes: Size = 64 << 10) -> FileReader {
  var file = FileReader { vault }
  for piece in pieces {
    var reader = PieceReader(vault, piece)
    while not reader.is_verified {
      offset = reader.position
      bytes = reader.next(block_bytes)
      hash = sha256.sha256(bytes)
      file.blocks.push(Block { at: file.total, piece, offset, size: bytes.size, hash })
      file.total += bytes.size
      yield_or_fail("read")
    }
  }

  file
}

pub FileReader is Source {
  fn size(self) -> Int { @total }

  fn read(edit self, at: Int, max_bytes: Int) -> List<u8> {
    if at >= @total { return [] }
    if not (@held_at <= at < @held_at + @held.size) {
      block = @blocks[@blocks.partition_point(block => block.at <= at) - 1]
      @held = read_block(@vault, block)
      @held_at = block.at
    }

    copy @held[at - @held_at..].first_items(max_bytes)
  }
}

fn read_block(vault: Vault, block: Block) -> List<u8> {
  path = vault.piece_path(block.piece.id)
  found = io.open(path).read_exact(block.offset, block.size) catch failure {
    fail unreadable(failure)
  }

  bytes = found else fail damaged(block.piece)
  if sha256.sha256(bytes) != block.hash { fail damaged(block.piece) }
  bytes
}

fn damaged(piece: Piece) -> error.Error { error.other("piece {piece.id} is damaged") }

fn unreadable(failure: io.Error) -> error.Error {
  error.other("a stored piece can't be read: {failure}")
}
