// How much the desk keeps for one sender. Each stored piece has a charge against its sender, and so
// does an upload or a file that has no pieces. arrivals.stet counts what isn't stored yet.
import error
import settings
import ./state { Charge, Piece, State }

const max_pieces_per_sender = 100_000

pub data Quota { bytes_per_sender: Int }

// The quota that main has set.
pub fn given() -> Quota { settings.Given<Quota>.get().value }

// Counts a piece against its sender, which also keeps it from being erased.
pub fn Quota.adopt(self, edit state: State, sender: Str, piece: Piece) {
  @charge(edit state, piece.id, Charge { sender, size: piece.size })
}

pub fn Quota.charge(self, edit state: State, id: Str, charge: Charge) {
  if charge.size > @room_for(state, charge.sender)
      or count_pieces(state, charge.sender) >= max_pieces_per_sender {
    fail exceeded()
  }

  state.charges.insert(id, charge)
}

// Frees all that an upload or a file counts for.
pub fn release(edit state: State, id: Str, pieces: [Piece]) {
  state.charges.remove(id)
  for piece in pieces { state.charges.remove(piece.id) }
}

// How many more bytes may be kept for a sender.
pub fn Quota.room_for(self, state: State, sender: Str) -> Int {
  @bytes_per_sender - state.charges.sum_by(it => it.sender, sender)
}

pub fn count_pieces(state: State, sender: Str) -> Size {
  state.charges.count_by(it => it.sender, sender)
}

pub fn exceeded() -> error.Error {
  error.new(403, "You've sent as much as we can keep for you.", code: "over_quota")
}
