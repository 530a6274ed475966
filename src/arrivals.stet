// Counts the bytes of each sender's bodies that are still arriving. They take up the disk before
// the store knows of them. A restart erases them, so the counts are only in memory.

type Counts { by_piece: Map<Text, Int> = Map(), by_sender: Map<Text, Int> = Map() }
locked port Arriving = Counts { add, forget }
default Arriving = Counts {}

// A piece that doesn't fit is forgotten at once, so that the sender's others aren't refused too.
fn Counts.add(edit self, sender: Str, piece: Str, size: Size, room: Int) -> Bool {
  if (@by_sender.get(sender) else 0) + size > room {
    @forget(sender, piece)
    return false
  }

  @by_piece.get_or_insert(piece, 0) += size
  @by_sender.get_or_insert(sender, 0) += size
  true
}

fn Counts.forget(edit self, sender: Str, piece: Str) {
  size = @by_piece.swap_remove(piece) else return
  left = (@by_sender.swap_remove(sender) else 0) - size
  if left > 0 { @by_sender[sender] = left }
}

// One body, whose bytes count until this is dropped.
pub unique type Arrival { sender: Text, piece: Text } cleanup Arriving.forget(sender, piece)

pub fn Arrival.new(sender: Str, piece: Str) -> Arrival { Arrival { sender, piece } }

// Returns false if the sender would then have more than `room` bytes arriving.
pub fn Arrival.grow(self, size: Size, room: Int) -> Bool {
  Arriving.add(@sender, @piece, size, room)
}
