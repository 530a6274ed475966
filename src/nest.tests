import random
import ./deflating { Block, Token, encode, noise }
import ./source { read_up_to }
import ./zipping { Held, Item, deflated, stored, zip_of }

// Enters the archive's last entry. Returns its bytes, and whether it ended soundly.
fn Nest.enter_last(edit self) -> (List<u8>, Bool) {
  @enter(zip.read_entries(edit self, 10).last() else panic("the archive has an entry"))
  var bytes = List<u8>()
  loop {
    more = @next(1 << 20)
    if more.is_empty() { return (bytes, @has_ended()) }
    bytes.extend(more)
  }
}

// Deflates without compressing, which is quick.
fn in_blocks(bytes: [u8]) -> Item {
  packed = encode(bytes.chunks(50_000).map(chunk => Block.stored(chunk)))
  Item { ..stored("inner", bytes), packed, method: 8 }
}

test "an entry inside others reads the same from any offset, in any order" {
  contents = noise(head_bytes + 200_000)
  var levels = [contents] + List<List<u8>>()
  for _ in 0..3 {
    inner = levels[0]
    item = if each(true, false) { in_blocks(inner) } else { stored("inner", inner) }
    levels.insert(0, zip_of([stored("other", "bytes"), item]))
  }

  var nest = Nest(Held { bytes: levels[0], piece_size: 1_000 }), rng = random.new(2)
  for level in levels[1..] { expect nest.enter_last() == (level, true) }

  for level in reverse levels {
    expect nest.size() == level.size and nest.read(level.size, 1).is_empty()
    for _ in 0..30 {
      at = level.size - rng.below(300_000)
      expect read_up_to(edit nest, at, 9_000) == level[at..].first_items(9_000)
    }

    nest.leave()
  }
}

test "no more is unpacked than was asked for" {
  item = each(stored("a", "123456"), deflated("a", "123456"))
  var nest = Nest(Held { bytes: zip_of([item]) })
  nest.enter(zip.read_entries(edit nest, 1)[0])
  most = each(1..=7)
  expect nest.next(most) == "123456".bytes.first_items(most)
  expect nest.next(9) == "123456".bytes[min(most, 6)..]
}

test "an empty entry may have no stream, and any other has to end its own" {
  packed = each(List<u8>(), [3], [3, 0], [3, 0, 0])
  var nest = Nest(Held { bytes: zip_of([Item { ..deflated("a", ""), packed }]) })
  expect nest.enter_last() == ([], packed.size is 0 | 2)
}

test "a long entry keeps only so many marks, and a read goes back to a near one" {
  contents = noise(1 << 20).repeat(16)
  var nest = Nest(Held { bytes: zip_of([in_blocks(contents)]) })
  expect nest.enter_last().1 and max_marks / 2 <= nest.stream(1).marks.size <= max_marks
  for at in reverse 0..contents.size by 300_001 {
    before = nest.file.bytes_read
    expect nest.read(at, 1) == [contents[at]]
    expect nest.file.bytes_read - before <= contents.size / 100
  }
}

test "a stretch of an outer entry that unpacks to nothing isn't gone through for each read" {
  contents = noise(head_bytes + 300_000)
  inner = zip_of([in_blocks(contents)])
  cut = head_bytes + 100_000
  blocks = inner[..cut].chunks(50_000).map(chunk => Block.stored(chunk))
    + List.filled(400_000, Block.stored([]))
    + inner[cut..].chunks(50_000).map(chunk => Block.stored(chunk))
  var nest = Nest(Held { bytes: zip_of([Item { ..in_blocks(inner), packed: encode(blocks) }]) })
  expect nest.enter_last().1 and nest.enter_last().1
  for at in reverse cut - 20_000..cut + 20_000 by 1_000 {
    before = nest.file.bytes_read
    expect nest.read(contents.size - 1, 1).size == 1 and nest.read(at, 1) == [contents[at]]
    expect nest.file.bytes_read - before <= 100_000
  }
}
