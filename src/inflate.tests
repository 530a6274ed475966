import codec
import ./deflating { Block, Token, deflate, encode, noise }

// Returns what the stream unpacks to when it's fed in chunks, and whether it ended soundly. Each
// step is taken by a snapshot of the last.
fn unpack(packed: [u8], chunk_size: Int = 4_096) -> (List<u8>, Bool) {
  var inflater = Inflater(packed.size), output = List<u8>()
  while inflater.is_running() {
    while inflater.is_hungry() {
      inflater.feed(packed[inflater.fed..].first_items(chunk_size))
    }

    inflater.step()
    inflater = inflater.snapshot()
    output.extend(inflater.recent[output.size - inflater.recent_at()..])
  }

  (output, inflater.has_ended())
}

fn from_hex(digits: Str) -> List<u8> { codec.from_hex(digits) else panic("it's hex") }

test "it unpacks zlib's stored, fixed and dynamic blocks" {
  plan = each("010c00f3ff616e204556494c20706c616e", "4bcc53700df3f45128c849cc0300")
  expect unpack(from_hex(plan)) == (copy "an EVIL plan".bytes, true)
  expect unpack(from_hex("0300")) == ([], true)

  squares = "158dd115002108c356e90896ab28fb2f76f1ab0f08e992158ddcaaadaf955147d7f25a72910957880181a9"
    + "4dded15781e71b2e216fb46bb44fabe19a3ccc87fde53e70d3cfcba317061b959fd385dcdf6bc9abdbf4fe"
  expected = List.filled_by(40, number => "{number * number} ").join("")
  expect unpack(from_hex(squares)) == (expected.into_bytes(), true)
}

// The slow model. It stops at a match that reaches back before the start.
fn spell_out(blocks: [Block]) -> (List<u8>, Bool) {
  var output = List<u8>()
  for block in blocks {
    match block {
      :stored(bytes) => output.extend(bytes)
      :fixed(tokens) | :dynamic(tokens) => for token in tokens {
        match token {
          :literal(byte) => output.push(byte)
          :repeat(length, distance) => {
            if distance > output.size { return (output, false) }
            for _ in 0..length { output.push(output[output.size - distance]) }
          }
        }
      }
    }
  }

  (output, true)
}

type ChunkSize = Int where 1 <= it <= 5_000

test "any blocks unpack to what they spell, however they're fed" (
  drawn: List<Block>,
  has_history: Bool,
  chunk_size: ChunkSize,
) {
  blocks = [Block.stored(noise(if has_history { 33_000 } else { 0 }))] + drawn
  expect unpack(encode(blocks), chunk_size) == spell_out(blocks)
}

test "matches of every length and far back are unpacked across steps" {
  tokens = List.filled_by(1_024, at => Token.repeat(3 + at % 256, max(32_768 - at * at / 31, 1)))
  blocks = [Block.stored(noise(32_768)), each(Block.fixed(tokens), Block.dynamic(tokens))]
  expect unpack(encode(blocks), each(1, 700)) == spell_out(blocks)
}

test "a stream that's cut short or runs on is broken, and makes up no bytes" {
  text = copy "an EVIL plaaaaaan".bytes
  tokens = text.map(byte => Token.literal(byte))
  packed = each(deflate(text), encode([Block.stored(text)]), encode([Block.dynamic(tokens)]))
  for size in 0..packed.size {
    (output, has_ended) = unpack(packed[..size])
    expect text.starts_with(output) and not has_ended
  }

  expect unpack(packed + List.filled(each(1, 600, 9_000), u8(0))) == (text, false)
}

test "a stream that isn't DEFLATE is broken" {
  // A block of the fourth kind, a stored size that fails its check, too many short codes, a repeat
  // of no length, the literal 286, and the distance 30.
  packed = each("07", "0100000000", "05009204", "05000224", "1b03", "4b043e00")
  expect not unpack(from_hex(packed) + List.filled(each(0, 600), u8(0))).1
}

test "no change to a stream makes it panic or go on for ever" (changes: List<(u8, u8)>) {
  var packed = encode([Block.dynamic([:literal(1), :repeat(9, 1)]), Block.fixed([:repeat(99, 5)])])
  for (at, byte) in changes { packed[at % packed.size] = byte }

  expect unpack(packed, 1) == unpack(packed)
}
