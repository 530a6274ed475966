// Writes DEFLATE streams for tests, from RFC 1951's own tables. It shares nothing with
// inflate.stet.
import random
import cursor/low_bits { Writer }

pub type Length = Int where 3 <= it <= 258
pub type Distance = Int where 1 <= it <= 32_768
pub type Token = literal(u8) | repeat(Length, Distance)
pub type Block = stored(List<u8>) | fixed(List<Token>) | dynamic(List<Token>)

const length_bases = [
  3, 4, 5, 6, 7, 8, 9, 10, 11, 13, 15, 17, 19, 23, 27, 31, 35, 43, 51, 59, 67, 83, 99, 115, 131,
  163, 195, 227, 258,
]

const length_bits = [
  0, 0, 0, 0, 0, 0, 0, 0, 1, 1, 1, 1, 2, 2, 2, 2, 3, 3, 3, 3, 4, 4, 4, 4, 5, 5, 5, 5, 0,
]

const distance_bases = [
  1, 2, 3, 4, 5, 7, 9, 13, 17, 25, 33, 49, 65, 97, 129, 193, 257, 385, 513, 769, 1025, 1537, 2049,
  3073, 4097, 6145, 8193, 12_289, 16_385, 24_577,
]

const distance_bits = [
  0, 0, 0, 0, 1, 1, 2, 2, 3, 3, 4, 4, 5, 5, 6, 6, 7, 7, 8, 8, 9, 9, 10, 10, 11, 11, 12, 12, 13, 13,
]

// Returns each symbol's code and its length.
fn assign_codes(lengths: [Int]) -> List<(Int, Int)> {
  var codes = List.filled(lengths.size, (0, 0)), next = 0
  for wanted in 1..=15 {
    next *= 2
    for symbol, length in lengths {
      if length == wanted {
        codes[symbol] = (next, length)
        next += 1
      }
    }
  }

  codes
}

const fixed_literals =
  assign_codes(List.filled(144, 8) + List.filled(112, 9) + List.filled(24, 7) + List.filled(8, 8))

const fixed_distances = assign_codes(List.filled(30, 5))

// A dynamic block's codes take up to 15 bits.
const dynamic_literals = assign_codes(List.filled_by(286, symbol => 7 + symbol % 9))
const dynamic_distances = assign_codes(List.filled_by(30, symbol => 3 + symbol * 12 / 29))

fn put_code(edit out: Writer, code: (Int, Int)) {
  for bit in reverse 0..code.1 { out.put((code.0 >> bit) & 1, 1) }
}

fn put_tokens(edit out: Writer, tokens: [Token], literals: [(Int, Int)], distances: [(Int, Int)]) {
  for token in tokens {
    match token {
      :literal(byte) => put_code(edit out, literals[byte])
      :repeat(length, distance) => {
        long = length_bases.count(base => base <= length) - 1
        put_code(edit out, literals[257 + long])
        out.put(length - length_bases[long], length_bits[long])
        far = distance_bases.count(base => base <= distance) - 1
        put_code(edit out, distances[far])
        out.put(distance - distance_bases[far], distance_bits[far])
      }
    }
  }

  put_code(edit out, literals[256])
}

pub fn encode(blocks: [Block]) -> List<u8> {
  var out = Writer()
  for at, block in blocks {
    out.put(Int(at == blocks.size - 1), 1)
    match block {
      :stored(bytes) => {
        out.put(0, 2)
        out.align()
        out.put(bytes.size, 16)
        out.put(0xffff - bytes.size, 16)
        for byte in bytes { out.put(byte, 8) }
      }
      :fixed(tokens) => {
        out.put(1, 2)
        put_tokens(edit out, tokens, fixed_literals, fixed_distances)
      }
      :dynamic(tokens) => {
        for (value, bits) in [(2, 2), (29, 5), (29, 5), (15, 4), (0, 9)] { out.put(value, bits) }

        for _ in 0..16 { out.put(4, 3) }  // So each length is written as itself, in four bits.

        for (_, length) in dynamic_literals + dynamic_distances { put_code(edit out, (length, 4)) }

        put_tokens(edit out, tokens, dynamic_literals, dynamic_distances)
      }
    }
  }

  out.finish()
}

// Only runs of one byte are compressed, but no text shows in the result.
pub fn deflate(bytes: [u8]) -> List<u8> {
  var tokens = List<Token>(), at = 0
  while at < bytes.size {
    var run = 0
    while at > 0 and run < 258 and bytes.get(at + run) == some(bytes[at - 1]) { run += 1 }

    tokens.push(if run < 3 { :literal(bytes[at]) } else { :repeat(run, 1) })
    at += if run < 3 { 1 } else { run }
  }

  encode([Block.fixed(tokens)])
}

// Bytes that don't compress, and are the same each time.
pub fn noise(size: Int) -> List<u8> {
  var rng = random.new(1)
  List.filled_by(size, _ => u8(rng.below(256)))
}
