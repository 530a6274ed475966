// Unpacks a DEFLATE stream (RFC 1951) a step at a time. A step takes little time and memory,
// however the stream was built, and a copy of an Inflater goes on from where the original stood.
import cursor/low_bits

// How far back a match may reach.
const window_bytes = 32 << 10

const longest_match = 258

// More than a block's header can take. Nothing is decoded with less than this in hand, unless it's
// all that's left, so a step never has to stop in the middle of a header or a match.
const lookahead_bytes = 512

// A stream has `ended` if its last block ends in its last byte. Anything after that could hide
// another entry, so it makes the stream `broken`.
type Phase = header | stored(left: Int) | fixed | dynamic | ended | broken

pub type Inflater {
  packed_size: Size,
  pub readonly fed: Size = 0,
  input: Bits = Bits {},
  pub readonly produced: Size = 0,
  // The last of the bytes that it has produced, including all those of the latest step.
  pub readonly recent: List<u8> = [],
  phase: Phase = :header,
  is_last_block: Bool = false,
  codes: Codes = fixed_codes,
}

pub fn Inflater.new(packed_size: Size) -> Inflater { Inflater { packed_size } }

pub fn Inflater.is_running(self) -> Bool { @phase is not (:ended | :broken) }

pub fn Inflater.has_ended(self) -> Bool { @phase is :ended }

// Whether it has to be fed before a step can do anything.
pub fn Inflater.is_hungry(self) -> Bool {
  @fed < @packed_size and @input.left() < 8 * lookahead_bytes
}

// How many of the stream's bits it has decoded.
pub fn Inflater.position(self) -> Int { 8 * @fed - @input.left() }

// The offset of `recent` in the unpacked bytes.
pub fn Inflater.recent_at(self) -> Int { @produced - @recent.size }

// A copy that holds no more than it needs to go on.
pub fn Inflater.snapshot(self) -> Inflater {
  Inflater { ..self, recent: copy @recent.last_items(window_bytes) }
}

// Takes the stream's next bytes.
pub fn Inflater.feed(edit self, packed: [u8]) {
  require @is_hungry() and packed.size <= @packed_size - @fed

  @input.bytes.remove_range(0, @input.at / 8)
  @input.at %= 8
  @input.bytes.extend(packed)
  @fed += packed.size
}

// Produces up to a window of bytes from what it has been fed. If the stream turns out to be broken,
// those before the fault are still produced.
pub fn Inflater.step(edit self) {
  if @recent.size > window_bytes { @recent.remove_range(0, @recent.size - window_bytes) }
  kept = @recent.size
  enough = kept + window_bytes - longest_match
  reserve = if @fed < @packed_size { 8 * lookahead_bytes } else { 0 }
  while @is_running() and @recent.size < enough and @input.left() >= reserve {
    @phase = @advance(enough, reserve) else :broken
    if @input.left() < 0 { @phase = :broken }
  }

  @produced += @recent.size - kept
}

// Returns the next phase, or none if the stream is broken.
fn Inflater.advance(edit self, enough: Int, reserve: Int) -> Phase? {
  match @phase {
    :header => return @read_header()
    :stored(left) => {
      size = min(left, min(enough - @recent.size, @input.left() / 8))
      if size == 0 and left > 0 { return none }
      @recent.extend(@input.bytes[@input.at / 8..][..size])
      @input.at += 8 * size
      if size < left { return :stored(left - size) }
    }
    :fixed => if not (try fixed_codes.expand(edit @input, edit @recent, enough, reserve)) {
      return :fixed
    }
    :dynamic => if not (try @codes.expand(edit @input, edit @recent, enough, reserve)) {
      return :dynamic
    }
    :ended | :broken => panic("only a running stream advances")
  }

  if not @is_last_block { return :header }
  if @fed == @packed_size and @input.left() < 8 { :ended } else { none }
}

fn Inflater.read_header(edit self) -> Phase? {
  @is_last_block = @input.read(1) == 1
  match @input.read(2) {
    0 => {
      @input.at = @input.at.round_up(8)
      size = @input.read(16)
      if size + @input.read(16) == 0xffff { :stored(size) } else { none }
    }
    1 => :fixed
    2 => {
      @codes = try read_codes(edit @input)
      :dynamic
    }
    else => none
  }
}

// Past its end it reads zeros, and `left` is negative.
data Bits { bytes: List<u8> = [], at: Size = 0 }

fn Bits.left(self) -> Int { 8 * @bytes.size - @at }

inline fn Bits.peek(self) -> u64 { low_bits.peek_at(@bytes, @at) }

inline fn Bits.read(edit self, count: Int) -> Int {
  require 0 <= count <= 16

  value = Int(@peek() & ((u64(1) << count) - 1))
  @at += count
  value
}

const max_code_bits = 15
const quick_bits = 9

// A Huffman code. `counts` has the number of symbols for each length, and `symbols` is in the order
// of their codes. For a short code, `quick` has symbol * 16 + length at each index that begins so.
data Code {
  counts: [u16; 16] = [0; 16],
  symbols: [u16; 288] = [0; 288],
  quick: [u16; 512] = [0; 512],
}

// Takes each symbol's length in bits, or 0 if it's unused. Returns none if they don't all fit.
fn code_of(lengths: [u8]) -> Code? {
  var code = Code {}
  for length in lengths {
    if length > 0 { code.counts[length] += 1 }
  }

  var next_code = [0; 16], next_index = [0; 16]
  for length in 1..=max_code_bits {
    next_code[length] = (next_code[length - 1] + code.counts[length - 1]) * 2
    next_index[length] = next_index[length - 1] + code.counts[length - 1]
    if next_code[length] + code.counts[length] > 1 << length { return none }
  }

  for symbol, length in lengths {
    if length == 0 { continue }
    code.symbols[next_index[length]] = u16(symbol)
    var index = Int(u16(next_code[length]).reverse_bits()) >> (16 - length)
    while length <= quick_bits and index < code.quick.size {
      code.quick[index] = u16(symbol * 16 + length)
      index += 1 << length
    }

    next_index[length] += 1
    next_code[length] += 1
  }

  code
}

// Returns the next symbol, or none if no symbol has those bits.
inline fn Code.decode(self, edit input: Bits) -> Int? {
  found = Int(@quick[Int(input.peek() % (1 << quick_bits))])
  if found == 0 { return @decode_slowly(edit input) }
  input.at += found % 16
  found / 16
}

fn Code.decode_slowly(self, edit input: Bits) -> Int? {
  var rank = 0, index = 0  // `rank` is the place of the bits so far among those of their length.
  for length in 1..=max_code_bits {
    rank = 2 * rank + input.read(1)
    if rank < @counts[length] { return Int(@symbols[index + rank]) }
    rank -= @counts[length]
    index += @counts[length]
  }

  none
}

// `literals` also has the end of the block, and the lengths of matches.
data Codes { literals: Code, distances: Code }

const end_of_block = 256

const fixed_codes = Codes {
  literals: code_of(List.filled_by(288, fixed_length)) else panic("the fixed code fits"),
  distances: code_of([5; 32]) else panic("the fixed code fits"),
}

table fixed_length(symbol: Int) -> u8 {
  144..=255 => 9
  256..=279 => 7
  else      => 8
}

const length_order = [16, 17, 18, 0, 8, 7, 9, 6, 10, 5, 11, 4, 12, 3, 13, 2, 14, 1, 15]

fn read_codes(edit input: Bits) -> Codes? {
  literal_count = 257 + input.read(5)
  total = literal_count + 1 + input.read(5)
  var length_lengths = [u8(0); 19]
  for at in 0..4 + input.read(4) { length_lengths[length_order[at]] = u8(input.read(3)) }

  length_code = try code_of(length_lengths)
  var lengths = [u8(0); 320], at = 0
  while at < total {
    (length, count) = match try length_code.decode(edit input) {
      16 => (try lengths.get(at - 1), 3 + input.read(2))
      17 => (u8(0), 3 + input.read(3))
      18 => (u8(0), 11 + input.read(7))
      symbol => (u8(symbol), 1)
    }

    if count > total - at { return none }
    lengths[at..at + count].fill(length)
    at += count
  }

  Codes {
    literals: try code_of(lengths[..literal_count]),
    distances: try code_of(lengths[literal_count..total]),
  }
}

// Decodes until `output` has `enough` bytes, or under `reserve` bits are left. Returns whether the
// block has ended, or none if it's broken.
fn Codes.expand(self, edit input: Bits, edit output: List<u8>, enough: Int, reserve: Int) -> Bool? {
  while output.size < enough and input.left() >= reserve {
    symbol = try @literals.decode(edit input)
    if input.left() < 0 { return none }
    if symbol == end_of_block { return true }
    if symbol < end_of_block {
      output.push(u8(symbol))
      continue
    }

    length = try read_length(edit input, symbol - 257)
    distance_symbol = try @distances.decode(edit input)
    distance = try read_distance(edit input, distance_symbol)
    if distance > output.size or input.left() < 0 { return none }
    repeat_earlier(edit output, distance, length)
  }

  false
}

fn read_length(edit input: Bits, symbol: Int) -> Int? {
  match symbol {
    0..=7 => 3 + symbol
    8..=27 => {
      extra = symbol / 4 - 1
      3 + ((4 + symbol % 4) << extra) + input.read(extra)
    }
    28 => longest_match
    else => none
  }
}

fn read_distance(edit input: Bits, symbol: Int) -> Int? {
  match symbol {
    0..=3 => 1 + symbol
    4..=29 => {
      extra = symbol / 2 - 1
      1 + ((2 + symbol % 2) << extra) + input.read(extra)
    }
    else => none
  }
}

// A match may overlap what it adds, so each copy can be twice as long as the one before.
fn repeat_earlier(edit output: List<u8>, distance: Int, length: Int) {
  from = output.size - distance
  var to = output.size
  output.grow_by(length, 0)
  while to < output.size {
    count = min(to - from, output.size - to)
    output.copy_items(from, to, count)
    to += count
  }
}
