// Writes zip archives for tests, sound or not. It shares nothing with zip.stet.
import crc
import ./deflating { deflate }
import ./source { Source }

// One entry, as its headers describe it.
pub data Item {
  name: List<u8>,
  packed: List<u8>,
  size: Int,
  crc: u32,
  method: u16,
  flags: u16 = 0,
  is_listed: Bool = true,
  gap: List<u8> = [],             // follows the entry
  own_sizes: (Int, Int)? = none,  // a size and a packed size, for its own header to give instead
  own_extra: List<u8> = [],
  listed_extra: List<u8> = [],
  comment: List<u8> = [],
}

// One of a header's extra fields.
pub fn extra_field(id: Int, bytes: [u8]) -> List<u8> {
  var out = List<u8>()
  put_numbers(edit out, 2, [id, bytes.size])
  out + bytes
}

// The extra field that gives the entry called `name` another one.
pub fn unicode_path(name: [u8], other: [u8]) -> List<u8> {
  extra_field(0x7075, concat([[1], crc.crc32(0, name).le_bytes(), other]))
}

pub fn stored(name: [u8], bytes: [u8]) -> Item {
  Item { name, packed: bytes, size: bytes.size, crc: crc.crc32(0, bytes), method: 0 }
}

pub fn deflated(name: [u8], bytes: [u8]) -> Item {
  Item { ..stored(name, bytes), packed: deflate(bytes), method: 8 }
}

// A stream has its sizes after the data, and a `bare` one has no signature before them.
pub type Stream = signed | bare

pub data Style {
  stream: Stream? = none,
  is_zip64: Bool = false,
  is_reversed: Bool = false,  // whether the entries lie in the reverse of the directory's order
}

pub fn put_numbers(edit out: List<u8>, width: Int, numbers: [Int]) {
  for number in numbers { out.extend(u64(number).le_bytes()[..width]) }
}

// The fields that both of an entry's headers have. `numbers` is its size, packed size and offset.
fn put_fields(
  edit out: List<u8>,
  item: Item,
  style: Style,
  checksum: Int,
  numbers: [Int],
  extra: [u8],
) {
  flags = Int(item.flags) + if style.stream is none { 0 } else { 8 }
  put_numbers(edit out, 2, [45, flags, item.method, 0, 33])
  put_numbers(edit out, 4, [checksum, narrow(numbers[1], style), narrow(numbers[0], style)])
  zip64_size = if style.is_zip64 { 9 + 8 * numbers.size } else { 0 }
  put_numbers(edit out, 2, [item.name.size, zip64_size + extra.size])
}

fn narrow(number: Int, style: Style) -> Int {
  if style.is_zip64 { 0xffff_ffff } else { number }
}

fn put_name(edit out: List<u8>, item: Item, style: Style, numbers: [Int], extra: [u8]) {
  out.extend(item.name)
  if style.is_zip64 {
    out.extend([0x55, 0x54, 1, 0, 0])  // Another extra field comes first.
    put_numbers(edit out, 2, [1, 8 * numbers.size])
    put_numbers(edit out, 8, numbers)
  }

  out.extend(extra)
}

fn put_entry(edit out: List<u8>, item: Item, style: Style) {
  (size, packed_size) = item.own_sizes
    else if style.stream is none { (item.size, item.packed.size) } else { (0, 0) }
  checksum = if style.stream is none { item.crc } else { 0 }
  put_numbers(edit out, 4, [0x04034b50])
  put_fields(edit out, item, style, checksum, [size, packed_size], item.own_extra)
  put_name(edit out, item, style, [size, packed_size], item.own_extra)
  out.extend(item.packed)
  if style.stream is some(stream) {
    if stream is :signed { put_numbers(edit out, 4, [0x08074b50]) }
    put_numbers(edit out, 4, [item.crc])
    put_numbers(edit out, if style.is_zip64 { 8 } else { 4 }, [item.packed.size, item.size])
  }

  out.extend(item.gap)
}

// `zip64_data` is the extensible data of Zip64's end.
pub fn zip_of(
  items: [Item],
  style: Style = Style {},
  comment: [u8] = [],
  zip64_data: [u8] = [],
) -> List<u8> {
  var out = List<u8>(), offsets = List.filled(items.size, 0)
  for turn in 0..items.size {
    index = if style.is_reversed { items.size - 1 - turn } else { turn }
    offsets[index] = out.size
    put_entry(edit out, items[index], style)
  }

  start = out.size
  for index, item in items {
    if not item.is_listed { continue }
    numbers = [item.size, item.packed.size, offsets[index]]
    put_numbers(edit out, 2, [0x4b50, 0x0201, 45])
    put_fields(edit out, item, style, item.crc, numbers, item.listed_extra)
    put_numbers(edit out, 2, [item.comment.size, 0, 0, 0, 0])
    put_numbers(edit out, 4, [narrow(offsets[index], style)])
    put_name(edit out, item, style, numbers, item.listed_extra)
    out.extend(item.comment)
  }

  (count, end) = (items.count(item => item.is_listed), out.size)
  if style.is_zip64 {
    put_numbers(edit out, 4, [0x06064b50, 44 + zip64_data.size, 0, 0x2d002d, 0, 0])
    put_numbers(edit out, 8, [count, count, end - start, start])
    out.extend(zip64_data)
    put_numbers(edit out, 4, [0x07064b50, 0, end, 0, 1])
  }

  put_numbers(edit out, 2, [0x4b50, 0x0605, 0, 0, narrow(count, style), narrow(count, style)])
  put_numbers(edit out, 4, [narrow(end - start, style), narrow(start, style)])
  put_numbers(edit out, 2, [comment.size])
  out + comment
}

// A file in memory, whose reads stop at each multiple of `piece_size`.
pub data Held { bytes: List<u8>, piece_size: Int = 1 << 16, bytes_read: Int = 0 }

pub Held is Source {
  fn size(self) -> Int { @bytes.size }

  fn read(edit self, at: Int, max_bytes: Int) -> List<u8> {
    if at >= @bytes.size { return [] }
    found = copy @bytes[at..].first_items(min(max_bytes, @piece_size - at % @piece_size))
    @bytes_read += found.size
    found
  }
}
