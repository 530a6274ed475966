import crc
import ./deflating { deflate }
import ./inflate { Inflater }
import ./zipping { Held, Item, Style, deflated, extra_field, put_numbers, stored, zip_of }

fn entries_of(bytes: [u8], max_entries: Int = 100) -> List<Entry> {
  var archive = Held { bytes, piece_size: 7 }
  read_entries(edit archive, max_entries)
}

fn names_in(bytes: [u8], max_entries: Int = 100) -> List<Text> {
  entries_of(bytes, max_entries)
    .map(entry => bytes[entry.name_at..][..entry.name_size].utf8_lossy())
}

test "the entries come in the directory's order, however the archive was written" (
  drawn: List<(List<u8>, List<u8>, Bool)>,
  style: Style,
) {
  items = drawn.map(((name, bytes, packs)) => {
    if packs { deflated(name, bytes) } else { stored(name, bytes) }
  })

  bytes = zip_of([stored("first", "")] + items, style)
  entries = entries_of(bytes, items.size + 1)[1..]
  expect entries.size == items.size
  for at, entry in entries {
    item = items[at]
    expect bytes[entry.name_at..][..entry.name_size] == item.name
    expect bytes[entry.data_at..][..Int(entry.totals.packed_size)] == item.packed
    expect entry.totals.size == u64(item.size) and entry.totals.crc == item.crc
    expect entry.is_consistent and not entry.is_encrypted
    expect entry.method == if item.method == 8 { Method.deflated } else { Method.stored }
  }
}

fn sample() -> List<Item> {
  [deflated("a", "one"), stored("b", "two"), deflated("c", "")]
}

test "an archive that's cut short or doubled is damaged" (style: Style) {
  bytes = zip_of(sample(), style, "a comment")
  for size in 0..bytes.size { expect entries_of(bytes[..size]) fails Damaged {} }

  expect entries_of(bytes + bytes) fails Damaged {}
}

// An entry's own header and its bytes, with no directory.
fn hidden_entry() -> List<u8> { copy zip_of([deflated("hidden", "EVIL")])[..42] }

test "an entry that isn't listed makes the archive damaged, wherever it lies" (style: Style) {
  for hidden in 0..3 {
    var items = sample()
    items[hidden].is_listed = false
    expect entries_of(zip_of(items, style)) fails Damaged {}
  }

  expect entries_of(zip_of(sample(), style, hidden_entry())) fails Damaged {}
  expect entries_of(zip_of(sample(), style) + hidden_entry()) fails Damaged {}
}

test "an unlisted entry is found anywhere in a long gap" {
  gap = List.filled(each(65_532..=65_537), u8(0)) + hidden_entry()
  expect entries_of(zip_of([Item { ..stored("a", ""), gap }])) fails Damaged {}
}

test "padding and comments that hold no entry are allowed" (style: Style) {
  items = sample().map(item => Item { ..item, gap: copy "padding".bytes })
  comment = concat([end_signature, " and ", signature, " are both signatures of the zip format"])
  expect names_in(zip_of(items, style, comment) + List.filled(900, u8(0))) == ["a", "b", "c"]
}

test "a second end that some program could follow makes the archive damaged" {
  locator = locator_signature + List.filled(16, u8(0))
  comment = each(end_signature + List.filled(18, each(u8(0), 0xff)), concat([
    locator,
    end_signature,
    "x".repeat(18),
  ]))

  expect entries_of(zip_of(sample(), comment: comment)) fails Damaged {}
}

// Returns the sample with some bytes replaced, counting from the start of a record.
fn patched(record: [u8], number: Int, at: Int, bytes: [u8], style: Style = Style {}) -> List<u8> {
  var archive = zip_of(sample(), style)
  start = archive.find_all_bytes(record)[number] + at
  archive[start..start + bytes.size].copy_from(bytes)
  archive
}

test "a directory has to name each entry once, by its own name" {
  expect entries_of(patched(signature, 1, 30, "x")) fails Damaged {}
  expect entries_of(patched(listing_signature, 1, 46, "x")) fails Damaged {}

  // The second listing leads to the first entry, and the first entry runs into the second.
  expect entries_of(patched(listing_signature, 1, 42, [0, 0, 0, 0, 'a'])) fails Damaged {}
  expect entries_of(patched(listing_signature, 0, 20, [6])) fails Damaged {}
}

test "the end has to agree with the directory, and with Zip64's" {
  count = each(u8(2), 4)
  style = Style { is_zip64: each(false, true) }
  expect entries_of(patched(end_signature, 0, 8, [count, 0, count, 0], style)) fails Damaged {}
  expect entries_of(patched(end_signature, 0, each(4, 6, 8, 12, 16), [1], style)) fails Damaged {}
}

test "an entry isn't consistent if its own method, checksum or sizes differ" {
  streamed = Style { stream: :signed }
  bytes = each(
    patched(signature, 1, each(8, 14, 18, 22), [9], each(Style {}, streamed)),
    patched(descriptor_signature, 1, each(4, 8, 12), [9], streamed),
  )

  expect entries_of(bytes).map(entry => entry.is_consistent) == [true, false, true]
}

test "an entry is encrypted if either of its headers says so" {
  bytes = each(patched(signature, 1, 6, [1]), patched(listing_signature, 1, 8, [1]))
  expect entries_of(bytes).map(entry => entry.is_encrypted) == [false, true, false]
}

test "only the first entries of a long directory are read" (style: Style) {
  expect names_in(zip_of(sample(), style), 2) == ["a", "b"]
}

test "no change to an archive makes an entry lie outside it" (
  style: Style,
  changes: List<(u16, u8)>,
) {
  var bytes = zip_of(sample(), style)
  for (at, byte) in changes { bytes[Int(at) % bytes.size] = byte }

  entries = entries_of(bytes) catch Damaged(_) { return }
  expect entries.all(entry => entry.data_at + Int(entry.totals.packed_size) <= bytes.size)
}

// Everywhere that an archive can have bytes that are no entry's name or contents.
type Place = gap | own_extra | listed_extra | listed_comment | zip64_data | comment | after_end

fn sample_with(spare: [u8], place: Place, style: Style) -> List<u8> {
  var items = sample()
  edit item = items[each(0..3)]
  match place {
    :gap => item.gap = spare
    :own_extra => item.own_extra = extra_field(0xcafe, spare)
    :listed_extra => item.listed_extra = extra_field(0xcafe, spare)
    :listed_comment => item.comment = spare
    :zip64_data => return zip_of(items, Style { ..style, is_zip64: true }, zip64_data: spare)
    :comment => return zip_of(items, style, spare)
    :after_end => return zip_of(items, style) + spare
  }

  zip_of(items, style)
}

test "spare bytes are allowed anywhere, unless they hold an entry" (style: Style) {
  place = each(Place.all)
  expect names_in(sample_with("some padding", place, style)) == ["a", "b", "c"]
  expect entries_of(sample_with(hidden_entry(), place, style)) fails Damaged {}
}

// Where a program takes the directory to begin, or none if it finds none. It takes the Zip64 end
// that's just before the locator, as Python does. If it's `picky`, as unzip is, the locator has to
// count one disk. The directory is whatever comes before the end that it settles on.
fn directory_for(bytes: [u8], is_picky: Bool) -> Int? {
  end = bytes.size - 22
  disks = (bytes.load_le32(end - 16), bytes.load_le32(end - 4))
  start = if bytes[end - 76..].starts_with(end64_signature) and (not is_picky or disks == (0, 1)) {
    end - 76 - Int(bytes.load_le32(end - 36))
  } else {
    end - Int(bytes.load_le32(end + 12))
  }

  if start >= 0 and bytes[start..].starts_with(listing_signature) { start } else { none }
}

test "no program finds another directory in an archive that isn't damaged" {
  // Something that looks like a directory begins at every fourth byte of the comment.
  listings = List.filled(60, copy listing_signature).join([])
  item = Item { ..stored("a".repeat(each(1..=4)), ""), comment: listings }
  var second_end = end64_signature + List.filled(52, u8(0))
  second_end[40] = 100
  zip64_data = each([], List.filled(8, u8(0)), second_end)
  var bytes = zip_of([item], Style { is_zip64: true }, zip64_data: zip64_data)
  (start, end) = (bytes.find_all_bytes(listing_signature)[0], bytes.size - 22)
  if each(false, true) {
    size = bytes.find_all_bytes(end64_signature)[0] - start
    bytes[end + 12..end + 16].copy_from(u32(size).le_bytes())
  }

  bytes[end - 16] = each(0, 1)
  bytes[end - 4] = each(0, 1, 2)
  _ = entries_of(bytes) catch Damaged(_) { return }
  expect (directory_for(bytes, each(false, true)) else start) == start
}

// What a header may give for one of an entry's sizes.
type Figure = right | zero | wrong | wide

fn Figure.of(self, right: Int) -> Int {
  match self {
    :right => right
    :zero => 0
    :wrong => right + 1
    :wide => see_zip64
  }
}

type Part = text | stream | descriptor(has_crc: Bool, has_size: Bool) | entry | zeros
type Parts = List<Part> where it.size <= 4

// A descriptor may have the checksum and the size of the bytes that come before it.
fn join_parts(parts: [Part]) -> List<u8> {
  var out = List<u8>()
  for part in parts {
    match part {
      :text => out.extend("hello")
      :stream => out.extend(deflate("an EVIL plan"))
      :descriptor(has_crc, has_size) => {
        checksum = Int(crc.crc32(0, out) ^ u32(if has_crc { 0 } else { 1 }))
        size = out.size + if has_size { 0 } else { 1 }
        put_numbers(edit out, 4, [0x08074b50, checksum, size, size])
      }
      :entry => out.extend(hidden_entry())
      :zeros => out.extend([0, 0, 0, 0, 0])
    }
  }

  out
}

// Programs differ in which Zip64 field they take, and in whether it has both sizes or only those
// that are left to it.
data Habits { takes_last_field: Bool, takes_both_sizes: Bool }

fn Habits.sizes(self, narrow: (Int, Int), fields: [(Int, Int)]) -> (Int, Int) {
  field = (if @takes_last_field { fields.last() } else { fields.first() }) else return narrow
  match (narrow.0 == see_zip64, narrow.1 == see_zip64) {
    (false, false) => narrow
    (true, true) => field
    (true, false) => if @takes_both_sizes { field } else { (field.0, narrow.1) }
    (false, true) => if @takes_both_sizes { field } else { (narrow.0, field.0) }
  }
}

type Fields = List<(Figure, Figure)> where it.size <= 2

test "every program gets the same sizes from the header of an entry that's consistent" (
  drawn: Fields,
  habits: Habits,
) {
  narrow = (each(Figure.all).of(5), each(Figure.all).of(5))
  fields = drawn.map(((size, packed_size)) => (size.of(5), packed_size.of(5)))
  own_extra = fields.flat_map(((size, packed_size)) => {
    extra_field(1, concat([u64(size).le_bytes(), u64(packed_size).le_bytes()]))
  })

  [entry] = entries_of(zip_of([Item { ..stored("a", "hello"), own_sizes: narrow, own_extra }]))
    else panic("there's one entry")
  if entry.is_consistent { expect habits.sizes(narrow, fields) == (5, 5) }
  if narrow == (5, 5)
      or (not drawn.is_empty()
        and fields.all(field => field == (5, 5))
        and narrow == (see_zip64, see_zip64)) {
    expect entry.is_consistent
  }
}

test "a directory with two Zip64 fields is damaged unless they agree" {
  numbers = [each(u64(5), 6), each(u64(5), 6), each(u64(0), 1)]
  listed_extra = extra_field(1, numbers.flat_map(number => copy number.le_bytes()[..]))
  bytes = zip_of([Item { ..stored("a", "hello"), listed_extra }], Style { is_zip64: true })
  if numbers == [5, 5, 0] {
    expect entries_of(bytes)[0].is_consistent
  } else {
    expect entries_of(bytes) fails Damaged {}
  }
}

test "a stored stream is consistent unless a program would end it at an earlier descriptor" (
  parts: Parts,
  stream: zipping.Stream,
  is_zip64: Bool,
) {
  bytes = zip_of([stored("a", join_parts(parts)), stored("b", "")], Style { stream, is_zip64 })
  ends_early = parts.any(part => part is :descriptor(true, _) | :descriptor(_, true))
  expect entries_of(bytes).map(entry => entry.is_consistent) == [not ends_early, true]
}

test "an early descriptor is found anywhere in a long stream" {
  start = List.filled(each(65_524, 65_528, 65_532, 65_535, 65_536), u8(0))
  var contents = copy start
  (checksum, size) = each((Int(crc.crc32(0, start)), 0), (0, start.size))
  put_numbers(edit contents, 4, [0x08074b50, checksum, size, size])
  expect not entries_of(zip_of([stored("a", contents)], Style { stream: :signed }))[0].is_consistent
}

test "a program that unpacks an entry with no packed bytes gets nothing, if it's consistent" (
  parts: Parts,
  noise: List<u8>,
  style: Style,
) {
  gap = each(join_parts(parts), noise)
  bytes = zip_of([Item { ..stored(each("a", "a/"), ""), method: 8, gap }], style)
  entry = (entries_of(bytes) catch Damaged(_) { return })[0]
  var inflater = Inflater(bytes.size - entry.data_at)
  inflater.feed(bytes[entry.data_at..])
  inflater.step()
  if entry.is_consistent { expect inflater.produced == 0 }
  if gap.all(byte => byte == 0) or gap.starts_with("hello") { expect entry.is_consistent }
}

test "a folder that the desk can't unpack isn't consistent if a stream may follow its header" {
  folder = Item { ..stored("a/", ""), method: 8, flags: 1 }
  item = each(folder, Item { ..folder, method: 12, flags: 0 })
  expect entries_of(zip_of([item]))[0].is_consistent
  expect not entries_of(zip_of([Item { ..item, gap: copy "hello".bytes }]))[0].is_consistent
}
