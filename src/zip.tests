import ./zipping { Held, Item, Style, deflated, stored, zip_of }

fn entries_of(bytes: [u8], max_entries: Int = 100) -> List<Entry> {
  var archive = Held { bytes, piece_size: 7 }
  read_entries(edit archive, max_entries)
}

fn names_in(bytes: [u8], max_entries: Int = 100) -> List<Text> {
  entries_of(bytes, max_entries)
    .map(entry => bytes[entry.name_at..][..entry.name_size].utf8_lossy())
}

test "the entries come in the directory's order, however the archive was written" (
  drawn: List<(List<u8>, List<u8>, Bool)>,
  style: Style,
) {
  items = drawn.map(((name, bytes, packs)) => {
    if packs { deflated(name, bytes) } else { stored(name, bytes) }
  })

  bytes = zip_of([stored("first", "")] + items, style)
  entries = entries_of(bytes, items.size + 1)[1..]
  expect entries.size == items.size
  for at, entry in entries {
    item = items[at]
    expect bytes[entry.name_at..][..entry.name_size] == item.name
    expect bytes[entry.data_at..][..Int(entry.totals.packed_size)] == item.packed
    expect entry.totals.size == u64(item.size) and entry.totals.crc == item.crc
    expect entry.is_consistent and not entry.is_encrypted
    expect entry.method == if item.method == 8 { Method.deflated } else { Method.stored }
  }
}

fn sample() -> List<Item> {
  [deflated("a", "one"), stored("b", "two"), deflated("c", "")]
}

test "an archive that's cut short or doubled is damaged" (style: Style) {
  bytes = zip_of(sample(), style, "a comment")
  for size in 0..bytes.size { expect entries_of(bytes[..size]) fails Damaged {} }

  expect entries_of(bytes + bytes) fails Damaged {}
}

test "an entry that isn't listed makes the archive damaged, wherever it lies" (style: Style) {
  for hidden in 0..3 {
    var items = sample()
    items[hidden].is_listed = false
    expect entries_of(zip_of(items, style)) fails Damaged {}
  }

  entry = zip_of([deflated("hidden", "EVIL")])[..42]
  expect entries_of(zip_of(sample(), style, entry)) fails Damaged {}
  expect entries_of(zip_of(sample(), style) + entry) fails Damaged {}
}

test "an unlisted entry is found anywhere in a long gap" {
  gap = List.filled(each(65_532..=65_537), u8(0)) + zip_of([deflated("hidden", "EVIL")])[..42]
  expect entries_of(zip_of([Item { ..stored("a", ""), gap }])) fails Damaged {}
}

test "padding and comments that hold no entry are allowed" (style: Style) {
  items = sample().map(item => Item { ..item, gap: copy "padding".bytes })
  comment = concat([end_signature, " and ", signature, " are both signatures of the zip format"])
  expect names_in(zip_of(items, style, comment) + List.filled(900, u8(0))) == ["a", "b", "c"]
}

test "a second end that some program could follow makes the archive damaged" {
  locator = locator_signature + List.filled(16, u8(0))
  comment = each(end_signature + List.filled(18, each(u8(0), 0xff)), concat([
    locator,
    end_signature,
    "x".repeat(18),
  ]))

  expect entries_of(zip_of(sample(), comment: comment)) fails Damaged {}
}

// Returns the sample with some bytes replaced, counting from the start of a record.
fn patched(record: [u8], number: Int, at: Int, bytes: [u8], style: Style = Style {}) -> List<u8> {
  var archive = zip_of(sample(), style)
  start = archive.find_all_bytes(record)[number] + at
  archive[start..start + bytes.size].copy_from(bytes)
  archive
}

test "a directory has to name each entry once, by its own name" {
  expect entries_of(patched(signature, 1, 30, "x")) fails Damaged {}
  expect entries_of(patched(listing_signature, 1, 46, "x")) fails Damaged {}

  // The second listing leads to the first entry, and the first entry runs into the second.
  expect entries_of(patched(listing_signature, 1, 42, [0, 0, 0, 0, 'a'])) fails Damaged {}
  expect entries_of(patched(listing_signature, 0, 20, [6])) fails Damaged {}
}

test "the end has to agree with the directory, and with Zip64's" {
  count = each(u8(2), 4)
  style = Style { is_zip64: each(false, true) }
  expect entries_of(patched(end_signature, 0, 8, [count, 0, count, 0], style)) fails Damaged {}
  expect entries_of(patched(end_signature, 0, each(4, 6, 8, 12, 16), [1], style)) fails Damaged {}
}

test "an entry isn't consistent if its own method, checksum or sizes differ" {
  streamed = Style { stream: :signed }
  bytes = each(
    patched(signature, 1, each(8, 14, 18, 22), [9], each(Style {}, streamed)),
    patched(descriptor_signature, 1, each(4, 8, 12), [9], streamed),
  )

  expect entries_of(bytes).map(entry => entry.is_consistent) == [true, false, true]
}

test "an entry is encrypted if either of its headers says so" {
  bytes = each(patched(signature, 1, 6, [1]), patched(listing_signature, 1, 8, [1]))
  expect entries_of(bytes).map(entry => entry.is_encrypted) == [false, true, false]
}

test "only the first entries of a long directory are read" (style: Style) {
  expect names_in(zip_of(sample(), style), 2) == ["a", "b"]
}

test "no change to an archive makes an entry lie outside it" (
  style: Style,
  changes: List<(u16, u8)>,
) {
  var bytes = zip_of(sample(), style)
  for (at, byte) in changes { bytes[Int(at) % bytes.size] = byte }

  entries = entries_of(bytes) catch Damaged(_) { return }
  expect entries.all(entry => entry.data_at + Int(entry.totals.packed_size) <= bytes.size)
}
