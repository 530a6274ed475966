// Reads a zip archive's directory, and checks it against what the archive holds. Some programs go
// by the directory and others by each entry's own header, so any difference could hide something.
import crc
import sha256
import ./entry_name
import ./source { Source, read_up_to }

// Each entry's own header begins with this, and so does an archive.
pub const signature: [u8] = [0x50, 0x4b, 3, 4]

const listing_signature: [u8] = [0x50, 0x4b, 1, 2]
const end_signature: [u8] = [0x50, 0x4b, 5, 6]
const end64_signature: [u8] = [0x50, 0x4b, 6, 6]
const locator_signature: [u8] = [0x50, 0x4b, 6, 7]
const descriptor_signature: [u8] = [0x50, 0x4b, 7, 8]

// The directory is missing, or doesn't list exactly the entries that the archive holds.
pub data Damaged {}

pub type Method = stored | deflated | other

// What a header says of an entry's bytes.
pub data Totals { crc: u32, packed_size: u64, size: u64 }

// A name can take 64 KiB, so it's left in the archive until it's needed.
pub data Entry {
  name_at: Int,
  name_size: Int,
  data_at: Int,
  method: Method,
  is_encrypted: Bool,
  totals: Totals,
  is_consistent: Bool,  // whether it has the directory's method and totals when read from the front
  has_clear_name: Bool,  // in both of its headers
}

// Returns the entries in the directory's order. If there are more than `max_entries`, it returns
// that many, and doesn't check that the archive holds no others.
pub fn read_entries<S: Source>(edit archive: S, max_entries: Int) -> List<Entry> {
  directory = find_directory(edit archive)
  is_whole = directory.count <= max_entries
  var listings = List<Listing>(), at = directory.start
  while listings.size < min(directory.count, max_entries) {
    listings.push(read_listing(edit archive, edit at))
    if at > directory.end { fail Damaged {} }
  }

  if is_whole and at != directory.end { fail Damaged {} }

  // This goes from front to back, which is the cheap way through an archive that's itself deflated.
  var entries = List<(Int, Entry)>(), covered = 0
  for index in List.filled_by(listings.size, n => n).sorted_by(n => listings[n].header_at) {
    listing = listings[index]
    if listing.header_at < covered { fail Damaged {} }
    if is_whole { check_gap(edit archive, covered, listing.header_at) }
    (entry, end) = read_entry(edit archive, listing)
    entries.push((index, entry))
    covered = end
  }

  if covered > directory.start { fail Damaged {} }
  if is_whole {
    check_gap(edit archive, covered, directory.start)
    check_gap(edit archive, directory.comment_at, archive.size())
  }

  entries.sorted_by(((index, _)) => index).map(((_, entry)) => entry)
}

fn read_exactly<S: Source>(edit archive: S, at: Int, size: Int) -> List<u8> {
  if size > archive.size() - at { fail Damaged {} }
  read_up_to(edit archive, at, size)
}

fn read_record<S: Source>(edit archive: S, at: Int, size: Int, begins: [u8]) -> List<u8> {
  record = read_exactly(edit archive, at, size)
  if not record.starts_with(begins) { fail Damaged {} }
  record
}

// An offset, a packed size or a count can't be more than the archive's size.
fn bounded(number: u64, archive_size: Int) -> Int {
  if number > u64(archive_size) { fail Damaged {} }
  Int(number)
}

// A field with this value leaves the number to Zip64.
const see_zip64 = 0xffff_ffff

data Directory { start: Int, end: Int, count: Int, comment_at: Int }

fn find_directory<S: Source>(edit archive: S) -> Directory {
  total = archive.size()
  tail_at = max(total - 22 - 0xffff, 0)
  tail = read_exactly(edit archive, tail_at, total - tail_at)
  found = tail.find_all_bytes(end_signature).last_where(at => could_be_end(tail, at, total))
    else fail Damaged {}
  record = tail[found..]
  if 22 + Int(record.load_le16(20)) > record.size { fail Damaged {} }

  // This disk, the directory's disk, its count there and in all, its size, and its offset.
  var fields = [4, 6, 8, 10].map(at => u64(record.load_le16(at)))
    + [12, 16].map(at => u64(record.load_le32(at)))
  var end = tail_at + found
  locator = read_exactly(edit archive, max(end - 20, 0), 20)
  if locator.starts_with(locator_signature) {
    record_at = bounded(locator.load_le64(8), total)
    wide = read_record(edit archive, record_at, 56, end64_signature)
    wide_size = 12 + bounded(wide.load_le64(4), total)
    if wide_size < wide.size or record_at + wide_size != end - 20 { fail Damaged {} }
    wide_fields =
      [16, 20].map(at => u64(wide.load_le32(at))) + [24, 32, 40, 48].map(at => wide.load_le64(at))
    for at, field in fields {
      if field != wide_fields[at] and field != (if at < 4 { 0xffff } else { see_zip64 }) {
        fail Damaged {}
      }
    }

    check_zip64_end(edit archive, locator, record_at, end, fields[4])
    fields = wide_fields
    end = record_at
  }

  [0, 0, count_here, count, size, start] = fields.map(field => bounded(field, total))
    else fail Damaged {}
  if count_here != count or start + size != end { fail Damaged {} }
  Directory { start, end, count, comment_at: tail_at + found + 22 }
}

// Some programs look for Zip64's end only just before the locator, or only if that counts one disk.
// If they miss it, they take the directory to be the `plain_size` bytes before the plain end.
fn check_zip64_end<S: Source>(
  edit archive: S,
  locator: [u8],
  record_at: Int,
  plain_end_at: Int,
  plain_size: u64,
) {
  usual_at = plain_end_at - 20 - 56
  if record_at == usual_at and locator.load_le32(4) == 0 and locator.load_le32(16) == 1 { return }

  check_gap(edit archive, record_at + 56, plain_end_at - 20)
  if record_at != usual_at and read_up_to(edit archive, usual_at, 4) == end64_signature {
    fail Damaged {}
  }

  other_start = plain_end_at - Int(plain_size)
  if other_start >= 0 and read_up_to(edit archive, other_start, 4) == listing_signature {
    fail Damaged {}
  }
}

// A comment may have the end's signature in its text. But if any program could follow what comes
// after that to a directory, then it's the end, and no earlier one is tried.
fn could_be_end(tail: [u8], at: Int, archive_size: Int) -> Bool {
  if tail.size - at < 22 { return false }
  size_and_offset = [tail.load_le32(at + 12), tail.load_le32(at + 16)]
  size_and_offset.any(number => number <= archive_size or number == see_zip64)
    or tail[..at].last_items(20).starts_with(locator_signature)
}

const encrypted_flag = 1
const streamed_flag = 8

// What the directory says of an entry.
data Listing {
  header_at: Int,
  name_hash: [u8; 32],
  has_clear_name: Bool,
  flags: u16,
  method: u16,
  totals: Totals,
}

fn read_listing<S: Source>(edit archive: S, edit at: Int) -> Listing {
  record = read_record(edit archive, at, 46, listing_signature)
  name_size = Int(record.load_le16(28))
  rest = read_exactly(edit archive, at + 46, name_size + Int(record.load_le16(30)))
  extra_at = at + 46 + name_size
  at += 46 + rest.size + Int(record.load_le16(32))
  check_gap(edit archive, extra_at, at)

  narrow = [24, 20, 42].map(field => record.load_le32(field))
  wide = extra_fields(rest[name_size..], zip64_id)
  numbers = widen(narrow, wide.first() else [])
  if wide.any(field => widen(narrow, field) != numbers) { fail Damaged {} }
  Listing {
    header_at: bounded(numbers[2], archive.size()),
    name_hash: sha256.sha256(rest[..name_size]),
    has_clear_name: is_name_clear(rest[..name_size], rest[name_size..]),
    flags: record.load_le16(8),
    method: record.load_le16(10),
    totals: Totals { crc: record.load_le32(16), packed_size: numbers[1], size: numbers[0] },
  }
}

// Takes each number that's left to Zip64 from that extra field, if it's there.
fn widen(numbers: [u32], field: [u8]) -> List<u64> {
  var wide = List<u64>(), at = 0
  for number in numbers {
    if number == see_zip64 and field.le64(at) is some(found) {
      wide.push(found)
      at += 8
    } else {
      wide.push(number)
    }
  }

  wide
}

const zip64_id = 1
const unicode_path_id = 0x7075

// A header may repeat a field, and programs differ in which one they take.
fn extra_fields(extra: [u8], id: u16) -> List<[u8]> {
  var fields = List<[u8]>(), at = 0
  while extra.le16(at + 2) is some(size) {
    if extra.load_le16(at) == id { fields.push(extra[at + 4..].first_items(size)) }
    at += 4 + Int(size)
  }

  fields
}

// A Unicode path follows a version and a checksum, which not every program checks. An empty one
// leaves the name as it is.
fn is_name_clear(name: [u8], extra: [u8]) -> Bool {
  paths = extra_fields(extra, unicode_path_id).filter(field => field.size > 5)
  entry_name.is_clear(name.utf8_lossy(), paths.map(field => field[5..].utf8_lossy()))
}

// Every way to read the totals in an entry's own header. If either size is left to Zip64, some
// programs take both from there.
fn own_totals(header: [u8], extra: [u8]) -> List<Totals> {
  narrow = [22, 18].map(field => header.load_le32(field))
  wide = extra_fields(extra, zip64_id)
  var sizes = if wide.is_empty() { [widen(narrow, [])] } else { List<List<u64>>() }
  for field in wide {
    sizes.push(widen(narrow, field))
    if narrow.has(see_zip64) and field.size >= 16 { sizes.push(widen([see_zip64; 2], field)) }
  }

  sizes.map(both => Totals { crc: header.load_le32(14), packed_size: both[1], size: both[0] })
}

// Returns the entry, and where it ends.
fn read_entry<S: Source>(edit archive: S, listing: Listing) -> (Entry, Int) {
  header = read_record(edit archive, listing.header_at, 30, signature)
  name_at = listing.header_at + 30
  name_size = Int(header.load_le16(26))
  rest = read_exactly(edit archive, name_at, name_size + Int(header.load_le16(28)))
  if sha256.sha256(rest[..name_size]) != listing.name_hash { fail Damaged {} }

  data_at = name_at + rest.size
  check_gap(edit archive, name_at + name_size, data_at)

  flags = header.load_le16(6)
  method = method_of(listing.method)
  is_encrypted = ((flags | listing.flags) & encrypted_flag) != 0
  totals = listing.totals
  packed_size = bounded(totals.packed_size, archive.size())
  readings = own_totals(header, rest[name_size..])
  var end = data_at + packed_size, agrees = readings.all(own => own == totals)
  if (flags & streamed_flag) != 0 {
    ends_early = method is :stored and has_early_descriptor(edit archive, data_at, packed_size)
    descriptor = descriptor_size(read_up_to(edit archive, end, 24), totals)
    agrees =
      descriptor is not none and not ends_early and readings.all(own => own.is_part_of(totals))
    if descriptor is some(size) { end += size }
  }

  if packed_size == 0 and method is not :stored {
    after = read_up_to(edit archive, data_at, 5)
    if could_begin_stream(after, method is :deflated and not is_encrypted) { agrees = false }
  }

  entry = Entry {
    name_at,
    name_size,
    data_at,
    method,
    is_encrypted,
    totals,
    is_consistent: agrees and header.load_le16(8) == listing.method,
    has_clear_name: listing.has_clear_name and is_name_clear(rest[..name_size], rest[name_size..]),
  }

  (entry, end)
}

table method_of(number: u16) -> Method {
  0    => :stored
  8    => :deflated
  else => :other
}

// A streamed entry's header has 0 for whatever wasn't known yet. Some programs leave a size to
// Zip64.
fn Totals.is_part_of(self, all: Totals) -> Bool {
  (@crc == 0 or @crc == all.crc)
    and (@packed_size is 0 | zip.see_zip64 or @packed_size == all.packed_size)
    and (@size is 0 | zip.see_zip64 or @size == all.size)
}

// A streamed entry's totals follow its data, with or without a signature, and with sizes of 4 or 8
// bytes. Returns how many bytes they take, or none if they aren't there.
fn descriptor_size(after: [u8], totals: Totals) -> Int? {
  for begins in [descriptor_signature, descriptor_signature[..0]] {
    fields = after.strip_prefix(begins) else continue
    if fields.le32(0) != some(totals.crc) { continue }
    sizes = (some(totals.packed_size), some(totals.size))
    if (fields.le32(4).map(n => u64(n)), fields.le32(8).map(n => u64(n))) == sizes {
      return begins.size + 12
    }

    if (fields.le64(4), fields.le64(12)) == sizes { return begins.size + 20 }
  }

  none
}

const gap_step = 64 << 10

// From the front, stored bytes that are streamed seem to end at the first descriptor that has the
// checksum or the size of what comes before it.
fn has_early_descriptor<S: Source>(edit archive: S, data_at: Int, size: Int) -> Bool {
  var checksum = u32(0)
  for at in 0..size by gap_step {
    step = min(size - at, gap_step)
    bytes = read_up_to(edit archive, data_at + at, step + 11)
    var summed = 0
    for found in bytes.first_items(step + 3).find_all_bytes(descriptor_signature) {
      checksum = crc.crc32(checksum, bytes[summed..found])
      summed = found
      if bytes.le32(found + 4) == some(checksum) { return true }
      if bytes.le32(found + 8) is some(packed_size) and packed_size == at + found { return true }
    }

    checksum = crc.crc32(checksum, bytes.first_items(step)[summed..])
  }

  false
}

// Some programs write no stream for an empty entry, but others unpack whatever follows its header.
// Neither a record nor zeros can begin a DEFLATE stream. For any other kind, only a record will do.
fn could_begin_stream(bytes: [u8], is_deflate: Bool) -> Bool {
  if not is_deflate or bytes.size < 5 { return not bytes.starts_with("PK") }
  match (bytes[0] >> 1) & 3 {
    0 => bytes.load_le16(1) == ~bytes.load_le16(3)  // A stored block gives its size twice.
    3 => false                                      // No block has this type.
    else => true
  }
}

// Spare bytes, such as padding, a comment or an extra field, mustn't hold an entry's header.
fn check_gap<S: Source>(edit archive: S, start: Int, end: Int) {
  for at in start..end by gap_step {
    bytes = read_up_to(edit archive, at, min(end - at, gap_step) + signature.size - 1)
    for found in bytes.find_all_bytes(signature) {
      header = read_up_to(edit archive, at + found, 30)
      if header.size < 30 { return }
      size = 30 + Int(header.load_le16(26)) + Int(header.load_le16(28))
      if at + found + size <= archive.size() { fail Damaged {} }
    }
  }
}
