// Reads a zip archive's directory, and checks it against what the archive holds. Some programs go
// by the directory and others by each entry's own header, so any difference could hide something.
import crc
import sha256
import ./entry_name
import ./source { Source, read_up_to }

// Each entry's own header begins with this, and so does an archive.
pub const signature: [u8] = [0x50, 0x4b, 3, 4]

const listing_signature: [u8] = [0x50, 0x4b, 1, 2]
const end_signature: [u8] = [0x50, 0x4b, 5, 6]
const end64_signature: [u8] = [0x50, 0x4b, 6, 6]
const locator_signature: [u8] = [0x50, 0x4b, 6, 7]
const descriptor_signature: [u8] = [0x50, 0x4b, 7, 8]

// How many bytes each record has, before any name, extra fields, comment or other data.
const header_size = 30
const listing_size = 46
const end_size = 22
const end64_size = 56
const locator_size = 20

const max_comment_size = 0xffff
const max_descriptor_size = 24

// The directory is missing, or doesn't list exactly the entries that the archive holds.
pub data Damaged {}

pub type Method = stored | deflated | other

// What a header says of an entry's bytes.
pub data Totals { crc: u32, packed_size: u64, size: u64 }

// A name can take 64 KiB, so it's left in the archive until it's needed.
pub data Entry {
  name_at: Int,
  name_size: Int,
  data_at: Int,
  method: Method,
  is_encrypted: Bool,
  totals: Totals,
  has_clear_name: Bool,  // in both of its headers

  // Whether a program that reads from the front finds what the directory says: the same method and
  // totals, and the same end.
  is_consistent: Bool,
}

// Returns the entries in the directory's order. If there are more than `max_entries`, it returns
// that many, and doesn't check that the archive holds no others.
pub fn read_entries<S: Source>(edit archive: S, max_entries: Int) -> List<Entry> {
  directory = find_directory(edit archive)
  is_whole = directory.count <= max_entries
  var listings = List<Listing>(), at = directory.start
  while listings.size < min(directory.count, max_entries) {
    listings.push(read_listing(edit archive, edit at))
    if at > directory.end { fail Damaged {} }
  }

  if is_whole and at != directory.end { fail Damaged {} }

  // This goes from front to back, which is the cheap way through an archive that's itself deflated.
  var entries = List<(Int, Entry)>(), covered = 0
  for index in List.filled_by(listings.size, n => n).sorted_by(n => listings[n].header_at) {
    listing = listings[index]
    if listing.header_at < covered { fail Damaged {} }
    if is_whole {
      refuse_hidden_entries(edit archive, covered, listing.header_at)
    }

    (entry, end) = read_entry(edit archive, listing)
    entries.push((index, entry))
    covered = end
  }

  if covered > directory.start { fail Damaged {} }
  if is_whole {
    refuse_hidden_entries(edit archive, covered, directory.start)
    refuse_hidden_entries(edit archive, directory.comment_at, archive.size())
  }

  entries.sorted_by(((index, _)) => index).map(((_, entry)) => entry)
}

fn read_exactly<S: Source>(edit archive: S, at: Int, size: Int) -> List<u8> {
  if size > archive.size() - at { fail Damaged {} }
  read_up_to(edit archive, at, size)
}

fn read_record<S: Source>(edit archive: S, at: Int, size: Int, begins: [u8]) -> List<u8> {
  record = read_exactly(edit archive, at, size)
  if not record.starts_with(begins) { fail Damaged {} }
  record
}

fn has_record<S: Source>(edit archive: S, at: Int, begins: [u8]) -> Bool {
  read_up_to(edit archive, at, begins.size) == begins
}

// An offset, a packed size or a count can't be more than the archive's size.
fn bounded(number: u64, archive_size: Int) -> Int {
  if number > u64(archive_size) { fail Damaged {} }
  Int(number)
}

// A field of four or two bytes that has this value leaves the number to Zip64.
const see_zip64 = 0xffff_ffff
const short_see_zip64 = 0xffff

data Directory { start: Int, end: Int, count: Int, comment_at: Int }

// What an end record says of the directory. A disk is one volume of an archive that has several.
data End { this_disk: u64, directory_disk: u64, count_here: u64, count: u64, size: u64, start: u64 }

fn plain_end(record: [u8]) -> End {
  End {
    this_disk: record.load_le16(4),
    directory_disk: record.load_le16(6),
    count_here: record.load_le16(8),
    count: record.load_le16(10),
    size: record.load_le32(12),
    start: record.load_le32(16),
  }
}

fn zip64_end(record: [u8]) -> End {
  End {
    this_disk: record.load_le32(16),
    directory_disk: record.load_le32(20),
    count_here: record.load_le64(24),
    count: record.load_le64(32),
    size: record.load_le64(40),
    start: record.load_le64(48),
  }
}

// Each of the plain end's numbers has to be the same as Zip64's, or be left to it.
fn End.agrees_with(self, wide: End) -> Bool {
  (@this_disk == wide.this_disk or @this_disk == short_see_zip64)
    and (@directory_disk == wide.directory_disk or @directory_disk == short_see_zip64)
    and (@count_here == wide.count_here or @count_here == short_see_zip64)
    and (@count == wide.count or @count == short_see_zip64)
    and (@size == wide.size or @size == see_zip64)
    and (@start == wide.start or @start == see_zip64)
}

fn End.is_only_disk(self) -> Bool {
  @this_disk == 0 and @directory_disk == 0 and @count_here == @count
}

// If an archive has an end for Zip64, this lies between that and the plain end, and points to it.
data Locator { at: Int, end_disk: u32, end_at: u64, disk_count: u32 }

fn read_locator<S: Source>(edit archive: S, plain_end_at: Int) -> Locator? {
  at = plain_end_at - locator_size
  record = read_exactly(edit archive, max(at, 0), locator_size)
  if not record.starts_with(locator_signature) { return none }
  Locator {
    at,
    end_disk: record.load_le32(4),
    end_at: record.load_le64(8),
    disk_count: record.load_le32(16),
  }
}

fn find_directory<S: Source>(edit archive: S) -> Directory {
  (plain, plain_at) = find_plain_end(edit archive)
  (end, end_at) = match read_locator(edit archive, plain_at) {
    none => (plain, plain_at)
    some(locator) => read_zip64_end(edit archive, locator, plain)
  }

  total = archive.size()
  start = bounded(end.start, total)
  if not end.is_only_disk() or start + bounded(end.size, total) != end_at { fail Damaged {} }
  Directory {
    start,
    end: end_at,
    count: bounded(end.count, total),
    comment_at: plain_at + end_size,
  }
}

// Returns the end, and where it begins.
fn find_plain_end<S: Source>(edit archive: S) -> (End, Int) {
  total = archive.size()
  tail_at = max(total - end_size - max_comment_size, 0)
  tail = read_exactly(edit archive, tail_at, total - tail_at)
  found = tail.find_all_bytes(end_signature).last_where(at => could_be_end(tail, at, total))
    else fail Damaged {}
  record = tail[found..]
  comment_size = Int(record.load_le16(20))
  if end_size + comment_size > record.size { fail Damaged {} }
  (plain_end(record), tail_at + found)
}

// The same for Zip64's end, which has to reach just to its locator.
fn read_zip64_end<S: Source>(edit archive: S, locator: Locator, plain: End) -> (End, Int) {
  at = bounded(locator.end_at, archive.size())
  record = read_record(edit archive, at, end64_size, end64_signature)

  // The size that it gives leaves out its signature, and the eight bytes of the size itself.
  size = end64_signature.size + 8 + bounded(record.load_le64(4), archive.size())
  end = zip64_end(record)
  if size < end64_size or at + size != locator.at or not plain.agrees_with(end) { fail Damaged {} }
  refuse_other_directories(edit archive, locator, at, plain)
  (end, at)
}

// Some programs look for Zip64's end only just before the locator, or only if that counts one disk.
// If they miss it, they take the directory to be the bytes just before the plain end.
fn refuse_other_directories<S: Source>(
  edit archive: S,
  locator: Locator,
  end64_at: Int,
  plain: End,
) {
  usual_at = locator.at - end64_size
  if end64_at == usual_at and locator.end_disk == 0 and locator.disk_count == 1 { return }

  refuse_hidden_entries(edit archive, end64_at + end64_size, locator.at)
  if end64_at != usual_at and has_record(edit archive, usual_at, end64_signature) {
    fail Damaged {}
  }

  other_start = locator.at + locator_size - Int(plain.size)
  if other_start >= 0 and has_record(edit archive, other_start, listing_signature) {
    fail Damaged {}
  }
}

// A comment may have the end's signature in its text. But if any program could follow what comes
// after that to a directory, then it's the end, and no earlier one is tried.
fn could_be_end(tail: [u8], at: Int, archive_size: Int) -> Bool {
  if tail.size - at < end_size { return false }
  end = plain_end(tail[at..])
  [end.size, end.start].any(number => number <= u64(archive_size) or number == see_zip64)
    or tail[..at].last_items(locator_size).starts_with(locator_signature)
}

const encrypted_flag = 1
const streamed_flag = 8

// What the directory says of an entry.
data Listing {
  header_at: Int,
  name_hash: [u8; 32],
  has_clear_name: Bool,
  flags: u16,
  method: u16,
  totals: Totals,
}

// Reads the listing at `at`, and moves that on to the next.
fn read_listing<S: Source>(edit archive: S, edit at: Int) -> Listing {
  record = read_record(edit archive, at, listing_size, listing_signature)
  name_size = Int(record.load_le16(28))
  extra_size = Int(record.load_le16(30))
  comment_size = Int(record.load_le16(32))
  name_at = at + listing_size
  rest = read_exactly(edit archive, name_at, name_size + extra_size)
  (name, extra) = (rest[..name_size], rest[name_size..])
  at = name_at + rest.size + comment_size
  refuse_hidden_entries(edit archive, name_at + name_size, at)

  narrow = Extent {
    size: record.load_le32(24),
    packed_size: record.load_le32(20),
    header_at: record.load_le32(42),
  }

  fields = extra_fields(extra, zip64_id)
  extent = narrow.widened(fields.first() else [])
  if fields.any(field => narrow.widened(field) != extent) { fail Damaged {} }
  Listing {
    header_at: bounded(extent.header_at, archive.size()),
    name_hash: sha256.sha256(name),
    has_clear_name: is_name_clear(name, extra),
    flags: record.load_le16(8),
    method: record.load_le16(10),
    totals: Totals {
      crc: record.load_le32(16),
      packed_size: extent.packed_size,
      size: extent.size,
    },
  }
}

// The numbers that a header may leave to Zip64's extra field. An entry's own has no `header_at`.
data Extent { size: u64, packed_size: u64, header_at: u64 = 0 }

// Takes each number that's left to Zip64 from that field, which has just those, in this order.
fn Extent.widened(self, field: [u8]) -> Extent {
  var at = 0
  size = widen(@size, field, edit at)
  packed_size = widen(@packed_size, field, edit at)
  Extent { size, packed_size, header_at: widen(@header_at, field, edit at) }
}

fn widen(number: u64, field: [u8], edit at: Int) -> u64 {
  if number != see_zip64 { return number }
  wide = field.le64(at) else return number
  at += 8
  wide
}

const zip64_id = 1
const unicode_path_id = 0x7075

// A header may repeat a field, and programs differ in which one they take.
fn extra_fields(extra: [u8], id: u16) -> List<[u8]> {
  var fields = List<[u8]>(), at = 0
  while extra.le16(at + 2) is some(size) {
    if extra.load_le16(at) == id { fields.push(extra[at + 4..].first_items(size)) }
    at += 4 + Int(size)
  }

  fields
}

// A Unicode path follows a version and a checksum, which not every program checks. An empty one
// leaves the name as it is.
fn is_name_clear(name: [u8], extra: [u8]) -> Bool {
  paths = extra_fields(extra, unicode_path_id).filter(field => field.size > 5)
  entry_name.is_clear(name.utf8_lossy(), paths.map(field => field[5..].utf8_lossy()))
}

// What an entry's own header says of it.
data Header { flags: u16, method: u16, crc: u32, narrow: Extent, name_size: Int, extra_size: Int }

fn Header.new(record: [u8]) -> Header {
  Header {
    flags: record.load_le16(6),
    method: record.load_le16(8),
    crc: record.load_le32(14),
    narrow: Extent { size: record.load_le32(22), packed_size: record.load_le32(18) },
    name_size: Int(record.load_le16(26)),
    extra_size: Int(record.load_le16(28)),
  }
}

fn Header.is_streamed(self) -> Bool { (@flags & streamed_flag) != 0 }

// Every way to read its totals. If either size is left to Zip64, some programs take both from
// there.
fn Header.readings(self, extra: [u8]) -> List<Totals> {
  fields = extra_fields(extra, zip64_id)
  leaves_a_size = @narrow.size == see_zip64 or @narrow.packed_size == see_zip64
  var extents: List<Extent> = if fields.is_empty() { [@narrow] } else { [] }
  for field in fields {
    extents.push(@narrow.widened(field))
    if leaves_a_size and field.le64(0) is some(size) and field.le64(8) is some(packed_size) {
      extents.push(Extent { size, packed_size })
    }
  }

  extents.map(extent => Totals { crc: @crc, packed_size: extent.packed_size, size: extent.size })
}

// Whether it has the directory's method and totals, however it's read.
fn Header.agrees_with(self, listing: Listing, extra: [u8]) -> Bool {
  @method == listing.method and @readings(extra).all(own => {
    if @is_streamed() { own.is_part_of(listing.totals) } else { own == listing.totals }
  })
}

// Returns the entry, and where it ends.
fn read_entry<S: Source>(edit archive: S, listing: Listing) -> (Entry, Int) {
  header = Header(read_record(edit archive, listing.header_at, header_size, signature))
  name_at = listing.header_at + header_size
  rest = read_exactly(edit archive, name_at, header.name_size + header.extra_size)
  (name, extra) = (rest[..header.name_size], rest[header.name_size..])
  if sha256.sha256(name) != listing.name_hash { fail Damaged {} }

  data_at = name_at + rest.size
  refuse_hidden_entries(edit archive, name_at + name.size, data_at)

  method = method_of(listing.method)
  is_encrypted = ((header.flags | listing.flags) & encrypted_flag) != 0
  packed_size = bounded(listing.totals.packed_size, archive.size())
  data_end = data_at + packed_size

  // A program that reads from the front could end the entry somewhere else in these three ways.
  ends_early = header.is_streamed()
    and method is :stored
    and has_early_descriptor(edit archive, data_at, packed_size)
  runs_on = packed_size == 0
    and method is not :stored
    and could_begin_stream(edit archive, data_at, method is :deflated and not is_encrypted)
  descriptor_size = if header.is_streamed() {
    find_descriptor(edit archive, data_end, listing.totals)
  } else {
    none
  }

  lacks_descriptor = header.is_streamed() and descriptor_size is none

  entry = Entry {
    name_at,
    name_size: name.size,
    data_at,
    method,
    is_encrypted,
    totals: listing.totals,
    is_consistent: header.agrees_with(listing, extra)
      and not (ends_early or runs_on or lacks_descriptor),
    has_clear_name: listing.has_clear_name and is_name_clear(name, extra),
  }

  (entry, data_end + (descriptor_size else 0))
}

table method_of(number: u16) -> Method {
  0    => :stored
  8    => :deflated
  else => :other
}

// A streamed entry's header has 0 for whatever wasn't known yet. Some programs leave a size to
// Zip64.
fn Totals.is_part_of(self, all: Totals) -> Bool {
  (@crc == 0 or @crc == all.crc)
    and (@packed_size is 0 | zip.see_zip64 or @packed_size == all.packed_size)
    and (@size is 0 | zip.see_zip64 or @size == all.size)
}

// A streamed entry's totals follow its data, with or without a signature, and with sizes of 4 or 8
// bytes. Returns how many bytes they take, or none if they aren't there.
fn find_descriptor<S: Source>(edit archive: S, at: Int, totals: Totals) -> Int? {
  after = read_up_to(edit archive, at, max_descriptor_size)
  for begins in [descriptor_signature, descriptor_signature[..0]] {
    fields = after.strip_prefix(begins) else continue
    if fields.le32(0) != some(totals.crc) { continue }
    sizes = (some(totals.packed_size), some(totals.size))
    if (fields.le32(4).map(n => u64(n)), fields.le32(8).map(n => u64(n))) == sizes {
      return begins.size + 12
    }

    if (fields.le64(4), fields.le64(12)) == sizes { return begins.size + 20 }
  }

  none
}

// A search through a stretch of the archive reads this much of it at a time.
const search_step = 64 << 10

// From the front, stored bytes that are streamed seem to end at the first descriptor that has the
// checksum or the size of what comes before it.
fn has_early_descriptor<S: Source>(edit archive: S, data_at: Int, size: Int) -> Bool {
  var checksum = u32(0)
  for at in 0..size by search_step {
    // A signature may begin at the step's last byte, and is followed by a checksum and a size.
    step = min(size - at, search_step)
    bytes = read_up_to(edit archive, data_at + at, step + 11)
    var summed = 0
    for found in bytes.first_items(step + 3).find_all_bytes(descriptor_signature) {
      checksum = crc.crc32(checksum, bytes[summed..found])
      summed = found
      if bytes.le32(found + 4) == some(checksum) { return true }
      if bytes.le32(found + 8) is some(packed_size) and packed_size == at + found { return true }
    }

    checksum = crc.crc32(checksum, bytes.first_items(step)[summed..])
  }

  false
}

// Some programs write no stream for an empty entry, but others unpack whatever follows its header.
// Neither a record nor zeros can begin a DEFLATE stream. For any other kind, only a record will do.
fn could_begin_stream<S: Source>(edit archive: S, at: Int, is_deflate: Bool) -> Bool {
  bytes = read_up_to(edit archive, at, 5)
  if not is_deflate or bytes.size < 5 { return not bytes.starts_with("PK") }
  match (bytes[0] >> 1) & 3 {
    0 => bytes.load_le16(1) == ~bytes.load_le16(3)  // A stored block gives its size twice.
    3 => false                                      // No block has this type.
    else => true
  }
}

// Spare bytes, such as padding, a comment or an extra field, mustn't hold an entry's header.
fn refuse_hidden_entries<S: Source>(edit archive: S, start: Int, end: Int) {
  for at in start..end by search_step {
    bytes = read_up_to(edit archive, at, min(end - at, search_step) + signature.size - 1)
    for found in bytes.find_all_bytes(signature) {
      record = read_up_to(edit archive, at + found, header_size)
      if record.size < header_size { return }
      header = Header(record)
      size = header_size + header.name_size + header.extra_size
      if at + found + size <= archive.size() { fail Damaged {} }
    }
  }
}
