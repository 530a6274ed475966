// Screens what's inside a zip archive. Each entry is judged as a file of its own, and whatever
// can't be is caught by the rule `unopened`.
import crc
import ./findings { Findings }
import ./nest { Nest }
import ./report_spec
import ./screener { EntryPath, Report, Screener }
import ./source { Source, read_up_to }
import ./zip { Entry }

// An archive inside this many others isn't opened.
const max_depth_opened = 3

const max_name_bytes = 255

// How many entries a file may have at all depths, and how many bytes they may unpack to.
pub data Allowance { entries: Int, bytes: Int }

pub fn allowance_for(file_size: Int) -> Allowance {
  Allowance { entries: 10_000, bytes: min(512 << 20, (10 << 20) + 100 * file_size) }
}

data TooLarge {}

type Walk<F: Source> { nest: Nest<F>, max_entries: Int, left: Allowance }

// Takes the report on an archive's own bytes, and adds what's caught inside it.
pub fn screen<F: Source>(
  screener: Screener,
  take file: F,
  own: Report,
  allowance: Allowance,
) -> Report {
  claim if succeeds {
    result.sha256 == own.sha256
      and result.leading_bytes == own.leading_bytes
      and report_spec.adds_to(result.findings, own.findings)
  }

  var found = Findings(own.findings)
  var walk = Walk { nest: Nest(file), max_entries: allowance.entries, left: allowance }
  path = Frozen.of(List<Text>())
  walk.open(screener, edit found, path) catch TooLarge(_) { found.add_unopened(path, :too_large) }
  Report { ..own, findings: found.finish() }
}

// Screens the entries of the innermost archive, which is at `path`.
fn Walk.open(edit self, screener: Screener, edit found: Findings, path: EntryPath) {
  claim identical(found.own, old found.own)

  if path.size >= max_depth_opened { return found.add_unopened(path, :too_deep) }

  // One entry too many is enough to end the walk, so a longer directory needn't fit in memory.
  entries = zip.read_entries(edit @nest, @max_entries + 1) catch zip.Damaged(_) {
    return found.add_unopened(path, :damaged)
  }

  for entry in entries {
    @left.entries -= 1
    if @left.entries < 0 { fail TooLarge {} }

    // allow(may-not-terminate): the path grows by a name each time, up to `max_depth_opened`.
    @screen_entry(screener, edit found, path, entry)
  }
}

fn Walk.screen_entry(
  edit self,
  screener: Screener,
  edit found: Findings,
  outer_path: EntryPath,
  entry: Entry,
) {
  claim identical(found.own, old found.own)

  full_name = read_up_to(edit @nest, entry.name_at, entry.name_size).into_text_lossy()
  path = Frozen.of(outer_path.value + [copy full_name.last_bytes(max_name_bytes)])
  is_folder = full_name.ends_with("/") and entry.totals.size == 0

  // A folder is only known to be empty once any packed bytes that it has are unpacked.
  if is_folder and entry.totals.packed_size == 0 and entry.is_consistent { return }
  if entry.is_encrypted { return found.add_unopened(path, :encrypted) }
  if entry.method is :other { return found.add_unopened(path, :unsupported) }
  if not entry.is_consistent { return found.add_unopened(path, :damaged) }

  name = last_part(full_name)
  match @unpack(screener, entry, name) {
    none => found.add_unopened(path, :damaged)
    some(report) => if not is_folder {
      add_catches(edit found, path, name, report)
      if report.is_of_archive() { @open(screener, edit found, path) }
    }
  }

  @nest.leave()
}

fn last_part(full_name: Str) -> Str {
  slash = full_name.bytes.find_last_where(byte => byte is '/' | '\\') else return full_name
  full_name[slash + 1..]
}

// Enters the entry, and judges it. Returns none unless it has its recorded size and checksum.
fn Walk.unpack(edit self, screener: Screener, entry: Entry, name: Str) -> Report? {
  var progress = screener.start(), size = 0, checksum = u32(0)
  has_ended = @nest.enter(entry, Int(min(entry.totals.size, u64(@left.bytes))), bytes => {
    screener.feed(edit progress, bytes)
    size += bytes.size
    checksum = crc.crc32(checksum, bytes)
  })

  @left.bytes -= size
  if @left.bytes < 0 { fail TooLarge {} }
  if not has_ended or u64(size) != entry.totals.size or checksum != entry.totals.crc { return none }
  screener.report(progress, name)
}

// A Mac keeps each file's attributes in a companion, which has that file's extension.
fn add_catches(edit found: Findings, path: EntryPath, name: Str, report: Report) {
  is_companion = name.starts_with("._") and report.leading_bytes.starts_with("00051607")
  for finding in report.findings {
    if is_companion and finding.reason is :not_as_named { continue }
    found.add_entry(finding.rule, path, finding.reason, finding.matches)
  }
}
