// Screens what's inside a zip archive. Each entry is judged as a file of its own, and whatever
// can't be is caught by the rule `unopened`.
import crc
import ./entry_name { last_part }
import ./findings { Findings }
import ./nest { Nest }
import ./report_spec
import ./screener { EntryPath, Finding, Progress, Report, Screener, report_shows_start, unopened }
import ./source { Source, read_up_to }
import ./zip { Entry }

// An archive inside this many others isn't opened.
const max_depth_opened = 3

const max_name_bytes = 255

// How many entries a file may have at all depths, and how many bytes they may unpack to.
pub data Allowance { entries: Int, bytes: Int }

pub fn allowance_for(file_size: Int) -> Allowance {
  Allowance { entries: 10_000, bytes: min(512 << 20, (10 << 20) + 100 * file_size) }
}

data TooLarge {}

type Walk<F: Source> { nest: Nest<F>, max_entries: Int, left: Allowance }

// Takes the report on an archive's own bytes, and adds what's caught inside it.
pub fn screen<F: Source>(
  screener: Screener,
  take file: F,
  own: Report,
  allowance: Allowance,
) -> Report {
  claim if succeeds {
    result.sha256 == own.sha256
      and result.leading_bytes == own.leading_bytes
      and report_spec.adds_to(result.findings, own.findings)
  }

  // A walk that stopped early is caught.
  claim if succeeds and not (any finding in result.findings { finding.rule == unopened }) {
    any Walk<F>.list(_, _, at) returned some(listed) {
      at.is_empty() and Walk<F>.screen_entries(path: at, entries: listed) returned _
    }
  }

  var found = Findings(own.findings)
  var walk = Walk { nest: Nest(file), max_entries: allowance.entries, left: allowance }
  path = Frozen.of(List<Text>())
  if walk.list(edit found, path) is some(entries) {
    walk.screen_entries(screener, edit found, path, entries) catch TooLarge(_) {
      found.add_unopened(path, :too_large)
    }
  }

  Report { ..own, findings: found.finish() }
}

// Returns the entries of the innermost archive, which is at `path`. If it can't be opened, this
// catches it and returns none.
fn Walk.list(edit self, edit found: Findings, path: EntryPath) -> List<Entry>? {
  claim found.keeps(old found)
  claim if succeeds {
    match result {
      none => found.has(unopened)
      some(entries) => any zip.read_entries<Nest<F>>(_, _) returned listed { listed == entries }
    }
  }

  if path.size >= max_depth_opened {
    found.add_unopened(path, :too_deep)
    return none
  }

  // One entry too many is enough to end the walk, so a longer directory needn't fit in memory.
  zip.read_entries(edit @nest, @max_entries + 1) catch zip.Damaged(_) {
    found.add_unopened(path, :damaged)
    return none
  }
}

fn Walk.screen_entries(
  edit self,
  screener: Screener,
  edit found: Findings,
  path: EntryPath,
  entries: [Entry],
) {
  claim found.keeps(old found)

  // Each entry has had its turn.
  claim if succeeds {
    every one in entries { Walk<F>.screen_entry(entry: one) returned _ }
  }

  for entry in entries {
    @left.entries -= 1
    if @left.entries < 0 { fail TooLarge {} }

    // allow(may-not-terminate): the path grows by a name each time, up to `max_depth_opened`.
    @screen_entry(screener, edit found, path, entry)
  }
}

fn Walk.screen_entry(
  edit self,
  screener: Screener,
  edit found: Findings,
  outer_path: EntryPath,
  entry: Entry,
) {
  claim found.keeps(old found)

  // No entry with any bytes is passed over: it's unpacked soundly and judged under a clear name, or
  // else it's caught.
  claim if succeeds and entry.totals.size > 0 and not found.has(unopened) {
    any Walk<F>.unpack(_, _, unpacked) returned some(progress) {
      unpacked == entry
        and entry.has_clear_name
        and any judge(_, _, _, _, judged) returned _ { judged.bytes() == progress.bytes() }
    }
  }

  // If it's an archive, its own entries have their turns too.
  claim if succeeds and entry.totals.size > 0 and not found.has(unopened) {
    any judge(_, _, judged_at, _, _) returned is_archive {
      judged_at.size == outer_path.size + 1
        and (not is_archive
          or any Walk<F>.list(_, _, at) returned some(listed) {
            at == judged_at and Walk<F>.screen_entries(path: at, entries: listed) returned _
          })
    }
  }

  full_name = read_up_to(edit @nest, entry.name_at, entry.name_size).into_text_lossy()
  path = Frozen.of(outer_path.value + [copy full_name.last_bytes(max_name_bytes)])
  is_folder = full_name.ends_with("/") and entry.totals.size == 0

  // A folder is only known to be empty once any packed bytes that it has are unpacked.
  if is_folder and entry.totals.packed_size == 0 and entry.is_consistent { return }
  if entry.is_encrypted { return found.add_unopened(path, :encrypted) }
  if entry.method is :other { return found.add_unopened(path, :unsupported) }
  if not entry.is_consistent { return found.add_unopened(path, :damaged) }

  match @unpack(screener, entry) {
    none => found.add_unopened(path, :damaged)
    some(progress) => if not is_folder {
      is_archive = judge(screener, edit found, path, last_part(full_name), progress)
      held = if is_archive { @list(edit found, path) } else { some(List<Entry>()) }

      // An unclear name comes after any other reason to catch it, and before what it holds.
      if held is some(entries) {
        if not entry.has_clear_name { found.add_unopened(path, :unclear_name) }
        @screen_entries(screener, edit found, path, entries)
      }
    }
  }

  @nest.leave()
}

// Enters the entry, and scans it. Returns none unless it has its recorded size and checksum.
fn Walk.unpack(edit self, screener: Screener, entry: Entry) -> Progress? {
  claim if succeeds and result is some(scanned) {
    screener.has_made(scanned)
      and scanned.bytes().size == entry.totals.size
      and crc.crc32_of(0, scanned.bytes()) == entry.totals.crc
  }

  var progress = screener.start(), size = 0, checksum = u32(0)
  @nest.enter(entry)
  loop {
    invariant screener.has_made(progress) and size == progress.bytes().size
    invariant checksum == crc.crc32_of(0, progress.bytes()) and u64(size) <= entry.totals.size

    // One byte too many shows that it's damaged or too large.
    bytes = @nest.next(Int(min(entry.totals.size - u64(size), u64(@left.bytes))) + 1)
    if bytes.is_empty() { break }
    size += bytes.size
    @left.bytes -= bytes.size
    if @left.bytes < 0 { fail TooLarge {} }
    if u64(size) > entry.totals.size { return none }
    screener.feed(edit progress, bytes)
    checksum = crc.crc32(checksum, bytes)
  }

  is_sound = @nest.has_ended() and u64(size) == entry.totals.size and checksum == entry.totals.crc
  if is_sound { progress } else { none }
}

// Adds what catches an entry, and returns whether it's an archive.
fn judge(
  screener: Screener,
  edit found: Findings,
  path: EntryPath,
  name: Str,
  progress: Progress,
) -> Bool {
  proved require screener.has_made(progress)
  spec bytes = progress.bytes()
  claim result == report_spec.is_archive(bytes) and found.keeps(old found)

  // No rule that catches it is missed, and no other rule is blamed.
  claim every (id, wanted) in screener.rules {
    if report_spec.catches_entry(wanted, name, bytes) { found.has(id) }
  }

  claim before Findings.add_entry(_, rule, _, reason, matches) {
    any (id, wanted) in screener.rules {
      id == rule
        and report_spec.catches_entry(wanted, name, bytes)
        and report_spec.is_evidence(Finding { rule, reason, matches }, wanted, [name], bytes)
    }
  }

  report = screener.report(progress, [name])
  proof report_shows_start(report, screener.rules, [name], bytes)

  // A Mac keeps each file's attributes in a companion, which has that file's extension.
  is_companion = name.starts_with("._") and report.leading_bytes.starts_with("00051607")
  for at, finding in report.findings {
    invariant every done in report.findings[..at] {
      found.has(done.rule) or (is_companion and done.reason is :not_as_named)
    }

    if is_companion and finding.reason is :not_as_named { continue }
    found.add_entry(finding.rule, path, finding.reason, finding.matches)
  }

  report.is_of_archive()
}
