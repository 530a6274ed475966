// Decides which rules catch a file, as its pieces go by. Each rule is judged by itself, so adding
// one can never let a file past another.
import codec
import json { Json }
import sha256 { Sha256 }
import ./checks { Check, FileType }
import ./file_name
import ./matcher { Matcher, Occurrences, Scan }
import ./report_spec { bytes_of, catches, is_evidence }

// What a screening found. `leading_bytes` is in hex, to show what a misnamed file really is.
pub data Report { sha256: Text, leading_bytes: Text, findings: List<Finding> }

const leading_bytes_shown = 16

pub fn Report.is_of_archive(self) -> Bool { @leading_bytes.starts_with("504b0304") }

pub proof fn report_shows_start(report: Report, rules: [(Text, Check)], names: [Text], file: [u8]) {
  require report_spec.is_right(report, rules, names, file)
  claim report.is_of_archive() == report_spec.is_archive(file)
  claim report.leading_bytes.starts_with("00051607") == file.starts_with([0, 5, 0x16, 7])

  codec.hex_digits_match_bytes(file.first_items(16))
}

// A rule that caught the file, and the evidence. The last two are there if it caught any entries.
pub data Finding {
  rule: Text,
  reason: Reason,
  matches: List<Match>,
  entry_count: Int? = none,
  entries: List<Frozen<CaughtEntry>>? = none,
}

pub Finding is Json

// An entry's name and those of the archives around it, from the outermost inwards.
pub type EntryPath = Frozen<List<Text>>

// These are shared and not copied, since a file's can take 50 MB under the largest rulebook.
pub data CaughtEntry { path: EntryPath, reason: Reason, matches: List<Match> }

// A `disguised` file has a type's leading bytes but not its extension, and one that's
// `not_as_named` has the extension but not the bytes. `inside` means that only entries were caught.
// The rest are for the rule `unopened`.
pub type Reason =
  | forbidden
  | disguised
  | not_as_named
  | inside
  | encrypted
  | unsupported
  | damaged
  | too_deep
  | too_large
  | unclear_name

// The built-in rule that catches whatever can't be opened. It isn't in the rulebook.
pub const unopened = "unopened"

// `pattern` is a position in the rule's patterns or signatures.
pub data Match { pattern: Int, count: Int, offsets: List<Int> }

// A set of rules, ready to screen any number of files.
pub type Screener {
  compiled: List<CompiledRule>,
  matcher: Matcher,
  pub readonly rules: ProofOnly<List<(Text, Check)>>,
}
  claim are_compiled(@compiled, @rules, @matcher.patterns)

data CompiledRule { id: Text, test: Test }

// A combination's patterns are those of the matcher from `first` up to `end`.
type Test = combination(first: Int, end: Int) | file_type(FileType)

spec fn are_compiled(
  compiled: [CompiledRule],
  rules: [(Text, Check)],
  all_patterns: [List<u8>],
) -> Bool {
  compiled.size == rules.size and every index, rule in compiled {
    rule.id == rules[index].0 and is_test_for(rule.test, rules[index].1, all_patterns)
  }
}

spec fn is_test_for(test: Test, wanted: Check, all_patterns: [List<u8>]) -> Bool {
  match (test, wanted) {
    (:combination(first, end), :forbidden(patterns)) => 0 <= first
      and end == first + patterns.size
      and end <= all_patterns.size
      and every index, pattern in patterns { all_patterns[first + index] == bytes_of(pattern) }
    (:file_type(tested), :file_type(file_type)) => identical(tested, file_type)
    else => false
  }
}

// Takes each rule's id and what it looks for.
pub fn Screener.new(rules: [(Text, Check)]) -> Screener {
  claim identical(result.rules, rules)

  var compiled = List<CompiledRule>(), all_patterns = List<List<u8>>()
  for at, (id, wanted) in rules {
    invariant are_compiled(compiled, rules[..at], all_patterns)

    compiled.push(CompiledRule { id, test: compile(wanted, edit all_patterns) })
  }

  Screener { compiled, matcher: Matcher(all_patterns), rules: proof_only(rules) }
}

fn compile(wanted: Check, edit all_patterns: List<List<u8>>) -> Test {
  claim is_test_for(result, wanted, all_patterns) and (old all_patterns).is_prefix_of(all_patterns)

  match wanted {
    :forbidden(patterns) => {
      first = all_patterns.size
      for pattern in patterns { all_patterns.push(pattern.to_bytes()) }

      :combination(first, all_patterns.size)
    }
    :file_type(file_type) => :file_type(file_type)
  }
}

// All that has to be remembered of the pieces so far. `head` is the file's first bytes, which may
// themselves come from several pieces.
pub type Progress { head: List<u8>, scan: Scan, hash: Sha256 }

// All that has been fed, with the pieces joined.
pub spec fn Progress.bytes(self) -> [u8] { @scan.bytes }

pub spec fn Screener.has_made(self, progress: Progress) -> Bool {
  opaque
  @matcher.has_made(progress.scan)
    and progress.head == progress.bytes().first_items(checks.max_pattern_bytes)
    and progress.hash.has_input(progress.bytes())
}

pub fn Screener.start(self) -> Progress {
  claim @has_made(result) and result.bytes().is_empty()

  Progress { head: [], scan: @matcher.start(), hash: Sha256() }
}

pub fn Screener.feed(self, edit progress: Progress, piece: [u8]) {
  proved require @has_made(progress)
  claim @has_made(progress) and progress.bytes() == (old progress).bytes() + piece

  progress.head.extend(piece.first_items(checks.max_pattern_bytes - progress.head.size))
  progress.hash.add(piece)
  @matcher.feed(edit progress.scan, piece)
}

// Judges a file under each of its names, once all of its pieces have been fed.
pub fn Screener.report(self, progress: Progress, names: [Text]) -> Report {
  proved require @has_made(progress)
  claim report_spec.is_right(result, @rules, names, progress.bytes())

  found = @matcher.occurrences(progress.scan)
  spec file = progress.bytes()
  var findings = List<Finding>()
  for at, rule in @compiled {
    // No rule so far has been missed.
    invariant every (id, wanted) in @rules[..at] {
      not catches(wanted, names, file) or any finding in findings {
        finding.rule == id and is_evidence(finding, wanted, names, file)
      }
    }

    // No finding is made up.
    invariant every finding in findings {
      any (id, wanted) in @rules {
        finding.rule == id and is_evidence(finding, wanted, names, file)
      }
    }

    spec wanted = @rules[at].1
    verdict = match rule.test {
      :combination(first, end) =>
        judge_combination(rule.id, found[first..end], proof_only(wanted), names, proof_only(file))
      :file_type(file_type) =>
        judge_type(rule.id, file_type, progress.head, names, proof_only(file))
    }

    if verdict is some(finding) { findings.push(finding) }
  }

  Report {
    sha256: codec.hex(progress.hash.digest()),
    leading_bytes: codec.hex(progress.head.first_items(leading_bytes_shown)),
    findings,
  }
}

spec fn is_verdict(verdict: Finding?, rule: Str, wanted: Check, names: [Text], file: [u8]) -> Bool {
  match verdict {
    some(finding) => finding.rule == rule and is_evidence(finding, wanted, names, file)
    none => not catches(wanted, names, file)
  }
}

fn judge_combination(
  rule: Str,
  found: [Occurrences],
  wanted: ProofOnly<Check>,
  names: [Text],
  file: ProofOnly<List<u8>>,
) -> Finding? {
  proved require wanted is :forbidden(patterns)
    and found.size == patterns.size
    and every index, pattern in patterns {
      found[index].sums_up(matcher.offsets_of(bytes_of(pattern), file))
    }

  claim is_verdict(result, rule, wanted, names, file)

  if found.any(pattern => pattern.count == 0) { return none }
  matches = List.filled_by(found.size, pattern => {
    Match { pattern, count: found[pattern].count, offsets: found[pattern].offsets }
  })

  Finding { rule, reason: :forbidden, matches }
}

fn judge_type(
  rule: Str,
  file_type: FileType,
  head: [u8],
  names: [Text],
  file: ProofOnly<List<u8>>,
) -> Finding? {
  proved require head == file.first_items(checks.max_pattern_bytes)
  claim is_verdict(result, rule, :file_type(file_type), names, file)

  signature = file_type.starts_with.find_where(signature => has_signature(head, signature, file))
  if names.all(name => is_named_as(name, file_type) == (signature is not none)) { return none }
  pattern = signature else return Finding { rule, reason: :not_as_named, matches: [] }
  Finding { rule, reason: :disguised, matches: [Match { pattern, count: 1, offsets: [0] }] }
}

fn is_named_as(name: Str, file_type: FileType) -> Bool {
  claim result == report_spec.is_named_as(name, file_type)

  extension = file_name.extension(name)
  file_type.extensions.any(listed => is_extension_of(name, extension, listed))
}

fn is_extension_of(name: Str, extension: Str, listed: checks.Extension) -> Bool {
  proved require extension == file_name.extension(name)
  claim result == report_spec.has_extension(name, listed)

  listed.equals_no_case_ascii(extension)
}

fn has_signature(head: [u8], signature: checks.Signature, file: ProofOnly<List<u8>>) -> Bool {
  proved require head == file.first_items(checks.max_pattern_bytes)
  claim result == report_spec.has_signature(file, signature)

  wanted = checks.parse_signature(signature) else panic("a Signature parses")
  if head.size < wanted.size { return false }
  for at, byte in wanted {
    if byte is some(exact) and head[at] != exact { return false }
  }

  true
}
