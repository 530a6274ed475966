// Decides which rules catch a file, as its pieces go by. Each rule is judged by itself, so adding
// one can never let a file past another.
import codec
import json { Json }
import sha256 { Sha256 }
import ./checks { Check, FileType }
import ./file_name
import ./matcher { Matcher, Occurrences, Scan }

// What a screening found. `leading_bytes` is in hex, to show what a misnamed file really is.
pub data Report { sha256: Text, leading_bytes: Text, findings: List<Finding> }

const leading_bytes_shown = 16

// A rule that caught the file, and the evidence.
pub data Finding { rule: Text, reason: Reason, matches: List<Match> }
pub Finding is Json

// A `disguised` file has a type's leading bytes but not its extension, and one that's
// `not_as_named` has the extension but not the bytes.
pub type Reason = forbidden | disguised | not_as_named

// `pattern` is a position in the rule's patterns or signatures.
pub data Match { pattern: Int, count: Int, offsets: List<Int> }

// A set of rules, ready to screen any number of files.
pub type Screener { rules: List<CompiledRule>, matcher: Matcher }

data CompiledRule { id: Text, test: Test }

// A combination's patterns are those of the matcher from `first` up to `end`.
type Test = combination(first: Int, end: Int) | file_type(FileType)

// Takes each rule's id and what it looks for.
pub fn Screener.new(rules: [(Text, Check)]) -> Screener {
  var compiled = List<CompiledRule>(), all_patterns = List<List<u8>>()
  for (id, wanted) in rules {
    match wanted {
      :forbidden(patterns) => {
        first = all_patterns.size
        all_patterns.append(patterns.map(pattern => pattern.to_bytes()))
        compiled.push(CompiledRule { id, test: :combination(first, all_patterns.size) })
      }
      :file_type(file_type) => compiled.push(CompiledRule { id, test: :file_type(file_type) })
    }
  }

  Screener { rules: compiled, matcher: Matcher(all_patterns) }
}

// All that has to be remembered of the pieces so far. `head` is the file's first bytes, which may
// themselves come from several pieces.
pub type Progress { head: List<u8>, scan: Scan, hash: Sha256 }

pub spec fn Screener.has_made(self, progress: Progress) -> Bool { @matcher.has_made(progress.scan) }

pub fn Screener.start(self) -> Progress {
  claim @has_made(result)

  Progress { head: [], scan: @matcher.start(), hash: Sha256() }
}

pub fn Screener.feed(self, edit progress: Progress, piece: [u8]) {
  proved require @has_made(progress)
  claim @has_made(progress)

  progress.head.extend(piece.first_items(checks.max_pattern_bytes - progress.head.size))
  progress.hash.add(piece)
  @matcher.feed(edit progress.scan, piece)
}

// Judges the file called `name`, once all of its pieces have been fed.
pub fn Screener.report(self, progress: Progress, name: Str) -> Report {
  proved require @has_made(progress)

  found = @matcher.occurrences(progress.scan)
  extension = file_name.extension(name)
  Report {
    sha256: codec.hex(progress.hash.digest()),
    leading_bytes: codec.hex(progress.head.first_items(leading_bytes_shown)),
    findings: @rules.filter_map(rule => match rule.test {
      :combination(first, end) => judge_combination(rule.id, found[first..end])
      :file_type(file_type) => judge_type(rule.id, file_type, progress.head, extension)
    }),
  }
}

fn judge_combination(rule: Str, found: [Occurrences]) -> Finding? {
  claim (result is not none) == every pattern in found { pattern.count != 0 }
  claim if result is some(finding) { finding.rule == rule }

  if found.any(pattern => pattern.count == 0) { return none }
  matches = List.filled_by(found.size, pattern => {
    Match { pattern, count: found[pattern].count, offsets: found[pattern].offsets }
  })

  Finding { rule, reason: :forbidden, matches }
}

fn judge_type(rule: Str, file_type: FileType, head: [u8], extension: Str) -> Finding? {
  is_named_so = file_type.extensions.any(listed => listed.equals_no_case_ascii(extension))
  signature = file_type.starts_with.find_where(signature => has_signature(head, signature))
  match (signature, is_named_so) {
    (some(pattern), false) => Finding {
      rule,
      reason: :disguised,
      matches: [Match { pattern, count: 1, offsets: [0] }],
    }
    (none, true) => Finding { rule, reason: :not_as_named, matches: [] }
    (some(_), true) | (none, false) => none
  }
}

fn has_signature(head: [u8], signature: checks.Signature) -> Bool {
  wanted = checks.parse_signature(signature) else panic("a Signature parses")
  if head.size < wanted.size { return false }
  for at, byte in wanted {
    if byte is some(exact) and head[at] != exact { return false }
  }

  true
}
