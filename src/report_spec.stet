// What a screening has to find, in terms of a whole file and the rules as an officer wrote them.
// screener.stet is proved against this. Don't call its helpers from here, or they'd share mistakes.
import codec
import sha256
import ./checks { Check, FileType, Pattern }
import ./matcher
import ./screener { Finding, Report }

// The report names the file's bytes, and has a finding for just the rules that catch it.
pub spec fn is_right(report: Report, rules: [(Text, Check)], names: [Text], file: [u8]) -> Bool {
  opaque
  report.sha256 == hash_of(file)
    and report.leading_bytes == codec.hex_of(file.first_items(16))
    and (every (id, wanted) in rules {
      not catches(wanted, names, file) or any finding in report.findings {
        finding.rule == id and is_evidence(finding, wanted, names, file)
      }
    })
    and every finding in report.findings {
      any (id, wanted) in rules {
        finding.rule == id and is_evidence(finding, wanted, names, file)
      }
    }
}

// The same for a stored file. An archive's findings begin as those for its own bytes.
pub spec fn is_right_when_stored(
  report: Report,
  rules: [(Text, Check)],
  names: [Text],
  file: [u8],
) -> Bool {
  opaque
  if is_archive(file) {
    any own: Report {
      is_right(own, rules, names, file)
        and report.sha256 == own.sha256
        and report.leading_bytes == own.leading_bytes
        and adds_to(report.findings, own.findings)
    }
  } else {
    is_right(report, rules, names, file)
  }
}

pub spec fn is_archive(file: [u8]) -> Bool { file.starts_with([0x50, 0x4b, 3, 4]) }

// No finding for the archive's own bytes is lost or changed, and any other is for what's in it.
pub spec fn adds_to(all: [Finding], own: [Finding]) -> Bool {
  (every first in own {
    any finding in all { finding.rule == first.rule }
  }) and every finding in all { is_from(finding, own) }
}

pub spec fn is_from(finding: Finding, own: [Finding]) -> Bool {
  finding.rule == "unopened"
    or (any first in own {
      first.rule == finding.rule
        and first.reason == finding.reason
        and first.matches == finding.matches
    })
    or (is_only_inside(finding) and every first in own { first.rule != finding.rule })
}

pub spec fn is_only_inside(finding: Finding) -> Bool {
  finding.reason is :inside and finding.matches.is_empty() and finding.entries is not none
}

// An entry is caught as a file is, except that a Mac's companion needn't be what it's named.
pub spec fn catches_entry(wanted: Check, name: Str, entry: [u8]) -> Bool {
  is_companion = name.starts_with("._") and entry.starts_with([0, 5, 0x16, 7])
  catches(wanted, [name], entry)
    and not (is_companion and wanted is :file_type(file_type) and is_named_as(name, file_type))
}

pub spec fn are_same_rules(a: [(Text, Check)], b: [(Text, Check)]) -> Bool {
  (every rule in a { b.has(rule) }) and every rule in b { a.has(rule) }
}

pub spec fn hash_of(bytes: [u8]) -> Text { codec.hex_of(sha256.sha256_of(bytes)) }

// A file that has several names is caught if it would be under any one of them.
pub spec fn catches(wanted: Check, names: [Text], file: [u8]) -> Bool {
  match wanted {
    :forbidden(patterns) => every pattern in patterns { contains(file, bytes_of(pattern)) }
    :file_type(file_type) => any name in names {
      starts_as(file, file_type) != is_named_as(name, file_type)
    }
  }
}

// The rule catches the file, and the finding says truly why and where.
pub spec fn is_evidence(finding: Finding, wanted: Check, names: [Text], file: [u8]) -> Bool {
  catches(wanted, names, file) and match wanted {
    :forbidden(patterns) => finding.reason is :forbidden
      and finding.matches.size == patterns.size
      and every index, found in finding.matches {
        offsets = matcher.offsets_of(bytes_of(patterns[index]), file)
        found.pattern == index
          and found.count == offsets.size
          and found.offsets == offsets.first_items(10)
      }
    :file_type(file_type) => if not starts_as(file, file_type) {
      finding.reason is :not_as_named and finding.matches.is_empty()
    } else {
      finding.reason is :disguised
        and finding.matches is [found]
        and found.count == 1
        and found.offsets == [0]
        and file_type.starts_with.get(found.pattern) is some(signature)
        and has_signature(file, signature)
    }
  }
}

pub spec fn contains(file: [u8], pattern: [u8]) -> Bool {
  any at in 0..file.size { appears_at(file, pattern, at) }
}

pub spec fn bytes_of(pattern: Pattern) -> List<u8> {
  match pattern {
    :text(text) => text.bytes
    :hex(digits) => codec.hex_decoded(digits) else []
  }
}

pub spec fn starts_as(file: [u8], file_type: FileType) -> Bool {
  any signature in file_type.starts_with { has_signature(file, signature) }
}

pub spec fn has_signature(file: [u8], signature: [u8]) -> Bool {
  signature.size / 2 <= file.size and every at in 0..signature.size / 2 {
    pair = signature[2 * at..2 * at + 2]
    pair == "??".bytes or codec.hex_decoded(pair) == some([file[at]])
  }
}

pub spec fn is_named_as(name: Str, file_type: FileType) -> Bool {
  any extension in file_type.extensions { has_extension(name, extension) }
}

// The name ends with a dot and the extension, in either case.
pub spec fn has_extension(name: [u8], extension: [u8]) -> Bool {
  dot = name.size - extension.size - 1
  dot >= 0
    and name[dot] == '.'
    and every at, byte in extension { name[dot + 1 + at].lower_ascii() == byte.lower_ascii() }
}
