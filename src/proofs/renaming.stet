// A report that's right for a file is still right after a rename that keeps the extension.
import ../checks { Check, Extension, FileType }
import ../file_name { extension, are_alike }
import ../report_spec { catches, has_extension, is_named_as, is_right, is_right_when_stored }
import ../screener { Report }
import ../state { Contents, Piece, is_report_on }

pub proof fn only_extensions_matter(
  rules: [(Text, Check)],
  a: [Text],
  b: [Text],
  content: [Piece],
) {
  claim if are_alike(a, b) {
    every report: Report {
      is_report_on(report, rules, a, content) == is_report_on(report, rules, b, content)
    }
  }

  if are_alike(a, b) {
    prove every report: Report {
      is_report_on(report, rules, a, content) == is_report_on(report, rules, b, content)
    } by {
      are_reported_alike(report, rules, a, b, content)
    }
  }
}

proof fn are_reported_alike(
  report: Report,
  rules: [(Text, Check)],
  a: [Text],
  b: [Text],
  content: [Piece],
) {
  require are_alike(a, b)
  claim is_report_on(report, rules, a, content) == is_report_on(report, rules, b, content)

  prove every contents: Contents {
    is_right_when_stored(report, rules, a, contents.bytes)
      == is_right_when_stored(report, rules, b, contents.bytes)
  } by {
    are_stored_alike(report, rules, a, b, contents.bytes)
  }
}

proof fn are_stored_alike(
  report: Report,
  rules: [(Text, Check)],
  a: [Text],
  b: [Text],
  file: [u8],
) {
  require are_alike(a, b)
  claim is_right_when_stored(report, rules, a, file) == is_right_when_stored(report, rules, b, file)

  prove every own: Report {
    is_right(own, rules, a, file) == is_right(own, rules, b, file)
  } by {
    are_right_alike(own, rules, a, b, file)
  }
}

proof fn are_right_alike(report: Report, rules: [(Text, Check)], a: [Text], b: [Text], file: [u8]) {
  require are_alike(a, b)
  claim is_right(report, rules, a, file) == is_right(report, rules, b, file)

  prove every (_, wanted) in rules { catches(wanted, a, file) == catches(wanted, b, file) } by {
    are_caught_alike(wanted, a, b, file)
  }
}

proof fn are_caught_alike(wanted: Check, a: [Text], b: [Text], file: [u8]) {
  require are_alike(a, b)
  claim catches(wanted, a, file) == catches(wanted, b, file)

  if wanted is :file_type(file_type) {
    prove every one in a {
      every other in b {
        extension(one) != extension(other)
          or is_named_as(one, file_type) == is_named_as(other, file_type)
      }
    }
  }
}
