// What follows from `State.is_valid` and `State.status` about the files that may be served.
part of state

pub proof fn new_state_is_valid() { claim State {}.is_valid() }

// The harm that the desk is for: whatever the stored reports say, a file that may be served has
// bytes that no current rule catches under any of its names, unless that
// rule has an exception for those bytes.
pub proof fn served_files_are_clear(state: State, id: Text) {
  require state.is_valid()
  claim if state.files.row(id) is some(file) and state.may_serve(file) {
    any contents: Contents {
      are_bytes_of(file.content, contents.bytes) and every (rule, wanted) in state.checks() {
        not report_spec.catches(wanted, file.names(), contents.bytes)
          or state.exceptions.row((rule, report_spec.hash_of(contents.bytes))) is not none
      }
    }
  }
}

// Granting an exception never lets out a file with other bytes, or one that another rule holds.
pub proof fn exception_is_narrow(
  before: State,
  after: State,
  rule: Text,
  sha256: Text,
  file: File,
) {
  require after.rules_version == before.rules_version
  require after.exceptions.differs_only_at(before.exceptions, (rule, sha256))
  require before.status(file) is not :released and after.status(file) is :released

  claim file.screening is some(screening)
    and screening.report.sha256 == sha256
    and every finding in screening.report.findings {
      finding.rule == rule or before.exceptions.row((finding.rule, sha256)) is not none
    }
}
