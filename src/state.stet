// The stored tables, and what can be asked of them.
part state/rows, state/rules, state/upgrades, proofs/state

import server/saved_state { Tx }
import server/store
import ./checks { Check }
import ./file_name { FileName }
import ./queues { Line }
import ./report_spec
import ./roles { Role }
import ./screener { Finding, Report }

pub type State {
  // by piece, or by its own id for an upload or a file that has no pieces
  pub charges: store.Table<Text, Charge, store.InMemory, ChargeIndexes> = store.Table(),
  pub uploads: store.Table<Text, Upload, store.InMemory, UploadIndexes> = store.Table(),
  pub handovers: store.Table<Text, Handover, store.InMemory, HandoverIndexes> = store.Table(),
  pub files: store.Table<Text, File, store.InMemory, FileIndexes> = store.Table(),
  pub downloads: store.Table<(Text, Text), Downloader> = store.Table(),  // by file and member
  pub rulebook: store.Table<Text, Rule> = store.Table(),
  pub exceptions: store.Table<(Text, Text), Exception> = store.Table(),  // by rule and SHA-256
  // Goes up whenever the rulebook changes, which puts every screening out of date at once.
  pub rules_version: Int = 0,
}

pub State is store.Tables

pub const database = saved_state.Database<State>.new()

// The built-in rule has catches and exceptions like any other.
pub fn State.has_rule(self, id: Str) -> Bool { id == screener.unopened or @rulebook.has(id) }

// Each rule's id, and what it looks for.
pub spec fn State.checks(self) -> [(Text, Check)] {
  @rulebook.entries().map(((id, rule)) => (id, rule.looks_for))
}

pub fn State.list_checks(self) -> List<(Text, Check)> {
  claim identical(result, @checks())

  @rulebook.all().to_list().map(((id, rule)) => (id, rule.looks_for))
}

// Every saved screening asks this, so it doesn't copy the rules as `list_checks` does.
pub fn State.has_checks(self, checks: [(Text, Check)]) -> Bool {
  claim if result { report_spec.are_same_rules(checks, @checks()) }

  if @rulebook.size() != checks.size { return false }
  var at = 0
  for row in @rulebook.all() {
    invariant 0 <= at and at + _rest.rows_left().size() == checks.size
    invariant every done in 0..at {
      @rulebook.row(checks[done].0)?.looks_for == some(checks[done].1)
    }

    invariant every id: Text {
      @rulebook.row(id) is none
        or _rest.rows_left().has(id)
        or any done in 0..at { checks[done].0 == id }
    }

    (id, wanted) = checks[at]
    if row.key() != id or row.read(rule => rule.looks_for != wanted) { return false }
    at += 1
  }

  true
}

// The rules judge each file under every name that anyone has downloaded it under.
spec fn State.judges_downloaded_names(self) -> Bool {
  every id: Text, member: Text {
    if @downloads.row((id, member)) is some(row) {
      @files.row(id) is some(file)
        and every name in row.downloaded_as { name == file.name or file.kept_names.has(name) }
    }
  }
}

// Every name that a file was downloaded under is one of its `names`. No screening has a later
// version than the rules, and one of their version is right for those rules, and for its file's
// bytes under all of those names.
pub spec fn State.is_valid(self) -> Bool {
  @rules_version >= 0 and @judges_downloaded_names() and every id: Text {
    if @files.row(id) is some(file) and file.screening is some(screening) {
      screening.rules_version < @rules_version
        or (screening.rules_version == @rules_version
          and is_report_on(screening.report, @checks(), file.names(), file.content))
    }
  }
}

pub type Status = pending | quarantined | released

// The file has been screened against the current rules, and each rule that caught it has an
// exception for that rule and this file's bytes.
pub spec fn State.may_serve(self, file: File) -> Bool {
  file.screening is some(screening)
    and screening.rules_version == @rules_version
    and every finding in screening.report.findings {
      @exceptions.row((finding.rule, screening.report.sha256)) is not none
    }
}

// A status is worked out on every use and never stored, so it can't lag behind the rules.
pub fn State.status(self, file: File) -> Status {
  claim (result is :pending) == (file.screening?.rules_version != some(@rules_version))
  claim (result is :released) == @may_serve(file)

  screening = file.screening else return :pending
  if screening.rules_version != @rules_version { return :pending }
  report = screening.report
  is_clear = report.findings.all(finding => @exceptions.has((finding.rule, report.sha256)))
  if is_clear { :released } else { :quarantined }
}

// Whether any file is out of date and isn't queued.
pub fn State.needs_sweep(self) -> Bool {
  @files.all_by(it => it.idle).before(@rules_version).count() > 0
}

pub fn State.was_downloaded_as(self, id: Str, name: Str) -> Bool {
  claim result == any member: Text {
    @downloads.row((id, member)) is some(row) and row.downloaded_as.has(name)
  }

  for ((_, member), row) in @downloads.all().under(id).to_list() {
    prove identical(@downloads.row((id, member)), some(row))
    if row.downloaded_as.has(name) { return true }
  }

  false
}

// Where to find a charge for an upload or a file. Its pieces are each charged as they arrive, all
// to the same sender, so the last stands for them all. With no pieces, it's charged under its own
// id.
fn charge_key(id: Str, content: [Piece]) -> Str { content.last()?.id else id }

// Whether an upload or a file counts against a quota.
fn State.is_charged(self, id: Str, content: [Piece]) -> Bool {
  @charges.has(charge_key(id, content))
}

// Who sent a file. Any that an early build didn't charge for count as one sender's.
pub fn State.sender_of(self, id: Str, file: File) -> Text {
  @charges.get(charge_key(id, file.content))?.sender else "unknown"
}

// The name of the member who is making a change. Rows keep it, since accounts can be removed.
pub fn author_name(tx: Tx) -> Text {
  tx.members.get(tx.user_id)?.name else panic("the store checks that the caller is still a member")
}
