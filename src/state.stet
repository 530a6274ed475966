// The stored tables, and what can be asked of them.
part state/rows, state/upgrades, proofs/state

import server/saved_state { Tx }
import server/store
import ./checks { Check }
import ./file_name { FileName }
import ./queues { Line }
import ./report_spec
import ./roles { Role }
import ./screener { Finding, Report }

pub type State {
  // by piece, or by its own id for an upload or a file that has no pieces
  pub charges: store.Table<Text, Charge, store.InMemory, ChargeIndexes> = store.Table(),
  pub uploads: store.Table<Text, Upload, store.InMemory, UploadIndexes> = store.Table(),
  pub handovers: store.Table<Text, Handover, store.InMemory, HandoverIndexes> = store.Table(),
  pub files: store.Table<Text, File, store.InMemory, FileIndexes> = store.Table(),
  pub downloads: store.Table<(Text, Text), Downloader> = store.Table(),  // by file and member
  pub rulebook: store.Table<Text, Rule> = store.Table(),
  pub exceptions: store.Table<(Text, Text), Exception> = store.Table(),  // by rule and SHA-256
  // Goes up whenever the rulebook changes, which puts every screening out of date at once.
  pub rules_version: Int = 0,
}

pub State is store.Tables

pub const database = saved_state.Database<State>.new()

// The built-in rule has catches and exceptions like any other.
pub fn State.has_rule(self, id: Str) -> Bool { id == screener.unopened or @rulebook.has(id) }

// Each rule's id, and what it looks for.
pub spec fn State.checks(self) -> [(Text, Check)] {
  @rulebook.entries().map(((id, rule)) => (id, rule.looks_for))
}

pub fn State.list_checks(self) -> List<(Text, Check)> {
  claim identical(result, @checks())

  @rulebook.all().to_list().map(((id, rule)) => (id, rule.looks_for))
}

// Every saved screening asks this, so it doesn't copy the rules as `list_checks` does.
pub fn State.has_checks(self, checks: [(Text, Check)]) -> Bool {
  claim if result { report_spec.are_same_rules(checks, @checks()) }

  if @rulebook.size() != checks.size { return false }
  var at = 0
  for row in @rulebook.all() {
    invariant 0 <= at and at + _rest.rows_left().size() == checks.size
    invariant every done in 0..at {
      @rulebook.row(checks[done].0)?.looks_for == some(checks[done].1)
    }

    invariant every id: Text {
      @rulebook.row(id) is none
        or _rest.rows_left().has(id)
        or any done in 0..at { checks[done].0 == id }
    }

    (id, wanted) = checks[at]
    if row.key() != id or row.read(rule => rule.looks_for != wanted) { return false }
    at += 1
  }

  true
}

// The rules judge each file under every name that anyone has downloaded it under.
spec fn State.judges_downloaded_names(self) -> Bool {
  every id: Text, member: Text {
    if @downloads.row((id, member)) is some(row) {
      @files.row(id) is some(file)
        and every name in row.downloaded_as { name == file.name or file.kept_names.has(name) }
    }
  }
}

// Every name that a file was downloaded under is one of its `names`. No screening has a later
// version than the rules, and one of their version is right for those rules, and for its file's
// bytes under all of those names.
pub spec fn State.is_valid(self) -> Bool {
  @rules_version >= 0 and @judges_downloaded_names() and every id: Text {
    if @files.row(id) is some(file) and file.screening is some(screening) {
      screening.rules_version < @rules_version
        or (screening.rules_version == @rules_version
          and is_report_on(screening.report, @checks(), file.names(), file.content))
    }
  }
}

pub type Status = pending | quarantined | released

// The file has been screened against the current rules, and each rule that caught it has an
// exception for that rule and this file's bytes.
pub spec fn State.may_serve(self, file: File) -> Bool {
  file.screening is some(screening)
    and screening.rules_version == @rules_version
    and every finding in screening.report.findings {
      @exceptions.row((finding.rule, screening.report.sha256)) is not none
    }
}

// A status is worked out on every use and never stored, so it can't lag behind the rules.
pub fn State.status(self, file: File) -> Status {
  claim (result is :pending) == (file.screening?.rules_version != some(@rules_version))
  claim (result is :released) == @may_serve(file)

  screening = file.screening else return :pending
  if screening.rules_version != @rules_version { return :pending }
  report = screening.report
  is_clear = report.findings.all(finding => @exceptions.has((finding.rule, report.sha256)))
  if is_clear { :released } else { :quarantined }
}

// Whether any file is out of date and isn't queued.
pub fn State.needs_sweep(self) -> Bool {
  @files.all_by(it => it.idle).before(@rules_version).count() > 0
}

pub fn State.was_downloaded_as(self, id: Str, name: Str) -> Bool {
  claim result == any member: Text {
    @downloads.row((id, member)) is some(row) and row.downloaded_as.has(name)
  }

  for ((_, member), row) in @downloads.all().under(id).to_list() {
    prove identical(@downloads.row((id, member)), some(row))
    if row.downloaded_as.has(name) { return true }
  }

  false
}

// Where to find a charge for an upload or a file. Its pieces are each charged as they arrive, all
// to the same sender, so the last stands for them all. With no pieces, it's charged under its own
// id.
fn charge_key(id: Str, content: [Piece]) -> Str { content.last()?.id else id }

// Whether an upload or a file counts against a quota.
fn State.is_charged(self, id: Str, content: [Piece]) -> Bool {
  @charges.has(charge_key(id, content))
}

// Who sent a file. Any that an early build didn't charge for count as one sender's.
pub fn State.sender_of(self, id: Str, file: File) -> Text {
  @charges.get(charge_key(id, file.content))?.sender else "unknown"
}

// The name of the member who is making a change. Rows keep it, since accounts can be removed.
pub fn author_name(tx: Tx) -> Text {
  tx.members.get(tx.user_id)?.name else panic("the store checks that the caller is still a member")
}

pub State is saved_state.Stored {
  keeps_members = true
  keeps_jobs = true

  fn rules(before: State, after: State, edit tx: Tx) {
    // A new table won't compile until it's listed here.
    State {
      charges: _,
      uploads,
      handovers: _,
      files,
      downloads,
      rulebook,
      exceptions,
      rules_version,
    } = after

    is_officer = tx.role >= Role.officer.rank

    files_are_fixed = files.all_changes(before.files, (_, was, now) => match (was, now) {
      (some(a), some(b)) =>
        a.sent_as() == b.sent_as() and a.content == b.content and a.received_at == b.received_at
      else => true
    })

    kept_files_are_fixed = tx.keeps_rule("what was sent, and when, never changes", files_are_fixed)
    proved require kept_files_are_fixed

    members_rename = files.all_changes(before.files, (_, was, now) => match (was, now) {
      (some(a), some(b)) => a.name == b.name or tx.user_id != ""
      else => true
    })

    // A proof doesn't know that a member's id is never empty, so this is only checked.
    tx.guard_rule("only members rename files", members_rename)

    screened_now = files.all_changes(before.files, (_, was, now) => {
      screening = now?.screening else return true
      is_outdated_by_rename = screening.rules_version == no_version
        and was?.name != now?.name
        and was?.screening?.report == some(screening.report)
      was?.screening == some(screening)
        or screening.rules_version == rules_version
        or is_outdated_by_rename
    })

    kept_screened_now =
      tx.keeps_rule("a screening is saved only for the current rules", screened_now)
    proved require kept_screened_now

    only_released = downloads.all_changes(before.downloads, ((id, _), _, _) => {
      files.get(id) is some(file) and after.status(file) is :released
    })

    kept_only_released = tx.keeps_rule("only a released file is downloaded", only_released)
    proved require kept_only_released

    downloads_kept = downloads.all_changes(before.downloads, (_, was, now) => {
      first = was else return true
      now is some(kept) and kept.name == first.name and kept.first_at == first.first_at
    })

    kept_downloads_kept = tx.keeps_rule("a download is never forgotten", downloads_kept)
    proved require kept_downloads_kept

    own_downloads = downloads.all_changes(before.downloads, ((_, member), was, now) => {
      record = now else return true
      member == tx.user_id
        and record.last_at == tx.now
        and (was is not none or record.first_at == tx.now)
    })

    kept_own_downloads =
      tx.keeps_rule("a download is recorded for its member, as it happens", own_downloads)
    proved require kept_own_downloads

    named_downloads = downloads.all_changes(before.downloads, ((id, _), was, now) => {
      record = now else return true
      file = files.get(id) else return false
      earlier = was?.downloaded_as else []
      record.downloaded_as == if earlier.has(file.name) { earlier } else { earlier + [file.name] }
    })

    kept_named_downloads =
      tx.keeps_rule("a download adds the file's name to those that its member got", named_downloads)
    proved require kept_named_downloads

    safely_deleted = files.all_changes(before.files, (id, _, now) => {
      now is not none or (is_officer and downloads.count_under(id) == 0)
    })

    kept_safely_deleted =
      tx.keeps_rule("only officers delete files, and never one that was downloaded", safely_deleted)
    proved require kept_safely_deleted

    // Otherwise an exception to a rule could come to cover something else.
    rules_are_fixed =
      rulebook.all_changes(before.rulebook, (_, was, now) => was is none or now is none)
    kept_rules_are_fixed = tx.keeps_rule("a rule is never edited", rules_are_fixed)
    proved require kept_rules_are_fixed

    officers_rules = rulebook.all_changes(before.rulebook, (_, _, _) => is_officer)
    kept_officers_rules = tx.keeps_rule("only officers change the rules", officers_rules)
    proved require kept_officers_rules

    officers_exceptions = exceptions.all_changes(before.exceptions, (_, _, _) => is_officer)
    kept_officers_exceptions =
      tx.keeps_rule("only officers change the exceptions", officers_exceptions)
    proved require kept_officers_exceptions

    is_versioned = rules_version >= before.rules_version
      and rulebook.all_changes(before.rulebook, (_, _, _) => rules_version > before.rules_version)
    kept_is_versioned = tx.keeps_rule("changed rules get a new version", is_versioned)
    proved require kept_is_versioned

    uploads_count = uploads.all_changes(before.uploads, (id, _, now) => {
      upload = now else return true
      after.is_charged(id, upload.content)
    })

    // A file that was an upload takes over its charges.
    files_count = files.all_changes(before.files, (id, was, now) => {
      file = now else return true
      was is not none or before.uploads.has(id) or after.is_charged(id, file.content)
    })

    tx.guard_rule("every upload and file counts against a quota", uploads_count and files_count)

    // A proof can't see the queues, so these are only checked, by counts that don't visit the rows.
    tx.guard_rule(
      "an out-of-date file is queued, or has a sweep coming",
      not after.needs_sweep() or queues.has_sweep(tx),
    )

    // There may be more jobs, since one can outlast its file. `screening.save` has the claim for a
    // job that ends.
    has_jobs = files.all_changes(before.files, (id, _, now) => {
      file = now else return true
      line = file.line else return true
      line.sender == after.sender_of(id, file)
        and line.count_jobs(tx) >= files.count_by(it => it.queued, line.key())
    })

    tx.guard_rule("there's a job for each queued file, in its own sender's line", has_jobs)

    // Only a screening could test this, so it's proved for every route and job and never runs.
    if not tx.skips_proof {
      proved require if before.is_valid() { after.is_valid() }
    }
  }
}
