// The stored data, and the rules that every change to it has to follow.
import server/attachments
import server/saved_state { Tx }
import server/store
import ./checks { Check }
import ./file_name { FileName }
import ./roles { Role }
import ./screener { Finding, Report }

// A file whose pieces are still arriving. Staff can't see it, and it's dropped at `expires_at`.
pub data Upload {
  name: FileName,
  content: List<attachments.File> = [],
  sender: Text,
  expires_at: Moment,
}

pub fn Upload.size(self) -> Int { @content.sum(piece => piece.blob.size) }

pub data UploadIndexes { sender: store.Index<Text>, expiry: store.Due }

pub UploadIndexes is store.Indexes<Text, Upload> {
  fn add_keys(edit self, _id: Text, upload: Upload) {
    @sender.add(upload.sender)
    @expiry.add(upload.expires_at)
  }
}

// A file that has arrived in full. `content` has its pieces, in order.
pub data File {
  name: FileName,
  content: List<attachments.File>,
  received_at: Moment,
  screening: Screening? = none,  // the latest, which may be out of date
  is_queued: Bool = false,       // whether there's a job to screen it
}

pub data Screening { rules_version: Int, report: Report }

pub fn File.size(self) -> Int { @content.sum(piece => piece.blob.size) }

pub fn File.findings(self) -> [Finding] {
  if @screening is some(screening) { screening.report.findings } else { [] }
}

// The version of the rules that it was last screened against, or one before the first.
fn File.screened_version(self) -> Int { @screening?.rules_version else -1 }

pub data FileIndexes {
  screened: store.Index<Int>,    // by `screened_version`
  idle: store.Index<Int>,        // the same, for only the files that aren't queued
  caught_by: store.Index<Text>,  // by rule
}

pub FileIndexes is store.Indexes<Text, File> {
  fn add_keys(edit self, _id: Text, file: File) {
    @screened.add(file.screened_version())
    if not file.is_queued { @idle.add(file.screened_version()) }
    for finding in file.findings() { @caught_by.add(finding.rule) }
  }
}

pub type RuleName = Text where 1 <= it.size <= 200
pub data Rule { name: RuleName, looks_for: Check, added_by: Text, added_at: Moment }

pub type Justification = Text where 1 <= it.size <= 2_000
pub data Exception { reason: Justification, granted_by: Text, granted_at: Moment }

pub data Downloader { name: Text, first_at: Moment, last_at: Moment }

pub type State {
  pub uploads: store.Table<Text, Upload, store.InMemory, UploadIndexes> = store.Table(),
  pub files: store.Table<Text, File, store.InMemory, FileIndexes> = store.Table(),
  pub downloads: store.Table<(Text, Text), Downloader> = store.Table(),  // by file and member
  pub rulebook: store.Table<Text, Rule> = store.Table(),
  pub exceptions: store.Table<(Text, Text), Exception> = store.Table(),  // by rule and SHA-256
  // Goes up whenever the rulebook changes, which puts every screening out of date at once.
  pub rules_version: Int = 0,
}

pub State is store.Tables

pub const database = saved_state.Database<State>.new()

pub type Status = pending | quarantined | released

// A status is worked out on every use and never stored, so it can't lag behind the rules.
pub fn State.status(self, file: File) -> Status {
  screening = file.screening else return :pending
  if screening.rules_version != @rules_version { return :pending }
  report = screening.report
  is_clear = report.findings.all(finding => @exceptions.has((finding.rule, report.sha256)))
  if is_clear { :released } else { :quarantined }
}

// The name of the member who is making a change. Rows keep it, since accounts can be removed.
pub fn author_name(tx: Tx) -> Text {
  tx.members.get(tx.user_id)?.name else panic("the store checks that the caller is still a member")
}

pub State is saved_state.Stored {
  keeps_members = true
  keeps_jobs = true
  keeps_files = true

  fn rules(before: State, after: State, edit tx: Tx) {
    // A new table won't compile until it's listed here.
    State { uploads: _, files, downloads, rulebook, exceptions, rules_version } = after
    is_officer = tx.role >= Role.officer.rank

    files_are_fixed = files.all_changes(before.files, (_, was, now) => match (was, now) {
      (some(a), some(b)) => a.name == b.name and a.content == b.content
      else => true
    })

    tx.guard_rule("a file's name and bytes never change", files_are_fixed)

    screened_now = files.all_changes(before.files, (_, was, now) => {
      screening = now?.screening else return true
      was?.screening == some(screening) or screening.rules_version == rules_version
    })

    tx.guard_rule("a screening is saved only for the current rules", screened_now)

    only_released = downloads.all_changes(before.downloads, ((id, _), _, _) => {
      files.get(id) is some(file) and after.status(file) is :released
    })

    tx.guard_rule("only a released file is downloaded", only_released)

    downloads_kept = downloads.all_changes(before.downloads, (_, _, now) => now is not none)
    tx.guard_rule("a download is never forgotten", downloads_kept)

    safely_deleted = files.all_changes(before.files, (id, _, now) => {
      now is not none or (is_officer and downloads.count_under(id) == 0)
    })

    tx.guard_rule("only officers delete files, and never one that was downloaded", safely_deleted)

    // Otherwise an exception to a rule could come to cover something else.
    rules_are_fixed =
      rulebook.all_changes(before.rulebook, (_, was, now) => was is none or now is none)
    tx.guard_rule("a rule is never edited", rules_are_fixed)

    officers_rules = rulebook.all_changes(before.rulebook, (_, _, _) => is_officer)
    tx.guard_rule("only officers change the rules", officers_rules)

    officers_exceptions = exceptions.all_changes(before.exceptions, (_, _, _) => is_officer)
    tx.guard_rule("only officers change the exceptions", officers_exceptions)

    is_versioned = rules_version >= before.rules_version
      and rulebook.all_changes(before.rulebook, (_, _, _) => rules_version > before.rules_version)
    tx.guard_rule("changed rules get a new version", is_versioned)
  }
}
