// The rules that every change has to follow. state.tests breaks each one on purpose. A `guard_rule`
// is checked as the server runs, and a `keeps_rule` is also proved for every route and job.
part of state

pub State is saved_state.Stored {
  keeps_members = true
  keeps_jobs = true

  fn rules(before: State, after: State, edit tx: Tx) {
    // A new table won't compile until it's listed here, as a reminder to give it rules.
    State {
      charges: _,
      uploads: _,
      handovers: _,
      files: _,
      downloads: _,
      rulebook: _,
      exceptions: _,
      rules_version: _,
    } = after

    check_files(before, after, edit tx)
    check_downloads(before, after, edit tx)
    check_rulebook(before, after, edit tx)
    check_quotas(before, after, edit tx)
    check_queues(before, after, edit tx)

    // Only a screening could test this, so it's proved for every route and job and never runs.
    if not tx.skips_proof {
      proved require if before.is_valid() { after.is_valid() }
    }
  }
}

fn is_officer(tx: Tx) -> Bool { tx.role >= Role.officer.rank }

fn check_files(before: State, after: State, edit tx: Tx) {
  files_are_fixed = after.files.all_changes(before.files, (_, was, now) => match (was, now) {
    (some(a), some(b)) =>
      a.sent_as() == b.sent_as() and a.content == b.content and a.received_at == b.received_at
    else => true
  })

  kept_files_are_fixed = tx.keeps_rule("what was sent, and when, never changes", files_are_fixed)
  proved require kept_files_are_fixed

  members_rename = after.files.all_changes(before.files, (_, was, now) => match (was, now) {
    (some(a), some(b)) => a.name == b.name or tx.user_id != ""
    else => true
  })

  // A proof doesn't know that a member's id is never empty, so this is only checked.
  tx.guard_rule("only members rename files", members_rename)

  screened_now = after.files.all_changes(before.files, (_, was, now) => {
    screening = now?.screening else return true
    is_outdated_by_rename = screening.rules_version == no_version
      and was?.name != now?.name
      and was?.screening?.report == some(screening.report)
    was?.screening == some(screening)
      or screening.rules_version == after.rules_version
      or is_outdated_by_rename
  })

  kept_screened_now = tx.keeps_rule("a screening is saved only for the current rules", screened_now)
  proved require kept_screened_now

  safely_deleted = after.files.all_changes(before.files, (id, _, now) => {
    now is not none or (is_officer(tx) and after.downloads.count_under(id) == 0)
  })

  kept_safely_deleted =
    tx.keeps_rule("only officers delete files, and never one that was downloaded", safely_deleted)
  proved require kept_safely_deleted
}

fn check_downloads(before: State, after: State, edit tx: Tx) {
  only_released = after.downloads.all_changes(before.downloads, ((id, _), _, _) => {
    after.files.get(id) is some(file) and after.status(file) is :released
  })

  kept_only_released = tx.keeps_rule("only a released file is downloaded", only_released)
  proved require kept_only_released

  downloads_kept = after.downloads.all_changes(before.downloads, (_, was, now) => {
    first = was else return true
    now is some(kept) and kept.name == first.name and kept.first_at == first.first_at
  })

  kept_downloads_kept = tx.keeps_rule("a download is never forgotten", downloads_kept)
  proved require kept_downloads_kept

  own_downloads = after.downloads.all_changes(before.downloads, ((_, member), was, now) => {
    record = now else return true
    member == tx.user_id
      and record.last_at == tx.now
      and (was is not none or record.first_at == tx.now)
  })

  kept_own_downloads =
    tx.keeps_rule("a download is recorded for its member, as it happens", own_downloads)
  proved require kept_own_downloads

  named_downloads = after.downloads.all_changes(before.downloads, ((id, _), was, now) => {
    record = now else return true
    file = after.files.get(id) else return false
    earlier = was?.downloaded_as else []
    record.downloaded_as == if earlier.has(file.name) { earlier } else { earlier + [file.name] }
  })

  kept_named_downloads =
    tx.keeps_rule("a download adds the file's name to those that its member got", named_downloads)
  proved require kept_named_downloads
}

fn check_rulebook(before: State, after: State, edit tx: Tx) {
  // Otherwise an exception to a rule could come to cover something else.
  rules_are_fixed =
    after.rulebook.all_changes(before.rulebook, (_, was, now) => was is none or now is none)
  kept_rules_are_fixed = tx.keeps_rule("a rule is never edited", rules_are_fixed)
  proved require kept_rules_are_fixed

  officers_rules = after.rulebook.all_changes(before.rulebook, (_, _, _) => is_officer(tx))
  kept_officers_rules = tx.keeps_rule("only officers change the rules", officers_rules)
  proved require kept_officers_rules

  officers_exceptions = after.exceptions.all_changes(before.exceptions, (_, _, _) => is_officer(tx))
  kept_officers_exceptions =
    tx.keeps_rule("only officers change the exceptions", officers_exceptions)
  proved require kept_officers_exceptions

  is_versioned = after.rules_version >= before.rules_version
    and after.rulebook.all_changes(
      before.rulebook,
      (_, _, _) => after.rules_version > before.rules_version,
    )
  kept_is_versioned = tx.keeps_rule("changed rules get a new version", is_versioned)
  proved require kept_is_versioned
}

fn check_quotas(before: State, after: State, edit tx: Tx) {
  uploads_count = after.uploads.all_changes(before.uploads, (id, _, now) => {
    upload = now else return true
    after.is_charged(id, upload.content)
  })

  // A file that was an upload takes over its charges.
  files_count = after.files.all_changes(before.files, (id, was, now) => {
    file = now else return true
    was is not none or before.uploads.has(id) or after.is_charged(id, file.content)
  })

  tx.guard_rule("every upload and file counts against a quota", uploads_count and files_count)
}

// A proof can't see the queues, so these are only checked, by counts that don't visit the rows.
fn check_queues(before: State, after: State, edit tx: Tx) {
  tx.guard_rule(
    "an out-of-date file is queued, or has a sweep coming",
    not after.needs_sweep() or queues.has_sweep(tx),
  )

  // There may be more jobs, since one can outlast its file. `screening.save` has the claim for a
  // job that ends.
  has_jobs = after.files.all_changes(before.files, (id, _, now) => {
    file = now else return true
    line = file.line else return true
    line.sender == after.sender_of(id, file)
      and line.count_jobs(tx) >= after.files.count_by(it => it.queued, line.key())
  })

  tx.guard_rule("there's a job for each queued file, in its own sender's line", has_jobs)
}
