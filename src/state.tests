// These tests break each rule in `State.rules` on purpose. The routes never do, so nothing else
// would notice if a rule were weakened or removed.

import server/jobs { Queue }

fn file(name: FileName, contents: Str) -> File {
  piece = Piece { id: contents, size: contents.size, sha256: "hash of {contents}" }
  File { name, content: [piece], received_at: Moment.epoch() }
}

fn forbid(text: Str) -> Rule {
  Rule {
    name: "rule",
    looks_for: :forbidden([:text(text)]),
    added_by: "olga",
    added_at: Moment.epoch(),
  }
}

fn sample() -> State {
  var state = State { rules_version: 1 }

  // for the files that tests add
  state.charges.insert("bye", Charge { sender: "someone", size: 3 })
  state.rulebook.insert("evil", forbid("EVIL"))
  state.files.insert("clean", file("a.txt", "hello"))
  state.files.insert("bad", file("b.txt", "EVIL"))
  state.files.insert("new", file("c.txt", "hi"))
  screen(edit state, "clean", 1, [])
  screen(edit state, "bad", 1, ["evil"])
  record_download(edit state, "clean", "ann")
  state
}

// A change by Sam, with a sweep coming for the sample's new file.
fn sams_change(role: Role, now: Moment = Moment.epoch()) -> Tx {
  var tx = saved_state.fake_tx("sam", now, role: role.rank)
  queues.Sweeps {}.add(edit tx, queues.sweep_owner, "")
  tx
}

// Returns whether the rules let someone in this role make this edit to the sample.
fn is_allowed(role: Role, make_edit: fn(edit State)) -> Bool {
  before = sample()
  var after = copy before, tx = sams_change(role)
  make_edit(edit after)
  saved_state.run_rules(before, after, edit tx)
  tx.broken_rule is none
}

fn put_rule(edit state: State, id: Str) {
  state.rulebook.put(id, forbid("WORM"))
  state.rules_version += 1
}

test "what was sent, and when, never changes" {
  expect is_allowed(:staff, state => state.files.put("other", file("a.exe", "bye")))
  expect not is_allowed(:admin, state => state.files.put("clean", file("a.exe", "hello")))
  expect not is_allowed(:admin, state => state.files.put("clean", file("a.txt", "bye")))
  expect not is_allowed(:admin, state => change_file(edit state, it => it.first_name = "b.txt"))
  expect not is_allowed(:admin, state => change_file(edit state, it => it.received_at += 1s))
}

fn change_file(edit state: State, change: fn(edit File)) {
  expect state.files.update("clean", change)
}

test "only members rename files" {
  user = each("sam", "")
  before = sample()
  var after = copy before, tx = saved_state.fake_tx(user, Moment.epoch())
  queues.Sweeps {}.add(edit tx, queues.sweep_owner, "")
  change_file(edit after, it => it.rename(each("b.txt", "b.exe"), was_downloaded: true))
  saved_state.run_rules(before, after, edit tx)
  expect (tx.broken_rule is none) == (user == "sam")
}

test "every upload and file counts against a quota" {
  content = each([], file("a.txt", "bye").content, file("a.txt", "unpaid").content)
  (is_upload, has_own_charge) = (each(true, false), each(true, false))
  may_add = is_allowed(:staff, state => {
    if has_own_charge {
      state.charges.insert("other", Charge { sender: "someone", size: 0 })
    }

    if is_upload {
      upload = Upload { name: "a.txt", content, sender: "someone", expires_at: Moment.epoch() }
      state.uploads.put("other", upload)
    } else {
      state.files.put("other", File { name: "a.txt", content, received_at: Moment.epoch() })
    }
  })

  expect may_add == if content is [piece] { piece.id == "bye" } else { has_own_charge }
}

test "only officers change the rules, and a rule is never edited" {
  expect is_allowed(:officer, state => put_rule(edit state, "worm"))
  expect not is_allowed(:staff, state => put_rule(edit state, "worm"))
  expect not is_allowed(:officer, state => put_rule(edit state, "evil"))
}

test "changed rules get a new version" {
  expect not is_allowed(:officer, state => state.rulebook.put("worm", forbid("WORM")))
  expect not is_allowed(:officer, state => state.rulebook.remove("evil"))
  expect not is_allowed(:officer, state => state.rules_version = 0)
}

fn screen(edit state: State, id: Str, rules_version: Int, caught_by: [Str]) {
  findings = caught_by.map(rule => screener.Finding { rule, reason: :forbidden, matches: [] })
  expect state.files.update(id, stored => {
    report = Report { sha256: stored.content[0].sha256, leading_bytes: "", findings }
    stored.screening = Screening { rules_version, report }
  })
}

test "a screening is saved only for the current rules" {
  version = each(0..=2)
  expect is_allowed(:staff, state => screen(edit state, "new", version, [])) == (version == 1)
}

test "only a rename puts a screening out of date by itself, and it keeps the report" {
  (is_renamed, caught_by) = (each(true, false), each([], ["evil"]))
  may_outdate = is_allowed(:staff, state => {
    if is_renamed {
      change_file(edit state, it => it.rename("a.exe", was_downloaded: true))
    }

    screen(edit state, "clean", no_version, caught_by)
  })

  expect may_outdate == (is_renamed and caught_by.is_empty())
}

fn record_download(edit state: State, id: Str, name: Str) {
  state.downloads.put((id, name), Downloader {
    name,
    first_at: Moment.epoch(),
    last_at: Moment.epoch(),
    downloaded_as: [state.files.get(id)?.name else "gone.txt"],
  })
}

test "only a released file is downloaded, and that's never forgotten" {
  expect is_allowed(:staff, state => record_download(edit state, "clean", "sam"))
  id = each("bad", "new", "missing")
  expect not is_allowed(:admin, state => record_download(edit state, id, "sam"))
  expect not is_allowed(:admin, state => state.downloads.remove(("clean", "ann")))
}

// Returns whether Sam may turn his record of a download an hour ago into `now`.
fn may_rewrite_download(now: Downloader) -> Bool {
  var before = sample(), tx = sams_change(:staff, Moment.epoch() + 1h)
  record_download(edit before, "clean", "sam")
  var after = copy before
  after.downloads.put(("clean", "sam"), now)
  saved_state.run_rules(before, after, edit tx)
  tx.broken_rule is none
}

test "a second download is recorded as it happens, and keeps the member's name and first time" {
  again = Downloader {
    name: "sam",
    first_at: Moment.epoch(),
    last_at: Moment.epoch() + 1h,
    downloaded_as: ["a.txt"],
  }

  expect may_rewrite_download(again)
  expect not may_rewrite_download(Downloader { ..again, name: "ann" })
  expect not may_rewrite_download(Downloader { ..again, first_at: again.last_at })
  expect not may_rewrite_download(Downloader { ..again, last_at: again.last_at + 1h })
}

test "a download adds the file's name to those that its member got" {
  earlier: List<Text> = each([], ["a.txt", "b.txt"], ["b.txt"])
  names: List<Text> = each([], ["a.txt"], ["b.txt"], ["a.txt", "b.txt"], ["b.txt", "a.txt"])
  var before = sample(), tx = sams_change(:staff, Moment.epoch() + 1h)
  record = Downloader {
    name: "sam",
    first_at: Moment.epoch(),
    last_at: Moment.epoch(),
    downloaded_as: earlier,
  }

  before.downloads.put(("clean", "sam"), record)
  var after = copy before
  after.downloads.put(("clean", "sam"), Downloader {
    ..record,
    last_at: tx.now,
    downloaded_as: names,
  })

  saved_state.run_rules(before, after, edit tx)
  expect (tx.broken_rule is none)
    == (names.join(" ") == match earlier.size {
      0 => "a.txt"
      1 => "b.txt a.txt"
      else => "a.txt b.txt"
    })
}

test "a download is recorded for its member, as it happens" {
  expect not is_allowed(:admin, state => record_download(edit state, "clean", "bo"))
  backdated = Downloader {
    name: "sam",
    first_at: Moment.epoch() - 1h,
    last_at: Moment.epoch(),
    downloaded_as: ["a.txt"],
  }

  expect not is_allowed(:admin, state => state.downloads.put(("clean", "sam"), backdated))
}

test "only officers change the exceptions" {
  role = each(Role.all)
  exception = Exception { reason: "harmless", granted_by: "sam", granted_at: Moment.epoch() }
  may_grant = is_allowed(role, state => state.exceptions.put(("evil", "hash"), exception))
  expect may_grant == (role != :staff)
}

test "only officers delete files, and never one that was downloaded" {
  expect is_allowed(:officer, state => state.files.remove("bad"))
  expect not is_allowed(:staff, state => state.files.remove("bad"))
  expect not is_allowed(:officer, state => state.files.remove("clean"))
}

const someones_line = Line { lane: :direct, sender: "someone" }

// The same for an officer's change that ends with this many scans in a line, and no sweep.
fn is_allowed_with_scans(
  count: Int,
  line: Line = someones_line,
  make_edit: fn(edit State),
) -> Bool {
  var before = sample(), tx = saved_state.fake_tx("olga", Moment.epoch(), role: Role.officer.rank)
  screen(edit before, "new", 1, [])
  for _ in 0..count { line.add_job(edit tx, "a file") }

  var after = copy before
  make_edit(edit after)
  saved_state.run_rules(before, after, edit tx)
  tx.broken_rule is none
}

test "an out-of-date file is queued, or has a sweep coming" {
  expect is_allowed_with_scans(0, state => state.files.remove("bad"))
  expect not is_allowed_with_scans(0, state => put_rule(edit state, "worm"))
  expect not is_allowed_with_scans(1, state => state.files.put("other", file("a.txt", "bye")))
}

fn any_line() -> Line {
  Line { lane: each(queues.Lane.all), sender: each("someone", "another") }
}

test "there's a job for each queued file, in its own sender's line" {
  (count, line, jobs_line) = (each(0..=3), any_line(), any_line())
  is_enough = is_allowed_with_scans(count, jobs_line, state => {
    for id in ["a", "b"] { state.files.put(id, File { ..file("a.txt", "bye"), line }) }
  })

  expect is_enough == (count >= 2 and line == jobs_line and line.sender == "someone")
}
