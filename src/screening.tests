import server/jobs { Queue }
import server/scenarios { TestClient, becomes_true, wait }
import ./screener { Report }
import ./checks
import ./state { Charge, Piece, Rule }
import ./desk { forbid, hire, send, settled_status, try_to_forbid, with_server }

test "an upload that hits a rule is quarantined, and only officers see the offsets" with scenarios {
  with_server(() => {
    (olga, sam) = (hire("olga", "officer"), hire("sam", "staff"))
    rule = forbid(olga, ["EVIL"])
    expect settled_status(sam, send("good.txt", "hello")) == "released"
    expect settled_status(sam, send("empty.txt", "")) == "released"

    bad = send("bad.txt", "an EVIL, EVIL file")
    expect settled_status(sam, bad) == "quarantined"
    evidence = olga.get("/files/{bad}/evidence")
    expect evidence.text_at("findings.0.rule") == rule
    expect evidence.json_at("findings.0.matches") == `[{"pattern":0,"count":2,"offsets":[3,9]}]`
    expect sam.get("/files/{bad}/evidence").status() == 403
  })
}

test "a disguised upload is quarantined" with scenarios {
  with_server(() => {
    olga = hire("olga", "officer")
    _ = desk.require_type(olga, "exe", "MZ")
    expect settled_status(olga, send("setup.exe", "MZ!")) == "released"

    id = send("photo.jpg", "MZ!")
    expect settled_status(olga, id) == "quarantined"
    evidence = olga.get("/files/{id}/evidence")
    expect evidence.text_at("findings.0.reason") == "disguised"
    expect evidence.text_at("leading_bytes") == "4d5a21"
  })
}

fn empty_file(name: Str) -> File {
  File {
    name,
    content: [],
    received_at: Moment.epoch(),
    line: Line { lane: :direct, sender: "unknown" },
  }
}

fn put_type_rule(edit state: State, id: Str, extension: Str) {
  looks_for =
    checks.Check.file_type(checks.FileType { starts_with: ["25"], extensions: [extension] })
  state.rulebook.put(id, Rule {
    name: "rule",
    looks_for,
    added_by: "olga",
    added_at: Moment.epoch(),
  })

  state.rules_version += 1
}

type Mismatch = rule_added | rule_removed | rule_replaced | other_name | renamed | other_bytes

test "a scan is saved only for its own file and rules, and otherwise the file is queued again" {
  var state = State {}, tx = saved_state.fake_tx("", Moment.epoch())
  put_type_rule(edit state, "type", "pdf")
  state.files.insert("a", empty_file("a.pdf"))
  found = Verdict(Frozen.of(Judge(state.list_checks())), empty_file("a.pdf"))

  var matching = copy state
  if each(false, true) {
    expect matching.files.update(
      "a",
      file => file.rename("b.PDF", was_downloaded: each(false, true)),
    )
  }

  save(edit matching, edit tx, "a", found)
  expect matching.files.get("a") is some(saved)
    and saved.line is none
    and matching.status(saved) is :quarantined

  match each(Mismatch.all) {
    :rule_added => put_type_rule(edit state, "other", "doc")
    :rule_removed => state.rulebook.remove("type")
    :rule_replaced => put_type_rule(edit state, "type", "doc")
    :other_name => state.files.put("a", empty_file("a.txt"))
    :renamed => expect state.files.update("a", file => file.rename("a.txt", was_downloaded: false))
    :other_bytes => state.files.put("a", File {
      ..empty_file("a.pdf"),
      content: [Piece { id: "p", size: 1, sha256: "" }],
    })
  }

  save(edit state, edit tx, "a", found)
  expect state.files.get("a") is some(file)
    and file.screening is none
    and file.line?.lane == some(:follow_up)
  expect FollowUpScans {}.count_for(tx, "unknown") == 1
}

fn count(member: TestClient, status: Str) -> Int {
  member.get("/files?status={status}&limit=200").int_at("items.size")
}

test "all stored files are screened again when a rule is added or removed" with scenarios {
  set_time_limit(120s)
  with_server(() => {
    olga = hire("olga", "officer")
    for number in 0..sweep_batch + 5 { _ = send("bad.txt", "WORM {number}") }

    _ = send("good.txt", "hello")
    expect becomes_true(1m, () => count(olga, "released") == sweep_batch + 6)

    rule = forbid(olga, ["WORM"])
    expect becomes_true(1m, () => count(olga, "pending") == 0)
    expect count(olga, "quarantined") == sweep_batch + 5 and count(olga, "released") == 1

    expect olga.delete("/rules/{rule}").status() == 204
    expect becomes_true(1m, () => count(olga, "released") == sweep_batch + 6)
  })
}

test "whatever fails, every file ends up judged by the rules that were saved" with scenarios {
  set_time_limit(5m)
  with_server(() => {
    root = desk.log_in("root")
    _ = settled_status(root, send("old.txt", "a WORM"))
    simulate(() => {
      _ = tasks.all(
        () => try_to_forbid(root, ["WORM"]),
        () => scenarios.anonymous().post("/files?name=new.txt", "WORM too", :text),
      )
      wait(1s)
    })

    expect becomes_true(15m, () => count(root, "pending") == 0)
    has_rule = root.get("/rules").int_at("items.size") == 1
    expect count(root, if has_rule { "released" } else { "quarantined" }) == 0
  })
}

test "a sweep takes fewer files at a time if they're full of evidence" {
  var state = State { rules_version: 2 }, tx = saved_state.fake_tx("", Moment.epoch())
  matches = List.filled_by(16, pattern => screener.Match { pattern, count: 1, offsets: [0] })
  findings =
    List.filled_by(2_000, rule => screener.Finding { rule: "{rule}", reason: :forbidden, matches })
  screening = Screening {
    rules_version: 1,
    report: Report { sha256: "", leading_bytes: "", findings },
  }

  for id in ["a", "b"] {
    state.files.insert(id, File { name: "a.txt", content: [], received_at: tx.now, screening })
  }

  for batches in 1..=2 {
    sweep(edit state, edit tx)
    expect FollowUpScans {}.count_for(tx, "unknown") == batches
    expect Sweeps {}.count_for(tx, sweep_owner) == batches
  }
}

// Adds a file, and screens it.
fn store_file(edit state: State, id: Str, sender: Str) {
  var tx = saved_state.fake_tx("", Moment.epoch())
  state.charges.insert(id, Charge { sender, size: 0 })
  state.files.insert(id, empty_file("a.txt"))
  queue(edit state, edit tx, id, :direct)
  save(edit state, edit tx, id, Verdict(Frozen.of(Judge([])), empty_file("a.txt")))
}

test "a sweep comes to a small sender's file at once, however many a stranger has" {
  var state = State {}, tx = saved_state.fake_tx("", Moment.epoch())
  for number in 0..3 * sweep_batch { store_file(edit state, number.zero_pad(3), "stranger") }

  state.rules_version += each(0, 1)  // An earlier sweep may not have ended.
  store_file(edit state, each("", "150 and a half", "last"), "another")
  state.rules_version += 1
  sweep(edit state, edit tx)
  expect FollowUpScans {}.count_for(tx, "another") == 1
}

test "entries weigh on a sweep too, even with no matches" {
  path = Frozen.of(List.filled_by(3, depth => "{depth}.zip"))
  entry = Frozen.of(screener.CaughtEntry { path, reason: :not_as_named, matches: [] })
  finding = Finding { rule: "a", reason: :inside, matches: [], entries: List.filled(10, entry) }
  report = Report { sha256: "", leading_bytes: "", findings: List.filled(400, finding) }
  expect weigh(File { ..empty_file("a.zip"), screening: Screening { rules_version: 1, report } })
    >= sweep_weight
}

type Arrival = whole | in_pieces | empty

// Returns the request that will hand a file in.
fn Arrival.last_call(self, sender: TestClient) -> scenarios.Call {
  match self {
    :whole => sender.new_request("POST", "/files?name=a.txt", "hello", :text)
    :in_pieces => desk.finish_call(desk.begin_upload(["hello"], sender: sender), 5, sender)
    :empty => desk.finish_call(desk.begin_upload(sender: sender), 0, sender)
  }
}

// The ways for a file to become pending.
type Cause = arrived | renamed | rule_added

const backlog = 150

// DirectScans take no simulated time, so here they wait for a slow disk to save them.
test "however a stranger's files and another's came to be pending, the other doesn't wait for them"
    with scenarios {
  set_time_limit(5m)
  (arrival, cause) = (each(Arrival.all), each(Cause.all))
  desk.with_proxy(() => {
    root = desk.log_in("root")
    calls = List.filled_by(backlog, _ => arrival.last_call(desk.sender_at("10.0.0.1")))
    last_call = arrival.last_call(desk.sender_at("10.0.0.2"))
    if cause is :arrived { scenarios.set_disk_fault(:slow(100ms)) }
    ids = tasks.map_index(backlog, at => calls[at].send().text_at("id"))
    letter = last_call.send().text_at("id")
    if cause is not :arrived {
      expect becomes_true(1m, () => count(root, "pending") == 0)
      scenarios.set_disk_fault(:slow(100ms))
    }

    match cause {
      :arrived => {}
      :renamed => {
        _ = tasks.map_index(backlog, at => desk.set_name(root, ids[at], "a.doc"))
        _ = desk.set_name(root, letter, "a.doc")
      }
      :rule_added => _ = forbid(root, ["EVIL"])
    }

    while desk.status(root, letter) == "pending" { wait(10ms) }

    expect count(root, "pending") > backlog / 3
    expect becomes_true(5m, () => count(root, "pending") == 0)
  })
}
