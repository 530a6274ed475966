// Starts on a store that's missing or older, which is what the marks are for.
import server/scenarios { anonymous, count_files_containing, main_host, power_loss, start }
import ../desk {
  begin_upload, bytes_in_vault, fetch, finish_upload, log_in, put_piece, send, settled_status,
  with_server,
}

type SavedFiles = List<(Text, List<u8>)>

fn is_in_store(path: Str) -> Bool { path.contains("data/state") }

// Cuts the power, and takes the store's files off the disk.
fn take_store() -> SavedFiles {
  power_loss()
  main_host().edit_disk(disk => {
    store = disk.files.filter_map((path, bytes) => {
      if is_in_store(path) { (copy path, copy bytes) } else { none }
    })

    expect not store.is_empty()
    disk.files.retain((path, _) => not is_in_store(path))
    store
  })
}

fn start_on(store: SavedFiles) {
  for (path, bytes) in store { scenarios.write_file(path, bytes) }

  start([])
}

test "a start without the store erases no file" with scenarios {
  with_server(() => {
    id = send("a.txt", "my letter")
    store = take_store()
    start([])
    expect count_files_containing("my letter") == 1

    _ = take_store()
    start_on(store)
    root = log_in("root")
    expect settled_status(root, id) == "released" and fetch(root, id).body == "my letter"
  })
}

// Runs on the backup for a minute, and then goes back to the newer store.
fn try_backup(backup: SavedFiles) {
  newer = take_store()
  start_on(backup)
  scenarios.wait(1m)
  _ = take_store()
  start_on(newer)
}

test "a backup from between a file's pieces erases none of them, even a day later" with scenarios {
  with_server(() => {
    id = begin_upload(["first"])
    _ = begin_upload(["first"])
    backup = take_store()
    start_on(backup)
    expect put_piece(id, 1, "second").status() == 204
    expect finish_upload(id, 11).status() == 202
    scenarios.wait(25h, jumps: 10)
    expect bytes_in_vault() == 11

    try_backup(backup)
    expect fetch(log_in("root"), id).body == "firstsecond"
  })
}

type Event =
  | whole_file
  | file_in_pieces
  | unfinished_upload
  | foreign_file
  | foreign_folder
  | backup

type Events = List<Event> where it.size <= 6

// Returns whether it put `text` in the pieces' folder.
fn happen(event: Event, number: Int, text: Str) -> Bool {
  match event {
    :whole_file => _ = send("a.txt", text)
    :file_in_pieces => _ = desk.send_in_pieces("a.txt", [text])
    :unfinished_upload => _ = begin_upload([text])
    :foreign_file => scenarios.write_file("data/pieces/{number.hex(32)}", text)
    :foreign_folder => scenarios.write_file("data/pieces/lost+found/{number}", text)
    :backup => return false
  }

  true
}

test "whichever store it starts on, nothing is erased that was accepted or isn't the server's" (
  events: Events,
) with scenarios {
  set_time_limit(5m)
  with_server(() => {
    var kept = List<Text>(), stores: List<SavedFiles> = [[]]
    for number, event in events {
      text = "contents {number}"
      if happen(event, number, text) { kept.push(text) }
      if event is :backup {
        stores.push(take_store())
        start_on(stores[stores.size - 1])
      }
    }

    stores.push(take_store())
    for store in stores {
      start_on(store)
      scenarios.wait(1m)
      for text in kept { expect count_files_containing(text) == 1 }

      _ = take_store()
    }
  })
}

// One of two senders' next steps, or something that happens between them.
type Step = piece(Bool) | finish(Bool) | wrong_finish(Bool) | backup | half_a_day
type Steps = List<Step> where it.size <= 8

data Sent { id: Text, pieces: List<Text>, is_accepted: Bool = false }

fn Sent.size(self) -> Int { @pieces.sum(piece => piece.size) }

test "whichever stores it runs on later, just the uploads that were never finished are erased" (
  steps: Steps,
) with scenarios {
  set_time_limit(5m)
  with_server(() => {
    var all = ["a", "b"].map(text => Sent {
      id: begin_upload(["start of {text}"]),
      pieces: ["start of {text}"],
    })

    var backups = List<SavedFiles>()
    for number, step in [Step.backup] + steps + [Step.finish(true)] {
      match step {
        :piece(is_first) => {
          edit sent = all[if is_first { 0 } else { 1 }]
          text = "contents {number}."
          reply = put_piece(sent.id, sent.pieces.size, text)
          if reply.status() == 204 { sent.pieces.push(text) }
        }
        :finish(is_first) | :wrong_finish(is_first) => {
          edit sent = all[if is_first { 0 } else { 1 }]
          size = sent.size() + if step is :finish(_) { 0 } else { 1 }
          if finish_upload(sent.id, size).status() == 202 { sent.is_accepted = true }
        }
        :backup => {
          backups.push(take_store())
          start_on(backups[backups.size - 1])
        }
        :half_a_day => scenarios.wait(13h, jumps: 5)
      }
    }

    newer = take_store()
    scenarios.move_clock(25h)
    for store in backups + [newer] {
      start_on(store)
      scenarios.wait(1m)
      _ = take_store()
    }

    for sent in all {
      for text in sent.pieces {
        expect count_files_containing(text) == if sent.is_accepted { 1 } else { 0 }
      }
    }
  })
}

test "whatever fails, a file that was accepted outlasts a start on an older store" with scenarios {
  set_time_limit(5m)
  is_whole = each(false, true)
  with_server(() => {
    id = begin_upload(["first"])
    backup = take_store()
    start_on(backup)
    reply = simulate(() => {
      if is_whole {
        return anonymous().post("/files?name=a.txt", "firstsecond", :text)
      }

      _ = put_piece(id, 1, "second")
      finish_upload(id, 11)
    })

    // Only an accepted file has to be safe before the server has run on its own store again.
    if reply.end is not :status(202) {
      start([])
      scenarios.wait(1m)
    }

    power_loss()
    scenarios.move_clock(25h)
    try_backup(backup)
    scenarios.wait(1m)
    root = log_in("root")
    listed = root.get("/files")
    if listed.int_at("items.size") == 0 {
      expect reply.end is not :status(202) and bytes_in_vault() == 0
    } else {
      expect fetch(root, listed.text_at("items.0.id")).body == "firstsecond"
      expect bytes_in_vault() == 11
    }
  })
}
