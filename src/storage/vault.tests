import tasks
import server/scenarios { anonymous, count_files_containing, main_host, power_loss, start }
import ../desk {
  begin_upload, fetch, finish_upload, log_in, piece_path, put_piece, send, settled_status,
  with_server,
}

test "a body that's refused or repeated isn't kept" with scenarios {
  with_server(() => {
    start(["SENDER_QUOTA=30"])
    upload = begin_upload()
    for _ in 0..2 { expect put_piece(upload, 0, "my letter").status() == 204 }

    expect count_files_containing("my letter") == 1
    expect put_piece(upload, 0, "other one").status() == 409
    expect anonymous().post("/files?name=a.txt", "other one".repeat(3), :text).status() == 403
    expect count_files_containing("other one") == 0
  })
}

test "whatever fails, an accepted file has its bytes, and no others outlast a restart"
    with scenarios {
  set_time_limit(5m)
  with_server(() => {
    root = log_in("root")
    reply = simulate(() => anonymous().post("/files?name=a.txt", "my letter", :text))
    start([])

    listed = root.get("/files")
    expect count_files_containing("my letter") == listed.int_at("items.size")
    if reply.end is :status(202) { expect listed.text_at("items.0.id") == reply.text_at("id") }
    if listed.int_at("items.size") == 1 {
      id = listed.text_at("items.0.id")
      expect settled_status(root, id) == "released" and fetch(root, id).body == "my letter"
    }
  })
}

type Way = whole | next_piece

// Gets ready to send a body, and returns the method and the path for it.
fn Way.route(self) -> (Text, Text) {
  match self {
    :whole => ("POST", "/files?name=a.txt")
    :next_piece => ("PUT", piece_path(begin_upload(), 0))
  }
}

type Units = Int where 0 <= it <= 3
data Stall { way: Way, sent: Units }
type Stalls = List<Stall> where it.size <= 5

// Sends the start of a longer body, and leaves the connection open.
fn Stall.begin(self, connection: Str, unit: Str) {
  (method, path) = @way.route()
  head = "{method} {path} HTTP/1.1\r\nhost: localhost\r\ncontent-length: 1000000\r\n\r\n"
  scenarios.connect_to(connection, scenarios.port)
  _ = scenarios.write(connection, head + unit.repeat(@sent), 100ms)
}

test "the server holds no file open while it waits for a sender" (stalls: Stalls) with scenarios {
  set_time_limit(5m)
  with_server(() => {
    scenarios.wait(1s)
    open_at_rest = main_host().edit_disk(disk => disk.open_count())
    for number, stall in stalls { stall.begin("sender {number}", "x".repeat(85_000)) }

    expect main_host().edit_disk(disk => disk.open_count()) == open_at_rest
  })
}

fn bytes_in_vault() -> Int {
  main_host().edit_disk(disk => {
    disk.files
      .map((path, bytes) => if path.contains("data/pieces/") { bytes.size } else { 0 })
      .sum()
  })
}

test "bodies that are still arriving count against the quota" with scenarios {
  with_server(() => {
    start(["SENDER_QUOTA=250000"])
    for number in 0..5 {
      Stall { way: :whole, sent: 1 }.begin("{number}", "x".repeat(100_000))
    }

    expect bytes_in_vault() == 200_000
  })
}

type Move = stall(Stall) | hang_up | send(Way, Units) | repeat_piece | restart
type Moves = List<Move> where it.size <= 10

const small_quota = 4

// What one sender has on the disk. Each stalled body has its connection's name and its size.
data Usage { kept: Int = 0, stalled: List<(Text, Int)> = [], last_piece: (Text, Text)? = none }

fn Usage.total(self) -> Int { @kept + @stalled.sum(((_, size)) => size) }

fn Usage.make(edit self, move: Move, connection: Str) {
  match move {
    :stall(stall) => {
      stall.begin(connection, "x")
      if @total() + stall.sent <= small_quota { @stalled.push((connection, stall.sent)) }
    }
    :hang_up => if @stalled.pop() is some((name, _)) { scenarios.close(name) }
    :send(way, size) => {
      (method, path) = way.route()
      body = "x".repeat(size)
      reply = anonymous().call(method, path, body, :text)
      if @total() + size > small_quota {
        expect reply.text_at("error") == "over_quota"
      } else {
        expect reply.status() == if way is :whole { 202 } else { 204 }
        @kept += size
        if way is :next_piece { @last_piece = (path, body) }
      }
    }
    :repeat_piece => if @last_piece is some((path, body)) {
      expect anonymous().put(path, body, :text).status() == 204
    }
    :restart => {
      power_loss()
      start([])
      @stalled.clear()
    }
  }
}

test "a sender never has more on the disk than their quota, and may use all of it" (moves: Moves)
    with scenarios {
  set_time_limit(5m)
  with_server(() => {
    start(["SENDER_QUOTA={small_quota}"])
    var usage = Usage {}
    for number, move in [Move.send(:next_piece, 2)] + moves + [Move.repeat_piece] {
      usage.make(move, "sender {number}")
      scenarios.wait(100ms)
      expect bytes_in_vault() == usage.total()
    }
  })
}

test "bodies that arrive at once may fill the quota between them" with scenarios {
  with_server(() => {
    start(["SENDER_QUOTA=3000"])
    sender = anonymous().with_slow_body(each(0s, 1s))
    replies = tasks.map_index(3, _ => sender.post("/files?name=a.txt", "x".repeat(1_000), :text))
    expect replies.all(reply => reply.status() == 202)
    expect sender.post("/files?name=a.txt", "x", :text).text_at("error") == "over_quota"
    expect bytes_in_vault() == 3_000
  })
}

// Neither copy is a repeat when it begins, so both are stored, and one has to be erased.
test "of two copies of a piece that arrive at once, one is kept" with scenarios {
  with_server(() => {
    id = begin_upload()
    bodies = ["my letter", each("my letter", "other one")]
    sender = anonymous().with_slow_body(1s)
    replies = tasks.map_index(2, at => put_piece(id, 0, bodies[at], sender).status())
    expect replies.sorted() == [204, if bodies[0] == bodies[1] { 204 } else { 409 }]
    expect bytes_in_vault() == 9
  })
}

type SavedFiles = List<(Text, List<u8>)>

fn is_in_store(path: Str) -> Bool { path.contains("data/state") }

// Cuts the power, and takes the store's files off the disk.
fn take_store() -> SavedFiles {
  power_loss()
  main_host().edit_disk(disk => {
    store = disk.files.filter_map((path, bytes) => {
      if is_in_store(path) { (copy path, copy bytes) } else { none }
    })

    expect not store.is_empty()
    disk.files.retain((path, _) => not is_in_store(path))
    store
  })
}

fn start_on(store: SavedFiles) {
  for (path, bytes) in store { scenarios.write_file(path, bytes) }

  start([])
}

test "a start without the store erases no file" with scenarios {
  with_server(() => {
    id = send("a.txt", "my letter")
    store = take_store()
    start([])
    expect count_files_containing("my letter") == 1

    _ = take_store()
    start_on(store)
    root = log_in("root")
    expect settled_status(root, id) == "released" and fetch(root, id).body == "my letter"
  })
}

// Runs on the backup for a minute, and then goes back to the newer store.
fn try_backup(backup: SavedFiles) {
  newer = take_store()
  start_on(backup)
  scenarios.wait(1m)
  _ = take_store()
  start_on(newer)
}

test "a backup from between a file's pieces erases none of them, even a day later" with scenarios {
  with_server(() => {
    id = begin_upload(["first"])
    _ = begin_upload(["first"])
    backup = take_store()
    start_on(backup)
    expect put_piece(id, 1, "second").status() == 204
    expect finish_upload(id, 11).status() == 202
    scenarios.wait(25h, jumps: 10)
    expect bytes_in_vault() == 11

    try_backup(backup)
    expect fetch(log_in("root"), id).body == "firstsecond"
  })
}

type Event =
  | whole_file
  | file_in_pieces
  | unfinished_upload
  | foreign_file
  | foreign_folder
  | backup

type Events = List<Event> where it.size <= 6

// Returns whether it put `text` in the pieces' folder.
fn happen(event: Event, number: Int, text: Str) -> Bool {
  match event {
    :whole_file => _ = send("a.txt", text)
    :file_in_pieces => _ = desk.send_in_pieces("a.txt", [text])
    :unfinished_upload => _ = begin_upload([text])
    :foreign_file => scenarios.write_file("data/pieces/{number.hex(32)}", text)
    :foreign_folder => scenarios.write_file("data/pieces/lost+found/{number}", text)
    :backup => return false
  }

  true
}

test "whichever store it starts on, nothing is erased that was accepted or isn't the server's" (
  events: Events,
) with scenarios {
  set_time_limit(5m)
  with_server(() => {
    var kept = List<Text>(), stores: List<SavedFiles> = [[]]
    for number, event in events {
      text = "contents {number}"
      if happen(event, number, text) { kept.push(text) }
      if event is :backup {
        stores.push(take_store())
        start_on(stores[stores.size - 1])
      }
    }

    stores.push(take_store())
    for store in stores {
      start_on(store)
      scenarios.wait(1m)
      for text in kept { expect count_files_containing(text) == 1 }

      _ = take_store()
    }
  })
}

// One of two senders' next steps, or something that happens between them.
type Step = piece(Bool) | finish(Bool) | wrong_finish(Bool) | backup | half_a_day
type Steps = List<Step> where it.size <= 8

data Sent { id: Text, pieces: List<Text>, is_accepted: Bool = false }

fn Sent.size(self) -> Int { @pieces.sum(piece => piece.size) }

test "whichever stores it runs on later, just the uploads that were never finished are erased" (
  steps: Steps,
) with scenarios {
  set_time_limit(5m)
  with_server(() => {
    var all = ["a", "b"].map(text => Sent {
      id: begin_upload(["start of {text}"]),
      pieces: ["start of {text}"],
    })

    var backups = List<SavedFiles>()
    for number, step in [Step.backup] + steps + [Step.finish(true)] {
      match step {
        :piece(is_first) => {
          edit sent = all[if is_first { 0 } else { 1 }]
          text = "contents {number}."
          reply = put_piece(sent.id, sent.pieces.size, text)
          if reply.status() == 204 { sent.pieces.push(text) }
        }
        :finish(is_first) | :wrong_finish(is_first) => {
          edit sent = all[if is_first { 0 } else { 1 }]
          size = sent.size() + if step is :finish(_) { 0 } else { 1 }
          if finish_upload(sent.id, size).status() == 202 { sent.is_accepted = true }
        }
        :backup => {
          backups.push(take_store())
          start_on(backups[backups.size - 1])
        }
        :half_a_day => scenarios.wait(13h, jumps: 5)
      }
    }

    newer = take_store()
    scenarios.move_clock(25h)
    for store in backups + [newer] {
      start_on(store)
      scenarios.wait(1m)
      _ = take_store()
    }

    for sent in all {
      for text in sent.pieces {
        expect count_files_containing(text) == if sent.is_accepted { 1 } else { 0 }
      }
    }
  })
}

test "whatever fails, a file that was accepted outlasts a start on an older store" with scenarios {
  set_time_limit(5m)
  is_whole = each(false, true)
  with_server(() => {
    id = begin_upload(["first"])
    backup = take_store()
    start_on(backup)
    reply = simulate(() => {
      if is_whole {
        return anonymous().post("/files?name=a.txt", "firstsecond", :text)
      }

      _ = put_piece(id, 1, "second")
      finish_upload(id, 11)
    })

    // Only an accepted file has to be safe before the server has run on its own store again.
    if reply.end is not :status(202) {
      start([])
      scenarios.wait(1m)
    }

    power_loss()
    scenarios.move_clock(25h)
    try_backup(backup)
    scenarios.wait(1m)
    root = log_in("root")
    listed = root.get("/files")
    if listed.int_at("items.size") == 0 {
      expect reply.end is not :status(202) and bytes_in_vault() == 0
    } else {
      expect fetch(root, listed.text_at("items.0.id")).body == "firstsecond"
      expect bytes_in_vault() == 11
    }
  })
}
