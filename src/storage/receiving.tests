import tasks
import server/scenarios { anonymous, count_files_containing, main_host, power_loss, start }
import ../desk {
  begin_upload, bytes_in_vault, fetch, log_in, piece_path, put_piece, settled_status, with_server,
}

test "a body that's refused or repeated isn't kept" with scenarios {
  with_server(() => {
    start(["SENDER_QUOTA=30"])
    upload = begin_upload()
    for _ in 0..2 { expect put_piece(upload, 0, "my letter").status() == 204 }

    expect count_files_containing("my letter") == 1
    expect put_piece(upload, 0, "other one").status() == 409
    expect anonymous().post("/files?name=a.txt", "other one".repeat(3), :text).status() == 403
    expect count_files_containing("other one") == 0
  })
}

test "whatever fails, an accepted file has its bytes, and no others outlast a restart"
    with scenarios {
  set_time_limit(5m)
  with_server(() => {
    root = log_in("root")
    reply = simulate(() => anonymous().post("/files?name=a.txt", "my letter", :text))
    start([])

    listed = root.get("/files")
    expect count_files_containing("my letter") == listed.int_at("items.size")
    if reply.end is :status(202) { expect listed.text_at("items.0.id") == reply.text_at("id") }
    if listed.int_at("items.size") == 1 {
      id = listed.text_at("items.0.id")
      expect settled_status(root, id) == "released" and fetch(root, id).body == "my letter"
    }
  })
}

type Way = whole | next_piece

// Gets ready to send a body, and returns the method and the path for it.
fn Way.route(self) -> (Text, Text) {
  match self {
    :whole => ("POST", "/files?name=a.txt")
    :next_piece => ("PUT", piece_path(begin_upload(), 0))
  }
}

type Units = Int where 0 <= it <= 3
data Stall { way: Way, sent: Units }
type Stalls = List<Stall> where it.size <= 5

// Sends the start of a longer body, and leaves the connection open.
fn Stall.begin(self, connection: Str, unit: Str) {
  (method, path) = @way.route()
  head = "{method} {path} HTTP/1.1\r\nhost: localhost\r\ncontent-length: 1000000\r\n\r\n"
  scenarios.connect_to(connection, scenarios.port)
  _ = scenarios.write(connection, head + unit.repeat(@sent), 100ms)
}

test "the server holds no file open while it waits for a sender" (stalls: Stalls) with scenarios {
  set_time_limit(5m)
  with_server(() => {
    scenarios.wait(1s)
    open_at_rest = main_host().edit_disk(disk => disk.open_count())
    for number, stall in stalls { stall.begin("sender {number}", "x".repeat(85_000)) }

    expect main_host().edit_disk(disk => disk.open_count()) == open_at_rest
  })
}

test "bodies that are still arriving count against the quota" with scenarios {
  with_server(() => {
    start(["SENDER_QUOTA=250000"])
    for number in 0..5 {
      Stall { way: :whole, sent: 1 }.begin("{number}", "x".repeat(100_000))
    }

    expect bytes_in_vault() == 200_000
  })
}

type Move = stall(Stall) | hang_up | send(Way, Units) | repeat_piece | restart
type Moves = List<Move> where it.size <= 10

const small_quota = 4

// What one sender has on the disk. Each stalled body has its connection's name and its size.
data Usage { kept: Int = 0, stalled: List<(Text, Int)> = [], last_piece: (Text, Text)? = none }

fn Usage.total(self) -> Int { @kept + @stalled.sum(((_, size)) => size) }

fn Usage.make(edit self, move: Move, connection: Str) {
  match move {
    :stall(stall) => {
      stall.begin(connection, "x")
      if @total() + stall.sent <= small_quota { @stalled.push((connection, stall.sent)) }
    }
    :hang_up => if @stalled.pop() is some((name, _)) { scenarios.close(name) }
    :send(way, size) => {
      (method, path) = way.route()
      body = "x".repeat(size)
      reply = anonymous().call(method, path, body, :text)
      if @total() + size > small_quota {
        expect reply.text_at("error") == "over_quota"
      } else {
        expect reply.status() == if way is :whole { 202 } else { 204 }
        @kept += size
        if way is :next_piece { @last_piece = (path, body) }
      }
    }
    :repeat_piece => if @last_piece is some((path, body)) {
      expect anonymous().put(path, body, :text).status() == 204
    }
    :restart => {
      power_loss()
      start([])
      @stalled.clear()
    }
  }
}

test "a sender never has more on the disk than their quota, and may use all of it" (moves: Moves)
    with scenarios {
  set_time_limit(5m)
  with_server(() => {
    start(["SENDER_QUOTA={small_quota}"])
    var usage = Usage {}
    for number, move in [Move.send(:next_piece, 2)] + moves + [Move.repeat_piece] {
      usage.make(move, "sender {number}")
      scenarios.wait(100ms)
      expect bytes_in_vault() == usage.total()
    }
  })
}

test "bodies that arrive at once may fill the quota between them" with scenarios {
  with_server(() => {
    start(["SENDER_QUOTA=3000"])
    sender = anonymous().with_slow_body(each(0s, 1s))
    replies = tasks.map_index(3, _ => sender.post("/files?name=a.txt", "x".repeat(1_000), :text))
    expect replies.all(reply => reply.status() == 202)
    expect sender.post("/files?name=a.txt", "x", :text).text_at("error") == "over_quota"
    expect bytes_in_vault() == 3_000
  })
}

// Neither copy is a repeat when it begins, so both are stored, and one has to be erased.
test "of two copies of a piece that arrive at once, one is kept" with scenarios {
  with_server(() => {
    id = begin_upload()
    bodies = ["my letter", each("my letter", "other one")]
    sender = anonymous().with_slow_body(1s)
    replies = tasks.map_index(2, at => put_piece(id, 0, bodies[at], sender).status())
    expect replies.sorted() == [204, if bodies[0] == bodies[1] { 204 } else { 409 }]
    expect bytes_in_vault() == 9
  })
}
