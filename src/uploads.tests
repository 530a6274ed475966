import tasks
import server/scenarios {
  anonymous, becomes_true, checkpoint, count_files_containing, power_loss, start, wait,
}
import server/two_worlds
import ./desk {
  begin_upload, fetch, finish_upload, forbid, log_in, put_piece, send, settled_status, with_server,
}

test "a file that was accepted survives a power loss" with scenarios {
  with_server(() => {
    _ = send("letter.txt", "Dear Sir or Madam")
    power_loss()
    start([])
    expect count_files_containing("Dear Sir or Madam") == 1
  })
}

test "a file needs a plain name" with scenarios {
  with_server(() => {
    for query in ["", "?name=", "?name=..%2Fx", "?name=setup.exe."] {
      expect anonymous().post("/files{query}", "hello", :text).status() == 400
    }
  })
}

test "a pattern is found across pieces, even with a power loss between them" with scenarios {
  with_server(() => {
    root = log_in("root")
    rule = forbid(root, ["EVIL"])
    id = begin_upload()
    for number, piece in ["an EV", "", "I", "L file"] {
      expect put_piece(id, number, piece).status() == 204
      power_loss()
      start([])
    }

    expect fetch(root, id).status() == 404
    expect finish_upload(id, 12).status() == 202 and settled_status(root, id) == "quarantined"
    expect root.get("/files/{id}/evidence").json_at("findings.0.matches.0.offsets") == "[3]"

    // They're the same bytes as if they had come whole, so the same exception covers them.
    whole = send("b.txt", "an EVIL file")
    expect settled_status(root, whole) == "quarantined"
    expect desk.excuse(root, rule, whole).status() == 201
    expect fetch(root, id).body == "an EVIL file"
  })
}

test "pieces come in order, may be repeated, and can't follow the finish" with scenarios {
  with_server(() => {
    since = checkpoint()
    id = begin_upload()
    expect put_piece(id, 1, "b").text_at("error") == "out_of_order"
    for _ in 0..2 { expect put_piece(id, 0, "a").status() == 204 }

    expect put_piece(id, 0, "b").text_at("error") == "piece_differs"
    expect finish_upload(id, 2).text_at("error") == "wrong_size"
    expect not since.was_logged(id)
    for _ in 0..2 { expect finish_upload(id, 1).status() == 202 }

    expect put_piece(id, 1, "EVIL").status() == 404
  })
}

test "an upload that's finished with no pieces counts against its sender" with scenarios {
  with_server(() => {
    id = begin_upload()
    expect finish_upload(id, 0).status() == 202
    expect scenarios.stored_rows("charges").size == 1

    expect log_in("root").delete("/files/{id}").status() == 204
    expect scenarios.stored_rows("charges").is_empty()
  })
}

test "an upload counts as its pieces, or as one if it has none, until it expires" with scenarios {
  with_server(() => {
    id = begin_upload()
    count = each(0..=2)
    for number in 0..count { expect put_piece(id, number, "a").status() == 204 }

    expect scenarios.stored_rows("charges").size == max(count, 1)
    wait(25h, jumps: 10)
    expect scenarios.stored_rows("charges").is_empty()
  })
}

fn piece_of(text: Str) -> Piece {
  Piece { id: text, size: text.size, sha256: "hash of {text}" }
}

test "the limit on a file's size is on all of its pieces together" {
  var upload = Upload { name: "a.txt", sender: "someone", expires_at: Moment.epoch() }
  expect add_piece(edit upload, 0, piece_of("abc"), 5)
  expect add_piece(edit upload, 1, piece_of("def"), 5) fails error.Error { status: 413, .. }

  expect add_piece(edit upload, 1, piece_of("de"), 5)
}

test "an upload that isn't finished in a day is erased" with scenarios {
  with_server(() => {
    id = begin_upload()
    wait(23h, jumps: 10)
    expect put_piece(id, 0, "half a letter").status() == 204
    expect count_files_containing("half a letter") == 1
    wait(2h, jumps: 10)
    expect finish_upload(id, 13).status() == 404
    expect becomes_true(10m, () => count_files_containing("half a letter") == 0)
  })
}

test "whatever fails, a piece that races the finish is either screened or left out" with scenarios {
  set_time_limit(5m)
  with_server(() => {
    root = log_in("root")
    _ = forbid(root, ["EVIL"])
    id = begin_upload(["EV"])
    (late_piece, _) =
      simulate(() => tasks.all(() => put_piece(id, 1, "IL"), () => finish_upload(id, 2)))

    if finish_upload(id, 2).status() == 202 {
      expect late_piece.end is not :status(204)
      expect settled_status(root, id) == "released" and fetch(root, id).body == "EV"
    } else {
      expect finish_upload(id, 4).status() == 202 and settled_status(root, id) == "quarantined"
    }
  })
}

test "a finish may be repeated for a day, even if the file has been deleted" with scenarios {
  with_server(() => {
    id = begin_upload(["spam"])
    first = finish_upload(id, 4)
    if each(true, false) { expect log_in("root").delete("/files/{id}").status() == 204 }

    wait(23h, jumps: 10)
    again = finish_upload(id, 4)
    expect again.status() == 202 and again.body == first.body
    expect finish_upload(id, 5).status() == 404
    wait(2h, jumps: 10)
    expect finish_upload(id, 4).status() == 404
  })
}

type Fate = released | excused | downloaded | deleted

// The sender knows both files' ids and sizes, and tries them on every route.
test "a sender can't tell what became of their files" with scenarios {
  set_time_limit(5m)
  fate = each(Fate.all)
  two_worlds.run(with_server, worlds => {
    root = log_in("root")
    rule = forbid(root, ["EVIL"])
    in_pieces = desk.send_in_pieces("a.txt", ["EVIL WORM"])
    ids = [in_pieces, send("b.txt", "EVIL WORM")]
    for id in ids { expect settled_status(root, id) == "quarantined" }

    if fate is :downloaded { expect desk.excuse(root, rule, in_pieces).status() == 201 }
    _ = worlds.secretly(owner: root, outsiders: [anonymous()], () => match fate {
      :released => root.delete("/rules/{rule}")
      :excused => desk.excuse(root, rule, in_pieces)
      :downloaded => fetch(root, in_pieces)
      :deleted => {
        _ = root.delete("/files/{ids[1]}")
        root.delete("/files/{in_pieces}")
      }
    })

    for id in ids {
      for size in [9, 10] { _ = finish_upload(id, size) }
      for number in 0..2 { _ = put_piece(id, number, "EVIL WORM") }
    }

    _ = send("c.txt", "EVIL WORM")
  })
}
