import server/scenarios {
  Reply, anonymous, becomes_true, count_files_containing, set_disk_fault, start,
}
import ./desk { fetch, hire, log_in, send, settled_status, with_server }

test "an officer deletes a file, unless someone has downloaded it" with scenarios {
  with_server(() => {
    (olga, sam) = (hire("olga", "officer"), hire("sam", "staff"))
    letter = send("letter.txt", "hello")
    expect settled_status(sam, letter) == "released" and fetch(sam, letter).status() == 200
    expect olga.delete("/files/{letter}").text_at("error") == "downloaded"

    spam = anonymous().post("/uploads", `{"name":"spam.txt"}`).text_at("id")
    expect anonymous().put("/uploads/{spam}/pieces/0", "cheap watches", :text).status() == 204
    set_disk_fault(:slow(1s))  // so that the file is deleted while it's pending
    expect anonymous().post("/uploads/{spam}/finish", `{"size":13}`).status() == 202
    expect olga.get("/files?status=pending").text_at("items.0.id") == spam
    expect sam.delete("/files/{spam}").status() == 403
    expect olga.delete("/files/{spam}").status() == 204
    expect becomes_true(10m, () => count_files_containing("cheap watches") == 0)
    expect olga.get("/files").int_at("items.size") == 1
  })
}

test "a sender has a quota, which deleting their files frees" with scenarios {
  with_server(() => {
    start(["SENDER_QUOTA=10"])
    first = send("a.txt", "12345678")
    expect anonymous().post("/files?name=b.txt", "123", :text).text_at("error") == "over_quota"
    expect hire("olga", "officer").delete("/files/{first}").status() == 204
    _ = send("b.txt", "123")
  })
}

// A file's `name` and `sent_as`, from the place in a reply that `prefix` leads to.
fn names_in(reply: Reply, prefix: Str = "") -> (Text, Text) {
  (reply.text_at("{prefix}name"), reply.text_at("{prefix}sent_as"))
}

// The data folder of the last build that couldn't rename. It has a rule against EVIL, and has
// released letter.txt (hello).
const data_before_renames = embed "data_before_renames/"

const old_letter = "0664676574abd00a2b9d12e16b5ef577"

test "an earlier build's file was sent as the name that it has" with scenarios {
  desk.with_data(data_before_renames, () => {
    start([])
    expect desk.try_to_hire(log_in("olga"), "sam", "staff").status() == 201
    sam = log_in("sam")
    expect names_in(sam.get("/files/{old_letter}")) == ("letter.txt", "letter.txt")
    expect fetch(sam, old_letter).body == "hello"
  })
}
