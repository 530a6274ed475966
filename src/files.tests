import server/scenarios { anonymous, becomes_true, count_files_containing, set_disk_fault, start }
import ./desk { fetch, hire, send, settled_status, with_server }

test "an officer deletes a file, unless someone has downloaded it" with scenarios {
  with_server(() => {
    (olga, sam) = (hire("olga", "officer"), hire("sam", "staff"))
    letter = send("letter.txt", "hello")
    expect settled_status(sam, letter) == "released" and fetch(sam, letter).status() == 200
    expect olga.delete("/files/{letter}").text_at("error") == "downloaded"

    spam = anonymous().post("/uploads", `{"name":"spam.txt"}`).text_at("id")
    expect anonymous().put("/uploads/{spam}/pieces/0", "cheap watches", :text).status() == 204
    set_disk_fault(:slow(1s))  // so that the file is deleted while it's pending
    expect anonymous().post("/uploads/{spam}/finish", `{"size":13}`).status() == 202
    expect olga.get("/files?status=pending").text_at("items.0.id") == spam
    expect sam.delete("/files/{spam}").status() == 403
    expect olga.delete("/files/{spam}").status() == 204
    expect becomes_true(10m, () => count_files_containing("cheap watches") == 0)
    expect olga.get("/files").int_at("items.size") == 1
  })
}

test "a sender has a quota, which deleting their files frees" with scenarios {
  with_server(() => {
    start(["SENDER_QUOTA=10"])
    first = send("a.txt", "12345678")
    expect anonymous().post("/files?name=b.txt", "123", :text).text_at("error") == "over_quota"
    expect hire("olga", "officer").delete("/files/{first}").status() == 204
    _ = send("b.txt", "123")
  })
}
