import server/scenarios { anonymous, count_files_containing, start }
import ./desk { fetch, log_in, settled_status, with_server }

test "a body that's refused or repeated isn't kept" with scenarios {
  with_server(() => {
    start(["SENDER_QUOTA=30"])
    upload = anonymous().post("/uploads", `{"name":"a.txt"}`).text_at("id")
    path = "/uploads/{upload}/pieces/0"
    for _ in 0..2 {
      expect anonymous().put(path, "my letter", :text).status() == 204
    }

    expect count_files_containing("my letter") == 1
    expect anonymous().put(path, "other one", :text).status() == 409
    expect anonymous().post("/files?name=a.txt", "other one".repeat(3), :text).status() == 403
    expect count_files_containing("other one") == 0
  })
}

test "whatever fails, an accepted file has its bytes, and no others outlast a restart"
    with scenarios {
  set_time_limit(5m)
  with_server(() => {
    root = log_in("root")
    reply = simulate(() => anonymous().post("/files?name=a.txt", "my letter", :text))
    start([])

    listed = root.get("/files")
    expect count_files_containing("my letter") == listed.int_at("items.size")
    if reply.end is :status(202) { expect listed.text_at("items.0.id") == reply.text_at("id") }
    if listed.int_at("items.size") == 1 {
      id = listed.text_at("items.0.id")
      expect settled_status(root, id) == "released" and fetch(root, id).body == "my letter"
    }
  })
}
