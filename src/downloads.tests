import tasks
import server/scenarios { Reply, TestClient, anonymous, set_disk_fault, wait }
import ./desk { fetch, forbid, hire, send, settled_status, with_server }

test "staff download a released file, and nobody downloads a quarantined one" with scenarios {
  with_server(() => {
    (olga, sam) = (hire("olga", "officer"), hire("sam", "staff"))
    _ = forbid(olga, ["EVIL"])
    (good, bad, empty) =
      (send("page.html", "<b>hi</b>"), send("bad.txt", "EVIL"), send("empty", ""))
    for id in [good, bad, empty] { _ = settled_status(sam, id) }

    reply = fetch(sam, good)
    expect reply.status() == 200 and reply.body == "<b>hi</b>"
    expect reply.header("content-type") == "application/octet-stream"
    expect reply.header("content-disposition").contains("page.html")
    expect reply.header("cache-control").contains("no-store")
    expect fetch(sam, empty).status() == 200

    expect fetch(anonymous(), good).status() == 401
    expect fetch(sam, "nothing").status() == 404
    for member in [sam, olga] { expect fetch(member, bad).text_at("error") == "quarantined" }
  })
}

// On a slow disk, this download comes after the write's change, and before any screening it starts.
fn fetch_during(member: TestClient, id: Str, write: concurrent fn()) -> Reply {
  tasks.all(
    () => write(),
    () => {
      wait(100ms)
      fetch(member, id)
    },
  ).1
}

test "a file isn't served until it's been checked against the current rules" with scenarios {
  with_server(() => {
    olga = hire("olga", "officer")
    sam = hire("sam", "staff").with_header("idempotency-key", "always the same")
    id = desk.begin_upload(["hello"])
    set_disk_fault(:slow(1s))
    unscreened = fetch_during(sam, id, () => { _ = desk.finish_upload(id, 5) })
    expect unscreened.text_at("error") == "pending"
    expect settled_status(sam, id) == "released" and fetch(sam, id).status() == 200

    outdated = fetch_during(sam, id, () => { _ = forbid(olga, ["hello"]) })
    expect outdated.text_at("error") == "pending"
    expect settled_status(sam, id) == "quarantined" and fetch(sam, id).status() == 403
  })
}
