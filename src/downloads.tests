import server/scenarios { anonymous, set_disk_fault }
import ./desk { fetch, forbid, hire, send, settled_status, with_server }

test "staff download a released file, and nobody downloads a quarantined one" with scenarios {
  with_server(() => {
    (olga, sam) = (hire("olga", "officer"), hire("sam", "staff"))
    _ = forbid(olga, ["EVIL"])
    (good, bad, empty) =
      (send("page.html", "<b>hi</b>"), send("bad.txt", "EVIL"), send("empty", ""))
    for id in [good, bad, empty] { _ = settled_status(sam, id) }

    reply = fetch(sam, good)
    expect reply.status() == 200 and reply.body == "<b>hi</b>"
    expect reply.header("content-type") == "application/octet-stream"
    expect reply.header("content-disposition").contains("page.html")
    expect reply.header("cache-control").contains("no-store")
    expect fetch(sam, empty).status() == 200

    expect fetch(anonymous(), good).status() == 401
    expect fetch(sam, "nothing").status() == 404
    for member in [sam, olga] { expect fetch(member, bad).text_at("error") == "quarantined" }
  })
}

test "a file isn't served until it's been checked against the current rules" with scenarios {
  with_server(() => {
    olga = hire("olga", "officer")
    sam = hire("sam", "staff").with_header("idempotency-key", "always the same")
    set_disk_fault(:slow(1s))  // so that a download gets in before the screening is saved
    id = send("a.txt", "hello")
    expect fetch(sam, id).text_at("error") == "pending"
    expect settled_status(sam, id) == "released" and fetch(sam, id).status() == 200

    _ = forbid(olga, ["hello"])
    expect fetch(sam, id).text_at("error") == "pending"
    expect settled_status(sam, id) == "quarantined" and fetch(sam, id).status() == 403
  })
}
