import server/scenarios
import ./desk {
  excuse, excuse_hash, fetch, forbid, hash_of, hire, send, set_name, settled_status, with_server,
}
import ./zipping

test "an exception covers only the named rule" with scenarios {
  with_server(() => {
    olga = hire("olga", "officer")
    (evil, worm) = (forbid(olga, ["EVIL"]), forbid(olga, ["WORM"]))
    id = send("a.txt", "EVIL WORM")
    expect settled_status(olga, id) == "quarantined"
    expect excuse(olga, evil, id).status() == 201 and fetch(olga, id).status() == 403
    expect olga.get("/files/{id}/evidence").json_at("excepted_rules") == "[\"{evil}\"]"
    expect excuse(olga, worm, id).status() == 201 and fetch(olga, id).status() == 200

    // Even a rule with the same pattern is another rule.
    twin = forbid(olga, ["EVIL"])
    expect settled_status(olga, id) == "quarantined"
    expect olga.delete("/rules/{twin}").status() == 204 and settled_status(olga, id) == "released"
  })
}

test "an exception covers only those exact bytes" with scenarios {
  with_server(() => {
    olga = hire("olga", "officer")
    rule = forbid(olga, ["EVIL"])
    id = send("a.txt", "EVIL 1")
    expect settled_status(olga, id) == "quarantined" and excuse(olga, rule, id).status() == 201
    expect settled_status(olga, send("copy.txt", "EVIL 1")) == "released"
    for near in ["EVIL 2", "EVIL 1 ", "EVIL "] {
      expect settled_status(olga, send("a.txt", near)) == "quarantined"
    }
  })
}

test "only officers grant and revoke exceptions, which takes effect at once" with scenarios {
  with_server(() => {
    (olga, sam) = (hire("olga", "officer"), hire("sam", "staff"))
    rule = forbid(olga, ["EVIL"])
    id = send("a.txt", "EVIL")
    expect settled_status(sam, id) == "quarantined" and excuse(sam, rule, id).status() == 403
    expect excuse(olga, "nothing", id).status() == 404
    expect excuse(olga, rule, id).status() == 201 and fetch(sam, id).status() == 200
    expect excuse(olga, rule, id).status() == 409

    listed = olga.get("/rules/{rule}/exceptions")
    expect listed.text_at("items.0.granted_by") == "olga"
    path = "/rules/{rule}/exceptions/{listed.text_at("items.0.sha256")}"
    expect sam.delete(path).status() == 403
    expect olga.delete(path).status() == 204 and fetch(sam, id).status() == 403
  })
}

test "a rule's exceptions go with it, and the same rule added again has none" with scenarios {
  with_server(() => {
    (olga, sam) = (hire("olga", "officer"), hire("sam", "staff"))
    id = send("page.txt", "<html>")
    expect set_name(sam, id, "page.png").status() == 200 and settled_status(sam, id) == "released"
    expect fetch(sam, id).status() == 200
    expect set_name(sam, id, "page.txt").status() == 200 and settled_status(sam, id) == "released"

    rule = desk.require_png(olga)
    expect settled_status(sam, id) == "quarantined"
    expect excuse(olga, rule, id).status() == 201 and settled_status(sam, id) == "released"

    expect olga.delete("/rules/{rule}").status() == 204 and settled_status(sam, id) == "released"
    expect olga.get("/files/{id}/evidence").json_at("findings") == "[]"
    expect olga.get("/rules/{rule}/catches").status() == 404

    again = desk.require_png(olga)
    expect olga.get("/rules/{again}/exceptions").json_at("items") == "[]"
    expect settled_status(sam, id) == "quarantined"
  })
}

test "an exception for unopened may come before its archive, and outlasts other rules"
    with scenarios {
  with_server(() => {
    olga = hire("olga", "officer")
    rule = forbid(olga, ["EVIL"])
    bytes = zipping.zip_of([zipping.deflated("a.txt.", "hello")])
    expect excuse_hash(olga, "unopened", hash_of(bytes).upper_ascii()).status() == 400
    expect excuse_hash(olga, "unopened", hash_of(bytes)).status() == 201

    id = send("a.zip", bytes)
    expect settled_status(olga, id) == "released" and fetch(olga, id).bytes() == bytes
    expect olga.get("/files/{id}/evidence").json_at("excepted_rules") == `["unopened"]`

    expect olga.delete("/rules/{rule}").status() == 204
    expect settled_status(olga, id) == "released" and fetch(olga, id).bytes() == bytes
    catches = olga.get("/rules/unopened/catches")
    expect catches.text_at("items.0.file.id") == id
    expect catches.text_at("items.0.file.status") == "released"
    expect catches.json_at("items.0.finding.entries")
      == `[{"path":["a.txt."],"reason":"unclear_name","matches":[]}]`
  })
}
