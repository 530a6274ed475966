import server/scenarios
import ./desk { excuse, fetch, forbid, hire, send, settled_status, with_server }

test "an exception covers only the named rule" with scenarios {
  with_server(() => {
    olga = hire("olga", "officer")
    (evil, worm) = (forbid(olga, ["EVIL"]), forbid(olga, ["WORM"]))
    id = send("a.txt", "EVIL WORM")
    expect settled_status(olga, id) == "quarantined"
    expect excuse(olga, evil, id).status() == 201 and fetch(olga, id).status() == 403
    expect olga.get("/files/{id}/evidence").json_at("excepted_rules") == "[\"{evil}\"]"
    expect excuse(olga, worm, id).status() == 201 and fetch(olga, id).status() == 200

    // Even a rule with the same pattern is another rule.
    twin = forbid(olga, ["EVIL"])
    expect settled_status(olga, id) == "quarantined"
    expect olga.delete("/rules/{twin}").status() == 204 and settled_status(olga, id) == "released"
  })
}

test "an exception covers only those exact bytes" with scenarios {
  with_server(() => {
    olga = hire("olga", "officer")
    rule = forbid(olga, ["EVIL"])
    id = send("a.txt", "EVIL 1")
    expect settled_status(olga, id) == "quarantined" and excuse(olga, rule, id).status() == 201
    expect settled_status(olga, send("copy.txt", "EVIL 1")) == "released"
    for near in ["EVIL 2", "EVIL 1 ", "EVIL "] {
      expect settled_status(olga, send("a.txt", near)) == "quarantined"
    }
  })
}

test "only officers grant and revoke exceptions, which takes effect at once" with scenarios {
  with_server(() => {
    (olga, sam) = (hire("olga", "officer"), hire("sam", "staff"))
    rule = forbid(olga, ["EVIL"])
    id = send("a.txt", "EVIL")
    expect settled_status(sam, id) == "quarantined" and excuse(sam, rule, id).status() == 403
    expect excuse(olga, "nothing", id).status() == 404
    expect excuse(olga, rule, id).status() == 201 and fetch(sam, id).status() == 200
    expect excuse(olga, rule, id).status() == 409

    listed = olga.get("/rules/{rule}/exceptions")
    expect listed.text_at("items.0.granted_by") == "olga"
    path = "/rules/{rule}/exceptions/{listed.text_at("items.0.sha256")}"
    expect sam.delete(path).status() == 403
    expect olga.delete(path).status() == 204 and fetch(sam, id).status() == 403
  })
}
