// Archives, and other wrappings, on the whole server.
import server/scenarios { TestClient, anonymous, becomes_true, wait }
import ./desk {
  excuse_hash, fetch, forbid, hash_of, hire, log_in, send, settled_status, with_server,
}
import ./zipping { Item, Style, deflated, zip_of }

const plan = "an EVIL plan"

// Waits for a file to be quarantined, and returns its findings as JSON.
fn findings_for(officer: TestClient, id: Str) -> Text {
  expect settled_status(officer, id) == "quarantined"
  officer.get("/files/{id}/evidence").json_at("findings")
}

test "a pattern in an entry is found, however the archive was written and cut" with scenarios {
  set_time_limit(120s)
  with_server(() => {
    olga = hire("olga", "officer")
    rule = forbid(olga, ["EVIL"])
    finding = `{"rule":"E","reason":"inside","matches":[],"entry_count":1,"entries":[{"path":`
      + `["word/document.xml"],"reason":"forbidden","matches":[{"pattern":0,"count":1,"offsets":[3]}]}]}`
    expected = finding.replace(`"E"`, "\"{rule}\"")
    for at, style in [Style {}, Style { stream: :signed }, Style { is_zip64: true }] {
      bytes = zip_of([deflated("word/document.xml", plan)], style)
      id = desk.send_in_pieces("a.docx", bytes.chunks(1).list())
      expect findings_for(olga, id) == "[{expected}]" and fetch(olga, id).status() == 403
      expect olga.get("/rules/{rule}/catches").json_at("items.{at}.finding") == expected
    }

    plain = `[{"rule":"E","reason":"forbidden","matches":[{"pattern":0,"count":1,"offsets":[3]}]}]`
    expect findings_for(olga, send("a.txt", plan)) == plain.replace(`"E"`, "\"{rule}\"")
  })
}

test "an archive is released only by exceptions for its own bytes, one for each rule"
    with scenarios {
  with_server(() => {
    olga = hire("olga", "officer")
    rule = forbid(olga, ["EVIL"])
    _ = desk.require_pdf(olga)
    bytes = zip_of([Item { ..deflated("secret.pdf", "?"), flags: 1 }, deflated("a.txt", plan)])
    id = send("a.zip", bytes)
    expect findings_for(olga, id).count(`"rule"`) == 2
    evidence = olga.get("/files/{id}/evidence")
    expect evidence.json_at("findings.0.entries.0.path") == `["a.txt"]`
    expect evidence.json_at("findings.1.entries")
      == `[{"path":["secret.pdf"],"reason":"encrypted","matches":[]}]`

    expect excuse_hash(olga, "unopened", hash_of(bytes)).status() == 201
    expect fetch(olga, id).status() == 403
    expect excuse_hash(olga, rule, hash_of(plan)).status() == 201
    expect fetch(olga, id).status() == 403
    expect excuse_hash(olga, rule, hash_of(bytes)).status() == 201
    expect fetch(olga, id).bytes() == bytes

    sha256 = olga.get("/rules/unopened/exceptions").text_at("items.0.sha256")
    expect olga.delete("/rules/unopened/exceptions/{sha256}").status() == 204
    expect fetch(olga, id).status() == 403
  })
}

test "an exception for an archive releases neither its entry nor an archive around it"
    with scenarios {
  with_server(() => {
    olga = hire("olga", "officer")
    rule = forbid(olga, ["EVIL"])
    bytes = zip_of([deflated("a.txt", plan)])
    expect excuse_hash(olga, rule, hash_of(bytes)).status() == 201
    expect settled_status(olga, send("a.zip", bytes)) == "released"
    expect settled_status(olga, send("a.txt", plan)) == "quarantined"
    expect settled_status(olga, send("b.zip", zip_of([deflated("a.zip", bytes)]))) == "quarantined"
  })
}

test "what can't be opened is caught by a rule that isn't listed, and can't be deleted"
    with scenarios {
  with_server(() => {
    (olga, sam) = (hire("olga", "officer"), hire("sam", "staff"))
    hello = deflated("a.txt", "hello")
    sound = zip_of([hello])
    expect settled_status(olga, send("a.zip", sound)) == "released"
    for bytes in [copy sound[..sound.size - 1], sound + sound] {
      expect findings_for(olga, send("a.zip", bytes))
        == `[{"rule":"unopened","reason":"damaged","matches":[]}]`
    }

    inside = `[{"rule":"unopened","reason":"inside","matches":[],"entry_count":1,`
      + `"entries":[{"path":["a.txt"],"reason":"WHY","matches":[]}]}]`
    for (item, reason) in [
      (Item { ..hello, crc: 1 }, "damaged"),
      (Item { ..hello, method: 12 }, "unsupported"),
    ] {
      expect findings_for(olga, send("a.zip", zip_of([item]))) == inside.replace("WHY", reason)
    }

    expect olga.get("/rules/unopened/catches").int_at("items.size") == 4
    expect olga.get("/rules").int_at("items.size") == 0
    expect olga.delete("/rules/unopened").status() == 409
    expect sam.get("/rules/unopened/catches").status() == 403
  })
}

test "whatever fails, archives that are screened together are each judged by what's in them"
    with scenarios {
  set_time_limit(5m)
  with_server(() => {
    root = log_in("root")
    texts = [plan, "hello"]
    ids = texts.map(text => send("a.zip", zip_of([deflated("in", zip_of([deflated("a", text)]))])))
    for id in ids { expect settled_status(root, id) == "released" }

    simulate(() => {
      _ = desk.try_to_forbid(root, ["EVIL"])
      wait(1s)
    })

    expect becomes_true(15m, () => ids.all(id => desk.status(root, id) != "pending"))
    has_rule = root.get("/rules").int_at("items.size") == 1
    expect fetch(root, ids[0]).status() == if has_rule { 403 } else { 200 }
    expect fetch(root, ids[1]).status() == 200
    expect root.get("/rules/unopened/catches").int_at("items.size") == 0
  })
}

// Sends a file with a header that says how its body is wrapped, and returns its id.
fn send_wrapped(name: Str, body: [u8], header: Str, value: Str) -> Text {
  send(name, body, anonymous().with_header(header, value))
}

fn gzip_of(bytes: [u8]) -> List<u8> {
  item = deflated("", bytes)
  var packed = concat([[0x1f, 0x8b, 8, 0, 0, 0, 0, 0, 0, 0xff], item.packed])
  zipping.put_numbers(edit packed, 4, [item.crc, item.size])
  packed
}

test "a form, a gzipped body and a split zip are each judged with their wrapping" with scenarios {
  with_server(() => {
    olga = hire("olga", "officer")
    (_, pdf) = (forbid(olga, ["EVIL"]), desk.require_pdf(olga))
    form = "--cut\r\ncontent-disposition: form-data; name=\"file\"; filename=\"a.pdf\"\r\n\r\n"
      + "%PDF-1.7\r\n--cut--\r\n"
    id = send_wrapped("a.pdf", form, "content-type", "multipart/form-data; boundary=cut")
    expect findings_for(olga, id)
      == `[{"rule":"D","reason":"not_as_named","matches":[]}]`.replace(`"D"`, "\"{pdf}\"")
    expect olga.get("/files/{id}").text_at("sha256") == hash_of(form)

    gzipped = gzip_of(plan)
    split = concat([[0x50, 0x4b, 7, 8], zip_of([deflated("a.txt", plan)])])
    for (closed, bytes) in [
      (send_wrapped("a.txt", gzipped, "content-encoding", "gzip"), gzipped),
      (send("a.zip", split), split),
    ] {
      expect settled_status(olga, closed) == "released" and fetch(olga, closed).bytes() == bytes
    }
  })
}
