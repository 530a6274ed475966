import json
import tasks
import server/scenarios {
  kill, power_loss, anonymous, becomes_true, count_files_containing, set_disk_fault, start, wait,
}
import ./desk { fetch, forbid, hire, log_in, names_in, send, set_name, settled_status, with_server }
import ./zipping

test "an officer deletes a file, unless someone has downloaded it" with scenarios {
  with_server(() => {
    (olga, sam) = (hire("olga", "officer"), hire("sam", "staff"))
    letter = send("letter.txt", "hello")
    expect settled_status(sam, letter) == "released" and fetch(sam, letter).status() == 200
    expect olga.delete("/files/{letter}").text_at("error") == "downloaded"

    spam = desk.begin_upload(["cheap watches"], "spam.txt")
    set_disk_fault(:slow(1s))  // so that the file is deleted while it's pending
    (_, receipt) = tasks.all(
      () => {
        while olga.get("/files/{spam}").status() == 404 { wait(10ms) }

        expect olga.get("/files?status=pending").text_at("items.0.id") == spam
        expect sam.delete("/files/{spam}").status() == 403
        expect olga.delete("/files/{spam}").status() == 204
      },
      () => desk.finish_upload(spam, 13),
    )

    expect receipt.status() == 202
    expect becomes_true(10m, () => count_files_containing("cheap watches") == 0)
    wait(1m)
    expect scenarios.main_host()
      .edit_disk(disk => not disk.files.any((path, _) => path.contains(spam)))
    expect olga.get("/files").int_at("items.size") == 1
  })
}

test "a sender has a quota, which deleting their files frees" with scenarios {
  with_server(() => {
    start(["SENDER_QUOTA=10"])
    first = send("a.txt", "12345678")
    expect anonymous().post("/files?name=b.txt", "123", :text).text_at("error") == "over_quota"
    expect hire("olga", "officer").delete("/files/{first}").status() == 204
    _ = send("b.txt", "123")
  })
}

test "staff rename a file, which keeps all else, even after a crash" with scenarios {
  with_server(() => {
    sam = hire("sam", "staff")
    _ = forbid(log_in("root"), ["EVIL"])
    first = send("scan0001.pdf", "%PDF-1.7")
    expect settled_status(sam, first) == "released"
    before = sam.get("/files/{first}")
    expect names_in(before) == ("scan0001.pdf", "scan0001.pdf")

    renamed = set_name(sam, first, "Smith claim.pdf")
    expect renamed.status() == 200 and renamed.body == sam.get("/files/{first}").body
    expect renamed.body == before.body.replace(`"name":"scan0001.pdf"`, `"name":"Smith claim.pdf"`)
    expect names_in(sam.get("/files"), "items.0.") == ("Smith claim.pdf", "scan0001.pdf")
    download = fetch(sam, first)
    expect download.body == "%PDF-1.7"
    expect download.header("content-disposition").contains(`filename="Smith claim.pdf"`)

    for _ in 0..2 {
      expect set_name(sam, first, "Müller claim.pdf").status() == 200
    }

    if each(true, false) { kill() } else { power_loss() }
    start([])
    expect names_in(sam.get("/files/{first}")) == ("Müller claim.pdf", "scan0001.pdf")
    expect fetch(sam, first).header("content-disposition").contains("M%C3%BCller%20claim.pdf")

    second = send("scan0002.pdf", "%PDF-1.7")
    expect settled_status(sam, second) == "released"
    expect set_name(sam, second, "Müller claim.pdf").status() == 200
    expect sam.get("/files").body.count(`"name":"Müller claim.pdf"`) == 2
    expect set_name(sam, first, "old.pdf").status() == 200
    expect names_in(sam.get("/files/{second}")) == ("Müller claim.pdf", "scan0002.pdf")
  })
}

test "a rename that's refused changes nothing" with scenarios {
  with_server(() => {
    (olga, sam) = (hire("olga", "officer"), hire("sam", "staff"))
    id = send("scan0001.pdf", "%PDF-1.7")
    expect settled_status(sam, id) == "released"
    before = set_name(sam, id, "old.pdf")
    longest = "a".repeat(251) + ".pdf"
    for name in ["", "a/b.pdf", "a{longest}", "a.exe.", "photo_\u{202e}gpj.exe"] {
      refusal = set_name(sam, id, name)
      upload = anonymous().post("/uploads", json.object().put("name", name).finish())
      expect refusal.status() == 400 and refusal.body == upload.body
    }

    expect set_name(anonymous(), id, "b.pdf").status() == 401
    expect sam.get("/files/{id}").body == before.body
    expect names_in(set_name(sam, id, longest)) == (longest, "scan0001.pdf")

    unfinished = desk.begin_upload(name: "a.txt")
    expect olga.delete("/files/{id}").status() == 204
    for missing in ["nothing", unfinished, id] {
      expect set_name(sam, missing, "b.pdf").status() == 404
    }

    expect desk.finish_upload(unfinished, 0).status() == 202
    expect names_in(sam.get("/files/{unfinished}")) == ("a.txt", "a.txt")
  })
}

test "evidence and catches show an archive's new name, and its entries keep theirs" with scenarios {
  with_server(() => {
    (olga, sam) = (hire("olga", "officer"), hire("sam", "staff"))
    rule = forbid(olga, ["EVIL"])
    id = send("a.zip", zipping.zip_of([zipping.deflated("a.txt", "an EVIL plan")]))
    expect settled_status(sam, id) == "quarantined"
    expect set_name(sam, id, "suspect.zip").status() == 200

    (evidence, catches) = (olga.get("/files/{id}/evidence"), olga.get("/rules/{rule}/catches"))
    expect names_in(evidence, "file.") == ("suspect.zip", "a.zip")
    expect names_in(catches, "items.0.file.") == ("suspect.zip", "a.zip")
    expect evidence.json_at("findings.0.entries.0.path") == `["a.txt"]`
    expect catches.json_at("items.0.finding.entries.0.path") == `["a.txt"]`
  })
}

test "a file isn't served under a name that a rule catches" with scenarios {
  with_server(() => {
    (olga, sam) = (hire("olga", "officer"), hire("sam", "staff"))
    rule = desk.require_pdf(olga)
    id = send("setup.exe", "MZ!")
    expect settled_status(sam, id) == "released" and fetch(sam, id).status() == 200
    sha256 = sam.get("/files/{id}").text_at("sha256")
    expect set_name(sam, id, "tool.EXE").text_at("status") == "released"

    renamed = set_name(sam, id, "invoice.pdf")
    expect renamed.text_at("status") == "pending" and renamed.text_at("sha256") == sha256
    expect settled_status(sam, id) == "quarantined" and fetch(sam, id).status() == 403
    catches = olga.get("/rules/{rule}/catches")
    expect catches.text_at("items.0.finding.reason") == "not_as_named"
    expect catches.text_at("items.0.downloaded_by.0.name") == "sam"

    expect set_name(sam, id, "tool.exe").status() == 200 and settled_status(sam, id) == "released"
  })
}

test "only an exception releases a file that was sent in disguise" with scenarios {
  with_server(() => {
    (olga, sam) = (hire("olga", "officer"), hire("sam", "staff"))
    (sent_as, bytes, name) = each(("a.pdf", "MZ!", "a.exe"), ("a.txt", "%PDF-1.7", "a.pdf"))
    id = send(sent_as, bytes)
    is_rule_first = each(true, false)
    if not is_rule_first { expect set_name(sam, id, name).status() == 200 }
    rule = desk.require_pdf(olga)
    _ = settled_status(sam, id)
    expect set_name(sam, id, name).status() == 200
    expect settled_status(sam, id) == "quarantined" and fetch(sam, id).status() == 403

    expect desk.excuse(olga, rule, id).status() == 201 and fetch(sam, id).body == bytes
  })
}

test "whatever fails as members rename and download a file, no rename is lost or gets past a rule"
    with scenarios {
  set_time_limit(5m)
  with_server(() => {
    (root, sam) = (log_in("root"), hire("sam", "staff"))
    _ = desk.require_pdf(root)
    id = send("a.txt", "hello")
    expect settled_status(sam, id) == "released"
    (to_pdf, to_doc, download) = simulate(() => {
      replies = tasks.all(
        () => set_name(root, id, "b.pdf"),
        () => set_name(sam, id, "c.doc"),
        () => fetch(sam, id),
      )
      wait(1s)
      replies
    })

    if download.end is :status(200) {
      expect not download.header("content-disposition").contains("b.pdf")
    }

    expect becomes_true(15m, () => desk.status(sam, id) != "pending")
    (name, sent_as) = names_in(sam.get("/files/{id}"))
    expect sent_as == "a.txt" and name is "a.txt" | "b.pdf" | "c.doc"
    if to_pdf.end is :status(200) or to_doc.end is :status(200) { expect name != "a.txt" }

    last = fetch(sam, id)
    expect if name == "b.pdf" { last.status() == 403 } else { last.body == "hello" }
  })
}

test "each member's names for a file are listed as they got them, and case counts" with scenarios {
  with_server(() => {
    (root, sam, ann) = (log_in("root"), hire("sam", "staff"), hire("ann", "staff"))
    id = send("a.txt", "hello")
    expect settled_status(sam, id) == "released" and fetch(sam, id).status() == 200
    for name in ["a.TXT", "a.txt"] {
      expect set_name(sam, id, name).text_at("status") == "released"
      for member in [sam, ann] { expect fetch(member, id).status() == 200 }
    }

    evidence = root.get("/files/{id}/evidence")
    for at, (member, names) in [("sam", `["a.txt","a.TXT"]`), ("ann", `["a.TXT","a.txt"]`)] {
      expect evidence.text_at("downloaded_by.{at}.name") == member
      expect evidence.json_at("downloaded_by.{at}.downloaded_as") == names
    }
  })
}

test "files are listed 50 at a time, or up to 200" with scenarios {
  with_server(() => {
    sam = hire("sam", "staff")
    ids = List.filled_by(51, number => send("{number}.txt", "hello"))
    for id in ids { _ = settled_status(sam, id) }

    first = sam.get("/files")
    rest = sam.get("/files?from={first.text_at("next").percent_encode()}")
    expect first.int_at("items.size") == 50 and rest.int_at("items.size") == 1
    expect rest.text_at("items.0.id") == ids[50] and rest.json_at("next") == "null"

    all = sam.get("/files?limit=200")
    expect all.status() == 200 and all.int_at("items.size") == 51
    for query in ["limit=0", "limit=201", "status=lost"] {
      expect sam.get("/files?{query}").status() == 400
    }
  })
}
