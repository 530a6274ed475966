// The server on the folders in old_data/, each of which an earlier build wrote. Don't edit those.
import time
import server/scenarios { becomes_true, consistently, kill, main_host, start, wait }
import ./desk { fetch, log_in, names_in, set_name, settled_status }

// No file can be screened during `scene`, since the folder's pieces are away.
fn without_pieces(folder: [(Str, [u8])], scene: fn()) {
  pieces = folder.filter(((name, _)) => name.starts_with("pieces/"))
  for (name, _) in pieces {
    main_host().edit_disk(disk => disk.files["data/{name}"] = [])
  }

  scene()
  for (name, bytes) in pieces {
    main_host().edit_disk(disk => disk.files["data/{name}"] = bytes)
  }
}

// The data folder of the last build that didn't open archives. It has a rule against EVIL, and has
// released a.docx (the plan, zipped), b.zip (hello, zipped) and c.txt. Sam has downloaded a.docx.
const data_before_archives = embed "old_data/before_archives/"

const old_docx = "06646534f886683753dba9edcdc5bc9e"
const old_zip = "06646534f89608846d22553579fc6ca9"
const old_text = "06646534f8a990e1bf85fd53977e826e"

fn expect_old_docx_caught() {
  olga = log_in("olga")
  expect becomes_true(15m, () => {
    status = fetch(olga, old_docx).status()
    expect status is 409 | 403
    status == 403
  })

  expect becomes_true(15m, () => fetch(olga, old_zip).status() == 200)
  catches = olga.get("/rules/{olga.get("/rules").text_at("items.0.id")}/catches")
  expect catches.int_at("pending") == 0 and catches.int_at("items.size") == 1
  expect catches.text_at("items.0.file.id") == old_docx
  expect catches.text_at("items.0.downloaded_by.0.name") == "sam"
  expect catches.text_at("items.0.downloaded_by.0.first_at") == "2027-01-06T11:41:44.454Z"
}

test "an earlier build's archives are pending until they're opened, and no other file is"
    with scenarios {
  desk.with_data(data_before_archives, () => {
    without_pieces(data_before_archives, () => {
      for _ in 0..2 {
        start([])
        wait(10s)
        olga = log_in("olga")
        for id in [old_docx, old_zip] { expect fetch(olga, id).status() == 409 }

        expect desk.status(olga, old_text) == "released"
        kill()
      }
    })

    start([])
    expect_old_docx_caught()
  })
}

test "whatever fails as it first starts, an earlier build's archive is caught with its downloaders"
    with scenarios {
  set_time_limit(5m)
  desk.with_data(data_before_archives, () => {
    simulate(() => {
      start([])
      wait(1s)
    })

    start([])
    expect_old_docx_caught()
  })
}

// The data folder of the last build that couldn't rename. It has a rule against EVIL, and has
// released letter.txt (hello).
const data_before_renames = embed "old_data/before_renames/"

const old_letter = "0664676574abd00a2b9d12e16b5ef577"

test "an earlier build's file was sent as the name that it has" with scenarios {
  desk.with_data(data_before_renames, () => {
    start([])
    expect desk.try_to_hire(log_in("olga"), "sam", "staff").status() == 201
    sam = log_in("sam")
    expect names_in(sam.get("/files/{old_letter}")) == ("letter.txt", "letter.txt")
    expect fetch(sam, old_letter).body == "hello"
    expect names_in(set_name(sam, old_letter, "reply.txt")) == ("reply.txt", "letter.txt")
    kill()
    start([])
    expect names_in(sam.get("/files/{old_letter}")) == ("reply.txt", "letter.txt")
  })
}

// The data folder of the last build that missed hidden entries and unclear names. It has a rule
// against EVIL, and rules for pdf and exe. It has released these four, which Sam has downloaded,
// and has a job to screen one more.
const data_with_hidden_entries = embed "old_data/with_hidden_entries/"

const released_letter = "06647619fc08109f136b42aa93f4f1fb"
const sound_zip = "06647619fc13c8c66ff8adcd790a3558"
const hidden_zip = "06647619fc1f803a2eff4bae45eabeec"
const unclear_zip = "06647619fc2b383eae76c125812a08dc"
const queued_letter = "06647619fc3ad8509b4303be75c5248b"

test "whatever fails, archives that an earlier build wrongly released are never served again"
    with scenarios {
  set_time_limit(5m)
  desk.with_data(data_with_hidden_entries, () => {
    simulate(() => {
      start([])
      wait(1s)
    })

    start([])
    olga = log_in("olga")
    for id in [hidden_zip, unclear_zip] { expect fetch(olga, id).status() is 409 | 403 }

    expect desk.status(olga, released_letter) == "released"
    expect becomes_true(15m, () => olga.get("/rules/unopened/catches").int_at("pending") == 0)
    for id in [sound_zip, queued_letter] { expect desk.status(olga, id) == "released" }

    catches = olga.get("/rules/unopened/catches")
    expect catches.int_at("items.size") == 2
    for at, (id, reason) in [(hidden_zip, "damaged"), (unclear_zip, "unclear_name")] {
      expect catches.text_at("items.{at}.file.id") == id and fetch(olga, id).status() == 403
      expect catches.text_at("items.{at}.finding.entries.0.reason") == reason
      expect catches.text_at("items.{at}.downloaded_by.0.name") == "sam"
      expect catches.json_at("items.{at}.downloaded_by.0.downloaded_as") == "[]"
    }
  })
}

// The data folder of the last build before the desk was tidied, as a kill left it. It has a rule
// against EVIL, and has released a.zip (hello, zipped), page.txt (<html>) and spam.txt (spam). The
// last two came in pieces. Sam has downloaded page.txt as page.png. An upload has "an EV" so far.
const data_before_tidying = embed "old_data/before_tidying/"

const evil_rule = "06647751121000a82a0d7ac7c9dfc53c"
const hello_zip = "0664775116bf380ba486ea550b77d70e"
const page = "066477511b6e70cffe8cf93654ce397f"
const spam = "066477512970603cae1e2782648e5bea"
const unfinished = "06647751455cd07c330cbd7999310810"

fn set_clock(to: Str) {
  scenarios.move_clock((time.parse(to) else panic("it's a time")) - Clock.now())
}

fn has_piece(contents: Str) -> Bool {
  main_host().edit_disk(disk => {
    disk.files.any((path, bytes) => path.contains("data/pieces/") and bytes == contents.bytes)
  })
}

fn has_finished_mark(id: Str) -> Bool {
  scenarios.read_file("data/pieces/{id}.finished") is not none
}

test "an earlier build's screenings, downloads, unfinished upload and marks all still count"
    with scenarios {
  desk.with_data(data_before_tidying, () => {
    set_clock("2027-01-07T10:00:00Z")  // The upload hasn't expired yet.
    without_pieces(data_before_tidying, () => {
      start([])
      olga = log_in("olga")
      expect consistently(10s, () => {
        [hello_zip, page, spam].all(id => desk.status(olga, id) == "released")
      })

      kill()
    })

    start([])
    olga = log_in("olga")
    expect desk.put_piece(unfinished, 1, "IL plan").status() == 204
    expect desk.finish_upload(unfinished, 12).status() == 202
    expect settled_status(olga, unfinished) == "quarantined"
    caught = olga.get("/rules/{evil_rule}/catches")
    expect caught.text_at("items.0.file.id") == unfinished
    expect caught.json_at("items.0.finding.matches.0.offsets") == "[3]"

    png = desk.require_png(olga)
    expect becomes_true(2m, () => olga.get("/rules/{png}/catches").int_at("pending") == 0)
    catches = olga.get("/rules/{png}/catches")
    expect catches.int_at("items.size") == 1 and catches.text_at("items.0.file.id") == page
    expect catches.text_at("items.0.finding.reason") == "not_as_named"
    expect catches.text_at("items.0.downloaded_by.0.name") == "sam"
    expect catches.json_at("items.0.downloaded_by.0.downloaded_as") == `["page.png"]`

    expect has_piece("spam") and has_finished_mark(spam)
    expect olga.delete("/files/{spam}").status() == 204
    wait(10s)
    expect not has_piece("spam") and not has_finished_mark(spam) and has_finished_mark(page)
  })
}

// The same build wrote this in a scene, with its jobs held up. It has a rule against EVIL, which
// stored.txt (an EVIL plan) has yet to be screened against. letter.txt (hello) has been finished,
// but neither marked nor screened. An expired upload's piece has yet to be erased, and so have a
// deleted file's piece and mark.
const data_with_waiting_jobs = embed "old_data/with_waiting_jobs/"

const stored_plan = "0668a13e0af9d0b7e544d076a3787d44"
const unmarked_letter = "0668b63277691830311ff680f2b80509"
const deleted_file = "0668a13e0a0b888eb51618c5830fae8e"

test "the jobs that an earlier build left waiting are all done" with scenarios {
  desk.with_data(data_with_waiting_jobs, () => {
    set_clock("2027-03-02T11:00:00Z")
    to_erase = ["half a letter", "spam"]
    expect to_erase.all(text => has_piece(text))
    expect has_finished_mark(deleted_file) and not has_finished_mark(unmarked_letter)

    start([])
    wait(1m)
    olga = log_in("olga")
    expect desk.status(olga, stored_plan) == "quarantined"
    expect fetch(olga, unmarked_letter).body == "hello"
    expect desk.finish_upload(unmarked_letter, 5).status() == 202
    expect not to_erase.any(text => has_piece(text))
    expect has_finished_mark(unmarked_letter) and not has_finished_mark(deleted_file)
    expect scenarios.stored_rows("kit_jobs").is_empty()
  })
}
