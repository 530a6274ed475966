// The server on the folders in old_data/, each of which an earlier build wrote. Don't edit those.
import server/scenarios { becomes_true, kill, main_host, start, wait }
import ./desk { fetch, log_in, names_in, set_name }

// No file can be screened during `scene`, since the folder's pieces are away.
fn without_pieces(folder: [(Str, [u8])], scene: fn()) {
  pieces = folder.filter(((name, _)) => name.starts_with("pieces/"))
  for (name, _) in pieces {
    main_host().edit_disk(disk => disk.files["data/{name}"] = [])
  }

  scene()
  for (name, bytes) in pieces {
    main_host().edit_disk(disk => disk.files["data/{name}"] = bytes)
  }
}

// The data folder of the last build that didn't open archives. It has a rule against EVIL, and has
// released a.docx (the plan, zipped), b.zip (hello, zipped) and c.txt. Sam has downloaded a.docx.
const data_before_archives = embed "old_data/before_archives/"

const old_docx = "06646534f886683753dba9edcdc5bc9e"
const old_zip = "06646534f89608846d22553579fc6ca9"
const old_text = "06646534f8a990e1bf85fd53977e826e"

fn expect_old_docx_caught() {
  olga = log_in("olga")
  expect becomes_true(15m, () => {
    status = fetch(olga, old_docx).status()
    expect status is 409 | 403
    status == 403
  })

  expect becomes_true(15m, () => fetch(olga, old_zip).status() == 200)
  catches = olga.get("/rules/{olga.get("/rules").text_at("items.0.id")}/catches")
  expect catches.int_at("pending") == 0 and catches.int_at("items.size") == 1
  expect catches.text_at("items.0.file.id") == old_docx
  expect catches.text_at("items.0.downloaded_by.0.name") == "sam"
  expect catches.text_at("items.0.downloaded_by.0.first_at") == "2027-01-06T11:41:44.454Z"
}

test "an earlier build's archives are pending until they're opened, and no other file is"
    with scenarios {
  desk.with_data(data_before_archives, () => {
    without_pieces(data_before_archives, () => {
      for _ in 0..2 {
        start([])
        wait(10s)
        olga = log_in("olga")
        for id in [old_docx, old_zip] { expect fetch(olga, id).status() == 409 }

        expect desk.status(olga, old_text) == "released"
        kill()
      }
    })

    start([])
    expect_old_docx_caught()
  })
}

test "whatever fails as it first starts, an earlier build's archive is caught with its downloaders"
    with scenarios {
  set_time_limit(5m)
  desk.with_data(data_before_archives, () => {
    simulate(() => {
      start([])
      wait(1s)
    })

    start([])
    expect_old_docx_caught()
  })
}

// The data folder of the last build that couldn't rename. It has a rule against EVIL, and has
// released letter.txt (hello).
const data_before_renames = embed "old_data/before_renames/"

const old_letter = "0664676574abd00a2b9d12e16b5ef577"

test "an earlier build's file was sent as the name that it has" with scenarios {
  desk.with_data(data_before_renames, () => {
    start([])
    expect desk.try_to_hire(log_in("olga"), "sam", "staff").status() == 201
    sam = log_in("sam")
    expect names_in(sam.get("/files/{old_letter}")) == ("letter.txt", "letter.txt")
    expect fetch(sam, old_letter).body == "hello"
    expect names_in(set_name(sam, old_letter, "reply.txt")) == ("reply.txt", "letter.txt")
    kill()
    start([])
    expect names_in(sam.get("/files/{old_letter}")) == ("reply.txt", "letter.txt")
  })
}

// The data folder of the last build that missed hidden entries and unclear names. It has a rule
// against EVIL, and rules for pdf and exe. It has released these four, which Sam has downloaded,
// and has a job to screen one more.
const data_with_hidden_entries = embed "old_data/with_hidden_entries/"

const released_letter = "06647619fc08109f136b42aa93f4f1fb"
const sound_zip = "06647619fc13c8c66ff8adcd790a3558"
const hidden_zip = "06647619fc1f803a2eff4bae45eabeec"
const unclear_zip = "06647619fc2b383eae76c125812a08dc"
const queued_letter = "06647619fc3ad8509b4303be75c5248b"

test "whatever fails, archives that an earlier build wrongly released are never served again"
    with scenarios {
  set_time_limit(5m)
  desk.with_data(data_with_hidden_entries, () => {
    simulate(() => {
      start([])
      wait(1s)
    })

    start([])
    olga = log_in("olga")
    for id in [hidden_zip, unclear_zip] { expect fetch(olga, id).status() is 409 | 403 }

    expect desk.status(olga, released_letter) == "released"
    expect becomes_true(15m, () => olga.get("/rules/unopened/catches").int_at("pending") == 0)
    for id in [sound_zip, queued_letter] { expect desk.status(olga, id) == "released" }

    catches = olga.get("/rules/unopened/catches")
    expect catches.int_at("items.size") == 2
    for at, (id, reason) in [(hidden_zip, "damaged"), (unclear_zip, "unclear_name")] {
      expect catches.text_at("items.{at}.file.id") == id and fetch(olga, id).status() == 403
      expect catches.text_at("items.{at}.finding.entries.0.reason") == reason
      expect catches.text_at("items.{at}.downloaded_by.0.name") == "sam"
      expect catches.json_at("items.{at}.downloaded_by.0.downloaded_as") == "[]"
    }
  })
}
