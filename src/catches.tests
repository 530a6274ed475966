import tasks
import server/scenarios { TestClient, becomes_true, kill, start, wait }
import ./desk {
  fetch, forbid, hire, log_in, send, set_name, settled_status, try_to_forbid, with_server,
}

fn exposed(officer: TestClient, rule: Str) -> List<Text> {
  catches = officer.get("/rules/{rule}/catches")
  expect catches.int_at("pending") == 0 and catches.int_at("items.size") == 1
  count = catches.int_at("items.0.downloaded_by.size")
  List.filled_by(count, index => catches.text_at("items.0.downloaded_by.{index}.name")).sorted()
}

test "a new rule lists everyone who has the old file, even if they've left" with scenarios {
  with_server(() => {
    root = log_in("root")
    (ann, bo, cy) = (hire("ann", "staff"), hire("bo", "staff"), hire("cy", "staff"))
    (worm, other) = (send("a.txt", "a WORM"), send("b.txt", "hello"))
    for (member, id) in [(ann, worm), (ann, worm), (bo, worm), (cy, other)] {
      expect settled_status(member, id) == "released" and fetch(member, id).status() == 200
    }

    expect root.delete("/members/{root.get("/members").text_at("items.1.id")}").status() == 204
    rule = forbid(root, ["WORM"])
    expect settled_status(root, worm) == "quarantined" and settled_status(root, other) == "released"
    expect fetch(cy, worm).status() == 403
    expect exposed(root, rule) == ["ann", "bo"]
    expect root.get("/rules/{rule}/catches").json_at("items.0.finding.matches.0.offsets") == "[2]"
    expect root.get("/files/{worm}/evidence").int_at("downloaded_by.size") == 2
  })
}

test "whatever fails, whoever gets a file as a rule is being added is listed" with scenarios {
  set_time_limit(5m)
  with_server(() => {
    root = log_in("root")
    staff = [hire("ann", "staff"), hire("bo", "staff")]
    id = send("a.txt", "a WORM")
    expect settled_status(root, id) == "released"
    replies = simulate(() => {
      (_, downloads) = tasks.all(
        () => try_to_forbid(root, ["WORM"]),
        () => tasks.map_index(2, index => fetch(staff[index], id)),
      )
      wait(1s)
      downloads
    })

    rule = forbid(root, ["WORM"])  // The first one may have been lost.
    expect settled_status(root, id) == "quarantined"
    names = exposed(root, rule)
    for index, reply in replies {
      if reply.body.contains("WORM") { expect names.has(staff[index].name) }
      if reply.end is :status(403 | 409) { expect not names.has(staff[index].name) }
    }
  })
}

test "renaming a file back doesn't hide a download under a name that a rule catches"
    with scenarios {
  with_server(() => {
    (root, sam) = (log_in("root"), hire("sam", "staff"))
    (page, early, slip) =
      (send("page.txt", "<html>1"), send("early.txt", "<html>2"), send("slip.txt", "<html>3"))
    for (id, name) in [(page, "page.png"), (early, "early.png"), (slip, "slip.png")] {
      expect set_name(sam, id, name).status() == 200 and settled_status(sam, id) == "released"
    }

    for id in [page, early] { expect fetch(sam, id).status() == 200 }

    expect set_name(sam, early, "early.txt").status() == 200
    rule = desk.require_png(root)
    for id in [page, early, slip] {
      expect settled_status(sam, id) == "quarantined"
      expect root.get("/files/{id}/evidence").text_at("findings.0.reason") == "not_as_named"
    }

    for (id, name) in [(page, "page.txt"), (slip, "slip.txt")] {
      expect set_name(sam, id, name).status() == 200
    }

    kill()
    start([])
    expect [page, early, slip].map(id => settled_status(sam, id))
      == ["quarantined", "quarantined", "released"]
    catches = root.get("/rules/{rule}/catches")
    expect catches.int_at("pending") == 0 and catches.int_at("items.size") == 2
    for at, (id, names) in [(page, `["page.png"]`), (early, `["early.png"]`)] {
      expect catches.text_at("items.{at}.file.id") == id
      expect catches.text_at("items.{at}.downloaded_by.0.name") == "sam"
      expect catches.json_at("items.{at}.downloaded_by.0.downloaded_as") == names
    }

    expect desk.excuse(root, rule, page).status() == 201
    for _ in 0..2 { expect fetch(sam, page).status() == 200 }

    expect root.get("/files/{page}/evidence").json_at("downloaded_by.0.downloaded_as")
      == `["page.png","page.txt"]`
  })
}

type Word = evil | worm
type Words = List<Word> where it.size <= 2
type Reader = ann | bo
type Ending = txt | pdf

// A number picks one of the files or rules that there are by then.
type Action =
  | send(Words, Ending)
  | rename(u8, Ending)
  | add_rule(Word)
  | add_type(Word)
  | remove_rule(u8)
  | excuse(rule: u8, file: u8)
  | download(Reader, u8)
  | download_as(Reader, u8, Ending)
  | delete(u8)
  | crash
  | pause

type Actions = List<Action> where it.size <= 16

data ModelFile {
  id: Text,
  words: List<Word>,
  sent_as: Ending,
  name: Ending,
  stem: Text = "a",
  copies: List<Saved> = [],
}

// One download.
data Saved { reader: Text, stem: Text, name: Ending }

// Each reader, and the different names that they got it under.
type Readers = List<(Text, List<Text>)>

fn ModelFile.readers(self) -> Readers {
  var names = Map<Text, List<Text>>()
  for one in @copies {
    names.get_or_insert(one.reader, []).push_unique("{one.stem}.{one.name.name}")
  }

  names.map((reader, got) => (copy reader, copy got)).sorted()
}

// A type's rule says that a PDF starts with the word, and any other forbids it.
data ModelRule { id: Text, word: Word, is_type: Bool = false, excused: List<List<Word>> = [] }
data Model { files: List<ModelFile> = [], rules: List<ModelRule> = [] }

fn ModelRule.catches(self, file: ModelFile) -> Bool {
  if not @is_type { return file.words.has(@word) }
  right = if file.words.first() == some(@word) { Ending.pdf } else { Ending.txt }
  file.sent_as != right or file.name != right or file.copies.any(one => one.name != right)
}

fn spell(words: [Word]) -> Text { words.map(word => word.name).join(" ") }

fn pick<T>(items: [T], number: u8) -> Int? {
  if items.is_empty() { none } else { Int(number) % items.size }
}

fn Model.send(edit self, words: [Word], name: Ending = :txt) {
  @files.push(ModelFile { id: send("a.{name.name}", spell(words)), words, sent_as: name, name })
}

fn Model.download(edit self, member: TestClient, index: Int) {
  edit file = @files[index]
  is_held = @rules.any(rule => rule.catches(file) and not rule.excused.has(file.words))
  var reply = fetch(member, file.id)
  if reply.status() == 409 {
    _ = settled_status(member, file.id)
    reply = fetch(member, file.id)
  }

  expect reply.status() == if is_held { 403 } else { 200 }
  if not is_held {
    expect reply.body == spell(file.words)
    expect reply.header("content-disposition").contains(".{file.name.name}")
    file.copies.push(Saved { reader: member.name, stem: file.stem, name: file.name })
  }
}

fn Model.act(edit self, root: TestClient, staff: [TestClient], action: Action) {
  match action {
    :send(words, name) => @send(words, name)
    :rename(number, name) => {
      edit file = @files[pick(@files, number) else return]
      reply = set_name(staff[0], file.id, "{number}.{name.name}")
      expect reply.text_at("sent_as") == "a.{file.sent_as.name}"
      (file.stem, file.name) = ("{number}", name)
    }
    :add_type(word) => {
      @rules.push(ModelRule { id: desk.require_type(root, "pdf", word.name), word, is_type: true })
    }
    :add_rule(word) => @rules.push(ModelRule { id: forbid(root, [word.name]), word })
    :remove_rule(number) => if pick(@rules, number) is some(index) {
      expect root.delete("/rules/{@rules.remove(index).id}").status() == 204
    }
    :excuse(rule_number, file_number) => {
      edit rule = @rules[pick(@rules, rule_number) else return]
      file = @files[pick(@files, file_number) else return]
      _ = settled_status(root, file.id)
      expected = if rule.excused.has(file.words) { 409 } else { 201 }
      expect desk.excuse(root, rule.id, file.id).status() == expected
      rule.excused.push(file.words)
    }
    :download(reader, number) => @download(staff[Int(reader)], pick(@files, number) else return)
    :download_as(reader, number, name) => {  // The file is renamed for just as long as that takes.
      was = @files[pick(@files, number) else return].name
      for step in [Action.rename(number, name), :download(reader, number), :rename(number, was)] {
        @act(root, staff, step)
      }
    }
    :delete(number) => if pick(@files, number) is some(index) {
      is_kept = not @files[index].copies.is_empty()
      expect root.delete("/files/{@files[index].id}").status() == if is_kept { 409 } else { 204 }
      if not is_kept { @files.remove(index) }
    }
    :crash => {
      kill()
      start([])
    }
    :pause => wait(10s)
  }
}

// Reads a rule's catches a file at a time. Returns none if any page says that files are pending.
fn all_catches(officer: TestClient, rule: Str) -> List<(Text, Readers)>? {
  var caught = List<(Text, Readers)>(), from = ""
  loop {
    reply = officer.get("/rules/{rule}/catches?limit=1&from={from.percent_encode()}")
    page = json.decode<Catches>(reply.body) catch _ { panic("the reply is a page of catches") }
    if page.pending != 0 { return none }
    for item in page.items {
      caught.push(
        (item.file.id, item.downloaded_by.map(one => (one.name, one.downloaded_as)).sorted())
      )
    }

    from = page.next else return caught
  }
}

// Returns whether every rule's catches claimed to be complete. Those that did have to be.
fn Model.check_catches(self, officer: TestClient) -> Bool {
  @rules.all(rule => {
    caught = all_catches(officer, rule.id) else return false
    expected = @files.filter(file => rule.catches(file))
    expect caught == expected.map(file => (file.id, file.readers()))
    true
  })
}

test "downloads and catches agree with a plain list of files and rules" (actions: Actions)
    with scenarios {
  set_time_limit(5m)
  with_server(() => {
    root = log_in("root")
    staff = [hire("ann", "staff"), hire("bo", "staff")]
    var model = Model {}
    model.send([:evil, :worm])
    model.send([:worm])
    model.download(staff[0], 0)
    for action in actions + [Action.add_rule(:worm), :add_type(:evil)] {
      model.act(root, staff, action)
      _ = model.check_catches(root)
    }

    expect becomes_true(2m, () => model.check_catches(root))
  })
}
