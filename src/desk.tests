// Helpers for the tests that run the real server on a simulated network, disk and clock.
import codec
import json
import sha256
import server/scenarios { Call, Reply, TestClient, anonymous, as_user, becomes_true, main_host }
import ./main

const root_settings = ["ADMIN_NAME=root", "ADMIN_PASSWORD=root password"]

pub fn with_server(scene: fn()) { scenarios.run(main.main, settings: root_settings, scene) }

// Behind a proxy, senders can have different addresses.
pub fn with_proxy(scene: fn()) {
  scenarios.run(main.main, settings: root_settings, behind_proxy: true, scene)
}

pub fn sender_at(address: Str) -> TestClient { anonymous().with_header("x-forwarded-for", address) }

// The scene starts the server, on one of the folders in old_data/, which earlier builds wrote. It
// fakes the hashing of passwords, so it has an admin of its own, Olga.
pub fn with_data(folder: [(Str, [u8])], scene: fn()) {
  named = folder.map(((name, bytes)) => ("data/{name}", bytes))
  files = named.map(file => (file.0[..], file.1))
  settings = ["ADMIN_NAME=olga", "ADMIN_PASSWORD=olga password"]
  scenarios.run(main.main, autostart: false, settings: settings, files: files, scene)
}

pub fn log_in(name: Str) -> TestClient {
  as_user(name)
    .with_login(anonymous().post("/login", "name={name}&password={name}+password", :form))
}

pub fn try_to_hire(by: TestClient, name: Str, role: Str) -> Reply {
  member = json.object().put("name", name).put("password", "{name} password").put("role", role)
  by.post("/members", member.finish())
}

// Adds a member, and logs them in.
pub fn hire(name: Str, role: Str) -> TestClient {
  expect try_to_hire(log_in("root"), name, role).status() == 201
  log_in(name)
}

// Sends a file as a member of the public, and returns its id.
pub fn send(name: Str, contents: [u8], sender: TestClient = anonymous()) -> Text {
  reply = sender.call_with_bytes("POST", "/files?name={name.percent_encode()}", contents)
  expect reply.status() == 202
  reply.text_at("id")
}

pub fn piece_path(id: Str, number: Int) -> Text { "/uploads/{id}/pieces/{number}" }

pub fn put_piece(id: Str, number: Int, contents: [u8], sender: TestClient = anonymous()) -> Reply {
  sender.call_with_bytes("PUT", piece_path(id, number), contents)
}

// Begins an upload, sends its first pieces, and returns its id.
pub fn begin_upload(
  pieces: [[u8]] = [],
  name: Str = "a.txt",
  sender: TestClient = anonymous(),
) -> Text {
  id = sender.post("/uploads", json.object().put("name", name).finish()).text_at("id")
  for number, piece in pieces { expect put_piece(id, number, piece, sender).status() == 204 }

  id
}

// The request that finishes an upload, for a test that sends it later.
pub fn finish_call(id: Str, size: Int, sender: TestClient = anonymous()) -> Call {
  sender.new_request("POST", "/uploads/{id}/finish", json.object().put("size", size).finish())
}

pub fn finish_upload(id: Str, size: Int, sender: TestClient = anonymous()) -> Reply {
  finish_call(id, size, sender).send()
}

// Does what `send` does, by an upload in these pieces.
pub fn send_in_pieces(name: Str, pieces: [[u8]]) -> Text {
  id = begin_upload(pieces, name)
  expect finish_upload(id, pieces.sum(piece => piece.size)).status() == 202
  id
}

fn try_to_add_rule(by: TestClient, take looks_for: json.Writer) -> Reply {
  by.post("/rules", json.object().put("name", "a rule").object("looks_for", looks_for).finish())
}

data TextPattern is json.Json { text: Text }

pub fn try_to_forbid(by: TestClient, texts: [Str]) -> Reply {
  try_to_add_rule(by, json.object().put("forbidden", texts.map(text => TextPattern { text })))
}

// Adds a rule against files that have all of the texts, and returns its id.
pub fn forbid(officer: TestClient, texts: [Str]) -> Text {
  reply = try_to_forbid(officer, texts)
  expect reply.status() == 201
  reply.text_at("id")
}

// Adds a rule that just the files that start with `prefix` have the extension, and returns its id.
pub fn require_type(officer: TestClient, extension: Str, prefix: [u8]) -> Text {
  file_type = json.object().put("starts_with", [codec.hex(prefix)]).put("extensions", [extension])
  reply = try_to_add_rule(officer, json.object().object("file_type", file_type))
  expect reply.status() == 201
  reply.text_at("id")
}

pub fn require_pdf(officer: TestClient) -> Text { require_type(officer, "pdf", "%PDF") }

pub fn require_png(officer: TestClient) -> Text {
  require_type(officer, "png", [0x89, 'P', 'N', 'G'])
}

pub fn status(member: TestClient, id: Str) -> Text { member.get("/files/{id}").text_at("status") }

// Waits for a file to be screened.
pub fn settled_status(member: TestClient, id: Str) -> Text {
  expect becomes_true(2m, () => status(member, id) != "pending")
  status(member, id)
}

pub fn fetch(member: TestClient, id: Str) -> Reply { member.post("/files/{id}/download", "") }

pub fn set_name(member: TestClient, id: Str, name: Str) -> Reply {
  member.put("/files/{id}/name", json.object().put("name", name).finish())
}

// A file's `name` and `sent_as`, from the place in a reply that `prefix` leads to.
pub fn names_in(reply: Reply, prefix: Str = "") -> (Text, Text) {
  (reply.text_at("{prefix}name"), reply.text_at("{prefix}sent_as"))
}

// Asks for an exception to a rule, for the bytes that have this SHA-256.
pub fn excuse_hash(by: TestClient, rule: Str, hash: Str) -> Reply {
  exception = json.object().put("sha256", hash).put("reason", "It's harmless.")
  by.post("/rules/{rule}/exceptions", exception.finish())
}

// The same for the bytes of a file that has been screened.
pub fn excuse(by: TestClient, rule: Str, file: Str) -> Reply {
  excuse_hash(by, rule, by.get("/files/{file}").text_at("sha256"))
}

pub fn hash_of(bytes: [u8]) -> Text { codec.hex(sha256.sha256(bytes)) }

pub fn bytes_in_vault() -> Int {
  main_host().edit_disk(disk => {
    disk.files
      .map((path, bytes) => if path.contains("data/pieces/") { bytes.size } else { 0 })
      .sum()
  })
}
