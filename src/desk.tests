// Helpers for the tests that run the real server on a simulated network, disk and clock.
import server/scenarios { anonymous }
import ./main

pub fn with_server(scene: fn()) { scenarios.run(main.main, scene) }

// Sends a file as a member of the public, and returns its id.
pub fn send(name: Str, contents: [u8]) -> Text {
  reply = anonymous().call_with_bytes("POST", "/files?name={name.percent_encode()}", contents)
  expect reply.status() == 202
  reply.text_at("id")
}
