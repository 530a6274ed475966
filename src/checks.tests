test "a pattern is written as text or in hex" {
  :forbidden(patterns) = json.decode<Check>(`{"forbidden":[{"text":"é!"},{"hex":"00fF"}]}`)
    else panic("it's a combination")
  expect patterns.map(pattern => pattern.to_bytes()) == [[0xc3, 0xa9, '!'], [0, 255]]
}

test "a signature may leave bytes open" {
  expect parse_signature("52??4a") == some([some(0x52), none, some(0x4a)])
}

test "a check that's malformed, or would match anything, is refused" {
  text = each(
    `{"forbidden":[]}`,
    `{"forbidden":[{"text":""}]}`,
    `{"forbidden":[{"hex":""}]}`,
    `{"forbidden":[{"hex":"abc"}]}`,
    `{"forbidden":[{"hex":"ab??"}]}`,
    `{"file_type":{"starts_with":[],"extensions":["pdf"]}}`,
    `{"file_type":{"starts_with":[""],"extensions":["pdf"]}}`,
    `{"file_type":{"starts_with":["????"],"extensions":["pdf"]}}`,
    `{"file_type":{"starts_with":["2??5"],"extensions":["pdf"]}}`,
    `{"file_type":{"starts_with":["255"],"extensions":["pdf"]}}`,
    `{"file_type":{"starts_with":["25"],"extensions":[".pdf"]}}`,
    `{"file_type":{"starts_with":["25"]}}`,
  )
  expect json.try_decode<Check>(text) is none
}

test "a pattern may have 512 bytes" {
  expect is_hex_pattern("ab".repeat(512)) and not is_hex_pattern("ab".repeat(513))
  expect is_signature("ab".repeat(512)) and not is_signature("ab".repeat(513))
}
