const sample_rules = [
  ("eicar", `{"forbidden":[{"text":"EICAR"}]}`),
  ("pdf", `{"file_type":{"starts_with":["25504446"],"extensions":["PDF"]}}`),
  ("macro", `{"forbidden":[{"text":"AutoOpen"},{"hex":"5368656c6c"}]}`),
  ("program", `{"file_type":{"starts_with":["2321","4d5a"],"extensions":[]}}`),
  ("video", `{"file_type":{"starts_with":["????????66747970"],"extensions":["mp4","mov"]}}`),
]

fn screen(name: Str, pieces: [Str]) -> Report {
  screener = Screener(sample_rules.map(((id, text)) => ("{id}", json.decode<Check>(text))))
  var progress = screener.start()
  for piece in pieces { screener.feed(edit progress, piece) }

  screener.report(progress, name)
}

fn verdict(name: Str, contents: Str) -> Text {
  screen(name, [contents]).findings.map(found => "{found.rule} {found.reason.name}").join(", ")
}

test "a forbidden string is caught, with its offsets" {
  matches: List<Match> = [Match { pattern: 0, count: 2, offsets: [2, 8] }]
  expect screen("a.txt", ["a EICAR EICAR"]).findings
    == [Finding { rule: "eicar", reason: :forbidden, matches }]
  expect verdict("a.txt", "eicar EICA R") == ""
}

test "a combination needs all of its patterns, in any order" {
  expect verdict("a.doc", each("AutoOpen AutoOpen", "Shell")) == ""
  found = screen("a.doc", ["Shell AutoOpen"]).findings
  expect found.map(finding => finding.rule) == ["macro"]
  expect found[0].matches.map(one => (one.pattern, one.offsets)) == [(0, [6]), (1, [0])]
}

test "a file's name and leading bytes have to agree" {
  expect verdict(each("a.pdf", "a.txt.Pdf"), "%PDF-1.7") == ""
  expect verdict(each("a.txt", "a.pdf.txt", "pdf"), "%PDF-1.7") == "pdf disguised"
  expect verdict("a.pdf", each("", "%PD", " %PDF")) == "pdf not_as_named"
  expect verdict(each("a.mp4", "a.mov"), "1234ftyp") == ""
  expect verdict("a.txt", each("", "see %PDF")) == ""
}

test "a type with no extensions is banned, and the evidence says which signature matched" {
  found = screen(each("a.exe", "a"), ["MZ.."]).findings
  expect found.size == 1 and found[0].matches == [Match { pattern: 1, count: 1, offsets: [0] }]
}

test "passing as one type doesn't hide another" {
  expect verdict("a.mp4", "MZ..ftyp") == "program disguised"
  expect verdict("a.pdf", "MZ EICAR") == "eicar forbidden, pdf not_as_named, program disguised"
}

test "the report is the same wherever the file is cut" {
  file = "MZ..ftypShell EICAR AutoOpen"
  whole = screen("a.txt", [file])
  expect whole.findings.size == 4
  first = each(0..=28)
  second = each(first..=28)
  expect screen("a.txt", [file[..first], file[first..second], file[second..]]) == whole
}

test "the report names the file's bytes" {
  report = screen("a.txt", ["a", "bc"])
  expect report.sha256 == "ba7816bf8f01cfea414140de5dae2223b00361a396177a9cb410ff61f20015ad"
  expect report.leading_bytes == "616263"
}
