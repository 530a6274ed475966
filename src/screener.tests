const sample_rules = [
  ("eicar", `{"forbidden":[{"text":"EICAR"}]}`),
  ("pdf", `{"file_type":{"starts_with":["25504446"],"extensions":["PDF"]}}`),
  ("macro", `{"forbidden":[{"text":"AutoOpen"},{"hex":"5368656c6c"}]}`),
  ("program", `{"file_type":{"starts_with":["2321","4d5a"],"extensions":[]}}`),
  ("video", `{"file_type":{"starts_with":["????????66747970"],"extensions":["mp4","mov"]}}`),
]

fn screen(names: [Text], pieces: [Str]) -> Report {
  screener = Screener(sample_rules.map(((id, text)) => ("{id}", json.decode<Check>(text))))
  var progress = screener.start()
  for piece in pieces { screener.feed(edit progress, piece) }

  screener.report(progress, names)
}

fn verdict(name: Str, contents: Str) -> Text { verdict_under([name], contents) }

fn verdict_under(names: [Text], contents: Str) -> Text {
  screen(names, [contents]).findings.map(found => "{found.rule} {found.reason.name}").join(", ")
}

test "a forbidden string is caught, with its offsets" {
  matches: List<Match> = [Match { pattern: 0, count: 2, offsets: [2, 8] }]
  expect screen(["a.txt"], ["a EICAR EICAR"]).findings
    == [Finding { rule: "eicar", reason: :forbidden, matches }]
  expect verdict("a.txt", "eicar EICA R") == ""
}

test "a combination needs all of its patterns, in any order" {
  expect verdict("a.doc", each("AutoOpen AutoOpen", "Shell")) == ""
  found = screen(["a.doc"], ["Shell AutoOpen"]).findings
  expect found.map(finding => finding.rule) == ["macro"]
  expect found[0].matches.map(one => (one.pattern, one.offsets)) == [(0, [6]), (1, [0])]
}

test "a file's name and leading bytes have to agree" {
  expect verdict(each("a.pdf", "a.txt.Pdf"), "%PDF-1.7") == ""
  expect verdict(each("a.txt", "a.pdf.txt", "pdf"), "%PDF-1.7") == "pdf disguised"
  expect verdict("a.pdf", each("", "%PD", " %PDF")) == "pdf not_as_named"
  expect verdict(each("a.mp4", "a.mov"), "1234ftyp") == ""
  expect verdict("a.txt", each("", "see %PDF")) == ""
}

test "a file with two names has to agree with both, and a rule still has one finding" {
  names: List<Text> = each(["a.pdf", "b.txt"], ["b.txt", "a.pdf"])
  expect verdict_under(names, "%PDF-1.7") == "pdf disguised"
  expect verdict_under(names, "EICAR") == "eicar forbidden, pdf not_as_named"
  expect verdict_under(["a.doc", "b.txt"], "%PDF-1.7") == "pdf disguised"
  expect verdict_under(["a.mp4", "b.mov"], "1234ftyp") == ""
}

test "a type with no extensions is banned, and the evidence says which signature matched" {
  found = screen([each("a.exe", "a")], ["MZ.."]).findings
  expect found.size == 1 and found[0].matches == [Match { pattern: 1, count: 1, offsets: [0] }]
}

test "passing as one type doesn't hide another" {
  expect verdict("a.mp4", "MZ..ftyp") == "program disguised"
  expect verdict("a.pdf", "MZ EICAR") == "eicar forbidden, pdf not_as_named, program disguised"
}

test "the report is the same wherever the file is cut" {
  file = "MZ..ftypShell EICAR AutoOpen"
  whole = screen(["a.txt"], [file])
  expect whole.findings.size == 4
  first = each(0..=28)
  second = each(first..=28)
  expect screen(["a.txt"], [file[..first], file[first..second], file[second..]]) == whole
}

test "the report names the file's bytes" {
  report = screen(["a.txt"], ["a", "bc"])
  expect report.sha256 == "ba7816bf8f01cfea414140de5dae2223b00361a396177a9cb410ff61f20015ad"
  expect report.leading_bytes == "616263"
}

// With so few bytes and extensions, drawn rules often catch a file and overlap each other.
table Symbol | byte: u8 | digits: Str {
  letter     | 'm'      | "6D"
  high       | 255      | "ff"
}

table Ending | text: Str | lower: Str {
  pdf        | "pdf"     | "pdf"
  capitals   | "PDF"     | "pdf"
  shorter    | "df"      | "df"
}

type Word = List<Symbol> where 1 <= it.size <= 3
type Words = List<Word> where 1 <= it.size <= 3

// A signature, where none is any byte.
type Mask = List<Symbol?> where it.size <= 3 and it.any(symbol => symbol is not none)
type Masks = List<Mask> where 1 <= it.size <= 3
type Endings = List<Ending> where it.size <= 3
type DrawnRule = forbidden(Words) | file_type(Masks, Endings)

fn to_check(rule: DrawnRule) -> Check {
  match rule {
    :forbidden(words) =>
      :forbidden(words.map(word => checks.Pattern.hex(word.map(symbol => symbol.digits).join(""))))
    :file_type(masks, endings) => :file_type(FileType {
      starts_with: masks.map(mask => mask.map(symbol => symbol?.digits else "??").join("")),
      extensions: endings.map(ending => "{ending.text}"),
    })
  }
}

// The slow model, which judges one rule by itself and looks at the whole file.
fn judge_plainly(rule: Str, drawn: DrawnRule, name: [Ending], file: [Symbol]) -> Finding? {
  var matches = List<Match>()
  match drawn {
    :forbidden(words) => {
      for pattern, word in words {
        starts = List.filled_by(file.size, at => at).filter(at => file[at..].starts_with(word))
        if starts.is_empty() { return none }
        matches.push(Match { pattern, count: starts.size, offsets: starts.first_items(10) })
      }

      Finding { rule, reason: :forbidden, matches }
    }
    :file_type(masks, endings) => {
      for pattern, mask in masks {
        var fits = mask.size <= file.size
        for at, symbol in mask { fits = fits and (symbol is none or symbol == file[at]) }

        if fits and matches.is_empty() { matches.push(Match { pattern, count: 1, offsets: [0] }) }
      }

      is_named_so =
        name.size > 1 and endings.any(listed => listed.lower == name[name.size - 1].lower)
      if is_named_so != matches.is_empty() { return none }
      Finding { rule, reason: if is_named_so { :not_as_named } else { :disguised }, matches }
    }
  }
}

type DrawnNames = List<Endings> where 1 <= it.size <= 2

test "any set of rules finds what each of them would by itself" (
  drawn: List<DrawnRule>,
  names: DrawnNames,
  parts: List<List<Symbol>>,
) {
  screener = Screener(List.filled_by(drawn.size, id => ("{id}", to_check(drawn[id]))))
  var progress = screener.start()
  for part in parts {
    screener.feed(edit progress, part.map(symbol => symbol.byte))
  }

  file = parts.flat_map(part => part)
  var expected = List<Finding>()
  for id, rule in drawn {
    under_each = names.filter_map(name => judge_plainly("{id}", rule, name, file))
    expected.extend(under_each.first_items(1))
  }

  spelled = names.map(name => name.map(ending => ending.text).join("."))
  expect screener.report(progress, spelled).findings == expected
}

test "the longest signature is judged by its last byte, across pieces" {
  starts_with: checks.Signatures = ["??".repeat(511) + "21"]
  screener = Screener([("long", :file_type(FileType { starts_with, extensions: [] }))])
  last = each("!", "!?", "?!", "")
  var progress = screener.start()
  for piece in ["a".repeat(300), "a".repeat(211) + last] { screener.feed(edit progress, piece) }

  expect screener.report(progress, ["a"]).findings.is_empty() == not last.starts_with("!")
}
