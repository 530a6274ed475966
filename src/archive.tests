import json
import ./checks { Check }
import ./screener { Finding }
import ./zipping { Held, Item, Style, deflated, stored, zip_of }

const sample_rules = [
  ("C", `{"forbidden":[{"text":"ALPHA"},{"text":"OMEGA"}]}`),
  ("D", `{"file_type":{"starts_with":["25504446"],"extensions":["pdf"]}}`),
  ("E", `{"forbidden":[{"text":"EVIL"}]}`),
  ("P", `{"file_type":{"starts_with":["4d5a"],"extensions":[]}}`),
]

const plan = "an EVIL plan"

fn findings_in(
  bytes: [u8],
  allowance: Allowance? = none,
  piece_size: Int = 1 << 16,
) -> List<Finding> {
  screener = Screener(sample_rules.map(((id, text)) => ("{id}", json.decode<Check>(text))))
  var progress = screener.start()
  screener.feed(edit progress, bytes)
  own = screener.report(progress, "a.zip")
  screen(
    screener,
    Held { bytes, piece_size },
    own,
    allowance else allowance_for(bytes.size),
  ).findings
}

// Gives each finding as its rule and its reason, and then each entry's path and reason.
fn summary(bytes: [u8], allowance: Allowance? = none) -> Text {
  lines = findings_in(bytes, allowance).map(finding => {
    entries = (finding.entries else []).map(one => ", {one.path.join(">")} {one.reason.name}")
    "{finding.rule} {finding.reason.name}{entries.join("")}"
  })

  lines.join("; ")
}

fn zipped(name: Str, items: [Item]) -> Item { deflated(name, zip_of(items)) }

test "a rule's finding counts the entries that it catches, and gives the first ten" (style: Style) {
  [finding] = findings_in(zip_of(List.filled_by(12, n => deflated("{n}", plan)), style))
    else panic("there's one finding")
  expect finding.reason is :inside
    and finding.matches.is_empty()
    and finding.entry_count == some(12)
  expect (finding.entries else []).map(entry => entry.path[0]) == List.filled_by(10, n => "{n}")
}

test "a stored entry is caught in the archive's own bytes too" {
  expect json.encode(findings_in(zip_of([stored("a.txt", plan)])))
    == `[{"rule":"E","reason":"forbidden","matches":[{"pattern":0,"count":1,"offsets":[38]}],`
      + `"entry_count":1,"entries":[{"path":["a.txt"],"reason":"forbidden",`
      + `"matches":[{"pattern":0,"count":1,"offsets":[3]}]}]}]`
}

test "each entry is judged as a separate file, but not a folder or a Mac's companion" {
  items = [
    stored("docs/", ""),
    deflated("docs/a.pdf", "%PDF-1.7"),
    deflated("__MACOSX/docs/._a.pdf", [0, 5, 0x16, 7]),
    deflated("x.txt", "ALPHA"),
    deflated("y.txt", "OMEGA"),
  ]

  expect summary(zip_of(items)) == ""
  expect summary(zip_of(items + [zipped("in.zip", [deflated("bin/b.pdf", "MZ")])]))
    == "D inside, in.zip>bin/b.pdf not_as_named; P inside, in.zip>bin/b.pdf disguised"
}

test "a companion needs both its name and its bytes, and only escapes not_as_named" {
  magic: List<u8> = [0, 5, 0x16, 7]
  expect summary(zip_of([deflated("a\\._a.pdf", magic + plan.bytes)]))
    == "E inside, a\\._a.pdf forbidden"
  (name, bytes) = each(("._a/b.pdf", magic), ("._a\\b.pdf", magic), ("._a.pdf", copy magic[..3]))
  expect summary(zip_of([deflated(name, bytes)])) == "D inside, {name} not_as_named"
}

test "an entry that's named as a folder is judged unless it's empty" {
  expect summary(zip_of([deflated("a/", ""), Item { ..stored("b/", ""), flags: 1 }])) == ""
  expect summary(zip_of([deflated("a/", plan)])) == "E inside, a/ forbidden"
  hidden = Item { ..deflated("a/", plan), size: 0, crc: 0 }
  expect summary(zip_of([hidden])) == "unopened inside, a/ damaged"
  expect summary(zip_of([Item { ..hidden, flags: 1 }])) == "unopened inside, a/ encrypted"
}

test "a path has the last 255 bytes of each name, as valid text" {
  expect summary(zip_of([deflated(concat(["a", [0xff], ".pdf"]), "")]))
    == "D inside, a\u{fffd}.pdf not_as_named"
  expect summary(zip_of([deflated("é".repeat(30_000) + ".pdf", "")]))
    == "D inside, {"é".repeat(125)}.pdf not_as_named"
  expect summary(zip_of([deflated("._{"a".repeat(300)}.pdf", [0, 5, 0x16, 7])])) == ""
}

test "an archive inside three others isn't opened, but its own bytes are judged" {
  three_deep = each(
    (deflated("a.txt", plan), "E inside, 2.zip>3.zip>a.txt forbidden"),
    (zipped("4.zip", [deflated("a.txt", plan)]), "unopened inside, 2.zip>3.zip>4.zip too_deep"),
    (
      zipped("4.zip", [stored("a.txt", plan)]),
      "E inside, 2.zip>3.zip>4.zip forbidden; unopened inside, 2.zip>3.zip>4.zip too_deep",
    ),
  )

  expect summary(zip_of([zipped("2.zip", [zipped("3.zip", [three_deep.0])])])) == three_deep.1
}

test "an entry that can't be unpacked is judged by no other rule, and the next one is" {
  sound = deflated("a.pdf", plan)
  (bad, reason) = each(
    (Item { ..sound, flags: 1, method: each(u16(8), 99) }, "encrypted"),
    (Item { ..sound, method: 12 }, "unsupported"),
    (Item { ..sound, crc: 1 }, "damaged"),
    (Item { ..sound, size: each(0, 11, 13, 1 << 40) }, "damaged"),
    (Item { ..sound, packed: each(copy sound.packed[..9], sound.packed + [0]) }, "damaged"),
  )

  expect summary(zip_of([bad, deflated("b", plan)], Style { is_zip64: true }))
    == "E inside, b forbidden; unopened inside, a.pdf {reason}"
}

test "an entry whose two headers disagree is damaged" {
  var bytes = zip_of([deflated("a", plan), deflated("b", plan)])
  bytes[14] ^= 1
  expect summary(bytes) == "E inside, b forbidden; unopened inside, a damaged"
}

test "a damaged archive's entries aren't judged" {
  items = [deflated("a", plan), Item { ..deflated("b", ""), is_listed: false }]
  expect summary(zip_of(items)) == "unopened damaged"
  expect summary(zip_of([zipped("in.zip", items), deflated("c", plan)]))
    == "E inside, c forbidden; unopened inside, in.zip damaged"
}

test "unpacking stops at the limits, and what was found is kept" {
  inner = zip_of([deflated("b", plan), Item { ..stored("c", "x"), flags: 1 }])
  bytes = zip_of([stored("a/", ""), deflated("in", inner), deflated("d", plan)])
  all = inner.size + 2 * plan.size
  expect summary(bytes, Allowance { entries: 5, bytes: all })
    == "E inside, in>b forbidden, d forbidden; unopened inside, in>c encrypted"
  expect summary(
    bytes,
    each(Allowance { entries: 4, bytes: all }, Allowance { entries: 5, bytes: all - 1 }),
  ) == "E inside, in>b forbidden; unopened too_large, in>c encrypted"
  expect summary(bytes, Allowance { entries: each(0..=2), bytes: all }) == "unopened too_large"
}

test allowance_for {
  0         => Allowance { entries: 10_000, bytes: 10_485_760 }
  100_000   => Allowance { entries: 10_000, bytes: 20_485_760 }
  5_263_851 => Allowance { entries: 10_000, bytes: 536_870_860 }
  5_263_852 => Allowance { entries: 10_000, bytes: 536_870_912 }
}
