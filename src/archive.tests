import codec
import json
import ./checks { Check }
import ./screener { CaughtEntry, Finding, Match, Reason }
import ./zipping { Held, Item, Style, deflated, stored, unicode_path, zip_of }

const sample_rules = [
  ("C", `{"forbidden":[{"text":"ALPHA"},{"text":"OMEGA"}]}`),
  ("D", `{"file_type":{"starts_with":["25504446"],"extensions":["pdf"]}}`),
  ("E", `{"forbidden":[{"text":"EVIL"}]}`),
  ("P", `{"file_type":{"starts_with":["4d5a"],"extensions":[]}}`),
]

// These leave a program alone if it's named as one.
const type_rules = [
  ("D", `{"file_type":{"starts_with":["25504446"],"extensions":["pdf"]}}`),
  ("X", `{"file_type":{"starts_with":["4d5a"],"extensions":["exe"]}}`),
]

const plan = "an EVIL plan"

fn findings_in(
  bytes: [u8],
  allowance: Allowance? = none,
  piece_size: Int = 1 << 16,
  rules: [(Str, Str)] = sample_rules,
) -> List<Finding> {
  screener = Screener(rules.map(((id, text)) => ("{id}", json.decode<Check>(text))))
  var progress = screener.start()
  screener.feed(edit progress, bytes)
  own = screener.report(progress, ["a.zip"])
  screen(
    screener,
    Held { bytes, piece_size },
    own,
    allowance else allowance_for(bytes.size),
  ).findings
}

// Gives each finding as its rule and its reason, and then each entry's path and reason.
fn summary(bytes: [u8], allowance: Allowance? = none) -> Text {
  lines = findings_in(bytes, allowance).map(finding => {
    entries = (finding.entries else []).map(one => ", {one.path.join(">")} {one.reason.name}")
    "{finding.rule} {finding.reason.name}{entries.join("")}"
  })

  lines.join("; ")
}

fn zipped(name: Str, items: [Item]) -> Item { deflated(name, zip_of(items)) }

test "a rule's finding counts the entries that it catches, and gives the first ten" (style: Style) {
  [finding] = findings_in(zip_of(List.filled_by(12, n => deflated("{n}", plan)), style))
    else panic("there's one finding")
  expect finding.reason is :inside
    and finding.matches.is_empty()
    and finding.entry_count == some(12)
  expect (finding.entries else []).map(entry => entry.path[0]) == List.filled_by(10, n => "{n}")
}

test "a stored entry is caught in the archive's own bytes too" {
  expect json.encode(findings_in(zip_of([stored("a.txt", plan)])))
    == `[{"rule":"E","reason":"forbidden","matches":[{"pattern":0,"count":1,"offsets":[38]}],`
      + `"entry_count":1,"entries":[{"path":["a.txt"],"reason":"forbidden",`
      + `"matches":[{"pattern":0,"count":1,"offsets":[3]}]}]}]`
}

test "each entry is judged as a separate file, but not a folder or a Mac's companion" {
  items = [
    stored("docs/", ""),
    deflated("docs/a.pdf", "%PDF-1.7"),
    deflated("__MACOSX/docs/._a.pdf", [0, 5, 0x16, 7]),
    deflated("x.txt", "ALPHA"),
    deflated("y.txt", "OMEGA"),
  ]

  expect summary(zip_of(items)) == ""
  expect summary(zip_of(items + [zipped("in.zip", [deflated("bin/b.pdf", "MZ")])]))
    == "D inside, in.zip>bin/b.pdf not_as_named; P inside, in.zip>bin/b.pdf disguised"
}

test "a companion needs both its name and its bytes, and only escapes not_as_named" {
  magic: List<u8> = [0, 5, 0x16, 7]
  expect summary(zip_of([deflated("a\\._a.pdf", magic + plan.bytes)]))
    == "E inside, a\\._a.pdf forbidden"
  (name, bytes) = each(("._a/b.pdf", magic), ("._a\\b.pdf", magic), ("._a.pdf", copy magic[..3]))
  expect summary(zip_of([deflated(name, bytes)])) == "D inside, {name} not_as_named"
}

test "an entry that's named as a folder is judged unless it's empty" {
  expect summary(zip_of([deflated("a/", ""), Item { ..stored("b/", ""), flags: 1 }])) == ""
  expect summary(zip_of([deflated("a/", plan)])) == "E inside, a/ forbidden"
  hidden = Item { ..deflated("a/", plan), size: 0, crc: 0 }
  expect summary(zip_of([hidden])) == "unopened inside, a/ damaged"
  expect summary(zip_of([Item { ..hidden, flags: 1 }])) == "unopened inside, a/ encrypted"
}

test "a path has the last 255 bytes of each name, as valid text" {
  expect summary(zip_of([deflated(concat(["a", [0xff], ".pdf"]), "")]))
    == "D inside, a\u{fffd}.pdf not_as_named"
  expect summary(zip_of([deflated("é".repeat(30_000) + ".pdf", "")]))
    == "D inside, {"é".repeat(125)}.pdf not_as_named"
  expect summary(zip_of([deflated("._{"a".repeat(300)}.pdf", [0, 5, 0x16, 7])])) == ""
}

test "an entry is caught if programs disagree about its name" {
  program = stored("a.exe", "MZxx")
  field = unicode_path("a.exe", each("invoice.pdf", "invoice.pdf\u{0}.exe"))
  page_name = each("pdf.", "pdf ", "pdf::$DATA", "pdf;1", "p\u{1}df", "pdf/.")
  item = each(
    stored("invoice.pdf\u{0}.exe", "MZxx"),
    Item { ..program, own_extra: field },
    Item { ..program, listed_extra: field },
    stored("invoice.{page_name}", "<html>"),
  )

  path = json.encode([item.name.utf8_lossy()])
  expect json.encode(findings_in(zip_of([item]), rules: type_rules))
    == `[{"rule":"unopened","reason":"inside","matches":[],"entry_count":1,"entries":[{"path":`
      + path
      + `,"reason":"unclear_name","matches":[]}]}]`
}

test "ordinary names are clear, and a folder's name doesn't matter" {
  muller = concat(["M", [0x81], "ller.pdf"])
  field = unicode_path(muller, each("Müller.pdf", "Müller.PDF", ""))
  item = each(
    stored(each("./docs/a.pdf", "Acme Inc./a.pdf", "Notes 10:30?.pdf"), "%PDF-1.7"),
    Item { ..stored(muller, "%PDF-1.7"), own_extra: field, listed_extra: field },
    stored(each("docs/Icon\r", "Icon\r", "__MACOSX/docs/._Icon\r", "a.b:c/README"), ""),
    each(stored("a\u{0}./", ""), deflated("a\u{0}./", "")),
  )

  expect summary(zip_of([item])) == ""
}

test "an unclear name is the last reason to catch an entry, and other rules still judge it" {
  expect summary(zip_of([deflated("a.txt.", plan)]))
    == "E inside, a.txt. forbidden; unopened inside, a.txt. unclear_name"
  expect summary(zip_of([zipped("in.zip.", [deflated("a ", plan)])]))
    == "E inside, in.zip.>a  forbidden; unopened inside, in.zip. unclear_name, in.zip.>a  unclear_name"
  expect summary(zip_of([Item { ..deflated("a.txt.", plan), flags: 1 }]))
    == "unopened inside, a.txt. encrypted"
  expect summary(zip_of([deflated("in.zip.", zip.signature)])) == "unopened inside, in.zip. damaged"
}

table Bit     | text: Str {
  pdf         | ".pdf"
  exe         | ".EXE"
  letter      | "d"
  dot         | "."
  space       | " "
  slash       | "/"
  zero        | "\u{0}"
  control     | "\u{1f}"
  delete      | "\u{7f}"
  line_end    | "\r"
  version     | ";1"
  data_stream | "::$DATA"
}

type Bits = List<Bit> where it.size <= 4

// What various programs and file systems do to a name as they unpack it.
type Habit = ends_at_zero | drops_controls | drops_version | drops_stream | drops_dot_part | trims

fn Habit.apply(self, name: Str) -> Text {
  match self {
    :ends_at_zero => name.cut('\u{0}').0
    :drops_controls => name.bytes.filter(byte => ' ' <= byte <= '~').into_text_lossy()
    :drops_version => name.trim_suffix(";1")
    :drops_stream => name.trim_suffix("::$DATA")
    :drops_dot_part => name.trim_suffix("/.")
    :trims => name[..(name.bytes.find_last_where(byte => byte is not ('.' | ' ')) else -1) + 1]
  }
}

test "an entry that's released isn't in disguise, whichever way it's unpacked" (
  bits: Bits,
  other: (Bits, Bool)?,
  habits: List<Habit>,
) {
  var name = "a{each("", ".pdf")}" + bits.map(bit => bit.text).join("")
  contents = each("%PDF", "MZ", "<html>")
  var item = stored(name, contents)
  if other is some((other_bits, is_listed)) {
    name = "b" + other_bits.map(bit => bit.text).join("")
    field = unicode_path(item.name, name)
    if is_listed { item.listed_extra = field } else { item.own_extra = field }
  }

  if not findings_in(zip_of([item]), rules: type_rules).is_empty() { return }
  for habit in habits { name = habit.apply(name) }

  expect name.ends_with(".pdf") == (contents == "%PDF")
  expect name.ends_with(".EXE") == (contents == "MZ")
}

test "an archive inside three others isn't opened, but its own bytes are judged" {
  three_deep = each(
    (deflated("a.txt", plan), "E inside, 2.zip>3.zip>a.txt forbidden"),
    (zipped("4.zip", [deflated("a.txt", plan)]), "unopened inside, 2.zip>3.zip>4.zip too_deep"),
    (
      zipped("4.zip", [stored("a.txt", plan)]),
      "E inside, 2.zip>3.zip>4.zip forbidden; unopened inside, 2.zip>3.zip>4.zip too_deep",
    ),
  )

  expect summary(zip_of([zipped("2.zip", [zipped("3.zip", [three_deep.0])])])) == three_deep.1
}

test "an entry that can't be unpacked is judged by no other rule, and the next one is" {
  sound = deflated("a.pdf", plan)
  (bad, reason) = each(
    (Item { ..sound, flags: 1, method: each(u16(8), 99) }, "encrypted"),
    (Item { ..sound, method: 12 }, "unsupported"),
    (Item { ..sound, crc: 1 }, "damaged"),
    (Item { ..sound, size: each(0, 11, 13, 1 << 40) }, "damaged"),
    (Item { ..sound, packed: each(copy sound.packed[..9], sound.packed + [0]) }, "damaged"),
  )

  expect summary(zip_of([bad, deflated("b", plan)], Style { is_zip64: true }))
    == "E inside, b forbidden; unopened inside, a.pdf {reason}"
}

test "an entry whose two headers disagree is damaged" {
  var bytes = zip_of([deflated("a", plan), deflated("b", plan)])
  bytes[14] ^= 1
  expect summary(bytes) == "E inside, b forbidden; unopened inside, a damaged"
}

test "a damaged archive's entries aren't judged" {
  items = [deflated("a", plan), Item { ..deflated("b", ""), is_listed: false }]
  expect summary(zip_of(items)) == "unopened damaged"
  expect summary(zip_of([zipped("in.zip", items), deflated("c", plan)]))
    == "E inside, c forbidden; unopened inside, in.zip damaged"
}

// A common program unpacks the plan from each of these.
const inside_zip64_end =
  "UEsDBBQAAAAIAAAAIQCGphA2BwAAAAUAAAAFAAAAYS50eHTLSM3JyQcAUEsBAhQAFAAAAAgAAAAhAIamEDYHAAAA"
    + "BQAAAAUAAAAAAAAAAAAAAAAAAAAAAGEudHh0UEsGBsgAAAAAAAAALQAtAAAAAAAAAAAAAQAAAAAAAAABAAAAAAAA"
    + "ADMAAAAAAAAAKgAAAAAAAABQSwMEFAAAAAgAAAAhADe1RxYOAAAADAAAAAUAAABiLnR4dEvMU3AN8/RRKMhJzAMA"
    + "UEsBAhQAFAAAAAgAAAAhADe1RxYOAAAADAAAAAUAAAAAAAAAAAAAAAAAlQAAAGIudHh0UEsGBiwAAAAAAAAALQAt"
    + "AAAAAAAAAAAAAQAAAAAAAAABAAAAAAAAADMAAAAAAAAAxgAAAAAAAABQSwYHAAAAAF0AAAAAAAAAAQAAAFBLBQYA"
    + "AAAA////////////////AAA="

const behind_two_sizes =
  "UEsDBC0AAAAAAAAAIQAc30Qh//////////8FACgAYS50eHQBABAAPgAAAAAAAAA+AAAAAAAAAAEAEAAJAAAAAAAA"
    + "AAkAAAAAAAAAaGVsbG+GphA2UEsDBC0AAAAIAAAAIQA3tUcWDgAAAAwAAAAFAAAAYi50eHRLzFNwDfP0USjIScwD"
    + "AFifNElQSwECFAAtAAAAAAAAACEAHN9EIT4AAAA+AAAABQAAAAAAAAAAAAAAAAAAAAAAYS50eHRQSwUGAAAAAAEA"
    + "AQAzAAAAiQAAAAAA"

const said_to_be_empty =
  "UEsDBC0AAAAIAAAAIQAAAAAAAAAAAAAAAAAFAAAAYS50eHRLzFNwDfP0USjIScwDAFBLAQIUAC0AAAAIAAAAIQAA"
    + "AAAAAAAAAAAAAAAFAAAAAAAAAAAAAAAAAAAAAABhLnR4dFBLBQYAAAAAAQABADMAAAAxAAAAAAA="

test "an archive is damaged if some programs find more in it than its directory lists" {
  (encoded, alone, nested) = each(
    (inside_zip64_end, "unopened damaged", "in.zip"),
    (behind_two_sizes, "unopened inside, a.txt damaged", "in.zip>a.txt"),
    (said_to_be_empty, "unopened inside, a.txt damaged", "in.zip>a.txt"),
  )

  bytes = codec.from_base64(encoded) else panic("it's base64")
  expect summary(bytes) == alone
  expect summary(zip_of([deflated("in.zip", bytes)])) == "unopened inside, {nested} damaged"
}

test "unpacking stops at the limits, and what was found is kept" {
  inner = zip_of([deflated("b", plan), Item { ..stored("c", "x"), flags: 1 }])
  bytes = zip_of([stored("a/", ""), deflated("in", inner), deflated("d", plan)])
  all = inner.size + 2 * plan.size
  expect summary(bytes, Allowance { entries: 5, bytes: all })
    == "E inside, in>b forbidden, d forbidden; unopened inside, in>c encrypted"
  expect summary(
    bytes,
    each(Allowance { entries: 4, bytes: all }, Allowance { entries: 5, bytes: all - 1 }),
  ) == "E inside, in>b forbidden; unopened too_large, in>c encrypted"
  expect summary(bytes, Allowance { entries: each(0..=2), bytes: all }) == "unopened too_large"
}

test "an entry that runs past its recorded size is stopped there, and isn't too large" {
  bomb = Item { ..deflated("a", List.filled(9_000, u8(0))), size: 5 }
  expect summary(zip_of([bomb, deflated("b", plan)]), Allowance { entries: 2, bytes: 18 })
    == "E inside, b forbidden; unopened inside, a damaged"
}

test allowance_for {
  0         => Allowance { entries: 10_000, bytes: 10_485_760 }
  100_000   => Allowance { entries: 10_000, bytes: 20_485_760 }
  5_263_851 => Allowance { entries: 10_000, bytes: 536_870_860 }
  5_263_852 => Allowance { entries: 10_000, bytes: 536_870_912 }
}

table Name | full: Str   | is_pdf: Bool | is_dotted: Bool {
  text     | "a.pdf/b"   | false        | false
  pdf      | "a\\b.PDF"  | true         | false
  dotted   | "a/._b.pdf" | true         | true
  unclear  | "a.pdf;1"   | false        | false
}

table Word | text: Str {
  evil     | "EVIL"
  half     | "EV"
  rest     | "IL"
  alpha    | "ALPHA"
  omega    | "OMEGA"
  program  | "MZ"
  pdf      | "%PDF"
  mac      | "\u{0}\u{5}\u{16}\u{7}"
}

type Flaw = encrypted | unsupported | damaged
type Contents = words(List<Word>) | archive(List<Node>, Style) | cut_archive(List<Node>)
data Node { name: Name, contents: Contents, is_stored: Bool, flaw: Flaw?, is_flawed: Bool }

fn Contents.bytes(self) -> List<u8> {
  match self {
    :words(words) => words.map(word => word.text).join("").into_bytes()
    :archive(nodes, style) => zip_of(nodes.map(node => node.item()) + [stored("last/", "")], style)
    :cut_archive(nodes) => {
      whole = Contents.archive(nodes, Style {}).bytes()
      copy whole[..whole.size - 1]
    }
  }
}

fn Node.item(self) -> Item {
  bytes = @contents.bytes()
  item = if @is_stored { stored(@name.full, bytes) } else { deflated(@name.full, bytes) }
  match @actual_flaw() {
    none => item
    some(:encrypted) => Item { ..item, flags: 1 }
    some(:unsupported) => Item { ..item, method: 14 }
    some(:damaged) => Item { ..item, crc: ~item.crc }
  }
}

fn Node.actual_flaw(self) -> Flaw? {
  if @is_flawed { @flaw } else { none }
}

// The slow model, which goes by the drawn tree and never reads an archive. `caught` has each rule
// and what it caught, in order.
data Model { caught: List<(Text, Frozen<CaughtEntry>)> = [], entries: Int = 0, bytes: Int = 0 }

fn matches_of(bytes: [u8], patterns: [Str]) -> List<Match> {
  List.filled_by(patterns.size, pattern => {
    offsets = bytes.find_all_bytes(patterns[pattern])
    Match { pattern, count: offsets.size, offsets: offsets.first_items(10) }
  })
}

fn Model.note(edit self, rule: Str, path: [Text], reason: Reason, matches: [Match] = []) {
  @caught.push((rule, Frozen.of(CaughtEntry { path: Frozen.of(copy path), reason, matches })))
}

fn Model.judge(edit self, path: [Text], name: Name, bytes: [u8]) {
  for (rule, patterns) in [("C", ["ALPHA", "OMEGA"][..]), ("E", ["EVIL"][..])] {
    if patterns.all(pattern => bytes.contains(pattern)) {
      @note(rule, path, :forbidden, matches_of(bytes, patterns))
    }
  }

  at_start = [Match { pattern: 0, count: 1, offsets: [0] }]
  if bytes.starts_with("MZ") { @note("P", path, :disguised, at_start) }
  if bytes.starts_with("%PDF") {
    if not name.is_pdf { @note("D", path, :disguised, at_start) }
  } else if name.is_pdf and not (name.is_dotted and bytes.starts_with(Word.mac.text)) {
    @note("D", path, :not_as_named)
  }
}

// Returns false once the file is too large.
fn Model.open(edit self, outer: [Text], contents: Contents, most: Allowance) -> Bool {
  if contents is :words(_) { return true }
  :archive(nodes, _) = contents else {
    @note("unopened", outer, if outer.size == 3 { :too_deep } else { :damaged })
    return true
  }

  if outer.size == 3 {
    @note("unopened", outer, :too_deep)
    return true
  }

  for node in nodes {
    (path, bytes) = (outer + ["{node.name.full}"], node.contents.bytes())
    @entries += 1
    if node.actual_flaw() is none | some(:damaged) { @bytes += bytes.size }
    if @entries > most.entries or @bytes > most.bytes { return false }
    match node.actual_flaw() {
      some(flaw) => @note("unopened", path, Reason.from_name(flaw.name) else panic("it's a reason"))
      none => {
        @judge(path, node.name, bytes)
        has_other_reason =
          node.contents is :cut_archive(_) or (node.contents is :archive(_, _) and path.size == 3)
        if node.name is :unclear and not has_other_reason { @note("unopened", path, :unclear_name) }
        if not @open(path, node.contents, most) { return false }
      }
    }
  }

  @entries += 1  // the folder that ends each archive
  @entries <= most.entries
}

test "any tree of archives gets the findings that a plain walk of it does" (
  nodes: List<Node>,
  style: Style,
  limits: (u8, u16)?,
  piece_size: u8,
) {
  tree = Contents.archive(nodes, style)
  bytes = tree.bytes()
  most = limits.map(((entries, size)) => Allowance { entries, bytes: size })
    else allowance_for(bytes.size)
  var model = Model {}
  model.judge([], :text, bytes)
  if not model.open([], tree, most) { model.note("unopened", [], :too_large) }

  expected = ["C", "D", "E", "P", "unopened"].filter_map(rule => {
    all = model.caught.filter_map(((id, one)) => if id == rule { some(one) } else { none })
    own = all.first_where(one => one.path.is_empty())
    inner = all.filter(one => not one.path.is_empty())
    if all.is_empty() { return none }
    Finding {
      rule,
      reason: own?.reason else :inside,
      matches: own?.matches else [],
      entry_count: if inner.is_empty() { none } else { inner.size },
      entries: if inner.is_empty() { none } else { copy inner.first_items(10) },
    }
  })

  expect findings_in(bytes, most, 1 + Int(piece_size)) == expected
}

test "no change to an archive makes screening fail, or lets the plan out" (
  style: Style,
  changes: List<(u16, u8)>,
) {
  var inner = zip_of([stored("a/", ""), deflated("b", plan)], style)
  for (at, byte) in changes { inner[4 + Int(at) % (inner.size - 4)] = byte }

  // Changes that leave no header for the plan have taken it out of the archive.
  if inner.find_all_bytes(zip.signature).size < 2 { return }
  expect not findings_in(each(inner, zip_of([deflated("in", inner)]))).is_empty()
}
