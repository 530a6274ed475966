// The rows of the State's tables, and their indexes.
part of state

// The body of one request, which the vault keeps under `id`.
pub data Piece { id: Text, size: Size, sha256: Text }

pub spec fn Piece.has_bytes(self, bytes: [u8]) -> Bool {
  bytes.size == @size and report_spec.hash_of(bytes) == @sha256
}

// `bytes` divide into these pieces, each with the size and the SHA-256 that it arrived with.
pub spec fn are_bytes_of(content: [Piece], bytes: [u8]) -> Bool {
  last = content.last() else return bytes.is_empty()
  cut = bytes.size - last.size
  cut >= 0
    and last.has_bytes(bytes[cut..])
    and are_bytes_of(content[..content.size - 1], bytes[..cut])
}

pub spec data Contents { bytes: List<u8> }

// The report is the right one for these rules, and for a file with these names and pieces.
pub spec fn is_report_on(
  report: Report,
  rules: [(Text, Check)],
  names: [Text],
  content: [Piece],
) -> Bool {
  opaque
  any contents: Contents {
    are_bytes_of(content, contents.bytes)
      and report_spec.is_right_when_stored(report, rules, names, contents.bytes)
  }
}

// Whose quota a stored piece counts against. The vault never erases a piece that has a charge.
pub data Charge { sender: Text, size: Size }
pub data ChargeIndexes { sender: store.Index<Text> }

pub ChargeIndexes is store.Indexes<Text, Charge> {
  fn add_keys(edit self, _id: Text, charge: Charge) {
    @sender.add_amount(charge.sender, charge.size)
  }
}

// A file whose pieces are still arriving. Staff can't see it, and it's dropped at `expires_at`.
pub data Upload { name: FileName, content: List<Piece> = [], sender: Text, expires_at: Moment }

pub fn Upload.size(self) -> Int { @content.sum(piece => piece.size) }

pub data UploadIndexes { sender: store.Index<Text>, expiry: store.Due }

pub UploadIndexes is store.Indexes<Text, Upload> {
  fn add_keys(edit self, _id: Text, upload: Upload) {
    @sender.add(upload.sender)
    @expiry.add(upload.expires_at)
  }
}

// An upload that has been finished. A repeat of that request is answered from this and not from the
// file, or its sender could tell that an officer had deleted it. It `needs_mark` until
// storage/marks.stet has marked it as finished.
pub data Handover { size: Int, expires_at: Moment, needs_mark: Bool = false }
pub data HandoverIndexes { expiry: store.Due }

pub HandoverIndexes is store.Indexes<Text, Handover> {
  fn add_keys(edit self, _id: Text, handover: Handover) { @expiry.add(handover.expires_at) }
}

// A file that has arrived in full. `content` has its pieces, in order.
pub data File {
  name: FileName,
  content: List<Piece>,
  received_at: Moment,
  screening: Screening? = none,  // the latest, which may be out of date
  line: Line? = none,            // where the job to screen it is, if it's queued
  first_name: FileName? = none,  // what it was sent as, once it has been renamed
  kept_names: List<Text> = [],   // those that it was downloaded under, and then renamed from

  // A sweep comes to the lowest rank first, and nothing else reads this. It's how many pieces its
  // sender had stored when it was last queued, so a small sender doesn't wait behind a large one.
  sweep_rank: Size = 0,
}

pub fn File.sent_as(self) -> Str { @first_name else @name }

// The names that the rules judge it under. A rename mustn't hide how it was disguised as it
// arrived or was downloaded, nor have it served under a name that a rule catches.
pub spec fn File.names(self) -> [Text] {
  opaque

  claim every name: Text {
    result.has(name) == (name == @sent_as() or name == @name or @kept_names.has(name))
  }

  [@first_name else @name, @name] + @kept_names
}

pub fn File.list_names(self) -> List<Text> {
  claim identical(result, @names())

  first_and_last: List<Text> = [@sent_as(), @name]
  first_and_last + @kept_names
}

pub data Screening { rules_version: Int, report: Report }

// One before the first version of the rules.
const no_version = -1

// Another extension puts its screening out of date, though the report stays on show until the next.
// `was_downloaded` says whether anyone has it under the name that it's losing.
pub fn File.rename(edit self, name: FileName, was_downloaded: Bool) {
  keeps_extension = file_name.extension(name) == file_name.extension(@name)
  if was_downloaded { @kept_names.push_unique(@name) }
  @first_name = @first_name else @name
  @name = name
  if keeps_extension { return }
  if edit @screening is some(screening) { screening.rules_version = no_version }
}

pub fn File.size(self) -> Int { @content.sum(piece => piece.size) }

pub fn File.findings(self) -> [Finding] {
  if @screening is some(screening) { screening.report.findings } else { [] }
}

pub spec fn File.is_caught_by(self, rule: Str) -> Bool {
  @screening is some(screening)
    and any finding in screening.report.findings { finding.rule == rule }
}

// The version of the rules that it was last screened against.
fn File.screened_version(self) -> Int { @screening?.rules_version else no_version }

// A sweep takes the highest key first. So a file that was screened since an earlier sweep began
// doesn't wait for the rest of that one.
fn File.sweep_key(self) -> (Int, Int) { (@screened_version(), -@sweep_rank) }

pub data FileIndexes {
  screened: store.Index<Int>,         // by `screened_version`
  idle: store.Index<(Int, Int)>,      // by `sweep_key`, for only the files that aren't queued
  queued: store.Index<(Text, Text)>,  // by line
  caught_by: store.Index<Text>,       // by rule
}

pub FileIndexes is store.Indexes<Text, File> {
  fn add_keys(edit self, _id: Text, file: File) {
    claim every rule: Text {
      @caught_by.has(rule) == ((old @caught_by).has(rule) or file.is_caught_by(rule))
    }

    claim every version: Int {
      @screened.has(version) == ((old @screened).has(version) or version == file.screened_version())
    }

    claim every key: (Int, Int) {
      @idle.has(key) == ((old @idle).has(key) or (key == file.sweep_key() and file.line is none))
    }

    @screened.add(file.screened_version())
    match file.line {
      none => @idle.add(file.sweep_key())
      some(line) => @queued.add(line.key())
    }

    for finding in file.findings() { @caught_by.add(finding.rule) }
  }
}

pub type RuleName = Text where 1 <= it.size <= 200
pub data Rule { name: RuleName, looks_for: Check, added_by: Text, added_at: Moment }

pub type Justification = Text where 1 <= it.size <= 2_000
pub data Exception { reason: Justification, granted_by: Text, granted_at: Moment }

// `downloaded_as` has the different names that they got the file under, oldest first. Earlier
// builds didn't record those.
pub data Downloader {
  name: Text,
  first_at: Moment,
  last_at: Moment,
  downloaded_as: List<Text> = [],
}
