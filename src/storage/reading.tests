import system { FakeDisk }

const letter = "Dear Sir!"

// Reads the letter in blocks. Its file is overwritten with `replacement` once `intact_for` bytes
// have been passed on. Returns what was passed on, and whether the read succeeded.
fn read_letter(block_bytes: Size, intact_for: Size, replacement: Str) -> (List<u8>, Bool) {
  io.make_folders("pieces")
  io.save("pieces/a", if intact_for == 0 { replacement } else { letter })
  piece = Piece { id: "a", size: letter.size, sha256: codec.hex(sha256.sha256(letter)) }
  var passed = List<u8>()
  read_piece(Vault { folder: "pieces" }, piece, block_bytes, block => {
    passed.extend(block)
    if passed.size >= intact_for {
      io.open_to_write("pieces/a").write_at(0, replacement) catch _ { panic("the disk works") }
    }
  }) catch _ {
    return (passed, false)
  }

  (passed, true)
}

test "an intact piece is read whole, however it divides into blocks"
    with Fs, Disk, FileInfo, FileControl = FakeDisk.new() {
  expect read_letter(each(1..=10), 0, letter) == (copy letter.bytes, true)
}

test "none of a piece is passed on if it was changed, cut short or added to"
    with Fs, Disk, FileInfo, FileControl = FakeDisk.new() {
  replacement = each("EVIL Sir!", "Dear Sir?", "Dear Sir", "Dear Sir!EVIL", "")
  expect read_letter(each(1..=10), 0, replacement) == ([], false)
}

test "a piece that's changed as it's read breaks off before the change"
    with Fs, Disk, FileInfo, FileControl = FakeDisk.new() {
  at = each(2..9)
  replacement = letter[..at] + "#" + letter[at + 1..]
  expect read_letter(2, 2, replacement) == (copy letter.bytes[..at - at % 2], false)
}

// Stores the letter as three pieces, which may be empty.
fn store_letter(first: Int, second: Int) -> List<Piece> {
  io.make_folders("pieces")
  parts = [letter[..first], letter[first..second], letter[second..]]
  List.filled_by(3, at => {
    io.save("pieces/{at}", parts[at])
    Piece { id: "{at}", size: parts[at].size, sha256: codec.hex(sha256.sha256(parts[at])) }
  })
}

test "a file reads the same from any offset, however it divides into pieces and blocks"
    with Fs, Disk, FileInfo, FileControl = FakeDisk.new() {
  first = each(0..=9)
  pieces = store_letter(first, each(first..=9))
  var file = FileReader(Vault { folder: "pieces" }, pieces, each(1, 2, 10))
  expect file.size() == letter.size
  for at in reverse 0..=letter.size {
    expect source.read_up_to(edit file, at, 4) == letter.bytes[at..].first_items(4)
  }
}

test "a read from an offset fails if its block has changed, before or since the file was opened"
    with Fs, Disk, FileInfo, FileControl = FakeDisk.new() {
  (vault, pieces) = (Vault { folder: "pieces" }, store_letter(0, 5))
  var file = FileReader(vault, pieces, 2)
  io.save("pieces/2", each("Sir?", "Sir"))
  expect file.read(5, 9) == "Si".bytes
  expect file.read(7, 9) fails error.Error { .. }
  expect FileReader(vault, pieces, 2) fails error.Error { .. }
}
