# Reviews

## 2027-01-06, of d72f697

I found two bugs, both in what an archive can hide from the rules, and none in renaming.

### Bugs, worst first

**1. A Zip64 archive can hold an entry that's never screened, and it's released.** Add the rule
`{"forbidden":[{"text":"EVIL"}]}`, and send the 347 bytes that this writes. The directory lists only
`a.txt`. The extensible data of its Zip64 end record holds a deflated `b.txt`, a directory for that,
and a second Zip64 end record.

```python
import struct, zlib

def entry(name, content, at):
    packed = zlib.compress(content)[2:-4]
    totals = (zlib.crc32(content), len(packed), len(content))
    fields = struct.pack("<5H3I2H", 20, 0, 8, 0, 33, *totals, len(name), 0)
    listing = b"PK\1\2\24\0" + fields + bytes(10) + struct.pack("<I", at) + name
    return b"PK\3\4" + fields + name + packed, listing

def end64(listing, at, extra=b""):
    fields = (44 + len(extra), 45, 45, 0, 0, 1, 1, len(listing), at)
    return b"PK\6\6" + struct.pack("<Q2H2I4Q", *fields) + extra

a, a_listing = entry(b"a.txt", b"hello", 0)
at = len(a + a_listing)
b, b_listing = entry(b"b.txt", b"an EVIL plan", at + 56)
hidden = b + b_listing + end64(b_listing, at + 56 + len(b))
end = b"PK\6\7" + struct.pack("<IQI", 0, at, 1) + b"PK\5\6" + bytes(4) + b"\xff" * 12 + bytes(2)
open("a.zip", "wb").write(a + a_listing + end64(a_listing, len(a), hidden) + end)
```

- The right answer is `quarantined`. README.md calls an archive `damaged` if its directory doesn't
  list exactly its entries, and rule 12 in NOTES.md serves none with an unscreened entry.
- The desk said `released`, with no findings, and served it. Python 3.11.7's `zipfile` finds just
  one entry in the download: `b.txt`, with `an EVIL plan`. `unzip` and `jar` see only `a.txt`.

**2. A zero byte in an entry's name gets a disguised file past `file_type` rules.** Add one rule for
`25504446` with the extension `pdf`, and one for `4d5a` with `exe`. Send a zip whose only entry
holds `MZxx`, and is named `invoice.pdf\0.exe` in both its header and the directory.

- The right answer is `quarantined`. Both `unzip` and Python take that entry as `invoice.pdf`, so
  staff get a program disguised as a PDF. Both rules catch the same entry when it's plainly named
  `invoice.pdf`, and an upload can't have such a name at all.
- The desk said `released`, with no findings, and served it.

### For the owner to decide

README.md or NOTES.md allows each of these. I tried them all, and each could hurt.

- **A zip with anything before its first entry is released unopened.** It takes no trickery:
  `zip -s 100m o b.txt` writes a single `o.zip` that begins 504b0708. With `EVIL` in a deflated
  `b.txt`, it was released, and `unzip` reads it without a warning. Should `unopened` catch these?
- **An entry's name in an extra field is ignored.** Under the rules of bug 2, `a.exe` with the
  Unicode path (0x7075) `invoice.pdf` was released, and `unzip` calls it `invoice.pdf`. An entry
  named `invoice.pdf.` escapes the pdf rule too, though an upload can't have a final dot because
  Windows drops it.
- **Staff can take their own download off a rule's catches.** Sam renamed `page.txt` to `page.png`
  and downloaded it, and a new png rule caught it. Once he renamed it back, it was released, and the
  rule's catches were empty with `pending` 0.
- **An exception for `unopened` releases whatever went unscreened.** A zip with `EVIL` in a deflated
  entry, and its last 22 bytes cut off, showed only `damaged`. That one exception released it.
- **An exception for a type covers every later name.** After one for a program sent as `tool.bin`,
  Sam renamed it to `holiday.jpg`, and it was released again.
- **A stranger's six slow archives hold up stored files too,** after every change to the rules.
  README.md mentions only new files. With six that take about 19 s each, a `hello.txt` that came
  after them was pending for 115 s once a rule was added. The slowest take about 7 minutes each.
  Deleting slow archives freed a waiting file within 3 s.
- **A downloaded file whose bytes are lost keeps every rule's `pending` above 0** until it's
  restored, and a new rule's catches can't list who has it.
- **An invisible character after an extension escapes that type's rule.** HTML named `a.pdf` and
  U+200D was released, and looks like a PDF in the list.
- **Evidence counts against no quota.** Under 1,999 matching rules, 100 zips of 169 KB from one
  address added 770 MB to the server's memory.

### What else I tried, on the built server

- Zips from Info-ZIP, `jar`, `git archive`, Python and Perl, including streamed, Zip64, encrypted
  and edited ones. Nesting up to five deep, entries with empty, long and non-UTF-8 names, and 4,000
  randomly changed zips that hold `EVIL`, all of which were quarantined.
- A stored, streamed entry whose data holds an early descriptor and then another deflated entry. It
  was released. No reader here unpacked the second entry, so I don't count it, but one that reads a
  zip from the front might.
- About 30 odd names, through to the download's header. Bad bodies for a rename, and bad paging.
- Routes as a stranger, as staff and as a removed member. Repeated idempotency keys, and the same
  piece or finish from several callers at once.
- An empty file, one of 256 MiB, 1,000 pieces of one byte, and the edge of a quota.
- A new rule over 20,000 files, with renames, downloads and three kills during the rescreening. The
  statuses, catches and downloaders all came out right.
- 40 stored files cut short among 300 and then restored, and paging through large evidence.

## 2027-01-06, a second review, of bee4620

I looked where the first review didn't, and found three more bugs. Two get a forbidden string to
staff who read a zip from the front, as that review suspected could happen, and one loses data. The
code hasn't changed since, so its two bugs are still open.

### Bugs, worst first

For the first two, add the rule `{"forbidden":[{"text":"EVIL"}]}`, and send the zips that this writes.

```python
import struct, zlib

def fields(method, content, packed_size, size, extra=b""):
    totals = (zlib.crc32(content), packed_size, size)
    return struct.pack("<5H3I2H", 45, 0, method, 0, 33, *totals, 5, len(extra))

def write(path, entry, listed):
    listing = b"PK\1\2\24\0" + listed + bytes(14) + b"a.txt"
    end = b"PK\5\6" + struct.pack("<4H2IH", 0, 0, 1, 1, len(listing), len(entry), 0)
    open(path, "wb").write(entry + listing + end)

def sealed(content):  # Whatever ends in its own CRC has the same CRC.
    return content + struct.pack("<I", zlib.crc32(content))

plan = b"an EVIL plan"
packed = zlib.compress(plan)[2:-4]

short = sealed(b"hello")
long = sealed(short + b"PK\3\4" + fields(8, plan, len(packed), len(plan)) + b"b.txt" + packed)
extra = b"".join(struct.pack("<2H2Q", 1, 16, len(c), len(c)) for c in (long, short))
header = b"PK\3\4" + fields(0, long, 0xFFFFFFFF, 0xFFFFFFFF, extra) + b"a.txt" + extra
write("two_sizes.zip", header + long, fields(0, long, len(long), len(long)))

empty = fields(8, b"", 0, 0)
write("not_empty.zip", b"PK\3\4" + empty + b"a.txt" + packed, empty)
```

**1. A header with two Zip64 fields hides a whole entry from every rule.** In `two_sizes.zip`, the
stored `a.txt` has one field that agrees with the directory, and another that gives it 9 bytes. A
deflated `b.txt` follows those 9 bytes.

- The right answer is `quarantined`. NOTES.md calls an entry `damaged` if its own header differs
  from the directory in its sizes, and rule 12 serves no archive with an unscreened entry.
- The desk said `released`, with no findings, and served it. `jar x < two_sizes.zip` (Java 17) writes
  `b.txt` with `an EVIL plan`, gives no warning, and exits with 0. `unzip`, `jar xf` and Python go by
  the directory, and see only `a.txt`.

**2. A deflated entry that claims to be empty can hold anything.** In `not_empty.zip`, both headers
give `a.txt` sizes and a checksum of 0, but a real deflated stream follows its own header.

- The right answer is `quarantined`, by the rule or as `damaged`. The entry doesn't unpack to its
  recorded size and checksum. NOTES.md allows padding between entries, but these bytes are where the
  entry's stream begins.
- The desk said `released`, with no findings, and served it. Perl's `IO::Uncompress::Unzip` reads
  `an EVIL plan` from `a.txt`. `jar x < not_empty.zip` and `funzip` write that too, and only then
  complain. `unzip` and Python give an empty file.

**3. Starting on an older store erases part of a file that was accepted.** I ran this as a scenario
test on the simulated clock, with `take_store` and `start_on` from src/storage.tests. Begin an upload,
send piece 0, and back up the store. Send piece 1, and finish it. After 25 hours the file downloads
whole. Now start on the backup for a minute, and then go back to the newer store.

- The right answer is that both pieces are still on disk, and the file downloads. Rule 9 in NOTES.md
  says that starting on an older store erases no piece that was accepted. The upload was finished
  well inside its 24 hours.
- Piece 0 was erased within that minute. Back on the newer store, the file shows as `released`, and
  its download gets 500. So trying a backup that's a day old destroys a file that was partway
  through its pieces when the backup was taken.

### For the owner to decide

I tried each of these, and each could hurt.

- **A form upload is stored with its wrapping, which gets a zip past the rules.**
  `curl -F file=@a.zip "$URL/files?name=a.zip"` gets 202, and the stored file begins with the form's
  boundary, so it isn't opened. With `EVIL` in a deflated entry it was released, and `unzip` unpacked
  that with a warning. A `file_type` rule for zip does catch it. An honest PDF that's sent this way is
  quarantined by the pdf rule, and its sender isn't told. Should `multipart/form-data` be refused?
  A body with `Content-Encoding: gzip` is likewise stored packed, and released.
- **An older store forgets downloads, with no sign of it.** Sam downloaded a file after the backup,
  and was then removed. After the restore, a new rule caught the file with `pending` 0 and nobody in
  `downloaded_by`, and Sam's token worked again. README.md and NOTES.md warn of neither.
- **Once evidence fills the memory, archives stay pending, and uploads don't get 507.** I set
  `STET_MEMORY=1G`, with 1,998 rules of 16 matching patterns. One address sent 14 zips of 876 bytes,
  each three deep with ten entries and 255-byte names. Three stayed pending. After a new rule all 14
  did, for the four minutes that I watched, and through a restart, so no rule's `pending` reached 0.
  Other files were still screened, and deleting the zips cleared it. NOTES.md allows the memory to
  fill, but rule 14 says that no archive stays pending because of what's in it.
- **A link in a zip is judged by its target's name, as if that were its bytes.** Take the two rules
  of the first review's bug 2. A zip had a program named `%PDF.exe`, and a symbolic link to it named
  `invoice.pdf`. It was released, and after `unzip`, reading `invoice.pdf` gives the program.
- **More entry names change as they're unpacked.** HTML named `invoice.pdf;1`, `invoice.p\x01df` or
  `invoice.pdf/.` escapes the pdf rule. `unzip` writes the first two as `invoice.pdf`, and Python the
  third. So refusing only a zero byte won't close that bug's whole gap. A program under those names is
  still caught by its own type's rule.
- **Type rules make a zip of many entries slow.** One of 1 MB, with 10,000 entries of a byte each,
  took 0.1 s with no type rules, 6.5 s with 500 of two signatures each, and 59 s with 1,499 more of
  16 signatures and 100 extensions. Other trials were running at the time.

### What else I tried, on the built server

- 190 jars and zips that other programs wrote. The three that were quarantined are malformed on
  purpose. A zip and a plain file with empty pieces at the start, in the middle and at the end.
- Adding and removing members above one's own role, names that differ by case or accents, odd
  passwords, a password change with two sessions, and a new member with a removed one's name.
- 14 odd or malformed rules. 30,000 exceptions on one rule: paging, revoking one, removing the rule,
  and adding its replacement.
- Quotas behind a proxy and across a restart, with forged, IPv6 and IPv4-mapped addresses.
- A slow download of 100 MB, and one whose member is removed partway, which breaks off. A damaged
  piece over HTTP/1.0, where the client does see a failure.
- A chunked body that's cut short, a write that fails, SIGTERM during an upload, a second server on
  the same data, and `DATA/pieces` reached through a link.
