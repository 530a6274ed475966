# Notes

## Open questions
None.

## Rules that must always hold
1. Nobody is served a file until it has been checked against the current rules, or any byte that has
   changed since.
2. Nobody, not even an officer, is served a file that a rule catches, unless an officer has made an
   exception. A rule catches a file if it does so under its `sent_as`, its current name or any name
   that someone has downloaded it under, or if it catches any entry in it. `unopened` catches an
   archive if an entry went unscreened or has an unclear name, whichever build stored it.
3. A forbidden pattern is found at its true offset in a file or an entry, wherever the upload was
   cut and however the entry was deflated.
4. An exception covers only the named rule and those exact bytes, which are a whole stored file's.
   So one for an entry's bytes doesn't release an archive that holds it, nor the reverse.
5. When a rule catches a file, everyone who has already downloaded it is listed, and no rename takes
   them off. A download's member, name and first time are never changed, and no name that they got
   it under is dropped.
6. Every stored file is screened again after the rules change, even if the server crashes.
7. A stored file's bytes and its `sent_as` never change.
8. A rename that was answered with 200 survives a crash.
9. Only officers change the rules or the exceptions, and the public can only send files.
10. Senders are never told how screening went. The one exception is a full quota: deleting a file
    frees its share, so a sender who has filled theirs can tell that an officer deleted something.
11. Starting on a missing or an older store erases no piece of an accepted file, no other piece
    before its upload's 24 hours are up, and nothing in `DATA/pieces` that the server didn't write.
    A file is accepted once its sender gets 202. That leaves out uploads that were finished before
    the desk kept `.finished` files.
12. Every upload and file counts against its sender's quota, and so does every byte from when it
    arrives.
13. Slow senders can't use up the files that the server may open.
14. No archive, however it's built, crashes the desk or stays pending because of what's in it, so
    long as there's memory for its evidence.
15. Unpacking takes under 100 MB of memory for each file, leaves nothing on disk, and counts against
    no quota.
16. However many slow archives one address has sent, another's small file is screened within 10
    seconds, on arrival and after the rules change.

## Other rules

### Rules and exceptions
- Patterns match exact bytes, so case matters and no text is decoded. A combination's patterns have
  to be in one file or one entry, anywhere and in any order.
- A file passes itself off as the last extension of each name that it's judged under, ignoring ASCII
  case. One with a type's leading bytes and no extension is disguised. The sender's Content-Type is
  ignored, and never passed on to staff.
- An extension needn't be plain ASCII. So "a.pdf" followed by an invisible character, or spelled
  with a look-alike letter, isn't held to the pdf rule. Its download may be named "a.pdf_".
- Each rule is judged by itself. So a type's rule has to list every extension that shares its
  leading bytes, as zip's does docx, and a file has to satisfy every rule that lists its extension.
- A file that no rule catches is released, even if its type is unknown or there are no rules yet.
- Removing a rule removes its exceptions, and its replacement inherits none.
- An exception may be granted before a file with those bytes has arrived. It goes by the SHA-256, so
  it also covers an identical copy, even under another name.
- A rule has up to 16 patterns or signatures of up to 512 bytes each, and up to 100 extensions.
  There may be 2,000 rules, with 65,535 bytes of patterns and signatures between them.

### Stored files
- A file's name has 1 to 255 bytes. It can't have control characters, direction marks, any of
  `/\:*?"<>|`, whitespace at either end, or a final dot. Two files may share a name.
- A download is recorded before it's sent, so it's listed even if it broke off. One that has begun
  when a rule is added runs to its end. A removed member stays on the list.
- A file is kept until an officer deletes it. One that anybody has downloaded can't be deleted, even
  if its bytes are lost. After the next change to the rules or to its extension, such a file is
  pending until it's restored, so no rule's `pending` reaches 0, and only its evidence lists who
  has it.
- A stored file that can't be read stays pending, and is tried again until it can be. If it was
  damaged after its release, its download fails or breaks off before the first damaged byte.

### Uploads
- A body gets 403 as soon as it would pass the quota, along with the sender's others that are still
  arriving.
- A piece may be sent again with the same bytes, even at a full quota. An upload that isn't finished
  in 24 hours is erased.
- A finish may be repeated for 24 hours, even if the file has been deleted. After that it gets 404.
- A whole file that's sent twice is stored twice, and `POST /files` refuses an idempotency key. To
  retry safely, send it in pieces.
- An upload gets 507 while the disk has less than 256 MiB free.
- There's no limit on all senders together, or on evidence. Enough addresses can fill the memory or
  the disk, and uploads then get 507. Evidence is kept in memory and counts against no quota: a tiny
  file that matches the largest rulebook takes about 5 MB, and a small archive up to 70 MB, and
  several times that while it's being saved.
- One address may begin 600 files a minute, make 12,000 requests a minute for their pieces, have
  1,000 unfinished uploads, and have 100,000 pieces in storage. An upload or a file with no pieces
  counts as one.

### Archives
- Entries are taken in their directory's order, each followed by whatever it holds.
- An entry's name is the one in its headers, read as UTF-8, and the rules judge what follows its
  last slash or backslash. A Unicode path field can only make it unclear, which it does whatever its
  version and checksum are. An empty one is ignored.
- A folder isn't judged, but one that has packed bytes which can't be unpacked is caught, since it
  may not be empty. A Mac's companion entry is never `not_as_named`.
- No other rule judges an entry that was only partly unpacked, or a damaged archive's entries. An
  archive that's damaged or too deep is still judged by its own bytes.
- Folders and entries that can't be opened count towards `too_large`, and an inner archive's bytes
  count as well as those of its entries. Only bytes that are really unpacked count. A directory of
  over 10,000 entries isn't checked for unlisted ones.
- An entry is `damaged` as soon as it passes its recorded size. So is one whose own header differs
  from the directory in its method, sizes or checksum, however its Zip64 fields are read, or that
  has bytes after its deflated stream.
- What follows a deflated entry with no packed bytes mustn't be able to begin a stream, and stored
  bytes that are streamed mustn't hold a descriptor for those before it. Otherwise it's `damaged`.
- An archive may have padding between its entries, comments, extra fields, data in its Zip64 end,
  and up to 64 KiB after its end. It's `damaged` if those hold an entry's header, if entries
  overlap, or if it's one of several volumes.
