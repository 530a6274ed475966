# Notes

## Open questions
None.

## Rules that must always hold
1. Nobody is served a file until it has been checked against the current rules, or any byte that has
   changed since.
2. Nobody is served a file that a rule catches, unless an officer has made an exception.
3. A forbidden pattern is found at its true offset, even when it straddles two pieces.
4. An exception covers only the named rule and those exact bytes, which are a whole stored file's.
5. When a rule catches a file, everyone who has already downloaded it is listed. A download's
   member, name and first time are never changed, and no name that they got it under is dropped.
6. Every stored file is screened again after the rules change, even if the server crashes.
7. Only officers change the rules or the exceptions, and the public can only send files.
8. Senders are never told how screening went. The one exception is a full quota: deleting a file
   frees its share, so a sender who has filled theirs can tell that an officer deleted something.
9. Starting on a missing or an older store erases no piece of an accepted file, no other piece
   before its upload's 24 hours are up, and nothing in `DATA/pieces` that the server didn't write. A
   file is accepted once its sender gets 202. That leaves out uploads that an earlier build
   finished.
10. Every upload and file counts against its sender's quota, and so does every byte from when it
    arrives.
11. Slow senders can't use up the files that the server may open.
12. No archive is served while a rule catches anything in it, or an entry went unscreened or has an
    unclear name, unless an officer has made an exception for that rule (`unopened` for those two)
    and that archive's exact bytes. That includes archives that an earlier build stored.
13. A pattern in an entry is found at its true offset, however the entry was deflated and wherever
    the upload was cut.
14. No archive, however it's built, crashes the desk or stays pending because of what's in it.
15. Unpacking takes under 100 MB of memory for each file, leaves nothing on disk, and counts against
    no quota.
16. Renaming never changes a file's bytes or its `sent_as`.
17. A rename that was answered with 200 survives a crash.
18. Renaming gets no file past rules 1 and 2, and takes no download off a rule's catches: a rule
    catches a file if it does so under its `sent_as`, its current name, or any name that someone has
    downloaded it under.
19. However many slow archives one address has sent, another's small file is screened within 10
    seconds, on arrival and after the rules change.

## Other rules
- Patterns match exact bytes: case matters, and nothing but a zip archive is unpacked or decoded.
- A combination is several patterns that are all in one file or one entry, anywhere and in any
  order.
- A file passes itself off as the last extension of each name that it's judged under. The sender's
  Content-Type is ignored, and never passed on to staff.
- Any member may rename a file, whatever its status, and any number of times. Two files may share a
  name, and the entries inside an archive keep theirs.
- A rename that changes the extension makes the file pending until it has been screened again. Any
  other leaves its status as it was.
- Renaming doesn't release a file that was sent under the wrong name. So a real PDF that was sent as
  `scan0001` needs an exception, even once it's `scan0001.pdf`.
- An extension needn't be plain ASCII. So "a.pdf" followed by an invisible character, or spelled
  with a look-alike letter, isn't held to the pdf rule. Its download may be named "a.pdf_".
- Each rule is judged by itself. So a type's rule has to list every extension that shares its leading
  bytes, as zip's does docx, and a file has to satisfy every rule that lists its extension.
- Extensions ignore ASCII case. A file with a type's leading bytes and no extension is disguised.
- A file that no rule catches is released, even if its type is unknown or there are no rules yet.
- A rule can't be edited. Removing one removes its exceptions, and its replacement inherits none.
- An exception may be granted before a file with those bytes has arrived. It goes by the SHA-256, so
  it also covers an identical copy, even under another name.
- An exception covers its rule for everything inside the file. One for an entry's own bytes doesn't
  release an archive that holds it, nor the reverse.
- Officers can't download a quarantined file either.
- A download is recorded before it's sent, so it's listed even if it broke off. One that has begun
  when a rule is added runs to its end. A removed member stays on the list.
- A file is kept until an officer deletes it. One that anybody has downloaded can't be deleted, even
  if its bytes are lost. After the next change to the rules or to its extension, such a file is
  pending until it's restored, so no rule's `pending` reaches 0, and only its evidence lists who
  has it.
- A stored file that can't be read stays pending, and is tried again until it can be. If it was
  damaged after its release, its download fails or breaks off before the first damaged byte.
- A file's name has 1 to 255 bytes. It can't have control characters, direction marks, any of
  `/\:*?"<>|`, whitespace at either end, or a final dot. That goes for a new name too.
- A body gets 403 as soon as it would pass the quota, along with the sender's others that are still
  arriving.
- A piece may be sent again with the same bytes, even at a full quota. An upload that isn't finished
  in 24 hours is erased.
- A finish may be repeated for 24 hours, even if the file has been deleted. After that it gets 404.
- A whole file that's sent twice is stored twice, and `POST /files` refuses an idempotency key. To
  retry safely, send it in pieces.
- After an older store is restored, the pieces that arrived since stay on disk, and so do all those
  of an upload that was finished since. Nothing lists or erases them.
- A file whose sender got a 5xx or no reply may still have been stored. An older store can erase its
  pieces, until the server has started again on the store that has it.
- An upload gets 507 while the disk has less than 256 MiB free.
- There's no limit on all senders together, or on evidence. Enough addresses can fill the memory or
  the disk, and uploads then get 507. Evidence is kept in memory and counts against no quota: a tiny
  file that matches the largest rulebook takes about 5 MB, and a small archive up to 70 MB, and
  several times that while it's being saved.
- One address may begin 600 files a minute, make 12,000 requests a minute for their pieces, have
  1,000 unfinished uploads, and have 100,000 pieces in storage. An upload or a file with no pieces
  counts as one.
- A rule has up to 16 patterns or signatures of up to 512 bytes each, and up to 100 extensions.
  There may be 2,000 rules, with 65,535 bytes of patterns and signatures between them.

### Archives
- An archive is a file or an entry that starts with hex 504b0304. Its stored and deflated entries
  are taken in its directory's order, each followed by whatever it holds.
- Every rule judges each entry as a separate file, named by what follows its last slash or
  backslash. A folder isn't judged, and a Mac's companion entry is never `not_as_named`.
- A rule has one finding for a file, which counts the entries that it catches and gives the first
  ten.
- The built-in rule `unopened` catches what's `encrypted`, `unsupported`, `damaged`, `too_deep` or
  `too_large`, or has an `unclear_name`. It isn't listed, and can't be deleted.
- An entry that isn't unpacked soundly and in full is judged by no other rule, and nor are a damaged
  archive's entries. An archive that's damaged or too deep is still judged by its own bytes.
- The limits are three archives deep, 10,000 entries, and 512 MiB or 10 MiB plus 100 times the
  file's size, whichever is less. Folders and entries that can't be opened count as entries, and an
  inner archive's bytes count as well as those of its entries. Only bytes that are really unpacked
  count.
- There's no limit on the time that an archive takes, so none is caught for being slow.
- An entry is `damaged` as soon as it passes its recorded size. So is one whose own header differs
  from the directory in its method, sizes or checksum, however its Zip64 fields are read, or that
  has bytes after its deflated stream.
- An entry is also `damaged` if a program that reads from the front would end it somewhere else. So
  what follows a deflated entry with no packed bytes mustn't be able to begin a stream, and stored
  bytes that are streamed mustn't hold a descriptor for those before it.
- A folder that has packed bytes which can't be unpacked is caught, since it may not be empty.
- An archive may have padding between its entries, comments, extra fields, data in its Zip64 end,
  and up to 64 KiB after its end. It's `damaged` if those hold an entry's header, if its ends could
  lead a program to another directory, if entries overlap, or if it's one of several volumes.
- A directory of over 10,000 entries isn't checked for unlisted ones, since it's `too_large` anyway.
- An entry's name is the one in its headers, read as UTF-8. A Unicode path field can only make it
  unclear, which it does whatever its version and checksum are. An empty one is ignored.
