# Notes

## Open questions
- **Should deleting a file free its sender's quota?** It does, or an address that filled its quota
  could never send again. But a sender who has filled theirs (16 GiB, or 100,000 pieces) can then
  tell that an officer deleted something, which hints at how screening went. A quota for each day,
  whatever becomes of the files, would hide that, and would no longer limit what one address stores.
- **Should a new rule stop a download that has begun?** It doesn't, so a member can still get the
  rest of a large file after it's quarantined. They're listed. Stopping it would break off every
  download at each change to the rules, or else let it run while the file is only pending.
- **Should an extension have to be plain ASCII?** It needn't. So "a.pdf" followed by an invisible
  character, or spelled with a look-alike letter, isn't held to the pdf rule, though staff see
  "a.pdf". It won't open as a pdf either, and its download may be named "a.pdf_". Refusing such
  names would also refuse honest ones, such as "Dr. Müller".
- **Should an officer be able to write off a file whose bytes are lost?** They can't if anyone has
  downloaded it. After the next change to the rules it's pending until it's restored, so no rule's
  `pending` reaches 0, and only the file's evidence lists who has it.
- **Should there be a limit on all senders together, or on evidence?** There's neither. Enough
  addresses can fill the memory or the disk, and uploads then get 507. Evidence is kept in memory
  and counts against no quota: a tiny file that matches the largest rulebook takes about 5 MB.
- **Are "those exact bytes" the whole file, or just the bytes that matched?** Taken as the whole
  file, by its SHA-256. So an exception also covers an identical copy, even under another name.
- **What is a "combination"?** Taken as several patterns that are all in one file, anywhere and in
  any order.
- **What does a file pass itself off as?** Taken as its name's last extension, since that decides
  what opens it. The sender's Content-Type is ignored, and never passed on to staff.
- **How long are files kept?** Until an officer deletes them. One that anybody has downloaded can't
  be deleted, or a later rule couldn't catch it and list them. A retention period would change that.

## Rules that must always hold
1. Nobody is served a file until it has been checked against the current rules, or any byte that has
   changed since.
2. Nobody is served a file that a rule catches, unless an officer has made an exception.
3. A forbidden pattern is found at its true offset, even when it straddles two pieces.
4. An exception covers only the named rule and those exact bytes.
5. When a rule catches a file, everyone who has already downloaded it is listed. A download's
   member, name and first time are never changed.
6. Every stored file is screened again after the rules change, even if the server crashes.
7. Only officers change the rules or the exceptions, and the public can only send files.
8. Senders are never told how screening went.
9. Starting on a missing or an older store erases no piece that was accepted, and nothing in
   `DATA/pieces` that the server didn't write.
10. Every upload and file counts against its sender's quota, and so does every byte from when it
    arrives.
11. Slow senders can't use up the files that the server may open.

## Other rules
- Patterns match exact bytes: case matters, and archives and encodings aren't unpacked.
- Each rule is judged by itself. So a type's rule has to list every extension that shares its leading
  bytes, as zip's does docx, and a file has to satisfy every rule that lists its extension.
- Extensions ignore ASCII case. A file with a type's leading bytes and no extension is disguised.
- A file that no rule catches is released, even if its type is unknown or there are no rules yet.
- A rule can't be edited. Removing one removes its exceptions, and its replacement inherits none.
- An exception may be granted before a file with those bytes has arrived.
- Officers can't download a quarantined file either.
- A download is recorded before it's sent, so it's listed even if it broke off. One that has begun
  when a rule is added runs to its end. A removed member stays on the list.
- A stored file that can't be read stays pending, and is tried again until it can be. If it was
  damaged after its release, its download fails or breaks off before the first damaged byte.
- A file's name has 1 to 255 bytes. It can't have control characters, direction marks, any of
  `/\:*?"<>|`, whitespace at either end, or a final dot.
- A body gets 403 as soon as it would pass the quota, along with the sender's others that are still
  arriving.
- A piece may be sent again with the same bytes, even at a full quota. An upload that isn't finished
  in 24 hours is erased.
- A finish may be repeated for 24 hours, even if the file has been deleted. After that it gets 404.
- A whole file that's sent twice is stored twice, and `POST /files` refuses an idempotency key. To
  retry safely, send it in pieces.
- After an older store is restored, the pieces that arrived since stay on disk, and nothing lists
  or erases them.
- An upload gets 507 while the disk has less than 256 MiB free.
- One address may begin 600 files a minute, make 12,000 requests a minute for their pieces, have
  1,000 unfinished uploads, and have 100,000 pieces in storage. An upload or a file with no pieces
  counts as one.
- A rule has up to 16 patterns or signatures of up to 512 bytes each, and up to 100 extensions.
  There may be 2,000 rules, with 65,535 bytes of patterns and signatures between them.
