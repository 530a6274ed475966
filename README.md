# Upload Quarantine Desk

The desk is an HTTP service for a company that takes files from the public, and wants them screened
before its staff open them. Security officers write rules against forbidden byte patterns, and
against files that are disguised as another type. The desk checks every file against those rules,
also inside zip archives, and staff can download only the files that pass.

A file is `pending` until it has been screened, and then it's either `released` or `quarantined`.
Adding or removing a rule makes every file pending until it has been screened again. If a new rule
catches an old file, the desk lists everyone who has already downloaded it.

## Running it

Build the desk and start it. The two settings create the first admin.

    stet build
    ADMIN_NAME=root ADMIN_PASSWORD='a long password' tmp/main

Then run this in another shell. It sends a file in two pieces and downloads it. Next it adds a rule
that catches the file, and last it releases the file with an exception.

```sh
URL=http://127.0.0.1:8080
field() { grep -o "\"$1\":\"[^\"]*" | head -1 | cut -d'"' -f4; }
TOKEN=$(curl -s $URL/login --json '{"name":"root","password":"a long password"}' | field token)
officer() { curl -s -w '\n' -H "Authorization: Bearer $TOKEN" "$@"; }

FILE=$(curl -s $URL/uploads --json '{"name":"letter.txt"}' | field id)
curl -s -X PUT $URL/uploads/$FILE/pieces/0 --data-binary 'an EV'
curl -s -X PUT $URL/uploads/$FILE/pieces/1 --data-binary 'IL plan'
curl -s $URL/uploads/$FILE/finish --json '{"size":12}'
sleep 1; officer -X POST $URL/files/$FILE/download

RULE=$(officer $URL/rules --json '{"name":"evil","looks_for":{"forbidden":[{"text":"EVIL"}]}}' | field id)
sleep 1; officer $URL/rules/$RULE/catches    # offset 3, downloaded by root
officer -X POST $URL/files/$FILE/download    # quarantined

SHA=$(officer $URL/files/$FILE | field sha256)
officer $URL/rules/$RULE/exceptions --json '{"sha256":"'$SHA'","reason":"It is a novel."}'
officer -X POST $URL/files/$FILE/download    # an EVIL plan
```

## Backups and upgrades

The store is in the folder `DATA`, and files' bytes are beside it in `DATA/pieces`, so a backup
needs both. Keep the empty `.finished` files that are among the pieces, since they stop an older
store from erasing a finished upload. Once there's data, set `DATA_THERE=1`, and the server refuses
to start without its store.

**Restoring an older store forgets later downloads, and brings back members who were removed
since.** Nothing shows that this has happened. A rule's catches leave those downloads out, and those
members' tokens work again, so remove them again after a restore.

- After a restore, the pieces that arrived since the backup stay on disk, and so do all those of an
  upload that was finished since. Nothing lists or erases them.
- A file whose sender got a 5xx or no reply may still have been stored. An older store can erase its
  pieces, until the server has started again on the store that has it.

The desk opens the data that earlier builds wrote. Take a backup before you upgrade, since an
earlier build may not be able to start on the data afterwards. Old data differs in these ways:

- If the build had no `unclear_name` (see Archives), each stored archive is pending until it has
  been screened again.
- If it kept no `.finished` files, an older store can still erase the pieces of an upload that it
  finished.
- If it kept no `downloaded_as` (see Renaming), its downloads add no name to that list. So the list
  may be empty, and no rule judges the names that those downloads were made under.

## Settings

| Setting | Default | What it's for |
|-|-|-|
| `ADMIN_NAME`, `ADMIN_PASSWORD` | | They create the first admin |
| `HOST`, `PORT` | 127.0.0.1, 8080 | The server listens there |
| `DATA` | `data` | This folder holds all that the server saves |
| `SENDER_QUOTA` | 16G | The desk keeps this many bytes for each address that sends files |

In public, also set `HOSTS` to the server's names, and put it behind a TLS proxy with
`STET_BEHIND_PROXY=https`.

## Rules

An officer adds a rule with a `name` and a `looks_for`, which takes one of these forms.

| A rule's `looks_for` | Catches a file that |
|-|-|
| `{"forbidden":[{"text":"EICAR"}]}` | contains the string |
| `{"forbidden":[{"text":"AutoOpen"},{"hex":"d0cf11e0"}]}` | contains all of the patterns |
| `{"file_type":{"starts_with":["????????66747970"],"extensions":["mp4","mov"]}}` | starts that way under another name (`disguised`), or has such a name and doesn't start that way (`not_as_named`). `??` is any byte |
| `{"file_type":{"starts_with":["4d5a","7f454c46"],"extensions":[]}}` | starts either way, whatever its name |

A rule that catches a file gives it a finding. As evidence, that has each pattern's position in its
rule, its count, and its first ten offsets from 0. An officer can release the file with an
exception, which covers one rule for the bytes that have one SHA-256.

**A form upload or a gzip-encoded body is stored and judged with its wrapping,** so a zip inside it
stays closed. Send a file's own bytes as the body, as `curl --data-binary` does and `curl -F`
doesn't.

## Renaming

Any member can give a file a new `name`, which it's then shown and downloaded under. It keeps the
one that it arrived with as `sent_as`.

A `file_type` rule judges both names, and every name that anyone has downloaded the file under. It
catches the file if any of them is wrong for its bytes. So a rename that changes the extension makes
the file pending until it has been screened again, and may get it quarantined. A file that's caught
as it was sent or downloaded stays caught, whatever it's renamed to. Any other name is forgotten, so
a mistaken rename can be undone.

Each member in `downloaded_by` has `downloaded_as`: the different names that they got the file
under, oldest first.

## Archives

A file or an entry that starts with hex 504b0304 is a zip archive, whatever its name, so that takes
in docx, xlsx, odt, jar and apk. Its stored and deflated entries are opened, also if it's streamed
or Zip64, and every rule judges each one as a separate file. Staff still download the original
bytes.

**These stay closed,** and are judged only by their own bytes: 7z, rar, tar, gzip, bzip2, xz, zstd,
cab, disk images, PDF streams, the older Office formats, mail attachments, and a zip that has
anything before its first entry, such as a self-extracting program. A `file_type` rule can ban them.
**`zip -s` can write a single zip that stays closed,** since it puts hex 504b0708 before the first
entry.

**A link in a zip is judged as if its target's name were its bytes.** So a link named `invoice.pdf`
passes for a PDF if it leads to a program named `%PDF.exe`.

A rule has one finding for a file. If it catches entries, the finding has their `entry_count`, and
the first ten as `entries`. Its own `reason` is `inside` if it catches only entries.

```json
{"rule":"…","reason":"inside","matches":[],"entry_count":1,"entries":[{"path":["in.zip","a.txt"],
  "reason":"forbidden","matches":[{"pattern":0,"count":1,"offsets":[3]}]}]}
```

A `path` has the last 255 bytes of each name, from the outermost entry inwards, and offsets count
from the unpacked entry's start. An exception names the stored file's SHA-256, and covers its rule
for everything inside.

What can't be opened, or has an unclear name, is caught by the built-in rule `unopened`. It has
catches and exceptions like any other, but it isn't listed, and deleting it gets 409.

| Reason | For |
|-|-|
| `encrypted`, `unsupported` | An entry that's encrypted, or else compressed by another method |
| `damaged` | An entry that doesn't unpack to its recorded size and checksum, or that other programs would end somewhere else. Or an archive whose directory is missing, could be taken for another, or doesn't list exactly its entries under their own names |
| `too_deep` | An archive inside three others |
| `too_large` | The file, once it has over 10,000 entries at all depths, or they unpack to over 512 MiB, or to over 10 MiB plus 100 times its size. What was found until then is kept |
| `unclear_name` | An entry that isn't a folder, if unpacking programs disagree about its name and no other reason applies to it. The other rules still judge it, and whatever it holds |

A name is unclear if:
- it holds an ASCII control character, except the final carriage return of a Mac's `Icon` or
  `._Icon`
- it ends in a dot or a space, or has `:` or `;` in its extension
- a Unicode path field (0x7075) in either header gives the entry such a name, or another extension

**Other names may still change when they're unpacked,** depending on the program and the file
system.

**There's no limit on the time that an archive takes.** The slowest that we could build has 6 MB,
and takes about 7 minutes of a core. It's pending meanwhile, and costs that again after each change
to the rules or to its extension. As a guard against a bug, a scan starts over after 3 hours of CPU
or 24 hours in all.

**Archives can stay pending once evidence fills the memory.** Evidence counts against no quota, and
a small archive that many rules catch can have tens of megabytes of it. No rule's `pending` then
reaches 0, even after a restart. Other files are still screened, and deleting those archives clears
it.

**One address can't hold up another's files, but two together can.** Addresses take turns. The desk
screens up to eight files that were just sent or renamed, and eight more that it has queued again
itself, as after a change to the rules. One address may have six of each eight. So six slow archives
hold up their own address's other files, and eight from two addresses hold up everyone's.

## Routes

Members send their token as `Authorization: Bearer`. Officers and admins may also use the staff's
routes.

| Who | Route | |
|-|-|-|
| Anyone | `POST /files?name=` | Sends a whole file as the body. A file may have 256 MiB |
| | `POST /uploads` `{name}` | Begins a file in pieces, and returns its `id` |
| | `PUT /uploads/:id/pieces/:number` | Sends the next piece, numbered 0 to 999 |
| | `POST /uploads/:id/finish` `{size}` | Hands the file in |
| | `POST /login` `{name, password}` | Returns a bearer `token` |
| | `GET /healthz` | |
| Staff | `GET /files?status=`, `GET /files/:id` | `name`, `sent_as`, size, `sha256` and `status` |
| | `PUT /files/:id/name` `{name}` | Renames a file, whatever its status, and returns it |
| | `POST /files/:id/download` | The bytes, 409 `pending` or 403 `quarantined` |
| | `PUT /me/password` `{password, new_password}`, `POST /logout` | |
| Officers | `GET /rules`, `POST /rules` `{name, looks_for}`, `DELETE /rules/:id` | |
| | `GET /rules/:id/catches` | Each file caught, its offsets and `downloaded_by`. It's complete if `pending` is 0 on every page |
| | `GET` or `POST /rules/:id/exceptions` `{sha256, reason}`, `DELETE /rules/:id/exceptions/:sha256` | |
| | `GET /files/:id/evidence`, `DELETE /files/:id` | |
| | `GET /members`, `POST /members` `{name, password, role}`, `DELETE /members/:id` | Roles are `staff`, `officer` and `admin`. You may add up to your own, and remove below it |

A list takes `limit` and `from`, and returns `items` and `next`, which is the following page's
`from`.

## What's proved, and what's only tested

`stet prove --thorough` checks the proofs, and `stet test --thorough --scripts` runs the tests.

### Proved

These hold for every input, taking the libraries' store, sign-in and SHA-256 on trust. A file's "own
bytes" are those that were sent, with nothing unpacked. Its "names" are its `name`, its `sent_as`,
and all those in its downloaders' `downloaded_as`.
- A screening finds each pattern's true count and first ten offsets, wherever the file is cut into
  pieces. It reports just the rules that catch the file's own bytes, by a combination or by its
  type, and the file's true hash and leading bytes. src/report_spec.stet says what that means.
- A saved screening counts as current only if it's right in that way for the rules as they stand,
  the file's names, and bytes that have its pieces' recorded sizes and hashes.
- The desk tries to open every file that starts with hex 504b0304. That keeps the findings and
  evidence for its own bytes, and any finding that it adds is `inside` or for `unopened`.
- Unless `unopened` catches the file, each entry that the desk found, and that isn't empty, was
  unpacked to its recorded size and checksum. Each rule that catches it gets a finding, and no other
  rule is blamed for it. The counts and offsets that are given for it are true.
- A download is allowed exactly when the file's screening is current, and each rule that caught it
  has an exception for its SHA-256. So without an exception, nobody gets a file whose own bytes a
  current rule catches, under any of its names.
- A download reads only the file that was asked for, and only once it's allowed. It's given the name
  that the file had then.
- An allowed download is recorded in the same change, for the member who made it and with the name
  that they got it under. No record is ever removed, nor its file, nor a name from its
  `downloaded_as`, and the member's name and first time in it never change.
- When a rule's catches show `pending` as 0, no file is pending. A file that isn't pending has a
  finding for a rule if that rule catches its own bytes under any of its names, and otherwise only
  if it's an archive. So no rename takes a file off the catches of a rule that catches a name that
  it was downloaded under. A file's list of downloaders leaves out no record.
- Every change to the rules gives them a new version. Rules are never edited, and nor are a file's
  pieces, `sent_as` and time of arrival.
- A rename gives that file the new name, keeps its evidence, and changes no other file. With the
  same extension, its status stays the same. With another, it's never released by the rename alone.
  The name that it replaces is kept only if someone downloaded it so, or it was sent so.
- An exception releases no file with another SHA-256, and none that another rule still holds.
- Only officers and admins change rules or exceptions, or delete files.
- Finishing an upload gets the same receipt or refusal whatever the files, screenings, rules and
  exceptions are.

### What the proofs leave out

- **It isn't proved that a released archive has nothing forbidden in it.** Finding every entry,
  naming and unpacking it, telling whether its name is clear, going into inner archives, and saving
  the entries' findings are only tested. A program that reads zips in a way that we don't know of
  may still find more in one than the desk does.
- No other rule judges an entry that can't be opened. So an exception for `unopened` releases the
  archive whatever those entries hold.
- It isn't proved that a screening ever ends. A file whose screening fails or panics stays pending.
- The proof about saved screenings starts from an empty store, and nothing tests it at run time. So
  it takes on trust any that an earlier build saved, until the rules next change.

### Checked as the server runs

These aren't proved, but the server refuses a change or a read that would break one.
- No change may leave an out-of-date file that's neither queued nor has a sweep coming. One that
  queues a file has to put it in its own sender's line, and leave as many jobs there as files. That
  counts the jobs, and doesn't look at which file each is for.
- Only a signed-in member's change may rename a file.
- No change may add an upload or a file that counts against no quota.
- A download sends a byte only once its piece has been read through and found to have its recorded
  hash. So a piece of over 1 MiB is read twice, and the second reading is checked against the first.
  An archive is unpacked only from bytes that were checked in the same way.

### Only tested

Tests try each of these on some inputs, and nothing proves them.
- The jobs do run, so every file gets screened again, despite crashes, disk faults and races.
- Senders take turns, and on the built server one address's slow archives don't hold up another's
  file.
- The catches route pages through all of a rule's catches. It's compared with a plain model of the
  server.
- An archive's entries are found, named, unpacked and limited as described above. That's compared
  with a plain walk of drawn archives, and tried on what Python and zlib write.
- Other programs find no more in a released archive, and no other extension for its entries. That's
  tried on plain models of the ways that we know them to differ.
- No archive crashes the desk or stays pending while there's memory for its evidence, and unpacking
  takes under 100 MB. That's tried on changed archives, and on the largest and slowest that we could
  build.
- Earlier builds' own data opens. Their files get a `sent_as`, their waiting jobs are done, and any
  archive that has to be screened again is, despite crashes.
- A rename survives a crash.
- A piece's recorded size and hash are those of the bytes that arrived.
- A start on a missing or an older store erases no file whose sender got 202, despite faults, and an
  upload that was never finished is erased. See Backups and upgrades for the one exception.
- A sender's bytes on the disk stay within their quota, which is compared with a model. A body isn't
  counted between its end and its save, so several at once can go over for that moment.
- Stalled senders don't use up the files that the server may open.
- No reply tells a sender what became of their file. Beyond the proof about finishing, that's tested
  by comparing two worlds. It leaves out timing, and a full quota, which does show that a file was
  deleted (see NOTES.md).
- Each caller can read only what their role allows, and replies show what's stored.
- The built server copes with the largest files and patterns, and with damaged files. The scripts in
  test/ try those, and need Python. Those in slow/ try the slowest inputs, and are run by hand.
