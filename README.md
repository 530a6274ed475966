# Upload Quarantine Desk

An HTTP service that takes files from the public, and screens them for disguised types and forbidden
byte patterns before staff can download them. A file is `pending`, `quarantined` or `released`.
Adding or removing a rule makes every file pending until it has been screened again.

## Running it

    stet build
    ADMIN_NAME=root ADMIN_PASSWORD='a long password' tmp/main

Those two settings create the first admin. The others are `HOST` (127.0.0.1), `PORT` (8080), `DATA`
(the folder `data`) and `SENDER_QUOTA` (16G for each address). In public, set `HOSTS` to the server's
names, and put it behind a TLS proxy with `STET_BEHIND_PROXY=https`. Files' bytes are in
`DATA/pieces`, beside the store, so a backup needs both.

This sends a file in two pieces, downloads it, and then adds a rule that catches it:

```sh
URL=http://127.0.0.1:8080
field() { grep -o "\"$1\":\"[^\"]*" | head -1 | cut -d'"' -f4; }
TOKEN=$(curl -s $URL/login --json '{"name":"root","password":"a long password"}' | field token)
officer() { curl -s -w '\n' -H "Authorization: Bearer $TOKEN" "$@"; }

FILE=$(curl -s $URL/uploads --json '{"name":"letter.txt"}' | field id)
curl -s -X PUT $URL/uploads/$FILE/pieces/0 --data-binary 'an EV'
curl -s -X PUT $URL/uploads/$FILE/pieces/1 --data-binary 'IL plan'
curl -s $URL/uploads/$FILE/finish --json '{"size":12}'
sleep 1; officer -X POST $URL/files/$FILE/download

RULE=$(officer $URL/rules --json '{"name":"evil","looks_for":{"forbidden":[{"text":"EVIL"}]}}' | field id)
sleep 1; officer $URL/rules/$RULE/catches    # offset 3, downloaded by root
officer -X POST $URL/files/$FILE/download    # quarantined

SHA=$(officer $URL/files/$FILE | field sha256)
officer $URL/rules/$RULE/exceptions --json '{"sha256":"'$SHA'","reason":"It is a novel."}'
officer -X POST $URL/files/$FILE/download    # an EVIL plan
```

## Rules

| A rule's `looks_for` | Catches a file that |
|-|-|
| `{"forbidden":[{"text":"EICAR"}]}` | contains the string |
| `{"forbidden":[{"text":"AutoOpen"},{"hex":"d0cf11e0"}]}` | contains all of the patterns |
| `{"file_type":{"starts_with":["????????66747970"],"extensions":["mp4","mov"]}}` | starts that way under another name (`disguised`), or has such a name and doesn't start that way (`not_as_named`). `??` is any byte |
| `{"file_type":{"starts_with":["4d5a","7f454c46"],"extensions":[]}}` | starts either way, whatever its name |

Evidence gives each pattern's position in its rule, its count, and its first ten offsets from 0.

## Routes

| Who | Route | |
|-|-|-|
| Anyone | `POST /files?name=` | Sends a whole file as the body. A file may have 256 MiB |
| | `POST /uploads` `{name}` | Begins a file in pieces, and returns its `id` |
| | `PUT /uploads/:id/pieces/:number` | Sends the next piece, numbered 0 to 999 |
| | `POST /uploads/:id/finish` `{size}` | Hands the file in |
| | `POST /login` `{name, password}` | Returns a bearer `token` |
| | `GET /healthz` | |
| Staff | `GET /files?status=`, `GET /files/:id` | Name, size, `sha256` and `status` |
| | `POST /files/:id/download` | The bytes, 409 `pending` or 403 `quarantined` |
| | `PUT /me/password` `{password, new_password}`, `POST /logout` | |
| Officers | `GET /rules`, `POST /rules` `{name, looks_for}`, `DELETE /rules/:id` | |
| | `GET /rules/:id/catches` | Each file caught, its offsets and `downloaded_by`. It's complete once `pending` is 0 |
| | `GET` or `POST /rules/:id/exceptions` `{sha256, reason}`, `DELETE /rules/:id/exceptions/:sha256` | |
| | `GET /files/:id/evidence`, `DELETE /files/:id` | |
| | `GET /members`, `POST /members` `{name, password, role}`, `DELETE /members/:id` | Roles are `staff`, `officer` and `admin`. You may add up to your own, and remove below it |

A list takes `limit` and `from`, and returns `items` and `next`, which is the following page's `from`.

## What's proved, and what's only tested

Proved, taking the server library's store and sign-in on trust:
- The check on a download passes exactly when the file's screening is of the current version of the
  rules, and each rule that caught it has an exception for that rule and its SHA-256. An allowed
  download is recorded in the same change, and no record is ever removed, nor its file.
- Every change to the rules gives them a new version. Rules, and files' names and bytes, are never
  edited.
- An exception releases no file with another SHA-256, and none that another rule still holds.
- Only officers and admins change rules or exceptions, or delete files.
- The matcher ends up with the same scan, wherever the bytes are cut into pieces.

Only tested:
- That a screening is right: that the matcher finds each pattern at its offsets (against a plain
  search), the judging of types and combinations, the hash, and that the job reads the whole file
  with the rules of the version that it saves.
- That every file does get screened again, and that a rule's catches show every recorded download.
  Both are tried with simulated crashes, disk faults and races.
- That the bytes which are stored and sent are the ones that arrived. Each piece's hash is also
  checked whenever it's read.
- That the download route makes that check for the right file and member, and who may read what.
- The largest files and patterns, on the built server (test/limits.py, which needs Python).
