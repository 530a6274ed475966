// The public's routes. They never say how screening went, or a sender could probe the rules.
import error
import json { Json }
import server/http { Accepted, Anyone, Reply, Request, Response }
import server/jobs
import server/rate
import server/rules
import server/saved_state { Tx }
import server/verbs { Verbs }
import ./file_name { FileName }
import ./quota
import ./screening
import ./state { Charge, File, Handover, Piece, State, Upload, database }
import ./storage/erasing
import ./storage/marks
import ./storage/receiving
import ./storage/vault

const max_file_bytes = 256 << 20
const max_pieces = 1_000
const max_unfinished_per_sender = 1_000
const time_to_finish = 24h
const time_to_repeat_finish = 24h

pub fn add_routes(edit router: http.Router<Text>) {
  streamed = http.Options { max_body: max_file_bytes, stream_body: true, time_limit: 1h }
  router.with(streamed, group => {
    group.write_stream("POST /files", send_whole)
    group.write_stream("PUT /uploads/:upload/pieces/:number", send_piece)
  })

  // Whoever knows an unfinished upload's id can add to it, so it isn't called :id, which is logged.
  router.write("POST /uploads", begin)
  router.write("POST /uploads/:upload/finish", finish)
  router.background(() => {
    jobs.when_due(database, state => state.uploads.times(it => it.expiry), expire)
  })

  router.background(() => {
    jobs.when_due(database, state => state.handovers.times(it => it.expiry), forget_handover)
  })
}

type NewFiles {}
NewFiles is http.Limit { rate = rate.Rate { name: "new_files", n: 600, per: 1m } }

type Pieces {}
Pieces is http.Limit { rate = rate.Rate { name: "pieces", n: 12_000, per: 1m } }

data Named is http.Query { name: FileName }
data Receipt is Json { id: Text, size: Int }

fn send_whole(_: Anyone<NewFiles>, edit out: http.Stream, request: Request, named: Named) {
  sender = sender_of(request)
  receiving.receive(
    vault.given(),
    request,
    edit out,
    sender,
    piece => database.write(request, rules.no_caller(), (state, tx) => {
      quota.given().adopt(edit state, sender, piece)
      id = tx.new_id()
      file = File { name: named.name, content: [piece], received_at: tx.now }
      Accepted(accept(edit state, edit tx, id, file)).respond()
    }),
  )
}

data NewUpload is Json { name: FileName }

fn begin(_: Anyone<NewFiles>, request: Request, new: NewUpload) -> Response {
  sender = sender_of(request)
  database.write(request, rules.no_caller(), (state, tx) => {
    if state.uploads.count_by(it => it.sender, sender) >= max_unfinished_per_sender {
      fail error.new(429, "You have too many unfinished uploads.", code: "too_many")
    }

    id = tx.new_id()
    quota.given().charge(edit state, id, Charge { sender, size: 0 })
    state.uploads.insert(id, Upload { name: new.name, sender, expires_at: tx.now + time_to_finish })
    tx.mark_response_secret()
    http.json_of(201, Receipt { id, size: 0 })
  })
}

// Pieces are numbered from 0.
type PieceNumber = Int where 0 <= it < max_pieces

fn send_piece(
  _: Anyone<Pieces>,
  edit out: http.Stream,
  request: Request,
  upload: Str,
  number: PieceNumber,
) {
  so_far = error.found(database.state().uploads.get(upload))

  // A repeat isn't stored, so it needs no room in the quota.
  if so_far.content.get(number) is some(earlier) {
    check_repeat(earlier, receiving.hash_body(request, edit out))
    return out.send(http.empty(204))
  }

  receiving.receive(
    vault.given(),
    request,
    edit out,
    so_far.sender,
    piece => database.change(rules.no_caller(), (state, _) => {
      var unfinished = error.found(state.uploads.get(upload))
      if add_piece(edit unfinished, number, piece, max_file_bytes) {
        state.charges.remove(upload)  // Its first piece takes the place of its own charge.
        quota.given().adopt(edit state, unfinished.sender, piece)
        state.uploads.put(upload, unfinished)
      }

      http.empty(204)
    }),
  )
}

// A sender who got no reply may send the same piece again, for which this returns false.
fn add_piece(edit upload: Upload, number: PieceNumber, piece: Piece, max_bytes: Int) -> Bool {
  if upload.content.get(number) is some(earlier) {
    check_repeat(earlier, piece.sha256)
    return false
  }

  if number != upload.content.size {
    fail error.conflict("Piece {upload.content.size} comes next.", code: "out_of_order")
  }

  if upload.size() + piece.size > max_bytes {
    fail error.new(413, "A file may have {max_bytes} bytes.", code: "too_large")
  }

  upload.content.push(piece)
  true
}

fn check_repeat(earlier: Piece, sha256: Str) {
  if earlier.sha256 != sha256 {
    fail error.conflict("That piece has already arrived, with other bytes.", code: "piece_differs")
  }
}

// The sender says how large the file is, so that one whose last piece was lost isn't accepted.
data Finished is Json { size: Int }

fn finish(_: Anyone<Pieces>, request: Request, upload: Str, finished: Finished) -> Response {
  response = database.write(request, rules.no_caller(), (state, tx) => {
    Accepted(hand_in(edit state, edit tx, upload, finished.size)).respond()
  })

  if response.status == 202 { marks.wait_until_marked(upload) }
  response
}

// The file keeps the upload's id. A repeat gets the same receipt.
fn hand_in(edit state: State, edit tx: Tx, id: Str, size: Int) -> Receipt {
  if state.handovers.get(id)?.size == some(size) { return Receipt { id, size } }

  unfinished = error.found(state.uploads.get(id))
  if unfinished.size() != size {
    fail error.conflict("{unfinished.size()} bytes have arrived.", code: "wrong_size")
  }

  state.uploads.remove(id)
  state.handovers.put(id, Handover {
    size,
    expires_at: tx.now + time_to_repeat_finish,
    needs_mark: true,
  })

  marks.mark_finished_later(edit tx, id, unfinished.sender)
  file = File { name: unfinished.name, content: unfinished.content, received_at: tx.now }
  accept(edit state, edit tx, id, file)
}

type Answer = accepted(Receipt) | refused(error.Error)

fn answer_to_finish(edit state: State, edit tx: Tx, id: Str, size: Int) -> Answer {
  :accepted(hand_in(edit state, edit tx, id, size) catch failure { return :refused(failure) })
}

// Finishing an upload gets the same receipt or refusal, whatever the files, their screenings, the
// rules and the exceptions are.
pub fn finish_tells_nothing(
  edit one: State,
  edit other: State,
  edit tx: Tx,
  id: Str,
  size: Int,
) -> ProofOnly<Bool> fails nothing {
  claim result

  other.uploads = copy one.uploads
  other.handovers = copy one.handovers
  first = answer_to_finish(edit one, edit tx, id, size)
  second = answer_to_finish(edit other, edit tx, id, size)
  proof_only(identical(first, second))
}

fn forget_handover(edit state: State, edit _tx: Tx, id: Str) { state.handovers.remove(id) }

fn expire(edit state: State, edit tx: Tx, id: Str) {
  upload = state.uploads.get(id) else panic("a row that's due is there")
  erasing.release_upload(edit state, edit tx, id, upload.content)
  state.uploads.remove(id)
}

// Whose quota an upload counts against. The public have no accounts, so it goes by their address.
fn sender_of(request: Request) -> Text { "sender {request.stable_source()}" }

fn accept(edit state: State, edit tx: Tx, id: Str, file: File) -> Receipt {
  state.files.insert(id, file)
  screening.queue(edit state, edit tx, id, :direct)
  Receipt { id, size: file.size() }
}
