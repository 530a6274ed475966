// The public's routes. They never say how screening went, or a sender could probe the rules.
import json { Json }
import server/attachments
import server/http { Accepted, Anyone, Reply, Request, Response }
import server/rate
import server/rules
import server/saved_state { Tx }
import server/verbs { Verbs }
import ./file_name { FileName }
import ./screening
import ./state { File, State, database }

const max_file_bytes = 256 << 20

pub fn add_routes(edit router: http.Router<Text>) {
  streamed = http.Options { max_body: max_file_bytes, stream_body: true, time_limit: 1h }
  router.with(streamed, group => group.write_stream("POST /files", send_whole))
}

type NewFiles {}
NewFiles is http.Limit { rate = rate.Rate { name: "new_files", n: 600, per: 1m } }

data Named is http.Query { name: FileName }
data Receipt is Json { id: Text, size: Int }

fn send_whole(_: Anyone<NewFiles>, edit out: http.Stream, request: Request, named: Named) {
  sender = sender_of(request)
  attachments.receive(
    request,
    rules.no_caller(),
    database.upload_folder(),
    max_file_bytes,
    edit out,
    database,
    (_, _) => sender,
    (state, tx, piece) => {
      id = tx.new_id()
      accept(edit state, edit tx, id, File {
        name: named.name,
        content: [piece],
        received_at: tx.now,
      })
    },
  )
}

// Whose quota an upload counts against. The public have no accounts, so it goes by their address.
fn sender_of(request: Request) -> Text { "sender {request.stable_source()}" }

fn accept(edit state: State, edit tx: Tx, id: Str, file: File) -> Response {
  state.files.insert(id, file)
  screening.queue(edit state, edit tx, id, :new_files)
  Accepted(Receipt { id, size: file.size() }).respond()
}
