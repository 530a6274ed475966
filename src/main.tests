// These tests find every route by themselves, including those that are added later.
import server/access_test { Customer }
import server/request_search
import server/scenarios
import ./desk { excuse, fetch, forbid, hire, send, settled_status, with_server }

// Takes a file through every state, so that each route has something to work on.
fn set_up(name: Str) -> Customer {
  (officer, staff) = (hire("{name}-officer", "officer"), hire("{name}-staff", "staff"))
  _ = hire("{name}-admin", "admin")
  rule = forbid(officer, [name])
  file = send("{name}.txt", "from {name}")
  _ = settled_status(officer, file)
  _ = excuse(officer, rule, file)
  _ = fetch(staff, file)
  _ = desk.set_name(staff, file, "{name}-renamed.txt")
  _ = send("{name}-spam.txt", "spam")
  for is_finished in [true, false] {
    upload = desk.begin_upload(["a"], sender: staff)
    if is_finished { _ = desk.finish_upload(upload, 1, staff) }
  }

  Customer {
    people: [officer, staff],
    refused: [
      (staff, "/rules/*"),
      (staff, "/members/*"),
      (staff, "/files/:id/evidence"),
      (staff, "DELETE /files/:id"),
    ],
  }
}

// Everyone works for one company, so all routes are shared among those whose role allows them.
// So are the files, which any officer's change to the rules has screened again.
test "the public sees nothing, and staff can't use the officers' routes" with scenarios {
  set_time_limit(5m)
  access_test.run(with_server, set_up, [:shared("/*"), :shared_table("files")])
}

test "no sequence of requests breaks a rule" (seed: request_search.Seed) with scenarios {
  set_time_limit(5m)
  request_search.run(with_server, seed, set_up)
}
