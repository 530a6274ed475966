import tasks
import server/scenarios { TestClient, wait }
import ./desk { fetch, forbid, hire, log_in, send, settled_status, try_to_forbid, with_server }

fn exposed(officer: TestClient, rule: Str) -> List<Text> {
  catches = officer.get("/rules/{rule}/catches")
  expect catches.int_at("pending") == 0 and catches.int_at("items.size") == 1
  count = catches.int_at("items.0.downloaded_by.size")
  List.filled_by(count, index => catches.text_at("items.0.downloaded_by.{index}.name")).sorted()
}

test "a new rule lists everyone who has the old file, even if they've left" with scenarios {
  with_server(() => {
    root = log_in("root")
    (ann, bo, cy) = (hire("ann", "staff"), hire("bo", "staff"), hire("cy", "staff"))
    (worm, other) = (send("a.txt", "a WORM"), send("b.txt", "hello"))
    for (member, id) in [(ann, worm), (ann, worm), (bo, worm), (cy, other)] {
      expect settled_status(member, id) == "released" and fetch(member, id).status() == 200
    }

    expect root.delete("/members/{root.get("/members").text_at("items.1.id")}").status() == 204
    rule = forbid(root, ["WORM"])
    expect settled_status(root, worm) == "quarantined" and settled_status(root, other) == "released"
    expect fetch(cy, worm).status() == 403
    expect exposed(root, rule) == ["ann", "bo"]
    expect root.get("/rules/{rule}/catches").json_at("items.0.finding.matches.0.offsets") == "[2]"
    expect root.get("/files/{worm}/evidence").int_at("downloaded_by.size") == 2
  })
}

test "whatever fails, whoever gets a file as a rule is being added is listed" with scenarios {
  set_time_limit(5m)
  with_server(() => {
    root = log_in("root")
    staff = [hire("ann", "staff"), hire("bo", "staff")]
    id = send("a.txt", "a WORM")
    expect settled_status(root, id) == "released"
    replies = simulate(() => {
      (_, downloads) = tasks.all(
        () => try_to_forbid(root, ["WORM"]),
        () => tasks.map_index(2, index => fetch(staff[index], id)),
      )
      wait(1s)
      downloads
    })

    rule = forbid(root, ["WORM"])  // The first one may have been lost.
    expect settled_status(root, id) == "quarantined"
    names = exposed(root, rule)
    for index, reply in replies {
      if reply.body.contains("WORM") { expect names.has(staff[index].name) }
      if reply.end is :status(403 | 409) { expect not names.has(staff[index].name) }
    }
  })
}
