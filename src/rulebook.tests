import server/scenarios { anonymous }
import ./desk { forbid, hire, try_to_forbid, with_server }

test "an officer adds, lists and removes rules" with scenarios {
  with_server(() => {
    olga = hire("olga", "officer")
    id = forbid(olga, ["EVIL"])
    listed = olga.get("/rules")
    expect listed.json_at("items.0.looks_for") == `{"forbidden":[{"text":"EVIL"}]}`
    expect listed.text_at("items.0.added_by") == "olga"

    expect olga.delete("/rules/{id}").status() == 204
    expect olga.delete("/rules/{id}").status() == 404
    expect olga.get("/rules").int_at("items.size") == 0
    expect try_to_forbid(olga, [""]).status() == 400
  })
}

test "nobody else sees or changes the rules" with scenarios {
  with_server(() => {
    id = forbid(hire("olga", "officer"), ["EVIL"])
    for (outsider, status) in [(hire("sam", "staff"), 403), (anonymous(), 401)] {
      expect outsider.get("/rules").status() == status
      expect try_to_forbid(outsider, ["WORM"]).status() == status
      expect outsider.delete("/rules/{id}").status() == status
    }
  })
}

fn rulebook_of(count: Size, pattern_bytes: Size) -> State {
  var state = State {}
  looks_for = Check.forbidden([:text("x".repeat(pattern_bytes))])
  rule = Rule { name: "rule", looks_for, added_by: "olga", added_at: Moment.epoch() }
  for id in 0..count { state.rulebook.insert("{id}", rule) }

  state
}

test "the rulebook holds 2,000 rules, and 65,535 bytes of patterns" {
  expect has_room_for(rulebook_of(1_999, 1), :forbidden([:hex("00")]))
  expect not has_room_for(rulebook_of(2_000, 1), :forbidden([:hex("00")]))
  expect has_room_for(rulebook_of(127, 512), :forbidden([:hex("00".repeat(511))]))
  expect not has_room_for(rulebook_of(127, 512), :forbidden([:hex("00".repeat(512))]))
}
