import server/scenarios { anonymous, kill, start }
import ./desk { hire, try_to_hire, with_server }

test "only officers add members, and never above their own role" with scenarios {
  with_server(() => {
    (olga, sam) = (hire("olga", "officer"), hire("sam", "staff"))
    expect try_to_hire(anonymous(), "eve", "staff").status() == 401
    expect try_to_hire(sam, "eve", "staff").status() == 403
    expect try_to_hire(olga, "eve", "admin").status() == 403
    expect try_to_hire(olga, "eve", "officer").status() == 201

    first = olga.get("/members?limit=3")
    rest = olga.get("/members?from={first.text_at("next")}")
    expect first.text_at("items.2.role") == "staff" and rest.text_at("items.0.name") == "eve"
    expect rest.json_at("next") == "null"
  })
}

test "only an admin removes an officer, who is then signed out" with scenarios {
  with_server(() => {
    olga = hire("olga", "officer")
    id = try_to_hire(olga, "otto", "officer").text_at("id")
    otto = desk.log_in("otto")
    expect olga.delete("/members/{id}").status() == 403
    expect desk.log_in("root").delete("/members/{id}").status() == 204
    expect otto.get("/members").status() == 401
  })
}

test "a member replaces the password that they were given" with scenarios {
  with_server(() => {
    passwords = `{"password":"sam password","new_password":"only mine now"}`
    expect hire("sam", "staff").put("/me/password", passwords).status() == 200
    expect anonymous().post("/login", `{"name":"sam","password":"sam password"}`).status() == 401
    expect anonymous().post("/login", `{"name":"sam","password":"only mine now"}`).status() == 200
  })
}

test "logging out ends just that session, even after a crash" with scenarios {
  with_server(() => {
    first = hire("sam", "staff")
    second = desk.log_in("sam")
    expect first.post("/logout", "").status() == 204
    for _ in 0..2 {
      expect first.get("/files").status() == 401 and second.get("/files").status() == 200
      kill()
      start([])
    }
  })
}
