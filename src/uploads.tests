import server/scenarios { anonymous, count_files_containing, power_loss, start }
import ./desk { send, with_server }

test "a file that was accepted survives a power loss" with scenarios {
  with_server(() => {
    _ = send("letter.txt", "Dear Sir or Madam")
    power_loss()
    start([])
    expect count_files_containing("Dear Sir or Madam") == 1
  })
}

test "a file needs a plain name" with scenarios {
  with_server(() => {
    for query in ["", "?name=", "?name=..%2Fx", "?name=setup.exe."] {
      expect anonymous().post("/files{query}", "hello", :text).status() == 400
    }
  })
}
