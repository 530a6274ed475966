test "ordinary names are accepted" {
  expect is_safe(each("cv.pdf", "README", ".profile", "Résumé (final).docx", "報告.txt"))
  expect is_safe("a".repeat(255))
}

test "a name that would be shown or saved as another is refused" {
  expect not is_safe(each("", "..", "a/b", "a\\b", "a.exe.", "a.exe ", "a.exe:b.txt", "a\n.txt"))
  expect not is_safe(each("photo_\u{202e}gpj.exe", "a.exe\u{a0}"))
  expect not is_safe("a".repeat(256))
}

test "the extension is the last one, in lower case" {
  expect extension("invoice.pdf.EXE") == "exe"
  expect extension(".exe") == "exe"
  expect extension("exe") == ""
}
