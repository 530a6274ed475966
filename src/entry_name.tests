test "a control character is unclear anywhere, but for the end of a Mac's icon" {
  control = Char(u8(each(each(0..32), 127)))
  expect not is_clear(each("{control}a", "a{control}/b.pdf", "a.pdf{control}"), [])
  expect is_clear("a/{each("", "._")}Icon{control}", []) == (control == '\r')
  expect not is_clear(each("a\r/Icon\r", "Icon\r\r", "icon\r", "My Icon\r", "Icon\r/a"), [])
}

test "only the last part's extension mustn't have a colon or a semicolon" {
  expect is_clear(each("a;1.pdf", "a:b", "a.b;c/d", "a.b:c\\d", "a\u{80}\u{a0}"), [])
  expect not is_clear(each("a.p:df", "a/.;", "a\\b.pdf;1"), [])
}

test "every other name has to be plain, and have the same extension" {
  expect is_clear("a.pdf", ["b/c.PDF", "d.e.pdf"]) and is_clear("a.b/c", ["d"])
  expect not is_clear("a.pdf", ["b.pdf", each("b.exe", "b", "b.pdf/", "\u{0}.pdf")])
  expect not is_clear("a", [each("a.", "a ", "a.pdf")])
}
