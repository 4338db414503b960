// The proofs that no tag is dropped leave out the blank ones, and take this module's word for which
// those are.
test "a name is blank only if nothing in it shows" (typed: Text) {
  shows = typed.char_list().any(c => not c.is_space() and not unicode.is_default_ignorable(c))
  expect is_blank(typed) == not shows
}

test "one character that shows is enough, and it makes another name" {
  for code in 33..127 {
    c = Char(u8(code))
    expect not is_blank(" \u{200b}{c} ")
    expect key("Gore{c}") != key("Gore") and key("Go{c}re") != key("Gore")
  }
}
