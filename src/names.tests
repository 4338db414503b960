// The proofs that no tag is dropped leave out the blank ones, and take this module's word for which
// those are.
test "a name is blank only if nothing in it shows" (typed: Text) {
  is_visible = typed.char_list().any(c => not c.is_space() and not unicode.is_default_ignorable(c))
  expect is_blank(typed) == not is_visible
    and cleanup.visible_words(typed).is_empty() == not is_visible
}

test "one character that shows is enough, and it makes another name" {
  for code in 33..127 {
    c = Char(u8(code))
    expect not is_blank(" \u{200b}{c} ")
    expect key("Gore{c}") != key("Gore") and key("Go{c}re") != key("Gore")
  }
}

// Each is a letter in lower case and in capitals. Turkish pairs i with İ, and ı with I.
const cased_letters = [
  ("i", "I"),
  ("i", "İ"),
  ("ı", "I"),
  ("i\u{307}", "I\u{307}"),
  ("ë", "Ë"),
  ("ż", "Ż"),
  ("ß", "SS"),
  ("ς", "Σ"),
]

test "case never makes another name, in any language and under any accent" {
  (lower, upper) = each(cased_letters)
  accent = each("", "\u{301}", "\u{323}", "\u{328}\u{301}")
  expect key("a{lower}{accent}b") == key(unicode.nfc("A{upper}{accent}B"))
  expect (key("a{lower}{accent}b") == key("a{lower}b")) == accent.is_empty()
}

test "every character has the key of its capital and of its lower case" {
  for code in 0..0x20000 {
    c = Char.of(u32(code)) else continue
    expect key(unicode.upper("{c}")) == key("{c}") and key(unicode.lower("{c}")) == key("{c}")
  }
}

expect key("Żar") != key("Zar") and key("iż") != key("iz")
