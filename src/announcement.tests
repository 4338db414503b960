expect write(["Starfall"], 1200, "Quill")
  == "Your gift is ready: a story of 1,200 words, set in Starfall."

expect write([], 1200, "Quill") == "Your gift is ready: a story of 1,200 words."
expect write(["Starfall"], 1200, " STAR") == "You have a gift!"
expect write(["Starfall"], 1200, "Gift") == "🎁"

test "a name that's any piece of any wording is left out" {
  text = each("Your gift is ready: a story of 5 words, set in Zoë’s Ark.", "You have a gift!", "🎁")
  chars = text.char_list()
  for start in 0..chars.size {
    var piece = ""
    for c in chars[start..] {
      piece.push_char(c)
      writer = Name.of(unicode.upper(piece)) else continue
      expect not unicode.lower(write(["Zoë’s Ark"], 5, writer))
        .contains(unicode.lower(piece).trim())
    }
  }
}

test "a title that has the writer's name is left out, however the name is typed" {
  title: Text = each(
    "O'Quill Zoë",
    "A gift from o'quill zoë!",
    "O’QUILL\n\tZOE\u{308}",
    "O'Qu\u{200b}ill \u{200b} Zoë",
    "NeO'Quill Zoës",
  )

  expect write(["Starfall"], 1200, " O'Quill  Zoë", title)
    == "Your gift is ready: a story of 1,200 words, set in Starfall."
}

test "a name that's any piece of a titled message gets the untitled one" {
  chars = "Your gift is ready: “The Long Tide”, a story of 5 words, set in Ark.".char_list()
  for start in 0..chars.size {
    var piece = ""
    for c in chars[start..] {
      piece.push_char(c)
      writer = Name.of(unicode.upper(piece)) else continue
      expect write(["Ark"], 5, writer, "The Long\nTide") == write(["Ark"], 5, writer)
    }
  }
}

// The title can break up a name that the untitled message would have.
expect write([], 5, "ready: a", "Tide") == "Your gift is ready: “Tide”, a story of 5 words."

// An invisible character stays inside a word, where it may join an emoji or shape a letter.
expect write([], 5, "Quill", "\u{feff} 👩\u{200d}🚀 \u{200b} Up\u{2028}\u{200b}")
  == "Your gift is ready: “👩\u{200d}🚀 Up”, a story of 5 words."
