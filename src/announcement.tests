// The message for a story that has no title. titles.tests has the rest.
import unicode

expect write(["Starfall"], 1200, "Quill")
  == "Your gift is ready: a story of 1,200 words, set in Starfall."

expect write([], 1200, "Quill") == "Your gift is ready: a story of 1,200 words."
expect write(["Starfall"], 1200, " STAR") == "You have a gift!"
expect write(["Starfall"], 1200, "Gift") == "🎁"

test "a name that's any piece of any wording is left out" {
  text = each("Your gift is ready: a story of 5 words, set in Zoë’s Ark.", "You have a gift!", "🎁")
  chars = text.char_list()
  for start in 0..chars.size {
    var piece = ""
    for c in chars[start..] {
      piece.push_char(c)
      writer = Name.of(unicode.upper(piece)) else continue
      expect not unicode.lower(write(["Zoë’s Ark"], 5, writer))
        .contains(unicode.lower(piece).trim())
    }
  }
}
