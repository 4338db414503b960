expect write(["Starfall"], 1200, "Quill")
  == "Your gift is ready: a story of 1,200 words, set in Starfall."

expect write([], 1200, "Quill") == "Your gift is ready: a story of 1,200 words."
expect write(["Starfall"], 1200, " STAR") == "You have a gift!"
expect write(["Starfall"], 1200, "Gift") == "🎁"

test "a name that's any piece of any wording is left out" {
  text = each("Your gift is ready: a story of 5 words, set in Zoë’s Ark.", "You have a gift!", "🎁")
  chars = text.char_list()
  for start in 0..chars.size {
    var piece = ""
    for c in chars[start..] {
      piece.push_char(c)
      writer = Name.of(unicode.upper(piece)) else continue
      expect not unicode.lower(write(["Zoë’s Ark"], 5, writer))
        .contains(unicode.lower(piece).trim())
    }
  }
}

test "a title that has the writer's name is left out, however the name is typed" {
  title: Text = each(
    "O'Quill Zoë",
    "A gift from o'quill zoë!",
    "O’QUILL\n\tZOE\u{308}",
    "O'Qu\u{200b}ill \u{200b} Zoë",
    "NeO'Quill Zoës",
  )

  expect write(["Starfall"], 1200, " O'Quill  Zoë", title)
    == "Your gift is ready: a story of 1,200 words, set in Starfall."
}

test "a name that's any piece of a titled message gets the untitled one" {
  chars = "Your gift is ready: “The Long Tide”, a story of 5 words, set in Ark.".char_list()
  for start in 0..chars.size {
    var piece = ""
    for c in chars[start..] {
      piece.push_char(c)
      writer = Name.of(unicode.upper(piece)) else continue
      expect write(["Ark"], 5, writer, "The Long\nTide") == write(["Ark"], 5, writer)
    }
  }
}

// The title can break up a name that the untitled message would have.
expect write([], 5, "ready: a", "Tide") == "Your gift is ready: “Tide”, a story of 5 words."

// An invisible character stays inside a word, where it may join an emoji or shape a letter.
expect write([], 5, "Quill", "\u{feff} 👩\u{200d}🚀 \u{200b} Up\u{2028}\u{200b}")
  == "Your gift is ready: “👩\u{200d}🚀 Up”, a story of 5 words."

// The ways that someone might write a letter or a digit, with spaces between them.
table Glyph | forms: Str {
  a         | "a A á Ä a\u{30a} ａ Ａ 𝐚 𝓐 ⓐ ᵃ ᴀ 🅐 🅰"
  i         | "i I İ ı í Ï i\u{307} ｉ 𝐈 𝚤 ɪ"
  l         | "l L ł Ł ľ ｌ ℓ 𝕃 ʟ"
  o         | "o O ø Ø ö Ő ｏ 𝐎 º ᴏ"
  z         | "z Z ż Ž ｚ ℤ ᴢ 🅩 🆉"
  sigma     | "σ ς Σ 𝛔"
  omega     | "ω Ω ώ ᾧ Ώ"
  ka        | "カ ｶ"
  two       | "2 ２ 𝟐 ² ②"
}

// What may come between them, and is no letter or digit to a reader.
const fillers = ["", " ", "_", ". ", "'", "’", "ʼ", "ʻ", "´", "\u{7f}", "\u{202e}", "\u{3164}", "★"]

data Form { form: u8, filler: u8 }
data Letter { glyph: Glyph, in_name: Form, in_title: Form }
type Letters = List<Letter> where 1 <= it.size <= 5

fn Glyph.written(self, chosen: Form) -> Text {
  forms = @forms.words().list()
  "{forms[Int(chosen.form) % forms.size]}{fillers[Int(chosen.filler) % fillers.size]}"
}

test "a title that has the name's letters is left out, however each of them is written" (
  letters: Letters,
  before: Text,
  after: Text,
) {
  writer = Name(letters.map(letter => letter.glyph.written(letter.in_name)).join(""))
  signature = letters.map(letter => letter.glyph.written(letter.in_title)).join("")
  expect write([], 5, writer, "{before}{signature}{after}") == write([], 5, writer)
}

test "any two forms of a letter are the same letter, and no others are" {
  for glyph in Glyph.all {
    for form in glyph.forms.words() {
      for other in Glyph.all {
        for other_form in other.forms.words() {
          is_given = write([], 5, Name("Q{form}"), "Q{other_form}").contains("“")
          expect is_given == (glyph != other)
        }
      }
    }
  }
}

// The proof that a blank title is no title takes `tidy_title`'s word for which those are.
test "a title that shows nothing is blank" (typed: Text) {
  if names.is_blank(typed) { expect tidy_title(typed) == "" }
}

test "a title loses every direction mark and control character, and nothing else" {
  marks = unicode.property_ranges("Bidi_Control") else panic("it's a property")
  for code in 0..0x110000 {
    c = Char.of(u32(code)) else continue
    is_lost =
      unicode.category(c) is :control or marks.chunks(2).any(run => run[0] <= code <= run[1])
    shown: Text = if c.is_space() { " " } else if is_lost { "" } else { "{c}" }
    expect write([], 5, "Quill", "Ti{c}de")
      == "Your gift is ready: “Ti{shown}de”, a story of 5 words."
    if is_lost {
      expect write([], 5, "Quill", " {c}\u{200b}") == write([], 5, "Quill")
    }
  }
}
