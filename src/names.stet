// How the names and tags that people type are compared.
import unicode

// A name that shows as something.
pub type Name = Text where not is_blank(it), "can't be blank"

pub fn is_blank(typed: Str) -> Bool { key(typed).is_empty() }

// Returns the same text for spellings that differ only in case, spacing, invisible characters, the
// shape of an apostrophe, or how an accent was encoded.
pub fn key(typed: Str) -> Text {
  var visible = ""
  for c in typed.chars {
    if c is '‘' | '’' {
      visible.push('\'')
    } else if not unicode.is_default_ignorable(c) {
      visible.push_char(c)
    }
  }

  unicode.name_key(tidy(visible))
}

// Puts the text on one line, with single spaces.
pub fn tidy(typed: Str) -> Text { unicode.words(typed).join(" ") }

expect key("  Found\u{a0} FAMILY\n") == "found family"
expect key("Ship’s Cat") == key("ship's cat")
expect key("Zoe\u{308}") == key("ZOË") and key("Zoë") != key("Zoe")
expect key("Drown\u{200b}ing") == "drowning"
expect is_blank(" \u{200b}\t") and not is_blank("?")
