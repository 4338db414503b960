// How the names and tags that people type are compared.
import unicode
import ./cleanup

// A name that shows as something.
pub type Name = Text where not is_blank(it), "can't be blank"

pub fn is_blank(typed: Str) -> Bool { key(typed).is_empty() }

// Returns the same text for spellings that differ only in case, spacing, invisible characters, the
// shape of an apostrophe, or how an accent was encoded. I, i, İ and ı are one letter, since
// languages differ on which is the capital of which.
pub fn key(typed: Str) -> Text {
  var visible = ""
  for c in typed.chars {
    if c is '‘' | '’' {
      visible.push('\'')
    } else if c == 'ı' {
      visible.push('i')
    } else if not unicode.is_default_ignorable(c) {
      visible.push_char(c)
    }
  }

  folded = unicode.name_key(cleanup.single_spaced(visible))
  if not folded.is_ascii() and folded.contains("{dot_above}") {
    without_dots_on_i(folded)
  } else {
    folded
  }
}

const dot_above: Char = '\u{307}'

// İ folds to an i with a dot above it, which may come after other accents.
fn without_dots_on_i(folded: Str) -> Text {
  var plain = "", is_on_i = false
  for c in unicode.nfd(folded).chars {
    if unicode.category(c) is not :nonspacing_mark { is_on_i = c == 'i' }
    if not (is_on_i and c == dot_above) { plain.push_char(c) }
  }

  unicode.nfc(plain)
}

expect key("  Found\u{a0} FAMILY\n") == "found family"
expect key("Ship’s Cat") == key("ship's cat")
expect key("Zoe\u{308}") == key("ZOË") and key("Zoë") != key("Zoe")
expect key("Drown\u{200b}ing") == "drowning"
expect is_blank(" \u{200b}\t") and not is_blank("?")
