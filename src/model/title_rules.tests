// A plain model of how a title is shown, and when it names its writer. It must share no code with
// the library, or one slip would change both.
import unicode

fn is_direction_mark(c: Char) -> Bool {
  c is '\u{61c}' | '\u{200e}' | '\u{200f}' | '\u{202a}'..='\u{202e}' | '\u{2066}'..='\u{2069}'
}

pub fn is_signed_by_quill(title: Str) -> Bool {
  var letters = ""
  for c in unicode.upper(unicode.nfkd(title)).chars {
    if unicode.is_letter(c) or unicode.is_digit(c) { letters.push_char(c) }
  }

  letters.contains("QUILL")
}

// Spaces out the words that show, a character at a time.
pub fn on_one_line(title: Str) -> Text {
  var line = "", word = "", shows = false
  for c in "{title} ".chars {
    if not c.is_space() {
      if unicode.category(c) is :control or is_direction_mark(c) { continue }
      word.push_char(c)
      shows = shows or not unicode.is_default_ignorable(c)
      continue
    }

    if shows {
      line.add(if line.is_empty() { word } else { " {word}" })
    }

    word = ""
    shows = false
  }

  line
}
