// The ways that typed text is cleaned up before it's shown or compared.
import unicode

// Puts the text on one line, with single spaces between its words.
pub fn single_spaced(typed: Str) -> Text { unicode.words(typed).join(" ") }

// Like `single_spaced`, but it drops a word that's all invisible, which would show as an extra
// space.
pub fn visible_words(typed: Str) -> Text {
  unicode.words(typed).filter(word => is_visible(word)).join(" ")
}

// Drops the control characters that aren't spacing, and the direction marks, which can make "lliuQ"
// display as "Quill".
pub fn without_controls(typed: Str) -> Text {
  var safe = ""
  for c in typed.chars {
    if c.is_space() or not is_control(c) { safe.push_char(c) }
  }

  safe
}

fn is_visible(word: Str) -> Bool { word.chars.any(c => not unicode.is_default_ignorable(c)) }

// Unicode's category Cc, and its property Bidi_Control.
fn is_control(c: Char) -> Bool {
  unicode.category(c) is :control
    or c is '\u{61c}' | '\u{200e}' | '\u{200f}' | '\u{202a}'..='\u{202e}' | '\u{2066}'..='\u{2069}'
}

expect single_spaced(" a\n \u{200b} b\u{7}") == "a \u{200b} b\u{7}"
expect visible_words(" a\n \u{200b} b\u{7}") == "a b\u{7}"
expect without_controls(" a\n \u{200b} b\u{7}") == " a\n \u{200b} b"
