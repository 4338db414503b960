// Finds a writer's name in what their recipient would read.
import text_search
import unicode
import ./names

// The strict search, for a whole message. It compares as `names.key` does. Even part of a longer
// word counts, since many scripts put no spaces between words.
pub fn mentions(text: Str, name: Str) -> Bool {
  text.contains(name) or names.key(text).contains(names.key(name))
}

// The loose search, for a title. It's too loose for a whole message, where "gift is" has the
// letters of "Tis".
pub fn has_letters_of(title: Str, name: Str) -> Bool {
  letters = plain_letters(name)
  not letters.is_empty() and plain_letters(title).contains(letters)
}

// Returns just the letters and digits, without their case, accents or style.
fn plain_letters(typed: Str) -> Text {
  var letters = ""
  for c in unicode.nfkd(typed).chars {
    if unstyled(c) is some(plain) {
      letters.push_char(plain)
    } else if (unicode.is_letter(c) or unicode.is_digit(c)) and not is_apostrophe_letter(c) {
      letters.push_char(c)
    }
  }

  // The search's folding also knows the accents that are part of a letter, as in ø and ł.
  text_search.fold(names.key(letters))
}

// Unicode counts ʼ and the marks that look like it as letters.
fn is_apostrophe_letter(c: Char) -> Bool { c is '\u{2b9}'..='\u{2bf}' }

// The styled alphabets that NFKD leaves alone, each from A to Z. There's no small capital X.
const styled_alphabets: List<Char> = [
  "ᴀʙᴄᴅᴇꜰɢʜɪᴊᴋʟᴍɴᴏᴘꞯʀꜱᴛᴜᴠᴡxʏᴢ", "🅐🅑🅒🅓🅔🅕🅖🅗🅘🅙🅚🅛🅜🅝🅞🅟🅠🅡🅢🅣🅤🅥🅦🅧🅨🅩", "🅰🅱🅲🅳🅴🅵🅶🅷🅸🅹🅺🅻🅼🅽🅾🅿🆀🆁🆂🆃🆄🆅🆆🆇🆈🆉",
].join("").char_list()

fn unstyled(c: Char) -> Char? { styled_alphabets.find(c).map(at => Char(u8('a' + at % 26))) }

expect plain_letters("Ｚoë_OʼNeil #2") == "zoeoneil2" and plain_letters("???") == ""
expect plain_letters("ᴀᴢ 🅐🅩 🅰🆉") == "azazaz"
