// All the tests of titles: in a review, in the recipient's message alone, and through the command.
import json
import unicode
import server/scenarios { run_command, write_file }
import ../exchange { Name, Request, Review, Story }
import ./announcement { shown_title, write }
import ./main { with_tool }
import ./model/spelling { review_of, spell_recipient }
import ./model/title_rules { is_signed_by_quill, on_one_line }
import ./model/world { Case, Draft, World }
import ./names
import ./reviews {
  SignUp, accepted, any_will_do, held_up_by, in_harbor, sent_back, set_in_starfall, story_with,
  too_short, unknown_post_canon,
}

fn juniper() -> SignUp {
  SignUp {
    requests: [
      Request { fandoms: ["Starfall"], tags: ["Vega"] },
      in_harbor(["Sam/Mira"], unwanted: ["Jo"]),
    ],
    unwanted: ["Character Death"],
  }
}

// A story that fills Juniper's first request.
fn called(title: Text?) -> Story { Story { ..story_with(["Vega"], ["Starfall"]), title } }

test "the message gives the title, with any number of fandoms" {
  expect juniper().check(called("The Long Tide"))
    == accepted(1, "“The Long Tide”, {set_in_starfall}")

  anywhere = SignUp { requests: [Request { fandoms: [], tags: ["Fluff"] }] }
  expect anywhere.check(Story { ..called("Bread"), tags: ["Baking"] })
    == accepted(1, "“Bread”, a story of 1,500 words")

  in_both = SignUp { requests: [Request { fandoms: ["HL", "Starfall"], tags: ["Jo & Vega"] }] }
  crossover = Story { ..called("Two Skies"), fandoms: ["Starfall", "HL"], tags: ["Vega & Jo"] }
  expect in_both.check(Story { ..crossover, words: 12000 })
    == accepted(1, "“Two Skies”, a story of 12,000 words, set in Harbor Lights and Starfall")
}

test "a title is put on one line, and keeps its capitals, accents and punctuation" {
  expect juniper().check(called("  what Zoë\n SAID,\t(twice)?  "))
    == accepted(1, "“what Zoë SAID, (twice)?”, {set_in_starfall}")
  expect juniper().check(called("Don't Look Up."))
    == accepted(1, "“Don't Look Up.”, {set_in_starfall}")
}

test "a title that's left out or blank is no title" {
  title: Text? = each(none, "", " \t\u{200b} ")
  expect juniper().check(called(title)) == accepted(1, set_in_starfall)
}

test "a title isn't a tag" {
  expect juniper().check(called("Drowning")) == accepted(1, "“Drowning”, {set_in_starfall}")
  expect juniper().check(Story { ..called("Jo"), fandoms: ["HL"], tags: ["Samira"] })
    == accepted(2, "“Jo”, a story of 1,500 words, set in Harbor Lights")
  expect juniper().check(Story { ..called("Vega"), tags: ["Fluff"] }) == sent_back([
    any_will_do,
    "Request 1 still needs “Vega”.",
    "Request 2 still needs “Harbor Lights” and “Mira Holt/Sam Reyes”.",
  ])
}

test "nobody hears the title of a story that isn't accepted" {
  expect juniper().check(Story { ..called("Brief"), words: 999 }) == sent_back([too_short])
  expect juniper().check(Story { ..called("After"), tags: ["Vega", "Post-Canon"] })
    == held_up_by(unknown_post_canon)
}

test "a writer who signs the title gets the answer for no title" (before: Text, after: Text) {
  expect juniper().check(called("{before} by QUILL {after}")) == juniper().check(called(none))
}

test "a story with no title is written as JSON without one" {
  expect json.encode(called(none))
    == `{"writer":"Quill","recipient":"Juniper","words":1500,"fandoms":["Starfall"],"tags":["Vega"]}`
}

test "a title that has its writer's name in another form is left out" {
  (writer, title): (Name, Text) = each(
    ("Aslı", "A GIFT FROM ASLI"),
    ("İpek", "a gift from ipek"),
    ("Zoë", "From Zoe"),
    ("Νίκος", "ΝΙΚΟΣ"),
    ("Quill", "Ｑｕｉｌｌ"),
    ("Quill", "𝐐𝐮𝐢𝐥𝐥"),
    ("quill_feather", "By Quill Feather"),
    ("O'Neil", "OʼNeil"),
    ("Quill", "Qu\u{7f}ill"),
  )

  expect juniper().check(Story { ..called(title), writer }) == accepted(1, set_in_starfall)
}

test "only the title is searched for the name's letters, and only if the name has some" {
  // "Tis" is among the letters of "gift is".
  (writer, title): (Name, Text) = each(
    ("Tis", "The Long Tide"),
    ("???", "The Long Tide"),
    ("Quill", "Zoë’s Ｔｉｄｅ"),
    ("이수", "이순신"),
  )

  expect juniper().check(Story { ..called(title), writer })
    == accepted(1, "“{title}”, {set_in_starfall}")
  expect juniper().check(Story { ..called("Who???"), writer: "???" })
    == juniper().check(called(none))
}

test "a title loses its direction marks and control characters" {
  (typed, shown): (Text, Text) = each(
    ("\u{202e}lliuQ\u{202c}", "lliuQ"),
    ("שלום\u{200f}!", "שלום!"),
    ("The\tLong \u{1} Ti\u{7f}de", "The Long Tide"),
  )

  expect juniper().check(called(typed)) == accepted(1, "“{shown}”, {set_in_starfall}")
  expect juniper().check(called("\u{7}")) == juniper().check(called(none))
}

test "a title changes nothing but the recipient's message, even if it reads like a tag" (
  world: World,
  typed: Text,
) {
  for case in world.cases() {
    untitled = review_of(world, case)
    recipient = spell_recipient(case, :plain)
    for title in [typed] + recipient.unwanted + recipient.requests[0].tags {
      shown = on_one_line(title)
      is_given = not shown.is_empty() and not is_signed_by_quill(shown)
      message = untitled.message_for_recipient.map(text => {
        if is_given { text.replace("ready: ", "ready: “{shown}”, ") } else { text }
      })

      expect review_of(world, Case { ..case, story: Draft { ..case.story, title } })
        == Review { ..untitled, message_for_recipient: message }
    }
  }
}

// The message alone.

test "a title that has the writer's name is left out, however the name is typed" {
  title: Text = each(
    "O'Quill Zoë",
    "A gift from o'quill zoë!",
    "O’QUILL\n\tZOE\u{308}",
    "O'Qu\u{200b}ill \u{200b} Zoë",
    "NeO'Quill Zoës",
  )

  expect write(["Starfall"], 1200, " O'Quill  Zoë", title)
    == "Your gift is ready: a story of 1,200 words, set in Starfall."
}

test "a name that's any piece of a titled message gets the untitled one" {
  chars = "Your gift is ready: “The Long Tide”, a story of 5 words, set in Ark.".char_list()
  for start in 0..chars.size {
    var piece = ""
    for c in chars[start..] {
      piece.push_char(c)
      writer = Name.of(unicode.upper(piece)) else continue
      expect write(["Ark"], 5, writer, "The Long\nTide") == write(["Ark"], 5, writer)
    }
  }
}

// The title can break up a name that the untitled message would have.
expect write([], 5, "ready: a", "Tide") == "Your gift is ready: “Tide”, a story of 5 words."

// An invisible character stays inside a word, where it may join an emoji or shape a letter.
expect write([], 5, "Quill", "\u{feff} 👩\u{200d}🚀 \u{200b} Up\u{2028}\u{200b}")
  == "Your gift is ready: “👩\u{200d}🚀 Up”, a story of 5 words."

// The ways that someone might write a letter or a digit, with spaces between them.
table Glyph | forms: Str {
  a         | "a A á Ä a\u{30a} ａ Ａ 𝐚 𝓐 ⓐ ᵃ ᴀ 🅐 🅰"
  i         | "i I İ ı í Ï i\u{307} ｉ 𝐈 𝚤 ɪ"
  l         | "l L ł Ł ľ ｌ ℓ 𝕃 ʟ"
  o         | "o O ø Ø ö Ő ｏ 𝐎 º ᴏ"
  z         | "z Z ż Ž ｚ ℤ ᴢ 🅩 🆉"
  sigma     | "σ ς Σ 𝛔"
  omega     | "ω Ω ώ ᾧ Ώ"
  ka        | "カ ｶ"
  two       | "2 ２ 𝟐 ² ②"
}

// What may come between them, and is no letter or digit to a reader.
const fillers = ["", " ", "_", ". ", "'", "’", "ʼ", "ʻ", "´", "\u{7f}", "\u{202e}", "\u{3164}", "★"]

data Form { form: u8, filler: u8 }
data Letter { glyph: Glyph, in_name: Form, in_title: Form }
type Letters = List<Letter> where 1 <= it.size <= 5

fn Glyph.written(self, chosen: Form) -> Text {
  forms = @forms.words().list()
  "{forms[Int(chosen.form) % forms.size]}{fillers[Int(chosen.filler) % fillers.size]}"
}

test "a title that has the name's letters is left out, however each of them is written" (
  letters: Letters,
  before: Text,
  after: Text,
) {
  writer = Name(letters.map(letter => letter.glyph.written(letter.in_name)).join(""))
  signature = letters.map(letter => letter.glyph.written(letter.in_title)).join("")
  expect write([], 5, writer, "{before}{signature}{after}") == write([], 5, writer)
}

test "any two forms of a letter are the same letter, and no others are" {
  for glyph in Glyph.all {
    for form in glyph.forms.words() {
      for other in Glyph.all {
        for other_form in other.forms.words() {
          is_given = write([], 5, Name("Q{form}"), "Q{other_form}").contains("“")
          expect is_given == (glyph != other)
        }
      }
    }
  }
}

// The proof that a blank title is no title takes `shown_title`'s word for which those are.
test "a title that shows nothing is blank" (typed: Text) {
  if names.is_blank(typed) { expect shown_title(typed) == "" }
}

test "a title loses every direction mark and control character, and nothing else" {
  marks = unicode.property_ranges("Bidi_Control") else panic("it's a property")
  for code in 0..0x110000 {
    c = Char.of(u32(code)) else continue
    is_lost =
      unicode.category(c) is :control or marks.chunks(2).any(run => run[0] <= code <= run[1])
    shown: Text = if c.is_space() { " " } else if is_lost { "" } else { "{c}" }
    expect write([], 5, "Quill", "Ti{c}de")
      == "Your gift is ready: “Ti{shown}de”, a story of 5 words."
    if is_lost {
      expect write([], 5, "Quill", " {c}\u{200b}") == write([], 5, "Quill")
    }
  }
}

// The command.

// A story that fills Wren's request if it's long enough. `title` is any JSON.
fn story_for_wren(title: Str, words: Int = 1500) -> Text {
  """
    \{"writer": "Quill", "recipient": "Wren", "words": {words},
     "fandoms": ["Starfall"], "tags": ["Sam & Vega"], "title": {title}}
    """
}

test "the JSON report only has a title in the recipient's message" with scenarios {
  stories = [story_for_wren(`"The Long Tide"`), story_for_wren(`"Brief"`, words: 999)]
  with_tool(() => {
    write_file("stories", "[{stories.join(",")}]")
    expect run_command("setup stories --json").stdout == """
      [
        \{
          "writer": "Quill",
          "recipient": "Wren",
          "review": \{
            "verdict": "accept",
            "note_for_writer": "Your story is accepted. It fills request 1. Thank you!",
            "questions_for_moderator": [],
            "message_for_recipient": "Your gift is ready: “The Long Tide”, a story of 1,500 words, set in Starfall."
          }
        },
        \{
          "writer": "Quill",
          "recipient": "Wren",
          "review": \{
            "verdict": "revise",
            "note_for_writer": "Please revise your story and send it again.\\n- It has 999 words, and needs at least 1,000.",
            "questions_for_moderator": []
          }
        }
      ]

      """
  })
}

test "a title has to be text" with scenarios {
  title = each("1984", "null", "true", `["Tide"]`)
  with_tool(() => {
    write_file("stories", "[{story_for_wren(title)}]")
    result = run_command("setup stories")
    expect result.exit_code == 1 and result.stdout == "" and result.stderr.contains("[0].title")
  })
}

test "a title can't forge a line or control the terminal" with scenarios {
  with_tool(() => {
    write_file("stories", "[{story_for_wren(`"Up\r\n\u001b[2J"`)}]")
    expect run_command("setup stories").stdout.contains("ready: “Up [2J”, a story of")
  })
}
