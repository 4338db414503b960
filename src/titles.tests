// What people hear about a story that has a title, word for word.
import json
import ../exchange { Name, Request, Review, Story }
import ./reviews {
  SignUp, accepted, any_will_do, held_up_by, in_harbor, sent_back, set_in_starfall, story_with,
  too_short, unknown_post_canon,
}

fn juniper() -> SignUp {
  SignUp {
    requests: [
      Request { fandoms: ["Starfall"], tags: ["Vega"] },
      in_harbor(["Sam/Mira"], unwanted: ["Jo"]),
    ],
    unwanted: ["Character Death"],
  }
}

// A story that fills Juniper's first request.
fn called(title: Text?) -> Story { Story { ..story_with(["Vega"], ["Starfall"]), title } }

test "the message gives the title, with any number of fandoms" {
  expect juniper().check(called("The Long Tide"))
    == accepted(1, "“The Long Tide”, {set_in_starfall}")

  anywhere = SignUp { requests: [Request { fandoms: [], tags: ["Fluff"] }] }
  expect anywhere.check(Story { ..called("Bread"), tags: ["Baking"] })
    == accepted(1, "“Bread”, a story of 1,500 words")

  in_both = SignUp { requests: [Request { fandoms: ["HL", "Starfall"], tags: ["Jo & Vega"] }] }
  crossover = Story { ..called("Two Skies"), fandoms: ["Starfall", "HL"], tags: ["Vega & Jo"] }
  expect in_both.check(Story { ..crossover, words: 12000 })
    == accepted(1, "“Two Skies”, a story of 12,000 words, set in Harbor Lights and Starfall")
}

test "a title is put on one line, and keeps its capitals, accents and punctuation" {
  expect juniper().check(called("  what Zoë\n SAID,\t(twice)?  "))
    == accepted(1, "“what Zoë SAID, (twice)?”, {set_in_starfall}")
  expect juniper().check(called("Don't Look Up."))
    == accepted(1, "“Don't Look Up.”, {set_in_starfall}")
}

test "a title that's left out or blank is no title" {
  title: Text? = each(none, "", " \t\u{200b} ")
  expect juniper().check(called(title)) == accepted(1, set_in_starfall)
}

test "a title isn't a tag" {
  expect juniper().check(called("Drowning")) == accepted(1, "“Drowning”, {set_in_starfall}")
  expect juniper().check(Story { ..called("Jo"), fandoms: ["HL"], tags: ["Samira"] })
    == accepted(2, "“Jo”, a story of 1,500 words, set in Harbor Lights")
  expect juniper().check(Story { ..called("Vega"), tags: ["Fluff"] }) == sent_back([
    any_will_do,
    "Request 1 still needs “Vega”.",
    "Request 2 still needs “Harbor Lights” and “Mira Holt/Sam Reyes”.",
  ])
}

test "nobody hears the title of a story that isn't accepted" {
  expect juniper().check(Story { ..called("Brief"), words: 999 }) == sent_back([too_short])
  expect juniper().check(Story { ..called("After"), tags: ["Vega", "Post-Canon"] })
    == held_up_by(unknown_post_canon)
}

test "a writer who signs the title gets the answer for no title" (before: Text, after: Text) {
  expect juniper().check(called("{before} by QUILL {after}")) == juniper().check(called(none))
}

test "a story with no title is written as JSON without one" {
  expect json.encode(called(none))
    == `{"writer":"Quill","recipient":"Juniper","words":1500,"fandoms":["Starfall"],"tags":["Vega"]}`
}

test "a title that has its writer's name in another form is left out" {
  (writer, title): (Name, Text) = each(
    ("Aslı", "A GIFT FROM ASLI"),
    ("İpek", "a gift from ipek"),
    ("Zoë", "From Zoe"),
    ("Νίκος", "ΝΙΚΟΣ"),
    ("Quill", "Ｑｕｉｌｌ"),
    ("Quill", "𝐐𝐮𝐢𝐥𝐥"),
    ("quill_feather", "By Quill Feather"),
    ("O'Neil", "OʼNeil"),
    ("Quill", "Qu\u{7f}ill"),
  )

  expect juniper().check(Story { ..called(title), writer }) == accepted(1, set_in_starfall)
}

test "only the title is searched for the name's letters, and only if the name has some" {
  // "Tis" is among the letters of "gift is".
  (writer, title): (Name, Text) = each(
    ("Tis", "The Long Tide"),
    ("???", "The Long Tide"),
    ("Quill", "Zoë’s Ｔｉｄｅ"),
    ("이수", "이순신"),
  )

  expect juniper().check(Story { ..called(title), writer })
    == accepted(1, "“{title}”, {set_in_starfall}")
  expect juniper().check(Story { ..called("Who???"), writer: "???" })
    == juniper().check(called(none))
}

test "a title loses its direction marks and control characters" {
  (typed, shown): (Text, Text) = each(
    ("\u{202e}lliuQ\u{202c}", "lliuQ"),
    ("שלום\u{200f}!", "שלום!"),
    ("The\tLong \u{1} Ti\u{7f}de", "The Long Tide"),
  )

  expect juniper().check(called(typed)) == accepted(1, "“{shown}”, {set_in_starfall}")
  expect juniper().check(called("\u{7}")) == juniper().check(called(none))
}
