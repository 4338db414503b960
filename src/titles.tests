// What people hear about a story that has a title, word for word.
import json
import ../exchange { Exchange, Name, Recipient, Request, Review, Setup, Story }

const example_setup: [u8] = embed "../example/setup.json"

fn review(story: Story) -> Review {
  recipients: List<Recipient> = [
    Recipient {
      name: "Juniper",
      requests: [
        Request { fandoms: ["Starfall"], tags: ["Vega"] },
        Request { fandoms: ["HL"], tags: ["Sam/Mira"], unwanted: ["Jo"] },
      ],
      unwanted: ["Character Death"],
    },
    Recipient { name: "Wren", requests: [Request { fandoms: [], tags: ["Fluff"] }], unwanted: [] },
    Recipient {
      name: "Ash",
      requests: [Request { fandoms: ["HL", "Starfall"], tags: ["Jo & Vega"] }],
      unwanted: [],
    },
  ]

  Exchange(Setup { ..json.decode_strict<Setup>(example_setup), recipients }).check(story)
}

fn called(title: Text?) -> Story {
  Story {
    writer: "Quill",
    recipient: "Juniper",
    words: 1500,
    fandoms: ["Starfall"],
    tags: ["Vega"],
    title,
  }
}

fn accepted(gift: Str, request: Int = 1) -> Review {
  Review {
    verdict: :accept,
    note_for_writer: "Your story is accepted. It fills request {request}. Thank you!",
    questions_for_moderator: [],
    message_for_recipient: "Your gift is ready: {gift}.",
  }
}

test "the message gives the title, with any number of fandoms" {
  expect review(called("The Long Tide"))
    == accepted("“The Long Tide”, a story of 1,500 words, set in Starfall")
  expect review(Story { ..called("Bread"), recipient: "Wren", tags: ["Baking"] })
    == accepted("“Bread”, a story of 1,500 words")

  crossover = Story { ..called("Two Skies"), fandoms: ["Starfall", "HL"], tags: ["Vega & Jo"] }
  expect review(Story { ..crossover, recipient: "Ash", words: 12000 })
    == accepted("“Two Skies”, a story of 12,000 words, set in Harbor Lights and Starfall")
}

test "a title is put on one line, and keeps its capitals, accents and punctuation" {
  expect review(called("  what Zoë\n SAID,\t(twice)?  "))
    == accepted("“what Zoë SAID, (twice)?”, a story of 1,500 words, set in Starfall")
  expect review(called("Don't Look Up."))
    == accepted("“Don't Look Up.”, a story of 1,500 words, set in Starfall")
}

test "a title that's left out or blank is no title" {
  title: Text? = each(none, "", " \t\u{200b} ")
  expect review(called(title)) == accepted("a story of 1,500 words, set in Starfall")
}

test "a title isn't a tag" {
  expect review(called("Drowning"))
    == accepted("“Drowning”, a story of 1,500 words, set in Starfall")
  expect review(Story { ..called("Jo"), fandoms: ["HL"], tags: ["Samira"] })
    == accepted("“Jo”, a story of 1,500 words, set in Harbor Lights", request: 2)
  expect review(Story { ..called("Vega"), tags: ["Fluff"] }) == Review {
    verdict: :revise,
    note_for_writer: """
      Please revise your story and send it again.
      - It has to fill one whole request. Any of these will do.
      - Request 1 still needs “Vega”.
      - Request 2 still needs “Harbor Lights” and “Mira Holt/Sam Reyes”.
      """,
    questions_for_moderator: [],
  }
}

test "nobody hears the title of a story that isn't accepted" {
  expect review(Story { ..called("Brief"), words: 999 }) == Review {
    verdict: :revise,
    note_for_writer: """
      Please revise your story and send it again.
      - It has 999 words, and needs at least 1,000.
      """,
    questions_for_moderator: [],
  }

  expect review(Story { ..called("After"), tags: ["Vega", "Post-Canon"] }) == Review {
    verdict: :ask_moderator,
    note_for_writer: """
      The moderator needs to look at this before your story can be accepted.
      - Your tag “Post-Canon” isn't in the tag hierarchy.
      """,
    questions_for_moderator: ["The story's tag “Post-Canon” isn't in the tag hierarchy."],
  }
}

test "a writer who signs the title gets the answer for no title" (before: Text, after: Text) {
  expect review(called("{before} by QUILL {after}")) == review(called(none))
}

test "a story with no title is written as JSON without one" {
  expect json.encode(called(none))
    == `{"writer":"Quill","recipient":"Juniper","words":1500,"fandoms":["Starfall"],"tags":["Vega"]}`
}

test "a title that has its writer's name in another form is left out" {
  (writer, title): (Name, Text) = each(
    ("Aslı", "A GIFT FROM ASLI"),
    ("İpek", "a gift from ipek"),
    ("Zoë", "From Zoe"),
    ("Νίκος", "ΝΙΚΟΣ"),
    ("Quill", "Ｑｕｉｌｌ"),
    ("Quill", "𝐐𝐮𝐢𝐥𝐥"),
    ("quill_feather", "By Quill Feather"),
    ("O'Neil", "OʼNeil"),
    ("Quill", "Qu\u{7f}ill"),
  )

  expect review(Story { ..called(title), writer })
    == accepted("a story of 1,500 words, set in Starfall")
}

test "only the title is searched for the name's letters, and only if the name has some" {
  // "Tis" is among the letters of "gift is".
  (writer, title): (Name, Text) = each(
    ("Tis", "The Long Tide"),
    ("???", "The Long Tide"),
    ("Quill", "Zoë’s Ｔｉｄｅ"),
    ("이수", "이순신"),
  )

  expect review(Story { ..called(title), writer })
    == accepted("“{title}”, a story of 1,500 words, set in Starfall")
  expect review(Story { ..called("Who???"), writer: "???" }) == review(called(none))
}

test "a title loses its direction marks and control characters" {
  (typed, shown): (Text, Text) = each(
    ("\u{202e}lliuQ\u{202c}", "lliuQ"),
    ("שלום\u{200f}!", "שלום!"),
    ("The\tLong \u{1} Ti\u{7f}de", "The Long Tide"),
  )

  expect review(called(typed)) == accepted("“{shown}”, a story of 1,500 words, set in Starfall")
  expect review(called("\u{7}")) == review(called(none))
}
