import ./src/reviews {
  SignUp, accepted, held_up, held_up_by, in_harbor, sent_back, story_with, take_out,
}
import ./src/sample { definitions_from, lookalikes_json, sample_json }

fn juniper() -> SignUp {
  SignUp {
    name: "juniper",  // The stories spell it with a capital.
    requests: [
      Request { fandoms: ["Starfall"], tags: ["Sam", "Fluff"] },
      Request { fandoms: ["HL"], tags: ["Sam & Mira"] },
    ],
    unwanted: ["Character Death"],
    hierarchy: definitions_from(sample_json),
  }
}

test "an accepted writer hears which request they filled" {
  result = juniper().review(["Mira & Sam"])
  expect result.verdict == :accept and result.questions_for_moderator == []
  expect result.note_for_writer == "Your story is accepted. It fills request 2. Thank you!"
}

test "a writer hears all that has to change at once" {
  result =
    juniper().check(Story { ..story_with(["Sam/Mira", "Man Overboard", "Drowning"]), words: 1 })
  expect result.verdict == :revise
  expect result.note_for_writer == """
    Please revise your story and send it again.
    - It has 1 word, and needs at least 1,000.
    - Your recipient doesn't want “Character Death”, which includes “Lost Overboard” and “Drowning”. Take it out of the story, and not just out of the tags.
    - It has to fill one whole request. Any of these will do.
    - Request 1 still needs the fandom “Starfall”, “Sam (Starfall)” and “Fluff”.
    - Request 2 still needs “Mira Holt & Sam Reyes”. “Mira Holt/Sam Reyes” is a romance, not a friendship.
    """
}

test "the writer and the moderator both hear of the story's unclear tags" {
  result = juniper().review(["Sam & Holt", "Giant\nSquid"])
  expect result.verdict == :ask_moderator
  expect result.note_for_writer == """
    The moderator needs to look at this before your story can be accepted.
    - Your character “Holt” could mean “Mira Holt” or “Ben Holt”.
    - Your tag “Giant Squid” isn't in the tag hierarchy.
    """
  expect result.questions_for_moderator == [
    "The story's character “Holt” could mean “Mira Holt” or “Ben Holt”.",
    "The story's tag “Giant Squid” isn't in the tag hierarchy.",
  ]
}

test "only the moderator hears of problems in a sign-up" {
  requests: List<Request> = [Request { fandoms: ["Harbour"], tags: ["Drowning"] }]
  unwanted: List<Text> = ["Character Death", "Spiders"]
  sign_up = SignUp { ..juniper(), requests, unwanted }
  result = sign_up.review(["Drowning"])
  expect result.note_for_writer == notes.please_wait
  expect result.questions_for_moderator == [
    "The story has “Character Death”, which is unwanted, but its request calls for it.",
    "The unwanted tag “Spiders” isn't in the tag hierarchy.",
    "In request 1, the fandom “Harbour” isn't in the tag hierarchy.",
  ]
}

test "a dislike that could be a theme or a character in a requested fandom is unclear" {
  sign_up = SignUp { ..juniper(), unwanted: ["Death"] }
  expect sign_up.review(["Sam & Mira"]).questions_for_moderator
    == ["The unwanted tag “Death” could mean “Death (Starfall)” or “Character Death”."]
}

test "the moderator hears which unclear tag may call for an unwanted theme" {
  // They hear of it once, whether or not the story fills the other request.
  requests: List<Request> = [
    Request { fandoms: ["HL"], tags: [each("Jo", "Ben")] },
    Request { fandoms: ["HL"], tags: ["Drownin"] },
  ]

  sign_up = SignUp { ..juniper(), requests, unwanted: ["Death"] }
  result = sign_up.review(["Jo", "Drowning"])
  expect result.note_for_writer == notes.please_wait
  expect result.questions_for_moderator == [
    "The story has “Character Death”, which is unwanted, but an unclear request may call for it.",
    "In request 2, the tag “Drownin” isn't in the tag hierarchy.",
  ]
}

test "a story for a stranger, or for its own writer, goes to the moderator" {
  story = story_with(["Sam & Mira"])
  expect juniper().check(Story { ..story, recipient: "Juno" })
    == misaddressed("“Juno” isn't a recipient in this exchange.")
  expect juniper().check(Story { ..story, writer: "JUNIPER" }).verdict == :ask_moderator
}

test "the moderator hears of a stranger, and of a recipient who has no requests" {
  stranger = "“Juno” isn't a recipient in this exchange."
  story = story_with(["Vega"], ["Starfall"])
  sign_up = SignUp { requests: [] }
  expect sign_up.check(Story { ..story, recipient: "Juno" }) == held_up([stranger], [stranger])
  expect sign_up.check(story) == held_up(["The recipient has no requests."])
  expect sign_up.check(Story { ..story, words: 1 })
    == sent_back(["It has 1 word, and needs at least 1,000."], ["The recipient has no requests."])
}

test "I, i, İ and ı are one letter, in a member's name and in a tag" {
  sign_up = SignUp { ..juniper(), name: "Aslı" }
  story = Story { ..story_with(["Sam & MİRA", "BAKİNG"]), recipient: "ASLI" }
  expect sign_up.check(story).verdict == :accept
  expect sign_up.check(Story { ..story, writer: "ASLI", recipient: "Aslı" })
    == misaddressed("The story is addressed to its own writer.")
}

test "a recipient can't be listed twice" {
  first = Recipient { name: "Juniper", requests: [], unwanted: [] }
  recipients: List<Recipient> = [first, Recipient { ..first, name: "juniper" }]
  setup = Setup { min_words: 1000, hierarchy: Definitions {}, recipients }
  expect Exchange(setup) fails Error.repeated_recipient("juniper")
}

test "a recipient only hears of an accepted gift" {
  expect juniper().review(["Sam & Mira"]).message_for_recipient
    == "Your gift is ready: a story of 1,500 words, set in Harbor Lights."
  expect juniper().review([each("Sam/Mira", "Spiders")]).message_for_recipient is none
}

test "a writer whose name is in the usual message gets their recipient a shorter one" {
  sign_up = SignUp { requests: [Request { fandoms: ["Starfall"], tags: ["Vega"] }] }
  story = story_with(["Vega"], ["Starfall"])
  expect sign_up.check(Story { ..story, writer: "Star", title: "The Long Tide" })
    == Review { ..accepted(1), message_for_recipient: "You have a gift!" }
  expect sign_up.check(Story { ..story, writer: "Gift" })
    == Review { ..accepted(1), message_for_recipient: "🎁" }
}

test "the message never has the writer's name, whatever it is" (writer: Name) {
  result = juniper().check(Story { ..story_with(["Sam & Mira"]), writer })
  expect (result.message_for_recipient is none) == (names.key(writer) == "juniper")
  if result.message_for_recipient is some(message) { expect not message.contains(writer) }
}

// "Jekyll/Hyde" is one character in League, and two in Glass. "Cloak & Dagger" is also a theme.
fn in_glass(requested: List<Text>, unwanted: List<Text> = []) -> SignUp {
  SignUp {
    requests: [Request { fandoms: ["Glass"], tags: requested }],
    unwanted,
    hierarchy: definitions_from(lookalikes_json),
  }
}

test "a character from another fandom doesn't hide a romance of the same name" {
  expect in_glass([], unwanted: ["Romance"]).review(["Jekyll/Hyde"], ["Glass"]).verdict == :revise
  expect in_glass(["Henry Jekyll/Edward Hyde"]).review(["Jekyll/Hyde"], ["Glass"]).verdict
    == :accept
}

test "a tag that could be a theme or a friendship goes to the moderator" {
  expect in_glass([], unwanted: ["Friendship"]).review(["Cloak & Dagger"], ["Glass"]).verdict
    == :ask_moderator
  expect in_glass(["Tyrone & Tandy"]).review(["Cloak & Dagger"], ["Glass"]).verdict
    == :ask_moderator
  expect in_glass([], unwanted: ["Friendship"])
      .review(["Dagger & Cloak"], ["Glass"]).questions_for_moderator
    == [
      "The story's tag “Dagger & Cloak” could mean “Cloak & Dagger” as it's listed, or a friendship between the characters that it names.",
    ]
}

test "the story's fandom says whether a tag is what's listed or the people that it names" {
  sign_up = SignUp {
    ..in_glass([], unwanted: ["Romance"]),
    requests: [Request { fandoms: ["Glass"] }, Request { fandoms: ["League"] }],
  }

  expect sign_up.review([each("Hyde/Jekyll", "Dagger & Cloak")], ["League"])
    == accepted(2, "a story of 1,500 words, set in League")
  expect sign_up.review(["Hyde/Jekyll"], ["Glass"])
    == sent_back([take_out("“Romance”, which includes “Edward Hyde/Henry Jekyll”")])
  expect sign_up.review(["Dagger & Cloak"], ["Glass"]) == held_up_by(
    "tag “Dagger & Cloak” could mean “Cloak & Dagger” as it's listed, or a friendship between the characters that it names."
  )
}

test "a nickname such as Sam/Doc fills a request for its pair, though one of them is a visitor" {
  var sign_up = SignUp { requests: [in_harbor(["Sam Reyes/Vega"])] }
  sign_up.hierarchy.relationships.push(RelationshipEntry {
    name: "Sam Reyes/Vega",
    synonyms: ["Sam/Doc"],
  })

  expect sign_up.review(["Doc/Sam"]) == accepted(1)
}

test "a writer who's told to add a theme hears that it's in the wrong list" {
  story = story_with(["Sam (Starfall)"], ["Starfall", "Fluff"])
  result = SignUp { ..juniper(), unwanted: [] }.check(story)
  expect result.note_for_writer.lines().last_items(3) == [
    "- Request 1 still needs “Fluff”.",
    "- Request 2 still needs “Harbor Lights” and “Mira Holt & Sam Reyes”.",
    "- Your fandom “Fluff” is listed as a theme, and not as a fandom.",
  ]
}

test "whichever list a name is in, nobody hears that it's missing if the hierarchy has it" {
  name: Text = each("Harbor Lights", "Jo", "Samira", "Fluff")
  story = story_with(["Sam & Mira"])
  result = juniper().check(
    each(
      Story { ..story, fandoms: ["HL", name] },
      Story { ..story, tags: ["Sam & Mira", name] },
      Story { ..story, tags: ["Sam & Mira", "Ben/{name}"] },
    )
  )

  disliked = SignUp { ..juniper(), unwanted: [name] }.check(story)
  for question in result.questions_for_moderator + disliked.questions_for_moderator {
    expect not question.contains("isn't in the tag hierarchy")
  }
}
