// What people hear about unwanted characters and pairings, word for word. These use the example's
// hierarchy, in which Harbor Lights and Starfall each have a Sam.
import json
import ../exchange { Exchange, Recipient, Request, Review, Setup, Story }
import ./notes

const example_setup: [u8] = embed "../example/setup.json"

data SignUp { requests: List<Request>, unwanted: List<Text> = [] }

fn SignUp.review(self, tags: List<Text>, fandoms: List<Text> = ["Harbor Lights"]) -> Review {
  recipients: List<Recipient> = [
    Recipient { name: "Juniper", requests: @requests, unwanted: @unwanted },
  ]

  checker = Exchange(Setup { ..json.decode_strict<Setup>(example_setup), recipients })
  checker.check(Story { writer: "Quill", recipient: "Juniper", words: 1500, fandoms, tags })
}

fn in_harbor(tags: List<Text>) -> Request { Request { fandoms: ["Harbor Lights"], tags } }

fn accepted(request: Int, fandom: Str = "Harbor Lights") -> Review {
  Review {
    verdict: :accept,
    note_for_writer: "Your story is accepted. It fills request {request}. Thank you!",
    questions_for_moderator: [],
    message_for_recipient: "Your gift is ready: a story of 1,500 words, set in {fandom}.",
  }
}

fn note(opening: Str, points: List<Text>) -> Text {
  opening + points.map(point => "\n- {point}").join("")
}

fn sent_back(points: List<Text>) -> Review {
  Review {
    verdict: :revise,
    note_for_writer: note("Please revise your story and send it again.", points),
    questions_for_moderator: [],
  }
}

fn held_up(questions: List<Text>, points: List<Text> = []) -> Review {
  Review {
    verdict: :ask_moderator,
    note_for_writer: note(notes.please_wait, points),
    questions_for_moderator: questions,
  }
}

fn held_up_by_post_canon() -> Review {
  held_up(
    ["The story's tag “Post-Canon” isn't in the tag hierarchy."],
    ["Your tag “Post-Canon” isn't in the tag hierarchy."],
  )
}

fn take_out(what: Str) -> Text {
  "Your recipient doesn't want {what}. Take it out of the story, and not just out of the tags."
}

fn called_for(dislike: Str) -> Text {
  "The story has “{dislike}”, which is unwanted, but its request calls for it."
}

test "an unwanted pairing excludes itself and a trio, but not its people" {
  sign_up = SignUp { requests: [in_harbor(["Fluff"])], unwanted: ["Samira"] }
  expect sign_up.review(["Fluff", "Mira/Sam"]) == sent_back([take_out("“Mira Holt/Sam Reyes”")])
  expect sign_up.review(["Baking", "Sam/Jo/Mira"])
    == sent_back([take_out("“Mira Holt/Sam Reyes”, which includes “Jo/Mira Holt/Sam Reyes”")])
  expect sign_up.review(["Fluff", "Sam & Mira", "Sam", "Mira"]) == accepted(1)
  expect sign_up.review(["Fluff", "Sam/Jo", "Mira/Jo"]) == accepted(1)
}

test "an unwanted character, and a pairing with someone twice" {
  sign_up = SignUp { requests: [in_harbor([])], unwanted: ["jo", "Sam/Sam"] }
  expect sign_up.review(["Mira & Jo"])
    == sent_back([take_out("“Jo”, which includes “Jo & Mira Holt”")])
  expect sign_up.review(["Sam/Mira"]) == accepted(1)
  expect sign_up.review(["Sam/Mira/Sam"]) == sent_back([
    take_out("“Sam Reyes/Sam Reyes”, which includes “Mira Holt/Sam Reyes/Sam Reyes”"),
  ])
  expect sign_up.review(["Mira", "Post-Canon"]) == held_up_by_post_canon()
}

test "the requests' fandoms say which Sam is unwanted" {
  starfall = Request { fandoms: ["Starfall"] }
  wren = SignUp { requests: [starfall], unwanted: ["Sam"] }
  expect wren.review(["Sam Reyes"], ["Starfall", "Harbor Lights"]) == accepted(1, "Starfall")
  expect wren.review(["Vega & Sam"], ["Starfall"])
    == sent_back([take_out("“Sam (Starfall)”, which includes “Sam (Starfall) & Vega”")])

  ash = SignUp { requests: [starfall, in_harbor([])], unwanted: ["Sam/Vega"] }
  expect ash.review(["Vega"], ["Starfall"])
    == held_up(["The unwanted character “Sam” could mean “Sam Reyes” or “Sam (Starfall)”."])

  bo = SignUp { requests: [starfall, Request { fandoms: [], tags: ["Fluff"] }], unwanted: ["Sam"] }
  expect bo.review(["Vega"], ["Starfall"])
    == held_up(["The unwanted tag “Sam” could mean “Sam Reyes” or “Sam (Starfall)”."])
}

test "a request for a trio calls for its pairs, but a trio never fills a request for one" {
  ash = SignUp { requests: [in_harbor(["Sam/Mira/Jo"])], unwanted: ["Sam/Mira"] }
  expect ash.review(["Jo/Sam/Mira"]) == held_up([called_for("Mira Holt/Sam Reyes")])

  bo = SignUp { requests: [in_harbor(["Sam/Mira"])], unwanted: ["Sam/Mira/Jo"] }
  expect bo.review(["Samira"]) == accepted(1)
  expect bo.review(["Jo/Sam/Mira"]) == sent_back([
    take_out("“Jo/Mira Holt/Sam Reyes”"),
    "Request 1 still needs “Mira Holt/Sam Reyes”.",
  ])
}
