// What people hear about dislikes in either kind of list, word for word. These use the example's
// hierarchy, in which Harbor Lights and Starfall each have a Sam.
import ../exchange { Request, Story }
import ./reviews {
  SignUp, accepted, any_will_do, held_up, held_up_by, in_harbor, sent_back, set_in_starfall,
  story_with, take_out, too_short, unknown_post_canon,
}

fn called_for(dislike: Str) -> Text {
  "The story has “{dislike}”, which is unwanted, but its request calls for it."
}

fn perhaps_called_for(dislike: Str) -> Text {
  "The story has “{dislike}”, which is unwanted, but an unclear request may call for it."
}

test "an unwanted pairing excludes itself and a trio, but not its people" {
  sign_up = SignUp { requests: [in_harbor(["Fluff"])], unwanted: ["Samira"] }
  expect sign_up.review(["Fluff", "Mira/Sam"]) == sent_back([take_out("“Mira Holt/Sam Reyes”")])
  expect sign_up.review(["Baking", "Sam/Jo/Mira"])
    == sent_back([take_out("“Mira Holt/Sam Reyes”, which includes “Jo/Mira Holt/Sam Reyes”")])
  expect sign_up.review(["Fluff", "Sam & Mira", "Sam", "Mira"]) == accepted(1)
  expect sign_up.review(["Fluff", "Sam/Jo", "Mira/Jo"]) == accepted(1)
}

test "an unwanted character excludes their friendships, and Sam/Sam only a romance with Sam twice" {
  sign_up = SignUp { requests: [in_harbor([])], unwanted: ["jo", "Sam/Sam"] }
  expect sign_up.review(["Mira & Jo"])
    == sent_back([take_out("“Jo”, which includes “Jo & Mira Holt”")])
  expect sign_up.review(["Sam/Mira"]) == accepted(1)
  expect SignUp { ..sign_up, unwanted: ["Sam/Sam"] }.review(["Jo/Mira/Sam"]) == accepted(1)
  expect sign_up.review(["Sam/Mira/Sam"]) == sent_back([
    take_out("“Sam Reyes/Sam Reyes”, which includes “Mira Holt/Sam Reyes/Sam Reyes”"),
  ])
  expect sign_up.review(["Mira", "Post-Canon"]) == held_up_by(unknown_post_canon)
}

test "the requests' fandoms say which Sam is unwanted" {
  starfall = Request { fandoms: ["Starfall"] }
  wren = SignUp { requests: [starfall], unwanted: ["Sam"] }
  expect wren.review(["Sam Reyes"], ["Starfall", "Harbor Lights"]) == accepted(1, set_in_starfall)
  expect wren.review(["Vega & Sam"], ["Starfall"])
    == sent_back([take_out("“Sam (Starfall)”, which includes “Sam (Starfall) & Vega”")])

  ash = SignUp { requests: [starfall, in_harbor([])], unwanted: ["Sam/Vega"] }
  expect ash.review(["Vega"], ["Starfall"])
    == held_up(["The unwanted character “Sam” could mean “Sam Reyes” or “Sam (Starfall)”."])

  bo = SignUp { requests: [starfall, Request { fandoms: [], tags: ["Fluff"] }], unwanted: ["Sam"] }
  expect bo.review(["Vega"], ["Starfall"])
    == held_up(["The unwanted tag “Sam” could mean “Sam Reyes” or “Sam (Starfall)”."])
}

const which_sam = "character “Sam” could mean “Sam Reyes” or “Sam (Starfall)”."

test "an unwanted pairing with a visitor doesn't say which Sam is meant" {
  wren = SignUp { requests: [Request { fandoms: ["Starfall"], tags: ["Vega"] }] }
  tags: List<Text> = ["Vega", "Samira"]
  crossover: List<Text> = ["Starfall", "HL"]
  expect SignUp { ..wren, unwanted: ["Sam/Mira"] }.review(tags, crossover)
    == held_up(["The unwanted {which_sam}"])
  expect SignUp { ..wren, unwanted: ["Sam Reyes/Mira"] }.review(tags, crossover)
    == sent_back([take_out("“Mira Holt/Sam Reyes”")])
  expect SignUp { ..wren, unwanted: ["Sam/Vega"] }.review(tags, crossover)
    == accepted(1, set_in_starfall)
}

test "a story's pairing with a visitor doesn't say which Sam is meant" {
  sign_up = SignUp { requests: [in_harbor(["Jo"])], unwanted: ["Sam (Starfall)/Vega"] }
  expect sign_up.review(["Jo", "Sam/Vega"]) == held_up_by(which_sam)
  expect sign_up.review(["Jo", "Sam Reyes/Vega"]) == accepted(1)
  expect sign_up.review(["Jo", "Sam", "Vega"]) == accepted(1)
  expect sign_up.review(["Sam/Jo", "Mira/Vega"]) == accepted(1)
}

test "a pairing with a visitor doesn't say which Sam a request, or its list, means" {
  expect SignUp { requests: [in_harbor(["Sam & Vega"])] }.review(["Sam Reyes & Vega"])
    == held_up(["In request 1, the {which_sam}"])
  expect SignUp { requests: [in_harbor([], unwanted: ["Sam/Vega"])] }.review(["Jo"])
    == held_up(["In request 1, the unwanted {which_sam}"])
}

test "a request for a trio calls for its pairs, but a trio never fills a request for one" {
  ash = SignUp { requests: [in_harbor(["Sam/Mira/Jo"])], unwanted: ["Sam/Mira"] }
  expect ash.review(["Jo/Sam/Mira"]) == held_up([called_for("Mira Holt/Sam Reyes")])

  bo = SignUp { requests: [in_harbor(["Sam/Mira"])], unwanted: ["Sam/Mira/Jo"] }
  expect bo.review(["Samira"]) == accepted(1)
  expect bo.review(["Jo/Sam/Mira"]) == sent_back([
    take_out("“Jo/Mira Holt/Sam Reyes”"),
    "Request 1 still needs “Mira Holt/Sam Reyes”.",
  ])
}

// A request's own list.

test "a request's list binds that request alone" {
  sign_up = SignUp {
    requests: [
      in_harbor(["Fluff"], unwanted: ["Jo", "Character Death"]),
      in_harbor(["Hurt/Comfort"], unwanted: ["Romance"]),
    ],
  }

  expect sign_up.review(["Fluff", "H/C", "Jo"]) == accepted(2)
  expect sign_up.review(["Fluff", "H/C", "Samira"]) == accepted(1)
  expect sign_up.review(["Fluff", "Mira/Jo", "Drowning"]) == sent_back([
    any_will_do,
    "Request 1 rules out “Jo”, which includes “Jo/Mira Holt”.",
    "Request 1 rules out “Character Death”, which includes “Drowning”.",
    "Request 2 still needs “Hurt/Comfort”.",
    "Request 2 rules out “Romance”, which includes “Jo/Mira Holt”.",
  ])
}

test "an unclear entry or tag only holds up a request that has a list" {
  sign_up = SignUp {
    requests: [
      in_harbor(["Fluff"], unwanted: ["Clowns"]),
      in_harbor(["Jo"]),
      Request { fandoms: ["Starfall"], unwanted: ["Sam"] },
    ],
  }

  expect sign_up.review(["Fluff"])
    == held_up(["In request 1, the unwanted tag “Clowns” isn't in the tag hierarchy."])
  expect sign_up.review(["Fluff", "Jo", "Post-Canon"]) == accepted(2)
  expect sign_up.review(["Vega", "Post-Canon"], ["Starfall"]) == held_up_by(unknown_post_canon)
  expect sign_up.review(["Sam"], ["Starfall"]) == sent_back([
    any_will_do,
    "Request 1 still needs “Harbor Lights” and “Fluff”.",
    "Request 2 still needs “Harbor Lights” and “Jo”.",
    "Request 3 rules out “Sam (Starfall)”.",
  ])
}

test "a list of blank entries is an empty one" {
  expect SignUp { requests: [in_harbor([], unwanted: [" "])] }.review(["Post-Canon"]) == accepted(1)
}

test "a barred request excuses nothing on the recipient's list" {
  sign_up = SignUp {
    requests: [in_harbor(["Drowning"], unwanted: ["Jo"]), in_harbor(["Fluff"])],
    unwanted: ["Character Death"],
  }

  expect sign_up.review(["Drowning", "Fluff"]) == held_up([called_for("Character Death")])
  expect sign_up.review(["Drowning", "Fluff", "Jo"])
    == sent_back([take_out("“Character Death”, which includes “Drowning”")])
}

test "an entry doesn't bar a request that calls for it, and the moderator is asked once" {
  request = in_harbor(["Sam & Jo"], unwanted: ["Jo"])
  sign_up =
    each(SignUp { requests: [request] }, SignUp { requests: [request, request], unwanted: ["Jo"] })
  expect sign_up.review(["Jo & Sam"]) == held_up([called_for("Jo")])
}

test "what one request calls for still bars another" {
  sign_up = SignUp { requests: [in_harbor([], unwanted: ["Jo"]), in_harbor(["Jo", "Fluff"])] }
  expect sign_up.review(["Jo"])
    == sent_back([any_will_do, "Request 1 rules out “Jo”.", "Request 2 still needs “Fluff”."])
}

test "an entry doesn't bar a request that has an unclear fandom or tag" {
  perhaps = perhaps_called_for("Jo")
  expect SignUp { requests: [in_harbor(["Joe"], unwanted: ["Jo"])] }.review(["Jo"])
    == held_up([perhaps, "In request 1, the tag “Joe” isn't in the tag hierarchy."])
  expect SignUp { requests: [Request { fandoms: ["Harbour"], unwanted: ["Jo"] }] }.review(["Jo"])
    == held_up([perhaps, "In request 1, the fandom “Harbour” isn't in the tag hierarchy."])
}

test "a story that's held up anyway brings the questions about each list that might bind it" {
  requests: List<Request> = [
    in_harbor([]),
    in_harbor([], unwanted: ["Jo/Zed"]),
    in_harbor([], unwanted: ["Clowns", "Mira"]),
    in_harbor(["Fluff"], unwanted: ["Clowns"]),
  ]

  expect SignUp { requests }.review(["Mira"]) == accepted(1)
  expect SignUp { requests, unwanted: ["Spiders"] }.review(["Mira"]) == held_up([
    "The unwanted tag “Spiders” isn't in the tag hierarchy.",
    "In request 2, the unwanted character “Zed” isn't in the tag hierarchy.",
  ])

  expect SignUp { requests, unwanted: ["Spiders"] }.review(["Post-Canon"]).questions_for_moderator
    .has("The story's tag “Post-Canon” isn't in the tag hierarchy.")
  expect SignUp { requests, unwanted: ["Mira"] }.review(["Mira"])
    == sent_back([take_out("“Mira Holt”")])
}

test "a writer whose story is barred hears of its unclear tags too" {
  expect SignUp { requests: [in_harbor([], unwanted: ["Jo"])] }.review(["Jo", "Post-Canon"])
    == sent_back(["Request 1 rules out “Jo”.", "Your tag “Post-Canon” isn't in the tag hierarchy."])
}

// The order of the moderator's questions.

test "the questions go from the recipient's list to the requests' lists, their tags and the story's" {
  sign_up = SignUp {
    requests: [
      in_harbor(["Fluff"], unwanted: ["Clowns"]),
      in_harbor(["Drownin"], unwanted: ["Jo"]),
      Request { fandoms: ["Starfall"], tags: ["Mystery"], unwanted: ["Wasps"] },
    ],
    unwanted: ["Character Death", "Spiders"],
  }

  questions: List<Text> = [
    perhaps_called_for("Character Death"),
    "The unwanted tag “Spiders” isn't in the tag hierarchy.",
    "In request 1, the unwanted tag “Clowns” isn't in the tag hierarchy.",
    perhaps_called_for("Jo"),
    "In request 2, the tag “Drownin” isn't in the tag hierarchy.",
    "The story's {unknown_post_canon}",
  ]

  expect sign_up.review(["Fluff", "Jo", "Drowning", "Post-Canon"])
    == held_up(questions, ["Your {unknown_post_canon}"])
}

test "a story that's sent back only brings the questions about a request's list if it fills none" {
  sign_up = SignUp {
    requests: [in_harbor(["Fluff"]), in_harbor(["Jo"], unwanted: ["Clowns"])],
    unwanted: ["Character Death"],
  }

  clowns = "In request 2, the unwanted tag “Clowns” isn't in the tag hierarchy."
  story = story_with(["Fluff", "Jo", "Post-Canon"])
  expect sign_up.check(story)
    == held_up([clowns, "The story's {unknown_post_canon}"], ["Your {unknown_post_canon}"])
  expect sign_up.check(Story { ..story, words: 999 })
    == sent_back([too_short, "Your {unknown_post_canon}"], ["The story's {unknown_post_canon}"])
  expect sign_up.check(Story { ..story, words: 999, tags: ["Jo"] })
    == sent_back([too_short], [clowns])
}
