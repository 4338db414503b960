import ./sample { sample_hierarchy }

// Unless it says otherwise, everything is set in Harbor Lights, and a story needs 1,000 words.
data Case {
  requests: List<List<Text>> = [[]],
  unwanted: List<Text> = [],
  story: List<Text> = [],
  fandom: Text = "HL",
  words: Size = 1000,
}

fn Case.findings(self) -> Findings {
  hierarchy = sample_hierarchy()
  requests = @requests.map(request => tags.read(hierarchy, ["HL"], request))
  wishes = Wishes {
    requests: requests.map(wanted => Wish { wanted, unwanted: Tags {} }),
    unwanted: tags.read_unwanted(hierarchy, requests, @unwanted),
  }

  examine(hierarchy, 1000, wishes, Gift {
    words: @words,
    tags: tags.read(hierarchy, [@fandom], @story),
  })
}

fn Case.verdict(self) -> Verdict { @findings().verdict() }

test "a story needs the minimum length" {
  expect Case { words: 1000 }.verdict() == :accept
  expect Case { words: 999 }.findings().faults == [:too_short(999, 1000)]
}

test "any one request will do, and extra tags are welcome" {
  case = Case {
    requests: [["Jo/Ben"], ["Sam/Mira", "Fluff"]],
    story: ["Mira/Sam", "Baking", "H/C"],
  }

  expect case.findings() == Findings { filled: 1, faults: [], questions: [] }
}

test "pieces of two requests don't add up to one" {
  case = Case { requests: [["Jo", "Fluff"], ["Ben", "H/C"]], story: ["Jo", "H/C"] }
  [:unfilled(shortfalls)] = case.findings().faults else panic("expected one fault")
  expect shortfalls.map(shortfall => shortfall.missing) is [[:theme("Fluff")], [:character(_)]]
}

test "a broader theme doesn't fill a request for a narrower one" {
  expect Case { requests: [["Baking"]], story: ["Fluff"] }.verdict() == :revise
}

test "a relationship is filled only by the same bond between the same people" {
  wanted = each("Sam/Mira", "Sam & Mira", "Sam/Mira/Jo", "Sam/Jo")
  tagged = each("Sam/Mira", "Sam & Mira", "Sam/Mira/Jo", "Sam/Jo")
  expect Case { requests: [[wanted]], story: [tagged] }.verdict()
    == if wanted == tagged { :accept } else { :revise }
}

test "a relationship brings its characters, but characters don't make a relationship" {
  expect Case { requests: [["Sam"]], story: ["Sam & Jo"] }.verdict() == :accept
  expect Case { requests: [["Sam & Jo"]], story: ["Sam", "Jo"] }.verdict() == :revise
}

test "a namesake doesn't fill a request" {
  expect Case { requests: [["Sam"]], story: ["Sam (Starfall)"] }.verdict() == :revise
}

test "an unwanted theme excludes itself and all beneath it, but nothing above it" {
  case = Case { unwanted: ["Death"], story: [each("Character Death", "Drowning", "Man Overboard")] }
  expect case.findings().faults == [:unwanted(:theme("Character Death"))]
  expect Case { unwanted: ["Drowning"], story: ["Character Death"] }.verdict() == :accept
}

test "someone who doesn't want romance can have a friendship" {
  expect Case { unwanted: ["Romance"], story: ["Jo/Ben"] }.verdict() == :revise
  expect Case { unwanted: ["Romance"], story: ["Jo & Ben"] }.verdict() == :accept
}

test "an unwanted character is excluded alone and in any relationship" {
  expect Case { unwanted: ["Sam"], story: [each("Sam", "Samira", "Jo & Ben & Sam")] }.verdict()
    == :revise
  expect Case { unwanted: ["Sam"], story: ["Jo/Ben", "Sam (Starfall)"] }.verdict() == :accept
}

test "an unwanted relationship excludes the larger ones of its bond, and nothing else" {
  case = Case { unwanted: ["Sam/Mira"] }
  expect Case { ..case, story: [each("Samira", "Jo/Mira/Sam", "Sam/Sam/Mira")] }.verdict()
    == :revise
  expect Case { ..case, story: ["Sam & Mira & Jo", "Sam", "Mira", "Sam/Jo", "Mira/Jo"] }.verdict()
    == :accept
  expect Case { unwanted: ["Sam/Mira/Jo"], story: ["Sam/Mira"] }.verdict() == :accept
}

test "someone who's twice in an unwanted relationship has to be there twice" {
  expect Case { unwanted: ["Sam/Sam"], story: ["Sam/Jo", "Sam/Jo/Ben"] }.verdict() == :accept
  expect Case { unwanted: ["Sam/Sam"], story: ["Sam/Jo/Sam"] }.verdict() == :revise
}

test "an unclear story tag is a question only if it could change the verdict" {
  story: List<Text> = [each("Spiders", "CD", "Holt/Jo")]
  expect Case { story }.verdict() == :accept
  expect Case { story, unwanted: ["Death"] }.verdict() == :ask_moderator
  expect Case { story, requests: [["Fluff"]] }.findings().questions is [:story_tag(_)]
  expect Case { story, fandom: "Starfall" }.verdict() == :revise
  expect Case { story, unwanted: ["Death"], words: 5 }.verdict() == :revise
}

test "an unclear fandom could be the one that was requested" {
  expect Case { fandom: "The Show" }.verdict() == :ask_moderator
  expect Case { fandom: "The Show", requests: [["Fluff"]] }.verdict() == :revise
}

test "an unclear request is a question only if no other is filled, and the rest of it is" {
  unclear: List<Text> = ["Spiders", "Jo"]
  case = Case { requests: [["Ben"], unclear], story: ["Jo"] }
  expect case.findings().questions is [:request_tag(1, _)] and case.verdict() == :ask_moderator
  expect Case { requests: [unclear, ["Jo"]], story: ["Jo"] }.verdict() == :accept
  expect Case { requests: [unclear] }.verdict() == :revise
}

test "nothing is accepted while a dislike is unclear" {
  expect Case { unwanted: [each("Spiders", "CD", "Holt", "Jo/Holt")] }.verdict() == :ask_moderator
}

test "a theme that's both requested and unwanted goes to the moderator" {
  case = Case {
    requests: [["Drowning", "Jo"], ["Ben"]],
    unwanted: ["Death"],
    story: ["Drowning", "Jo"],
  }

  expect case.verdict() == :ask_moderator
  expect Case { ..case, story: ["Drowning", "Ben"] }.verdict() == :revise
}

test "an unwanted theme isn't a fault while an unclear request might call for it" {
  case = Case { requests: [["Drownin"]], unwanted: ["Character Death"], story: ["Drowning"] }
  expect case.verdict() == :ask_moderator
  expect Case { ..case, requests: [["Drowning"]] }.verdict() == :ask_moderator

  // The story has no Jo, so it can't fill this request, whatever the unknown tag means.
  expect Case { ..case, requests: [["Drownin", "Jo"], []] }.findings().faults
    == [:unwanted(:theme("Character Death"))]
}

test "a recipient with no requests goes to the moderator" {
  expect Case { requests: [] }.findings()
    == Findings { filled: none, faults: [], questions: [:no_requests] }
}
