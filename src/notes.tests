// What a note asks a writer to add, and what happens once they do.
import json
import ../exchange { Definitions, Exchange, Recipient, Request, Review, Setup, Story }

data Case { hierarchy: Definitions, request: Request }

fn Case.review(self, fandoms: List<Text>, tags: List<Text>) -> Review {
  recipients: List<Recipient> = [Recipient { name: "Juniper", requests: [@request], unwanted: [] }]
  checker = Exchange(Setup { min_words: 1, hierarchy: @hierarchy, recipients })
  checker.check(Story { writer: "Quill", recipient: "Juniper", words: 1, fandoms, tags })
}

// Returns the note's first point, from after "still needs".
fn Case.needs(self, fandoms: List<Text>, tags: List<Text> = []) -> Text {
  @review(fandoms, tags).note_for_writer.lines()[1].trim_prefix("- Request 1 still needs ")
}

const gothic_json: [u8] = embed "../test/gothic.json"

fn in_gothic(tag: Text) -> Case {
  Case {
    hierarchy: json.decode_strict<Definitions>(gothic_json),
    request: Request { fandoms: ["Gothic"], tags: [tag] },
  }
}

test "a member whose name would be misread goes by their first synonym that works" {
  (requested, shown): (Text, Text) = each(
    ("Jekyll/Mina", "Jekyll/Mina"),
    ("Mina & Hyde", "Jekyll & Mina"),
    // An & is only misread in a friendship.
    ("Twins/Mina", "Mina/Salt & Pepper"),
    ("Twins & Hyde & Mina", "Jekyll & Mina & Twins"),
    // Their first synonyms have a sign too, are someone else's too, or would spell a theme.
    ("Count/Mina", "Mina/Vlad (Gothic)"),
    ("Jekyll/Miss Westenra", "Hyde/Lucy"),
    ("Happy :)/Sad", "Happy :)/Sad"),
  )

  expect in_gothic(requested).needs(["Gothic"], ["Mina"]) == "“{shown}”."
  expect in_gothic(requested).review(["Gothic"], [shown]).verdict == :accept
}

test "they keep their main name outside a relationship" {
  expect in_gothic("Hyde").needs(["Gothic"], ["Mina"]) == "“Jekyll/Hyde”."
}

test "they go by the synonym wherever the relationship is shown" {
  expect in_gothic("Hyde/Mina").needs(["Gothic"], ["Hyde & Mina"])
    == "“Jekyll/Mina”. “Jekyll & Mina” is a friendship, not a romance."

  request = Request { fandoms: ["Gothic"], unwanted: ["Hyde/Mina"] }
  expect Case { ..in_gothic(""), request }.needs(["Gothic"], ["Mina/Lucy/Hyde"])
    == "- Request 1 rules out “Jekyll/Mina”, which includes “Jekyll/Lucy/Mina”."
}

test "a name that would mean something else in the story is asked for as the request has it" {
  // In Gothic, "Lucy/Mina" is a romance and "Cloak & Dagger" is a theme.
  (requested, shown): (Text, Text) = each(
    ("Lucy/Mina (League)", "Lucy/Mina (League)"),
    ("Dagger & Cloak (League)", "Cloak (League) & Dagger"),
  )

  expect in_gothic(requested).needs(["Gothic"]) == "“{shown}”."
  expect in_gothic(requested).review(["Gothic"], [shown]).verdict == :accept
}
