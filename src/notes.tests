// What a note asks a writer to add, and what happens once they do.
import ../exchange { Exchange, Name, Recipient, Request, Setup, Story }
import ./hierarchy { CharacterEntry, Definitions, FandomEntry, ThemeEntry }
import ./reviews { SignUp, accepted, any_will_do, held_up_by, in_harbor, sent_back, story_with }
import ./sample { definitions_from, gothic_json }

// Returns the note's first point, from after "still needs".
fn SignUp.needs(self, tags: List<Text>, fandoms: List<Text>) -> Text {
  @review(tags, fandoms).note_for_writer.lines()[1].trim_prefix("- Request 1 still needs ")
}

test "a note points out the wrong bond and the wrong list" {
  sign_up = SignUp {
    requests: [in_harbor(["Sam & Mira", "Fluff"]), in_harbor(["Jo", "Hurt/Comfort"])],
  }

  expect sign_up.review(["Samira", "Baking", "H/C"]) == sent_back([
    any_will_do,
    "Request 1 still needs “Mira Holt & Sam Reyes”. “Mira Holt/Sam Reyes” is a romance, not a friendship.",
    "Request 2 still needs “Jo”.",
  ])
  expect sign_up.review(["Mira & Sam Reyes"], ["HL", "Fluff"]) == sent_back([
    any_will_do,
    "Request 1 still needs “Fluff”.",
    "Request 2 still needs “Jo” and “Hurt/Comfort”.",
    "Your fandom “Fluff” is listed as a theme, and not as a fandom.",
  ])
  expect sign_up.check(Story { ..story_with(["Jo", "Comfort / Hurt"]), words: 1000 })
    == accepted(2, "a story of 1,000 words, set in Harbor Lights")
}

fn in_gothic(tag: Text) -> SignUp {
  SignUp {
    requests: [Request { fandoms: ["Gothic"], tags: [tag] }],
    hierarchy: definitions_from(gothic_json),
  }
}

test "a member whose name would be misread goes by their first synonym that works" {
  (requested, shown): (Text, Text) = each(
    ("Jekyll/Mina", "Jekyll/Mina"),
    ("Mina & Hyde", "Jekyll & Mina"),
    // An & is only misread in a friendship.
    ("Twins/Mina", "Mina/Salt & Pepper"),
    ("Twins & Hyde & Mina", "Jekyll & Mina & Twins"),
    // Their first synonyms have a sign too, are someone else's too, or would spell a theme.
    ("Count/Mina", "Mina/Vlad (Gothic)"),
    ("Jekyll/Miss Westenra", "Hyde/Lucy"),
    ("Happy :)/Sad", "Happy :)/Sad"),
  )

  expect in_gothic(requested).needs(["Mina"], ["Gothic"]) == "“{shown}”."
  expect in_gothic(requested).review([shown], ["Gothic"]).verdict == :accept
}

test "a character whose name has a / keeps it outside a relationship" {
  expect in_gothic("Hyde").needs(["Mina"], ["Gothic"]) == "“Jekyll/Hyde”."
  expect in_gothic("Hyde").review(["Jekyll/Hyde"], ["Gothic"]) == held_up_by(
    "tag “Jekyll/Hyde” could mean “Jekyll/Hyde” as it's listed, or a romance between the characters that it names."
  )
}

test "a member whose name would be misread goes by a synonym in hints and dislikes too" {
  expect in_gothic("Hyde/Mina").needs(["Hyde & Mina"], ["Gothic"])
    == "“Jekyll/Mina”. “Jekyll & Mina” is a friendship, not a romance."

  request = Request { fandoms: ["Gothic"], unwanted: ["Hyde/Mina"] }
  expect SignUp { ..in_gothic(""), requests: [request] }.needs(["Mina/Lucy/Hyde"], ["Gothic"])
    == "- Request 1 rules out “Jekyll/Mina”, which includes “Jekyll/Lucy/Mina”."
}

test "a name that would mean something else in the story is asked for as the request has it" {
  // In Gothic, "Lucy/Mina" is a romance and "Cloak & Dagger" is a theme.
  (requested, shown): (Text, Text) = each(
    ("Lucy/Mina (League)", "Lucy/Mina (League)"),
    ("Dagger & Cloak (League)", "Cloak (League) & Dagger"),
  )

  expect in_gothic(requested).needs([], ["Gothic"]) == "“{shown}”."
  expect in_gothic(requested).review([shown], ["Gothic"]).verdict == :accept
}

test "one note can ask for a kind, two synonyms and the request's own spelling" {
  var hierarchy = definitions_from(gothic_json)
  hierarchy.themes.push(ThemeEntry { name: "Gothic" })
  wanted: List<Text> = ["Gothic", "Jekyll/Miss Westenra", "Sad/Happy :)", "Dagger & Cloak (League)"]
  sign_up = SignUp { requests: [Request { fandoms: ["Gothic"], tags: wanted }], hierarchy }
  expect sign_up.needs([], [])
    == "the fandom “Gothic”, the theme “Gothic”, “Hyde/Lucy”, “Happy :)/Sad” and “Cloak (League) & Dagger”."

  added: List<Text> = ["Gothic", "Hyde/Lucy", "Happy :)/Sad", "Cloak (League) & Dagger"]
  expect sign_up.review(added, ["Gothic"]) == accepted(1, "a story of 1,500 words, set in Gothic")
}

// Each of these fandoms is named after something else.
const eponyms_json: [u8] = embed "../test/eponyms.json"

fn among_eponyms(fandom: Text, tags: List<Text>) -> SignUp {
  SignUp {
    requests: [Request { fandoms: [fandom], tags }],
    hierarchy: definitions_from(eponyms_json),
  }
}

test "a name that's both a fandom's and a character's has its kind first" {
  expect among_eponyms("Merlin", ["Arthur"]).needs(["Merlin", "Arthur"], [])
    == "the fandom “Merlin”."

  both = among_eponyms("Merlin", ["Merlin", "Arthur"])
  expect both.needs(["Arthur"], ["Merlin"]) == "the character “Merlin”."
  expect both.needs([], []) == "the fandom “Merlin”, the character “Merlin” and “Arthur”."
}

test "a name that's both a fandom's and a theme's or a relationship's has its kind first" {
  expect among_eponyms("Angel", ["Angel"]).needs([], [])
    == "the fandom “Angel” and the theme “Angel”."
  expect among_eponyms("Rizzoli & Isles", ["Rizzoli & Isles", "Rizzoli/Isles"]).needs([], [])
    == "the fandom “Rizzoli & Isles”, the relationship “Isles & Rizzoli” and “Isles/Rizzoli”."
}

test "a synonym makes a name another kind's too, but only the name that's shown counts" {
  expect among_eponyms("Buffy", ["Buffy"]).needs([], [])
    == "“The Slayer” and the character “Buffy”."
}

// Hierarchies whose names are easily taken for each other, or for relationships.

table Word    | typed: Str {
  ann         | "Ann"
  bo          | "Bo"
  cy          | "Cy"
  ann_with_bo | "Ann/Bo"
  bo_with_cy  | "Bo/Cy"
  ann_and_bo  | "Ann & Bo"
  ann_of_sea  | "Ann (Sea)"
  frown       | "Cy :("
  smile       | "Bo :)"
  sea         | "Sea"
}

table Show | typed: Str {
  sea      | "Sea"
  sky      | "Ann & Bo"
  odd      | "Up) Down/Out"
}

// A character in that show, or else a theme.
data Entry { show: Show?, name: Word, synonym: Word?, other_synonym: Word? }
type Entries = List<Entry> where 2 <= it.size <= 6

fn Entry.synonyms(self) -> List<Name> {
  [@synonym, @other_synonym].filter_map(word => word.map(each => Name(each.typed)))
}

fn Entry.spellings(self) -> List<Text> {
  bare: List<Text> = [@name.typed] + @synonyms().map(synonym => "{synonym}")
  show = @show else return bare
  bare + bare.map(name => "{name} ({show.name})")
}

fn definitions_of(entries: [Entry]) -> Definitions {
  Definitions {
    fandoms: Show.all.map(show => FandomEntry {
      name: show.typed,
      synonyms: [show.name],
      characters: entries.filter(entry => entry.show == show).map(entry => {
        CharacterEntry { name: entry.name.typed, synonyms: entry.synonyms() }
      }),
    }),
    themes: entries.filter(entry => entry.show is none).map(entry => {
      ThemeEntry { name: entry.name.typed, synonyms: entry.synonyms() }
    }),
  }
}

// Leaves out each entry that would get the setup refused.
fn loadable(entries: [Entry]) -> List<Entry> {
  var kept = List<Entry>()
  for entry in entries {
    _ = Hierarchy(definitions_of(kept + [entry])) catch _ { continue }
    kept.push(entry)
  }

  kept
}

// Every spelling alone, and one way to write each relationship between two entries.
fn tags_among(entries: [Entry], pick: u8) -> List<Text> {
  var tags = entries.flat_map(entry => entry.spellings())
  for at, entry in entries {
    for other in entries[at..] {
      first = entry.spellings()[Int(pick) % entry.spellings().size]
      second = other.spellings()[Int(pick) / 6 % other.spellings().size]
      tags.append(["{first}/{second}", "{first} & {second}"])
    }
  }

  tags
}

// Adds each name that the note asks for. If the note doesn't give its kind, it goes in whichever
// list would take it. If both would, `is_for_fandoms` is the writer's guess.
fn Story.following(self, note: Str, known: Hierarchy, is_for_fandoms: Bool) -> Story {
  var story = copy self
  (_, some(rest)) = note.cut_text("still needs ") else return story
  for piece in rest.lines()[0].split_text("”") {
    (before, some(name)) = piece.cut_text("“") else continue
    is_fandom = if before.contains("the ") {
      before.ends_with("the fandom ")
    } else {
      not known.fandoms_named(name).is_empty()
        and (is_for_fandoms or tags.read(known, [], [name]).meanings.is_empty())
    }

    if is_fandom { story.fandoms.push(name) } else { story.tags.push(name) }
  }

  story
}

test "a writer who adds what the note asks for isn't sent back" (
  entries: Entries,
  pick: u8,
  guess: Bool,
) {
  listed = loadable(entries)
  settings: List<List<Text>> = [[], ["Sea"], ["sky"], ["odd"], ["Sea", "sky"]]
  var recipients = List<Recipient>()
  for tag in tags_among(listed, pick) {
    for fandoms in settings {
      requests: List<Request> = [Request { fandoms, tags: [tag] }]
      recipients.push(Recipient { name: Name("{recipients.size}"), requests, unwanted: [] })
    }
  }

  known = Hierarchy(definitions_of(listed))
  checker = Exchange(Setup { min_words: 1, hierarchy: definitions_of(listed), recipients })
  for recipient in recipients {
    for fandoms in settings {
      story = Story { writer: "Quill", recipient: recipient.name, words: 1, fandoms, tags: [] }
      note = checker.check(story).note_for_writer
      revised = story.following(note, known, guess)
      for again in [revised, Story { ..revised, fandoms: recipient.requests[0].fandoms }] {
        review = checker.check(again)
        expect review.verdict is not :revise
        expect not review.note_for_writer.contains("isn't in the tag hierarchy")
      }
    }
  }
}
