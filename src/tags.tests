import ./hierarchy { CharacterEntry, Definitions, FandomEntry, RelationshipEntry }
import ./labels { label }
import ./sample { sample_hierarchy }

// Lists the meanings' labels, and then each doubt as "typed? candidate | candidate".
fn Tags.summary(self, hierarchy: Hierarchy = sample_hierarchy()) -> List<Text> {
  @meanings.map(meaning => label(hierarchy, meaning)) + @doubts.map(doubt => {
    "{doubt.typed}?{doubt.candidates.map(meaning => " " + label(hierarchy, meaning)).join(" |")}"
  })
}

fn reading(fandoms: List<Text>, others: List<Text>) -> List<Text> {
  read(sample_hierarchy(), fandoms, others).summary()
}

test "synonyms become main names, and repeated or blank tags add nothing" {
  expect reading(["hl", ""], ["mira", "Mira Holt", " ", "H/C"])
    == ["Harbor Lights", "Mira Holt", "Hurt/Comfort"]
}

test "each meaning keeps the way that it was first typed" {
  tags = read(sample_hierarchy(), ["hl"], ["Zed", "mira", "Mira Holt", "Sam / Jo", "Jo/Sam", "H/C"])
  expect tags.meanings.map(meaning => tags.spelling_of(meaning))
    == ["hl", "mira", "Sam / Jo", "H/C"]
  expect tags.spelling_of(:theme("Fluff")) is none
}

test "the fandom says which of two characters a name means" {
  expect reading(["HL"], ["Sam"]) == ["Harbor Lights", "Sam Reyes"]
  expect reading(["Starfall"], ["Sam"]) == ["Starfall", "Sam (Starfall)"]
}

test "a shared name is a doubt in a crossover, or with no fandom" {
  doubt = "Sam? Sam Reyes | Sam (Starfall)"
  expect reading(["HL", "Starfall"], ["Sam"]) == ["Harbor Lights", "Starfall", doubt]
  expect reading([], ["Sam"]) == [doubt]
}

test "a shared name is a doubt if a fandom is unclear" {
  doubt = "Sam? Sam Reyes | Sam (Starfall)"
  expect reading(["HL", "Starfell"], ["Sam"]) == ["Harbor Lights", "Starfell?", doubt]
  expect reading(["The Show"], ["Sam"]) == ["The Show? Harbor Lights | Starfall", doubt]
}

test "a name that's shared within a fandom is a doubt" {
  expect reading(["HL"], ["Holt"]) == ["Harbor Lights", "Holt? Mira Holt | Ben Holt"]
}

test "a fandom in parentheses settles a shared name" {
  expect reading([], ["Sam (HL)", "sam (Starfall)"]) == ["Sam Reyes", "Sam (Starfall)"]
  expect reading(["HL"], ["Sam (Starfall)"]) == ["Harbor Lights", "Sam (Starfall)"]
}

test "a character may visit from another fandom" {
  expect reading(["Starfall"], ["Jo"]) == ["Starfall", "Jo"]
}

test "a fandom may be named after a character" {
  expect read(sample_hierarchy(), ["Starfall"], ["Starfall"]).meanings
    is [:fandom("Starfall"), :character(_)]
}

test "a character never hides a theme of the same name" {
  expect reading(["HL"], ["Death"]) == ["Harbor Lights", "Character Death"]
  expect reading(["Starfall"], ["Death"])
    == ["Starfall", "Death? Death (Starfall) | Character Death"]
}

// Reads dislikes for requests that are set in these fandoms.
fn disliking(settings: List<List<Text>>, entries: List<Text>) -> List<Text> {
  requests = settings.map(fandoms => read(sample_hierarchy(), fandoms, ["Spiders"]))
  read_unwanted(sample_hierarchy(), requests, entries).summary()
}

test "a dislike can be a theme, a character or a relationship, but not a fandom" {
  expect disliking([["HL"]], ["Death", "Jo", " ", "Samira", "Sam & Jo", "Spiders", "HL"])
    == ["Character Death", "Jo", "Mira Holt/Sam Reyes", "Jo & Sam Reyes", "Spiders?", "HL?"]
  expect disliking([["Starfall"]], ["Death"]) == ["Death? Death (Starfall) | Character Death"]
}

test "the fandoms of all the requests settle a dislike, unless one has none or an unclear one" {
  expect disliking([["HL"], ["Harbor Lights"]], ["Sam"]) == ["Sam Reyes"]

  other: List<Text> = each(["Starfall"], [], [" "], ["Harbour"], ["HL", "The Show"])
  expect disliking(each([["HL"], other], [other, ["HL"]], []), ["Sam"])
    == ["Sam? Sam Reyes | Sam (Starfall)"]
}

test "a relationship is the same in any order and any spelling" {
  typed = each("Sam/Mira/Jo", "Jo / Sam Reyes / mira", "Mira Holt/Sam (HL)/Jo")
  expect reading(["HL"], [typed]) == ["Harbor Lights", "Jo/Mira Holt/Sam Reyes"]
}

test "a friendship, a romance and a larger romance are three things" {
  expect reading([], ["Jo & Mira", "Jo/Mira", "Jo/Mira/Ben"])
    == ["Jo & Mira Holt", "Jo/Mira Holt", "Ben Holt/Jo/Mira Holt"]
}

test "two characters with one name can be in a relationship" {
  expect reading([], ["Sam (Fate/Stars & Dust) & Sam (HL)"]) == ["Sam (Starfall) & Sam Reyes"]
}

test "a relationship with an unclear member isn't read as a smaller one" {
  expect reading([], ["Jo/Mira/Zed"]) == ["Zed?"]
  expect reading([], ["Jo/Mira/Sam"]) == ["Sam? Sam Reyes | Sam (Starfall)"]
  expect reading([], ["Jo/Mira/"]) == ["?"]
  expect reading([], ["Jo/Fluff"]) == ["Fluff?"]
  expect reading([], ["Ben & Jo/Mira"]) == ["Ben & Jo?"]
}

test "a theme with a slash isn't a romance" {
  expect reading([], ["Hurt / Comfort", "Angst/Pining"]) == ["Hurt/Comfort", "Angst/Pining?"]
}

test "a relationship implies its members, and only a romance implies Romance" {
  hierarchy = sample_hierarchy()
  implied = read(hierarchy, [], ["Jo/Mira", "Jo & Mira"]).meanings.map(meaning => {
    Tags { meanings: hierarchy.implied_by([meaning]).keys() }.summary()
  })

  expect implied[0] == ["Jo/Mira Holt", "Jo", "Mira Holt", "Love Story"]
  expect implied[1] == ["Jo & Mira Holt", "Jo", "Mira Holt"]
}

test "a relationship can be tagged by a nickname, whose parts may be in any order" {
  expect reading([], [each("samira", "Captain/Doc", "Doc / Captain")]) == ["Mira Holt/Sam Reyes"]
}

test "the fandom says which of two relationships a nickname means" {
  expect reading(["HL"], ["The Flagship"]) == ["Harbor Lights", "Mira Holt/Sam Reyes"]
  expect reading([], ["The Flagship"])
    == ["The Flagship? Mira Holt/Sam Reyes | Sam (Starfall)/Starfall"]
}

// Two fandoms each have a Sam and a Mira, and only one pair has nicknames.
const namesakes: [u8] = embed "../test/namesakes.json"

// Three fandoms each have a Sam, and two have a Kit.
const visitors: [u8] = embed "../test/visitors.json"

// Reads one tag, and leaves the fandoms out of the summary.
fn reading_among(definitions: [u8], fandoms: List<Text>, typed: Str) -> List<Text> {
  hierarchy = sample.hierarchy_from(definitions)
  read(hierarchy, fandoms, [typed]).summary(hierarchy)[fandoms.size..]
}

test "a shared name in a nickname means the character from the story's own fandom" {
  typed = each("Sam/Mira", "mira / sam")
  expect reading_among(namesakes, ["HL"], typed) == ["Mira (HL)/Sam (HL)"]
  expect reading_among(namesakes, ["Starfall"], typed) == ["Mira (Starfall)/Sam (Starfall)"]
}

test "a nickname doesn't settle a shared name that the fandoms leave open" {
  fandoms: List<Text> = each(["HL", "Starfall"], ["Moon"], [])
  expect reading_among(namesakes, fandoms, "Sam/Mira")
    == ["Mira? Mira (HL) | Mira (Starfall)", "Sam? Sam (HL) | Sam (Starfall)"]
}

test "a nickname with one name in it is a doubt where that could be someone else" {
  expect reading_among(namesakes, [each("HL", "Moon")], "Sam/Doc") == ["Mira (HL)/Sam (HL)"]
  expect reading_among(namesakes, ["Starfall"], "Sam/Doc") == ["Doc?"]
  expect reading_among(namesakes, ["HL", "Starfall"], "Sam/Doc")
    == ["Doc?", "Sam? Sam (HL) | Sam (Starfall)"]
}

test "a shared name could be a visitor's castmate, but not someone from a third fandom" {
  typed = each("Sam/Vega", "Vega & Sam", "Jo/Sam/Vega/Zed", "Sam/Sam (B)")
  expect reading_among(visitors, ["A"], typed) == ["Sam? Sam (A) | Sam (B)"]
  expect reading_among(visitors, ["A"], "Sam/Zed") == ["Sam (A)/Zed"]
}

test "a visitor never settles a shared name, and an unclear one may be from any of their fandoms" {
  expect reading_among(visitors, ["D"], "Sam/Vega") == ["Sam? Sam (A) | Sam (B) | Sam (C)"]
  expect reading_among(visitors, ["A"], "Sam/Kit")
    == ["Kit? Kit (B) | Kit (D)", "Sam? Sam (A) | Sam (B)"]
}

test "a nickname that isn't all names still says who is with a visitor" {
  expect reading_among(visitors, ["A"], each("Samega", "Sam/Doc")) == ["Sam (A)/Vega"]
}

test "a nickname with no name in it means the same in any fandom" {
  expect reading_among(namesakes, [each("HL", "Starfall")], "Samira") == ["Mira (HL)/Sam (HL)"]
}

test "a shared nickname means the relationship whose members are all from the story's fandoms" {
  hierarchy = Hierarchy(Definitions {
    ..sample.definitions_from(sample.sample_json),
    relationships: [
      RelationshipEntry { name: "Jo/Ben", synonyms: ["Endgame"] },
      RelationshipEntry { name: "Jo/Death", synonyms: ["Endgame"] },
    ],
  })

  expect read(hierarchy, ["HL"], ["Endgame"]).summary(hierarchy) == ["Harbor Lights", "Ben Holt/Jo"]
  fandoms: List<Text> = each(["Starfall"], ["HL", "Starfall"])
  expect read(hierarchy, fandoms, ["Endgame"]).summary(hierarchy).last()
    == "Endgame? Ben Holt/Jo | Death (Starfall)/Jo"
}

fn among_lookalikes(fandoms: List<Text>, typed: Str) -> Tags {
  tags = read(sample.hierarchy_from(sample.lookalikes_json), fandoms, [typed])
  Tags { meanings: tags.meanings[fandoms.size..], doubts: tags.doubts }
}

test "the fandoms say whether a tag is one character or a relationship" {
  typed = each("Jekyll/Hyde", "hyde / jekyll")
  expect among_lookalikes(["League"], typed) is Tags { meanings: [:character(_)], doubts: [], .. }
  expect among_lookalikes(["Glass"], typed) is Tags { meanings: [:relationship(_)], doubts: [], .. }
  expect among_lookalikes(each(["League", "Glass"], ["Moon"], []), typed)
    is Tags { meanings: [], doubts: [Doubt { or_bond: some(:romance), .. }], .. }
}

test "a theme is a doubt only where it could be a relationship within the cast" {
  expect among_lookalikes(["Moon"], "Cloak & Dagger")
    == Tags { meanings: [:theme("Cloak & Dagger")] }
  expect among_lookalikes(each(["Glass"], []), "Cloak & Dagger")
    is Tags { meanings: [], doubts: [Doubt { or_bond: some(:friendship), .. }], .. }
  expect among_lookalikes(["Glass"], "Cloak (Glass) & Dagger")
    is Tags { meanings: [:relationship(_)], doubts: [], .. }
}

test "the order doesn't matter if one name opens a parenthesis and another closes one" {
  characters: List<CharacterEntry> = [
    CharacterEntry { name: "Sad :(" },
    CharacterEntry { name: "Happy :)" },
  ]

  hierarchy = Hierarchy(Definitions { fandoms: [FandomEntry { name: "Moods", characters }] })
  expect read(hierarchy, [], ["Sad :(/Happy :)"]).meanings
    == read(hierarchy, [], ["Happy :)/Sad :("]).meanings
}
