import ./sample { hierarchy_from, sample_hierarchy }

fn with_themes(themes: Str) -> Hierarchy { hierarchy_from(`{"themes": [` + themes + "]}") }

test "a theme is found by its name or a synonym, however it's typed" {
  typed = each("Lost Overboard", "man  OVERBOARD ")
  expect sample_hierarchy().tags_named(typed) == [:theme("Lost Overboard")]
}

test "a shared synonym finds both themes, and an unknown name finds none" {
  hierarchy = sample_hierarchy()
  expect hierarchy.tags_named("CD") == [:theme("Character Death"), :theme("Canon Divergence")]
  expect hierarchy.tags_named("Spiders") == []
}

test "a theme implies every theme above it, and none beneath it" {
  hierarchy = sample_hierarchy()
  expect hierarchy.implied_by([:theme("Lost Overboard")]).keys() == [
    :theme("Lost Overboard"),
    :theme("Drowning"),
    :theme("Character Death"),
    :theme("Peril at Sea"),
  ]
  expect hierarchy.implied_by([:theme("Fluff")]).keys() == [:theme("Fluff")]
}

test "a broader theme may come later, and be named by a synonym" {
  hierarchy =
    with_themes(`{"name": "A", "broader": ["bee"]}, {"name": "B", "synonyms": ["Bee", "b"]}`)
  expect hierarchy.implied_by([:theme("A")]).has(:theme("B"))
}

test "a main name belongs to one theme" {
  second = each(`{"name": "a"}`, `{"name": "B", "synonyms": ["a"]}`)
  expect with_themes(`{"name": "A"}, ` + second) fails Error.name_taken("A")
}

test "a broader theme has to be exactly one theme" {
  others = each("", `, {"name": "B", "synonyms": ["X"]}, {"name": "C", "synonyms": ["X"]}`)
  expect with_themes(`{"name": "A", "broader": ["X"]}` + others) fails Error.unclear_broader(
    "A",
    "X",
  )
}

test "a romance or a friendship can't count as two themes" {
  bond = each(Bond.all)
  themes: List<ThemeEntry> = [
    ThemeEntry { name: "Love Story", synonyms: [bond.name] },
    ThemeEntry { name: "Knights and Quests", synonyms: [bond.name] },
  ]

  expect Hierarchy(Definitions { themes }) fails Error.unclear_bond_theme(bond)
}

test "a theme can't be beneath itself" {
  expect with_themes(`{"name": "A", "broader": ["A"]}`) fails Error.cycle(["A"])
  expect with_themes(
    `{"name": "A", "broader": ["B"]}, {"name": "B", "broader": ["A"]}`
  ) fails Error.cycle(["A", "B"])
}

test "a name can't be blank" {
  expect with_themes(`{"name": " "}`) fails json.Error { path: "themes[0].name", .. }
}

test "a main name belongs to one fandom, or to one character in it" {
  expect hierarchy_from(`{"fandoms": [{"name": "A"}, {"name": "a"}]}`) fails Error.name_taken("A")
  expect hierarchy_from(
    `{"fandoms": [{"name": "A", "characters": [{"name": "B"}, {"name": "B"}]}]}`
  ) fails Error.name_taken("B")
}

fn with_nickname(name: Name, synonym: Name) -> Hierarchy {
  definitions = sample.definitions_from(sample.sample_json)
  Hierarchy(Definitions {
    ..definitions,
    relationships: [RelationshipEntry { name, synonyms: [synonym] }],
  })
}

test "a listed relationship has to be clear" {
  name: Name = each("Jo", "Jo/Zed", "Jo/Sam")
  expect with_nickname(name, "X") fails Error.unclear_relationship(name)
}

test "a synonym can't change a relationship's bond or size" {
  synonym: Name = each("Jo & Ben", "Jo/Ben/Mira")
  expect with_nickname("Jo/Ben", synonym) fails Error.misleading_synonym(synonym)
  expect with_nickname("Jo/Ben", "Salt & Pepper").tags_named("salt&pepper").size == 1
}

test "a synonym can't name other people" {
  synonym: Name = each("Jo/Mira Holt", "Jo/Ben", "Sam (Starfall)/Mira", "Death/Starfall", "Jo/Doc")
  expect with_nickname("Sam Reyes/Mira Holt", synonym) fails Error.misleading_synonym(synonym)
}

test "a synonym can't name one member in place of another" {
  expect with_nickname("Jo/Mira", "Mira/Holt") fails Error.misleading_synonym("Mira/Holt")
  expect with_nickname("Jo/Jo/Ben", "Jo/Ben/Ben") fails Error.misleading_synonym("Jo/Ben/Ben")
}

test "a synonym that names only one member still can't change the bond or the size" {
  synonym: Name = each("Sam & Doc", "Sam/Doc/Captain")
  expect with_nickname("Sam Reyes/Mira", synonym) fails Error.misleading_synonym(synonym)
}

test "a synonym may use any of its members' names, or a name from another fandom as a word" {
  synonym: Name = each("Holt/Mira", "Holt/Holt", "Ben (HL)/Mira", "Ben/Doc", "Life & Death")
  expect with_nickname("Ben/Mira", synonym).tags_named(synonym) is [:relationship(_)]
}
