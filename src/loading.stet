// Builds the hierarchy from what the moderator wrote, and refuses it if that has a mistake.
part of hierarchy

import json { Json }
import ./cleanup
import ./nicknames

// The hierarchy as the moderator writes it.
pub data Definitions {
  fandoms: List<FandomEntry> = [],
  relationships: List<RelationshipEntry> = [],
  themes: List<ThemeEntry> = [],
}

pub data FandomEntry {
  name: Name,
  synonyms: List<Name> = [],
  characters: List<CharacterEntry> = [],
}

pub data CharacterEntry { name: Name, synonyms: List<Name> = [] }
pub data ThemeEntry { name: Name, synonyms: List<Name> = [], broader: List<Name> = [] }

// A relationship only has to be listed to give it nicknames, such as "Samira" for "Sam/Mira".
pub data RelationshipEntry { name: Name, synonyms: List<Name> }

pub Definitions is Json

// A mistake in the definitions. Checking stories in spite of one could let an unwanted theme by.
pub type Error =
  | name_taken(Text)
  | unclear_broader(theme: Text, broader: Text)
  | cycle(List<Text>)
  | unclear_relationship(Text)
  | misleading_synonym(Text)
  | unclear_bond_theme(Bond)

pub fn Error.message(self) -> Text {
  match self {
    :name_taken(name) => "“{name}” is listed twice, or is also another entry's synonym"
    :unclear_broader(theme, broader) =>
      "“{theme}” is under “{broader}”, which doesn't name exactly one theme"
    :cycle(themes) => "these themes are beneath themselves: {themes.join(", ")}"
    :unclear_relationship(name) =>
      "“{name}” has to join two or more characters with / or &, and name each one clearly"
    :misleading_synonym(synonym) => "the synonym “{synonym}” reads as another relationship"
    :unclear_bond_theme(bond) =>
      "“{bond.name}” names several themes, so it's unclear which one a {bond.name} counts as"
  }
}

pub fn Hierarchy.new(definitions: Definitions) -> Hierarchy {
  claim if succeeds { result.has_themes_of(definitions) }

  var hierarchy = Hierarchy {}
  hierarchy.add_fandoms(definitions.fandoms)
  for entry in definitions.relationships { hierarchy.add_relationship(entry) }
  hierarchy.add_themes(definitions.themes)
  hierarchy.bond_themes = find_bond_themes(hierarchy.tags)
  hierarchy
}

fn Hierarchy.add_fandoms(edit self, fandoms: [FandomEntry]) {
  claim if (old self).has_no_themes() { @has_no_themes() }

  check_main_names(fandoms.map(fandom => fandom.spellings()))
  for fandom in fandoms {
    @fandoms.add(fandom.spellings(), :fandom(cleanup.visible_words(fandom.name)))
    @add_characters(fandom)
  }
}

// A character can also be tagged as "Name (Fandom)", with any spelling of each.
fn Hierarchy.add_characters(edit self, fandom: FandomEntry) {
  claim if (old self).has_no_themes() { @has_no_themes() }

  check_main_names(fandom.characters.map(entry => entry.spellings()))
  fandom_names = fandom.spellings().map(typed => cleanup.visible_words(typed))
  for entry in fandom.characters {
    character = Character { name: cleanup.visible_words(entry.name), fandom: fandom_names[0] }
    var spellings = entry.spellings()
    for fandom_name in fandom_names {
      spellings.append(entry.spellings().map(name => with_fandom(name, fandom_name)))
    }

    @tags.add(spellings, :character(character))
    @characters.add(spellings, :character(character))
    if not entry.synonyms.is_empty() {
      @synonyms[character] = entry.synonyms.map(typed => cleanup.visible_words(typed))
    }
  }
}

fn Hierarchy.add_relationship(edit self, entry: RelationshipEntry) {
  claim if (old self).has_no_themes() { @has_no_themes() }

  joined = notation.split(entry.name) else fail Error.unclear_relationship(entry.name)
  var members = List<Character>()
  for part in joined.parts {
    found = @characters_named(part)
    [:character(member)] = found else fail Error.unclear_relationship(entry.name)
    members.push(member)
  }

  relationship = Relationship(joined.bond, members)
  for synonym in entry.synonyms {
    if nicknames.misleads(self, synonym, relationship) { fail Error.misleading_synonym(synonym) }
    @tags.add([synonym], :relationship(copy relationship))
  }
}

fn Hierarchy.add_themes(edit self, themes: [ThemeEntry]) {
  proved require @has_no_themes()
  claim if succeeds { @has_spellings_of(themes) }
  claim if succeeds { @has_links_of(themes) }

  check_main_names(themes.map(theme => theme.spellings()))
  for at, theme in themes {
    invariant @broader.size == 0 and @has_spellings_of(themes[..at])

    @tags.add(theme.spellings(), :theme(theme.name))
  }

  @broader = find_links(@tags, themes)
  check_for_cycles(themes, @broader)
}

// Returns the main names of the themes that are directly above each theme.
fn find_links(tags: Index, themes: [ThemeEntry]) -> Map<Text, List<Text>> {
  claim if succeeds { are_links_of(result, tags, themes) }

  var links = Map<Text, List<Text>>()
  for at, theme in themes {
    invariant are_links_of(links, tags, themes[..at])

    above = find_broader(tags, theme)
    links.get_or_insert(theme.name, []).append(above)
  }

  links
}

fn find_broader(tags: Index, theme: ThemeEntry) -> List<Text> {
  claim if succeeds {
    every name: Text {
      result.has(name) == tags.lists_any(theme.broader, :theme(name))
    }
  }

  var above = List<Text>()
  for typed in theme.broader {
    found = tags.theme_names(typed)
    [broader] = found else fail Error.unclear_broader(theme.name, typed)
    above.push(broader)
  }

  above
}

fn check_for_cycles(themes: [ThemeEntry], broader: Map<Text, List<Text>>) {
  var links = List<(Text, Text)>()
  for narrow, listed in broader {
    for broad in listed { links.push((narrow, broad)) }
  }

  main_names: List<Text> = themes.map(theme => theme.name)
  if graph.dependency_order(main_names, links) is :cycle(circle) { fail Error.cycle(circle) }
}

fn find_bond_themes(tags: Index) -> Map<Bond, List<Text>> {
  claim if succeeds {
    every bond: Bond {
      every name: Text {
        (result.get(bond) is some(listed) and listed.has(name))
          == tags.lists(tag_key(bond.name), :theme(name))
      }
    }
  }

  var bond_themes = Map<Bond, List<Text>>()
  for bond in Bond.all {
    found = tags.theme_names(bond.name)
    if found.size > 1 { fail Error.unclear_bond_theme(bond) }
    bond_themes[bond] = found
  }

  bond_themes
}

fn FandomEntry.spellings(self) -> List<Text> { all_spellings(@name, @synonyms) }
fn CharacterEntry.spellings(self) -> List<Text> { all_spellings(@name, @synonyms) }

fn ThemeEntry.spellings(self) -> List<Text> {
  claim every key: Text {
    (any spelling in result { tag_key(spelling) == key }) == @has_key(key)
  }

  all_spellings(@name, @synonyms)
}

fn all_spellings(name: Name, synonyms: [Name]) -> List<Text> {
  claim every spelling: Text {
    result.has(spelling) == (spelling == name or any synonym in synonyms { synonym == spelling })
  }

  var all: List<Text> = [name]
  for synonym in synonyms { all.push(synonym) }
  all
}

// Takes each entry's spellings, with its main name first. Entries may share a synonym, but a main
// name has to pick out one entry, or there might be no way to tag it.
fn check_main_names(entries: [List<Text>]) {
  var users = Map<Text, Int>()
  for spellings in entries {
    for key in Set.of(spellings.map(spelling => tag_key(spelling))) { users.increment(key) }
  }

  for spellings in entries {
    if users.get(tag_key(spellings[0])) != 1 { fail Error.name_taken(spellings[0]) }
  }
}

// The terms of the claims.

// Whether the key is that of the theme's name, or of one of its synonyms.
pub spec fn ThemeEntry.has_key(self, key: Str) -> Bool {
  tag_key(@name) == key or any synonym in @synonyms { tag_key(synonym) == key }
}

// Whether the moderator put this theme directly beneath the other.
pub spec fn ThemeEntry.is_under(self, other: ThemeEntry) -> Bool {
  any typed in @broader { other.has_key(tag_key(typed)) }
}

pub spec fn Hierarchy.has_themes_of(self, definitions: Definitions) -> Bool {
  @has_spellings_of(definitions.themes)
    and @has_links_of(definitions.themes)
    and @has_bond_themes_of(definitions.themes)
}

// A theme is found by each of its spellings, and by no other.
spec fn Hierarchy.has_spellings_of(self, themes: [ThemeEntry]) -> Bool {
  every key: Text {
    every name: Text {
      @tags.lists(key, :theme(name))
        == any theme in themes { theme.name == name and theme.has_key(key) }
    }
  }
}

// Each link that the moderator wrote is there, and no other.
spec fn Hierarchy.has_links_of(self, themes: [ThemeEntry]) -> Bool {
  every narrow: Text {
    every broad: Text {
      @implies(:theme(narrow), :theme(broad)) == any theme in themes {
        theme.name == narrow
          and any other in themes { other.name == broad and theme.is_under(other) }
      }
    }
  }
}

// A romance counts as the theme that's spelled "Romance", and no other. So does a friendship.
spec fn Hierarchy.has_bond_themes_of(self, themes: [ThemeEntry]) -> Bool {
  every bond: Bond {
    every name: Text {
      (@bond_themes.get(bond) is some(listed) and listed.has(name))
        == any theme in themes { theme.name == name and theme.has_key(tag_key(bond.name)) }
    }
  }
}

spec fn Hierarchy.has_no_themes(self) -> Bool {
  @broader.size == 0 and every key: Text {
    every name: Text { not @tags.lists(key, :theme(name)) }
  }
}

spec fn are_links_of(links: Map<Text, List<Text>>, tags: Index, themes: [ThemeEntry]) -> Bool {
  every narrow: Text {
    every broad: Text {
      (links.get(narrow) is some(listed) and listed.has(broad)) == any theme in themes {
        theme.name == narrow and tags.lists_any(theme.broader, :theme(broad))
      }
    }
  }
}
