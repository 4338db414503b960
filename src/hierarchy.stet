// The moderator's tag hierarchy: what each spelling can mean, and what each meaning implies.
import graph
import json { Json }
import ./cleanup
import ./meaning { Bond, Character, Meaning, Relationship }
import ./names { Name }
import ./notation { tag_key }

// The hierarchy as the moderator writes it.
pub data Definitions {
  fandoms: List<FandomEntry> = [],
  relationships: List<RelationshipEntry> = [],
  themes: List<ThemeEntry> = [],
}

pub data FandomEntry {
  name: Name,
  synonyms: List<Name> = [],
  characters: List<CharacterEntry> = [],
}

pub data CharacterEntry { name: Name, synonyms: List<Name> = [] }
pub data ThemeEntry { name: Name, synonyms: List<Name> = [], broader: List<Name> = [] }

// A relationship only has to be listed to give it nicknames, such as "Samira" for "Sam/Mira".
pub data RelationshipEntry { name: Name, synonyms: List<Name> }

pub Definitions is Json

// A mistake in the definitions. Checking stories in spite of one could let an unwanted theme by.
pub type Error =
  | name_taken(Text)
  | unclear_broader(theme: Text, broader: Text)
  | cycle(List<Text>)
  | unclear_relationship(Text)
  | misleading_synonym(Text)
  | unclear_bond_theme(Bond)

pub fn Error.message(self) -> Text {
  match self {
    :name_taken(name) => "“{name}” is listed twice, or is also another entry's synonym"
    :unclear_broader(theme, broader) =>
      "“{theme}” is under “{broader}”, which doesn't name exactly one theme"
    :cycle(themes) => "these themes are beneath themselves: {themes.join(", ")}"
    :unclear_relationship(name) =>
      "“{name}” has to join two or more characters with / or &, and name each one clearly"
    :misleading_synonym(synonym) => "the synonym “{synonym}” reads as another relationship"
    :unclear_bond_theme(bond) =>
      "“{bond.name}” names several themes, so it's unclear which one a {bond.name} counts as"
  }
}

// Finds meanings by their spellings. Several meanings may share one.
type Index { by_key: Map<Text, List<Meaning>> = Map() }

spec fn Index.lists(self, key: Str, meaning: Meaning) -> Bool {
  @by_key.get(key) is some(listed) and listed.has(meaning)
}

spec fn Index.lists_any(self, spellings: [Name], meaning: Meaning) -> Bool {
  any typed in spellings { @lists(tag_key(typed), meaning) }
}

fn Index.add(edit self, spellings: [Text], meaning: Meaning) {
  claim every key: Text {
    every other: Meaning {
      @lists(key, other)
        == ((old self).lists(key, other)
          or (other == meaning and any spelling in spellings { tag_key(spelling) == key }))
    }
  }

  for spelling in spellings {
    @by_key.get_or_insert(tag_key(spelling), []).push_unique(meaning)
  }
}

fn Index.find(self, typed: Str) -> [Meaning] { @by_key.get(tag_key(typed)) else [] }

fn Index.theme_names(self, typed: Str) -> List<Text> {
  claim every name: Text { result.has(name) == @lists(tag_key(typed), :theme(name)) }

  @find(typed).filter_map(meaning => if meaning is :theme(name) { name } else { none })
}

// Fandoms are tagged in a list of their own, so one may be named after its main character.
pub type Hierarchy {
  fandoms: Index = Index {},
  tags: Index = Index {},
  characters: Index = Index {},  // They're in `tags` too.
  synonyms: Map<Character, List<Text>> = Map(),
  broader: Map<Text, List<Text>> = Map(),
  bond_themes: Map<Bond, List<Text>> = Map(),
}

pub fn Hierarchy.new(definitions: Definitions) -> Hierarchy {
  claim if succeeds { result.has_themes_of(definitions) }

  var hierarchy = Hierarchy {}
  hierarchy.add_fandoms(definitions.fandoms)
  for entry in definitions.relationships { hierarchy.add_relationship(entry) }
  hierarchy.add_themes(definitions.themes)
  hierarchy.bond_themes = find_bond_themes(hierarchy.tags)
  hierarchy
}

pub fn Hierarchy.fandoms_named(self, typed: Str) -> [Meaning] { @fandoms.find(typed) }

// Returns everything but the fandoms that has this spelling.
pub fn Hierarchy.tags_named(self, typed: Str) -> [Meaning] { @tags.find(typed) }

pub fn Hierarchy.characters_named(self, typed: Str) -> [Meaning] { @characters.find(typed) }

pub fn Hierarchy.is_character(self, typed: Str) -> Bool { not @characters_named(typed).is_empty() }

// Whether every part of a tag is a character's name.
pub fn Hierarchy.are_characters(self, parts: [Text]) -> Bool {
  parts.all(part => @is_character(part))
}

pub fn Hierarchy.synonyms_of(self, character: Character) -> [Text] {
  @synonyms.get(character) else []
}

// Whether having `narrow` means having `broad`, in one step. A relationship implies its members,
// and a romance counts as the theme "Romance". Nothing implies a relationship, not even a larger
// one.
pub spec fn Hierarchy.implies(self, narrow: Meaning, broad: Meaning) -> Bool {
  match (narrow, broad) {
    (:theme(name), :theme(above)) => @broader.get(name) is some(listed) and listed.has(above)
    (:relationship(relationship), :theme(above)) => {
      @bond_themes.get(relationship.bond) is some(listed) and listed.has(above)
    }
    (:relationship(relationship), :character(member)) => relationship.members.has(member)
    else => false
  }
}

// Returns all that a story has if it has these meanings, beginning with themselves.
pub fn Hierarchy.implied_by(self, meanings: [Meaning]) -> Set<Meaning> {
  claim every meaning in meanings { result.has(meaning) }
  claim every narrow: Meaning {
    every broad: Meaning {
      if result.has(narrow) and @implies(narrow, broad) { result.has(broad) }
    }
  }

  claim every broad: Meaning {
    if result.has(broad) {
      meanings.has(broad) or any narrow in result.keys() { @implies(narrow, broad) }
    }
  }

  // Everything is there because of something that came earlier, so nothing supports itself.
  claim every at, broad in result.keys() {
    meanings.has(broad)
      or any narrow in meanings { @implies(narrow, broad) }
      or any earlier in 0..at { @implies(result.keys()[earlier], broad) }
  }

  parts = meanings.flat_map(meaning => @parts_of(meaning))
  graph.reachable(meanings + parts, meaning => @themes_above(meaning))
}

fn Hierarchy.parts_of(self, meaning: Meaning) -> List<Meaning> {
  claim every part: Meaning {
    result.has(part) == (meaning is :relationship(_) and @implies(meaning, part))
  }

  :relationship(relationship) = meaning else return []
  themes = (@bond_themes.get(relationship.bond) else []).map(theme => Meaning.theme(theme))
  relationship.members.map(member => Meaning.character(member)) + themes
}

fn Hierarchy.themes_above(self, meaning: Meaning) -> List<Meaning> {
  claim every broad: Meaning {
    result.has(broad) == (meaning is :theme(_) and @implies(meaning, broad))
  }

  :theme(name) = meaning else return []
  (@broader.get(name) else []).map(theme => Meaning.theme(theme))
}

fn Hierarchy.add_fandoms(edit self, fandoms: [FandomEntry]) {
  claim if (old self).has_no_themes() { @has_no_themes() }

  check_main_names(fandoms.map(fandom => fandom.spellings()))
  for fandom in fandoms {
    @fandoms.add(fandom.spellings(), :fandom(cleanup.visible_words(fandom.name)))
    @add_characters(fandom)
  }
}

// A character can also be tagged as "Name (Fandom)", with any spelling of each.
fn Hierarchy.add_characters(edit self, fandom: FandomEntry) {
  claim if (old self).has_no_themes() { @has_no_themes() }

  check_main_names(fandom.characters.map(entry => entry.spellings()))
  fandom_names = fandom.spellings().map(typed => cleanup.visible_words(typed))
  for entry in fandom.characters {
    character = Character { name: cleanup.visible_words(entry.name), fandom: fandom_names[0] }
    var spellings = entry.spellings()
    for fandom_name in fandom_names {
      spellings.append(entry.spellings().map(name => with_fandom(name, fandom_name)))
    }

    @tags.add(spellings, :character(character))
    @characters.add(spellings, :character(character))
    if not entry.synonyms.is_empty() {
      @synonyms[character] = entry.synonyms.map(typed => cleanup.visible_words(typed))
    }
  }
}

pub fn with_fandom(name: Str, fandom: Str) -> Text { "{name} ({fandom})" }

fn Hierarchy.add_relationship(edit self, entry: RelationshipEntry) {
  claim if (old self).has_no_themes() { @has_no_themes() }

  joined = notation.split(entry.name) else fail Error.unclear_relationship(entry.name)
  var members = List<Character>()
  for part in joined.parts {
    found = @characters_named(part)
    [:character(member)] = found else fail Error.unclear_relationship(entry.name)
    members.push(member)
  }

  relationship = Relationship(joined.bond, members)
  for synonym in entry.synonyms {
    if @misleads(synonym, relationship) { fail Error.misleading_synonym(synonym) }
    @tags.add([synonym], :relationship(copy relationship))
  }
}

// A synonym mustn't turn "Sam/Mira" into a friendship, a larger romance or "Jo/Mira".
fn Hierarchy.misleads(self, synonym: Str, relationship: Relationship) -> Bool {
  joined = notation.split(synonym) else return false
  named = @names_among(joined.parts, relationship.members.map(member => member.fandom))
  if named.is_empty() { return false }

  joined.bond != relationship.bond
    or joined.parts.size != relationship.members.size
    or not @name_one_each(named, relationship.members)
}

// Returns the parts of a nickname that are characters' names. If some part isn't one, only the
// casts of these fandoms count, so that a Pepper elsewhere doesn't rule out "Salt & Pepper".
fn Hierarchy.names_among(self, parts: [Text], fandoms: [Text]) -> List<Text> {
  if @are_characters(parts) { return parts }
  parts.filter(part => @characters_named(part).any(meaning => {
    meaning is :character(character) and fandoms.has(character.fandom)
  }))
}

// Whether each name can stand for a member of its own. Some names may fit several members.
fn Hierarchy.name_one_each(self, named: [Text], members: [Character]) -> Bool {
  var fits = List<(Int, Int)>()
  for name_at, name in named {
    found = @characters_named(name)
    for member_at, member in members {
      if found.has(:character(member)) { fits.push((name_at, named.size + member_at)) }
    }
  }

  network = graph.Network.undirected(named.size + members.size, fits) else return false
  partners = network.maximum_matching()
  partners[..named.size].all(partner => partner is not none)
}

fn Hierarchy.add_themes(edit self, themes: [ThemeEntry]) {
  proved require @has_no_themes()
  claim if succeeds { @has_spellings_of(themes) }
  claim if succeeds { @has_links_of(themes) }

  check_main_names(themes.map(theme => theme.spellings()))
  for at, theme in themes {
    invariant @broader.size == 0 and @has_spellings_of(themes[..at])

    @tags.add(theme.spellings(), :theme(theme.name))
  }

  @broader = find_links(@tags, themes)
  check_for_cycles(themes, @broader)
}

// Returns the main names of the themes that are directly above each theme.
fn find_links(tags: Index, themes: [ThemeEntry]) -> Map<Text, List<Text>> {
  claim if succeeds { are_links_of(result, tags, themes) }

  var links = Map<Text, List<Text>>()
  for at, theme in themes {
    invariant are_links_of(links, tags, themes[..at])

    above = find_broader(tags, theme)
    links.get_or_insert(theme.name, []).append(above)
  }

  links
}

fn find_broader(tags: Index, theme: ThemeEntry) -> List<Text> {
  claim if succeeds {
    every name: Text {
      result.has(name) == tags.lists_any(theme.broader, :theme(name))
    }
  }

  var above = List<Text>()
  for typed in theme.broader {
    found = tags.theme_names(typed)
    [broader] = found else fail Error.unclear_broader(theme.name, typed)
    above.push(broader)
  }

  above
}

fn check_for_cycles(themes: [ThemeEntry], broader: Map<Text, List<Text>>) {
  var links = List<(Text, Text)>()
  for narrow, listed in broader {
    for broad in listed { links.push((narrow, broad)) }
  }

  main_names: List<Text> = themes.map(theme => theme.name)
  if graph.dependency_order(main_names, links) is :cycle(circle) { fail Error.cycle(circle) }
}

fn find_bond_themes(tags: Index) -> Map<Bond, List<Text>> {
  claim if succeeds {
    every bond: Bond {
      every name: Text {
        (result.get(bond) is some(listed) and listed.has(name))
          == tags.lists(tag_key(bond.name), :theme(name))
      }
    }
  }

  var bond_themes = Map<Bond, List<Text>>()
  for bond in Bond.all {
    found = tags.theme_names(bond.name)
    if found.size > 1 { fail Error.unclear_bond_theme(bond) }
    bond_themes[bond] = found
  }

  bond_themes
}

fn FandomEntry.spellings(self) -> List<Text> { all_spellings(@name, @synonyms) }
fn CharacterEntry.spellings(self) -> List<Text> { all_spellings(@name, @synonyms) }

fn ThemeEntry.spellings(self) -> List<Text> {
  claim every key: Text {
    (any spelling in result { tag_key(spelling) == key }) == @has_key(key)
  }

  all_spellings(@name, @synonyms)
}

fn all_spellings(name: Name, synonyms: [Name]) -> List<Text> {
  claim every spelling: Text {
    result.has(spelling) == (spelling == name or any synonym in synonyms { synonym == spelling })
  }

  var all: List<Text> = [name]
  for synonym in synonyms { all.push(synonym) }
  all
}

// Takes each entry's spellings, with its main name first. Entries may share a synonym, but a main
// name has to pick out one entry, or there might be no way to tag it.
fn check_main_names(entries: [List<Text>]) {
  var users = Map<Text, Int>()
  for spellings in entries {
    for key in Set.of(spellings.map(spelling => tag_key(spelling))) { users.increment(key) }
  }

  for spellings in entries {
    if users.get(tag_key(spellings[0])) != 1 { fail Error.name_taken(spellings[0]) }
  }
}

// The terms of the claims.

// Whether the key is that of the theme's name, or of one of its synonyms.
pub spec fn ThemeEntry.has_key(self, key: Str) -> Bool {
  tag_key(@name) == key or any synonym in @synonyms { tag_key(synonym) == key }
}

// Whether the moderator put this theme directly beneath the other.
pub spec fn ThemeEntry.is_under(self, other: ThemeEntry) -> Bool {
  any typed in @broader { other.has_key(tag_key(typed)) }
}

pub spec fn Hierarchy.has_themes_of(self, definitions: Definitions) -> Bool {
  @has_spellings_of(definitions.themes)
    and @has_links_of(definitions.themes)
    and @has_bond_themes_of(definitions.themes)
}

// A theme is found by each of its spellings, and by no other.
spec fn Hierarchy.has_spellings_of(self, themes: [ThemeEntry]) -> Bool {
  every key: Text {
    every name: Text {
      @tags.lists(key, :theme(name))
        == any theme in themes { theme.name == name and theme.has_key(key) }
    }
  }
}

// Each link that the moderator wrote is there, and no other.
spec fn Hierarchy.has_links_of(self, themes: [ThemeEntry]) -> Bool {
  every narrow: Text {
    every broad: Text {
      @implies(:theme(narrow), :theme(broad)) == any theme in themes {
        theme.name == narrow
          and any other in themes { other.name == broad and theme.is_under(other) }
      }
    }
  }
}

// A romance counts as the theme that's spelled "Romance", and no other. So does a friendship.
spec fn Hierarchy.has_bond_themes_of(self, themes: [ThemeEntry]) -> Bool {
  every bond: Bond {
    every name: Text {
      (@bond_themes.get(bond) is some(listed) and listed.has(name))
        == any theme in themes { theme.name == name and theme.has_key(tag_key(bond.name)) }
    }
  }
}

spec fn Hierarchy.has_no_themes(self) -> Bool {
  @broader.size == 0 and every key: Text {
    every name: Text { not @tags.lists(key, :theme(name)) }
  }
}

spec fn are_links_of(links: Map<Text, List<Text>>, tags: Index, themes: [ThemeEntry]) -> Bool {
  every narrow: Text {
    every broad: Text {
      (links.get(narrow) is some(listed) and listed.has(broad)) == any theme in themes {
        theme.name == narrow and tags.lists_any(theme.broader, :theme(broad))
      }
    }
  }
}
