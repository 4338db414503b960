// The moderator's tag hierarchy: what each spelling can mean, and what each meaning implies.
part loading

import graph
import ./meaning { Bond, Character, Meaning, Relationship }
import ./names { Name }
import ./notation { tag_key }

// Finds meanings by their spellings. Several meanings may share one.
type Index { by_key: Map<Text, List<Meaning>> = Map() }

spec fn Index.lists(self, key: Str, meaning: Meaning) -> Bool {
  @by_key.get(key) is some(listed) and listed.has(meaning)
}

spec fn Index.lists_any(self, spellings: [Name], meaning: Meaning) -> Bool {
  any typed in spellings { @lists(tag_key(typed), meaning) }
}

fn Index.add(edit self, spellings: [Text], meaning: Meaning) {
  claim every key: Text {
    every other: Meaning {
      @lists(key, other)
        == ((old self).lists(key, other)
          or (other == meaning and any spelling in spellings { tag_key(spelling) == key }))
    }
  }

  for spelling in spellings {
    @by_key.get_or_insert(tag_key(spelling), []).push_unique(meaning)
  }
}

fn Index.find(self, typed: Str) -> [Meaning] { @by_key.get(tag_key(typed)) else [] }

fn Index.theme_names(self, typed: Str) -> List<Text> {
  claim every name: Text { result.has(name) == @lists(tag_key(typed), :theme(name)) }

  @find(typed).filter_map(meaning => if meaning is :theme(name) { name } else { none })
}

// Fandoms are tagged in a list of their own, so one may be named after its main character.
pub type Hierarchy {
  fandoms: Index = Index {},
  tags: Index = Index {},
  characters: Index = Index {},  // They're in `tags` too.
  synonyms: Map<Character, List<Text>> = Map(),
  broader: Map<Text, List<Text>> = Map(),
  bond_themes: Map<Bond, List<Text>> = Map(),
}

pub fn Hierarchy.fandoms_named(self, typed: Str) -> [Meaning] { @fandoms.find(typed) }

// Returns everything but the fandoms that has this spelling.
pub fn Hierarchy.tags_named(self, typed: Str) -> [Meaning] { @tags.find(typed) }

pub fn Hierarchy.characters_named(self, typed: Str) -> [Meaning] { @characters.find(typed) }

pub fn Hierarchy.is_character(self, typed: Str) -> Bool { not @characters_named(typed).is_empty() }

// Whether every part of a tag is a character's name.
pub fn Hierarchy.are_characters(self, parts: [Text]) -> Bool {
  parts.all(part => @is_character(part))
}

pub fn Hierarchy.synonyms_of(self, character: Character) -> [Text] {
  @synonyms.get(character) else []
}

// How a character is told from a namesake. Each has this spelling too.
pub fn with_fandom(name: Str, fandom: Str) -> Text { "{name} ({fandom})" }

// Whether having `narrow` means having `broad`, in one step. A relationship implies its members,
// and a romance counts as the theme "Romance". Nothing implies a relationship, not even a larger
// one.
pub spec fn Hierarchy.implies(self, narrow: Meaning, broad: Meaning) -> Bool {
  match (narrow, broad) {
    (:theme(name), :theme(above)) => @broader.get(name) is some(listed) and listed.has(above)
    (:relationship(relationship), :theme(above)) => {
      @bond_themes.get(relationship.bond) is some(listed) and listed.has(above)
    }
    (:relationship(relationship), :character(member)) => relationship.members.has(member)
    else => false
  }
}

// Returns all that a story has if it has these meanings, beginning with themselves.
pub fn Hierarchy.implied_by(self, meanings: [Meaning]) -> Set<Meaning> {
  claim every meaning in meanings { result.has(meaning) }
  claim every narrow: Meaning {
    every broad: Meaning {
      if result.has(narrow) and @implies(narrow, broad) { result.has(broad) }
    }
  }

  claim every broad: Meaning {
    if result.has(broad) {
      meanings.has(broad) or any narrow in result.keys() { @implies(narrow, broad) }
    }
  }

  // Everything is there because of something that came earlier, so nothing supports itself.
  claim every at, broad in result.keys() {
    meanings.has(broad)
      or any narrow in meanings { @implies(narrow, broad) }
      or any earlier in 0..at { @implies(result.keys()[earlier], broad) }
  }

  parts = meanings.flat_map(meaning => @parts_of(meaning))
  graph.reachable(meanings + parts, meaning => @themes_above(meaning))
}

fn Hierarchy.parts_of(self, meaning: Meaning) -> List<Meaning> {
  claim every part: Meaning {
    result.has(part) == (meaning is :relationship(_) and @implies(meaning, part))
  }

  :relationship(relationship) = meaning else return []
  themes = (@bond_themes.get(relationship.bond) else []).map(theme => Meaning.theme(theme))
  relationship.members.map(member => Meaning.character(member)) + themes
}

fn Hierarchy.themes_above(self, meaning: Meaning) -> List<Meaning> {
  claim every broad: Meaning {
    result.has(broad) == (meaning is :theme(_) and @implies(meaning, broad))
  }

  :theme(name) = meaning else return []
  (@broader.get(name) else []).map(theme => Meaning.theme(theme))
}
