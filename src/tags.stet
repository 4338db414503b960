// Works out what a list of typed tags means. A tag that could mean several things, or nothing that
// the hierarchy has, becomes a doubt. It's never guessed at, and never dropped.
import ./hierarchy { Hierarchy }
import ./meaning { Character, Meaning, Relationship }
import ./names
import ./notation

pub data Tags { meanings: List<Meaning> = [], doubts: List<Doubt> = [] }

// `candidates` has what it could mean, and is empty if the hierarchy doesn't have it.
pub data Doubt { typed: Text, expected: Kind, candidates: List<Meaning> }

pub type Kind = fandom | character | theme | tag

// Reads the fandoms and other tags of a story or a request.
pub fn read(hierarchy: Hierarchy, fandoms: [Text], others: [Text]) -> Tags {
  var tags = Tags {}
  for typed in fandoms { tags.add(typed, :fandom, hierarchy.fandoms_named(typed)) }

  // An unclear fandom could be anyone's, so then no character is more likely than another.
  setting = Setting { fandoms: if tags.doubts.is_empty() { tags.meanings } else { [] } }
  for typed in others { tags.add_tag(hierarchy, setting, typed) }

  tags
}

// Reads a recipient's unwanted themes.
pub fn read_themes(hierarchy: Hierarchy, themes: [Text]) -> Tags {
  var tags = Tags {}
  for typed in themes { tags.add(typed, :theme, hierarchy.themes_named(typed)) }
  tags
}

fn Tags.add_tag(edit self, hierarchy: Hierarchy, setting: Setting, typed: Str) {
  candidates = setting.narrow(hierarchy.tags_named(typed))
  if notation.split(typed) is some(joined)
      and joined.parts.any(part => hierarchy.is_character(part))
      and candidates.all(listed => setting.sets_aside(hierarchy, listed, joined)) {
    @add_relationship(hierarchy, setting, joined)
  } else {
    @add(typed, :tag, candidates)
  }
}

// If any member is unclear, so is the relationship, and only the doubts are added.
fn Tags.add_relationship(
  edit self,
  hierarchy: Hierarchy,
  setting: Setting,
  joined: notation.Joined,
) {
  var members = List<Character>()
  for typed in joined.parts {
    candidates = setting.narrow(hierarchy.characters_named(typed))
    if candidates is [:character(member)] {
      members.push(member)
    } else {
      @doubts.push_unique(Doubt { typed, expected: :character, candidates })
    }
  }

  if members.size == joined.parts.size {
    @meanings.push_unique(:relationship(Relationship(joined.bond, members)))
  }
}

fn Tags.add(edit self, typed: Str, expected: Kind, candidates: [Meaning]) {
  if candidates is [meaning] {
    @meanings.push_unique(meaning)
  } else if not names.is_blank(typed) {
    @doubts.push_unique(Doubt { typed, expected, candidates })
  }
}

// The fandoms that a story or a request is set in, which is none if that isn't known.
type Setting { fandoms: List<Meaning> }

// Leaves out the candidates from other fandoms, unless they all are.
fn Setting.narrow(self, candidates: [Meaning]) -> List<Meaning> {
  fitting = candidates.filter(meaning => @allows(meaning))
  if fitting.is_empty() { candidates } else { fitting }
}

fn Setting.allows(self, meaning: Meaning) -> Bool {
  match meaning {
    :character(character) => @has(character)
    :relationship(relationship) => relationship.members.all(member => @has(member))
    :fandom(_) | :theme(_) => true
  }
}

fn Setting.has(self, character: Character) -> Bool {
  @fandoms.is_empty() or @fandoms.has(:fandom(character.fandom))
}

// A nickname never overrules the names in it. It's set aside if it's made of names alone, or if one
// of them could mean someone else in this setting.
fn Setting.sets_aside(
  self,
  hierarchy: Hierarchy,
  listed: Meaning,
  joined: notation.Joined,
) -> Bool {
  :relationship(nicknamed) = listed else return false
  joined.parts.all(part => hierarchy.is_character(part))
    or joined.parts.any(part => hierarchy.characters_named(part).any(named => {
      named is :character(character) and @has(character) and not nicknamed.members.has(character)
    }))
}
