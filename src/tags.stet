// Works out what a list of typed tags means. A tag that could mean several things, or nothing that
// the hierarchy has, becomes a doubt. It's never guessed at, and never dropped.
import ./hierarchy { Hierarchy }
import ./meaning { Meaning }
import ./names

pub data Tags { meanings: List<Meaning> = [], doubts: List<Doubt> = [] }

// `candidates` has what it could mean, and is empty if the hierarchy doesn't have it.
pub data Doubt { typed: Text, expected: Kind, candidates: List<Meaning> }

pub type Kind = fandom | theme | tag

// Reads the fandoms and other tags of a story or a request.
pub fn read(hierarchy: Hierarchy, fandoms: [Text], others: [Text]) -> Tags {
  var tags = Tags {}
  for typed in fandoms { tags.add(typed, :fandom, hierarchy.fandoms_named(typed)) }

  // An unclear fandom could be anyone's, so then no character is more likely than another.
  setting = Setting { fandoms: if tags.doubts.is_empty() { tags.meanings } else { [] } }
  for typed in others {
    tags.add(typed, :tag, setting.narrow(hierarchy.tags_named(typed)))
  }

  tags
}

// Reads a recipient's unwanted themes.
pub fn read_themes(hierarchy: Hierarchy, themes: [Text]) -> Tags {
  var tags = Tags {}
  for typed in themes { tags.add(typed, :theme, hierarchy.themes_named(typed)) }
  tags
}

fn Tags.add(edit self, typed: Str, expected: Kind, candidates: [Meaning]) {
  if candidates is [meaning] {
    @meanings.push_unique(meaning)
  } else if not names.is_blank(typed) {
    @doubts.push_unique(Doubt { typed, expected, candidates })
  }
}

// The fandoms that a story or a request is set in, which is none if that isn't known.
type Setting { fandoms: List<Meaning> }

// Leaves out the candidates from other fandoms, unless they all are.
fn Setting.narrow(self, candidates: [Meaning]) -> List<Meaning> {
  fitting = candidates.filter(meaning => @allows(meaning))
  if fitting.is_empty() { candidates } else { fitting }
}

fn Setting.allows(self, meaning: Meaning) -> Bool {
  match meaning {
    :character(character) => @fandoms.is_empty() or @fandoms.has(:fandom(character.fandom))
    :fandom(_) | :theme(_) => true
  }
}
