// Which name is shown for a tag.
import ./cleanup
import ./hierarchy { Hierarchy, with_fandom }
import ./meaning { Bond, Character, Meaning, Relationship }
import ./notation { Strays }
import ./tags { Tags }

// Returns the name to show people. A character's has its fandom too, if the name alone is shared.
pub fn label(hierarchy: Hierarchy, meaning: Meaning) -> Text {
  match meaning {
    :fandom(name) => name
    // A fandom's or a character's name is cleaned up on loading, since it's sorted and joined to
    // others. A theme's is kept as typed, since the setup's errors and the claims use it that way.
    :theme(name) => cleanup.visible_words(name)
    :character(character) => qualified(hierarchy, character.name, character)
    :relationship(relationship) =>
      member_labels(hierarchy, relationship).join(relationship.bond.sign)
  }
}

fn qualified(hierarchy: Hierarchy, name: Str, character: Character) -> Text {
  if hierarchy.tags_named(name).size == 1 { name } else { with_fandom(name, character.fandom) }
}

// Returns the members' main names, with a synonym in place of each that would be misread.
fn member_labels(hierarchy: Hierarchy, relationship: Relationship) -> List<Text> {
  main_names = relationship.members.map(member => qualified(hierarchy, member.name, member))
  if notation.can_join(main_names, relationship.bond) { return main_names }

  // The names that have a sign are replaced first. If that isn't enough, so are those that have
  // one kind of stray parenthesis, and failing that the other.
  for strays in Strays.all {
    labels = with_synonyms(hierarchy, relationship, main_names, strays)
    if notation.can_join(labels, relationship.bond) { return labels }
  }

  main_names
}

// Replaces each main name that can't be joined, if its member has a synonym that can.
fn with_synonyms(
  hierarchy: Hierarchy,
  relationship: Relationship,
  main_names: [Text],
  strays: Strays,
) -> List<Text> {
  bond = relationship.bond
  var labels = copy main_names
  for at, member in relationship.members {
    if notation.is_joinable(labels[at], bond, strays) { continue }
    synonyms =
      clear_synonyms(hierarchy, member).filter(name => notation.is_joinable(name, bond, strays))
    use_first_that_works(hierarchy, edit labels, at, synonyms, bond)
  }

  labels
}

// Passes over a synonym that makes the whole tag a theme's name or a character's, unless it's the
// last.
fn use_first_that_works(
  hierarchy: Hierarchy,
  edit labels: List<Text>,
  at: Int,
  synonyms: [Text],
  bond: Bond,
) {
  for position, synonym in synonyms {
    labels[at] = synonym
    if position == synonyms.size - 1 { return }
    listed = hierarchy.tags_named(labels.join(bond.sign))
    if listed.all(meaning => meaning is :relationship(_)) { return }
  }
}

// Returns the synonyms that can only mean this character, once any shared one has their fandom.
fn clear_synonyms(hierarchy: Hierarchy, character: Character) -> List<Text> {
  hierarchy.synonyms_of(character)
    .map(synonym => qualified(hierarchy, synonym, character))
    .filter(name => hierarchy.characters_named(name) == [:character(character)])
}

// Returns the usual name for something that's missing, unless it would be misread once the writer
// has added the request's fandoms, or changed to them. Then it's the request's own spelling, which
// more fandoms can make unclear, but can't give another meaning.
pub fn name_to_add(hierarchy: Hierarchy, request: Tags, story: Tags, wanted: Meaning) -> Text {
  usual = label(hierarchy, wanted)
  if wanted is :fandom(_) { return usual }

  requested = request.fandoms()
  settings = [requested, requested + story.fandoms()]
  if not settings.any(fandoms => is_misread(hierarchy, fandoms, usual, wanted)) { return usual }

  typed = request.spelling_of(wanted) else panic("what's missing is one of the request's meanings")
  if wanted is :relationship(_) and notation.split(typed) is some(joined) {
    return joined.parts.join(joined.bond.sign)
  }

  typed
}

// Whether a tag in these fandoms would be taken for something else, or not be understood. One that
// has several meanings isn't, since the moderator is asked to choose.
fn is_misread(hierarchy: Hierarchy, fandoms: [Meaning], typed: Str, meant: Meaning) -> Bool {
  reading = tags.read_one(hierarchy, fandoms, typed)
  not reading.meanings.has(meant)
    and not reading.doubts.any(doubt => doubt.expected is :tag and not doubt.candidates.is_empty())
}

// Whether this name for what's wanted would be taken both among a story's fandoms and among its
// tags.
pub fn fits_both_lists(hierarchy: Hierarchy, name: Str, wanted: Meaning) -> Bool {
  not hierarchy.fandoms_named(name).is_empty()
    and (wanted is not :fandom(_) or could_be_tag(hierarchy, name))
}

// A relationship doesn't have to be listed, so long as its members are.
fn could_be_tag(hierarchy: Hierarchy, name: Str) -> Bool {
  not hierarchy.tags_named(name).is_empty()
    or (notation.split(name) is some(joined) and hierarchy.are_characters(joined.parts))
}
