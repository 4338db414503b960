// Whether a nickname that the moderator lists could be taken for another relationship.
import graph
import ./hierarchy { Hierarchy }
import ./meaning { Character, Relationship }
import ./notation

// A synonym mustn't turn "Sam/Mira" into a friendship, a larger romance or "Jo/Mira".
pub fn misleads(hierarchy: Hierarchy, synonym: Str, relationship: Relationship) -> Bool {
  joined = notation.split(synonym) else return false
  named = names_among(hierarchy, joined.parts, relationship.members.map(member => member.fandom))
  if named.is_empty() { return false }

  joined.bond != relationship.bond
    or joined.parts.size != relationship.members.size
    or not name_one_each(hierarchy, named, relationship.members)
}

// Returns the parts of a nickname that are characters' names. If some part isn't one, only the
// casts of these fandoms count, so that a Pepper elsewhere doesn't rule out "Salt & Pepper".
fn names_among(hierarchy: Hierarchy, parts: [Text], fandoms: [Text]) -> List<Text> {
  if hierarchy.are_characters(parts) { return parts }
  parts.filter(part => hierarchy.characters_named(part).any(meaning => {
    meaning is :character(character) and fandoms.has(character.fandom)
  }))
}

// Whether each name can stand for a member of its own. Some names may fit several members.
fn name_one_each(hierarchy: Hierarchy, named: [Text], members: [Character]) -> Bool {
  var fits = List<(Int, Int)>()
  for name_at, name in named {
    found = hierarchy.characters_named(name)
    for member_at, member in members {
      if found.has(:character(member)) { fits.push((name_at, named.size + member_at)) }
    }
  }

  network = graph.Network.undirected(named.size + members.size, fits) else return false
  partners = network.maximum_matching()
  partners[..named.size].all(partner => partner is not none)
}
