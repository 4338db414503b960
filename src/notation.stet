// How a relationship is written: "Sam/Mira" is a romance, and "Sam & Mira" is a friendship.
import ./cleanup
import ./meaning { Bond }
import ./names

// A tag that's written like a relationship. It may still be something else, such as "Hurt/Comfort".
pub data Joined { bond: Bond, parts: List<Text> }

// Returns none if the tag has no sign between names. The parts are in the same order however the
// tag ordered them.
pub fn split(typed: Str) -> Joined? {
  split_at(typed, '/', :romance) else split_at(typed, '&', :friendship)
}

// Like `names.key`, but it also ignores the order of the parts, and the spaces around the signs.
pub fn tag_key(typed: Str) -> Text {
  joined = split(typed) else return names.key(typed)
  joined.parts.map(part => names.key(part)).join(joined.bond.sign)
}

// Whether a tag that joins these names would be split into just them again.
pub fn can_join(parts: [Text], bond: Bond) -> Bool {
  split(parts.join(bond.sign)) is some(joined)
    and joined.bond == bond
    and joined.parts.sorted() == parts.map(part => cleanup.single_spaced(part)).sorted()
}

// Which parentheses without a partner a name may have. A stray ( is only misread beside a stray ),
// so no name may have both.
pub type Strays = either_kind | only_closing | only_opening

// Whether the name has no sign that would split it in this bond, and no strays but those allowed.
pub fn is_joinable(name: Str, bond: Bond, allowed: Strays) -> Bool {
  Marks { signs, has_stray_opening, has_stray_closing } = find_marks(name, '/')
  if not signs.is_empty() { return false }
  if bond is :friendship and not find_marks(name, '&').signs.is_empty() { return false }

  match allowed {
    :either_kind => not (has_stray_opening and has_stray_closing)
    :only_closing => not has_stray_opening
    :only_opening => not has_stray_closing
  }
}

fn split_at(typed: Str, sign: u8, bond: Bond) -> Joined? {
  if not typed.has(sign) { return none }  // Most tags have none, and this is quicker.
  marks = find_marks(typed, sign)
  if marks.signs.is_empty() { return none }

  // With both kinds of stray there's no split at all, since in another order the two would pair up.
  if marks.has_stray_opening and marks.has_stray_closing { return none }

  var parts = List<Text>(), start = 0
  for cut in marks.signs {
    parts.push(cleanup.single_spaced(typed[start..cut]))
    start = cut + 1
  }

  parts.push(cleanup.single_spaced(typed[start..]))
  Joined { bond, parts: parts.sorted_by(each => names.key(each)) }
}

// Where a text has a sign, and whether it has parentheses without a partner.
data Marks { signs: List<Int>, has_stray_opening: Bool, has_stray_closing: Bool }

// A sign in parentheses is part of a name, as in "Sam (Dungeons & Dragons)". One that's never
// closed hides nothing, or it would matter whether the name that has it came first or last.
fn find_marks(typed: Str, sign: u8) -> Marks {
  var found = List<Int>(), found_before_opening = List<Size>(), has_stray_closing = false
  for at, byte in typed.bytes {
    if byte == sign {
      found.push(at)
    } else if byte == '(' {
      found_before_opening.push(found.size)
    } else if byte == ')' {
      match found_before_opening.pop() {
        some(count) => found.truncate(count)
        none => has_stray_closing = true
      }
    }
  }

  Marks { signs: found, has_stray_opening: not found_before_opening.is_empty(), has_stray_closing }
}

expect split("Sam") is none and split("Sam (Fate/Stars & Dust)") is none
expect split("Sam / mira/Jo") == Joined { bond: :romance, parts: ["Jo", "mira", "Sam"] }
expect split("Sam (A/B)&Jo") == Joined { bond: :friendship, parts: ["Jo", "Sam (A/B)"] }
expect tag_key("Sam/Mira") == tag_key("MIRA / Sam") and tag_key("Sam/Mira") != tag_key("Sam & Mira")
expect split("Sad :(/Jo (A/B)") == Joined { bond: :romance, parts: ["Jo (A/B)", "Sad :("] }
expect split("Happy :)/Jo") == Joined { bond: :romance, parts: ["Happy :)", "Jo"] }
expect split("Happy :)/Sad :(") is none
expect can_join(["Jo", "Salt & Pepper"], :romance) and not can_join(["Jo", "A/B"], :friendship)
