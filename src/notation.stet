// How a relationship is written: "Sam/Mira" is a romance, and "Sam & Mira" is a friendship.
import ./cleanup
import ./meaning { Bond }
import ./names

// A tag that's written like a relationship. It may still be something else, such as "Hurt/Comfort".
pub data Joined { bond: Bond, parts: List<Text> }

// Returns none if the tag has no sign between names. The parts are in the same order however the
// tag ordered them.
pub fn split(typed: Str) -> Joined? {
  split_at(typed, '/', :romance) else split_at(typed, '&', :friendship)
}

// Like `names.key`, but it also ignores the order of the parts, and the spaces around the signs.
pub fn tag_key(typed: Str) -> Text {
  joined = split(typed) else return names.key(typed)
  joined.parts.map(part => names.key(part)).join(joined.bond.sign)
}

// Whether a tag that joins these names would be split into just them again.
pub fn can_join(parts: [Text], bond: Bond) -> Bool {
  split(parts.join(bond.sign)) is some(joined)
    and joined.bond == bond
    and joined.parts.sorted() == parts.map(part => cleanup.single_spaced(part)).sorted()
}

fn split_at(typed: Str, sign: u8, bond: Bond) -> Joined? {
  cuts = find_signs(typed, sign)
  if cuts.is_empty() { return none }

  var parts = List<Text>(), start = 0
  for cut in cuts {
    parts.push(cleanup.single_spaced(typed[start..cut]))
    start = cut + 1
  }

  parts.push(cleanup.single_spaced(typed[start..]))
  Joined { bond, parts: parts.sorted_by(each => names.key(each)) }
}

// A sign in parentheses is part of a name, as in "Sam (Dungeons & Dragons)". One that's never
// closed hides nothing, or it would matter whether the name that has it came first or last. With
// a stray ) as well, there's no split at all, since in another order the two would pair up.
fn find_signs(typed: Str, sign: u8) -> List<Int> {
  var found = List<Int>(), found_before_opening = List<Size>(), has_stray_closing = false
  for at, byte in typed.bytes {
    if byte == sign {
      found.push(at)
    } else if byte == '(' {
      found_before_opening.push(found.size)
    } else if byte == ')' {
      match found_before_opening.pop() {
        some(count) => found.truncate(count)
        none => has_stray_closing = true
      }
    }
  }

  if has_stray_closing and not found_before_opening.is_empty() { [] } else { found }
}

expect split("Sam") is none and split("Sam (Fate/Stars & Dust)") is none
expect split("Sam / mira/Jo") == Joined { bond: :romance, parts: ["Jo", "mira", "Sam"] }
expect split("Sam (A/B)&Jo") == Joined { bond: :friendship, parts: ["Jo", "Sam (A/B)"] }
expect tag_key("Sam/Mira") == tag_key("MIRA / Sam") and tag_key("Sam/Mira") != tag_key("Sam & Mira")
expect split("Sad :(/Jo (A/B)") == Joined { bond: :romance, parts: ["Jo (A/B)", "Sad :("] }
expect split("Happy :)/Jo") == Joined { bond: :romance, parts: ["Happy :)", "Jo"] }
expect split("Happy :)/Sad :(") is none
expect can_join(["Jo", "Salt & Pepper"], :romance) and not can_join(["Jo", "A/B"], :friendship)
