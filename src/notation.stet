// How a relationship is written: "Sam/Mira" is a romance, and "Sam & Mira" is a friendship.
import ./meaning { Bond }
import ./names

// A tag that's written like a relationship. It may still be something else, such as "Hurt/Comfort".
pub data Joined { bond: Bond, parts: List<Text> }

// Returns none if the tag has no sign between names. The parts are in the same order however the
// tag ordered them.
pub fn split(typed: Str) -> Joined? {
  split_at(typed, '/', :romance) else split_at(typed, '&', :friendship)
}

// Like `names.key`, but it also ignores the order of the parts, and the spaces around the signs.
pub fn tag_key(typed: Str) -> Text {
  joined = split(typed) else return names.key(typed)
  joined.parts.map(part => names.key(part)).join(joined.bond.sign)
}

// A sign in parentheses is part of a name, as in "Sam (Dungeons & Dragons)".
fn split_at(typed: Str, sign: Char, bond: Bond) -> Joined? {
  var parts = List<Text>(), part = "", depth = 0
  for c in typed.chars {
    if c == sign and depth == 0 {
      parts.push(replace(edit part, ""))
      continue
    }

    if c == '(' { depth += 1 } else if c == ')' and depth > 0 { depth -= 1 }
    part.push_char(c)
  }

  if parts.is_empty() { return none }
  parts.push(part)
  Joined { bond, parts: parts.map(each => names.tidy(each)).sorted_by(each => names.key(each)) }
}

expect split("Sam") is none and split("Sam (Fate/Stars & Dust)") is none
expect split("Sam / mira/Jo") == Joined { bond: :romance, parts: ["Jo", "mira", "Sam"] }
expect split("Sam (A/B)&Jo") == Joined { bond: :friendship, parts: ["Jo", "Sam (A/B)"] }
expect tag_key("Sam/Mira") == tag_key("MIRA / Sam") and tag_key("Sam/Mira") != tag_key("Sam & Mira")
