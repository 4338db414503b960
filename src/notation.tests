type Part = plain | accented | qualified | nested | unclosed | blank
type Parts = List<Part> where 2 <= it.size <= 4

table Part.typed(self) -> Str {
  :plain     => "Sam"
  :accented  => " Zoë"
  :qualified => "Sam (Fate/Stars & Dust)"
  :nested    => "Jo (Ark (A/B) & Co)"
  :unclosed  => "Sad :("
  :blank     => ""
}

test "a tag splits into the parts that were joined, in any order" (parts: Parts, bond: Bond) {
  typed: List<Text> = parts.map(part => part.typed())
  joined = split(typed.join(bond.sign))
  expect joined?.bond == bond
  expect joined.map(each => each.parts.sorted()) == typed.map(part => names.tidy(part)).sorted()
  expect split(typed.reversed().join(bond.sign)) == joined
}

test "any text can be split, and only a sign splits it" (typed: Text) {
  if split(typed) is some(joined) {
    expect joined.parts.size >= 2 and typed.contains(joined.bond.sign.trim())
  }
}
