type Part = plain | accented | qualified | nested | unclosed | blank
type Parts = List<Part> where 2 <= it.size <= 4

table Part.typed(self) -> Str {
  :plain     => "Sam"
  :accented  => " Zoë"
  :qualified => "Sam (Fate/Stars & Dust)"
  :nested    => "Jo (Ark (A/B) & Co)"
  :unclosed  => "Sad :("
  :blank     => ""
}

test "a tag splits into the parts that were joined, in any order" (parts: Parts, bond: Bond) {
  typed: List<Text> = parts.map(part => part.typed())
  joined = split(typed.join(bond.sign))
  expect joined?.bond == bond
  expect joined.map(each => each.parts.sorted())
    == typed.map(part => cleanup.single_spaced(part)).sorted()
  expect split(typed.reversed().join(bond.sign)) == joined
}

table Piece | typed: Str {
  letter    | "a"
  opening   | "("
  closing   | ")"
  slash     | "/"
  ampersand | "&"
}

type OddName = List<Piece> where 1 <= it.size <= 3
type OddNames = List<OddName> where 2 <= it.size <= 3

fn splits_back(typed: [Text], bond: Bond) -> Bool {
  split(typed.join(bond.sign)) is some(joined)
    and joined.bond == bond
    and joined.parts.sorted() == typed.sorted()
}

test "names that are found in one order are found in every order" (odd: OddNames, bond: Bond) {
  typed: List<Text> = odd.map(name => name.map(piece => piece.typed).join(""))
  for start in 0..typed.size {
    rotated = typed[start..] + typed[..start]
    expect splits_back(rotated, bond) == splits_back(typed, bond)
    expect splits_back(rotated.reversed(), bond) == splits_back(typed, bond)
  }
}

test "a name is joinable exactly if it splits back beside a name with the strays allowed" (
  odd: OddName,
  bond: Bond,
) {
  name = odd.map(piece => piece.typed).join("")
  expect is_joinable(name, bond, :either_kind) == splits_back([name, "a"], bond)
  expect is_joinable(name, bond, :only_closing) == splits_back([name, "a)"], bond)
  expect is_joinable(name, bond, :only_opening) == splits_back([name, "a("], bond)
}

test "any text can be split, and only a sign splits it" (typed: Text) {
  if split(typed) is some(joined) {
    expect joined.parts.size >= 2 and typed.contains(joined.bond.sign.trim())
  }
}
