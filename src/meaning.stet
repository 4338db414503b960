// What a tag stands for, however it was spelled. Everything here is identified by the main name
// that the moderator gave it.

pub type Meaning = fandom(Text) | character(Character) | relationship(Relationship) | theme(Text)

// Characters in different fandoms may have the same name.
pub data Character { name: Text, fandom: Text }

Character is Ordered

pub table Bond | sign: Str {
  romance      | "/"
  friendship   | " & "
}

// The members are always sorted, so two relationships are equal if they have the same bond between
// the same people.
pub type Relationship { pub readonly bond: Bond, pub readonly members: List<Character> }

pub fn Relationship.new(bond: Bond, members: [Character]) -> Relationship {
  Relationship { bond, members: members.sorted() }
}
