// What a tag stands for, however it was spelled. Everything here is identified by the main name
// that the moderator gave it.

pub type Meaning = fandom(Text) | character(Character) | relationship(Relationship) | theme(Text)

// Characters in different fandoms may have the same name.
pub data Character { name: Text, fandom: Text }

Character is Ordered

pub table Bond | sign: Str {
  romance      | "/"
  friendship   | " & "
}

// The members are always sorted, so two relationships are equal if they have the same bond between
// the same people.
pub type Relationship { pub readonly bond: Bond, pub readonly members: List<Character> }

pub fn Relationship.new(bond: Bond, members: [Character]) -> Relationship {
  Relationship { bond, members: members.sorted() }
}

// The order of the characters changes nothing, while the bond and who's in it always do.
pub proof fn only_bond_and_members_count(
  bond: Bond,
  members: [Character],
  other_bond: Bond,
  others: [Character],
) {
  claim (Relationship(bond, members) == Relationship(other_bond, others))
    == (bond == other_bond and is_permutation(members, others))
}
