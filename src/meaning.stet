// What a tag stands for, however it was spelled. Everything here is identified by the main name
// that the moderator gave it. A fandom's or a character's has lost any extra spaces, since it's
// sorted, and joined to other names.

pub type Meaning = fandom(Text) | character(Character) | relationship(Relationship) | theme(Text)

// Characters in different fandoms may have the same name.
pub data Character { name: Text, fandom: Text }

Character is Ordered

pub table Bond | sign: Str {
  romance      | "/"
  friendship   | " & "
}

// The members are always sorted, so two relationships are equal if they have the same bond between
// the same people.
pub type Relationship { pub readonly bond: Bond, pub readonly members: List<Character> }

pub fn Relationship.new(bond: Bond, members: [Character]) -> Relationship {
  Relationship { bond, members: members.sorted() }
}

// Whether a dislike rules out any of what's `present`, which is all that some tags imply. A larger
// relationship doesn't imply a smaller one, since it can't fill a request for it.
pub fn Meaning.excludes_any(self, present: Set<Meaning>) -> Bool {
  claim result == any meaning: Meaning { present.has(meaning) and @covers(meaning) }

  :relationship(unwanted) = self else return present.has(self)
  present.any(meaning => meaning is :relationship(tagged) and unwanted.is_within(tagged))
}

// Someone who's in this relationship twice has to be in the other twice.
fn Relationship.is_within(self, other: Relationship) -> Bool {
  @bond == other.bond and @members.all(member => {
    @members.count(each => each == member) <= other.members.count(each => each == member)
  })
}

// A dislike covers itself. A relationship also covers any of its bond that has all its people.
pub spec fn Meaning.covers(self, other: Meaning) -> Bool {
  match (self, other) {
    (:relationship(small), :relationship(large)) => {
      small.bond == large.bond and every member in small.members {
        small.members.count(each => each == member) <= large.members.count(each => each == member)
      }
    }
    else => self == other
  }
}

// The order of the characters changes nothing, while the bond and who's in it always do.
pub proof fn only_bond_and_members_count(
  bond: Bond,
  members: [Character],
  other_bond: Bond,
  others: [Character],
) {
  claim (Relationship(bond, members) == Relationship(other_bond, others))
    == (bond == other_bond and is_permutation(members, others))
}
