// Works out what a list of typed tags means. A tag that could mean several things, or nothing that
// the hierarchy has, becomes a doubt. It's never guessed at, and never dropped.
import ./hierarchy { Hierarchy }
import ./meaning { Bond, Character, Meaning, Relationship }
import ./names
import ./notation

// `spellings` has the way that each of the meanings was first typed, in the same order. It's empty
// for a list of dislikes, since no note asks for one.
pub data Tags { meanings: List<Meaning> = [], spellings: List<Text> = [], doubts: List<Doubt> = [] }

// `candidates` has what it could mean, and is empty if the hierarchy doesn't have it. If
// `or_bond` is set, it could also mean that bond between the characters whose names it joins.
pub data Doubt { typed: Text, expected: Kind, candidates: List<Meaning>, or_bond: Bond? = none }

pub type Kind = fandom | character | tag

// Reads the fandoms and other tags of a story or a request.
pub fn read(hierarchy: Hierarchy, fandoms: [Text], others: [Text]) -> Tags {
  claim every typed in fandoms { result.accounts_for(typed, hierarchy.fandoms_named(typed)) }
  claim every typed in others { result.accounts_for_tag(hierarchy, typed) }
  claim every meaning in result.meanings { comes_from(hierarchy, fandoms, others, meaning) }
  claim result.spellings.size == result.meanings.size
  claim every typed in result.spellings { fandoms.has(typed) or others.has(typed) }

  // Whatever else is listed under its spelling, a relationship within the cast is never missed.
  claim every typed in others {
    if notation.split(typed) is some(joined)
        and every part in joined.parts { is_in_cast(hierarchy, fandoms, part) } {
      result.doubts_about(typed) or result.accounts_for_relationship(hierarchy, joined)
    }
  }

  var tags = Tags {}
  for at, typed in fandoms {
    invariant every done in fandoms[..at] { tags.accounts_for(done, hierarchy.fandoms_named(done)) }

    tags.add(typed, :fandom, hierarchy.fandoms_named(typed))
    tags.keep_spelling(typed)
  }

  // An unclear fandom could be anyone's, so then no character is more likely than another.
  setting = Setting { fandoms: if tags.doubts.is_empty() { tags.meanings } else { [] } }

  for at, typed in others {
    invariant every done in others[..at] { tags.accounts_for_tag(hierarchy, done) }
    invariant every done in others[..at] { tags.misses_no_relationship(hierarchy, setting, done) }

    tags.add_tag(hierarchy, setting, typed)
    tags.keep_spelling(typed)
  }

  tags
}

// Reads a list of dislikes that binds these requests. Their fandoms together settle shared names,
// unless one of the requests could be set anywhere.
pub fn read_unwanted(hierarchy: Hierarchy, requests: [Tags], entries: [Text]) -> Tags {
  claim every typed in entries { result.accounts_for_tag(hierarchy, typed) }
  claim every meaning in result.meanings {
    any typed in entries { can_mean(hierarchy, typed, meaning) }
  }

  is_settled = requests.all(request => request.has_clear_setting())
  setting = Setting {
    fandoms: if is_settled { requests.flat_map(request => request.fandoms()) } else { [] },
  }

  var tags = Tags {}
  for typed in entries { tags.add_tag(hierarchy, setting, typed) }

  tags
}

// Reads one tag as a story in these fandoms would have it.
pub fn read_one(hierarchy: Hierarchy, fandoms: [Meaning], typed: Str) -> Tags {
  var tags = Tags {}
  tags.add_tag(hierarchy, Setting { fandoms }, typed)
  tags
}

pub fn Tags.is_empty(self) -> Bool { @meanings.is_empty() and @doubts.is_empty() }
pub fn Tags.fandoms(self) -> List<Meaning> { @meanings.filter(meaning => meaning is :fandom(_)) }

pub fn Tags.spelling_of(self, meaning: Meaning) -> Str? {
  @spellings.get(try @meanings.find(meaning))
}

// Keeps the spelling of the tag that was just read, if it added a meaning.
fn Tags.keep_spelling(edit self, typed: Str) {
  if @spellings.size < @meanings.size { @spellings.push(typed) }
}

fn Tags.has_clear_setting(self) -> Bool {
  not @fandoms().is_empty() and not @doubts.any(doubt => doubt.expected is :fandom)
}

fn Tags.add_tag(edit self, hierarchy: Hierarchy, setting: Setting, typed: Str) {
  claim @includes(old self) and @accounts_for_tag(hierarchy, typed)
  claim @misses_no_relationship(hierarchy, setting, typed)
  claim @adds_at_most_one_to(old self)
  claim every meaning in @meanings {
    (old @meanings).has(meaning) or can_mean(hierarchy, typed, meaning)
  }

  candidates = setting.narrow(hierarchy.tags_named(typed))
  joined = notation.split(typed) else return @add(typed, :tag, candidates)
  match setting.choose_reading(hierarchy, joined, candidates) {
    :as_listed => @add(typed, :tag, candidates)
    :as_names => @add_relationship(hierarchy, setting, joined)
    :either =>
      @doubts.push_unique(Doubt { typed, expected: :tag, candidates, or_bond: joined.bond })
  }
}

// If any member is unclear, so is the relationship, and only the doubts are added.
fn Tags.add_relationship(
  edit self,
  hierarchy: Hierarchy,
  setting: Setting,
  joined: notation.Joined,
) {
  claim @includes(old self)
  claim @accounts_for_relationship(hierarchy, joined)
  claim @adds_at_most_one_to(old self)
  claim every meaning in @meanings {
    (old @meanings).has(meaning) or spells_out(hierarchy, joined, meaning)
  }

  choices = setting.narrow_members(hierarchy, joined.parts)
  var members = List<Character>()
  for at, typed in joined.parts {
    invariant if members.size == at {
      every i in 0..at { choices[i] == [:character(members[i])] }
    } else {
      any doubt in @doubts { joined.parts.has(doubt.typed) }
    }

    candidates = choices[at]
    if candidates is [:character(member)] {
      members.push(member)
    } else {
      @doubts.push_unique(Doubt { typed, expected: :character, candidates })
    }
  }

  if members.size == joined.parts.size {
    @meanings.push_unique(:relationship(Relationship(joined.bond, members)))
  }
}

fn Tags.add(edit self, typed: Str, expected: Kind, candidates: [Meaning]) {
  claim @includes(old self) and @accounts_for(typed, candidates)
  claim @adds_at_most_one_to(old self)
  claim every meaning in @meanings { (old @meanings).has(meaning) or candidates == [meaning] }

  if candidates is [meaning] {
    @meanings.push_unique(meaning)
  } else if not names.is_blank(typed) {
    @doubts.push_unique(Doubt { typed, expected, candidates })
  }
}

// The fandoms that a story or a request is set in, which is none if that isn't known.
type Setting { fandoms: List<Meaning> }

// Leaves out the candidates from other fandoms, unless they all are.
fn Setting.narrow(self, candidates: [Meaning]) -> List<Meaning> {
  claim every meaning in result { candidates.has(meaning) }
  claim every meaning in candidates {
    if meaning is :theme(_) { result.has(meaning) }
  }

  fitting = candidates.filter(meaning => @allows(meaning))
  if fitting.is_empty() { candidates } else { fitting }
}

fn Setting.allows(self, meaning: Meaning) -> Bool {
  match meaning {
    :character(character) => @has(character)
    :relationship(relationship) => relationship.members.all(member => @has(member))
    :fandom(_) | :theme(_) => true
  }
}

fn Setting.has(self, character: Character) -> Bool {
  @fandoms.is_empty() or @fandoms.has(:fandom(character.fandom))
}

// Returns who each of a relationship's names could mean. If a member is visiting from another
// fandom, a namesake from there is as likely as one from this setting.
fn Setting.narrow_members(self, hierarchy: Hierarchy, parts: [Text]) -> List<List<Meaning>> {
  claim result.size == parts.size
  claim every at, choices in result {
    every choice in choices { hierarchy.characters_named(parts[at]).has(choice) }
  }

  claim every at, part in parts {
    every named in hierarchy.characters_named(part) {
      if any choices in result {
        any choice in choices { are_castmates(choice, named) }
      } {
        result[at].has(named)
      }
    }
  }

  narrowed = parts.map(part => @narrow(hierarchy.characters_named(part)))
  if narrowed.all(choices => choices.all(choice => @allows(choice))) { return narrowed }

  homes = Set.of(narrowed.flat_map(choices => choices.map(choice => home_of(choice))))
  parts.map(part => hierarchy.characters_named(part).filter(named => homes.has(home_of(named))))
}

fn home_of(meaning: Meaning) -> Text? {
  if meaning is :character(character) { character.fandom } else { none }
}

// A tag that has a / or an & means what's listed under its whole spelling, or the relationship
// between the characters that it names. If it could be either, the moderator is asked.
type Reading = as_listed | as_names | either

// `listed` is what the hierarchy has under the whole spelling, narrowed to this setting.
fn Setting.choose_reading(
  self,
  hierarchy: Hierarchy,
  joined: notation.Joined,
  listed: [Meaning],
) -> Reading {
  // It names nobody, as with "Hurt/Comfort".
  if not joined.parts.any(part => hierarchy.is_character(part)) { return :as_listed }

  // It isn't listed at all, or only as a nickname that its names overrule.
  if listed.all(meaning => @overrules_nickname(hierarchy, joined, meaning)) { return :as_names }

  // It names people from this setting. Only a theme, or a character from here, is as likely.
  if @has_all_named(hierarchy, joined) {
    has_rival = listed.any(meaning => meaning is not :relationship(_) and @allows(meaning))
    return if has_rival { :either } else { :as_names }
  }

  // Its names don't fit this setting. They only count if all are known, and nothing listed fits.
  if listed.any(meaning => @allows(meaning)) { return :as_listed }
  if hierarchy.are_characters(joined.parts) { :either } else { :as_listed }
}

// Whether what's listed is a nickname that's made of names alone, or that has a name that could
// mean someone else in this setting.
fn Setting.overrules_nickname(
  self,
  hierarchy: Hierarchy,
  joined: notation.Joined,
  listed: Meaning,
) -> Bool {
  :relationship(nicknamed) = listed else return false
  hierarchy.are_characters(joined.parts)
    or joined.parts.any(part => hierarchy.characters_named(part).any(named => {
      named is :character(character) and @has(character) and not nicknamed.members.has(character)
    }))
}

fn Setting.has_all_named(self, hierarchy: Hierarchy, joined: notation.Joined) -> Bool {
  joined.parts.all(part => hierarchy.characters_named(part).any(named => @allows(named)))
}

// The terms of the claims.

// A tag that isn't blank became a doubt, or else the only thing that it can mean.
pub spec fn Tags.accounts_for(self, typed: Str, candidates: [Meaning]) -> Bool {
  names.is_blank(typed)
    or @doubts_about(typed)
    or (candidates is [meaning] and @meanings.has(meaning))
}

// A tag that isn't blank became a doubt, or else something that it can mean. If it can mean a
// theme, nothing else is chosen.
pub spec fn Tags.accounts_for_tag(self, hierarchy: Hierarchy, typed: Str) -> Bool {
  names.is_blank(typed)
    or @doubts_about(typed)
    or (notation.split(typed) is some(joined)
      and any doubt in @doubts { joined.parts.has(doubt.typed) })
    or any meaning in @meanings {
      can_mean(hierarchy, typed, meaning) and every other in hierarchy.tags_named(typed) {
        other is not :theme(_) or other == meaning
      }
    }
}

// The relationship that the names spell out was read, or else one of them became a doubt.
spec fn Tags.accounts_for_relationship(
  self,
  hierarchy: Hierarchy,
  joined: notation.Joined,
) -> Bool {
  (any doubt in @doubts { joined.parts.has(doubt.typed) })
    or any meaning in @meanings { spells_out(hierarchy, joined, meaning) }
}

spec fn Tags.misses_no_relationship(
  self,
  hierarchy: Hierarchy,
  setting: Setting,
  typed: Str,
) -> Bool {
  if notation.split(typed) is some(joined) and every part in joined.parts {
    any named in hierarchy.characters_named(part) { setting.allows(named) }
  } {
    @doubts_about(typed) or @accounts_for_relationship(hierarchy, joined)
  }
}

// Whether a character in one of these fandoms has this name.
spec fn is_in_cast(hierarchy: Hierarchy, fandoms: [Text], name: Str) -> Bool {
  any typed in fandoms {
    not names.is_blank(typed) and any named in hierarchy.characters_named(name) {
      named is :character(character)
        and hierarchy.fandoms_named(typed).has(:fandom(character.fandom))
    }
  }
}

spec fn are_castmates(one: Meaning, other: Meaning) -> Bool {
  one is :character(first) and other is :character(second) and first.fandom == second.fandom
}

spec fn Tags.doubts_about(self, typed: Str) -> Bool {
  any doubt in @doubts { doubt.typed == typed }
}

spec fn Tags.includes(self, other: Tags) -> Bool {
  every meaning in other.meanings { @meanings.has(meaning) }
    and every doubt in other.doubts { @doubts.has(doubt) }
}

spec fn Tags.adds_at_most_one_to(self, before: Tags) -> Bool {
  0 <= @meanings.size - before.meanings.size <= 1 and @spellings == before.spellings
}

pub spec fn comes_from(
  hierarchy: Hierarchy,
  fandoms: [Text],
  others: [Text],
  meaning: Meaning,
) -> Bool {
  any typed in fandoms { hierarchy.fandoms_named(typed).has(meaning) }
    or any typed in others { can_mean(hierarchy, typed, meaning) }
}

// A tag means something that's listed under its spelling. But if it joins characters' names, the
// only relationship that it can mean is the one that it spells out, whatever nicknames there are.
pub spec fn can_mean(hierarchy: Hierarchy, typed: Str, meaning: Meaning) -> Bool {
  if meaning is :relationship(_)
      and notation.split(typed) is some(joined)
      and every part in joined.parts { hierarchy.characters_named(part).size > 0 } {
    spells_out(hierarchy, joined, meaning)
  } else {
    hierarchy.tags_named(typed).has(meaning)
  }
}

// The relationship has the tag's bond and size, each name is a member's, and each member is named.
// Nobody is passed over who has one of the names, and comes from the same fandom as a member.
pub spec fn spells_out(hierarchy: Hierarchy, joined: notation.Joined, meaning: Meaning) -> Bool {
  meaning is :relationship(relationship)
    and relationship.bond == joined.bond
    and relationship.members.size == joined.parts.size
    and every part in joined.parts {
      any member in relationship.members {
        hierarchy.characters_named(part).has(:character(member))
      }
    }
    and every member in relationship.members {
      any part in joined.parts { hierarchy.characters_named(part).has(:character(member)) }
    }
    and every part in joined.parts {
      every named in hierarchy.characters_named(part) {
        if named is :character(namesake)
            and any member in relationship.members { member.fandom == namesake.fandom } {
          relationship.members.has(namesake)
        }
      }
    }
}
