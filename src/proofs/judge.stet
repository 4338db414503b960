// The proof of rule 6: a verdict that an unclear tag could change is never "accept" or "revise".
part of judge

// Whether `after` is what `before` could become as its unclear tags are cleared up. Each of them
// may turn into any number of meanings of its kind, turn out to be nothing, or stay unclear.
spec fn clears_up(before: Tags, after: Tags) -> Bool {
  every meaning in before.meanings { after.meanings.has(meaning) }
    and every meaning in after.meanings {
      before.meanings.has(meaning) or could_turn_into(before.doubts, meaning)
    }
    and every doubt in after.doubts {
      any earlier in before.doubts { (earlier.expected is :fandom) == (doubt.expected is :fandom) }
    }
}

spec fn clears_up_wishes(before: Wishes, after: Wishes) -> Bool {
  clears_up(before.unwanted, after.unwanted)
    and after.requests.size == before.requests.size
    and every at in 0..before.requests.size {
      clears_up(before.requests[at].wanted, after.requests[at].wanted)
        and clears_up(before.requests[at].unwanted, after.requests[at].unwanted)
    }
}

// Unless the moderator is asked, the verdict stands whatever the unclear tags on the story, in the
// requests and among the dislikes turn out to mean.
pub proof fn no_verdict_is_a_guess(
  hierarchy: Hierarchy,
  min_words: Size,
  wishes: Wishes,
  gift: Gift,
  clearer_wishes: Wishes,
  clearer_gift: Gift,
) {
  require clears_up_wishes(wishes, clearer_wishes)
  require clears_up(gift.tags, clearer_gift.tags), clearer_gift.words == gift.words

  require can_be_followed(hierarchy, wishes.requests)
  require can_be_followed(hierarchy, clearer_wishes.requests)
  claim if examine(hierarchy, min_words, wishes, gift).verdict() is not :ask_moderator {
    examine(hierarchy, min_words, clearer_wishes, clearer_gift).verdict()
      == examine(hierarchy, min_words, wishes, gift).verdict()
  }

  if hierarchy.implied_by(gift.tags.meanings) returns present
      and hierarchy.implied_by(clearer_gift.tags.meanings) returns later {
    only_doubts_add(hierarchy, gift.tags.meanings, [], clearer_gift.tags.meanings)
    only_doubts_add(hierarchy, clearer_gift.tags.meanings, gift.tags.doubts, gift.tags.meanings)
    before = Contents { certain: present, doubts: gift.tags.doubts }
    after = Contents { certain: later, doubts: clearer_gift.tags.doubts }

    // This is all that the two lemmas need to know about the story.
    prove grows_into(before, after)
    acceptance_stands(before, wishes, after, clearer_wishes)
    faults_stand(hierarchy, before, wishes, after, clearer_wishes)
  }
}

// The proof covers the calls that return, so it supposes that of the search from each request too.
spec fn can_be_followed(hierarchy: Hierarchy, requests: [Wish]) -> Bool {
  every request in requests { hierarchy.implied_by(request.wanted.meanings) returns _ }
}

// Nothing that the story certainly had is lost, and nothing that it couldn't have becomes possible.
spec fn grows_into(before: Contents, after: Contents) -> Bool {
  every meaning: Meaning {
    if before.certain.has(meaning) { after.certain.has(meaning) }
  }
    and every meaning: Meaning {
      if after.certain.has(meaning) or could_turn_into(after.doubts, meaning) {
        before.certain.has(meaning) or could_turn_into(before.doubts, meaning)
      }
    }
    and (before.doubts.size > 0 or after.doubts.size == 0)
}

proof fn acceptance_stands(before: Contents, wishes: Wishes, after: Contents, clearer: Wishes) {
  require grows_into(before, after), clears_up_wishes(wishes, clearer)
  claim if is_free_of(before.certain, before.doubts, wishes.unwanted) {
    is_free_of(after.certain, after.doubts, clearer.unwanted)
  }

  claim if any request in wishes.requests { satisfies(before.certain, before.doubts, request) } {
    any request in clearer.requests { satisfies(after.certain, after.doubts, request) }
  }
}

proof fn faults_stand(
  hierarchy: Hierarchy,
  before: Contents,
  wishes: Wishes,
  after: Contents,
  clearer: Wishes,
) {
  require grows_into(before, after), clears_up_wishes(wishes, clearer)
  require can_be_followed(hierarchy, wishes.requests), can_be_followed(hierarchy, clearer.requests)
  claim if misses_every_request(hierarchy, before.certain, before.doubts, wishes.requests) {
    misses_every_request(hierarchy, after.certain, after.doubts, clearer.requests)
  }

  claim if has_unasked_dislike(hierarchy, before.certain, before.doubts, wishes) {
    has_unasked_dislike(hierarchy, after.certain, after.doubts, clearer)
  }

  prove every at in 0..wishes.requests.size {
    if wishes.requests[at].wanted.doubts.size == 0 {
      clearer.requests[at].wanted.doubts.size == 0 and every meaning: Meaning {
        if hierarchy.implied_by(clearer.requests[at].wanted.meanings).has(meaning) {
          hierarchy.implied_by(wishes.requests[at].wanted.meanings).has(meaning)
        }
      }
    }
  } by {
    only_doubts_add(
      hierarchy,
      clearer.requests[at].wanted.meanings,
      [],
      wishes.requests[at].wanted.meanings,
    )
  }
}

// If `meanings` only goes beyond `known` by what the doubts could be, so does all that it implies.
proof fn only_doubts_add(
  hierarchy: Hierarchy,
  meanings: [Meaning],
  doubts: [Doubt],
  known: [Meaning],
) {
  require hierarchy.implied_by(meanings) returns _, hierarchy.implied_by(known) returns _
  require every meaning in meanings { known.has(meaning) or could_turn_into(doubts, meaning) }
  claim every meaning: Meaning {
    if hierarchy.implied_by(meanings).has(meaning) {
      hierarchy.implied_by(known).has(meaning) or could_turn_into(doubts, meaning)
    }
  }

  implied = hierarchy.implied_by(meanings).keys()
  certain = hierarchy.implied_by(known)
  prove every at in 0..implied.size {
    certain.has(implied[at]) or could_turn_into(doubts, implied[at])
  }
}
