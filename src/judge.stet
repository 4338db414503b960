// Decides whether a gift suits its recipient, once everyone's tags have been read.
part questions, proofs/judge

import ./hierarchy { Hierarchy }
import ./meaning { Character, Meaning, Relationship }
import ./tags { Doubt, Tags }

pub data Gift { words: Size, tags: Tags }
pub data Wishes { requests: List<Wish>, unwanted: Tags }

// One request, and the dislikes that bind it alone.
pub data Wish { wanted: Tags, unwanted: Tags }

// `filled` is the position of the first request that the gift certainly fills, and whose own list
// it certainly passes.
pub data Findings { filled: Size?, faults: List<Fault>, questions: List<Question> }

// What the writer has to change, whatever the unclear tags turn out to mean.
pub type Fault =
  | too_short(words: Size, min_words: Size)
  | unwanted(dislike: Meaning)
  | unfilled(shortfalls: List<Shortfall>)

// What keeps a story from filling one request.
pub data Shortfall { missing: List<Meaning>, barred_by: List<Meaning> }

// What only the moderator can settle.
pub type Question =
  | story_tag(Doubt)
  | request_tag(request: Size, Doubt)
  | unwanted_tag(Doubt)
  | unwanted_in_request(request: Size, Doubt)
  | requested_and_unwanted(dislike: Meaning)
  | perhaps_requested(dislike: Meaning)
  | no_requests

pub type Verdict = accept | revise | ask_moderator

// Returns the position of the request that the gift is accepted for, or none if it isn't accepted.
pub fn Findings.accepted_for(self) -> Size? {
  if @is_clean() { @filled } else { none }
}

fn Findings.is_clean(self) -> Bool { @faults.is_empty() and @questions.is_empty() }

pub fn Findings.verdict(self) -> Verdict {
  if @accepted_for() is not none { return :accept }
  if @faults.is_empty() { :ask_moderator } else { :revise }
}

pub fn examine(hierarchy: Hierarchy, min_words: Size, wishes: Wishes, gift: Gift) -> Findings {
  spec present = hierarchy.implied_by(gift.tags.meanings)
  claim hierarchy.implied_by(gift.tags.meanings) returns _  // so that callers can use the rest
  claim (result.verdict() is :accept)
    == (gift.words >= min_words
      and is_free_of(present, gift.tags.doubts, wishes.unwanted)
      and any request in wishes.requests { satisfies(present, gift.tags.doubts, request) })
  claim (result.verdict() is :revise)
    == (gift.words < min_words
      or misses_every_request(hierarchy, present, gift.tags.doubts, wishes.requests)
      or has_unasked_dislike(hierarchy, present, gift.tags.doubts, wishes))
  claim if result.verdict() is :ask_moderator { result.questions.size > 0 }
  claim if result.accepted_for() is some(at) {
    at < wishes.requests.size
      and satisfies(present, gift.tags.doubts, wishes.requests[at])
      and every earlier in 0..at {
        not satisfies(present, gift.tags.doubts, wishes.requests[earlier])
      }
  }

  contents = Contents {
    certain: hierarchy.implied_by(gift.tags.meanings),
    doubts: gift.tags.doubts,
  }

  filled = wishes.requests.find_where(request => {
    contents.fills(request.wanted) and contents.passes(request.unwanted)
  })

  clashes = contents.clashes_with_recipient(hierarchy, wishes)
  var faults = List<Fault>()
  if gift.words < min_words { faults.push(:too_short(gift.words, min_words)) }
  faults.append(clashes.filter_map(clash => clash.fault()))

  // No request's list matters to a story that fills one, and is accepted or sent back as it stands.
  is_decided = filled is not none and (not faults.is_empty() or contents.passes(wishes.unwanted))
  open = if is_decided { [] } else { contents.open_requests(hierarchy, wishes.requests) }

  if filled is none and open.is_empty() and not wishes.requests.is_empty() {
    faults.push(:unfilled(wishes.requests.map(request => contents.shortfall(hierarchy, request))))
  }

  standing = Standing { is_filled: filled is not none, clashes, open }
  Findings { filled, faults, questions: standing.questions(hierarchy, wishes, contents) }
}

// An entry in a list of dislikes that excludes something on the story.
data Clash { dislike: Meaning, excuse: Excuse? }

// The writer can't be blamed for something that a request calls for, or may turn out to.
type Excuse = called_for | unclear_request

fn Clash.fault(self) -> Fault? {
  if @excuse is none { :unwanted(@dislike) } else { none }
}

fn Wish.excuse_for(self, hierarchy: Hierarchy, dislike: Meaning) -> Excuse? {
  if @calls_for(hierarchy, dislike) { return :called_for }
  if @wanted.doubts.is_empty() { none } else { :unclear_request }
}

fn Wish.calls_for(self, hierarchy: Hierarchy, dislike: Meaning) -> Bool {
  dislike.excludes_any(hierarchy.implied_by(@wanted.meanings))
}

// What a story is known to have, and the tags that could add anything else to that.
type Contents { certain: Set<Meaning>, doubts: List<Doubt> }

fn Contents.fills(self, request: Tags) -> Bool {
  request.doubts.is_empty() and request.meanings.all(wanted => @certain.has(wanted))
}

// Whether a list of dislikes excludes nothing on the story, whatever the unclear tags mean.
fn Contents.passes(self, unwanted: Tags) -> Bool {
  unwanted.doubts.is_empty()
    and unwanted.meanings.all(dislike => @doubts.is_empty() and not dislike.excludes_any(@certain))
}

fn Contents.might_fill(self, hierarchy: Hierarchy, request: Wish) -> Bool {
  request.wanted.meanings.all(wanted => @certain.has(wanted) or @might_add(wanted))
    and not request.unwanted.meanings.any(dislike => @is_barred_by(hierarchy, request, dislike))
}

fn Contents.might_fill_unclear(self, hierarchy: Hierarchy, request: Wish) -> Bool {
  not request.wanted.doubts.is_empty() and @might_fill(hierarchy, request)
}

// Only an unclear fandom can turn out to be a fandom, and it can't turn out to be anything else.
fn Contents.might_add(self, wanted: Meaning) -> Bool {
  @doubts.any(doubt => (doubt.expected is :fandom) == (wanted is :fandom(_)))
}

// An entry in a request's list doesn't bar it if the request calls for it, or may turn out to.
fn Contents.is_barred_by(self, hierarchy: Hierarchy, request: Wish, dislike: Meaning) -> Bool {
  dislike.excludes_any(@certain)
    and request.wanted.doubts.is_empty()
    and not request.calls_for(hierarchy, dislike)
}

fn Contents.shortfall(self, hierarchy: Hierarchy, request: Wish) -> Shortfall {
  Shortfall {
    missing: request.wanted.meanings.filter(wanted => not @certain.has(wanted)),
    barred_by: request.unwanted.meanings.filter(entry => @is_barred_by(hierarchy, request, entry)),
  }
}

// Returns the entries of a list of dislikes that certainly exclude something on the story.
fn Contents.hits(self, unwanted: Tags) -> List<Meaning> {
  unwanted.meanings.filter(dislike => dislike.excludes_any(@certain))
}

fn Contents.clashes_with_recipient(self, hierarchy: Hierarchy, wishes: Wishes) -> List<Clash> {
  claim (result.size > 0) == any dislike in wishes.unwanted.meanings { is_hit(dislike, @certain) }
  claim (any clash in result { clash.excuse is none })
    == has_unasked_dislike(hierarchy, @certain, @doubts, wishes)

  @hits(wishes.unwanted).map(dislike => {
    Clash { dislike, excuse: @best_excuse(hierarchy, wishes.requests, dislike) }
  })
}

// Any request that the story might fill can excuse an entry in the recipient's list.
fn Contents.best_excuse(self, hierarchy: Hierarchy, requests: [Wish], dislike: Meaning) -> Excuse? {
  claim (result is none) == every request in requests {
    if is_in_reach(hierarchy, @certain, @doubts, request) {
      cannot_ask_for(hierarchy, request, dislike)
    }
  }

  var best: Excuse? = none
  for request in requests {
    if not @might_fill(hierarchy, request) { continue }
    best = request.excuse_for(hierarchy, dislike) else best
    if best == :called_for { break }
  }

  best
}

// The terms of the claims. `present` is all that a story's clear tags imply.

pub spec fn has_all_of(present: Set<Meaning>, request: Tags) -> Bool {
  request.doubts.size == 0 and every wanted in request.meanings { present.has(wanted) }
}

pub spec fn is_hit(dislike: Meaning, present: Set<Meaning>) -> Bool {
  any meaning: Meaning { present.has(meaning) and dislike.covers(meaning) }
}

pub spec fn is_free_of(present: Set<Meaning>, story_doubts: [Doubt], unwanted: Tags) -> Bool {
  unwanted.doubts.size == 0 and every dislike in unwanted.meanings {
    not is_hit(dislike, present) and story_doubts.size == 0
  }
}

// The story certainly fills the request, and certainly passes its list.
pub spec fn satisfies(present: Set<Meaning>, story_doubts: [Doubt], request: Wish) -> Bool {
  has_all_of(present, request.wanted) and is_free_of(present, story_doubts, request.unwanted)
}

spec fn could_turn_into(doubts: [Doubt], meaning: Meaning) -> Bool {
  any doubt in doubts { (doubt.expected is :fandom) == (meaning is :fandom(_)) }
}

// Whether the request is clear, and has no tag that the dislike would exclude.
spec fn cannot_ask_for(hierarchy: Hierarchy, request: Wish, dislike: Meaning) -> Bool {
  request.wanted.doubts.size == 0
    and not is_hit(dislike, hierarchy.implied_by(request.wanted.meanings))
}

// Whether the story might have all that the request wants, and the request's list doesn't bar it.
spec fn is_in_reach(
  hierarchy: Hierarchy,
  present: Set<Meaning>,
  story_doubts: [Doubt],
  request: Wish,
) -> Bool {
  every wanted in request.wanted.meanings {
    present.has(wanted) or could_turn_into(story_doubts, wanted)
  }
    and every dislike in request.unwanted.meanings {
      not (is_hit(dislike, present) and cannot_ask_for(hierarchy, request, dislike))
    }
}

spec fn misses_every_request(
  hierarchy: Hierarchy,
  present: Set<Meaning>,
  story_doubts: [Doubt],
  requests: [Wish],
) -> Bool {
  requests.size > 0
    and every request in requests { not is_in_reach(hierarchy, present, story_doubts, request) }
}

// Whether the story has something unwanted that no request within its reach could be asking for.
spec fn has_unasked_dislike(
  hierarchy: Hierarchy,
  present: Set<Meaning>,
  story_doubts: [Doubt],
  wishes: Wishes,
) -> Bool {
  any dislike in wishes.unwanted.meanings {
    is_hit(dislike, present) and every request in wishes.requests {
      if is_in_reach(hierarchy, present, story_doubts, request) {
        cannot_ask_for(hierarchy, request, dislike)
      }
    }
  }
}

spec fn leads_up(hierarchy: Hierarchy, chain: [Meaning]) -> Bool {
  chain.size > 0 and every i in 1..chain.size { hierarchy.implies(chain[i - 1], chain[i]) }
}

// Whether the story is accepted, though this is on the recipient's list or on that request's.
spec fn is_accepted_despite(findings: Findings, wishes: Wishes, dislike: Meaning) -> Bool {
  findings.accepted_for() is some(at)
    and (wishes.unwanted.meanings.has(dislike)
      or (at < wishes.requests.size and wishes.requests[at].unwanted.meanings.has(dislike)))
}

// However many levels lie between a story's tag and an unwanted theme, the story isn't accepted.
pub proof fn nothing_beneath_an_unwanted_theme_is_accepted(
  hierarchy: Hierarchy,
  min_words: Size,
  wishes: Wishes,
  gift: Gift,
  chain: [Meaning],
) {
  require leads_up(hierarchy, chain), gift.tags.meanings.has(chain[0])

  spec dislike = chain[chain.size - 1]
  claim not is_accepted_despite(examine(hierarchy, min_words, wishes, gift), wishes, dislike)

  if hierarchy.implied_by(gift.tags.meanings) returns present {
    prove every i in 0..chain.size { present.has(chain[i]) }
  }
}

// An unwanted character isn't given, alone or in any relationship.
pub proof fn no_unwanted_character_is_accepted(
  hierarchy: Hierarchy,
  min_words: Size,
  wishes: Wishes,
  gift: Gift,
  person: Character,
) {
  require any tag in gift.tags.meanings {
    tag == :character(person) or (tag is :relationship(tagged) and tagged.members.has(person))
  }

  claim not is_accepted_despite(
    examine(hierarchy, min_words, wishes, gift),
    wishes,
    :character(person),
  )
}

// An unwanted relationship isn't given, whoever else is added to it.
pub proof fn no_unwanted_relationship_is_accepted(
  hierarchy: Hierarchy,
  min_words: Size,
  wishes: Wishes,
  gift: Gift,
  unwanted: Relationship,
  tagged: Relationship,
  added: [Character],
) {
  require gift.tags.meanings.has(:relationship(tagged)), tagged.bond == unwanted.bond
  require is_permutation(tagged.members, unwanted.members + added)
  claim not is_accepted_despite(
    examine(hierarchy, min_words, wishes, gift),
    wishes,
    :relationship(unwanted),
  )
}

// If a story is accepted for one request, it's still accepted whatever the other requests rule out.
pub proof fn a_list_binds_only_its_own_request(
  hierarchy: Hierarchy,
  min_words: Size,
  wishes: Wishes,
  gift: Gift,
  at: Size,
  changed: Wishes,
) {
  require at < wishes.requests.size, changed.requests.has(wishes.requests[at])
  require changed.unwanted == wishes.unwanted
  claim if examine(hierarchy, min_words, wishes, gift).accepted_for() == at {
    examine(hierarchy, min_words, changed, gift).verdict() is :accept
  }
}

// Nothing stands in for a requested relationship or fandom. The story has to be tagged with it.
pub proof fn no_stand_ins(hierarchy: Hierarchy, min_words: Size, wishes: Wishes, gift: Gift) {
  claim if examine(hierarchy, min_words, wishes, gift).accepted_for() is some(at) {
    every wanted in wishes.requests[at].wanted.meanings {
      if wanted is :relationship(_) | :fandom(_) { gift.tags.meanings.has(wanted) }
    }
  }
}
