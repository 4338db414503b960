// Rules 1, 2 and 9, from the setup and the story as they were typed to the review.
part of exchange

import ../src/meaning { Meaning }
import ../src/notation { tag_key }

spec fn is_for(story: Story, recipient: Recipient) -> Bool {
  names.key(recipient.name) returns _ and names.key(story.recipient) == names.key(recipient.name)
}

// Whether the moderator listed each of these themes beneath the next.
spec fn leads_up(themes: [ThemeEntry], chain: [ThemeEntry]) -> Bool {
  chain.size > 0
    and every theme in chain { themes.has(theme) }
    and every i in 1..chain.size { chain[i - 1].is_under(chain[i]) }
}

spec fn is_spelling_of(typed: Str, theme: ThemeEntry) -> Bool {
  names.is_blank(typed) returns _
    and tag_key(typed) returns _
    and not names.is_blank(typed)
    and theme.has_key(tag_key(typed))
}

// I'm never given a story that's tagged with a theme that I don't want, or with one beneath it,
// whichever of their spellings the writer, the moderator and I used.
pub proof fn an_unwanted_theme_is_never_given(
  setup: Setup,
  recipient: Recipient,
  story: Story,
  tag: Text,
  dislike: Text,
  chain: [ThemeEntry],
) {
  require setup.recipients.has(recipient), is_for(story, recipient)
  require leads_up(setup.hierarchy.themes, chain)
  require story.tags.has(tag), is_spelling_of(tag, chain[0])
  require recipient.unwanted.has(dislike), is_spelling_of(dislike, chain[chain.size - 1])
  claim if Exchange(setup) returns checker and checker.check(story) returns review {
    review.verdict is not :accept
  }

  if Exchange(setup) returns checker
      and checker.check(story) returns review
      and review.verdict is :accept {
    known = checker.hierarchy
    accepted_by_the_sign_up(checker, setup.recipients, recipient, story)
    if checker.wishes.get(names.key(story.recipient)) is some(wishes) {
      top = chain[chain.size - 1]
      wanted = wishes.requests.map(request => request.wanted)
      a_dislike_is_read(known, setup.hierarchy, wanted, recipient.unwanted, dislike, top)
    }

    a_tag_is_read(known, setup.hierarchy, story, tag, chain[0])
    a_chain_is_followed(
      known,
      setup.hierarchy,
      tags.read(known, story.fandoms, story.tags).meanings,
      chain,
    )
  }
}

// An accepted story passed the judge's tests, against what its own recipient typed.
proof fn accepted_by_the_sign_up(
  checker: Exchange,
  recipients: [Recipient],
  recipient: Recipient,
  story: Story,
) {
  require are_wishes_of(checker.wishes, checker.hierarchy, recipients)
  require recipients.has(recipient), is_for(story, recipient)
  require checker.check(story) returns _, checker.check(story).verdict is :accept

  spec known = checker.hierarchy
  spec tagged = tags.read(known, story.fandoms, story.tags)
  spec present = known.implied_by(tagged.meanings)
  claim checker.can_examine(story)
  claim story.words >= checker.min_words
  claim checker.wishes.get(names.key(story.recipient)) is some(wished)
    and judge.is_free_of(present, tagged.doubts, wished.unwanted)
  claim any request in recipient.requests {
    read_wish(known, request) returns _
      and judge.satisfies(present, tagged.doubts, read_wish(known, request))
  }

  if checker.wishes.get(names.key(story.recipient)) is some(wishes) {
    findings =
      judge.examine(known, checker.min_words, wishes, Gift { words: story.words, tags: tagged })
    if findings.accepted_for() is some(at) {
      prove judge.satisfies(present, tagged.doubts, wishes.requests[at])
      prove wishes.requests[at] == read_wish(known, recipient.requests[at])
    }
  }
}

proof fn a_dislike_is_read(
  known: Hierarchy,
  definitions: Definitions,
  requests: [tags.Tags],
  dislikes: [Text],
  dislike: Text,
  theme: ThemeEntry,
) {
  require known.has_themes_of(definitions), definitions.themes.has(theme)
  require dislikes.has(dislike), is_spelling_of(dislike, theme)
  require tags.read_unwanted(known, requests, dislikes) returns _
  claim tags.read_unwanted(known, requests, dislikes).doubts.size > 0
    or tags.read_unwanted(known, requests, dislikes).meanings.has(:theme(theme.name))

  prove known.tags_named(dislike) returns _
  prove known.tags_named(dislike).has(:theme(theme.name))
  prove tags.read_unwanted(known, requests, dislikes).accounts_for_tag(known, dislike)
}

proof fn a_tag_is_read(
  known: Hierarchy,
  definitions: Definitions,
  story: Story,
  tag: Text,
  theme: ThemeEntry,
) {
  require known.has_themes_of(definitions), definitions.themes.has(theme)
  require story.tags.has(tag), is_spelling_of(tag, theme)
  require tags.read(known, story.fandoms, story.tags) returns _
  claim tags.read(known, story.fandoms, story.tags).doubts.size > 0
    or tags.read(known, story.fandoms, story.tags).meanings.has(:theme(theme.name))

  prove known.tags_named(tag) returns _
  prove known.tags_named(tag).has(:theme(theme.name))
  prove tags.read(known, story.fandoms, story.tags).accounts_for_tag(known, tag)
}

proof fn a_chain_is_followed(
  known: Hierarchy,
  definitions: Definitions,
  meanings: [Meaning],
  chain: [ThemeEntry],
) {
  require known.has_themes_of(definitions), leads_up(definitions.themes, chain)
  require known.implied_by(meanings) returns _
  require meanings.has(:theme(chain[0].name))
  claim known.implied_by(meanings).has(:theme(chain[chain.size - 1].name))

  prove every i in 1..chain.size {
    known.implies(:theme(chain[i - 1].name), :theme(chain[i].name))
  }

  // So each theme is implied, by induction up the chain.
  prove every i in 0..chain.size { known.implied_by(meanings).has(:theme(chain[i].name)) }
}

// Whether the story has something that each of the request's fandoms and tags can mean.
spec fn meets(known: Hierarchy, present: Set<Meaning>, request: Request) -> Bool {
  every typed in request.fandoms {
    names.is_blank(typed) or (known.fandoms_named(typed) is [wanted] and present.has(wanted))
  }
    and every typed in request.tags {
      names.is_blank(typed)
        or any wanted: Meaning { present.has(wanted) and tags.can_mean(known, typed, wanted) }
    }
}

// Whether each entry can mean something that excludes nothing on the story.
spec fn avoids(known: Hierarchy, present: Set<Meaning>, entries: [Text]) -> Bool {
  every typed in entries {
    names.is_blank(typed) or any dislike: Meaning {
      tags.can_mean(known, typed, dislike) and not judge.is_hit(dislike, present)
    }
  }
}

// A story that I'm given is long enough, and has all that I typed in one and the same request. It
// avoids all that I typed in that request's list, and in my own.
pub proof fn one_whole_request_is_met(setup: Setup, recipient: Recipient, story: Story) {
  require setup.recipients.has(recipient), is_for(story, recipient)
  claim if Exchange(setup) returns checker
      and checker.check(story) returns review
      and review.verdict is :accept {
    known = checker.hierarchy
    present = known.implied_by(tags.read(known, story.fandoms, story.tags).meanings)
    story.words >= setup.min_words
      and avoids(known, present, recipient.unwanted)
      and any request in recipient.requests {
        meets(known, present, request) and avoids(known, present, request.unwanted)
      }
  }

  if Exchange(setup) returns checker
      and checker.check(story) returns review
      and review.verdict is :accept {
    known = checker.hierarchy
    accepted_by_the_sign_up(checker, setup.recipients, recipient, story)
    tagged = tags.read(known, story.fandoms, story.tags)
    present = known.implied_by(tagged.meanings)
    if checker.wishes.get(names.key(story.recipient)) is some(wishes) {
      wanted = wishes.requests.map(request => request.wanted)
      a_list_is_avoided(known, wanted, recipient.unwanted, present, tagged.doubts)
    }

    prove every request in recipient.requests {
      if read_wish(known, request) returns _
          and judge.satisfies(present, tagged.doubts, read_wish(known, request)) {
        meets(known, present, request) and avoids(known, present, request.unwanted)
      }
    }
  }
}

proof fn a_list_is_avoided(
  known: Hierarchy,
  requests: [tags.Tags],
  entries: [Text],
  present: Set<Meaning>,
  story_doubts: [tags.Doubt],
) {
  require tags.read_unwanted(known, requests, entries) returns _
  require judge.is_free_of(present, story_doubts, tags.read_unwanted(known, requests, entries))
  claim avoids(known, present, entries)
}

// Whatever a story is called, its verdict, its note and its questions are those that it would get
// with no title.
pub proof fn a_title_only_changes_the_message(checker: Exchange, story: Story) {
  claim if checker.check(story) returns titled
      and checker.check(Story { ..story, title: none }) returns untitled {
    titled.verdict == untitled.verdict
      and titled.note_for_writer == untitled.note_for_writer
      and titled.questions_for_moderator == untitled.questions_for_moderator
  }
}

pub proof fn a_blank_title_is_no_title(checker: Exchange, story: Story) {
  require story.title is some(typed) and announcement.shown_title(typed).is_empty()
  claim if checker.check(story) returns blank
      and checker.check(Story { ..story, title: none }) returns untitled {
    blank == untitled
  }
}
