// The library's entry point. Build an Exchange once from the moderator's setup, and then check each
// story that's submitted. Nothing here reads or writes a file.

pub module

part proofs/exchange

import json { Json }
import ./src/announcement
import ./src/hierarchy { Hierarchy }
import ./src/judge { Gift, Wish, Wishes }
import ./src/labels
import ./src/meaning
import ./src/names
import ./src/notes { quote }
import ./src/tags

// The types that a caller needs from the private modules.
pub type Definitions = hierarchy.Definitions
pub type FandomEntry = hierarchy.FandomEntry
pub type CharacterEntry = hierarchy.CharacterEntry
pub type RelationshipEntry = hierarchy.RelationshipEntry
pub type ThemeEntry = hierarchy.ThemeEntry
pub type HierarchyError = hierarchy.Error
pub type Bond = meaning.Bond
pub type Name = names.Name
pub type Verdict = judge.Verdict

pub data Setup { min_words: Size, hierarchy: Definitions, recipients: List<Recipient> }

// `unwanted` has no default, so that a list that got lost isn't taken for an empty one.
pub data Recipient { name: Name, requests: List<Request>, unwanted: List<Text> }

// A story fills a request if it has all of its fandoms and tags. `unwanted` binds this request
// alone, on top of the recipient's list.
pub data Request { fandoms: List<Text>, tags: List<Text> = [], unwanted: List<Text> = [] }

// `title` is only for the recipient's message. A blank one is the same as none.
pub data Story {
  writer: Name,
  recipient: Text,
  words: Size,
  fandoms: List<Text>,
  tags: List<Text>,
  title: Text? = none,
}

// Only `message_for_recipient` may be shown to the recipient. It's none unless the gift is
// accepted.
pub data Review {
  verdict: Verdict,
  note_for_writer: Text,
  questions_for_moderator: List<Text>,
  message_for_recipient: Text? = none,
}

pub Setup is Json
pub Story is Json { null_is_none = false }
pub Review is Json

// A mistake in the setup, which the moderator has to mend before any story can be checked.
pub type Error = in_hierarchy(HierarchyError) | repeated_recipient(Text)

pub fn Error.message(self) -> Text {
  match self {
    :in_hierarchy(error) => error.message()
    :repeated_recipient(name) => "the recipient {quote(name)} is listed twice"
  }
}

// `wishes` is keyed by the `names.key` of each recipient's name.
pub type Exchange { min_words: Size, hierarchy: Hierarchy, wishes: Map<Text, Wishes> }

pub fn Exchange.new(setup: Setup) -> Exchange fails Error {
  claim if succeeds { result.min_words == setup.min_words }
  claim if succeeds { result.hierarchy.has_themes_of(setup.hierarchy) }

  // Each recipient's wishes are those in their own sign-up, and nobody else has any.
  claim if succeeds {
    are_wishes_of(result.wishes, result.hierarchy, setup.recipients)
  }

  known = Hierarchy(setup.hierarchy) catch e { fail Error.in_hierarchy(e) }
  var wishes = Map<Text, Wishes>()
  for recipient in setup.recipients {
    key = names.key(recipient.name)
    if wishes.has(key) { fail Error.repeated_recipient(recipient.name) }
    wishes[key] = read_wishes(known, recipient)
  }

  Exchange { min_words: setup.min_words, hierarchy: known, wishes }
}

fn read_wishes(known: Hierarchy, recipient: Recipient) -> Wishes {
  claim result.requests.size == recipient.requests.size
  claim every at, request in recipient.requests {
    wanted = tags.read(known, request.fandoms, request.tags)
    result.requests[at].wanted == wanted
      and result.requests[at].unwanted == tags.read_unwanted(known, [wanted], request.unwanted)
  }

  claim result.unwanted
    == tags.read_unwanted(known, result.requests.map(request => request.wanted), recipient.unwanted)

  requests = recipient.requests.map(request => read_wish(known, request))
  wanted = requests.map(request => request.wanted)
  Wishes { requests, unwanted: tags.read_unwanted(known, wanted, recipient.unwanted) }
}

fn read_wish(known: Hierarchy, request: Request) -> Wish {
  wanted = tags.read(known, request.fandoms, request.tags)
  unwanted = tags.read_unwanted(known, [wanted], request.unwanted)
  Wish { wanted, unwanted }
}

pub fn Exchange.check(self, story: Story) -> Review {
  claim (result.message_for_recipient is not none) == (result.verdict is :accept)
  claim if result.message_for_recipient is some(message) {
    not message.contains(story.writer) and not names.key(message).contains(names.key(story.writer))
  }

  // The verdict is the judge's, for this story and the wishes of its own recipient.
  claim if @wishes.get(names.key(story.recipient)) is some(wished)
      and names.key(story.recipient) != names.key(story.writer) {
    result.verdict
      == judge.examine(@hierarchy, @min_words, wished, Gift {
        words: story.words,
        tags: tags.read(@hierarchy, story.fandoms, story.tags),
      }).verdict()
  } else {
    result.verdict is :ask_moderator
  }

  // The claim above only covers the calls in it that return, and for an accepted story they all do.
  claim if result.verdict is :accept { @can_examine(story) }

  recipient = names.key(story.recipient)
  wishes = @wishes.get(recipient)
    else return misaddressed("{quote(story.recipient)} isn't a recipient in this exchange.")
  if recipient == names.key(story.writer) {
    return misaddressed("The story is addressed to its own writer.")
  }

  gift = Gift { words: story.words, tags: tags.read(@hierarchy, story.fandoms, story.tags) }
  findings = judge.examine(@hierarchy, @min_words, wishes, gift)
  Review {
    verdict: findings.verdict(),
    note_for_writer: notes.for_writer(@hierarchy, wishes.requests, gift, findings),
    questions_for_moderator: notes.for_moderator(@hierarchy, findings),
    message_for_recipient: findings.accepted_for()
      .map(at => { @announce(wishes.requests[at].wanted, story) }),
  }
}

fn Exchange.announce(self, request: tags.Tags, story: Story) -> Text {
  fandoms = request.fandoms().map(fandom => labels.label(@hierarchy, fandom))
  announcement.write(fandoms, story.words, story.writer, story.title)
}

fn misaddressed(problem: Str) -> Review {
  Review {
    verdict: :ask_moderator,
    note_for_writer: "{notes.please_wait}\n- {problem}",
    questions_for_moderator: [problem],
  }
}

spec fn are_wishes_of(
  wishes: Map<Text, Wishes>,
  known: Hierarchy,
  recipients: [Recipient],
) -> Bool {
  wishes.size == recipients.size and every recipient in recipients {
    wishes.get(names.key(recipient.name)) is some(wished)
      and read_wishes(known, recipient) returns _
      and wished == read_wishes(known, recipient)
  }
}

spec fn Exchange.can_examine(self, story: Story) -> Bool {
  names.key(story.recipient) returns _
    and names.key(story.writer) returns _
    and @wishes.get(names.key(story.recipient)) is some(wished)
    and tags.read(@hierarchy, story.fandoms, story.tags) returns _
    and @hierarchy.implied_by(tags.read(@hierarchy, story.fandoms, story.tags).meanings) returns _
    and judge.examine(@hierarchy, @min_words, wished, Gift {
      words: story.words,
      tags: tags.read(@hierarchy, story.fandoms, story.tags),
    }) returns _
}
