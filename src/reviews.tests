// Helpers that check Quill's story for Juniper, and build the reviews that tests expect.
import ../exchange { Definitions, Exchange, Name, Recipient, Request, Review, Setup, Story }
import ./sample { example_definitions }

// An exchange that has one recipient, and whose stories need 1,000 words.
pub data SignUp {
  name: Name = "Juniper",
  requests: List<Request>,
  unwanted: List<Text> = [],
  hierarchy: Definitions = example_definitions(),
}

pub fn SignUp.check(self, story: Story) -> Review {
  recipient = Recipient { name: @name, requests: @requests, unwanted: @unwanted }
  Exchange(Setup { min_words: 1000, hierarchy: @hierarchy, recipients: [recipient] }).check(story)
}

pub fn SignUp.review(self, tags: List<Text>, fandoms: List<Text> = ["Harbor Lights"]) -> Review {
  @check(story_with(tags, fandoms))
}

pub fn story_with(tags: List<Text>, fandoms: List<Text> = ["Harbor Lights"]) -> Story {
  Story { writer: "Quill", recipient: "Juniper", words: 1500, fandoms, tags }
}

pub fn in_harbor(tags: List<Text>, unwanted: List<Text> = []) -> Request {
  Request { fandoms: ["Harbor Lights"], tags, unwanted }
}

// `gift` is how the recipient's message describes the story.
pub fn accepted(
  request: Int,
  gift: Str = "a story of 1,500 words, set in Harbor Lights",
) -> Review {
  Review {
    verdict: :accept,
    note_for_writer: "Your story is accepted. It fills request {request}. Thank you!",
    questions_for_moderator: [],
    message_for_recipient: "Your gift is ready: {gift}.",
  }
}

pub fn sent_back(points: List<Text>, questions: List<Text> = []) -> Review {
  Review {
    verdict: :revise,
    note_for_writer: note("Please revise your story and send it again.", points),
    questions_for_moderator: questions,
  }
}

pub fn held_up(questions: List<Text>, points: List<Text> = []) -> Review {
  opening = "The moderator needs to look at this before your story can be accepted."
  Review {
    verdict: :ask_moderator,
    note_for_writer: note(opening, points),
    questions_for_moderator: questions,
  }
}

// The review of a story whose only problem is one unclear tag of its own.
pub fn held_up_by(doubt: Str) -> Review { held_up(["The story's {doubt}"], ["Your {doubt}"]) }

fn note(opening: Str, points: List<Text>) -> Text {
  opening + points.map(point => "\n- {point}").join("")
}

// Sentences that several files expect.

pub const any_will_do = "It has to fill one whole request. Any of these will do."
pub const too_short = "It has 999 words, and needs at least 1,000."
pub const unknown_post_canon = "tag “Post-Canon” isn't in the tag hierarchy."
pub const set_in_starfall = "a story of 1,500 words, set in Starfall"

pub fn take_out(what: Str) -> Text {
  "Your recipient doesn't want {what}. Take it out of the story, and not just out of the tags."
}
