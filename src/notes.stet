// Puts findings into words for the writer and for the moderator. Neither is for the recipient.
import ./cleanup
import ./hierarchy { Hierarchy }
import ./judge { Fault, Findings, Gift, Question, Shortfall, Wish }
import ./labels { label }
import ./meaning { Meaning }
import ./tags { Doubt }

pub fn for_writer(hierarchy: Hierarchy, requests: [Wish], gift: Gift, findings: Findings) -> Text {
  var lines: List<Text> = [opening(findings)]
  for fault in findings.faults {
    for sentence in describe_fault(hierarchy, requests, gift, fault) { lines.push("- {sentence}") }
  }

  // An unclear tag may be why something seems to be missing. The other questions are about the
  // recipient's sign-up, which the writer can't change.
  if findings.faults.any(fault => fault is :unfilled(_))
      or findings.questions.any(question => question is :story_tag(_)) {
    for doubt in gift.tags.doubts { lines.push("- Your {describe_doubt(hierarchy, doubt)}.") }
  }

  lines.join("\n")
}

pub fn for_moderator(hierarchy: Hierarchy, findings: Findings) -> List<Text> {
  findings.questions.map(question => describe_question(hierarchy, question))
}

pub const please_wait = "The moderator needs to look at this before your story can be accepted."

pub fn quote(typed: Str) -> Text { "“{cleanup.single_spaced(typed)}”" }

pub fn word_count(words: Size) -> Text {
  "{words.with_commas()} {if words == 1 { "word" } else { "words" }}"
}

fn opening(findings: Findings) -> Text {
  if findings.accepted_for() is some(at) {
    return "Your story is accepted. It fills request {at + 1}. Thank you!"
  }

  if findings.verdict() is :revise {
    "Please revise your story and send it again."
  } else {
    please_wait
  }
}

fn describe_fault(hierarchy: Hierarchy, requests: [Wish], gift: Gift, fault: Fault) -> List<Text> {
  match fault {
    :too_short(words, min_words) => {
      ["It has {word_count(words)}, and needs at least {min_words.with_commas()}."]
    }
    :unwanted(dislike) => {
      what = describe_dislike(hierarchy, gift, dislike)
      [
        "Your recipient doesn't want {what}. Take it out of the story, and not just out of the tags.",
      ]
    }
    :unfilled(shortfalls) => describe_unfilled(hierarchy, requests, gift, shortfalls)
  }
}

// Names a dislike, and the story's other tags that it excludes.
fn describe_dislike(hierarchy: Hierarchy, gift: Gift, dislike: Meaning) -> Text {
  narrower = gift.tags.meanings.filter(tag => {
    tag != dislike and dislike.excludes_any(hierarchy.implied_by([tag]))
  })

  var text = quote(label(hierarchy, dislike))
  if not narrower.is_empty() {
    text.add(", which includes {list(hierarchy, narrower, "and")}")
  }

  text
}

fn describe_unfilled(
  hierarchy: Hierarchy,
  requests: [Wish],
  gift: Gift,
  shortfalls: [Shortfall],
) -> List<Text> {
  var sentences = List<Text>()
  if shortfalls.size > 1 {
    sentences.push("It has to fill one whole request. Any of these will do.")
  }

  for at, shortfall in shortfalls {
    if not shortfall.missing.is_empty() {
      hints = shortfall.missing.filter_map(wanted => near_miss(hierarchy, gift, wanted))
      needs = shortfall.missing.map(wanted => {
        name = labels.name_to_add(hierarchy, requests[at].wanted, gift.tags, wanted)
        describe_need(hierarchy, name, wanted)
      })

      sentences.push("Request {at + 1} still needs {join(needs, "and")}.{hints.join("")}")
    }

    for dislike in shortfall.barred_by {
      sentences.push("Request {at + 1} rules out {describe_dislike(hierarchy, gift, dislike)}.")
    }
  }

  sentences
}

// The kind comes first if it's needed to say which of the story's lists the name goes in.
fn describe_need(hierarchy: Hierarchy, name: Str, wanted: Meaning) -> Text {
  if labels.fits_both_lists(hierarchy, name, wanted) {
    "the {kind_of(wanted)} {quote(name)}"
  } else {
    quote(name)
  }
}

// Points out a relationship between the right people that has the wrong bond.
fn near_miss(hierarchy: Hierarchy, gift: Gift, wanted: Meaning) -> Text? {
  :relationship(requested) = wanted else return none
  for tag in gift.tags.meanings {
    if tag is :relationship(tagged) and tagged.members == requested.members {
      return " {quote(label(hierarchy, tag))} is a {tagged.bond.name}, not a {requested.bond.name}."
    }
  }

  none
}

fn describe_question(hierarchy: Hierarchy, question: Question) -> Text {
  match question {
    :story_tag(doubt) => "The story's {describe_doubt(hierarchy, doubt)}."
    :request_tag(at, doubt) => "In request {at + 1}, the {describe_doubt(hierarchy, doubt)}."
    :unwanted_tag(doubt) => "The unwanted {describe_doubt(hierarchy, doubt)}."
    :unwanted_in_request(at, doubt) => {
      "In request {at + 1}, the unwanted {describe_doubt(hierarchy, doubt)}."
    }
    :requested_and_unwanted(dislike) => {
      "The story has {quote(label(hierarchy, dislike))}, which is unwanted, but its request calls for it."
    }
    :perhaps_requested(dislike) => {
      "The story has {quote(label(hierarchy, dislike))}, which is unwanted, but an unclear request may call for it."
    }
    :no_requests => "The recipient has no requests."
  }
}

fn describe_doubt(hierarchy: Hierarchy, doubt: Doubt) -> Text {
  subject = "{doubt.expected.name} {quote(doubt.typed)}"
  if doubt.candidates.is_empty() { return "{subject} {describe_unknown(hierarchy, doubt)}" }
  text = "{subject} could mean {list(hierarchy, doubt.candidates, "or")}"
  bond = doubt.or_bond else return text
  "{text} as it's listed, or a {bond.name} between the characters that it names"
}

// The hierarchy may have the name as something else, such as a theme that was typed as a fandom.
fn describe_unknown(hierarchy: Hierarchy, doubt: Doubt) -> Text {
  listed = hierarchy.tags_named(doubt.typed) + hierarchy.fandoms_named(doubt.typed)
  meaning = listed.first() else return "isn't in the tag hierarchy"
  "is listed as a {kind_of(meaning)}, and not as a {doubt.expected.name}"
}

table kind_of(meaning: Meaning) -> Str {
  :fandom(_)       => "fandom"
  :character(_)    => "character"
  :relationship(_) => "relationship"
  :theme(_)        => "theme"
}

// Lists meanings as in “A”, “B” and “C”.
fn list(hierarchy: Hierarchy, meanings: [Meaning], conjunction: Str) -> Text {
  join(meanings.map(meaning => quote(label(hierarchy, meaning))), conjunction)
}

fn join(items: [Text], conjunction: Str) -> Text {
  var text = ""
  for at, item in items {
    if at > 0 {
      text.add(if at == items.size - 1 { " {conjunction} " } else { ", " })
    }

    text.add(item)
  }

  text
}
