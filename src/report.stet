// The command's output. It pairs writers with recipients, so it's for the moderator alone.
import json { Json }
import printf
import ../exchange { Review, Story, Verdict }
import ./cleanup

pub data Entry { writer: Text, recipient: Text, review: Review }

Entry is Json

pub fn Entry.new(story: Story, take review: Review) -> Entry {
  Entry { writer: story.writer, recipient: story.recipient, review }
}

pub fn as_json(entries: List<Entry>) -> Text { json.pretty(json.encode(entries)) + "\n" }

pub fn as_text(entries: [Entry]) -> Text {
  var text = ""
  for at, entry in entries {
    review = entry.review
    people = "{cleanup.single_spaced(entry.writer)} for {cleanup.single_spaced(entry.recipient)}"
    add_line(edit text, "{at + 1}. {people}: {heading(review.verdict)}")
    add_section(edit text, "To the writer", review.note_for_writer)
    add_section(edit text, "To the moderator", review.questions_for_moderator.join("\n"))
    if review.message_for_recipient is some(message) {
      add_section(edit text, "To the recipient", message)
    }

    text.add("\n")
  }

  totals = Verdict.all.map(verdict => {
    "{heading(verdict)}: {entries.count(entry => entry.review.verdict == verdict)}"
  })

  text + totals.join(", ") + "\n"
}

table heading(verdict: Verdict) -> Str {
  :accept        => "accept"
  :revise        => "revise"
  :ask_moderator => "ask the moderator"
}

fn add_section(edit text: Text, title: Str, body: Str) {
  if body.is_empty() { return }
  add_line(edit text, "  {title}:")
  for line in body.lines() { add_line(edit text, "    {line}") }
}

// Members choose their own names and tags, which mustn't be able to control the terminal.
fn add_line(edit text: Text, line: Str) { text.add("{printf.replace_control_chars(line)}\n") }
