// The message that tells a recipient about their gift. It's built from their own request and the
// story's length and title, so the title is all that the writer typed that can get into it.
import ./cleanup
import ./names { Name }
import ./notes
import ./signature { has_letters_of, mentions }

// The writer's name is only used to keep it out, as when it's in the title, or is a pen name that's
// part of the fandom's name.
pub fn write(fandoms: [Text], words: Size, writer: Name, title: Text? = none) -> Text {
  // A title is only ever left out if it's blank, or it or the message would name the writer.
  claim if title is some(typed)
      and not shown_title(typed).is_empty()
      and not has_letters_of(shown_title(typed), writer)
      and not mentions(titled_wording(fandoms, words, typed), writer) {
    result == titled_wording(fandoms, words, typed)
  } else {
    result == untitled_message(fandoms, words, writer)
  }

  var story = "a story of {notes.word_count(words)}"
  if not fandoms.is_empty() { story.add(", set in {fandoms.join(" and ")}") }

  if title is some(typed) {
    shown = shown_title(typed)
    titled = "Your gift is ready: “{shown}”, {story}."
    if not shown.is_empty() and not has_letters_of(shown, writer) and not mentions(titled, writer) {
      return titled
    }
  }

  wordings: List<Text> = ["Your gift is ready: {story}.", "You have a gift!", "🎁"]
  wordings.first_where(wording => not mentions(wording, writer))
    else panic("no name is in both of the last two wordings, which share no character")
}

// It's empty if the title is blank.
pub fn shown_title(typed: Str) -> Text { cleanup.visible_words(cleanup.without_controls(typed)) }

// The rest is only for the claim. It isn't `spec`, since `mentions` can't take a proof's text.

fn titled_wording(fandoms: [Text], words: Size, title: Str) -> Text {
  start = "Your gift is ready: “{shown_title(title)}”, a story of {notes.word_count(words)}"
  if fandoms.is_empty() { "{start}." } else { "{start}, set in {fandoms.join(" and ")}." }
}

fn untitled_message(fandoms: [Text], words: Size, writer: Name) -> Text {
  var full = "Your gift is ready: a story of {notes.word_count(words)}"
  if not fandoms.is_empty() { full.add(", set in {fandoms.join(" and ")}") }
  if not mentions("{full}.", writer) { return "{full}." }
  if not mentions("You have a gift!", writer) { "You have a gift!" } else { "🎁" }
}
