// The message that tells a recipient about their gift. It's built from their own request and the
// story's length, so nothing that the writer typed can get into it.
import ./names { Name }
import ./notes

// The writer's name is only used to avoid a coincidence, such as a pen name that's part of the
// fandom's name.
pub fn write(fandoms: [Text], words: Size, writer: Name) -> Text {
  var full = "Your gift is ready: a story of {notes.word_count(words)}"
  if not fandoms.is_empty() { full.add(", set in {fandoms.join(" and ")}") }

  wordings: List<Text> = ["{full}.", "You have a gift!", "🎁"]
  wordings.first_where(wording => not mentions(wording, writer))
    else panic("no name is in both of the last two wordings, which share no character")
}

// Even part of a longer word counts, since many scripts put no spaces between words.
pub fn mentions(text: Str, name: Str) -> Bool {
  text.contains(name) or names.key(text).contains(names.key(name))
}
