// Extra spaces in the hierarchy change nothing that anyone hears.
import json
import ../exchange { Exchange, Setup, Story }

const example_setup: [u8] = embed "../example/setup.json"

test "a stray space in a fandom's name doesn't hold up a story, or reach a message" {
  spaced = each(`"Starfall "`, `" Starfall"`, `"Starfall\u00a0"`, `"Starfall \u200b"`)
  setup = example_setup.replace(`"name": "Starfall"`, `"name": ` + spaced)
  checker = Exchange(json.decode_strict<Setup>(setup))
  story = Story {
    writer: "Quill",
    recipient: "Wren",
    words: 2400,
    fandoms: ["Starfall", "HL"],
    tags: ["Vega & Sam (Starfall)"],
  }

  expect checker.check(story).message_for_recipient
    == "Your gift is ready: a story of 2,400 words, set in Starfall."
  expect checker.check(Story { ..story, fandoms: ["Starfall"], tags: ["Vega"] }).note_for_writer
    .ends_with("- Request 1 still needs “Sam (Starfall) & Vega”.")
}
