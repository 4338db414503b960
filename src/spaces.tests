// Extra spaces in the hierarchy change nothing that anyone hears.
import json
import random
import ../exchange { Definitions, Exchange, FandomEntry, Name, Recipient, Request, Setup, Story }
import ./sample { definitions_from, example_setup, gothic_json, sample_json }

test "a stray space in a fandom's name doesn't hold up a story, or reach a message" {
  spaced = each(`"Starfall "`, `" Starfall"`, `"Starfall\u00a0"`, `"Starfall \u200b"`)
  setup = example_setup.replace(`"name": "Starfall"`, `"name": ` + spaced)
  checker = Exchange(json.decode_strict<Setup>(setup))
  story = Story {
    writer: "Quill",
    recipient: "Wren",
    words: 2400,
    fandoms: ["Starfall", "HL"],
    tags: ["Vega & Sam (Starfall)"],
  }

  expect checker.check(story).message_for_recipient
    == "Your gift is ready: a story of 2,400 words, set in Starfall."
  expect checker.check(Story { ..story, fandoms: ["Starfall"], tags: ["Vega"] }).note_for_writer
    .ends_with("- Request 1 still needs “Sam (Starfall) & Vega”.")
}

const gaps = [" ", "  ", "\u{a0}", " \t", "\u{202f}\u{3000}"]

fn spread(name: Name, edit rng: random.Rng) -> Name {
  var text = ""
  for word in name.words() {
    if not text.is_empty() or rng.below(2) == 0 { text.add(gaps[rng.below(gaps.size)]) }
    text.add(word)
  }

  if rng.below(2) == 0 { text.add(gaps[rng.below(gaps.size)]) }
  Name(text)
}

fn spread_all(edit spellings: List<Name>, edit rng: random.Rng) {
  for edit name in spellings { name = spread(name, edit rng) }
}

fn with_extra_spaces(take definitions: Definitions, seed: u64) -> Definitions {
  var spaced = definitions, rng = random.new(seed)
  for edit fandom in spaced.fandoms {
    fandom.name = spread(fandom.name, edit rng)
    spread_all(edit fandom.synonyms, edit rng)
    for edit character in fandom.characters {
      character.name = spread(character.name, edit rng)
      spread_all(edit character.synonyms, edit rng)
    }
  }

  for edit relationship in spaced.relationships {
    relationship.name = spread(relationship.name, edit rng)
    spread_all(edit relationship.synonyms, edit rng)
  }

  for edit theme in spaced.themes {
    theme.name = spread(theme.name, edit rng)
    spread_all(edit theme.synonyms, edit rng)
    spread_all(edit theme.broader, edit rng)
  }

  spaced
}

// Each character by each of their names, alone, with each name of their fandom, and in a pair.
fn tags_in(fandom: FandomEntry) -> List<Text> {
  cast = fandom.characters.flat_map(character => [character.name] + character.synonyms)
  cast.flat_map(name => {
    qualified: List<Text> = ([fandom.name] + fandom.synonyms).map(show => "{name} ({show})")
    qualified + ["{name}", "{name}/{cast[0]}", "{name} & {cast[cast.size - 1]}"]
  })
}

test "extra spaces in any of the hierarchy's names change no review" (seed: u64) {
  plain = definitions_from(each(sample_json, gothic_json))
  dislike = plain.themes[1].name
  others: List<Text> = ["Samira", "Captain/Doc", "The Flagship", "Man Overboard", "Death", "CD"]
  var recipients = List<Recipient>(), stories = List<Story>()
  for fandom in plain.fandoms {
    for tag in tags_in(fandom) + others {
      name = Name("{recipients.size}")
      requests: List<Request> = [Request { fandoms: [fandom.name], tags: [tag] }]
      recipients.push(Recipient { name, requests, unwanted: [dislike] })
      story = Story { writer: "Quill", recipient: name, words: 1, fandoms: [], tags: [] }
      stories.append([story, Story { ..story, fandoms: [fandom.name], tags: [tag] }])
    }
  }

  setup = Setup { min_words: 1, hierarchy: plain, recipients }
  checker = Exchange(setup)
  spaced = Exchange(Setup { ..setup, hierarchy: with_extra_spaces(plain, seed) })
  for story in stories { expect spaced.check(story) == checker.check(story) }
}
