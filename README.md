# Story Exchange Gift Check

Checks a gift story against its recipient's requests and unwanted themes. Each story gets a verdict
and a private note for its writer:

- **accept** if it's long enough, fills one whole request and has nothing unwanted. Only then is
  there a message for the recipient, which never names the writer.
- **revise** if it's too short, has an unwanted theme, or can't fill any request.
- **ask the moderator** if the answer depends on an unknown or ambiguous tag, or on a problem in the
  sign-up.

It sees tags and word counts, and not the stories themselves.

## The command

    stet build
    tmp/main example/setup.json example/stories.json
    tmp/main example/setup.json example/stories.json --json

The first run prints [example/report.txt](example/report.txt). A report pairs writers with
recipients, so keep it to yourself, and pass on each note or message separately.

It exits with 0 whatever the verdicts, 1 for a mistake in a file, 2 for a wrong argument or a file
that can't be read, and 3 if output was lost.

## The files

[example/setup.json](example/setup.json) and [example/stories.json](example/stories.json) show every
field. Those marked ? may be left out, and any other field is refused.

| Where | Fields |
|-|-|
| The setup | `min_words`, `hierarchy`, `recipients` |
| The hierarchy | `fandoms`?, `relationships`?, `themes`? |
| A fandom | `name`, `synonyms`?, `characters`? |
| A character | `name`, `synonyms`? |
| A relationship, if it has nicknames | `name`, `synonyms` |
| A theme | `name`, `synonyms`?, `broader`? |
| A recipient | `name`, `requests`, `unwanted` (themes) |
| A request | `fandoms`, `tags`? |
| A story | `writer`, `recipient`, `words`, `fandoms`, `tags` |

`tags` mixes characters, relationships and themes. A story fills a request if it has all of that
request's fandoms and tags.

- A theme counts as every theme above it, so "Baking" fills a request for "Fluff", and "Drowning" is
  excluded by "Character Death".
- `Sam/Mira` is a romance and `Sam & Mira` a friendship, with any number of people in any order. Only
  the same bond between exactly the same people fills a request for one.
- A relationship counts as each of its characters. It also counts as the theme "Romance" or
  "Friendship", if the hierarchy has that as a name or a synonym.
- A shared name means the character from the story's or the request's own fandoms. If that doesn't
  settle it, write `Sam (Starfall)`.

## The library

src/exchange.stet is the entry point, and uses no files. Its `Setup` and `Story` have the fields
above, so they can be built in code or read from JSON.

```stet
import io
import json
import ./exchange { Exchange, Setup, Story }

fn main() {
  checker = Exchange(json.decode_strict<Setup>(io.read("example/setup.json")))
  review = checker.check(Story {
    writer: "Quill",
    recipient: "Juniper",
    words: 2400,
    fandoms: ["HL"],
    tags: ["Jo/Mira/Sam", "Baking"],
  })

  Console.print("{review.verdict}: {review.note_for_writer}")
}
```

## What's proved, and what isn't

These are proved, given the hierarchy as it was loaded and the tags as they were read:

- A story for someone else in the exchange is accepted exactly when it's long enough, has all of one
  request, and has no unwanted theme, and no unclear tag is in that request, among the unwanted
  themes, or (if anything is unwanted) on the story. No other story is accepted.
- A story isn't accepted if one of its tags is an unwanted theme, or is any number of levels beneath
  one.
- A requested relationship or fandom is only filled by a tag for that very one.
- Two relationships are the same exactly when they have the same bond and the same characters, in
  any order.
- There's a message for the recipient exactly when the story is accepted.

That message is checked for the writer's name on every call, ignoring case. It's proved that none
skips the check, and tested that a wording without the name is always found.

The rest is only tested: loading the hierarchy, reading typed tags (synonyms, shared names and the
signs in a relationship), choosing between "revise" and "ask the moderator", the notes and the
command. src/model.tests compares the verdicts with a plain model on generated exchanges.
test/large.sh checks 9,000 stories against 90,000 tags, which takes about two seconds.
