# Story Exchange Gift Check

In a fan fiction gift exchange, each member asks for a story and writes one for someone else. A
member's sign-up has one or more requests, such as a fandom and a pairing, and a list of things that
they don't want. Writers stay anonymous.

The exchange's moderator runs this program on the submitted stories before handing them out. It
compares each story's tags with its recipient's sign-up, and gives one of three verdicts, with a
private note for the writer:

- It **accepts** a story that's long enough, fills one whole request and has nothing unwanted. Only
  then is there a message for the recipient, which gives the story's title and never names the
  writer.
- It asks the writer to **revise** a story that's too short, has something that its recipient
  doesn't want, or can't fill any request. A story can't fill a request whose own list rules it out.
- It **asks the moderator** if the answer might depend on an unknown or ambiguous tag, or on a
  problem in the sign-up, such as having no requests.

It sees tags, titles and word counts, and not the stories themselves. Each story is checked alone,
so nothing looks for a member who has no gift, or has two.

## Checking stories

The command reads two files. The first is the setup, which has the shortest length allowed, the
*hierarchy* of tags that the exchange knows, and the sign-ups. Save this one as setup.json:

```json
{
  "min_words": 1000,
  "hierarchy": {
    "fandoms": [{"name": "Harbor Lights", "characters": [{"name": "Sam"}, {"name": "Mira"}]}],
    "themes": [{"name": "Character Death"}, {"name": "Drowning", "broader": ["Character Death"]}]
  },
  "recipients": [
    {
      "name": "Juniper",
      "requests": [{"fandoms": ["Harbor Lights"], "tags": ["Sam/Mira"]}],
      "unwanted": ["Character Death"]
    }
  ]
}
```

The second lists the stories. Save this one as stories.json:

```json
[
  {"writer": "Quill", "recipient": "Juniper", "words": 2400, "title": "The Long Tide",
   "fandoms": ["Harbor Lights"], "tags": ["Mira/Sam"]},
  {"writer": "Wren", "recipient": "Juniper", "words": 1800,
   "fandoms": ["Harbor Lights"], "tags": ["Sam/Mira", "Drowning"]},
  {"writer": "Ash", "recipient": "Juniper", "words": 1200,
   "fandoms": ["Harbor Lights"], "tags": ["Sam/Mira", "Shipwreck"]}
]
```

With both in this project's folder, build the command and run it:

```sh
stet build
tmp/main setup.json stories.json
```

It prints this report, or the same in JSON if you add `--json`:

```text
1. Quill for Juniper: accept
  To the writer:
    Your story is accepted. It fills request 1. Thank you!
  To the recipient:
    Your gift is ready: “The Long Tide”, a story of 2,400 words, set in Harbor Lights.

2. Wren for Juniper: revise
  To the writer:
    Please revise your story and send it again.
    - Your recipient doesn't want “Character Death”, which includes “Drowning”. Take it out of the story, and not just out of the tags.

3. Ash for Juniper: ask the moderator
  To the writer:
    The moderator needs to look at this before your story can be accepted.
    - Your tag “Shipwreck” isn't in the tag hierarchy.
  To the moderator:
    The story's tag “Shipwreck” isn't in the tag hierarchy.

accept: 1, revise: 1, ask the moderator: 1
```

The third story waits because “Shipwreck” might be something that Juniper doesn't want. Add it to
the hierarchy, or have the writer change the tag, and run the command again.

A report pairs writers with recipients, so keep it to yourself, and pass on each note or message
separately.

There are three things to watch for:

- **A request that's all blank accepts a story in any fandom,** and the other requests' lists don't
  bind it. Remove the unused rows of a sign-up form.
- **"Its request calls for it" can cover tags that nobody requested.** If someone requests
  "Drowning" and doesn't want "Character Death", a story that also has "Murder" raises just the same
  question. Read the story's tags before you approve it.
- **Check a story again once its questions are settled.** An unclear tag can hide something
  unwanted, and the question won't mention that.

The command exits with 0 whatever the verdicts, 1 for a mistake in a file, 2 for a wrong argument or
a file that can't be read, 3 if output was lost, and 141 if a pipe's reader went away.

## The files

[example/setup.json](example/setup.json) and [example/stories.json](example/stories.json) are a
larger example that shows every field, and [example/report.txt](example/report.txt) is their report.
The rest of this page uses their names. Fields marked ? may be left out, and any other is refused.

| Where | Fields |
|-|-|
| The setup | `min_words`, `hierarchy`, `recipients` |
| The hierarchy | `fandoms`?, `relationships`?, `themes`? |
| A fandom | `name`, `synonyms`?, `characters`? |
| A character | `name`, `synonyms`? |
| A relationship, if it has nicknames | `name`, `synonyms` |
| A theme | `name`, `synonyms`?, `broader`? |
| A recipient | `name`, `requests`, `unwanted` |
| A request | `fandoms`, `tags`?, `unwanted`? |
| A story | `writer`, `recipient`, `words`, `fandoms`, `tags`, `title`? |

`tags` and `unwanted` mix characters, relationships and themes. A story fills a request if it has
all of that request's fandoms and tags. A recipient's `unwanted` binds every story for them, and a
request's binds that request alone, on top of it.

- A theme counts as every theme above it, so "Baking" fills a request for "Fluff", and "Drowning" is
  excluded by "Character Death". It doesn't count as those beneath it, so someone who only dislikes
  "Drowning" can be given a story that's tagged "Character Death".
- `Sam/Mira` is a romance and `Sam & Mira` a friendship, with any number of people in any order.
  Only the same bond between exactly the same people fills a request for one.
- A relationship counts as each of its characters. It also counts as the theme "Romance" or
  "Friendship", if the hierarchy has that as a name or a synonym.
- An unwanted character excludes a story that has them, alone or in any relationship.
- An unwanted `Sam/Mira` excludes itself and `Jo/Mira/Sam`. It doesn't exclude `Sam & Mira`, the two
  tagged separately, or `Sam/Jo` beside `Mira/Jo`.
- A shared name means the character from the story's or the request's own fandoms, or in a
  recipient's list, from those of all their requests. If that doesn't settle it, write
  `Sam (Starfall)`. Listing `Sam/Mira` as one pair's nickname doesn't change that.
- In a relationship, a shared name is also unclear if another member is visiting from a fandom that
  has someone of that name too. So in Harbor Lights, `Sam/Vega` goes to the moderator, while
  `Sam Reyes/Vega` is clear, and so are `Sam` and `Vega` tagged separately.
- A character called `Jekyll/Hyde` needs a synonym to be in a relationship, and is shown by it
  there, as in `Jekyll/Mina`.

[NOTES.md](NOTES.md) has the finer rules, such as which spellings count as the same.

## Titles

A `title` isn't a tag, and only shows in the recipient's message, on one line:

    Your gift is ready: “The Long Tide”, a story of 2,400 words, set in Harbor Lights.

It first loses its direction marks, and any control characters that aren't spacing. It's left out if
it's then blank, or if the message would have the writer's name, even within a word. It's also left
out if the title itself has the name's letters and digits, whatever their case, accents, spacing,
punctuation or style. So Zoë loses “From Zoe”, and quill_feather loses “By Ｑｕｉｌｌ Feather”.

Read a title before you pass it on, because the check still misses:

- part of the name, initials, a nickname or a hint, such as “Quill's Tale” by Quill Feather
- a name that's spelled another way, backward, in another script or with other letters in between,
  such as “Mueller” for Müller, or “lliuQ”
- look-alikes, such as a Cyrillic о for a Latin o, “Qu1ll”, or letters that are upside down
- styled letters and digits that Unicode doesn't map to plain ones, such as 🇶 and ❶. Small capitals
  and letters like 🅠 and 🆀 are caught.
- another form of a name that has no letter or digit, such as “? ? ?” by ???

The rest of the message is only searched for the name as names are compared, so Zoe's recipient can
hear that their gift is set in Zoë's Ark.

## The library

exchange.stet is the entry point, and uses no files. Add it to your own project with
`stet add THIS_FOLDER fans/exchange`, with any scope in place of `fans`. Its `Setup` and `Story`
have the fields above, so they can be built in code or read from JSON.

```stet
import io
import json
import fans/exchange { Exchange, Setup, Story }

fn main() {
  checker = Exchange(json.decode_strict<Setup>(io.read("example/setup.json")))
  review = checker.check(Story {
    writer: "Quill",
    recipient: "Juniper",
    words: 2400,
    fandoms: ["HL"],
    tags: ["Jo/Mira/Sam", "Baking"],
  })

  Console.print("{review.verdict}: {review.note_for_writer}")
}
```

## What's proved, and what isn't

### What a moderator can rely on

These promises are proved, which means that the compiler has checked them for every possible input:

- An accepted story is long enough, and has everything that one request asks for. Pieces of
  different requests never add up, and a friendship never stands in for a romance.
- An accepted story isn't tagged with a theme, a character or a pairing that its recipient ruled
  out, either for every story or for the request that it's accepted for. Ruling out a theme also
  rules out every theme beneath it.
- A story for another member that's long enough, fills one of their requests and has nothing
  unwanted is accepted, so long as nothing on it or in their sign-up is unclear.
- If an unclear tag could change the verdict, you're asked.
- A recipient only gets a message for an accepted story, and a title never changes a verdict.

They rely on each tag being understood as its writer meant it, and that is partly only tested. In
particular, no proof says which spellings are the same, or which of two characters a shared name
means. The writer's name is kept out of the recipient's message by a check on every call, which
can miss the things that are listed under Titles. The wording of notes and reports is only tested.

### Exactly what's proved

These hold from the setup and the story as they were typed:

- A story isn't accepted if one of its `tags` is a theme on its recipient's own list, or one that
  the moderator put any number of levels beneath it, whichever names or synonyms were used.
- An accepted story is long enough, and has every fandom and tag of a single request. Nothing on it
  is excluded by that request's list, or by the recipient's. Where a name has several meanings, this
  is proved for one of them. Choosing the right one is only tested.
- The loaded hierarchy has exactly the moderator's themes, with their spellings and `broader` links.
  A romance or a friendship counts as the theme of that name.
- A fandom, a tag or a dislike that isn't blank is never dropped. It's either read as something that
  it can mean, or marked as unclear. Nothing is read that wasn't typed.
- A tag that joins characters' names is never read as a relationship of another bond or size, with
  someone whom it doesn't name or without someone whom it does, whatever nicknames are listed.
- Nor is it read as a relationship that passes over a namesake: anyone who has one of its names, and
  is from the same fandom as a member, is a member too. That holds for stories, requests and both
  kinds of dislike.
- A story's or a request's tag that joins characters from its own fandoms is read as a relationship
  between characters of those names, or marked as unclear. No theme or character with the same
  spelling hides it.
- There's a message for the recipient exactly when the story is accepted.
- A title never changes a verdict, a writer's note or a moderator's question. A blank title gets the
  same answer as none.

Given a story's title, length and writer, and a request's fandoms, the message has the title unless
it's blank or a check below finds the writer's name. Otherwise it has the wording for no title.

A story goes to the moderator if its recipient is unknown, or is its own writer. Given the tags as
they were read, any other story is:

- **accepted** exactly when it's long enough, has all of one request, and passes both that request's
  list and the recipient's. That request must have no unclear fandom or tag. If several qualify,
  it's accepted for the first.
- **sent back to revise** exactly when one of these holds:
  - It's too short.
  - The recipient has requests, and all of them are out of its reach.
  - The recipient's list excludes something on it, and no request within its reach might be asking
    for what that entry excludes.
- **sent to the moderator** otherwise, and then at least one question has been found.

A story *passes* an empty list. It passes any other if the list excludes nothing on it, and nothing
in the list or on the story is unclear. A request is *out of reach* if the story lacks part of it,
whatever the story's unclear tags mean. It's also out of reach if its own list excludes something on
the story, unless the request might itself be asking for what that entry excludes.

These also hold, given the tags as they were read:

- No tag on an accepted story is excluded by the recipient's list, or by that of the request it's
  accepted for. That covers a theme at any depth, a character alone or in a relationship, and a
  relationship with anyone added.
- A story that's accepted for one request is still accepted whatever the other requests rule out.
- An accept or a revise stays the same whatever the unclear tags turn out to mean, on the story, in
  the requests or in any list of dislikes. That supposes that an unclear fandom turns out to be a
  fandom, that no other tag does, and that the clear tags keep their meanings.
- A requested relationship or fandom is only filled by a tag for that very one.
- Two relationships are the same exactly when they have the same bond and the same characters, in
  any order.

### The limits of the proofs

The proofs cover the calls that return, so they don't rule out a crash. They take the code's word
for which spellings are the same, which tags and titles are blank, what a title's letters are, where
a tag splits at / or &, and which characters, fandoms and nicknames a spelling finds. They'd also
hold if every setup were refused, every tag were marked as unclear, or a check for the writer's name
found it in every title.

### Checked on every call

The recipient's message, with its title, is checked for the writer's whole name, ignoring case, and
the title for the name's letters and digits. It's proved that no message or title skips its check,
and tested that a wording without the name is always found. What the checks miss is listed above.

### Only tested

The following are tested, but aren't proved:

- All that the proofs take the code's word for, including that the typed order of a relationship's
  characters changes nothing.
- Which setups are refused, such as one whose nickname names other people.
- That a clear tag is read without a question, and which character or relationship a shared name
  means, including which fandoms settle a dislike.
- That a theme or a character with the same spelling doesn't hide an unwanted relationship.
- That a story tagged with a romance is refused for someone who doesn't want "Romance". Each step is
  proved for characters from the story's own fandoms, but not the steps together.
- How a title is put on one line and loses its control characters, and that the message is made from
  the right story and request.
- That a writer who adds what a note asks for isn't sent back for lack of it. src/notes.tests
  follows the notes in generated hierarchies whose names are easily confused.
- That extra spaces in the hierarchy change no review.
- Which questions the moderator gets and in what order, beyond there being at least one.
- Writing the notes, passing the questions on in words, reading the files and printing the report.

src/model.tests compares the verdicts with a plain model, in src/model/, on generated exchanges.
They have crossovers, shared names, nicknames, "Romance" and "Friendship" themes, dislikes of every
kind in both kinds of list, and unknown tags in every list. It also checks that an accept or a
revise stands once an unknown tag or a shared name is typed clearly. test/large.sh checks 9,000
stories against 90,000 tags, which takes about a second.

To run all the checks, run `stet prove --thorough` and then `stet test --thorough --scripts`.
[AGENTS.md](AGENTS.md) says where each part of the code is.
