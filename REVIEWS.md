# Reviews

## 2027-01-09, of f333bd3

Tried, through the built command: about 50 odd titles and writers' names; files that were cut short,
doubled, linked, or had repeated, null or mistyped fields; the edge of the length; shared names in
crossovers and in both kinds of list; and names that are also a theme or a fandom. In 70,000 random
stories, no verdict changed with a title, a tag's case, a repeated tag, or the order of any list or
relationship. 100,000 stories, a chain of 200,000 themes and a story with 20,000 tags each took
under a second. The README's sample and bug 1 were also run from another project.

### Bugs, worst first

**1. A title in another case gives away a writer whose name has a Turkish ı or İ.** With
example/setup.json, the stories are:

    [{"writer": "Aslı", "recipient": "Juniper", "words": 2400, "title": "A GIFT FROM ASLI",
      "fandoms": ["HL"], "tags": ["Jo/Mira/Sam", "Baking"]}]

- Right: the message without the title, as "A Gift from Aslı" gets, and as Quill gets for "A GIFT
  FROM QUILL". SPEC.md says that a message never contains the writer's name, NOTES.md says that names
  are compared without regard to case, and ASLI is Aslı in capitals.
- Got: `Your gift is ready: “A GIFT FROM ASLI”, a story of 2,400 words, set in Harbor Lights.`
- The same happens for İpek with "a gift from ipek", and for Deniz with "DENİZ’DEN". And a story by
  "ASLI" for "Aslı" is accepted, where one for its own writer should go to the moderator.

**2. When a fandom is named after its character, the note doesn't say what's wrong.** The hierarchy
is `{"fandoms": [{"name": "Merlin", "characters": [{"name": "Merlin"}, {"name": "Arthur"}]}]}`, and
the request is `{"fandoms": ["Merlin"], "tags": ["Arthur"]}`. A story that's long enough has
`"fandoms": [], "tags": ["Merlin", "Arthur"]`.

- Right: revise, with a note that Merlin is needed among the fandoms. NOTES.md says that a writer who
  is sent back for a fandom among their tags hears which tag is misplaced.
- Got: revise, with only `Request 1 still needs “Merlin”.`, though the story is tagged "Merlin".
- If the request's tag is "Merlin" too, a story in that fandom without the character gets the same
  note, and one with neither gets `still needs “Merlin” and “Merlin”`. The verdicts are right.

### For the owner to decide

The first four use the example's hierarchy.

- **Should a pairing's other members help to settle a shared name?** Someone who only requests
  Starfall lists "Sam/Mira" as unwanted. That's read as Starfall's Sam with Mira Holt, so a crossover
  tagged "Samira" or "Sam Reyes/Mira" is accepted, and nobody is asked. Likewise a story in Harbor
  Lights tagged "Sam/Vega" passes an unwanted "Sam (Starfall)/Vega". It's what README.md says, but the
  recipient gets the very pairing that they meant to rule out.
- **Should a tag that's broader than a dislike raise a question?** A story tagged "Character Death"
  is accepted for someone who doesn't want "Drowning", as NOTES.md says.
- **How near to the writer's name may a title come?** These are passed on: "From Zoe" by Zoë, "ΝΙΚΟΣ"
  by Νίκος (Greek capitals drop the accent), "Ｑｕｉｌｌ" and "𝐐𝐮𝐢𝐥𝐥" by Quill, and "Quill Feather" by
  quill_feather. On the other side, a writer called Tor or Rea never has a title passed on, since
  "story" and "ready" have their names. Their recipient hears "You have a gift!", and nobody is told.
- **Should a title's control characters and direction marks be dropped?** The text report shows a
  Hebrew title's right-to-left mark as "�" in the message that's to be passed on. The JSON report
  keeps them all, so U+202E followed by "lliuQ" reaches a recipient, and would display as "Quill".
- **Should a dislike be unclear if it's also a fandom's name, or both a theme's and an outside
  character's?** With bug 2's hierarchy and a fandom Starfall, an unwanted "Merlin" is only the
  character, so a Starfall and Merlin crossover is accepted. Any other unwanted fandom goes to the
  moderator. And if "Angel" is a theme, and a character outside the recipient's fandoms, an unwanted
  "Angel" is only the theme, so a story tagged "Angel/Cloak" is accepted.
- **Will a hierarchy ever have tens of thousands of fandoms?** If each has a "Reader" and an "Original
  Character", loading takes 0.2 s for 5,000 fandoms, 10 s for 30,000 and 104 s for 60,000. With
  names that differ, 60,000 take 0.5 s. It isn't counted as a bug, since an exchange is unlikely to be
  that large. But even with 5,000, a story that has both tags and a mistyped fandom gets every
  namesake listed, in 550 KB of report.

## 2027-01-09, second review, of 411d956

The code is the same as above, so those two bugs are still open.

Tried, through the built command: 40,000 stories in 400 setups that were built from known meanings,
and then spelled with synonyms, nicknames and "Name (Fandom)", with /, & and parentheses in the
names of fandoms and themes. Every verdict matched a separate model, as did those of 730 stories
tagged with just what a note asked for. Also stray spaces in the hierarchy, blank requests, pipes,
the report fed back in, other encodings, odd numbers, a full disk, and 50 requests with 200 dislikes
each (4 s for 200 stories). A fandom with 100 synonyms, and 2,000 characters with 10 each, loads in
4 s but takes 820 MB. From another project, a `Setup`, a `Story` and a `Review` each came back from
JSON unchanged.

### Bugs, worst first

Neither lets an unwanted story through.

**3. A writer is sent back for lack of the very tag that they have, if a character's main name has a
/.** The setup is:

    {"min_words": 1000,
     "hierarchy": {"fandoms": [{"name": "Gothic", "characters": [
       {"name": "Jekyll/Hyde", "synonyms": ["Jekyll", "Hyde"]}, {"name": "Mina"}]}]},
     "recipients": [{"name": "Juniper", "unwanted": [],
       "requests": [{"fandoms": ["Gothic"], "tags": ["Jekyll/Mina"]}]}]}

A story in Gothic that's tagged "Mina" hears `Request 1 still needs “Jekyll/Hyde/Mina”.` So its
writer sends:

    [{"writer": "Quill", "recipient": "Juniper", "words": 2400, "fandoms": ["Gothic"],
      "tags": ["Jekyll/Hyde/Mina"]}]

- Right: a note that names a tag that would fill the request, such as "Jekyll/Mina", which is
  accepted. NOTES.md says that "Jekyll/Hyde/Mina" is three people, so the note asks for a trio where
  a pair was requested. The moderator gave the character synonyms, as NOTES.md says to.
- Got: revise again, with only `Request 1 still needs “Jekyll/Hyde/Mina”.` The moderator isn't asked.
- A request for "Jekyll & Mina" is shown as “Jekyll/Hyde & Mina”. A story with that tag goes to the
  moderator, with `The story's character “Hyde & Mina” isn't in the tag hierarchy.`

**4. A space at either end of a fandom's name stops "Name (Fandom)" from working.** In
example/setup.json, change `{"name": "Starfall",` to `{"name": "Starfall ",`. The stories are:

    [{"writer": "Quill", "recipient": "Wren", "words": 2400, "fandoms": ["Starfall", "HL"],
      "tags": ["Vega & Sam (Starfall)"]}]

- Right: accept, as without the space. NOTES.md says that tags are compared without regard to extra
  spaces, and README.md says to write "Sam (Starfall)". The fandom "Starfall" itself is still found.
- Got: ask the moderator, with `The story's character “Sam (Starfall)” isn't in the tag hierarchy.`
  Nothing there points to the space.
- An unwanted "Sam (Starfall)" then holds up a sound story, and a listed relationship
  "Sam (Starfall)/Vega" gets the setup refused. The space also reaches the recipient, as in
  `set in Starfall .` A leading or no-break space does all the same.

### For the owner to decide

The first four start from example/setup.json.

- **Should a request that's all blank count?** Give Quill a third request,
  `{"fandoms": [""], "tags": [""]}`, as an unused row of a sign-up form might. A Starfall story tagged
  only "Samira" is then accepted for it, and nobody is asked. Quill didn't ask for that fandom, and
  ruled that pairing out in request 2. It's what NOTES.md says.
- **Should "its request calls for it" say which tags it means?** Add "Murder" beneath "Character
  Death", for someone who requests "Drowning" and doesn't want "Character Death". A story tagged
  "Drowning" and "Murder" raises just the question that "Drowning" alone does: `The story has
  “Character Death”, which is unwanted, but its request calls for it.` A moderator who approves it on
  those words passes on a murder that nobody asked for.
- **Should the moderator hear of a dislike that an unclear tag hides?** Juniper doesn't want Vega. A
  crossover that fills Juniper's request and also has "Sam/Vega" only asks which Sam is meant, and
  never mentions Vega. Likewise a Harbor Lights story for Quill tagged "Jo", "Baking", "Sam/Mira" and
  the unknown "Slow Burn" only asks about "Slow Burn", though request 2 rules out "Sam/Mira". Both
  questions look harmless, and README.md doesn't say to check a story again once they're settled.
- **Should a theme be able to count as a character or a pairing?** If "Past Sam/Mira" is listed as a
  theme, a story tagged with it is accepted for someone who doesn't want Mira, and nobody is asked.
- **Should one person be able to belong to two fandoms?** In another hierarchy, Tony is in the casts
  of both Iron Man and Avengers, so he's two people. Someone requests Iron Man and doesn't want
  "Tony/Steve", and a story in both fandoms tagged "Tony (Avengers)/Steve" is accepted.
