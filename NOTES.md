# Notes

## Rules that must always hold
1. I'm never given a story with a tag that my own list excludes, or that the list of the request
   it's accepted for excludes. A theme excludes itself and every theme beneath it. A character
   excludes any tag that has them, alone or in a relationship. A relationship excludes itself, and
   any larger one of the same bond that has all its people.
2. An accepted story fills one of my requests completely. Pieces of several never add up to one.
3. A friendship never stands in for a requested romance, or the reverse, and nor does a relationship
   with someone added, left out or replaced.
4. The order of the characters in a relationship changes nothing.
5. A message for me never contains my writer's name. Nor does its title have the name's letters and
   digits, in any case, with any accents or punctuation, or in full-width or styled letters.
6. The checker never guesses, on a story, in a request or in either kind of list. If an unknown tag
   or a shared name could change the verdict, the moderator is asked, so an accept or a revise
   stands whatever the unclear tags turn out to mean. In a relationship, a shared name is unclear if
   another member comes from outside the fandoms that would settle it, and that member's fandom has
   someone of that name too.
7. A story that's long enough, fills a request and has nothing unwanted or unclear is accepted.
8. What I rule out for one request never stops a story from being accepted for another.
9. A title never changes a verdict, a writer's note or a moderator's question, and a blank one gets
   the same answer as none.
10. Once I add what a note asks for, I'm never sent back for lack of it.

## Other rules

### Spelling
- Tags and members' names are compared without regard to case, extra spaces, invisible characters or
  whether an apostrophe is curly. I, i, İ and ı are one letter. Accents count, and so do a missing
  space and full-width forms. Extra spaces are those of any kind at either end, and all but one
  between two words, so "Sam (Starfall )" is unknown. In the hierarchy, they change no review.
- Blank tags are ignored. A blank name in the hierarchy, or for a writer or a listed recipient, is
  refused.
- Every sign of a relationship's kind splits it, unless it's between a ( and its ), and a tag that
  mixes the two signs is split at the /. So "Jekyll/Hyde/Mina" is three people if all three names
  are known, and is otherwise unclear. A tag that joins a name with a stray ( to a name with a
  stray ) is unclear in every order, so one of them needs a synonym.

### What a tag means
- A theme or a character may have a / or an & in its name, such as "Hurt/Comfort", and the order of
  its parts doesn't matter. If those are all characters' names too, the tag means whichever fits
  the story's or the request's fandoms, and a theme fits any. If both fit or neither does, it's
  unclear, and needs a synonym or a name such as "Cloak (Glass)". That goes for a dislike too.
- A nickname that's made of characters' names alone is read by those names, as if it weren't listed,
  so with two Holts in a fandom, "Sam/Holt" is unclear. Any other, such as "Samira" or "Sam/Doc",
  means the pair that it's listed for, even if one of them is a visitor. But "Sam/Doc" is unclear in
  a story whose fandoms have another Sam, or aren't known.
- A character from another fandom may be tagged, if the name is clear. A visitor whose own name is
  unclear counts as being from each of their possible fandoms. The question about a name that a
  visitor makes unclear lists the namesakes in the settling fandoms and in the visitors'.
- If any fandom of a story or a request is unclear, none of them settles a shared name. Nor is one
  settled in a recipient's list if any of their requests has no fandom or an unclear one. It's then
  treated like an unknown tag, even if each of its meanings would give the same verdict.
- An unclear fandom might be any fandom, and any other unclear tag might be any character,
  relationship or theme. Either kind might be unwanted, but an unclear fandom can't fill a request
  for anything but a fandom.
- A character may appear twice in a relationship, so "Sam/Sam/Jo" isn't "Sam/Jo". An unwanted
  "Sam/Sam" only excludes a romance that has Sam at least twice.
- A tag in the wrong list fills no request, whether it's a theme among a story's fandoms or a fandom
  among its tags. If the story is sent back for lack of it, the writer hears which tag is misplaced.

### Questions for the moderator
- A request calls for a dislike if the dislike would exclude one of its tags. One that has an
  unclear fandom or tag might be asking for any dislike.
- The moderator sees a story's questions even if it's sent back. Those about the recipient's list
  come first. Then come those about the list of each request that the story might fill, unless it
  fills one, certainly passes that one's list, and is sent back anyway. A question that several
  lists raise is asked once.

### Notes for the writer
- If a story can't fill any request, its writer hears what each one still needs, then each entry that
  bars it in the list's order, and at the end the story's unclear tags.
- What's still needed goes by its main name. If that would be taken for something else, or not be
  understood, in the request's fandoms or in those and the story's, it's spelled as the request has
  it. A name that would only be unclear there is kept, so a request for "Hyde" alone still needs
  “Jekyll/Hyde”, and a story that adds that goes to the moderator.
- If the name that's still needed is both a fandom's and something else's, its kind comes first, as
  in `the fandom “Merlin”`. A synonym counts, and so does a relationship that the name spells out,
  such as "Rizzoli & Isles".
- Wherever a relationship is shown, a member whose main name would be misread there goes by their
  first synonym that works, in their main name's place. That's a name with a /, one with an & in a
  friendship, or one with a stray parenthesis that would pair up with another member's. A shared
  synonym has its fandom added, as a main name does. One is passed over if it's shared within that
  fandom, or, unless it's the last, if the whole tag would then spell a theme or a character.

### The recipient's message
- It gives the story's title, its length and the request's fandoms, and holds nothing from a list of
  dislikes and nothing else that the writer typed. If it would have the writer's name even without
  the title, it's "You have a gift!", or failing that "🎁".
- A title is left out even if the name's letters are within a word or across several, so a writer
  called Ash loses "Crash Landing". Nobody is told, because of rule 9. In that search the stroke of
  ø or ł is an accent, and ʻ is an apostrophe. Invisible characters alone don't make a word in a
  title, so one of nothing but those, spaces and control characters is blank.

### Files that are refused
- A setup is refused if a recipient is listed twice, a theme is beneath itself, a broader theme or a
  listed relationship is unclear, or two themes share "Romance" or "Friendship".
- Entries may share a synonym. But a main name can't also be a name or a synonym of another theme,
  another fandom, or another character in the same fandom.
- A nickname can't read as a relationship of another bond or size, or between other people. It reads
  as a relationship if all of its parts are characters' names, or if one is a name in a member's
  fandom.
- A story's `title` has to be text, so `null` is refused.
