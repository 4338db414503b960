# Notes

## Open questions about the spec
- **Should a note ask for a character alone by a name that's unclear?** A request for "Hyde" gets
  `still needs “Jekyll/Hyde”`. A story with that tag isn't sent back, but it goes to the moderator,
  since it could also be a romance. Asking for “Jekyll” would get it accepted.
- **Should rule 11 reach a nickname such as "Sam/Doc"?** If that's listed for Sam Reyes and Vega, it
  stays clear in Harbor Lights, though Vega's fandom has a Sam, since the moderator said who it means.

## Rules that must always hold
1. I'm never given a story with a tag that my own list excludes, or that the list of the request
   it's accepted for excludes. A theme excludes itself and every theme beneath it. A character
   excludes any tag that has them, alone or in a relationship. A relationship excludes itself, and
   any larger one of the same bond that has all its people.
2. An accepted story fills one of my requests completely. Pieces of several never add up to one.
3. A friendship never stands in for a requested romance, or the reverse, and nor does a relationship
   with someone added, left out or replaced.
4. The order of the characters in a relationship changes nothing.
5. A message for me never contains my writer's name. Nor does its title have the name's letters and
   digits, in any case, with any accents or punctuation, or in full-width or styled letters.
6. The checker never guesses. If an unknown tag or a shared name could change the verdict, the
   moderator is asked. So an accept or a revise still stands whatever the unclear tags, in any list,
   turn out to mean.
7. A story that's long enough, fills a request and has nothing unwanted or unclear is accepted.
8. What I rule out for one request never stops a story from being accepted for another.
9. A title never changes a verdict, a writer's note or a moderator's question.
10. A blank title gets the same answer as none.
11. The checker never guesses which namesake a pairing means. On a story, in a request or in either
    kind of list, a shared name in a relationship is unclear if another member comes from outside
    the fandoms that would settle it, and that member's fandom has someone of that name too.
12. Once I add what a note asks for, I'm never sent back for lack of it.

## Other rules
- Tags and members' names are compared without regard to case, extra spaces, invisible characters or
  whether an apostrophe is curly. I, i, İ and ı are one letter. Accents count, and so do a missing
  space and full-width forms.
- Extra spaces in the hierarchy's names and synonyms change no verdict, note, question or message.
  Those are spaces of any kind at either end, and all but one between two words. So one within a
  name still counts, and "Sam (Starfall )" is unknown.
- Blank tags are ignored. A blank name in the hierarchy, or for a writer or a listed recipient, is
  refused.
- A theme or a character may have a / or an & in its name, such as "Hurt/Comfort", and the order of
  its parts doesn't matter. If those are all characters' names too, the tag means whichever fits
  the story's or the request's fandoms, and a theme fits any. If both fit or neither does, it's
  unclear, and needs a synonym or a name such as "Cloak (Glass)".
- A nickname that's made of characters' names alone is read by those names, as if it weren't listed.
  One such as "Sam/Doc" is unclear in a story whose fandoms have another Sam, or aren't known.
- A / or & between a ( and its ) is part of a name. A tag that mixes the two signs is split at the
  /. One that joins a name with a stray ( to a name with a stray ) is unclear in every order, so
  one of them needs a synonym.
- Every sign of a relationship's kind splits it, so "Jekyll/Hyde/Mina" is three people if all three
  names are known, and is otherwise unclear. A character called "Jekyll/Hyde" needs a synonym to be
  in a relationship.
- Wherever a relationship is shown, a member whose main name would be misread there goes by their
  first synonym that works, in their main name's place. That's a name with a /, one with an & in a
  friendship, or one with a stray parenthesis that would pair up with another member's. A shared
  synonym has its fandom added, as a main name does. One is passed over if it's shared within that
  fandom, or, unless it's the last, if the whole tag would then spell a theme or a character.
- A character may appear twice in a relationship, so "Sam/Sam/Jo" isn't "Sam/Jo". An unwanted
  "Sam/Sam" only excludes a romance that has Sam at least twice, so it doesn't exclude
  "Jo/Mira/Sam".
- A nickname doesn't settle a shared name if the other character is in the story's fandoms. With two
  Holts in a fandom, "Sam/Holt" is unclear even if it's listed.
- Under rule 11, the question lists the namesakes in the settling fandoms and in the visitors'. A
  visitor whose own name is unclear counts as being from each of their possible fandoms. A nickname
  such as "Samira" or "Sam/Doc" means the pair that it's listed for, even if one is a visitor.
- An unsettled shared name is treated like an unknown tag, even if each of its meanings would give
  the same verdict.
- A tag in the wrong list fills no request, whether it's a theme among a story's fandoms or a fandom
  among its tags. If the story is sent back for lack of it, the writer hears which tag is misplaced.
- A character from another fandom may be tagged, if the name is clear. If any of a story's fandoms
  is unclear, none of them settles a shared name.
- An unclear fandom might be any fandom, and any other unclear tag might be any character,
  relationship or theme. Either kind might be unwanted, but an unclear fandom can't fill a request
  for anything but a fandom.
- A story that's tagged more broadly than a dislike passes, as "Violence" does for someone who only
  dislikes "Torture".
- A dislike is read as a request's tag is, so a name that could be a theme or a character may be
  unclear. In a request's list, that request's fandoms settle shared names. In the recipient's list,
  the fandoms of all their requests do, unless one request has no fandom or an unclear one.
- An unclear entry in the recipient's list holds up every story. One in a request's list only keeps
  a story from being accepted for that request.
- A request calls for a dislike if the dislike would exclude one of its tags. What the recipient's
  list excludes isn't a certain fault if the story might fill a request that calls for it, or that
  has an unclear fandom or tag. Such a story goes to the moderator, and is never accepted.
- An entry in a request's list bars that request if it excludes something on the story, unless the
  request calls for it or has an unclear fandom or tag. A barred request counts as one that the story
  can't fill, so it excuses nothing on the recipient's list.
- If a story can't fill any request, its writer hears what each one still needs, then each entry that
  bars it in the list's order, and at the end the story's unclear tags.
- What's still needed goes by its main name. If that would be taken for something else, or not be
  understood, in the request's fandoms or in those and the story's, it's spelled as the request has
  it. A name that would only be unclear there is kept, so a story that adds it goes to the moderator.
- If the name that's still needed is both a fandom's and something else's, its kind comes first, as
  in `the fandom “Merlin”`. A synonym counts, and so does a relationship that the name spells out,
  such as "Rizzoli & Isles".
- A fault that's certain means "revise", even if there are questions too. The moderator still sees
  those.
- A story that goes to the moderator brings the questions about the list of each request that it
  might fill. So does one that's sent back, unless it fills a request and certainly passes its list.
  They follow those about the recipient's list, and one that several lists raise is asked once.
- A story is accepted for the first request that it fills and whose list it certainly passes: the
  list excludes nothing on the story, no entry is unclear, and, if the list has any entry, no fandom
  or tag on the story is unclear. A request with no fandoms and no tags is filled by any story.
- A story goes to the moderator if its recipient is unknown or is its own writer. So does an
  otherwise sound one whose recipient has no requests.
- Each story is checked alone. Nothing looks for a member who has no gift, or has two.
- A recipient's message is only made for an accepted gift. It gives the story's title, its length
  and the request's fandoms, and holds nothing from a list of dislikes and nothing else that the
  writer typed. If the writer's name happens to be in that, even within a word, it's the message
  without the title, or failing that "You have a gift!", or failing that "🎁". The wording may
  depend on the writer in this way, though that can hint at who they are.
- A title is left out even if the name is within a word or across several, so a writer called Ash
  loses "Crash Landing". Nobody is told, because of rule 9. In that search the stroke of ø or ł is an
  accent, ʻ is an apostrophe, and small capitals and letters such as 🅐 and 🅰 are styled letters.
- A title of nothing but spaces, control characters and invisible characters is blank, and invisible
  characters alone don't make a word in one. A `null` title isn't text, so it's refused.
- A setup is refused if a recipient is listed twice, a theme is beneath itself, a broader theme or a
  listed relationship is unclear, or a nickname reads as a relationship of another bond or size, or
  between other people. A nickname reads as a relationship if all of its parts are characters'
  names, or if one is a name in a member's fandom.
- Entries may share a synonym. But a setup is refused if a main name is also a name or a synonym of
  another theme, another fandom, or another character in the same fandom, or if two themes share
  "Romance" or "Friendship".
