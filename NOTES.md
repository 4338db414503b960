# Notes

## Open questions about the spec
- **Is a story that's tagged more broadly than a dislike acceptable?** The spec only excludes the
  themes beneath an unwanted one. So a story tagged "Violence" passes for someone who only dislikes
  "Torture".
- **May a dislike be a character or a pairing?** The spec speaks of unwanted themes. Anything else
  in that list sends the recipient's gift to the moderator.
- **What if a request asks for something that its own recipient doesn't want?** No story could
  satisfy both, so one that fills that request goes to the moderator, and is never accepted.
- **May a nickname settle a shared name?** Here it doesn't if the other character is in the story's
  fandoms, since the writer may have meant them. With two Holts in a fandom, "Sam/Holt" goes to the
  moderator even if it's listed.
- **Should a shared name go to the moderator if each of its meanings gives the same verdict?** Here
  it's treated like an unknown tag. So a story tagged "Holt" waits whenever its recipient has a
  dislike, though neither Holt is a theme. Trying each meaning would leave fewer questions.
- **Does a tag in the wrong list fill a request?** Here a theme among a story's fandoms doesn't, and
  nor does a fandom among its tags. The writer is told to revise, and which tag is misplaced. It
  could go to the moderator instead.
- **Can a name with a / or an & in it be part of a relationship?** Here every sign of the
  relationship's kind splits it, so "Jekyll/Hyde/Mina" is three people if all three names are known,
  and is otherwise unclear. A character called "Jekyll/Hyde" needs a synonym for that. The moderator
  could be asked instead, but then also about "Tom & Jerry & Spike" wherever that duo is listed.
- **What does a recipient's message say?** The spec only says what it leaves out. It holds nothing
  that the writer typed, and is only made for an accepted gift.
- **May the message's wording depend on who the writer is?** It has to for the name to be left out,
  but someone who gets "You have a gift!" can work out that their writer's name is part of the usual
  message, such as "Star" in "Starfall". Giving everyone the short wording would hide most of that.

## Rules that must always hold
1. I'm never given a story that's tagged with a theme I don't want, or with any theme beneath it.
2. An accepted story fills one of my requests completely. Pieces of several never add up to one.
3. A friendship never stands in for a romance, or the reverse, and nor does a relationship with
   someone added, left out or replaced.
4. The order of the characters in a relationship changes nothing.
5. A message for me never contains my writer's name.
6. The checker never guesses. If an unknown tag or a shared name could change the verdict, the
   moderator is asked.
7. A story that's long enough, fills a request and has nothing unwanted or unclear is accepted.

## Other rules
- Tags and members' names are compared without regard to case, extra spaces, invisible characters or
  whether an apostrophe is curly. Accents count, and so do a missing space and full-width forms.
- Blank tags are ignored. A blank name in the hierarchy, or for a writer or a listed recipient, is
  refused.
- A theme or a character may have a / or an & in its name, such as "Hurt/Comfort", and the order of
  its parts doesn't matter. If those are all characters' names too, the tag means whichever fits
  the story's or the request's fandoms, and a theme fits any. If both fit or neither does, it's
  unclear, and needs a synonym or a name such as "Cloak (Glass)".
- A nickname that's made of characters' names alone is read by those names, as if it weren't listed.
  One such as "Sam/Doc" is unclear in a story whose fandoms have another Sam, or aren't known.
- A / or & between a ( and its ) is part of a name. A tag that mixes the two signs is split at the
  /. One that joins a name with a stray ( to a name with a stray ) is unclear in every order, so
  one of them needs a synonym.
- A character may appear twice in a relationship, so "Sam/Sam/Jo" isn't "Sam/Jo".
- A character from another fandom may be tagged, if the name is clear. If any of a story's fandoms
  is unclear, none of them settles a shared name.
- An unclear fandom might be any fandom, and any other unclear tag might be any character,
  relationship or theme. Either kind might be an unwanted theme, but an unclear fandom can't fill a
  request for one. An unwanted theme isn't a certain fault if the story might fill a request that
  has an unclear tag.
- A fault that's certain means "revise", even if there are questions too. The moderator still sees
  those. A writer who's told what a request still needs also hears of the story's unclear tags.
- If a story fills several requests, it's accepted for the first. A request with no fandoms and no
  tags is filled by any story.
- A story goes to the moderator if its recipient is unknown or is its own writer. So does an
  otherwise sound one whose recipient has no requests.
- Each story is checked alone. Nothing looks for a member who has no gift, or has two.
- A recipient's message gives the story's length and the request's fandoms. If the writer's name
  happens to be in that, even within a word, it's "You have a gift!", or failing that "🎁".
- A setup is refused if a recipient is listed twice, a theme is beneath itself, a broader theme or a
  listed relationship is unclear, or a nickname reads as a relationship of another bond or size, or
  between other people. A nickname reads as a relationship if all of its parts are characters'
  names, or if one is a name in a member's fandom.
- Entries may share a synonym. But a setup is refused if a main name is also a name or a synonym of
  another theme, another fandom, or another character in the same fandom, or if two themes share
  "Romance" or "Friendship".
