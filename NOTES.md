# Notes

## Open questions about the spec
- **Is a story that's tagged more broadly than a dislike acceptable?** The spec only excludes the
  themes beneath an unwanted one. So a story tagged "Violence" passes for someone who only dislikes
  "Torture".
- **May a dislike be a character or a pairing?** The spec speaks of unwanted themes. Anything else
  in that list sends the recipient's gift to the moderator.
- **What if a request asks for something that its own recipient doesn't want?** No story could
  satisfy both, so one that fills that request goes to the moderator, and is never accepted.
- **What does a recipient's message say?** The spec only says what it leaves out. It holds nothing
  that the writer typed, and is only made for an accepted gift.

## Rules that must always hold
1. I'm never given a story that's tagged with a theme I don't want, or with any theme beneath it.
2. An accepted story fills one of my requests completely. Pieces of several never add up to one.
3. A friendship never stands in for a romance, or the reverse, and nor does a relationship with
   someone added or left out.
4. The order of the characters in a relationship changes nothing.
5. A message for me never contains my writer's name.
6. The checker never guesses. If an unknown tag or a shared name could change the verdict, the
   moderator is asked.
7. A story that's long enough, fills a request and has nothing unwanted or unclear is accepted.
