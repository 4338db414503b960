1. Quill for Juniper: accept
  To the writer:
    Your story is accepted. It fills request 1. Thank you!
  To the recipient:
    Your gift is ready: “The Long Tide”, a story of 2,400 words, set in Harbor Lights.

2. Wren for Quill: revise
  To the writer:
    Please revise your story and send it again.
    - Your recipient doesn't want “Character Death”, which includes “Drowning”. Take it out of the story, and not just out of the tags.
    - It has to fill one whole request. Any of these will do.
    - Request 1 still needs “Mira Holt & Sam Reyes”. “Mira Holt/Sam Reyes” is a romance, not a friendship.
    - Request 2 still needs “Baking”.
    - Request 2 rules out “Mira Holt/Sam Reyes”.

3. Juniper for Wren: ask the moderator
  To the writer:
    The moderator needs to look at this before your story can be accepted.
    - Your character “Sam” could mean “Sam Reyes” or “Sam (Starfall)”.
  To the moderator:
    The story's character “Sam” could mean “Sam Reyes” or “Sam (Starfall)”.

accept: 1, revise: 1, ask the moderator: 1
