#!/bin/sh
# Adds the library to a new project, and calls it there as the README says to.
set -eu
library=$(cd "$(dirname "$0")/.." && pwd)

stet new caller tool empty
cd caller
stet add "$library" fans/exchange

cat > src/main.stet <<'END'
import fans/exchange { Definitions, Exchange, Recipient, Request, Setup, Story, ThemeEntry }

fn main() {
  themes: List<ThemeEntry> = [
    ThemeEntry { name: "Clowns" },
    ThemeEntry { name: "Character Death" },
    ThemeEntry { name: "Drowning", broader: ["Character Death"] },
  ]

  requests: List<Request> = [Request { fandoms: [], unwanted: ["Clowns"] }]
  checker = Exchange(Setup {
    min_words: 1000,
    hierarchy: Definitions { themes },
    recipients: [Recipient { name: "Juniper", requests, unwanted: ["Character Death"] }],
  })

  story = Story { writer: "Quill", recipient: "Juniper", words: 2400, fandoms: [], tags: [] }
  drowning = Story { ..story, tags: ["Drowning"] }
  clowns = Story { ..story, tags: ["Clowns"] }
  Console.print([story, drowning, clowns].map(each => checker.check(each).verdict.name).join(" "))

  for gift in [story, Story { ..story, title: "The Long Tide" }] {
    Console.print(checker.check(gift).message_for_recipient else "no message")
  }
}
END

stet run src/main.stet > output
diff - output <<'END'
accept revise revise
Your gift is ready: a story of 2,400 words.
Your gift is ready: “The Long Tide”, a story of 2,400 words.
END
