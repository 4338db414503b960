#!/bin/sh
# Runs the README's example, and expects the report that it shows. It starts in an empty folder.
set -eu
readme=$(dirname "$0")/../README.md

# Prints the README's Nth block of code in this language.
block() {
  awk -v fence="\`\`\`$1" -v n="$2" '
    /^```/ { inside = ($0 == fence && ++seen == n); next }
    inside' "$readme"
}

block json 1 > setup.json
block json 2 > stories.json
block text 1 > expected
"$PROGRAM" setup.json stories.json > report
diff expected report
