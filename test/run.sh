#!/bin/sh
# Runs the built program, $PROGRAM, on the example. It starts in an empty folder.
set -eu
example=$(dirname "$0")/../example

"$PROGRAM" "$example/setup.json" "$example/stories.json" > report
diff "$example/report.txt" report

code=0
"$PROGRAM" "$example/setup.json" missing 2> errors || code=$?
test "$code" = 2
grep -q 'no such file or folder' errors
