#!/bin/sh
# Checks an exchange that's larger than any real one: 2,000 fandoms that each have a Sam, 40,000
# other characters, 50,000 themes in chains 100 deep, and 9,000 stories. Each recipient and each
# request rules out some people too.
set -eu

awk 'BEGIN {
  printf "{\"min_words\": 1000, \"hierarchy\": {\"fandoms\": ["
  for (f = 0; f < 2000; f++) {
    printf "%s{\"name\": \"Show %d\", \"synonyms\": [\"S%d\"], ", f ? "," : "", f, f
    printf "\"characters\": [{\"name\": \"Sam\"}"
    for (c = 0; c < 20; c++) printf ",{\"name\": \"Person %d-%d\"}", f, c
    print "]}"
  }
  printf "], \"themes\": ["
  for (t = 0; t < 50000; t++) {
    printf "%s{\"name\": \"Theme %d\"", t ? "," : "", t
    if (t % 100) printf ", \"broader\": [\"Theme %d\"]", t - 1
    print "}"
  }
  printf "]}, \"recipients\": ["
  for (r = 0; r < 9000; r++) {
    printf "%s{\"name\": \"Member %d\", ", r ? "," : "", r
    printf "\"unwanted\": [\"Theme 100\", \"Person %d-1\"], \"requests\": [", r % 2000
    for (q = 0; q < 3; q++) {
      f = (r + q) % 2000
      printf "%s{\"fandoms\": [\"Show %d\"], ", q ? "," : "", f
      printf "\"unwanted\": [\"Sam/Person %d-2\", \"Sam & Person %d-0\"], ", f, f
      printf "\"tags\": [\"Sam/Person %d-0\", \"Theme 0\"]}", f
    }
    print "]}"
  }
  print "]}"
}' > setup.json

# A third of the stories are fine, a third are 99 levels beneath an unwanted theme, and a third have
# an unknown tag. Each has a title, and every other writer has signed theirs.
awk 'BEGIN {
  split("Theme 299,Theme 199,Mystery", last, ",")
  printf "["
  for (s = 0; s < 9000; s++) {
    f = (s + 2) % 2000
    printf "%s{\"writer\": \"Writer %d\", \"recipient\": \"Member %d\", ", s ? "," : "", s, s
    printf "\"title\": \"Tale %d%s\", ", s, s % 2 ? " by Writer " s : ""
    printf "\"words\": 1000, \"fandoms\": [\"S%d\"], ", f
    printf "\"tags\": [\"Person %d-0/Sam\", \"Theme 99\", \"%s\"]}\n", f, last[s % 3 + 1]
  }
  print "]"
}' > stories.json

"$PROGRAM" setup.json stories.json > report
test "$(tail -n 1 report)" = "accept: 3000, revise: 3000, ask the moderator: 3000"
test "$(grep -c 'ready: “Tale [0-9]*”, a story' report)" = 1500
test "$(grep -c 'ready: a story' report)" = 1500
