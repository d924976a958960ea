#!/bin/sh
# Runs the first mission in README.md, and checks that it prints what's shown there.
set -eu

# Prints the block that's fenced as this language.
block() {
  sed -n "/^\`\`\`$1\$/,/^\`\`\`\$/p" "$(dirname "$0")/../README.md" | sed '1d;$d'
}

block json > mission.json
"$PROGRAM" mission.json > out
block text | diff - out
"$PROGRAM" mission.json --trace 10s --failed X > trace.csv 2> err
grep -q '^130,Aside,1,' trace.csv
