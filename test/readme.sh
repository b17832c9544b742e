#!/bin/sh
# Runs the examples in README.md, and compares what they print with what it shows.
set -e
project=$(cd "$(dirname "$0")/.." && pwd)

# blocks KIND
# Prints the lines of the README's fenced blocks of this kind.
blocks() { sed -n "/^\`\`\`$1\$/,/^\`\`\`\$/p" "$project/README.md" | grep -v '^```'; }

mkdir tmp library
ln -s "$PROGRAM" tmp/main
cp -R "$project/example" example

# Each command goes in a numbered file, and what's shown below it in another.
blocks console | awk '
  /^\$ / { name = sprintf("%02d", ++count); print substr($0, 3) > (name ".command"); next }
  { print > (name ".shown") }
'

for command in *.command; do
  shown=${command%.command}.shown
  sh "$command" > out
  if [ "$(tail -n 1 "$shown")" = ... ]; then
    { head -n $(($(wc -l < "$shown") - 1)) out; echo ...; } | diff "$shown" -
  else
    diff "$shown" out
  fi
done

cd library
stet new . tool empty
stet add "$project/src" travel/support
blocks stet > src/main.stet
stet run > out
blocks text | diff - out
