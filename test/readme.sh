#!/bin/sh
# Runs each command that README.md shows after a "$", and expects just the output that's below it.
set -eu

project=$(dirname "$0")/..
mkdir tmp examples
cp "$project"/examples/*.txt examples
ln -s "$PROGRAM" tmp/main

# An example runs from its "$" to the next line that isn't indented. Blank lines aren't compared.
awk '/^    \$ / { inside = 1 } /^[^ ]/ { inside = 0 } inside && NF { print substr($0, 5) }' \
  "$project/README.md" > shown
grep -q '^\$ tmp/main ' shown

sed -n 's/^\$ //p' shown | while read -r command; do
  echo "\$ $command"
  $command 2>&1 | grep .
done > printed
diff shown printed
