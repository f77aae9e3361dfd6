#!/bin/sh
# Runs each example in README.md, and checks that it prints what's shown, apart from blank lines.
set -eu

project=$(cd "$(dirname "$0")/.." && pwd)
mkdir tmp
ln -s "$PROGRAM" tmp/main
ln -s "$project/example" example

# An example starts with a `$`, and goes on to the next line that isn't indented.
awk '
  /^    \$ / { is_example = 1 }
  /^[^ ]/ { is_example = 0 }
  is_example && NF { print substr($0, 5) }
' "$project/README.md" > shown
sed -n 's/^\$ //p' shown | while read -r command; do
  echo "\$ $command"
  $command 2>&1 | grep .
done > printed

test -s shown
diff shown printed
