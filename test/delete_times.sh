#!/bin/sh
# Times deletes with no `stop`, whose conditions are nested a level deeper for each rule after them.
# Whatever those rules test, and however they're written, each is converted or refused in seconds.
set -eu
. "$(dirname "$0")/helpers.sh"

subject='header :contains "subject" "topic#x"'
sender='address "from" "u#@x.example"'

# Takes a test with # for a number, `if` or `elsif`, the command of each odd rule, and any options.
convert_in_time() {
  awk -v test="$1" -v keyword="$2" -v command="$3" 'BEGIN {
    for (i = 0; i < 10; i++) printf "if header :contains \"subject\" \"spam%dx\" { discard; }\n", i
    for (i = 0; i < 300; i++) {
      own = test
      gsub("#", i, own)
      printf "%s %s { %s; stop; }\n", i ? keyword : "if", own, i % 2 ? command : "discard"
    }
  }' > old.sieve
  echo "shape: $*"
  shift 3
  expect_exit 1 timeout 20 "$PROGRAM" convert old.sieve --out new.txt "$@"
  expect_line out '^Converted .* of 310 rules'
}

for test in "$subject" "anyof ($subject, $sender)" "allof ($subject, $sender)"; do
  for keyword in if elsif; do
    convert_in_time "$test" "$keyword" keep
    convert_in_time "$test" "$keyword" keep --one-sender
  done
done

convert_in_time "$sender" if keep
convert_in_time "$subject" if 'redirect "me@x.example"' --no-forward
