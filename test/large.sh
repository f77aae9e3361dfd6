#!/bin/sh
# Runs the built program on far more rules and mail than most people have.
set -eu
. "$(dirname "$0")/helpers.sh"

expect_default_length() {
  awk '/^when / && length($0) - 5 > 1500 { exit 1 }' new.txt || fail "a condition is too long"
}

# A list of 3,000 blocked senders, and then 2,000 rules that each file one sender's mail.
awk 'BEGIN {
  printf "if address \"from\" [\"u0@x.example\""
  for (i = 1; i < 3000; i++) printf ", \"u%d@x.example\"", i
  print "] { discard; stop; }"
  for (; i < 5000; i++)
    printf "if address \"from\" \"u%d@x.example\" { fileinto \"f%d\"; stop; }\n", i, i
}' > senders.sieve
awk 'BEGIN {
  for (i = 0; i < 6000; i++)
    printf "From u@x.example Mon Jan  4 09:00:00 2027\nFrom: u%d@x.example\n\nHello\n\n", i
}' > senders.mbox

expect_exit 0 "$PROGRAM" convert senders.sieve --out new.txt --one-sender
expect_line out '^Converted 2,001 of 2,001 rules'
expect_default_length
expect_exit 0 "$PROGRAM" compare senders.sieve new.txt senders.mbox
expect_count out ': same: delete$' 3000
expect_count out ': same: move to' 2000
expect_count out ': same: left alone$' 1000

# Each of these rules doubles the number of ways to split the next, so the tool has to give up.
awk 'BEGIN {
  for (i = 0; i < 1000; i++)
    printf "if allof (address \"from\" \"u%d@x\", header \"subject\" \"%d\") { keep; stop; }\n", i, i
}' > tangled.sieve
expect_exit 1 "$PROGRAM" convert tangled.sieve --out new.txt
expect_line out 'UNTRANSLATABLE: splitting its condition went past --max-parts 100'
expect_line out '^rule 1000 (line 1000): HELD BACK'

# Each of 30 deletes has to skip every other one of 300 rules, which takes too many filters.
awk 'BEGIN {
  test = "if header :contains \"subject\""
  for (i = 0; i < 30; i++) printf "%s \"spam%dx\" { discard; }\n", test, i
  for (i = 0; i < 300; i++)
    printf "%s \"topic%dx\" { %s; stop; }\n", test, i, i % 2 ? "fileinto \"f" i "\"" : "discard"
}' > topics.sieve
expect_exit 1 timeout 10 "$PROGRAM" convert topics.sieve --out new.txt --one-sender
expect_line out '^Converted 120 of 330 rules into 120 filters'

# Each of 2,500 flags has to be checked against 2,500 later commands. Only the last can be undone.
awk 'BEGIN {
  for (i = 0; i < 2500; i++) printf "if address \"from\" \"u%d@x\" { addflag \"f\"; }\n", i
  for (; i < 5000; i++) printf "if address \"from\" \"u%d@x\" { removeflag \"f\"; }\n", i - 1
}' > flags.sieve
expect_exit 1 "$PROGRAM" convert flags.sieve --out new.txt --one-sender
expect_line out '^rule 2500 (line 2500): UNTRANSLATABLE: .* rule 2501 (line 2501) may undo it'
expect_line out '^Converted 2,499 of 5,000 rules'

# Any of 1,000 rules may stop the mail of each of 1,000 forwards, but some gets to the reject.
awk 'BEGIN {
  for (i = 0; i < 1000; i++)
    printf "if address \"from\" \"u%d@x\" { redirect :copy \"me@x.example\"; }\n", i
  for (i = 0; i < 1000; i++) printf "if header :contains \"subject\" \"t%dx\" { stop; }\n", i
  print "reject \"No\";"
}' > undone.sieve
expect_exit 1 timeout 10 "$PROGRAM" convert undone.sieve --out new.txt
expect_count out 'rule 2001 (line 2001) may undo it$' 1000

# A bare stop switches off 500 rejects, so they hold back none of the 500 rules among them.
awk 'BEGIN {
  for (i = 0; i < 1000; i++) printf "if address \"from\" \"u%d@x\" { keep; stop; }\n", i
  print "stop;"
  for (i = 0; i < 1000; i++)
    printf "if header :contains \"subject\" \"t%dx\" { %s; }\n", i, i % 2 ? "reject \"No\"" : "keep"
}' > off.sieve
expect_exit 1 timeout 10 "$PROGRAM" convert off.sieve --out new.txt --one-sender
expect_line out '^Converted 1,501 of 2,001 rules into 1,000 filters'

# Each of 3,000 redirects shares a sender with the next, so they're held back one at a time.
awk 'BEGIN {
  for (i = 0; i < 3000; i++)
    printf "if address \"from\" [\"u%d@x\", \"u%d@x\"] { redirect \"me@x.example\"; }\n", i, i + 1
  print "if allof (address \"from\" \"u3000@x\", body \"x\") { redirect \"me@x.example\"; }"
}' > chain.sieve
expect_exit 1 "$PROGRAM" convert chain.sieve --out new.txt --one-sender
expect_line out '^rule 1 (line 1): HELD BACK: rule 2 (line 2) may forward what it deletes'
expect_line out '^Converted 0 of 3,001 rules'

# Each of 2,000 flags is late for receipts, and gets a filter of its own.
awk 'BEGIN {
  print "if header :contains \"subject\" \"receipt\" { fileinto \"Receipts\"; }"
  for (i = 0; i < 2000; i++)
    printf "if address \"from\" \"u%d@x\" { addflag \"f\"; fileinto \"f%d\"; stop; }\n", i, i
}' > late.sieve
expect_exit 1 "$PROGRAM" convert late.sieve --out new.txt --one-sender
expect_line out '^Converted 1 of 2,001 rules, and 2,000 in part, into 4,001 filters'

# A list of 3,000 blocked aliases, each of which may be in To or Cc.
awk 'BEGIN {
  printf "if address [\"to\", \"cc\"] [\"u0@x.example\""
  for (i = 1; i < 3000; i++) printf ", \"u%d@x.example\"", i
  print "] { discard; }"
}' > blocked.sieve
awk 'BEGIN {
  for (i = 0; i < 6000; i++) {
    print "From u@x.example Mon Jan  4 09:00:00 2027"
    for (j = 0; j < 40; j++) printf "X-Header-%d: some text\n", j
    printf "To: me@x.example\nCc: you@x.example, u%d@x.example\n\nHello\n\n", i
  }
}' > aliases.mbox
expect_exit 0 "$PROGRAM" convert blocked.sieve --out new.txt
expect_line out '^Converted 1 of 1 rule into 64 filters'
expect_exit 0 "$PROGRAM" compare blocked.sieve new.txt aliases.mbox
expect_count out ': same: delete$' 3000

# Each of 2,000 rules for an alias excludes all those before it, in one list that can't be split.
awk 'BEGIN {
  for (i = 0; i < 2000; i++)
    printf "if address [\"to\", \"cc\"] \"u%d@x.example\" { fileinto \"f%d\"; stop; }\n", i, i
}' > aliases.sieve
expect_exit 1 "$PROGRAM" convert aliases.sieve --out new.txt
expect_line out '^Converted 85 of 2,000 rules'
expect_default_length

# With no forwarding, 5,000 redirects need no filter, however long their exclusions would be.
awk 'BEGIN {
  for (i = 0; i < 5000; i++)
    printf "if address \"from\" \"u%d@x\" { redirect \"m%d@x.example\"; stop; }\n", i, i
}' > redirects.sieve
expect_exit 1 "$PROGRAM" convert redirects.sieve --out new.txt --no-forward
expect_line out '^Converted 0 of 5,000 rules, and 5,000 in part, into 0 filters'
expect_count out 'it forwards to "m[0-9]*@x.example"$' 5000

# Each of 2,500 deletes has two senders, and has to skip the one whose mail was forwarded.
awk 'BEGIN {
  for (i = 0; i < 2500; i++) {
    printf "if address \"from\" \"u%d@x\" { redirect :copy \"me@x.example\"; }\n", i
    printf "if address \"from\" [\"u%d@x\", \"v%d@x\"] { discard; }\n", i, i
  }
}' > spared.sieve
expect_exit 1 "$PROGRAM" convert spared.sieve --out new.txt --no-forward --one-sender
expect_line out '^Converted 0 of 5,000 rules, and 5,000 in part, into 2,500 filters'
expect_count new.txt '^when sender is "v[0-9]*@x"$' 2500

# All mail was forwarded, so none of 300 deletes needs a filter, though most would be too long.
awk 'BEGIN {
  print "redirect :copy \"me@x.example\";"
  for (i = 0; i < 300; i++)
    printf "if address [\"to\", \"cc\"] \"u%d@x.example\" { discard; stop; }\n", i
}' > unwritten.sieve
expect_exit 1 "$PROGRAM" convert unwritten.sieve --out new.txt --no-forward
expect_line out '^Converted 0 of 301 rules, and 301 in part, into 0 filters'
