# Reviews

## 2027-01-07, at ec58ebe

Two bugs, neither of which loses or misdirects mail.

### What I tried

- 8,000 generated scripts with nested `if`s, lists, flags and `body` tests, under `--no-forward`,
  `--one-sender` and three length limits. On 40 messages each, the written filters and `compare`
  agreed with interpreters that I wrote for this review.
- Comments that look like rules, `text:` strings, odd characters and the edges of `size`.
- Samples with odd display names, 16 character sets, embedded messages and ten kinds of mbox
  separator. `--out` through links, to a folder and to a device. Samples from a pipe.
- Mixed sets of up to 400 rules, uniform ones of up to 5,000, and a list of 20,000 senders.

### Bug 1: a few hundred subject rules take minutes, even with `--one-sender`

    awk 'BEGIN {
      print "require \"fileinto\";"
      test = "if header :contains \"subject\""
      for (i = 0; i < 30; i++) printf "%s \"spam%dx\" { discard; }\n", test, i
      for (i = 0; i < 300; i++)
        printf "%s \"topic%dx\" { %s; stop; }\n", test, i, i % 2 ? "fileinto \"f" i "\"" : "discard"
    }' > old.sieve
    tmp/main convert old.sieve --out new.txt --one-sender

This should take seconds. It's 330 ordinary rules, and with a `stop` after each of the first 30
discards it takes 0.04 seconds. README.md only warns of slow discards without `--one-sender`.

It printed nothing for two minutes, and then gave up on all 30 discards: "splitting its condition
went past --max-parts 100". With 20 discards before 200 rules, it took 26 seconds.

### Bug 2: `--no-forward` leaves out a rule for the length of a filter that isn't written

    require "copy";
    redirect :copy "me@x.example";
    if header :contains "subject" "a very long subject" { discard; }

Convert that with `--no-forward --max-length 37`. All mail was forwarded, so rule 2 has no action
left, and the ticket says that such a filter "isn't written, so its length doesn't matter". Its line
should be the one that `--max-length 38` gives:

    rule 2 (line 3): 0 filters; IN PART: its delete skips mail that rule 1 (line 2) may forward

The program printed:

    rule 2 (line 3): UNTRANSLATABLE: a condition of 38 characters can't be split to fit --max-length 37

It happens at the default length too, and holds back later rules. After the same `redirect`, put 100
rules `if address ["to", "cc"] "uN@x.example" { discard; stop; }`, for N from 0. Rule 87 is
untranslatable and the next 14 are held back. With `--max-length 9999`, all give 0 filters and none
is left out.

### For the owner to decide

README.md or NOTES.md names each of these gaps. I tried them, and each could hurt a user.

- **A script that the old service may have refused is converted with exit code 0.**
  `if header "subject" "a" { fileinto "A"; stop; } discard;` has no `require`, so it would have left
  all mail alone. Its filters delete nearly everything. Five `redirect`s in a row also become
  forwards and a delete, though a service that allows four would have kept the message.
- **`--one-sender` can delete saved mail.** With a `keep; stop;` for one sender and then a `discard`
  for another, a message from both gets `keep` and `delete`. `compare` shows it, given such a sample.
- **An exclusion may need a header that only the old service added.** After a rule that files
  `X-Spam-Flag: YES` and stops, a `redirect` forwards and deletes all mail without that header. The
  exit code is 0, and the only hint is the report's list of headers.
- **A split rule may forward twice,** at a service that doesn't merge actions. A `redirect :copy`
  for subjects with "invoice" or "receipt" becomes two filters at `--max-length 30`, and one subject
  can match both. The report doesn't warn of it.
- **`--no-forward` drops a `discard` that the user wrote,** as in `redirect :copy "a@x.example";
  discard;`, though the ticket converts other actions as usual. If the script forwards a copy of all
  mail, no spam rule deletes anything. The report says so, and it's the open question in NOTES.md.
