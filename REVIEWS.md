# Reviews

## 2027-01-07, at ec58ebe

Two bugs, neither of which loses or misdirects mail.

### What I tried

- 8,000 generated scripts with nested `if`s, lists, flags and `body` tests, under `--no-forward`,
  `--one-sender` and three length limits. On 40 messages each, the written filters and `compare`
  agreed with interpreters that I wrote for this review.
- Comments that look like rules, `text:` strings, odd characters and the edges of `size`.
- Samples with odd display names, 16 character sets, embedded messages and ten kinds of mbox
  separator. `--out` through links, to a folder and to a device. Samples from a pipe.
- Mixed sets of up to 400 rules, uniform ones of up to 5,000, and a list of 20,000 senders.

### Bug 1: a few hundred subject rules take minutes, even with `--one-sender`

    awk 'BEGIN {
      print "require \"fileinto\";"
      test = "if header :contains \"subject\""
      for (i = 0; i < 30; i++) printf "%s \"spam%dx\" { discard; }\n", test, i
      for (i = 0; i < 300; i++)
        printf "%s \"topic%dx\" { %s; stop; }\n", test, i, i % 2 ? "fileinto \"f" i "\"" : "discard"
    }' > old.sieve
    tmp/main convert old.sieve --out new.txt --one-sender

This should take seconds. It's 330 ordinary rules, and with a `stop` after each of the first 30
discards it takes 0.04 seconds. README.md only warns of slow discards without `--one-sender`.

It printed nothing for two minutes, and then gave up on all 30 discards: "splitting its condition
went past --max-parts 100". With 20 discards before 200 rules, it took 26 seconds.

### Bug 2: `--no-forward` leaves out a rule for the length of a filter that isn't written

    require "copy";
    redirect :copy "me@x.example";
    if header :contains "subject" "a very long subject" { discard; }

Convert that with `--no-forward --max-length 37`. All mail was forwarded, so rule 2 has no action
left, and the ticket says that such a filter "isn't written, so its length doesn't matter". Its line
should be the one that `--max-length 38` gives:

    rule 2 (line 3): 0 filters; IN PART: its delete skips mail that rule 1 (line 2) may forward

The program printed:

    rule 2 (line 3): UNTRANSLATABLE: a condition of 38 characters can't be split to fit --max-length 37

It happens at the default length too, and holds back later rules. After the same `redirect`, put 100
rules `if address ["to", "cc"] "uN@x.example" { discard; stop; }`, for N from 0. Rule 87 is
untranslatable and the next 14 are held back. With `--max-length 9999`, all give 0 filters and none
is left out.

### For the owner to decide

README.md or NOTES.md names each of these gaps. I tried them, and each could hurt a user.

- **A script that the old service may have refused is converted with exit code 0.**
  `if header "subject" "a" { fileinto "A"; stop; } discard;` has no `require`, so it would have left
  all mail alone. Its filters delete nearly everything. Five `redirect`s in a row also become
  forwards and a delete, though a service that allows four would have kept the message.
- **`--one-sender` can delete saved mail.** With a `keep; stop;` for one sender and then a `discard`
  for another, a message from both gets `keep` and `delete`. `compare` shows it, given such a sample.
- **An exclusion may need a header that only the old service added.** After a rule that files
  `X-Spam-Flag: YES` and stops, a `redirect` forwards and deletes all mail without that header. The
  exit code is 0, and the only hint is the report's list of headers.
- **A split rule may forward twice,** at a service that doesn't merge actions. A `redirect :copy`
  for subjects with "invoice" or "receipt" becomes two filters at `--max-length 30`, and one subject
  can match both. The report doesn't warn of it.
- **`--no-forward` drops a `discard` that the user wrote,** as in `redirect :copy "a@x.example";
  discard;`, though the ticket converts other actions as usual. If the script forwards a copy of all
  mail, no spam rule deletes anything. The report says so, and it's the open question in NOTES.md.

## 2027-01-07, at dad4f3c

Four more bugs, none of which loses or misdirects mail. The code hasn't changed since the review
above, so its two still stand.

### What I tried

- 20,000 generated scripts, against an interpreter of my own that really runs `include`, `reject`,
  `vacation`, `setflag`, `hasflag` and header edits. With `--no-header`, `--no-forward` and four
  length limits, no filter did anything that it shouldn't, and no needed header went unreported.
  `--no-forward`, `--one-sender` and a higher `--max-length` never left out one more rule.
- The same rules as an `elsif` chain, as separate `if`s and nested, and rules that are switched off.
- A script, filters and an mbox, cut short byte by byte. Unclosed comments, and `--out` as a hard
  link to the old rules or as standard output.
- About 70 odd or malformed sample headers, headers of megabytes, a message of 300 MB, and an mbox
  of 100,000 messages, with and without a false `Content-Length`.

### Bug 1: a rule beside an `elsif` chain of 18 branches is left out, though one filter would do

    awk 'BEGIN {
      print "require \"fileinto\";"
      print "if header \"x-spam-flag\" \"yes\" { discard; }"
      for (i = 0; i < 18; i++)
        printf "%s header :contains \"subject\" \"topic%dx\" { %s; stop; }\n",
          i ? "elsif" : "if", i, i % 5 ? "fileinto \"f" i "\"" : "discard"
    }' > old.sieve
    tmp/main convert old.sieve --out new.txt

Rule 1 should become one filter, as README.md says that rules aren't left out needlessly and that
conditions come out short. Every branch stops, so the script means the same with `if` for each
`elsif`, and then the program does write one filter, of under 500 characters. Here it printed:

    rule 1 (line 2): UNTRANSLATABLE: splitting its condition went past --max-parts 100

`--one-sender` doesn't help. With 17 branches, that rule becomes 44 filters, and with 20 and
`--max-parts 100000` it becomes 7,676.

It holds back other rules too. Take 20 such branches that all file, where every fifth has no `stop`.
An `if size :over 1M { fileinto "Big"; stop; }` after them is refused in the same words, and the
rule after that is held back.

### Bug 2: a command that can't run on a rule's mail still leaves that rule out

`if false` is the usual way to switch a rule off and keep it.

    require ["fileinto", "vacation"];
    if false { vacation "Away in May"; }
    if true { vacation "Away in June"; }
    if header :contains "subject" "a" { fileinto "A"; }

Rule 3 should be converted, as it is without line 2. NOTES.md only counts a `vacation` as unfamiliar
if it "may follow another", and the first never runs. The program converted nothing, and printed
`rule 3 (line 4): HELD BACK: it depends on rule 2 (line 3)`. The same happens after two `vacation`s
under a test and its `not`, and after `if false { include "old"; }`.

A `stop` is overlooked in the same way:

    require ["fileinto", "reject"];
    if address "from" "a@x.example" {
      redirect "b@x.example";
      if size :over 1M { fileinto "Big"; }
      stop;
    }
    reject "no";

NOTES.md refuses a forward if a later unfamiliar command "may see the same message". This one can't,
so rule 1 should be converted. The program printed:

    rule 1 (line 2): UNTRANSLATABLE: an untranslatable command in rule 4 (line 7) may undo it

### Bug 3: thousands of senders in an `elsif` chain take minutes with the default options

    awk 'BEGIN {
      print "require \"fileinto\";"
      for (i = 0; i < 4000; i++)
        printf "%s address \"from\" \"u%d@x.example\" { fileinto \"f%d\"; stop; }\n",
          i ? "elsif" : "if", i, i
    }' > old.sieve
    tmp/main convert old.sieve --out new.txt

With `if` for each `elsif`, it gives the same report and filters in 0.14 seconds. This took three
minutes, before it could suggest `--one-sender`. It has no `discard`, so it isn't the first review's
bug or a case that README.md warns of. Two chains of 400 subject rules that stop took 54 seconds,
even with `--one-sender`.

### Bug 4: the report says that a flag "never has any effect" when it had one

    require ["fileinto", "imap4flags"];
    fileinto "A";
    if size :over 1 { addflag "x"; }
    fileinto "B";

The old rules flagged the copy in B. Dropping the flag is right, but the line shouldn't tell the
user that nothing is lost. The program printed:

    rule 2 (line 3): needs no filter, since it never has any effect; IN PART: it adds a flag after rule 1 (line 2) may store the message

### For the owner to decide

These follow from NOTES.md or README.md. I tried them, and each could hurt a user.

- **Filing into Trash, or flagging `\Deleted`, isn't guarded as a delete is.** With `--no-forward`,
  `redirect "me@x.example"; fileinto "Trash";` puts the only copy in Trash, and the report only
  names the address. Without that option, a `fileinto "Trash"` is converted in full after an
  untranslatable `if body :contains "contract" { keep; }`, so that mail loses its copy in the inbox.
- **`sender ends with` may match more than `address :domain :is` did.** RFC 5228, section 2.7.4,
  says that `:domain` never matches an invalid address. A `discard` for "x.example" becomes a filter
  that deletes mail from `a@b@x.example`, and `compare` says `same: delete`.
- **A list that would fit in `--max-parts` filters may be refused,** and then holds back later
  rules. A `discard; stop;` for 5,000 senders becomes 70 filters, but one for 5,300 is said to go
  past 100. Raising the limit gets round it.
