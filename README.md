# mail-rules

This command helps you move your mail rules to a new service that ignores their order. Your old
rules run one after another, and one of them can `stop` the rest. The new service fires every filter
that matches, so a plain copy of your rules could delete or forward mail that an earlier rule used
to protect.

The command reads your old rules as a Sieve script (RFC 5228), and adds to each rule's condition
whatever it takes to exclude the mail that an earlier rule would have intercepted. It writes filters
that can run in any order, and tells you which rules it couldn't convert.

## Converting your rules

Build the command with `stet build`, which writes tmp/main. Every example here then runs from this
folder. This one converts a script of five rules:

    $ tmp/main convert example/old.sieve --out tmp/new.txt
    rule 1 (line 3): 1 filter
    rule 2 (line 4): 1 filter; rule 1 can intercept it
    rule 3 (line 5): UNTRANSLATABLE: it needs the test `body` on line 5
    rule 4 (line 6): HELD BACK: it depends on rule 3 (line 5)
    rule 5 (line 7): HELD BACK: it depends on rule 4 (line 6)
    Converted 2 of 5 rules into 2 filters.

A rule is a branch of an `if`, or any other run of commands, and rules are numbered in the script's
order. A rule is converted in full unless its line has one of these marks:

- `UNTRANSLATABLE` means that the rule is left out, because it needs something that the new service
  lacks or its filters would be too long.
- `HELD BACK` means that it's left out because it depends on another rule that's left out.
- `IN PART` means that it's converted, apart from a flag, a forward or a delete that the line names.

The filters are written even if some rules are left out. You enter them at the new service yourself:

    $ cat tmp/new.txt
    # These filters may run in any order.

    # From rule 1 (line 3)
    when sender is "boss@work.example"
    then keep

    # From rule 2 (line 4)
    when sender ends with "@work.example" and not sender is "boss@work.example"
    then move to "Work"

    # Left out: rule 3 (line 5)

    # Left out: rule 4 (line 6)

    # Left out: rule 5 (line 7)

Before you do, compare both sets on your own mail, in .eml or mbox files:

    $ tmp/main compare example/old.sieve tmp/new.txt example/samples.mbox
    example/samples.mbox #1: same: keep
    example/samples.mbox #2: same: move to "Work"
    example/samples.mbox #3: DIFFERENT: old: delete; new: left alone
    example/samples.mbox #4: DIFFERENT: old: forward to "books@home.example"; new: left alone
    Messages: 2 the same, 2 different, 0 unknown.

A message is `UNKNOWN` if something that can't be translated may decide what the old rules do to it.

The exit code is 0 if every rule was converted in full or every message compared the same, and 1 if
not. It's 2 for a wrong option or input, and 3 if the output couldn't be written.

## Before you trust the filters

Nothing has been tried against a real mail service. The new one is taken to have `and`, `or` and
`not`, and to match text as Sieve does. Check each of these points too, since an exit code of 0
doesn't rule them out.

- **The new service has to do an action once, however many filters ask for it.** Several filters may
  match a message, even from one rule, so a service that doesn't could forward it twice.
- **Your mail has to have the headers that the filters test.** The report names them, apart from
  From and Subject. Your old service may have added some itself, such as X-Spam-Flag or
  X-Original-To. Without them, a filter that needs one never fires, and an exclusion that needs one
  stops protecting your mail. `compare` won't show that on mail that the old service delivered, so
  name any such headers in `--no-header`.
- **The script has to be one that worked at the old service.** One that lacks a `require`, names a
  missing folder or redirects more often than the service allows is converted as if it had worked.
  Its filters may then delete or forward mail that was really left alone.
- **`--one-sender` is only safe if the new service refuses mail with two senders or two subjects.**
  Otherwise a filter may delete such a message, though an old rule saved it.
- **Filing into Trash, or flagging `\Deleted`, isn't guarded as a delete is.** With `--no-forward`,
  `redirect "me@x.example"; fileinto "Trash";` puts the only copy in Trash.
- **`address :domain :is` of From also matches an invalid address** such as `a@b@x.example`, which
  Sieve wouldn't match. It's written as `sender ends with`, and `compare` doesn't see the
  difference.

## Options

| Option of `convert` | Meaning |
|-|-|
| `--out FILE` | The filters replace this file, which can't be the old rules. |
| `--max-length N` | A condition may have this many characters, as it's written here. A longer one is split into several filters. The default is 1500. |
| `--max-parts N` | One condition may be split into this many filters. The default is 100. |
| `--one-sender` | No message is taken to have two senders or two subjects. Rules for different senders then needn't exclude each other, so filters are far shorter. It assumes nothing about recipients or other headers. |
| `--no-header NAMES` | The new service lacks these headers, which have commas between them. A test that names one is untranslatable. From and Subject can't be named. |
| `--no-forward` | The new service can't forward, so every `forward to` is dropped. Mail that was forwarded is then never deleted. |

The report suggests `--one-sender` just if a rule that's too long would fit with it.

### Headers that won't be there

This script tests a header that the old service added:

    $ cat example/spam.sieve
    require "fileinto";
    if header :contains "list-id" "gardening" { fileinto "Garden"; stop; }
    if header :is "x-spam-flag" "yes" { fileinto "Junk"; stop; }
    if address "to" "old@me.example" { discard; }

If you name that header, the rule that tests it is left out, and so is the rule that depends on it:

    $ tmp/main convert example/spam.sieve --out tmp/new.txt --no-header x-spam-flag,x-spam-score
    rule 1 (line 2): 1 filter
    rule 2 (line 3): UNTRANSLATABLE: it needs a test of the header "x-spam-flag" on line 3
    rule 3 (line 4): HELD BACK: it depends on rule 2 (line 3)
    Converted 1 of 3 rules into 1 filter.
    The filters need these headers: list-id.

### A service that can't forward

With `--no-forward`, a rule that forwards is converted `IN PART`, and its line ends with the
addresses. It still intercepts later rules, and a filter with no action left isn't written.
`compare` shows each dropped forward as a difference.

Mail that your old rules forwarded and then deleted now stays in the inbox, since that's the only
copy. So a plain `redirect` loses its delete too, and another rule's `discard` skips that mail:

    $ cat example/forwards.sieve
    require ["fileinto", "copy"];
    if header :contains "subject" "invoice" { redirect :copy "books@home.example"; fileinto "Money"; }
    if address "from" "ann@x.example" { redirect "me@home.example"; }
    if header :contains "subject" "lottery" { discard; }

    $ tmp/main convert example/forwards.sieve --out tmp/new.txt --no-forward
    rule 1 (line 2): 1 filter; IN PART: it forwards to "books@home.example"
    rule 2 (line 3): 0 filters; rule 1 can intercept it; IN PART: its delete is dropped with its forward; it forwards to "me@home.example"
    rule 3 (line 4): 1 filter; rule 1 can intercept it; IN PART: its delete skips mail that rule 2 (line 3) may forward
    Converted 0 of 3 rules, and 3 in part, into 2 filters.

The line names the first such rule, but the delete skips the mail of them all. If no filter within
`--max-length` and `--max-parts` can do that, the whole delete is dropped, and the line says so.
Only the filters that are written have to fit those limits.

## What's translated

| Sieve | New filter |
|-|-|
| `header` of Subject or From | `subject`, or `from`, which includes the display name |
| `address` of From, with `:all`, `:localpart` or `:domain` | `sender`, `user` or `domain` |
| `header` of any other header | `header "list-id"` |
| `address` of To, Cc, Bcc, Sender, Reply-To, Resent-From, Resent-To, Delivered-To or X-Original-To | `address in "to"`, `user in "to"` or `domain in "to"` |
| `exists` | `has "list-id"` |
| `:is`, `:contains`, and `:matches` with stars only at the ends | `is`, `contains`, `starts with`, `ends with` |
| `size :over`, `size :under` | `size over`, `size under`, in bytes |
| `allof`, `anyof`, `not`, `true`, `false`, `if`, `elsif`, `else`, `stop` | `and`, `or`, `not`, `always` |
| `keep`, `fileinto`, `addflag`, `redirect :copy` | `keep`, `move to`, `flag`, `forward to` |
| `discard` | `delete`, except for messages that another rule keeps or files |
| `redirect` | `forward to`, and the same `delete`, since Sieve leaves no copy |

A test passes if any occurrence of its header, or any address in one, matches. A missing header
matches nothing, and an empty one exists.

Tests that differ only in their text are joined into a list, and then so are those that differ only
in their header's name. Such a test passes if any name matches any text, and `not` means none does:

    when sender is ["a@x.example", "b@x.example"] and not address in ["to", "cc"] is "c@me.example"

A list that's too long is split into several filters, unless it's negated.

Anything that isn't in the table, such as `envelope`, is reported as untranslatable. So is a rule
that a later untranslatable command may undo, such as an `addflag` before a `removeflag`, or a
`discard` or `redirect` with no `stop` before an `include` or a `reject`.

An `addflag` that may come after a `keep` or `fileinto` is late, since the stored copy misses it.
Its rule is converted `IN PART`: the flag goes on just the messages that it was in time for, and the
other actions are converted as usual.

A rule is held back if it depends on an earlier one that's left out, or if a later one that's left
out may forward what it deletes.

A command only counts against a rule if it may run on that rule's mail. One that's under `if false`,
or behind a `stop` that the mail always reaches, is still reported as untranslatable, but leaves no
other rule out. Where it can't be told whether a command runs, it's assumed that it may.

## What's proved

The compiler proves these for every set of rules and every message, however many recipients or
repeated headers it has. With `--one-sender`, they only cover messages with at most one sender and
one subject. They hold whatever an untranslatable test would answer, and whether or not an
untranslatable command saves the message, stops, takes a flag off or cancels a forward. The claims
are on `convert` in src/convert.stet. Here "delete" means just that action, and not a move to Trash.

- No new filter deletes, forwards or does anything else to a message unless the old rules did.
- No new filter deletes a message that the old rules would have kept or filed.
- No new filter deletes a message unless it's still forwarded everywhere that the old rules sent it.
- No new filter flags a message that the old rules would have stored without that flag. Telling
  which comes first within one rule is only tested.
- If every rule is converted in full, every message gets exactly the same actions.
- If no rule is left out, a message gets the same actions, except for a flag that a stored copy
  lacked and for the forwards and deletes that `--no-forward` drops.
- A converted rule's filters do all that it did and no more, even if other rules are left out. A
  rule that's left out does nothing.
- A rule that's converted in part loses only a late flag, or what `--no-forward` drops. A delete
  that skips forwarded mail skips nothing else.
- With `--no-forward`, no filter has a forward. Unless a rule is left out, the addresses that are
  gathered for its line in the report are exactly those that it forwards to.
- Every rule gets a verdict. It's left out if it needs an untranslatable test or command, or if an
  earlier rule that can intercept it is left out. A rule intercepts no mail that a `stop` keeps from
  it.
- Following the reasons from a held-back rule leads to an untranslatable one.
- A rule is only held back for a later one if it deletes with no `stop`, and that one forwards. It's
  only refused for what may undo it if the rule that's named is later and has an untranslatable
  command.
- No condition is longer than `--max-length`, as the tool counts it.

Joining tests into lists never changes which messages a condition matches (`join_lists` in
src/lists.stet). The headers that are gathered for the report are exactly those that the filters
test, apart from From and Subject (`needed_headers` in src/report.stet).

For `compare`, the claims are on `Comparison.add` in src/compare.stet and `first_doubt` in
src/old_rules.stet:

- Each message is counted once.
- A message is only counted as the same, or as different, if that's so whatever the untranslatable
  tests would answer.
- A message is unknown if an untranslatable command runs on it, or a flag comes too late for a
  stored copy. It's proved that every such message is found, but only tested that it's then counted
  as unknown.

### Where the proofs stop

They start from rules that have been read, and end at filters that are yet to be written. What "the
old rules did" means is defined in src/old_rules.stet, and that it matches Sieve is only tested. It
differs from a real service in these ways:

- An error never cancels a `keep` or `fileinto`, so a filter may file a message that the error would
  have left in the inbox.
- The old service accepts the script, and translatable commands succeed, even if a folder is missing
  or the service limits redirects.
- Only a translatable `redirect` forwards. Any other `redirect`, or an `include`, is taken to be
  able to save the message, so no filter deletes the mail that reaches one.
- A message stays as it arrived. It's proved that a rule is left out if a command such as
  `deleteheader` or `include` was found on the way to it, and can run. It's only tested that every
  such command is found, and that leaving those rules out is enough.
- Which `vacation`s may follow another, and so fail, is decided as the rules are read. That's only
  tested.

## What's only tested

Reading Sieve and mail is only tested. So is what each test and action means, what each
untranslatable command may do, and how filters are written, measured and read. These are compared
with a separate Sieve interpreter, on generated scripts, on each kind of text test alone, and on
every pair of 25 commands. Its mail may have no sender or subject, or two, and may have groups of
recipients and repeated headers.

The tests also check these points, which no proof covers:

- Every list that could be joined is, and conditions come out short. An `elsif` chain whose branches
  all stop gives the same filters as separate `if`s.
- No rule is left out or converted in part needlessly, such as for a command that can't run on its
  mail.
- `compare` reads each header that either set tests, and doesn't say `UNKNOWN` needlessly.
- The reports and exit codes are right. You're told of each rule that's left out, and the needed
  headers and the dropped addresses are printed once each and in order. The advice to try
  `--one-sender` agrees with a run that has it.
- `--no-forward` drops no delete needlessly, leaves out no rule that converts without it, and
  changes nothing if no rule forwards.
- The filter file is never left half written, and never replaces the old rules.

Every run also checks that no filter has an untranslatable test, or tests a header in `--no-header`.

## Large sets

A rule has to exclude each earlier rule that may stop its mail, so only so many rules that stop fit
the default `--max-length`. How many depends on the addresses: about 85 fit with ones like
`u12@x.example`, and about 55 with ones like `person12@firm12.example`. With `--one-sender`, rules
for different senders needn't exclude each other, and 5,000 of them convert in under a second. That
doesn't help rules for different recipients.

A list may be refused though it could fit `--max-parts`. For example, 5,000 senders give 70 filters,
and 5,300 are refused until you raise that limit.

Most scripts take a few seconds at most. These kinds are slower:

| Script | Time |
|-|-|
| An `elsif` chain of senders, without `--one-sender` | 4 seconds for 1,000 branches, and 25 for 2,000 |
| 30 `discard`s with no `stop`, before subject rules that stop and delete or file by turns | 4 seconds before 300 rules, and 40 before 1,000 |
| Flags that may come after other rules have stored the message | 20 seconds for 1,000 of each |
| With `--no-forward`, a `redirect` of all mail before rules that delete and stop | 6 seconds for 500 rules, and 40 for 1,000 |

## Finding your way in the code

NOTES.md has the rules that must always hold, and the finer points that this page leaves out. A
change has to pass `stet prove --thorough` and `stet test --thorough --scripts`.

| Job | Where it's done in src/ |
|-|-|
| Reading the old rules | sieve.stet leads, and old_rules.stet says what they mean. |
| Working out what their order means | analysis.stet leads, with the terms in interference.stet. |
| Converting them | convert.stet leads, and calls building.stet, holding.stet and no_forward.stet. |
| Writing the results | report.stet writes the report, and notation.stet each filter. |
| Comparing both sets | compare.stet runs them on the mail that samples.stet reads. |

The tests of the whole command are in src/end_to_end/, with a file for each feature, and
src/whole_path.tests compares the filters with the interpreter. The scripts in test/ run the built
command on large sets, and on this page's examples.
