# mail-rules

Turns ordered mail rules with `stop` into independent filters that can all fire at once, for a move
to a service that ignores order. It reads a Sieve script, excludes from each rule whatever an earlier
one would have intercepted, simplifies the conditions, and splits any that are too long.

## Using it

Build it with `stet build`, which writes tmp/main. Then convert your rules:

    $ tmp/main convert example/old.sieve --out tmp/new.txt
    rule 1 (line 3): 1 filter
    rule 2 (line 4): 1 filter; rule 1 can intercept it
    rule 3 (line 5): UNTRANSLATABLE: it needs the test `body` on line 5
    rule 4 (line 6): HELD BACK: it depends on rule 3 (line 5)
    rule 5 (line 7): HELD BACK: it depends on rule 4 (line 6)
    Converted 2 of 5 rules into 2 filters.

The file has filters like this one, for you to enter at the new service:

    # From rule 2 (line 4)
    when sender ends with "@work.example" and not sender is "boss@work.example"
    then move to "Work"

The new service is taken to do an action once, however many filters ask for it. **A service that
doesn't could forward a message twice,** since several filters may match it, even from one rule.

Tests that differ only in their text are joined into a list, and then so are those that differ only
in their header's name. Such a test passes if any name matches any text, and `not` means none does:

    when sender is ["a@x.example", "b@x.example"] and not address in ["to", "cc"] is "c@me.example"

A list that's too long is split into several filters, unless it's negated.

Compare both sets on your own mail, in .eml or mbox files:

    $ tmp/main compare example/old.sieve tmp/new.txt example/samples.mbox
    example/samples.mbox #1: same: keep
    example/samples.mbox #2: same: move to "Work"
    example/samples.mbox #3: DIFFERENT: old: delete; new: left alone
    example/samples.mbox #4: DIFFERENT: old: forward to "books@home.example"; new: left alone
    Messages: 2 the same, 2 different, 0 unknown.

| Option of `convert` | Meaning |
|-|-|
| `--max-length N` | The most characters in a condition, as it's written here. The default is 1500. |
| `--max-parts N` | The most filters to split one condition into. The default is 100. |
| `--one-sender` | Assume that no message has two senders or two subjects. Rules for different senders then needn't exclude each other, so filters are far shorter. Use it if the new service refuses such mail. It assumes nothing about recipients or other headers. |
| `--no-header NAMES` | Headers that the new service lacks, with commas between them. A test that names one is untranslatable. From and Subject can't be named. |
| `--no-forward` | Drop every `forward to`, for a service that refuses them. Mail that was forwarded is then never deleted. |

The report suggests `--one-sender` just if a rule that's too long would fit with it.

The exit code is 0 if every rule was converted in full or every message compared the same, and 1 if
not. It's 2 for a wrong option or input, and 3 if the output couldn't be written.

### Headers that won't be there

If the filters test any header but From and Subject, the report names them after its summary:

    The filters need these headers: cc, list-id, to, x-spam-flag.

Check that mail at the new service will have each one. Your old service may have added some itself,
such as X-Spam-Flag or X-Original-To. Without them, a filter that needs one never fires, and **an
exclusion that needs one stops protecting your mail.** `compare` won't show that on mail that the
old service delivered. Name any such headers, and convert again:

    $ tmp/main convert old.sieve --out new.txt --no-header x-spam-flag,x-spam-score

The rules that test them are then left out, and so are the rules that depend on those.

### A service that can't forward

With `--no-forward`, a rule that forwards is converted `IN PART`, and its line ends with the
addresses. It still intercepts later rules, and a filter with no action left isn't written.
`compare` shows each dropped forward as a difference.

**Mail that your old rules forwarded and then deleted now stays in the inbox,** since that's the
only copy. So a plain `redirect` loses its delete too, and another rule's `discard` skips that mail:

    rule 1 (line 2): 1 filter; IN PART: it forwards to "books@home.example"
    rule 2 (line 3): 0 filters; IN PART: its delete is dropped with its forward; it forwards to "me@home.example"
    rule 3 (line 4): 1 filter; IN PART: its delete skips mail that rule 2 (line 3) may forward

The line names the first such rule, but the delete skips the mail of them all. If no filter within
`--max-length` and `--max-parts` can do that, the whole delete is dropped, and the line says so.
Only the filters that are written have to fit those limits.

## What's translated

| Sieve | New filter |
|-|-|
| `header` of Subject or From | `subject`, or `from`, which includes the display name |
| `address` of From, with `:all`, `:localpart` or `:domain` | `sender`, `user` or `domain` |
| `header` of any other header | `header "list-id"` |
| `address` of To, Cc, Bcc, Sender, Reply-To, Resent-From, Resent-To, Delivered-To or X-Original-To | `address in "to"`, `user in "to"` or `domain in "to"` |
| `exists` | `has "list-id"` |
| `:is`, `:contains`, and `:matches` with stars only at the ends | `is`, `contains`, `starts with`, `ends with` |
| `size :over`, `size :under` | `size over`, `size under`, in bytes |
| `allof`, `anyof`, `not`, `true`, `false`, `if`, `elsif`, `else`, `stop` | `and`, `or`, `not`, `always` |
| `keep`, `fileinto`, `addflag`, `redirect :copy` | `keep`, `move to`, `flag`, `forward to` |
| `discard` | `delete`, except for messages that another rule keeps or files |
| `redirect` | `forward to`, and the same `delete`, since Sieve leaves no copy |

A test passes if any occurrence of its header, or any address in one, matches. A missing header
matches nothing, and an empty one exists.

Anything else, such as `envelope`, is reported as untranslatable. So is a rule that a later
untranslatable command may undo, such as an `addflag` before a `removeflag`, or a `discard` or
`redirect` with no `stop` before an `include` or a `reject`.

An `addflag` that may come after a `keep` or `fileinto` is late, since the stored copy misses it.
Its rule is converted `IN PART`: the flag goes on just the messages that it was in time for, and the
other actions are converted as usual.

A rule is held back if it depends on an earlier one that's left out, or if a later one that's left
out may forward what it deletes.

A command only counts against a rule if it may run on that rule's mail. One that's under `if false`,
or behind a `stop` that the mail always reaches, is still reported as untranslatable, but leaves no
other rule out. Where it can't be told whether a command runs, it's assumed that it may.

## What's proved

These hold for every set of rules and every message, however many recipients or repeated headers it
has. With `--one-sender`, they only cover messages with at most one sender and one subject. They
hold whatever an untranslatable test would answer, and whether or not an untranslatable command
saves the message, stops, takes a flag off or cancels a forward. The claims are on `convert` in
src/convert.stet.

- No new filter deletes, forwards or does anything else to a message unless the old rules did.
- No new filter deletes a message that the old rules would have kept or filed.
- No new filter deletes a message unless it's still forwarded everywhere that the old rules sent it.
- No new filter flags a message that the old rules would have stored without that flag. Telling
  which comes first within one rule is only tested.
- If every rule is converted in full, every message gets exactly the same actions.
- If no rule is left out, a message gets the same actions, except for a flag that a stored copy
  lacked and for the forwards and deletes that `--no-forward` drops.
- A converted rule's filters do all that it did and no more, even if other rules are left out. A
  rule that's left out does nothing.
- A rule that's converted in part loses only a late flag, or what `--no-forward` drops. A delete
  that skips forwarded mail skips nothing else.
- With `--no-forward`, no filter has a forward. Unless a rule is left out, the addresses that are
  gathered for its line in the report are exactly those that it forwards to.
- Every rule gets a verdict. It's left out if it needs an untranslatable test or command, or if an
  earlier rule that can intercept it is left out. A rule intercepts no mail that a `stop` keeps from
  it.
- Following the reasons from a held-back rule leads to an untranslatable one.
- A rule is only held back for a later one if it deletes with no `stop`, and that one forwards. It's
  only refused for what may undo it if the rule that's named is later and has an untranslatable
  command.
- No condition is longer than `--max-length`, as the tool counts it.

Joining tests into lists never changes which messages a condition matches (`join_lists` in
src/lists.stet). The headers that are gathered for the report are exactly those that the filters
test, apart from From and Subject (`needed_headers` in src/report.stet).

For `compare`, the claims are on `Comparison.add` in src/compare.stet and `first_doubt` in
src/old_rules.stet:

- Each message is counted once.
- A message is only counted as the same, or as different, if that's so whatever the untranslatable
  tests would answer.
- A message is unknown if an untranslatable command runs on it, or a flag comes too late for a
  stored copy. It's proved that every such message is found, but only tested that it's then counted
  as unknown.

### Where the proofs stop

They start from rules that have been read, and end at filters that are yet to be written. What "the
old rules did" means is defined in src/old_rules.stet, and that it matches Sieve is only tested. It
differs from a real service in these ways:

- An error never cancels a `keep` or `fileinto`, so a filter may file a message that the error would
  have left in the inbox.
- The old service accepts the script, and translatable commands succeed, even if a folder is missing
  or the service limits redirects.
- Only a translatable `redirect` forwards. Any other `redirect`, or an `include`, is taken to be able
  to save the message, so no filter deletes the mail that reaches one.
- A message stays as it arrived. It's proved that a rule is left out if a command such as
  `deleteheader` or `include` was found on the way to it, and can run. It's only tested that every
  such command is found, and that leaving those rules out is enough.
- Which `vacation`s may follow another, and so fail, is decided as the rules are read. That's only
  tested.

## What's only tested

- Reading Sieve and mail, what each test and action means, what each untranslatable command may do,
  and writing, measuring and reading filters. These are compared with a separate Sieve interpreter,
  on generated scripts, on each kind of text test alone, and on every pair of 25 commands. Its mail
  may have no sender or subject, or two, and may have groups of recipients and repeated headers.
- That every list which could be joined is, and that `compare` reads each header that either set
  tests.
- That rules aren't left out or converted in part needlessly, that `compare` doesn't say UNKNOWN
  needlessly, and that conditions come out short. That includes that a command which can't run on a
  rule's mail doesn't leave it out, and that an `elsif` chain whose branches all stop gives the same
  filters as separate `if`s.
- The reports and exit codes, including that the user is told of each rule that's left out, and
  that the needed headers and the dropped addresses are printed once each and in order. The advice
  to try `--one-sender` is compared with a run that has it.
- That `--no-forward` drops no delete needlessly, leaves out no rule that converts without it, and
  changes nothing if no rule forwards.
- That the filter file is never left half written, and never replaces the old rules.

That no untranslatable test is written into a filter is checked on every run. So is that no filter
tests a header in `--no-header`.

Nothing has been tried against a real mail service. NOTES.md says what's assumed of the new one.

## Large sets

With `--one-sender`, thousands of rules for different senders convert in about a second. Without it,
each has to exclude all those that stop before it, so only about 85 fit the default length. An
`elsif` chain of them is slow then: 1,000 branches take about 4 seconds, and 2,000 about 30.

A `discard` with no `stop` has to allow for each later rule that may stop or save its mail. 30 of
them take about 3 seconds before 300 subject rules that stop and delete or file by turns, and about
25 before 1,000. They're refused, as they'd need too many filters. Before an `elsif` chain of 300 in
which some branches neither stop nor save, and then a rule that saves, they take about 17 seconds.

Rules for different recipients always have to exclude each other, so about 85 of those that stop fit
the default length, with or without `--one-sender`. One rule that lists 3,000 aliases for To and Cc
becomes 64 filters in under two seconds.

In any case, 1,000 flags that are each late for 1,000 rules take about 20 seconds. And 1,000 deletes
take under a second if 1,000 rules may stop their mail before a forward that's left out.

Without `--one-sender`, the times for discards and flags can double, since each rule that's too long
is tried again with that option, until one fits.

With `--no-forward`, 5,000 redirects take about a second. Each `discard` with no `stop` takes about
0.2 seconds if 200 forwards and 200 other stopping rules alternate after it. After a `redirect` of
all mail, 500 rules that each delete an alias's mail and stop take about 7 seconds, and 1,000 about
50.
