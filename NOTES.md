# Notes

## Open questions about the spec
None.

## Rules that must always hold
These cover lists and every header, however many recipients or repeated headers a message has.

1. No new filter deletes or forwards a message that my old rules would have left alone.
2. No new filter deletes a message that my old rules would have saved.
3. No new filter deletes a message unless it's still forwarded everywhere that my old rules sent it.
   So with `--no-forward`, mail that loses its forward is never deleted.
4. No new filter flags a message that my old rules would have stored without that flag.
5. A rule is left out if an untranslatable command really can affect it, or if it depends on an
   earlier rule that's left out. Following the reasons from a held-back rule leads to an
   untranslatable one.
6. A converted rule does all that it did and no more, even if others are left out. So does one
   that's converted in part, apart from the late flag, forwards or delete that its line names.
7. If no rule is left out, every message gets the same actions as before, except for a flag that a
   stored copy lacked and, with `--no-forward`, the forwards and the deletes that go with them.
8. Every filter is one that my new service accepts. No condition is longer than it allows, no filter
   tests a header that I named in `--no-header`, and with `--no-forward` none forwards anything.
9. I'm told of every rule that's left out, every forward that's dropped from any other rule, and
   every header that the filters test, apart from From and Subject.
10. A sample is only called the same, or different, if no untranslatable test or command has a say.

## Other rules
### What's left out
- A rule depends on an earlier one if both may match a message, and the earlier one stops, is an
  earlier branch of the same `if`, or saves or forwards what the later one deletes. When in doubt,
  it depends.
- A rule that's left out isn't listed as able to intercept a rule whose mail it can't run on.
- A later forward that's left out holds back a plain `redirect` as it does a `discard`. It holds
  back neither if the message is saved, or a `stop` comes between them.
- A rule that's left out keeps the first reason found, even if a rule before it is then held back.
- An unfamiliar command, such as `include` or `reject`, may or may not save the message, stop, or
  end in an error. `vacation`, `notify`, `set`, `setflag` and `removeflag` are untranslatable, but
  do none of those. An untranslatable `redirect` counts as unfamiliar, since it may fail. So does a
  `vacation`, for all its mail, if any message may get to it after another.
- A rule that may change the message holds back all later rules, whatever they test. It spares just
  the other branches of an `if` that it's in, the rules after a `stop` in a block that it's in, and
  those under `if false`. Any unfamiliar command may change the message, but for `reject`,
  `ereject`, `error`, `return`, `redirect` and `vacation`. So may the tests `convert` and `filter`,
  each of which counts as a rule of its own.
- A rule with no `stop` is untranslatable if a later rule may undo it, in one of three ways:
  - It deletes, and it takes an untranslatable test or an unfamiliar command to tell whether a later
    rule saves the message.
  - It flags, and a later rule may take the flag off, by a `removeflag` that may name it, a
    `setflag`, a `keep` or `fileinto` with `:flags`, or an unfamiliar command.
  - It forwards, and a later unfamiliar command may see the same message, since an error there may
    cancel the forward.
- A string with `${` is taken to use a variable. A redirect to an invalid address is untranslatable.
- `--one-sender` is advised even if the rule that would fit with it would then be held back for a
  later forward.

### What's converted in part
- Only a late flag or `--no-forward` makes a rule `IN PART`. Such a rule isn't left out, and holds
  back no other. If it has no filters, its line says `0 filters`. Its reasons go in this order: late
  flag, delete, forwards.
- A flag is late if its rule, or an earlier rule with no `stop`, may keep or file the same message
  without first adding that flag. If that earlier rule is left out, the flagging rule is held back,
  unless a later rule that may undo it makes it untranslatable.
- A flag is late even if a third rule added the same one in time. That rule's filters add it, unless
  it's left out.
- If a late flag goes on fewer messages than its rule's other actions, it gets filters of its own,
  which it shares with any flag or delete of the rule that has the same condition. One that's always
  late gets none.
- With `--no-forward`, a rule's addresses are listed even if no message can reach it. Two that
  differ in case are both listed.
- With `--no-forward`, any rule that forwards loses its own delete. No later rule can then hold it
  back for that delete, or make it untranslatable by maybe saving its mail. A delete that skips
  another rule's forwarded mail gets filters of its own.

### Reading and writing
- A test with two match types is still converted.
- A script's lines end in LF or CR LF. It may nest 200 levels deep, and a filter's condition 2,000.
- Text is matched without regard to the case of ASCII letters, and is written in lower case.
- A header's name is one or more printable ASCII characters, with no space or colon.
- `--no-header` may be repeated. A test that names such a header, but also has an unknown tag or a
  variable, is reported for that.
- A test of From or Subject is never joined into a list with another header's.
- A list of both names and texts is split at whichever leaves the shorter halves.
- In a filter file, `header` and `address in` may name From or Subject wherever Sieve may, and a
  list may have one item. An invalid name, or `address in` a header that isn't translated, is wrong.
- A sample's headers are unfolded and decoded. A group's members are addresses, but group names and
  display names aren't. Its size counts each line ending as two bytes.
- In an mbox, a `Content-Length` that ends just before a `From ` line is believed, as mutt needs.
