# Notes

## Open questions about the spec
None.

## Rules that must always hold
These cover lists and every header, however many recipients or repeated headers a message has.

1. No new filter deletes or forwards a message that my old rules would have left alone.
2. No new filter deletes a message that my old rules would have saved.
3. A rule that depends on an untranslatable earlier rule is held back too.
4. If no rule is left out, every message gets the same actions as before, except for a flag that a
   stored copy lacked and, with `--no-forward`, the forwards and the deletes that go with them.
5. No filter's condition is longer than my new service allows.
6. No rule is left out without my being told.
7. A converted rule does all that it did and no more, even if others are left out. So does one
   that's converted in part, apart from the late flag, forwards or delete that its line names.
8. A sample is only called the same, or different, if no untranslatable test or command has a say.
9. No new filter deletes a message unless it's still forwarded everywhere that my old rules sent it.
10. No new filter flags a message that my old rules would have stored without that flag.
11. Following the reasons from any held-back rule leads to an untranslatable one.
12. No filter tests a header that I named in `--no-header`.
13. I'm told of every header that the filters test, apart from From and Subject.
14. With `--no-forward`, no filter forwards anything.
15. I'm told of every forward that's dropped from a rule that isn't left out.
16. With `--no-forward`, mail that loses its forward is never deleted.
17. A rule that an untranslatable command really can affect is left out.

## Other rules
- The old rules are Sieve (RFC 5228), and the script is taken to be one that ran at the old service.
  So one that lacks a `require`, or gives a test two match types, is still converted.
- A message may have two senders or subjects, unless the user passes `--one-sender`. It may always
  have many recipients, and repeat any other header.
- The new service does an action once, however many filters ask for it. It has `and`, `or` and
  `not`, and matches text as Sieve does.
- A rule is a branch of an `if`, or any other run of commands. Rules are numbered in script order.
- A rule depends on an earlier one if both may match a message, and the earlier one stops, is an
  earlier branch of the same `if`, or saves or forwards what the later one deletes. When in doubt,
  it depends.
- A rule that's left out has no say in mail that it can't run on, because of its tests or a `stop`.
  It isn't then listed as able to intercept that mail. When in doubt, it may run.
- A rule is held back if a later rule that's left out may forward a message that it deletes, as a
  plain `redirect` does too. It can't if the message is saved, or a `stop` comes between them.
- A rule that's left out keeps the first reason found, even if a rule before it is then held back.
- A rule that may change the message holds back all later rules, whatever they test. It spares just
  the other branches of an `if` that it's in, the rules after a `stop` in a block that it's in, and
  those under `if false`. Any unfamiliar command may change the message, but for `reject`,
  `ereject`, `error`, `return`, `redirect` and `vacation`. So may the tests `convert` and `filter`,
  each of which counts as a rule of its own.
- A rule that's too long counts as untranslatable, and a held-back rule holds back others in turn.
- `--one-sender` is advised if a rule that's too long would fit with it, even if that rule would
  then be held back for a later forward.
- A rule is converted whole or not at all, unless its only trouble is a late flag or `--no-forward`.
  Then it's converted in part: it isn't left out and holds back no other rule, but the exit code
  is 1. If it has no filters, its line says `0 filters`.
- A deleting rule with no `stop` is untranslatable if it takes an untranslatable test or an
  unfamiliar command to tell whether a later rule saves the message.
- A flagging rule with no `stop` is untranslatable if a later rule may take the flag off, by a
  `removeflag` that may name it, a `setflag`, a `keep` or `fileinto` with `:flags`, or an unfamiliar
  command.
- A forwarding rule with no `stop` is untranslatable if a later unfamiliar command may see the same
  message, since an error there may cancel the forward.
- An unfamiliar command, such as `include` or `reject`, may or may not save the message, stop, or
  end in an error. `vacation`, `notify`, `set`, `setflag` and `removeflag` are untranslatable, but
  do none of those. An untranslatable `redirect` counts as unfamiliar, since it may fail. So does a
  `vacation`, for all its mail, if any message may get to it after another.
- A string with `${` is taken to use a variable. A redirect to an invalid address is untranslatable.
- Text is matched without regard to the case of ASCII letters, and is written in lower case.
- A header's name is one or more printable ASCII characters, with no space or colon.
- `address :domain :is` is written as `domain in "to" is`, but for From as `sender ends with`.
- Tests of From and Subject keep their own words, so they're never joined with another header's.
- A list of both names and texts is split at whichever leaves the shorter halves.
- `--no-header` may be repeated. A test that names such a header, but also has an unknown tag or a
  variable, is reported for that.
- In a filter file, `header` and `address in` may name From or Subject wherever Sieve may, and a
  list may have one item. An invalid name, or `address in` a header that isn't translated, is wrong.
- A sample's headers are unfolded and decoded. A group's members are addresses, but group names and
  display names aren't.
- A flag is late if its rule, or an earlier rule with no `stop`, may keep or file the same message
  without first adding that flag. If that earlier rule is left out, the flagging rule is held back,
  unless a later rule that may undo it makes it untranslatable.
- A late flag goes on just the messages that no such rule stores. If those are fewer than the rule's
  other actions apply to, it gets filters of its own, which it shares with any flag or delete of
  the rule that has the same condition. One that's always late gets none.
- A flag is late even if a third rule added the same one in time. That rule's filters add it, unless
  it's left out.
- A sample that's flagged too late is unknown.
- With `--no-forward`, a rule's addresses are listed even if no message can reach it. Two that
  differ in case are both listed. The reasons go in this order: late flag, delete, forwards.
- With `--no-forward`, a rule that forwards loses its own delete too. It then deletes nothing, so no
  later rule can hold it back for that delete, or make it untranslatable by maybe saving its mail.
- Any other delete that isn't left out skips the mail that a dropped forward sent, in filters of its
  own. Its line names the first rule that may forward that mail. If no filter within the limits can
  skip just that mail, the whole delete is dropped, and the rule still isn't left out. It doesn't
  matter how long the delete would have been if it had skipped nothing.
- A sample's size counts each line ending as two bytes. Its result is unknown if an untranslatable
  test or command may affect it.
- The filters that could be converted are written even if other rules are left out. `--out` replaces
  its file, and can't be the old rules.
- In an mbox, a `Content-Length` that ends just before a `From ` line is believed, as mutt needs.
- A script's lines end in LF or CR LF. It may nest 200 levels deep, and a filter's condition 2,000.
