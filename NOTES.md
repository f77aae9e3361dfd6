# Notes

## Open questions about the spec
- **Which format are the old rules in?** SPEC.md names none. The tool reads Sieve (RFC 5228), the
  standard for ordered rules with `stop`.
- **Which service is the new one?** SPEC.md names none, so the filters are plain text for a person
  to enter. The service is taken to have `and`, `or` and `not`, to match text as Sieve does, and to
  do an action once however many filters ask for it. If it doesn't, a message that matches two
  parts of a split rule could be forwarded twice.
- **May a message have two senders?** Mail allows it, and Sieve tests each of them. So the tool
  takes the safer reading, in which rules for different senders can intercept each other, unless
  the user passes `--one-sender`.

## Rules that must always hold
1. No new filter deletes or forwards a message that my old rules would have left alone.
2. No new filter deletes a message that my old rules would have saved.
3. A rule that depends on an untranslatable earlier rule is held back too.
4. If all my rules are converted, every message gets exactly the same actions as before.
5. No filter's condition is longer than my new service allows.
6. No rule is left out without my being told.
