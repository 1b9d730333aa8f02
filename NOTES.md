# Notes

README.md explains the terms.

## Rules that must always hold
1. A model borrows a pass only from a model that matches it exactly in every trait of that test.
2. A failure is never hidden by a borrowed pass. No model is covered by one, in coverage or on a
   valid certificate, while it or a twin is failing that required test, or it inherits a failure.
3. No pass counts until an engineer has verified it.
4. Only a product owner grants a waiver. It covers one test on one model, and it ends.
5. One maker never sees, changes or borrows from another's devices.
6. A certificate is issued only with evidence for every test, and that evidence is never rewritten.
7. If every test in the proposed plan passes, no model is left with a gap.
8. Replacing an administrator shuts the old ones out, and never leaves the service without one.
9. An update makes all of its versions or none, and rewrites nothing about the old ones.
10. Retiring and reinstating a test loses no failure, and only a product owner can do either.
11. A certificate's line for a required test always shows that its model is failing it today.

## Other rules
- **Accounts.** The administrator has no role of their own, but sets each first password, and so has
  to be trusted. For a lost password or a new role, remove the account and add it again. What it did
  stays on record.
- **Names** of makers, tests (even retired ones) and one maker's televisions are unique, ignoring
  case, invisible characters, and the kind and number of spaces. A new one can't have a control
  character. A television's name is free only when every version is withdrawn and none has results.
  An update can't bring back a withdrawn television whose name another holds, even one that the same
  update has just brought back. Older data can have several tests of one name, each with its own
  results.
- **Texts.** In values, names and reasons, a blank Braille cell (U+2800) is a kind of space. The
  invisible characters are those that Unicode calls ignorable, and a few blank symbols such as
  U+FFFC. Names and values can have 200 bytes, and notes and reasons 2,000.
- **Traits** are named with lower-case letters, digits and underscores, and their order doesn't
  matter. One that a model doesn't declare matches nothing, so it runs that test itself. A test's
  new tags take effect at once.
- **Updates.** Only the latest version can be updated, even if it's withdrawn. An update sets at
  least one trait, or gets 400. It keeps the others, even an older value that would be refused
  today. Its 409 names the model at fault by name, version and id, except for `quota`. A reply of
  megabytes isn't kept for its idempotency key, so a retry of such an update gets 409 `already_done`.
- **A withdrawn model** leaves the plan, and gets no waivers or certificates, but lends its passes.
- **Results.** A model's latest result that counts decides, in the order of reporting and not of
  review. An engineer may verify their own report, and may reject a verified result. A rejection is
  final.
- **A failure bars borrowing** by rule 2 even if it's waived, or the failing model is withdrawn. A
  barred twin's or later version's own results and waivers still count, and with neither it's
  `untested`. Being barred isn't failing, so it affects no other model.
- **A waiver** is used only where there's no pass, and another can follow it. It ends by the
  machine's clock, so setting that back puts an ended one in force again.
- **Who gets a run.** The plan leaves out waived tests, and those that a pending pass would settle.
  `awaiting_verification` counts the pending passes that it relies on, even a withdrawn or waived
  twin's. For each gap that's left, the first of these that fits decides:
  - A model that's failing, or inherits a failure, runs the test itself, even if it's unavailable.
    It doesn't wait for an earlier version's retest or pending pass.
  - A model with failing twins waits if they all have a retest on the plan or a pass pending, and
    is listed under the first such retest. An available model doesn't count an unavailable twin's
    retest. A model that can't wait runs the test itself, even if it's unavailable.
  - The other siblings share one run. It goes to the first that there is of: an available sibling
    that's running the test anyway, an available one of themselves, an available waived sibling that
    has no failure of its own or inherited, an unavailable sibling that's running the test anyway,
    and an unavailable one of themselves.
- **A certificate is `suspended`** while a line for a required test no longer holds: the result was
  rejected, the waiver revoked, the model or its lender is now failing where a pass was cited, rule
  2 bars a pass that was borrowed, or new tags end the match. Other evidence doesn't take that
  line's place, so issue a new certificate.
- **Plans take turns.** An account's are worked out one at a time. All accounts share room for four
  of the largest, with small ones beside them. A plan that has waited 10 s in all gets 429 `busy`,
  and one that has started has until 60 s after it was asked for.
