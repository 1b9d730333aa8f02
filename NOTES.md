# Notes

## Rules that must always hold
1. A model borrows a pass only from a model that matches it exactly in every trait of that test.
2. A model's own failure is never hidden by a borrowed pass. No model is covered by one, in coverage
   or on a valid certificate, while it or a twin is failing that required test. Twins are one
   maker's models that declare exactly the same traits and values, in any order, withdrawn or not.
3. No pass counts until an engineer has verified it.
4. Only a product owner grants a waiver. It covers one test on one model, and it ends.
5. One maker never sees, changes or borrows from another's devices.
6. A certificate is issued only with evidence for every test, and that evidence is never rewritten.
7. If every test in the proposed plan passes, no model is left with a gap.
8. Replacing an administrator shuts the old ones out, and never leaves the service without one.
9. No model is covered by a borrowed pass, in coverage or on a valid certificate, while it inherits
   a failure of that required test. It does if it has no result that counts, and the nearest earlier
   version that has one is failing, whichever traits changed.
10. An update makes all of its versions or none, and rewrites nothing about the old ones.
11. Retiring and reinstating a test loses no failure, and only a product owner can do either.
12. A certificate's line for a required test always shows that its model is failing it today.

## Other rules
- The administrator registers makers and accounts, and has no role of their own. They set each
  first password, so they have to be trusted. For a lost password or a new role, remove the account
  and add it again. What it did stays on record.
- Trait names are lower-case letters, digits and underscores. Values match byte for byte, so `2GB`
  isn't `2 GB`. A trait that a model doesn't declare matches nothing, so it runs that test itself.
- Every test that isn't retired is required of every model. New tags take effect at once.
- Older data can have several tests of one name. Each keeps its own results, and one can be
  reinstated only while the others are retired.
- A model's traits never change. An update makes the next version of a television: a new model with
  the same name, and no results, waivers or certificates. It can gain traits, but loses none. Only
  the latest version can be updated, even if it's withdrawn. The old one carries on until withdrawn.
- An update sets at least one trait, or gets 400. Its 409 names the model at fault by name, version
  and id, except for `quota`, which is about the whole update. A reply of megabytes isn't kept for
  its idempotency key, so a retry of such an update gets 409 `already_done`.
- Names of makers, tests (even retired ones) and one maker's televisions are unique, ignoring case,
  invisible characters, and the kind and number of spaces. A new name can't have a control
  character. A television's name is free only when every version is withdrawn and none has results.
  If one update would bring back two withdrawn televisions of the same name, the second is `taken`.
- In values, names and reasons, a blank Braille cell (U+2800) is a kind of space. The invisible
  characters are those that Unicode calls ignorable, and a few blank symbols such as U+FFFC. An
  older value that would be refused today blocks no update of other traits, and the next version
  keeps it.
- A withdrawn model leaves the plan, and gets no waivers or certificates. It still lends its passes.
- A failure counts from when it's reported, even unverified, until an engineer rejects it or
  verifies a pass reported later on that model.
- A model's latest result that counts decides, in the order of reporting. A model that's failing a
  test lends no pass of it.
- A twin's failure stops a model from borrowing even if it's unverified or waived. The model's own
  results and waivers still count, and with neither it's `untested`.
- A failure is inherited even if it's unverified or waived, or its version withdrawn. The model is
  then `untested`, or `waived` by its own waiver. Inheriting isn't failing, so it affects no twin or
  sibling.
- An engineer may verify their own report, and may reject a verified result. A rejection is final.
- A waiver is used only where there's no pass. It also excuses a failure, even a later one. It lasts
  366 days at most, and another can follow it. It ends by the machine's clock, so setting that back
  puts an ended one in force again.
- The plan leaves out waived tests, and those that a pending pass would settle. A failing model is
  retested itself, and that retest stands for its untested siblings. The plan needn't be the
  shortest possible. Unavailable models make the exceptions below.
- A model that inherits a failure runs the test itself, unless it's waived or its own pass is
  pending. It doesn't wait for an earlier version's retest or pending pass. Its run stands for its
  untested siblings.
- Any other model whose failing twins all have a retest on the plan or a pass pending waits for
  those, and is listed under the first such retest. Otherwise it runs the test itself.
  `awaiting_verification` counts the pending passes that the plan relies on, even a withdrawn or
  waived twin's.
- An unavailable model's run goes to an available sibling that needs the test too. Failing that, it
  goes to a waived one that has no failure, its own or inherited, and never to a withdrawn one.
- An unavailable model keeps a run that no such sibling can take, and one that it has to do itself:
  it's failing, it inherits a failure, or it has a failing twin that won't be retested. It's then
  listed and counted like any other device.
- No available model waits for an unavailable one's run. Its siblings get a run between them, and
  if it's failing, each available twin runs the test itself.
- A certificate expires with the first of its waivers, and otherwise doesn't. It's `suspended` while
  any line no longer holds: the result was rejected, the waiver revoked, the model or its lender is
  now failing where a pass was cited, a twin is failing or the model inherits a failure where one
  was borrowed, or new tags end the match. Other evidence doesn't take that line's place, so issue a
  new certificate. A line doesn't suspend it while its test is retired.
- A certificate speaks for the tests that it lists. One that's added later, or was retired when it
  was issued, never affects its status, even if the model fails it, and is shown in `later_tests`.
- Quotas: 500 required tests of up to 32 traits, and for each maker 1,000 models of up to 64 traits
  and 100,000 results. Every version counts as a model, withdrawn or not. An engineer can still
  report past the results' quota.
- An account's plans are worked out one at a time. All accounts share room for four of the largest
  plans, with small ones beside them. A plan that has waited 10 s in all gets 429 `busy`, and one
  that has started has until 60 s after it was asked for.
