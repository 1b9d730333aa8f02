# Notes

## Open questions for the owner
1. **Should one model's failure stop its siblings from borrowing?** Say A passes, B fails, and C
   matches both. SPEC.md only lets a model's *own* failure outweigh a pass, so C borrows from A.
   But a maker could then submit B again under a new name, and borrow. So B's failure is shown
   beside C's borrowed pass, in its coverage and on its certificate, which only an engineer issues.
   C can even be certified under B's name: with a look-alike letter from another alphabet, or if B
   was withdrawn before its failure was reported. The alternative is to count a failure against
   every model whose traits are all the same.
2. **Does a failure count before it's verified?** We took the safer answer: it counts from when
   it's reported, until an engineer rejects it or verifies a pass reported later on that model.
3. **How long is "temporary"?** We allow a waiver 366 days at most. Another can follow it.
4. **Does a new test end the certificates issued before it?** We say no: a certificate speaks for
   the tests that it lists. So it stays valid even if its model fails the new one.
5. **Should an administrator be removable?** Starting with a new `ADMIN_NAME` adds one, but the old
   one can still sign in and add accounts. The alternative is for the new one to replace the old.
6. **Should withdrawn models count toward the quota?** They do, and each firmware is a new model, so
   a maker that reaches 1,000 can never submit another. The alternative is a quota for each year.

## Rules that must always hold
1. A model borrows a pass only from a model that matches it exactly in every trait of that test.
2. A model's own failure is never hidden by a borrowed pass.
3. No pass counts until an engineer has verified it.
4. Only a product owner grants a waiver. It covers one test on one model, and it ends.
5. One maker never sees, changes or borrows from another's devices.
6. A certificate is issued only with evidence for every test, and that evidence is never rewritten.
7. If every test in the proposed plan passes, no model is left with a gap.

## Other rules
- The administrator registers makers and accounts, and has no role of their own. They set each
  first password, so they have to be trusted. For a lost password or a new role, remove the account
  and add it again. What it did stays on record.
- Trait names are lower-case letters, digits and underscores. Values match byte for byte, so `2GB`
  isn't `2 GB`. A trait that a model doesn't declare matches nothing, so it runs that test itself.
- Every test that isn't retired is required of every model. New tags take effect at once.
- A model's traits never change. New firmware is a new model, with a new name.
- Names of makers, required tests and one maker's models are unique, ignoring case, invisible
  characters, and the kind and number of spaces. A new name can't have a control character.
  Withdrawing a model frees its name only if it has no results.
- A withdrawn model leaves the plan, and gets no waivers or certificates. It still lends its passes.
- A model's latest result that counts decides, in the order of reporting. A model that's failing a
  test lends no pass of it.
- An engineer may verify their own report, and may reject a verified result. A rejection is final.
- A waiver is used only where there's no pass. It also excuses a failure, even a later one. It
  ends by the machine's clock, so setting that back puts an ended one in force again.
- The plan leaves out waived tests, and those that a pending pass would settle. A failing model is
  retested itself, and that retest stands for its untested siblings.
- A certificate expires with the first of its waivers, and otherwise doesn't. It's `suspended` while
  any line no longer holds: the result was rejected, the waiver revoked, the model or its lender is
  now failing where a pass was cited, or new tags end the match. Other evidence doesn't take that
  line's place, so issue a new certificate. Lines of retired tests no longer suspend it.
- Quotas: 500 required tests of up to 32 traits, and for each maker 1,000 models of up to 64 traits
  and 100,000 results. An engineer can still report past that.
- An account's plans are worked out one at a time. One that has waited 10 s gets 429 `busy`.
