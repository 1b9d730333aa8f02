# Notes

## Open questions for the owner
1. **Should one model's failure stop its siblings from borrowing?** Say A passes, B fails, and C
   matches both. SPEC.md only lets a model's *own* failure outweigh a pass, so C borrows from A.
   But a maker could then submit B again under a new name, and borrow. So B's failure is shown
   beside C's borrowed pass, and only an engineer can issue the certificate.
2. **Does a failure count before it's verified?** We took the safer answer: it counts from when
   it's reported, until an engineer rejects it or verifies a pass reported later on that model.
3. **How long is "temporary"?** We allow a waiver 366 days at most. Another can follow it.
4. **Does a new test end the certificates issued before it?** We say no: a certificate speaks for
   the tests that it lists.

## Rules that must always hold
1. A model borrows a pass only from a model that matches it exactly in every trait of that test.
2. A model's own failure is never hidden by a borrowed pass.
3. No pass counts until an engineer has verified it.
4. Only a product owner grants a waiver. It covers one test on one model, and it ends.
5. One maker never sees, changes or borrows from another's devices.
6. A certificate is issued only with evidence for every test, and that evidence is never rewritten.
7. If every test in the proposed plan passes, no model is left with a gap.
