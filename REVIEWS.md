# Reviews

## 2027-01-08, at cd39ace
One bug, which shows only under load. I found no wrong coverage or certificate, no plan that leaves
a gap, and no leak between makers.

### Bug: a large plan gets 500 when other accounts ask for theirs
- **Input.** Add 500 tests, each tagged with 4 of 12 traits. Give each of four makers 1,000 models,
  where model `i` has the value `"i"` for all 12. There are no results. Start with `STET_CORES=1`,
  and have each maker's account ask for its own `GET …/plan` at the same moment. Repeat 25 times.
- **Right answer.** Each gets its plan, which takes 0.4 s alone, or at worst 429 `busy`. All of this
  is within the quotas, and README.md says that one account's plans don't hold up another's.
- **What it did.** 29 of the 100 got 500 `over_cpu`, "ask for less at a time". With three makers it
  was 14 of 75, and with two none. It also happens with `limit=1`, and the rate varies a lot.
- **On four cores** it's rarer at that size: 1 of 200 with eight makers. With the longest traits (64
  of 200 bytes, 32 to a test), and engineers asking for one maker's plan, it hit 1 of 4 accounts,
  2 of 6 and 8 of 16. Memory wasn't short. Nothing is lost, and the same request works alone.

### For the owner to decide
I saw each of these. Most follow from gaps that README.md or NOTES.md names, but could hurt a user.
1. **A failed television can be certified under a disguise.** X43 has a verified failure, and its
   sibling X55 a pass. X43 is submitted again with a zero-width space after its firmware's value, and
   U+2800 (a blank Braille cell) after its name. It looks the same, but is no twin, and gets a `valid`
   certificate. A Cyrillic Х and one added trait work too. U+2800 alone is also accepted as a name,
   and as a waiver's reason.
2. **`failing_siblings` doesn't always warn of that.** X43 fails, and its version 2 has a new processor
   and inherits the failure. A fresh model with exactly version 2's traits borrows a pass, and its
   certificate names no failing model.
3. **A certificate stays `valid` after two kinds of verified failure.** One is of a waived test, and
   then nothing at all changes in the certificate's reply. The other is of a test added later, which
   shows only in `later_tests`.
4. **An unavailable model can stay on the plan, and the reply doesn't mark it.** This is NOTES.md's
   open question. It includes the ticket's own example: a failing X43 that has been reflashed keeps
   its retest, even after version 2 has passed, until it's withdrawn or waived.
5. **It can stay even when a device on the shelf would do.** X43 is untested and unavailable. Its
   only sibling or twin is in the lab, failing and waived. The plan has X43 alone, though a verified
   pass on the other does cover it. The ticket says to give such runs to other models.
6. **Updates use up the quota for good.** With 200 televisions, the fifth firmware update gets 409
   `quota`, even if every old version is withdrawn.
7. **README.md doesn't say how much memory to allow.** On about 600 MB of data (one maker at its
   quotas, and 100,000 waivers), `STET_MEMORY=700M` gave 500 for a plan and 503 for coverage. 1G was
   enough. Waivers have no quota, and with that many, issuing took up to 0.98 s of its 1 s.

### What I tried, on the built server
- 400 random histories, against a separate model written from NOTES.md: coverage, gap reasons,
  issuing, certificates' status, and 36,000 plans, half with `unavailable`. Every plan closed every
  gap, the lab's runs covered the lab, and the order of the ids made no difference.
- Lists of 200 and 201 ids, and empty, repeated, encoded and other makers' ids. Paging through the
  plan and every list. Odd names and JSON. Waivers at the edge of 366 days, far off, and running out.
- Another maker's ids under both makers' paths, a removed account, repeats under an idempotency key,
  16 callers racing on each of four writes, and replacing the administrator.
- Four kills during writes: no acknowledged result was lost, and no update was left half made. A
  second copy refuses the same data. A journal cut short is refused after a clean stop, but after a
  kill the store opens it with no warning.
- The quotas, with the longest texts. Alone, a plan took up to 4 s, and a restart 2 s.

I didn't manage to set the server's clock back, so that gap in NOTES.md is untried.

## 2027-01-08, a second review, at 32af488
I looked where the review above didn't, and found no new bug. The code hasn't changed since, so its
bug and its seven points are still open.

### For the owner to decide
I saw each of these. An owner could have wanted them, but they could hurt a user.
1. **Working through the plan a page at a time skips devices.** Take one test and six unlike models.
   `limit=2` gives the first two, and `next` 2. Report their passes, and `from=2` gives the last two,
   with `next` null. The middle two still have gaps, and were on no page. Only the changed counts hint
   at it. The ticket's case 4 makes `from` a position, but README.md doesn't say to start again.
2. **Retiring a test and adding it again sheds every failure of it.** That's the only way to rename
   one, or to undo retiring it. X55 borrows Playback, is certified, and then has a verified failure.
   Once Playback is retired, the certificate is `valid` again. Playback is added again, with the same
   name and tags, and X43 passes it. X55 then borrows, isn't on the plan, and gets a new `valid`
   certificate. Neither certificate shows the failure.
3. **A television can never declare another trait.** An engineer adds the tag `memory`, which no model
   declares. Borrowing stops, and certificates that borrowed are `suspended`. An update that sets
   `memory` gets 409 `unknown_trait`. Withdrawing a model with results and submitting it again gets
   409 `taken`. So the maker tests every model, or submits them afresh, without their history.
4. **Certificates have no quota, and can fill the memory.** With 500 tests of 32 of the longest tags,
   each takes over 1 MB. Under `STET_MEMORY=1G`, the 593rd got 507. So did an engineer's report of a
   failure after that, and that model's certificate stayed `valid`. With 4 short tags to a test,
   1,000 certificates fitted in 200 MB.
5. **`/healthz` says `ok` while nothing can be saved,** as when the journal can't grow (507) or the data
   folder is gone (503).
6. **A removed account's name can replace the administrator.** Add the engineer `carl`, remove him, and
   start with `ADMIN_NAME=carl`. `admin` is removed for good. README.md says that "a name already
   used" removes nobody, which a reader could take to cover this.
7. **README.md says to take a backup, but not how to take or restore one.** I copied older files over
   a running server's. Four more writes got 201, and the next start refused the data as damaged.

### What I tried, on the built server
- The build from before this ticket, on 1,000 random makers' data: all 29,646 replies were the same,
  including each plan without `unavailable`.
- Data written by the first build and by the one before versions, opened after a kill. It all opened,
  and tokens still worked. The only lines whose status changed had borrowed past a failing twin.
- 9,930 plans, for a gap named twice and for bounds on `awaiting_verification`. Naming withdrawn
  models changed nothing, and naming one that wasn't on the plan never changed `device_count`.
- The server's clock set back by hours and days, and forward by 400 days, across restarts. Results
  and versions kept their order. An expired certificate became `valid` again, as NOTES.md allows.
- Odd account names and passwords, changing a password, logging out, and a name added again in another
  role. `GET /makers` among 2,500 makers leaks none, and the log had no model's name or password.
- Verifying while paging `pending-results`, and a cursor across a restart. A damaged cursor gives the
  first page. Issuing, repeated under its key after a kill, gives the first reply with its old `status`.
- Retagging and retiring under a certificate, two waivers at once, and going back to failed firmware.
- The data folder behind a link, or moved, replaced or deleted in use. After a move, one more write
  got 201 before the 503s. A journal at its size limit lost nothing, and a flipped bit is refused.
- One account reading 300 coverages or issuing 64 certificates at once, at the quotas. Some of its reads
  got 503, but another maker never waited 0.2 s. Listing 200 certificates of 500 lines took 0.4 s.
  Plans took about 1 s with 99,500 repeats of one result, or 499 versions that inherit every failure.
- README.md's example, which works.
