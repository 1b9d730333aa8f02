# Television app certification

This is an HTTP service that certifies television models for a streaming app. Makers submit dozens
of nearly identical models, and it would be wasteful to run every test on each. So each test is
tagged with the *traits* that it depends on, such as the processor or the firmware. A model *borrows*
a verified pass from any model of the same maker that matches it exactly in those traits.

The service proposes a *plan*, which is a short list of devices to test for the rest. Engineers
verify results and issue certificates, and each certificate lists its evidence. A product owner can
excuse one model from one test for a while, with a *waiver*. One maker never sees another's devices.

## Running it

Build the service, and start it with its first administrator:

    stet build
    ADMIN_NAME=admin ADMIN_PASSWORD='a long passphrase' tmp/main

It listens on `HOST` and `PORT` (127.0.0.1:8080), and keeps its data in the folder `DATA` (./data).

This example certifies one model with a pass from another. Run it once, in another shell, on a
service that has no data yet. It needs bash, curl 7.82 or later, and python3.

```sh
post() { curl -sS -w '\n' "127.0.0.1:8080$2" ${1:+-H "Authorization: Bearer $1"} --json "$3"; }
get() { curl -sS -w '\n' "127.0.0.1:8080$2" -H "Authorization: Bearer $1"; }
field() { python3 -c "import json, sys; print(json.load(sys.stdin)['$1'])"; }
password='"password": "a long passphrase"'
login() { post "" /login '{"name": "'$1'", '"$password}" | field token; }

# The administrator adds the maker Acme, the engineer Erin, and Ann, who works for Acme.
admin=$(login admin)
acme=$(post $admin /makers '{"name": "Acme"}' | field id)
post $admin /accounts '{"name": "erin", "role": "engineer", '"$password}"
post $admin /accounts '{"name": "ann", "role": "maker", "maker_id": "'$acme'", '"$password}"
erin=$(login erin) ann=$(login ann) models=/makers/$acme/models

# Erin adds a test, and Ann submits two models. The plan says to test X55, which also covers X65.
playback=$(post $erin /tests '{"name": "Playback", "traits": ["processor"]}' | field id)
x55=$(post $ann $models '{"name": "X55", "traits": {"processor": "mt96", "remote": "ir"}}' | field id)
x65=$(post $ann $models '{"name": "X65", "traits": {"processor": "mt96", "remote": "voice"}}' | field id)
get $ann /makers/$acme/plan

# Ann reports that X55 passed. Erin verifies that, and certifies X65.
pass=$(post $ann $models/$x55/results '{"test_id": "'$playback'", "outcome": "passed"}' | field id)
post $erin /makers/$acme/results/$pass/verify
post $erin $models/$x65/certificates
```

The last reply is X65's certificate. Its `status` is `valid`, and its one line of `evidence` is
`borrowed`, with X55 as `tested_on`.

## Using it

These sections give the main rules, and NOTES.md has the finer ones.

### Coverage and borrowing

Every test that isn't retired is *required* of every model. A model's *coverage* has a line for each
one, which is `passed`, `borrowed`, `waived`, `failed` or `untested`. The last two are *gaps*. A
model is *failing* a test if it has a failure, verified or not, that hasn't been rejected or
followed by a verified pass.

On one test, a model's *siblings* are the maker's other models that match it in that test's traits.
Its *twins* are the maker's other models with exactly the same traits and values, withdrawn or not.
A model borrows no pass of a test that it or a twin is failing.

**A model that differs in any trait is no twin,** even if no test is tagged with that trait. So a
maker can submit a failed television again with one trait added or changed, and borrow. If they
still match in the test's traits, the failure is shown in `failing_siblings`, which an engineer
should read before issuing a certificate.

Values match byte for byte, so `2GB` isn't `2 GB`. So that a stray space can't disguise a twin, a
new value gets 400 if it has a control or invisible character, or any spacing except single ordinary
spaces between words. **Look-alike letters aren't caught,** such as a Cyrillic Х for a Latin X.
Values that were stored before this rule stay as they are.

Each line for a required test, in coverage or on a certificate, shows today's failures:
- `own_failure` is the id of the failure that coverage cites, while the model itself is failing.
- `failing_twins` has the ids of the twins that are failing, oldest first.
- `failing_siblings`, on a borrowed line, has the ids of the siblings that are failing.
- `inherited_failure` is the id of the earlier version whose failure the model inherits, if any.

### Updates and versions

An update, as for new firmware, makes the next *version* of a television. That's a new model with
the same name, and no results, waivers or certificates. The old version carries on until it's
withdrawn. Since versions share a name, a plan's devices have a `version`, a certificate has
`model_version`, and `tested_on` comes with `tested_on_version`.

A model with no result of its own that counts *inherits* a failure if the nearest earlier version
that has one is failing, whichever traits changed. It then borrows no pass of that test, and the
plan gives it the test itself. **A television that's submitted afresh has no earlier versions,** so
it inherits nothing. A maker who retypes a failed television under a new name, with new firmware,
sheds its history.

To declare another trait, send an update with `allow_new_traits` true. A model that lacks one of the
update's traits then gains it in its next version. A model's `changed_traits` are those that its
previous version lacks, or has another value for.

A refused update makes nothing. Its first model at fault decides the reply, which is 404 if that
model isn't the maker's. Otherwise it's the first 409 that fits of `superseded`, `taken`,
`unknown_trait` and `no_change`. With `allow_new_traits`, a model that would have more than 64
traits gets `too_many_traits` in place of `unknown_trait`. Last comes 409 `quota`.

To see what a model still needs, ask for its gaps. Each one's `reason` is the first that fits of
`failed`, `inherited_failure`, `failing_twin`, `traits_changed` (the test is tagged with a changed
trait), `waived_before` (the previous version is `waived` today) and `no_evidence`.

### The plan

The plan lists the devices to test, each with its tests. One test on one device is a *run*, and its
`also_covers` has the models that would borrow the pass.

**After reporting results, start the plan again from its first page.** It's worked out afresh for
each request, and its `from` is a position, so carrying on skips devices.

To plan around devices that the lab doesn't have, add `?unavailable=ID,ID`, with 1 to 200 model ids
in any order. Their runs go to other models, even if that takes more devices. An id means that one
version. It isn't withdrawn: its passes and pending passes still count, and it's listed in
`also_covers`. The list is for that request alone, so send it with each page. An empty list, an
empty or repeated id, or more than 200 gets 400. Otherwise, an id that isn't one of the maker's
models gets 404.

**An unavailable model stays on the plan for a run that no other can take,** such as its own retest,
or a test for which no sibling in the lab can be asked. One that's withdrawn, or waived for a
failure, can't be. Without that run, the whole plan could pass and leave the model with a gap. It's
listed and counted like any other device, but no available model waits for its run.

### Certificates

A certificate is issued only for a model that has no gap. Its evidence never changes, but its status
is worked out at each read, and is `valid`, `expired`, `suspended` or `withdrawn`. **A waiver
excuses even a later failure, so a certificate can be `valid` and have an `own_failure`.**

A certificate's `later_tests` are the tests that are required today and have no line on it, because
they were added later, or were retired when it was issued. **They never affect its status, even if
the model fails one.** Each entry has just `test_id`, `test_name` and the `status` that coverage
gives it. It has no `own_failure`, so **a `waived` entry may be failing,** which the model's
coverage shows.

### Retiring a test

To undo retiring a test, reinstate it. Its results, waivers and certificate lines then count as if
it had never been retired. That gets 409 `quota` at 500 required tests, and otherwise `taken` if a
required test has its name. For a test that's already required, it changes nothing.

Adding a test gets the same two refusals, and then 409 `retired` if a retired test has the name,
with the latest such test's id in the message. **A test under another name starts with no history,**
so no model is failing it.

## Operating it

### Quotas and memory

There can be 500 required tests, each with up to 32 tags. Each maker can have 1,000 models of up to
64 traits, and 100,000 results, though an engineer can still report past that. **Every version uses
up the quota of models for good,** even once it's withdrawn. So 200 televisions get four updates.

All of the data is held in memory. Set the limit with `STET_MEMORY`, as in `STET_MEMORY=2G`, or else
it's the container's or the machine's. One maker at its quotas, with no notes or waivers, fitted in
400M, so allow more for those and for each other large maker.

**Waivers and certificates have no quota, and can fill the memory.** With 500 tests of 32 of the
longest tags, about 590 certificates filled 1G. Then even reporting a failure got 507. If that
happens, start the service again with a higher limit, and send what was refused again.

**`/healthz` says `ok` even while nothing can be saved,** so also watch for writes that get 503 or
507.

### Backups

To take a backup, stop the service, copy the whole data folder, and start it again:

    cp -a data ../backup-2027-01-08

To restore one, stop the service, put a copy in place of the whole folder, and start it again. That
loses whatever was saved after the backup.

    mv data ../data-replaced && cp -a ../backup-2027-01-08 data

**Don't copy in either direction while the service is running.** Take a backup before you run a
newer build, too. Data from before there were versions opens with every model at version 1, and an
older build may refuse it after that.

### Replacing the administrator

If the password is lost, for example, start the service with an `ADMIN_NAME` that's unused, and its
`ADMIN_PASSWORD`. **All earlier administrators are removed for good,** and their logins and tokens
get 401. The makers and accounts that they added stay, so look through `GET /accounts` if you didn't
trust them.

A name is used if an account has it today, or an administrator ever had it. So **a removed
engineer's name counts as unused, and replaces the administrator,** as does a removed product
owner's or maker's account's. A replaced administrator's name doesn't.

A start with no name, a used name or a refused password adds nobody and removes nobody, so check
that the new one can log in. If older data has several administrators, they all stay until a start
adds another.

## Routes

`…` stands for `/makers/:maker_id`. That maker's people, engineers and product owners can read
what's under it, and anyone else gets 404. A `?` marks an optional field.

| Route | Who | Body, or reply |
|-|-|-|
| `POST /login`, `POST /logout` | anyone | `name`, `password`. Login replies with a bearer `token` |
| `GET /me` | anyone with a role | Their `role`, and `maker_id` |
| `PUT /me/password` | signed in | `old_password`, `new_password` |
| `POST /makers` | administrator | `name` |
| `POST /accounts` | administrator | `name`, `password`, `role` (`engineer`, `product_owner`, `maker`), `maker_id`? |
| `GET /accounts`, `DELETE /accounts/:id` | administrator | |
| `GET /makers`, `GET /tests` | signed in | A maker sees only itself |
| `POST /tests` | engineer | `name`, `traits` (a list of names) |
| `PUT /tests/:id/traits` | engineer | `traits` |
| `POST /tests/:id/retire`, `POST /tests/:id/reinstate` | product owner | |
| `POST …/models` | maker | `name`, `traits` (an object of texts) |
| `POST …/models/:id/withdraw` | maker | |
| `POST …/updates` | maker | `model_ids` (1 to 200), `traits` (the new values), `allow_new_traits`? (false). Replies with the new `models` |
| `GET …/models`, `…/models/:id` | | A model has its `version`, and from the second on `updated_from` |
| `GET …/models/:id/versions` | | All of that television's versions, oldest first |
| `GET …/models/:id/coverage` | | Each test is `passed`, `borrowed`, `waived`, `failed` or `untested` |
| `GET …/models/:id/gaps` | | `changed_traits`, and the `tests` that are `failed` or `untested`, each with a `reason` |
| `GET …/plan` | | The devices to test, each with its tests and the models that they'd also cover. Takes `?unavailable=` |
| `POST …/models/:id/results` | maker, engineer | `test_id`, `outcome` (`passed`, `failed`), `notes`? |
| `POST …/results/:id/verify` | engineer | |
| `POST …/results/:id/reject` | engineer | `reason` |
| `GET …/models/:id/results`, `…/pending-results`, `…/results/:id` | | |
| `POST …/models/:id/waivers` | product owner | `test_id`, `reason`, `expires_at` (RFC 3339) |
| `POST …/waivers/:id/revoke` | product owner | `reason` |
| `GET …/waivers` | | |
| `POST …/models/:id/certificates` | engineer | |
| `GET …/models/:id/certificates`, `…/certificates/:id` | | `valid`, `expired`, `suspended` or `withdrawn`. The second has the `evidence` and `later_tests` |
| `GET /healthz` | anyone | |

Lists and the plan take `?limit=`, which is 1 to 200 and is 50 if it's left out, and `?from=`, which
is the previous page's `next`. Errors are `{"error": code, "message": …}`. A write can be retried
under an `idempotency-key` header.

## What's proved, and what's only tested

A model is *active* until it's withdrawn.

### Proved of the decisions

These hold for any rows in the store, and src/promises.stet has the statements.
- A model borrows only a verified pass of that test, from a model of the same maker that isn't
  failing it and matches exactly in each of its traits.
- A model's own failure is never hidden by a borrowed pass. A failing model's coverage cites a
  failure of its own that no pass has cleared, even beside a waiver.
- No model is covered by a borrowed pass, in coverage or on a valid certificate, while it or a twin
  is failing that required test. `failing_twins` has all of the twins that are, and nothing else.
- Nor is one covered by a borrowed pass while it inherits a failure of that required test. A line
  has `inherited_failure` just then, and it names the right version. While a version is failing,
  only a waiver covers a later one, until some later version has a verified pass of its own.
- A model is only excused by its own waiver of that test, which hasn't expired or been revoked.
- A required test's line, in coverage or on a certificate, has `own_failure` just while its model is
  failing that test, and it's a failure of that model's that no pass has cleared.
- Coverage takes in every required test, and a model is only called failed or untested when the
  store has no evidence for it.
- A certificate's `expires_at` is the end of its first waiver. It's `withdrawn` if its model is, and
  otherwise `expired` from that moment. Until then it's `valid` just while each line still stands or
  is for a retired test, and `suspended` if not. `later_tests` has just the required tests that it
  has no line for, each as coverage decides it. Failing one of those doesn't suspend it.
- Once the whole plan's runs have passed, and they and the pending passes are verified, no active
  model has a gap. The available models' runs, with the pending passes, are enough for every
  available one. Both assume that nothing else changes meanwhile, such as a waiver's ending.
- An active model that inherits a failure gets that test on the plan, unless it's waived or its own
  pass is pending.
- Any other run goes to an active model with a gap that neither the pending passes nor its twins'
  retests on the plan would close. Unavailable models make two exceptions: a model with no gap may
  stand in for them, and an available twin doesn't wait for an unavailable one's retest.
- An unavailable model gets a run only if it's failing, inherits a failure, has a failing twin that's
  withdrawn or waived, or has no sibling to ask. A sibling can be asked unless it's unavailable,
  withdrawn, or waived for a failure that it has or inherits.
- An update drafts the next version of each model that it names, with the same name and traits apart
  from the new values. Saving them adds all of those and no other, and changes no stored model.

These proofs go from the stored rows to the decision. They trust the store's tables, and that later
results and versions get later ids. The routes' own part is only tested: that they store what was
sent, such as a result's outcome or a model's traits, pass on the right model, time and list of
unavailable models, and write the decision into the reply and its pages.

### Proved of every route

- A maker's models, results, waivers and certificates can be opened or changed only for its own
  people, engineers and product owners. This trusts sign-in. That ids, counts, quotas and status
  codes give nothing away is only tested.
- Only an engineer reviews a result or issues a certificate. Only a product owner grants a waiver,
  and only up to a fixed length. That the length is 366 days is only tested.
- A certificate is stored only for an active model, with a line for every required test and no
  other. Each line has its test's name and traits, and cites evidence for that model, by the first
  five rules above, as of when it's issued.
- Each report, review, waiver, revocation and certificate records who really made it, and when.
- A test is never renamed or removed, and only a product owner retires or reinstates one.
- A new test has no earlier test's name, and a reinstated one has no required test's. Which names
  count as the same is only tested.
- A new result or waiver names a test, and one of its maker's models.
- A new version has the name and television of the one before it, and the next number.
- A model's name, traits and version, a result's outcome, a waiver's end and a stored certificate
  are never changed or removed.

The rules about changes are also checked at every write, except that only the proof shows that a
certificate hides no failure of its model's, and borrows past none of a twin's or an earlier
version's. Gathering a certificate's evidence is proved to succeed just when there are tests and
each is covered. That the routes accept valid requests is only tested.

### Only tested

Most of these are compared with a plain model of the rules, after each step of a random history.
- A line cites the right one of several failures, passes or waivers, and has the right
  `failing_siblings`. A certificate's `later_tests` are in order.
- A gap's `reason`, `changed_traits`, the list of a television's versions and the plan's
  `awaiting_verification` are right.
- Updates are refused for the right reasons, and a refusal or a crash leaves no part of one behind.
- The plan is short: it names each gap once, and each device has a run that no other device on the
  plan could be given. It may not be the shortest possible, since it picks devices greedily, and
  asks a waived model only in place of an unavailable one.
- The right lists of unavailable models are refused, and a list affects no later reply. The compiler
  checks that asking for a plan saves nothing.
- Makers' and televisions' names are unique, names and reasons aren't blank, and the right trait
  values are refused. Each of Unicode's spaces, controls and invisible characters is tried in all
  three. A symbol that only some fonts leave blank isn't caught.
- A new administrator shuts the old ones out, and there's exactly one after any three starts, or a
  crash during one.
- The three quotas are enforced. test/quotas.stet fills them in the built server.
- The rules hold through crashes, disk faults and races.
- Sixteen people who ask for the largest plan at once each get it, or 429 `busy` after 10 s
  (test/busy_plans.stet).
- The largest sizes work, and one account's plans don't hold up another's (slow/largest.stet).
- Sixteen people can call any route that reads a whole maker, on one core or four, and a small plan
  doesn't wait for their large ones (slow/crowded.stet). That's with 4 GB of memory. Only plans take
  turns, so a larger crowd on the other routes can get 503 if memory runs short.

To check all of this, run `stet prove --thorough` and then `stet test --thorough --scripts`. That
leaves out the two scripts in slow/. After `stet build`, run each of those like this:

    PROGRAM=tmp/main DATA=$(mktemp -d) PORT=8090 URL=http://127.0.0.1:8090 stet run slow/largest.stet
