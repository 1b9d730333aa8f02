# Television app certification

An HTTP service that certifies television models for a streaming app. Each test is tagged with the
traits it depends on, and a model borrows a verified pass from any model of the same maker that
matches it in all of them. The service proposes a short list of devices to test for the rest, and
issues certificates that list their evidence. NOTES.md has the detailed rules.

A model borrows no pass of a test that its *twin* is failing: a model of the same maker with exactly
the same traits and values, withdrawn or not. **One that differs in any trait is no twin,** even if
no test is tagged with that trait. So a maker can submit a failed television again with one trait
added or changed, and borrow. If they still match in the test's traits, the failure is shown in
`failing_siblings`, which an engineer should read before issuing a certificate.

So that a stray space can't do the same, a new trait value gets 400 if it has a control or invisible
character, or any spacing except single ordinary spaces between words. **Look-alike letters aren't
caught,** such as a Cyrillic Х for a Latin X. Values that were stored before this rule stay as they
are, and still match byte for byte.

An update, as for new firmware, makes the next *version* of a television. A model with no result of
its own that counts *inherits* a failure if the nearest earlier version that has one is failing,
whichever traits changed. It then borrows no pass of that test, and the plan gives it the test
itself. **A television that's submitted afresh has no earlier versions,** so it inherits nothing. A
maker who retypes a failed television under a new name, with new firmware, still sheds its history.

## Running it

    stet build
    ADMIN_NAME=admin ADMIN_PASSWORD='a long passphrase' tmp/main

Data from before there were versions opens with every model at version 1. An older build may refuse
the data after that, so take a backup first.

It listens on `HOST` and `PORT` (127.0.0.1:8080), and keeps its data in the folder `DATA` (./data).
In another shell, this certifies one model with a pass from another:

```sh
post() { curl -sS "127.0.0.1:8080$2" ${1:+-H "Authorization: Bearer $1"} --json "$3"; }
get() { curl -sS "127.0.0.1:8080$2" -H "Authorization: Bearer $1"; }
field() { python3 -c "import json, sys; print(json.load(sys.stdin)['$1'])"; }
password='"password": "a long passphrase"'
login() { post "" /login '{"name": "'$1'", '"$password}" | field token; }

admin=$(login admin)
acme=$(post $admin /makers '{"name": "Acme"}' | field id)
post $admin /accounts '{"name": "erin", "role": "engineer", '"$password}"
post $admin /accounts '{"name": "ann", "role": "maker", "maker_id": "'$acme'", '"$password}"
erin=$(login erin) ann=$(login ann) models=/makers/$acme/models

playback=$(post $erin /tests '{"name": "Playback", "traits": ["processor"]}' | field id)
x55=$(post $ann $models '{"name": "X55", "traits": {"processor": "mt96", "remote": "ir"}}' | field id)
x65=$(post $ann $models '{"name": "X65", "traits": {"processor": "mt96", "remote": "voice"}}' | field id)
get $ann /makers/$acme/plan  # Test X55, which also covers X65.

pass=$(post $ann $models/$x55/results '{"test_id": "'$playback'", "outcome": "passed"}' | field id)
post $erin /makers/$acme/results/$pass/verify
post $erin $models/$x65/certificates
```

**To replace the administrator,** as when the password is lost, start the service with an
`ADMIN_NAME` that hasn't been used, and its `ADMIN_PASSWORD`. All earlier administrators are removed
for good, and their logins and tokens get 401. The makers and accounts that they added stay, so look
through `GET /accounts` if you didn't trust them. A start with no name, a name already used or a
refused password adds nobody and removes nobody, so check that the new one can log in. If
older data has several administrators, they all stay until a start adds another.

## Routes

`…` stands for `/makers/:maker_id`. That maker's people, engineers and product owners can read
what's under it, and anyone else gets 404. A `?` marks an optional field.

| Route | Who | Body, or reply |
|-|-|-|
| `POST /login`, `POST /logout` | anyone | `name`, `password`. Login replies with a bearer `token` |
| `GET /me` | anyone with a role | Their `role`, and `maker_id` |
| `PUT /me/password` | signed in | `old_password`, `new_password` |
| `POST /makers` | administrator | `name` |
| `POST /accounts` | administrator | `name`, `password`, `role` (`engineer`, `product_owner`, `maker`), `maker_id`? |
| `GET /accounts`, `DELETE /accounts/:id` | administrator | |
| `GET /makers`, `GET /tests` | signed in | A maker sees only itself |
| `POST /tests` | engineer | `name`, `traits` (a list of names) |
| `PUT /tests/:id/traits` | engineer | `traits` |
| `POST /tests/:id/retire`, `POST /tests/:id/reinstate` | product owner | |
| `POST …/models` | maker | `name`, `traits` (an object of texts) |
| `POST …/models/:id/withdraw` | maker | |
| `POST …/updates` | maker | `model_ids` (1 to 200), `traits` (the new values), `allow_new_traits`? (false). Replies with the new `models` |
| `GET …/models`, `…/models/:id` | | A model has its `version`, and from the second on `updated_from` |
| `GET …/models/:id/versions` | | All of that television's versions, oldest first |
| `GET …/models/:id/coverage` | | Each test is `passed`, `borrowed`, `waived`, `failed` or `untested` |
| `GET …/models/:id/gaps` | | `changed_traits`, and the `tests` that are `failed` or `untested`, each with a `reason` |
| `GET …/plan` | | The devices to test, each with its tests and the models that they'd also cover. Takes `?unavailable=` |
| `POST …/models/:id/results` | maker, engineer | `test_id`, `outcome` (`passed`, `failed`), `notes`? |
| `POST …/results/:id/verify` | engineer | |
| `POST …/results/:id/reject` | engineer | `reason` |
| `GET …/models/:id/results`, `…/pending-results`, `…/results/:id` | | |
| `POST …/models/:id/waivers` | product owner | `test_id`, `reason`, `expires_at` (RFC 3339) |
| `POST …/waivers/:id/revoke` | product owner | `reason` |
| `GET …/waivers` | | |
| `POST …/models/:id/certificates` | engineer | |
| `GET …/models/:id/certificates`, `…/certificates/:id` | | `valid`, `expired`, `suspended` or `withdrawn`. The second has the `evidence` and `later_tests` |
| `GET /healthz` | anyone | |

**To undo retiring a test,** reinstate it. Its results, waivers and certificate lines then count as
if it had never been retired. That gets 409 `quota` at 500 required tests, and otherwise `taken` if
a required test has its name. For a test that's already required, it changes nothing. Adding a test
gets the same two refusals, and then 409 `retired` if a retired test has the name, with the latest
such test's id in the message. **A test under another name starts with no history,** so no model is
failing it.

**To plan around devices that the lab doesn't have,** ask for `…/plan?unavailable=ID,ID`, with 1 to
200 model ids in any order. Their runs go to other models, even if that takes more devices. An id
means that one version. It isn't withdrawn: its passes and pending passes still count, and it's
listed in `also_covers`. The list is for that request alone, so send it with each page. An empty
list, an empty or repeated id, or more than 200 gets 400. Otherwise, an id that isn't one of the
maker's models gets 404.

**An unavailable model stays on the plan for a run that no other can take,** such as its own retest,
or a test for which no sibling in the lab can be asked. One that's withdrawn, or waived for a failure,
can't be. Without that run, the whole plan could pass and leave the model with a gap. No available
model waits for such a run.

**To declare another trait,** send an update with `allow_new_traits` true. A model that lacks one of
the update's traits then gains it in its next version, which counts as a change.

A refused update makes nothing. Its first model at fault decides: 404 if it isn't the maker's, and
otherwise the first 409 that fits of `superseded`, `taken`, `unknown_trait` and `no_change`. With
`allow_new_traits`, a model that would have more than 64 traits gets `too_many_traits` in place of
`unknown_trait`. Last comes 409 `quota`.

Versions share a name, so a plan's devices have a `version`, a certificate has `model_version`, and
`tested_on` comes with `tested_on_version`.

Each line for a required test, in coverage or on a certificate, has `failing_twins`: the ids of the
model's twins that are failing it today, oldest first. While the model itself is failing it, the
line has `own_failure`, the id of the failure that coverage cites today. **A waiver excuses even a
later failure, so a certificate can be `valid` and have one.** If the model inherits a failure, the
line has `inherited_failure`, the failing version's id. A borrowed line also has `failing_siblings`,
the failing models that match in that test's traits. A certificate's `later_tests` are the tests
that are required today and have no line on it, each with `test_id`, `test_name` and the `status`
that coverage gives it. Such an entry has no `own_failure`, so a `waived` one may be failing, which
the model's coverage shows.

A model's `changed_traits` are those that its previous version lacks, or has another value for. A
gap's `reason` is the first that fits of `failed`, `inherited_failure`, `failing_twin`,
`traits_changed` (the test is tagged with one of those traits), `waived_before` (the previous
version is `waived` today) and `no_evidence`.

Lists and the plan take `?limit=` (50, up to 200) and `?from=`, which is the previous page's `next`.
Errors are `{"error": code, "message": …}`. A write can be retried under an `idempotency-key` header.

## What's proved, and what's only tested

A model is *active* until it's withdrawn. On one test, it's *failing* if it has a failure that hasn't
been rejected or followed by a verified pass. It has a *gap* if its coverage is `failed` or
`untested`, and its *siblings* are the maker's other models that match it in that test's traits.

Proved, for any rows that the store holds (src/promises.stet has the statements):
- A model borrows only a verified pass of that test, from a model of the same maker that isn't
  failing it and matches exactly in each of its traits.
- A model's own failure is never hidden by a borrowed pass. A failing model's coverage cites a
  failure of its own that no pass has cleared, even beside a waiver.
- No model is covered by a borrowed pass, in coverage or on a valid certificate, while it or a twin
  is failing that required test. `failing_twins` has all of the twins that are, and nothing else.
- Nor is one covered by a borrowed pass while it inherits a failure of that required test. A line
  has `inherited_failure` just then, and it names the right version. While a version is failing,
  only a waiver covers a later one, until some later version has a verified pass of its own.
- A model is only excused by its own waiver of that test, which hasn't expired or been revoked.
- A required test's line, in coverage or on a certificate, has `own_failure` just while its model is
  failing that test, and it's a failure of that model's that no pass has cleared.
- Coverage takes in every required test, and a model is only called failed or untested when the
  store has no evidence for it.
- A certificate's `expires_at` is the end of its first waiver. It's `withdrawn` if its model is, and
  otherwise `expired` from that moment. Until then it's `valid` just while each line still stands or
  is for a retired test, and `suspended` if not. `later_tests` has just the required tests that it
  has no line for, each as coverage decides it. Failing one of those doesn't suspend it.
- Once the whole plan's runs have passed, and they and the pending passes are verified, no active
  model has a gap. The available models' runs, with the pending passes, are enough for every
  available one. Both assume that nothing else changes meanwhile, such as a waiver's ending.
- An active model that inherits a failure gets that test on the plan, unless it's waived or its own
  pass is pending.
- Any other run goes to an active model with a gap that neither the pending passes nor its twins'
  retests on the plan would close. Unavailable models make two exceptions: a model with no gap may
  stand in for them, and an available twin doesn't wait for an unavailable one's retest.
- An unavailable model gets a run only if it's failing, inherits a failure, has a failing twin that's
  withdrawn or waived, or has no sibling to ask. A sibling can be asked unless it's unavailable,
  withdrawn, or waived for a failure that it has or inherits.
- An update drafts the next version of each model that it names, with the same name and traits apart
  from the new values. Saving them adds all of those and no other, and changes no stored model.

These proofs go from the stored rows to the decision. They trust the store's tables, and that later
results and versions get later ids. The routes' own part is only tested: that they store what was
sent, such as a result's outcome or a model's traits, pass on the right model, time and list of
unavailable models, and write the decision into the reply and its pages.

Proved of every route:
- A maker's models, results, waivers and certificates can be opened or changed only for its own
  people, engineers and product owners. This trusts sign-in. That ids, counts, quotas and status
  codes give nothing away is only tested.
- Only an engineer reviews a result or issues a certificate. Only a product owner grants a waiver,
  and only up to a fixed length. That the length is 366 days is only tested.
- A certificate is stored only for an active model, with a line for every required test and no
  other. Each line has its test's name and traits, and cites evidence for that model, by the first
  five rules above, as of when it's issued.
- Each report, review, waiver, revocation and certificate records who really made it, and when.
- A test is never renamed or removed, and only a product owner retires or reinstates one.
- A new test has no earlier test's name, and a reinstated one has no required test's. Which names
  count as the same is only tested.
- A new result or waiver names a test, and one of its maker's models.
- A new version has the name and television of the one before it, and the next number.
- A model's name, traits and version, a result's outcome, a waiver's end and a stored certificate
  are never changed or removed.

The rules about changes are also checked at every write, except that only the proof shows that a
certificate hides no failure of its model's, and borrows past none of a twin's or an earlier
version's. Gathering a certificate's evidence is proved to succeed just when there are tests and
each is covered. That the routes accept valid requests is only tested.

Only tested, mostly against a plain model of the rules after each step of a drawn history:
- Which of several failures, passes or waivers a line cites, `failing_siblings`, and the order of
  `later_tests`.
- A gap's `reason`, `changed_traits`, and the list of a television's versions.
- Which updates are refused and why, and that a refusal or a crash leaves no part of one behind.
- That the plan is short: it names each gap once, and each device has a run that no other device on
  the plan could be given. It may not be the shortest possible, since it picks devices greedily, and
  asks a waived model only in place of an unavailable one.
- The plan's `awaiting_verification`.
- Which lists of unavailable models are refused, and that a list affects no later reply. The compiler
  checks that asking for a plan saves nothing.
- That makers' and televisions' names are unique, that names and reasons aren't blank, and which
  trait values are refused. Each of Unicode's spaces, controls and invisible characters is tried in
  all three. A symbol that only some fonts leave blank isn't caught.
- That a new administrator shuts the old ones out, and that there's exactly one after any three
  starts, or a crash during one.
- The three quotas, which the gate fills in the built server (test/quotas.stet).
- Crashes, disk faults and races.
- That sixteen people who ask for the largest plan at once each get it, or 429 `busy` after 10 s
  (test/busy_plans.stet).
- The largest sizes, and that one account's plans don't hold up another's (slow/largest.stet).
- That sixteen people can call any route that reads a whole maker, on one core or four, and that a
  small plan doesn't wait for their large ones (slow/crowded.stet). That's with 4 GB of memory. Only
  plans take turns, so a larger crowd on the other routes can get 503 if memory runs short.

The gate doesn't run the two scripts in slow/. After `stet build`, run each like this:

    PROGRAM=tmp/main DATA=$(mktemp -d) PORT=8090 URL=http://127.0.0.1:8090 stet run slow/largest.stet
