// The stored data, and the rules that every change to it has to follow.
import error
import json { Json }
import unicode
import server/private_rows { Private, read_as }
import server/saved_state { Tx }
import server/store
import ./audit
import ./carryover { Line }
import ./history { Outcome, Review }
import ./promises
import ./records { Records }
import ./traits { Tags, Traits }
import ./wording

pub type Name = Text
  where it.size <= 200 and not unicode.trim(it).is_empty(),
    "must have 1 to 200 bytes, and not be blank"

pub type Notes = Text where it.size <= 2_000

pub type Reason = Text
  where it.size <= 2_000 and not unicode.trim(it).is_empty(),
    "must have 1 to 2000 bytes, and not be blank"

// A company that makes televisions.
pub data Maker { name: Name }

// Engineers and product owners work for the streaming service. `maker` holds a maker's id.
pub type Role = engineer | product_owner | maker(Text)
pub data Person { name: Text, role: Role }

pub data Test { name: Name, tags: Tags, is_retired: Bool = false }

// A model's traits never change, so each result stays true of the parts that were tested. New
// firmware is a new model, which is the next version of the same television.
pub data Model { name: Name, traits: Traits, is_withdrawn: Bool = false, lineage: Lineage? = none }

// Where a version after the first came from. A television is known by its first version's id.
pub data Lineage { television_id: Text, previous_id: Text, version: Int }

pub fn Model.version(self) -> Int { @lineage?.version else 1 }

// `id` is this model's own.
pub fn Model.television_id(self, id: Str) -> Text { @lineage?.television_id else id }

pub fn Model.check_active(self) {
  if @is_withdrawn {
    fail error.conflict("the model is withdrawn", code: "withdrawn")
  }
}

// Each key begins with the maker's id. A version has at most one successor.
pub data ModelIndexes { television: store.Index<(Text, Text)>, previous: store.Index<(Text, Text)> }

pub ModelIndexes is store.Indexes<(Text, Text), Private<Model>> {
  fn add_keys(edit self, key: (Text, Text), stored: Private<Model>) {
    (maker_id, model) = (key.0, stored.read_for_index(@television))
    @television.add((maker_id, model.television_id(key.1)))
    if model.lineage is some(lineage) { @previous.add_unique((maker_id, lineage.previous_id)) }
  }
}

// Who did something, and when. The name is copied, since the account may be removed.
pub data Stamp is Json { account_id: Text, name: Text, at: Moment }

// A decision that something no longer counts.
pub data Reversal is Json { by: Stamp, reason: Reason }

pub data TestResult {
  model_id: Text,
  test_id: Text,
  outcome: Outcome,
  notes: Notes,
  reported: Stamp,
  verified: Stamp? = none,
  rejected: Reversal? = none,
}

pub fn TestResult.review(self) -> Review {
  claim (result == :rejected) == (@rejected is not none)
  claim (result == :verified) == (@verified is not none and @rejected is none)

  if @rejected is not none {
    :rejected
  } else if @verified is not none {
    :verified
  } else {
    :pending
  }
}

// Each key begins with the maker's id.
pub data ResultIndexes { model: store.Index<(Text, Text)>, pending: store.Index<Text> }

pub ResultIndexes is store.Indexes<(Text, Text), Private<TestResult>> {
  fn add_keys(edit self, key: (Text, Text), stored: Private<TestResult>) {
    (maker_id, row) = (key.0, stored.read_for_index(@model))
    @model.add((maker_id, row.model_id))
    if row.review() == :pending { @pending.add(maker_id) }
  }
}

pub const max_waiver_days = 366

pub data Waiver {
  model_id: Text,
  test_id: Text,
  reason: Reason,
  expires_at: Moment,
  granted: Stamp,
  revoked: Reversal? = none,
}

pub data Certificate { model_id: Text, issued: Stamp, lines: List<Line> }

pub data CertificateIndexes { model: store.Index<(Text, Text)> }

pub CertificateIndexes is store.Indexes<(Text, Text), Private<Certificate>> {
  fn add_keys(edit self, key: (Text, Text), stored: Private<Certificate>) {
    @model.add((key.0, stored.read_for_index(@model).model_id))
  }
}

// Rows that belong to a maker, by its id and then their own.
pub type MakerTable<Row, By: store.Indexes<(Text, Text), Private<Row>>> =
  store.Table<(Text, Text), Private<Row>, store.InMemory, By>

pub type State {
  pub makers: store.Table<Text, Maker> = store.Table(),
  pub people: store.Table<Text, Person> = store.Table(),  // by account id
  pub tests: store.Table<Text, Test> = store.Table(),
  pub models: MakerTable<Model, ModelIndexes> = store.Table(),
  pub results: MakerTable<TestResult, ResultIndexes> = store.Table(),
  pub waivers: MakerTable<Waiver, store.NoIndexes> = store.Table(),
  pub certificates: MakerTable<Certificate, CertificateIndexes> = store.Table(),
}

pub State is store.Tables

pub const database = saved_state.Database<State>.new()

// The administrator's role in server/members. Everyone else has 0 there.
pub const administrator_rank = 1

// Whether this person has anything to do with this maker's devices.
pub fn State.works_with(self, person_id: Str, maker_id: Str) -> Bool {
  match @people.get(person_id)?.role {
    some(:engineer) | some(:product_owner) => true
    some(:maker(employer_id)) => employer_id == maker_id
    none => false
  }
}

// The tests that a model has to pass today, with their ids, oldest first.
pub fn State.required_tests(self) -> List<(Text, Test)> {
  @tests.all().to_list().filter(((_, entry)) => not entry.is_retired)
}

pub fn State.check_required(self, test_id: Str) {
  entry = @tests.get(test_id) else fail error.not_found("there's no such test")
  if entry.is_retired { fail error.conflict("the test is retired", code: "retired") }
}

pub State is saved_state.Stored {
  keeps_members = true

  fn rules(before: State, after: State, edit tx: Tx) {
    // A new table won't compile until it's listed here.
    State { makers, people, tests, models, results, waivers, certificates } = after
    role = before.people.get(tx.user_id)?.role

    is_administrator = tx.role >= administrator_rank
    by_administrator = makers.all_changes(before.makers, (_, _, _) => is_administrator)
      and people.all_changes(before.people, (_, _, _) => is_administrator)
    kept_by_administrator =
      tx.keeps_rule("only the administrator registers makers and people", by_administrator)
    proved require kept_by_administrator

    by_staff = tests.all_changes(before.tests, (_, old_test, new_test) => {
      new_test is some(entry)
        and (old_test?.tags == entry.tags or role == :engineer)
        and ((old_test?.is_retired else false) == entry.is_retired or role == :product_owner)
    })

    kept_by_staff = tx.keeps_rule(
      "engineers tag tests, product owners retire and reinstate them, and nobody removes one",
      by_staff,
    )
    proved require kept_by_staff

    tests_fixed = tests.all_changes(before.tests, (_, old_test, new_test) => {
      was = old_test else return true
      new_test?.name == was.name
    })

    kept_tests_fixed = tx.keeps_rule("a test keeps its name", tests_fixed)
    proved require kept_tests_fixed

    // People know a test by its name, but results belong to its id. Older data can have a retired
    // test and a later one of the same name.
    names_unused = tests.all_changes(before.tests, (_, old_test, new_test) => {
      entry = new_test else return false
      rivals = match old_test {
        none => before.tests.all().to_list()
        some(was) if was.is_retired and not entry.is_retired => before.required_tests()
        some(_) => return true
      }

      name_key = wording.name_key(entry.name)
      rivals.all(((_, rival)) => wording.name_key(rival.name) != name_key)
    })

    kept_names_unused = tx.keeps_rule(
      "a new test has no earlier test's name, and a reinstated one no required test's",
      names_unused,
    )
    proved require kept_names_unused

    makers_apart = before.keeps_apart(tx.user_id, before.models, models)
      and before.keeps_apart(tx.user_id, before.results, results)
      and before.keeps_apart(tx.user_id, before.waivers, waivers)
      and before.keeps_apart(tx.user_id, before.certificates, certificates)
    kept_makers_apart =
      tx.keeps_rule("a maker's rows stay its own, and no other maker changes them", makers_apart)
    proved require kept_makers_apart

    models_fixed = models.all_changes(before.models, ((maker_id, _), old_row, new_row) => {
      reader = read_as(maker_id)
      model = new_row?.read(reader) else return false
      role == :maker(maker_id) and match old_row?.read(reader) {
        none => true
        some(was) => model == Model { ..was, is_withdrawn: true }
      }
    })

    kept_models_fixed =
      tx.keeps_rule("a model's maker submits it, and can then only withdraw it", models_fixed)
    proved require kept_models_fixed

    versions_follow = models.all_changes(before.models, ((maker_id, _), old_row, new_row) => {
      reader = read_as(maker_id)
      model = new_row?.read(reader) else return false
      Lineage { television_id, previous_id, version } = model.lineage else return true
      old_row is not none
        or (before.models.get((maker_id, previous_id))?.read(reader) is some(previous)
          and model.name == previous.name
          and television_id == previous.television_id(previous_id)
          and version == previous.version() + 1)
    })

    kept_versions_follow = tx.keeps_rule(
      "a new version has the name and television of the one before, and the next number",
      versions_follow,
    )
    proved require kept_versions_follow

    results_fixed = results.all_changes(before.results, ((maker_id, _), old_row, new_row) => {
      reader = read_as(maker_id)
      row = new_row?.read(reader) else return false
      was = old_row?.read(reader) else return row.verified is none and row.rejected is none
      (verified, rejected) = (was.verified else row.verified, was.rejected else row.rejected)
      role == :engineer and row == TestResult { ..was, verified, rejected }
    })

    kept_results_fixed =
      tx.keeps_rule("a result changes only by gaining an engineer's review", results_fixed)
    proved require kept_results_fixed

    waivers_end = waivers.all_changes(before.waivers, ((maker_id, _), old_row, new_row) => {
      reader = read_as(maker_id)
      waiver = new_row?.read(reader) else return false
      role == :product_owner and match old_row?.read(reader) {
        none => waiver.expires_at - tx.now <= 24h * max_waiver_days
        some(was) => was == Waiver { ..waiver, revoked: none }
      }
    })

    kept_waivers_end = tx.keeps_rule(
      "a product owner grants a temporary waiver, and can then only revoke it",
      waivers_end,
    )
    proved require kept_waivers_end

    // `fleet.load` would panic on a row whose model it can't find, and lock its maker out.
    results_attached = results.all_changes(before.results, ((maker_id, _), old_row, new_row) => {
      row = new_row?.read(read_as(maker_id)) else return false
      old_row is not none or (models.has((maker_id, row.model_id)) and tests.has(row.test_id))
    })

    waivers_attached = waivers.all_changes(before.waivers, ((maker_id, _), old_row, new_row) => {
      row = new_row?.read(read_as(maker_id)) else return false
      old_row is not none or (models.has((maker_id, row.model_id)) and tests.has(row.test_id))
    })

    kept_rows_attached = tx.keeps_rule(
      "a result or a waiver names a test and one of its maker's models",
      results_attached and waivers_attached,
    )
    proved require kept_rows_attached

    certificates_fixed = certificates.all_changes(before.certificates, (_, old_row, _) => {
      role == :engineer and old_row is none
    })

    kept_certificates_fixed =
      tx.keeps_rule("an engineer issues a certificate, and it never changes", certificates_fixed)
    proved require kept_certificates_fixed

    own = before.people.get(tx.user_id).map(person => {
      Stamp { account_id: tx.user_id, name: person.name, at: tx.now }
    })

    results_stamped = results.all_changes(before.results, ((maker_id, _), old_row, new_row) => {
      reader = read_as(maker_id)
      row = new_row?.read(reader) else return false
      was = old_row?.read(reader) else return own == row.reported
      (row.verified == was.verified or row.verified == own)
        and (row.rejected == was.rejected or row.rejected?.by == own)
    })

    waivers_stamped = waivers.all_changes(before.waivers, ((maker_id, _), old_row, new_row) => {
      waiver = new_row?.read(read_as(maker_id)) else return false
      (old_row is not none or own == waiver.granted)
        and (waiver.revoked is none or waiver.revoked?.by == own)
    })

    certificates_stamped = certificates.all_changes(
      before.certificates,
      ((maker_id, _), _, row) => { row?.read(read_as(maker_id))?.issued == own },
    )

    kept_stamps = tx.keeps_rule(
      "a new stamp says who made the change, and when",
      results_stamped and waivers_stamped and certificates_stamped,
    )
    proved require kept_stamps

    has_evidence = certificates.all_changes(before.certificates, ((maker_id, _), _, new_row) => {
      reader = read_as(maker_id)
      new_row?.read(reader) is some(certificate)
        and audit.has_evidence(before, reader, certificate, tx.now)
    })

    kept_evidence =
      tx.keeps_rule("a certificate has its model's evidence for every required test", has_evidence)
    proved require kept_evidence

    // This adds that no failure is hidden, which would take a walk over the results to test.
    if not tx.skips_proof {
      proved require every maker_id: Text, id: Text {
        if before.certificates.row((maker_id, id)) is none
            and certificates.row((maker_id, id))?.read(read_as(maker_id)) is some(certificate) {
          promises.is_certifiable(Records { state: before, maker_id }, certificate, tx.now)
        }
      }
    }
  }
}

// Whether each row that changed belongs to the maker in its key, whom this person works with.
fn State.keeps_apart<Row: Copy + Owned + Equal, By: store.Indexes<(Text, Text), Private<Row>>>(
  self,
  person_id: Str,
  before: MakerTable<Row, By>,
  after: MakerTable<Row, By>,
) -> Bool {
  after.all_changes(before, ((maker_id, _), _, row) => {
    row?.owner == maker_id and @works_with(person_id, maker_id)
  })
}
