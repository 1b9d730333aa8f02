// The store's tables, and the list of rules that every change to them has to follow. src/rows.stet
// has what the tables hold, and src/rules.stet has what each rule asks.
part rows, rules

import error
import json { Json }
import unicode
import server/private_rows { Private, read_as }
import server/saved_state { Tx }
import server/store
import ./audit
import ./carryover { Line }
import ./history { Outcome, Review }
import ./promises
import ./records { Records }
import ./traits { Tags, Traits }
import ./wording

// Rows that belong to a maker, by its id and then their own.
pub type MakerTable<Row, By: store.Indexes<(Text, Text), Private<Row>>> =
  store.Table<(Text, Text), Private<Row>, store.InMemory, By>

pub type State {
  pub makers: store.Table<Text, Maker> = store.Table(),
  pub people: store.Table<Text, Person> = store.Table(),  // by account id
  pub tests: store.Table<Text, Test> = store.Table(),
  pub models: MakerTable<Model, ModelIndexes> = store.Table(),
  pub results: MakerTable<TestResult, ResultIndexes> = store.Table(),
  pub waivers: MakerTable<Waiver, store.NoIndexes> = store.Table(),
  pub certificates: MakerTable<Certificate, CertificateIndexes> = store.Table(),
}

pub State is store.Tables

pub const database = saved_state.Database<State>.new()

// The administrator's role in server/members. Everyone else has 0 there.
pub const administrator_rank = 1

// Whether this person has anything to do with this maker's devices.
pub fn State.works_with(self, person_id: Str, maker_id: Str) -> Bool {
  match @people.get(person_id)?.role {
    some(:engineer) | some(:product_owner) => true
    some(:maker(employer_id)) => employer_id == maker_id
    none => false
  }
}

// The tests that a model has to pass today, with their ids, oldest first.
pub fn State.required_tests(self) -> List<(Text, Test)> {
  @tests.all().to_list().filter(((_, entry)) => not entry.is_retired)
}

pub fn State.check_required(self, test_id: Str) {
  entry = @tests.get(test_id) else fail error.not_found("there's no such test")
  if entry.is_retired { fail error.conflict("the test is retired", code: "retired") }
}

pub State is saved_state.Stored {
  keeps_members = true

  fn rules(before: State, after: State, edit tx: Tx) {
    // A new table won't compile until it's listed here, as a reminder to give it rules.
    State { makers: _, people: _, tests: _, models: _, results: _, waivers: _, certificates: _ } =
      after
    change = Change(before, after, tx.user_id, tx.role, tx.now)

    kept_by_administrator = tx.keeps_rule(
      "only the administrator registers makers and people",
      change.registered_by_administrator(),
    )
    proved require kept_by_administrator

    kept_makers_apart = tx.keeps_rule(
      "a maker's rows stay its own, and no other maker changes them",
      change.makers_apart(),
    )
    proved require kept_makers_apart

    kept_by_staff = tx.keeps_rule(
      "engineers tag tests, product owners retire and reinstate them, and nobody removes one",
      change.tests_by_staff(),
    )
    proved require kept_by_staff

    kept_tests_fixed = tx.keeps_rule("a test keeps its name", change.test_names_fixed())
    proved require kept_tests_fixed

    kept_names_unused = tx.keeps_rule(
      "a new test has no earlier test's name, and a reinstated one no required test's",
      change.test_names_unused(),
    )
    proved require kept_names_unused

    kept_models_fixed = tx.keeps_rule(
      "a model's maker submits it, and can then only withdraw it",
      change.models_fixed(),
    )
    proved require kept_models_fixed

    kept_versions_follow = tx.keeps_rule(
      "a new version has the name and television of the one before, and the next number",
      change.versions_follow(),
    )
    proved require kept_versions_follow

    kept_results_fixed =
      tx.keeps_rule("a result changes only by gaining an engineer's review", change.results_fixed())
    proved require kept_results_fixed

    kept_rows_attached = tx.keeps_rule(
      "a result or a waiver names a test and one of its maker's models",
      change.results_attached() and change.waivers_attached(),
    )
    proved require kept_rows_attached

    kept_waivers_end = tx.keeps_rule(
      "a product owner grants a temporary waiver, and can then only revoke it",
      change.waivers_end(),
    )
    proved require kept_waivers_end

    kept_stamps = tx.keeps_rule(
      "a new stamp says who made the change, and when",
      change.results_stamped() and change.waivers_stamped() and change.certificates_stamped(),
    )
    proved require kept_stamps

    kept_certificates_fixed = tx.keeps_rule(
      "an engineer issues a certificate, and it never changes",
      change.certificates_fixed(),
    )
    proved require kept_certificates_fixed

    kept_evidence = tx.keeps_rule(
      "a certificate has its model's evidence for every required test",
      change.certificates_backed(),
    )
    proved require kept_evidence

    if not tx.skips_proof {
      proved require change.certificates_true()
    }
  }
}
