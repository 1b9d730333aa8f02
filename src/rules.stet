// What each of the rules in `State.rules` asks of a change, table by table.
part of state

// A change to the store, and who makes it. `stamp` is the only one that they may put on a row.
data Change {
  before: read State,
  after: read State,
  is_by_administrator: Bool,
  person_id: Text,
  role: Role?,
  stamp: Stamp?,
  now: Moment,
}

fn Change.new(before: State, after: State, person_id: Str, rank: Int, now: Moment) -> Change {
  person = before.people.get(person_id)
  Change {
    before,
    after,
    is_by_administrator: rank >= administrator_rank,
    person_id,
    role: person?.role,
    stamp: person.map(it => Stamp { account_id: person_id, name: it.name, at: now }),
    now,
  }
}

// Makers and people

fn Change.registered_by_administrator(self) -> Bool {
  @after.makers.all_changes(@before.makers, (_, _, _) => @is_by_administrator)
    and @after.people.all_changes(@before.people, (_, _, _) => @is_by_administrator)
}

fn Change.makers_apart(self) -> Bool {
  @rows_apart(@before.models, @after.models)
    and @rows_apart(@before.results, @after.results)
    and @rows_apart(@before.waivers, @after.waivers)
    and @rows_apart(@before.certificates, @after.certificates)
}

// Whether each row that changed belongs to the maker in its key, whom this person works with.
fn Change.rows_apart<Row: Copy + Owned + Equal, By: store.Indexes<(Text, Text), Private<Row>>>(
  self,
  old_rows: MakerTable<Row, By>,
  new_rows: MakerTable<Row, By>,
) -> Bool {
  new_rows.all_changes(old_rows, ((maker_id, _), _, row) => {
    row?.owner == maker_id and @before.works_with(@person_id, maker_id)
  })
}

// Tests

fn Change.tests_by_staff(self) -> Bool {
  @after.tests.all_changes(@before.tests, (_, old_test, new_test) => {
    new_test is some(entry)
      and (old_test?.tags == entry.tags or @role == :engineer)
      and ((old_test?.is_retired else false) == entry.is_retired or @role == :product_owner)
  })
}

fn Change.test_names_fixed(self) -> Bool {
  @after.tests.all_changes(@before.tests, (_, old_test, new_test) => {
    was = old_test else return true
    new_test?.name == was.name
  })
}

// People know a test by its name, but results belong to its id. Older data can have a retired test
// and a later one of the same name.
fn Change.test_names_unused(self) -> Bool {
  @after.tests.all_changes(@before.tests, (_, old_test, new_test) => {
    entry = new_test else return false
    rivals = match old_test {
      none => @before.tests.all().to_list()
      some(was) if was.is_retired and not entry.is_retired => @before.required_tests()
      some(_) => return true
    }

    name_key = wording.name_key(entry.name)
    rivals.all(((_, rival)) => wording.name_key(rival.name) != name_key)
  })
}

// Models

fn Change.models_fixed(self) -> Bool {
  @after.models.all_changes(@before.models, ((maker_id, _), old_row, new_row) => {
    reader = read_as(maker_id)
    model = new_row?.read(reader) else return false
    @role == :maker(maker_id) and match old_row?.read(reader) {
      none => true
      some(was) => model == Model { ..was, is_withdrawn: true }
    }
  })
}

fn Change.versions_follow(self) -> Bool {
  @after.models.all_changes(@before.models, ((maker_id, _), old_row, new_row) => {
    reader = read_as(maker_id)
    model = new_row?.read(reader) else return false
    Lineage { television_id, previous_id, version } = model.lineage else return true
    old_row is not none
      or (@before.models.get((maker_id, previous_id))?.read(reader) is some(previous)
        and model.name == previous.name
        and television_id == previous.television_id(previous_id)
        and version == previous.version() + 1)
  })
}

// Results

fn Change.results_fixed(self) -> Bool {
  @after.results.all_changes(@before.results, ((maker_id, _), old_row, new_row) => {
    reader = read_as(maker_id)
    row = new_row?.read(reader) else return false
    was = old_row?.read(reader) else return row.verified is none and row.rejected is none
    (verified, rejected) = (was.verified else row.verified, was.rejected else row.rejected)
    @role == :engineer and row == TestResult { ..was, verified, rejected }
  })
}

fn Change.results_attached(self) -> Bool {
  @after.results.all_changes(@before.results, ((maker_id, _), old_row, new_row) => {
    row = new_row?.read(read_as(maker_id)) else return false
    old_row is not none or @is_attached(maker_id, row.model_id, row.test_id)
  })
}

// `fleet.load` would panic on a row whose model it can't find, and lock its maker out.
fn Change.is_attached(self, maker_id: Str, model_id: Str, test_id: Str) -> Bool {
  @after.models.has((maker_id, model_id)) and @after.tests.has(test_id)
}

fn Change.results_stamped(self) -> Bool {
  @after.results.all_changes(@before.results, ((maker_id, _), old_row, new_row) => {
    reader = read_as(maker_id)
    row = new_row?.read(reader) else return false
    was = old_row?.read(reader) else return @stamp == row.reported
    (row.verified == was.verified or row.verified == @stamp)
      and (row.rejected == was.rejected or row.rejected?.by == @stamp)
  })
}

// Waivers

fn Change.waivers_end(self) -> Bool {
  @after.waivers.all_changes(@before.waivers, ((maker_id, _), old_row, new_row) => {
    reader = read_as(maker_id)
    waiver = new_row?.read(reader) else return false
    @role == :product_owner and match old_row?.read(reader) {
      none => waiver.expires_at - @now <= 24h * max_waiver_days
      some(was) => was == Waiver { ..waiver, revoked: none }
    }
  })
}

fn Change.waivers_attached(self) -> Bool {
  @after.waivers.all_changes(@before.waivers, ((maker_id, _), old_row, new_row) => {
    row = new_row?.read(read_as(maker_id)) else return false
    old_row is not none or @is_attached(maker_id, row.model_id, row.test_id)
  })
}

fn Change.waivers_stamped(self) -> Bool {
  @after.waivers.all_changes(@before.waivers, ((maker_id, _), old_row, new_row) => {
    waiver = new_row?.read(read_as(maker_id)) else return false
    (old_row is not none or @stamp == waiver.granted)
      and (waiver.revoked is none or waiver.revoked?.by == @stamp)
  })
}

// Certificates

fn Change.certificates_fixed(self) -> Bool {
  @after.certificates.all_changes(@before.certificates, (_, old_row, _) => {
    @role == :engineer and old_row is none
  })
}

fn Change.certificates_stamped(self) -> Bool {
  @after.certificates.all_changes(@before.certificates, ((maker_id, _), _, row) => {
    row?.read(read_as(maker_id))?.issued == @stamp
  })
}

fn Change.certificates_backed(self) -> Bool {
  @after.certificates.all_changes(@before.certificates, ((maker_id, _), _, new_row) => {
    reader = read_as(maker_id)
    new_row?.read(reader) is some(certificate)
      and audit.has_evidence(@before, reader, certificate, @now)
  })
}

// This adds that no failure is hidden. It's only proved, since testing it would take a walk over
// the results.
spec fn Change.certificates_true(self) -> Bool {
  every maker_id: Text, id: Text {
    if @before.certificates.row((maker_id, id)) is none
        and @after.certificates.row((maker_id, id))?.read(read_as(maker_id)) is some(certificate) {
      promises.is_certifiable(Records { state: @before, maker_id }, certificate, @now)
    }
  }
}
