// Who may see and do what. Handlers don't test the caller themselves.
import error
import server/http { SignedIn }
import server/private_rows { Private, Reader }
import server/saved_state { Tx }
import server/store
import ./state { administrator_rank, MakerTable, Role, Stamp, State }

pub type Action =
  | define_test
  | retire_test
  | manage_models
  | report_result
  | review_result
  | waive
  | certify

// Retiring a test excuses every model from it, so that and undoing it are for a product owner.
table may(role: Role, action: Action) -> Bool {
  :engineer      | :define_test or :certify         => true
  :engineer      | :report_result or :review_result => true
  :product_owner | :retire_test or :waive           => true
  :maker(_)      | :manage_models or :report_result => true
  _              | _                                => false
}

pub fn permit(state: State, tx: Tx, action: Action) {
  is_allowed = state.people.get(tx.user_id) is some(person) and may(person.role, action)
  if not is_allowed {
    fail error.forbidden("your role can't do that", code: "not_allowed")
  }
}

// Call this only once the change has been permitted.
pub fn stamp(state: State, tx: Tx) -> Stamp {
  person = state.people.get(tx.user_id) else panic("only people with a role are permitted")
  Stamp { account_id: tx.user_id, name: person.name, at: tx.now }
}

// Staff have no quota, or a maker could use it up to keep an engineer from reporting a failure.
pub fn has_quota(state: State, tx: Tx) -> Bool {
  state.people.get(tx.user_id)?.role is some(:maker(_))
}

// Even the names of other makers are hidden from a maker.
pub fn may_know_of(state: State, caller: SignedIn<Text>, maker_id: Str) -> Bool {
  caller.role >= administrator_rank or state.works_with(caller.id, maker_id)
}

// The right to look at one maker's rows, and no other's. So nothing that's worked out through a
// Viewer, such as a borrowed pass, can come from another maker, even when staff ask.
pub check Viewer { reader: Reader }

spec fn is_staff_or_employee(state: State, person_id: Str, maker_id: Str) -> Bool {
  state.people.row(person_id) is some(person)
    and if person.role is :maker(employer_id) { employer_id == maker_id } else { true }
}

// Another maker gets 404, as if this one didn't exist.
pub fn viewer_for(state: State, caller: SignedIn<Text>, maker_id: Str) -> Viewer {
  claim succeeds
    == (state.makers.has(maker_id) and is_staff_or_employee(state, caller.id, maker_id))
  claim if succeeds { result.reader.owner == maker_id }

  admit(state, caller.id, maker_id)
  Viewer { reader: private_rows.read_as(maker_id) }
}

// The same inside a change, for someone whose role also has to allow the action.
pub fn writer_for(state: State, tx: Tx, maker_id: Str, action: Action) -> Viewer {
  claim if succeeds { is_staff_or_employee(state, tx.user_id, maker_id) }
  claim if succeeds { result.reader.owner == maker_id }

  admit(state, tx.user_id, maker_id)
  permit(state, tx, action)
  Viewer { reader: private_rows.read_as(maker_id) }
}

fn admit(state: State, person_id: Str, maker_id: Str) {
  if not (state.makers.has(maker_id) and state.works_with(person_id, maker_id)) {
    fail error.not_found()
  }
}

pub fn Viewer.maker_id(self) -> Str { @reader.owner }

pub fn Viewer.key(self, id: Str) -> (Text, Text) { (@maker_id(), id) }

// Marks a row as this maker's, to be saved.
pub fn Viewer.seal<Row>(self, take row: Row) -> Private<Row> { Private(@maker_id(), row) }

// Looks inside a row that was found under this maker's id.
pub fn Viewer.open<Row>(self, stored: Private<Row>) -> read Row {
  stored.read(@reader) else panic("a row belongs to the maker in its key")
}

// Fails with 404 unless this maker has such a row.
pub fn Viewer.find<Row: Copy + Owned, By: store.Indexes<(Text, Text), Private<Row>>>(
  self,
  rows: MakerTable<Row, By>,
  id: Str,
) -> Row {
  @open(error.found(rows.get(@key(id))))
}
