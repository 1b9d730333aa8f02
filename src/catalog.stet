// The routes for the catalog: the tests that every model has to pass. All makers share it.
import error
import json { Json }
import server/http { Created, Reply, Request, Response, SignedIn }
import server/verbs { Verbs }
import ./access
import ./paging { Page, Paging }
import ./refusals
import ./state { database, State, Test }
import ./traits { Tags }
import ./wording { NewName }

const max_required_tests = 500

pub fn add_routes(edit router: http.Router<Text>) {
  router.read("GET /tests", list)
  router.write("POST /tests", add)
  router.write("PUT /tests/:id/traits", retag)
  router.write("POST /tests/:id/retire", retire)
  router.write("POST /tests/:id/reinstate", reinstate)
}

data TestView is Json { id: Text, name: Text, traits: Tags, is_retired: Bool }

fn view(id: Str, entry: Test) -> TestView {
  TestView { id, name: entry.name, traits: entry.tags, is_retired: entry.is_retired }
}

fn list(_: SignedIn<Text>, request: Request, wanted: Paging) -> Page<TestView> {
  database.read(request, state => {
    Page(state.tests.all().page(wanted.from, wanted.limit, (id, entry) => view(id, entry)))
  })
}

data NewTest is Json { name: NewName, traits: Tags }

fn add(caller: SignedIn<Text>, request: Request, new: NewTest) -> Response {
  database.write(request, caller, (state, tx) => {
    access.permit(state, tx, :define_test)
    check_can_require(state, new.name)
    if latest_named(state, new.name) is some(retired_id) {
      return refusals.conflict("the retired test {retired_id} has that name", code: "retired")
    }

    (id, entry) = (tx.new_id(), Test { name: new.name, tags: new.traits })
    state.tests.insert(id, entry)
    Created(view(id, entry)).respond()
  })
}

// Fails unless one more test can be required, under this name.
fn check_can_require(state: State, name: Str) {
  required = state.required_tests()
  if required.size >= max_required_tests {
    fail error.conflict("at most {max_required_tests} tests can be required", code: "quota")
  }

  name_key = wording.name_key(name)
  if required.any(((_, other)) => wording.name_key(other.name) == name_key) {
    fail error.conflict("a test already has that name", code: "taken")
  }
}

// The id of the last test that was added under this name. Older data can have several.
fn latest_named(state: State, name: Str) -> Text? {
  (tests, name_key) = (state.tests.all().to_list(), wording.name_key(name))
  tests.last_where(((_, entry)) => wording.name_key(entry.name) == name_key).map(((id, _)) => id)
}

data NewTags is Json { traits: Tags }

fn retag(caller: SignedIn<Text>, request: Request, id: Str, new: NewTags) -> Response {
  database.write(request, caller, (state, tx) => {
    access.permit(state, tx, :define_test)
    entry = Test { ..error.found(state.tests.get(id)), tags: new.traits }
    state.tests.put(id, entry)
    http.json_of(200, view(id, entry))
  })
}

fn retire(caller: SignedIn<Text>, request: Request, id: Str) -> Response {
  database.write(request, caller, (state, tx) => {
    access.permit(state, tx, :retire_test)
    entry = Test { ..error.found(state.tests.get(id)), is_retired: true }
    state.tests.put(id, entry)
    http.json_of(200, view(id, entry))
  })
}

// Retiring removed no row, so the test's results, waivers and certificate lines all count again.
fn reinstate(caller: SignedIn<Text>, request: Request, id: Str) -> Response {
  database.write(request, caller, (state, tx) => {
    access.permit(state, tx, :retire_test)
    var entry = error.found(state.tests.get(id))
    if entry.is_retired {
      check_can_require(state, entry.name)
      entry.is_retired = false
      state.tests.put(id, entry)
    }

    http.json_of(200, view(id, entry))
  })
}
