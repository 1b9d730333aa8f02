import ./samples { history_of, now, waived_for }

// A test of the cpu on model a, which has a sibling b.
fn case_of(test_id: Str, own_runs: Str, sibling_runs: Str = "") -> Case {
  (own, sibling) =
    (history_of("a", "cpu=m ram=2", own_runs), history_of("b", "cpu=m ram=4", sibling_runs))
  Case { test_id, test_name: test_id, tags: ["cpu"], own, siblings: [sibling] }
}

fn waived_case(test_id: Str, length: Duration) -> Case {
  case = case_of(test_id, "fail")
  Case { ..case, own: waived_for(length, case.own) }
}

fn dossier_of(cases: List<Case>, retired: List<Text> = []) -> Dossier {
  Dossier { cases, retired_test_ids: Set.of(retired), is_withdrawn: false }
}

test "a certificate needs some tests, and all of them covered" {
  expect gather([], now) fails :no_tests
  cases = [case_of("1", "pass"), case_of("2", "pass?"), case_of("3", "fail?", "pass")]
  expect gather(cases, now) fails :uncovered(2)
}

test "a certificate ends with its first waiver" {
  cases = [waived_case("1", 2h), case_of("2", "pass"), waived_case("3", 1h)]
  lines = gather(cases, now)
  expect expiry(lines) == now + 1h and expiry(lines[1..2]) is none
  expect validity(lines, dossier_of(cases), now + 59m) == :valid
  expect validity(lines, dossier_of(cases), now + 1h) == :expired
}

test "a borrowed line falls with its lender's pass, its own or a twin's failure, or a new tag" {
  case = case_of("1", "", "pass")
  later = each(
    case_of("1", "", "pass!"),
    case_of("1", "", "pass! pass"),
    case_of("1", "", "pass fail?"),
    case_of("1", "fail?", "pass"),
    Case { ..case, siblings: case.siblings + [history_of("c", "cpu=m ram=2", "fail?")] },
    Case { ..case_of("1", "", "pass"), tags: ["cpu", "ram"] },
  )
  expect validity(gather([case], now), dossier_of([later]), now) == :suspended
}

test "adding or retiring a test leaves a certificate valid" {
  lines = gather([case_of("1", "pass"), case_of("2", "pass")], now)
  later = dossier_of([case_of("2", "pass"), case_of("3", "")], retired: ["1"])
  expect validity(lines, later, now) == :valid
}

test "a line doesn't hold without a case, unless its test is retired" {
  lines = gather([case_of("1", "pass"), case_of("2", "pass")], now)
  expect validity(lines, dossier_of([case_of("2", "pass")]), now) == :suspended
  expect validity(lines, dossier_of([], retired: ["2"]), now) == :suspended
}

test "withdrawn comes before expired, and expired before suspended" {
  lines = gather([waived_case("1", 1h), case_of("2", "pass")], now)
  later = dossier_of([waived_case("1", 1h), case_of("2", "pass!")])
  expect validity(lines, later, now) == :suspended
  expect validity(lines, later, now + 1h) == :expired
  expect validity(lines, Dossier { ..later, is_withdrawn: true }, now + 1h) == :withdrawn
}
