import ./samples { history_of }

// Versions a, b, c and so on of one television, with these runs.
fn versions(runs: [Str]) -> List<History> {
  List.filled_by(runs.size, at => History {
    ..history_of("abcd"[at..at + 1], "firmware={at}", runs[at]),
    television_id: "a",
  })
}

fn sources(runs: [Str]) -> Text {
  histories = versions(runs)
  histories.map(own => inherited_failure(own, histories.reversed()) else "-").join("")
}

test "the nearest earlier version with a result that counts decides" {
  expect sources(["fail?", "", "pass?", "fail!"]) == "-aaa"
  expect sources(["fail", "pass", "", ""]) == "----"
  expect sources(["fail", "fail pass?", "pass!", ""]) == "--bb"
  expect sources(["", "pass", "", "fail"]) == "----"
}

test "another television's failure or pass makes no difference" {
  [first, _, third] = versions(["fail", "", ""]) else panic("three")
  expect inherited_failure(third, [first, history_of("b", "firmware=2", "pass")]) == "a"
  expect inherited_failure(third, [history_of("b", "firmware=2", "fail")]) is none
  expect find_heirs([first, history_of("b", "firmware=2", each("", "pass")), third]) == Set.of([2])
}
