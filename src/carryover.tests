import ./samples { history_of, now, waived_for }

// Where model a stands on a test of cpu and ram, beside model b.
fn standing_of(own_parts: Str, own_runs: Str, other_parts: Str, other_runs: Str) -> Standing {
  own = history_of("a", own_parts, own_runs)
  standing(["cpu", "ram"], own, [own, history_of("b", other_parts, other_runs)], now)
}

const same = "cpu=m ram=2"

test "a pass carries over when the test's traits match, whatever the others are" {
  expect standing_of("ram=2 cpu=m remote=x", "", "cpu=m ram=2 remote=y", "pass") == :borrowed("b0")
}

test "a near match isn't a match" {
  near = each("cpu=m ram=4", "cpu=M ram=2", "cpu=m ram=2.0", "cpu=2 ram=m", "cpu=m")
  expect standing_of(same, "", near, "pass") == :untested
  expect standing_of(near, "", same, "pass") == :untested
}

test "a trait that neither model declares doesn't match" {
  expect standing_of("cpu=m", "", "cpu=m", "pass") == :untested
  expect standing_of("cpu=m", "pass", "cpu=m", "") == :passed("a0")
}

test "only a verified pass that still stands is lent" {
  expect standing_of(same, "", same, each("", "pass?", "pass!", "fail", "pass fail?")) == :untested
  expect standing_of(same, "", same, "fail pass fail!") == :borrowed("b1")
}

test "a model's own failure outweighs a borrowed pass, until it's rejected or retested" {
  expect standing_of(same, each("fail", "fail?", "fail pass?", "fail pass!"), same, "pass")
    == :failed("a0")
  expect standing_of(same, "pass fail?", same, "pass") == :failed("a1")
  expect standing_of(same, "fail!", same, "pass") == :borrowed("b0")
  expect standing_of(same, "fail pass", same, "fail") == :passed("a1")
}

test "a waiver never carries over" {
  twin = waived_for(1h, history_of("b", same, each("", "fail", "pass?", "pass fail")))
  expect standing(["cpu"], history_of("a", same), [twin], now) == :untested
}

test "the longest waiver counts, up to the moment that it ends" {
  own = waived_for(1h, waived_for(2h, history_of("a", same, "fail")))
  expect standing(["cpu"], own, [], now + each(0s, 2h - 1ms)) == :waived(own.grants[0], "a0")
  expect standing(["cpu"], own, [], now + 2h) == :failed("a0")
}

test "a pass is better evidence than a waiver" {
  own = waived_for(1h, history_of("a", same))
  expect standing(["cpu"], own, [history_of("b", same, "pass")], now) == :borrowed("b0")
}

test "a twin's failure stops a model from borrowing, even if it's unverified or waived" {
  (own, lender) = (history_of("a", same), history_of("b", "cpu=m ram=4", "pass"))
  twin = waived_for(each(0s, 1h), history_of("c", same, each("fail", "pass fail?", "fail pass?")))
  expect standing(["cpu"], own, [lender, twin], now) == :untested
  expect standing(["cpu"], history_of("a", same, "pass"), [lender, twin], now) == :passed("a0")
  expect standing(["cpu"], waived_for(1h, own), [lender, twin], now) is :waived(_, none)

  cleared = history_of("c", same, each("fail!", "fail pass"))
  expect standing(["cpu"], own, [lender, cleared], now) == :borrowed("b0")
}
