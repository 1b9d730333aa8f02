// Decides whether a model can be certified, and whether a certificate's evidence still stands.
import ./carryover { Case, is_barred, is_covered, Line, may_borrow, Standing }
import ./history { fails_by, History, is_failing, passes_by }
import ./traits { is_exact_match, match_on }

pub type Refusal = no_tests | uncovered(count: Int)

// The very result or waiver that's cited covers this case.
pub spec fn is_borne_out(cited: Standing, case: Case, now: Moment) -> Bool {
  match cited {
    :passed(id) => passes_by(case.own.runs, id)
    :borrowed(id) => not is_barred(case.own, case.siblings) and any lender in case.siblings {
      is_exact_match(case.tags, case.own.traits, lender.traits) and passes_by(lender.runs, id)
    }
    :waived(grant, _) => case.own.grants.has(grant) and now < grant.expires_at
    :failed(_) | :untested => false
  }
}

// It cites a failure that stands, if the model has any.
pub spec fn owns_up(cited: Standing, own: History) -> Bool {
  if cited is :failed(id) | :waived(_, some(id)) {
    fails_by(own.runs, id)
  } else {
    not is_failing(own.runs)
  }
}

// Returns a certificate's lines, one for each case.
pub fn gather(cases: [Case], now: Moment) -> List<Line> {
  claim succeeds
    == (cases.size > 0
      and every case in cases { is_covered(case.tags, case.own, case.siblings, now) })
  claim if succeeds {
    result.size == cases.size and every at in 0..cases.size {
      result[at].test_id == cases[at].test_id
        and result[at].test_name == cases[at].test_name
        and result[at].tags == cases[at].tags
        and is_borne_out(result[at].standing, cases[at], now)
        and owns_up(result[at].standing, cases[at].own)
    }
  }

  if cases.is_empty() { fail Refusal.no_tests }
  lines = cases.map(case => case.line(now))
  uncovered = lines.count(line => line.standing is :failed(_) | :untested)
  if uncovered > 0 { fail Refusal.uncovered(uncovered) }
  lines
}

// A certificate ends with the first of its waivers.
pub fn expiry(lines: [Line]) -> Moment? {
  claim (result is none) == every line in lines { line.standing is not :waived(_, _) }
  claim if result is some(end) {
    (any line in lines {
      line.standing is :waived(grant, _) and grant.expires_at == end
    })
      and every line in lines {
        if line.standing is :waived(grant, _) { end <= grant.expires_at }
      }
  }

  lines
    .filter_map(line => if line.standing is :waived(grant, _) { grant.expires_at } else { none })
    .min()
}

pub type Validity = valid | expired | suspended | withdrawn

// One model as things stand now, with a case for each required test.
pub data Dossier { cases: List<Case>, retired_test_ids: Set<Text>, is_withdrawn: Bool }

pub spec fn has_run_out(lines: [Line], now: Moment) -> Bool {
  any line in lines {
    line.standing is :waived(grant, _) and grant.expires_at <= now
  }
}

// Only retiring its test excuses a line. One whose case is merely missing doesn't hold.
pub spec fn is_upheld(line: Line, dossier: Dossier, now: Moment) -> Bool {
  dossier.retired_test_ids.has(line.test_id)
    or ((any case in dossier.cases { case.test_id == line.test_id })
      and every case in dossier.cases {
        if case.test_id == line.test_id { is_borne_out(line.standing, case, now) }
      })
}

// A test that was added after the certificate has no line, and so makes no difference.
pub fn validity(lines: [Line], dossier: Dossier, now: Moment) -> Validity {
  spec is_current = not dossier.is_withdrawn and not has_run_out(lines, now)
  spec is_sound = every line in lines { is_upheld(line, dossier, now) }
  claim (result == :withdrawn) == dossier.is_withdrawn
  claim (result == :expired) == (not dossier.is_withdrawn and has_run_out(lines, now))
  claim (result == :suspended) == (is_current and not is_sound)
  claim (result == :valid) == (is_current and is_sound)

  if dossier.is_withdrawn { return :withdrawn }
  if expiry(lines) is some(end) and end <= now { return :expired }
  if lines.all(line => still_holds(line, dossier, now)) { :valid } else { :suspended }
}

// Where the model stands today on each required test that its certificate has no line for.
pub fn later_lines(lines: [Line], dossier: Dossier, now: Moment) -> List<Line> {
  claim every case in dossier.cases {
    (any line in lines { line.test_id == case.test_id }) or result.has(case.line(now))
  }

  claim every later in result {
    (any case in dossier.cases { later == case.line(now) })
      and every line in lines { line.test_id != later.test_id }
  }

  dossier.cases.filter_map(case => {
    if lines.any(line => line.test_id == case.test_id) { none } else { case.line(now) }
  })
}

pub fn still_holds(line: Line, dossier: Dossier, now: Moment) -> Bool {
  claim result == is_upheld(line, dossier, now)

  if dossier.retired_test_ids.has(line.test_id) { return true }
  dossier.cases.any(case => case.test_id == line.test_id)
    and dossier.cases.all(
      case => case.test_id != line.test_id or supports(case, line.standing, now)
    )
}

fn supports(case: Case, cited: Standing, now: Moment) -> Bool {
  claim result == is_borne_out(cited, case, now)

  // Whatever was cited, nobody is told that a failing model is fine, unless it has a waiver.
  claim if result and is_failing(case.own.runs) {
    any grant in case.own.grants { now < grant.expires_at }
  }

  match cited {
    :passed(id) => has_standing_pass(case.own, id)
    :borrowed(id) => may_borrow(case.own, case.siblings) and case.siblings.any(lender => {
      has_standing_pass(lender, id) and match_on(case.tags, case.own.traits, lender.traits)
    })
    :waived(grant, _) => case.own.grants.has(grant) and now < grant.expires_at
    :failed(_) | :untested => false
  }
}

fn has_standing_pass(history: History, result_id: Str) -> Bool {
  claim result == passes_by(history.runs, result_id)

  history.deciding_run()?.outcome == :passed
    and history.runs.any(
      run => run.id == result_id and run.outcome == :passed and run.review == :verified
    )
}
