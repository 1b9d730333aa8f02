// A slow, plain model of SPEC.md and NOTES.md, which shares no code with the server. Makers, models
// and tests are known by their numbers. src/reference.tests compares the two.

// A remote of "" isn't declared.
pub data Television { maker: Int, cpu: Text, remote: Text }

// The first two are twins, the next two differ from them in one way each, and the fifth is the
// fourth's twin. The next two are another maker's, with the same parts as the first. The last is
// one more twin of the first.
const first_versions: List<Television> = [
  Television { maker: 0, cpu: "m", remote: "a" },
  Television { maker: 0, cpu: "m", remote: "a" },
  Television { maker: 0, cpu: "r", remote: "a" },
  Television { maker: 0, cpu: "m", remote: "" },
  Television { maker: 0, cpu: "m", remote: "" },
  Television { maker: 1, cpu: "m", remote: "a" },
  Television { maker: 1, cpu: "m", remote: "a" },
  Television { maker: 0, cpu: "m", remote: "a" },
]

pub data Exam { id: Text, tags: List<Text>, is_retired: Bool = false }

pub data Report {
  id: Text,
  model: Int,
  on: Int,
  is_pass: Bool,
  is_verified: Bool,
  is_rejected: Bool = false,
}

// A waiver. It ends as day `end_day` begins.
pub data Excuse { id: Text, model: Int, on: Int, end_day: Int, is_revoked: Bool = false }

// One line of a certificate. `status` is the model's when it was issued.
pub data Citation { on: Int, tags: List<Text>, status: Text, result_id: Text?, excuse_id: Text? }
pub data Award { id: Text, model: Int, citations: List<Citation> }

pub data Reference {
  televisions: List<Television> = first_versions,
  updated_from: Map<Int, Int> = Map(),
  exams: List<Exam> = [],
  reports: List<Report> = [],
  excuses: List<Excuse> = [],
  awards: List<Award> = [],
  withdrawn: List<Int> = [],
  today: Int = 0,
  must_run: List<(Int, Int)> = [],  // models and tests that a plan may not borrow for
}

pub fn numbers_below(end: Size) -> List<Int> { List.filled_by(end, at => Int(at)) }

pub fn Reference.required(self) -> List<Int> {
  numbers_below(@exams.size).filter(on => not @exams[on].is_retired)
}

pub fn Reference.are_alike(self, one: Int, other: Int, on: Int) -> Bool {
  (a, b) = (@televisions[one], @televisions[other])
  a.maker == b.maker and @exams[on].tags.all(tag => {
    if tag == "cpu" { a.cpu == b.cpu } else { a.remote == b.remote and a.remote != "" }
  })
}

// Nearest first.
pub fn Reference.earlier_versions(self, model: Int) -> List<Int> {
  previous = @updated_from.get(model) else return []
  [previous] + @earlier_versions(previous)
}

pub fn Reference.version(self, model: Int) -> Int { @earlier_versions(model).size + 1 }

pub fn Reference.name(self, model: Int) -> Text {
  "Model {@earlier_versions(model).last() else model}"
}

// The error code that updating this model to these parts gets, if any. No name is ever reused here.
pub fn Reference.update_refusal(self, model: Int, updated: Television, allow_new: Bool) -> Text? {
  was = @televisions[model]
  if @updated_from.values().has(model) { return "superseded" }
  if was.remote == "" and updated.remote != "" and not allow_new { return "unknown_trait" }
  if was == updated { "no_change" } else { none }
}

// A model's latest result that counts.
pub fn Reference.latest(self, model: Int, on: Int) -> Report? {
  var found: Report? = none
  for report in @reports {
    if report.model != model or report.on != on or report.is_rejected { continue }
    if report.is_verified or not report.is_pass { found = report }
  }

  found
}

pub fn Reference.failing_twins(self, model: Int, on: Int) -> List<Int> {
  numbers_below(@televisions.size).filter(other => {
    other != model
      and @televisions[other] == @televisions[model]
      and @latest(other, on)?.is_pass == false
  })
}

// The version whose failure this model inherits.
pub fn Reference.inherited_failure(self, model: Int, on: Int) -> Int? {
  if @latest(model, on) is not none { return none }
  for earlier in @earlier_versions(model) {
    report = @latest(earlier, on) else continue
    return if report.is_pass { none } else { earlier }
  }

  none
}

// The ids of the passes that this model could borrow.
pub fn Reference.loans(self, model: Int, on: Int) -> List<Text> {
  if not @failing_twins(model, on).is_empty() { return [] }
  if @inherited_failure(model, on) is not none or @must_run.has((model, on)) { return [] }
  numbers_below(@televisions.size).filter_map(other => {
    report = try @latest(other, on)
    if report.is_pass and @are_alike(model, other, on) { report.id } else { none }
  })
}

pub fn Reference.excuses_in_force(self, model: Int, on: Int) -> List<Excuse> {
  @excuses.filter(it => {
    it.model == model and it.on == on and not it.is_revoked and @today < it.end_day
  })
}

pub fn Reference.status(self, model: Int, on: Int) -> Text {
  own = @latest(model, on)
  if own?.is_pass == true { return "passed" }
  if own is none and not @loans(model, on).is_empty() { return "borrowed" }
  if not @excuses_in_force(model, on).is_empty() { return "waived" }
  if own is none { "untested" } else { "failed" }
}

pub fn Reference.has_gap(self, model: Int, on: Int) -> Bool {
  @status(model, on) is "failed" | "untested"
}

pub fn Reference.changed_traits(self, model: Int) -> List<Text> {
  previous = @updated_from.get(model) else return []
  var names = List<Text>()
  if @televisions[previous].cpu != @televisions[model].cpu { names.push("cpu") }
  if @televisions[previous].remote != @televisions[model].remote { names.push("remote") }
  names
}

// Why a model that has a gap has it.
pub fn Reference.reason(self, model: Int, on: Int) -> Text {
  if @status(model, on) == "failed" { return "failed" }
  if @inherited_failure(model, on) is not none { return "inherited_failure" }
  if not @failing_twins(model, on).is_empty() { return "failing_twin" }
  if @changed_traits(model).any(name => @exams[on].tags.has(name)) { return "traits_changed" }
  previous = @updated_from.get(model) else return "no_evidence"
  if @status(previous, on) == "waived" { "waived_before" } else { "no_evidence" }
}

// Each model and test, of one maker's, that stands in the way of a certificate.
pub fn Reference.gaps(self, maker: Int) -> List<(Int, Int)> {
  active = numbers_below(@televisions.size).filter(model => {
    @televisions[model].maker == maker and not @withdrawn.has(model)
  })

  active.flat_map(model => @required().filter(on => @has_gap(model, on)).map(on => (model, on)))
}

// What a plan may count on. A model that inherits a failure today is given the test itself,
// whatever becomes of its earlier versions.
pub fn Reference.after_verifying(self) -> Reference {
  var after = copy self
  for model in 0..@televisions.size {
    for on in @required() {
      if @inherited_failure(model, on) is not none { after.must_run.push((model, on)) }
    }
  }

  for edit report in after.reports {
    if report.is_pass { report.is_verified = true }
  }

  after
}

// Each of `runs` is a model and a test.
pub fn Reference.after_passing(self, runs: [(Int, Int)]) -> Reference {
  passes = runs.map(((model, on)) => Report { id: "", model, on, is_pass: true, is_verified: true })
  Reference { ..self, reports: @reports + passes }
}

// Every run that a plan could ask of the models in the lab. It asks for no retest of a waived
// failure, even an inherited one.
pub fn Reference.possible_runs(self, unavailable: [Int]) -> List<(Int, Int)> {
  in_lab = numbers_below(@televisions.size)
    .filter(model => { not unavailable.has(model) and not @withdrawn.has(model) })

  in_lab.flat_map(model => {
    @required()
      .filter(on => {
        @status(model, on) != "waived"
          or (@latest(model, on) is none and @inherited_failure(model, on) is none)
      })
      .map(on => (model, on))
  })
}

// How many pending passes a plan of these runs can't do without, either to close a gap now or once
// the runs have passed. A failing model's is given up last, since it can also stand for the others.
pub fn Reference.awaited(self, maker: Int, runs: [(Int, Int)]) -> Int {
  var after = @after_verifying(), needed = 0
  left = after.gaps(maker)
  pending = numbers_below(@reports.size)
    .filter(at => @reports[at] != after.reports[at])
    .sorted_by(at => @latest(@reports[at].model, @reports[at].on)?.is_pass == false)

  for at in pending {
    after.reports[at].is_verified = false
    if after.gaps(maker) != left or not after.after_passing(runs).gaps(maker).is_empty() {
      after.reports[at].is_verified = true
      needed += 1
    }
  }

  needed
}

// The error code that asking to certify this model gets, if any.
pub fn Reference.refusal(self, model: Int, citations: [Citation]) -> Text? {
  if @withdrawn.has(model) { return "withdrawn" }
  if @required().is_empty() { return "no_tests" }
  if @required().any(on => @has_gap(model, on)) { return "not_covered" }
  previous = try @awards.last_where(it => it.model == model)
  if previous.citations == citations { "already_certified" } else { none }
}

pub fn Reference.still_holds(self, model: Int, cited: Citation) -> Bool {
  if @exams[cited.on].is_retired { return true }
  if cited.status == "waived" {
    return @excuses_in_force(model, cited.on).any(it => it.id == cited.excuse_id)
  }

  pass = @reports.first_where(it => it.id == cited.result_id) else panic("an unknown result")
  not pass.is_rejected
    and [model, pass.model].all(either => @latest(either, cited.on)?.is_pass != false)
    and (pass.model == model
      or (@are_alike(model, pass.model, cited.on)
        and @failing_twins(model, cited.on).is_empty()
        and @inherited_failure(model, cited.on) is none))
}

pub fn Reference.end_day(self, award: Award) -> Int? {
  used = @excuses.filter(excuse => award.citations.any(it => it.excuse_id == excuse.id))
  used.map(it => it.end_day).min()
}

pub fn Reference.award_status(self, award: Award) -> Text {
  if @withdrawn.has(award.model) { return "withdrawn" }
  if @end_day(award) is some(end) and end <= @today { return "expired" }
  if award.citations.all(it => @still_holds(award.model, it)) { "valid" } else { "suspended" }
}
