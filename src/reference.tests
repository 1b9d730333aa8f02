// Takes each step on the server and on the plain model in src/plain.tests, and compares them after
// every one. Then it follows the server's plan, to see that it gets every model certified.
import json
import random
import server/scenarios { day, move_clock }
import ./plain { Award, Citation, Exam, Excuse, numbers_below, Reference, Report }
import ./scenes { Company, Device, hire_team, refusal, result_body, Team, waiver_body, with_server }

const tag_choices: List<List<Text>> = [["cpu"], ["remote"], ["cpu", "remote"]]

const changes: List<Text> = ["cpu=m", "cpu=r", "remote=a", "remote=b"]

type MakerAt = Int where 0 <= it < 2
type ModelAt = Int where 0 <= it < 12
type ChangeAt = Int where 0 <= it < 4
type TagsAt = Int where 0 <= it < 3
type Days = Int where 1 <= it <= 3

// A u8 picks one of the tests, results or waivers that there are by then, and a ModelAt one of the
// models. Those after the first eight are made by updates.
type Step =
  | report(model: ModelAt, on: u8, is_pass: Bool, is_verified: Bool)
  | verify(u8)
  | reject(u8)
  | waive(model: ModelAt, on: u8, days: Days)
  | revoke(u8)
  | add_test(TagsAt)
  | retag(on: u8, tags: TagsAt)
  | retire(u8)
  | reinstate(u8)
  | withdraw(ModelAt)
  | update(model: ModelAt, change: ChangeAt, allow_new: Bool)
  | certify(ModelAt)
  | follow_plan(MakerAt)
  | move_in_or_out(ModelAt)
  | next_day

data World {
  team: Team,
  makers: List<Company>,
  models: List<Device>,
  reference: Reference,
  out_of_lab: List<Int> = [],
}

fn World.new() -> World {
  team = hire_team()
  makers: List<Company> = [team.add_maker("acme"), team.add_maker("bolt")]
  televisions = Reference {}.televisions
  models = List.filled_by(televisions.size, at => {
    television = televisions[at]
    remote = if television.remote == "" { "" } else { "remote={television.remote}" }
    cpu = "cpu={television.cpu}"
    parts = if at % 2 == 0 { "{cpu} {remote}" } else { "{remote} {cpu}" }
    makers[television.maker].add_model("Model {at}", parts)
  })

  var world = World { team, makers, models, reference: Reference {} }
  for tags in tag_choices[..2] { world.add_test(tags) }
  world
}

fn World.maker_of(self, model: Int) -> read Company { @makers[@reference.televisions[model].maker] }

fn World.model_at(self, id: Str) -> Int {
  @models.find_where(it => it.id == id) else panic("an unknown model")
}

fn World.test_at(self, id: Str) -> Int {
  @reference.exams.find_where(it => it.id == id) else panic("an unknown test")
}

fn World.take_step(edit self, step: Step) {
  (tests, models) = (@reference.exams.size, @models.size)
  match step {
    :report(model, on, is_pass, is_verified) =>
      @report(model % models, on % tests, is_pass, is_verified)
    :verify(number) | :reject(number) => if not @reference.reports.is_empty() {
      @review(number % @reference.reports.size, is_accepted: step is :verify(_))
    }
    :waive(model, on, days) => @waive(model % models, on % tests, days)
    :revoke(number) => if not @reference.excuses.is_empty() {
      @revoke(number % @reference.excuses.size)
    }
    :add_test(tags) => @add_test(tag_choices[tags])
    :retag(on, tags) => {
      edit exam = @reference.exams[on % tests]
      exam.tags = tag_choices[tags]
      _ = @team.retag(exam.id, exam.tags)
    }
    :retire(on) | :reinstate(on) => {
      edit exam = @reference.exams[on % tests]
      exam.is_retired = step is :retire(_)
      if exam.is_retired { @team.retire(exam.id) } else { @team.reinstate(exam.id) }
    }
    :withdraw(model) => {
      @maker_of(model % models).withdraw(@models[model % models])
      @reference.withdrawn.push(model % models)
    }
    :update(model, change, allow_new) => @update(model % models, changes[change], allow_new)
    :certify(model) => @certify(model % models)
    :follow_plan(maker) => @follow_plan(maker)
    :move_in_or_out(model) => if @out_of_lab.has(model % models) {
      @out_of_lab.retain(other => other != model % models)
    } else {
      @out_of_lab.push(model % models)
    }
    // Sessions end after 30 days.
    :next_day => if @reference.today < 28 {
      move_clock(day)
      @reference.today += 1
    }
  }
}

fn World.add_test(edit self, tags: List<Text>) {
  @reference.exams.push(Exam { id: @team.add_test("Test {@reference.exams.size}", tags), tags })
}

fn World.update(edit self, model: Int, change: Str, allow_new: Bool) {
  var updated = copy @reference.televisions[model]
  if change.strip_prefix("cpu=") is some(cpu) { updated.cpu = cpu }
  if change.strip_prefix("remote=") is some(remote) { updated.remote = remote }
  reply = @maker_of(model).try_update([@models[model]], change, allow_new)
  if @reference.update_refusal(model, updated, allow_new) is some(code) {
    expect refusal(reply) == "409 {code}"
  } else {
    @reference.updated_from[@models.size] = model
    @reference.televisions.push(updated)
    @models.push(@maker_of(model).model_at(reply, "models.0"))
  }
}

fn World.report(edit self, model: Int, on: Int, is_pass: Bool, is_verified: Bool) {
  exam = @reference.exams[on]
  body = result_body(exam.id, if is_pass { "passed" } else { "failed" })
  reply = @maker_of(model).person.post("{@models[model].path}/results", body)
  expect reply.status() == if exam.is_retired { 409 } else { 201 }
  if exam.is_retired { return }

  id = reply.text_at("id")
  if is_verified { @team.verify(@maker_of(model), id) }
  @reference.reports.push(Report { id, model, on, is_pass, is_verified })
}

fn World.review(edit self, at: Int, is_accepted: Bool) {
  report = copy @reference.reports[at]
  path = "{@maker_of(report.model).path}/results/{report.id}"
  if is_accepted {
    is_pending = not report.is_verified and not report.is_rejected
    expect @team.engineer.post("{path}/verify", "").status() == if is_pending { 200 } else { 409 }
    @reference.reports[at].is_verified = true
  } else {
    reply = @team.engineer.post("{path}/reject", `{"reason":"Wrong."}`)
    expect reply.status() == if report.is_rejected { 409 } else { 200 }
    @reference.reports[at].is_rejected = true
  }
}

// A scene starts on 1 March 2027.
fn start_of(day_number: Int) -> Moment { Moment.from_seconds(1_803_859_200) + day * day_number }

fn World.waive(edit self, model: Int, on: Int, days: Int) {
  (exam, end_day) = (@reference.exams[on], @reference.today + days)
  body = waiver_body(exam.id, "{start_of(end_day)}")
  reply = @team.owner.post("{@models[model].path}/waivers", body)
  is_allowed = not exam.is_retired and not @reference.withdrawn.has(model)
  expect reply.status() == if is_allowed { 201 } else { 409 }
  if is_allowed {
    @reference.excuses.push(Excuse { id: reply.text_at("id"), model, on, end_day })
  }
}

fn World.revoke(edit self, at: Int) {
  excuse = copy @reference.excuses[at]
  path = "{@maker_of(excuse.model).path}/waivers/{excuse.id}/revoke"
  expect @team.owner.post(path, `{"reason":"No fix came."}`).status()
    == if excuse.is_revoked { 409 } else { 200 }
  @reference.excuses[at].is_revoked = true
}

// The parts of the server's replies that are compared.
data Row is json.Json { id: Text }

data ShownLine is json.Json {
  test_id: Text,
  traits: List<Text>,
  status: Text,
  tested_on: Text? = none,
  tested_on_version: Int? = none,
  test_result: Row? = none,
  waiver: Row? = none,
  own_failure: Text? = none,
  failing_siblings: List<Text>? = none,
  failing_twins: List<Text>? = none,
  inherited_failure: Text? = none,
  still_holds: Bool? = none,
}

data Coverage is json.Json { tests: List<ShownLine> }

data Gap { test_id: Text, test_name: Text, reason: Text }
data Gaps is json.Json { changed_traits: List<Text>, tests: List<Gap> }

data Summary is json.Json { id: Text, model_version: Int, status: Text, expires_at: Moment? }
data Summaries is json.Json { items: List<Summary> }
data LaterTest { test_id: Text, test_name: Text, status: Text }
data Evidence is json.Json { evidence: List<ShownLine>, later_tests: List<LaterTest> }

data Assignment { test_id: Text, also_covers: List<Text> }
data Pick { model_id: Text, version: Int, tests: List<Assignment> }
data Plan is json.Json { device_count: Int, awaiting_verification: Int, devices: List<Pick> }

fn World.coverage(self, model: Int) -> List<ShownLine> {
  json.decode<Coverage>(@maker_of(model).coverage(@models[model]).body).tests
}

// Which of several lenders is cited is the server's choice, as is which of two equal waivers.
fn World.compare_line(self, model: Int, on: Int, line: ShownLine) {
  (exam, cited) = (@reference.exams[on], line.test_result?.id)
  expect line.test_id == exam.id and line.traits == exam.tags
  expect line.status == @reference.status(model, on)
  tested = @reference.reports.first_where(it => it.id == cited)?.model
  expect line.tested_on == tested.map(it => @reference.name(it))
  expect line.tested_on_version == tested.map(it => @reference.version(it))

  @compare_failing_models(model, line)
  if line.status == "borrowed" {
    expect @reference.loans(model, on).any(id => id == cited)
  } else {
    expect cited == @reference.latest(model, on)?.id
  }

  if line.status == "waived" {
    in_force = @reference.excuses_in_force(model, on)
    expect in_force.first_where(it => it.id == line.waiver?.id)?.end_day
      == in_force.map(it => it.end_day).max()
  } else {
    expect line.waiver is none
  }
}

// Wherever a borrowed pass of a required test is shown, so are the matching models that fail it.
// Any line of a required test has the model's own failure, the twins that fail it, and the version
// whose failure it inherits.
fn World.compare_failing_models(self, model: Int, line: ShownLine) {
  on = @test_at(line.test_id)
  failure = if @reference.latest(model, on) is some(it) and not it.is_pass { it.id } else { none }
  expect line.own_failure == if @reference.exams[on].is_retired { none } else { failure }
  twins = @reference.failing_twins(model, on).map(other => @models[other].id)
  expect line.failing_twins == if @reference.exams[on].is_retired { none } else { some(twins) }
  source = @reference.inherited_failure(model, on).map(earlier => @models[earlier].id)
  expect line.inherited_failure == if @reference.exams[on].is_retired { none } else { source }

  failing = numbers_below(@models.size).filter(other => {
    other != model
      and @reference.are_alike(model, other, on)
      and @reference.latest(other, on)?.is_pass == false
  })

  if line.status == "borrowed" and not @reference.exams[on].is_retired {
    expect line.failing_siblings?.sorted() == failing.map(other => @models[other].id)
  } else {
    expect line.failing_siblings is none
  }
}

fn World.compare_gaps(self, model: Int) {
  shown = json.decode<Gaps>(@maker_of(model).person.get("{@models[model].path}/gaps").body)
  expect shown.changed_traits == @reference.changed_traits(model)
  expect shown.tests
    == @reference.required().filter(on => @reference.has_gap(model, on)).map(on => Gap {
      test_id: @reference.exams[on].id,
      test_name: "Test {on}",
      reason: @reference.reason(model, on),
    })
}

fn World.citation(self, line: ShownLine) -> Citation {
  Citation {
    on: @test_at(line.test_id),
    tags: line.traits,
    status: line.status,
    result_id: line.test_result?.id,
    excuse_id: line.waiver?.id,
  }
}

// A certificate has to cite what the model's coverage does, which has just been compared.
fn World.certify(edit self, model: Int) {
  citations = @coverage(model).map(line => @citation(line))
  reply = @team.try_certify(@models[model])
  if @reference.refusal(model, citations) is some(code) {
    expect refusal(reply) == "409 {code}"
  } else {
    expect reply.status() == 201 and reply.text_at("status") == "valid"
    @reference.awards.push(Award { id: reply.text_at("id"), model, citations })
  }
}

fn World.compare_certificates(self, model: Int) {
  maker = @maker_of(model)
  awards = @reference.awards.filter(it => it.model == model).reversed()
  listed = json.decode<Summaries>(maker.person.get("{@models[model].path}/certificates").body).items
  expect listed == awards.map(award => Summary {
    id: award.id,
    model_version: @reference.version(model),
    status: @reference.award_status(award),
    expires_at: @reference.end_day(award).map(end => start_of(end)),
  })

  for at, award in awards {
    shown = maker.certificate(award.id).body
    expect json.decode<Summary>(shown) == listed[at]
    Evidence { evidence: lines, later_tests } = json.decode<Evidence>(shown)
    expect lines.map(line => @citation(line)) == award.citations
    for line in lines { @compare_failing_models(model, line) }
    expect lines.filter_map(line => line.still_holds)
      == award.citations.map(cited => @reference.still_holds(model, cited))

    later = @reference.required().filter(on => not award.citations.any(cited => cited.on == on))
    expect later_tests == later.map(on => LaterTest {
      test_id: @reference.exams[on].id,
      test_name: "Test {on}",
      status: @reference.status(model, on),
    })
  }
}

fn World.plan(self, maker: Int, unavailable: [Int]) -> Plan {
  path = @makers[maker].plan_path(without: unavailable.map(model => @models[model]))
  json.decode<Plan>(@makers[maker].person.get(path).body)
}

// The plan has to name each gap once, unless a pending pass would close it, and nothing else.
fn World.compare_plan(self, maker: Int, unavailable: [Int]) {
  (plan, verified) = (@plan(maker, unavailable), @reference.after_verifying())
  var named = List<(Int, Int)>(), runs = List<(Int, Int)>()
  var served = List<Int>()  // for each run, a model that it's for
  for pick in plan.devices {
    model = @model_at(pick.model_id)
    expect pick.version == @reference.version(model)
    for assigned in pick.tests {
      on = @test_at(assigned.test_id)
      runs.push((model, on))
      if @reference.status(model, on) == "waived" {
        expect not assigned.also_covers.is_empty()
        expect assigned.also_covers.all(id => unavailable.has(@model_at(id)))
        expect @reference.possible_runs(unavailable).has((model, on))
        served.push(@model_at(assigned.also_covers[0]))
      } else {
        named.push((model, on))
        served.push(model)
      }

      for other in assigned.also_covers.map(id => @model_at(id)) {
        expect @reference.are_alike(model, other, on) and @reference.status(other, on) == "untested"
        in_the_way = verified.failing_twins(other, on)
        expect in_the_way.is_empty() or in_the_way.has(model)
        expect @reference.inherited_failure(other, on) is none
        named.push((other, on))
      }
    }
  }

  // No run is for a model that the others would let borrow. One in the lab counts on no other that
  // isn't.
  in_lab = runs.filter(run => not unavailable.has(run.0))
  for at, run in runs {
    others = (if in_lab.has(run) { in_lab } else { runs }).filter(other => other != run)
    expect verified.after_passing(others).has_gap(served[at], run.1)
  }

  // The runs in the lab close every gap that any could.
  expect verified.after_passing(in_lab).gaps(maker)
    == verified.after_passing(@reference.possible_runs(unavailable)).gaps(maker)

  expect named.sorted() == verified.gaps(maker)
  expect plan.awaiting_verification == @reference.awaited(maker, runs)
  expect plan.device_count == Set.of(runs.map(run => run.0)).size
}

fn World.compare(self) {
  for maker in 0..@makers.size {
    unavailable = @out_of_lab.filter(model => @reference.televisions[model].maker == maker)
    if not unavailable.is_empty() { @compare_plan(maker, unavailable) }
    @compare_plan(maker, [])
  }

  required = @reference.required()
  for model in 0..@models.size {
    lines = @coverage(model)
    expect lines.size == required.size
    for at, on in required { @compare_line(model, on, lines[at]) }
    @compare_gaps(model)
    @compare_certificates(model)
  }
}

// Passes each test that's proposed, and verifies each pass that's pending.
fn World.follow_plan(edit self, maker: Int) {
  for pick in @plan(maker, []).devices {
    for assigned in pick.tests {
      @report(@model_at(pick.model_id), @test_at(assigned.test_id), true, is_verified: true)
    }
  }

  for at, report in copy @reference.reports {
    is_pending_pass = report.is_pass and not report.is_verified and not report.is_rejected
    if is_pending_pass and @reference.televisions[report.model].maker == maker { @review(at, true) }
  }

  expect @reference.gaps(maker) == []
}

// Returns each status that a certificate had along the way.
fn play(steps: [Step]) -> Set<Text> {
  var statuses = Set<Text>()
  with_server(() => {
    var world = World()
    for step in steps {
      world.take_step(step)
      world.compare()
      for award in world.reference.awards { statuses.add(world.reference.award_status(award)) }
    }

    for maker in 0..world.makers.size { world.follow_plan(maker) }
    for model in 0..world.models.size { world.certify(model) }
    world.compare()
    for model in 0..world.models.size {
      if world.reference.withdrawn.has(model) or world.reference.required().is_empty() { continue }
      latest = world.reference.awards.last_where(it => it.model == model)
      expect latest.map(award => world.reference.award_status(award)) == "valid"
    }
  })

  statuses
}

test "the server agrees with the model, and its plan leaves no gap" (steps: List<Step>)
    with scenarios {
  set_time_limit(5m)
  _ = play(steps)
}

// Drawn lists are short, and soon retire every test. So a long history is drawn by these odds.
fn usual_step(edit rng: random.Rng) -> Step {
  (model, number, tags) = (rng.below(12), u8(rng.below(256)), rng.below(3))
  match rng.below(75) {
    0..=15 => :report(model, number, is_pass: rng.below(3) > 0, is_verified: rng.below(2) > 0)
    16..=19 => :verify(number)
    20..=23 => :reject(number)
    24..=29 => :waive(model, number, 1 + rng.below(3))
    30..=31 => :revoke(number)
    32..=33 => :retag(number, tags)
    34 => :add_test(tags)
    35 => :retire(number)
    36 => :withdraw(model)
    37..=48 => :certify(model)
    49..=50 => :follow_plan(rng.below(2))
    51..=58 => :update(model, rng.below(4), allow_new: rng.below(2) > 0)
    59..=68 => :move_in_or_out(model)
    69..=71 => :reinstate(number)
    else => :next_day
  }
}

test "the server agrees with the model over a long history" with scenarios {
  set_time_limit(5m)
  var statuses = Set<Text>()
  for seed in 0..10 {
    var rng = random.new(seed)
    statuses.add_all(play(List.filled_by(120, _ => usual_step(edit rng))))
  }

  expect statuses.keys().sorted() == ["expired", "suspended", "valid", "withdrawn"]
}

// What may have happened to a model on the first test.
fn pasts(model: ModelAt) -> List<List<Step>> {
  (pass, pending_pass, failure) = (
    Step.report(model, 0, true, true),
    Step.report(model, 0, true, false),
    Step.report(model, 0, false, false),
  )
  [
    [],
    [pass],
    [pending_pass],
    [failure],
    [failure, pending_pass],
    [pending_pass, failure],
    [failure, :waive(model, 0, 1), pending_pass],
    [pending_pass, :withdraw(model)],
    [failure, :waive(model, 0, 1)],
    [failure, :withdraw(model)],
    [failure, :withdraw(model), pending_pass],
  ]
}

// Tries each of `models` in and out of the lab, with the maker's others all in or all out.
fn compare_plan_after(steps: [Step], models: [Int]) {
  with_server(() => {
    var world = World()
    for step in steps { world.take_step(step) }
    others = numbers_below(world.models.size).filter(model => {
      world.reference.televisions[model].maker == 0 and not models.has(model)
    })

    var lists: List<List<Int>> = [[], others]
    for model in models { lists += lists.map(list => list + [model]) }
    for unavailable in lists { world.compare_plan(0, unavailable) }
    world.follow_plan(0)
  })
}

// Drawn histories seldom have failures and pending passes in one family at once.
test "the plan agrees with the model for every mix of pasts in one family" with scenarios {
  set_time_limit(10m)
  (first, second, third) = (each(0..11), each(0..11), each(0..11))
  if first <= second {
    compare_plan_after(pasts(0)[first] + pasts(1)[second] + pasts(3)[third], [0, 1, 3])
  }
}

test "the plan agrees with the model for every mix of pasts among three twins" with scenarios {
  set_time_limit(10m)
  (first, second, third) = (each(0..11), each(0..11), each(0..11))
  if not (first <= second <= third) { return }
  compare_plan_after(pasts(0)[first] + pasts(1)[second] + pasts(7)[third], [0, 1, 7])
}

// Model 8 is model 2's second version, and a twin of models 0, 1 and 7.
test "the plan agrees with the model for every mix of pasts in two versions and a twin"
    with scenarios {
  set_time_limit(10m)
  (first, second, twin) = (each(0..11), each(0..11), each(0..11))
  update: List<Step> = [:update(2, 0, false)]
  compare_plan_after(update + pasts(2)[first] + pasts(8)[second] + pasts(1)[twin], [2, 8, 1])
}
