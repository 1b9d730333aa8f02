// Compares the server with a plain model of SPEC.md, which shares no code with it, and then follows
// the server's plan to see that it gets every model certified.
import json
import server/scenarios { day, move_clock }
import ./scenes { Company, Device, hire_team, Team, waiver_body, with_server }

// Each model's cpu and remote. The first two are twins, and the last two declare no remote.
const parts: List<List<Text>> = [["m", "a"], ["m", "a"], ["r", "a"], ["m", ""], ["m", ""]]
const trait_names: List<Text> = ["cpu", "remote"]
const tag_choices: List<List<Int>> = [[0], [1], [0, 1]]

type ModelAt = Int where 0 <= it < 5
type TestAt = Int where 0 <= it < 2
type TagsAt = Int where 0 <= it < 3

type Step =
  | report(model: ModelAt, on: TestAt, is_pass: Bool, is_verified: Bool)
  | verify(u8)
  | reject(u8)
  | waive(model: ModelAt, on: TestAt)
  | retag(on: TestAt, tags: TagsAt)
  | withdraw(ModelAt)
  | next_day

data Report {
  id: Text,
  model: Int,
  on: Int,
  is_pass: Bool,
  is_verified: Bool,
  is_rejected: Bool = false,
}

type Reference {
  tags: List<Int> = [0, 1],
  reports: List<Report> = [],
  waived_today: List<(Int, Int)> = [],
  withdrawn: List<Int> = [],
  days: Int = 0,
}

fn Reference.own_status(self, model: Int, on: Int) -> Text {
  var status = "untested"
  for report in @reports {
    if report.model != model or report.on != on or report.is_rejected { continue }
    if not report.is_pass { status = "failed" } else if report.is_verified { status = "passed" }
  }

  status
}

fn Reference.status(self, model: Int, on: Int) -> Text {
  own = @own_status(model, on)
  if own == "passed" { return own }
  for other in 0..parts.size {
    is_alike = tag_choices[@tags[on]].all(
      at => parts[model][at] != "" and parts[model][at] == parts[other][at]
    )
    if own != "failed" and is_alike and @own_status(other, on) == "passed" { return "borrowed" }
  }

  if @waived_today.has((model, on)) { "waived" } else { own }
}

data World { team: Team, acme: Company, models: List<Device>, test_ids: List<Text> }

fn World.new() -> World {
  team = hire_team()
  acme = team.add_maker("acme")
  models = List.filled_by(parts.size, at => {
    remote = if parts[at][1] == "" { "" } else { "remote={parts[at][1]}" }
    acme.add_model("Model {at}", "cpu={parts[at][0]} {remote}")
  })

  World { team, acme, models, test_ids: trait_names.map(name => team.add_test(name, [name])) }
}

fn World.take_step(self, edit reference: Reference, step: Step) {
  match step {
    :report(model, on, is_pass, is_verified) => {
      id = @acme.report(@models[model], @test_ids[on], if is_pass { "passed" } else { "failed" })
      if is_verified { @team.verify(@acme, id) }
      reference.reports.push(Report { id, model, on, is_pass, is_verified })
    }
    :verify(number) | :reject(number) => if not reference.reports.is_empty() {
      at = Int(number) % reference.reports.size
      @review(edit reference.reports[at], is_accepted: step is :verify(_))
    }
    :waive(model, on) => {
      midnight = "2027-03-{(reference.days + 2).zero_pad(2)}T00:00:00Z"
      reply =
        @team.owner.post("{@models[model].path}/waivers", waiver_body(@test_ids[on], midnight))
      is_active = not reference.withdrawn.has(model)
      expect reply.status() == if is_active { 201 } else { 409 }
      if is_active { reference.waived_today.push((model, on)) }
    }
    :retag(on, tags) => {
      body = json.object().put("traits", tag_choices[tags].map(at => trait_names[at])).finish()
      expect @team.engineer.put("/tests/{@test_ids[on]}/traits", body).status() == 200
      reference.tags[on] = tags
    }
    :withdraw(model) => {
      expect @acme.person.post("{@models[model].path}/withdraw", "").status() == 200
      reference.withdrawn.push(model)
    }
    // Sessions end after 30 days.
    :next_day => if reference.days < 28 {
      move_clock(day)
      reference.days += 1
      reference.waived_today.clear()
    }
  }
}

fn World.review(self, edit report: Report, is_accepted: Bool) {
  path = "{@acme.path}/results/{report.id}"
  if is_accepted {
    is_pending = not report.is_verified and not report.is_rejected
    expect @team.engineer.post("{path}/verify", "").status() == if is_pending { 200 } else { 409 }
    report.is_verified = true
  } else {
    reply = @team.engineer.post("{path}/reject", `{"reason":"Wrong."}`)
    expect reply.status() == if report.is_rejected { 409 } else { 200 }
    report.is_rejected = true
  }
}

// Passes each test that's proposed, and verifies each pass that's pending.
fn World.follow_plan(self, reference: Reference) {
  plan = json.parse(@acme.person.get("{@acme.path}/plan").body)
  for pick in plan.at("devices").items() {
    model_id = pick.at("model_id").text()
    model = @models.find_where(it => it.id == model_id) else panic("an unknown model")
    for assigned in pick.at("tests").items() {
      test_id = assigned.at("test_id").text()
      on = @test_ids.find(test_id) else panic("an unknown test")
      expect reference.status(model, on) is "failed" | "untested"
      expect not reference.withdrawn.has(model)
      @team.verify(@acme, @acme.report(@models[model], test_id, "passed"))
    }
  }

  for report in reference.reports {
    if report.is_pass and not report.is_verified and not report.is_rejected {
      @team.verify(@acme, report.id)
    }
  }
}

test "the server agrees with the model, and its plan leaves no gap" (steps: List<Step>)
    with scenarios {
  set_time_limit(5m)
  with_server(() => {
    world = World()
    var reference = Reference {}
    for step in steps { world.take_step(edit reference, step) }
    for at, model in world.models {
      expect world.acme.statuses(model) == "{reference.status(at, 0)} {reference.status(at, 1)}"
    }

    world.follow_plan(reference)
    for at, model in world.models {
      if reference.withdrawn.has(at) { continue }
      expect world.team.engineer.post("{model.path}/certificates", "").text_at("status") == "valid"
    }
  })
}
