// Tests of the whole server: who can see what, what survives a fault, and whether any sequence of
// requests breaks a rule. Most of them find a new route by themselves.
import json
import tasks
import server/access_test { Customer }
import server/request_search
import server/scenarios { Reply, anonymous, as_user, fill_in_path, served_routes, stored_rows }
import server/two_worlds
import ./scenes {
  add_account, Company, created, Device, hire_team, log_in, result_body, Team, update_body,
  with_server,
}

fn report_once(company: Company, model: Device, test_id: Str, number: Int) -> Reply {
  client = company.person.with_header("idempotency-key", "key-{number}")
  client.post("{model.path}/results", result_body(test_id, "failed"))
}

test "whatever fails, an acknowledged failure is kept and a retry doesn't save it twice"
    with scenarios {
  set_time_limit(5m)
  with_server(() => {
    team = hire_team()
    (acme, playback) = (team.add_maker("acme"), team.add_test("Playback", ["cpu"]))
    x55 = acme.add_model("X55", "cpu=m")
    replies = simulate(() => tasks.map_index(2, i => report_once(acme, x55, playback, i)))

    saved = acme.person.get("{x55.path}/results")
    for reply in replies {
      if reply.end is :status(201) { expect saved.contains(reply.text_at("id")) }
    }

    for i in 0..2 { expect report_once(acme, x55, playback, i).status() == 201 }
    expect acme.person.get("{x55.path}/results").int_at("items.size") == 2
    expect acme.statuses(x55) == "failed"
  })
}

// A server that has its staff and two tests, but no makers.
fn with_catalog(scene: fn()) {
  with_server(() => {
    team = hire_team()
    for (name, tag) in [("Playback", "cpu"), ("Keys", "remote")] { _ = team.add_test(name, [tag]) }
    scene()
  })
}

// Gives a maker a row of every kind. The access test may have changed the catalog by now.
fn certify_a_model(team: Team, company: Company, name: Str) -> Reply {
  borrower = company.add_model("{name} 65", "cpu=m remote={name}")
  lender = company.add_model("{name} 55", "cpu=m remote={name} {name}=1")
  _ = company.person.get("{company.update(lender, "cpu=n {name}=2").path}/gaps")
  required = company.coverage(borrower)
  first_id = required.text_at("tests.0.test_id")
  waiver = team.waive(lender, first_id, "2027-04-01T00:00:00Z")
  team.revoke(company, waiver)
  _ = team.pass(company, lender, first_id)
  for i in 1..required.int_at("tests.size") {
    test_id = required.text_at("tests.{i}.test_id")
    _ = company.report(borrower, test_id, "failed")
    _ = team.waive(borrower, test_id, "2027-04-01T00:00:00Z")
  }

  _ = team.certify(borrower)
  company.person.get("{borrower.path}/certificates")
}

// This adds an account in each role and changes a password, so the tests have those to copy.
fn set_up_customer(name: Str) -> Customer {
  admin = log_in("admin")
  engineer = add_account(admin, "{name}-engineer", "engineer")
  team = Team { admin, engineer, owner: add_account(admin, "{name}-owner", "product_owner") }
  company = team.add_maker(name)
  _ = certify_a_model(team, company, name)
  invited = add_account(admin, "{name}-spare", "maker", company.id)
  passwords = json.object()
    .put("old_password", "{name}-spare passphrase")
    .put("new_password", "a new passphrase")
  spare = as_user(invited.name).with_login(invited.put("/me/password", passwords.finish()))
  removal = team.admin.new_request("DELETE", "/accounts/{spare.get("/me").text_at("id")}", "")
  Customer {
    people: [company.person],
    staff: [team.engineer, team.owner, team.admin],
    staff_only: [
      "/accounts/*",
      "POST /makers",
      "POST PUT /tests/*",
      "POST /makers/:maker_id/results/*",
      "POST /makers/:maker_id/waivers/*",
      "POST /makers/:maker_id/models/:model_id/waivers",
      "POST /makers/:maker_id/models/:model_id/certificates",
    ],
    leavers: [(spare, removal)],
  }
}

test "each route keeps makers apart" with scenarios {
  set_time_limit(10m)
  access_test.run(with_catalog, set_up_customer)
}

test "no sequence of requests breaks a rule" (seed: request_search.Seed) with scenarios {
  set_time_limit(5m)
  request_search.run(with_catalog, seed, set_up_customer)
}

test "a maker can't tell that a rival has models with the same processor" with scenarios {
  set_time_limit(5m)
  two_worlds.run(with_catalog, worlds => {
    team = Team { admin: log_in("admin"), engineer: log_in("erin"), owner: log_in("olga") }
    (acme, bolt) = (team.add_maker("acme"), team.add_maker("bolt"))
    _ = bolt.add_model("B1", "cpu=m remote=plain")
    _ = worlds.secretly(
      owner: acme.person,
      outsiders: [bolt.person, anonymous()],
      () => certify_a_model(team, acme, "acme"),
    )
  })
}

test "a maker's writes store nothing, unless they count against a quota" with scenarios {
  set_time_limit(5m)
  with_server(() => {
    team = hire_team()
    (acme, playback) = (team.add_maker("acme"), team.add_test("Playback", ["cpu"]))
    x55 = acme.add_model("X55", "cpu=m")
    ids = [acme.id, x55.id, playback, acme.report(x55, playback, "failed")]
    bodies: List<Text> = [
      "",
      `{"name":"X65","traits":{"cpu":"m"}}`,
      result_body(playback, "passed"),
      update_body([x55], "cpu=n"),
    ]
    var key = 0
    for (method, pattern) in served_routes() {
      if method == "GET" or pattern is "/login" | "/logout" { continue }
      for path in fill_in_path(pattern, ids) {
        for body in bodies {
          key += 1
          (stored, counted) = (stored_rows().size, rows_under_quota())
          _ = acme.person.with_header("idempotency-key", "key-{key}").call(method, path, body)
          expect stored_rows().size == stored or rows_under_quota() > counted
        }
      }
    }

    expect rows_under_quota() == 5
  })
}

fn rows_under_quota() -> Int { stored_rows("models").size + stored_rows("results").size }
