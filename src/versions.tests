// Scenes of how a television's earlier versions bear on its later ones.
import json
import server/scenarios { Reply }
import ./plans { Plan }
import ./scenes { created, Device, Lineup, with_lineup }

fn Lineup.certify(self, model: Device) -> Reply {
  @team.engineer.post("{model.path}/certificates", "")
}

fn Lineup.certificate(self, id: Str) -> Reply { @acme.person.get("{@acme.path}/certificates/{id}") }

fn Lineup.coverage(self, model: Device) -> Reply { @acme.person.get("{model.path}/coverage") }

fn Lineup.plan(self) -> Plan {
  json.decode<Plan>(@acme.person.get("{@acme.path}/plan").body)
}

// The plan, as in "X43 v1: Playback Boot; X55 v2: Boot".
fn Lineup.runs(self) -> Text {
  @plan().devices
    .map(pick => {
      "{pick.name} v{pick.version}: {pick.tests.map(it => it.test_name).join(" ")}"
    })
    .join("; ")
}

test "new firmware borrows what it can, and the old version stays certified" with scenarios {
  with_lineup(lineup => {
    Lineup { acme, x43, x55, .. } = lineup
    id = created(lineup.certify(x55))
    before = lineup.certificate(id)
    reply = acme.try_update([x43, x55], "firmware=2")
    (x43_v2, x55_v2) = (acme.model_at(reply, "models.0"), acme.model_at(reply, "models.1"))
    for model in [x43_v2, x55_v2] {
      expect acme.statuses(model) == "untested borrowed borrowed"
      for at in [1, 2] {
        expect lineup.coverage(model).text_at("tests.{at}.tested_on") == "X43"
        expect lineup.coverage(model).int_at("tests.{at}.tested_on_version") == 1
      }

      expect acme.person.get("{model.path}/certificates").int_at("items.size") == 0
    }

    expect lineup.runs() == "X43 v2: Playback"
    expect lineup.plan().devices[0].tests[0].also_covers == [x55_v2.id]
    expect lineup.certificate(id).body == before.body and before.text_at("status") == "valid"
    expect before.int_at("model_version") == 1 and before.text_at("traits.firmware") == "1"
  })
}
