import server/scenarios
import ./scenes { untested_pair, with_acme }

test "a page's limit is 1 to 200" with scenarios {
  with_acme(untested_pair, scene => {
    acme = scene.acme
    for route in ["models", "plan"] {
      for (limit, status) in [(0, 400), (1, 200), (200, 200), (201, 400)] {
        expect acme.person.get("{acme.path}/{route}?limit={limit}").status() == status
      }
    }
  })
}
