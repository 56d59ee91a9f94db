import server/scenarios
import ./dyehouse { person, with_drafted_lot }

test "a page's limit is 1 to 200" with scenarios {
  with_drafted_lot(() => {
    path = each("/lots", "/shades")
    for (limit, status) in [(0, 400), (1, 200), (200, 200), (201, 400)] {
      expect person("sue").get("{path}?limit={limit}").status() == status
    }
  })
}
