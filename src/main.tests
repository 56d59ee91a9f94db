// Scenes about the whole server. Those about one route are beside it.
import json
import server/access_test { Customer }
import server/request_search
import server/scenarios
import ./dyehouse { good_recipe, navy, person, with_server }

// The next two tests find each route by themselves, starting from the requests that are sent here.
fn set_up_dyehouse(name: Str) -> Customer {
  (sue, cora) = (person("sue"), person("cora"))
  code = name.upper_ascii()
  expect sue.put("/shades/{code}", navy).status() == 201
  lot = json.object().put("code", code).put("shade", code).put("fabric_kg", 100).finish()
  expect cora.post("/lots", lot).status() == 201
  expect cora.put("/lots/{code}/recipe", good_recipe).status() == 200
  expect sue.post("/lots/{code}/release", `{"version":2}`).status() == 200
  for _ in 0..2 {
    expect cora.post("/lots/{code}/top-ups", `{"dyes":{"Blue":200}}`).status() == 201
  }

  expect sue.post("/lots/{code}/top-ups/1/sign", "").status() == 200

  expect cora.post("/lots", lot.replace(`"code":"`, `"code":"2-`)).status() == 201
  correction = json.object().put("shade", code).put("fabric_kg", 101).finish()
  expect cora.put("/lots/2-{code}", correction).status() == 200

  // This one is left ready to release.
  expect cora.post("/lots", lot.replace(`"code":"`, `"code":"3-`)).status() == 201
  expect cora.put("/lots/3-{code}/recipe", good_recipe).status() == 200

  Customer {
    people: [sue, cora],
    refused: [
      (cora, "PUT /shades/:code"),
      (cora, "POST /lots/:code/release"),
      (cora, "POST /lots/:code/top-ups/:number/sign"),
      (sue, "POST /lots"),
      (sue, "POST /lots/:code/top-ups"),
      (sue, "PUT /lots/*"),
    ],
  }
}

// There's one dyehouse, whose people all see the same ledger.
test "each route refuses strangers and the wrong role" with scenarios {
  set_time_limit(5m)
  access_test.run(with_server, set_up_dyehouse, [:shared("/*")])
}

test "no sequence of requests breaks a rule" (seed: request_search.Seed) with scenarios {
  request_search.run(with_server, seed, set_up_dyehouse)
}
