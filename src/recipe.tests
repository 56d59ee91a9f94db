const blue = ShadeDye { percent_of_fabric: 2, tolerance_percent: 2 }
const red = ShadeDye { percent_of_fabric: 0.5, tolerance_percent: 5 }

// What's wrong with a recipe for a shade of Blue and Red, as in "Red missing".
fn problems(fabric: FabricWeight, doses: Str) -> Text {
  found = faults(json.decode<Doses>(doses), Map.of_pairs([("Blue", blue), ("Red", red)]), fabric)
  found.map((name, fault) => "{name} {fault.problem}").join(", ")
}

test "both ends of a tolerance pass, and a microgram beyond them doesn't" {
  expect problems(100, `{"Blue":1960,"Red":525}`) == ""
  expect problems(100, `{"Red":475,"Blue":2040}`) == ""
  expect problems(100, `{"Blue":1959.999999,"Red":500}`) == "Blue outside_tolerance"
  expect problems(100, `{"Blue":2000,"Red":525.000001}`) == "Red outside_tolerance"
}

test "a recipe is judged by its own lot's weight" {
  expect problems(250, `{"Blue":5000,"Red":1250}`) == ""
  expect problems(250, `{"Blue":2000,"Red":500}`) == "Blue outside_tolerance, Red outside_tolerance"
}

test "every dye at fault is named" {
  expect problems(100, `{"Blue":2000}`) == "Red missing"
  expect problems(100, `{"Blue":2000,"Red":500,"Gold":0.000001}`) == "Gold extra"
  expect problems(100, `{"Blue":1,"red":500}`) == "Blue outside_tolerance, Red missing, red extra"
}

test "a target is exact, and its limits are rounded inward" {
  dye = ShadeDye { percent_of_fabric: 1.2345, tolerance_percent: 0.01 }
  expect target(dye, 123.456)
    == Target { grams: 1524.06432, min_grams: 1523.911914, max_grams: 1524.216726 }
}

test "the smallest and the largest targets fit" {
  expect target(ShadeDye { percent_of_fabric: 0.0001, tolerance_percent: 0 }, 0.001)
    == Target { grams: 0.000001, min_grams: 0.000001, max_grams: 0.000001 }
  expect target(ShadeDye { percent_of_fabric: 100, tolerance_percent: 100 }, 100_000)
    == Target { grams: 100_000_000, min_grams: 0, max_grams: 200_000_000 }
}
