import server/scenarios
import ./dyehouse {
  approve_navy, deeper_navy, draft_recipe, enter_lot, good_recipe, person, read_lot, refusal,
  with_server,
}

test "a new lot shows what its shade comes to for its weight" with scenarios {
  with_server(() => {
    expect refusal(enter_lot()) == "422 unknown_shade"
    _ = approve_navy()
    lot = enter_lot()
    expect lot.status() == 201 and lot.text_at("status") == "entered"
    expect lot.text_at("entered.by") == "cora" and read_lot().body == lot.body
    expect lot.json_at("targets.Red")
      == `{"grams":500.000000,"min_grams":475.000000,"max_grams":525.000000}`
    expect refusal(enter_lot()) == "409 lot_exists"

    _ = approve_navy(deeper_navy)
    expect read_lot().json_at("targets.Blue.grams") == "3000.000000"
  })
}

test "a colorist replaces a draft, and corrects a lot" with scenarios {
  with_server(() => {
    colin = person("colin")
    _ = approve_navy()
    expect draft_recipe().status() == 404
    _ = enter_lot()
    expect draft_recipe().text_at("status") == "drafted"

    redrafted = colin.put("/lots/L-1/recipe", `{"dyes":{"Gold":1.5}}`)
    expect redrafted.json_at("recipe.dyes") == `{"Gold":1.500000}`
    expect redrafted.text_at("recipe.drafted.by") == "colin" and redrafted.int_at("version") == 3

    expect refusal(colin.put("/lots/L-1", `{"shade":"INK","fabric_kg":50}`)) == "422 unknown_shade"
    corrected = colin.put("/lots/L-1", `{"shade":"NAVY","fabric_kg":50}`)
    expect corrected.json_at("targets.Blue.grams") == "1000.000000"
    expect corrected.int_at("version") == 4 and read_lot().body == corrected.body
  })
}

test "weights that make no sense are refused" with scenarios {
  with_server(() => {
    _ = approve_navy()
    before = enter_lot().body
    for weight in ["0", "-1", "0.0001", "100000.001", "1e30"] {
      expect person("cora").put("/lots/L-1", `{"shade":"NAVY","fabric_kg":` + weight + "}").status()
        == 400
    }

    for weight in ["0", "-1", "0.0000001", "200000001"] {
      expect draft_recipe(good_recipe.replace("500", weight)).status() == 400
    }

    expect draft_recipe(`{"dyes":{"Blue":1000,"Blue":1000}}`).status() == 400
    expect draft_recipe(`{"dyes":{}}`).status() == 400
    expect read_lot().body == before
  })
}

test "lots are listed by code, a page at a time" with scenarios {
  with_server(() => {
    _ = approve_navy()
    for code in ["L-3", "L-1", "L-2"] { _ = enter_lot(code) }
    _ = draft_recipe()

    first = person("sue").get("/lots?limit=2")
    expect first.text_at("lots.0.status") == "drafted" and first.text_at("lots.1.code") == "L-2"
    second = person("sue").get("/lots?from={first.text_at("next")}")
    expect second.int_at("lots.size") == 1 and second.text_at("lots.0.code") == "L-3"
  })
}
