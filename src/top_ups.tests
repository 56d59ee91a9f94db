// Scenes about the routes for top-ups, in lot_routes.stet.
import server/scenarios
import ./dyehouse { person, propose_top_up, read_lot, refusal, with_drafted_lot, with_released_lot }

test "a proposed top-up is on record, and doesn't count yet" with scenarios {
  with_released_lot(() => {
    proposed = propose_top_up(`"Blue":160,"Red":40`)
    expect proposed.status() == 201 and proposed.int_at("number") == 1
    expect proposed.text_at("proposed.by") == "cora" and not proposed.contains("signed")
    expect propose_top_up(`"Blue":300`).int_at("number") == 2

    lot = read_lot()
    expect lot.json_at("top_ups.0") == proposed.body
    expect lot.json_at("cap_grams") == "300.000000" and lot.json_at("topped_up_grams") == "0.000000"
  })
}

test "only a released lot is topped up" with scenarios {
  with_drafted_lot(() => {
    expect refusal(propose_top_up(`"Blue":1`)) == "409 not_released"
  })
}

test "a proposal that could never be signed is refused" with scenarios {
  with_released_lot(() => {
    new_dye = propose_top_up(`"Blue":1,"Gold":1`)
    expect refusal(new_dye) == "409 not_in_recipe"
    expect new_dye.text_at("message") == "Gold isn't in the released recipe"

    too_much = propose_top_up(`"Blue":200,"Red":100.000001`)
    expect refusal(too_much) == "409 over_cap"
    expect too_much.text_at("message") == "the lot's cap leaves room for only 300 g"

    for dyes in ["", `"Blue":0`, `"Blue":400,"Red":-200`] {
      expect propose_top_up(dyes).status() == 400
    }

    expect read_lot().int_at("top_ups.size") == 0
  })
}

test "a lot holds 100 top-ups" with scenarios {
  with_released_lot(() => {
    for _ in 0..100 { expect propose_top_up(`"Blue":1`).status() == 201 }
    expect refusal(propose_top_up(`"Blue":1`)) == "409 too_many_top_ups"
  })
}
