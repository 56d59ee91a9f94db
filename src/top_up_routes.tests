import tasks
import server/scenarios
import ./dyehouse {
  decline_top_up, deeper_navy, finish_lot, navy, person, propose_top_up, read_lot, refusal,
  release_lot, relist, repeated_number, revise_navy, sign_top_up, with_drafted_lot,
  with_released_lot,
}

test "a proposed top-up is on record, and doesn't count yet" with scenarios {
  with_released_lot(() => {
    proposed = propose_top_up(`"Blue":160,"Red":40`)
    expect proposed.status() == 201 and proposed.int_at("number") == 1
    expect proposed.text_at("proposed.by") == "cora" and not proposed.contains("signed")
    expect propose_top_up(`"Blue":300`).int_at("number") == 2

    lot = read_lot()
    expect lot.json_at("top_ups.0") == proposed.body
    expect lot.json_at("cap_grams") == "300.000000" and lot.json_at("topped_up_grams") == "0.000000"
  })
}

test "only a released lot is topped up" with scenarios {
  with_drafted_lot(() => {
    expect refusal(propose_top_up(`"Blue":1`)) == "409 not_released"
  })
}

test "a proposal that could never be signed is refused" with scenarios {
  with_released_lot(() => {
    new_dye = propose_top_up(`"Blue":1,"Gold":1`)
    expect refusal(new_dye) == "409 not_in_recipe"
    expect new_dye.text_at("message") == "Gold isn't in the released recipe"

    too_much = propose_top_up(`"Blue":200,"Red":100.000001`)
    expect refusal(too_much) == "409 over_cap"
    expect too_much.text_at("message") == "the lot's cap leaves room for only 300 g"

    for dyes in ["", `"Blue":0`, `"Blue":400,"Red":-200`] {
      expect propose_top_up(dyes).status() == 400
    }

    expect read_lot().int_at("top_ups.size") == 0
  })
}

test "a lot holds 100 waiting top-ups" with scenarios {
  with_released_lot(() => {
    for grams in 1..=100 { expect propose_top_up("\"Blue\":{grams}").status() == 201 }
    expect refusal(propose_top_up(`"Red":1`)) == "409 too_many_top_ups"
    expect repeated_number(propose_top_up(`"Blue":100`)) == 100
  })
}

test "a top-up counts once a supervisor signs it, and keeps its signer" with scenarios {
  with_released_lot(() => {
    recipe = read_lot().json_at("recipe")
    _ = propose_top_up(`"Blue":160,"Red":40`)
    expect person("sam").get("/lots").int_at("lots.0.unsigned_top_ups") == 1
    expect refusal(sign_top_up(1, "colin")) == "403 wrong_role"
    for number in [-1, 0, 2, Int.min_value()] { expect sign_top_up(number).status() == 404 }

    signed = sign_top_up(1, "sam")
    expect signed.text_at("signed.by") == "sam" and signed.text_at("proposed.by") == "cora"
    expect refusal(sign_top_up(1, "sue")) == "409 already_signed"

    lot = read_lot()
    expect lot.json_at("top_ups.0") == signed.body and lot.json_at("recipe") == recipe
    expect lot.json_at("topped_up_grams") == "200.000000"
    expect person("sam").get("/lots").int_at("lots.0.unsigned_top_ups") == 0
  })
}

test "a sign-off ignores any body that's sent with it" with scenarios {
  with_released_lot(() => {
    _ = propose_top_up(`"Blue":100`)
    signed = person("sue").post("/lots/L-1/top-ups/1/sign", `{"by":"sam","dyes":{"Blue":1}}`)
    expect signed.status() == 200 and signed.text_at("signed.by") == "sue"
    expect signed.json_at("dyes") == `{"Blue":100.000000}`
    expect read_lot().json_at("topped_up_grams") == "100.000000"
  })
}

test "signed top-ups may reach the cap, in all dyes together, and not pass it" with scenarios {
  with_released_lot(() => {
    for dyes in [`"Blue":200`, `"Red":100.000001`, `"Red":100`] { _ = propose_top_up(dyes) }
    expect sign_top_up(1).status() == 200

    refused = sign_top_up(2)
    expect refusal(refused) == "409 over_cap" and refused.json_at("room_grams") == "100.000000"
    expect sign_top_up(3).status() == 200
    expect read_lot().json_at("topped_up_grams") == "300.000000"
    expect propose_top_up(`"Red":0.000001`).text_at("message")
      == "the lot's cap leaves room for only 0 g"
  })
}

test "a lot with a cap of 0 takes no top-up, and can still pass" with scenarios {
  with_drafted_lot(() => {
    expect revise_navy(navy.replace("0.3", "0")).status() == 200
    expect release_lot(2, shade_revision: 2).json_at("cap_grams") == "0.000000"

    refused = propose_top_up(`"Blue":0.000001`)
    expect refusal(refused) == "409 over_cap" and refused.json_at("room_grams") == "0.000000"
    expect finish_lot("passed", "0").json_at("bath_grams")
      == `{"Blue":2000.000000,"Red":500.000000}`
  })
}

test "revising the shade changes neither a released lot's cap nor its dyes" with scenarios {
  with_released_lot(() => {
    expect revise_navy(deeper_navy).status() == 200
    expect refusal(propose_top_up(`"Blue":301`)) == "409 over_cap"
    for colorist in ["cora", "colin"] {
      expect propose_top_up(`"Red":200`, colorist).status() == 201
    }

    expect sign_top_up(1).status() == 200 and refusal(sign_top_up(2)) == "409 over_cap"
  })
}

const supervisors: List<Text> = ["sue", "sam"]

test "of two top-ups that are signed at once, just one fits under the cap" with scenarios {
  with_released_lot(() => {
    for colorist in ["cora", "colin"] { _ = propose_top_up(`"Blue":200`, colorist) }
    replies = simulate(only: [], () => tasks.map_index(2, i => sign_top_up(i + 1, supervisors[i])))

    winner = if replies[0].status() == 200 { 0 } else { 1 }
    expect refusal(replies[1 - winner]) == "409 over_cap"
    lot = read_lot()
    expect lot.json_at("topped_up_grams") == "200.000000"
    expect lot.text_at("top_ups.{winner}.signed.by") == supervisors[winner]
  })
}

test "a top-up that two supervisors sign at once counts once, with one signer" with scenarios {
  with_released_lot(() => {
    _ = propose_top_up(`"Blue":100`)
    replies = simulate(only: [], () => tasks.map_index(2, i => sign_top_up(1, supervisors[i])))

    winner = if replies[0].status() == 200 { 0 } else { 1 }
    expect refusal(replies[1 - winner]) == "409 already_signed"
    lot = read_lot()
    expect lot.json_at("topped_up_grams") == "100.000000"
    expect lot.text_at("top_ups.0.signed.by") == supervisors[winner]
  })
}

test "proposals that can never be signed count toward a lot's 100 until they're declined"
    with scenarios {
  with_released_lot(() => {
    for grams in 200..300 { expect propose_top_up("\"Blue\":{grams}").status() == 201 }
    expect sign_top_up(1).status() == 200
    expect sign_top_up(2).json_at("room_grams") == "100.000000"
    expect refusal(propose_top_up(`"Blue":50`)) == "409 too_many_top_ups"
    expect decline_top_up(2).status() == 200 and propose_top_up(`"Blue":50`).status() == 201
  })
}

test "a colorist who is promoted signs other people's top-ups, and not her own" with scenarios {
  with_released_lot(() => {
    expect propose_top_up(`"Blue":100`).int_at("number") == 1
    expect propose_top_up(`"Red":40`, "colin").int_at("number") == 2
    relist("cora", :supervisor, each("cora", "Cora"))
    expect refusal(propose_top_up(`"Blue":1`)) == "403 wrong_role"

    expect refusal(sign_top_up(1, "cora")) == "409 own_work"
    expect sign_top_up(2, "cora").status() == 200 and sign_top_up(1).status() == 200
    expect read_lot().json_at("topped_up_grams") == "140.000000"
    expect refusal(sign_top_up(1, "cora")) == "409 already_signed"
  })
}

test "her own top-up that no longer fits is refused for the cap" with scenarios {
  with_released_lot(() => {
    for dyes in [`"Blue":200`, `"Red":150`] { _ = propose_top_up(dyes) }
    expect sign_top_up(2).status() == 200
    relist("cora", :supervisor)
    expect refusal(sign_top_up(1, "cora")) == "409 over_cap"
  })
}

test "a colorist can't repeat a proposal while it's waiting" with scenarios {
  with_released_lot(() => {
    dose = `"Blue":100,"Red":20`
    expect propose_top_up(dose).int_at("number") == 1
    expect repeated_number(propose_top_up(`"Red":20.0,"Blue":100`)) == 1

    expect propose_top_up(`"Blue":100`).int_at("number") == 2
    expect propose_top_up(`"Blue":100,"Red":20.000001`).int_at("number") == 3
    expect propose_top_up(dose, "colin").int_at("number") == 4

    expect sign_top_up(1).status() == 200
    expect propose_top_up(dose).int_at("number") == 5
    expect repeated_number(propose_top_up(dose)) == 5
  })
}

test "of twenty copies of a proposal that are sent at once, one is taken" with scenarios {
  set_time_limit(120s)
  with_released_lot(() => {
    replies = simulate(only: [], () => tasks.map_index(20, _ => propose_top_up(`"Blue":100`)))

    expect replies.count(reply => reply.status() == 201) == 1
    for reply in replies {
      if reply.status() != 201 { expect repeated_number(reply) == 1 }
    }

    expect read_lot().int_at("top_ups.size") == 1
  })
}

test "a repeat that no longer fits is refused for the cap" with scenarios {
  with_released_lot(() => {
    expect propose_top_up(`"Blue":200`).int_at("number") == 1
    expect propose_top_up(`"Red":150`, "colin").int_at("number") == 2
    expect sign_top_up(2).status() == 200

    refused = propose_top_up(`"Blue":200`)
    expect refusal(refused) == "409 over_cap" and refused.json_at("room_grams") == "150.000000"
  })
}
