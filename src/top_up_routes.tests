import tasks
import server/scenarios
import ./dyehouse {
  decline_top_up, deeper_navy, finish_lot, navy, person, propose_top_up, read_lot, refusal,
  release_lot, relist, repeated_number, revise_navy, sign_top_up, with_drafted_lot,
  with_released_lot,
}

// Proposing a top-up.

test "a proposed top-up is on record, and doesn't count yet" with scenarios {
  with_released_lot(() => {
    proposed = propose_top_up(`"Blue":160,"Red":40`)
    expect proposed.status() == 201 and proposed.int_at("number") == 1
    expect proposed.text_at("proposed.by") == "cora" and not proposed.contains("signed")
    expect propose_top_up(`"Blue":300`).int_at("number") == 2

    lot = read_lot()
    expect lot.json_at("top_ups.0") == proposed.body
    expect lot.json_at("cap_grams") == "300.000000" and lot.json_at("topped_up_grams") == "0.000000"
  })
}

test "only a released lot is topped up" with scenarios {
  with_drafted_lot(() => {
    expect refusal(propose_top_up(`"Blue":1`)) == "409 not_released"
  })
}

test "a proposal that could never be signed is refused" with scenarios {
  with_released_lot(() => {
    new_dye = propose_top_up(`"Blue":1,"Gold":1`)
    expect refusal(new_dye) == "409 not_in_recipe"
    expect new_dye.text_at("message") == "Gold isn't in the released recipe"

    too_much = propose_top_up(`"Blue":200,"Red":100.000001`)
    expect refusal(too_much) == "409 over_cap"
    expect too_much.text_at("message") == "the lot's cap leaves room for only 300 g"

    for dyes in ["", `"Blue":0`, `"Blue":400,"Red":-200`] {
      expect propose_top_up(dyes).status() == 400
    }

    expect read_lot().int_at("top_ups.size") == 0
  })
}

test "a lot holds 100 waiting top-ups" with scenarios {
  with_released_lot(() => {
    for grams in 1..=100 { expect propose_top_up("\"Blue\":{grams}").status() == 201 }
    expect refusal(propose_top_up(`"Red":1`)) == "409 too_many_top_ups"
    expect repeated_number(propose_top_up(`"Blue":100`)) == 100
  })
}

test "a colorist can't repeat a proposal while it's waiting" with scenarios {
  with_released_lot(() => {
    dose = `"Blue":100,"Red":20`
    expect propose_top_up(dose).int_at("number") == 1
    expect repeated_number(propose_top_up(`"Red":20.0,"Blue":100`)) == 1

    expect propose_top_up(`"Blue":100`).int_at("number") == 2
    expect propose_top_up(`"Blue":100,"Red":20.000001`).int_at("number") == 3
    expect propose_top_up(dose, "colin").int_at("number") == 4

    expect sign_top_up(1).status() == 200
    expect propose_top_up(dose).int_at("number") == 5
    expect repeated_number(propose_top_up(dose)) == 5
  })
}

test "of twenty copies of a proposal that are sent at once, one is taken" with scenarios {
  set_time_limit(120s)
  with_released_lot(() => {
    replies = simulate(only: [], () => tasks.map_index(20, _ => propose_top_up(`"Blue":100`)))

    expect replies.count(reply => reply.status() == 201) == 1
    for reply in replies {
      if reply.status() != 201 { expect repeated_number(reply) == 1 }
    }

    expect read_lot().int_at("top_ups.size") == 1
  })
}

test "a repeat that no longer fits is refused for the cap" with scenarios {
  with_released_lot(() => {
    expect propose_top_up(`"Blue":200`).int_at("number") == 1
    expect propose_top_up(`"Red":150`, "colin").int_at("number") == 2
    expect sign_top_up(2).status() == 200

    refused = propose_top_up(`"Blue":200`)
    expect refusal(refused) == "409 over_cap" and refused.json_at("room_grams") == "150.000000"
  })
}

// Signing a top-up.

test "a top-up counts once a supervisor signs it, and keeps its signer" with scenarios {
  with_released_lot(() => {
    recipe = read_lot().json_at("recipe")
    _ = propose_top_up(`"Blue":160,"Red":40`)
    expect person("sam").get("/lots").int_at("lots.0.unsigned_top_ups") == 1
    expect refusal(sign_top_up(1, "colin")) == "403 wrong_role"
    for number in [-1, 0, 2, Int.min_value()] { expect sign_top_up(number).status() == 404 }

    signed = sign_top_up(1, "sam")
    expect signed.text_at("signed.by") == "sam" and signed.text_at("proposed.by") == "cora"
    expect refusal(sign_top_up(1, "sue")) == "409 already_signed"

    lot = read_lot()
    expect lot.json_at("top_ups.0") == signed.body and lot.json_at("recipe") == recipe
    expect lot.json_at("topped_up_grams") == "200.000000"
    expect person("sam").get("/lots").int_at("lots.0.unsigned_top_ups") == 0
  })
}

test "a sign-off ignores any body that's sent with it" with scenarios {
  with_released_lot(() => {
    _ = propose_top_up(`"Blue":100`)
    signed = person("sue").post("/lots/L-1/top-ups/1/sign", `{"by":"sam","dyes":{"Blue":1}}`)
    expect signed.status() == 200 and signed.text_at("signed.by") == "sue"
    expect signed.json_at("dyes") == `{"Blue":100.000000}`
    expect read_lot().json_at("topped_up_grams") == "100.000000"
  })
}

test "signed top-ups may reach the cap, in all dyes together, and not pass it" with scenarios {
  with_released_lot(() => {
    for dyes in [`"Blue":200`, `"Red":100.000001`, `"Red":100`] { _ = propose_top_up(dyes) }
    expect sign_top_up(1).status() == 200

    refused = sign_top_up(2)
    expect refusal(refused) == "409 over_cap" and refused.json_at("room_grams") == "100.000000"
    expect sign_top_up(3).status() == 200
    expect read_lot().json_at("topped_up_grams") == "300.000000"
    expect propose_top_up(`"Red":0.000001`).text_at("message")
      == "the lot's cap leaves room for only 0 g"
  })
}

test "a lot with a cap of 0 takes no top-up, and can still pass" with scenarios {
  with_drafted_lot(() => {
    expect revise_navy(navy.replace("0.3", "0")).status() == 200
    expect release_lot(2, shade_revision: 2).json_at("cap_grams") == "0.000000"

    refused = propose_top_up(`"Blue":0.000001`)
    expect refusal(refused) == "409 over_cap" and refused.json_at("room_grams") == "0.000000"
    expect finish_lot("passed", "0").json_at("bath_grams")
      == `{"Blue":2000.000000,"Red":500.000000}`
  })
}

test "revising the shade changes neither a released lot's cap nor its dyes" with scenarios {
  with_released_lot(() => {
    expect revise_navy(deeper_navy).status() == 200
    expect refusal(propose_top_up(`"Blue":301`)) == "409 over_cap"
    for colorist in ["cora", "colin"] {
      expect propose_top_up(`"Red":200`, colorist).status() == 201
    }

    expect sign_top_up(1).status() == 200 and refusal(sign_top_up(2)) == "409 over_cap"
  })
}

const supervisors: List<Text> = ["sue", "sam"]

test "of two top-ups that are signed at once, just one fits under the cap" with scenarios {
  with_released_lot(() => {
    for colorist in ["cora", "colin"] { _ = propose_top_up(`"Blue":200`, colorist) }
    replies = simulate(only: [], () => tasks.map_index(2, i => sign_top_up(i + 1, supervisors[i])))

    winner = if replies[0].status() == 200 { 0 } else { 1 }
    expect refusal(replies[1 - winner]) == "409 over_cap"
    lot = read_lot()
    expect lot.json_at("topped_up_grams") == "200.000000"
    expect lot.text_at("top_ups.{winner}.signed.by") == supervisors[winner]
  })
}

test "a top-up that two supervisors sign at once counts once, with one signer" with scenarios {
  with_released_lot(() => {
    _ = propose_top_up(`"Blue":100`)
    replies = simulate(only: [], () => tasks.map_index(2, i => sign_top_up(1, supervisors[i])))

    winner = if replies[0].status() == 200 { 0 } else { 1 }
    expect refusal(replies[1 - winner]) == "409 already_signed"
    lot = read_lot()
    expect lot.json_at("topped_up_grams") == "100.000000"
    expect lot.text_at("top_ups.0.signed.by") == supervisors[winner]
  })
}

test "a colorist who is promoted signs other people's top-ups, and not her own" with scenarios {
  with_released_lot(() => {
    expect propose_top_up(`"Blue":100`).int_at("number") == 1
    expect propose_top_up(`"Red":40`, "colin").int_at("number") == 2
    relist("cora", :supervisor, each("cora", "Cora"))
    expect refusal(propose_top_up(`"Blue":1`)) == "403 wrong_role"

    expect refusal(sign_top_up(1, "cora")) == "409 own_work"
    expect sign_top_up(2, "cora").status() == 200 and sign_top_up(1).status() == 200
    expect read_lot().json_at("topped_up_grams") == "140.000000"
    expect refusal(sign_top_up(1, "cora")) == "409 already_signed"
  })
}

test "her own top-up that no longer fits is refused for the cap" with scenarios {
  with_released_lot(() => {
    for dyes in [`"Blue":200`, `"Red":150`] { _ = propose_top_up(dyes) }
    expect sign_top_up(2).status() == 200
    relist("cora", :supervisor)
    expect refusal(sign_top_up(1, "cora")) == "409 over_cap"
  })
}

// Declining a top-up.

test "a colorist takes back a slip, and only the dose that she meant goes in" with scenarios {
  with_released_lot(() => {
    expect propose_top_up(`"Blue":200`).text_at("status") == "waiting"
    expect propose_top_up(`"Blue":20`).int_at("number") == 2
    expect refusal(decline_top_up(1, "colin")) == "403 not_yours"
    expect decline_top_up(1, "cora", "").status() == 400

    scenarios.wait(3h)
    declined = decline_top_up(1, "cora", "meant 20")
    expect declined.status() == 200 and declined.text_at("status") == "declined"
    expect declined.text_at("declined.by") == "cora" and declined.is_time_near("declined.at", 0s)
    expect declined.text_at("declined.reason") == "meant 20"

    expect refusal(sign_top_up(1, "sam")) == "409 already_declined"
    expect refusal(decline_top_up(1, "sam")) == "409 already_declined"
    expect sign_top_up(2).text_at("status") == "signed"
    expect refusal(decline_top_up(2)) == "409 already_signed"
    for number in [3, 0, -1, Int.min_value()] { expect decline_top_up(number).status() == 404 }

    lot = read_lot()
    expect lot.json_at("top_ups.0") == declined.body
    expect lot.json_at("topped_up_grams") == "20.000000"
    expect lot.json_at("bath_grams") == `{"Blue":2020.000000,"Red":500.000000}`
  })
}

test "a declined top-up can be proposed again, and a supervisor may decline her own"
    with scenarios {
  with_released_lot(() => {
    expect propose_top_up(`"Blue":100`).int_at("number") == 1 and decline_top_up(1).status() == 200
    expect propose_top_up(`"Blue":100`).int_at("number") == 2
    repeat = propose_top_up(`"Blue":100`)
    expect refusal(repeat) == "409 already_proposed" and repeat.int_at("number") == 2
    expect person("sam").get("/lots").int_at("lots.0.unsigned_top_ups") == 1

    relist("cora", :supervisor, "Cora")
    expect refusal(sign_top_up(1, "cora")) == "409 already_declined"
    expect refusal(sign_top_up(2, "cora")) == "409 own_work"
    expect decline_top_up(2, "cora").text_at("declined.by") == "Cora"
    expect finish_lot("passed", "0", "cora").status() == 200
  })
}

test "not_yours comes after a 404 and before a 409, and already_declined before over_cap"
    with scenarios {
  with_released_lot(() => {
    for dyes in [`"Blue":200`, `"Red":200`] { _ = propose_top_up(dyes) }
    expect sign_top_up(1).status() == 200 and decline_top_up(2).status() == 200
    for number in 1..=2 {
      expect refusal(decline_top_up(number, "colin")) == "403 not_yours"
    }

    expect decline_top_up(3, "colin").status() == 404
    expect decline_top_up(1, "colin", code: "L-9").status() == 404
    expect refusal(sign_top_up(2)) == "409 already_declined"
  })
}

test "a reason has 1 to 200 bytes, and no space at either end" with scenarios {
  with_released_lot(() => {
    _ = propose_top_up(`"Blue":100`)
    longest = "é".repeat(100)
    for reason in [" ", " no", "no ", "no\n", "\u{a0}no", "{longest}x"] {
      expect decline_top_up(1, reason: reason).status() == 400
    }

    for body in [`{}`, `{"reason":null}`, `{"reason":"no","by":"sam"}`] {
      expect person("sue").post("/lots/L-1/top-ups/1/decline", body).status() == 400
    }

    expect decline_top_up(1, reason: longest).text_at("declined.reason") == longest
  })
}

test "of a sign-off and a decline at the same time, just one goes through" with scenarios {
  with_released_lot(() => {
    _ = propose_top_up(`"Blue":100`)
    (signed, declined) = simulate(only: [], () => {
      tasks.all(() => sign_top_up(1), () => decline_top_up(1, "sam"))
    })

    kept = read_lot().json_at("top_ups.0")
    if signed.status() == 200 {
      expect refusal(declined) == "409 already_signed" and kept == signed.body
    } else {
      expect refusal(signed) == "409 already_declined"
      expect declined.status() == 200 and kept == declined.body
    }
  })
}

test "a decline frees one of a lot's 100 places, until it has 200 top-ups in all" with scenarios {
  with_released_lot(() => {
    for grams in 1..=100 {
      expect propose_top_up("\"Blue\":{grams}").int_at("number") == grams
    }

    expect refusal(propose_top_up(`"Blue":101`)) == "409 too_many_top_ups"
    expect decline_top_up(7).status() == 200
    expect propose_top_up(`"Blue":101`).int_at("number") == 101
    expect refusal(propose_top_up(`"Blue":102`)) == "409 too_many_top_ups"

    for number in 1..=101 {
      if number != 7 { expect decline_top_up(number).status() == 200 }
    }

    for grams in 1..=99 {
      expect propose_top_up("\"Blue\":{grams}").int_at("number") == 101 + grams
    }

    expect refusal(propose_top_up(`"Blue":100`)) == "409 too_many_top_ups"
    expect sign_top_up(200).status() == 200
    expect read_lot().json_at("topped_up_grams") == "99.000000"
  })
}

test "proposals that can never be signed count toward a lot's 100 until they're declined"
    with scenarios {
  with_released_lot(() => {
    for grams in 200..300 { expect propose_top_up("\"Blue\":{grams}").status() == 201 }
    expect sign_top_up(1).status() == 200
    expect sign_top_up(2).json_at("room_grams") == "100.000000"
    expect refusal(propose_top_up(`"Blue":50`)) == "409 too_many_top_ups"
    expect decline_top_up(2).status() == 200 and propose_top_up(`"Blue":50`).status() == 201
  })
}
