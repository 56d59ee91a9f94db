// Scenes about declining a top-up, in top_up_routes.stet.
import tasks
import server/scenarios { Reply }
import ./dyehouse {
  decline_top_up, finish_lot, person, propose_top_up, read_lot, refusal, relist, sign_top_up,
  with_released_lot,
}

test "a colorist takes back a slip, and only the dose that she meant goes in" with scenarios {
  with_released_lot(() => {
    expect propose_top_up(`"Blue":200`).text_at("status") == "waiting"
    expect propose_top_up(`"Blue":20`).int_at("number") == 2
    expect refusal(decline_top_up(1, "colin")) == "403 not_yours"
    expect decline_top_up(1, "cora", "").status() == 400

    scenarios.wait(3h)
    declined = decline_top_up(1, "cora", "meant 20")
    expect declined.status() == 200 and declined.text_at("status") == "declined"
    expect declined.text_at("declined.by") == "cora" and declined.is_time_near("declined.at", 0s)
    expect declined.text_at("declined.reason") == "meant 20"

    expect refusal(sign_top_up(1, "sam")) == "409 already_declined"
    expect refusal(decline_top_up(1, "sam")) == "409 already_declined"
    expect sign_top_up(2).text_at("status") == "signed"
    expect refusal(decline_top_up(2)) == "409 already_signed"
    for number in [3, 0, -1, Int.min_value()] { expect decline_top_up(number).status() == 404 }

    lot = read_lot()
    expect lot.json_at("top_ups.0") == declined.body
    expect lot.json_at("topped_up_grams") == "20.000000"
    expect lot.json_at("bath_grams") == `{"Blue":2020.000000,"Red":500.000000}`
  })
}

test "a declined top-up can be proposed again, and a supervisor may decline her own"
    with scenarios {
  with_released_lot(() => {
    expect propose_top_up(`"Blue":100`).int_at("number") == 1 and decline_top_up(1).status() == 200
    expect propose_top_up(`"Blue":100`).int_at("number") == 2
    repeat = propose_top_up(`"Blue":100`)
    expect refusal(repeat) == "409 already_proposed" and repeat.int_at("number") == 2
    expect person("sam").get("/lots").int_at("lots.0.unsigned_top_ups") == 1

    relist("cora", :supervisor, "Cora")
    expect refusal(sign_top_up(1, "cora")) == "409 already_declined"
    expect refusal(sign_top_up(2, "cora")) == "409 own_work"
    expect decline_top_up(2, "cora").text_at("declined.by") == "Cora"
    expect finish_lot("passed", "0", "cora").status() == 200
  })
}

test "not_yours comes after a 404 and before a 409, and already_declined before over_cap"
    with scenarios {
  with_released_lot(() => {
    for dyes in [`"Blue":200`, `"Red":200`] { _ = propose_top_up(dyes) }
    expect sign_top_up(1).status() == 200 and decline_top_up(2).status() == 200
    for number in 1..=2 {
      expect refusal(decline_top_up(number, "colin")) == "403 not_yours"
    }

    expect decline_top_up(3, "colin").status() == 404
    expect decline_top_up(1, "colin", code: "L-9").status() == 404
    expect refusal(sign_top_up(2)) == "409 already_declined"
  })
}

test "a reason has 1 to 200 bytes, and no space at either end" with scenarios {
  with_released_lot(() => {
    _ = propose_top_up(`"Blue":100`)
    longest = "é".repeat(100)
    for reason in [" ", " no", "no ", "no\n", "\u{a0}no", "{longest}x"] {
      expect decline_top_up(1, reason: reason).status() == 400
    }

    for body in [`{}`, `{"reason":null}`, `{"reason":"no","by":"sam"}`] {
      expect person("sue").post("/lots/L-1/top-ups/1/decline", body).status() == 400
    }

    expect decline_top_up(1, reason: longest).text_at("declined.reason") == longest
  })
}

test "of a sign-off and a decline at the same time, just one goes through" with scenarios {
  with_released_lot(() => {
    _ = propose_top_up(`"Blue":100`)
    (signed, declined) = simulate(only: [], () => {
      tasks.all(() => sign_top_up(1), () => decline_top_up(1, "sam"))
    })

    kept = read_lot().json_at("top_ups.0")
    if signed.status() == 200 {
      expect refusal(declined) == "409 already_signed" and kept == signed.body
    } else {
      expect refusal(signed) == "409 already_declined"
      expect declined.status() == 200 and kept == declined.body
    }
  })
}

test "a decline frees one of a lot's 100 places, until it has 200 top-ups in all" with scenarios {
  with_released_lot(() => {
    for grams in 1..=100 {
      expect propose_top_up("\"Blue\":{grams}").int_at("number") == grams
    }

    expect refusal(propose_top_up(`"Blue":101`)) == "409 too_many_top_ups"
    expect decline_top_up(7).status() == 200
    expect propose_top_up(`"Blue":101`).int_at("number") == 101
    expect refusal(propose_top_up(`"Blue":102`)) == "409 too_many_top_ups"

    for number in 1..=101 {
      if number != 7 { expect decline_top_up(number).status() == 200 }
    }

    for grams in 1..=99 {
      expect propose_top_up("\"Blue\":{grams}").int_at("number") == 101 + grams
    }

    expect refusal(propose_top_up(`"Blue":100`)) == "409 too_many_top_ups"
    expect sign_top_up(200).status() == 200
    expect read_lot().json_at("topped_up_grams") == "99.000000"
  })
}
