// Scenes about finishing a lot, in lot_routes.stet.
import tasks
import server/scenarios
import ./dyehouse {
  correct_lot, decline_top_up, deeper_navy, draft_recipe, enter_lot, finish_lot, person,
  propose_top_up, read_lot, refusal, release_lot, relist, revise_navy, sign_top_up,
  with_released_lot,
}

test "a lot is finished at the total that was read, and then never changes" with scenarios {
  with_released_lot(() => {
    released = read_lot().json_at("released")
    _ = propose_top_up(`"Blue":160,"Red":40`)
    _ = propose_top_up(`"Red":30`, "colin")
    signed = sign_top_up(1, "sam")
    for grams in ["0", "199.999999", "200.000001", "230", "-200"] {
      expect refusal(finish_lot("passed", grams)) == "409 lot_changed"
    }

    expect read_lot().text_at("top_ups.1.status") == "waiting"

    scenarios.wait(3h)
    lot = finish_lot("passed", "200.0")
    expect lot.status() == 200 and lot.text_at("status") == "finished"
    expect lot.text_at("finished.by") == "sue" and lot.is_time_near("finished.at", 0s)
    expect lot.text_at("finished.outcome") == "passed"
    expect lot.int_at("version") == 2 and lot.json_at("released") == released
    expect lot.json_at("bath_grams") == `{"Blue":2160.000000,"Red":540.000000}`
    expect lot.json_at("top_ups.0") == signed.body and lot.text_at("top_ups.1.status") == "declined"
    expect lot.text_at("top_ups.1.declined.by") == "sue"
    expect lot.text_at("top_ups.1.declined.at") == lot.text_at("finished.at")
    expect lot.text_at("top_ups.1.declined.reason") == "lot finished"

    for reply in [
      sign_top_up(1, "sam"),
      sign_top_up(2, "sam"),
      finish_lot("failed", "200", "sam"),
      finish_lot("failed", "0", "sam"),
      decline_top_up(1),
      decline_top_up(2, "colin"),
      propose_top_up(`"Green":1`),
      propose_top_up(`"Blue":301`),
    ] {
      expect refusal(reply) == "409 lot_finished"
    }

    for reply in [draft_recipe(), correct_lot(kg: "200"), release_lot(2)] {
      expect refusal(reply) == "409 already_released"
    }

    expect refusal(decline_top_up(2, "cora")) == "403 not_yours"
    expect sign_top_up(3).status() == 404 and decline_top_up(3).status() == 404

    expect revise_navy(deeper_navy, by: "sam").status() == 200
    scenarios.start([])
    expect read_lot().body == lot.body
  })
}

test "a finish needs a supervisor, both fields and a released lot" with scenarios {
  with_released_lot(() => {
    expect refusal(finish_lot("passed", "0", "cora")) == "403 wrong_role"
    expect finish_lot("ok", "0").status() == 400
    for body in [
      `{"outcome":"passed"}`,
      `{"topped_up_grams":0}`,
      `{"outcome":"passed","topped_up_grams":null}`,
    ] {
      expect person("sue").post("/lots/L-1/finish", body).status() == 400
    }

    expect finish_lot("failed", "5", code: "L-2").status() == 404
    expect not enter_lot("L-2").contains("bath_grams")
    drafted = draft_recipe(code: "L-2")
    expect drafted.status() == 200 and not drafted.contains("bath_grams")
    expect refusal(finish_lot("failed", "5", code: "L-2")) == "409 not_released"

    expect finish_lot("failed", "0").status() == 200
    listed = person("sue").get("/lots")
    expect listed.text_at("lots.0.outcome") == "failed"
    expect not listed.json_at("lots.1").contains("outcome")
  })
}

test "a supervisor may finish her own work, and an earlier decline keeps its reason"
    with scenarios {
  with_released_lot(() => {
    for dyes in [`"Blue":100`, `"Red":100`] { _ = propose_top_up(dyes) }
    declined = decline_top_up(1)
    relist("cora", :supervisor, "Cora")
    lot = finish_lot("passed", "0", "cora")
    expect lot.text_at("finished.by") == "Cora" and lot.json_at("top_ups.0") == declined.body
  })
}

test "of a sign-off and a finish at the same time, just one goes through" with scenarios {
  with_released_lot(() => {
    _ = propose_top_up(`"Blue":100`)
    (signed, finished) = simulate(only: [], () => {
      tasks.all(() => sign_top_up(1), () => finish_lot("passed", "0", "sam"))
    })

    lot = read_lot()
    if signed.status() == 200 {
      expect refusal(finished) == "409 lot_changed" and lot.text_at("status") == "released"
    } else {
      expect refusal(signed) == "409 lot_finished"
      expect finished.status() == 200 and lot.body == finished.body
      expect lot.json_at("bath_grams.Blue") == "2000.000000"
    }
  })
}

test "a proposal at the same time as a finish isn't left waiting" with scenarios {
  with_released_lot(() => {
    (proposed, finished) = simulate(only: [], () => {
      tasks.all(() => propose_top_up(`"Blue":100`), () => finish_lot("passed", "0"))
    })

    expect finished.status() == 200 and read_lot().body == finished.body
    if proposed.status() == 201 {
      expect finished.text_at("top_ups.0.status") == "declined"
    } else {
      expect refusal(proposed) == "409 lot_finished" and finished.int_at("top_ups.size") == 0
    }
  })
}
