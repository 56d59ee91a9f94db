// Scenes about cancelling a lot, in lot_routes.stet.
import tasks
import server/scenarios
import ./dyehouse {
  cancel_lot, correct_lot, decline_top_up, deeper_navy, draft_recipe, enter_lot, finish_lot,
  list_codes, navy, person, propose_top_up, read_lot, refusal, release_lot, relist, revise_navy,
  sign_top_up, with_drafted_lot, with_released_lot,
}

test "a cancelled lot is finished, waits for nobody, and is otherwise as it was" with scenarios {
  with_drafted_lot(() => {
    expect list_codes("waiting=true") == ["L-1"]
    drafted = read_lot()

    scenarios.wait(3h)
    lot = cancel_lot()
    expect lot.status() == 200 and lot.text_at("status") == "finished"
    expect lot.text_at("finished.by") == "sue" and lot.is_time_near("finished.at", 0s)
    expect lot.text_at("finished.outcome") == "cancelled" and lot.int_at("version") == 2
    expect lot.json_at("recipe.dyes") == `{"Blue":2000.000000,"Red":500.000000}`
    expect not lot.contains("released") and not lot.contains("bath_grams")
    expect lot.body.replace(`"finished":` + lot.json_at("finished") + ",", "")
      == drafted.body.replace(`"status":"drafted"`, `"status":"finished"`)

    if each(false, true) { scenarios.start([]) }
    expect read_lot().body == lot.body
    for filter in ["waiting=true", "status=drafted"] { expect list_codes(filter).is_empty() }
    for filter in ["status=finished", "waiting=false", "status=finished&waiting=false"] {
      expect list_codes(filter) == ["L-1"]
      expect person("cora").get("/lots?{filter}").text_at("lots.0.outcome") == "cancelled"
    }
  })
}

test "a cancelled lot keeps the targets and cap that it last showed" with scenarios {
  with_drafted_lot(() => {
    expect revise_navy(deeper_navy).int_at("revision") == 2
    lot = cancel_lot()
    expect lot.int_at("shade_revision") == 2 and lot.json_at("cap_grams") == "1000.000000"
    expect lot.json_at("targets.Blue.grams") == "3000.000000"

    expect revise_navy(navy, 2).int_at("revision") == 3
    if each(false, true) { scenarios.start([]) }
    expect read_lot().body == lot.body
  })
}

test "a lot with no draft can be cancelled, and its code stays taken" with scenarios {
  with_drafted_lot(() => {
    expect enter_lot("L-2", kg: "50", by: "colin").status() == 201
    lot = cancel_lot("sam", "L-2")
    expect lot.status() == 200 and lot.int_at("version") == 1 and not lot.contains("recipe")
    expect list_codes("status=entered").is_empty() and list_codes("status=finished") == ["L-2"]

    expect refusal(release_lot(1, "sam", code: "L-2")) == "409 lot_finished"
    expect refusal(enter_lot("L-2", kg: "50", by: "colin")) == "409 lot_exists"
  })
}

test "a supervisor may cancel her own draft, which needn't match" with scenarios {
  with_drafted_lot(() => {
    expect draft_recipe(`{"dyes":{"Blue":9000}}`).status() == 200
    relist("cora", :supervisor)
    lot = cancel_lot("cora")
    expect lot.status() == 200 and lot.int_at("version") == 3
  })
}

test "a cancel needs a supervisor, a lot and 0 grams" with scenarios {
  with_drafted_lot(() => {
    expect refusal(cancel_lot("cora")) == "403 wrong_role"
    expect cancel_lot(code: "L-9").status() == 404
    expect person("sue").post("/lots/L-1/finish", `{"outcome":"cancelled"}`).status() == 400
    for grams in ["5", "0.000001", "-0.000001"] {
      expect refusal(finish_lot("cancelled", grams)) == "409 lot_changed"
    }

    expect refusal(finish_lot(each("passed", "failed"), "0")) == "409 not_released"
    expect read_lot().text_at("status") == "drafted"
  })
}

test "a cancelled lot takes no further step" with scenarios {
  with_drafted_lot(() => {
    lot = cancel_lot()
    for reply in [
      correct_lot(kg: "90"),
      draft_recipe(`{"dyes":{"Blue":2010,"Red":500}}`),
      propose_top_up(`"Blue":10`),
      release_lot(2, "sam"),
      release_lot(1, "sam", shade_revision: 2),
      cancel_lot("sam"),
      finish_lot("cancelled", "5", "sam"),
      finish_lot("passed", "0", "sam"),
    ] {
      expect refusal(reply) == "409 lot_finished"
    }

    expect sign_top_up(1, "sam").status() == 404 and decline_top_up(1).status() == 404
    expect refusal(cancel_lot("cora")) == "403 wrong_role"
    expect refusal(correct_lot(kg: "90", shade: "INK")) == "422 unknown_shade"
    expect read_lot().body == lot.body
  })
}

test "a released lot can't be cancelled" with scenarios {
  with_released_lot(() => {
    for grams in ["0", "5"] {
      expect refusal(finish_lot("cancelled", grams, "sam")) == "409 already_released"
    }

    lot = finish_lot("failed", "0", "sam")
    expect lot.json_at("bath_grams") == `{"Blue":2000.000000,"Red":500.000000}`
    expect refusal(cancel_lot()) == "409 lot_finished"
    expect refusal(draft_recipe()) == "409 already_released"
  })
}

test "of a release and a cancel at the same time, just one goes through" with scenarios {
  with_drafted_lot(() => {
    (released, cancelled) =
      simulate(only: [], () => { tasks.all(() => release_lot(2), () => cancel_lot("sam")) })

    lot = read_lot()
    if released.status() == 200 {
      expect refusal(cancelled) == "409 already_released" and lot.text_at("status") == "released"
    } else {
      expect refusal(released) == "409 lot_finished"
      expect cancelled.status() == 200 and lot.body == cancelled.body
      expect not lot.contains("released")
    }
  })
}
