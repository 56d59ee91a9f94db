import tasks
import server/scenarios
import ./dyehouse {
  approve_navy, cancel_lot, correct_lot, decline_top_up, deeper_navy, draft_recipe, enter_lot,
  finish_lot, good_recipe, list_codes, navy, person, propose_top_up, read_lot, refusal, release_lot,
  relist, revise_latest, revise_navy, sign_top_up, with_drafted_lot, with_released_lot, with_server,
}

// Entering, correcting and drafting a lot.

test "a new lot shows what its shade comes to for its weight" with scenarios {
  with_server(() => {
    expect refusal(enter_lot()) == "422 unknown_shade"
    _ = approve_navy()
    lot = enter_lot()
    expect lot.status() == 201 and lot.text_at("status") == "entered"
    expect lot.text_at("entered.by") == "cora" and read_lot().body == lot.body
    expect lot.json_at("targets.Red")
      == `{"grams":500.000000,"min_grams":475.000000,"max_grams":525.000000}`
    expect refusal(enter_lot()) == "409 lot_exists"

    _ = revise_navy(deeper_navy)
    expect read_lot().json_at("targets.Blue.grams") == "3000.000000"
  })
}

test "a colorist replaces a draft, and corrects a lot" with scenarios {
  with_server(() => {
    _ = approve_navy()
    expect draft_recipe().status() == 404
    _ = enter_lot()
    expect draft_recipe().text_at("status") == "drafted"

    redrafted = draft_recipe(`{"dyes":{"Gold":1.5}}`, "colin")
    expect redrafted.json_at("recipe.dyes") == `{"Gold":1.500000}`
    expect redrafted.text_at("recipe.drafted.by") == "colin" and redrafted.int_at("version") == 3

    expect refusal(correct_lot(kg: "50", shade: "INK", by: "colin")) == "422 unknown_shade"
    corrected = correct_lot(kg: "50", by: "colin")
    expect corrected.json_at("targets.Blue.grams") == "1000.000000"
    expect corrected.int_at("version") == 4 and read_lot().body == corrected.body
  })
}

test "a lot that's corrected to another shade keeps its draft, and is held to that shade"
    with scenarios {
  with_drafted_lot(() => {
    teal =
      `{"dyes":{"Blue":{"percent_of_fabric":1,"tolerance_percent":2}},"cap_percent_of_fabric":0.5}`
    expect person("sam").put("/shades/TEAL", teal).status() == 201
    drafted = read_lot().json_at("recipe")

    lot = correct_lot(kg: "200", shade: "TEAL", by: "colin")
    expect lot.int_at("version") == 3 and lot.text_at("entered.by") == "colin"
    expect lot.json_at("recipe") == drafted and lot.text_at("shade_approved.by") == "sam"
    expect lot.json_at("cap_grams") == "1000.000000"

    refused = release_lot(3)
    expect refusal(refused) == "409 recipe_mismatch"
    expect refused.json_at("dyes") == `{"Red":{"problem":"extra","grams":500.000000}}`
  })
}

test "weights that make no sense are refused" with scenarios {
  with_server(() => {
    _ = approve_navy()
    before = enter_lot().body
    for weight in ["0", "-1", "0.0001", "100000.001", "1e30"] {
      expect correct_lot(kg: weight).status() == 400
    }

    for weight in ["0", "-1", "0.0000001", "200000001"] {
      expect draft_recipe(good_recipe.replace("500", weight)).status() == 400
    }

    expect draft_recipe(`{"dyes":{"Blue":1000,"Blue":1000}}`).status() == 400
    expect draft_recipe(`{"dyes":{}}`).status() == 400
    expect read_lot().body == before
  })
}

test "a lot's code has 1 to 40 characters, and none in lower case" with scenarios {
  with_drafted_lot(() => {
    expect enter_lot("A".repeat(40)).status() == 201
    for code in ["A".repeat(41), "l-2", ""] { expect enter_lot(code).status() == 400 }
    expect read_lot("l-1").status() == 404
  })
}

fn a_gram_of_each(dyes: [Text]) -> Text {
  `{"dyes":{` + dyes.map(dye => "\"{dye}\":1").join(",") + `}}`
}

test "a draft has up to 32 dyes, with up to 80 bytes in a name" with scenarios {
  with_drafted_lot(() => {
    (dyes, longest) = (List.filled_by(33, at => "Dye {at}"), "é".repeat(40))
    expect draft_recipe(a_gram_of_each(dyes[..32])).status() == 200
    expect draft_recipe(a_gram_of_each([longest])).status() == 200
    expect draft_recipe(a_gram_of_each(dyes)).status() == 400
    expect draft_recipe(a_gram_of_each(["{longest}x"])).status() == 400
    expect read_lot().int_at("version") == 4
  })
}

test "a dye that's given twice is refused, however it's escaped" with scenarios {
  with_drafted_lot(() => {
    expect draft_recipe(`{"dyes":{"Blue":9000,"\u0042lue":2000,"Red":500}}`).status() == 400
  })
}

// Releasing a lot.

test "a supervisor releases a recipe that matches, once" with scenarios {
  with_drafted_lot(() => {
    expect refusal(release_lot(2, "cora")) == "403 wrong_role"
    released = release_lot(2)
    expect released.text_at("status") == "released" and released.text_at("released.by") == "sue"
    expect refusal(release_lot(2, "sam")) == "409 already_released"
    expect read_lot().body == released.body
  })
}

test "a lot without a recipe isn't released" with scenarios {
  with_server(() => {
    expect release_lot(1).status() == 404
    _ = approve_navy()
    _ = enter_lot()
    expect refusal(release_lot(1)) == "409 no_recipe"
  })
}

test "a refused release names every dye at fault" with scenarios {
  with_drafted_lot(() => {
    drafted = draft_recipe(`{"dyes":{"Blue":2040.000001,"Gold":5}}`)
    refused = release_lot(3)
    expect refusal(refused) == "409 recipe_mismatch"
    expect refused.text_at("message")
      == "Blue is outside tolerance; Red is missing; Gold isn't in the shade"
    expect refused.text_at("dyes.Blue.problem") == "outside_tolerance"
    expect refused.json_at("dyes.Blue.grams") == "2040.000001"
    expect refused.json_at("dyes.Blue.target.max_grams") == "2040.000000"
    expect refused.text_at("dyes.Red.problem") == "missing"
    expect refused.json_at("dyes.Gold") == `{"problem":"extra","grams":5.000000}`
    expect read_lot().body == drafted.body
  })
}

test "a draft is judged by the shade and the weight at its release" with scenarios {
  with_drafted_lot(() => {
    _ = correct_lot(kg: "103")
    expect release_lot(3).text_at("message") == "Blue is outside tolerance"

    _ = revise_navy(deeper_navy)
    expect release_lot(3, shade_revision: 2).text_at("message")
      == "Blue is outside tolerance; Red isn't in the shade"
    _ = draft_recipe(`{"dyes":{"Blue":3090}}`)
    expect release_lot(4, shade_revision: 2).int_at("shade_revision") == 2
  })
}

test "a released lot stays as it was, even if its shade is revised" with scenarios {
  with_drafted_lot(() => {
    released = release_lot(2)
    expect revise_navy(deeper_navy).status() == 200
    expect refusal(draft_recipe(`{"dyes":{"Blue":3000}}`)) == "409 already_released"
    expect refusal(correct_lot(kg: "200")) == "409 already_released"
    expect refusal(enter_lot()) == "409 lot_exists"
    expect read_lot().body == released.body
  })
}

test "a supervisor can't release a draft that they haven't read" with scenarios {
  with_drafted_lot(() => {
    _ = draft_recipe(good_recipe.replace("2000", "2001"))
    expect refusal(release_lot(2)) == "409 lot_changed"
    expect release_lot(3).status() == 200
  })
}

test "of a release and a new draft at the same time, just one goes through" with scenarios {
  with_drafted_lot(() => {
    (released, redrafted) = simulate(only: [], () => {
      tasks.all(() => release_lot(2), () => draft_recipe(good_recipe.replace("2000", "2001")))
    })

    if released.status() == 200 {
      expect refusal(redrafted) == "409 already_released" and read_lot().body == released.body
      expect released.json_at("recipe.dyes.Blue") == "2000.000000"
    } else {
      expect refusal(released) == "409 lot_changed" and read_lot().body == redrafted.body
    }
  })
}

test "a release at the same time as a revision is judged by one shade, and keeps it"
    with scenarios {
  with_drafted_lot(() => {
    (released, revised) = simulate(only: [], () => {
      tasks.all(() => release_lot(2), () => revise_navy(deeper_navy))
    })

    expect revised.status() == 200
    lot = read_lot()
    if released.status() == 200 {
      expect lot.body == released.body and lot.json_at("cap_grams") == "300.000000"
      expect lot.int_at("shade_revision") == 1
    } else {
      expect refusal(released) == "409 shade_changed"
      expect lot.text_at("status") == "drafted" and lot.int_at("shade_revision") == 2
    }
  })
}

test "a request can't say who signed it" with scenarios {
  with_drafted_lot(() => {
    before = read_lot().body
    forged = `{"by":"sam","at":"2020-01-01T00:00:00Z"}`
    expect person("sue")
        .post("/lots/L-1/release", `{"version":2,"shade_revision":1,"released":` + forged + "}")
        .status()
      == 400
    expect draft_recipe(`{"dyes":{"Blue":1},"drafted":` + forged + "}").status() == 400
    expect read_lot().body == before

    scenarios.wait(3h)
    expect release_lot(2).is_time_near("released.at", 0s)
  })
}

test "a lot isn't released under a cap that its supervisor hasn't read" with scenarios {
  with_drafted_lot(() => {
    expect read_lot().json_at("cap_grams") == "300.000000"
    expect revise_navy(navy.replace("0.3", "30"), by: "sam").status() == 200

    refused = release_lot(2)
    expect refusal(refused) == "409 shade_changed"
    expect refused.text_at("message").ends_with("read the lot again")
    expect refusal(release_lot(2, shade_revision: 3)) == "409 shade_changed"
    expect read_lot().text_at("status") == "drafted" and read_lot().int_at("version") == 2

    expect release_lot(2, shade_revision: 2).json_at("cap_grams") == "30000.000000"
  })
}

test "a release is refused for its version, then for its revision, then for its dyes"
    with scenarios {
  with_drafted_lot(() => {
    expect revise_navy(navy.replace(`fabric":2`, `fabric":3`)).status() == 200
    expect refusal(release_lot(1)) == "409 lot_changed"
    expect refusal(release_lot(2)) == "409 shade_changed"

    refused = release_lot(2, shade_revision: 2)
    expect refusal(refused) == "409 recipe_mismatch"
    expect refused.text_at("message") == "Blue is outside tolerance" and not refused.contains("Red")
  })
}

test "a release has to say which version and which revision were read" with scenarios {
  with_drafted_lot(() => {
    for seen in [`{"version":2}`, `{"shade_revision":1}`, `{"version":2,"shade_revision":null}`] {
      expect person("sue").post("/lots/L-1/release", seen).status() == 400
    }

    expect read_lot().text_at("status") == "drafted"
  })
}

// Each of these leaves the draft a match, so nothing else stands in the way of a release.
type Event =
  | revise_cap
  | revise_tolerance
  | approve_unchanged
  | revise_ink
  | move_to_ink
  | reweigh
  | redraft
  | read_again

type Events = List<Event> where it.size <= 6

test "a lot is released only if it's still just as its supervisor read it" (events: Events)
    with scenarios {
  with_drafted_lot(() => {
    expect person("sam").put("/shades/INK", navy.replace("0.3", "5")).status() == 201
    var seen = read_lot()
    for event in events {
      reply = match event {
        :revise_cap => revise_latest("NAVY", navy.replace("0.3", "30"))
        :revise_tolerance => revise_latest("NAVY", navy.replace(":5}", ":50}"))
        :approve_unchanged => revise_latest("NAVY", navy)
        :revise_ink => revise_latest("INK", navy.replace("0.3", "7"))
        :move_to_ink => correct_lot(shade: "INK", by: "colin")
        :reweigh => correct_lot(kg: "101", by: "colin")
        :redraft => draft_recipe(good_recipe.replace("2000", "2001"))
        :read_again => read_lot()
      }

      expect reply.status() == 200
      if event is :read_again { seen = reply }
    }

    before = read_lot()
    released = release_lot(seen.int_at("version"), shade_revision: seen.int_at("shade_revision"))
    if before.body == seen.body {
      for field in ["shade", "shade_revision", "fabric_kg", "targets", "recipe", "cap_grams"] {
        expect released.json_at(field) == seen.json_at(field)
      }
    } else {
      expect released.status() == 409 and read_lot().body == before.body
    }
  })
}

test "a colorist who is promoted can't release a lot while it bears her name" with scenarios {
  with_drafted_lot(() => {
    relist("cora", :supervisor, "Cora")
    expect refusal(release_lot(2, "cora")) == "409 own_work"

    expect draft_recipe(by: "colin").status() == 200
    expect refusal(release_lot(3, "cora")) == "409 own_work"

    expect correct_lot(by: "colin").status() == 200
    expect release_lot(4, "cora").text_at("released.by") == "Cora"
  })
}

test "nor can she release her own draft for a lot that another has corrected" with scenarios {
  with_drafted_lot(() => {
    expect correct_lot(by: "colin").status() == 200
    relist("cora", :supervisor)
    expect refusal(release_lot(3, "cora")) == "409 own_work"
    expect release_lot(3).status() == 200
  })
}

test "a release is refused as one's own work only where nothing else is wrong" with scenarios {
  with_drafted_lot(() => {
    relist("cora", :supervisor)
    expect refusal(release_lot(1, "cora")) == "409 lot_changed"
    expect revise_navy(deeper_navy).status() == 200
    expect refusal(release_lot(2, "cora")) == "409 shade_changed"
    expect refusal(release_lot(2, "cora", shade_revision: 2)) == "409 recipe_mismatch"

    expect revise_navy(navy, 2).status() == 200
      and release_lot(2, shade_revision: 3).status() == 200
    expect refusal(release_lot(2, "cora", shade_revision: 3)) == "409 already_released"
  })
}

test "a lot shows who approved the revision that it's held to" with scenarios {
  with_drafted_lot(() => {
    expect read_lot().text_at("shade_approved.by") == "sue"

    scenarios.wait(1h)
    wide = revise_navy(navy.replace(`tolerance_percent":2`, `tolerance_percent":100`), 1, "sam")
    _ = draft_recipe(`{"dyes":{"Blue":3900,"Red":500}}`)
    expect release_lot(3, "sam", shade_revision: 2).status() == 200
    for code in ["L-2", "L-3"] { expect enter_lot(code).status() == 201 }
    expect cancel_lot(code: "L-2").status() == 200

    scenarios.wait(1h)
    put_back = revise_navy(navy, 2)
    if each(false, true) { scenarios.start([]) }
    for (code, shade) in [("L-1", wide), ("L-2", wide), ("L-3", put_back)] {
      lot = read_lot(code)
      expect lot.int_at("shade_revision") == shade.int_at("revision")
      expect lot.json_at("shade_approved") == shade.json_at("approved")
    }

    expect not person("colin").get("/lots").contains("approved")
  })
}

// Finishing a lot as passed or failed.

test "a lot is finished at the total that was read, and then never changes" with scenarios {
  with_released_lot(() => {
    released = read_lot().json_at("released")
    _ = propose_top_up(`"Blue":160,"Red":40`)
    _ = propose_top_up(`"Red":30`, "colin")
    signed = sign_top_up(1, "sam")
    for grams in ["0", "199.999999", "200.000001", "230", "-200"] {
      expect refusal(finish_lot("passed", grams)) == "409 lot_changed"
    }

    expect read_lot().text_at("top_ups.1.status") == "waiting"

    scenarios.wait(3h)
    lot = finish_lot("passed", "200.0")
    expect lot.status() == 200 and lot.text_at("status") == "finished"
    expect lot.text_at("finished.by") == "sue" and lot.is_time_near("finished.at", 0s)
    expect lot.text_at("finished.outcome") == "passed"
    expect lot.int_at("version") == 2 and lot.json_at("released") == released
    expect lot.json_at("bath_grams") == `{"Blue":2160.000000,"Red":540.000000}`
    expect lot.json_at("top_ups.0") == signed.body and lot.text_at("top_ups.1.status") == "declined"
    expect lot.text_at("top_ups.1.declined.by") == "sue"
    expect lot.text_at("top_ups.1.declined.at") == lot.text_at("finished.at")
    expect lot.text_at("top_ups.1.declined.reason") == "lot finished"

    for reply in [
      sign_top_up(1, "sam"),
      sign_top_up(2, "sam"),
      finish_lot("failed", "200", "sam"),
      finish_lot("failed", "0", "sam"),
      decline_top_up(1),
      decline_top_up(2, "colin"),
      propose_top_up(`"Green":1`),
      propose_top_up(`"Blue":301`),
    ] {
      expect refusal(reply) == "409 lot_finished"
    }

    for reply in [draft_recipe(), correct_lot(kg: "200"), release_lot(2)] {
      expect refusal(reply) == "409 already_released"
    }

    expect refusal(decline_top_up(2, "cora")) == "403 not_yours"
    expect sign_top_up(3).status() == 404 and decline_top_up(3).status() == 404

    expect revise_navy(deeper_navy, by: "sam").status() == 200
    scenarios.start([])
    expect read_lot().body == lot.body
  })
}

test "a finish needs a supervisor, both fields and a released lot" with scenarios {
  with_released_lot(() => {
    expect refusal(finish_lot("passed", "0", "cora")) == "403 wrong_role"
    expect finish_lot("ok", "0").status() == 400
    for body in [
      `{"outcome":"passed"}`,
      `{"topped_up_grams":0}`,
      `{"outcome":"passed","topped_up_grams":null}`,
    ] {
      expect person("sue").post("/lots/L-1/finish", body).status() == 400
    }

    expect finish_lot("failed", "5", code: "L-2").status() == 404
    expect not enter_lot("L-2").contains("bath_grams")
    drafted = draft_recipe(code: "L-2")
    expect drafted.status() == 200 and not drafted.contains("bath_grams")
    expect refusal(finish_lot("failed", "5", code: "L-2")) == "409 not_released"

    expect finish_lot("failed", "0").status() == 200
    listed = person("sue").get("/lots")
    expect listed.text_at("lots.0.outcome") == "failed"
    expect not listed.json_at("lots.1").contains("outcome")
  })
}

test "a supervisor may finish her own work, and an earlier decline keeps its reason"
    with scenarios {
  with_released_lot(() => {
    for dyes in [`"Blue":100`, `"Red":100`] { _ = propose_top_up(dyes) }
    declined = decline_top_up(1)
    relist("cora", :supervisor, "Cora")
    lot = finish_lot("passed", "0", "cora")
    expect lot.text_at("finished.by") == "Cora" and lot.json_at("top_ups.0") == declined.body
  })
}

test "of a sign-off and a finish at the same time, just one goes through" with scenarios {
  with_released_lot(() => {
    _ = propose_top_up(`"Blue":100`)
    (signed, finished) = simulate(only: [], () => {
      tasks.all(() => sign_top_up(1), () => finish_lot("passed", "0", "sam"))
    })

    lot = read_lot()
    if signed.status() == 200 {
      expect refusal(finished) == "409 lot_changed" and lot.text_at("status") == "released"
    } else {
      expect refusal(signed) == "409 lot_finished"
      expect finished.status() == 200 and lot.body == finished.body
      expect lot.json_at("bath_grams.Blue") == "2000.000000"
    }
  })
}

test "a proposal at the same time as a finish isn't left waiting" with scenarios {
  with_released_lot(() => {
    (proposed, finished) = simulate(only: [], () => {
      tasks.all(() => propose_top_up(`"Blue":100`), () => finish_lot("passed", "0"))
    })

    expect finished.status() == 200 and read_lot().body == finished.body
    if proposed.status() == 201 {
      expect finished.text_at("top_ups.0.status") == "declined"
    } else {
      expect refusal(proposed) == "409 lot_finished" and finished.int_at("top_ups.size") == 0
    }
  })
}

// Cancelling a lot.

test "a cancelled lot is finished, waits for nobody, and is otherwise as it was" with scenarios {
  with_drafted_lot(() => {
    expect list_codes("waiting=true") == ["L-1"]
    drafted = read_lot()

    scenarios.wait(3h)
    lot = cancel_lot()
    expect lot.status() == 200 and lot.text_at("status") == "finished"
    expect lot.text_at("finished.by") == "sue" and lot.is_time_near("finished.at", 0s)
    expect lot.text_at("finished.outcome") == "cancelled" and lot.int_at("version") == 2
    expect lot.json_at("recipe.dyes") == `{"Blue":2000.000000,"Red":500.000000}`
    expect not lot.contains("released") and not lot.contains("bath_grams")
    expect lot.body.replace(`"finished":` + lot.json_at("finished") + ",", "")
      == drafted.body.replace(`"status":"drafted"`, `"status":"finished"`)

    if each(false, true) { scenarios.start([]) }
    expect read_lot().body == lot.body
    for filter in ["waiting=true", "status=drafted"] { expect list_codes(filter).is_empty() }
    for filter in ["status=finished", "waiting=false", "status=finished&waiting=false"] {
      expect list_codes(filter) == ["L-1"]
      expect person("cora").get("/lots?{filter}").text_at("lots.0.outcome") == "cancelled"
    }
  })
}

test "a cancelled lot keeps the targets and cap that it last showed" with scenarios {
  with_drafted_lot(() => {
    expect revise_navy(deeper_navy).int_at("revision") == 2
    lot = cancel_lot()
    expect lot.int_at("shade_revision") == 2 and lot.json_at("cap_grams") == "1000.000000"
    expect lot.json_at("targets.Blue.grams") == "3000.000000"

    expect revise_navy(navy, 2).int_at("revision") == 3
    if each(false, true) { scenarios.start([]) }
    expect read_lot().body == lot.body
  })
}

test "a lot with no draft can be cancelled, and its code stays taken" with scenarios {
  with_drafted_lot(() => {
    expect enter_lot("L-2", kg: "50", by: "colin").status() == 201
    lot = cancel_lot("sam", "L-2")
    expect lot.status() == 200 and lot.int_at("version") == 1 and not lot.contains("recipe")
    expect list_codes("status=entered").is_empty() and list_codes("status=finished") == ["L-2"]

    expect refusal(release_lot(1, "sam", code: "L-2")) == "409 lot_finished"
    expect refusal(enter_lot("L-2", kg: "50", by: "colin")) == "409 lot_exists"
  })
}

test "a supervisor may cancel her own draft, which needn't match" with scenarios {
  with_drafted_lot(() => {
    expect draft_recipe(`{"dyes":{"Blue":9000}}`).status() == 200
    relist("cora", :supervisor)
    lot = cancel_lot("cora")
    expect lot.status() == 200 and lot.int_at("version") == 3
  })
}

test "a cancel needs a supervisor, a lot and 0 grams" with scenarios {
  with_drafted_lot(() => {
    expect refusal(cancel_lot("cora")) == "403 wrong_role"
    expect cancel_lot(code: "L-9").status() == 404
    expect person("sue").post("/lots/L-1/finish", `{"outcome":"cancelled"}`).status() == 400
    for grams in ["5", "0.000001", "-0.000001"] {
      expect refusal(finish_lot("cancelled", grams)) == "409 lot_changed"
    }

    expect refusal(finish_lot(each("passed", "failed"), "0")) == "409 not_released"
    expect read_lot().text_at("status") == "drafted"
  })
}

test "a cancelled lot takes no further step" with scenarios {
  with_drafted_lot(() => {
    lot = cancel_lot()
    for reply in [
      correct_lot(kg: "90"),
      draft_recipe(`{"dyes":{"Blue":2010,"Red":500}}`),
      propose_top_up(`"Blue":10`),
      release_lot(2, "sam"),
      release_lot(1, "sam", shade_revision: 2),
      cancel_lot("sam"),
      finish_lot("cancelled", "5", "sam"),
      finish_lot("passed", "0", "sam"),
    ] {
      expect refusal(reply) == "409 lot_finished"
    }

    expect sign_top_up(1, "sam").status() == 404 and decline_top_up(1).status() == 404
    expect refusal(cancel_lot("cora")) == "403 wrong_role"
    expect refusal(correct_lot(kg: "90", shade: "INK")) == "422 unknown_shade"
    expect read_lot().body == lot.body
  })
}

test "a released lot can't be cancelled" with scenarios {
  with_released_lot(() => {
    for grams in ["0", "5"] {
      expect refusal(finish_lot("cancelled", grams, "sam")) == "409 already_released"
    }

    lot = finish_lot("failed", "0", "sam")
    expect lot.json_at("bath_grams") == `{"Blue":2000.000000,"Red":500.000000}`
    expect refusal(cancel_lot()) == "409 lot_finished"
    expect refusal(draft_recipe()) == "409 already_released"
  })
}

test "of a release and a cancel at the same time, just one goes through" with scenarios {
  with_drafted_lot(() => {
    (released, cancelled) =
      simulate(only: [], () => { tasks.all(() => release_lot(2), () => cancel_lot("sam")) })

    lot = read_lot()
    if released.status() == 200 {
      expect refusal(cancelled) == "409 already_released" and lot.text_at("status") == "released"
    } else {
      expect refusal(released) == "409 lot_finished"
      expect cancelled.status() == 200 and lot.body == cancelled.body
      expect not lot.contains("released")
    }
  })
}
