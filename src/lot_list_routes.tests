import server/scenarios
import ./dyehouse {
  add_drafted_lot, add_released_lot, approve_navy, decline_top_up, draft_recipe, enter_lot,
  finish_lot, list_codes, person, propose_top_up, refusal, sign_top_up, with_drafted_lot,
  with_released_lot, with_server,
}

test "lots are listed by code, a page at a time" with scenarios {
  with_server(() => {
    _ = approve_navy()
    for code in ["L-3", "L-1", "L-2"] { _ = enter_lot(code) }
    _ = draft_recipe()

    first = person("sue").get("/lots?limit=2")
    expect first.text_at("lots.0.status") == "drafted" and first.text_at("lots.1.code") == "L-2"
    second = person("sue").get("/lots?from={first.text_at("next")}")
    expect second.int_at("lots.size") == 1 and second.text_at("lots.0.code") == "L-3"
  })
}

// L-1 has a waiting top-up, L-2 is only entered, L-3 is drafted, L-4 is released with one declined
// top-up, and L-5 is finished as failed.
fn with_five_lots(scene: fn()) {
  with_released_lot(() => {
    expect propose_top_up(`"Blue":100`).status() == 201
    for code in ["L-5", "L-4"] {
      add_released_lot(code)
      expect propose_top_up(`"Red":1`, code: code).status() == 201
    }

    add_drafted_lot("L-3")
    expect enter_lot("L-2").status() == 201
    expect decline_top_up(1, code: "L-4").status() == 200
    expect finish_lot("failed", "0", code: "L-5").status() == 200
    scene()
  })
}

test "a filtered list has every lot that fits, and no other" with scenarios {
  with_five_lots(() => {
    if each(false, true) { scenarios.start([]) }
    for (filter, codes) in [
      ("", "L-1 L-2 L-3 L-4 L-5"),
      ("waiting=true", "L-1 L-3"),
      ("waiting=false", "L-2 L-4 L-5"),
      ("status=entered", "L-2"),
      ("status=entered&waiting=true", ""),
      ("status=entered&waiting=false", "L-2"),
      ("status=drafted", "L-3"),
      ("status=drafted&waiting=true", "L-3"),
      ("status=drafted&waiting=false", ""),
      ("status=released", "L-1 L-4"),
      ("status=released&waiting=true", "L-1"),
      ("status=released&waiting=false", "L-4"),
      ("status=finished", "L-5"),
      ("status=finished&waiting=true", ""),
      ("status=finished&waiting=false", "L-5"),
    ] {
      for limit in [1, 2, 50] { expect list_codes(filter, limit).join(" ") == codes }
    }

    expect person("cora").get("/lots?status=finished").text_at("lots.0.outcome") == "failed"
  })
}

test "a filter that isn't understood is refused" with scenarios {
  with_server(() => {
    for filter in [
      "status=done", "status=", "status=Released", "status=waiting",
      "status=entered&status=drafted", "waiting=maybe", "waiting=", "waiting", "waiting=TRUE",
      "waiting=1", "waiting=on",
    ] {
      expect person("sue").get("/lots?{filter}").status() == 400
    }
  })
}

test "a supervisor who deals with one page of waiting lots misses none on the next" with scenarios {
  with_five_lots(() => {
    sue = person("sue")
    first = sue.get("/lots?waiting=true&limit=1")
    expect first.text_at("lots.0.code") == "L-1"
    done = match each(0..3) {
      0 => sign_top_up(1)
      1 => decline_top_up(1)
      else => finish_lot("passed", "0")
    }

    expect done.status() == 200 and list_codes("waiting=true") == ["L-3"]
    second = sue.get("/lots?waiting=true&limit=1&from={first.text_at("next")}")
    expect second.text_at("lots.0.code") == "L-3"
  })
}

test "a next that's passed with another filter gets the first page" with scenarios {
  with_drafted_lot(() => {
    sue = person("sue")
    for code in ["L-2", "L-3"] { expect enter_lot(code).status() == 201 }
    first = sue.get("/lots?status=entered&limit=1")
    expect first.int_at("lots.size") == 1 and first.text_at("lots.0.code") == "L-2"

    second = sue.get("/lots?status=entered&from={first.text_at("next")}")
    expect second.int_at("lots.size") == 1 and second.text_at("lots.0.code") == "L-3"

    other = sue.get("/lots?waiting=false&from={first.text_at("next")}")
    expect other.int_at("lots.size") == 2
    expect other.text_at("lots.0.code") == "L-2" and other.text_at("lots.1.code") == "L-3"
  })
}

test "a top-up that no longer fits keeps its lot waiting until it's declined" with scenarios {
  with_released_lot(() => {
    for dyes in [`"Blue":200`, `"Red":200`] { _ = propose_top_up(dyes) }
    expect sign_top_up(1).status() == 200 and refusal(sign_top_up(2)) == "409 over_cap"
    listed = person("sue").get("/lots?waiting=true")
    expect listed.text_at("lots.0.code") == "L-1" and listed.int_at("lots.0.unsigned_top_ups") == 1

    expect decline_top_up(2).status() == 200 and list_codes("waiting=true").is_empty()
  })
}
