// Scenes about the whole server. Those about one route are beside it.
import tasks
import server/access_test { Customer }
import server/request_search
import server/scenarios { power_loss, start }
import ./dyehouse {
  add_drafted_lot, add_released_lot, correct_lot, decline_top_up, deeper_navy, draft_recipe,
  enter_lot, finish_lot, good_recipe, navy, person, propose_top_up, read_lot, refusal, release_lot,
  relist, revise_latest, revise_navy, revising, sign_top_up, with_drafted_lot, with_released_lot,
  with_server,
}

test "whatever fails, an acknowledged release is kept" with scenarios {
  with_drafted_lot(() => {
    released = simulate(() => release_lot(2))
    if released.end is :status(200) { expect read_lot().body == released.body }

    _ = release_lot(2)
    power_loss()
    start([])
    expect read_lot().text_at("released.by") == "sue"
  })
}

// If a read could show a draft that's then lost, the next draft would be given the same version.
test "whatever fails, a version that a supervisor has read never means another draft"
    with scenarios {
  set_time_limit(120s)
  with_drafted_lot(() => {
    (_, seen) = simulate(() => {
      tasks.all(() => draft_recipe(good_recipe.replace("2000", "2001")), () => read_lot())
    })

    power_loss()
    start([])
    expect draft_recipe(good_recipe.replace("2000", "2002")).status() == 200
    if seen.end is :status(200) {
      expect refusal(release_lot(seen.int_at("version"))) == "409 lot_changed"
    }
  })
}

// The same goes for a revision, whose number would be given to the next one.
test "whatever fails, a revision that a supervisor has read never means another cap"
    with scenarios {
  set_time_limit(120s)
  with_drafted_lot(() => {
    (_, seen) = simulate(() => {
      tasks.all(() => revise_navy(navy.replace("0.3", "0.4")), () => read_lot())
    })

    power_loss()
    start([])
    expect revise_latest("NAVY", navy.replace("0.3", "30")).status() == 200
    if seen.end is :status(200) {
      released = release_lot(2, shade_revision: seen.int_at("shade_revision"))
      expect refusal(released) == "409 shade_changed"
    }
  })
}

test "whatever fails, an acknowledged signature is kept and the cap holds" with scenarios {
  set_time_limit(120s)
  with_released_lot(() => {
    for dyes in [`"Blue":150`, `"Red":150`, `"Blue":75,"Red":75`] { _ = propose_top_up(dyes) }
    replies = simulate(() => tasks.map_index(3, i => sign_top_up(i + 1)))

    // Those who got no reply can't tell whether they signed, so everyone tries again.
    _ = tasks.map_index(3, i => sign_top_up(i + 1, "sam"))
    power_loss()
    start([])
    lot = read_lot()
    expect lot.json_at("topped_up_grams") == "300.000000"
    for i, reply in replies {
      if reply.end is :status(200) { expect lot.json_at("top_ups.{i}") == reply.body }
    }
  })
}

// A supervisor signs by number alone, so a proposal that's read and then lost would be a trap.
test "whatever fails, a number that a supervisor has read never means another top-up"
    with scenarios {
  set_time_limit(120s)
  with_released_lot(() => {
    (_, seen) = simulate(() => tasks.all(() => propose_top_up(`"Blue":1`), () => read_lot()))

    power_loss()
    start([])
    expect propose_top_up(`"Blue":300`).status() == 201
    if seen.end is :status(200) and seen.int_at("top_ups.size") == 1 {
      expect sign_top_up(1).json_at("dyes") == seen.json_at("top_ups.0.dyes")
    }
  })
}

// Someone who's told that it's signed already may well go and add the dye.
test "whatever fails, a top-up that's said to be signed already stays signed" with scenarios {
  set_time_limit(120s)
  with_released_lot(() => {
    _ = propose_top_up(`"Blue":1`)
    (first, second) = simulate(() => tasks.all(() => sign_top_up(1), () => sign_top_up(1, "sam")))

    power_loss()
    start([])
    if first.end is :status(409) { expect read_lot().text_at("top_ups.0.signed.by") == "sam" }
    if second.end is :status(409) { expect read_lot().text_at("top_ups.0.signed.by") == "sue" }
  })
}

test "whatever fails, no lot is released by the old shade once a revision is acknowledged"
    with scenarios {
  set_time_limit(120s)
  with_drafted_lot(() => {
    revised = simulate(() => revise_navy(deeper_navy))

    power_loss()
    start([])
    if revised.end is :status(200) {
      expect refusal(release_lot(2)) == "409 shade_changed"
      expect refusal(release_lot(2, shade_revision: 2)) == "409 recipe_mismatch"
    }
  })
}

test "whatever fails, an acknowledged decline or finish is kept, and a finish is whole"
    with scenarios {
  set_time_limit(120s)
  with_released_lot(() => {
    for dyes in [`"Blue":1`, `"Red":1`] { _ = propose_top_up(dyes) }
    (declined, finished) = simulate(() => {
      tasks.all(() => decline_top_up(1, "cora"), () => finish_lot("passed", "0"))
    })

    power_loss()
    start([])
    lot = read_lot()
    if declined.end is :status(200) { expect lot.json_at("top_ups.0") == declined.body }
    if finished.end is :status(200) { expect lot.body == finished.body }
    expect (lot.text_at("status") == "finished") == (lot.text_at("top_ups.1.status") == "declined")
  })
}

test "a supervisor who has left can't sign, and their signatures stay" with scenarios {
  with_released_lot(() => {
    for dyes in [`"Blue":1`, `"Red":1`] { _ = propose_top_up(dyes) }
    _ = sign_top_up(1)
    before = read_lot().body

    power_loss()
    relist("sue", none)
    expect sign_top_up(2).status() == 401
    expect read_lot().body == before
  })
}

test "either role's list may be empty" with scenarios {
  (setting, gone, listed) =
    each(("COLORIST_TOKENS", "cora", "sue"), ("SUPERVISOR_TOKENS", "sue", "cora"))
  with_server(() => {
    start([setting + `={}`])
    expect person(gone).get("/lots").status() == 401 and person(listed).get("/lots").status() == 200
  })
}

// The next two tests find each route by themselves, starting from the requests that are sent here.
fn set_up_dyehouse(name: Str) -> Customer {
  (sue, cora) = (person("sue"), person("cora"))
  code = name.upper_ascii()
  expect sue.put("/shades/{code}", navy).status() == 201
  expect sue.put("/shades/2-{code}", navy).status() == 201
  expect sue.put("/shades/2-{code}", revising(1, deeper_navy)).status() == 200

  add_released_lot(code, shade: code)
  for dyes in [`"Blue":200`, `"Red":200`, `"Red":1`] {
    expect propose_top_up(dyes, code: code).status() == 201
  }

  expect sign_top_up(1, code: code).status() == 200
  expect decline_top_up(3, "cora", "a slip", code: code).status() == 200

  expect enter_lot("2-{code}", shade: code).status() == 201
  expect correct_lot(kg: "101", shade: code, code: "2-{code}").status() == 200

  add_released_lot("4-{code}", shade: code)
  expect propose_top_up(`"Red":1`, code: "4-{code}").status() == 201
  expect finish_lot("passed", "0", code: "4-{code}").status() == 200

  // This one is left ready to release.
  add_drafted_lot("3-{code}", shade: code)

  Customer {
    people: [sue, cora],
    refused: [
      (cora, "PUT /shades/:code"),
      (cora, "POST /lots/:code/release"),
      (cora, "POST /lots/:code/top-ups/:number/sign"),
      (cora, "POST /lots/:code/finish"),
      (sue, "POST /lots"),
      (sue, "POST /lots/:code/top-ups"),
      (sue, "PUT /lots/*"),
    ],
  }
}

// There's one dyehouse, whose people all see the same ledger.
test "each route refuses strangers and the wrong role" with scenarios {
  set_time_limit(5m)
  access_test.run(with_server, set_up_dyehouse, [:shared("/*")])
}

test "no sequence of requests breaks a rule" (seed: request_search.Seed) with scenarios {
  set_time_limit(5m)
  request_search.run(with_server, seed, set_up_dyehouse)
}
