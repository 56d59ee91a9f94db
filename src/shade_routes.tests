import tasks
import server/scenarios { anonymous }
import ./dyehouse {
  approve_navy, deeper_navy, navy, person, refusal, revise_navy, revising, with_server,
}

test "a supervisor approves a shade, and another revises it" with scenarios {
  with_server(() => {
    first = approve_navy()
    expect first.status() == 201 and first.int_at("revision") == 1
    expect first.text_at("approved.by") == "sue"
    expect first.json_at("dyes.Red") == `{"percent_of_fabric":0.5000,"tolerance_percent":5.00}`

    second = revise_navy(deeper_navy, by: "sam")
    expect second.status() == 200 and second.int_at("revision") == 2
    expect second.text_at("approved.by") == "sam" and not second.contains("Red")
  })
}

test "nobody else approves a shade" with scenarios {
  with_server(() => {
    expect refusal(person("cora").put("/shades/NAVY", navy)) == "403 wrong_role"
    expect person("stranger").put("/shades/NAVY", navy).status() == 401
    expect anonymous().put("/shades/NAVY", navy).status() == 401
  })
}

test "a shade that makes no sense is refused" with scenarios {
  with_server(() => {
    for shade in [
      navy.replace("Red", "Blue"),
      navy.replace("Red", ""),
      navy.replace("Red", "Red "),
      navy.replace("0.5", "0"),
      navy.replace("0.5", "100.0001"),
      navy.replace("0.5", "0.50001"),
      navy.replace(":5", ":-5"),
      navy.replace(":5", ":100.01"),
      navy.replace("0.3", "-0.3"),
      navy.replace(`,"cap_percent_of_fabric":0.3`, ""),
      `{"dyes":{},"cap_percent_of_fabric":0.3}`,
    ] {
      expect approve_navy(shade).status() == 400
    }

    expect person("sue").put("/shades/navy", navy).status() == 404
  })
}

test "a colorist reads the latest revisions, a page at a time" with scenarios {
  with_server(() => {
    cora = person("cora")
    expect cora.get("/shades/NAVY").status() == 404
    _ = approve_navy()
    revised = revise_navy(deeper_navy)
    _ = person("sue").put("/shades/INK", navy)
    expect cora.get("/shades/NAVY").body == revised.body

    first = cora.get("/shades?limit=1")
    expect first.int_at("shades.size") == 1 and first.text_at("shades.0.code") == "INK"
    second = cora.get("/shades?limit=1&from={first.text_at("next")}")
    expect second.json_at("shades.0") == revised.body and not second.contains(`"next"`)
  })
}

const blue_teal =
  `{"dyes":{"Blue":{"percent_of_fabric":1,"tolerance_percent":2}},"cap_percent_of_fabric":0.3}`

const red_teal = blue_teal.replace("Blue", "Red")

test "a shade is replaced only by a request that names its latest revision" with scenarios {
  with_server(() => {
    (sue, sam) = (person("sue"), person("sam"))
    first = sue.put("/shades/TEAL", blue_teal)
    expect first.status() == 201 and first.int_at("revision") == 1

    expect refusal(sam.put("/shades/TEAL", red_teal)) == "409 shade_exists"
    for revision in [0, 2, -1, Int.max_value()] {
      expect refusal(sam.put("/shades/TEAL", revising(revision, red_teal))) == "409 shade_changed"
    }

    for revision in ["1.5", "null", "true"] {
      body = revising(7, red_teal).replace("7", revision)
      expect sam.put("/shades/TEAL", body).status() == 400
    }

    expect sam.get("/shades/TEAL").body == first.body

    second = sam.put("/shades/TEAL", revising(1, red_teal))
    expect second.status() == 200 and second.int_at("revision") == 2
    expect refusal(sue.put("/shades/TEAL", revising(1, blue_teal))) == "409 shade_changed"
    expect sam.get("/shades/TEAL").body == second.body
  })
}

test "a revision never makes a new shade, and the role is judged first" with scenarios {
  with_server(() => {
    (sue, cora) = (person("sue"), person("cora"))
    for revision in [0, 1] {
      expect sue.put("/shades/PLUM", revising(revision, blue_teal)).status() == 404
    }

    expect sue.get("/shades/PLUM").status() == 404

    expect sue.put("/shades/TEAL", blue_teal).status() == 201
    expect refusal(cora.put("/shades/TEAL", red_teal)) == "403 wrong_role"
    expect refusal(cora.put("/shades/TEAL", revising(2, red_teal))) == "403 wrong_role"
    expect refusal(cora.put("/shades/PLUM", revising(1, red_teal))) == "403 wrong_role"
  })
}

test "of two supervisors who write one shade at once, just one is accepted" with scenarios {
  with_server(() => {
    _ = approve_navy()
    (path, bodies, accepted, revision, refused) = each(
      ("/shades/NAVY", [revising(1, blue_teal), revising(1, red_teal)], 200, 2, "shade_changed"),
      ("/shades/PLUM", [copy blue_teal, copy red_teal], 201, 1, "shade_exists"),
    )

    writers = ["sue", "sam"].map(name => person(name, key: "k"))
    replies = simulate(only: [], () => tasks.map_index(2, at => writers[at].put(path, bodies[at])))

    winner = if replies[0].status() == accepted { 0 } else { 1 }
    won = replies[winner]
    expect won.status() == accepted and won.int_at("revision") == revision
    expect won.contains(["Blue", "Red"][winner])
    expect refusal(replies[1 - winner]) == "409 {refused}"

    repeat = writers[winner].put(path, bodies[winner])
    expect repeat.status() == accepted and repeat.body == won.body
    expect person("cora").get(path).body == won.body
  })
}
