import server/scenarios { anonymous }
import ./dyehouse { approve_navy, deeper_navy, navy, person, refusal, with_server }

test "a supervisor approves a shade, and another revises it" with scenarios {
  with_server(() => {
    first = approve_navy()
    expect first.status() == 201 and first.int_at("revision") == 1
    expect first.text_at("approved.by") == "sue"
    expect first.json_at("dyes.Red") == `{"percent_of_fabric":0.5000,"tolerance_percent":5.00}`

    second = person("sam").put("/shades/NAVY", deeper_navy)
    expect second.status() == 200 and second.int_at("revision") == 2
    expect second.text_at("approved.by") == "sam" and not second.contains("Red")
  })
}

test "nobody else approves a shade" with scenarios {
  with_server(() => {
    expect refusal(person("cora").put("/shades/NAVY", navy)) == "403 wrong_role"
    expect person("stranger").put("/shades/NAVY", navy).status() == 401
    expect anonymous().put("/shades/NAVY", navy).status() == 401
  })
}

test "a shade that makes no sense is refused" with scenarios {
  with_server(() => {
    for shade in [
      navy.replace("Red", "Blue"),
      navy.replace("Red", ""),
      navy.replace("Red", "Red "),
      navy.replace("0.5", "0"),
      navy.replace("0.5", "100.0001"),
      navy.replace("0.5", "0.50001"),
      navy.replace(":5", ":-5"),
      navy.replace(":5", ":100.01"),
      navy.replace("0.3", "-0.3"),
      navy.replace(`,"cap_percent_of_fabric":0.3`, ""),
      `{"dyes":{},"cap_percent_of_fabric":0.3}`,
    ] {
      expect approve_navy(shade).status() == 400
    }

    expect person("sue").put("/shades/navy", navy).status() == 404
  })
}

test "a colorist reads the latest revisions, a page at a time" with scenarios {
  with_server(() => {
    cora = person("cora")
    expect cora.get("/shades/NAVY").status() == 404
    _ = approve_navy()
    revised = approve_navy(deeper_navy)
    _ = person("sue").put("/shades/INK", navy)
    expect cora.get("/shades/NAVY").body == revised.body

    first = cora.get("/shades?limit=1")
    expect first.int_at("shades.size") == 1 and first.text_at("shades.0.code") == "INK"
    second = cora.get("/shades?limit=1&from={first.text_at("next")}")
    expect second.json_at("shades.0") == revised.body and not second.contains(`"next"`)
  })
}
