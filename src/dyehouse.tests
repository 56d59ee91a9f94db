// A dyehouse for the scenes, which run the real server on a simulated network, disk and clock.
import json { Json }
import server/scenarios { Reply, TestClient, as_user }
import ./main

// Cora and Colin are colorists, and Sue and Sam are supervisors.
pub fn with_server(files: [(Str, [u8])] = [], autostart: Bool = true, scene: fn()) {
  scenarios.run(
    main.main,
    autostart: autostart,
    settings: [
      "COLORIST_TOKENS=cora:{token("cora")},colin:{token("colin")}",
      "SUPERVISOR_TOKENS=sue:{token("sue")},sam:{token("sam")}",
    ],
    files: files,
    scene,
  )
}

// Restarts the server with Cora as a supervisor, who is listed under this name.
pub fn promote_cora(listed_as: Str = "cora") {
  scenarios.start([
    "COLORIST_TOKENS=colin:{token("colin")}",
    "SUPERVISOR_TOKENS=sue:{token("sue")},sam:{token("sam")},{listed_as}:{token("cora")}",
  ])
}

pub fn token(name: Str) -> Text { "{name}-0123456789abcdef" }

pub fn person(name: Str) -> TestClient {
  as_user(name).with_header("authorization", "Bearer {token(name)}")
}

// For 100 kg of fabric, that's 1,960 g to 2,040 g of Blue, 475 g to 525 g of Red, and a cap of 300
// g.
pub const navy = `{"dyes":{"Blue":{"percent_of_fabric":2,"tolerance_percent":2},"Red":{"percent_of_fabric":0.5,"tolerance_percent":5}},"cap_percent_of_fabric":0.3}`

// For 100 kg of fabric, that's exactly 3,000 g of Blue, and a cap of 1,000 g.
pub const deeper_navy =
  `{"dyes":{"Blue":{"percent_of_fabric":3,"tolerance_percent":0}},"cap_percent_of_fabric":1}`

pub fn approve_navy(shade: Str = navy) -> Reply { person("sue").put("/shades/NAVY", shade) }

// `revision` is the one that's replaced.
pub fn revise_navy(shade: Str, revision: Int = 1, supervisor: Str = "sue") -> Reply {
  person(supervisor).put("/shades/NAVY", revising(revision, shade))
}

// A shade's JSON, along with the revision that its supervisor read.
pub fn revising(revision: Int, shade: Str) -> Text {
  `{"revision":` + "{revision}," + shade.trim_prefix(`{`)
}

// Sam reads the shade, and revises it.
pub fn revise_latest(code: Str, shade: Str) -> Reply {
  (sam, path) = (person("sam"), "/shades/{code}")
  sam.put(path, revising(sam.get(path).int_at("revision"), shade))
}

pub const good_recipe = `{"dyes":{"Blue":2000,"Red":500}}`

// Enters 100 kg of navy.
pub fn enter_lot(code: Str = "L-1") -> Reply {
  person("cora").post(
    "/lots",
    json.object().put("code", code).put("shade", "NAVY").put("fabric_kg", 100).finish(),
  )
}

pub fn draft_recipe(recipe: Str = good_recipe) -> Reply {
  person("cora").put("/lots/L-1/recipe", recipe)
}

pub fn release_lot(version: Int, supervisor: Str = "sue", shade_revision: Int = 1) -> Reply {
  seen = json.object().put("version", version).put("shade_revision", shade_revision).finish()
  person(supervisor).post("/lots/L-1/release", seen)
}

// Starts with lot L-1 drafted to match, at version 2.
pub fn with_drafted_lot(scene: fn()) {
  with_server(() => {
    expect approve_navy().status() == 201 and enter_lot().status() == 201
    expect draft_recipe().int_at("version") == 2
    scene()
  })
}

// Starts with lot L-1 released, with a cap of 300 g.
pub fn with_released_lot(scene: fn()) {
  with_drafted_lot(() => {
    expect release_lot(2).status() == 200
    scene()
  })
}

// `dyes` is the inside of a JSON object, as in `"Blue":100`.
pub fn propose_top_up(dyes: Str, colorist: Str = "cora") -> Reply {
  person(colorist).post("/lots/L-1/top-ups", `{"dyes":{` + dyes + `}}`)
}

pub fn sign_top_up(number: Int, supervisor: Str = "sue") -> Reply {
  person(supervisor).post("/lots/L-1/top-ups/{number}/sign", "")
}

pub fn decline_top_up(number: Int, name: Str = "sue", reason: Str = "not needed") -> Reply {
  body = json.object().put("reason", reason).finish()
  person(name).post("/lots/L-1/top-ups/{number}/decline", body)
}

// `grams` is a JSON number.
pub fn finish_lot(outcome: Str, grams: Str, name: Str = "sue", code: Str = "L-1") -> Reply {
  person(name)
    .post("/lots/{code}/finish", `{"outcome":"` + outcome + `","topped_up_grams":` + grams + "}")
}

pub fn cancel_lot(name: Str = "sue", code: Str = "L-1") -> Reply {
  finish_lot("cancelled", "0", name, code)
}

pub fn read_lot() -> Reply { person("colin").get("/lots/L-1") }

data Line is Json { code: Text }
data Page is Json { lots: List<Line>, next: Text? }

// Follows `next` to the end of a list of lots, and checks that every page but the last is full.
pub fn list_codes(filter: Str, limit: Int = 50) -> List<Text> {
  var codes = List<Text>(), cursor = ""
  loop {
    page = json.decode<Page>(person("sam").get("/lots?limit={limit}&from={cursor}&{filter}").body)
    expect cursor == "" or not page.lots.is_empty()
    codes += page.lots.map(line => line.code)
    cursor = page.next else return codes
    expect page.lots.size == limit
  }
}

// A reply's status and error code, as in "403 wrong_role".
pub fn refusal(reply: Reply) -> Text { "{reply.status()} {reply.text_at("error")}" }
