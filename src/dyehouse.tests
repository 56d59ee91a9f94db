// A dyehouse for the scenes, which run the real server on a simulated network, disk and clock.
import json { Json }
import server/scenarios { Reply, TestClient, as_user }
import ./main
import ./signature { Role }

// A line of a role's list. Scenes know a token by its `holder`, whatever `name` it's listed under.
data Listing { holder: Text, role: Role, name: Text }

const usual_staff: List<Listing> = [
  Listing { holder: "cora", role: :colorist, name: "cora" },
  Listing { holder: "colin", role: :colorist, name: "colin" },
  Listing { holder: "sue", role: :supervisor, name: "sue" },
  Listing { holder: "sam", role: :supervisor, name: "sam" },
]

// These are in the JSON form, which can hold any name. model.tests and test/run.py write their own,
// as the `name:token` pairs that README.md gives.
fn token_settings(staff: [Listing]) -> List<Text> {
  Role.all.map(role => {
    listed = Map.of(staff.filter(one => one.role == role), one => (token(one.holder), one.name))
    "{role.name.upper_ascii()}_TOKENS={json.encode(listed)}"
  })
}

pub fn with_server(files: [(Str, [u8])] = [], autostart: Bool = true, scene: fn()) {
  settings = token_settings(usual_staff)
  scenarios.run(main.main, autostart, settings.map(setting => setting[..]), files, scene)
}

// Restarts the server with this holder's token in this role, or on neither list if that's none.
// It's listed under `name`, or else their own. Everyone else is as in `usual_staff`.
pub fn relist(holder: Str, role: Role?, name: Str? = none) {
  var staff = usual_staff.filter(one => one.holder != holder)
  if role is some(given) {
    staff.push(Listing { holder, role: given, name: name else holder })
  }

  scenarios.start(token_settings(staff))
}

pub fn token(holder: Str) -> Text { "{holder}-0123456789abcdef" }

// With a `key`, each of their requests has it as its Idempotency-Key.
pub fn person(holder: Str, key: Str? = none) -> TestClient {
  client = as_user(holder).with_header("authorization", "Bearer {token(holder)}")
  if key is some(value) { client.with_header("idempotency-key", value) } else { client }
}

// For 100 kg of fabric, that's 1,960 g to 2,040 g of Blue, 475 g to 525 g of Red, and a cap of 300
// g.
pub const navy = `{"dyes":{"Blue":{"percent_of_fabric":2,"tolerance_percent":2},"Red":{"percent_of_fabric":0.5,"tolerance_percent":5}},"cap_percent_of_fabric":0.3}`

// For 100 kg of fabric, that's exactly 3,000 g of Blue, and a cap of 1,000 g.
pub const deeper_navy =
  `{"dyes":{"Blue":{"percent_of_fabric":3,"tolerance_percent":0}},"cap_percent_of_fabric":1}`

pub fn approve_navy(shade: Str = navy) -> Reply { person("sue").put("/shades/NAVY", shade) }

// `revision` is the one that's replaced.
pub fn revise_navy(shade: Str, revision: Int = 1, by: Str = "sue") -> Reply {
  person(by).put("/shades/NAVY", revising(revision, shade))
}

// A shade's JSON, along with the revision that its supervisor read.
pub fn revising(revision: Int, shade: Str) -> Text {
  `{"revision":` + "{revision}," + shade.trim_prefix(`{`)
}

// Sam reads the shade, and revises it.
pub fn revise_latest(code: Str, shade: Str) -> Reply {
  (sam, path) = (person("sam"), "/shades/{code}")
  sam.put(path, revising(sam.get(path).int_at("revision"), shade))
}

pub const good_recipe = `{"dyes":{"Blue":2000,"Red":500}}`

// There's a helper for each write to a lot. In all of them, `by` is who sends it, `code` is the lot
// and `key` is an Idempotency-Key. Weights are JSON text, so that a scene can send a bad one.

pub fn enter_lot(
  code: Str = "L-1",
  kg: Str = "100",
  shade: Str = "NAVY",
  by: Str = "cora",
  key: Str? = none,
) -> Reply {
  body = `{"code":"` + code + `","shade":"` + shade + `","fabric_kg":` + kg + "}"
  person(by, key).post("/lots", body)
}

pub fn correct_lot(
  kg: Str = "100",
  shade: Str = "NAVY",
  by: Str = "cora",
  code: Str = "L-1",
  key: Str? = none,
) -> Reply {
  person(by, key).put("/lots/{code}", `{"shade":"` + shade + `","fabric_kg":` + kg + "}")
}

pub fn draft_recipe(
  recipe: Str = good_recipe,
  by: Str = "cora",
  code: Str = "L-1",
  key: Str? = none,
) -> Reply {
  person(by, key).put("/lots/{code}/recipe", recipe)
}

pub fn release_lot(
  version: Int,
  by: Str = "sue",
  shade_revision: Int = 1,
  code: Str = "L-1",
  key: Str? = none,
) -> Reply {
  seen = json.object().put("version", version).put("shade_revision", shade_revision).finish()
  person(by, key).post("/lots/{code}/release", seen)
}

// `dyes` is the inside of a JSON object, as in `"Blue":100`.
pub fn propose_top_up(dyes: Str, by: Str = "cora", code: Str = "L-1", key: Str? = none) -> Reply {
  person(by, key).post("/lots/{code}/top-ups", `{"dyes":{` + dyes + `}}`)
}

pub fn sign_top_up(number: Int, by: Str = "sue", code: Str = "L-1", key: Str? = none) -> Reply {
  person(by, key).post("/lots/{code}/top-ups/{number}/sign", "")
}

pub fn decline_top_up(
  number: Int,
  by: Str = "sue",
  reason: Str = "not needed",
  code: Str = "L-1",
  key: Str? = none,
) -> Reply {
  body = json.object().put("reason", reason).finish()
  person(by, key).post("/lots/{code}/top-ups/{number}/decline", body)
}

pub fn finish_lot(
  outcome: Str,
  grams: Str,
  by: Str = "sue",
  code: Str = "L-1",
  key: Str? = none,
) -> Reply {
  body = `{"outcome":"` + outcome + `","topped_up_grams":` + grams + "}"
  person(by, key).post("/lots/{code}/finish", body)
}

pub fn cancel_lot(by: Str = "sue", code: Str = "L-1", key: Str? = none) -> Reply {
  finish_lot("cancelled", "0", by, code, key)
}

pub fn read_lot(code: Str = "L-1") -> Reply { person("colin").get("/lots/{code}") }

// Cora enters 100 kg and drafts it to match, so it's at version 2. `shade` has navy's formula.
pub fn add_drafted_lot(code: Str, shade: Str = "NAVY") {
  expect enter_lot(code, shade: shade).status() == 201
  drafted = draft_recipe(code: code)
  expect drafted.status() == 200 and drafted.int_at("version") == 2
}

// The same, and then Sue releases it, with a cap of 300 g.
pub fn add_released_lot(code: Str, shade: Str = "NAVY") {
  add_drafted_lot(code, shade)
  expect release_lot(2, code: code).status() == 200
}

// Starts with lot L-1 drafted to match, at version 2.
pub fn with_drafted_lot(scene: fn()) {
  with_server(() => {
    expect approve_navy().status() == 201
    add_drafted_lot("L-1")
    scene()
  })
}

// Starts with lot L-1 released, with a cap of 300 g.
pub fn with_released_lot(scene: fn()) {
  with_drafted_lot(() => {
    expect release_lot(2).status() == 200
    scene()
  })
}

data Line is Json { code: Text }
data Page is Json { lots: List<Line>, next: Text? }

// Follows `next` to the end of a list of lots, and checks that every page but the last is full.
pub fn list_codes(filter: Str, limit: Int = 50) -> List<Text> {
  var codes = List<Text>(), cursor = ""
  loop {
    page = json.decode<Page>(person("sam").get("/lots?limit={limit}&from={cursor}&{filter}").body)
    expect cursor == "" or not page.lots.is_empty()
    codes += page.lots.map(line => line.code)
    cursor = page.next else return codes
    expect page.lots.size == limit
  }
}

// A reply's status and error code, as in "403 wrong_role".
pub fn refusal(reply: Reply) -> Text { "{reply.status()} {reply.text_at("error")}" }

// The number of the waiting top-up that a proposal was refused for.
pub fn repeated_number(reply: Reply) -> Int {
  expect refusal(reply) == "409 already_proposed"
  reply.int_at("number")
}
