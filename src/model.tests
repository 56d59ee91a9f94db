// The server against a plain ledger, which is written from SPEC.md and NOTES.md. It imports none of
// the server's types or sums, and works in decimals where the server and its claims count
// micrograms, so it also checks the units, and the names in the JSON.
import json { Json }
import random { Rng }
import server/scenarios { Reply, TestClient, power_loss, start }
import ./dyehouse { list_codes, refusal, revising, token, with_server }

type Kilograms = Decimal(3)
type Grams = Decimal(6)
type Percent = Decimal(4)
type Tolerance = Decimal(2)
type Doses = Map<Text, Grams>

data Dye is Json { percent_of_fabric: Percent, tolerance_percent: Tolerance }
data ShadeForm is Json { dyes: Map<Text, Dye>, cap_percent_of_fabric: Percent }
data Signer is Json { by: Text }
data Shade { revision: Int, form: ShadeForm, approved: Signer }
data Target is Json { grams: Grams, min_grams: Grams, max_grams: Grams }
data Fault is Json { problem: Text, grams: Grams? = none, target: Target? = none }
data Recipe is Json { dyes: Doses, drafted: Signer }
data Decline is Json { by: Text, reason: Text }
data Finish is Json { by: Text, outcome: Text }

data TopUp is Json {
  number: Int,
  status: Text,
  dyes: Doses,
  proposed: Signer,
  signed: Signer? = none,
  declined: Decline? = none,
}

// A lot just as a client should see it, apart from the times of its signatures.
data Lot is Json {
  code: Text,
  status: Text = "entered",
  version: Int = 1,
  shade: Text,
  shade_revision: Int = 0,
  shade_approved: Signer? = none,
  fabric_kg: Kilograms,
  entered: Signer,
  targets: Map<Text, Target> = Map(),
  recipe: Recipe? = none,
  released: Signer? = none,
  finished: Finish? = none,
  cap_grams: Grams = 0,
  topped_up_grams: Grams = 0,
  bath_grams: Doses? = none,
  top_ups: List<TopUp> = [],
}

fn Lot.is_cancelled(self) -> Bool { @finished?.outcome == "cancelled" }

fn share_of(fabric: Kilograms, percent: Percent) -> Grams {
  one_percent = Grams.from_decimal(fabric * 10, :down) else panic("it fits")
  one_percent.mul(percent, :down) else panic("it fits")
}

// Works out the targets and the cap again, unless the lot has been released or cancelled.
fn Lot.follow(edit self, shade: Shade) {
  if @released is not none or @is_cancelled() { return }
  @shade_revision = shade.revision
  @shade_approved = shade.approved
  @cap_grams = share_of(@fabric_kg, shade.form.cap_percent_of_fabric)
  @targets = Map()
  for name, dye in shade.form.dyes {
    grams = share_of(@fabric_kg, dye.percent_of_fabric)
    slack =
      grams.mul_div_decimal(dye.tolerance_percent, Tolerance(100), :down) else panic("it fits")
    @targets[name] = Target { grams, min_grams: grams - slack, max_grams: grams + slack }
  }
}

fn Lot.faults(self, doses: Doses) -> Map<Text, Fault> {
  var faults = Map<Text, Fault>()
  for name in dye_names {
    (grams, target) = (doses.get(name), @targets.get(name))
    problem = match (grams, target) {
      (none, none) => continue
      (none, some(_)) => "missing"
      (some(_), none) => "extra"
      (some(dose), some(limits)) if limits.min_grams <= dose <= limits.max_grams => continue
      else => "outside_tolerance"
    }

    faults[name] = Fault { problem, grams, target }
  }

  faults
}

fn Lot.room(self) -> Grams { @cap_grams - @topped_up_grams }

fn total(doses: Doses) -> Grams { doses.values().sum() }

// A name may be listed in either case, with a Turkish capital, and has the same token in both.
fn plain(name: Str) -> Text { name.replace("İ", "i").lower_ascii() }

fn person(name: Str) -> TestClient { dyehouse.person(plain(name)) }

fn Signer.is_named(self, name: Str) -> Bool { plain(@by) == plain(name) }

fn tokens(names: [Text]) -> Text { names.map(name => "{name}:{token(plain(name))}").join(",") }

// Each of the next methods sends one random request, checks the reply and updates the model.
type Ledger {
  rng: Rng,
  staff: List<Text> = ["cora", "colin", "sue", "sam"],  // two colorists, and then two supervisors
  shades: Map<Text, Shade> = Map(),
  lots: Map<Text, Lot> = Map(),
  refusals: Set<Text> = Set(),  // those that have come up
}

// With so few of each, requests often meet.
const shade_codes: List<Text> = ["NAVY", "INK"]
const lot_codes: List<Text> = ["L-1", "L-10", "L-2", "M"]
const dye_names: List<Text> = ["Blue", "blue", `Red "R"`, "Écru"]
const reasons: List<Text> = ["x", `meant "Écru"`]

// Sends formulas until one is accepted. Each names no revision, the latest or one that's next to
// it.
fn Ledger.approve(edit self, code: Str) {
  latest = @shades.get(code)?.revision else 0
  while (@shades.get(code)?.revision else 0) == latest {
    @send_shade(code, if @rng.chance(0.3) { none } else { some(latest + @pick([0, 0, -1, 1])) })
  }
}

fn Ledger.send_shade(edit self, code: Str, read: Int?) {
  var dyes = Map<Text, Dye>()
  for name in @rng.sample(dye_names, @rng.between(1, dye_names.size)) {
    dyes[name] = Dye {
      percent_of_fabric: Percent.units(@number(1, 1_000_000)),
      tolerance_percent: Tolerance.units(@number(0, 10_000)),
    }
  }

  form = ShadeForm { dyes, cap_percent_of_fabric: Percent.units(@number(0, 1_000_000)) }
  body = if read is some(revision) {
    revising(revision, json.encode(form))
  } else {
    json.encode(form)
  }

  before = person("cora").get("/shades/{code}")
  by = @supervisor()
  reply = person(by).put("/shades/{code}", body)
  refused = match (@shades.get(code), read) {
    (some(_), none) => "409 shade_exists"
    (none, some(_)) => "404 not_found"
    (some(latest), some(revision)) if revision != latest.revision => "409 shade_changed"
    else => ""
  }

  if refused != "" {
    expect refusal(reply) == refused and person("cora").get("/shades/{code}").body == before.body
    @refusals.add("a shade's {refused}")
    return
  }

  shade = Shade {
    revision: (@shades.get(code)?.revision else 0) + 1,
    form,
    approved: Signer { by },
  }

  expect reply.status() == if @shades.has(code) { 200 } else { 201 }
  expect reply.int_at("revision") == shade.revision and json.decode<ShadeForm>(reply.body) == form
  @shades[code] = shade
  for _, edit lot in @lots {
    if lot.shade == code { lot.follow(shade) }
  }
}

data Entry is Json { code: Text? = none, shade: Text, fabric_kg: Kilograms }

// Enters the lot, or corrects it if it's there already.
fn Ledger.weigh(edit self, code: Str) {
  (by, shade) = (@colorist(), @pick(shade_codes))
  fabric_kg = Kilograms.units(@number(1, 100_000_000))
  entered = Signer { by }
  var lot = Lot { code, shade, fabric_kg, entered }
  reply = if @lots.get(code) is some(was) {
    lot = Lot { ..was, shade, fabric_kg, entered, version: was.version + 1 }
    person(by).put("/lots/{code}", json.encode(Entry { shade, fabric_kg }))
  } else {
    person(by).post("/lots", json.encode(Entry { code, shade, fabric_kg }))
  }

  if lot.is_cancelled() { return @refused(reply, "lot_finished") }
  if lot.released is not none { return @refused(reply, "already_released") }
  lot.follow(@shades[shade])
  @saved(reply, lot)
}

data DosesForm is Json { dyes: Doses }

// Half of the drafts match, often at a limit. The others miss by a microgram or by a whole dye.
fn Ledger.draft(edit self, take lot: Lot) {
  var dyes = Doses()
  for name, target in lot.targets {
    dyes[name] = Grams.units(max(1, @number(target.min_grams.units, target.max_grams.units)))
  }

  for name in if @rng.chance(0.5) { @rng.sample(dye_names, @rng.between(1, 4)) } else { [] } {
    match (lot.targets.get(name), @rng.below(3)) {
      (none, _) => dyes[name] = microgram
      (some(target), 0) => dyes[name] = max(microgram, target.min_grams - microgram)
      (some(target), 1) => dyes[name] = min(heaviest_dose, target.max_grams + microgram)
      else => if dyes.size > 1 { _ = dyes.swap_remove(name) }
    }
  }

  by = @colorist()
  reply = person(by).put("/lots/{lot.code}/recipe", json.encode(DosesForm { dyes }))
  if lot.is_cancelled() { return @refused(reply, "lot_finished") }
  if lot.released is not none { return @refused(reply, "already_released") }
  recipe = Recipe { dyes, drafted: Signer { by } }
  @saved(reply, Lot { ..lot, recipe, status: "drafted", version: lot.version + 1 })
}

const microgram: Grams = 0.000001
const heaviest_dose: Grams = 200_000_000

fn Ledger.release(edit self, take lot: Lot) {
  (by, version) = (@supervisor(), lot.version + @pick([0, 0, 0, 0, -1, 1]))
  revision = lot.shade_revision + @pick([0, 0, 0, 0, -1, 1])
  seen = json.object().put("version", version).put("shade_revision", revision).finish()
  reply = person(by).post("/lots/{lot.code}/release", seen)
  if lot.is_cancelled() { return @refused(reply, "lot_finished") }
  if lot.released is not none { return @refused(reply, "already_released") }
  recipe = lot.recipe else return @refused(reply, "no_recipe")
  if version != lot.version { return @refused(reply, "lot_changed") }
  if revision != lot.shade_revision { return @refused(reply, "shade_changed") }

  faults = lot.faults(recipe.dyes)
  if not faults.is_empty() {
    @refused(reply, "recipe_mismatch")
    expect json.decode<Map<Text, Fault>>(reply.json_at("dyes")) == faults
    for name in dye_names {
      expect reply.text_at("message").contains(name) == faults.has(name)
    }

    return
  }

  if lot.entered.is_named(by) or recipe.drafted.is_named(by) { return @refused(reply, "own_work") }
  @saved(reply, Lot { ..lot, status: "released", released: Signer { by }, bath_grams: recipe.dyes })
}

// A dose takes some or all of the room that's left, or a microgram more. Or else it repeats an
// earlier one, with its dyes the other way round.
fn Ledger.dose(edit self, lot: Lot) -> Doses {
  if @rng.chance(0.4) and @rng.choice(lot.top_ups) is some(earlier) {
    return Map.of(earlier.dyes.keys().reversed(), name => (name, earlier.dyes[name]))
  }

  names = if @rng.chance(0.8) { lot.targets.keys() } else { copy dye_names }
  room = lot.room().units
  var dyes = Doses(), left = @pick([room / 5, room / 3, room / 2, room, room + 1])
  for name in @rng.sample(names, min(2, names.size)) {
    grams = max(1, if dyes.is_empty() and names.size > 1 { left / 3 } else { left })
    dyes[name] = Grams.units(grams)
    left -= grams
  }

  dyes
}

fn Ledger.propose(edit self, take lot: Lot) {
  (dyes, by) = (@dose(lot), @colorist())
  reply = person(by).post("/lots/{lot.code}/top-ups", json.encode(DosesForm { dyes }))
  if lot.finished is not none { return @refused(reply, "lot_finished") }
  if lot.released is none { return @refused(reply, "not_released") }
  if dyes.any((name, _) => not lot.targets.has(name)) { return @refused(reply, "not_in_recipe") }
  if total(dyes) > lot.room() { return @over_cap(reply, lot) }
  for waiting in lot.top_ups {
    if waiting.status == "waiting" and waiting.proposed.is_named(by) and waiting.dyes == dyes {
      @refused(reply, "already_proposed")
      expect reply.int_at("number") == waiting.number
      return
    }
  }

  top_up = TopUp { number: lot.top_ups.size + 1, status: "waiting", dyes, proposed: Signer { by } }
  expect reply.status() == 201 and json.decode<TopUp>(reply.body) == top_up
  @lots[lot.code].top_ups.push(top_up)
}

fn Ledger.sign(edit self, take lot: Lot) {
  (by, number) = (@supervisor(), @rng.between(1, lot.top_ups.size + 1))
  reply = person(by).post("/lots/{lot.code}/top-ups/{number}/sign", "")
  top_up = lot.top_ups.get(number - 1) else {
    expect reply.status() == 404
    return
  }

  if lot.finished is not none { return @refused(reply, "lot_finished") }
  if top_up.status != "waiting" { return @refused(reply, "already_{top_up.status}") }
  if total(top_up.dyes) > lot.room() { return @over_cap(reply, lot) }
  if top_up.proposed.is_named(by) { return @refused(reply, "own_work") }

  signed = TopUp { ..top_up, status: "signed", signed: Signer { by } }
  expect reply.status() == 200 and json.decode<TopUp>(reply.body) == signed
  @lots[lot.code].top_ups[number - 1] = signed
  @lots[lot.code].topped_up_grams += total(signed.dyes)
  edit bath = @lots[lot.code].bath_grams else panic("it was released")
  for name, grams in signed.dyes { bath[name] += grams }
}

fn Ledger.decline(edit self, take lot: Lot) {
  (by, number) = (@pick(copy @staff), @rng.between(1, lot.top_ups.size + 1))
  reason = @pick(reasons)
  body = json.object().put("reason", reason).finish()
  reply = person(by).post("/lots/{lot.code}/top-ups/{number}/decline", body)
  top_up = lot.top_ups.get(number - 1) else {
    expect reply.status() == 404
    return
  }

  if @staff[..2].has(by) and not top_up.proposed.is_named(by) {
    return @refused(reply, "not_yours", status: 403)
  }

  if lot.finished is not none { return @refused(reply, "lot_finished") }
  if top_up.status != "waiting" { return @refused(reply, "already_{top_up.status}") }

  declined = TopUp { ..top_up, status: "declined", declined: Decline { by, reason } }
  expect reply.status() == 200 and json.decode<TopUp>(reply.body) == declined
  @lots[lot.code].top_ups[number - 1] = declined
}

data FinishForm is Json { outcome: Text, topped_up_grams: Grams }

fn Ledger.finish(edit self, take lot: Lot, outcome: Str) {
  by = @supervisor()
  topped_up_grams = lot.topped_up_grams + microgram * @pick([0, 0, -1, 1])
  form = FinishForm { outcome, topped_up_grams }
  reply = person(by).post("/lots/{lot.code}/finish", json.encode(form))
  if lot.finished is not none { return @refused(reply, "lot_finished") }
  if outcome == "cancelled" {
    if lot.released is not none { return @refused(reply, "already_released") }
    if topped_up_grams != 0 { return @refused(reply, "lot_changed") }
  } else {
    if lot.released is none { return @refused(reply, "not_released") }
    if topped_up_grams != lot.topped_up_grams { return @refused(reply, "lot_changed") }
  }

  for edit top_up in lot.top_ups {
    if top_up.status != "waiting" { continue }
    top_up.status = "declined"
    top_up.declined = Decline { by, reason: "lot finished" }
  }

  @saved(reply, Lot { ..lot, status: "finished", finished: Finish { by, outcome } })
}

fn Ledger.saved(edit self, reply: Reply, take lot: Lot) {
  expect reply.status() == if @lots.has(lot.code) { 200 } else { 201 }
  expect json.decode<Lot>(reply.body) == lot
  @lots[lot.code] = lot
}

fn Ledger.refused(edit self, reply: Reply, code: Str, status: Int = 409) {
  expect refusal(reply) == "{status} {code}"
  @refusals.add(code)
}

fn Ledger.over_cap(edit self, reply: Reply, lot: Lot) {
  @refused(reply, "over_cap")
  expect json.decode<Grams>(reply.json_at("room_grams")) == lot.room()
}

fn Ledger.pick<T: Copy>(edit self, items: [T]) -> T {
  @rng.choice(items) else panic("none to pick")
}

// It's often at one end of the range.
fn Ledger.number(edit self, low: Int, high: Int) -> Int {
  if @rng.chance(0.7) { @rng.between(low, high) } else { @pick([low, high]) }
}

fn Ledger.colorist(edit self) -> Text { @staff[@rng.between(0, 1)] }

fn Ledger.supervisor(edit self) -> Text { @staff[@rng.between(2, 3)] }

// Restarts the server with the roles dealt afresh.
fn Ledger.change_roles(edit self) {
  @rng.shuffle(edit @staff)
  for edit name in @staff {
    name = if @rng.chance(0.5) { name.replace("i", "İ").upper_ascii() } else { plain(name) }
  }

  start(["COLORIST_TOKENS={tokens(@staff[..2])}", "SUPERVISOR_TOKENS={tokens(@staff[2..])}"])
}

fn Ledger.take_step(edit self) {
  code = @pick(lot_codes)
  lot = @lots.get(code) else return @weigh(code)
  match @rng.below(24) {
    0 => @approve(@pick(shade_codes))
    1 => @weigh(code)
    2 => @draft(lot)
    3 => @release(lot)
    4 => @propose(lot)
    5 => @finish(lot, @pick(["passed", "failed"]))

    // The rest suit the stage that the lot has reached, so that it gets somewhere.
    6..=13 => if lot.released is none { @draft(lot) } else { @propose(lot) }
    14..=20 => if lot.released is none { @release(lot) } else { @sign(lot) }
    else => if lot.released is none { @release(lot) } else { @decline(lot) }
  }
}

// Cancels have lots of their own, or few of the others would last until their top-ups.
fn Ledger.take_withdrawn_step(edit self) {
  code = @pick(["W-1", "W-2"])
  lot = @lots.get(code) else return @weigh(code)
  match @rng.below(8) {
    0 => @weigh(code)
    1 | 2 => @draft(lot)
    3 => @release(lot)
    4 => @propose(lot)
    5 => @finish(lot, @pick(["passed", "failed"]))
    else => @finish(lot, "cancelled")
  }

  // Once one of the others is released, a cancel can only be refused.
  if @lots.get(@pick(lot_codes)) is some(other)
      and other.released is not none
      and @rng.chance(0.2) {
    @finish(copy other, "cancelled")
  }
}

data Listed is Json { code: Text, outcome: Text? }

fn Ledger.check_every_lot(self) {
  listed = person("sam").get("/lots")
  expect listed.int_at("lots.size") == @lots.size
  for at, code in @lots.keys().sorted() {
    lot = @lots[code]
    expect json.decode<Lot>(person("colin").get("/lots/{code}").body) == lot
    expect json.decode<Entry>(listed.json_at("lots.{at}"))
      == Entry { code, shade: lot.shade, fabric_kg: lot.fabric_kg }
    expect listed.text_at("lots.{at}.status") == lot.status
    expect listed.int_at("lots.{at}.unsigned_top_ups")
      == lot.top_ups.count(each => each.status == "waiting")
    expect json.decode<Listed>(listed.json_at("lots.{at}")).outcome == lot.finished?.outcome
  }
}

fn Lot.waits(self) -> Bool {
  @status == "drafted" or @top_ups.any(each => each.status == "waiting")
}

// Pages through the list with a random filter, in which "" leaves a part out.
fn Ledger.check_filter(edit self) {
  status = @pick(["", "", "entered", "drafted", "released", "released", "finished"])
  waiting = @pick(["", "true", "false"])
  var query = List<Text>()
  if status != "" { query.push("status={status}") }
  if waiting != "" { query.push("waiting={waiting}") }
  fitting = @lots.values().filter(lot => {
    (status == "" or status == lot.status) and (waiting == "" or waiting == "{lot.waits()}")
  })

  expect list_codes(query.join("&"), @rng.between(1, 3)) == fitting.map(lot => lot.code).sorted()
}

// Returns the kinds of refusal that came up.
fn compare_with_server(seed: u64) -> Set<Text> {
  var ledger = Ledger { rng: random.new(seed) }
  with_server(() => {
    for code in shade_codes { ledger.approve(code) }
    for step in 1..=250 {
      ledger.take_step()
      if step % 5 == 0 { ledger.take_withdrawn_step() }
      if step % 125 == 0 {
        power_loss()
        start([])
      }

      if step % 5 == 0 { ledger.check_filter() }
      if step % 25 == 0 { ledger.change_roles() }
      if step % 10 == 0 { ledger.check_every_lot() }
    }
  })

  ledger.refusals
}

test "the server agrees with a plain ledger" (seed: u64) with scenarios {
  set_time_limit(5m)
  _ = compare_with_server(seed)
}

// A lot with too many top-ups takes more steps than a run has, so top_up_routes.tests has that.
test "one run of the plain ledger meets each kind of refusal" with scenarios {
  expect compare_with_server(1).keys().sorted() == [
    "a shade's 404 not_found",
    "a shade's 409 shade_changed",
    "a shade's 409 shade_exists",
    "already_declined",
    "already_proposed",
    "already_released",
    "already_signed",
    "lot_changed",
    "lot_finished",
    "no_recipe",
    "not_in_recipe",
    "not_released",
    "not_yours",
    "over_cap",
    "own_work",
    "recipe_mismatch",
    "shade_changed",
  ]
}
