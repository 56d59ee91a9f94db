// These tests break each rule in `State.rules` on purpose. The routes never do, so nothing else
// would notice if a rule were weakened or removed.
import json
import ./lot {
  Decline, Finish, Recipe, Release, Seen, force_finish, force_recipe, force_release, force_rewrite,
  force_shade, force_top_up, force_version,
}
import ./recipe { Dose, Doses, FabricWeight, Grams, Kilograms }
import ./refusal { Refusal }
import ./shade { ShadeDye }

fn signed(name: Str) -> Signature { Signature { by: name, at: Moment.epoch() } }

// Returns the name of the rule that this edit breaks, or "" if it's allowed. Sue and Sam are
// supervisors, and the others are colorists.
fn broken_by(name: Str, before: State, make_edit: fn(edit State)) -> Text {
  role: Role = if name is "sue" | "sam" { :supervisor } else { :colorist }
  var after = copy before, tx = saved_state.fake_tx(account_id(name), Moment.epoch(), role.number)
  make_edit(edit after)
  saved_state.run_rules(before, after, edit tx)
  if tx.broken_rule is some(broken) { "{broken.text()}" } else { "" }
}

// For 100 kg of fabric, that's 1,960 g to 2,040 g of Blue, and a cap of 300 g.
fn navy(revision: Int, approver: Str) -> Shade {
  Shade {
    revision,
    dyes: Map.of_pairs([("Blue", ShadeDye { percent_of_fabric: 2, tolerance_percent: 2 })]),
    cap_percent_of_fabric: 0.3,
    approved: signed(approver),
  }
}

fn with_navy() -> State {
  var state = State {}
  state.shades.insert("NAVY", navy(1, "sue"))
  state
}

test "a shade changes only by a supervisor's next revision" {
  rule = "a shade changes only by a supervisor's next revision"
  before = with_navy()
  expect broken_by("sam", before, state => state.shades.put("NAVY", navy(2, "sam"))) == ""
  expect broken_by("sam", before, state => state.shades.put("NAVY", navy(1, "sam"))) == rule
  expect broken_by("sam", before, state => state.shades.put("NAVY", navy(2, "sue"))) == rule
  expect broken_by("cora", before, state => state.shades.put("NAVY", navy(2, "cora"))) == rule
  expect broken_by("sam", before, state => state.shades.remove("NAVY")) == rule

  misdated = Shade { ..navy(2, "sam"), approved: Signature { by: "sam", at: Moment.epoch() + 1s } }
  expect broken_by("sam", before, state => state.shades.put("NAVY", misdated)) == rule
}

fn blue(grams: Dose) -> Doses { Map.of_pairs([("Blue", grams)]) }

// Lot L-1 is 100 kg of navy, with a draft that matches.
fn with_draft() -> State {
  var state = with_navy(), lot = Lot("NAVY", 100, signed("cora"))
  lot.draft(Recipe { dyes: blue(2000), drafted: signed("cora") })
  state.lots.insert("L-1", lot)
  state
}

fn change_lot(edit state: State, change: fn(edit Lot)) {
  expect state.lots.update("L-1", lot => change(edit lot))
}

test "a lot is for an approved shade" {
  enter = Lot("NAVY", 100, signed("cora"))
  expect broken_by("cora", with_navy(), state => state.lots.insert("L-1", enter)) == ""
  expect broken_by("cora", State {}, state => state.lots.insert("L-1", enter))
    == "a lot is for an approved shade"
}

test "a lot is never removed" {
  expect broken_by("sue", with_draft(), state => state.lots.remove("L-1"))
    == "a lot is never removed"
}

test "a lot and its recipe are signed by the colorist who wrote them" {
  rule = "a lot and its recipe are signed by the colorist who wrote them"
  for (caller, signer, expected) in [
    ("colin", "colin", ""),
    ("cora", "colin", rule),
    ("sue", "sue", rule),
  ] {
    recipe = Recipe { dyes: blue(1), drafted: signed(signer) }
    expect broken_by(
      caller,
      with_draft(),
      state => change_lot(edit state, lot => lot.draft(recipe)),
    ) == expected
    expect broken_by(caller, with_draft(), state => {
      change_lot(edit state, lot => lot.correct("NAVY", 90, signed(signer)))
    }) == expected
  }
}

// The same as `broken_by`, for an edit of lot L-1.
fn broken_by_edit(name: Str, before: State, change: fn(edit Lot)) -> Text {
  broken_by(name, before, state => change_lot(edit state, lot => change(edit lot)))
}

test "nobody erases a draft, or moves a lot to another shade without signing" {
  rule = "a lot and its recipe are signed by the colorist who wrote them"
  var before = with_draft()
  before.shades.insert("INK", navy(1, "sue"))
  expect broken_by_edit("cora", before, lot => force_recipe(edit lot, none)) == rule
  expect broken_by_edit("sue", before, lot => force_shade(edit lot, "INK")) == rule
}

// A lot to put in L-1's place, which gets around what Lot's methods refuse.
fn other_lot(fabric_kg: FabricWeight, dyes: Doses, drafts: Int = 1) -> Lot {
  var lot = Lot("NAVY", fabric_kg, signed("cora"))
  for _ in 0..drafts { lot.draft(Recipe { dyes, drafted: signed("cora") }) }
  lot
}

fn seen(version: Int, shade_revision: Int = 1) -> Seen { Seen { version, shade_revision } }

fn with_release() -> State {
  var state = with_draft()
  change_lot(edit state, lot => lot.release(seen(2), navy(1, "sue"), signed("sue")))
  state
}

test "a lot's version goes up when its shade, weight or recipe changes" {
  for lot in [other_lot(90, blue(2000)), other_lot(100, blue(2001))] {
    expect broken_by("cora", with_draft(), state => state.lots.put("L-1", lot))
      == "a lot's version goes up when its shade, weight or recipe changes"
  }
}

test "a lot isn't credited to another colorist when nothing else about it changes" {
  expect broken_by_edit("cora", with_draft(), lot => lot.correct("NAVY", 100, signed("colin")))
    == "a lot and its recipe are signed by the colorist who wrote them"
}

test "a lot's version never goes back to one that a supervisor may have read" {
  expect broken_by_edit("cora", with_draft(), lot => force_version(edit lot, 1))
    == "a lot's version goes up when its shade, weight or recipe changes"
}

test "a supervisor releases only what matches the latest shade" {
  rule = "a supervisor releases only what matches the latest shade"
  for (caller, signer, revision, expected) in [
    ("sam", "sam", 1, ""),
    ("sam", "sue", 1, rule),
    ("colin", "colin", 1, rule),
    ("sam", "sam", 2, rule),
  ] {
    expect broken_by(caller, with_draft(), state => {
      change_lot(
        edit state,
        lot => lot.release(seen(2, revision), navy(revision, "sue"), signed(signer)),
      )
    }) == expected
  }
}

test "a release that skips the check of its recipe is refused" {
  rule = "a supervisor releases only what matches the latest shade"
  release = Release { shade: navy(1, "sue"), signed: signed("sam") }
  for (dyes, expected) in [
    (`{"Blue":2040}`, ""),
    (`{"Blue":2040.000001}`, rule),
    (`{"Blue":1959.999999}`, rule),
    (`{"Blue":2000,"Gold":1}`, rule),
    (`{"Gold":2000}`, rule),
  ] {
    var before = with_navy()
    before.lots.insert("L-1", other_lot(100, json.decode<Doses>(dyes)))
    expect broken_by_edit("sam", before, lot => force_release(edit lot, release)) == expected
  }

  var no_recipe = with_navy()
  no_recipe.lots.insert("L-1", Lot("NAVY", 100, signed("cora")))
  expect broken_by_edit("sam", no_recipe, lot => force_release(edit lot, release)) == rule
}

test "a released lot doesn't take on its shade's next revision, or that one's cap" {
  revised = Shade { ..navy(2, "sue"), cap_percent_of_fabric: 1 }
  var before = with_release()
  before.shades.put("NAVY", revised)
  release = Release { shade: revised, signed: signed("sue") }
  expect broken_by_edit("sue", before, lot => force_release(edit lot, release))
    == "a released recipe never changes"
}

test "a released recipe never changes" {
  rule = "a released recipe never changes"
  expect broken_by(
    "cora",
    with_release(),
    state => state.lots.put("L-1", other_lot(100, blue(2000))),
  ) == rule

  for (fabric_kg, grams, signer) in [(101, 2000, "sue"), (100, 2001, "sue"), (100, 2000, "sam")] {
    var lot = other_lot(Kilograms(fabric_kg), blue(Grams(grams)), drafts: 2)
    lot.release(seen(3), navy(1, "sue"), signed(signer))
    expect broken_by("cora", with_release(), state => state.lots.put("L-1", lot)) == rule
  }
}

const top_up_rule = "a top-up stays on record, with who proposed it and who signed or declined it"

fn with_proposal(grams: Dose = 100) -> State {
  var state = with_release()
  change_lot(edit state, lot => { _ = lot.propose(blue(grams), signed("cora")) })
  state
}

test "a top-up is proposed by a colorist, in their own name" {
  for (caller, signer, expected) in [
    ("colin", "colin", ""),
    ("cora", "colin", top_up_rule),
    ("sue", "sue", top_up_rule),
  ] {
    expect broken_by(caller, with_proposal(), state => {
      change_lot(edit state, lot => { _ = lot.propose(blue(1), signed(signer)) })
    }) == expected
  }
}

test "a proposal is never removed or rewritten" {
  expect broken_by("cora", with_proposal(), state => { state.lots = with_release().lots })
    == top_up_rule
  expect broken_by("cora", with_proposal(), state => { state.lots = with_proposal(101).lots })
    == top_up_rule
}

fn with_sign_off(signer: Str, grams: Dose = 100) -> State {
  var state = with_proposal(grams)
  change_lot(edit state, lot => lot.sign(1, signed(signer)))
  state
}

test "a top-up is signed by a supervisor, in their own name, just as it was proposed" {
  for (caller, signer, expected) in [
    ("sam", "sam", ""),
    ("sam", "sue", top_up_rule),
    ("colin", "colin", top_up_rule),
  ] {
    expect broken_by(caller, with_proposal(), state => { state.lots = with_sign_off(signer).lots })
      == expected
  }

  expect broken_by("sam", with_proposal(), state => { state.lots = with_sign_off("sam", 101).lots })
    == top_up_rule
}

test "a top-up doesn't arrive already signed, or change its proposer as it's signed" {
  presigned = TopUp { dyes: blue(100), proposed: signed("cora"), signed: signed("sue") }
  expect broken_by_edit("cora", with_release(), lot => force_top_up(edit lot, presigned))
    == top_up_rule
  expect broken_by_edit("sue", with_proposal(), lot => force_rewrite(edit lot, 1, presigned)) == ""

  reassigned = TopUp { ..presigned, proposed: signed("colin") }
  expect broken_by_edit("sue", with_proposal(), lot => force_rewrite(edit lot, 1, reassigned))
    == top_up_rule
}

test "a top-up's signature is never removed or replaced" {
  for after in [with_proposal(), with_sign_off("sam")] {
    expect broken_by("sam", with_sign_off("sue"), state => { state.lots = copy after.lots })
      == top_up_rule
  }
}

fn declined(name: Str) -> Decline { Decline(signed(name), "a slip") }

fn with_decline(decline: Decline, grams: Dose = 100) -> State {
  var state = with_proposal(grams)
  change_lot(edit state, lot => lot.decline(1, decline))
  state
}

test "a top-up is declined by a supervisor or its proposer, in their own name, just as it was" {
  for (caller, after, expected) in [
    ("sam", with_decline(declined("sam")), ""),
    ("cora", with_decline(declined("cora")), ""),
    ("Cora", with_decline(declined("Cora")), ""),
    ("colin", with_decline(declined("colin")), top_up_rule),
    ("colin", with_decline(declined("cora")), top_up_rule),
    ("sam", with_decline(declined("sue")), top_up_rule),
    ("sam", with_decline(Decline { ..declined("sam"), at: Moment.epoch() + 1s }), top_up_rule),
    ("sam", with_decline(declined("sam"), 101), top_up_rule),
  ] {
    expect broken_by(caller, with_proposal(), state => { state.lots = copy after.lots }) == expected
  }
}

test "a top-up doesn't arrive already declined, or change its proposer as it's declined" {
  top_up = TopUp { dyes: blue(100), proposed: signed("colin"), declined: declined("cora") }
  expect broken_by_edit("colin", with_release(), lot => force_top_up(edit lot, top_up))
    == top_up_rule
  expect broken_by_edit("cora", with_proposal(), lot => force_rewrite(edit lot, 1, top_up))
    == top_up_rule
}

test "a decline is never removed, reworded or turned into a signature" {
  reworded = with_decline(Decline { ..declined("sam"), reason: "too dark" })
  for after in [with_proposal(), reworded, with_sign_off("sam")] {
    expect broken_by("sam", with_decline(declined("sam")), state => {
      state.lots = copy after.lots
    }) == top_up_rule
  }
}

test "a signed top-up is never declined" {
  both = TopUp {
    dyes: blue(100),
    proposed: signed("cora"),
    signed: signed("sam"),
    declined: declined("sam"),
  }

  for before in [with_proposal(), with_sign_off("sam"), with_decline(declined("sam"))] {
    expect broken_by_edit("sam", before, lot => force_rewrite(edit lot, 1, both)) == top_up_rule
  }

  expect broken_by("sam", with_sign_off("sam"), state => {
    state.lots = with_decline(declined("sam")).lots
  }) == top_up_rule
}

test "a top-up has only dyes of the released recipe" {
  rule = "a top-up has only dyes of the released recipe"
  for (dyes, expected) in [
    (`{"Blue":1}`, ""),
    (`{"Gold":1}`, rule),
    (`{"blue":1}`, rule),
    (`{"Blue":1,"Gold":1}`, rule),
  ] {
    top_up = TopUp { dyes: json.decode<Doses>(dyes), proposed: signed("cora") }
    before = each(with_release(), with_proposal())
    expect broken_by_edit("cora", before, lot => force_top_up(edit lot, top_up)) == expected
  }
}

const own_work_rule = "nobody releases or signs their own work"

test "nobody releases a lot that they entered or drafted" {
  release = Release { shade: navy(1, "sue"), signed: signed("sam") }
  for (entered_by, drafted_by, expected) in [
    ("cora", "colin", ""),
    ("sam", "colin", own_work_rule),
    ("cora", "sam", own_work_rule),
    ("SAM", "colin", own_work_rule),
    ("cora", "Sam", own_work_rule),
  ] {
    var before = with_navy(), draft = Lot("NAVY", 100, signed(entered_by))
    draft.draft(Recipe { dyes: blue(2000), drafted: signed(drafted_by) })
    before.lots.insert("L-1", draft)
    expect broken_by_edit("sam", before, lot => force_release(edit lot, release)) == expected
  }
}

test "nobody signs a top-up that they proposed" {
  for (proposer, expected) in [("cora", ""), ("sam", own_work_rule), ("Sam", own_work_rule)] {
    top_up = TopUp { dyes: blue(1), proposed: signed(proposer) }
    var before = with_proposal()
    change_lot(edit before, lot => force_top_up(edit lot, top_up))
    expect broken_by_edit("sam", before, lot => {
      force_rewrite(edit lot, 2, TopUp { ..top_up, signed: signed("sam") })
    }) == expected
  }
}

test "stored signatures on one's own work don't stop a lot from being topped up" {
  own = TopUp { dyes: blue(1), proposed: signed("cora"), signed: signed("cora") }
  var before = with_draft()
  change_lot(edit before, lot => {
    force_release(edit lot, Release { shade: navy(1, "sue"), signed: signed("cora") })
    force_top_up(edit lot, own)
    _ = lot.propose(blue(2), signed("cora"))
  })

  expect broken_by_edit("cora", before, lot => { _ = lot.propose(blue(3), signed("cora")) }) == ""
  expect broken_by_edit("sue", before, lot => lot.sign(2, signed("sue"))) == ""
}

const copy_rule = "a colorist's proposal isn't added again while it's waiting"

test "a colorist's proposal isn't added again while it's waiting" {
  for (before, colorist, grams, expected) in [
    (with_proposal(), "cora", 100, copy_rule),
    (with_proposal(), "Cora", 100, copy_rule),
    (with_proposal(), "cora", 101, ""),
    (with_proposal(), "colin", 100, ""),
    (with_sign_off("sue"), "cora", 100, ""),
    (with_decline(declined("sue")), "cora", 100, ""),
  ] {
    top_up = TopUp { dyes: blue(Grams(grams)), proposed: signed(colorist) }
    expect broken_by_edit(colorist, before, lot => force_top_up(edit lot, top_up)) == expected
  }
}

test "nor do two copies arrive in one change" {
  top_up = TopUp { dyes: blue(100), proposed: signed("cora") }
  expect broken_by_edit("cora", with_release(), lot => {
    for _ in 0..2 { force_top_up(edit lot, top_up) }
  }) == copy_rule
}

test "stored copies can still be signed, and a repeat is told the lowest that's waiting" {
  var state = with_proposal()
  for _ in 0..2 {
    change_lot(edit state, lot => force_top_up(edit lot, TopUp {
      dyes: blue(100),
      proposed: signed("cora"),
    }))
  }

  expect broken_by_edit("cora", state, lot => { _ = lot.propose(blue(1), signed("cora")) }) == ""
  for number in 1..=3 {
    var lot = state.lots.get("L-1") else panic("it was put there")
    expect lot.propose(blue(100), signed("cora")) fails Refusal.already_proposed(number)
    expect broken_by_edit("sue", state, stored => stored.sign(number, signed("sue"))) == ""
    change_lot(edit state, stored => stored.sign(number, signed("sue")))
  }
}

test "a lot is finished by a supervisor, in their own name" {
  rule = "a lot is finished by a supervisor, in their own name"
  for (caller, signature, expected) in [
    ("sam", signed("sam"), ""),
    ("sam", signed("sue"), rule),
    ("cora", signed("cora"), rule),
    ("sam", Signature { by: "sam", at: Moment.epoch() + 1s }, rule),
  ] {
    expect broken_by_edit(caller, with_release(), lot => lot.finish(0, :passed, signature))
      == expected
  }
}

test "a lot is cancelled by a supervisor, in their own name" {
  rule = "a lot is finished by a supervisor, in their own name"
  for (caller, signature, expected) in [
    ("sam", signed("sam"), ""),
    ("sam", signed("sue"), rule),
    ("cora", signed("cora"), rule),
  ] {
    expect broken_by_edit(caller, with_draft(), lot => lot.cancel(0, navy(1, "sue"), signature))
      == expected
  }
}

fn passed(name: Str) -> Finish { Finish(signed(name), :passed) }

fn cancelled(name: Str) -> Finish { Finish(signed(name), :cancelled) }

test "a cancelled lot was never released, and keeps the latest shade" {
  rule = "a cancelled lot was never released, and keeps the latest shade"
  shade = navy(1, "sue")
  for before in [with_draft(), with_release()] {
    expect broken_by_edit("sam", before, lot => force_finish(edit lot, cancelled("sam"))) == rule
  }

  expect broken_by_edit("sam", with_draft(), lot => {
    lot.cancel(0, shade, signed("sam"))
    force_release(edit lot, Release { shade, signed: signed("sam") })
  }) == rule

  var revised = with_draft()
  revised.shades.put("NAVY", navy(2, "sue"))
  expect broken_by_edit("sam", revised, lot => lot.cancel(0, shade, signed("sam"))) == rule
}

test "a cancelled lot isn't released or drafted afterwards" {
  rule = "a finished lot never changes"
  shade = navy(1, "sue")
  var before = with_draft()
  change_lot(edit before, lot => lot.cancel(0, shade, signed("sam")))
  release = Release { shade, signed: signed("sue") }
  expect broken_by_edit("sue", before, lot => force_release(edit lot, release)) == rule
  expect broken_by_edit("cora", before, lot => {
    force_recipe(edit lot, Recipe { dyes: blue(1), drafted: signed("cora") })
    force_version(edit lot, 3)
  }) == rule
}

test "a finished lot never changes" {
  rule = "a finished lot never changes"
  var before = with_proposal()
  change_lot(edit before, lot => lot.finish(0, :passed, signed("sam")))
  for finished in [none, some(passed("sue")), some(Finish { ..passed("sam"), outcome: :failed })] {
    expect broken_by_edit("sam", before, lot => force_finish(edit lot, finished)) == rule
  }

  late = TopUp { dyes: blue(1), proposed: signed("cora") }
  expect broken_by_edit("cora", before, lot => force_top_up(edit lot, late)) == rule
  expect broken_by_edit("sam", before, lot => force_version(edit lot, 3)) == rule
}
