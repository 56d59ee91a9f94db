// A lot, and each step that it can take. Only this module can change one.
import json { Json }
import unicode
import server/store
import ./recipe { Doses, FabricWeight, Grams }
import ./refusal { Refusal }
import ./shade { Code, DyeName, Shade }
import ./signature { Signature }

pub data Recipe is Json { dyes: Doses, drafted: Signature }

// It keeps its own copy of the shade, so that a later revision can't reach a released lot.
pub data Release { shade: Shade, signed: Signature }

pub type Reason = Text
  where 1 <= it.size <= 200, unicode.trim(it) == it, "can't begin or end with a space"

// A signature and a reason. It has the signature's fields as its own, because that's how declines
// are saved and how clients read them. Holding a Signature would change what's on disk.
pub data Decline is Json { by: Text, at: Moment, reason: Reason }

pub fn Decline.new(signed: Signature, reason: Reason) -> Decline {
  Decline { by: signed.by, at: signed.at, reason }
}

pub fn Decline.signature(self) -> Signature { Signature { by: @by, at: @at } }

pub data TopUp {
  dyes: Doses,
  proposed: Signature,
  signed: Signature? = none,
  declined: Decline? = none,
}

pub fn TopUp.is_waiting(self) -> Bool { @signed is none and @declined is none }

// A real lot has a handful. These only keep a runaway client from growing one row without end.
pub const max_top_ups = 200
const max_waiting_or_signed = 100

pub type TopUps = List<TopUp> where it.size <= max_top_ups

// A cancelled lot was never dyed.
pub type Outcome = passed | failed | cancelled

// A signature and an outcome. It has the signature's fields for the same reason as a Decline.
pub data Finish is Json { by: Text, at: Moment, outcome: Outcome }

pub fn Finish.new(signed: Signature, outcome: Outcome) -> Finish {
  Finish { by: signed.by, at: signed.at, outcome }
}

pub fn Finish.signature(self) -> Signature { Signature { by: @by, at: @at } }

pub type Lot {
  pub readonly shade: Code,
  pub readonly fabric_kg: FabricWeight,
  pub readonly entered: Signature,
  pub readonly version: Int = 1,  // It goes up with each correction and each draft.
  pub readonly recipe: Recipe? = none,
  pub readonly released: Release? = none,
  pub readonly top_ups: TopUps = [],  // Clients number them from 1.
  pub readonly finished: Finish? = none,
  pub readonly shade_at_cancel: Shade? = none,  // a copy, which later revisions can't reach
}
  // Signed top-ups together never exceed the cap. Both sides are in micrograms.
  claim @top_ups.sum(each => if each.signed is none {
    0
  } else {
    each.dyes.values().sum(dose => dose.units)
  })
    <= if @released is some(release) {
      @fabric_kg.units * release.shade.cap_percent_of_fabric.units
    } else {
      0
    }

  // Nothing is added before the release.
  claim @top_ups.is_empty() or @released is not none

  claim every top_up in @top_ups { top_up.signed is none or top_up.declined is none }

  // A finished lot was either released or cancelled, never both, and has nothing waiting.
  claim if @finished is some(finished) {
    (@released is none) == (finished.outcome == :cancelled)
      and every top_up in @top_ups { not top_up.is_waiting() }
  }

  claim (@shade_at_cancel is not none) == (@finished?.outcome == :cancelled)

pub Lot is store.Row

pub fn Lot.new(shade: Code, fabric_kg: FabricWeight, entered: Signature) -> Lot {
  claim result.shade == shade and result.fabric_kg == fabric_kg and result.entered == entered
  claim result.version == 1 and result.recipe is none and result.released is none

  Lot { shade, fabric_kg, entered }
}

pub type Status = entered | drafted | released | finished

pub fn Lot.status(self) -> Status {
  if @finished is not none { return :finished }
  if @released is not none { return :released }
  if @recipe is none { :entered } else { :drafted }
}

pub fn Lot.waits_for_supervisor(self) -> Bool {
  @status() == :drafted or @top_ups.any(each => each.is_waiting())
}

// The shade that this lot is held to for good, which is the copy that it took when it was released
// or cancelled. It never has both, though they're saved apart. An open lot has none, and follows
// the latest revision.
pub fn Lot.held_shade(self) -> read Shade? { @released?.shade else @shade_at_cancel }

// Whether it can still be corrected, drafted, released or cancelled.
pub spec fn Lot.is_open(self) -> Bool { @released is none and @finished is none }

// A lot that passed or failed was released, so only a cancelled one is refused as finished.
fn Lot.check_open(self) {
  if @released is not none { fail Refusal.already_released }
  if @finished is not none { fail Refusal.lot_finished }
}

pub fn Lot.correct(edit self, shade: Code, fabric_kg: FabricWeight, entered: Signature) {
  claim succeeds == (old self).is_open()
  claim if succeeds {
    identical(self, Lot { ..old self, shade, fabric_kg, entered, version: old @version + 1 })
  }

  claim if fails { identical(self, old self) }

  @check_open()
  @shade = shade
  @fabric_kg = fabric_kg
  @entered = entered
  @version += 1
}

// A draft may be as wrong as it likes, since it's only judged at release.
pub fn Lot.draft(edit self, recipe: Recipe) {
  claim succeeds == (old self).is_open()
  claim if succeeds {
    identical(self, Lot { ..old self, recipe, version: old @version + 1 })
  }

  claim if fails { identical(self, old self) }

  @check_open()
  @recipe = recipe
  @version += 1
}

// What a lot showed when a supervisor read it.
pub data Seen is Json { version: Int, shade_revision: Int }

// `shade` is the latest revision.
pub fn Lot.release(edit self, seen: Seen, shade: Shade, signed: Signature) {
  claim succeeds
    == ((old self).is_open()
      and seen.version == old @version
      and seen.shade_revision == shade.revision
      and (old self).is_match(shade)
      and not (old self).bears_name(signed.by))
  claim if succeeds {
    identical(self, Lot { ..old self, released: Release { shade, signed } })
  }

  claim if fails { identical(self, old self) }

  // A lot is released under no revision but the one that was read.
  claim if old @released is none and @released is some(kept) {
    kept.shade.revision == seen.shade_revision
  }

  // When the recipe is what stands in the way, the refusal says so, and has every dye at fault.
  claim if fails
      and (old self).is_open()
      and seen.version == old @version
      and seen.shade_revision == shade.revision
      and not (old self).is_match(shade)
      and old @recipe is some(draft) {
    fails Refusal.recipe_mismatch(faults)
      and recipe.are_faults(faults, draft.dyes, shade.dyes, @fabric_kg)
  }

  @check_open()
  draft = @recipe else fail Refusal.no_recipe
  if seen.version != @version { fail Refusal.lot_changed(:version) }
  if seen.shade_revision != shade.revision { fail Refusal.shade_changed }
  faults = recipe.faults(draft.dyes, shade.dyes, @fabric_kg)
  prove every name, _ in faults {
    recipe.problem_with(name, draft.dyes, shade.dyes, @fabric_kg) is not none
  }

  if not faults.is_empty() { fail Refusal.recipe_mismatch(faults) }
  if @entered.is_by(signed.by) or draft.drafted.is_by(signed.by) { fail Refusal.own_work }
  @released = Release { shade, signed }
}

pub spec fn Lot.bears_name(self, name: Str) -> Bool {
  @entered.is_by(name) or (@recipe is some(draft) and draft.drafted.is_by(name))
}

pub spec fn Lot.is_match(self, shade: Shade) -> Bool {
  @recipe is some(draft) and every name: DyeName {
    recipe.problem_with(name, draft.dyes, shade.dyes, @fabric_kg) is none
  }
}

// Returns the new top-up's number. It counts for nothing until it's signed.
pub fn Lot.propose(edit self, dyes: Doses, proposed: Signature) -> Int {
  // No valid proposal is turned away.
  claim succeeds == (old self).is_valid_proposal(dyes, proposed.by)
  claim if succeeds {
    identical(@top_ups, old @top_ups + [TopUp { dyes, proposed }]) and result == @top_ups.size
  }

  claim identical(self, Lot { ..old self, top_ups: @top_ups })
  claim if fails { identical(self, old self) }

  // When it has only the recipe's dyes but doesn't fit, the refusal says how much room there is.
  claim if old @released is not none
      and old @finished is none
      and old @recipe is some(kept)
      and (every name, _ in dyes { kept.dyes.has(name) })
      and not (old self).has_room_for(dyes) {
    fails Refusal.over_cap(room) and room.units == (old self).spare_micrograms()
  }

  // A repeat is told the number of the first copy that's waiting.
  claim if fails Refusal.already_proposed(number) { @is_first_copy(number, dyes, proposed.by) }

  if @finished is not none { fail Refusal.lot_finished }
  (some(_), some(released_recipe)) = (@released, @recipe) else fail Refusal.not_released(:top_up)
  for name, _ in dyes {
    if not released_recipe.dyes.has(name) { fail Refusal.not_in_recipe(name) }
  }

  @check_room(dyes)  // The room only shrinks, so what doesn't fit now could never be signed.
  for at, top_up in @top_ups {
    if top_up.is_waiting() and top_up.dyes == dyes and top_up.proposed.is_by(proposed.by) {
      fail Refusal.already_proposed(at + 1)
    }
  }

  places_taken = @top_ups.count(each => each.declined is none)
  if places_taken >= max_waiting_or_signed or @top_ups.size == max_top_ups {
    fail Refusal.too_many_top_ups
  }

  @top_ups.push(TopUp { dyes, proposed })
  @top_ups.size
}

pub spec fn Lot.is_valid_proposal(self, dyes: Doses, colorist: Str) -> Bool {
  @released is not none
    and @finished is none
    and @recipe is some(kept)
    and (every name, _ in dyes { kept.dyes.has(name) })
    and @has_room_for(dyes)
    and (every top_up in @top_ups { not top_up.is_waiting_copy(dyes, colorist) })
    and @top_ups.count(each => each.declined is none) < 100
    and @top_ups.size < 200
}

spec fn Lot.is_first_copy(self, number: Int, dyes: Doses, colorist: Str) -> Bool {
  1 <= number <= @top_ups.size and every at in 0..number {
    @top_ups[at].is_waiting_copy(dyes, colorist) == (at == number - 1)
  }
}

spec fn TopUp.is_waiting_copy(self, dyes: Doses, colorist: Str) -> Bool {
  @signed is none and @declined is none and @dyes == dyes and @proposed.is_by(colorist)
}

pub fn Lot.sign(edit self, number: Int, signed: Signature) {
  require 1 <= number <= @top_ups.size

  // No top-up that fits is turned away, unless it's the signer's own.
  claim succeeds
    == ((old self).top_ups[number - 1].is_waiting()
      and (old self).has_room_for(old @top_ups[number - 1].dyes)
      and not (old self).top_ups[number - 1].proposed.is_by(signed.by))
  claim if succeeds {
    identical(@top_ups[number - 1], TopUp { ..old @top_ups[number - 1], signed })
  }

  // When the cap is what stands in the way, the refusal says how much room there is.
  claim if old @top_ups[number - 1].is_waiting()
      and not (old self).has_room_for(old @top_ups[number - 1].dyes) {
    fails Refusal.over_cap(room) and room.units == (old self).spare_micrograms()
  }

  // It signs no other top-up, and changes nothing else.
  claim @top_ups.size == old @top_ups.size and every at in 0..@top_ups.size {
    at == number - 1 or identical(@top_ups[at], old @top_ups[at])
  }

  claim identical(self, Lot { ..old self, top_ups: @top_ups })
  claim if fails { identical(self, old self) }

  @check_waiting(number)
  top_up = @top_ups[number - 1]
  @check_room(top_up.dyes)
  if top_up.proposed.is_by(signed.by) { fail Refusal.own_work }
  @top_ups[number - 1].signed = signed
}

pub fn Lot.decline(edit self, number: Int, declined: Decline) {
  require 1 <= number <= @top_ups.size

  claim succeeds == (old self).top_ups[number - 1].is_waiting()
  claim if succeeds {
    identical(@top_ups[number - 1], TopUp { ..old @top_ups[number - 1], declined })
  }

  // It declines no other top-up, and changes nothing else.
  claim @top_ups.size == old @top_ups.size and every at in 0..@top_ups.size {
    at == number - 1 or identical(@top_ups[at], old @top_ups[at])
  }

  claim identical(self, Lot { ..old self, top_ups: @top_ups })
  claim if fails { identical(self, old self) }

  @check_waiting(number)
  @top_ups[number - 1].declined = declined
}

fn Lot.check_waiting(self, number: Int) {
  require 1 <= number <= @top_ups.size

  if @finished is not none { fail Refusal.lot_finished }
  if @top_ups[number - 1].signed is not none { fail Refusal.already_signed }
  if @top_ups[number - 1].declined is not none { fail Refusal.already_declined }
}

// Passes or fails a released lot. `seen_total` is what its signed top-ups came to when the
// supervisor read it.
pub fn Lot.finish(edit self, seen_total: Grams, outcome: Outcome, signed: Signature) {
  require outcome != :cancelled

  claim succeeds == (old self).can_finish(seen_total)
  claim if succeeds {
    finished = Finish { by: signed.by, at: signed.at, outcome }
    identical(self, Lot { ..old self, finished, top_ups: @top_ups })
      and declines_waiting(old @top_ups, @top_ups, finished)
  }

  claim if fails { identical(self, old self) }

  // Finishing adds no dye, and takes none off the record.
  claim @signed_micrograms() == (old self).signed_micrograms()

  if @finished is not none { fail Refusal.lot_finished }
  if @released is none { fail Refusal.not_released(:finish) }
  if seen_total != @topped_up() { fail Refusal.lot_changed(:topped_up_grams) }
  declined = Decline(signed, "lot finished")
  for at in 0..@top_ups.size {
    if @top_ups[at].is_waiting() { @top_ups[at].declined = declined }
  }

  @finished = Finish(signed, outcome)
}

pub spec fn Lot.can_finish(self, seen_total: Grams) -> Bool {
  @released is not none and @finished is none and seen_total.units == @signed_micrograms()
}

// Whether each top-up that was waiting is now declined for this finish, and the rest are as they
// were.
pub spec fn declines_waiting(was: [TopUp], now: [TopUp], finished: Finish) -> Bool {
  now.size == was.size and every at in 0..was.size {
    if was[at].is_waiting() {
      now[at].declined is some(declined)
        and declined.by == finished.by
        and declined.at == finished.at
        and declined.reason == "lot finished"
        and identical(now[at], TopUp { ..was[at], declined })
    } else {
      identical(now[at], was[at])
    }
  }
}

// Closes a lot that was never released, and so has no top-ups. `shade` is the latest revision.
pub fn Lot.cancel(edit self, seen_total: Grams, shade: Shade, signed: Signature) {
  claim succeeds == (old self).can_cancel(seen_total)
  claim if succeeds {
    finished = Finish { by: signed.by, at: signed.at, outcome: :cancelled }
    identical(self, Lot { ..old self, finished, shade_at_cancel: shade })
  }

  claim if fails { identical(self, old self) }

  if @finished is not none { fail Refusal.lot_finished }
  if @released is not none { fail Refusal.already_released }
  if seen_total != 0 { fail Refusal.lot_changed(:topped_up_grams) }
  @finished = Finish(signed, :cancelled)
  @shade_at_cancel = shade
}

pub spec fn Lot.can_cancel(self, seen_total: Grams) -> Bool { @is_open() and seen_total.units == 0 }

pub spec fn Lot.has_room_for(self, dyes: Doses) -> Bool {
  @released is some(release)
    and @signed_micrograms() + micrograms(dyes) <= @cap_micrograms(release.shade)
}

pub spec fn Lot.spare_micrograms(self) -> Int {
  release = @released else return 0
  @cap_micrograms(release.shade) - @signed_micrograms()
}

pub spec fn Lot.signed_micrograms(self) -> Int {
  @top_ups.sum(each => if each.signed is none { 0 } else { micrograms(each.dyes) })
}

pub spec fn Lot.cap_micrograms(self, shade: Shade) -> Int {
  @fabric_kg.units * shade.cap_percent_of_fabric.units
}

pub spec fn micrograms(dyes: Doses) -> Int { dyes.values().sum(dose => dose.units) }

fn Lot.check_room(self, dyes: Doses) {
  // The room that a refusal gives is all that there is.
  claim if fails Refusal.over_cap(room) {
    every other: Doses { @has_room_for(other) == (micrograms(other) <= room.units) }
  }

  release = @released else fail Refusal.not_released(:top_up)
  room = recipe.cap(release.shade.cap_percent_of_fabric, @fabric_kg) - @topped_up()
  if recipe.total(dyes) > room { fail Refusal.over_cap(room) }
}

// What the signed top-ups come to.
pub fn Lot.topped_up(self) -> Grams {
  claim result.units == @signed_micrograms()

  Grams.units(@top_ups.sum(top_up => if top_up.signed is none {
    0
  } else {
    recipe.total(top_up.dyes).units
  }))
}

// How much of each dye has gone in, or none before the release.
pub fn Lot.bath(self) -> Map<DyeName, Grams>? {
  claim @is_bath(result)

  (some(_), some(released_recipe)) = (@released, @recipe) else return none
  var bath = Map<DyeName, Grams>()
  for name, dose in released_recipe.dyes {
    invariant every other: DyeName {
      if released_recipe.dyes.get(other) is some(done) and not _rest.has(other) {
        bath.get(other) is some(grams) and grams.units == done.units + @signed_micrograms_of(other)
      } else {
        not bath.has(other)
      }
    }

    added = @top_ups.sum(top_up => if top_up.signed is none {
      0
    } else {
      top_up.dyes.get(name)?.units else 0
    })

    bath[name] = Grams.units(dose.units + added)
  }

  bath
}

// Whether `shown` has just the released recipe's dyes, each with its signed top-ups added.
pub spec fn Lot.is_bath(self, shown: Map<DyeName, Grams>?) -> Bool {
  (some(_), some(kept)) = (@released, @recipe) else return shown is none
  shown is some(bath) and every name: DyeName {
    if kept.dyes.get(name) is some(dose) {
      bath.get(name) is some(grams) and grams.units == dose.units + @signed_micrograms_of(name)
    } else {
      not bath.has(name)
    }
  }
}

spec fn Lot.signed_micrograms_of(self, name: DyeName) -> Int {
  @top_ups.sum(each => if each.signed is not none and each.dyes.get(name) is some(dose) {
    dose.units
  } else {
    0
  })
}
