// A lot, and each step that it can take. Only this module can change one.
import json { Json }
import server/store
import ./recipe { Doses, FabricWeight }
import ./refusal { Refusal }
import ./shade { Code, DyeName, Shade }
import ./signature { Signature }

pub data Recipe is Json { dyes: Doses, drafted: Signature }

// It keeps its own copy of the shade, so that a later revision can't reach a released lot.
pub data Release { shade: Shade, signed: Signature }

pub type Lot {
  pub readonly shade: Code,
  pub readonly fabric_kg: FabricWeight,
  pub readonly entered: Signature,
  pub readonly version: Int = 1,  // It goes up with each correction and each draft.
  pub readonly recipe: Recipe? = none,
  pub readonly released: Release? = none,
}

pub Lot is store.Row

pub fn Lot.new(shade: Code, fabric_kg: FabricWeight, entered: Signature) -> Lot {
  Lot { shade, fabric_kg, entered }
}

pub fn Lot.correct(edit self, shade: Code, fabric_kg: FabricWeight, entered: Signature) {
  claim fails == (old @released is not none)

  if @released is not none { fail Refusal.already_released }
  @shade = shade
  @fabric_kg = fabric_kg
  @entered = entered
  @version += 1
}

// A draft may be as wrong as it likes, since it's only judged at release.
pub fn Lot.draft(edit self, recipe: Recipe) {
  claim fails == (old @released is not none)

  if @released is not none { fail Refusal.already_released }
  @recipe = recipe
  @version += 1
}

// `seen_version` is the version that the supervisor read, and `shade` is the latest revision.
pub fn Lot.release(edit self, seen_version: Int, shade: Shade, signed: Signature) {
  claim succeeds
    == (old @released is none and seen_version == old @version and (old self).is_match(shade))
  claim if succeeds {
    identical(self, Lot { ..old self, released: Release { shade, signed } })
  }

  claim if fails { identical(self, old self) }

  if @released is not none { fail Refusal.already_released }
  draft = @recipe else fail Refusal.no_recipe
  if seen_version != @version { fail Refusal.lot_changed }
  faults = recipe.faults(draft.dyes, shade.dyes, @fabric_kg)
  if not faults.is_empty() { fail Refusal.recipe_mismatch(faults) }
  @released = Release { shade, signed }
}

spec fn Lot.is_match(self, shade: Shade) -> Bool {
  @recipe is some(draft) and every name: DyeName {
    recipe.problem_with(name, draft.dyes, shade.dyes, @fabric_kg) is none
  }
}
