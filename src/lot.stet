// A lot, and each step that it can take. Only this module can change one.
import json { Json }
import server/store
import ./recipe { Doses, FabricWeight }
import ./shade { Code }
import ./signature { Signature }

pub data Recipe is Json { dyes: Doses, drafted: Signature }

pub type Lot {
  pub readonly shade: Code,
  pub readonly fabric_kg: FabricWeight,
  pub readonly entered: Signature,
  pub readonly version: Int = 1,  // It goes up with each correction and each draft.
  pub readonly recipe: Recipe? = none,
}

pub Lot is store.Row

pub fn Lot.new(shade: Code, fabric_kg: FabricWeight, entered: Signature) -> Lot {
  Lot { shade, fabric_kg, entered }
}

pub fn Lot.correct(edit self, shade: Code, fabric_kg: FabricWeight, entered: Signature) {
  @shade = shade
  @fabric_kg = fabric_kg
  @entered = entered
  @version += 1
}

// A draft may be as wrong as it likes, since it's only judged at release.
pub fn Lot.draft(edit self, recipe: Recipe) {
  @recipe = recipe
  @version += 1
}
