// A lot as clients see it.
import json { Json }
import ./lot { Lot, Recipe, TopUp }
import ./recipe { Doses, Grams, Kilograms, Target }
import ./signature { Signature }
import ./state { State }

pub type Status = entered | drafted | released

fn status(lot: Lot) -> Status {
  if lot.released is not none { return :released }
  if lot.recipe is none { :entered } else { :drafted }
}

pub data Summary is Json {
  code: Text,
  status: Status,
  shade: Text,
  fabric_kg: Kilograms,
  unsigned_top_ups: Int,
}

pub fn summary(code: Str, lot: Lot) -> Summary {
  Summary {
    code,
    status: status(lot),
    shade: lot.shade,
    fabric_kg: lot.fabric_kg,
    unsigned_top_ups: lot.top_ups.count(each => each.signed is none),
  }
}

pub data TopUpView is Json { number: Int, dyes: Doses, proposed: Signature, signed: Signature? }

pub fn top_up(lot: Lot, number: Int) -> TopUpView {
  TopUp { dyes, proposed, signed } = lot.top_ups[number - 1]
  TopUpView { number, dyes, proposed, signed }
}

pub data Detail is Json {
  code: Text,
  status: Status,
  version: Int,
  shade: Text,
  shade_revision: Int,  // the revision that the targets and the cap come from
  fabric_kg: Kilograms,
  entered: Signature,
  targets: Map<Text, Target>,
  recipe: Recipe?,
  released: Signature?,
  cap_grams: Grams,
  topped_up_grams: Grams,
  top_ups: List<TopUpView>,
}

pub fn detail(state: State, code: Str, lot: Lot) -> Detail {
  shade = lot.released?.shade else state.latest_shade(lot)
  var targets = Map<Text, Target>()
  for name, dye in shade.dyes { targets[name] = recipe.target(dye, lot.fabric_kg) }

  Detail {
    code,
    status: status(lot),
    version: lot.version,
    shade: lot.shade,
    shade_revision: shade.revision,
    fabric_kg: lot.fabric_kg,
    entered: lot.entered,
    targets,
    recipe: lot.recipe,
    released: lot.released?.signed,
    cap_grams: recipe.cap(shade.cap_percent_of_fabric, lot.fabric_kg),
    topped_up_grams: lot.topped_up(),
    top_ups: List.filled_by(lot.top_ups.size, index => top_up(lot, index + 1)),
  }
}
