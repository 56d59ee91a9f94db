// A lot as clients see it.
import json { Json }
import ./lot { Decline, Finish, Lot, Outcome, Recipe, Status, TopUp, micrograms }
import ./recipe { Doses, Grams, Kilograms, Target }
import ./shade { DyeName, Shade }
import ./signature { Signature }
import ./state { State }

pub data Summary is Json {
  code: Text,
  status: Status,
  shade: Text,
  fabric_kg: Kilograms,
  unsigned_top_ups: Int,
  outcome: Outcome?,
}

pub fn summary(code: Str, lot: Lot) -> Summary {
  Summary {
    code,
    status: lot.status(),
    shade: lot.shade,
    fabric_kg: lot.fabric_kg,
    unsigned_top_ups: lot.top_ups.count(each => each.is_waiting()),
    outcome: lot.finished?.outcome,
  }
}

pub type TopUpStatus = waiting | signed | declined

pub data TopUpView is Json {
  number: Int,
  status: TopUpStatus,
  dyes: Doses,
  proposed: Signature,
  signed: Signature?,
  declined: Decline?,
}

fn top_up_status(kept: TopUp) -> TopUpStatus {
  if kept.signed is not none { return :signed }
  if kept.declined is none { :waiting } else { :declined }
}

pub fn top_up(lot: Lot, number: Int) -> TopUpView {
  require 1 <= number <= lot.top_ups.size
  claim shows_top_up(result, lot, number)

  kept = lot.top_ups[number - 1]
  TopUp { dyes, proposed, signed, declined } = kept
  TopUpView { number, status: top_up_status(kept), dyes, proposed, signed, declined }
}

pub spec fn shows_top_up(view: TopUpView, lot: Lot, number: Int) -> Bool {
  lot.top_ups.get(number - 1) is some(kept)
    and view.number == number
    and view.dyes == kept.dyes
    and view.proposed == kept.proposed
    and view.signed == kept.signed
    and view.declined == kept.declined
    and (view.status == :signed) == (kept.signed is not none)
    and (view.status == :declined) == (kept.declined is not none)
}

pub data Detail is Json {
  code: Text,
  status: Status,
  version: Int,
  shade: Text,
  shade_revision: Int,        // the revision that the targets and the cap come from
  shade_approved: Signature,  // that revision's
  fabric_kg: Kilograms,
  entered: Signature,
  targets: Map<DyeName, Target>,
  recipe: Recipe?,
  released: Signature?,
  finished: Finish?,
  cap_grams: Grams,
  topped_up_grams: Grams,
  bath_grams: Map<DyeName, Grams>?,
  top_ups: List<TopUpView>,
}

pub fn detail(state: State, code: Str, lot: Lot) -> Detail {
  claim shows_lot(result, state, code, lot)

  // Nobody is shown room that the lot doesn't have, or a lot that's over its cap.
  claim result.topped_up_grams <= result.cap_grams
  claim if lot.released is not none {
    every dyes: Doses {
      lot.has_room_for(dyes)
        == (result.topped_up_grams.units + micrograms(dyes) <= result.cap_grams.units)
    }
  }

  // A cancelled lot puts no dye on record.
  claim if result.finished?.outcome == :cancelled {
    result.released is none
      and result.bath_grams is none
      and result.top_ups.is_empty()
      and result.topped_up_grams.units == 0
  }

  // Without `read`, this would copy the whole shade.
  shade: read Shade = lot.held_shade() else state.latest_shade(lot)
  Detail {
    code,
    status: lot.status(),
    version: lot.version,
    shade: lot.shade,
    shade_revision: shade.revision,
    shade_approved: shade.approved,
    fabric_kg: lot.fabric_kg,
    entered: lot.entered,
    targets: recipe.targets(shade.dyes, lot.fabric_kg),
    recipe: lot.recipe,
    released: lot.released?.signed,
    finished: lot.finished,
    cap_grams: recipe.cap(shade.cap_percent_of_fabric, lot.fabric_kg),
    topped_up_grams: lot.topped_up(),
    bath_grams: lot.bath(),
    top_ups: List.filled_by(lot.top_ups.size, index => top_up(lot, index + 1)),
  }
}

// A lot is held to the shade that it was released or cancelled under, and until then to the latest.
pub spec fn shows_lot(view: Detail, state: State, code: Str, lot: Lot) -> Bool {
  view.code == code
    and shows_record(view, lot)
    and if lot.released is some(release) {
      shows_limits(view, lot, release.shade)
    } else if lot.shade_at_cancel is some(kept) {
      shows_limits(view, lot, kept)
    } else {
      state.shades.row(lot.shade) is some(latest) and shows_limits(view, lot, latest)
    }
}

// Whatever happens to the rest of the ledger, a finished lot is shown in the same way.
pub proof fn finished_view_stays(view: Detail, then: State, now: State, code: Text, lot: Lot) {
  claim if lot.finished is not none {
    shows_lot(view, then, code, lot) == shows_lot(view, now, code, lot)
  }
}

spec fn shows_record(view: Detail, lot: Lot) -> Bool {
  view.version == lot.version
    and view.shade == lot.shade
    and view.fabric_kg == lot.fabric_kg
    and view.entered == lot.entered
    and view.recipe == lot.recipe
    and view.released == lot.released?.signed
    and view.finished == lot.finished
    and (view.status == :finished) == (lot.finished is not none)
    and (view.status == :released) == (lot.released is not none and lot.finished is none)
    and (view.status == :entered) == (lot.is_open() and lot.recipe is none)
    and view.topped_up_grams.units == lot.signed_micrograms()
    and lot.is_bath(view.bath_grams)
    and view.top_ups.size == lot.top_ups.size
    and every at, each in view.top_ups { shows_top_up(each, lot, at + 1) }
}

spec fn shows_limits(view: Detail, lot: Lot, shade: Shade) -> Bool {
  view.shade_revision == shade.revision
    and view.shade_approved == shade.approved
    and view.cap_grams.units == lot.cap_micrograms(shade)
    and recipe.are_targets(view.targets, shade.dyes, lot.fabric_kg)
}
