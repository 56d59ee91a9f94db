// The stored data, and the rules that every change to it has to pass, whichever route made it.
import server/saved_state { Tx }
import server/store
import ./lot { Lot, TopUp }
import ./recipe
import ./shade { Code, Shade }
import ./signature { Role, Signature }

pub type State {
  pub shades: store.Table<Text, Shade> = store.Table(),  // the latest revision, by its code
  pub lots: store.Table<Text, Lot> = store.Table(),      // by its code
}

pub State is store.Tables

pub const database = saved_state.Database<State>.new()

pub fn State.latest_shade(self, lot: Lot) -> Shade {
  @shades.get(lot.shade) else panic("a lot's shade exists, and is never removed")
}

pub State is saved_state.Stored {
  fn rules(before: State, after: State, edit tx: Tx) {
    State { shades, lots } = after  // A new table won't compile until it's listed here.

    shades_are_approved = shades.all_changes(before.shades, (_, was, now) => {
      now is some(shade)
        and shade.revision - 1 == (was?.revision else 0)
        and is_signed(shade.approved, :supervisor, tx)
    })

    tx.guard_rule("a shade changes only by a supervisor's next revision", shades_are_approved)

    shades_exist = lots.all_new_values(before.lots, lot => lot.shade, code => shades.has(code))
    tx.guard_rule("a lot is for an approved shade", shades_exist)

    lots_are_kept = lots.all_changes(before.lots, (_, _, now) => now is not none)
    tx.guard_rule("a lot is never removed", lots_are_kept)

    colorists_draft = lots.all_new_values(
      before.lots,
      lot => lot.entered,
      entered => is_signed(entered, :colorist, tx),
    )
      and lots.all_new_values(
        before.lots,
        lot => lot.recipe,
        written => {
          if written is some(draft) { is_signed(draft.drafted, :colorist, tx) } else { true }
        },
      )

    tx.guard_rule("a lot and its recipe are signed by the colorist who wrote them", colorists_draft)

    edits_show = lots.all_changes(before.lots, (_, was, now) => {
      if was is some(old_lot) and now is some(lot) {
        lot.version > old_lot.version or is_same_draft(old_lot, lot)
      } else {
        true
      }
    })

    tx.guard_rule("a lot's version goes up when its shade, weight or recipe changes", edits_show)

    releases_match = lots.all_changes(before.lots, (_, was, now) => {
      if was?.released is none and now is some(lot) and lot.released is some(release) {
        is_signed(release.signed, :supervisor, tx)
          and shades.get(lot.shade) == release.shade
          and lot.recipe is some(draft)
          and recipe.faults(draft.dyes, release.shade.dyes, lot.fabric_kg).is_empty()
      } else {
        true
      }
    })

    tx.guard_rule("a supervisor releases only what matches the latest shade", releases_match)

    releases_are_final = lots.all_changes(before.lots, (_, was, now) => {
      if was is some(old_lot) and old_lot.released is not none {
        now is some(lot) and is_same_draft(old_lot, lot) and lot.released == old_lot.released
      } else {
        true
      }
    })

    tx.guard_rule("a released recipe never changes", releases_are_final)

    top_ups_stay = lots.all_changes(before.lots, (_, was, now) => {
      keeps_top_ups(was?.top_ups else [], now?.top_ups else [], tx)
    })

    tx.guard_rule("a top-up stays on record, with who proposed it and who signed it", top_ups_stay)
  }
}

fn is_same_draft(a: Lot, b: Lot) -> Bool {
  a.shade == b.shade
    and a.fabric_kg == b.fabric_kg
    and a.entered == b.entered
    and a.recipe == b.recipe
}

fn keeps_top_ups(was: [TopUp], now: [TopUp], tx: Tx) -> Bool {
  was.size <= now.size and every at in 0..now.size {
    if at < was.size {
      now[at] == was[at] or is_sign_off(was[at], now[at], tx)
    } else {
      is_signed(now[at].proposed, :colorist, tx) and now[at].signed is none
    }
  }
}

fn is_sign_off(was: TopUp, now: TopUp, tx: Tx) -> Bool {
  was.signed is none
    and now.signed is some(signature)
    and is_signed(signature, :supervisor, tx)
    and now.dyes == was.dyes
    and now.proposed == was.proposed
}

// Whether this is the signature of whoever is making the change, and they have that role.
fn is_signed(signature: Signature, role: Role, tx: Tx) -> Bool {
  tx.role == role.number and signature.by == tx.user_id and signature.at == tx.now
}
