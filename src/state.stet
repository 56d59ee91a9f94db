// The stored data, and the rules that every change to it has to pass, whichever route made it.
import server/saved_state { Tx }
import server/store
import ./lot { Lot, TopUp }
import ./recipe
import ./shade { Code, Shade }
import ./signature { Role, Signature, account_id }

pub type State {
  pub shades: store.Table<Text, Shade> = store.Table(),  // the latest revision, by its code
  pub lots: store.Table<Text, Lot, store.InMemory, LotIndexes> = store.Table(),  // by its code
}

pub State is store.Tables

// There's one for each way to filter the list, so that it never reads a lot that doesn't fit.
pub data LotIndexes {
  status: store.Index<Text>,
  waiting: store.Index<Bool>,
  status_and_waiting: store.Index<(Text, Bool)>,
}

pub LotIndexes is store.Indexes<Text, Lot> {
  fn add_keys(edit self, _code: Text, lot: Lot) {
    (status, waiting) = (lot.status().name, lot.waits_for_supervisor())
    @status.add(status)
    @waiting.add(waiting)
    @status_and_waiting.add((status, waiting))
  }
}

pub const database = saved_state.Database<State>.new()

pub fn State.latest_shade(self, lot: Lot) -> Shade {
  @shades.get(lot.shade) else panic("a lot's shade exists, and is never removed")
}

// Whether everything but this lot is as it was.
pub spec fn changes_only(code: Code, before: State, after: State) -> Bool {
  after.lots.differs_only_at(before.lots, code) and identical(after.shades, before.shades)
}

pub State is saved_state.Stored {
  fn rules(before: State, after: State, edit tx: Tx) {
    State { shades, lots } = after  // A new table won't compile until it's listed here.

    shades_are_approved = tx.keeps_rule(
      "a shade changes only by a supervisor's next revision",
      shades.all_changes(before.shades, (_, was, now) => is_next_revision(was, now, tx)),
    )
    proved require shades_are_approved

    shades_exist = tx.keeps_rule(
      "a lot is for an approved shade",
      lots.all_new_values(before.lots, lot => lot.shade, code => shades.has(code)),
    )
    proved require shades_exist

    lots_are_kept = tx.keeps_rule(
      "a lot is never removed",
      lots.all_changes(before.lots, (_, _, now) => now is not none),
    )
    proved require lots_are_kept

    colorists_draft = tx.keeps_rule(
      "a lot and its recipe are signed by the colorist who wrote them",
      lots.all_changes(before.lots, (_, was, now) => is_colorists_work(was, now, tx)),
    )
    proved require colorists_draft

    edits_show = tx.keeps_rule(
      "a lot's version goes up when its shade, weight or recipe changes",
      lots.all_changes(before.lots, (_, was, now) => shows_edit(was, now)),
    )
    proved require edits_show

    releases_match = tx.keeps_rule(
      "a supervisor releases only what matches the latest shade",
      lots.all_changes(before.lots, (_, was, now) => is_sound_release(was, now, after, tx)),
    )
    proved require releases_match

    releases_are_final = tx.keeps_rule(
      "a released recipe never changes",
      lots.all_changes(before.lots, (_, was, now) => keeps_release(was, now)),
    )
    proved require releases_are_final

    top_ups_stay = tx.keeps_rule(
      "a top-up stays on record, with who proposed it and who signed or declined it",
      lots.all_changes(
        before.lots,
        (_, was, now) => keeps_top_ups(was?.top_ups else [], now?.top_ups else [], tx),
      ),
    )
    proved require top_ups_stay

    no_new_dyes = tx.keeps_rule(
      "a top-up has only dyes of the released recipe",
      lots.all_changes(before.lots, (_, was, now) => adds_no_dye(was, now)),
    )
    proved require no_new_dyes

    takes_two_people = tx.keeps_rule(
      "nobody releases or signs their own work",
      lots.all_changes(
        before.lots,
        (_, was, now) => releases_others_work(was, now) and signs_others_top_ups(was, now),
      ),
    )
    proved require takes_two_people

    no_second_copies = tx.keeps_rule(
      "a colorist's proposal isn't added again while it's waiting",
      lots.all_changes(before.lots, (_, was, now) => adds_no_copy(was, now)),
    )
    proved require no_second_copies

    supervisors_finish = tx.keeps_rule(
      "a lot is finished by a supervisor, in their own name",
      lots.all_changes(before.lots, (_, was, now) => is_supervisors_finish(was, now, tx)),
    )
    proved require supervisors_finish

    cancels_are_sound = tx.keeps_rule(
      "a cancelled lot was never released, and keeps the latest shade",
      lots.all_changes(before.lots, (_, was, now) => is_sound_cancel(was, now, after)),
    )
    proved require cancels_are_sound

    finishes_are_final = tx.keeps_rule(
      "a finished lot never changes",
      lots.all_old_rows(before.lots, lot => lot.finished is none),
    )
    proved require finishes_are_final
  }
}

// Each of these is given a row as it was and as it is now. None means that there's no such row.

fn is_next_revision(was: Shade?, now: Shade?, tx: Tx) -> Bool {
  now is some(shade)
    and shade.revision - 1 == (was?.revision else 0)
    and is_signed(shade.approved, :supervisor, tx)
}

fn is_colorists_work(was: Lot?, now: Lot?, tx: Tx) -> Bool {
  lot = now else return true
  is_untouched = was is some(old_lot) and is_same_entry(old_lot, lot)
  (is_untouched or is_signed(lot.entered, :colorist, tx))
    and (lot.recipe == was?.recipe
      or (lot.recipe is some(draft) and is_signed(draft.drafted, :colorist, tx)))
}

fn shows_edit(was: Lot?, now: Lot?) -> Bool {
  (some(old_lot), some(lot)) = (was, now) else return true
  lot.version > old_lot.version or (lot.version == old_lot.version and is_same_draft(old_lot, lot))
}

fn is_sound_release(was: Lot?, now: Lot?, state: State, tx: Tx) -> Bool {
  if was?.released is not none { return true }
  lot = now else return true
  release = lot.released else return true
  is_signed(release.signed, :supervisor, tx)
    and state.shades.get(lot.shade) == release.shade
    and lot.recipe is some(draft)
    and recipe.faults(draft.dyes, release.shade.dyes, lot.fabric_kg).is_empty()
}

fn keeps_release(was: Lot?, now: Lot?) -> Bool {
  old_lot = was else return true
  if old_lot.released is none { return true }
  now is some(lot) and is_same_draft(old_lot, lot) and lot.released == old_lot.released
}

fn is_same_entry(a: Lot, b: Lot) -> Bool {
  a.shade == b.shade and a.fabric_kg == b.fabric_kg and a.entered == b.entered
}

fn is_same_draft(a: Lot, b: Lot) -> Bool { is_same_entry(a, b) and a.recipe == b.recipe }

fn keeps_top_ups(was: [TopUp], now: [TopUp], tx: Tx) -> Bool {
  was.size <= now.size and every at in 0..now.size {
    if at < was.size {
      now[at] == was[at] or is_sign_off(was[at], now[at], tx) or is_decline(was[at], now[at], tx)
    } else {
      is_signed(now[at].proposed, :colorist, tx) and now[at].is_waiting()
    }
  }
}

fn is_sign_off(was: TopUp, now: TopUp, tx: Tx) -> Bool {
  was.is_waiting()
    and now.signed is some(signature)
    and is_signed(signature, :supervisor, tx)
    and now.declined is none
    and now.dyes == was.dyes
    and now.proposed == was.proposed
}

fn is_decline(was: TopUp, now: TopUp, tx: Tx) -> Bool {
  signature = now.declined?.signature() else return false
  was.is_waiting()
    and (is_signed(signature, :supervisor, tx)
      or (is_signed(signature, :colorist, tx) and was.proposed.is_by(signature.by)))
    and now.signed is none
    and now.dyes == was.dyes
    and now.proposed == was.proposed
}

// It looks at new top-ups alone, since the other rules keep older ones and the recipe as they were.
fn adds_no_dye(was: Lot?, now: Lot?) -> Bool {
  lot = now else return true
  every at in (was?.top_ups.size else 0)..lot.top_ups.size {
    lot.recipe is some(released)
      and every name, _ in lot.top_ups[at].dyes { released.dyes.has(name) }
  }
}

// The next two look at new signatures alone, since one that's already stored stands.
fn releases_others_work(was: Lot?, now: Lot?) -> Bool {
  if was?.released is not none { return true }
  lot = now else return true
  release = lot.released else return true
  not lot.entered.is_by(release.signed.by)
    and not (lot.recipe is some(draft) and draft.drafted.is_by(release.signed.by))
}

fn signs_others_top_ups(was: Lot?, now: Lot?) -> Bool {
  lot = now else return true
  earlier = was?.top_ups else []
  every at, top_up in lot.top_ups {
    earlier.get(at)?.signed is not none
      or not (top_up.signed is some(signature) and top_up.proposed.is_by(signature.by))
  }
}

// It looks at new top-ups alone, since copies that are already stored stand, and can be signed.
fn adds_no_copy(was: Lot?, now: Lot?) -> Bool {
  lot = now else return true
  every at in (was?.top_ups.size else 0)..lot.top_ups.size {
    added = lot.top_ups[at]
    lot.top_ups[..at].all(earlier => {
      not earlier.is_waiting()
        or earlier.dyes != added.dyes
        or not earlier.proposed.is_by(added.proposed.by)
    })
  }
}

fn is_supervisors_finish(was: Lot?, now: Lot?, tx: Tx) -> Bool {
  if was?.finished is not none { return true }
  finished = now?.finished else return true
  is_signed(finished.signature(), :supervisor, tx)
}

fn is_sound_cancel(was: Lot?, now: Lot?, state: State) -> Bool {
  if was?.finished is not none { return true }
  lot = now else return true
  if lot.finished?.outcome != :cancelled { return true }
  lot.released is none and lot.shade_at_cancel == state.shades.get(lot.shade)
}

// Whether this is the signature of whoever is making the change, and they have that role.
fn is_signed(signature: Signature, role: Role, tx: Tx) -> Bool {
  tx.role == role.number and account_id(signature.by) == tx.user_id and signature.at == tx.now
}
