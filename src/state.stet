// The stored data, and the rules that every change to it has to pass, whichever route made it.
import server/saved_state { Tx }
import server/store
import ./shade { Code, Shade }
import ./signature { Role, Signature }

pub type State {
  pub shades: store.Table<Text, Shade> = store.Table(),  // the latest revision, by its code
}

pub State is store.Tables

pub const database = saved_state.Database<State>.new()

pub State is saved_state.Stored {
  fn rules(before: State, after: State, edit tx: Tx) {
    State { shades } = after  // A new table won't compile until it's listed here.

    shades_are_approved = shades.all_changes(before.shades, (_, was, now) => {
      now is some(shade)
        and shade.revision - 1 == (was?.revision else 0)
        and is_signed(shade.approved, :supervisor, tx)
    })

    tx.guard_rule("a shade changes only by a supervisor's next revision", shades_are_approved)
  }
}

// Whether this is the signature of whoever is making the change, and they have that role.
fn is_signed(signature: Signature, role: Role, tx: Tx) -> Bool {
  tx.role == role.number and signature.by == tx.user_id and signature.at == tx.now
}
