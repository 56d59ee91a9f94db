// Edits that skip a lot's own checks, as a faulty new method might. state.tests uses them to see
// that the store's rules would still refuse the change.

pub fn force_top_up(edit lot: Lot, top_up: TopUp) { lot.top_ups.push(top_up) }
