// Edits that skip a lot's own checks, as a faulty new method might. state.tests uses them to see
// that the store's rules would still refuse the change.

pub fn force_top_up(edit lot: Lot, top_up: TopUp) { lot.top_ups.push(top_up) }

pub fn force_release(edit lot: Lot, release: Release) { lot.released = release }

pub fn force_shade(edit lot: Lot, shade: Code) { lot.shade = shade }

pub fn force_recipe(edit lot: Lot, recipe: Recipe?) { lot.recipe = recipe }

pub fn force_version(edit lot: Lot, version: Int) { lot.version = version }

pub fn force_rewrite(edit lot: Lot, number: Int, top_up: TopUp) { lot.top_ups[number - 1] = top_up }

pub fn force_finish(edit lot: Lot, finished: Finish?) { lot.finished = finished }
