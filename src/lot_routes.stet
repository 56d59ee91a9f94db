// The routes for a lot's own steps, from entering it to finishing or cancelling it.
//
// Each write reads, checks and saves its lot in one change, and changes run one at a time, so two
// requests can't both pass a check that only one of them should.
//
// Each write claims that it touches one lot, when it's accepted, that it then stores what it was
// sent, and that it replies with what it stored. Anything else is a failure or a 409, so a refusal
// never looks like success, and the store discards its edits.
import error
import json { Json }
import server/http { Request, Response, SignedIn }
import server/verbs { Verbs }
import ./access
import ./lot { Lot, Outcome, Recipe, Seen, Status, declines_waiting }
import ./lot_list_routes { fits }
import ./lot_views
import ./recipe { Doses, FabricWeight, Fault, Grams }
import ./refusal { names_faults }
import ./shade { Code, DyeName }
import ./signature { Role }
import ./state { State, changes_only, database }

pub fn add_routes(edit router: http.Router<Text>) {
  router.read("GET /lots/:code", show)
  router.write("POST /lots", enter)
  router.write("PUT /lots/:code", correct)
  router.write("PUT /lots/:code/recipe", draft)
  router.write("POST /lots/:code/release", release)
  router.write("POST /lots/:code/finish", finish)
}

fn show(_: SignedIn<Text>, request: Request, code: Code) -> lot_views.Detail {
  database.read(request, state => {
    claim succeeds == (state.lots.row(code) is not none)
    claim if succeeds {
      state.lots.row(code) is some(lot) and lot_views.shows_lot(result, state, code, lot)
    }

    lot_views.detail(state, code, error.found(state.lots.get(code)))
  })
}

spec fn sends_lot(reply: Response, state: State, code: Code) -> Bool {
  state.lots.row(code) is some(lot) and reply.bytes() is some(sent) and any view: lot_views.Detail {
    json.spells(sent, view) and lot_views.shows_lot(view, state, code, lot)
  }
}

data NewLot is Json { code: Code, shade: Code, fabric_kg: FabricWeight }

fn enter(caller: SignedIn<Text>, request: Request, form: NewLot) -> Response {
  database.write(request, caller, (state, tx) => {
    claim changes_only(form.code, old state, state)
    claim if succeeds { result.status == 201 }
    claim succeeds
      == (tx.role == Role.colorist.number
        and (old state).lots.row(form.code) is none
        and state.shades.row(form.shade) is not none)
    claim if succeeds {
      state.lots.row(form.code) is some(now)
        and now.shade == form.shade
        and now.fabric_kg == form.fabric_kg
        and now.entered.by == caller.id
        and now.recipe is none
        and sends_lot(result, state, form.code)
    }

    entered = access.sign_as(:colorist, caller, tx)
    if state.lots.has(form.code) { fail error.conflict("that lot exists", code: "lot_exists") }
    check_shade(state, form.shade)
    lot = Lot(form.shade, form.fabric_kg, entered)
    state.lots.insert(form.code, lot)
    http.json_of(201, lot_views.detail(state, form.code, lot))
  })
}

data Correction is Json { shade: Code, fabric_kg: FabricWeight }

fn correct(caller: SignedIn<Text>, request: Request, code: Code, form: Correction) -> Response {
  database.write(request, caller, (state, tx) => {
    claim changes_only(code, old state, state)
    claim if succeeds { result.status is 200 | 409 }
    claim (succeeds and result.status == 200)
      == (tx.role == Role.colorist.number
        and (old state).lots.row(code) is some(was)
        and was.is_open()
        and state.shades.row(form.shade) is not none)
    claim if succeeds and result.status == 200 {
      state.lots.row(code) is some(now)
        and now.shade == form.shade
        and now.fabric_kg == form.fabric_kg
        and now.entered.by == caller.id
        and now.recipe == (old state).lots.row(code)?.recipe
        and sends_lot(result, state, code)
    }

    entered = access.sign_as(:colorist, caller, tx)
    var lot = error.found(state.lots.get(code))
    check_shade(state, form.shade)
    lot.correct(form.shade, form.fabric_kg, entered) catch refusal { return refusal.response() }
    state.lots.put(code, lot)
    http.json_of(200, lot_views.detail(state, code, lot))
  })
}

fn check_shade(state: State, code: Code) {
  if not state.shades.has(code) {
    fail error.new(422, "no shade has that code", code: "unknown_shade")
  }
}

data DraftForm is Json { dyes: Doses }

fn draft(caller: SignedIn<Text>, request: Request, code: Code, form: DraftForm) -> Response {
  database.write(request, caller, (state, tx) => {
    claim changes_only(code, old state, state)
    claim if succeeds { result.status is 200 | 409 }
    claim (succeeds and result.status == 200)
      == (tx.role == Role.colorist.number
        and (old state).lots.row(code) is some(was)
        and was.is_open())
    claim if succeeds and result.status == 200 and (old state).lots.row(code) is some(was) {
      state.lots.row(code) is some(now)
        and now.recipe?.dyes == form.dyes
        and now.recipe?.drafted.by == caller.id
        and now.shade == was.shade
        and now.fabric_kg == was.fabric_kg
        and sends_lot(result, state, code)
    }

    drafted = access.sign_as(:colorist, caller, tx)
    var lot = error.found(state.lots.get(code))
    lot.draft(Recipe { dyes: form.dyes, drafted }) catch refusal { return refusal.response() }
    state.lots.put(code, lot)
    http.json_of(200, lot_views.detail(state, code, lot))
  })
}

fn release(caller: SignedIn<Text>, request: Request, code: Code, seen: Seen) -> Response {
  database.write(request, caller, (state, tx) => {
    claim changes_only(code, old state, state)
    claim if succeeds { result.status is 200 | 409 }
    claim (succeeds and result.status == 200)
      == (tx.role == Role.supervisor.number
        and (old state).lots.row(code) is some(was)
        and was.is_open()
        and was.version == seen.version
        and state.shades.row(was.shade) is some(latest)
        and latest.revision == seen.shade_revision
        and was.is_match(latest)
        and not was.bears_name(caller.id))
    claim if succeeds and result.status == 200 {
      state.lots.row(code) is some(now)
        and now.released?.signed.by == caller.id
        and now.version == seen.version
        and sends_lot(result, state, code)
    }

    // However the request ends, it releases the lot under no revision but the one that was read.
    claim if (old state).lots.row(code)?.released is none
        and state.lots.row(code)?.released is some(kept) {
      kept.shade.revision == seen.shade_revision
    }

    // When the recipe is all that stands in the way, the reply names every dye at fault.
    claim if tx.role == Role.supervisor.number
        and (old state).lots.row(code) is some(was)
        and was.is_open()
        and was.version == seen.version
        and was.recipe is some(drafted)
        and state.shades.row(was.shade) is some(latest)
        and latest.revision == seen.shade_revision
        and not was.is_match(latest) {
      succeeds and any faults: Map<DyeName, Fault> {
        recipe.are_faults(faults, drafted.dyes, latest.dyes, was.fabric_kg)
          and names_faults(result, faults)
      }
    }

    signed = access.sign_as(:supervisor, caller, tx)
    var lot = error.found(state.lots.get(code))
    shade = state.latest_shade(lot)
    lot.release(seen, shade, signed) catch refusal { return refusal.response() }
    state.lots.put(code, lot)
    http.json_of(200, lot_views.detail(state, code, lot))
  })
}

data FinishForm is Json { outcome: Outcome, topped_up_grams: Grams }

// Clients cancel a lot by this route too.
fn finish(caller: SignedIn<Text>, request: Request, code: Code, form: FinishForm) -> Response {
  database.write(request, caller, (state, tx) => {
    claim changes_only(code, old state, state)
    claim if succeeds { result.status is 200 | 409 }
    claim (succeeds and result.status == 200)
      == (tx.role == Role.supervisor.number
        and (old state).lots.row(code) is some(was)
        and if form.outcome == :cancelled {
          was.can_cancel(form.topped_up_grams)
        } else {
          was.can_finish(form.topped_up_grams)
        })

    claim if succeeds and result.status == 200 and (old state).lots.row(code) is some(was) {
      state.lots.row(code) is some(now)
        and now.finished is some(finished)
        and finished.outcome == form.outcome
        and finished.by == caller.id
        and now.version == was.version
        and now.signed_micrograms() == form.topped_up_grams.units
        and declines_waiting(was.top_ups, now.top_ups, finished)
        and sends_lot(result, state, code)
    }

    // A cancel leaves the lot as it was shown, and it waits for nobody.
    claim if succeeds
        and result.status == 200
        and form.outcome == :cancelled
        and (old state).lots.row(code) is some(was) {
      state.lots.row(code) is some(now)
        and now.shade == was.shade
        and now.fabric_kg == was.fabric_kg
        and now.entered == was.entered
        and now.recipe == was.recipe
        and now.shade_at_cancel == state.shades.row(was.shade)
        and fits(now, :finished, false)
    }

    signed = access.sign_as(:supervisor, caller, tx)
    var lot = error.found(state.lots.get(code))
    match form.outcome {
      :passed | :failed => lot.finish(form.topped_up_grams, form.outcome, signed)
      :cancelled => lot.cancel(form.topped_up_grams, state.latest_shade(lot), signed)
    } catch refusal {
      return refusal.response()
    }

    state.lots.put(code, lot)
    http.json_of(200, lot_views.detail(state, code, lot))
  })
}
