// The routes that propose, sign and decline top-ups. What lot_routes.stet says of its writes goes
// for these too.
import error
import json { Json }
import server/http { Request, Response, SignedIn }
import server/verbs { Verbs }
import ./access
import ./lot { Decline, Lot, Reason }
import ./lot_views
import ./recipe { Doses }
import ./refusal { gives_room }
import ./shade { Code }
import ./signature { Role }
import ./state { State, changes_only, database }

pub fn add_routes(edit router: http.Router<Text>) {
  router.write("POST /lots/:code/top-ups", propose)
  router.write("POST /lots/:code/top-ups/:number/sign", sign)
  router.write("POST /lots/:code/top-ups/:number/decline", decline)
}

spec fn sends_top_up(reply: Response, lot: Lot, number: Int) -> Bool {
  reply.bytes() is some(sent) and any view: lot_views.TopUpView {
    json.spells(sent, view) and lot_views.shows_top_up(view, lot, number)
  }
}

data ProposalForm is Json { dyes: Doses }

fn propose(caller: SignedIn<Text>, request: Request, code: Code, form: ProposalForm) -> Response {
  database.write(request, caller, (state, tx) => {
    claim changes_only(code, old state, state)
    claim if succeeds { result.status is 201 | 409 }
    claim (succeeds and result.status == 201)
      == (tx.role == Role.colorist.number
        and (old state).lots.row(code) is some(was)
        and was.is_valid_proposal(form.dyes, caller.id))
    claim if succeeds and result.status == 201 and (old state).lots.row(code) is some(was) {
      state.lots.row(code) is some(now)
        and now.top_ups.size == was.top_ups.size + 1
        and now.top_ups.last()?.dyes == form.dyes
        and now.top_ups.last()?.proposed.by == caller.id
        and sends_top_up(result, now, now.top_ups.size)
    }

    // When it has only the recipe's dyes but doesn't fit, the reply says how much would.
    claim if tx.role == Role.colorist.number
        and (old state).lots.row(code) is some(was)
        and was.released is not none
        and was.finished is none
        and was.recipe is some(kept)
        and (every name, _ in form.dyes { kept.dyes.has(name) })
        and not was.has_room_for(form.dyes) {
      succeeds and gives_room(result, was.spare_micrograms())
    }

    proposed = access.sign_as(:colorist, caller, tx)
    var lot = error.found(state.lots.get(code))
    number = lot.propose(form.dyes, proposed) catch refusal { return refusal.response() }
    state.lots.put(code, lot)
    http.json_of(201, lot_views.top_up(lot, number))
  })
}

// Returns the lot, or fails with 404 if there's no such lot or it has no such top-up.
fn lot_with_top_up(state: State, code: Code, number: Int) -> Lot {
  claim succeeds == (state.lots.row(code) is some(kept) and 1 <= number <= kept.top_ups.size)
  claim if succeeds {
    state.lots.row(code) is some(kept) and identical(result, kept)
  }

  lot = error.found(state.lots.get(code))
  if not (1 <= number <= lot.top_ups.size) { fail error.not_found() }
  lot
}

fn sign(caller: SignedIn<Text>, request: Request, code: Code, number: Int) -> Response {
  database.write(request, caller, (state, tx) => {
    claim changes_only(code, old state, state)
    claim if succeeds { result.status is 200 | 409 }
    claim (succeeds and result.status == 200)
      == (tx.role == Role.supervisor.number
        and (old state).lots.row(code) is some(was)
        and 1 <= number <= was.top_ups.size
        and was.top_ups[number - 1].is_waiting()
        and was.has_room_for(was.top_ups[number - 1].dyes)
        and not was.top_ups[number - 1].proposed.is_by(caller.id))
    claim if succeeds and result.status == 200 and (old state).lots.row(code) is some(was) {
      state.lots.row(code) is some(now)
        and sends_top_up(result, now, number)
        and every at, each in was.top_ups {
          if at == number - 1 {
            now.top_ups.get(at)?.signed?.by == caller.id
          } else {
            now.top_ups.get(at) == each
          }
        }
    }

    // When the cap is all that stands in the way, the reply says how much room there is.
    claim if tx.role == Role.supervisor.number
        and (old state).lots.row(code) is some(was)
        and 1 <= number <= was.top_ups.size
        and was.top_ups[number - 1].is_waiting()
        and not was.has_room_for(was.top_ups[number - 1].dyes) {
      succeeds and gives_room(result, was.spare_micrograms())
    }

    signed = access.sign_as(:supervisor, caller, tx)
    var lot = lot_with_top_up(state, code, number)
    lot.sign(number, signed) catch refusal { return refusal.response() }
    state.lots.put(code, lot)
    http.json_of(200, lot_views.top_up(lot, number))
  })
}

data DeclineForm is Json { reason: Reason }

fn decline(
  caller: SignedIn<Text>,
  request: Request,
  code: Code,
  number: Int,
  form: DeclineForm,
) -> Response {
  database.write(request, caller, (state, tx) => {
    claim changes_only(code, old state, state)
    claim if succeeds { result.status is 200 | 409 }
    claim (succeeds and result.status == 200)
      == ((old state).lots.row(code) is some(was)
        and 1 <= number <= was.top_ups.size
        and was.top_ups[number - 1].is_waiting()
        and (tx.role == Role.supervisor.number
          or (tx.role == Role.colorist.number
            and was.top_ups[number - 1].proposed.is_by(caller.id))))
    claim if succeeds and result.status == 200 and (old state).lots.row(code) is some(was) {
      state.lots.row(code) is some(now)
        and sends_top_up(result, now, number)
        and every at, each in was.top_ups {
          if at == number - 1 {
            now.top_ups.get(at)?.declined is some(declined)
              and declined.reason == form.reason
              and declined.by == caller.id
          } else {
            now.top_ups.get(at) == each
          }
        }
    }

    var lot = lot_with_top_up(state, code, number)
    signed = access.sign_decline(lot.top_ups[number - 1].proposed, caller, tx)
    lot.decline(number, Decline(signed, form.reason)) catch refusal { return refusal.response() }
    state.lots.put(code, lot)
    http.json_of(200, lot_views.top_up(lot, number))
  })
}
