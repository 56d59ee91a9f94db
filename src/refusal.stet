// Why a lot can't take a step, and how a client is told.
import json { Json }
import server/http { Response }
import ./recipe { Fault, Grams }
import ./shade { DyeName }

// Each case is named for the code that clients get.
pub type Refusal =
  | already_released
  | no_recipe
  | lot_changed(StaleField)
  | shade_changed
  | recipe_mismatch(Map<DyeName, Fault>)
  | not_released(LaterStep)
  | not_in_recipe(DyeName)
  | over_cap(room: Grams)
  | already_proposed(number: Int)
  | too_many_top_ups
  | already_signed
  | already_declined
  | own_work
  | lot_finished

// What a supervisor said they read of a lot, which isn't what it has now.
pub type StaleField = version | topped_up_grams

// A step that has to wait for the release.
pub type LaterStep = top_up | finish

// It has the fields of the library's errors, which can't hold a dye's name, and then the details.
data Body is Json {
  error: Text,
  message: Text,
  dyes: Map<DyeName, Fault>? = none,
  room_grams: Grams? = none,
  number: Int? = none,
}

pub fn Refusal.response(self) -> Response {
  claim result.status == 409
  claim if self is :recipe_mismatch(faults) { names_faults(result, faults) }
  claim if self is :over_cap(room) { gives_room(result, room.units) }

  body = match self {
    :already_released => Body { error: "already_released", message: "the recipe has been released" }
    :no_recipe => Body { error: "no_recipe", message: "the lot has no recipe yet" }
    :lot_changed(:version) => Body {
      error: "lot_changed",
      message: "that isn't the lot's latest version, so read it again",
    }
    :lot_changed(:topped_up_grams) => Body {
      error: "lot_changed",
      message: "that isn't what the lot's signed top-ups come to, so read it again",
    }
    :shade_changed => Body {
      error: "shade_changed",
      message: "that isn't the latest revision of the lot's shade, so read the lot again",
    }
    :recipe_mismatch(dyes) => Body {
      error: "recipe_mismatch",
      message: dyes.map((name, fault) => describe(name, fault)).join("; "),
      dyes,
    }
    :not_released(:top_up) => Body {
      error: "not_released",
      message: "only a released lot can be topped up",
    }
    :not_released(:finish) => Body {
      error: "not_released",
      message: "only a released lot can be finished as passed or failed",
    }
    :not_in_recipe(dye) => Body {
      error: "not_in_recipe",
      message: "{dye} isn't in the released recipe",
    }
    :over_cap(room) => Body {
      error: "over_cap",
      message: "the lot's cap leaves room for only {room.text().without_trailing_zeros()} g",
      room_grams: room,
    }
    :already_proposed(number) => Body {
      error: "already_proposed",
      message: "you've proposed that already, as top-up {number}, which hasn't been signed",
      number,
    }
    :too_many_top_ups => Body {
      error: "too_many_top_ups",
      message: "the lot has as many top-ups as it can hold",
    }
    :already_signed => Body { error: "already_signed", message: "the top-up has been signed" }
    :already_declined => Body { error: "already_declined", message: "the top-up has been declined" }
    :own_work => Body {
      error: "own_work",
      message: "that's your own work, so another supervisor has to sign it",
    }
    :lot_finished => Body { error: "lot_finished", message: "the lot has been finished" }
  }

  http.json(409, json.encode(body))
}

// Whether this reply has just these dyes at fault, and its message names each of them.
pub spec fn names_faults(reply: Response, faults: Map<DyeName, Fault>) -> Bool {
  reply.status == 409 and reply.bytes() is some(sent) and any body: Body {
    json.spells(sent, body)
      and body.error == "recipe_mismatch"
      and body.dyes == faults
      and every name, _ in faults { body.message.contains(name) }
  }
}

// Whether this reply refuses a top-up for the cap, and says that there's just this much room.
pub spec fn gives_room(reply: Response, micrograms: Int) -> Bool {
  reply.status == 409 and reply.bytes() is some(sent) and any body: Body {
    json.spells(sent, body) and body.error == "over_cap" and body.room_grams?.units == micrograms
  }
}

fn describe(dye: Str, fault: Fault) -> Text {
  match fault.problem {
    :missing => "{dye} is missing"
    :extra => "{dye} isn't in the shade"
    :outside_tolerance => "{dye} is outside tolerance"
  }
}
