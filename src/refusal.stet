// Why a lot can't take a step, and how a client is told.
import json { Json }
import server/http { Response }
import ./recipe { Fault }
import ./shade { DyeName }

pub type Refusal = already_released | no_recipe | lot_changed | recipe_mismatch(Map<DyeName, Fault>)

// It has the fields of the library's errors, which can't hold a dye's name, and then the details.
data Body is Json { error: Text, message: Text, dyes: Map<DyeName, Fault>? = none }

pub fn Refusal.response(self) -> Response {
  body = match self {
    :already_released => Body { error: "already_released", message: "the recipe has been released" }
    :no_recipe => Body { error: "no_recipe", message: "the lot has no recipe yet" }
    :lot_changed => Body {
      error: "lot_changed",
      message: "that isn't the lot's latest version, so read it again",
    }
    :recipe_mismatch(dyes) => Body {
      error: "recipe_mismatch",
      message: dyes.map((name, fault) => describe(name, fault)).join("; "),
      dyes,
    }
  }

  http.json(409, json.encode(body))
}

fn describe(dye: Str, fault: Fault) -> Text {
  match fault.problem {
    :missing => "{dye} is missing"
    :extra => "{dye} isn't in the shade"
    :outside_tolerance => "{dye} is outside tolerance"
  }
}
