# Dye lot recipe ledger

An HTTP service for a dyehouse. Colorists draft each lot's recipe, supervisors release those that
match the approved shade, and later top-ups need a supervisor's signature and stay under a cap.
NOTES.md has the questions that SPEC.md leaves open, and how each was answered.

## Running it

    stet build
    COLORIST_TOKENS=cora:[REDACTED] SUPERVISOR_TOKENS=sue:[REDACTED] tmp/main

Each of those is a comma-separated list of `name:token` pairs. Use random tokens of at least 16
bytes, and restart to add or remove someone. It listens on `HOST` and `PORT` (127.0.0.1 and 8080),
and saves in the folder `DATA` (./data). When you deploy it, list its host names in `HOSTS`.

## A lot from start to finish

    cora() { curl -s -w '\n' -H 'Authorization: Bearer [REDACTED]' "127.0.0.1:8080$@"; }
    sue() { curl -s -w '\n' -H 'Authorization: Bearer [REDACTED]' "127.0.0.1:8080$@"; }

    sue /shades/NAVY -X PUT --json '{"cap_percent_of_fabric": 0.3, "dyes": {
      "Blue": {"percent_of_fabric": 2, "tolerance_percent": 2},
      "Red": {"percent_of_fabric": 0.5, "tolerance_percent": 5}}}'
    cora /lots --json '{"code": "L-1", "shade": "NAVY", "fabric_kg": 100}'
    cora /lots/L-1/recipe -X PUT --json '{"dyes": {"Blue": 2100}}'
    sue /lots/L-1/release --json '{"version": 2}'   # 409: Blue is outside tolerance; Red is missing
    cora /lots/L-1/recipe -X PUT --json '{"dyes": {"Blue": 2010, "Red": 500}}'
    sue /lots/L-1/release --json '{"version": 3}'
    cora /lots/L-1/top-ups --json '{"dyes": {"Blue": 160, "Red": 40}}'
    sue /lots/L-1/top-ups/1/sign -X POST
    cora /lots/L-1                                  # 200 g topped up, of a cap of 300 g

## Routes

| Route | Who | What it does |
|-|-|-|
| `PUT /shades/:code` | supervisor | Approves a shade, or its next revision |
| `POST /lots` | colorist | Enters a lot |
| `PUT /lots/:code` | colorist | Corrects its `shade` and `fabric_kg`, until it's released |
| `PUT /lots/:code/recipe` | colorist | Drafts or replaces its recipe, until it's released |
| `POST /lots/:code/release` | supervisor | Releases it, given the `version` of the lot that they read |
| `POST /lots/:code/top-ups` | colorist | Proposes a top-up to a released lot |
| `POST /lots/:code/top-ups/:number/sign` | supervisor | Signs it off |
| `GET /shades/:code`, `GET /lots/:code` | either | Shows one. A lot has each dye's target and limits, its cap and all of its top-ups |
| `GET /shades`, `GET /lots` | either | Lists them by code, at most `?limit=` to a page (50, or up to 200). While a page has a `next`, pass it as `?from=` |
| `GET /healthz` | anyone | Says whether it's ready |

- **Weights** of fabric are kilograms, to 3 places, and those of dye are grams, to 6. A percentage
  of fabric has up to 4 places, and a tolerance 2. More places are refused. Targets and caps are
  then exact, and nothing is rounded in a recipe's favor. Both ends of a tolerance pass.
- **A signature** is `{"by", "at"}`: the name that the caller's token belongs to, and the server's
  time. It isn't cryptographic, so it's as trustworthy as the tokens and the data folder.
- **A refusal** is `{"error", "message"}`. It's a 403 `wrong_role`, a 422 `unknown_shade`, or a 409:
  `lot_exists`, `no_recipe`, `lot_changed`, `recipe_mismatch`, `already_released`, `not_released`,
  `not_in_recipe`, `over_cap`, `too_many_top_ups` or `already_signed`. A `recipe_mismatch` has
  `dyes`, with what's wrong with each, and an `over_cap` has `room_grams`.
- **To retry a write safely,** send an `Idempotency-Key` header. Without one, a repeated proposal is
  a second top-up.

## What's proved

These hold for every change that any route makes, taking the server library's store on trust.
- A lot is released only if no dye is missing, extra or outside tolerance for its weight, by the
  latest revision of its shade.
- Once a lot is released, its recipe, weight, cap and release signature never change.
- A lot's signed top-ups together never exceed its cap.
- No lot or top-up is removed, no top-up is rewritten, and its signer is never replaced.
- Approvals, releases and sign-offs bear the name of the supervisor who made the request, and lots,
  drafts and proposals that of the colorist.
- A lot's version goes up whenever its shade code, weight or recipe changes.

These are proved of the functions that the routes call.
- The check of a recipe finds exactly the dyes that are at fault, and what's wrong with each.
- An unreleased lot is released exactly when its recipe matches and the version given is its latest.
- An unsigned top-up is signed exactly when it fits under the cap.
- A top-up has only dyes of the shade that the lot was released for.

## What's only tested

Signing in and who has which role; that routes pass on the numbers they were sent; the replies,
including the wording that names each dye; requests at the same time; and that what was acknowledged
survives a crash, a power loss or a full disk. test/run.py takes the largest lot through the built
program.
