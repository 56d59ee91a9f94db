# Dye lot recipe ledger

This is an HTTP service that keeps a dyehouse's record of which dyes went into each batch of fabric,
and who allowed them. Colorists draft recipes and propose additions. Supervisors approve shades,
release the recipes that match them, and sign off each addition.

- A **lot** is a batch of fabric that's dyed together in one bath. Its **recipe** says how many
  grams of each dye go in.
- A **shade** is the approved formula for a color. It gives each dye as a percentage of the fabric's
  weight, so 2% of Blue on a 100 kg lot is a **target** of 2,000 g.
- A **tolerance** is how far a recipe may be from a dye's target, as a percentage of that target.
  With a tolerance of 2, that Blue may weigh from 1,960 g to 2,040 g.
- A **top-up** is an extra dose for a released lot whose color came out weak. It counts only once a
  supervisor has signed it.
- A **cap** is the most that a lot's signed top-ups may add, in all dyes together. The shade gives
  it as a percentage of the fabric's weight, so 0.3% on a 100 kg lot is 300 g.

SPEC.md is the owner's brief. NOTES.md has the rules that must always hold, and the finer rules that
this page leaves out.

## Running it

Build the server, and start it with Cora as a colorist and Sue as a supervisor:

    stet build
    COLORIST_TOKENS=cora:[REDACTED] SUPERVISOR_TOKENS=sue:[REDACTED] tmp/main

Each of those settings is a comma-separated list of `name:token` pairs. For real use, choose random
tokens of at least 16 bytes. Restart the server to add or remove someone, and read [Names](#names)
before you rename anyone or change their role.

It listens on `HOST` and `PORT`, which are 127.0.0.1 and 8080 unless you set them. When you deploy
it, list its host names in `HOSTS`, and put it behind a proxy that has TLS, since it speaks plain
HTTP and each request has a token.

## A lot from start to finish

Leave that server running on its new, empty ledger, and run these commands in a second terminal.
They need curl 7.82 or later. The first two let you send a request as either person.

    cora() { curl -s -w '\n' -H 'Authorization: Bearer [REDACTED]' "127.0.0.1:8080$@"; }
    sue() { curl -s -w '\n' -H 'Authorization: Bearer [REDACTED]' "127.0.0.1:8080$@"; }

Sue approves the shade NAVY, and Cora enters a lot of 100 kg. The lot shows its targets, which are
2,000 g of Blue and 500 g of Red.

    sue /shades/NAVY -X PUT --json '{"cap_percent_of_fabric": 0.3, "dyes": {
      "Blue": {"percent_of_fabric": 2, "tolerance_percent": 2},
      "Red": {"percent_of_fabric": 0.5, "tolerance_percent": 5}}}'
    cora /lots --json '{"code": "L-1", "shade": "NAVY", "fabric_kg": 100}'

Cora drafts a recipe. Sue reads the lot, and tries to release it with the `version` and
`shade_revision` that it showed her. She's refused with "Blue is outside tolerance; Red is missing".

    cora /lots/L-1/recipe -X PUT --json '{"dyes": {"Blue": 2100}}'
    sue /lots/L-1
    sue /lots/L-1/release --json '{"version": 2, "shade_revision": 1}'

Cora's next draft matches, and takes the lot to version 3. Sue releases it for dyeing.

    cora /lots/L-1/recipe -X PUT --json '{"dyes": {"Blue": 2010, "Red": 500}}'
    sue /lots/L-1/release --json '{"version": 3, "shade_revision": 1}'

The color comes out weak, so Cora proposes a top-up, and Sue signs it. The lot then shows that it
has been topped up by 200 g, of a cap of 300 g.

    cora /lots/L-1/top-ups --json '{"dyes": {"Blue": 160, "Red": 40}}'
    sue /lots/L-1/top-ups/1/sign -X POST
    cora /lots/L-1

Cora proposes another, which puts L-1 on the list of lots that wait for a supervisor. She then
thinks better of it, and declines it herself.

    cora /lots/L-1/top-ups --json '{"dyes": {"Red": 50}}'
    sue '/lots?waiting=true'
    cora /lots/L-1/top-ups/2/decline --json '{"reason": "not needed"}'

Sue finishes the lot as passed, giving the topped-up total that she read. It never changes again.

    sue /lots/L-1/finish --json '{"outcome": "passed", "topped_up_grams": 200}'

If an order is withdrawn before its lot is released, a supervisor cancels the lot instead.

    cora /lots --json '{"code": "L-2", "shade": "NAVY", "fabric_kg": 50}'
    sue /lots/L-2/finish --json '{"outcome": "cancelled", "topped_up_grams": 0}'

## Looking after the data

The whole ledger is saved in the folder that `DATA` names, which is ./data unless you set it.

**A mistyped `DATA` starts an empty ledger, unless `DATA_THERE=1` is set.** With that setting, the
server won't start on a folder that has no ledger in it, so set it on every start but the first.

**To back up, stop the server and copy the whole folder.** Ctrl-C or SIGTERM stops it cleanly, and
you can copy once it has exited. To restore a backup, start the server with `DATA` set to a copy of
it, and with `DATA_THERE=1`.

Before you run a new build on data from an older one, read [Upgrading](#upgrading).

## Routes

| Route | Who | What it does |
|-|-|-|
| `PUT /shades/:code` | supervisor | Approves a new shade, and a taken code gets 409 `shade_exists`. Given the `revision` that they read, it only revises one: an unknown shade gets 404, and any revision but the latest gets 409 `shade_changed` |
| `POST /lots` | colorist | Enters a lot |
| `PUT /lots/:code` | colorist | Corrects its `shade` and `fabric_kg`, until it's released or cancelled |
| `PUT /lots/:code/recipe` | colorist | Drafts or replaces its recipe, until it's released or cancelled |
| `POST /lots/:code/release` | supervisor | Releases it, given the `version` and `shade_revision` that it showed when they read it |
| `POST /lots/:code/top-ups` | colorist | Proposes a top-up to a released lot |
| `POST /lots/:code/top-ups/:number/sign` | supervisor | Signs it off |
| `POST /lots/:code/top-ups/:number/decline` | supervisor, or its colorist | Declines it, given a `reason`. A top-up's `status` is `waiting`, `signed` or `declined`, and a declined one shows `declined`, with `by`, `at` and `reason` |
| `POST /lots/:code/finish` | supervisor | Finishes a released lot for good, given its `outcome`, `passed` or `failed`, and the `topped_up_grams` that they read. It declines whatever is waiting, and the lot shows `finished`, with `by`, `at` and `outcome`. With `cancelled` and 0 grams, it finishes a lot that hasn't been released |
| `GET /shades/:code`, `GET /lots/:code` | either | Shows one. A lot has each dye's target and limits, its cap and all of its top-ups |
| `GET /shades`, `GET /lots` | either | Lists them by code, at most `?limit=` to a page (50, or up to 200). While a page has a `next`, pass it as `?from=` |
| `GET /lots?status=&waiting=` | either | Lists only the lots that fit each filter that's given. `status` is `entered`, `drafted`, `released` or `finished`. `waiting=true` is those that wait for a supervisor, being drafted or having a waiting top-up, and `false` is the rest. A finished lot's line in any list has its `outcome` |
| `GET /healthz` | anyone | Says whether it's ready |

- **Weights** of fabric are kilograms, to 3 places, and those of dye are grams, to 6. A percentage
  of fabric has up to 4 places, and a tolerance 2. More places are refused. Targets and caps are
  then exact, and nothing is rounded in a recipe's favor. Both ends of a tolerance pass.
- **A lot shows `shade_approved`,** the signature on the revision in its `shade_revision`. A list's
  lines don't.
- **Once a lot is released, it shows `bath_grams`,** which is each dye's weight in the recipe plus
  its signed top-ups. A cancelled lot has none.
- **A signature** is `{"by", "at"}`: the name that the caller's token belongs to, and the server's
  time. It isn't cryptographic, so it's as trustworthy as the tokens and the data folder.
- **A refusal** is `{"error", "message"}`. It's a 403 `wrong_role` or `not_yours`, a 422
  `unknown_shade`, or a 409: `shade_exists`, `lot_exists`, `no_recipe`, `lot_changed`,
  `shade_changed`, `recipe_mismatch`, `already_released`, `not_released`, `not_in_recipe`,
  `over_cap`, `already_proposed`, `too_many_top_ups`, `already_signed`, `already_declined`,
  `own_work` or `lot_finished`. A `recipe_mismatch` has `dyes`, with what's wrong with each, an
  `over_cap` has `room_grams`, and an `already_proposed` has the `number` of the waiting top-up.
- **To retry a write safely,** send an `Idempotency-Key` header. For a day, a repeat of an accepted
  write is never carried out again, and another request with that key gets 409 `key_reused`. Names
  that count as one person share their keys, and other names don't. A repeat of a refused write is
  judged afresh. Without a key, a repeated proposal is refused while the first is waiting, and is a
  second top-up once that's signed or declined.
- **A repeat gets the first reply,** even if the lot has changed since, except in these two cases.
  In both, **the write was done,** so read the lot or shade, and don't send it under a new key.
  - It gets 409 `already_done` if the first reply was too large to keep. That's over 1 MiB
    (1,048,576 bytes), or over 2,000 bytes if the server's memory was half full at the time.
  - It gets 409 `role_lowered` if the write was made as a supervisor, and that person is now listed
    as a colorist.

## What's proved

SPEC.md makes four promises, and each is proved, which means that the compiler has shown it to hold
for every input.
1. A release is refused if any dye is missing, extra or outside tolerance for the lot's weight.
   Unless the request is refused for something else first, the refusal names each such dye.
2. A released recipe never changes, even if its shade is revised.
3. Every top-up stays on record, with its signer.
4. A lot's signed top-ups together never exceed its cap.

The proofs trust the server library's store to make changes one at a time, and to keep them. So it's
only tested that the cap holds when two top-ups are signed at once, and that the record survives a
crash. The rest of this section has the details.

### Of any route

These hold for every change that any route makes, including a route that's added later.
- A lot is released only if no dye is missing, extra or outside tolerance for its weight, by the
  latest revision of its shade.
- Once a lot is released, its recipe, weight, cap and release signature never change.
- A lot's signed top-ups together never exceed its cap.
- A top-up has only dyes of the released recipe.
- No lot or top-up is removed, no top-up is rewritten, and its signer is never replaced.
- A top-up is never both signed and declined, and a decline keeps its name, time and reason.
- A finished lot has no top-up waiting, and never changes.
- A lot that passed or failed was released, and no lot is both released and cancelled.
- Every new signature has a name that counts as the caller's, as [Names](#names) describes. That it
  has the listed spelling is proved only of today's routes. That the name which a route signs with
  is its caller's is checked on every call.
- Approvals, releases, sign-offs, finishes and cancels are made by a supervisor, and lots, drafts
  and proposals by a colorist. A top-up is declined by a supervisor or the colorist who proposed it.
- Nobody releases a lot that bears their name as entered or drafted, or signs a top-up that they
  proposed.
- A colorist's proposal is never added while they have a waiting one on that lot with the same
  dyes and weights.
- A lot's version goes up whenever its shade code, weight or recipe changes.
- No route reports a failed save as done. That wouldn't cover a streaming route, and there are none.

### Of today's routes

These are proved from the request as it has been read to the reply that's made. A new route needs
claims of its own.
- **A valid write is accepted, and any other gets an error.** It's valid if the caller has the role
  that's given under Routes, and:
  - To approve a new shade, its code is new and no revision is given.
  - To revise a shade, the revision given is its latest.
  - To enter a lot, its code is new and its shade exists.
  - To draft or correct it, it's neither released nor cancelled, and a correction's shade exists.
  - To release it, it's neither released nor cancelled, its recipe matches, the version and shade
    revision given are the latest, and it isn't the caller's own work.
  - To cancel it, it's neither released nor cancelled, and the grams given are 0.
  - To pass or fail it, it's released and not yet finished, and the grams given are what its signed
    top-ups come to.
  - To propose a top-up, the lot is released and not yet finished, with fewer than 100 top-ups
    waiting or signed and fewer than 200 in all. The top-up has only the recipe's dyes, fits under
    the cap and repeats none that the caller has waiting.
  - To sign a top-up, it's waiting, it fits under the cap, and someone else proposed it.
  - To decline a top-up, it's waiting, and the caller is a supervisor or proposed it.
- **A shade is replaced only by a request that names its latest revision.**
- **A lot is released only under the revision of its shade that the supervisor says they read.**
- **A write stores what it was sent,** and touches no other lot or shade.
  - Its signature has the caller's name just as it's listed.
  - A draft keeps the lot's shade and weight, and a correction keeps its draft.
  - A sign-off or a decline changes no other top-up.
  - A finish keeps the version. It declines each waiting top-up with its own name and time, for
    `lot finished`, and keeps the other top-ups.
  - A cancel also keeps the lot's shade, weight and draft, and the lot then waits for nobody.
- **A release that's refused only because its draft doesn't match names every dye at fault,** in
  `message` and in `dyes`. `dyes` has no others, and has each one's problem, weight and target.
- **A top-up that's refused only for the cap is told just how much room is left,** in `room_grams`.
- **A reply that shows one shade, lot or top-up shows what's stored.**
  - A lot's targets show just the weights that a release accepts, and its cap less its topped-up
    total is just the room that's left.
  - Its targets, cap and `shade_approved` come from the shade that it was released or cancelled
    under, or until then from the latest. So no revision changes what a finished lot shows.
  - Once it's released, `bath_grams` has just the recipe's dyes, each with its signed top-ups added.
  - A cancelled lot shows no release, no bath and no top-up.
- **Targets and caps come to the right grams** for a weight in kilograms and a percentage.
- **A filtered list has no lot that doesn't fit.** That it has every lot that does fit is only
  partly proved: each is in the store's index for that filter, but listing them is only tested.
- **Nobody signs in to a role without a token from that role's list,** or under another's name.

### Where the proofs stop

- Which names count as one person, and which as two, is only tested, except that the very same
  spelling is proved to be one person, as are names that the Unicode library's `name_key` takes for
  one. The rules on one's own work, on repeated proposals and on which colorist may decline all
  depend on that.
- It's only tested that a request's path, query and body are read as they were sent, so that
  `?waiting=true` asks for the lots that wait, and that the route's answer is what the caller gets.
- It's proved that each step on a lot, such as a sign-off, changes nothing else about it, and
  nothing at all if it's refused. That a request takes no second step, such as finishing the lot
  too, is only tested.
- A repeated proposal is proved to be matched with its lowest waiting copy. That the refusal has
  that `number` is only tested.
- The proofs don't rule out a panic, a time limit or a failing disk.
- The names of the fields in the JSON are only tested.

## What's checked as it runs

`State.rules` tests each change against the list for any route before it's saved, though it's proved
to pass. It leaves the cap to each sign-off, and failed saves to the server library. Each finish
sees to it that nothing is left waiting, and that a lot which passed or failed was released. Sizes
and ranges are checked as a request is read.

## What's only tested

Besides what's listed under "Where the proofs stop", these are tested and not proved.
- Each role's list comes from its setting, nobody is on both, and everyone on one can sign in.
- Reading needs a token.
- The two lists have the right order, pages and lines.
- Each refusal that isn't mentioned above has the right code and wording.
- A retry isn't carried out twice, and each person's keys are their own.
- The rules hold when requests come at the same time.
- What was acknowledged survives a crash, a power loss or a full disk.
- A backup opens, as does data from earlier versions, and `DATA_THERE=1` refuses a missing folder.

src/model.tests compares random runs of the server with a plain ledger that shares none of its code.
src/state.tests breaks each of the store's rules on purpose. test/run.py takes the largest lot
through the built program, races releases against cancels, tries a repeat on each side of 1 MiB,
opens a backup, and finds the few lots that wait among 15,000 finished ones.

## Names

A person is known by their name, and not by their token. Names that differ only in case, or in how
an accent was typed, count as one person, and `i`, `I`, `İ` and `ı` count as one letter. The server
won't start with one person in both roles.

Any other respelling is another person, such as a dropped accent (`zoe` for `zoë`, or `ΝΙΚΟΣ` for
`Νίκος`), another apostrophe, or `cora.lee` for `cora`. Under it, they could sign their own earlier
work, and their retries would be done again. **So keep a person's name when their role changes.**

## Upgrading

Old data opens as it is. But versions up to commit 1e35c5f kept each `Idempotency-Key` under the
name just as it was listed. Those keys are honored only if that name was already in the form in
which people are compared: all in lower case, with each accented letter typed as one character, no
extra dot on an `i`, and no letter such as `ı`, `ß` or `ς` that's compared as another. So the keys
of `cora` and `zoë` are honored. Those of `Cora` and `ışık` aren't: their repeats are judged afresh,
and could add a second top-up.

If anyone has had such a name in the day before you upgrade, first let each of their writes get its
reply, so that no retry is outstanding. If you can't be sure of that, have them make no writes for
that day. After the upgrade, they should read the lot or shade instead of resending an older write.
Respelling their name at the upgrade doesn't help.

A repeat of a write from before the upgrade gets its reply as it was then, with no `shade_approved`.
A client that revises shades now has to send `revision`.

Those versions also took `Sila` and `Sıla` for two people. If you have two such people, rename one,
or they'll share their keys and their own work, and can't hold different roles. Stored signatures
stand.
