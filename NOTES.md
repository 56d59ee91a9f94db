# Notes

## Open questions about the spec
None.

## Rules that must always hold
1. No recipe is released with a dye that's missing, extra or outside tolerance for the lot's weight,
   and a refusal names each such dye.
2. A released recipe never changes, even if its shade is revised. A released or cancelled lot is
   held for good to the revision that it then had, and always shows who approved that revision.
3. Signed top-ups together never exceed the lot's cap, even when two are signed at once.
4. A top-up has only dyes of the released recipe.
5. Every top-up stays on record, with its signer, or with who declined it and why. It's never both
   signed and declined, even when the two come at once.
6. However often a colorist sends one proposal, even at the same moment, it never adds a second copy
   while one is waiting. Copies that are already stored stand, and can be signed.
7. Only a supervisor approves a shade, releases a recipe, signs a top-up, or finishes or cancels a
   lot. Only a colorist drafts or proposes. A top-up is declined only by a supervisor or by the
   colorist who proposed it. Each acts only in their own name.
8. Nobody releases a lot that bears their name as entered or drafted, or signs a top-up that they
   proposed. Such a signature that's already stored stands.
9. A supervisor's release, finish or revision goes through only if what they say they read is still
   the latest, even when two write at once. For a release, that's the lot's version and its shade's
   revision. For a finish, it's the topped-up total, and to replace a shade, it's its revision.
10. No lot is ever both released and cancelled, even when the two come at once.
11. Once a lot is finished, no top-up on it is waiting, and nothing that it shows ever changes. A
    cancelled lot is a finished one.
12. A filtered list has every lot that fits, and no other.
13. For a day, one person's repeat of an accepted write, with its key, is never carried out again,
    under any name that counts as theirs. Nobody gets the reply to another person's key. README.md
    says which keys from an earlier version this can't cover.

## Other rules

### Which refusal comes first
A well-formed write that's wrong in several ways gets the first refusal in its row that applies. The
404 is for an unknown lot or top-up, or for revising an unknown shade.

| Write | Its refusals, in order |
|-|-|
| Approve or revise a shade | `wrong_role`, 404, `shade_exists`, `shade_changed` |
| Enter a lot | `wrong_role`, `lot_exists`, `unknown_shade` |
| Correct it | `wrong_role`, 404, `unknown_shade`, `already_released`, `lot_finished` |
| Draft it | `wrong_role`, 404, `already_released`, `lot_finished` |
| Release it | `wrong_role`, 404, `already_released`, `lot_finished`, `no_recipe`, `lot_changed`, `shade_changed`, `recipe_mismatch`, `own_work` |
| Pass or fail it | `wrong_role`, 404, `lot_finished`, `not_released`, `lot_changed` |
| Cancel it | `wrong_role`, 404, `lot_finished`, `already_released`, `lot_changed` |
| Propose a top-up | `wrong_role`, 404, `lot_finished`, `not_released`, `not_in_recipe`, `over_cap`, `already_proposed`, `too_many_top_ups` |
| Sign it | `wrong_role`, 404, `lot_finished`, `already_signed`, `already_declined`, `over_cap`, `own_work` |
| Decline it | 404, `not_yours`, `lot_finished`, `already_signed`, `already_declined` |

### What a request may hold
- The code of a shade or a lot has 1 to 40 of A to Z, 0 to 9 and -. In a path, any other gets 404.
- A dye's name has 1 to 80 bytes, and a decline's reason 1 to 200, with no space at either end.
- Dye names are compared byte for byte, and one that's given twice is refused. "Red" and "red" are
  two dyes, and so are names that differ in an invisible character, or in how an accent was typed.
- A lot weighs at most 100,000 kg, and a percentage is at most 100. A shade, a recipe or a top-up
  has 1 to 32 dyes, each more than zero.
- A shade's `revision` may be any whole number, so 0 or -1 is `shade_changed`. A null gets 400.
- A release without `version` or `shade_revision` gets 400.
- A sign-off ignores any body that's sent with it.
- `?status=` and `?waiting=` take only their exact words, so an empty value gets 400.

### Lots and shades
- A draft is saved even if it doesn't match.
- Once a lot is corrected, its `entered` is the signature of whoever corrected it.
- Only a correction or a draft raises a lot's `version`. A shade's revision goes up each time that
  it's revised, even if nothing in it was altered.
- Releasing a lot that has no draft is `no_recipe`, which names no dye.
- Only the latest draft and the latest revision of a shade are kept, apart from the copy of its
  shade that each released or cancelled lot has.
- Nothing can be deleted, so a cancelled lot's code stays taken. Nothing limits how many lots or
  shades there are.

### Top-ups
- Waiting top-ups hold no room under the cap, and a declined one keeps its number.
- A proposal repeats a waiting one if it has just the same dyes and weights, in any order.

### Lists
- A lot waits for a supervisor even if its draft doesn't match, or its waiting top-up no longer fits
  under the cap.
- Every page of lots but the last is full. A `next` that's passed with another filter gets the first
  page.

### People
- The server won't start if a token is listed as both a colorist's and a supervisor's.
- An i with an accent is one letter whichever of `i`, `I`, `İ` and `ı` it's typed on. A dot above
  any other letter is an accent, so `żak` and `zak` are two people.
