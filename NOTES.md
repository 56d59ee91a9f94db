# Notes

## Open questions about the spec
None.

## Rules that must always hold
1. No recipe is released with a dye that's missing, extra or outside tolerance for the lot's weight,
   and a refusal names each such dye.
2. A released recipe never changes, even if its shade is revised.
3. Signed top-ups together never exceed the lot's cap, even when two are signed at once.
4. Every addition stays on record with its signer.
5. Only a supervisor approves a shade, releases a recipe, signs a top-up, or finishes or cancels a
   lot, and only in their own name. Only a colorist drafts or proposes. A top-up is declined only by
   a supervisor or by the colorist who proposed it, in their own name.
6. A supervisor never releases a recipe that changed after they read it.
7. A top-up has only dyes of the released recipe.
8. A lot is only ever released under the revision of its shade that the supervisor says they read.
9. Nobody releases a lot that bears their name as entered or drafted, or signs a top-up that they
   proposed. Such a signature that's already stored stands.
10. However often a colorist sends one proposal, even at the same moment, it never adds a second
    copy while one is waiting. Copies that are already stored stand, and can still be signed.
11. Once a lot is finished, no top-up on it is waiting, and nothing that it shows ever changes.
12. A top-up is never both signed and declined, even when the two come at once, and a decline stays
    on record with its name and reason.
13. A filtered list has every lot that fits, and no other.
14. A lot is finished only at the topped-up total that the supervisor says they read.
15. No lot is ever both released and cancelled, even when the two come at once.
16. A shade is replaced only by a supervisor who names its latest revision, even when two write at
    once.
17. For a day, one person's repeat of an accepted write, with its key, is never carried out again,
    under any name that counts as theirs. Nobody gets the reply to another person's key. README.md
    says which keys from an earlier version this can't cover.
18. A released or cancelled lot always shows who approved the revision that it's held to.

## Other rules
- A tolerance is a share of that dye's own target weight, so 2 lets 1,000 g be 980 g to 1,020 g.
- The cap is a share of the fabric's weight. It's one cap for all of a lot's top-ups and dyes.
- A lot is judged by the latest revision of its shade at the moment of release, and not by the one
  that the colorist drafted from. A later revision changes neither the recipe nor the cap.
- Supervisors approve shades. They don't enter lots, draft or propose. They may release a lot under
  a revision that they approved.
- A shade's `revision` may be any whole number, so 0 or -1 is `shade_changed`, or 404 if there's no
  such shade. A null gets 400. `wrong_role` comes ahead of that 404, `shade_exists` and
  `shade_changed`.
- Dye names are compared byte for byte. "Red" and "red" are two dyes, and so are names that differ
  in an invisible character, or in how an accent was typed. A shade may list both.
- The server won't start if a name or a token is listed as both a colorist's and a supervisor's.
  README.md says which names count as one, there and wherever else people are compared.
- An i with an accent is one letter whichever of `i`, `I`, `İ` and `ı` it's typed on. A dot above
  any other letter is an accent, so `żak` and `zak` are two people.
- A signature has the name just as it was listed when it was made.
- The code of a shade or a lot has 1 to 40 of A to Z, 0 to 9 and -. In a path, any other gets 404.
- A dye's name has 1 to 80 bytes, with no space at either end. One that's given twice is refused.
- A lot weighs at most 100,000 kg, and a percentage is at most 100. A shade, a recipe or a top-up
  has 1 to 32 dyes, each more than zero.
- A lot holds 100 top-ups that are waiting or signed, and 200 in all, counting declined ones. Those
  are the lot's, with no limit for each colorist.
- A draft is saved even if it doesn't match, and correcting a lot keeps its draft. The lot's
  `entered` is then the signature of whoever corrected it.
- Releasing a lot that has no draft is refused as `no_recipe`, which names no dye.
- A release without `version` or `shade_revision` gets 400. Any revision but the latest is refused
  as `shade_changed`, whatever was altered, after `lot_changed` and before `recipe_mismatch`.
  Revising a shade leaves each lot's `version` alone.
- A release or a sign-off of one's own work is refused as `own_work` only where no other refusal
  applies. Whoever entered or drafted a lot may still sign another person's top-up on it.
- A sign-off ignores any body that's sent with it.
- A proposal that's already more than the cap has room for is refused. Waiting ones hold no room.
- A proposal is refused as `already_proposed` if the same colorist has a waiting top-up on that
  lot with just the same dyes and weights, in any order. Its `number` is the lowest of those. That
  comes after `over_cap` and before `too_many_top_ups`.
- A decline's reason has 1 to 200 bytes, with no space at either end.
- A supervisor may decline any waiting top-up, even their own. A colorist who declines another
  person's gets 403 `not_yours`, after any 404 and ahead of any 409.
- Declining a signed top-up is `already_signed`. Signing or declining a declined one is
  `already_declined`, ahead of `over_cap` and `own_work`. A declined one keeps its number.
- Passing or failing a lot that isn't released is `not_released`, and cancelling one that is, is
  `already_released`. Both come ahead of `lot_changed`, which a cancel gets unless its grams are 0.
- A supervisor may finish or cancel a lot that bears their own work. Its `version`, draft and
  `released` stay, and each top-up that was waiting is declined with the same `by` and `at`, and the
  reason `lot finished`.
- A cancelled lot is a finished one, and its draft may be missing or wrong. Its code stays taken.
  By rule 11, its `shade_revision`, `shade_approved`, `targets` and `cap_grams` stay as they were
  when it was cancelled, even if its shade is revised.
- A proposal, sign-off, decline or finish on a finished lot is `lot_finished`, ahead of any other
  409. So is a correction, draft or release of a cancelled lot, but of one that passed or failed
  it's `already_released`. An unknown top-up or shade is still 404 or 422.
- A lot waits for a supervisor if it's drafted or has a waiting top-up. That's so even if the draft
  doesn't match, or the top-up no longer fits under the cap.
- `?status=` and `?waiting=` take only their exact words, so an empty value gets 400. Every page of
  lots but the last is full. A `next` that's passed with another filter gets the first page.
- A retry of a refused write is judged afresh, even with the same `Idempotency-Key`.
- Only the latest draft and the latest revision of a shade are kept, apart from the copy of its
  shade that each released or cancelled lot has.
- Everyone who signs in may read everything. Nothing can be deleted, and nothing limits how many
  lots or shades there are.
