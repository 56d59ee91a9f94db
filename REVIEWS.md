# Reviews

## 2027-01-06, second review, of 1eed9d5

I looked where the review below didn't, and found no new bug. The code hasn't changed since then, so
its three bugs are still open.

### For the owner to decide
I saw each of these, and count none as a bug. The first two follow from NOTES.md's rule that only a
shade's latest revision is kept.
- **Should a lot show who approved the shade that it was released under?** Sam revised NAVY to
  tolerances and a cap of 100%, and released a lot with 3,900 g of Blue against a target of 2,000 g.
  Sue then put NAVY back. The lot shows revision 2 and its wide limits, but no route can now say who
  approved that revision. So one supervisor can loosen a shade and release under it alone.
- **Should approving a new shade be able to replace an old one?** Sam sent another formula to
  `PUT /shades/TEAL`, as he would if he took that code to be free. He got 200 and revision 2, and
  Sue's formula was gone for good. `If-None-Match: *` and `If-Match` are ignored, so he had no way
  to ask for a refusal.
- **Is someone whose name is respelled still the same person?** `cora` proposed a top-up, was
  relisted with the same token as the supervisor `cora.lee`, and signed it herself. The server also
  starts with `O'Neil` as a colorist and `O’Neil` as a supervisor, or with `Νίκος` and `ΝΙΚΟΣ`,
  which is how Greek writes that name in capitals. That last is close to bug 2 below.
- **Should README.md tell operators to set `DATA_THERE=1`?** With a mistyped `DATA`, the server
  starts an empty ledger, `/healthz` says `ok`, and only the log warns. With that setting, it
  refuses to start.

Two smaller things: a 400 spells the dye `活性蓝` as `\\u6d3b\\u6027\\u84dd` in its JSON, though a
`recipe_mismatch` names it properly. And a misspelled filter, such as `?wating=true`, is ignored.

### What I tried, with no fault
All but the clock was on the built server.
- **Upgrades.** Data from c0d0517, with copied proposals and a top-up signed by its proposer, opens
  and can be signed, declined, finished and cancelled. Three older builds then refuse that data, and
  lose nothing. The filters are right after going back to 460e591, writing, and coming forward.
- **The clock,** in scenes that I didn't commit. A key holds for 23 h 58 min and a power loss, and
  has lapsed two hours later. Retries still work with the clock set back three days, or 4,000 days
  ahead and then put right. A sign-off can then be dated before its proposal.
- **No room.** At a limit on file size, and with 128 MB of memory, writes got 507 and reads went on.
  After a kill, just the accepted lots were there.
- **Races.** 600 of a release against a revision and a correction, 400 of a sign-off against a
  decline and a finish, 24 copies of one request and key at once, and 20,000 revisions of one shade
  from 8 callers, followed by a kill.
- **Paging** through 853 waiting lots while releasing and cancelling them, including each page's
  last, and with cursors that were damaged or from before a restart.
- **Sign-in.** About 30 odd token lists, a replaced token, a proxy's headers, and 3,000 wrong tokens,
  which didn't lock out a right one.
- **Requests.** Bodies that were cut short, chunked or doubled, 600 stalled uploads, odd keys and
  content types, numbers in quotes, control characters in a reason, and README.md's own example.

## 2027-01-06, of e894ebe

I found three small bugs, each of which takes unusual input. I found no fault in cancelling, and no
way to break a rule of SPEC.md.

### Bugs, worst first
The first two begin with NAVY and L-1 as in README.md: a colorist has entered 100 kg and drafted
Blue 2000 and Red 500, and Sue has released it.

1. **A retry adds a second top-up if its colorist's name has changed case.**
   - Input: `cora` sends `POST /lots/L-1/top-ups` with `{"dyes": {"Blue": 100}}` and
     `Idempotency-Key: p`. Sue signs it. The server restarts with that colorist listed as `Cora`,
     with the same token. She sends the same request and key again.
   - Right answer: the first reply, for top-up 1. README.md promises that for a day, and NOTES.md
     counts names that differ only in case as one "wherever else people are compared".
   - What it did: 201, with a new top-up 2. Sam signed that, and `topped_up_grams` was 200. If she's
     still listed as `cora`, she gets the first reply.
2. **Someone with a Turkish name can hold both roles, and sign their own work.**
   - Input: the colorist `ipek` proposes Blue 100 on L-1, and enters and drafts L-2. The server
     restarts with her as the supervisor `İpek`. She signs the top-up and releases L-2.
   - Right answer: 409 `own_work` for both, by rule 9 of NOTES.md, since in Turkish those names
     differ only in case. `zoë` and `ZOË` do get that.
   - What it did: 200 for both, and the same for `Işık` and `IŞIK`. The server also starts with the
     colorist `ipek` and the supervisor `İPEK` at once, which NOTES.md says that it won't.
3. **The retry of a very large lot's finish doesn't get the first reply.** No real lot is likely to
   be this large, and nothing is lost or done twice.
   - Input: a lot with 200 top-ups of 32 dyes, named as in test/run.py. Sue finishes it with an
     `Idempotency-Key`, and gets 200 and 1.2 MB. The server restarts, and she sends that again.
   - Right answer: the same 200, as README.md says.
   - What it did: 409 `already_done`, which README.md doesn't list.

### For the owner to decide
I saw each of these, and count none as a bug.
- **Should a cancel say which `version` was read?** Colin corrected a lot from 100 kg to 250 kg, and
  Sue's cancel then went through, though she hadn't seen that. A cancel is for good, and the code
  stays taken. The ticket asks for just this, but a release would have been `lot_changed`.
- **Should a draft?** Cora's draft replaced one of Colin's that she hadn't read, with no warning,
  and only the latest is kept.
- **Who backs up the data?** README.md doesn't mention backups. When I killed the server and cut
  200 bytes off its journal, it started without its last write, and said so only in its log. After
  a clean stop, it refused to start on such a file.
- **Should a demoted supervisor's retry get its first reply?** It gets 409 `role_lowered`. That
  seems right, but README.md doesn't list it.

Three gaps that the owner has settled are as described. A proposal that was refused as
`already_proposed` is a new top-up if it's retried once the first is signed, even with the same key.
One colorist can use up a lot's 200 top-ups. A dye's name may have invisible characters.

### What I tried on the built server, with no other fault
- 1,363 releases at each end of a tolerance and a microgram outside it, compared with exact
  fractions, for lots of 1 g to 100,000 kg. Proposals at the cap, and a microgram over it.
- Odd numbers, names, outcomes, paths and queries, repeated JSON keys, strangers and wrong roles.
- 12,800 mixed writes from 16 callers racing over 400 lots, on data from the build before cancels,
  with 17 kills and retries by key. No accepted write was lost or doubled, no cap was passed, and no
  lot was both released and cancelled.
- Writes to a cancelled lot, and what finished lots show after a revision and a restart.
- Every pair of filters at three page sizes, and cursors from other filters.
- A second server on the same data, data behind a link or replaced while in use, and a journal that
  was cut short, altered or removed.
- The largest lot, where no request took over 30 ms, and 20,000 lots, nearly all cancelled, where
  a restart took 0.3 s and finding the four that wait took 1 ms.

### What's called proved
In a copy, I planted three slips, and all 121 claims were still proved: `?waiting=` was read the
wrong way round, any two names of the same length counted as one person, and a sign-off also
finished its lot. The program has none of them, but README.md should say that the proofs stop there.
