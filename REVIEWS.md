# Reviews

## 2027-01-07, of ac064c4

### Bug: with small targets, sharing a miss puts someone far off their target
**Input.** Everything is in region `w`, with the default tolerance, and each account has workload 1. `ann` owns 10 accounts and has target 30. `bo` owns 5 and has target 5. Call `POST /proposals`.

**Right answer.** `bo` keeps about 2 accounts, so that both are at about 40% of their targets. NOTES.md says that a miss is shared "in steps of 5% of a target", which "can put someone just off their target to relieve someone who is far off theirs". It's also what the program proposes for the same company when every workload and target is multiplied by 20 or by 100: 3 moves, leaving 13 accounts and 2.

**What it did.** It moved all 5 of `bo`'s accounts. He went from exactly on target to nothing, to bring `ann` from 33% of hers to 50%, so the worst miss grew. Both targets were reported as unmet, and once the proposal was accepted he owned no account.

Too much work goes wrong in the same way. These also have workload 1 for each account:

| Company | What it did | With workloads and targets multiplied by 100 |
|-|-|-|
| `ann` has 45 for a target of 30, and `bo` has 2 for a target of 2 | 6 moves. `bo` is at 400%, and `ann` at 130% | 1 move. `bo` is at 150%, and `ann` at 147% |
| Ten people each have 48 for a target of 35, `bo` has 5 for 5, and `di` has none for 0 | 16 moves. `bo` gets 8 more, and so does `di` | 2 moves, both to `bo` |

### For the owner to decide
Each of these was seen. None breaks SPEC.md, README.md or NOTES.md, but each could hurt a user.
1. **A revision can undo a transfer without listing a change.** Proposal P moves `acme` from `ann` to `bo`. At the customer's request, the director transfers it to `di`. A revision of P moves it from `di` to `bo`, with `changed_accounts` 0 and no changes. Someone who reads only the changes won't see it. Should it be listed?
2. **A misspelled roster id lets a transfer take a deal, with no warning.** `ann` owns `acme` and its subsidiary `labs`, whose deal closes in 5 days. With `anne` on the roster in place of `ann`, transferring `acme` to `bo` gets 200. Once the roster is corrected, transferring it back gets 409 `deal_closing`. An acceptance asks for the count of leavers, to catch this slip. Should a transfer?
3. **Transferring a subsidiary moves its whole family, and the reply doesn't say so.** Transferring `labs` moved `acme` too, and the reply showed only `labs`. This is the open question in NOTES.md.
4. **A superseded proposal can still be accepted.** `ann` owns `a` and `bo` owns `b`, with every workload and target 10. Pin `a` to `bo`, make P, which swaps them, and withdraw the pin. Revise P as R, which keeps the swap. Then make a new proposal, which moves nothing, and accept it. Revising R gets 409 `superseded`, but R is still `open`, and accepting it gets 200 and swaps the accounts. Should every acceptance make the other proposals stale?
5. **Targets are missed when one large account has to be traded for many small ones.** `ann` has one account of 300 and target 200. `bo` has twenty of 10 and target 300. Trading them all meets both targets exactly, but the proposal moves nothing, and reports both as unmet. README.md allows that of the heuristic.
6. **Accounts with no workload can all go to someone whose target is 0.** A leaver has 100 accounts of workload 0. `ann` and `bo` each have 30 for a target of 29, and `di` has target 0, all in one region. `di` gets all 100, with no warning.
7. **A tolerance of 0 is slower than README.md says.** A proposal for 5,000 accounts and 100 people met every target in 4.4 seconds, where it says "under a second".

### What was tried, and found right
- 40,000 random steps on the built server, against a separate model, with a kill every 4,000: uploads, rosters, pins, transfers, acquisitions, removals, proposals, revisions and acceptances. It compared refusals, owners, staleness, pin conflicts, changes and their reasons, and handover lists.
- Deals 30 and 31 days away, overdue, and in the years 0 and 9999. Odd ids, names, JSON and cursors. Strangers, changed passwords and repeated idempotency keys.
- Nine kinds of company built from a known answer, at 5,000 and 50,000 accounts, each proposed and revised. None took over 19 seconds.
- Every text at its longest, with 50,000 accounts and pins and ten saved revisions, through discarding, acceptance, a restart and removing the manager. A repeat of so large a write gets 409 `already_done` in place of its first reply.
- Up to 16 proposals at once, beside a transfer and an upload. A family of 50,000 was uploaded, reshuffled and transferred beside other callers.
- A second server on the same folder, a folder reached through a link, and a journal cut short.
