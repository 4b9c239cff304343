# Reviews

## 2027-01-07, of ac064c4

### Bug: with small targets, sharing a miss puts someone far off their target
**Input.** Everything is in region `w`, with the default tolerance, and each account has workload 1. `ann` owns 10 accounts and has target 30. `bo` owns 5 and has target 5. Call `POST /proposals`.

**Right answer.** `bo` keeps about 2 accounts, so that both are at about 40% of their targets. NOTES.md says that a miss is shared "in steps of 5% of a target", which "can put someone just off their target to relieve someone who is far off theirs". It's also what the program proposes for the same company when every workload and target is multiplied by 20 or by 100: 3 moves, leaving 13 accounts and 2.

**What it did.** It moved all 5 of `bo`'s accounts. He went from exactly on target to nothing, to bring `ann` from 33% of hers to 50%, so the worst miss grew. Both targets were reported as unmet, and once the proposal was accepted he owned no account.

Too much work goes wrong in the same way. These also have workload 1 for each account:

| Company | What it did | With workloads and targets multiplied by 100 |
|-|-|-|
| `ann` has 45 for a target of 30, and `bo` has 2 for a target of 2 | 6 moves. `bo` is at 400%, and `ann` at 130% | 1 move. `bo` is at 150%, and `ann` at 147% |
| Ten people each have 48 for a target of 35, `bo` has 5 for 5, and `di` has none for 0 | 16 moves. `bo` gets 8 more, and so does `di` | 2 moves, both to `bo` |

### For the owner to decide
Each of these was seen. None breaks SPEC.md, README.md or NOTES.md, but each could hurt a user.
1. **A revision can undo a transfer without listing a change.** Proposal P moves `acme` from `ann` to `bo`. At the customer's request, the director transfers it to `di`. A revision of P moves it from `di` to `bo`, with `changed_accounts` 0 and no changes. Someone who reads only the changes won't see it. Should it be listed?
2. **A misspelled roster id lets a transfer take a deal, with no warning.** `ann` owns `acme` and its subsidiary `labs`, whose deal closes in 5 days. With `anne` on the roster in place of `ann`, transferring `acme` to `bo` gets 200. Once the roster is corrected, transferring it back gets 409 `deal_closing`. An acceptance asks for the count of leavers, to catch this slip. Should a transfer?
3. **Transferring a subsidiary moves its whole family, and the reply doesn't say so.** Transferring `labs` moved `acme` too, and the reply showed only `labs`. This is the open question in NOTES.md.
4. **A superseded proposal can still be accepted.** `ann` owns `a` and `bo` owns `b`, with every workload and target 10. Pin `a` to `bo`, make P, which swaps them, and withdraw the pin. Revise P as R, which keeps the swap. Then make a new proposal, which moves nothing, and accept it. Revising R gets 409 `superseded`, but R is still `open`, and accepting it gets 200 and swaps the accounts. Should every acceptance make the other proposals stale?
5. **Targets are missed when one large account has to be traded for many small ones.** `ann` has one account of 300 and target 200. `bo` has twenty of 10 and target 300. Trading them all meets both targets exactly, but the proposal moves nothing, and reports both as unmet. README.md allows that of the heuristic.
6. **Accounts with no workload can all go to someone whose target is 0.** A leaver has 100 accounts of workload 0. `ann` and `bo` each have 30 for a target of 29, and `di` has target 0, all in one region. `di` gets all 100, with no warning.
7. **A tolerance of 0 is slower than README.md says.** A proposal for 5,000 accounts and 100 people met every target in 4.4 seconds, where it says "under a second".

### What was tried, and found right
- 40,000 random steps on the built server, against a separate model, with a kill every 4,000: uploads, rosters, pins, transfers, acquisitions, removals, proposals, revisions and acceptances. It compared refusals, owners, staleness, pin conflicts, changes and their reasons, and handover lists.
- Deals 30 and 31 days away, overdue, and in the years 0 and 9999. Odd ids, names, JSON and cursors. Strangers, changed passwords and repeated idempotency keys.
- Nine kinds of company built from a known answer, at 5,000 and 50,000 accounts, each proposed and revised. None took over 19 seconds.
- Every text at its longest, with 50,000 accounts and pins and ten saved revisions, through discarding, acceptance, a restart and removing the manager. A repeat of so large a write gets 409 `already_done` in place of its first reply.
- Up to 16 proposals at once, beside a transfer and an upload. A family of 50,000 was uploaded, reshuffled and transferred beside other callers.
- A second server on the same folder, a folder reached through a link, and a journal cut short.

## 2027-01-07, second review, of d6ce79b
The code is the same as above, so that review's bug and questions still stand.

### Bug: a revision can keep moves that do nothing but take people off their targets
**Input.** Everything is in region `w`, with the default tolerance. `ann` owns `big` (workload 1,000) and has target 1,000. `bo` owns `x`, `y` and `z` (200 each) and has target 600. So both are exactly on target.
1. A manager pins `big` to `bo`, and makes proposal P. It rightly moves `big` to `bo` and the other three to `ann`, and reports both targets as unmet.
2. The manager withdraws the pin, and calls `POST /proposals/P/revisions`.

**Right answer.** Four changes, no moves, and both targets met. A new proposal also moves nothing. No rule needs a move any more, and README.md says that a revision "aims first at the targets". It allows a larger miss only "when some targets can't be met". It does say that the heuristic can miss a target, but here the revision is worse than doing nothing, on both targets and moves.

**What it did.** It changed nothing, and still made all 4 moves, leaving `ann` at 60% of her target and `bo` at 167%. Both misses were reported. Revising again gave the same. It could be accepted, and after that a new proposal didn't mend it, as in question 5 above.

It needs no pin: the same happened when P was made from mistyped workloads and targets, and was revised once they were corrected. It also happens in ordinary companies. In random ones of 100 to 5,000 accounts, with everyone on target, one of the 15 largest accounts was pinned and then the pin withdrawn. Of 525 revisions, 8 missed a target. One made 75 moves and left someone at 170%.

### For the owner to decide
Each of these was seen. None breaks SPEC.md, README.md or NOTES.md, but each could hurt a user.
1. **An old export undoes the director's acquisition.** The director records that `acme` has bought `bolt`. An analyst then uploads an export from before that, with no owners and with `"parent": null` on each row. The reply is just `"updated": 2`. The next proposal gives the two to different people, and is accepted with no warning. Should an upload's reply list the parents and deals that it cleared?
2. **A manager who forgets their password loses all their pins.** Nobody can reset a password, so the administrator has to remove the user and add them again. That gets 204, and the next proposal neither follows their pins nor reports them. Nor does a restart with a new `ADMIN_PASSWORD` change the administrator's. Should there be a reset?
3. **An acquisition can give an account to someone who has left.** `cy` owns `acme` and isn't on the roster. Recording that `acme` bought `bo`'s `bolt` gets 200, and `cy` owns both. A transfer to `cy` would be refused. Should the acquisition be refused too?
4. **A forgotten deal holds a family for good, and a proposal doesn't say so.** `acme` has `deal_closes` 2019-03-01. Its family stays with `ann`, whose target is 0, while `bo` gets nothing for a target of 20. Both misses are reported, but nothing names the deal. Should a proposal list the families that deals hold?
5. **One spare account isn't passed along more than two regions.** `ann`, `bo`, `cy` and `di` each have target 300, and own 4, 3, 3 and 2 accounts of 100. Each one's accounts are in a region that just they and the next person cover. Passing one account along at each step meets every target in 3 moves. The proposal moves nothing, and reports `ann` at 133% and `di` at 67%. README.md allows that of the heuristic.

### What was tried, and found right
- 64 companies of 2,000 and 49,950 accounts that were on target but for a leaver, a new hire, twenty misplaced accounts or one hopeless target. None got more moves than the known answer.
- 20 more of 3,000 and 50,000, with families of up to 400, one person owning half, a ring of regions, or everyone leaving. Each was proposed, revised twice, accepted and proposed again. Only the ring with a tolerance of 2% missed targets, with nobody more than about 5% off. The worst had 57% more moves than the known answer.
- 208 small companies with one large family, against an exhaustive search. Seven missed a target that could be met, and one of those also made 52 moves where 2 would do.
- A roster of 1,000 people with 1,000 regions each. Revisions of families whose accounts had up to 1,000 earlier owners.
- An acceptance of 20,000 moves whose write failed, or whose server was killed or stopped at 20 different moments. It was always saved whole or not at all.
- 100 saved proposals of 50,000 moves each, 99 of them revisions, through listing, a restart and discarding. Filling a server that had 600 MB of memory, and then accepting, restarting and discarding.
- During a proposal's search: removing its caller, logging them out, removing a pinned account, repeating its idempotency key, and stopping the server.
- Misspelled and repeated JSON fields, empty query values, and odd user names and passwords.
