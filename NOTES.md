# Notes
README.md says what the words here mean, and what each route does.

## Rules that must always hold
1. Every account has exactly one owner, and after a reshuffle that's someone on the roster.
2. A corporate family is never divided, and no account is its own subsidiary.
3. An account with a deal near closing stays with its representative, unless that person is leaving.
4. Conflicting pins and unmet workload targets are always reported before acceptance.
5. A stored account's owner changes only when the director accepts a proposal that moves it, records the acquisition of it or of a company above it, or transfers it or another account of its family. Accepting a proposal makes exactly the moves that it showed, all at once.
6. Every account that a proposal moves is on the handover lists of both its old and its new representative.
7. An upload never changes an account's parent or deal date unless that account's row states the field.
8. No proposal is accepted unless the director states how many people it treats as leaving, and its `leaving` list is exactly the owners who are missing from the roster.
9. A revision's changes are exactly the accounts whose proposed owner differs from their earlier owner. So if an account was transferred after a proposal was made, no revision of that proposal moves it without listing the change.
10. If the earlier owners still keep every rule on deals, pins, regions, families and the roster, and meet every target, a revision changes nothing.
11. Every rule that holds for a proposal holds for a revision.
12. If a new proposal from the same data would meet every target, so does a revision.
13. Only the director can transfer an account, and only to someone on the roster. A transfer changes nothing but ownership, and a refused one changes nothing at all.
14. A stale proposal can't be accepted. It's stale once any account, the roster or any pin has changed, a deal that it would move has come near closing, or another proposal has been accepted since it was made, even one that moved nothing.

## Other rules
### Who gets a family
- A deal near closing outranks a pin, and both outrank the targets. A deal also outranks the regions, but a pin doesn't.
- If pins on one family disagree, the family goes to whichever eligible pinned person suits the targets best.
- A pin has to name someone on the roster. If a later roster drops them, the pin is reported and not followed.
- A family in a region that nobody covers stays with its owner, unless it's pinned or the owner is leaving. So once its pin is withdrawn, a revision takes it back, for the reason `region`. It's listed in `outside_region`, as is a family that a deal holds with someone who no longer covers it. That list needs no acknowledgement.
- Meeting targets comes before moving few accounts. If they can't all be met, the miss is shared among those who could take the work, in steps of 5% of each person's own target, however small that is. For a target of 100 or more, a step ends at a whole unit of work. Sharing can put someone just off their target to relieve someone who is far off theirs, even if it leaves fewer people on target.
- A proposal gives someone whose target is 0 a family only if they own it already, are an earlier owner of any of its accounts in a revision, are named by a pin on it, or nobody with a larger target may have it. Their miss is worse than any other, so they hand over all the work that someone with a larger target may take. People whose targets are 0 share the rest evenly.

### Revisions and acceptance
- A revision changes nothing for the targets' sake unless that lessens the shared miss, which evening out a large miss does. So withdrawing a pin needn't undo its move.
- A revision is refused if its earlier proposal is accepted, superseded or discarded while it's being worked out.
- A revision's changes are fixed when it's made, and outlast its acceptance and the discarding of the earlier proposal.
- Acceptance clears all pins, but not the roster. An accepted proposal and its handover lists are kept for good, and show accounts as they were then.
- A proposal that was accepted before leavers had to be acknowledged shows 0 for them under `acknowledged`. One that's still open from then needs the count.

### Uploads, acquisitions and transfers
- An upload that would divide a family is refused. A parent that it keeps counts in the checks for loops and divided families, like one that was sent.
- An account's owner needn't be on the roster when it's uploaded. Ids and regions are compared exactly, including their case.
- `deal_closes` is the date of the account's earliest open deal.
- An upload that changes nothing, or a transfer to the present owner, leaves proposals open. No deal blocks such a transfer, but the owner still has to be on the roster.
- An acquisition or a transfer takes effect at once, rebalances nothing, and makes no proposal or handover list. A later proposal may move the accounts again. An acquisition's reply lists the accounts that were acquired.
- A transfer is refused first for an unknown account, then for the roster, and last for a deal.
- For a revision, each account that a transfer moved counts as transferred, even if another transfer brought it back. An acquisition doesn't count, and nor does a transfer that was saved before they were recorded.
- If an account is removed and uploaded again under the same id, a revision still counts a proposal's move of it, and any transfer of it.

### Users
- Removing a manager removes their pins.
- The administrator takes no part in a reshuffle, but chooses each user's role and first password, and so has to be trusted with all of it. A role can't be changed: remove the user and add them again.
