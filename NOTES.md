# Notes

## Rules that must always hold
1. Every account has exactly one owner, and after a reshuffle that's someone on the roster.
2. A corporate family is never divided, and no account is its own subsidiary.
3. An account with a deal near closing stays with its representative, unless that person is leaving.
4. Conflicting pins and unmet workload targets are always reported before acceptance.
5. A stored account's owner changes only when the director accepts a proposal that moves it, records the acquisition of it or of a company above it, or transfers it or another account of its family. Accepting a proposal makes exactly the moves that it showed, all at once.
6. Every account that a proposal moves is on the handover lists of both its old and its new representative.
7. An upload never changes an account's parent or deal date unless that account's row states the field.
8. No proposal is accepted unless the director states how many people it treats as leaving, and its `leaving` list is exactly the owners who are missing from the roster.
9. A revision's changes are exactly the accounts whose proposed owner differs from their earlier owner.
10. If the earlier owners still keep every rule on deals, pins, regions, families and the roster, and meet every target, a revision changes nothing.
11. Every rule that holds for a proposal holds for a revision.
12. Only the director can transfer an account, and only to someone on the roster.
13. A transfer changes nothing but ownership, and a refused one changes nothing at all.
14. If an account was transferred after a proposal was made, no revision of that proposal moves it without listing the change.
15. No proposal can be accepted once another has been accepted since it was made.
16. If a new proposal from the same data would meet every target, so does a revision.

## Other rules
- A deal is near closing if it's expected within 30 days of today in UTC, or is overdue.
- A leaver is any owner who isn't on the roster, so a misspelled id makes one. Nobody is leaving until there's a roster.
- A deal near closing outranks a pin, and both outrank the targets. A deal also outranks the regions, but a pin doesn't.
- A family's region is its top parent's.
- A pin or a deal on any account of a family applies to the whole family.
- If pins on one family disagree, all of them are reported, and the family goes to whichever eligible pinned person suits the targets best.
- A pin has to name someone on the roster. If a later roster drops them, the pin is reported and not followed.
- A family in a region that nobody covers stays with its owner, unless it's pinned or the owner is leaving. It's listed in `outside_region`, as is one that a deal holds with someone who no longer covers it. That list needs no acknowledgement.
- Meeting targets comes before moving few accounts. If they can't all be met, the miss is shared among those who could take the work, in steps of 5% of each person's own target, however small that is. For a target of 100 or more, a step ends at a whole unit of work. Sharing can put someone just off their target to relieve someone who is far off theirs, even if it leaves fewer people on target.
- Someone whose target is 0 gets a family only if they own it already, are an earlier owner of any of its accounts in a revision, are named by a pin on it, or nobody with a larger target may have it. This doesn't limit a transfer or an acquisition.
- A miss of a target of 0 is worse than any other, so that person hands over all the work that someone with a larger target may take. People whose targets are 0 share the rest evenly.
- In a revision, changing few accounts from their earlier owners comes after the targets and before moving few. So withdrawing a pin needn't undo its move, and nothing changes for the targets' sake unless that lessens the miss.
- The miss that a revision lessens is the shared one above, so evening out a large miss counts.
- In a region that nobody covers, a family goes back to its owner once its pin is withdrawn, unless they're leaving. The change's reason is `region`.
- A proposal's move of an account still counts in a revision if the account is removed and uploaded again under the same id.
- An acceptance supersedes the proposals that were made before it, even if it moves nothing. A revision is refused if its earlier proposal is accepted, superseded or discarded while it's being worked out.
- A revision's changes are fixed when it's made, and outlast its acceptance and the discarding of the earlier proposal.
- The director may accept a proposal despite its warnings, by stating their counts.
- A proposal is stale, and can't be accepted, once any account, the roster or any pin has changed, another proposal has been accepted, or a deal that it would move has come near closing.
- Acceptance clears all pins and keeps the roster. An accepted proposal and its handover lists are kept for good, and show accounts as they were then.
- A proposal that was accepted before leavers had to be acknowledged shows 0 for them under `acknowledged`. One that's still open from then needs the count.
- An upload that would divide a family is refused. A parent that it keeps counts in the checks for loops and divided families, like one that was sent. Accounts that an upload doesn't list are left alone, and an upload that changes nothing leaves proposals open.
- `deal_closes` is the date of the account's earliest open deal.
- An analyst alone may clear or put off a deal, or clear a parent, by saying so in an upload.
- An account's owner needn't be on the roster when it's uploaded. Ids and regions are compared exactly, including their case.
- An acquisition takes effect at once, and makes no handover list. Its reply lists the accounts that were acquired.
- A deal near closing only blocks an acquisition that would take it from someone who isn't leaving.
- An account with a deal near closing can't be removed, unless its owner is leaving.
- A transfer takes effect at once, whatever the regions, targets and pins. It rebalances nothing, and makes no proposal or handover list. A later proposal may move the account again.
- A transfer to the present owner changes nothing and leaves proposals open, and no deal blocks it. They still have to be on the roster.
- A transfer takes the whole family, and its reply shows only the account that was named. A deal near closing refuses it, even though the director asks.
- Each account that a transfer moves counts as transferred, even if another transfer brings it back, or it's removed and uploaded again. A transfer that was saved before they were recorded doesn't count, and nor does an acquisition.
- A transfer is refused first for an unknown account, then for the roster, and last for a deal.
- A removal, an acquisition or a transfer needs no acknowledgement of leavers.
- Removing an account or a manager removes their pins.
- The administrator takes no part in a reshuffle, but chooses each user's role and first password, and so has to be trusted with all of it. A role can't be changed: remove the user and add them again.
