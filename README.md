# Sales Territory Reshuffle

This is an HTTP service for a sales team that redistributes its customer accounts once a year. An analyst uploads the accounts and the new roster of representatives, and the service proposes owners that balance everyone's workload while moving few accounts. Managers review the proposal, and can ask for changes. No account moves until the director accepts a proposal, which changes the owners and gives every representative a list of what they hand over and take on. Between reshuffles, the director can also transfer an account in one step.

## The words that it uses
- An **account** is a customer. It has a region, a workload in any unit that you like, and one **owner**, who is a representative.
- A **family** is a company together with all of its subsidiaries, and theirs. It always has one owner, and its region is that of its top parent.
- The **roster** lists the representatives who will own accounts after the reshuffle. Each has the regions that they cover and a **target** workload. A target is met within that person's `tolerance_percent`, which is 10 by default.
- A **leaver** is an owner who isn't on the roster, so a misspelled id makes one. Nobody is leaving until there's a roster.
- A **deal near closing** is one that's expected within 30 days of today in UTC, or is overdue. It holds the account's whole family with its owner, unless that person is a leaver.
- A **pin** is a manager's request that an account, and so its family, should go to a certain representative. It's in **conflict** if it isn't followed, or if another pin on the family names someone else.
- A **proposal** is a set of moves, with a report that warns of conflicting pins, unmet targets and leavers. It goes **stale** when what it was made from changes or another is accepted, and then it can't be accepted. A **revision** is a new proposal that stays close to an earlier one.

## Running a reshuffle
Build the server and start it. This gives it a new, empty folder for its data, so you can try the example as often as you like.

    stet build
    DATA=$(mktemp -d) ADMIN_NAME=admin ADMIN_PASSWORD='a long password' tmp/main

It keeps running, and listens on 127.0.0.1:8080 unless you set `HOST` and `PORT`. Without `DATA`, it keeps its one company's data in data/.

Paste the steps below into a second terminal, which needs curl. In this reshuffle, Cy leaves and Bo joins.

**1. Define some helpers.** `call` logs in as the user that you name, sends a request with any JSON body, and prints the reply.

```sh
api=http://127.0.0.1:8080
field() { sed -E "s/.*\"$1\":\"([^\"]*)\".*/\1/"; }
log_in() { curl -s "$api/login" -d "name=$1&password=a+long+password" | field token; }
call() {
  curl -s -X "$2" "$api$3" -H "Authorization: Bearer $(log_in "$1")" \
    -H 'Content-Type: application/json' -d "${4-}"
  echo
}
```

**2. The administrator adds an analyst, a manager and a director.** Each reply shows the new user.

```sh
for role in analyst manager director; do
  call admin POST /users "{\"name\": \"$role\", \"password\": \"a long password\", \"role\": \"$role\"}"
done
```

**3. The analyst uploads the accounts and the roster.** Cy owns Acme and its subsidiary, Labs. Ann owns Bolt, whose deal is overdue. The roster leaves Cy out, which makes him a leaver. The first reply is `{"added":3,"updated":0}`, and the second is empty.

```sh
call analyst POST /accounts '{"accounts": [
  {"id": "acme", "name": "Acme", "region": "west", "workload": 20, "owner": "cy"},
  {"id": "labs", "name": "Acme Labs", "region": "east", "workload": 10, "owner": "cy", "parent": "acme"},
  {"id": "bolt", "name": "Bolt", "region": "west", "workload": 30, "owner": "ann", "deal_closes": "2026-12-31"}]}'
call analyst PUT /roster '{"representatives": [
  {"id": "ann", "name": "Ann", "regions": ["west"], "target": 30},
  {"id": "bo", "name": "Bo", "regions": ["west"], "target": 30, "tolerance_percent": 5}]}'
```

**4. The manager pins Bolt to Bo, and asks for a proposal.** The pin's reply is empty, and the proposal's id is kept for the next steps.

```sh
call manager PUT /accounts/bolt/pin '{"representative": "bo"}'
id=$(call manager POST /proposals | field id)
```

**5. The director reads the proposal and its moves.** It has `"status":"open"` and `"moved_accounts":2`, since Acme and Labs go from Cy to Bo. That meets both targets, so it has `"unmet_targets":[]`. It warns of `"leaving":["cy"]`, and of one pin conflict with `"cause":"deal_closing"`, because Bolt's deal keeps it with Ann.

```sh
call director GET "/proposals/$id"
call director GET "/proposals/$id/moves"
```

**6. The director accepts it,** by stating how many warnings of each kind it has. The reply has `"status":"accepted"`, and the owners have now changed. The last request shows Bo's handover list, which has `"hands_over":[]`, and Acme and Labs under `takes_on`.

```sh
call director POST "/proposals/$id/accept" '{"pin_conflicts": 1, "unmet_targets": 0, "leaving": 1}'
call director GET "/proposals/$id/handovers/bo"
```

Press Ctrl-C in the first terminal to stop the server.

## Routes
A *planner* is an analyst, a manager or a director. Errors look like `{"error": "stale", "message": "…"}`, and a write may have an `idempotency-key` header.

| Route | Who | What it does |
|-|-|-|
| `POST /login` | anyone | Takes `name` and `password`, and returns a bearer `token` |
| `POST /logout`, `PUT /me/password` | any user | The first ends that session. The second takes `old_password` and `new_password` |
| `POST /users`, `GET /users`, `DELETE /users/:id` | administrator | A `role` is `analyst`, `manager`, `director`, or `representative` with a `roster_id` |
| `POST /accounts` | analyst | Adds or updates the listed accounts, all or none. `owner` is only needed for a new one, and can't be changed here |
| `GET /accounts`, `GET /accounts/:id` | planner | The list takes `owner`, `limit`, and a page's `next` as `from`. A `from` that isn't a page's `next` gives the first page, and not an error |
| `PUT /accounts/:id/parent` | director | Records an acquisition by `parent`, whose owner takes the account and its subsidiaries, unless that would take a deal near closing from someone who isn't leaving |
| `PUT /accounts/:id/owner` | director | Transfers the account at once to `owner`, **along with the rest of its family**, and replies with the account. It gets 409 `not_on_roster`, or `deal_closing` if that would take a deal near closing from someone who isn't leaving. Regions, targets and pins don't limit it |
| `DELETE /accounts/:id` | director | Removes an account that has no subsidiaries, and has no deal near closing unless its owner is leaving. Its pins go with it |
| `PUT /roster` | analyst | Replaces the roster |
| `GET /roster`, `GET /pins` | planner | Shows the roster, or every manager's pins |
| `PUT /accounts/:id/pin`, `DELETE /accounts/:id/pin` | manager | Sets or withdraws their own pin |
| `DELETE /accounts/:id/pins` | director | Clears every manager's pin on the account |
| `POST /proposals`, `GET /proposals/:id` | planner | Makes or shows a proposal, with its `status`, `moved_accounts`, `pin_conflicts`, `unmet_targets`, `outside_region`, `leaving` and `workloads` |
| `GET /proposals`, `GET /proposals/:id/moves` | planner | All proposals, newest first, and one's changes of owner |
| `POST /proposals/:id/revisions` | planner | Makes a new proposal that stays close to this one. It gets 409 `already_accepted`, or `superseded` if another has been accepted since this one was made |
| `GET /proposals/:id/changes` | planner | What a revision changed, or else 409 `not_a_revision`. `representative` keeps the changes to or from that person |
| `DELETE /proposals/:id` | analyst | Discards one that wasn't accepted |
| `POST /proposals/:id/accept` | director | Takes the number of `pin_conflicts`, `unmet_targets` and people `leaving` that it reports, each 0 if left out. Any other number gets 409 `not_acknowledged`. It gets 409 `stale` if the proposal is out of date. An accepted one shows the numbers in `accepted.acknowledged` |
| `GET /proposals/:id/handovers`, `…/handovers/:representative` | planner | What each person `hands_over` and `takes_on` |
| `GET /me/handovers` | representative | Their own lists, newest first |
| `GET /healthz` | anyone | Says whether the server is up |

In an upload, leaving out an account's `parent` or `deal_closes` keeps what's stored, which for a new account is none. `null` clears it, and a value replaces it. So **to record that a deal was won or lost, send `"deal_closes": null`.**

## Revising a proposal
A revision is made from today's accounts, roster and pins, and leaves the earlier proposal as it was. An account's *earlier owner* is whom that proposal moves it to, or else its present owner. If a transfer has moved it since that proposal was made, it's always its present owner, so a revision that undoes a transfer lists that. A revision aims first at the targets, then at changing few accounts from their earlier owners, and last at few moves. It also shows `revises` and `changed_accounts`, and is otherwise like any proposal, with moves from the present owners.

**If a new proposal would meet every target, so does a revision.** One that would otherwise miss a target works out the new proposal too, and borrows from it where it has to.

When a new proposal would miss a target too, **a revision may keep a somewhat larger miss than a new proposal would, rather than rearrange the company.** It moves any one family whose move lessens the miss, as far as its effort allows. But it only takes a company-wide rearrangement if that adds few changes (5, or twice those that it already needed), or halves the miss of the people whom it affects.

Its changes are in order of account id. Each has `account`, `name`, `workload`, `family` (the top parent), `owner` (the present one), `was` (the earlier owner), `now`, and the first `reason` that applies:

| `reason` | Meaning |
|-|-|
| `deal` | A deal near closing holds its family |
| `pin` | A pin on its family names `now` |
| `family` | Its family's accounts have different earlier owners |
| `roster` | `was` isn't on the roster |
| `region` | The rules on regions don't allow `was` |
| `balance` | Anything else |

## Limits and speed
There can be 50,000 accounts, 1,000 representatives, 50,000 pins and 100 unaccepted proposals. Stale proposals count toward the 100.

A proposal for 5,000 accounts usually takes under a second. Tight tolerances take longer, even when every target is met: with a tolerance of 0, one took 2.7 seconds. If the targets can't be met, it takes up to about 15 seconds. At the limits above, a proposal takes up to about 25 seconds, and may use 1 GiB of memory. A revision that can't easily meet the targets may take twice as long.

Saved proposals are kept in memory too, where 100 that each move 50,000 accounts take 2.5 GB or more. A revision's changes add to that. Among 50,000 accounts, a transfer takes about 0.04 seconds, or about 1 if they're all one family.

These are the accounts that a revision changed after one more random pin, over 15 pins in each company. The companies have uneven workloads, families, deals and leavers. The times are for one new proposal and the median revision.

| Accounts | Company | Unmet targets | Median changed | Most changed | New proposal | Revision |
|-:|-|-:|-:|-:|-:|-:|
| 5,000 | The targets can be met | 0 of 100 | 1 | 19 | 0.04 s | 0.03 s |
| 5,000 | Too much work | 100 of 100 | 2 | 27 | 2.8 s | 4.2 s |
| 5,000 | Too much work, in small regions that share people | 81 of 100 | 2 | 103 | 1.2 s | 1.3 s |
| 50,000 | The targets can be met | 0 of 1,000 | 1 | 8 | 1.4 s | 0.8 s |
| 50,000 | Too much work | 993 of 1,000 | 2 | 8 | 9.9 s | 16 s |
| 50,000 | Too much work, in small regions that share people | 887 of 1,000 | 46 | 61 | 5.1 s | 8.6 s |

To measure it again, which takes about ten minutes:

    stet build
    DATA=$(mktemp -d) PROGRAM=$PWD/tmp/main PORT=8612 URL=http://127.0.0.1:8612 stet run slow/revisions.stet -- 50000

## How sure it is
You can rely on these things, which are proved of the stored data for every route, including any that's added later:
- Every account has one owner, and no family is ever divided.
- A deal near closing stays with its representative, unless that person is leaving.
- A proposal reports every conflicting pin, unmet target and leaver before it's accepted.
- Accepting a proposal makes exactly the moves that it showed, and isn't possible once the accounts, the roster or the pins have changed.

**How well it balances the workloads is only tested.** The search can make more moves than the fewest possible, or miss a target that could have been met, which it then reports. On small, hard problems that can be solved, a test requires it to meet every target in 95% of them, with at most 15% more moves in all than an exhaustive search.

The rest of this section says just what is proved and what isn't. A number in parentheses is that of a rule in NOTES.md. Whatever is proved or checked of a proposal covers a revision too (11).

### What is proved, and what is only tested
**Owners and families (1, 2).** It's proved that each account has one owner, who after an acceptance is on the roster, and that each account's parent exists and has the same owner. It's also proved that following an account's parents leads to the right top parent, and only fails on a loop or a missing parent.

**Deals (3).** It's proved that an account with a deal near closing isn't removed and doesn't change owner, unless its owner is missing from the roster. Which deals count as near closing, and that just a leaver's may move, is only tested.

**The search (1 to 3).** It's proved to give every account to someone on the roster, to keep families together, and to move a deal near closing only if its owner is leaving. That it follows pins and regions is only tested. So are sharing a miss in steps of 5% of each target, and when someone whose target is 0 gets a family.

**Warnings (4, 8).** It's proved that a proposal reports the workload that its moves would leave each person on the roster with, and exactly the targets that those would miss. It reports exactly the pins that are in conflict. An accepted proposal's `leaving` has each owner who was missing from the roster, once, and nobody else, and its acceptance records the right counts of pin conflicts, unmet targets and leavers. That the director has to state those counts is only tested. So are a conflict's cause, `outside_region`, and each workload's `current`, `target` and `tolerance_percent`.

**Acceptance (5, 14).** It's proved that an acceptance makes all of the proposal's moves, and changes nothing else about any account. A proposal is only accepted while the accounts, roster and pins are those that it was made from, and while the count of acceptances is no higher than the one that it saved. That it saves the count from when it was made, and so that an acceptance makes just the earlier proposals stale, is only tested.

**History (4 to 6).** It's proved that a proposal, its moves and a revision's changes never change, except that it's accepted, and that after that it's kept as it is. It's also proved that a pin is removed with its account.

**Handover lists (6).** It's proved that an accepted proposal has a list for everyone on its roster and for each move's old and new owner, and that a list has exactly that person's moves. A representative's own lists have exactly their moves, and come only from accepted proposals. That they get one for each reshuffle that they were part of is only tested.

**Uploads (7).** It's proved that the accounts to save for an upload are just those that it lists, and that each keeps its parent and its deal date unless its row states another or clears it. That the route tells a field that's left out from a `null`, and saves just what its rows state, is only tested.

**Acquisitions and transfers (5, 13).** It's proved that outside an acceptance, owners change in just two ways. In an acquisition, an account gets a new parent and goes to that parent's owner, and its subsidiaries go with it. In a transfer, accounts go to people on the roster, and nothing else changes, except that proposals go stale and the transfer is recorded. That doesn't limit which families move, or how many.

It's also proved that the accounts to save for a transfer are just the named account's family, with only the owner changed, and that a deal refuses it exactly when it would take an account that has to stay. But it's only tested that either route moves what the director named, to whom they named, and when it's refused. So is the rule that a refused transfer, or one to the present owner, changes nothing.

**Revisions (9, 10, 12).** Three things are proved, each of one step:
- A revision starts from all of the earlier proposal's moves, except just those of accounts with a later transfer on record. It's only tested that each transfer is recorded, and as later than just the proposals that didn't see it, and so that a revision lists any move of an account that was transferred since.
- Its changes list exactly the accounts whose proposed owner isn't their earlier owner, once each, with the right `owner`, `was` and `now`. Their order, their reasons and their other fields are only tested.
- If every family may stay with its one earlier owner, and that meets every target, the balancing leaves them all there. Working out each family's earlier owner and workload, and who may have it, is only tested, and so is the rule that a whole revision changes nothing if it needn't.

It's only tested that a revision starts from the proposal that was named and is compared with that one, when it's refused, and that it meets every target if a new proposal would. So is how few accounts it changes, and that giving any one family back to the earlier owner of more of its accounts would break a rule or add to the miss.

### Where the proofs stop
- They start from an empty store, and take the store library's word for what it does. So they don't cover data that an earlier version saved.
- They're about calls that return, and don't show that a request succeeds or that nothing panics.
- They end before a reply is written, and don't say that a route saves what was sent to it or passes on the right caller.
- Those about top parents, the search, handover lists, revisions and the accounts to save for an upload or a transfer are each about a single function. They assume that it's given families that are undivided and have no loops.
- They rely on the code's own tests of whether a deal is near closing and whether its owner is leaving, which aren't proved.
- They trust what an analyst uploads. An upload can change or clear a deal's date or an account's parent. Leaving someone off the roster, even by a misspelling, frees their deals, and only an acceptance asks the director to confirm that.

### What is checked as it runs
No route can save a change that makes a loop of parents (2), leaves a removed manager's pins behind, or goes over a limit. Nor can it change an owner or accept a proposal without the director (5, 13), or change users, the roster or pins without the right role.

What's proved of the stored data is checked on each change as well, which covers older data as it's changed. A report is the exception: it's checked at acceptance, and only for its workloads, its unmet targets, its leavers and the pins that weren't followed. Each answer of the search is also checked against rules 1 to 3.

### What else is only tested
- Valid uploads, proposals and acceptances succeed, and the replies match what's stored. The tests take generated companies through a whole reshuffle, and compare generated uploads, acquisitions, transfers, revisions and histories of requests with simple models.
- Each route refuses the roles that it isn't for, and no reply tells a representative about an unaccepted proposal or someone else's moves.
- Data that earlier versions saved still opens, with its proposals, moves, handover lists and transfers. An older proposal can be revised, goes stale after an acceptance, and gives way to a new transfer.
- The service copes with crashes and races, with a reshuffle and a revision at the limits on accounts, representatives and pins, and with a transfer of the largest family.

To check all of this, run `stet prove --thorough` and then `stet test --thorough --scripts`.
