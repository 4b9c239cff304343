# Sales Territory Reshuffle

An HTTP service that stages the yearly reassignment of customer accounts. An analyst uploads the accounts and the new roster, and the service proposes owners that meet the workload targets with few moves. Managers pin accounts, and either revise the proposal or start afresh. The director accepts a proposal, which changes the owners and gives every representative a handover list. Between reshuffles, the director can transfer an account in one step.

## Running it

    stet build
    ADMIN_NAME=admin ADMIN_PASSWORD='a long password' tmp/main

It listens on `HOST` and `PORT` (127.0.0.1:8080), and keeps one company's data in the folder `DATA` (data/). Here is a whole reshuffle, in which Cy leaves and Bo joins:

```sh
api=http://127.0.0.1:8080
field() { sed -E "s/.*\"$1\":\"([^\"]*)\".*/\1/"; }
log_in() { curl -s $api/login -d "name=$1&password=a+long+password" | field token; }
as() { who=$1 method=$2 route=$3; shift 3; curl -s -X $method $api$route -H "Authorization: Bearer $(log_in $who)" "$@"; echo; }

for role in analyst manager director; do
  as admin POST /users --json "{\"name\": \"$role\", \"password\": \"a long password\", \"role\": \"$role\"}"
done

as analyst POST /accounts --json '{"accounts": [
  {"id": "acme", "name": "Acme", "region": "west", "workload": 20, "owner": "cy"},
  {"id": "labs", "name": "Acme Labs", "region": "east", "workload": 10, "owner": "cy", "parent": "acme"},
  {"id": "bolt", "name": "Bolt", "region": "west", "workload": 30, "owner": "ann", "deal_closes": "2027-01-20"}]}'
as analyst PUT /roster --json '{"representatives": [
  {"id": "ann", "name": "Ann", "regions": ["west"], "target": 30},
  {"id": "bo", "name": "Bo", "regions": ["west"], "target": 30, "tolerance_percent": 5}]}'

as manager PUT /accounts/bolt/pin --json '{"representative": "bo"}'  # This conflicts with Bolt's deal.
id=$(as manager POST /proposals | field id)
as director GET /proposals/$id
as director POST /proposals/$id/accept --json '{"pin_conflicts": 1, "unmet_targets": 0, "leaving": 1}'
as director GET /proposals/$id/handovers/bo
```

## Routes
A *planner* is an analyst, a manager or a director. Errors look like `{"error": "stale", "message": "…"}`, and a write may have an `idempotency-key` header.

| Route | Who | What it does |
|-|-|-|
| `POST /login` | anyone | Takes `name` and `password`, and returns a bearer `token` |
| `POST /logout`, `PUT /me/password` | any user | The second takes `old_password` and `new_password` |
| `POST /users`, `GET /users`, `DELETE /users/:id` | administrator | A `role` is `analyst`, `manager`, `director`, or `representative` with a `roster_id` |
| `POST /accounts` | analyst | Adds or updates the listed accounts, all or none. `owner` is only needed for a new one, and can't be changed here |
| `GET /accounts`, `GET /accounts/:id` | planner | The list takes `owner`, `limit`, and a page's `next` as `from`. A `from` that isn't a page's `next` gives the first page, and not an error |
| `PUT /accounts/:id/parent` | director | Records an acquisition by `parent`, whose owner takes the account and its subsidiaries, unless that would take a deal near closing from someone who isn't leaving |
| `PUT /accounts/:id/owner` | director | Transfers the account at once to `owner`, **along with the rest of its family**, and replies with the account. It gets 409 `not_on_roster`, or `deal_closing` if that would take a deal near closing from someone who isn't leaving. Regions, targets and pins don't limit it |
| `DELETE /accounts/:id` | director | Removes an account that has no subsidiaries, and isn't held by a deal near closing |
| `PUT /roster` | analyst | Replaces the roster. A target is met within its `tolerance_percent`, which is 10 by default |
| `GET /roster`, `GET /pins` | planner | |
| `PUT /accounts/:id/pin`, `DELETE /accounts/:id/pin` | manager | Sets or withdraws their own pin |
| `DELETE /accounts/:id/pins` | director | Clears every manager's pin on the account |
| `POST /proposals`, `GET /proposals/:id` | planner | A proposal's `status`, `moved_accounts`, `pin_conflicts`, `unmet_targets`, `outside_region`, `leaving` and `workloads` |
| `GET /proposals`, `GET /proposals/:id/moves` | planner | All proposals, newest first, and one's changes of owner |
| `POST /proposals/:id/revisions` | planner | Makes a new proposal that stays close to this one. It gets 409 `already_accepted`, or `superseded` if another has been accepted since this one was made |
| `GET /proposals/:id/changes` | planner | What a revision changed, or else 409 `not_a_revision`. `representative` keeps the changes to or from that person |
| `DELETE /proposals/:id` | analyst | Discards one that wasn't accepted |
| `POST /proposals/:id/accept` | director | Takes the number of `pin_conflicts`, `unmet_targets` and people `leaving` that it reports, each 0 if left out. Any other number gets 409 `not_acknowledged`. It gets 409 `stale` if the proposal is out of date, as it is once another has been accepted. An accepted one shows the numbers in `accepted.acknowledged` |
| `GET /proposals/:id/handovers`, `…/handovers/:representative` | planner | What each person `hands_over` and `takes_on` |
| `GET /me/handovers` | representative | Their own lists |
| `GET /healthz` | anyone | |

In an upload, leaving out an account's `parent` or `deal_closes` keeps what's stored, which for a new account is none. `null` clears it, and a value replaces it. So **to record that a deal was won or lost, send `"deal_closes": null`.**

There can be 50,000 accounts, 1,000 representatives, 50,000 pins and 100 unaccepted proposals. A proposal for 5,000 accounts takes under a second, or up to about 15 seconds if the targets can't be met. At those limits it takes up to about 25 seconds, and may use 1 GiB of memory. A revision that can't easily meet the targets may take twice as long. Saved proposals are kept in memory too, where 100 that each move 50,000 accounts take 2.5 GB or more. A revision's changes add to that. Among 50,000 accounts, a transfer takes about 0.04 seconds, or about 1 if they're all one family.

## Revising a proposal
A revision is made from today's accounts, roster and pins, and leaves the earlier proposal as it was. An account's *earlier owner* is whom that proposal moves it to, or else its present owner. If a transfer has moved it since that proposal was made, it's always its present owner, so a revision that undoes a transfer lists that. A revision aims first at the targets, then at changing few accounts from their earlier owners, and last at few moves. It also shows `revises` and `changed_accounts`, and is otherwise like any proposal, with moves from the present owners.

**If a new proposal would meet every target, so does a revision.** One that would otherwise miss a target works out the new proposal too, and borrows from it where it has to.

When a new proposal would miss a target too, **a revision may keep a somewhat larger miss than a new proposal would, rather than rearrange the company.** It moves any one family whose move lessens the miss, as far as its effort allows. But it only takes a company-wide rearrangement if that adds few changes (5, or twice those that it already needed), or halves the miss of the people whom it affects.

Its changes are in order of account id. Each has `account`, `name`, `workload`, `family` (the top parent), `owner` (the present one), `was` (the earlier owner), `now`, and the first `reason` that applies:

| `reason` | Meaning |
|-|-|
| `deal` | A deal near closing holds its family |
| `pin` | A pin on its family names `now` |
| `family` | Its family's accounts have different earlier owners |
| `roster` | `was` isn't on the roster |
| `region` | The rules on regions don't allow `was` |
| `balance` | Anything else |

These are the accounts that a revision changed after one more random pin, over 15 pins in each company. The companies have uneven workloads, families, deals and leavers. The times are for one new proposal and the median revision.

| Accounts | Company | Unmet targets | Median changed | Most changed | New proposal | Revision |
|-:|-|-:|-:|-:|-:|-:|
| 5,000 | The targets can be met | 0 of 100 | 1 | 19 | 0.04 s | 0.03 s |
| 5,000 | Too much work | 100 of 100 | 2 | 27 | 2.8 s | 4.2 s |
| 5,000 | Too much work, in small regions that share people | 81 of 100 | 2 | 103 | 1.2 s | 1.3 s |
| 50,000 | The targets can be met | 0 of 1,000 | 1 | 8 | 1.4 s | 0.8 s |
| 50,000 | Too much work | 993 of 1,000 | 2 | 8 | 9.9 s | 16 s |
| 50,000 | Too much work, in small regions that share people | 887 of 1,000 | 46 | 61 | 5.1 s | 8.6 s |

To measure it again, which takes about ten minutes:

    stet build
    DATA=$(mktemp -d) PROGRAM=$PWD/tmp/main PORT=8612 URL=http://127.0.0.1:8612 stet run slow/revisions.stet -- 50000

## How sure it is
The numbers are those of the rules in NOTES.md. What's proved or checked of a proposal covers a revision too (11).

**Proved of the stored data,** for every route, including any that's added later:
- Each account has one owner, and after an acceptance that's someone on the roster (1).
- Each account's parent exists and has the same owner, so no family is divided (2).
- An account with a deal near closing isn't removed and doesn't change owner, unless the owner is missing from the roster (3).
- A proposal reports the workload that its moves would leave each person on the roster with, and exactly the targets that those would miss (4).
- It reports exactly the pins that it doesn't follow, or that disagree with another pin on the same family (4).
- A proposal is only accepted while the accounts, roster and pins are those that it was made from.
- It's only accepted while the count of acceptances is no higher than the one that it saved (15). That it saves the count from when it was made is only tested.
- An acceptance records the right counts of pin conflicts, unmet targets and leavers (4, 8). That the director has to state them is only tested.
- An accepted proposal's `leaving` has each owner who was missing from the roster, once, and nobody else (8).
- An acceptance makes all of the proposal's moves, and changes nothing else about any account (5).
- Outside an acceptance, owners change in just two ways (5):
  - As in an acquisition: an account gets a new parent and goes to that parent's owner, and its subsidiaries go with it.
  - As in a transfer: accounts go to people on the roster, and nothing else changes, except that proposals go stale and the transfer is recorded (12, 13).

  This doesn't limit which families move, or how many. That a route moves only what the director named is only tested.
- A proposal, its moves and a revision's changes never change, except that it's accepted. After that it's kept as it is (4, 5, 6).
- A pin is removed with its account.

**Proved of single functions,** when they're given families that are undivided and have no loops:
- The search gives every account to someone on the roster, and keeps families together. It only moves a deal near closing if its owner is leaving (1 to 3).
- A revision's changes list exactly the accounts whose proposed owner isn't their earlier owner, once each, with the right `owner`, `was` and `now` (9). That it's compared with the proposal that was named is only tested.
- A revision starts from all of the earlier proposal's moves, except just those of accounts with a later transfer on record (14). That each transfer is recorded, and as later than just the proposals that didn't see it, is only tested.
- If every family may stay with its one earlier owner, and that meets every target, the balancing leaves them all there (10). Working out each family's earlier owner and workload, and who may have it, is only tested.
- The accounts to save for an upload are just those that it lists. Each keeps its parent and its deal date, unless its row states another or clears it (7).
- The accounts to save for a transfer are just the named account's family, with only the owner changed (2, 13). A transfer is refused for a deal exactly when it would take an account that has to stay (3).
- Parents are followed to the right top parent, and that only fails on a loop or a missing parent.
- An accepted proposal has a handover list for everyone on its roster, and for each move's old and new owner. A list has exactly that person's moves (6).
- A representative's own lists have exactly their moves, and come only from accepted proposals. That they get one for each reshuffle that they were part of isn't proved.

**Where the proofs stop:**
- They start from an empty store, and take the store library's word for what it does. So they don't cover data that an earlier version saved.
- They're about calls that return, and don't show that a request succeeds or that nothing panics.
- They end before a reply is written, and don't say that a route saves what was sent to it or passes on the right caller.
- They rely on the code's own tests of whether a deal is near closing and whether its owner is leaving, which aren't proved.
- They trust what an analyst uploads. An upload can change or clear a deal's date or an account's parent. Leaving someone off the roster, even by a misspelling, frees their deals, and only an acceptance asks the director to confirm that.

**Checked at run time.** No change is saved, by any route, if it:
- makes a loop of parents (2)
- changes an owner or accepts a proposal without the director (5, 12), or changes users, the roster or pins without the right role
- leaves a removed manager's pins behind, or goes over a limit.

What's proved of the stored data is checked on each change as well, which covers older data as it's changed. A report is the exception: it's checked at acceptance, and only for its workloads, its unmet targets, its leavers and the pins that weren't followed. Each answer of the search is also checked against rules 1 to 3.

**Only tested:**
- That valid uploads, proposals and acceptances succeed, and that the replies match what's stored. Generated companies are taken through a whole reshuffle, and judged by the replies alone.
- That the upload's route tells a field that's left out from a `null`, and saves just what its rows state (7). Generated uploads are compared with a model.
- That an acquisition moves the account that was named, and is refused for a deal just when it would take that from someone who isn't leaving (3, 5). Generated acquisitions are compared with a model too.
- That a transfer's route saves that family for the owner who was named, and when it's refused. That a refused transfer, or one to the present owner, changes nothing (13). Generated transfers are compared with a model.
- That a revision starts from the proposal that was named, and when it's refused. That its changes are in order, with the right reasons and other fields, and that a whole revision changes nothing if it needn't (10). Generated revisions are compared with a model.
- That a revision lists any move of an account that was transferred since, and that an acceptance makes just the earlier proposals stale (14, 15). Generated histories of requests are compared with a model.
- That a revision meets every target if a new proposal would (16).
- That a miss is shared in steps of 5% of each target, and when someone whose target is 0 gets a family. Both are tried on generated companies.
- That giving any one family back to the earlier owner of more of its accounts would break a rule or add to the miss, and how few accounts it changes.
- Which deals count as near closing, that just a leaver's may move, and following pins and regions.
- A conflict's cause, `outside_region`, and each workload's `current`, `target` and `tolerance_percent`.
- Who may call each route, and that no reply tells a representative about an unaccepted proposal or someone else's moves.
- That data from before leavers were acknowledged still opens, with its proposals, moves and handover lists, and that a proposal from before revisions can be revised. That an older proposal goes stale after an acceptance, and gives way to a new transfer.
- Crashes, races, a reshuffle and a revision at the limits on accounts, representatives and pins, and a transfer of the largest family.

The balancing is a heuristic, and is only tested too. It can make more moves than the fewest possible, or miss a target that could have been met, which it then reports. On small, hard problems that can be solved, a test requires it to meet every target in 95% of them, with at most 15% more moves in all than an exhaustive search.
