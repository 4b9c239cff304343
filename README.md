# Sales Territory Reshuffle

An HTTP service that stages the yearly reassignment of customer accounts. An analyst uploads the accounts and the new roster, and the service proposes owners that meet the workload targets with few moves. Managers pin accounts and run it again. The director accepts a proposal, which changes the owners and gives every representative a handover list.

## Running it

    stet build
    ADMIN_NAME=admin ADMIN_PASSWORD='a long password' tmp/main

It listens on `HOST` and `PORT` (127.0.0.1:8080), and keeps one company's data in the folder `DATA` (data/). Here is a whole reshuffle, in which Cy leaves and Bo joins:

```sh
api=http://127.0.0.1:8080
field() { sed -E "s/.*\"$1\":\"([^\"]*)\".*/\1/"; }
log_in() { curl -s $api/login -d "name=$1&password=a+long+password" | field token; }
as() { who=$1 method=$2 route=$3; shift 3; curl -s -X $method $api$route -H "Authorization: Bearer $(log_in $who)" "$@"; echo; }

for role in analyst manager director; do
  as admin POST /users --json "{\"name\": \"$role\", \"password\": \"a long password\", \"role\": \"$role\"}"
done

as analyst POST /accounts --json '{"accounts": [
  {"id": "acme", "name": "Acme", "region": "west", "workload": 20, "owner": "cy"},
  {"id": "labs", "name": "Acme Labs", "region": "east", "workload": 10, "owner": "cy", "parent": "acme"},
  {"id": "bolt", "name": "Bolt", "region": "west", "workload": 30, "owner": "ann", "deal_closes": "2027-01-20"}]}'
as analyst PUT /roster --json '{"representatives": [
  {"id": "ann", "name": "Ann", "regions": ["west"], "target": 30},
  {"id": "bo", "name": "Bo", "regions": ["west"], "target": 30, "tolerance_percent": 5}]}'

as manager PUT /accounts/bolt/pin --json '{"representative": "bo"}'  # This conflicts with Bolt's deal.
id=$(as manager POST /proposals | field id)
as director GET /proposals/$id
as director POST /proposals/$id/accept --json '{"pin_conflicts": 1, "unmet_targets": 0}'
as director GET /proposals/$id/handovers/bo
```

## Routes
A *planner* is an analyst, a manager or a director. Errors look like `{"error": "stale", "message": "…"}`, and a write may have an `idempotency-key` header.

| Route | Who | What it does |
|-|-|-|
| `POST /login` | anyone | Takes `name` and `password`, and returns a bearer `token` |
| `POST /logout`, `PUT /me/password` | any user | The second takes `old_password` and `new_password` |
| `POST /users`, `GET /users`, `DELETE /users/:id` | administrator | A `role` is `analyst`, `manager`, `director`, or `representative` with a `roster_id` |
| `POST /accounts` | analyst | Adds or replaces the listed accounts, all or none. `owner` is only needed for a new one, and can't be changed here |
| `GET /accounts`, `GET /accounts/:id` | planner | The list takes `owner`, `limit`, and a page's `next` as `from` |
| `PUT /accounts/:id/parent` | director | Records an acquisition by `parent`, whose owner takes the account and its subsidiaries |
| `DELETE /accounts/:id` | director | Removes an account that has no subsidiaries |
| `PUT /roster` | analyst | Replaces the roster. A target is met within its `tolerance_percent`, which is 10 by default |
| `GET /roster`, `GET /pins` | planner | |
| `PUT /accounts/:id/pin`, `DELETE /accounts/:id/pin` | manager | Sets or withdraws their own pin |
| `DELETE /accounts/:id/pins` | director | Clears every manager's pin on the account |
| `POST /proposals`, `GET /proposals/:id` | planner | A proposal's `status`, `moved_accounts`, `pin_conflicts`, `unmet_targets`, `outside_region`, `leaving` and `workloads` |
| `GET /proposals`, `GET /proposals/:id/moves` | planner | All proposals, newest first, and one's changes of owner |
| `DELETE /proposals/:id` | analyst | Discards one that wasn't accepted |
| `POST /proposals/:id/accept` | director | Takes the number of `pin_conflicts` and `unmet_targets` that it reports |
| `GET /proposals/:id/handovers`, `…/handovers/:representative` | planner | What each person `hands_over` and `takes_on` |
| `GET /me/handovers` | representative | Their own lists |
| `GET /healthz` | anyone | |

There can be 50,000 accounts, 1,000 representatives, 50,000 pins and 100 unaccepted proposals. A proposal takes about a second or less for 5,000 accounts, and from 1 to 12 seconds at those limits.

## How sure it is
**Proved,** of the functions that build a proposal from the accounts, roster and pins that they're given:
- Every pin that the proposal doesn't follow is in its report.
- A target is reported as unmet exactly when the accounts proposed for that person add up to a workload outside its tolerance.
- The moves are exactly the accounts whose proposed owner differs from their current one.
- Everyone on the roster, and everyone who loses an account, has a handover list with exactly their own moves.

**Checked at run time:**
- Before a proposal is returned, each account has an owner on the roster, shares its parent's owner, and stays put if it has a deal near closing and its owner isn't leaving. It's proved that no answer skips this check.
- No change is saved, by any route, if it divides a family, moves such a deal, or changes an owner without the director. Nor is an acceptance, unless the proposal is open, its warnings are acknowledged and all of its moves are made.

**Only tested:** which deals count as near closing; following pins and regions; a conflict's cause, and reporting a followed pin that another disagrees with; when a proposal goes stale; that an acceptance makes no other moves; reading the stored data and writing the replies; roles; and crashes and races.

The balancing is a heuristic, and is only tested too. It can make more moves than the fewest possible, or miss a target that could have been met, which it then reports. On small, hard problems that can be solved, a test requires it to meet every target in 95% of them, with at most 15% more moves in all than an exhaustive search.
