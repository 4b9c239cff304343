// Takes the built server through a reshuffle that needs the most memory. Every text is as long as
// it may be, and the report has all that it can: each account has a leaver of its own, a region
// that nobody covers and a pin that can't be followed. A revision changes every account too.
import json { Json }
import tasks
import web
import ./company { Account, long_ago, long_id, long_name, Person, roster_of, upload_of }
import ./harness { call_with_key, hire, kill_and_restart, log_in, start, stop }

const account_count = 50_000
const people = 1_000

data Conflict { cause: Text }
data Proposal is Json { id: Text, moved_accounts: Int, pin_conflicts: List<Conflict> }
data Change { account: Text }
data Changes is Json { changes: List<Change> }
data Handover { representative: Text }
data Handovers is Json { handovers: List<Handover> }

fn account(number: Int) -> Account {
  Account {
    id: long_id("account{number}"),
    name: long_name(),
    region: long_id("region{number}"),
    workload: 1_000_000,
    owner: long_id("leaver{number}"),
    deal_closes: long_ago,
  }
}

// A million regions only fit in an upload if their names are short.
fn roster(kind: Str) -> Text {
  representatives = List.filled_by(people, number => Person {
    id: long_id("{kind}{number}"),
    name: long_name(),
    regions: List.filled_by(1_000, region => (number * 1_000 + region).hex(5)),
    target: 50_000_000,
  })

  roster_of(representatives)
}

// Returns its path.
fn make_whole_proposal(api: web.Client, route: Url) -> Url {
  proposal = json.decode<Proposal>(call_with_key(api, "POST", route).body)
  if proposal.moved_accounts != account_count or proposal.pin_conflicts.size != account_count {
    panic("the proposal doesn't have every account and every pin")
  }

  "/proposals/{proposal.id}"
}

fn main() {
  var server = start()
  admin = log_in("admin")
  (analyst, director) = (hire(admin, "analyst"), hire(admin, "director"))
  manager = hire(admin, "manager", long_id("manager0"))
  accounts = List.filled_by(account_count, number => account(number))
  _ = call_with_key(analyst, "POST", "/accounts", upload_of(accounts))
  _ = call_with_key(analyst, "PUT", "/roster", roster("dropped"))
  pin = json.object().put("representative", long_id("dropped0")).finish()
  _ = tasks.map_index(account_count, 64, number => {
    _ = call_with_key(manager, "PUT", "/accounts/{long_id("account{number}")}/pin", pin)
  })

  earlier = json.decode<Proposal>(call_with_key(analyst, "POST", "/proposals").body)
  _ = call_with_key(analyst, "PUT", "/roster", roster("person"))
  _ = make_whole_proposal(analyst, "/proposals")
  path = make_whole_proposal(analyst, "/proposals/{earlier.id}/revisions")
  for page in ["accounts", "roster", "pins", "proposals"] {
    _ = call_with_key(director, "GET", "/{page}")
  }

  _ = call_with_key(director, "GET", "{path}/moves")
  warnings = json.object().put("pin_conflicts", account_count).put("leaving", account_count)
  _ = call_with_key(director, "POST", "{path}/accept", warnings.finish())

  kill_and_restart(edit server)
  _ = call_with_key(director, "GET", path)
  changes = json.decode<Changes>(call_with_key(director, "GET", "{path}/changes").body).changes
  if changes.size != account_count { panic("the revision doesn't change every account") }

  lists = json.decode<Handovers>(call_with_key(director, "GET", "{path}/handovers").body).handovers
  if lists.size != people + account_count { panic("someone has no handover list") }
  _ = call_with_key(director, "GET", "{path}/handovers/{lists[0].representative}")

  stop(server)
}
