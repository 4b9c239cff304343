// Takes the built server through a reshuffle that needs the most memory. Every text is as long as
// it may be, and the report has all that it can: each account has a leaver of its own, a region
// that nobody covers and a pin that can't be followed. A revision changes every account too.
import exec
import json { Json }
import tasks
import web
import ./harness { hire, log_in, start }

const account_count = 50_000
const people = 1_000

data Account { id: Text, name: Text, region: Text, workload: Int, owner: Text, deal_closes: Text }
data Accounts is Json { accounts: List<Account> }
data Person { id: Text, name: Text, regions: List<Text>, target: Int }
data Roster is Json { representatives: List<Person> }
data Conflict { cause: Text }
data Proposal is Json { id: Text, moved_accounts: Int, pin_conflicts: List<Conflict> }
data Change { account: Text }
data Changes is Json { changes: List<Change> }
data Handover { representative: Text }
data Handovers is Json { handovers: List<Handover> }

fn long_id(kind: Str, number: Int) -> Text { "{kind}{number}".pad_end(64, 'x') }

fn account(number: Int) -> Account {
  Account {
    id: long_id("account", number),
    name: "n".repeat(200),
    region: long_id("region", number),
    workload: 1_000_000,
    owner: long_id("leaver", number),
    deal_closes: "2000-01-01",
  }
}

// A million regions only fit in an upload if their names are short.
fn roster(kind: Str) -> Text {
  representatives = List.filled_by(people, number => Person {
    id: long_id(kind, number),
    name: "n".repeat(200),
    regions: List.filled_by(1_000, region => (number * 1_000 + region).hex(5)),
    target: 50_000_000,
  })

  json.encode(Roster { representatives })
}

// Fails unless the status is 2xx. The key is there because the store keeps more for such a write.
fn call(api: web.Client, method: Str, path: Url, body: Str? = none) -> web.Response {
  key = "{Random.below(1 << 62)}"
  api.request(path, web.Request {
    method,
    headers: [("idempotency-key", key)],
    body: if body is some(text) { :json(text) } else { :empty },
    max_body: 128 << 20,
  })
}

// Returns its path.
fn make_whole_proposal(api: web.Client, route: Url) -> Url {
  proposal = json.decode<Proposal>(call(api, "POST", route).body)
  if proposal.moved_accounts != account_count or proposal.pin_conflicts.size != account_count {
    panic("the proposal doesn't have every account and every pin")
  }

  "/proposals/{proposal.id}"
}

fn main() {
  var server = start()
  admin = log_in("admin")
  (analyst, director) = (hire(admin, "analyst"), hire(admin, "director"))
  manager = hire(admin, "manager", long_id("manager", 0))
  accounts = List.filled_by(account_count, number => account(number))
  _ = call(analyst, "POST", "/accounts", json.encode(Accounts { accounts }))
  _ = call(analyst, "PUT", "/roster", roster("dropped"))
  pin = json.object().put("representative", long_id("dropped", 0)).finish()
  _ = tasks.map_index(account_count, 64, number => {
    _ = call(manager, "PUT", "/accounts/{long_id("account", number)}/pin", pin)
  })

  earlier = json.decode<Proposal>(call(analyst, "POST", "/proposals").body)
  _ = call(analyst, "PUT", "/roster", roster("person"))
  _ = make_whole_proposal(analyst, "/proposals")
  path = make_whole_proposal(analyst, "/proposals/{earlier.id}/revisions")
  for page in ["accounts", "roster", "pins", "proposals"] { _ = call(director, "GET", "/{page}") }
  _ = call(director, "GET", "{path}/moves")
  warnings = json.object().put("pin_conflicts", account_count).put("leaving", account_count)
  _ = call(director, "POST", "{path}/accept", warnings.finish())

  _ = exec.stop(server, :kill, 0s)
  server = start()
  _ = call(director, "GET", path)
  changes = json.decode<Changes>(call(director, "GET", "{path}/changes").body).changes
  if changes.size != account_count { panic("the revision doesn't change every account") }

  lists = json.decode<Handovers>(call(director, "GET", "{path}/handovers").body).handovers
  if lists.size != people + account_count { panic("someone has no handover list") }
  _ = call(director, "GET", "{path}/handovers/{lists[0].representative}")

  if exec.stop(server, :term, 10s) is not :exited(0) { panic("the server didn't stop cleanly") }
}
