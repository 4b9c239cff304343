// Takes the built server through a reshuffle of the largest size that it allows, kills it, and
// checks the owners that it comes back with.
import exec
import json { Json }
import random
import web
import ./harness { hire, log_in, start }

const account_count = 50_000
const people = 1_000
const leavers = 50
const regions = 20

data Account is Json {
  id: Text,
  name: Text,
  region: Text,
  workload: Int,
  owner: Text,
  parent: Text?,
  deal_closes: Text?,
}

data Accounts is Json { accounts: List<Account>, next: Text? = none }
data Person { id: Text, name: Text, regions: List<Text>, target: Int }
data Roster is Json { representatives: List<Person> }
data Proposal is Json { id: Text, moved_accounts: Int }
data Move { account: Text }
data Handover { hands_over: List<Move>, takes_on: List<Move> }
data Handovers is Json { handovers: List<Handover> }

// People are numbered. The first few are new, and those numbered past the roster are leaving.
fn make_accounts() -> List<Account> {
  var rng = random.new(1), accounts = List<Account>()
  for index in 0..account_count {
    owner = leavers + rng.below(people)
    var account = Account {
      id: "a{index}",
      name: "n".repeat(200),
      region: "region {owner % regions}",
      workload: 1 + rng.below(100),
      owner: "p{owner}",
      parent: none,
      deal_closes: if index % 20 == 0 { "2000-01-01" } else { none },
    }

    if index % 5 == 4 {
      parent = accounts[rng.below(index)]
      account.parent = parent.id
      account.owner = parent.owner
    }

    accounts.push(account)
  }

  accounts
}

fn make_roster(accounts: [Account]) -> List<Person> {
  target = accounts.sum(account => account.workload) / people
  List.filled_by(people, n => Person {
    id: "p{n}",
    name: "Someone",
    regions: ["region {n % regions}"],
    target,
  })
}

fn stored_owners(api: web.Client) -> Map<Text, Text> {
  var owners = Map<Text, Text>(), cursor = ""
  loop {
    page = api.get_json<Accounts>("/accounts?limit=1000&from={cursor}")
    for account in page.accounts { owners[account.id] = account.owner }
    cursor = page.next else return owners
  }
}

// Returns how many accounts have moved.
fn check_rules(accounts: [Account], roster: [Person], owners: Map<Text, Text>) -> Int {
  var loads = Map.of(roster, person => (person.id, 0))
  for account in accounts {
    owner = owners.get(account.id) else panic("an account is lost")
    edit load = loads.get(owner) else panic("a leaver has kept an account")
    load += account.workload
    if account.parent is some(parent) and owners[parent] != owner { panic("a family is divided") }
    if account.deal_closes is not none and loads.has(account.owner) and owner != account.owner {
      panic("a deal has moved")
    }
  }

  for person in roster {
    if (loads[person.id] - person.target).abs() * 10 > person.target { panic("a target is missed") }
  }

  accounts.count(account => owners[account.id] != account.owner)
}

fn main() {
  var server = start()
  admin = log_in("admin")
  (analyst, director) = (hire(admin, "analyst"), hire(admin, "director"))
  accounts = make_accounts()
  roster = make_roster(accounts)
  _ = analyst.post("/accounts", :json(json.encode(Accounts { accounts })))
  _ = analyst.request("/roster", web.Request {
    method: "PUT",
    body: :json(json.encode(Roster { representatives: roster })),
  })

  one_more = json.encode(Accounts { accounts: [Account { ..accounts[0], id: "extra" }] })
  refused = analyst.send("/accounts", web.Request { method: "POST", body: :json(one_more) })
  if refused.status() != 409 { panic("the limit on accounts wasn't kept") }

  too_many = json.encode(Accounts { accounts: accounts + [Account { ..accounts[0], id: "extra" }] })
  too_large = analyst.send("/accounts", web.Request { method: "POST", body: :json(too_many) })
  if too_large.status() != 413 { panic("the limit on an upload wasn't kept") }

  proposal = analyst.post_json<Proposal>("/proposals", "\{}")
  warnings = json.object().put("leaving", leavers).finish()
  _ = director.post("/proposals/{proposal.id}/accept", :json(warnings))
  _ = exec.stop(server, :kill, 0s)
  server = start()

  moved = check_rules(accounts, roster, stored_owners(analyst))
  if moved != proposal.moved_accounts { panic("the moves aren't those that were proposed") }
  if moved > account_count / 10 { panic("too many accounts moved, when a twentieth had to") }

  lists = analyst.get_json<Handovers>("/proposals/{proposal.id}/handovers").handovers
  if lists.size != people + leavers { panic("someone has no handover list") }
  if lists.sum(list => list.hands_over.size) != moved
      or lists.sum(list => list.takes_on.size) != moved {
    panic("the handover lists don't match the moves")
  }

  if exec.stop(server, :term, 10s) is not :exited(0) { panic("the server didn't stop cleanly") }
}
