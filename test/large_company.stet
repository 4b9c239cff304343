// Takes the built server through the reshuffle of an ordinary company that has as many accounts and
// people as it allows, kills it, and checks the owners that it comes back with.
import json { Json }
import web
import ./company {
  Account, long_name, make_accounts, Person, roster_of, stored_accounts, upload_of,
}
import ./harness { hire, kill_and_restart, log_in, put, start, stop }

const account_count = 50_000
const people = 1_000
const leavers = 50
const regions = 20

data Proposal is Json { id: Text, moved_accounts: Int }
data Move { account: Text }
data Handover { hands_over: List<Move>, takes_on: List<Move> }
data Handovers is Json { handovers: List<Handover> }

fn make_roster(accounts: [Account]) -> List<Person> {
  target = accounts.sum(account => account.workload) / people
  List.filled_by(people, n => Person {
    id: "p{n}",
    name: "Someone",
    regions: ["region {n % regions}"],
    target,
  })
}

// Returns how many accounts have moved.
fn check_rules(accounts: [Account], roster: [Person], owners: Map<Text, Text>) -> Int {
  var loads = Map.of(roster, person => (person.id, 0))
  for account in accounts {
    owner = owners.get(account.id) else panic("an account is lost")
    edit load = loads.get(owner) else panic("a leaver has kept an account")
    load += account.workload
    if account.parent is some(parent) and owners[parent] != owner { panic("a family is divided") }
    if account.deal_closes is not none and loads.has(account.owner) and owner != account.owner {
      panic("a deal has moved")
    }
  }

  for person in roster {
    if (loads[person.id] - person.target).abs() * 10 > person.target { panic("a target is missed") }
  }

  accounts.count(account => owners[account.id] != account.owner)
}

fn main() {
  var server = start()
  admin = log_in("admin")
  (analyst, director) = (hire(admin, "analyst"), hire(admin, "director"))
  accounts = make_accounts(account_count, regions, long_name(), :even)
  roster = make_roster(accounts)
  _ = analyst.post("/accounts", :json(upload_of(accounts)))
  put(analyst, "/roster", roster_of(roster))

  one_more = upload_of([Account { ..accounts[0], id: "extra" }])
  refused = analyst.send("/accounts", web.Request { method: "POST", body: :json(one_more) })
  if refused.status() != 409 { panic("the limit on accounts wasn't kept") }

  too_many = upload_of(accounts + [Account { ..accounts[0], id: "extra" }])
  too_large = analyst.send("/accounts", web.Request { method: "POST", body: :json(too_many) })
  if too_large.status() != 413 { panic("the limit on an upload wasn't kept") }

  proposal = analyst.post_json<Proposal>("/proposals", "\{}")
  warnings = json.object().put("leaving", leavers).finish()
  _ = director.post("/proposals/{proposal.id}/accept", :json(warnings))
  kill_and_restart(edit server)

  owners = Map.of(stored_accounts(analyst), account => (account.id, account.owner))
  moved = check_rules(accounts, roster, owners)
  if moved != proposal.moved_accounts { panic("the moves aren't those that were proposed") }
  if moved > account_count / 10 { panic("too many accounts moved, when a twentieth had to") }

  lists = analyst.get_json<Handovers>("/proposals/{proposal.id}/handovers").handovers
  if lists.size != people + leavers { panic("someone has no handover list") }
  if lists.sum(list => list.hands_over.size) != moved
      or lists.sum(list => list.takes_on.size) != moved {
    panic("the handover lists don't match the moves")
  }

  stop(server)
}
