// Has the built server make the largest transfer. All of the accounts are one chain of
// subsidiaries, every text is as long as it may be, and the account that's named is the lowest.
import json { Json }
import ./company {
  Account, long_ago, long_id, long_name, Person, roster_of, stored_accounts, upload_of,
}
import ./harness { call_with_key, hire, kill_and_restart, log_in, start, stop }

const account_count = 50_000

// These are listed in the order of their numbers.
fn ordered_id(kind: Str, number: Int) -> Text { long_id("{kind}{number.zero_pad(5)}") }

fn account(number: Int, owner: Str) -> Account {
  Account {
    id: ordered_id("account", number),
    name: long_name(),
    region: ordered_id("region", number),
    workload: 1_000_000,
    owner,
    parent: if number + 1 < account_count { ordered_id("account", number + 1) } else { none },
    deal_closes: long_ago,
  }
}

fn main() {
  var server = start()
  admin = log_in("admin")
  (analyst, director) = (hire(admin, "analyst"), hire(admin, "director"))
  (leaver, owner) = (ordered_id("leaver", 0), ordered_id("person", 0))
  accounts = List.filled_by(account_count, number => account(number, leaver))
  _ = analyst.post("/accounts", :json(upload_of(accounts)))
  person = Person { id: owner, name: "Someone", regions: [], target: 0 }
  _ = call_with_key(analyst, "PUT", "/roster", roster_of([person]))

  wanted = json.object().put("owner", owner).finish()
  reply = call_with_key(director, "PUT", "/accounts/{accounts[0].id}/owner", wanted)
  if json.decode<Account>(reply.body) != account(0, owner) { panic("the reply isn't the account") }

  kill_and_restart(edit server)
  if stored_accounts(director) != List.filled_by(account_count, number => account(number, owner)) {
    panic("the family wasn't transferred whole, or more than its owner changed")
  }

  stop(server)
}
