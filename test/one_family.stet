// Has the built server make the largest transfer. All of the accounts are one chain of
// subsidiaries, every text is as long as it may be, and the account that's named is the lowest.
import exec
import json { Json }
import web
import ./harness { hire, log_in, start }

const account_count = 50_000

data Account is Json {
  id: Text,
  name: Text,
  region: Text,
  workload: Int,
  owner: Text,
  parent: Text?,
  deal_closes: Text,
}

data Accounts is Json { accounts: List<Account>, next: Text? = none }
data Person { id: Text, name: Text, regions: List<Text>, target: Int }
data Roster is Json { representatives: List<Person> }

fn long_id(kind: Str, number: Int) -> Text { "{kind}{number.zero_pad(5)}".pad_end(64, 'x') }

fn account(number: Int, owner: Str) -> Account {
  Account {
    id: long_id("account", number),
    name: "n".repeat(200),
    region: long_id("region", number),
    workload: 1_000_000,
    owner,
    parent: if number + 1 < account_count { long_id("account", number + 1) } else { none },
    deal_closes: "2000-01-01",
  }
}

// Fails unless the status is 2xx. The key is there because the store keeps more for such a write.
fn put(api: web.Client, path: Url, body: Str) -> web.Response {
  api.request(path, web.Request {
    method: "PUT",
    headers: [("idempotency-key", "k")],
    body: :json(body),
  })
}

fn stored(api: web.Client) -> List<Account> {
  var accounts = List<Account>(), cursor = ""
  loop {
    page = api.get_json<Accounts>("/accounts?limit=1000&from={cursor}")
    accounts.extend(page.accounts)
    cursor = page.next else return accounts
  }
}

fn main() {
  var server = start()
  admin = log_in("admin")
  (analyst, director) = (hire(admin, "analyst"), hire(admin, "director"))
  (leaver, owner) = (long_id("leaver", 0), long_id("person", 0))
  accounts = List.filled_by(account_count, number => account(number, leaver))
  _ = analyst.post("/accounts", :json(json.encode(Accounts { accounts })))
  person = Person { id: owner, name: "Someone", regions: [], target: 0 }
  _ = put(analyst, "/roster", json.encode(Roster { representatives: [person] }))

  wanted = json.object().put("owner", owner).finish()
  reply = put(director, "/accounts/{accounts[0].id}/owner", wanted)
  if json.decode<Account>(reply.body) != account(0, owner) { panic("the reply isn't the account") }

  _ = exec.stop(server, :kill, 0s)
  server = start()
  if stored(director) != List.filled_by(account_count, number => account(number, owner)) {
    panic("the family wasn't transferred whole, or more than its owner changed")
  }

  if exec.stop(server, :term, 10s) is not :exited(0) { panic("the server didn't stop cleanly") }
}
