// The accounts and rosters that the scripts send, here and in slow/.
import json { Json }
import random
import web

pub data Account {
  id: Text,
  name: Text,
  region: Text,
  workload: Int,
  owner: Text,
  parent: Text? = none,
  deal_closes: Text? = none,
}

pub Account is Json
pub data Person { id: Text, name: Text, regions: List<Text>, target: Int }

data Accounts is Json { accounts: List<Account>, next: Text? = none }
data Roster is Json { representatives: List<Person> }

// A deal with this date is overdue, and so is always near closing.
pub const long_ago = "2000-01-01"

// An id that's as long as one may be.
pub fn long_id(start: Str) -> Text { start.pad_end(64, 'x') }

pub fn long_name() -> Text { "n".repeat(200) }

// The body of POST /accounts.
pub fn upload_of(take accounts: List<Account>) -> Text { json.encode(Accounts { accounts }) }

// The body of PUT /roster.
pub fn roster_of(take people: List<Person>) -> Text {
  json.encode(Roster { representatives: people })
}

pub fn stored_accounts(planner: web.Client) -> List<Account> {
  var accounts = List<Account>(), cursor = ""
  loop {
    page = planner.get_json<Accounts>("/accounts?limit=1000&from={cursor}")
    accounts.extend(page.accounts)
    cursor = page.next else return accounts
  }
}

// In an `even` company, a workload is up to 100, and a subsidiary's region is drawn like any other.
// In an `uneven` one, a workload is up to 60, or for a tenth of the accounts up to 400, and a
// subsidiary is in its parent's region.
pub type Shape = even | uneven

// There's a person for each 50 accounts, and they're numbered. The first twentieth are new, and as
// many who are numbered past the roster are leaving. A fifth of the accounts are subsidiaries, and
// a twentieth have a deal. The number of regions makes no difference to the owners.
pub fn make_accounts(count: Int, regions: Int, name: Str, shape: Shape) -> List<Account> {
  people = count / 50
  var rng = random.new(1), accounts = List<Account>()
  for index in 0..count {
    owner = people / 20 + rng.below(people)
    most_work = if shape is :even { 100 } else if rng.below(10) == 0 { 400 } else { 60 }
    var account = Account {
      id: "a{index}",
      name,
      region: "region {owner % regions}",
      workload: 1 + rng.below(most_work),
      owner: "p{owner}",
      deal_closes: if index % 20 == 0 { long_ago } else { none },
    }

    if index % 5 == 4 {
      parent = accounts[rng.below(index)]
      account.parent = parent.id
      account.owner = parent.owner
      if shape is :uneven { account.region = parent.region }
    }

    accounts.push(account)
  }

  accounts
}
