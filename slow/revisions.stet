// Measures how many accounts a revision changes after one more pin, and how long it takes, in a
// company of the size that's given. README.md has the figures, and says how to run it.
import exec
import json { Json }
import random
import web
import ../test/harness { hire, log_in, start }

const trials = 15

// `percent` is the targets' share of the work. If regions `overlap`, a third of the people cover
// the next one too.
table Kind      | percent: Int | people_per_region: Int | overlap: Bool {
  targets_met   | 100          | 50                     | false
  too_much_work | 85           | 50                     | false
  small_regions | 85           | 5                      | true
}

data Account {
  id: Text,
  name: Text,
  region: Text,
  workload: Int,
  owner: Text,
  parent: Text?,
  deal_closes: Text?,
}

data Accounts is Json { accounts: List<Account> }
data Person { id: Text, name: Text, regions: List<Text>, target: Int }
data Roster is Json { representatives: List<Person> }
data Load { representative: Text }
data Proposal is Json { id: Text, changed_accounts: Int = 0, unmet_targets: List<Load> }

// There's a person for each 50 accounts, and a twentieth of them are replaced. A fifth of the
// accounts are subsidiaries, and a twentieth have a deal. Each kind has the same owners.
fn make_accounts(count: Int, regions: Int) -> List<Account> {
  people = count / 50
  var rng = random.new(1), accounts = List<Account>()
  for index in 0..count {
    owner = people / 20 + rng.below(people)
    var account = Account {
      id: "a{index}",
      name: "Acme",
      region: "region {owner % regions}",
      workload: 1 + rng.below(if rng.below(10) == 0 { 400 } else { 60 }),
      owner: "p{owner}",
      parent: none,
      deal_closes: if index % 20 == 0 { "2000-01-01" } else { none },
    }

    if index % 5 == 4 {
      parent = accounts[rng.below(index)]
      account = Account { ..account, parent: parent.id, owner: parent.owner, region: parent.region }
    }

    accounts.push(account)
  }

  accounts
}

fn make_roster(accounts: [Account], regions: Int, kind: Kind) -> List<Person> {
  people = accounts.size / 50
  target = accounts.sum(account => account.workload) / people * kind.percent / 100
  List.filled_by(people, n => {
    covered = if kind.overlap and n % 3 == 0 { 2 } else { 1 }
    Person {
      id: "p{n}",
      name: "Someone",
      regions: List.filled_by(covered, next => "region {(n + next) % regions}"),
      target,
    }
  })
}

fn put(api: web.Client, path: Url, body: Str) {
  _ = api.request(path, web.Request { method: "PUT", body: :json(body) })
}

fn timed_proposal(api: web.Client, route: Url) -> (Proposal, Duration) {
  began = Clock.monotonic()
  proposal = api.post_json<Proposal>(route, `{}`)
  (proposal, Clock.monotonic() - began)
}

fn measure(analyst: web.Client, manager: web.Client, count: Int, kind: Kind) {
  regions = count / 50 / kind.people_per_region
  accounts = make_accounts(count, regions)
  roster = make_roster(accounts, regions, kind)
  _ = analyst.post("/accounts", :json(json.encode(Accounts { accounts })))
  put(analyst, "/roster", json.encode(Roster { representatives: roster }))
  (earlier, afresh) = timed_proposal(manager, "/proposals")

  var rng = random.new(2), changes = List<Int>(), times = List<Duration>()
  for _ in 0..trials {
    account = accounts[rng.below(count)]
    eligible = roster.filter(person => person.regions.has(account.region))
    pin: Url = "/accounts/{account.id}/pin"
    put(
      manager,
      pin,
      json.object().put("representative", eligible[rng.below(eligible.size)].id).finish(),
    )
    (revision, took) = timed_proposal(manager, "/proposals/{earlier.id}/revisions")
    changes.push(revision.changed_accounts)
    times.push(took)
    _ = manager.request(pin, web.Request { method: "DELETE" })
  }

  (usual, usual_time) = (changes.sorted()[trials / 2], times.sorted()[trials / 2])
  Console.print(
    "{kind.name}: {earlier.unmet_targets.size} unmet targets, changes {changes.sorted()}"
  )
  Console.print(
    "  a new proposal took {afresh.ms()} ms, and the median revision {usual_time.ms()} ms"
  )
  if usual >= max(count / 500, 10) { panic("a revision usually changes too many accounts") }
}

fn main() {
  [size] = Env.args() else panic("give the number of accounts")
  count = size.to_int() else panic("give the number of accounts")
  server = start()
  admin = log_in("admin")
  (analyst, manager) = (hire(admin, "analyst"), hire(admin, "manager"))
  for kind in Kind.all { measure(analyst, manager, count, kind) }
  if exec.stop(server, :term, 10s) is not :exited(0) { panic("the server didn't stop cleanly") }
}
