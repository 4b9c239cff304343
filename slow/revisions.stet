// Measures how many accounts a revision changes after one more pin, and how long it takes, in a
// company of the size that's given. README.md has the figures, and says how to run it.
import json { Json }
import random
import web
import ../test/company { Account, make_accounts, Person, roster_of, upload_of }
import ../test/harness { hire, log_in, put, start, stop }

const trials = 15

// `percent` is the targets' share of the work. If regions `overlap`, a third of the people cover
// the next one too.
table Kind      | percent: Int | people_per_region: Int | overlap: Bool {
  targets_met   | 100          | 50                     | false
  too_much_work | 85           | 50                     | false
  small_regions | 85           | 5                      | true
}

data Load { representative: Text }
data Proposal is Json { id: Text, changed_accounts: Int = 0, unmet_targets: List<Load> }

fn make_roster(accounts: [Account], regions: Int, kind: Kind) -> List<Person> {
  people = accounts.size / 50
  target = accounts.sum(account => account.workload) / people * kind.percent / 100
  List.filled_by(people, n => {
    covered = if kind.overlap and n % 3 == 0 { 2 } else { 1 }
    Person {
      id: "p{n}",
      name: "Someone",
      regions: List.filled_by(covered, next => "region {(n + next) % regions}"),
      target,
    }
  })
}

fn timed_proposal(api: web.Client, route: Url) -> (Proposal, Duration) {
  began = Clock.monotonic()
  proposal = api.post_json<Proposal>(route, `{}`)
  (proposal, Clock.monotonic() - began)
}

fn measure(analyst: web.Client, manager: web.Client, count: Int, kind: Kind) {
  regions = count / 50 / kind.people_per_region
  accounts = make_accounts(count, regions, "Acme", :uneven)
  roster = make_roster(accounts, regions, kind)
  _ = analyst.post("/accounts", :json(upload_of(accounts)))
  put(analyst, "/roster", roster_of(roster))
  (earlier, afresh) = timed_proposal(manager, "/proposals")

  var rng = random.new(2), changes = List<Int>(), times = List<Duration>()
  for _ in 0..trials {
    account = accounts[rng.below(count)]
    eligible = roster.filter(person => person.regions.has(account.region))
    pin: Url = "/accounts/{account.id}/pin"
    put(
      manager,
      pin,
      json.object().put("representative", eligible[rng.below(eligible.size)].id).finish(),
    )
    (revision, took) = timed_proposal(manager, "/proposals/{earlier.id}/revisions")
    changes.push(revision.changed_accounts)
    times.push(took)
    _ = manager.request(pin, web.Request { method: "DELETE" })
  }

  (usual, usual_time) = (changes.sorted()[trials / 2], times.sorted()[trials / 2])
  Console.print(
    "{kind.name}: {earlier.unmet_targets.size} unmet targets, changes {changes.sorted()}"
  )
  Console.print(
    "  a new proposal took {afresh.ms()} ms, and the median revision {usual_time.ms()} ms"
  )
  if usual >= max(count / 500, 10) { panic("a revision usually changes too many accounts") }
}

fn main() {
  [size] = Env.args() else panic("give the number of accounts")
  count = size.to_int() else panic("give the number of accounts")
  server = start()
  admin = log_in("admin")
  (analyst, manager) = (hire(admin, "analyst"), hire(admin, "manager"))
  for kind in Kind.all { measure(analyst, manager, count, kind) }
  stop(server)
}
