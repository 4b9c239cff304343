// The scenes in this folder run the real server on a simulated network, disk and clock, and each
// begins on 2027-03-01. This file has the users who call it, and the requests that they make.
import json { Json }
import time
import server/scenarios { Reply, TestClient, anonymous, as_user }
import ../book { Book }
import ../main
import ../pins { Pin }
import ../planner { Inputs }
import ../samples { in_days }
import ./replies {
  Rows, ShownAccount, ShownChange, ShownChanges, ShownMove, ShownMoves, ShownProposal,
}

pub fn with_server(scene: fn()) {
  scenarios.run(main.main, settings: ["ADMIN_NAME=admin", "ADMIN_PASSWORD=admin password"], scene)
}

pub fn is_conflict(reply: Reply, code: Str) -> Bool {
  reply.status() == 409 and reply.text_at("error") == code
}

// ---- Users

pub fn log_in(name: Str) -> TestClient {
  as_user(name)
    .with_login(anonymous().post("/login", "name={name}&password={name}+password", :form))
}

pub fn add_user(admin: TestClient, name: Str, role: Str) -> Reply {
  var user = json.object().put("name", name).put("password", "{name} password").put("role", role)
  if role == "representative" { user = user.put("roster_id", name) }
  admin.post("/users", user.finish())
}

pub fn hire(admin: TestClient, name: Str, role: Str) -> TestClient {
  expect add_user(admin, name, role).status() == 201
  log_in(name)
}

pub data Team { admin: TestClient, analyst: TestClient, manager: TestClient, director: TestClient }

// Adds a user in each role.
pub fn hire_team() -> Team {
  admin = log_in("admin")
  Team {
    admin,
    analyst: hire(admin, "alma", "analyst"),
    manager: hire(admin, "max", "manager"),
    director: hire(admin, "dana", "director"),
  }
}

// ---- Accounts

// One account in an upload. A field that's none is left out, and `some(none)` is sent as null.
pub data Row {
  id: Text,
  name: Text,
  region: Text,
  workload: Int,
  owner: Text?,
  parent: Text??,
  deal_closes: time.Date??,
}

data Upload is Json { accounts: List<Row> }

// `closes_in` is the number of days from the start of the scene until its deal closes.
pub fn row(
  id: Str,
  workload: Int,
  owner: Text? = none,
  parent: Text? = none,
  closes_in: Int? = none,
  region: Str = "w",
  name: Str? = none,
) -> Row {
  Row {
    id,
    name: name else id,
    region,
    workload,
    owner,
    parent: parent.map(stated => some(stated)),
    deal_closes: closes_in.map(days => some(in_days(days))),
  }
}

pub fn rows_of(accounts: Book) -> List<Row> {
  accounts.map((id, one) => Row {
    ..row(id, one.workload, one.owner, one.parent, region: one.region, name: one.name),
    deal_closes: one.deal_closes.map(date => some(date)),
  })
}

pub fn upload(analyst: TestClient, rows: [Row]) -> Reply {
  analyst.post("/accounts", json.encode(Upload { accounts: copy rows }))
}

expect json.encode(Upload { accounts: [Row { ..row("a", 1), parent: some(none) }] })
  == `{"accounts":[{"id":"a","name":"a","region":"w","workload":1,"parent":null}]}`

pub fn Team.acquire(self, id: Str, parent: Str) -> Reply {
  @director.put("/accounts/{id}/parent", json.object().put("parent", parent).finish())
}

pub fn Team.transfer(self, id: Str, owner: Str) -> Reply {
  @director.put("/accounts/{id}/owner", json.object().put("owner", owner).finish())
}

pub fn Team.shown(self, id: Str) -> ShownAccount {
  json.decode<ShownAccount>(@analyst.get("/accounts/{id}").body)
}

pub fn Team.owner_of(self, id: Str) -> Text { @analyst.get("/accounts/{id}").text_at("owner") }

pub fn Team.accounts_of(self, owner: Str) -> List<Text> {
  json.decode<Rows>(@analyst.get("/accounts?owner={owner}").body).accounts.map(one => one.id)
}

pub fn Team.stored(self) -> Book {
  rows = json.decode<Rows>(@analyst.get("/accounts").body).accounts
  stored = Map.of(rows, one => (one.id, one.account.value))
  expect rows.map(one => one.id) == stored.keys().sorted()
  stored
}

// ---- The roster and pins

pub data Person {
  id: Text,
  name: Text,
  regions: List<Text>,
  target: Int,
  tolerance_percent: Int? = none,
}

data People is Json { representatives: List<Person> }

pub fn person(
  id: Str,
  target: Int,
  regions: [Text] = ["w"],
  tolerance_percent: Int? = none,
) -> Person {
  Person { id, name: id, regions: copy regions, target, tolerance_percent }
}

pub fn put_roster(analyst: TestClient, people: [Person]) -> Reply {
  analyst.put("/roster", json.encode(People { representatives: copy people }))
}

pub fn Team.set_roster(self, people: [Person]) {
  expect put_roster(@analyst, people).status() == 204
}

pub fn pin(manager: TestClient, account: Str, representative: Str) -> Reply {
  manager.put(
    "/accounts/{account}/pin",
    json.object().put("representative", representative).finish(),
  )
}

// Sends a generated company's accounts, roster and pins. Returns the pins that stand, since a
// manager has one on an account, and only to someone listed.
pub fn Team.enter(self, company: Inputs) -> List<Pin> {
  expect upload(@analyst, rows_of(company.book)).status() == 200
  @set_roster(company.roster.map((id, one) => {
    Person {
      id,
      name: one.name,
      regions: one.regions.map(region => copy region),
      target: one.target,
    }
  }))

  var standing = Map<Text, Pin>()
  for one in company.pins {
    is_listed = company.roster.has(one.representative)
    expect pin(@manager, one.account, one.representative).status()
      == if is_listed { 204 } else { 409 }
    if is_listed { standing[one.account] = one }
  }

  standing.values()
}

// ---- Proposals

// Makes a proposal, and returns its path.
pub fn Team.propose(self) -> Text { "/proposals/{@analyst.post("/proposals", "").text_at("id")}" }

// Pins the account, makes a proposal, withdraws the pin, and returns the proposal's path.
pub fn Team.propose_under_pin(self, id: Str, representative: Str) -> Text {
  expect pin(@manager, id, representative).status() == 204
  path = @propose()
  expect @manager.delete("/accounts/{id}/pin").status() == 204
  path
}

pub fn Team.proposal_count(self) -> Int { @director.get("/proposals").int_at("proposals.size") }

pub fn Team.proposal(self, path: Str) -> ShownProposal {
  json.decode<ShownProposal>(@director.get(path).body)
}

pub fn Team.status_of(self, path: Str) -> Text { @director.get(path).text_at("status") }

pub fn Team.moves_of(self, path: Str) -> List<ShownMove> {
  json.decode<ShownMoves>(@director.get("{path}/moves").body).moves
}

pub fn Team.moves_in_short(self, path: Str) -> Text {
  @moves_of(path).map(move => "{move.account} to {move.to}").join(", ")
}

// With the roster above, Cy's leaving is all that there is to acknowledge.
pub const one_leaver = `{"leaving":1}`

pub fn Team.accept(self, path: Str, warnings: Str = one_leaver) -> Reply {
  @director.post("{path}/accept", warnings)
}

// Acknowledges whatever the proposal warns of.
pub fn Team.accept_as_shown(self, path: Str) -> Reply {
  shown = @director.get(path)
  var warnings = json.object()
  for kind in ["pin_conflicts", "unmet_targets", "leaving"] {
    warnings = warnings.put(kind, shown.int_at("{kind}.size"))
  }

  @accept(path, warnings.finish())
}

// ---- Revisions

pub fn Team.try_revising(self, path: Str) -> Reply { @manager.post("{path}/revisions", "") }

// Returns the revision's path.
pub fn Team.revise(self, path: Str) -> Text {
  reply = @try_revising(path)
  expect reply.status() == 201 and "/proposals/{reply.text_at("revises")}" == path
  "/proposals/{reply.text_at("id")}"
}

pub fn Team.changes_of(self, path: Str, query: Str = "") -> List<ShownChange> {
  json.decode<ShownChanges>(@analyst.get("{path}/changes{query}").body).changes
}

pub fn Team.changes_in_short(self, path: Str) -> List<Text> {
  shown = @changes_of(path)
  expect @director.get(path).int_at("changed_accounts") == shown.size
  shown.map(one => "{one.account} {one.was} {one.now} {one.reason}")
}
