// The scenes in this folder run the real server on a simulated network, disk and clock, and each
// begins on 2027-03-01. This file has the users who call it, and the requests that they make.
import format
import json { Json }
import server/scenarios { Reply, TestClient, anonymous, as_user }
import ../book { Book }
import ../main
import ../pins { Pin }
import ../planner { Inputs }
import ./replies { Rows, ShownAccount, ShownChange, ShownChanges, ShownMove, ShownMoves, ShownRow }

pub fn with_server(scene: fn()) {
  scenarios.run(main.main, settings: ["ADMIN_NAME=admin", "ADMIN_PASSWORD=admin password"], scene)
}

pub fn is_conflict(reply: Reply, code: Str) -> Bool {
  reply.status() == 409 and reply.text_at("error") == code
}

// ---- Users

pub fn log_in(name: Str) -> TestClient {
  as_user(name)
    .with_login(anonymous().post("/login", "name={name}&password={name}+password", :form))
}

pub fn add_user(admin: TestClient, name: Str, role: Str) -> Reply {
  var user = json.object().put("name", name).put("password", "{name} password").put("role", role)
  if role == "representative" { user = user.put("roster_id", name) }
  admin.post("/users", user.finish())
}

pub fn hire(admin: TestClient, name: Str, role: Str) -> TestClient {
  expect add_user(admin, name, role).status() == 201
  log_in(name)
}

pub data Team { admin: TestClient, analyst: TestClient, manager: TestClient, director: TestClient }

// Adds a user in each role.
pub fn hire_team() -> Team {
  admin = log_in("admin")
  Team {
    admin,
    analyst: hire(admin, "alma", "analyst"),
    manager: hire(admin, "max", "manager"),
    director: hire(admin, "dana", "director"),
  }
}

// ---- Accounts

// `more` is any other members of the row, such as `"parent":null`.
pub fn row(id: Str, workload: Int, more: [Text] = []) -> Text {
  rest = more.map(member => ",{member}").join("")
  "\{\"id\":\"{id}\",\"name\":\"{id}\",\"region\":\"w\",\"workload\":{workload}{rest}}"
}

pub fn Team.send_rows(self, rows: [Text]) -> Reply {
  @analyst.post("/accounts", "\{\"accounts\":[{rows.join(",")}]}")
}

fn rows_of(stored: Book) -> List<ShownRow> {
  stored.map((id, account) => ShownRow { id, account: format.Flat(account) })
}

pub fn Team.upload_accounts(self, uploaded: Book) {
  expect @analyst.post("/accounts", json.encode(Rows { accounts: rows_of(uploaded) })).status()
    == 200
}

pub fn Team.acquire(self, id: Str, parent: Str) -> Reply {
  @director.put("/accounts/{id}/parent", json.object().put("parent", parent).finish())
}

pub fn Team.transfer(self, id: Str, owner: Str) -> Reply {
  @director.put("/accounts/{id}/owner", json.object().put("owner", owner).finish())
}

pub fn Team.shown(self, id: Str) -> ShownAccount {
  json.decode<ShownAccount>(@analyst.get("/accounts/{id}").body)
}

pub fn Team.owner_of(self, id: Str) -> Text { @analyst.get("/accounts/{id}").text_at("owner") }

pub fn Team.accounts_of(self, owner: Str) -> List<Text> {
  json.decode<Rows>(@analyst.get("/accounts?owner={owner}").body).accounts.map(one => one.id)
}

pub fn Team.stored(self) -> Book {
  rows = json.decode<Rows>(@analyst.get("/accounts").body).accounts
  stored = Map.of(rows, one => (one.id, one.account.value))
  expect rows.map(one => one.id) == stored.keys().sorted()
  stored
}

// ---- The roster and pins

pub data Person { id: Text, name: Text, regions: List<Text>, target: Int }
pub data People is Json { representatives: List<Person> }

pub fn Team.set_targets(self, targets: [(Str, Int)]) {
  representatives = targets.map(((id, target)) => Person { id, name: id, regions: ["w"], target })
  expect @analyst.put("/roster", json.encode(People { representatives })).status() == 204
}

pub fn pin(manager: TestClient, account: Str, representative: Str) -> Reply {
  manager.put(
    "/accounts/{account}/pin",
    json.object().put("representative", representative).finish(),
  )
}

// Returns the pins that stand, since a manager has one on an account, and only to someone listed.
pub fn Team.upload(self, company: Inputs) -> List<Pin> {
  @upload_accounts(company.book)
  representatives = company.roster.map((id, one) => {
    Person {
      id,
      name: one.name,
      regions: one.regions.map(region => copy region),
      target: one.target,
    }
  })

  expect @analyst.put("/roster", json.encode(People { representatives })).status() == 204
  var standing = Map<Text, Pin>()
  for one in company.pins {
    is_listed = company.roster.has(one.representative)
    expect pin(@manager, one.account, one.representative).status()
      == if is_listed { 204 } else { 409 }
    if is_listed { standing[one.account] = one }
  }

  standing.values()
}

// ---- Proposals

// Makes a proposal, and returns its path.
pub fn Team.propose(self) -> Text { "/proposals/{@analyst.post("/proposals", "").text_at("id")}" }

// Pins the account, makes a proposal, withdraws the pin, and returns the proposal's path.
pub fn Team.propose_under_pin(self, id: Str, representative: Str) -> Text {
  expect pin(@manager, id, representative).status() == 204
  path = @propose()
  expect @manager.delete("/accounts/{id}/pin").status() == 204
  path
}

pub fn Team.proposal_count(self) -> Int { @director.get("/proposals").int_at("proposals.size") }

pub fn Team.status_of(self, path: Str) -> Text { @director.get(path).text_at("status") }

pub fn Team.moves_of(self, path: Str) -> List<ShownMove> {
  json.decode<ShownMoves>(@director.get("{path}/moves").body).moves
}

pub fn Team.moves_in_short(self, path: Str) -> Text {
  @moves_of(path).map(move => "{move.account} to {move.to}").join(", ")
}

// With the roster above, Cy's leaving is all that there is to acknowledge.
pub const one_leaver = `{"leaving":1}`

pub fn Team.accept(self, path: Str, warnings: Str = one_leaver) -> Reply {
  @director.post("{path}/accept", warnings)
}

// Acknowledges whatever the proposal warns of.
pub fn Team.accept_as_shown(self, path: Str) -> Reply {
  shown = @director.get(path)
  var warnings = json.object()
  for kind in ["pin_conflicts", "unmet_targets", "leaving"] {
    warnings = warnings.put(kind, shown.int_at("{kind}.size"))
  }

  @accept(path, warnings.finish())
}

// ---- Revisions

pub fn Team.try_revising(self, path: Str) -> Reply { @manager.post("{path}/revisions", "") }

// Returns the revision's path.
pub fn Team.revise(self, path: Str) -> Text {
  reply = @try_revising(path)
  expect reply.status() == 201 and "/proposals/{reply.text_at("revises")}" == path
  "/proposals/{reply.text_at("id")}"
}

pub fn Team.changes_of(self, path: Str, query: Str = "") -> List<ShownChange> {
  json.decode<ShownChanges>(@analyst.get("{path}/changes{query}").body).changes
}

pub fn Team.changes_in_short(self, path: Str) -> List<Text> {
  shown = @changes_of(path)
  expect @director.get(path).int_at("changed_accounts") == shown.size
  shown.map(one => "{one.account} {one.was} {one.now} {one.reason}")
}
