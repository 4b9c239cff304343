import ./samples { account, allowed_owners, company, Drawn, Miss, person, pin, Small, top_of }
import ./report

test "subsidiaries travel with their parent, whose region is the one that counts" {
  accounts = [
    ("top", account("cy")),
    ("sub", account("cy", "top", "east")),
    ("leaf", account("cy", "sub", "east")),
  ]
  owners = propose(company(accounts, [("ann", person(10)), ("bo", person(20, ["east"]))]))
  expect owners.values() == ["ann", "ann", "ann"]
}

test "a subsidiary's deal holds its family against targets, regions and pins" {
  people = [("ann", person(0, ["east"])), ("bo", person(20))]
  (days, owner) = each((-5, "ann"), (30, "ann"), (31, "bo"))
  accounts = [("top", account("ann")), ("sub", account("ann", "top", closes_in: days))]
  expect propose(company(accounts, people, [pin("top", "bo")]))["top"] == owner
}

test "a deal doesn't hold a leaver's account" {
  expect propose(company([("a", account("cy", closes_in: 1))], [("bo", person(10))]))["a"] == "bo"
}

test "a pin on a subsidiary takes its family, whatever the targets" {
  accounts = [("top", account("ann")), ("sub", account("ann", "top"))]
  people = [("ann", person(20)), ("bo", person(0))]
  expect propose(company(accounts, people, [pin("sub", "bo")])).values() == ["bo", "bo"]
}

test "if pins disagree, the family goes to whichever of those people it suits" {
  people = [("ann", person(10)), ("bo", person(0)), ("cy", person(10))]
  pins = [pin("a", "bo"), pin("a", "cy")]
  expect propose(company([("a", account("ann"))], people, pins))["a"] == "cy"
}

test "a pin to someone who is leaving, or who covers other regions, isn't followed" {
  people = [("ann", person(10)), ("bo", person(10, ["east"]))]
  expect propose(company([("a", account("ann"))], people, [pin("a", each("bo", "cy"))]))["a"]
    == "ann"
}

test "in a region that nobody covers, an account stays unless it's pinned or its owner leaves" {
  accounts = ["ann", "ann", "cy"].map(owner => account(owner, region: "north"))
  named = [("stays", accounts[0]), ("pinned", accounts[1]), ("left", accounts[2])]
  inputs = company(named, [("ann", person(0)), ("bo", person(30))], [pin("pinned", "bo")])
  expect propose(inputs).values() == ["ann", "bo", "bo"]
}

test "the check refuses a missing owner, a leaver, a divided family and a moved deal" {
  accounts = [
    ("top", account("ann")),
    ("sub", account("ann", "top")),
    ("deal", account("ann", closes_in: 1)),
  ]
  inputs = company(accounts, [("ann", person(10)), ("bo", person(10))])
  expect is_safe(inputs, Map.of_pairs([("top", "bo"), ("sub", "bo"), ("deal", "ann")]))
  expect not is_safe(inputs, Map.of_pairs([("top", "bo"), ("sub", "bo")]))
  expect not is_safe(inputs, Map.of_pairs([("top", "cy"), ("sub", "cy"), ("deal", "ann")]))
  expect not is_safe(inputs, Map.of_pairs([("top", "ann"), ("sub", "bo"), ("deal", "ann")]))
  expect not is_safe(inputs, Map.of_pairs([("top", "bo"), ("sub", "bo"), ("deal", "bo")]))
}

test "any company gets a proposal, and no family moves out of a region that someone covers" (
  drawn: Drawn,
) {
  inputs = drawn.inputs()
  owners = propose(inputs)
  expect owners.size == inputs.book.size
  for id, top in inputs.book {
    is_covered = inputs.roster.any((_, one) => one.regions.has(top.region))
    if top.parent is none and owners[id] != top.owner and is_covered {
      expect inputs.roster[owners[id]].regions.has(top.region)
    }
  }
}

// ---- Sharing a miss

// Each person has a number of accounts of workload `scale`, and a target of so many accounts.
fn equal_accounts(people: [(Id, Int, Int)], scale: book.Workload = 1) -> Inputs {
  var inputs = company([], [])
  for (who, count, target) in people {
    inputs.roster[who] = person(target * scale)
    for n in 0..count {
      inputs.book["{who}{n}"] = Account { ..account(who), workload: scale }
    }
  }

  inputs
}

fn count_of(owners: Owners, who: Str) -> Int { owners.count((_, owner) => owner == who) }

fn moves_in(inputs: Inputs, owners: Owners) -> Int {
  inputs.book.count((id, one) => owners[id] != one.owner)
}

test "small targets share too little work as large ones do" {
  inputs = equal_accounts([("ann", 10, 30), ("bo", 5, 5)], scale: each<book.Workload>(1, 20, 100))
  owners = propose(inputs)
  expect moves_in(inputs, owners) == 3 and count_of(owners, "bo") == 2
}

test "small targets share too much work as large ones do" {
  inputs = equal_accounts([("ann", 45, 30), ("bo", 2, 2)], scale: each<book.Workload>(1, 20, 100))
  owners = propose(inputs)
  expect moves_in(inputs, owners) == 1 and count_of(owners, "bo") == 3
}

test "large targets share a miss in steps of 5% too, to within a unit" {
  people: [(Id, Int, Int); 2] = [("ann", 500, 119), ("bo", 0, 100)]
  (small, large) = (propose(equal_accounts(people)), propose(equal_accounts(people, scale: 100)))
  expect (count_of(small, "bo") - count_of(large, "bo")).abs() <= 1
}

test "nobody is taken off a large target to save a fraction of a unit" {
  // The most that meets either target is 115.5.
  inputs = equal_accounts([("ann", 117, 105), ("bo", 115, 105)])
  expect moves_in(inputs, propose(inputs)) == 0
}

fn miss_of(inputs: Inputs, owners: Owners) -> Miss {
  var miss = Miss {}
  for who, one in inputs.roster {
    load = inputs.book.keys().filter(id => owners[id] == who).sum(id => inputs.book[id].workload)
    miss.add(load, one.target, one.tolerance_percent)
  }

  miss
}

fn Drawn.with_tolerances(self, tolerances: [roster.Percent; 4]) -> Inputs {
  var inputs = @inputs()
  for index, who in inputs.roster.keys() {
    inputs.roster[who].tolerance_percent = tolerances[index]
  }

  inputs
}

test "no family could go to someone else and lessen the miss, in steps of 5% of each target" (
  drawn: Drawn,
  tolerances: [roster.Percent; 4],
) {
  inputs = drawn.with_tolerances(tolerances)
  owners = propose(inputs)
  miss = miss_of(inputs, owners)
  for id in inputs.book.keys().filter(one => inputs.book[one].parent is none) {
    for who in allowed_owners(inputs, id) {
      var other = copy owners
      for member in samples.family_of(inputs.book, id) { other[member] = who }
      expect miss_of(inputs, other) >= miss
    }
  }
}

// With these, no tolerance or step of a large target ends partway through a unit.
type Hundreds = Int where 1 <= it <= 200

test "a proposal for small targets is the same as for large ones, in a smaller unit" (
  drawn: Drawn,
  tolerances: [roster.Percent; 4],
  hundreds: Hundreds,
) {
  (inputs, scale) = (drawn.with_tolerances(tolerances), 100 * hundreds)
  var scaled = copy inputs
  for id in inputs.book.keys() { scaled.book[id].workload *= scale }
  for who in inputs.roster.keys() { scaled.roster[who].target *= scale }
  expect propose(scaled) == propose(inputs)
}

// ---- Targets of 0

// A leaver has 100 accounts of no workload, in this region. Only Di covers the east.
fn idle_accounts(region: Str, pins: [Pin] = []) -> Inputs {
  people = [("ann", person(29)), ("bo", person(29)), ("di", person(0, ["west", "east"]))]
  var inputs = company([], people, pins)
  for who in ["ann", "bo"] { inputs.book[who] = Account { ..account(who), workload: 30 } }
  for n in 0..100 {
    inputs.book["cy{n}"] = Account { ..account("cy", region: region), workload: 0 }
  }

  inputs
}

test "someone whose target is 0 only gets a leaver's accounts by a pin, or if nobody else may" {
  (inputs, given) = each(
    (idle_accounts("west"), 0),
    (idle_accounts("west", [pin("cy7", "di")]), 1),
    (idle_accounts("east"), 100),
  )

  owners = propose(inputs)
  expect moves_in(inputs, owners) == 100 and count_of(owners, "di") == given
  shown = report.report_on(inputs, owners)
  expect shown.unmet_targets.is_empty() and shown.pin_conflicts.is_empty()
}

test "someone whose target is 0 doesn't share in too much work" {
  inputs = equal_accounts([("ann", 45, 30), ("di", 0, 0)])
  owners = propose(inputs)
  expect moves_in(inputs, owners) == 0
  expect report.report_on(inputs, owners).unmet_targets.map(load => load.representative) == ["ann"]
}

test "someone whose target is 0 keeps what takes no work, as its owner or an earlier owner" {
  var inputs = idle_accounts("west")
  inputs.book["cy1"].owner = "di"
  expect propose(inputs).filter_map((id, who) => if who == "di" { id } else { none }) == ["cy1"]

  revised = propose(inputs, Earlier { proposal: "p", moved_to: Map.of_pairs([("cy2", "di")]) })
  expect count_of(revised, "di") == 2 and revised["cy1"] == "di" and revised["cy2"] == "di"
}

test "in any proposal or revision, someone whose target is 0 only gets a family for a reason" (
  drawn: Drawn,
  has_no_target: [Bool; 4],
  has_no_workload: [Bool; 4],
  moves: samples.DrawnMoves?,
) {
  var inputs = drawn.inputs()
  for index, who in inputs.roster.keys() {
    if has_no_target[index] { inputs.roster[who].target = 0 }
  }

  for index, id in inputs.book.keys() {
    if has_no_workload[index % 4] { inputs.book[id].workload = 0 }
  }

  earlier = moves.map(drawn_moves => samples.earlier(drawn_moves))
  for id, who in propose(inputs, earlier) {
    if inputs.roster[who].target > 0 { continue }
    family = samples.family_of(inputs.book, id)
    expect inputs.book[id].owner == who
      or family.any(member => earlier?.moved_to.get(member) == who)
      or inputs.pins.any(one => family.has(one.account) and one.representative == who)
      or allowed_owners(inputs, id).all(other => inputs.roster[other].target == 0)
  }
}

// ---- Revisions

test "a withdrawn pin's move is kept, unless nobody covers the region" {
  (region, owner) = each(("west", "bo"), ("north", "ann"))
  inputs =
    company([("a", account("ann", region: region))], [("ann", person(0)), ("bo", person(10))])
  expect propose(inputs, Earlier { proposal: "p", moved_to: Map.of_pairs([("a", "bo")]) })["a"]
    == owner
}

test "if the earlier owners keep every rule and meet every target, a revision changes nothing" (
  drawn: Drawn,
  picks: [Small; 8],
  tolerance: roster.Percent,
) {
  var inputs = drawn.inputs(), owners = Owners()
  for index, id in inputs.book.keys() {  // Each comes after its parent.
    (top, allowed) = (top_of(inputs.book, id), allowed_owners(inputs, id))
    owners[id] = owners.get(top) else allowed[picks[index % 8] % allowed.size]
  }

  for id in inputs.roster.keys() {
    load = inputs.book.keys().filter(one => owners[one] == id).sum(one => inputs.book[one].workload)
    inputs.roster[id].target = load + load * tolerance / 100
    inputs.roster[id].tolerance_percent = tolerance
  }

  var moved_to = copy owners
  moved_to.retain((id, owner) => owner != inputs.book[id].owner)
  expect propose(inputs, Earlier { proposal: "p", moved_to }) == owners
}

test "deals, pins, regions and families bind a revision, whatever the earlier owners" (
  drawn: Drawn,
  moves: samples.DrawnMoves,
) {
  inputs = drawn.inputs()
  owners = propose(inputs, samples.earlier(moves))
  expect owners.size == inputs.book.size
  for id, owner in owners {
    expect allowed_owners(inputs, id).has(owner) and owner == owners[top_of(inputs.book, id)]
  }
}

fn meets_every_target(inputs: Inputs, owners: Owners) -> Bool { miss_of(inputs, owners) == Miss {} }

test "if a new proposal meets every target, so does a revision, whatever the earlier owners" (
  drawn: Drawn,
  tolerance: Small,
  picks: [samples.Who; 8],
) {
  // The targets are what one proposal gives, so that another usually meets them.
  var inputs = drawn.with_tolerances([tolerance / 4; 4]), moved_to = Owners()
  for index, id in inputs.book.keys() { moved_to[id] = picks[index % 8].name }
  for load in report.report_on(inputs, propose(inputs)).workloads {
    inputs.roster[load.representative].target = load.proposed
  }

  if not meets_every_target(inputs, propose(inputs)) { return }
  expect meets_every_target(inputs, propose(inputs, Earlier { proposal: "p", moved_to }))
}
