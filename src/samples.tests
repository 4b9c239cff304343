// Small companies for the tests of planning, written by hand or generated.
import time
import ./book { Account, Book, Id }
import ./pins { Pin }
import ./planner { Earlier, Inputs }
import ./roster { Representative, Roster }

// Day 0 is 2027-03-01, when a test's server starts.
pub fn midnight(day: Int) -> Moment { Moment.epoch() + 24h * (20_878 + day) }

pub fn in_days(days: Int) -> time.Date { time.date(midnight(days)) }

pub fn account(
  owner: Id,
  parent: Id? = none,
  region: Str = "west",
  closes_in: Int? = none,
) -> Account {
  Account {
    name: "Acme",
    region,
    workload: 10,
    owner,
    parent,
    deal_closes: closes_in.map(days => in_days(days)),
  }
}

pub fn person(target: Int, regions: [Str] = ["west"]) -> Representative {
  Representative {
    name: "Someone",
    regions: regions.map(region => copy region),
    target,
    tolerance_percent: 10,
  }
}

pub fn pin(account: Id, representative: Id) -> Pin {
  Pin { account, representative, manager: "max" }
}

pub fn company(
  accounts: [(Str, Account)],
  people: [(Str, Representative)],
  pins: [Pin] = [],
) -> Inputs {
  Inputs {
    book: Map.of(accounts, ((id, one)) => (copy id, one)),
    roster: Map.of(people, ((id, one)) => (copy id, one)),
    pins: copy pins,
    today: in_days(0),
  }
}

// There are few names and regions, so that they often collide.
pub type Who = ann | bo | cy | di
pub type Area = west | east | north
pub type Small = Int where 0 <= it <= 40

pub data DrawnAccount {
  owner: Who,
  area: Area,
  workload: Small,
  parent: Small?,
  closes_in: Small?,
  pins: [Who?; 2],
}

pub data DrawnPerson { who: Who, areas: [Area?; 2], target: Small }
pub data Drawn { accounts: List<DrawnAccount>, first: DrawnPerson, others: List<DrawnPerson> }

pub fn Drawn.inputs(self) -> Inputs {
  var book = Book(), roster = Roster(), pins = List<Pin>()
  for index, drawn in @accounts {
    parent: Id? = if index > 0 and drawn.parent is some(n) { "a{n % index}" } else { none }
    owner: Id = if parent is some(id) { book[id].owner } else { drawn.owner.name }
    book["a{index}"] = Account {
      ..account(owner, parent, drawn.area.name, drawn.closes_in),
      workload: drawn.workload,
    }

    for who in drawn.pins {
      if who is some(pinned) { pins.push(pin("a{index}", pinned.name)) }
    }
  }

  for drawn in @others + [@first] {
    roster[drawn.who.name] = person(drawn.target, drawn.areas.filter_map(area => area?.name))
  }

  Inputs { book, roster, pins, today: in_days(0) }
}

// The number of each account that's moved, which may not exist, and whom it goes to.
pub type DrawnMoves = List<(Small, Who)>

pub fn earlier(moves: DrawnMoves) -> Earlier {
  var moved_to = Map<Text, Id>()
  for (number, who) in moves { moved_to["a{number}"] = who.name }
  Earlier { proposal: "p", moved_to }
}

pub fn top_of(book: Book, id: Str) -> Text {
  if book[id].parent is some(parent) { top_of(book, parent) } else { id }
}

pub fn family_of(book: Book, id: Str) -> List<Text> {
  book.keys().filter(other => top_of(book, other) == top_of(book, id))
}

pub fn is_held_by_deal(inputs: Inputs, id: Str) -> Bool {
  inputs.roster.has(inputs.book[id].owner) and family_of(inputs.book, id).any(member => {
    inputs.book[member].deal_closes is some(date) and date <= in_days(30)
  })
}

// Whom the rules in NOTES.md let have this account. It's slow, and shares no code with the planner.
pub fn allowed_owners(inputs: Inputs, id: Str) -> List<Text> {
  (top, family) = (inputs.book[top_of(inputs.book, id)], family_of(inputs.book, id))
  if is_held_by_deal(inputs, id) { return [top.owner] }

  covering = inputs.roster.keys().filter(who => inputs.roster[who].regions.has(top.region))
  eligible = if covering.is_empty() { inputs.roster.keys() } else { covering }
  pinned = eligible.filter(who => {
    inputs.pins.any(one => one.representative == who and family.has(one.account))
  })

  if not pinned.is_empty() { return pinned }
  if covering.is_empty() and inputs.roster.has(top.owner) { [top.owner] } else { eligible }
}

// How far some people are from their targets, where less is better. A target of 0 has steps of
// nothing, so work that's given to those people counts before any other miss, and is best spread
// evenly among them.
pub data Miss { unwanted: Int = 0, unwanted_squares: Int = 0, in_steps: Int = 0 }
pub Miss is Ordered

// Each hundredth of a unit beyond the tolerance counts 1 in the first 5% of the target, 2 in the
// next, and so on. It's slow, and shares no code with the search.
pub fn Miss.add(edit self, load: Int, target: Int, tolerance_percent: Int) {
  if target == 0 {
    @unwanted += load
    @unwanted_squares += load * load
    return
  }

  var left = 100 * (load - target).abs() - tolerance_percent * target, weight = 1
  while left > 0 {
    @in_steps += weight * min(left, 5 * target)
    left -= 5 * target
    weight += 1
  }
}
