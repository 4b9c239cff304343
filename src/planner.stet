// Decides who may have each family, has ./balance choose among them, and checks its answer.
import time
import ./balance { Candidate, Family, Goal, Share }
import ./book { Account, Book, Id, is_undivided, names_families, Region, top_parents }
import ./pins { Pin }
import ./roster { Roster, Target }

// All that a proposal is made from. Each pin's account is in the book.
pub data Inputs { book: Book, roster: Roster, pins: List<Pin>, today: time.Date }

// The proposed owner of each account.
pub type Owners = Map<Text, Id>

// The proposal that's being revised, and whom it moves each account to, leaving out those that have
// since been transferred. It may move some that have since been removed.
pub data Earlier { proposal: Text, moved_to: Map<Text, Id> }

pub fn Earlier.owner_of(self, id: Str, account: Account) -> Id {
  @moved_to.get(id) else account.owner
}

// Returns a new owner for every account. The roster can't be empty.
pub fn propose(inputs: Inputs, earlier: Earlier? = none) -> Owners {
  require not inputs.roster.is_empty()
  claim every id, _ in inputs.book { result.get(id) is some(owner) and inputs.roster.has(owner) }
  claim every id, account in inputs.book {
    if account.parent is some(parent) { result.get(parent) == result.get(id) }
  }

  claim every id, account in inputs.book {
    if account.is_closing(inputs.today) and inputs.roster.has(account.owner) {
      result.get(id) == account.owner
    }
  }

  // `search` is proved to pass this check, unless it's given a family that's already divided.
  owners = search(inputs, earlier)
  if not is_safe(inputs, owners) { panic("the search broke a rule") }
  owners
}

fn is_safe(inputs: Inputs, owners: Owners) -> Bool {
  inputs.book.all((id, account) => {
    owner = owners.get(id) else return false
    must_stay = account.is_closing(inputs.today) and inputs.roster.has(account.owner)
    is_apart = account.parent is some(parent) and owners.get(parent) != owner
    inputs.roster.has(owner) and not is_apart and (owner == account.owner or not must_stay)
  })
}

spec fn is_held(inputs: Inputs, account: Account) -> Bool {
  account.is_closing(inputs.today) and inputs.roster.has(account.owner)
}

// What decides where a family may go. Its region and its owner are its top parent's.
pub data Profile {
  region: Region,
  owner: Text,
  workload: Int = 0,
  accounts: Int = 0,
  is_held: Bool = false,  // by a deal near closing, whose representative isn't leaving
  pinned_to: Set<Text> = Set(),
}

pub data Families {
  top_of: Map<Text, Text>,       // by account
  profiles: Map<Text, Profile>,  // by top parent
}

// The account's family has a profile, which has the top parent's owner, and is held if the account
// is.
spec fn is_in_profile(
  inputs: Inputs,
  top_of: Map<Text, Text>,
  profiles: Map<Text, Profile>,
  id: Text,
) -> Bool {
  inputs.book.get(id) is some(account)
    and top_of.get(id) is some(top)
    and profiles.get(top) is some(profile)
    and profile.owner == inputs.book.get(top)?.owner
    and (profile.is_held or not is_held(inputs, account))
}

// Each profile has everyone who is pinned to an account of its family, and nobody else.
pub spec fn has_pins(pins: [Pin], top_of: Map<Text, Text>, profiles: Map<Text, Profile>) -> Bool {
  (every pin in pins {
    top_of.get(pin.account) is some(top)
      and profiles.get(top) is some(profile)
      and profile.pinned_to.has(pin.representative)
  })
    and every top, profile in profiles {
      every person in profile.pinned_to {
        any pin in pins {
          top_of.get(pin.account) == top and pin.representative == person
        }
      }
    }
}

pub fn families_of(inputs: Inputs) -> Families {
  claim names_families(inputs.book, result.top_of)
  claim every id, _ in inputs.book { is_in_profile(inputs, result.top_of, result.profiles, id) }
  claim has_pins(inputs.pins, result.top_of, result.profiles)

  top_of = top_parents(inputs.book) catch _ { panic("every stored account has a top parent") }
  var profiles = Map<Text, Profile>()
  for id, account in inputs.book {
    invariant every _, profile in profiles { profile.pinned_to.is_empty() }
    invariant every top, profile in profiles { profile.owner == inputs.book.get(top)?.owner }
    invariant every done, _ in inputs.book {
      _rest.has(done) or is_in_profile(inputs, top_of, profiles, done)
    }

    top = inputs.book[top_of[id]]
    edit profile =
      profiles.get_or_insert_by(top_of[id], () => Profile { region: top.region, owner: top.owner })
    profile.workload += account.workload
    profile.accounts += 1
    if account.is_closing(inputs.today) and inputs.roster.has(account.owner) {
      profile.is_held = true
    }
  }

  for index, pin in inputs.pins {
    invariant has_pins(inputs.pins[..index], top_of, profiles)
    invariant every id, _ in inputs.book { is_in_profile(inputs, top_of, profiles, id) }

    profiles[top_of[pin.account]].pinned_to.add(pin.representative)
  }

  Families { top_of, profiles }
}

// The roster, with each person numbered by their place in it.
type Team {
  numbers: Map<Text, Size>,
  everyone: Frozen<List<Candidate>>,
  by_region: Map<Text, Frozen<List<Candidate>>>,
}

fn Team.new(roster: Roster) -> Team {
  claim every id, number in result.numbers { roster.keys().get(number) == id }

  var numbers = Map<Text, Size>(), by_region = Map<Text, List<Size>>()
  for number, id in roster.keys() {
    numbers[id] = number
    for region in Set.of(roster[id].regions) { by_region.get_or_insert(region, []).push(number) }
  }

  targets = roster.map((_, person) => person.target)
  Team {
    everyone: candidates_among(numbers.values(), targets),
    numbers,
    by_region: Map.of_pairs(
      by_region.map((region, people) => (region, candidates_among(people, targets)))
    ),
  }
}

// Someone whose target is 0 takes on no family, unless none of these people has a larger target.
fn candidates_among(people: [Size], targets: [Target]) -> Frozen<List<Candidate>> {
  has_a_target = people.any(person => targets[person] > 0)
  Frozen.of(people.map(person => Candidate {
    person,
    keep_only: has_a_target and targets[person] == 0,
  }))
}

// These people may have the family whatever their targets, and nobody else may.
fn only(people: [Size]) -> Frozen<List<Candidate>> {
  Frozen.of(people.map(person => Candidate { person }))
}

// A deal near closing comes first, then pins, and then regions. Someone has to own a family in a
// region that nobody covers, so anyone may be pinned to it.
fn Team.candidates_for(self, family: Profile) -> Frozen<List<Candidate>> {
  claim if family.is_held {
    every candidate in result { @numbers.get(family.owner) == candidate.person }
  }

  if family.is_held { return only([@numbers[family.owner]]) }

  covering = @by_region.get(family.region)
  eligible = covering else @everyone
  pinned = family.pinned_to
    .filter_map(id => @numbers.get(id))
    .filter(number => eligible.any(candidate => candidate.person == number))
  if not pinned.is_empty() { return only(pinned.sorted()) }
  if covering is none and @numbers.get(family.owner) is some(owner) { return only([owner]) }
  eligible
}

// Counts each family's accounts by their earlier owner, leaving out those who aren't on the roster.
fn Team.shares_of(
  self,
  book: Book,
  top_of: Map<Text, Text>,
  earlier: Earlier?,
) -> Map<Text, List<Share>> {
  var by_top = Map<Text, List<Share>>()
  for id, account in book {
    edit shares = by_top.get_or_insert(top_of[id], [])
    person = @numbers.get(earlier?.owner_of(id, account) else account.owner) else continue
    match shares.find_where(share => share.person == person) {
      some(index) => shares[index].accounts += 1
      none => shares.push(Share { person, accounts: 1 })
    }
  }

  by_top
}

fn search(inputs: Inputs, earlier: Earlier?) -> Owners {
  claim every id, _ in inputs.book { result.get(id) is some(owner) and inputs.roster.has(owner) }
  claim every id, account in inputs.book {
    if account.parent is some(parent) { result.get(parent) == result.get(id) }
  }

  claim if is_undivided(inputs.book) {
    every id, account in inputs.book {
      if is_held(inputs, account) { result.get(id) == account.owner }
    }
  }

  Families { top_of, profiles } = families_of(inputs)
  team = Team(inputs.roster)
  goals = inputs.roster.map((_, person) => Goal {
    target: person.target,
    tolerance_percent: person.tolerance_percent,
  })

  shares = team.shares_of(inputs.book, top_of, earlier)
  families = profiles.map((top, profile) => Family {
    workload: profile.workload,
    accounts: profile.accounts,
    owner: team.numbers.get(profile.owner),
    candidates: team.candidates_for(profile),
    earlier: shares[top],
  })

  people = inputs.roster.keys()
  holders = if earlier is none {
    balance.assign(families, goals)
  } else {
    balance.revise(families, goals)
  }

  var owners = Owners()
  for index, top in profiles.keys() { owners[top] = people[holders[index]] }
  prove every top, profile in profiles {
    owners.get(top) is some(owner)
      and inputs.roster.has(owner)
      and (owner == profile.owner or not profile.is_held)
  }

  spec chosen = owners
  for id, top in top_of {
    invariant every member, its_top in top_of {
      owners.get(its_top) == chosen.get(its_top)
        and (_rest.has(member) or owners.get(member) == chosen.get(its_top))
    }

    owners[id] = owners[top]
  }

  owners
}
