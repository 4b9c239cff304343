// Shares families out among representatives, who are numbered here. It looks first for workloads
// that meet their targets, then for few accounts changed from their earlier owners, and last for
// few accounts moved. That's a bin packing problem, so this is a local search, which can miss the
// best answer. The same input always gets the same answer.
//
// It knows nothing of deals, pins or regions, which only reach it as who may have each family.
import ./roster { Percent }

part balance/cost, balance/moves, balance/search, balance/strategies

pub data Family {
  workload: Int,
  accounts: Int,
  owner: Size?,  // none if they're leaving
  // In rising order of person, and at least one isn't `keep_only`. Many families share one list, so
  // to learn who may have this one, ask `choices` or `may_go_to`.
  candidates: Frozen<List<Candidate>>,
  // How many of its accounts each person is the earlier owner of. Unless a proposal is being
  // revised, its owner has them all.
  earlier: List<Share>,
}

// Someone who is `keep_only` may have a family just as its owner or an earlier owner.
pub data Candidate { person: Size, keep_only: Bool = false }

pub data Share { person: Size, accounts: Int }

pub data Goal { target: Int, tolerance_percent: Percent }

// About how many moves a search may weigh. It then stops with the best answer that it has.
const max_effort = 200_000_000

// Returns the representative for each family in a new proposal, who is one that may have it.
pub fn assign(families: [Family], goals: [Goal], effort: Int = max_effort) -> List<Size> {
  claim result.size == families.size
  claim every index, family in families { family.allows(result[index]) }
  claim if may_all_stay(families) and earlier_owners_meet(families, goals) {
    every index, family in families { result[index] == family.earlier[0].person }
  }

  var search = Search(families, goals, effort)
  if not search.is_settled() { search.improve_afresh(effort) }
  search.holders
}

// Like `assign`, but for a revision, so it stays close to the earlier owners.
pub fn revise(families: [Family], goals: [Goal], effort: Int = max_effort) -> List<Size> {
  claim result.size == families.size
  claim every index, family in families { family.allows(result[index]) }
  claim if may_all_stay(families) and earlier_owners_meet(families, goals) {
    every index, family in families { result[index] == family.earlier[0].person }
  }

  var search = Search(families, goals, effort)
  if search.is_settled() { return search.holders }
  search.improve_revision(effort)

  // Starting from the earlier owners can lead to a dead end that a new proposal wouldn't meet.
  if not search.meets_targets() {
    afresh = assign(families.map(family => family.afresh()), goals, effort)
    search.borrow_from(afresh, effort)
  }

  search.holders
}

// Each family has one earlier owner, who may have it.
spec fn may_all_stay(families: [Family]) -> Bool {
  every family in families {
    family.earlier.size == 1
      and family.earlier[0].accounts == family.accounts
      and family.may_go_to(family.earlier[0].person)
  }
}

spec fn earlier_load(families: [Family], person: Int) -> Int {
  families.sum(family => if family.earlier.first()?.person == person { family.workload } else { 0 })
}

spec fn earlier_owners_meet(families: [Family], goals: [Goal]) -> Bool {
  every person, goal in goals {
    100 * (earlier_load(families, person) - goal.target).abs()
      <= goal.target * goal.tolerance_percent
  }
}

// ---- Who may have a family

spec fn Family.allows(self, person: Size) -> Bool {
  any candidate in @candidates {
    candidate.person == person and (not candidate.keep_only or @is_at_home_with(person))
  }
}

fn Family.admits(self, candidate: Candidate) -> Bool {
  not candidate.keep_only or @is_at_home_with(candidate.person)
}

fn Family.may_go_to(self, person: Size) -> Bool {
  claim if result { @allows(person) }

  @candidates.get(@candidates.partition_point(one => one.person < person)) is some(candidate)
    and candidate.person == person
    and @admits(candidate)
}

// Everyone who may have it, in rising order.
fn Family.choices(self) -> Choices { Choices { family: self } }

type Choices { family: read Family, position: Size = 0 }

Choices is Iterator {
  fn next(edit self) -> Size? {
    claim identical(@family, old @family)
    claim if result is some(person) { @family.allows(person) }

    while @family.candidates.get(@position) is some(candidate) {
      @position += 1
      if @family.admits(candidate) { return candidate.person }
    }

    none
  }
}

// ---- Present and earlier owners

// The family as a new proposal sees it.
fn Family.afresh(self) -> Family {
  owner = @owner else return Family { ..self, earlier: [] }
  Family { ..self, earlier: [Share { person: owner, accounts: @accounts }] }
}

// How many accounts have changed owner if `person` has this family.
fn Family.moved_with(self, person: Size) -> Int {
  if @owner == person { 0 } else { @accounts }
}

// How many accounts keep their earlier owner if `person` has this family.
fn Family.kept_with(self, person: Size) -> Int {
  @earlier.first_where(share => share.person == person)?.accounts else 0
}

fn Family.is_at_home_with(self, person: Size) -> Bool { @owner == person or @kept_with(person) > 0 }
