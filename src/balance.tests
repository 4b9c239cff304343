import random
import ./samples { Miss }

fn family(workload: Int, owner: Size?, choices: [Size], accounts: Int = 1) -> Family {
  earlier: List<Share> = if owner is some(person) { [Share { person, accounts }] } else { [] }
  Family { workload, accounts, owner, candidates: open_to(choices), earlier }
}

fn open_to(people: [Size]) -> Frozen<List<Candidate>> {
  Frozen.of(people.map(person => Candidate { person }))
}

// No candidate in these tests is `keep_only`. ./planner's tests have those.
fn Family.is_open_to(self, person: Size) -> Bool { @candidates.has(Candidate { person }) }

fn exact(targets: [Int]) -> List<Goal> {
  targets.map(target => Goal { target, tolerance_percent: 0 })
}

fn loads_of(families: [Family], goals: [Goal], holders: [Size]) -> List<Int> {
  var loads = List.filled(goals.size, 0)
  for index, holder in holders { loads[holder] += families[index].workload }
  loads
}

test "nothing moves if the targets are already met" {
  goal = Goal { target: 10, tolerance_percent: 10 }
  families = [family(10, 0, [0, 1]), family(1, 0, [0, 1]), family(9, 1, [0, 1])]
  expect assign(families, [goal, goal]) == [0, 0, 1]
}

test "one account moves where several would do as well" {
  small = family(5, 0, [0, 1])
  families = [small, small, family(10, 0, [0, 1], accounts: 3), family(10, 0, [0, 1])]
  expect assign(families, exact([20, 10])) == [0, 0, 0, 1]
}

test "a leaver's accounts fill the gaps before anyone else's move" {
  families = [family(10, 0, [0, 1]), family(4, none, [0, 1]), family(6, none, [0, 1])]
  expect assign(families, exact([14, 6])) == [0, 0, 1]
}

test "if there's too much work or too little, the miss is shared" {
  count = each(20, 60)
  families = List.filled(count, family(5, 0, [0, 1]))
  goals = exact([100, 100])
  loads = loads_of(families, goals, assign(families, goals))
  expect (loads[0] - loads[1]).abs() <= 10
}

test "a miss of many times the targets is shared too" {
  (families, goals) = (List.filled(20, family(100, 0, [0, 1])), exact([100, 100]))
  expect loads_of(families, goals, assign(families, goals)) == [1_000, 1_000]
}

test "two families are swapped if neither can move alone" {
  families = [family(7, 0, [0, 1]), family(5, 0, [0]), family(5, 1, [0, 1]), family(3, 1, [1])]
  expect assign(families, exact([10, 10])) == [1, 0, 0, 1]
}

test "work is relayed through someone who covers two regions" {
  families = [family(10, 0, [0]), family(10, 0, [0, 1]), family(10, 1, [1, 2])]
  expect assign(families, exact([10, 10, 10])) == [0, 1, 2]
}

test "work crosses several regions to reach someone who has room" {
  var families = List<Family>()
  for owner, count in [130, 105, 105, 95, 95] {
    families.append(List.filled(count, family(1, owner, [owner, owner + 1])))
  }

  families.append(List.filled(70, family(1, 5, [5])))
  goals = List.filled(6, Goal { target: 100, tolerance_percent: 5 })
  loads = loads_of(families, goals, assign(families, goals))
  expect loads.all(load => 95 <= load <= 105)
}

fn first_people(count: Size) -> List<Size> { List.filled_by(count, person => Size(person)) }

// At 50,000 accounts and 1,000 people, the usual effort also weighs each move just four times.
test "a team that doubles meets its targets, even if the search runs out of effort" {
  families = List.filled_by(500, index => family(1, Size(index % 5), first_people(10)))
  goals = List.filled(10, Goal { target: 50, tolerance_percent: 10 })
  holders = assign(families, goals, effort: 4 * 500 * 10)
  expect loads_of(families, goals, holders) == [55, 55, 55, 55, 55, 45, 45, 45, 45, 45]
  expect moves_in(families, holders) <= 227  // The fewest possible is 225.
}

// A small problem, for three representatives.
type Person = Size where it < 3
type Small = Int where 0 <= it <= 20
type Target = Int where 0 <= it <= 60
data Drawn { workload: Small, owner: Person?, choice: Person, is_open_to: [Bool; 3] }

fn Drawn.family(self) -> Family {
  everyone: List<Size> = [0, 1, 2]
  family(@workload, @owner, everyone.filter(person => person == @choice or @is_open_to[person]))
}

test "each family goes to one of its choices" (drawn: List<Drawn>, targets: [Target; 3]) {
  families = drawn.map(one => one.family())
  holders = assign(families, exact(targets.map(target => Int(target))))
  expect holders.size == families.size
  for index, holder in holders { expect families[index].is_open_to(holder) }
}

test "if the owners meet the targets and may stay, nothing moves" (drawn: List<Drawn>) {
  families = drawn.map(one => Drawn { ..one, owner: one.choice }.family())
  owners: List<Size> = drawn.map(one => Size(one.choice))
  expect assign(families, exact(loads_of(families, exact([0, 0, 0]), owners))) == owners
}

// Twenty of the largest make the most work that a company can have.
type Heavy = Int where 1 <= it <= 2_500_000_000

test "equal targets get equal work, to within a family and a step, whatever their size" (
  owners: [Person?; 20],
  workload: Heavy,
  target: roster.Target,
) {
  families = owners.map(owner => family(workload, owner, [0, 1, 2]))
  goals = exact([target, target, target])
  loads = loads_of(families, goals, assign(families, goals)).sorted()
  expect loads[2] - loads[0] <= workload + max(target / 20, 1)
}

type Effort = Int where 1 <= it <= 2_000

test "with any effort, equal accounts meet any targets that they add up to" (
  accounts: List<(Person?, Person)>,
  effort: Effort,
) {
  families = accounts.map(((owner, _)) => family(1, owner, [0, 1, 2]))
  targets = loads_of(families, exact([0, 0, 0]), accounts.map(((_, person)) => Size(person)))
  expect loads_of(families, exact(targets), assign(families, exact(targets), effort)) == targets
}

test "a target of 0 takes nothing from the smallest other one, even if that has the most work" {
  families = List.filled(20, family(2_500_000_000, each<Size?>(0, 1, none), [0, 1]))
  expect assign(families + [family(1, 0, [0, 1])], exact([0, 1])).all(holder => holder == 1)
}

// Tries every assignment, and returns the fewest moves among those that meet all of the targets.
fn fewest_moves(families: [Family], goals: [Goal]) -> Int? {
  var fewest: Int? = none
  for code in 0..goals.size.pow(families.size) {
    holders = List.filled_by(families.size, i => Size(code / goals.size.pow(i) % goals.size))
    if meets_targets(families, goals, holders) {
      moves = moves_in(families, holders)
      fewest = min(moves, fewest else moves)
    }
  }

  fewest
}

fn meets_targets(families: [Family], goals: [Goal], holders: [Size]) -> Bool {
  for person, load in loads_of(families, goals, holders) {
    Goal { target, tolerance_percent } = goals[person]
    if 100 * (load - target).abs() > target * tolerance_percent { return false }
  }

  true
}

fn moves_in(families: [Family], holders: [Size]) -> Int {
  var moves = 0
  for index, one in families {
    if one.owner != holders[index] { moves += one.accounts }
  }

  moves
}

// A few large families are the hardest kind of problem for a local search.
test "on small problems, the search is close to the best of all assignments" {
  var rng = random.new(1), solvable = 0, solved = 0, moves = 0, best_moves = 0
  for _ in 0..200 {
    families = List.filled_by(7, _ => family(5 + rng.below(20), Size(rng.below(3)), [0, 1, 2]))
    target = families.sum(one => one.workload) / 3
    goals = List.filled(3, Goal { target, tolerance_percent: 10 })
    fewest = fewest_moves(families, goals) else continue
    solvable += 1

    holders = assign(families, goals)
    if not meets_targets(families, goals, holders) { continue }
    solved += 1
    moves += moves_in(families, holders)
    best_moves += fewest
  }

  expect solvable >= 100 and solved * 100 >= solvable * 95
  expect moves * 100 <= best_moves * 115
}

// ---- Revisions

// The earlier proposal gave all of the family to `person`.
fn Family.given_to(self, person: Size) -> Family {
  Family { ..self, earlier: [Share { person, accounts: @accounts }] }
}

fn given_to(families: [Family], people: [Size]) -> List<Family> {
  List.filled_by(families.size, index => families[index].given_to(people[index]))
}

test "a revision puts the targets first, then few changes, and then few moves" {
  one = family(10, 0, [0, 1, 2])
  expect revise([one.given_to(1)], exact([10, 0, 0])) == [0]

  anything = Goal { target: 10, tolerance_percent: 100 }
  expect revise([one.given_to(1)], [anything, anything, anything]) == [1]

  // One of them has to change, and one of those changes saves a move.
  families = [family(10, 2, [0, 1, 2]).given_to(1), one.given_to(1), family(10, 1, [0, 1, 2])]
  expect revise(families, exact([10, 20, 0])) == [1, 0, 1]
}

test "a family with several earlier owners goes where the fewest of its accounts change" {
  earlier: List<Share> =
    [(0, 1), (1, 3), (2, 2)].map(((person, accounts)) => Share { person: Size(person), accounts })
  (choices, holder) = each<(List<Size>, Size)>(([0, 1, 2], 1), ([0, 2], 2))
  expect revise([Family { ..family(0, 0, choices, accounts: 6), earlier }], exact([0, 0, 0]))
    == [holder]
}

test "families that their earlier owner can't have go back to their present ones, if that suits" {
  owners = each<List<Size>>([0, 1], [1, 0])
  families = owners.map(owner => family(10, owner, [0, 1]).given_to(2))
  expect revise(families, exact([10, 10, 0])) == owners
}

type Persons = List<Person> where it.size <= 4

// Each of a family's accounts has an earlier owner of its own.
fn Drawn.revised(self, first: Person, others: Persons) -> Family {
  everyone: List<Size> = [0, 1, 2]
  owners = others + [first]
  shares = everyone.map(person => Share { person, accounts: owners.count(one => one == person) })
  Family { ..@family(), accounts: owners.size, earlier: shares.filter(share => share.accounts > 0) }
}

fn miss_of(families: [Family], goals: [Goal], holders: [Size]) -> Miss {
  var miss = Miss {}
  for person, load in loads_of(families, goals, holders) {
    miss.add(load, goals[person].target, goals[person].tolerance_percent)
  }

  miss
}

test "with any effort, undoing any of a revision's changes would add to the miss" (
  drawn: List<(Drawn, Person, Persons)>,
  targets: [Target; 3],
  effort: Effort,
) {
  families = drawn.map(((one, first, others)) => one.revised(first, others))
  goals = exact(targets.map(target => Int(target)))
  holders = revise(families, goals, effort)
  for index, one in families {
    expect one.is_open_to(holders[index])
    kept = one.earlier.filter(share => share.person == holders[index]).sum(share => share.accounts)
    for share in one.earlier.filter(it => it.accounts > kept and one.is_open_to(it.person)) {
      var undone = copy holders
      undone[index] = share.person
      expect miss_of(families, goals, undone) > miss_of(families, goals, holders)
    }
  }
}

test "a revision sends work across several regions, even if someone else's target is hopeless" {
  var families: List<Family> = [family(each(100, 100_000), 6, [6])]
  for owner, count in [130, 105, 105, 95, 95] {
    families.append(List.filled(count, family(1, owner, [owner, owner + 1])))
  }

  families.append(List.filled(70, family(1, 5, [5])))
  goals = List.filled(7, Goal { target: 100, tolerance_percent: 5 })
  loads = loads_of(families, goals, revise(families, goals))
  expect loads[..6].all(load => 95 <= load <= 105)
}

// Thirty people are in a ring, where each shares a region with the next, and there's too little
// work. This holds of these eight rings, and not of every ring: over 600 of them, about a fifth
// changed more than a handful, which `Search.outweighs` allows if it halves the miss. So a change
// to the search may fail this by chance, and is best judged over many more rings.
test "revising these eight rings as they are changes little, though the targets can't be met" {
  set_time_limit(120s)
  var rng = random.new(1), changes = List<Int>()
  for _ in 0..8 {
    families = List.filled_by(600, _ => {
      region = min(rng.below(30), rng.below(60))
      choices: List<Size> = [Size(region), Size((region + 1) % 30)]
      family(1 + rng.below(100), choices[0], choices.sorted())
    })

    target = families.sum(one => one.workload) / 24
    goals = List.filled(30, Goal { target, tolerance_percent: 10 })
    first = assign(families, goals)
    revised = revise(given_to(families, first), goals)
    expect miss_of(families, goals, revised) <= miss_of(families, goals, first)
    changes.push(changes_between(first, revised))
  }

  expect changes.all(count => count <= handful)
}

type Weight = Int where 1 <= it <= 1_000

test "with any effort, if a new proposal meets every target, so does a revision" (
  accounts: List<(Weight, Person, Person)>,
  leavers: List<(Small, Person)>,
  tolerance_percent: Small,
  effort: Effort,
) {
  var families = accounts.map(((weight, owner, _)) => family(weight, owner, [0, 1, 2]))
  var earlier = accounts.map(((_, _, person)) => Size(person))
  goals = loads_of(families, exact([0, 0, 0]), accounts.map(((_, owner, _)) => Size(owner)))
    .map(target => Goal { target, tolerance_percent })
  for (workload, person) in leavers {
    families.push(family(workload, none, [0, 1, 2]))
    earlier.push(person)
  }

  if not meets_targets(families, goals, assign(families, goals, effort)) { return }
  expect meets_targets(families, goals, revise(given_to(families, earlier), goals, effort))
}

// Forty people are in regions of four, and some accounts are very large. The holders that are
// returned meet every target, though a fifth of the small accounts have other owners now.
fn uneven_company(edit rng: random.Rng) -> (List<Family>, List<Goal>, List<Size>) {
  holders = List.filled_by(400, _ => Size(rng.below(40)))
  families = holders.map(holder => {
    workload = 1 + rng.below(if rng.below(25) == 0 { 4_000 } else { 60 })
    choices = first_people(40).filter(person => person / 4 == holder / 4)
    is_misplaced = workload <= 60 and rng.below(5) == 0
    family(workload, if is_misplaced { choices[rng.below(4)] } else { holder }, choices)
  })

  loads = loads_of(families, exact(List.filled(40, 0)), holders)
  (families, loads.map(target => Goal { target, tolerance_percent: 2 }), holders)
}

fn changes_between(earlier: [Size], later: [Size]) -> Int {
  List.filled_by(earlier.size, index => earlier[index] != later[index]).count(it => it)
}

test "once a large account's pin is withdrawn, a revision meets the targets with few changes" {
  set_time_limit(120s)
  var rng = random.new(1), changes = 0, changes_to_undo = 0, changes_afresh = 0
  for _ in 0..40 {
    (families, goals, reviewed) = uneven_company(edit rng)
    afresh = assign(families, goals)
    if not meets_targets(families, goals, afresh) { continue }

    var pinned = given_to(families, reviewed)
    largest = families.find_max_by(one => one.workload) else panic("there are families")
    pinned[largest].candidates = open_to([Size(reviewed[largest] ^ 1)])
    earlier = revise(pinned, goals)

    revised = revise(given_to(families, earlier), goals)
    expect meets_targets(families, goals, revised)
    changes += changes_between(earlier, revised)
    changes_to_undo += changes_between(earlier, reviewed)
    changes_afresh += changes_between(earlier, afresh)
  }

  expect changes <= changes_to_undo and 4 * changes <= changes_afresh
}
