fn family(workload: Int, owner: Size?, choices: [Size], accounts: Int = 1) -> Family {
  Family { workload, accounts, owner, choices: Frozen.of(copy choices) }
}

fn exact(targets: [Int]) -> List<Goal> {
  targets.map(target => Goal { target, band: Band { low: target, high: target } })
}

fn loads_of(families: [Family], goals: [Goal], holders: [Size]) -> List<Int> {
  var loads = List.filled(goals.size, 0)
  for index, holder in holders { loads[holder] += families[index].workload }
  loads
}

test "nothing moves if the targets are already met" {
  goal = Goal { target: 10, band: Band { low: 9, high: 11 } }
  families = [family(10, 0, [0, 1]), family(1, 0, [0, 1]), family(9, 1, [0, 1])]
  expect assign(families, [goal, goal]) == [0, 0, 1]
}

test "one account moves where several would do as well" {
  small = family(5, 0, [0, 1])
  families = [small, small, family(10, 0, [0, 1], accounts: 3), family(10, 0, [0, 1])]
  expect assign(families, exact([20, 10])) == [0, 0, 0, 1]
}

test "a leaver's accounts fill the gaps before anyone else's move" {
  families = [family(10, 0, [0, 1]), family(4, none, [0, 1]), family(6, none, [0, 1])]
  expect assign(families, exact([14, 6])) == [0, 0, 1]
}

test "if there's too much work or too little, the miss is shared" {
  count = each(20, 60)
  families = List.filled(count, family(5, 0, [0, 1]))
  goals = exact([100, 100])
  loads = loads_of(families, goals, assign(families, goals))
  expect (loads[0] - loads[1]).abs() <= 50
}

// A small problem, for three representatives.
type Person = Size where it < 3
type Small = Int where 0 <= it <= 20
type Target = Int where 0 <= it <= 60
data Drawn { workload: Small, owner: Person?, choice: Person, is_open_to: [Bool; 3] }

fn Drawn.family(self) -> Family {
  everyone: List<Size> = [0, 1, 2]
  family(@workload, @owner, everyone.filter(person => person == @choice or @is_open_to[person]))
}

test "each family goes to one of its choices" (drawn: List<Drawn>, targets: [Target; 3]) {
  families = drawn.map(one => one.family())
  holders = assign(families, exact(targets.map(target => Int(target))))
  expect holders.size == families.size
  for index, holder in holders { expect families[index].choices.has(holder) }
}

test "if the owners meet the targets and may stay, nothing moves" (drawn: List<Drawn>) {
  families = drawn.map(one => Drawn { ..one, owner: one.choice }.family())
  owners: List<Size> = drawn.map(one => Size(one.choice))
  expect assign(families, exact(loads_of(families, exact([0, 0, 0]), owners))) == owners
}
