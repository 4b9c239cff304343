// The state of a search: who has each family so far, and how much effort is left.
part of balance

type Search {
  families: [Family],
  goals: List<Goal>,
  holders: List<Size>,  // by family
  loads: List<Int>,     // by representative
  step: Int = usual_step,
  effort_left: Int,
}
  // However the search is tuned, it never gives a family to someone who may not have it.
  claim @holders.size == @families.size
  claim every index, family in @families { family.allows(@holders[index]) }

// Starts each family with an earlier owner if it may, or else its present one, and places the
// others.
fn Search.new(families: [Family], goals: [Goal], effort: Int) -> Search {
  claim identical(result.families, families) and result.goals == goals
  claim if may_all_stay(families) {
    (every index, family in families { result.holders[index] == family.earlier[0].person })
      and result.loads.size == goals.size
      and every person, load in result.loads { load == earlier_load(families, person) }
  }

  var search = Search {
    families,
    goals: copy goals,
    // These stand in until each family is placed.
    holders: families.map(
      family => family.choices().first() else panic("every family has a choice")
    ),
    loads: List.filled(goals.size, 0),
    effort_left: effort,
  }

  var unplaced = List<Size>()
  for index, family in families {
    invariant if may_all_stay(families) {
      unplaced.is_empty()
        and (every done in 0..index { search.holders[done] == families[done].earlier[0].person })
        and every person, load in search.loads { load == earlier_load(families[..index], person) }
    }

    allowed = family.earlier.filter(share => family.may_go_to(share.person))
    if allowed.max_by(share => share.accounts) is some(largest) {
      search.place(index, largest.person)
    } else if family.owner is some(owner) and family.may_go_to(owner) {
      search.place(index, owner)
    } else {
      unplaced.push(index)
    }
  }

  // Small families with a choice go last, since they can fill the gaps that the others leave.
  unplaced.sort_by(index => (families[index].candidates.size > 1, 0 - families[index].workload))
  for index in unplaced {
    family = families[index]
    person = family.choices().list().min_by(choice => {
      (search.cost_of_adding(choice, family.workload), search.loads[choice] - goals[choice].target)
    }) else panic("every family has a choice")

    search.place(index, person)
  }

  search
}

fn Search.everyone(self) -> List<Size> { List.filled_by(@goals.size, person => Size(person)) }

// The people who have gained or lost an account, compared with its earlier owner.
fn Search.disturbed(self) -> List<Size> {
  var people = Set<Size>()
  for index, family in @families {
    if family.kept_with(@holders[index]) == family.accounts { continue }
    people.add(@holders[index])
    for share in family.earlier { people.add(share.person) }
  }

  people.keys().sorted()
}

fn Search.meets_targets(self) -> Bool {
  for person, goal in @goals {
    if goal.miss(@loads[person]) > 0 { return false }
  }

  true
}

// Whether every target is met with no account changed, which can't be bettered.
fn Search.is_settled(self) -> Bool {
  if not @meets_targets() { return false }
  for index, family in @families {
    if family.kept_with(@holders[index]) != family.accounts { return false }
  }

  true
}

fn Search.aim_at(edit self, goals: [Goal], step: Int, effort: Int) {
  @goals = copy goals
  @step = step
  @effort_left = effort
}

spec fn Search.may_move(self, family: Size, to: Size) -> Bool {
  family < @families.size and @families[family].allows(to)
}

fn Search.place(edit self, family: Size, person: Size) {
  proved require @may_move(family, person)

  @holders[family] = person
  @loads[person] += @families[family].workload
}

fn Search.move(edit self, family: Size, to: Size) {
  proved require @may_move(family, to)

  @loads[@holders[family]] -= @families[family].workload
  @place(family, to)
}

fn Search.cost_of_adding(self, person: Size, workload: Int) -> i128 {
  (goal, load) = (@goals[person], @loads[person])
  goal.cost(load + workload, @step) - goal.cost(load, @step)
}

fn Search.cost_of(self, person: Size) -> i128 { @goals[person].cost(@loads[person], @step) }

fn Search.score(self) -> Effect {
  var total = Effect {}
  for person in 0..@goals.size { total.cost += @cost_of(person) }
  for index, family in @families {
    total.changed += family.accounts - family.kept_with(@holders[index])
    total.moved += family.moved_with(@holders[index])
  }

  total
}
