// Shares families out among representatives, who are numbered here. It looks first for workloads
// that meet their targets, and then for few accounts moved. That's a bin packing problem, so this
// is a local search, which can miss the best answer. The same input always gets the same answer.
//
// It knows nothing of deals, pins or regions, which only reach it as each family's choices.
import ./roster { Band }

pub data Family {
  workload: Int,
  accounts: Int,
  owner: Size?,                 // none if they're leaving
  choices: Frozen<List<Size>>,  // who may have it: at least one, in rising order
}

pub data Goal { target: Int, band: Band }

// About how many moves the search may weigh. It then stops with the best answer that it has.
const max_effort = 300_000_000

// Returns the representative for each family, who is one of its choices.
pub fn assign(families: [Family], goals: [Goal]) -> List<Size> {
  var search = Search(families, goals)
  search.make_single_moves()
  search.holders
}

fn Family.may_go_to(self, person: Size) -> Bool {
  @choices.get(@choices.partition_point(choice => choice < person)) == person
}

// How many accounts have changed owner if `person` has this family.
fn Family.moved_with(self, person: Size) -> Int {
  if @owner == person { 0 } else { @accounts }
}

// How bad it is to have this workload. Each unit outside the band costs 1, and 1 more for each
// whole step that it is from the band, where the target is `steps` steps long. So if the targets
// can't all be met, a large miss is shared out, but nothing is moved just to even out small ones.
fn Goal.cost(self, load: Int, steps: Int) -> Int {
  miss = max(@band.low - load, load - @band.high)
  if miss <= 0 { return 0 }
  step = max(@target / steps, 1)
  whole_steps = min(miss / step, 4 * steps)  // The cost stops steepening, so it can't overflow.
  (whole_steps + 1) * miss - step * whole_steps * (whole_steps + 1) / 2
}

// What some moves would add to the cost, and to the number of accounts moved. Less is better.
data Effect { cost: Int = 0, moved: Int = 0 }
Effect is Ordered

fn Effect.helps(self) -> Bool { self < Effect {} }

// The cost that's saved for each account moved.
fn Effect.worth(self) -> F64 {
  if @moved <= 0 { F64.infinity() } else { F64(0 - @cost) / F64(@moved) }
}

data Move { family: Size, to: Size, effect: Effect }

fn is_worth_more(a: Move, b: Move) -> Bool { a.effect.worth() > b.effect.worth() }

type Search {
  families: [Family],
  goals: [Goal],
  holders: List<Size>,  // by family
  loads: List<Int>,     // by representative
  steps: Int = 4,
  effort_left: Int = max_effort,
}

// Leaves each family with its owner if it may stay, and places the others.
fn Search.new(families: [Family], goals: [Goal]) -> Search {
  var search = Search {
    families,
    goals,
    holders: List.filled(families.size, Size(0)),
    loads: List.filled(goals.size, 0),
  }

  var unplaced = List<Size>()
  for index, family in families {
    if family.owner is some(owner) and family.may_go_to(owner) {
      search.place(index, owner)
    } else {
      unplaced.push(index)
    }
  }

  // Small families with a choice go last, since they can fill the gaps that the others leave.
  unplaced.sort_by(index => (families[index].choices.size > 1, 0 - families[index].workload))
  for index in unplaced {
    workload = families[index].workload
    person = families[index].choices.min_by(choice => {
      (search.cost_of_adding(choice, workload), search.loads[choice] - goals[choice].target)
    }) else panic("every family has a choice")

    search.place(index, person)
  }

  search
}

fn Search.place(edit self, family: Size, person: Size) {
  @holders[family] = person
  @loads[person] += @families[family].workload
}

fn Search.move(edit self, family: Size, to: Size) {
  @loads[@holders[family]] -= @families[family].workload
  @place(family, to)
}

fn Search.cost_of_adding(self, person: Size, workload: Int) -> Int {
  (goal, load) = (@goals[person], @loads[person])
  goal.cost(load + workload, @steps) - goal.cost(load, @steps)
}

// Returns the best move for this family, even if it doesn't help, or none if it can't move.
fn Search.best_move(edit self, index: Size) -> Move? {
  (family, from) = (@families[index], @holders[index])
  @effort_left -= family.choices.size
  relief = @cost_of_adding(from, 0 - family.workload)

  var best: Move? = none
  for to in family.choices {
    if to == from { continue }
    effect = Effect {
      cost: relief + @cost_of_adding(to, family.workload),
      moved: family.moved_with(to) - family.moved_with(from),
    }

    if best is some(known) and known.effect <= effect { continue }
    best = Move { family: index, to, effect }
  }

  best
}

// Moves one family at a time until no such move helps, taking the most worthwhile first. That
// includes sending a family back to its owner once its move is no longer needed.
fn Search.make_single_moves(edit self) {
  while @effort_left > 0 {
    var helpful = List<Move>()
    for index in 0..@families.size {
      if @best_move(index) is some(move) and move.effect.helps() { helpful.push(move) }
    }

    if helpful.is_empty() { return }
    var queue = Heap.of(helpful, is_worth_more)
    while @effort_left > 0 {
      queued = queue.pop(is_worth_more) else break

      // Other moves have been made since it was queued. If that has cost it much of its worth, it
      // waits for its turn again.
      move = @best_move(queued.family) else continue
      if not move.effect.helps() { continue }
      if move.effect.worth() >= queued.effect.worth() * 0.875 {
        @move(move.family, move.to)
      } else {
        queue.push(move, is_worth_more)
      }
    }
  }
}
