// Shares families out among representatives, who are numbered here. It looks first for workloads
// that meet their targets, then for few accounts changed from their earlier owners, and last for
// few accounts moved. That's a bin packing problem, so this is a local search, which can miss the
// best answer. The same input always gets the same answer.
//
// It knows nothing of deals, pins or regions, which only reach it as who may have each family.
import ./roster { Percent }

pub data Family {
  workload: Int,
  accounts: Int,
  owner: Size?,                 // none if they're leaving
  choices: Frozen<List<Size>>,  // who may have it: at least one, in rising order
  // These people may only have it as its owner or an earlier owner. They're never all its choices.
  keep_only: Frozen<Set<Size>>,
  // How many of its accounts each person is the earlier owner of. Unless a proposal is being
  // revised, its owner has them all.
  earlier: List<Share>,
}

pub data Share { person: Size, accounts: Int }

pub data Goal { target: Int, tolerance_percent: Percent }

// About how many moves a search may weigh. It then stops with the best answer that it has.
const max_effort = 200_000_000

// The steps in which a miss is shared, in 200ths of a target. See `Goal.cost`.
const usual_step = 10
const fine_step = 1

// Returns the representative for each family, who is one that may have it.
pub fn assign(
  families: [Family],
  goals: [Goal],
  effort: Int = max_effort,
  is_revision: Bool = false,
) -> List<Size> {
  decreases if is_revision { 1 } else { 0 }
  claim result.size == families.size
  claim every index, family in families { family.allows(result[index]) }
  claim if may_all_stay(families) and earlier_owners_meet(families, goals) {
    every index, family in families { result[index] == family.earlier[0].person }
  }

  var search = Search(families, goals, effort)
  if search.is_settled() { return search.holders }
  if is_revision { search.improve_revision(effort) } else { search.improve_afresh(effort) }

  // Starting from the earlier owners can lead to a dead end that a new proposal wouldn't meet.
  if is_revision and not search.meets_targets() {
    search.learn_from(assign(families.map(family => family.afresh()), goals, effort), effort)
  }

  search.holders
}

// Each family has one earlier owner, who may have it.
spec fn may_all_stay(families: [Family]) -> Bool {
  every family in families {
    family.earlier.size == 1
      and family.earlier[0].accounts == family.accounts
      and family.may_go_to(family.earlier[0].person)
  }
}

spec fn earlier_load(families: [Family], person: Int) -> Int {
  families.sum(family => if family.earlier.first()?.person == person { family.workload } else { 0 })
}

spec fn earlier_owners_meet(families: [Family], goals: [Goal]) -> Bool {
  every person, goal in goals {
    100 * (earlier_load(families, person) - goal.target).abs()
      <= goal.target * goal.tolerance_percent
  }
}

spec fn Family.allows(self, person: Size) -> Bool {
  @choices.has(person) and (not @keep_only.has(person) or @is_at_home_with(person))
}

fn Family.may_go_to(self, person: Size) -> Bool {
  claim if result { @allows(person) }

  @choices.get(@choices.partition_point(choice => choice < person)) == person
    and not @is_barred_to(person)
}

fn Family.is_barred_to(self, person: Size) -> Bool {
  @keep_only.has(person) and not @is_at_home_with(person)
}

// The family as a new proposal sees it.
fn Family.afresh(self) -> Family {
  owner = @owner else return Family { ..self, earlier: [] }
  Family { ..self, earlier: [Share { person: owner, accounts: @accounts }] }
}

// How many accounts have changed owner if `person` has this family.
fn Family.moved_with(self, person: Size) -> Int {
  if @owner == person { 0 } else { @accounts }
}

// How many accounts keep their earlier owner if `person` has this family.
fn Family.kept_with(self, person: Size) -> Int {
  @earlier.first_where(share => share.person == person)?.accounts else 0
}

fn Family.is_at_home_with(self, person: Size) -> Bool { @owner == person or @kept_with(person) > 0 }

// How far this workload is beyond the tolerance, which is at most 0 if it meets the target. It's
// counted in 200ths of a unit, so that no tolerance or step is rounded, however small the target.
fn Goal.miss(self, load: Int) -> Int {
  200 * (load - @target).abs() - 2 * @target * @tolerance_percent
}

// More than the last part of a miss can cost at any target but 0, even with all of a company's
// work.
const steepest = 1 << 45

// How bad it is to have this workload. Each part of the miss costs 2 in the first step beyond the
// tolerance, 4 in the next, and so on. So if the targets can't all be met, a large miss is shared
// out, but nothing is moved just to even out small ones. A target of 0 has steps of nothing, so its
// miss is worse than any other.
fn Goal.cost(self, load: Int, step: Int) -> i128 {
  miss = @miss(load)
  if miss <= 0 { return 0 }
  if @target == 0 { return i128(miss) * i128(steepest + miss) }
  step_size = step * @target
  whole_steps = miss / step_size
  cost = i128(whole_steps + 1) * i128(2 * miss - step_size * whole_steps)

  // Where a step is several units, a tolerance or a step that ends partway through one would let
  // many moves each save a trifle. So it's rounded up to what a whole unit costs in the first step.
  // That's slow in an i128, and makes no odds to a cost that needs one.
  if step == usual_step and @target >= 100 and u64.of(cost) is some(small) {
    return i128((small - 1) / 400 + 1) * 400
  }

  cost
}

// What some moves would add to the cost, to the number of accounts that aren't with their earlier
// owner, and to the number that aren't with their present one. Less is better.
data Effect { cost: i128 = 0, changed: Int = 0, moved: Int = 0 }
Effect is Ordered

// Adds the accounts that a family's move would change and move, but not its cost.
fn Effect.with_move(self, family: Family, from: Size, to: Size) -> Effect {
  Effect {
    cost: @cost,
    changed: @changed + family.kept_with(from) - family.kept_with(to),
    moved: @moved + family.moved_with(to) - family.moved_with(from),
  }
}

fn Effect.helps(self) -> Bool { self < Effect {} }

// The cost that's saved for each account changed.
fn Effect.worth(self) -> F64 {
  if @changed <= 0 { F64.infinity() } else { F64(0 - @cost) / F64(@changed) }
}

data Move { family: Size, to: Size, effect: Effect }

fn is_worth_more(a: Move, b: Move) -> Bool { a.effect.worth() > b.effect.worth() }

type Search {
  families: [Family],
  goals: List<Goal>,
  holders: List<Size>,  // by family
  loads: List<Int>,     // by representative
  step: Int = usual_step,
  effort_left: Int,
}
  // However the search is tuned, it never gives a family to someone who may not have it.
  claim @holders.size == @families.size
  claim every index, family in @families { family.allows(@holders[index]) }

// Starts each family with an earlier owner if it may, or else its present one, and places the
// others.
fn Search.new(families: [Family], goals: [Goal], effort: Int) -> Search {
  claim identical(result.families, families) and result.goals == goals
  claim if may_all_stay(families) {
    (every index, family in families { result.holders[index] == family.earlier[0].person })
      and result.loads.size == goals.size
      and every person, load in result.loads { load == earlier_load(families, person) }
  }

  var search = Search {
    families,
    goals: copy goals,
    holders: families.map(family => {  // until each is placed
      family.choices.first_where(choice => not family.is_barred_to(choice))
        else panic("every family has a choice")
    }),
    loads: List.filled(goals.size, 0),
    effort_left: effort,
  }

  var unplaced = List<Size>()
  for index, family in families {
    invariant if may_all_stay(families) {
      unplaced.is_empty()
        and (every done in 0..index { search.holders[done] == families[done].earlier[0].person })
        and every person, load in search.loads { load == earlier_load(families[..index], person) }
    }

    allowed = family.earlier.filter(share => family.may_go_to(share.person))
    if allowed.max_by(share => share.accounts) is some(largest) {
      search.place(index, largest.person)
    } else if family.owner is some(owner) and family.may_go_to(owner) {
      search.place(index, owner)
    } else {
      unplaced.push(index)
    }
  }

  // Small families with a choice go last, since they can fill the gaps that the others leave.
  unplaced.sort_by(index => (families[index].choices.size > 1, 0 - families[index].workload))
  for index in unplaced {
    family = families[index]
    person = family.choices.filter(choice => not family.is_barred_to(choice)).min_by(choice => {
      (search.cost_of_adding(choice, family.workload), search.loads[choice] - goals[choice].target)
    }) else panic("every family has a choice")

    search.place(index, person)
  }

  search
}

fn Search.meets_targets(self) -> Bool {
  for person, goal in @goals {
    if goal.miss(@loads[person]) > 0 { return false }
  }

  true
}

// Whether every target is met with no account changed, which can't be bettered.
fn Search.is_settled(self) -> Bool {
  if not @meets_targets() { return false }
  for index, family in @families {
    if family.kept_with(@holders[index]) != family.accounts { return false }
  }

  true
}

fn Search.aim_at(edit self, goals: [Goal], step: Int, effort: Int) {
  @goals = copy goals
  @step = step
  @effort_left = effort
}

spec fn Search.may_move(self, family: Size, to: Size) -> Bool {
  family < @families.size and @families[family].allows(to)
}

fn Search.place(edit self, family: Size, person: Size) {
  proved require @may_move(family, person)

  @holders[family] = person
  @loads[person] += @families[family].workload
}

fn Search.move(edit self, family: Size, to: Size) {
  proved require @may_move(family, to)

  @loads[@holders[family]] -= @families[family].workload
  @place(family, to)
}

fn Search.cost_of_adding(self, person: Size, workload: Int) -> i128 {
  (goal, load) = (@goals[person], @loads[person])
  goal.cost(load + workload, @step) - goal.cost(load, @step)
}

fn Search.cost_of(self, person: Size) -> i128 { @goals[person].cost(@loads[person], @step) }

fn Search.score(self) -> Effect {
  var total = Effect {}
  for person in 0..@goals.size { total.cost += @cost_of(person) }
  for index, family in @families {
    total.changed += family.accounts - family.kept_with(@holders[index])
    total.moved += family.moved_with(@holders[index])
  }

  total
}

// Returns the best move for this family, even if it doesn't help, or none if it can't move.
fn Search.best_move(edit self, index: Size) -> Move? {
  claim if result is some(move) { move.family == index and @may_move(index, move.to) }

  (family, from) = (@families[index], @holders[index])
  @effort_left -= family.choices.size
  relief = @cost_of_adding(from, 0 - family.workload)

  var best: Move? = none
  for to in family.choices {
    if to == from { continue }
    cost = relief + @cost_of_adding(to, family.workload)
    if best is some(known) and known.effect.cost < cost { continue }
    effect = Effect { cost }.with_move(family, from, to)
    if best is some(known) and known.effect <= effect { continue }
    if not family.is_barred_to(to) { best = Move { family: index, to, effect } }
  }

  best
}

// Moves one family at a time until no such move helps, taking the most worthwhile first. That
// includes sending a family back to its earlier owner once its move is no longer needed.
fn Search.make_single_moves(edit self) {
  while @effort_left > 0 {
    var helpful = List<Move>()
    for index in 0..@families.size {
      if @best_move(index) is some(move) and move.effect.helps() { helpful.push(move) }
    }

    if helpful.is_empty() { return }
    var queue = Heap.of(helpful, is_worth_more)
    while @effort_left > 0 {
      queued = queue.pop(is_worth_more) else break

      // Other moves have been made since it was queued. If that has cost it much of its worth, it
      // waits for its turn again.
      move = @best_move(queued.family) else continue
      if not move.effect.helps() { continue }
      if move.effect.worth() >= queued.effect.worth() * 0.875 {
        @move(move.family, move.to)
      } else {
        queue.push(move, is_worth_more)
      }
    }
  }
}

// Weighs each family once more, and moves it if that helps at all. It's for when there's no effort
// left to take the most worthwhile first, since meeting targets comes before moving few accounts.
fn Search.make_last_moves(edit self) {
  for index in 0..@families.size {
    if @best_move(index) is some(move) and move.effect.helps() { @move(move.family, move.to) }
  }
}

// Gives families back to their earlier owners until that no longer helps, however little effort is
// left. So undoing any change that remains would add to the cost.
fn Search.undo_needless_changes(edit self) {
  loop {
    before = @score()
    for index, family in @families {
      for share in family.earlier {
        (from, to) = (@holders[index], share.person)
        if to == from or not family.may_go_to(to) { continue }
        cost = @cost_of_adding(from, 0 - family.workload) + @cost_of_adding(to, family.workload)
        effect = Effect { cost }.with_move(family, from, to)
        if effect.helps() { @move(index, to) }
      }
    }

    if @score() == before { return }
  }
}

// One representative takes a family and gives up another. That's a swap if `outgoing` goes to
// whoever had `incoming`, and otherwise a relay.
data DoubleMove { incoming: Size, outgoing: Size, to: Size, effect: Effect }

// Returns the most helpful double move through `middle`, of those that touch someone who is off
// their target or that give `middle` a family back.
fn Search.best_double_move(edit self, middle: Size) -> DoubleMove? {
  claim if result is some(double) {
    @may_move(double.incoming, middle) and @may_move(double.outgoing, double.to)
  }

  @effort_left -= @families.size
  var exits = List<Move>()
  for index in 0..@families.size {
    if @holders[index] == middle and @best_move(index) is some(exit) { exits.push(exit) }
  }

  is_near_a_miss = @cost_of(middle) > 0 or exits.any(exit => @cost_of(exit.to) > 0)
  var best: DoubleMove? = none
  for incoming, family in @families {
    if @effort_left <= 0 { break }
    from = @holders[incoming]
    if from == middle or not family.may_go_to(middle) { continue }
    if not is_near_a_miss and @cost_of(from) == 0 and not family.is_at_home_with(middle) {
      continue
    }

    @effort_left -= 4 * exits.size
    for exit in exits {
      for to in [exit.to, from] {
        if not @families[exit.family].may_go_to(to) { continue }
        (cost, to_beat) = (@cost_of_double(incoming, exit.family, to), best?.effect else Effect {})
        if cost > to_beat.cost { continue }
        effect = Effect { cost }
          .with_move(family, from, middle)
          .with_move(@families[exit.family], middle, to)
        if effect < to_beat {
          best = DoubleMove { incoming, outgoing: exit.family, to, effect }
        }
      }
    }
  }

  best
}

fn Search.cost_of_double(self, incoming: Size, outgoing: Size, to: Size) -> i128 {
  (from, middle) = (@holders[incoming], @holders[outgoing])
  (taken, given) = (@families[incoming], @families[outgoing])
  cost_at_ends = if to == from {
    @cost_of_adding(from, given.workload - taken.workload)
  } else {
    @cost_of_adding(from, 0 - taken.workload) + @cost_of_adding(to, given.workload)
  }

  cost_at_ends + @cost_of_adding(middle, taken.workload - given.workload)
}

fn Search.make_one_double_move_each(edit self, middles: [Size]) {
  for middle in middles {
    double = @best_double_move(middle) else continue
    @move(double.incoming, middle)
    @move(double.outgoing, double.to)
  }
}

// Makes swaps and relays through these people, and any single moves that they lead to, until none
// helps.
fn Search.make_double_moves(edit self, middles: [Size]) {
  while @effort_left > 0 {
    before = @score()
    @make_one_double_move_each(middles)
    @make_single_moves()
    if @score() == before { return }
  }
}

fn Search.everyone(self) -> List<Size> { List.filled_by(@goals.size, person => Size(person)) }

// Spare work may have to pass through several regions to reach someone who has room. Aiming at the
// exact targets in fine steps spreads it that far. The usual measure then undoes the moves that
// weren't worth making.
fn Search.spread_work(edit self, effort: Int) {
  goals = copy @goals
  @aim_at(goals.map(goal => Goal { ..goal, tolerance_percent: 0 }), fine_step, effort)
  @make_single_moves()
  @aim_at(goals, usual_step, effort)
  @make_single_moves()
  if @effort_left <= 0 { @make_last_moves() }
}

fn Search.improve_afresh(edit self, effort: Int) {
  @make_single_moves()
  var spread = copy self
  @make_double_moves(@everyone())
  if @meets_targets() { return }

  spread.spread_work(effort)
  spread.make_double_moves(@everyone())
  if spread.score() < @score() { self = spread }
}

// While any target is missed, searching the whole company again tends to find some small gain in
// many changes, which would undo the review at each revision. So this first makes single moves, and
// double moves just where the rules have forced a change. The two wider searches each have to be
// worth what they add to that.
fn Search.improve_revision(edit self, effort: Int) {
  disturbed = @disturbed()
  @make_single_moves()
  var spread = copy self
  allowance = max(2 * @score().changed, handful)
  @make_double_moves(disturbed)
  @undo_needless_changes()

  var wider = copy self
  wider.make_double_moves(@everyone())
  wider.undo_needless_changes()
  if wider.outweighs(self, allowance) { self = wider }
  if @meets_targets() { return }

  spread.spread_work(effort)
  spread.effort_left /= 2  // This answer is seldom kept.
  spread.make_double_moves(@everyone())
  spread.undo_needless_changes()
  if spread.outweighs(self, allowance) { self = spread }
}

const handful = 5

// The people who have gained or lost an account, compared with its earlier owner.
fn Search.disturbed(self) -> List<Size> {
  var people = Set<Size>()
  for index, family in @families {
    if family.kept_with(@holders[index]) == family.accounts { continue }
    people.add(@holders[index])
    for share in family.earlier { people.add(share.person) }
  }

  people.keys().sorted()
}

// A better answer may add `allowance` changes to the other's, or any number if it halves the cost
// of the people whom it affects. The rest are left out, or one hopeless target could hide that
// gain.
fn Search.outweighs(self, other: Search, allowance: Int) -> Bool {
  var before: i128 = 0, after: i128 = 0
  for person, load in @loads {
    if other.loads[person] == load { continue }
    before += other.cost_of(person)
    after += @cost_of(person)
  }

  is_modest = @score().changed - other.score().changed <= allowance
  @score() < other.score() and (is_modest or 2 * after <= before)
}

// If the holders in `model` meet every target, this meets them too, with few changes. It tries
// both copying all of the model and copying as little as it can, and keeps the better.
fn Search.learn_from(edit self, model: [Size], effort: Int) {
  proved require @may_copy(model)
  claim identical(@families, old @families)

  var whole = copy self
  whole.copy_from(model, _ => true)
  if not whole.meets_targets() { return }
  whole.undo_changes_in_pairs(effort / 8)

  @copy_until_met(model, effort / 4)
  @undo_changes_in_pairs(effort / 8)
  if whole.score() < @score() { self = whole }
}

spec fn Search.may_copy(self, model: [Size]) -> Bool {
  model.size == @families.size and every index, to in model { @families[index].allows(to) }
}

// Gives the chosen people just the families that they have in `model`.
fn Search.copy_from(edit self, model: [Size], is_chosen: fn(Size) -> Bool) {
  proved require @may_copy(model)

  for index, to in model {
    if is_chosen(@holders[index]) or is_chosen(to) { @move(index, to) }
  }
}

// Copies what the model gives to those who miss their targets. That may put others off theirs, who
// are copied in turn unless a search can mend it. Whoever has been copied stays as in the model,
// which meets every target, so this ends.
fn Search.copy_until_met(edit self, model: [Size], effort: Int) {
  proved require @may_copy(model)
  claim identical(@families, old @families)

  @effort_left = effort
  while not @meets_targets() {
    misses = @everyone().map(person => @cost_of(person) > 0)
    @copy_from(model, person => misses[person])
    if @meets_targets() or @effort_left <= 0 { continue }

    var mended = copy self
    mended.make_single_moves()
    mended.make_double_moves(mended.disturbed())
    @effort_left = mended.effort_left
    if mended.meets_targets() { self = mended }
  }
}

// Like `undo_needless_changes`, but it also makes swaps and relays while its effort lasts.
fn Search.undo_changes_in_pairs(edit self, effort: Int) {
  @effort_left = effort
  loop {
    @undo_needless_changes()
    before = @score()
    if @effort_left > 0 { @make_one_double_move_each(@disturbed()) }
    if @score() == before { return }
  }
}
