// The moves that a search makes. A single move gives one family to someone else, and a double move
// is a swap or a relay.
part of balance

// ---- Single moves

data Move { family: Size, to: Size, effect: Effect }

fn is_worth_more(a: Move, b: Move) -> Bool { a.effect.worth() > b.effect.worth() }

// Returns the best move for this family, even if it doesn't help, or none if it can't move.
fn Search.best_move(edit self, index: Size) -> Move? {
  claim if result is some(move) { move.family == index and @may_move(index, move.to) }

  (family, from) = (@families[index], @holders[index])
  @effort_left -= family.candidates.size
  relief = @cost_of_adding(from, 0 - family.workload)

  var best: Move? = none
  for to in family.choices() {
    if to == from { continue }
    cost = relief + @cost_of_adding(to, family.workload)
    if best is some(known) and known.effect.cost < cost { continue }
    effect = Effect { cost }.with_move(family, from, to)
    if best is some(known) and known.effect <= effect { continue }
    best = Move { family: index, to, effect }
  }

  best
}

// A queued move keeps its turn while it has this share of the worth that it was queued with, and
// otherwise waits again. The figure is a compromise: at 1 the order would be exact, but most moves
// would be weighed many times over.
const worth_to_keep_turn = 0.875

// Moves one family at a time until no such move helps, taking the most worthwhile first. That
// includes sending a family back to its earlier owner once its move is no longer needed.
fn Search.make_single_moves(edit self) {
  while @effort_left > 0 {
    var helpful = List<Move>()
    for index in 0..@families.size {
      if @best_move(index) is some(move) and move.effect.helps() { helpful.push(move) }
    }

    if helpful.is_empty() { return }
    var queue = Heap.of(helpful, is_worth_more)
    while @effort_left > 0 {
      queued = queue.pop(is_worth_more) else break

      // Other moves have been made since it was queued, so it's weighed again.
      move = @best_move(queued.family) else continue
      if not move.effect.helps() { continue }
      if move.effect.worth() >= queued.effect.worth() * worth_to_keep_turn {
        @move(move.family, move.to)
      } else {
        queue.push(move, is_worth_more)
      }
    }
  }
}

// Weighs each family once more, and moves it if that helps at all. It's for when there's no effort
// left to take the most worthwhile first, since meeting targets comes before moving few accounts.
fn Search.make_last_moves(edit self) {
  for index in 0..@families.size {
    if @best_move(index) is some(move) and move.effect.helps() { @move(move.family, move.to) }
  }
}

// ---- Double moves

// One representative takes a family and gives up another. That's a swap if `outgoing` goes to
// whoever had `incoming`, and otherwise a relay.
data DoubleMove { incoming: Size, outgoing: Size, to: Size, effect: Effect }

// Returns the most helpful double move through `middle`, of those that touch someone who is off
// their target or that give `middle` a family back.
fn Search.best_double_move(edit self, middle: Size) -> DoubleMove? {
  claim if result is some(double) {
    @may_move(double.incoming, middle) and @may_move(double.outgoing, double.to)
  }

  @effort_left -= @families.size
  var exits = List<Move>()
  for index in 0..@families.size {
    invariant every exit in exits { @may_move(exit.family, exit.to) }

    if @holders[index] == middle and @best_move(index) is some(exit) { exits.push(exit) }
  }

  is_near_a_miss = @cost_of(middle) > 0 or exits.any(exit => @cost_of(exit.to) > 0)
  var best: DoubleMove? = none
  for incoming, family in @families {
    if @effort_left <= 0 { break }
    from = @holders[incoming]
    if not is_near_a_miss and @cost_of(from) == 0 and not family.is_at_home_with(middle) {
      continue
    }

    // `may_go_to` is a search, so here and below it's only asked when it has to be.
    if from == middle or not family.may_go_to(middle) { continue }

    @effort_left -= 4 * exits.size
    for exit in exits {
      for to in [exit.to, from] {
        if to != exit.to and not @families[exit.family].may_go_to(to) { continue }
        (cost, to_beat) = (@cost_of_double(incoming, exit.family, to), best?.effect else Effect {})
        if cost > to_beat.cost { continue }
        effect = Effect { cost }
          .with_move(family, from, middle)
          .with_move(@families[exit.family], middle, to)
        if effect < to_beat {
          best = DoubleMove { incoming, outgoing: exit.family, to, effect }
        }
      }
    }
  }

  best
}

fn Search.cost_of_double(self, incoming: Size, outgoing: Size, to: Size) -> i128 {
  (from, middle) = (@holders[incoming], @holders[outgoing])
  (taken, given) = (@families[incoming], @families[outgoing])
  cost_at_ends = if to == from {
    @cost_of_adding(from, given.workload - taken.workload)
  } else {
    @cost_of_adding(from, 0 - taken.workload) + @cost_of_adding(to, given.workload)
  }

  cost_at_ends + @cost_of_adding(middle, taken.workload - given.workload)
}

fn Search.make_one_double_move_each(edit self, middles: [Size]) {
  for middle in middles {
    double = @best_double_move(middle) else continue
    @move(double.incoming, middle)
    @move(double.outgoing, double.to)
  }
}

// Makes swaps and relays through these people, and any single moves that they lead to, until none
// helps.
fn Search.make_double_moves(edit self, middles: [Size]) {
  while @effort_left > 0 {
    before = @score()
    @make_one_double_move_each(middles)
    @make_single_moves()
    if @score() == before { return }
  }
}

// ---- Going back to earlier owners

// Gives families back to their earlier owners until that no longer helps, however little effort is
// left. So undoing any change that remains would add to the cost.
fn Search.undo_needless_changes(edit self) {
  loop {
    before = @score()
    for index, family in @families {
      for share in family.earlier {
        (from, to) = (@holders[index], share.person)
        if to == from or not family.may_go_to(to) { continue }
        cost = @cost_of_adding(from, 0 - family.workload) + @cost_of_adding(to, family.workload)
        effect = Effect { cost }.with_move(family, from, to)
        if effect.helps() { @move(index, to) }
      }
    }

    if @score() == before { return }
  }
}

// Like `undo_needless_changes`, but it also makes swaps and relays while its effort lasts.
fn Search.undo_changes_in_pairs(edit self, effort: Int) {
  @effort_left = effort
  loop {
    @undo_needless_changes()
    before = @score()
    if @effort_left > 0 { @make_one_double_move_each(@disturbed()) }
    if @score() == before { return }
  }
}
