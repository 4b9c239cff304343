// The three strategies that put the moves together.
part of balance

// ---- Starting afresh, for a new proposal

fn Search.improve_afresh(edit self, effort: Int) {
  @make_single_moves()
  var spread = copy self
  @make_double_moves(@everyone())
  if @meets_targets() { return }

  spread.spread_work(effort)
  spread.make_double_moves(@everyone())
  if spread.score() < @score() { self = spread }
}

// Spare work may have to pass through several regions to reach someone who has room. Aiming at the
// exact targets in fine steps spreads it that far. The usual measure then undoes the moves that
// weren't worth making.
fn Search.spread_work(edit self, effort: Int) {
  goals = copy @goals
  @aim_at(goals.map(goal => Goal { ..goal, tolerance_percent: 0 }), fine_step, effort)
  @make_single_moves()
  @aim_at(goals, usual_step, effort)
  @make_single_moves()
  if @effort_left <= 0 { @make_last_moves() }
}

// ---- Staying close to the earlier owners, for a revision

// A wider search may always add this many changes.
const handful = 5

// While any target is missed, searching the whole company again tends to find some small gain in
// many changes, which would undo the review at each revision. So this first makes single moves, and
// double moves just where the rules have forced a change. The two wider searches each have to be
// worth what they add to that.
fn Search.improve_revision(edit self, effort: Int) {
  disturbed = @disturbed()
  @make_single_moves()
  var spread = copy self
  allowance = max(2 * @score().changed, handful)
  @make_double_moves(disturbed)
  @undo_needless_changes()

  var wider = copy self
  wider.make_double_moves(@everyone())
  wider.undo_needless_changes()
  if wider.outweighs(self, allowance) { self = wider }
  if @meets_targets() { return }

  spread.spread_work(effort)
  spread.effort_left /= 2  // This answer is seldom kept.
  spread.make_double_moves(@everyone())
  spread.undo_needless_changes()
  if spread.outweighs(self, allowance) { self = spread }
}

// A better answer may add `allowance` changes to the other's, or any number if it halves the cost
// of the people whom it affects. The rest are left out, or one hopeless target could hide that
// gain.
fn Search.outweighs(self, other: Search, allowance: Int) -> Bool {
  var before: i128 = 0, after: i128 = 0
  for person, load in @loads {
    if other.loads[person] == load { continue }
    before += other.cost_of(person)
    after += @cost_of(person)
  }

  is_modest = @score().changed - other.score().changed <= allowance
  @score() < other.score() and (is_modest or 2 * after <= before)
}

// ---- Borrowing from a new proposal, for a revision that would miss a target

// `afresh` is a new proposal's answer. If that meets every target, this meets them too, with few
// changes. It tries both copying all of it and copying as little as it can, and keeps the better.
fn Search.borrow_from(edit self, afresh: [Size], effort: Int) {
  proved require @may_copy(afresh)
  claim identical(@families, old @families)

  // Borrowing comes on top of two whole searches, so it gets half the effort of one. Half of that
  // is for copying, and the rest is split between tidying up the two answers.
  copying_effort = effort / 4
  tidying_effort = copying_effort / 2

  var whole = copy self
  whole.copy_from(afresh, _ => true)
  if not whole.meets_targets() { return }
  whole.undo_changes_in_pairs(tidying_effort)

  @copy_until_met(afresh, copying_effort)
  @undo_changes_in_pairs(tidying_effort)
  if whole.score() < @score() { self = whole }
}

spec fn Search.may_copy(self, afresh: [Size]) -> Bool {
  afresh.size == @families.size and every index, to in afresh { @families[index].allows(to) }
}

// Gives the chosen people just the families that they have in `afresh`.
fn Search.copy_from(edit self, afresh: [Size], is_chosen: fn(Size) -> Bool) {
  proved require @may_copy(afresh)

  for index, to in afresh {
    if is_chosen(@holders[index]) or is_chosen(to) { @move(index, to) }
  }
}

// Copies what `afresh` gives to those who miss their targets. That may put others off theirs, who
// are copied in turn unless a search can mend it. Whoever has been copied stays as in `afresh`,
// which meets every target, so this ends.
fn Search.copy_until_met(edit self, afresh: [Size], effort: Int) {
  proved require @may_copy(afresh)
  claim identical(@families, old @families)

  @effort_left = effort
  while not @meets_targets() {
    misses = @everyone().map(person => @cost_of(person) > 0)
    @copy_from(afresh, person => misses[person])
    if @meets_targets() or @effort_left <= 0 { continue }

    var mended = copy self
    mended.make_single_moves()
    mended.make_double_moves(mended.disturbed())
    @effort_left = mended.effort_left
    if mended.meets_targets() { self = mended }
  }
}
