// What a missed target costs, and what a move is worth.
part of balance

// A miss is counted in parts of a unit of work, so that no tolerance or step is rounded, however
// small the target. The finest step is half a percent.
const parts_per_unit = 200

// The steps in which a miss is shared, in parts for each unit of the target. See `Goal.cost`.
const usual_step = 10  // 5%
const fine_step = 1    // 0.5%

// What a whole unit of work costs in the first step, where each part costs 2.
const unit_cost = 2 * parts_per_unit

// How far this workload is beyond the tolerance, in parts. It's at most 0 if it meets the target.
fn Goal.miss(self, load: Int) -> Int {
  parts_per_unit * (load - @target).abs() - parts_per_unit / 100 * @target * @tolerance_percent
}

// More than the last part of a miss can cost at any target but 0, even with all of a company's
// work.
const steepest = 1 << 45

// How bad it is to have this workload. Each part of the miss costs 2 in the first step beyond the
// tolerance, 4 in the next, and so on. So if the targets can't all be met, a large miss is shared
// out, but nothing is moved just to even out small ones. A target of 0 has steps of nothing, so its
// miss is worse than any other.
fn Goal.cost(self, load: Int, step: Int) -> i128 {
  miss = @miss(load)
  if miss <= 0 { return 0 }
  if @target == 0 { return i128(miss) * i128(steepest + miss) }
  step_size = step * @target
  whole_steps = miss / step_size
  cost = i128(whole_steps + 1) * i128(2 * miss - step_size * whole_steps)

  // Where a step is several units, a tolerance or a step that ends partway through one would let
  // many moves each save a trifle. So it's rounded up to what a whole unit costs in the first step.
  // That's slow in an i128, and makes no odds to a cost that needs one.
  if step == usual_step and @target >= 100 and u64.of(cost) is some(small) {
    return i128((small - 1) / unit_cost + 1) * unit_cost
  }

  cost
}

// What some moves would add to the cost, to the number of accounts that aren't with their earlier
// owner, and to the number that aren't with their present one. Less is better.
data Effect { cost: i128 = 0, changed: Int = 0, moved: Int = 0 }
Effect is Ordered

// Adds the accounts that a family's move would change and move, but not its cost.
fn Effect.with_move(self, family: Family, from: Size, to: Size) -> Effect {
  Effect {
    cost: @cost,
    changed: @changed + family.kept_with(from) - family.kept_with(to),
    moved: @moved + family.moved_with(to) - family.moved_with(from),
  }
}

fn Effect.helps(self) -> Bool { self < Effect {} }

// The cost that's saved for each account changed.
fn Effect.worth(self) -> F64 {
  if @changed <= 0 { F64.infinity() } else { F64(0 - @cost) / F64(@changed) }
}
