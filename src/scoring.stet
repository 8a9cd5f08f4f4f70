// What a prospect is worth to the solver, which compares whole numbers of points. Money counts for
// most, then a replan's moves, and last the ties between prospects that earn the same.
import ./fields { Money }
import ./outlook { Prospect }

// A prospect gets from 1 to this many points for breaking ties. Scrap gets none, so it loses them.
const max_tie_points = 99

// A plan weighs no moves, so its cent only has to outweigh one unit's ties.
pub const plan_points_per_cent = max_tie_points + 1

// A replan mustn't move a unit for ties, however many it would win. So for up to 10,000 units, a
// move outweighs all of their ties, and a cent all of their moves.
const points_per_move = 10_000 * plan_points_per_cent
pub const replan_points_per_cent = 10_000 * points_per_move

// `resource_count` is how many resources it uses, including accessories.
pub fn score(prospect: Prospect, resource_count: Size, points_per_cent: Int) -> Int {
  earned = points_per_cent * prospect.routing.expected.units + tie_points(prospect, resource_count)
  earned - (prospect.must_gain_over.map(amount => just_over(amount, points_per_cent)) else 0)
}

fn tie_points(prospect: Prospect, resource_count: Size) -> Int {
  if prospect.routing.destination is :scrap { return 0 }
  max(max_tie_points - prospect.reluctance - resource_count, 1)
}

// Returns a penalty that only a gain of more than this amount makes up for.
fn just_over(amount: Money, points_per_cent: Int) -> Int {
  points_per_cent * amount.units + points_per_move
}
