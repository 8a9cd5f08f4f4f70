// Counts one plan's routings against the center's limits. It's the only way to route a unit, so a
// mistake in the planner or the solver can make a poor plan, but not one that's over a limit.
import time { Date }
import server/row_ids { Id }
import ./access { Allowances, Products }
import ./fields { Amount, Budget, Hours, Time }
import ./unit { Routing, Unit }

pub data Credit { left: Budget, deadline: Date }

// What earlier plans have left.
pub data Limits {
  today: Date,
  bench_hours: Hours,  // This week's.
  credits: Map<Id<Allowances>, Credit>,
  shelf_room: Map<Id<Products>, Size>,
}

// Some routed units, and what they use in all. Amounts are in hundredths.
pub type Ledger {
  pub readonly limits: Limits,
  pub readonly routed: List<Unit> = [],
  hours_used: Int = 0,
  credit_used: Map<Id<Allowances>, Int> = Map(),
  slots_used: Map<Id<Products>, Int> = Map(),
}
  // Vendor returns stay within their allowance, and none is made after its deadline.
  claim every id, credit in @limits.credits { credit_claimed(@routed, id) <= credit.left.units }
  claim every sent in @routed {
    if sent.allowance_id is some(id) {
      @limits.credits.get(id) is some(credit) and @limits.today <= credit.deadline
    }
  }

  // Repairs are all for this week, and fit in its hours.
  claim hours_booked(@routed) <= @limits.bench_hours.units
  claim every sent in @routed {
    if sent.destination == :repair { sent.week == @limits.today.monday() }
  }

  // No shelf gets more than it has room for.
  claim every id: Id<Products> {
    restocked(@routed, id) <= (@limits.shelf_room.get(id) else 0)
  }

  // The running totals are right.
  claim @hours_used == hours_booked(@routed)
  claim every id: Id<Allowances> { (@credit_used.get(id) else 0) == credit_claimed(@routed, id) }
  claim every id: Id<Products> { (@slots_used.get(id) else 0) == restocked(@routed, id) }

spec fn credit_claimed(units: [Unit], id: Id<Allowances>) -> Int {
  units.sum(sent => if sent.allowance_id == id and sent.expected is some(credit) {
    credit.units
  } else {
    0
  })
}

spec fn hours_booked(units: [Unit]) -> Int {
  units.sum(sent => {
    if sent.destination == :repair and sent.condition.repair_hours is some(hours) {
      hours.units
    } else {
      0
    }
  })
}

spec fn restocked(units: [Unit], id: Id<Products>) -> Int {
  units.count(sent => sent.destination == :restock and sent.product_id == id)
}

pub fn Ledger.new(take limits: Limits) -> Ledger { Ledger { limits } }

// Returns false, and changes nothing, if the unit can't go there or there's no room for it.
pub fn Ledger.route(edit self, edit chosen: Unit, routing: Routing) -> Bool {
  claim identical(@limits, old @limits)
  claim @routed == if result { old @routed + [chosen] } else { old @routed }
  claim if result { chosen.destination == routing.destination } else { chosen == old chosen }

  match routing.destination {
    :vendor => {
      id = routing.allowance_id else panic("a vendor's routing has an allowance")
      credit = @limits.credits.get(id) else return false
      used = (@credit_used.get(id) else 0) + routing.expected.units
      if @limits.today > credit.deadline or used > credit.left.units { return false }
      if not chosen.route(routing) { return false }
      @credit_used[id] = used
    }
    :repair => {
      used = @hours_used + (chosen.condition.repair_hours else return false).units
      if routing.week != @limits.today.monday() or used > @limits.bench_hours.units { return false }
      if not chosen.route(routing) { return false }
      @hours_used = used
    }
    :restock => {
      used = (@slots_used.get(chosen.product_id) else 0) + 1
      if used > (@limits.shelf_room.get(chosen.product_id) else 0) { return false }
      if not chosen.route(routing) { return false }
      @slots_used[chosen.product_id] = used
    }
    :clearance | :scrap | :hold_for_shelf | :hold_for_bench => if not chosen.route(routing) {
      return false
    }
  }

  @routed.push(chosen)
  true
}
