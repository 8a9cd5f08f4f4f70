// Counts one plan's routings against the center's limits. It's the only way to route a unit, so a
// mistake in the planner or the solver can make a poor plan, but not one that's over a limit.
import time { Date }
import server/row_ids { Id }
import ./access { Allowances, Products }
import ./allowances { Allowance }
import ./bench { BenchWeek }
import ./fields { Accessory, Money, Time }
import ./products { Shelved }
import ./unit { Routing, Unit }

// Each limit as it's stored, with what earlier plans have used of it. The ledger works from these,
// and not from the solver's figures for what's left.
pub data Limits {
  today: Date,
  products: Map<Id<Products>, Shelved>,
  allowances: Map<Id<Allowances>, Allowance>,
  bench: Map<Date, BenchWeek>,  // By each week's Monday.
}

// Returns the limits as they'd be if these routings were withdrawn.
pub fn Limits.without(self, routed: [Unit]) -> Limits {
  require routed.all(each => each.destination != :repair or each.week == @today.monday())

  // It frees just what they had reserved.
  claim result.today == @today and identical(result.products, @products)
  claim every id: Id<Allowances> {
    if result.allowances.get(id) is some(freed) {
      @allowances.get(id) is some(before)
        and freed == Allowance { ..before, used: freed.used }
        and freed.used.units == before.used.units - credit_claimed(routed, id)
    }
  }

  claim if result.bench.get(@today.monday()) is some(freed) {
    @bench.get(@today.monday()) is some(before)
      and freed.hours == before.hours
      and freed.used.units == before.used.units - hours_booked(routed)
  }

  var freed = copy self
  for each in routed {
    if each.allowance_id is some(id) and each.expected is some(credit) {
      freed.allowances[id].used -= credit
    }

    if each.destination == :repair and each.condition.repair_hours is some(hours) {
      freed.bench[@today.monday()].used -= hours
    }
  }

  freed
}

// Returns what would be left of this week's hours, once these units' repairs were booked.
pub fn Limits.hours_left(self, routed: [Unit]) -> Time {
  claim if @bench.get(@today.monday()) is some(week) {
    result.units == week.hours.units - week.used.units - hours_booked(routed)
  }

  week = @bench.get(@today.monday()) else return 0
  var left: Time = week.hours - week.used
  for each in routed {
    if each.destination == :repair and each.condition.repair_hours is some(hours) { left -= hours }
  }

  left
}

// The units of one plan, and what their routings use in all. Amounts are in hundredths.
pub type Ledger {
  pub readonly limits: Limits,
  pub readonly units: List<Unit>,
  hours_used: Int = 0,
  credit_used: Map<Id<Allowances>, Int> = Map(),
  slots_used: Map<Id<Products>, Int> = Map(),
}
  claim @limits.returns_fit(@units)
  claim @limits.repairs_fit(@units)
  claim @limits.restocks_fit(@units)

  // The running totals are right.
  claim @hours_used == hours_booked(@units)
  claim every id: Id<Allowances> { (@credit_used.get(id) else 0) == credit_claimed(@units, id) }
  claim every id: Id<Products> { (@slots_used.get(id) else 0) == restocked(@units, id) }

  claim every method { identical(@limits, old @limits) }
  claim every method { are_same_goods(old @units, @units) }

// ## The rules

// Each return is on its allowance's terms, and with the earlier ones they fit in its amount.
pub spec fn Limits.returns_fit(self, units: [Unit]) -> Bool {
  (every sent in units {
    if sent.allowance_id is some(id) {
      sent.expected is some(credit) and @is_on_terms(sent.product_id, id, credit)
    }
  }) and every id: Id<Allowances> { @has_credit(id, credit_claimed(units, id)) }
}

// Repairs are all for this week, and with the earlier ones they fit in its hours.
pub spec fn Limits.repairs_fit(self, units: [Unit]) -> Bool {
  (every sent in units {
    if sent.destination == :repair { sent.week == @today.monday() }
  }) and @has_hours(hours_booked(units))
}

// Whether this week could take that unit's repair too.
pub spec fn Limits.has_hours_for(self, extra: Unit, units: [Unit]) -> Bool {
  extra.condition.repair_hours is some(hours) and @has_hours(hours_booked(units) + hours.units)
}

// No unit joins a shelf that would then hold more than its size.
pub spec fn Limits.restocks_fit(self, units: [Unit]) -> Bool {
  every id: Id<Products> { @has_slots(id, restocked(units, id)) }
}

// The allowance is open and is from the product's vendor, and the amount is the product's credit.
spec fn Limits.is_on_terms(
  self,
  product_id: Id<Products>,
  id: Id<Allowances>,
  credit: Money,
) -> Bool {
  @products.get(product_id) is some(shelved)
    and @allowances.get(id) is some(allowance)
    and allowance.vendor_id == shelved.product.vendor_id
    and credit == shelved.product.vendor_credit
    and @today <= allowance.deadline
}

spec fn Limits.has_credit(self, id: Id<Allowances>, more: Int) -> Bool {
  more == 0
    or (@allowances.get(id) is some(allowance)
      and allowance.used.units + more <= allowance.amount.units)
}

spec fn Limits.has_hours(self, more: Int) -> Bool {
  more == 0
    or (@bench.get(@today.monday()) is some(week) and week.used.units + more <= week.hours.units)
}

spec fn Limits.has_slots(self, id: Id<Products>, more: Int) -> Bool {
  more == 0
    or (@products.get(id) is some(shelved)
      and shelved.on_shelf + more <= shelved.product.shelf_slots)
}

// No unit is added, dropped, moved or regraded, and no accessory is made or lost.
pub spec fn are_same_goods(before: [Unit], after: [Unit]) -> Bool {
  after.size == before.size
    and (every at in 0..before.size { is_same_unit(before[at], after[at]) })
    and every id: Id<Products> {
      every name: Accessory { lacking(after, id, name) == lacking(before, id, name) }
    }
}

spec fn is_same_unit(before: Unit, after: Unit) -> Bool {
  after.id == before.id
    and after.product_id == before.product_id
    and after.condition.grade == before.condition.grade
    and after.condition.is_unsafe == before.condition.is_unsafe
    and after.condition.repair_hours == before.condition.repair_hours
}

spec fn lacking(units: [Unit], id: Id<Products>, name: Accessory) -> Int {
  units.count(each => each.product_id == id and each.condition.missing.has(name))
}

spec fn credit_claimed(units: [Unit], id: Id<Allowances>) -> Int {
  units.sum(sent => if sent.allowance_id == id and sent.expected is some(credit) {
    credit.units
  } else {
    0
  })
}

spec fn hours_booked(units: [Unit]) -> Int {
  units.sum(sent => {
    if sent.destination == :repair and sent.condition.repair_hours is some(hours) {
      hours.units
    } else {
      0
    }
  })
}

spec fn restocked(units: [Unit], id: Id<Products>) -> Int {
  units.count(sent => sent.destination == :restock and sent.product_id == id)
}

// Whether those rules would still hold with one more routing.
spec fn Ledger.has_room(self, chosen: Unit, routing: Routing) -> Bool {
  match routing.destination {
    :vendor => routing.allowance_id is some(id)
      and @limits.is_on_terms(chosen.product_id, id, routing.expected)
      and @limits.has_credit(id, credit_claimed(@units, id) + routing.expected.units)
    :repair => routing.week == @limits.today.monday()
      and chosen.condition.repair_hours is some(hours)
      and @limits.has_hours(hours_booked(@units) + hours.units)
    :restock => @limits.has_slots(chosen.product_id, restocked(@units, chosen.product_id) + 1)
    :hold_for_shelf | :hold_for_bench => not routing.holds_past(chosen.hold_limit_on(@limits.today))
    :clearance | :scrap => true
  }
}

// ## Routing

// What the units have reserved would be counted in the limits already, so they mustn't have any.
pub fn Ledger.new(take limits: Limits, take units: List<Unit>) -> Ledger {
  require units.all(each => each.destination is not some(:vendor | :repair | :restock))

  Ledger { limits, units }
}

// Routes the unit at this position. Returns false, and changes nothing, if it can't go there or
// there's no room for it.
pub fn Ledger.route(edit self, at: Size, routing: Routing) -> Bool {
  require at < @units.size

  // It refuses nothing else.
  claim result
    == ((old @units)[at].is_undecided()
      and (old @units)[at].condition.may_go_to(routing.destination)
      and (old self).has_room((old @units)[at], routing))
  claim if result { @units[at].routing() == routing } else { @units == old @units }
  claim every other in 0..@units.size { other == at or @units[other] == (old @units)[other] }

  edit chosen = @units[at]
  match routing.destination {
    :vendor => {
      id = routing.allowance_id else panic("a vendor's routing has an allowance")
      allowance = @limits.allowances.get(id) else return false
      product = (@limits.products.get(chosen.product_id) else return false).product
      if allowance.vendor_id != product.vendor_id or @limits.today > allowance.deadline {
        return false
      }

      if routing.expected != product.vendor_credit { return false }

      used = (@credit_used.get(id) else 0) + routing.expected.units
      if used > 0 and allowance.used.units + used > allowance.amount.units { return false }
      if not chosen.route(routing, @limits.today) { return false }
      @credit_used[id] = used
    }
    :repair => {
      monday = @limits.today.monday()
      week = @limits.bench.get(monday) else return false
      used = @hours_used + (chosen.condition.repair_hours else return false).units
      if routing.week != monday or week.used.units + used > week.hours.units { return false }
      if not chosen.route(routing, @limits.today) { return false }
      @hours_used = used
    }
    :restock => {
      shelved = @limits.products.get(chosen.product_id) else return false
      used = (@slots_used.get(chosen.product_id) else 0) + 1
      if shelved.on_shelf + used > shelved.product.shelf_slots { return false }
      if not chosen.route(routing, @limits.today) { return false }
      @slots_used[chosen.product_id] = used
    }
    :clearance | :scrap | :hold_for_shelf | :hold_for_bench => {
      if not chosen.route(routing, @limits.today) { return false }
    }
  }

  true
}

// Moves an accessory between the units at these positions. Returns false if it can't.
pub fn Ledger.lend(edit self, name: Accessory, from: Size, to: Size) -> Bool {
  require from < @units.size and to < @units.size and from != to
  claim result == (old @units)[from].can_lend(name, (old @units)[to])
  claim every at in 0..@units.size { @units[at].destination == (old @units)[at].destination }

  @units.edit_two(from, to, (donor, recipient) => donor.lend(name, edit recipient))
}
