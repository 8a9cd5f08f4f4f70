// What the center has to work with, now and in the weeks ahead, and what each unit could earn by
// it. A week is counted from today, so 0 is this one.
import time { Date }
import server/row_ids { Id }
import ./access { Allowances, Products }
import ./allowances { Allowance }
import ./fields { Accessory, Hours, Money }
import ./ledger { Limits }
import ./prices { Prices }
import ./products { Product }
import ./unit { Grade, Routing, Unit }

// No unit is held for a sale that's further off than this.
pub const weeks_ahead = 8

pub data Outlook {
  today: Date,
  goods: Map<Id<Products>, Goods>,
  free_hours: Map<Date, Hours>,  // By each week's Monday.
}

pub fn Outlook.new(limits: Limits) -> Outlook {
  (today, allowances) = (limits.today, limits.allowances.values())
  var outlook = Outlook { today, goods: Map(), free_hours: Map() }
  for id, shelved in limits.products {
    outlook.goods[id] = Goods(shelved.product, shelved.on_shelf, allowances, today)
  }

  for monday, week in limits.bench { outlook.free_hours[monday] = week.hours - week.used }
  outlook
}

pub data Goods {
  product: Product,
  prices: List<Prices>,  // In each week.
  openings: List<Opening>,
  allowances: List<Allowance>,  // The vendor's open ones, with the first to end first.
}

fn Goods.new(take product: Product, on_shelf: Size, allowances: [Allowance], today: Date) -> Goods {
  now = product.prices_on(today)
  open = allowances.filter(each => each.vendor_id == product.vendor_id and today <= each.deadline)
  Goods {
    prices: List.filled_by(weeks_ahead + 1, week => now.after(week)),
    openings: openings(product.shelf_slots, product.weekly_sales, on_shelf),
    allowances: open.sorted_by(allowance => allowance.deadline),
    product,
  }
}

// Room for some units on a shelf. Each may join it in any of these weeks.
pub data Opening { count: Size, first_week: Size, last_week: Size }

// A shelf is a queue, whose places are numbered in the order that they sell. A place opens once
// it's within `slots` of the front. It closes when its turn to sell has passed, even if it's empty,
// since a week with nothing to sell makes no more room for later. A shelf can be over its limit, if
// that was lowered, and its first sales then open nothing.
fn openings(slots: Size, weekly_sales: Size, on_shelf: Size) -> List<Opening> {
  sales = min(weekly_sales, slots)
  var found = List<Opening>(), next_place = on_shelf
  for first_week in 0..=weeks_ahead {
    opened = slots + first_week * sales
    for last_week in first_week..=weeks_ahead {
      end = if last_week == weeks_ahead { opened } else { min(opened, (last_week + 1) * sales) }
      if end <= next_place { continue }
      found.push(Opening { count: end - next_place, first_week, last_week })
      next_place = end
    }
  }

  found
}

pub fn Outlook.goods_of(self, returned: Unit) -> read Goods {
  @goods.get(returned.product_id) else panic("each unit's product was loaded")
}

pub fn Outlook.monday(self, week: Int) -> Date {
  @today.monday().plus_days(7 * week) else panic("the calendar doesn't end for centuries")
}

pub fn Outlook.hours_in(self, week: Int) -> Hours { @free_hours.get(@monday(week)) else 0 }

// Something that units compete for.
pub type Resource =
  | shelf(Id<Products>, Size)  // By its position in the product's openings.
  | bench(Size)
  | credit(Id<Allowances>)
  | accessory(Id<Products>, Accessory)

// So many slots or accessories, or hundredths of an hour or of an amount.
pub type Need = (Resource, Int)

// One way to get money for a unit. Its routing is the first step, which is all that a plan saves.
pub data Prospect {
  routing: Routing,
  needs: List<Need> = [],      // Apart from accessories, which spares.stet works out.
  is_for_shelf: Bool = false,  // Whether it ends in restocking, for which it has to be complete.
  reluctance: Int = 0,         // Of two that earn the same, the lower is preferred.

  // Only a replan sets these.
  must_gain_over: Money? = none,  // It's only worth choosing for a gain of more than this.
  puts_off: Hours? = none,        // The hours of the open repair that it would put off.
}

// A sale from the shelf, by the opening at a certain position, or else in clearance.
data Sale { price: Money, week: Size, opening: Size? }

// Returns the ways to sell a working unit that's ready in the week `ready`.
fn Goods.sales(self, grade: Grade, is_complete: Bool, ready: Size) -> List<Sale> {
  cleared = clearance_price(@prices[ready], grade)
  var sales: List<Sale> = [Sale { price: cleared, week: ready, opening: none }]
  if not is_complete { return sales }

  for at, opening in @openings {
    week = max(opening.first_week, ready)
    price = restock_price(@prices[week], grade)
    if week <= opening.last_week and price > cleared {
      sales.push(Sale { price, week, opening: at })
    }
  }

  sales
}

fn clearance_price(prices: Prices, grade: Grade) -> Money {
  if grade is :like_new { prices.clearance_like_new } else { prices.clearance_used }
}

fn restock_price(prices: Prices, grade: Grade) -> Money {
  if grade is :like_new { prices.restock_like_new } else { prices.restock_used }
}

fn Sale.needs(self, returned: Unit) -> List<Need> {
  opening = @opening else return []
  [(:shelf(returned.product_id, opening), 1)]
}

// Returns all that could be done with a unit. One of them needs nothing. `is_complete` says
// whether it has all of its accessories, or could borrow them.
pub fn Outlook.prospects(self, returned: Unit, is_complete: Bool) -> List<Prospect> {
  limit = returned.hold_limit_on(@today)
  var prospects = @prospects_with_any_hold(returned, is_complete)
  prospects.retain(prospect => not prospect.routing.holds_past(limit))
  prospects
}

fn Outlook.prospects_with_any_hold(self, returned: Unit, is_complete: Bool) -> List<Prospect> {
  goods = @goods_of(returned)
  condition = returned.condition
  var prospects = goods.vendor_returns()
  if condition.works() {
    for sale in goods.sales(condition.grade, is_complete, 0) {
      prospects.push(@selling(returned, sale))
    }

    return prospects
  }

  if condition.repair_hours is some(hours) and not condition.is_unsafe {
    as_it_is = goods.prices[0].clearance_faulty
    prospects.push(Prospect { routing: Routing { destination: :clearance, expected: as_it_is } })
    prospects.append(@repairs(returned, hours, is_complete))
  }

  prospects + [Prospect { routing: Routing { destination: :scrap, expected: 0 } }]
}

// Returns what could be done with a unit that's at the bench, once it's repaired.
pub fn Outlook.prospects_after_repair(self, returned: Unit) -> List<Prospect> {
  sales = @goods_of(returned).sales(:used, returned.condition.missing.is_empty(), 1)
  sales.map(sale => @selling(returned, sale))
}

fn Outlook.selling(self, returned: Unit, sale: Sale) -> Prospect {
  routing = if sale.opening is none {
    Routing { destination: :clearance, expected: sale.price }
  } else if sale.week == 0 {
    Routing { destination: :restock, expected: sale.price }
  } else {
    Routing { destination: :hold_for_shelf, expected: sale.price, week: @monday(sale.week) }
  }

  Prospect {
    routing,
    needs: sale.needs(returned),
    is_for_shelf: sale.opening is not none,
    reluctance: sale.week,
  }
}

// A repaired unit is expected to sell as used, from the week after its repair.
fn Outlook.repairs(self, returned: Unit, hours: Hours, is_complete: Bool) -> List<Prospect> {
  goods = @goods_of(returned)
  var prospects = List<Prospect>()
  for week in 0..weeks_ahead {
    if hours > @hours_in(week) { continue }
    destination = if week == 0 { unit.Destination.repair } else { :hold_for_bench }
    for sale in goods.sales(:used, is_complete, week + 1) {
      if sale.price <= goods.prices[0].clearance_faulty { continue }
      prospects.push(Prospect {
        routing: Routing { destination, expected: sale.price, week: @monday(week) },
        needs: sale.needs(returned) + [(:bench(week), hours.units)],
        is_for_shelf: sale.opening is not none,
        reluctance: week + sale.week,
      })
    }
  }

  prospects
}

fn Goods.vendor_returns(self) -> List<Prospect> {
  credit = @product.vendor_credit
  var prospects = List<Prospect>()
  for allowance in @allowances {
    if credit == 0 or credit > allowance.left() { continue }
    prospects.push(Prospect {
      routing: Routing { destination: :vendor, expected: credit, allowance_id: allowance.id },
      needs: [(:credit(allowance.id), credit.units)],
      reluctance: prospects.size + 1,
    })
  }

  prospects
}

// Returns how much there is of each resource, apart from accessories.
pub fn Outlook.supplies(self) -> Map<Resource, Int> {
  var supplies = Map<Resource, Int>()
  for week in 0..weeks_ahead { supplies[:bench(week)] = @hours_in(week).units }
  for id, goods in @goods {
    for at, opening in goods.openings { supplies[:shelf(id, at)] = opening.count }
    for allowance in goods.allowances { supplies[:credit(allowance.id)] = allowance.left().units }
  }

  supplies
}
