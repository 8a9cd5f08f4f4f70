// A slow model of the center, and the steps that keep it up to date. Each step calls the server and
// checks its reply. The tallies come from those replies, and from none of the server's own code.
import json { Json }
import random
import time { Date }
import ../fields { Accessories, Accessory, Amount, Hours, Money, Time }
import ../prices { Percent, Prices }
import ../sample { Listing }
import ../scene { manager, new_allowance, new_product, new_unit, recover, regrade, set_bench }
import ../unit { Condition, Reason }

pub data Found is Json { grade: Text, missing: List<Text>, repair_hours: Time? }

// A unit, as the server shows it.
pub data Seen is Json {
  id: Int,
  product_id: Int,
  reason: Text,
  received_on: Date,
  condition: Found,
  lent: List<Text>,
  stage: Text,
  destination: Text?,
  expected: Amount?,
  allowance_id: Int?,
  week: Date?,
  started_on: Date?,
  hold_limit: Date?,
  shipped_on: Date?,
}

pub fn Seen.has_left(self) -> Bool { @stage is "shipped" | "settled" }
pub fn Seen.is_held(self) -> Bool { @destination is some("hold_for_shelf" | "hold_for_bench") }
pub fn Seen.is_on_shelf(self) -> Bool { @stage == "routed" and @destination == "restock" }

pub data Loan is Json { accessory: Text, donor_id: Int, recipient_id: Int }

// What the managers last entered.
pub data Goods {
  vendor_id: Int,
  accessories: Accessories,
  credit: Amount,
  slots: Int,
  prices: Prices,
  priced_on: Date,
}

// Returns what one of the entered prices will be, some weeks from today.
pub fn Goods.price(self, entered: Amount, weeks_ahead: Int = 0) -> Amount {
  var cents = entered.units
  for _ in 0..time.days_between(@priced_on, today()) / 7 + weeks_ahead {
    cents -= (cents * @prices.weekly_drop_percent.units).ceil_div(10_000)
  }

  Amount.units(cents)
}

// An allowance, likewise.
pub data Grant { vendor_id: Int, amount: Amount, deadline: Date }

pub data Tallies {
  goods: Map<Int, Goods> = Map(),
  grants: Map<Int, Grant> = Map(),
  hours: Map<Date, Time> = Map(),
  ever_unsafe: Set<Int> = Set(),
  finished_hours: Map<Date, Time> = Map(),
  traded: Set<(Int, Text)> = Set(),  // Each unit's accessories that it has lent or borrowed.
  loans: List<Loan> = [],
  recalled: Set<Int> = Set(),
  to_replace: Set<(Int, Text)> = Set(),  // What each unit still has from an unsafe donor.
  started: Map<Int, Date> = Map(),
  hold_limits: Map<Int, Date> = Map(),
  first_expected: Map<Int, Amount> = Map(),
  recovered: Map<Int, Amount> = Map(),
  corrected_to: Map<Int, Int> = Map(),
  moves: Int = 0,
}

pub fn all_units() -> List<Seen> {
  json.decode<List<Seen>>(manager().get("/units?limit=200").json_at("items"))
}

pub fn days_after(date: Date, days: Int) -> Date {
  date.plus_days(days) else panic("that's a date")
}

pub fn claimed(units: [Seen], allowance_id: Int) -> Amount {
  units
    .filter(each => each.allowance_id == allowance_id)
    .sum(each => each.expected else panic("it's routed"))
}

pub fn on_shelf(units: [Seen], product_id: Int) -> Int {
  units.count(each => each.product_id == product_id and each.is_on_shelf())
}

pub fn Tallies.booked(self, units: [Seen], week: Date) -> Time {
  at_bench = units.filter(each => each.destination == "repair" and each.week == week)
  (@finished_hours.get(week) else 0)
    + at_bench.sum(each => each.condition.repair_hours else panic("it's faulty"))
}

// Whether that accessory was taken from it or recalled, and it hasn't been given another since.
pub fn Tallies.is_gone(self, id: Int, name: Text) -> Bool {
  latest = @loans.last_where(
    loan => loan.accessory == name and (loan.donor_id == id or loan.recipient_id == id)
  )
  latest?.donor_id == id or @to_replace.has((id, name))
}

pub fn Tallies.has_borrowed(self, seen: Seen) -> Bool {
  @loans.any(loan => loan.recipient_id == seen.id)
}

pub fn today() -> Date { time.date(Clock.now()) }

// ## The floor's steps

fn Tallies.leave_bench(edit self, before: Seen) {
  if before.destination == "repair"
      and before.week is some(week)
      and before.condition.repair_hours is some(hours) {
    @finished_hours.get_or_insert(week, 0) += hours
  }
}

pub fn Tallies.receive(edit self, product_id: Int, found: Condition, reason: Reason) {
  id = new_unit(product_id, found, reason)
  if found.is_unsafe { @ever_unsafe.add(id) }
}

pub fn Tallies.inspect(edit self, before: Seen, found: Condition, units: [Seen]) {
  reply = regrade(before.id, found)
  was_sold = before.has_left() and before.destination is some("restock" | "clearance")
  is_refused = was_sold or (before.has_left() and not found.is_unsafe)
  expect reply.status() == if is_refused { 409 } else { 200 }
  if is_refused { return }

  after = json.decode<Seen>(reply.body)
  if before.has_left() {
    expect after == before
  } else {
    expect found.missing.all(name => after.condition.missing.has(name))
    expect after.condition.missing.all(
      name => found.missing.has(name) or before.lent.has(name) or @to_replace.has((before.id, name))
    )
  }

  @leave_bench(before)
  if before.destination == "repair" { _ = @hold_limits.swap_remove(before.id) }
  if after.destination is none { _ = @started.swap_remove(before.id) }
  in_box = @goods[before.product_id].accessories.filter(name => not found.missing.has(name))
  if not in_box.any(name => @to_replace.has((before.id, name))) {
    _ = @recalled.swap_remove(before.id)
  }

  if not found.is_unsafe or @ever_unsafe.has(before.id) { return }

  @ever_unsafe.add(before.id)
  for recipient in units {
    loans = @loans.filter(loan => loan.donor_id == before.id and loan.recipient_id == recipient.id)
    if loans.is_empty() or recipient.has_left() { continue }
    @leave_bench(recipient)
    _ = @started.swap_remove(recipient.id)
    @recalled.add(recipient.id)
    @to_replace.extend(loans.map(loan => (recipient.id, copy loan.accessory)))
  }
}

pub fn Tallies.correct(
  edit self,
  seen: Seen,
  product_id: Int,
  missing: Accessories,
  units: [Seen],
) {
  reply = scene.correct(seen.id, product_id, missing)
  accessories = @goods[product_id].accessories
  var expected = copy units
  if missing.any(name => not accessories.has(name)) {
    expect reply.status() == 400
  } else if seen.has_left() {
    expect scene.is_conflict(reply, "has_left")
  } else if seen.product_id == product_id {
    expect scene.is_conflict(reply, "same_product")
  } else {
    expect reply.status() == 200
    gone = accessories.filter(name => @is_gone(seen.id, name) and not missing.has(name))
    edit after = expected[seen.id - 1]
    (after.product_id, after.condition.missing) = (product_id, (missing + gone).sorted())
    @take_routing(edit after)
    _ = @first_expected.swap_remove(seen.id)
    @corrected_to[seen.id] = product_id

    for name in @goods[seen.product_id].accessories.filter(each => not accessories.has(each)) {
      for edit other in expected { @void_loan(edit other, name, seen.id) }
    }
  }

  expect all_units() == expected
}

fn Tallies.take_routing(edit self, edit seen: Seen) {
  if @started.swap_remove(seen.id) is not none { @leave_bench(seen) }
  seen.stage = if @recalled.has(seen.id) { "recalled" } else { "waiting" }
  (seen.destination, seen.expected, seen.allowance_id) = (none, none, none)
  (seen.week, seen.started_on) = (none, none)
}

// Takes an accessory from a unit that's still here, if it counts on that donor for it.
fn Tallies.void_loan(edit self, edit seen: Seen, name: Accessory, donor_id: Int) {
  latest = @loans.last_where(loan => loan.accessory == name and loan.recipient_id == seen.id)
  if latest?.donor_id != donor_id or seen.has_left() or seen.condition.missing.has(name) { return }
  if not @goods[seen.product_id].accessories.has(name) { return }
  seen.condition.missing.push(name)
  seen.condition.missing.sort()
  @take_routing(edit seen)
}

pub fn Tallies.start(edit self, seen: Seen, place: Str) {
  reply = scene.start_work(seen.id, place)
  is_late = if seen.allowance_id is some(id) {
    @grants[id].deadline < today()
  } else {
    seen.week != today().monday()
  }

  if seen.has_left() {
    expect scene.is_conflict(reply, "has_left")
  } else if seen.destination != place {
    expect scene.is_conflict(reply, "wrong_destination")
  } else if is_late and not @started.has(seen.id) {
    expect scene.is_conflict(reply, "too_late")
  } else {
    expect reply.status() == 200
    _ = @started.get_or_insert(seen.id, today())
  }
}

pub fn Tallies.ship(self, seen: Seen) {
  may_ship =
    seen.stage == "routed" and seen.allowance_id is some(id) and today() <= @grants[id].deadline
  expect manager().post("/units/{seen.id}/shipment", "").status()
    == if may_ship { 200 } else { 409 }
}

pub fn Tallies.settle(edit self, seen: Seen, amount: Money) {
  is_ready = seen.has_left() or seen.destination is some("restock" | "clearance" | "scrap")
  expect recover(seen.id, amount).status() == if is_ready { 200 } else { 409 }
  if is_ready { @recovered[seen.id] = amount }
}

pub fn Tallies.withdraw(edit self, seen: Seen) {
  if seen.stage == "routed" and @started.swap_remove(seen.id) is not none { @leave_bench(seen) }
  expect manager().delete("/units/{seen.id}/routing").status()
    == if seen.stage == "routed" { 200 } else { 409 }
}

// ## The managers' steps

// Returns its id.
pub fn Tallies.add_product(edit self, vendor_id: Int, listing: Listing) -> Int {
  id = new_product(vendor_id, listing)
  @goods[id] = Goods {
    vendor_id,
    accessories: listing.accessories,
    credit: listing.vendor_credit,
    slots: listing.shelf_slots,
    prices: listing.prices,
    priced_on: today(),
  }

  id
}

pub fn Tallies.add_allowance(edit self, edit rng: random.Rng) {
  (vendor_id, amount, deadline) =
    (rng.between(1, 2), Amount(20 * rng.between(2, 7)), days_after(today(), rng.below(9)))
  @grants[new_allowance(vendor_id, amount, "{deadline}")] = Grant { vendor_id, amount, deadline }
}

// The new terms are near what's used and near today, where a slip would show.
fn Tallies.change_allowance(edit self, edit rng: random.Rng, units: [Seen]) {
  id = rng.choice(@grants.keys().last_items(3)) else return
  used = claimed(units, id)
  margins: List<Amount> = [-0.01, 0, 49.99, 50, 100]
  amount = max(used + margins[rng.below(margins.size)], 0)
  deadline = days_after(today(), rng.between(-2, 5))
  fits = amount >= used
    and not units.any(
      each => each.allowance_id == id and each.shipped_on is some(shipped) and shipped > deadline
    )

  body = json.object().put("amount", amount).put("deadline", deadline).finish()
  expect manager().patch("/allowances/{id}", body).status() == if fits { 200 } else { 409 }
  if fits { @grants[id] = Grant { ..@grants[id], amount, deadline } }
}

pub fn Tallies.set_hours(edit self, week: Date, hours: Hours, units: [Seen]) {
  fits = hours >= @booked(units, week)
  expect set_bench("{week}", hours).status() == if fits { 200 } else { 409 }
  if fits { @hours[week] = hours }
}

fn Tallies.change_product(edit self, edit rng: random.Rng) {
  id = rng.between(1, @goods.size)
  edit goods = @goods[id]
  (goods.credit, goods.slots) = (Amount(25 * rng.below(4)), rng.below(4))
  body = json.object()
    .put("vendor_credit", goods.credit)
    .put("shelf_slots", goods.slots)
    .put("weekly_sales", rng.below(3))
  expect manager().patch("/products/{id}", body.finish()).status() == 200
}

// They're in no order, so clearance may pay more than the shelf.
fn Tallies.set_prices(edit self, edit rng: random.Rng) {
  id = rng.between(1, @goods.size)
  drops: List<Percent> = [0, 2.5, 10, 33.33]
  prices = Prices {
    restock_like_new: Amount.units(rng.below(15_000)),
    restock_used: Amount.units(rng.below(12_000)),
    clearance_like_new: Amount.units(rng.below(6_000)),
    clearance_used: Amount.units(rng.below(5_000)),
    clearance_faulty: Amount.units(rng.below(2_000)),
    weekly_drop_percent: drops[rng.below(drops.size)],
  }

  @enter_prices(id, prices)
}

pub fn Tallies.enter_prices(edit self, id: Int, prices: Prices) {
  expect manager().put("/products/{id}/prices", json.encode(prices)).status() == 200
  @goods[id] = Goods { ..@goods[id], prices, priced_on: today() }
}

// None of these may change a unit.
pub fn Tallies.change_terms(edit self, edit rng: random.Rng, units: [Seen]) {
  match rng.below(6) {
    0 => @add_allowance(edit rng)
    1 => @change_allowance(edit rng, units)
    2 => @set_hours(today().monday(), Time(rng.below(5)), units)
    3 => @set_hours(days_after(today().monday(), 7 * rng.between(1, 2)), Time(rng.below(5)), units)
    4 => @set_prices(edit rng)
    else => @change_product(edit rng)
  }

  expect all_units() == units
}
