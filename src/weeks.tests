// Works a center at random for some weeks, and checks NOTES.md's rules after every step. It keeps
// its own tallies from the server's replies, and calls none of the code that keeps those rules.
import json { Json }
import keys
import random
import time { Date }
import server/scenarios { day }
import ./fields { Accessories, Amount, Hours, Money, Time }
import ./sample { Listing }
import ./scene {
  manager, new_allowance, new_product, new_unit, new_vendor, recover, regrade, run_plan, set_bench,
  skip, with_server,
}
import ./unit { Condition, Grade }

with scenarios
with Keys, keys.KeyChecks = scene.fake_keys()

data Found is Json { grade: Text, missing: List<Text>, repair_hours: Time? }

data Seen is Json {
  id: Int,
  product_id: Int,
  condition: Found,
  lent: List<Text>,
  stage: Text,
  destination: Text?,
  expected: Amount?,
  allowance_id: Int?,
  week: Date?,
  shipped_on: Date?,
}

fn Seen.has_left(self) -> Bool { @stage is "shipped" | "settled" }
fn Seen.is_on_shelf(self) -> Bool { @stage == "routed" and @destination == "restock" }

data Loan is Json { accessory: Text, donor_id: Int, recipient_id: Int }

// What the managers last entered.
data Goods { vendor_id: Int, credit: Amount = 50, slots: Int = 2 }
data Grant { vendor_id: Int, amount: Amount, deadline: Date }

type Tallies {
  goods: Map<Int, Goods> = Map(),
  grants: Map<Int, Grant> = Map(),
  hours: Map<Date, Time> = Map(),
  ever_unsafe: Set<Int> = Set(),
  finished_hours: Map<Date, Time> = Map(),
  traded: Set<(Int, Text)> = Set(),  // Each unit's accessories that it has lent or borrowed.
  loans: List<Loan> = [],
  recalled: Set<Int> = Set(),
  recovered: Map<Int, Amount> = Map(),
}

fn all_units() -> List<Seen> {
  json.decode<List<Seen>>(manager().get("/units?limit=200").json_at("items"))
}

fn days_after(date: Date, days: Int) -> Date { date.plus_days(days) else panic("that's a date") }

fn claimed(units: [Seen], allowance_id: Int) -> Amount {
  units
    .filter(each => each.allowance_id == allowance_id)
    .sum(each => each.expected else panic("it's routed"))
}

fn on_shelf(units: [Seen], product_id: Int) -> Int {
  units.count(each => each.product_id == product_id and each.is_on_shelf())
}

fn Tallies.booked(self, units: [Seen], week: Date) -> Time {
  at_bench = units.filter(each => each.destination == "repair" and each.week == week)
  (@finished_hours.get(week) else 0)
    + at_bench.sum(each => each.condition.repair_hours else panic("it's faulty"))
}

fn today() -> Date { time.date(Clock.now()) }

fn random_condition(edit rng: random.Rng) -> Condition {
  grade = Grade.all[rng.below(4)]
  names: Accessories = ["cable", "charger"]
  Condition {
    grade,
    is_unsafe: rng.chance(0.15),
    missing: names.filter(_ => rng.chance(0.3)),
    repair_hours: if grade is :faulty { Time(1 + rng.below(2)) } else { none },
  }
}

// ## Plans

fn Tallies.is_to_decide(self, seen: Seen) -> Bool {
  if seen.stage != "routed" { return seen.stage == "waiting" }
  if seen.allowance_id is some(id) { return @grants[id].deadline < today() }
  if seen.destination == "repair" { return seen.week != today().monday() }
  seen.destination is some("hold_for_shelf" | "hold_for_bench")
}

fn Tallies.plan(edit self, before: [Seen]) {
  loans = json.decode<List<Loan>>(run_plan().json_at("borrowings"))
  after = all_units()
  for loan in loans {
    (donor, recipient) = (after[loan.donor_id - 1], after[loan.recipient_id - 1])
    expect donor.destination == "scrap" and donor.product_id == recipient.product_id
    expect not @ever_unsafe.has(donor.id) and not @traded.has((donor.id, loan.accessory))
    expect not before[donor.id - 1].condition.missing.has(loan.accessory)
    expect donor.condition.missing.has(loan.accessory) and recipient.condition.missing.is_empty()
    @traded.extend([(donor.id, copy loan.accessory), (recipient.id, copy loan.accessory)])
  }

  @loans.extend(loans)
  expect after.sum(each => each.condition.missing.size)
    == before.sum(each => each.condition.missing.size)
  for at, each in after {
    expect each.stage != "waiting"
    if @is_to_decide(before[at]) {
      @check_routing(each, after)
    } else {
      expect each == Seen { ..copy before[at], condition: each.condition, lent: each.lent }
    }
  }
}

// Checks a routing that a plan has just made.
fn Tallies.check_routing(self, seen: Seen, units: [Seen]) {
  goods = @goods[seen.product_id]
  if seen.allowance_id is some(id) {
    expect @grants[id].vendor_id == goods.vendor_id and today() <= @grants[id].deadline
    expect seen.expected == goods.credit
  }

  if seen.destination == "repair" { expect seen.week == today().monday() }
  if seen.is_on_shelf() { expect on_shelf(units, seen.product_id) <= goods.slots }

  // A plan that thought less was left of an allowance would pass over a better return.
  if seen.lent.is_empty() and seen.expected is some(expected) and expected < goods.credit {
    for id, grant in @grants {
      if grant.vendor_id != goods.vendor_id or grant.deadline < today() { continue }
      expect claimed(units, id) + goods.credit > grant.amount
    }
  }
}

// ## The floor's steps

fn Tallies.leave_bench(edit self, before: Seen) {
  if before.destination == "repair"
      and before.week is some(week)
      and before.condition.repair_hours is some(hours) {
    @finished_hours.get_or_insert(week, 0) += hours
  }
}

fn Tallies.receive(edit self, edit rng: random.Rng) {
  found = random_condition(edit rng)
  id = new_unit(rng.between(1, @goods.size), found)
  if found.is_unsafe { @ever_unsafe.add(id) }
}

fn Tallies.inspect(edit self, before: Seen, found: Condition, units: [Seen]) {
  reply = regrade(before.id, found)
  expect reply.status() == if before.has_left() { 409 } else { 200 }
  if reply.status() != 200 { return }

  missing = json.decode<List<Text>>(reply.json_at("condition.missing"))
  expect found.missing.all(name => missing.has(name))
  @leave_bench(before)
  _ = @recalled.swap_remove(before.id)
  if not found.is_unsafe or @ever_unsafe.has(before.id) { return }

  @ever_unsafe.add(before.id)
  for recipient in units {
    has_borrowed =
      @loans.any(loan => loan.donor_id == before.id and loan.recipient_id == recipient.id)
    if has_borrowed and not recipient.has_left() {
      @leave_bench(recipient)
      @recalled.add(recipient.id)
    }
  }
}

fn Tallies.ship(self, seen: Seen) {
  may_ship =
    seen.stage == "routed" and seen.allowance_id is some(id) and today() <= @grants[id].deadline
  expect manager().post("/units/{seen.id}/shipment", "").status()
    == if may_ship { 200 } else { 409 }
}

fn Tallies.settle(edit self, seen: Seen, amount: Money) {
  is_ready = seen.has_left() or seen.destination is some("restock" | "clearance" | "scrap")
  expect recover(seen.id, amount).status() == if is_ready { 200 } else { 409 }
  if is_ready { @recovered[seen.id] = amount }
}

fn withdraw(seen: Seen) {
  expect manager().delete("/units/{seen.id}/routing").status()
    == if seen.stage == "routed" { 200 } else { 409 }
}

// ## The managers' steps

fn Tallies.add_allowance(edit self, edit rng: random.Rng) {
  (vendor_id, amount, deadline) =
    (rng.between(1, 2), Amount(20 * rng.between(2, 7)), days_after(today(), rng.below(9)))
  @grants[new_allowance(vendor_id, amount, "{deadline}")] = Grant { vendor_id, amount, deadline }
}

// The new terms are near what's used and near today, where a slip would show.
fn Tallies.change_allowance(edit self, edit rng: random.Rng, units: [Seen]) {
  id = rng.choice(@grants.keys().last_items(3)) else return
  used = claimed(units, id)
  margins: List<Amount> = [-0.01, 0, 49.99, 50, 100]
  amount = max(used + margins[rng.below(margins.size)], 0)
  deadline = days_after(today(), rng.between(-2, 5))
  fits = amount >= used
    and not units.any(
      each => each.allowance_id == id and each.shipped_on is some(shipped) and shipped > deadline
    )

  body = json.object().put("amount", amount).put("deadline", deadline).finish()
  expect manager().patch("/allowances/{id}", body).status() == if fits { 200 } else { 409 }
  if fits { @grants[id] = Grant { ..@grants[id], amount, deadline } }
}

fn Tallies.set_hours(edit self, week: Date, hours: Hours, units: [Seen]) {
  fits = hours >= @booked(units, week)
  expect set_bench("{week}", hours).status() == if fits { 200 } else { 409 }
  if fits { @hours[week] = hours }
}

fn Tallies.change_product(edit self, edit rng: random.Rng) {
  id = rng.between(1, @goods.size)
  edit goods = @goods[id]
  (goods.credit, goods.slots) = (Amount(25 * rng.below(4)), rng.below(4))
  body = json.object()
    .put("vendor_credit", goods.credit)
    .put("shelf_slots", goods.slots)
    .put("weekly_sales", rng.below(3))
  expect manager().patch("/products/{id}", body.finish()).status() == 200
}

// None of these may change a unit.
fn Tallies.change_terms(edit self, edit rng: random.Rng, units: [Seen]) {
  match rng.below(5) {
    0 => @add_allowance(edit rng)
    1 => @change_allowance(edit rng, units)
    2 => @set_hours(today().monday(), Time(rng.below(5)), units)
    3 => @set_hours(days_after(today().monday(), 7 * rng.between(1, 2)), Time(rng.below(5)), units)
    else => @change_product(edit rng)
  }

  expect all_units() == units
}

// ## A run

// Picks a unit that the step is meant for, or now and then any unit.
fn pick(edit rng: random.Rng, units: [Seen], suits: fn(Seen) -> Bool) -> Seen? {
  if rng.chance(0.3) { rng.choice(units) } else { rng.choice(units.filter(suits)) }
}

fn Tallies.step(edit self, edit rng: random.Rng, units: [Seen]) {
  match rng.below(30) {
    0..=4 => @plan(units)
    5..=8 => {
      seen = pick(
        edit rng,
        units,
        each => each.destination == "repair"
          or each.stage == "recalled"
          or not each.lent.is_empty(),
      ) else return
      @inspect(seen, random_condition(edit rng), units)
    }
    9..=10 => @ship(pick(edit rng, units, each => each.destination == "vendor") else return)
    11..=12 => {
      seen = pick(edit rng, units, each => each.is_on_shelf() or each.has_left()) else return
      @settle(seen, Amount.units(rng.below(10_000)))
    }
    13 => withdraw(rng.choice(units) else return)
    14 => skip(day * rng.between(1, 7))
    15..=21 => @change_terms(edit rng, units)
    else => @receive(edit rng)
  }
}

fn Tallies.check_units(self, units: [Seen]) {
  for each in units {
    works = each.condition.grade is "like_new" | "used" and not @ever_unsafe.has(each.id)
    if @ever_unsafe.has(each.id) { expect each.destination is none | some("vendor" | "scrap") }
    if each.destination == "restock" { expect works and each.condition.missing.is_empty() }
    if each.destination == "scrap" { expect not works }
    if each.destination == "repair" { expect each.week is some(week) and @hours.has(week) }
    if each.shipped_on is some(shipped) {
      expect each.allowance_id is some(id) and shipped <= @grants[id].deadline
    }

    expect (each.stage == "recalled") == @recalled.has(each.id)
    if @recalled.has(each.id) { expect each.destination is none }
  }
}

// What the server shows as used is also what it gives the next plan.
fn Tallies.check_limits(self, units: [Seen]) {
  allowances = manager().get("/allowances?limit=200")
  for id, grant in @grants {
    expect claimed(units, id) <= grant.amount
    expect allowances.json_at("items.{id - 1}.used") == "{claimed(units, id)}"
  }

  weeks = manager().get("/bench?from=2027-03-01")
  for at, week in @hours.keys().sorted() {
    expect @booked(units, week) <= @hours[week]
    expect weeks.json_at("items.{at}.used") == "{@booked(units, week)}"
  }
}

fn Tallies.check_report(self, units: [Seen]) {
  report = manager().get("/reports/recovery")
  expect report.json_at("total.recovered") == "{@recovered.values().sum()}"
  expect report.int_at("total.settled_units") == @recovered.size
  expect report.int_at("total.open_units") == units.size - @recovered.size
}

test "the rules hold through weeks of random work" {
  set_time_limit(120s)
  var rng = random.new(each(0..12))
  with_server(() => {
    var tallies = Tallies {}, units = List<Seen>()
    (acme, bolt) = (new_vendor("Acme"), new_vendor("Bolt"))
    for (sku, vendor_id) in [("cam", acme), ("drill", acme), ("lamp", bolt)] {
      tallies.goods[new_product(vendor_id, Listing { sku })] = Goods { vendor_id }
    }

    tallies.set_hours(today(), 3, units)
    for _ in 0..160 {
      tallies.step(edit rng, units)
      units = all_units()
      tallies.check_units(units)
      tallies.check_limits(units)
      tallies.check_report(units)
    }
  })
}
