// Works a center at random for some weeks, and checks NOTES.md's rules after every step. It keeps
// its own tallies from the server's replies, and calls none of the code that keeps those rules.
import format
import json { Json }
import keys
import random
import time { Date }
import server/scenarios { day }
import ./fields { Accessories, Accessory, Amount, Hours, Money, Time }
import ./prices { Percent, Prices }
import ./sample { Listing }
import ./scene {
  manager, new_allowance, new_product, new_unit, new_vendor, recover, regrade, run_plan, set_bench,
  skip, with_server,
}
import ./unit { Condition, Grade, Reason }

with scenarios
with Keys, keys.KeyChecks = scene.fake_keys()

data Found is Json { grade: Text, missing: List<Text>, repair_hours: Time? }

data Seen is Json {
  id: Int,
  product_id: Int,
  reason: Text,
  received_on: Date,
  condition: Found,
  lent: List<Text>,
  stage: Text,
  destination: Text?,
  expected: Amount?,
  allowance_id: Int?,
  week: Date?,
  started_on: Date?,
  hold_limit: Date?,
  shipped_on: Date?,
}

fn Seen.has_left(self) -> Bool { @stage is "shipped" | "settled" }
fn Seen.is_held(self) -> Bool { @destination is some("hold_for_shelf" | "hold_for_bench") }
fn Seen.is_on_shelf(self) -> Bool { @stage == "routed" and @destination == "restock" }

data Loan is Json { accessory: Text, donor_id: Int, recipient_id: Int }

data Recall is Json { loan: format.Flat<Loan>, recipient_stage: Text, recipient_destination: Text? }

// What the managers last entered.
data Goods {
  vendor_id: Int,
  accessories: Accessories = ["charger", "cable"],
  credit: Amount = 50,
  slots: Int = 2,
  prices: Prices = sample.usual_prices,
  priced_on: Date = sample.today,
}

// Returns what one of the entered prices will be, some weeks from today.
fn Goods.price(self, entered: Amount, weeks_ahead: Int = 0) -> Amount {
  var cents = entered.units
  for _ in 0..time.days_between(@priced_on, today()) / 7 + weeks_ahead {
    cents -= (cents * @prices.weekly_drop_percent.units).ceil_div(10_000)
  }

  Amount.units(cents)
}

data Grant { vendor_id: Int, amount: Amount, deadline: Date }

type Tallies {
  goods: Map<Int, Goods> = Map(),
  grants: Map<Int, Grant> = Map(),
  hours: Map<Date, Time> = Map(),
  ever_unsafe: Set<Int> = Set(),
  finished_hours: Map<Date, Time> = Map(),
  traded: Set<(Int, Text)> = Set(),  // Each unit's accessories that it has lent or borrowed.
  loans: List<Loan> = [],
  recalled: Set<Int> = Set(),
  to_replace: Set<(Int, Text)> = Set(),  // What each unit still has from an unsafe donor.
  started: Map<Int, Date> = Map(),
  hold_limits: Map<Int, Date> = Map(),
  first_expected: Map<Int, Amount> = Map(),
  recovered: Map<Int, Amount> = Map(),
  corrected_to: Map<Int, Int> = Map(),
  moves: Int = 0,
}

fn all_units() -> List<Seen> {
  json.decode<List<Seen>>(manager().get("/units?limit=200").json_at("items"))
}

fn days_after(date: Date, days: Int) -> Date { date.plus_days(days) else panic("that's a date") }

fn claimed(units: [Seen], allowance_id: Int) -> Amount {
  units
    .filter(each => each.allowance_id == allowance_id)
    .sum(each => each.expected else panic("it's routed"))
}

fn on_shelf(units: [Seen], product_id: Int) -> Int {
  units.count(each => each.product_id == product_id and each.is_on_shelf())
}

fn Tallies.booked(self, units: [Seen], week: Date) -> Time {
  at_bench = units.filter(each => each.destination == "repair" and each.week == week)
  (@finished_hours.get(week) else 0)
    + at_bench.sum(each => each.condition.repair_hours else panic("it's faulty"))
}

fn today() -> Date { time.date(Clock.now()) }

fn random_condition(edit rng: random.Rng) -> Condition {
  grade = Grade.all[rng.below(4)]
  names: Accessories = ["cable", "charger"]
  Condition {
    grade,
    is_unsafe: rng.chance(0.15),
    missing: names.filter(_ => rng.chance(0.3)),
    repair_hours: if grade is :faulty { Time(1 + rng.below(2)) } else { none },
  }
}

// ## Plans

fn Tallies.is_to_decide(self, seen: Seen) -> Bool {
  if seen.stage != "routed" { return seen.stage == "waiting" }
  if seen.allowance_id is some(id) { return @grants[id].deadline < today() }
  if seen.destination == "repair" {
    return seen.week != today().monday() and not @started.has(seen.id)
  }

  seen.is_held()
}

data Place is Json { destination: Text?, expected: Amount?, allowance_id: Int?, week: Date? }
data Decision is Json { unit_id: Int, routing: format.Flat<Place>, was: Place? }
data Made is Json { expected: Amount, decisions: List<Decision>, borrowings: List<Loan> }

fn Seen.routing(self) -> Place {
  Place { destination: @destination, expected: @expected, allowance_id: @allowance_id, week: @week }
}

fn Tallies.is_open(self, seen: Seen) -> Bool {
  if seen.stage != "routed" or @is_to_decide(seen) or @started.has(seen.id) { return false }
  seen.destination is some("repair" | "vendor")
    or (seen.destination == "scrap" and seen.lent.is_empty())
}

fn open_expected() -> Amount {
  json.decode<Report>(manager().get("/reports/recovery").body).total.open_expected
}

fn Tallies.replan(edit self, before: [Seen], min_gain: Amount) {
  plain = json.decode<Made>(manager().get("/plans/preview").body)
  replaced = before.filter(each => @is_to_decide(each)).sum(each => each.expected else 0)
  after_plain = open_expected() - replaced + plain.expected

  reply = manager().post("/replans?min_gain={min_gain}", "")
  (made, gain) = (json.decode<Made>(reply.body), json.decode<Amount>(reply.json_at("gain")))
  moves = made.decisions.filter(each => each.was is not none)
  expect gain == open_expected() - after_plain
  expect gain.units > min_gain.units * moves.size or made == plain
  for move in moves {
    (seen, now) = (before[move.unit_id - 1], move.routing.value)
    expect @is_open(seen) and move.was == seen.routing()
    expect now.destination != seen.destination or now.allowance_id != seen.allowance_id
    expect scene.event_types(seen.id).join(" ").contains("replanned routed")
  }

  // No unit waits for the bench while this week has the hours for it.
  (after, monday) = (all_units(), today().monday())
  for held in after.filter(each => each.destination == "hold_for_bench") {
    expect held.condition.repair_hours is some(hours)
      and @booked(after, monday) + hours > (@hours.get(monday) else 0)
  }

  @moves += moves.size
  @check_plan(before, made)
}

fn Tallies.plan(edit self, before: [Seen]) {
  made = json.decode<Made>(run_plan().body)
  expect made.decisions.all(each => each.was is none)
  @check_plan(before, made)
}

fn Tallies.check_plan(edit self, before: [Seen], made: Made) {
  (loans, after) = (made.borrowings, all_units())
  expect made.expected
    == made.decisions.sum(each => after[each.unit_id - 1].expected else panic("it's routed"))
  for loan in loans {
    (donor, recipient) = (after[loan.donor_id - 1], after[loan.recipient_id - 1])
    expect donor.destination == "scrap" and donor.product_id == recipient.product_id
    expect not @ever_unsafe.has(donor.id) and not @traded.has((donor.id, loan.accessory))
    expect not before[donor.id - 1].condition.missing.has(loan.accessory)
    expect donor.condition.missing.has(loan.accessory) and recipient.condition.missing.is_empty()
    @traded.extend([(donor.id, copy loan.accessory), (recipient.id, copy loan.accessory)])
    _ = @to_replace.swap_remove((recipient.id, loan.accessory))
  }

  @loans.extend(loans)
  expect after.sum(each => each.condition.missing.size)
    == before.sum(each => each.condition.missing.size)
  for at, each in after {
    expect each.stage != "waiting"
    decided = made.decisions.first_where(decision => decision.unit_id == each.id)
    expect @is_to_decide(before[at]) == (decided is some(own) and own.was is none)
    if decided is some(decision) {
      expect decision.routing.value == each.routing()
      _ = @started.swap_remove(each.id)
      @check_routing(each, after)
      @check_expected(each)
      if decision.was is none { @check_nothing_better(each, after) }
      _ = @first_expected.get_or_insert(each.id, each.expected else panic("it's routed"))
      if each.is_held() {
        _ = @hold_limits.get_or_insert(each.id, days_after(today().monday(), 56))
      }
    } else {
      expect each == Seen { ..copy before[at], condition: each.condition, lent: each.lent }
    }
  }
}

// Checks a routing that a plan has just made.
fn Tallies.check_routing(self, seen: Seen, units: [Seen]) {
  goods = @goods[seen.product_id]
  if seen.allowance_id is some(id) {
    expect @grants[id].vendor_id == goods.vendor_id and today() <= @grants[id].deadline
  }

  if seen.destination == "repair" { expect seen.week == today().monday() }
  if seen.is_on_shelf() { expect on_shelf(units, seen.product_id) <= goods.slots }
}

fn Tallies.check_expected(self, seen: Seen) {
  goods = @goods[seen.product_id]
  wait = time.days_between(today().monday(), seen.week else today().monday()) / 7
  amounts: List<Amount> = match seen.destination else panic("it's routed") {
    "vendor" => [goods.credit]
    "scrap" => [0]
    "clearance" => [goods.price(clearance_price(goods.prices, seen))]
    "restock" | "hold_for_shelf" => [goods.price(restock_price(goods.prices, seen), wait)]

    // It's cleared in the week after its repair, or restocked then or later.
    else => List.filled_by(
      8 - wait,
      more => goods.price(goods.prices.restock_used, wait + 1 + more),
    ) + [goods.price(goods.prices.clearance_used, wait + 1)]
  }

  expect seen.expected is some(expected) and amounts.has(expected)
  expect (wait > 0) == seen.is_held()
}

fn clearance_price(prices: Prices, seen: Seen) -> Amount {
  match seen.condition.grade {
    "like_new" => prices.clearance_like_new
    "used" => prices.clearance_used
    else => prices.clearance_faulty
  }
}

fn restock_price(prices: Prices, seen: Seen) -> Amount {
  if seen.condition.grade == "like_new" { prices.restock_like_new } else { prices.restock_used }
}

// A plan that thought less was left of a limit would keep every rule, but pass over better places.
fn Tallies.check_nothing_better(self, seen: Seen, units: [Seen]) {
  if not seen.lent.is_empty() { return }  // It may earn less so that another earns more.
  goods = @goods[seen.product_id]
  expected = seen.expected else panic("it's routed")
  for id, grant in @grants {
    is_open = grant.vendor_id == goods.vendor_id and today() <= grant.deadline
    if is_open and claimed(units, id) + goods.credit <= grant.amount {
      expect expected >= goods.credit
    }
  }

  if @ever_unsafe.has(seen.id) { return }
  monday = today().monday()
  if seen.condition.repair_hours is some(hours)
      and @booked(units, monday) + hours <= (@hours.get(monday) else 0) {
    expect expected >= goods.price(goods.prices.clearance_used, 1)
  }

  // A free slot may be kept for a unit that's being repaired.
  is_kept = units.any(
    each => each.product_id == seen.product_id
      and each.destination is some("repair" | "hold_for_bench")
  )
  is_fit = seen.condition.grade is "like_new" | "used" and seen.condition.missing.is_empty()
  if is_fit and not is_kept and on_shelf(units, seen.product_id) < goods.slots {
    expect expected >= goods.price(restock_price(goods.prices, seen))
  }
}

// ## The floor's steps

fn Tallies.leave_bench(edit self, before: Seen) {
  if before.destination == "repair"
      and before.week is some(week)
      and before.condition.repair_hours is some(hours) {
    @finished_hours.get_or_insert(week, 0) += hours
  }
}

fn Tallies.receive(edit self, edit rng: random.Rng) {
  found = random_condition(edit rng)
  id = new_unit(rng.between(1, @goods.size), found, Reason.all[rng.below(3)])
  if found.is_unsafe { @ever_unsafe.add(id) }
}

fn Tallies.inspect(edit self, before: Seen, found: Condition, units: [Seen]) {
  reply = regrade(before.id, found)
  was_sold = before.has_left() and before.destination is some("restock" | "clearance")
  is_refused = was_sold or (before.has_left() and not found.is_unsafe)
  expect reply.status() == if is_refused { 409 } else { 200 }
  if is_refused { return }

  after = json.decode<Seen>(reply.body)
  if before.has_left() {
    expect after == before
  } else {
    expect found.missing.all(name => after.condition.missing.has(name))
    expect after.condition.missing.all(
      name => found.missing.has(name) or before.lent.has(name) or @to_replace.has((before.id, name))
    )
  }

  @leave_bench(before)
  if before.destination == "repair" { _ = @hold_limits.swap_remove(before.id) }
  if after.destination is none { _ = @started.swap_remove(before.id) }
  in_box = @goods[before.product_id].accessories.filter(name => not found.missing.has(name))
  if not in_box.any(name => @to_replace.has((before.id, name))) {
    _ = @recalled.swap_remove(before.id)
  }

  if not found.is_unsafe or @ever_unsafe.has(before.id) { return }

  @ever_unsafe.add(before.id)
  for recipient in units {
    loans = @loans.filter(loan => loan.donor_id == before.id and loan.recipient_id == recipient.id)
    if loans.is_empty() or recipient.has_left() { continue }
    @leave_bench(recipient)
    _ = @started.swap_remove(recipient.id)
    @recalled.add(recipient.id)
    @to_replace.extend(loans.map(loan => (recipient.id, copy loan.accessory)))
  }
}

// Whether that accessory was taken from it or recalled, and it hasn't been given another since.
fn Tallies.is_gone(self, id: Int, name: Text) -> Bool {
  latest = @loans.last_where(
    loan => loan.accessory == name and (loan.donor_id == id or loan.recipient_id == id)
  )
  latest?.donor_id == id or @to_replace.has((id, name))
}

fn Tallies.correct(edit self, seen: Seen, product_id: Int, missing: Accessories, units: [Seen]) {
  reply = scene.correct(seen.id, product_id, missing)
  accessories = @goods[product_id].accessories
  var expected = copy units
  if missing.any(name => not accessories.has(name)) {
    expect reply.status() == 400
  } else if seen.has_left() {
    expect scene.is_conflict(reply, "has_left")
  } else if seen.product_id == product_id {
    expect scene.is_conflict(reply, "same_product")
  } else {
    expect reply.status() == 200
    gone = accessories.filter(name => @is_gone(seen.id, name) and not missing.has(name))
    edit after = expected[seen.id - 1]
    (after.product_id, after.condition.missing) = (product_id, (missing + gone).sorted())
    @take_routing(edit after)
    _ = @first_expected.swap_remove(seen.id)
    @corrected_to[seen.id] = product_id

    for name in @goods[seen.product_id].accessories.filter(each => not accessories.has(each)) {
      for edit other in expected { @void_loan(edit other, name, seen.id) }
    }
  }

  expect all_units() == expected
}

fn Tallies.take_routing(edit self, edit seen: Seen) {
  if @started.swap_remove(seen.id) is not none { @leave_bench(seen) }
  seen.stage = if @recalled.has(seen.id) { "recalled" } else { "waiting" }
  (seen.destination, seen.expected, seen.allowance_id) = (none, none, none)
  (seen.week, seen.started_on) = (none, none)
}

// Takes an accessory from a unit that's still here, if it counts on that donor for it.
fn Tallies.void_loan(edit self, edit seen: Seen, name: Accessory, donor_id: Int) {
  latest = @loans.last_where(loan => loan.accessory == name and loan.recipient_id == seen.id)
  if latest?.donor_id != donor_id or seen.has_left() or seen.condition.missing.has(name) { return }
  if not @goods[seen.product_id].accessories.has(name) { return }
  seen.condition.missing.push(name)
  seen.condition.missing.sort()
  @take_routing(edit seen)
}

fn Tallies.start(edit self, seen: Seen, place: Str) {
  reply = scene.start_work(seen.id, place)
  is_late = if seen.allowance_id is some(id) {
    @grants[id].deadline < today()
  } else {
    seen.week != today().monday()
  }

  if seen.has_left() {
    expect scene.is_conflict(reply, "has_left")
  } else if seen.destination != place {
    expect scene.is_conflict(reply, "wrong_destination")
  } else if is_late and not @started.has(seen.id) {
    expect scene.is_conflict(reply, "too_late")
  } else {
    expect reply.status() == 200
    _ = @started.get_or_insert(seen.id, today())
  }
}

fn Tallies.start_one(edit self, edit rng: random.Rng, units: [Seen]) {
  place = if rng.chance(0.5) { "repair" } else { "vendor" }
  @start(pick(edit rng, units, each => each.destination == place) else return, place)
}

fn Tallies.ship(self, seen: Seen) {
  may_ship =
    seen.stage == "routed" and seen.allowance_id is some(id) and today() <= @grants[id].deadline
  expect manager().post("/units/{seen.id}/shipment", "").status()
    == if may_ship { 200 } else { 409 }
}

fn Tallies.settle(edit self, seen: Seen, amount: Money) {
  is_ready = seen.has_left() or seen.destination is some("restock" | "clearance" | "scrap")
  expect recover(seen.id, amount).status() == if is_ready { 200 } else { 409 }
  if is_ready { @recovered[seen.id] = amount }
}

fn Tallies.withdraw(edit self, seen: Seen) {
  if seen.stage == "routed" and @started.swap_remove(seen.id) is not none { @leave_bench(seen) }
  expect manager().delete("/units/{seen.id}/routing").status()
    == if seen.stage == "routed" { 200 } else { 409 }
}

// ## The managers' steps

fn Tallies.add_allowance(edit self, edit rng: random.Rng) {
  (vendor_id, amount, deadline) =
    (rng.between(1, 2), Amount(20 * rng.between(2, 7)), days_after(today(), rng.below(9)))
  @grants[new_allowance(vendor_id, amount, "{deadline}")] = Grant { vendor_id, amount, deadline }
}

// The new terms are near what's used and near today, where a slip would show.
fn Tallies.change_allowance(edit self, edit rng: random.Rng, units: [Seen]) {
  id = rng.choice(@grants.keys().last_items(3)) else return
  used = claimed(units, id)
  margins: List<Amount> = [-0.01, 0, 49.99, 50, 100]
  amount = max(used + margins[rng.below(margins.size)], 0)
  deadline = days_after(today(), rng.between(-2, 5))
  fits = amount >= used
    and not units.any(
      each => each.allowance_id == id and each.shipped_on is some(shipped) and shipped > deadline
    )

  body = json.object().put("amount", amount).put("deadline", deadline).finish()
  expect manager().patch("/allowances/{id}", body).status() == if fits { 200 } else { 409 }
  if fits { @grants[id] = Grant { ..@grants[id], amount, deadline } }
}

fn Tallies.set_hours(edit self, week: Date, hours: Hours, units: [Seen]) {
  fits = hours >= @booked(units, week)
  expect set_bench("{week}", hours).status() == if fits { 200 } else { 409 }
  if fits { @hours[week] = hours }
}

fn Tallies.change_product(edit self, edit rng: random.Rng) {
  id = rng.between(1, @goods.size)
  edit goods = @goods[id]
  (goods.credit, goods.slots) = (Amount(25 * rng.below(4)), rng.below(4))
  body = json.object()
    .put("vendor_credit", goods.credit)
    .put("shelf_slots", goods.slots)
    .put("weekly_sales", rng.below(3))
  expect manager().patch("/products/{id}", body.finish()).status() == 200
}

// They're in no order, so clearance may pay more than the shelf.
fn Tallies.set_prices(edit self, edit rng: random.Rng) {
  id = rng.between(1, @goods.size)
  drops: List<Percent> = [0, 2.5, 10, 33.33]
  prices = Prices {
    restock_like_new: Amount.units(rng.below(15_000)),
    restock_used: Amount.units(rng.below(12_000)),
    clearance_like_new: Amount.units(rng.below(6_000)),
    clearance_used: Amount.units(rng.below(5_000)),
    clearance_faulty: Amount.units(rng.below(2_000)),
    weekly_drop_percent: drops[rng.below(drops.size)],
  }

  @enter_prices(id, prices)
}

fn Tallies.enter_prices(edit self, id: Int, prices: Prices) {
  expect manager().put("/products/{id}/prices", json.encode(prices)).status() == 200
  @goods[id] = Goods { ..@goods[id], prices, priced_on: today() }
}

// None of these may change a unit.
fn Tallies.change_terms(edit self, edit rng: random.Rng, units: [Seen]) {
  match rng.below(6) {
    0 => @add_allowance(edit rng)
    1 => @change_allowance(edit rng, units)
    2 => @set_hours(today().monday(), Time(rng.below(5)), units)
    3 => @set_hours(days_after(today().monday(), 7 * rng.between(1, 2)), Time(rng.below(5)), units)
    4 => @set_prices(edit rng)
    else => @change_product(edit rng)
  }

  expect all_units() == units
}

// ## A run

// Picks a unit that the step is meant for, or now and then any unit.
fn pick(edit rng: random.Rng, units: [Seen], suits: fn(Seen) -> Bool) -> Seen? {
  if rng.chance(0.3) { rng.choice(units) } else { rng.choice(units.filter(suits)) }
}

fn Tallies.step(edit self, edit rng: random.Rng, units: [Seen]) {
  match rng.below(35) {
    0..=4 => @plan(units)
    5..=8 => {
      seen = pick(
        edit rng,
        units,
        each => each.destination == "repair"
          or each.stage == "recalled"
          or not each.lent.is_empty(),
      ) else return
      @inspect(seen, random_condition(edit rng), units)
    }
    9..=10 => @ship(pick(edit rng, units, each => each.destination == "vendor") else return)
    11..=12 => {
      seen = pick(edit rng, units, each => each.is_on_shelf() or each.has_left()) else return
      @settle(seen, Amount.units(rng.below(10_000)))
    }
    13 => @withdraw(rng.choice(units) else return)
    14 => skip(day * rng.between(1, 7))
    15..=21 => @change_terms(edit rng, units)
    22..=23 => @start_one(edit rng, units)
    24..=26 => @replan(units, Amount(5 * rng.below(3)))
    else => @receive(edit rng)
  }
}

fn Tallies.check_units(self, units: [Seen]) {
  for each in units {
    works = each.condition.grade is "like_new" | "used" and not @ever_unsafe.has(each.id)
    if @ever_unsafe.has(each.id) { expect each.destination is none | some("vendor" | "scrap") }
    if each.destination == "restock" { expect works and each.condition.missing.is_empty() }
    if each.destination == "scrap" { expect not works }
    if each.destination == "repair" { expect each.week is some(week) and @hours.has(week) }
    if each.shipped_on is some(shipped) {
      expect each.allowance_id is some(id) and shipped <= @grants[id].deadline
    }

    if each.is_held() {
      expect each.week is some(week) and week <= @hold_limits[each.id]
    }

    // It lacks only what its product comes with, and nothing that's gone completes it.
    accessories = @goods[each.product_id].accessories
    expect each.condition.missing.all(name => accessories.has(name))
    expect accessories.all(name => each.condition.missing.has(name) or not @is_gone(each.id, name))

    if @corrected_to.get(each.id) is some(product_id) { expect each.product_id == product_id }
    expect each.started_on == @started.get(each.id)
    expect each.hold_limit == @hold_limits.get(each.id)
    expect (each.stage == "recalled") == @recalled.has(each.id)
    if @recalled.has(each.id) { expect each.destination is none }
  }

  // No unit is completed by an unsafe donor's accessory.
  for (id, name) in @to_replace {
    seen = units[id - 1]
    expect seen.condition.missing.has(name) == @goods[seen.product_id].accessories.has(name)
  }
}

fn Tallies.check_recalls(self, units: [Seen]) {
  unsafe_loans = @loans.reversed().filter(loan => @ever_unsafe.has(loan.donor_id))
  expect json.decode<List<Recall>>(manager().get("/recalls?limit=200").json_at("items"))
    == unsafe_loans.map(loan => Recall {
      loan: format.Flat(loan),
      recipient_stage: units[loan.recipient_id - 1].stage,
      recipient_destination: units[loan.recipient_id - 1].destination,
    })
}

// What the server shows as used is also what it gives the next plan.
fn Tallies.check_limits(self, units: [Seen]) {
  allowances = manager().get("/allowances?limit=200")
  for id, grant in @grants {
    expect claimed(units, id) <= grant.amount
    expect allowances.json_at("items.{id - 1}.used") == "{claimed(units, id)}"
  }

  weeks = manager().get("/bench?from=2027-03-01")
  for at, week in @hours.keys().sorted() {
    expect @booked(units, week) <= @hours[week]
    expect weeks.json_at("items.{at}.used") == "{@booked(units, week)}"
  }
}

// ## The report

data Figures is Json {
  settled_units: Int = 0,
  first_expected: Amount = 0,
  expected: Amount = 0,
  recovered: Amount = 0,
  difference: Amount = 0,
  open_units: Int = 0,
  open_expected: Amount = 0,
}

data ReasonLine is Json { reason: Text, figures: format.Flat<Figures> }
data Report is Json { product_id: Int? = none, total: Figures, by_reason: List<ReasonLine> }

fn Tallies.figures(self, units: [Seen]) -> Figures {
  var sums = Figures {}
  for each in units {
    expected = each.expected else 0
    if @recovered.get(each.id) is some(recovered) {
      sums.settled_units += 1
      sums.first_expected += @first_expected[each.id]
      sums.expected += expected
      sums.recovered += recovered
    } else {
      sums.open_units += 1
      sums.open_expected += expected
    }
  }

  Figures { ..sums, difference: sums.recovered - sums.expected }
}

fn Tallies.report(self, units: [Seen], product_id: Int? = none) -> Report {
  reasons = Set.of(units.map(each => copy each.reason)).keys().sorted()
  by_reason = reasons.map(reason => ReasonLine {
    reason,
    figures: format.Flat(@figures(units.filter(each => each.reason == reason))),
  })

  Report { product_id, total: @figures(units), by_reason }
}

// `units` are those that the query's period covers.
fn Tallies.check_reports(self, units: [Seen], query: Str = "") {
  expect json.decode<Report>(manager().get("/reports/recovery{query}").body) == @report(units)

  ids = Set.of(units.map(each => each.product_id)).keys().sorted()
  expect json.decode<List<Report>>(
    manager().get("/reports/recovery/products{query}").json_at("items")
  ) == ids.map(id => @report(units.filter(each => each.product_id == id), id))
}

test "the rules hold through weeks of random work" {
  set_time_limit(120s)
  var rng = random.new(each(0..12))
  with_server(() => {
    var tallies = Tallies {}, units = List<Seen>()
    (acme, bolt) = (new_vendor("Acme"), new_vendor("Bolt"))
    for (sku, vendor_id) in [("cam", acme), ("drill", acme), ("lamp", bolt)] {
      tallies.goods[new_product(vendor_id, Listing { sku })] = Goods { vendor_id }
    }

    tallies.set_hours(today(), 3, units)
    for _ in 0..160 {
      tallies.step(edit rng, units)
      units = all_units()
      tallies.check_units(units)
      tallies.check_limits(units)
      tallies.check_reports(units)
    }

    (from, to) = (units[units.size / 3].received_on, units[2 * units.size / 3].received_on)
    tallies.check_reports(
      units.filter(each => from <= each.received_on <= to),
      "?from={from}&to={to}",
    )
  })
}

// ## Runs that dwell on one rule

// Checks the units after each of one kind of step, in a center with one product.
fn dwell(listing: Listing, step_count: Int, step: fn(edit Tallies, [Seen])) {
  with_server(() => {
    var tallies = Tallies {}, units = List<Seen>()
    (vendor_id, _) = (new_vendor("Acme"), new_vendor("Bolt"))
    tallies.goods[new_product(vendor_id, listing)] = Goods {
      vendor_id,
      slots: listing.shelf_slots,
      prices: listing.prices,
    }

    for _ in 0..step_count {
      step(edit tallies, units)
      units = all_units()
      tallies.check_units(units)
    }

    tallies.check_limits(units)
    tallies.check_reports(units)
  })
}

fn Tallies.has_borrowed(self, seen: Seen) -> Bool {
  @loans.any(loan => loan.recipient_id == seen.id)
}

// The usual mix of steps seldom recalls a unit, and hardly ever twice.
fn Tallies.lending_step(edit self, edit rng: random.Rng, units: [Seen]) {
  found = random_condition(edit rng)
  match rng.below(16) {
    0..=3 => @plan(units)
    4..=6 => {
      seen = rng.choice(units.filter(each => @has_borrowed(each))) else return
      @inspect(seen, found, units)
    }
    7..=8 => {
      seen = rng.choice(units.filter(each => not each.lent.is_empty())) else return
      @inspect(seen, Condition { ..found, is_unsafe: rng.chance(0.7) }, units)
    }
    9 => @settle(rng.choice(units) else return, Amount.units(rng.below(10_000)))
    10 => @set_hours(today().monday(), Time(rng.below(9)), units)
    11..=12 => _ = new_unit(1, sample.graded(:broken))
    else => {
      gaps: List<Accessories> = [["cable"], ["charger"], ["cable", "charger"]]
      _ = new_unit(1, Condition { ..found, is_unsafe: false, missing: gaps[rng.below(3)] })
    }
  }
}

test "the rules hold while units borrow from donors that turn out to be unsafe" {
  set_time_limit(120s)
  var rng = random.new(each(0..8))
  dwell(Listing { shelf_slots: 9 }, 100, (tallies, units) => {
    tallies.check_recalls(units)
    tallies.lending_step(edit rng, units)
  })
}

// The usual mix of steps seldom lasts eight weeks. Here the shelf hardly sells, and the bench's
// hours keep being put off.
fn Tallies.waiting_step(edit self, edit rng: random.Rng, units: [Seen]) {
  found = Condition { ..random_condition(edit rng), is_unsafe: false, missing: [] }
  match rng.below(20) {
    0..=5 => @plan(units)
    6..=9 => scenarios.move_clock(day * rng.between(1, 14))
    10..=12 => {
      week = days_after(today().monday(), 7 * rng.below(8))
      @set_hours(week, Time(rng.below(3)), units)
    }
    13..=14 => {
      seen =
        pick(edit rng, units, each => each.is_held() or each.destination == "repair") else return
      @inspect(seen, found, units)
    }
    15 => @withdraw(rng.choice(units) else return)
    16 => @settle(rng.choice(units) else return, Amount.units(rng.below(10_000)))
    else => _ = new_unit(1, found)
  }
}

test "the rules hold while units wait for months" {
  set_time_limit(120s)
  var rng = random.new(each(0..8))
  listing = Listing {
    shelf_slots: 1,
    prices: Prices { ..sample.usual_prices, weekly_drop_percent: 3 },
  }

  dwell(listing, 100, (tallies, units) => tallies.waiting_step(edit rng, units))
}

// The usual mix of steps seldom has several units that want the same hours, credit or accessory.
fn Tallies.replanning_step(edit self, edit rng: random.Rng, units: [Seen]) {
  match rng.below(24) {
    0..=1 => @plan(units)
    2..=6 => @replan(units, Amount(5 * rng.below(3)))
    7..=9 => @start_one(edit rng, units)
    10 => @add_allowance(edit rng)
    11..=12 => @set_hours(today().monday(), Time(rng.between(2, 6)), units)
    13..=14 => @change_terms(edit rng, units)
    15 => scenarios.move_clock(day * rng.between(1, 5))
    16 => @withdraw(pick(edit rng, units, each => @started.has(each.id)) else return)
    17 => {
      seen =
        pick(edit rng, units, each => @started.has(each.id) or not each.lent.is_empty()) else return
      @inspect(seen, random_condition(edit rng), units)
    }
    18..=19 => _ = new_unit(1, sample.faulty(Time(rng.between(1, 3))))
    else => @receive(edit rng)
  }
}

test "the rules hold while work is started and replanned" {
  set_time_limit(120s)
  var rng = random.new(each(0..8)), moves = 0
  dwell(Listing {}, 120, (tallies, units) => {
    tallies.check_limits(units)
    tallies.replanning_step(edit rng, units)
    moves = tallies.moves
  })

  expect moves > 0
}

// ## Corrections

fn Tallies.condition_of(self, edit rng: random.Rng, product_id: Int) -> Condition {
  missing = @goods[product_id].accessories.filter(_ => rng.chance(0.4))
  Condition { ..random_condition(edit rng), missing }
}

// It dwells on the units that have lent, borrowed or been started.
fn Tallies.correcting_step(edit self, edit rng: random.Rng, units: [Seen]) {
  product_id = rng.between(1, @goods.size)
  found = @condition_of(edit rng, product_id)
  match rng.below(32) {
    0..=5 => @plan(units)
    6 => @replan(units, 0)
    7..=13 => {
      seen = pick(
        edit rng,
        units,
        each => @has_borrowed(each) or not each.lent.is_empty() or @started.has(each.id),
      ) else return
      @correct(seen, product_id, if rng.chance(0.1) { ["cable"] } else { found.missing }, units)
    }
    14..=17 => {
      seen = pick(edit rng, units, each => each.stage == "recalled" or not each.lent.is_empty())
        else return
      is_unsafe = not seen.lent.is_empty() and rng.chance(0.6)
      @inspect(seen, Condition { ..@condition_of(edit rng, seen.product_id), is_unsafe }, units)
    }
    18..=19 => @start_one(edit rng, units)
    20 => @ship(pick(edit rng, units, each => each.destination == "vendor") else return)
    21 => @settle(rng.choice(units) else return, Amount.units(rng.below(10_000)))
    22..=23 => @change_terms(edit rng, units)
    24 => scenarios.move_clock(day * rng.between(1, 5))
    25..=27 => _ = new_unit(product_id, sample.graded(:broken))
    else => _ = new_unit(product_id, Condition { ..found, is_unsafe: false })
  }
}

test "the rules hold while units are corrected, between products that share some accessories" {
  set_time_limit(120s)
  var rng = random.new(each(0..8))
  with_server(() => {
    var tallies = Tallies {}, units = List<Seen>()
    (acme, bolt) = (new_vendor("Acme"), new_vendor("Bolt"))
    kinds: List<(Text, Int, Accessories)> = [
      ("cam", acme, ["cable", "charger"]),
      ("drill", acme, ["bit", "charger"]),
      ("radio", bolt, ["antenna"]),
    ]
    for (sku, vendor_id, accessories) in kinds {
      id = new_product(vendor_id, Listing { sku, accessories })
      tallies.goods[id] = Goods { vendor_id, accessories }
      tallies.enter_prices(id, Prices { ..sample.usual_prices, restock_used: Amount(60 + 10 * id) })
    }

    tallies.set_hours(today(), 6, units)
    tallies.add_allowance(edit rng)
    for _ in 0..140 {
      tallies.correcting_step(edit rng, units)
      units = all_units()
      tallies.check_units(units)
      tallies.check_limits(units)
      tallies.check_recalls(units)
      tallies.check_reports(units)
    }

    expect tallies.loans.any(
      loan => tallies.corrected_to.has(loan.donor_id) or tallies.corrected_to.has(loan.recipient_id)
    )
  })
}
