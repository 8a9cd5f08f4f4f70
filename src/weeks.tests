// Works a center at random for some weeks, and checks NOTES.md's rules after every step. It keeps
// its own tallies from the server's replies, and calls none of the code that keeps those rules.
import json { Json }
import keys
import random
import time { Date }
import server/scenarios { day }
import ./fields { Accessories, Amount, Time }
import ./sample { Listing }
import ./scene {
  manager, new_allowance, new_product, new_unit, new_vendor, recover, regrade, run_plan, set_bench,
  skip, with_server,
}
import ./unit { Condition, Grade }

with scenarios
with Keys, keys.KeyChecks = scene.fake_keys()

data Found is Json { grade: Text, missing: List<Text>, repair_hours: Time? }

data Seen is Json {
  id: Int,
  product_id: Int,
  condition: Found,
  stage: Text,
  destination: Text?,
  allowance_id: Int?,
  week: Date?,
  shipped_on: Date?,
}

data Loan is Json { accessory: Text, donor_id: Int, recipient_id: Int }

// Each product's vendor pays 50, and its shelf holds 2. Each allowance is for 120, and each week
// has 3 hours.
type Tallies {
  deadlines: Map<Int, Date> = Map(),
  ever_unsafe: Set<Int> = Set(),
  finished_hours: Map<Date, Time> = Map(),
  traded: Set<(Int, Text)> = Set(),  // Each unit's accessories that it has lent or borrowed.
  recovered: Map<Int, Amount> = Map(),
}

fn all_units() -> List<Seen> {
  json.decode<List<Seen>>(manager().get("/units").json_at("items"))
}

fn today() -> Date { time.date(Clock.now()) }

fn random_condition(edit rng: random.Rng) -> Condition {
  grade = Grade.all[rng.below(4)]
  names: Accessories = ["cable", "charger"]
  Condition {
    grade,
    is_unsafe: rng.chance(0.15),
    missing: names.filter(_ => rng.chance(0.3)),
    repair_hours: if grade is :faulty { Time(1 + rng.below(2)) } else { none },
  }
}

fn Tallies.plan(edit self) {
  before = all_units()
  loans = json.decode<List<Loan>>(run_plan().json_at("borrowings"))
  after = all_units()
  for loan in loans {
    (donor, recipient) = (after[loan.donor_id - 1], after[loan.recipient_id - 1])
    expect donor.destination == "scrap" and donor.product_id == recipient.product_id
    expect not @ever_unsafe.has(donor.id) and not @traded.has((donor.id, loan.accessory))
    expect not before[donor.id - 1].condition.missing.has(loan.accessory)
    expect donor.condition.missing.has(loan.accessory) and recipient.condition.missing.is_empty()
    @traded.extend([(donor.id, copy loan.accessory), (recipient.id, copy loan.accessory)])
  }

  expect after.sum(each => each.condition.missing.size)
    == before.sum(each => each.condition.missing.size)
  for each in after {
    expect each.stage != "waiting"
    if each.stage != "routed" { continue }
    if each.allowance_id is some(id) { expect @deadlines.get(id) is some(last) and today() <= last }
    if each.destination == "repair" { expect each.week == today().monday() }
  }
}

fn Tallies.inspect(edit self, before: Seen, found: Condition) {
  reply = regrade(before.id, found)
  expect reply.status() == if before.stage is "shipped" | "settled" { 409 } else { 200 }
  if reply.status() != 200 { return }
  if found.is_unsafe { @ever_unsafe.add(before.id) }
  if before.destination == "repair"
      and before.week is some(week)
      and before.condition.repair_hours is some(hours) {
    @finished_hours.get_or_insert(week, 0) += hours
  }
}

fn Tallies.step(edit self, edit rng: random.Rng, vendor_id: Int) {
  picked = rng.choice(all_units())
  match (rng.below(20), picked) {
    (0..=3, _) => @plan()
    (4..=6, some(seen)) => @inspect(seen, random_condition(edit rng))
    (7..=9, some(seen)) => {
      _ = manager().post("/units/{seen.id}/shipment", "")
      amount = Amount(rng.below(100))
      if recover(seen.id, amount).status() == 200 { @recovered[seen.id] = amount }
    }
    (10, some(seen)) => _ = manager().delete("/units/{seen.id}/routing")
    (11, _) => {
      skip(day * (1 + rng.below(7)))
      expect set_bench("{today().monday()}", 3).status() == 200
    }
    (12, _) => {
      deadline = today().plus_days(rng.below(5)) else panic("that's a date")
      @deadlines[new_allowance(vendor_id, 120, "{deadline}")] = deadline
    }
    else => {
      found = random_condition(edit rng)
      id = new_unit(1 + rng.below(2), found)
      if found.is_unsafe { @ever_unsafe.add(id) }
    }
  }
}

fn Tallies.check(self) {
  units = all_units()
  var hours = copy @finished_hours
  for each in units {
    works = each.condition.grade is "like_new" | "used" and not @ever_unsafe.has(each.id)
    if @ever_unsafe.has(each.id) { expect each.destination is none | some("vendor" | "scrap") }
    if each.destination == "restock" { expect works and each.condition.missing.is_empty() }
    if each.destination == "scrap" { expect not works }
    if each.shipped_on is some(shipped) and each.allowance_id is some(id) {
      expect @deadlines.get(id) is some(last) and shipped <= last
    }

    if each.destination == "repair"
        and each.week is some(week)
        and each.condition.repair_hours is some(booked) {
      hours.get_or_insert(week, 0) += booked
    }
  }

  expect hours.all((_, total) => total <= 3)
  for id, _ in @deadlines {
    expect 50 * units.count(each => each.allowance_id == id) <= 120
  }

  for product_id in 1..=2 {
    on_shelf = units.filter(each => each.destination == "restock" and each.stage == "routed")
    expect on_shelf.count(each => each.product_id == product_id) <= 2
  }

  report = manager().get("/reports/recovery")
  expect report.json_at("total.recovered") == "{@recovered.values().sum()}"
  expect report.int_at("total.settled_units") == @recovered.size
  expect report.int_at("total.open_units") == units.size - @recovered.size
}

test "the rules hold through weeks of random work" {
  set_time_limit(120s)
  var rng = random.new(each(0..12))
  with_server(() => {
    vendor_id = new_vendor()
    for sku in ["cam", "drill"] { _ = new_product(vendor_id, Listing { sku }) }
    _ = set_bench("2027-03-01", 3)

    var tallies = Tallies {}
    for _ in 0..80 {
      tallies.step(edit rng, vendor_id)
      tallies.check()
    }
  })
}
